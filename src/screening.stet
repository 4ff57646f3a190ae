// Reads a batch of dumps on all cores, and prints a verdict for each.
import cores
import io
import printf
import sha256
import ./dump_file
import ./envelope { Damage }
import ./evidence { Evidence }
import ./fleet { Fleet, Threshold }
import ./image { Image }
import ./image_file
import ./report
import ./verdict { Verdict }
import ./verdict_rules { verdict_among }

// A larger file is checked before it's loaded, since a damaged one might not fit in memory.
const max_unchecked_bytes = 16 << 20

// A file or folder that couldn't be used.
pub data Refusal { name: Text, reason: Text }

// A dump's file is dropped as soon as its evidence is gathered, so a batch can exceed the memory.
pub type Batch {
  pub readonly names: List<Text> = [],
  pub readonly dumps: List<Evidence> = [],
  pub readonly refusals: List<Refusal> = [],
  pub readonly copies: Int = 0,  // How many dumps were dropped as repeats.
}

pub fn read_image(path: Path) -> Image fails Refusal {
  file = read_file(path, image_file.magic)
  image_file.decode(file) catch damage { fail refusal(path, damage.message) }
}

// How a batch takes its files.
pub type Intake =
  | as_named  // each one, in the order of the paths
  | as_a_set  // without copies, and so that the order of the paths makes no difference

// Each path is a dump, or a folder whose .dump files are to be read.
pub fn Batch.read(paths: [Path], image: Image, intake: Intake) -> Batch {
  is_a_set = intake == :as_a_set
  var batch = Batch {}, files = List<Path>()
  for path in paths {
    files.append(dump_files(path)) catch e { batch.refusals.push(refusal(path, "{e.reason}")) }
  }

  // Of the dumps with the same bytes, the first is kept, and that has to be the first by name.
  if is_a_set { files.sort_by(file => name_of(file)) }
  var seen = Set<Digest>()
  for at, outcome in cores.map(files, file => examine(file, image, needs_digest: is_a_set)) {
    match outcome {
      :examined(_, some(digest)) if seen.has(digest) => batch.copies += 1
      :examined(found, digest) => {
        if digest is some(new) { seen.add(new) }
        batch.names.push(name_of(files[at]))
        batch.dumps.push(found)
      }
      :refused(reason) => batch.refusals.push(refusal(files[at], reason))
    }
  }

  if is_a_set {
    batch.refusals.sort_by(each => (each.name[..], each.reason[..]))
  }

  batch
}

fn dump_files(path: Path) -> List<Path> {
  if io.stat(path)?.kind != :folder { return [path] }
  var files = List<Path>()
  for name in io.list_names(path) {
    if name.ends_with(".dump") { files.push("{path}/{name}") }
  }

  files
}

// Stands in for a dump's bytes, which aren't kept. Its own checksum won't do, since in a large
// batch different dumps share one by chance.
type Digest = [u8; 32]

type Outcome = examined(Evidence, Digest?) | refused(reason: Text)

fn examine(path: Path, image: Image, needs_digest: Bool = false) -> Outcome {
  file = read_file(path, dump_file.magic) catch refused { return :refused(refused.reason) }
  dump = dump_file.decode(file) catch damage { return :refused(damage.message) }
  found = evidence.gather(dump, image) catch mismatch { return :refused(mismatch.message) }
  :examined(found, if needs_digest { sha256.sha256(file) } else { none })
}

fn read_file(path: Path, magic: Str) -> List<u8> fails Refusal {
  {
    if io.stat(path) is some(found) and found.size > max_unchecked_bytes {
      envelope.check_on_disk(io.open(path), magic)
    }

    io.read(path)
  } catch e {
    match e {
      io.Error(error) => fail refusal(path, "{error.reason}")
      Damage(damage) => fail refusal(path, damage.message)
    }
  }
}

fn refusal(path: Path, reason: Str) -> Refusal { Refusal { name: name_of(path), reason } }

// A folder that was typed with a slash at its end would otherwise show two.
fn name_of(path: Path) -> Text {
  printf.replace_control_chars(path.display().replace("//", "/"))
}

pub fn Batch.print(self, image: Image, many: Threshold, is_brief: Bool) {
  // Each dump's name is printed once, in order, with the verdict that the whole batch calls for.
  claim print_verdict.calls.size == @dumps.size
  claim before print_verdict(name, given) {
    @names.get(print_verdict.calls.size) == name
      and @dumps.get(print_verdict.calls.size) is some(dump)
      and given == verdict_among(@dumps, dump, many)
  }

  fleet = Fleet.of(@dumps, many)
  var verdicts = List<Verdict>()
  for at, dump in @dumps {
    widespread = fleet.widespread_in(dump)
    judgment = verdict.judge(dump, not widespread.is_empty())
    verdicts.push(judgment.verdict())
    print_verdict(@names[at], judgment.verdict())
    if not is_brief {
      Console.print(report.details(dump, widespread, judgment, image.type_names))
    }
  }

  Console.print(report.summary(verdicts, @refusals.size))
}

fn print_verdict(name: Str, given: Verdict) { Console.print("{name}: {given.label}") }
