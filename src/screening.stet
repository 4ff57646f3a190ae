// Reads a batch of dumps on all cores, and prints a verdict for each.
import cores
import io
import printf
import ./dump_file
import ./evidence { Evidence, Mismatch }
import ./fleet { Fleet, Threshold }
import ./image { Image }
import ./image_file
import ./report
import ./verdict { Verdict }

// A file or folder that couldn't be used.
pub data Refusal { name: Text, reason: Text }

// A dump's file is dropped as soon as its evidence is gathered, so a batch can exceed the memory.
pub type Batch {
  names: List<Text> = [],
  dumps: List<Evidence> = [],
  pub readonly refusals: List<Refusal> = [],
}

pub fn read_image(path: Path) -> Image fails Refusal {
  file = io.read(path) catch e { fail refusal(path, "{e.reason}") }
  image_file.decode(file) catch damage { fail refusal(path, damage.message) }
}

// Each path is a dump, or a folder whose .dump files are to be read.
pub fn Batch.read(paths: [Path], image: Image) -> Batch {
  var batch = Batch {}, files = List<Path>()
  for path in paths {
    files.append(dump_files(path)) catch e { batch.refusals.push(refusal(path, "{e.reason}")) }
  }

  for at, outcome in cores.map(files, file => examine(file, image)) {
    match outcome {
      :examined(found) => {
        batch.names.push(name_of(files[at]))
        batch.dumps.push(found)
      }
      :refused(reason) => batch.refusals.push(refusal(files[at], reason))
    }
  }

  batch
}

fn dump_files(path: Path) -> List<Path> {
  if io.stat(path)?.kind != :folder { return [path] }
  var files = List<Path>()
  for name in io.list_names(path) {
    if name.ends_with(".dump") { files.push("{path}/{name}") }
  }

  files
}

type Outcome = examined(Evidence) | refused(reason: Text)

fn examine(path: Path, image: Image) -> Outcome {
  file = io.read(path) catch e { return :refused("{e.reason}") }
  dump = dump_file.decode(file) catch damage { return :refused(damage.message) }
  :examined(evidence.gather(dump, image) catch mismatch { return :refused(mismatch.message) })
}

fn refusal(path: Path, reason: Str) -> Refusal { Refusal { name: name_of(path), reason } }

// A folder that was typed with a slash at its end would otherwise show two.
fn name_of(path: Path) -> Text {
  printf.replace_control_chars(path.display().replace("//", "/"))
}

pub fn Batch.print(self, image: Image, many: Threshold, is_brief: Bool) {
  machines = Fleet.of(@dumps, many)
  var verdicts = List<Verdict>()
  for at, dump in @dumps {
    widespread = machines.widespread_in(dump)
    judgment = verdict.judge(dump, not widespread.is_empty())
    verdicts.push(judgment.verdict())
    Console.print("{@names[at]}: {judgment.verdict().label}")
    if not is_brief {
      Console.print(report.details(dump, widespread, judgment, image.type_names))
    }
  }

  Console.print(report.summary(verdicts, @refusals.size))
}
