// flipscreen scan IMAGE DUMP... [--many N] [--brief]
// flipscreen triage IMAGE DUMP... [--many N] [--top N] [--names N] [--stuck MACHINE:BIT]...
// flipscreen sample --out FOLDER [--dumps N] [--pages N] [--seed N]
//
// Exits with 1 if a dump was refused, with 2 if the command couldn't be carried out at all, and
// with 101 if any output was lost.
import cli
import io
import random
import ./fleet { Threshold }
import ./given_bits { GivenBit }
import ./image { Image }
import ./image_file
import ./ranking
import ./sample
import ./screening { Batch, Intake, Refusal }
import ./triage
import ./triage_report { Limit }

// Screens crash dumps for signs of faulty memory.
type Command =
  | scan(image: cli.File, dumps: Dumps, ScanOptions)  // judge each dump, or each .dump in a folder
  | triage(image: cli.File, dumps: Dumps, TriageOptions)  // rank the bugs and failing machines
  | sample(SampleOptions)  // make up an image and dumps to try it on

type Dumps = List<cli.File> where it.size > 0

data ScanOptions {
  many: Threshold = 3,  // blame software for a bad value that N machines share
  brief: Bool,          // print only the verdicts
}

data TriageOptions {
  many: Threshold = 3,  // blame software for a bad value that N machines share
  top: Limit = 20,      // list at most N bugs, and N machines
  names: Limit = 1,     // name at most N dumps for each
  // set aside the crashes of a known stuck bit, as in 0000000000000005:9 (16 hex digits, 0 to 31)
  stuck: List<GivenBit>,
}

data SampleOptions {
  out: cli.File,                    // a new or empty folder
  dumps: Size = sample.cycle.size,  // how many dumps to make
  pages: sample.PageCount = 16,     // how many pages of code the image has
  seed: u64 = 1,                    // the same seed gives the same files
}

Command is cli.Cli
ScanOptions is cli.Cli { many as "--many N" }

TriageOptions is cli.Cli {
  many as "--many N", top as "--top N", names as "--names N", stuck as "--stuck MACHINE:BIT"
}

SampleOptions is cli.Cli { out as "--out FOLDER" }

fn scan(image_path: cli.File, dumps: Dumps, options: ScanOptions) -> u8 {
  claim never uses files except [files.read]

  screen(
    image_path,
    dumps,
    :as_named,
    (batch, image) => batch.print(image, options.many, options.brief),
  )
}

fn run_triage(image_path: cli.File, dumps: Dumps, options: TriageOptions) -> u8 {
  claim never uses files except [files.read]

  screen(image_path, dumps, :as_a_set, (batch, _) => {
    entries = ranking.rank(triage.place_all(batch.names, batch.dumps, options.many, options.stuck))
    Console.print(
      triage_report.text(entries, options.top, options.names, batch.copies, batch.refusals.size)
    )
  })
}

// Reads the files, lists those that are refused, and has the rest reported. Returns the exit code.
fn screen(
  image_path: cli.File,
  dumps: Dumps,
  intake: Intake,
  print_report: fn(Batch, Image),
) -> u8 {
  image = screening.read_image(image_path.path()) catch refusal {
    print_refusal(refusal)
    return 2
  }

  batch = Batch.read(dumps.map(dump => dump.path()), image, intake)
  for refusal in batch.refusals { print_refusal(refusal) }
  print_report(batch, image)
  if batch.refusals.is_empty() { 0 } else { 1 }
}

fn print_refusal(refusal: Refusal) {
  io.print_error("flipscreen: {refusal.name}: {refusal.reason}")
}

fn write_sample(folder: Path, options: SampleOptions) {
  io.make_folders(folder)
  if not io.list_names(folder).is_empty() { fail io.error(folder, :not_empty) }

  image = sample.make_image(options.seed, options.pages)
  io.save("{folder}/app.image", image_file.encode(image), durable: false)
  for index in 0..options.dumps {
    story = sample.cycle[index % sample.cycle.size]
    name = "{(index + 1).zero_pad("{options.dumps}".size)}-{story.name}.dump"
    file = sample.make_dump(image, story, random.stream(options.seed, index))
    io.save("{folder}/{name}", file, durable: false)
  }
}

fn carry_out_command() -> u8 {
  command = cli.read<Command>("flipscreen") catch e { return cli.report(e) }
  match command {
    :scan(image, dumps, options) => scan(image, dumps, options)
    :triage(image, dumps, options) => run_triage(image, dumps, options)
    :sample(options) => {
      write_sample(options.out.path(), options) catch e { return io.report(2, "flipscreen: {e}") }
      0
    }
  }
}

fn main() -> u8 {
  // An exit code of 0 or 1 means that all that was printed has been written.
  claim if result <= 1 { last Stdout.flush returned :done }
  claim before Console.print(_) { not Stdout.flush called }

  exit_code = carry_out_command()

  // The runtime would give 101 for lost output only in place of 0.
  if Stdout.flush() is :done { return exit_code }
  io.print_error("The program couldn't write its standard output.")
  101
}
