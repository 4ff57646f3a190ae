// flipscreen scan IMAGE DUMP... [--many N] [--brief]
//
// Exits with 1 if a dump was refused, and with 2 if the command couldn't be carried out at all.
import cli
import io
import ./fleet { Threshold }
import ./screening { Batch, Refusal }

// Screens crash dumps for signs of faulty memory.
type Command =
  | scan(image: cli.File, dumps: Dumps, ScanOptions)  // judge each dump, or each .dump in a folder

type Dumps = List<cli.File> where it.size > 0

data ScanOptions {
  many: Threshold = 3,  // blame software for a bad value that N machines share
  brief: Bool,          // print only the verdicts
}

Command is cli.Cli
ScanOptions is cli.Cli { many as "--many N" }

fn scan(image_path: Path, dump_paths: [Path], options: ScanOptions) -> u8 {
  claim never uses files except [files.read]

  image = screening.read_image(image_path) catch refusal {
    print_refusal(refusal)
    return 2
  }

  batch = Batch.read(dump_paths, image)
  for refusal in batch.refusals { print_refusal(refusal) }
  batch.print(image, options.many, options.brief)
  if batch.refusals.is_empty() { 0 } else { 1 }
}

fn print_refusal(refusal: Refusal) {
  io.print_error("flipscreen: {refusal.name}: {refusal.reason}")
}

fn main() -> u8 {
  command = cli.read<Command>("flipscreen") catch e { return cli.report(e) }
  match command {
    :scan(image, dumps, options) => scan(image.path(), dumps.map(dump => dump.path()), options)
  }
}
