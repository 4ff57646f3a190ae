// Tests of the command line, and the helpers that run the real main on a simulated machine. The
// tests of each rule have their own file in end_to_end/.
import server/scenarios { CommandResult, run_command, write_file }
import ./fixtures { Case, load_through }
import ./image { Image }
import ./image_file

// Runs a scene on a machine that has the image in the file `app`.
pub fn with_image(image: Image, scene: fn()) {
  scenarios.run(main, autostart: false, () => {
    write_file("app", image_file.encode(image))
    scene()
  })
}

pub fn write_dump(name: Str, case: Case) { write_file("{name}.dump", case.file()) }

// Three machines crashed on the same pointer, which is one bit from a live object.
pub fn with_three_dumps(scene: fn()) {
  with_image(fixtures.program(), () => {
    write_file("in/notes.txt", "not a dump")
    for machine in 1..=3 {
      write_dump("in/{machine}", Case { ..load_through(0x4100_0000), machine: u64(machine) })
    }

    scene()
  })
}

// Scans crashes of one program as a batch, and returns the verdicts that are printed.
pub fn verdicts_of(cases: [Case], options: Str = "") -> List<Text> {
  var verdicts = List<Text>()
  with_image(cases[0].image, () => {
    for at, case in cases { write_dump("in/{at.zero_pad(3)}", case) }

    run = run_command("scan app in --brief {options}")
    expect run.exit_code == 0 and run.stderr == ""
    for line in run.stdout.lines()[..cases.size] {
      verdicts.push(line.cut_text(": ").1 else panic("each line has a verdict"))
    }
  })

  verdicts
}

// Runs a command that has to succeed, and returns what it prints.
pub fn lines_of(command: Str) -> List<Text> {
  run = run_command(command)
  expect run.exit_code == 0 and run.stderr == "" and run.stdout.ends_with("\n")
  run.stdout.lines().map(line => "{line}")
}

pub fn triage_lines(arguments: Str) -> List<Text> { lines_of("triage app {arguments}") }

pub fn totals(hardware: Int, software: Int) -> Text {
  "{hardware} probable hardware, 0 possible hardware, 0 inconclusive, {software} probable software"
}

pub fn stuck(machine: u64, bit: Int) -> Text { "--stuck {machine.hex(16)}:{bit}" }

test "a bad image or command line exits with 2" with scenarios {
  with_three_dumps(() => {
    expect run_command("scan in/1.dump in") == CommandResult {
      exit_code: 2,
      stderr: "flipscreen: in/1.dump: it's the wrong kind of file\n",
    }

    for arguments in ["", "scan app", "scan gone in", "scan app in --many 1"] {
      expect run_command(arguments).exit_code == 2
    }
  })
}

test "triage exits with 2 for a bad image or command line" with scenarios {
  with_three_dumps(() => {
    for (arguments, complaint) in [
      ("app in --top 0", "top"),
      ("app in --names 0", "names"),
      ("app in --many 1", "many"),
      ("app in --stuck 0000000000000005:32", "stuck"),
      ("app in --stuck 5:9", "stuck"),
      ("app in --stuck", "stuck"),
      ("app", "DUMP"),
      ("in/1.dump in", "wrong kind of file"),
    ] {
      run = run_command("triage {arguments}")
      expect run.exit_code == 2 and run.stdout == "" and run.stderr.contains(complaint)
    }
  })
}

test "only triage takes --stuck" with scenarios {
  with_three_dumps(() => {
    expect run_command("triage --help").stdout.contains("--stuck MACHINE:BIT")
    run = run_command("scan app in {stuck(5, 9)}")
    expect run.exit_code == 2 and run.stdout == "" and run.stderr.contains("stuck")
  })
}
