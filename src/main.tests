// These tests run the real main on a simulated machine.
import server/scenarios { CommandResult, run_command, write_file }
import ./dump_file
import ./fixtures { Case, load_through }
import ./image_file

fn file_of(case: Case) -> List<u8> { case.with_dump(dump => dump_file.encode(dump)) }

// Three machines crashed on the same pointer, which is one bit from a live object.
fn with_three_dumps(scene: fn()) {
  scenarios.run(main, autostart: false, files: [("in/notes.txt", "not a dump")], () => {
    write_file("app", image_file.encode(fixtures.program()))
    for machine in 1..=3 {
      write_file("in/{machine}.dump", file_of(Case {
        ..load_through(0x4100_0000),
        machine: u64(machine),
      }))
    }

    scene()
  })
}

fn totals(hardware: Int, software: Int) -> Text {
  "{hardware} probable hardware, 0 possible hardware, 0 inconclusive, {software} probable software"
}

test "one dump gets a full report" with scenarios {
  with_three_dumps(() => {
    run = run_command("scan app in/1.dump")
    expect run.exit_code == 0 and run.stderr == ""
    expect run.stdout.starts_with("in/1.dump: probable hardware\n  machine    0000000000000001\n")
    expect run.stdout.ends_with("a bug overwrote the pointer\n\n1 dump: {totals(1, 0)}\n")
  })
}

test "the same bad value on many machines is software" with scenarios {
  with_three_dumps(() => {
    lines = [1, 2, 3].map(machine => "in/{machine}.dump: probable software\n").join("")
    expect run_command("scan app in --brief")
      == CommandResult { stdout: "{lines}3 dumps: {totals(0, 3)}\n" }
    expect run_command("scan app in --many 4").stdout.ends_with("{totals(3, 0)}\n")
    expect run_command("scan app in/1.dump in/2.dump in/1.dump").stdout
      .ends_with("{totals(3, 0)}\n")
  })
}

test "a refused dump isn't counted, and doesn't stop the others" with scenarios {
  with_three_dumps(() => {
    var damaged = file_of(Case { ..load_through(0x4100_0000), machine: 2 })
    damaged[1000] ^= 1
    write_file("in/2.dump", damaged)
    write_file("in/4.dump", file_of(Case { pages: [2] }))
    run = run_command("scan --brief app gone in app")
    expect run.exit_code == 1
    expect run.stdout.lines() == [
      "in/1.dump: probable hardware",
      "in/3.dump: probable hardware",
      "2 dumps: {totals(2, 0)}; 4 more refused",
    ]
    expect run.stderr.lines() == [
      "flipscreen: gone: no such file or folder",
      "flipscreen: in/2.dump: its checksum is wrong, so it was damaged or cut short after it was written",
      "flipscreen: in/4.dump: it has a code page that the image doesn't",
      "flipscreen: app: it's the wrong kind of file",
    ]
  })
}

test "a bad image or command line exits with 2" with scenarios {
  with_three_dumps(() => {
    expect run_command("scan in/1.dump in") == CommandResult {
      exit_code: 2,
      stderr: "flipscreen: in/1.dump: it's the wrong kind of file\n",
    }

    for arguments in ["", "scan app", "scan gone in", "scan app in --many 1"] {
      expect run_command(arguments).exit_code == 2
    }
  })
}

test "a sample can be scanned, and never overwrites anything" with scenarios {
  with_three_dumps(() => {
    expect run_command("sample --out demo --pages 1") == CommandResult {}
    expect run_command("scan demo/app.image demo").stdout
      .ends_with("2 probable hardware, 1 possible hardware, 1 inconclusive, 9 probable software\n")
    expect run_command("sample --out in").exit_code == 2
    expect scenarios.read_file_bytes("in/app.image") is none
  })
}
