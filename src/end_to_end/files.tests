// Which files make up a batch, and what happens to those that are damaged or repeated.
import server/scenarios { CommandResult, run_command, write_file }
import ../fixtures {
  Case, flipped_pointer, live_tab, load_through, many_loads, miswritten, trap_on,
}
import ../image { Image }
import ../main { totals, triage_lines, with_image, with_three_dumps, write_dump }

test "subfolders aren't searched, and a folder with no dumps isn't an error" with scenarios {
  with_three_dumps(() => {
    write_dump("outer/inner/1", Case {})
    expect run_command("scan app outer") == CommandResult { stdout: "0 dumps: {totals(0, 0)}\n" }
  })
}

test "triage of an empty folder prints only its totals" with scenarios {
  with_image(many_loads(), () => {
    write_file("empty/notes.txt", "No crashes today.\n")
    expect triage_lines("empty") == ["0 crashes: 0 in 0 bugs, 0 set aside on 0 machines"]
  })
}

test "a refused dump isn't counted, and doesn't stop the others" with scenarios {
  with_three_dumps(() => {
    var damaged = Case { ..load_through(0x4100_0000), machine: 2 }.file()
    damaged[1000] ^= 1
    write_file("in/2.dump", damaged)
    write_dump("in/4", Case { pages: [2] })
    run = run_command("scan --brief app gone in app")
    expect run.exit_code == 1
    expect run.stdout.lines() == [
      "in/1.dump: probable hardware",
      "in/3.dump: probable hardware",
      "2 dumps: {totals(2, 0)}; 4 more refused",
    ]
    expect run.stderr.lines() == [
      "flipscreen: gone: no such file or folder",
      "flipscreen: in/2.dump: its checksum is wrong, so it was damaged or cut short after it was written",
      "flipscreen: in/4.dump: it has a code page that the image doesn't",
      "flipscreen: app: it's the wrong kind of file",
    ]
  })
}

test "a dump of another build, or in a subfolder, isn't a third machine" with scenarios {
  with_image(many_loads(), () => {
    case = flipped_pointer(1, bit: 26, tab: live_tab)
    write_dump("d/1", case)
    write_dump("d/2", Case { ..case, machine: 2 })
    write_dump("d/3", Case { ..case, machine: 3, image: Image { ..case.image, build: 8 } })
    write_dump("d/old/4", Case { ..case, machine: 4 })
    run = run_command("scan app d --brief")
    expect run.exit_code == 1 and run.stderr == "flipscreen: d/3.dump: it's from another build\n"
    expect run.stdout.lines() == [
      "d/1.dump: probable hardware",
      "d/2.dump: probable hardware",
      "2 dumps: {totals(2, 0)}; 1 more refused",
    ]
  })
}

// Damage from before the checksum was added gets past it, and reaches the evidence and the report.
test "a miswritten dump is judged or refused, and the others are still judged" (at: u8, byte: u8)
    with scenarios {
  with_three_dumps(() => {
    file = Case { ..load_through(0x4000_0041), machine: 4 }.file()
    write_file("in/0.dump", miswritten(file, (edit bytes) => bytes[at] = byte))
    run = run_command("scan app in")
    was_judged = run.stdout.starts_with("in/0.dump: ")
    expect run.exit_code == if was_judged { 0 } else { 1 }
    expect run.stderr.starts_with("flipscreen: in/0.dump: ") == not was_judged
    expect run.stdout.count("  likeliest  ") == 3 + Int(was_judged)
    for machine in 1..=3 {
      expect run.stdout.contains("in/{machine}.dump: probable software\n")
    }
  })
}

test "triage goes on past refused dumps, and lists them in one order" with scenarios {
  with_three_dumps(() => {
    run = run_command("triage app {each("gone in app", "app in gone")}")
    expect run.exit_code == 1
    expect run.stdout.ends_with("3 in 1 bug, 0 set aside on 0 machines; 2 more refused\n")
    expect run.stderr.lines() == [
      "flipscreen: app: it's the wrong kind of file",
      "flipscreen: gone: no such file or folder",
    ]
  })
}

test "copies are one crash, under the name that's first" with scenarios {
  with_image(many_loads(), () => {
    write_dump("monday/b", trap_on(1))
    write_dump("tuesday/a", trap_on(1))
    write_dump("tuesday/again", Case { ..trap_on(1), r2: 1 })
    write_file("tuesday/cut.dump", "WDMP")
    run = run_command("triage app tuesday monday monday/b.dump --names 5")
    expect run.exit_code == 1 and run.stderr.contains("cut.dump")
    expect run.stdout.lines() == [
      "bug at offset 0x00000040: 1 machine, 2 crashes",
      "  verdicts   2 probable software",
      "  cause      the program failed one of its own checks (2 of 2)",
      "  dump       monday/b.dump",
      "  dump       tuesday/again.dump",
      "2 crashes: 2 in 1 bug, 0 set aside on 0 machines; 2 copies; 1 more refused",
    ]
    expect triage_lines("tuesday/a.dump monday/").last()
      == "1 crash: 1 in 1 bug, 0 set aside on 0 machines; 1 copy"
    expect run_command("triage app tuesday/cut.dump tuesday/cut.dump").stdout
      == "0 crashes: 0 in 0 bugs, 0 set aside on 0 machines; 2 more refused\n"
  })
}

test "dumps with the same size, checksum and evidence needn't be copies" with scenarios {
  with_three_dumps(() => {
    // This puts CRC-32's polynomial in r14 and r15.
    first = Case { pages: [] }.file()
    var second = copy first
    second.store_le64(first.size - 56, 0x1_db71_0641)
    write_file("twins/1.dump", first)
    write_file("twins/2.dump", second)
    expect triage_lines("twins").last() == "2 crashes: 2 in 1 bug, 0 set aside on 0 machines"
  })
}
