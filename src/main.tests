// The command line, and the helpers that run the real main on a simulated machine. The tests of
// each rule use those, and have their own file in end_to_end/.
import random
import server/scenarios { CommandResult, run_command, write_file }
import ./batches
import ./dump_file
import ./fixtures {
  Case, astray_on, at_late_trap, at_overrun, flipped_pointer, font_at, freed, live_tab, load_on,
  load_through, many_loads, tab_at, trap_on,
}
import ./heap { Object }
import ./image { Image }
import ./image_file
import ./model { Outcome, Reading, Row }
import ./triage_model { Upload }

// Runs a scene on a machine that has the image in the file `app`.
pub fn with_image(image: Image, scene: fn()) {
  scenarios.run(main, autostart: false, () => {
    write_file("app", image_file.encode(image))
    scene()
  })
}

pub fn write_dump(name: Str, case: Case) { write_file("{name}.dump", case.file()) }

// Three machines crashed on the same pointer, which is one bit from a live object.
pub fn with_three_dumps(scene: fn()) {
  with_image(fixtures.program(), () => {
    write_file("in/notes.txt", "not a dump")
    for machine in 1..=3 {
      write_dump("in/{machine}", Case { ..load_through(0x4100_0000), machine: u64(machine) })
    }

    scene()
  })
}

// Scans crashes of one program as a batch, and returns the verdicts that are printed.
pub fn verdicts_of(cases: [Case], options: Str = "") -> List<Text> {
  var verdicts = List<Text>()
  with_image(cases[0].image, () => {
    for at, case in cases { write_dump("in/{at.zero_pad(3)}", case) }

    run = run_command("scan app in --brief {options}")
    expect run.exit_code == 0 and run.stderr == ""
    for line in run.stdout.lines()[..cases.size] {
      verdicts.push(line.cut_text(": ").1 else panic("each line has a verdict"))
    }
  })

  verdicts
}

pub fn triage_lines(arguments: Str) -> List<Text> {
  run = run_command("triage app {arguments}")
  expect run.exit_code == 0 and run.stderr == "" and run.stdout.ends_with("\n")
  run.stdout.lines().map(line => "{line}")
}

pub fn totals(hardware: Int, software: Int) -> Text {
  "{hardware} probable hardware, 0 possible hardware, 0 inconclusive, {software} probable software"
}

pub fn stuck(machine: u64, bit: Int) -> Text { "--stuck {machine.hex(16)}:{bit}" }

test "a bad image or command line exits with 2" with scenarios {
  with_three_dumps(() => {
    expect run_command("scan in/1.dump in") == CommandResult {
      exit_code: 2,
      stderr: "flipscreen: in/1.dump: it's the wrong kind of file\n",
    }

    for arguments in ["", "scan app", "scan gone in", "scan app in --many 1"] {
      expect run_command(arguments).exit_code == 2
    }
  })
}

test "a sample can be scanned, and never overwrites anything" with scenarios {
  with_three_dumps(() => {
    expect run_command("sample --out demo --pages 1") == CommandResult {}
    expect run_command("scan demo/app.image demo").stdout
      .ends_with("2 probable hardware, 1 possible hardware, 1 inconclusive, 9 probable software\n")
    expect run_command("sample --out in").exit_code == 2
    expect scenarios.read_file_bytes("in/app.image") is none
  })
}

// Keeps the lines of a scan that the model knows, and drops their remarks.
fn modeled_lines(output: Str) -> List<Text> {
  var kept = List<Text>()
  for line in output.lines() {
    label = line.words().first() else continue
    if not line.starts_with(" ") or label is "repair" | "code" | "changed" | "widespread" {
      kept.push(line.cut_text(" (").0.trim())
    } else if label == "likeliest" and line.ends_with(model.crashes_anyway) {
      kept.push(model.crashes_anyway)
    }
  }

  kept
}

// Scans a drawn batch from its files, and returns what the model made of it.
fn scan_like_the_model(seed: u64) -> List<Outcome> {
  image = batches.program()
  batch = batches.draw(seed)
  outcomes = model.scan(batch.crashes.map(drawn => Reading.of(drawn.dump(), image)), batch.many)

  var brief = List<Text>(), full = List<Text>()
  for at, outcome in outcomes {
    name = "{seed}/{at.zero_pad(3)}.dump"
    write_file(name, dump_file.encode(batch.crashes[at].dump()))
    brief.push("{name}: {outcome.row.verdict}")
    full.push("{name}: {outcome.row.verdict}")
    full.extend(outcome.lines)
  }

  counts = ["probable hardware", "possible hardware", "inconclusive", "probable software"].map(
    verdict => "{outcomes.count(outcome => outcome.row.verdict == verdict)} {verdict}"
  )
  summary = "{outcomes.size.with_noun("dump", "dumps")}: {counts.join(", ")}"
  expect run_command("scan app {seed} --many {batch.many} --brief")
    == CommandResult { stdout: "{brief.join("\n")}\n{summary}\n" }
  expect modeled_lines(run_command("scan app {seed} --many {batch.many}").stdout)
    == full + [summary]
  outcomes
}

test "a scan matches the plain model" (seed: u64) with scenarios {
  with_image(batches.program(), () => { _ = scan_like_the_model(seed) })
}

test "drawn batches reach every row of the table, each kind of shared value and the rules for chance"
    with scenarios {
  set_time_limit(120s)
  with_image(batches.program(), () => {
    var outcomes = List<Outcome>()
    for seed in 0..200 { outcomes.append(scan_like_the_model(u64(seed))) }
    for row in Row.all { expect outcomes.count(outcome => outcome.row == row) >= 10 }
    expect outcomes.count(outcome => outcome.was_put_down_to_chance) >= 10
    expect outcomes.count(outcome => outcome.was_shared_though_rare) >= 10
    expect outcomes.count(outcome => outcome.has_repair_from_code) >= 10
    expect outcomes.count(outcome => outcome.was_lost_in_background) >= 10
    expect outcomes.count(outcome => outcome.had_line_left_out) >= 10
    for turn in model.WordTurn.all {
      expect outcomes.count(outcome => outcome.word_turns.has(turn)) >= 10
    }

    shared =
      outcomes.flat_map(outcome => outcome.lines).filter(line => line.starts_with("widespread"))
    for kind in [
      "bad pointer",
      "instruction's pointer",
      "at any instruction",
      "at any offset",
      "wrong at offset",
      "impossible",
    ] {
      expect shared.count(line => line.contains(kind)) >= 10
    }

    expect shared.count(line => line.contains("have 0x") and line.contains("at offset")) >= 10
  })
}

test "triage ranks the bugs and then the machines, and --top cuts each list" with scenarios {
  with_image(many_loads(), () => {
    write_dump("d/trap-1", trap_on(1))
    write_dump("d/trap-2", trap_on(2))
    write_dump("d/trap-3", Case { ..trap_on(3), damage: [(at_late_trap, 0x10)] })
    for run in 1..=5 {
      case = load_on(4, 0, live_tab, [freed(tab_at(live_tab))])
      write_dump("d/loop-{run}", Case { ..case, base: u32(run * 4096) })
    }

    write_dump("d/mixed-1", load_on(5, 8, 0))
    write_dump("d/mixed-2", load_on(6, 8, 0x4000_0100, [freed(tab_at(0x4000_0100))]))
    write_dump("d/stray-1", astray_on(7, at: 0x2000))
    write_dump("d/stray-2", astray_on(8, at: 0x3000))
    write_dump("d/flip-1", flipped_pointer(9, bit: 26, at: 8))
    write_dump("d/flip-2", flipped_pointer(10, bit: 27, at: 12))
    write_dump("d/flip-3", flipped_pointer(10, bit: 28, at: 16))
    write_dump("d/flip-4", flipped_pointer(1, bit: 29, at: 20))
    expect triage_lines("d") == [
      "bug at offset 0x00000040: 3 machines, 3 crashes",
      "  verdicts   1 possible hardware, 2 probable software",
      "  cause      the program failed one of its own checks (3 of 3)",
      "  dump       d/trap-1.dump",
      "bug at offset 0x00000008: 2 machines, 2 crashes",
      "  verdicts   2 probable software",
      "  cause      the program used an object after freeing it (1 of 2)",
      "  dump       d/mixed-1.dump",
      "bug outside the code: 2 machines, 2 crashes",
      "  verdicts   2 inconclusive",
      "  cause      a bug overwrote the pointer (2 of 2)",
      "  dump       d/stray-1.dump",
      "bug at offset 0x00000000: 1 machine, 5 crashes",
      "  verdicts   5 probable software",
      "  cause      the program used an object after freeing it (5 of 5)",
      "  dump       d/loop-1.dump",
      "machine 000000000000000a: 2 crashes",
      "  verdicts   2 probable hardware",
      "  dump       d/flip-2.dump",
      "machine 0000000000000001: 1 crash",
      "  verdicts   1 probable hardware",
      "  dump       d/flip-4.dump",
      "machine 0000000000000009: 1 crash",
      "  verdicts   1 probable hardware",
      "  dump       d/flip-1.dump",
      "16 crashes: 12 in 4 bugs, 4 set aside on 3 machines",
    ]
    expect triage_lines("d --top 2 --names 2") == [
      "bug at offset 0x00000040: 3 machines, 3 crashes",
      "  verdicts   1 possible hardware, 2 probable software",
      "  cause      the program failed one of its own checks (3 of 3)",
      "  dump       d/trap-1.dump",
      "  dump       d/trap-2.dump",
      "bug at offset 0x00000008: 2 machines, 2 crashes",
      "  verdicts   2 probable software",
      "  cause      the program used an object after freeing it (1 of 2)",
      "  dump       d/mixed-1.dump",
      "  dump       d/mixed-2.dump",
      "and 2 more bugs",
      "machine 000000000000000a: 2 crashes",
      "  verdicts   2 probable hardware",
      "  dump       d/flip-2.dump",
      "  dump       d/flip-3.dump",
      "machine 0000000000000001: 1 crash",
      "  verdicts   1 probable hardware",
      "  dump       d/flip-4.dump",
      "and 1 more machine",
      "16 crashes: 12 in 4 bugs, 4 set aside on 3 machines",
    ]
    expect triage_lines("d --top 4") == triage_lines("d")
    expect triage_lines("d --top {Int.max_value()} --names {Int.max_value()}")
      == triage_lines("d --names 5")
  })
}

test "triage lists 20 machines by default" with scenarios {
  with_image(many_loads(), () => {
    for id in 1..=21 {
      write_dump("d/{id}", flipped_pointer(u64(id), bit: 26, at: 0, tab: live_tab))
    }

    expect triage_lines("d --many 22")[20 * 3] == "and 1 more machine"
  })
}

test "triage exits with 2 for a bad image or command line" with scenarios {
  with_three_dumps(() => {
    for (arguments, complaint) in [
      ("app in --top 0", "top"),
      ("app in --names 0", "names"),
      ("app in --many 1", "many"),
      ("app in --stuck 0000000000000005:32", "stuck"),
      ("app in --stuck 5:9", "stuck"),
      ("app in --stuck", "stuck"),
      ("app", "DUMP"),
      ("in/1.dump in", "wrong kind of file"),
    ] {
      run = run_command("triage {arguments}")
      expect run.exit_code == 2 and run.stdout == "" and run.stderr.contains(complaint)
    }
  })
}

// A crash of machine 5, whose pointer leads to `object`, and is one bit from a live Tab.
fn flipped_onto(object: Object, bit: Int, at: u32) -> Case {
  load_on(5, at, object.address, [tab_at(object.address ^ (u32(1) << bit)), object])
}

test "a stuck bit sets aside the local crashes that it explains" with scenarios {
  with_image(many_loads(), () => {
    write_dump("d/near-1", flipped_pointer(5, bit: 9, at: 0))
    write_dump("d/near-2", flipped_pointer(5, bit: 9, at: 4))
    write_dump("d/near-3", flipped_pointer(5, bit: 9, at: 8, tab: 0x4023_0000))
    write_dump("d/near-4", flipped_pointer(5, bit: 9, at: 4, tab: 0x4024_0000))
    write_dump("d/onto-freed", flipped_onto(freed(tab_at(0x4025_0200)), bit: 9, at: 12))
    write_dump("d/onto-font", flipped_onto(font_at(0x4026_0200), bit: 9, at: 12))
    write_dump("d/other-bit", flipped_onto(font_at(0x4027_0400), bit: 10, at: 12))
    write_dump("d/overruns-anyway", flipped_onto(font_at(0x4028_0200), bit: 9, at: at_overrun))
    write_dump("d/patched", Case { ..flipped_pointer(5, bit: 9, at: 16), damage: [(256, 3)] })
    expect triage_lines("d") == [
      "bug at offset 0x0000000c: 1 machine, 1 crash",
      "  verdicts   1 probable software",
      "  cause      the program took one type of object for another (1 of 1)",
      "  dump       d/other-bit.dump",
      "bug at offset 0x00000010: 1 machine, 1 crash",
      "  verdicts   1 probable software",
      "  cause      the program worked out an address wrongly, or overran an object (1 of 1)",
      "  dump       d/patched.dump",
      "bug at offset 0x00000044: 1 machine, 1 crash",
      "  verdicts   1 probable software",
      "  cause      the program took one type of object for another (1 of 1)",
      "  dump       d/overruns-anyway.dump",
      "machine 0000000000000005: 6 crashes, bit 9 stuck",
      "  verdicts   4 possible hardware, 2 probable software",
      "  dump       d/near-1.dump",
      "9 crashes: 3 in 3 bugs, 6 set aside on 1 machine",
    ]

    // These make near-3's pointer widespread, which leaves only two instructions.
    write_dump("others/1", load_on(6, 8, 0x4023_0200))
    write_dump("others/2", load_on(7, 8, 0x4023_0200))
    expect triage_lines("d others --top 3") == [
      "bug at offset 0x00000008: 3 machines, 3 crashes",
      "  verdicts   3 probable software",
      "  cause      a bug overwrote the pointer (2 of 3)",
      "  dump       d/near-3.dump",
      "bug at offset 0x0000000c: 1 machine, 3 crashes",
      "  verdicts   3 probable software",
      "  cause      the program took one type of object for another (2 of 3)",
      "  dump       d/onto-font.dump",
      "bug at offset 0x00000004: 1 machine, 2 crashes",
      "  verdicts   2 possible hardware",
      "  cause      the program worked out an address wrongly, or overran an object (2 of 2)",
      "  dump       d/near-2.dump",
      "and 3 more bugs",
      "11 crashes: 11 in 6 bugs, 0 set aside on 0 machines",
    ]
  })
}

test "a stuck bit doesn't explain a crash that only another repair would mend" with scenarios {
  with_image(many_loads(), () => {
    for load in 0..3 {
      write_dump("d/{load}", flipped_pointer(5, bit: 9, at: u32(load * 4), tab: live_tab))
    }

    tabs = [tab_at(live_tab), tab_at(0x4000_0600, size: 128)]
    write_dump("d/overrun", load_on(5, at_overrun, 0x4000_0200, tabs))
    expect triage_lines("d").last() == "4 crashes: 1 in 1 bug, 3 set aside on 1 machine"
  })
}

test "a machine with a stuck bit isn't listed if it has no crash set aside" with scenarios {
  with_image(many_loads(), () => {
    for load in 0..3 {
      write_dump("d/{load}", load_on(5, u32(load * 4), 0x4000_0200, [tab_at(live_tab, size: 8)]))
    }

    lines = triage_lines("d")
    expect lines.last() == "3 crashes: 3 in 3 bugs, 0 set aside on 0 machines"
    expect not lines.any(line => line.starts_with("machine"))
  })
}

test "given bits set aside their own machine's crashes, however few" with scenarios {
  with_image(many_loads(), () => {
    write_dump("d/near", flipped_pointer(5, bit: 9, at: 0))
    write_dump("d/onto-freed", flipped_onto(freed(tab_at(0x4022_0200)), bit: 9, at: 4))
    write_dump("d/onto-font", flipped_onto(font_at(0x4023_0200), bit: 9, at: 4))
    write_dump("d/other-bit", flipped_pointer(5, bit: 10, at: 8))
    write_dump("d/patched", Case { ..flipped_pointer(5, bit: 9, at: 12), damage: [(256, 3)] })
    write_dump("d/trap", trap_on(5))
    write_dump("d/other-machine", flipped_pointer(6, bit: 9, at: 0))
    real_bugs: List<Text> = [
      "bug at offset 0x0000000c: 1 machine, 1 crash",
      "  verdicts   1 probable software",
      "  cause      the program worked out an address wrongly, or overran an object (1 of 1)",
      "  dump       d/patched.dump",
      "bug at offset 0x00000040: 1 machine, 1 crash",
      "  verdicts   1 probable software",
      "  cause      the program failed one of its own checks (1 of 1)",
      "  dump       d/trap.dump",
    ]
    expect triage_lines("d --stuck 0000000000000005:9")
      == [
        "bug at offset 0x00000000: 1 machine, 1 crash",
        "  verdicts   1 possible hardware",
        "  cause      the program worked out an address wrongly, or overran an object (1 of 1)",
        "  dump       d/other-machine.dump",
        "bug at offset 0x00000008: 1 machine, 1 crash",
        "  verdicts   1 possible hardware",
        "  cause      the program worked out an address wrongly, or overran an object (1 of 1)",
        "  dump       d/other-bit.dump",
      ]
        + real_bugs
        + [
          "machine 0000000000000005: 3 crashes, bit 9 stuck",
          "  verdicts   1 possible hardware, 2 probable software",
          "  dump       d/near.dump",
          "7 crashes: 4 in 4 bugs, 3 set aside on 1 machine",
        ]

    options = [stuck(5, 10), stuck(6, 9), stuck(5, 9), stuck(5, 10), stuck(u64.max_value(), 31)]
    expect triage_lines("d {options.join(" ")}")
      == real_bugs + [
        "machine 0000000000000005: 4 crashes, bits 9, 10 stuck",
        "  verdicts   2 possible hardware, 2 probable software",
        "  dump       d/near.dump",
        "machine 0000000000000006: 1 crash, bit 9 stuck",
        "  verdicts   1 possible hardware",
        "  dump       d/other-machine.dump",
        "7 crashes: 2 in 2 bugs, 5 set aside on 2 machines",
      ]
  })
}

test "a given bit is added to the one that's found" with scenarios {
  with_image(many_loads(), () => {
    for load in 1..=3 {
      write_dump("d/ten-{load}", flipped_pointer(5, bit: 10, at: u32(load * 4)))
    }

    write_dump("d/zero", flipped_pointer(5, bit: 0, at: 16))
    expect triage_lines("d {stuck(5, 0)}") == [
      "machine 0000000000000005: 4 crashes, bits 0, 10 stuck",
      "  verdicts   4 possible hardware",
      "  dump       d/ten-1.dump",
      "4 crashes: 0 in 0 bugs, 4 set aside on 1 machine",
    ]
    expect triage_lines("d {stuck(5, 10)}") == [
      "bug at offset 0x00000010: 1 machine, 1 crash",
      "  verdicts   1 possible hardware",
      "  cause      the program worked out an address wrongly, or overran an object (1 of 1)",
      "  dump       d/zero.dump",
      "machine 0000000000000005: 3 crashes, bit 10 stuck",
      "  verdicts   3 possible hardware",
      "  dump       d/ten-1.dump",
      "4 crashes: 1 in 1 bug, 3 set aside on 1 machine",
    ]
  })
}

test "a given bit that no crash has is listed, if its machine is" with scenarios {
  with_image(many_loads(), () => {
    write_dump("e/far", flipped_pointer(0x7a, bit: 26, at: 0))
    write_dump("e/null", load_on(6, 8, 0))
    expect triage_lines("e --stuck 000000000000007A:3 {stuck(6, 9)}") == [
      "bug at offset 0x00000008: 1 machine, 1 crash",
      "  verdicts   1 probable software",
      "  cause      the program used null, or a small number, as a pointer (1 of 1)",
      "  dump       e/null.dump",
      "machine 000000000000007a: 1 crash, bit 3 stuck",
      "  verdicts   1 probable hardware",
      "  dump       e/far.dump",
      "2 crashes: 1 in 1 bug, 1 set aside on 1 machine",
    ]
  })
}

test "a given bit doesn't hide a widespread value" with scenarios {
  with_image(many_loads(), () => {
    for id in 5..=7 {
      write_dump("d/{id}", flipped_pointer(u64(id), bit: 9, at: u32(id * 4), tab: live_tab))
    }

    expect triage_lines("d {stuck(5, 9)}") == triage_lines("d")
    expect triage_lines("d {stuck(5, 9)} --many 4").last()
      == "3 crashes: 2 in 2 bugs, 1 set aside on 1 machine"
  })
}

test "a given bit isn't blamed while it's wrong all over the batch" with scenarios {
  with_image(many_loads(), () => {
    for id in 1..=10 {
      write_dump("d/{id}", flipped_pointer(u64(id), bit: 9, at: u32(id * 4)))
    }

    // This pointer doesn't look flipped, so it has no widespread value of its own.
    write_dump("d/onto-freed", flipped_onto(freed(tab_at(0x4000_0200)), bit: 9, at: 0))
    expect triage_lines("d {stuck(5, 9)}") == triage_lines("d")
    expect triage_lines("d {stuck(5, 9)} --many 11").last()
      == "11 crashes: 9 in 9 bugs, 2 set aside on 1 machine"

    write_dump("d/other-bit", flipped_pointer(5, bit: 10, at: 0, tab: live_tab))
    expect triage_lines("d {stuck(5, 9)} {stuck(5, 10)}")
      .has("machine 0000000000000005: 1 crash, bits 9, 10 stuck")
  })
}

test "a given bit needs its own repair to let the instruction run" with scenarios {
  with_image(many_loads(), () => {
    overrun = flipped_pointer(5, bit: 9, at: at_overrun, tab: live_tab)
    write_dump("none", overrun)
    expect triage_lines("none.dump {stuck(5, 9)}") == triage_lines("none.dump")

    write_dump("other", Case {
      ..overrun,
      objects: [tab_at(live_tab), tab_at(0x4000_0600, size: 128)],
    })

    expect triage_lines("other.dump {stuck(5, 9)}") == triage_lines("other.dump")
    expect triage_lines("other.dump {stuck(5, 10)}")[0]
      == "machine 0000000000000005: 1 crash, bit 10 stuck"
  })
}

test "a given bit doesn't hide a use after free that only another bit would mend" with scenarios {
  with_image(many_loads(), () => {
    objects = [tab_at(0x4000_0200), tab_at(0x4000_0400, size: 4), freed(tab_at(0x4000_0600))]
    write_dump("d/freed", load_on(5, 0, 0x4000_0600, objects))
    expect triage_lines("d {stuck(5, 9)}") == [
      "bug at offset 0x00000000: 1 machine, 1 crash",
      "  verdicts   1 probable software",
      "  cause      the program used an object after freeing it (1 of 1)",
      "  dump       d/freed.dump",
      "1 crash: 1 in 1 bug, 0 set aside on 0 machines",
    ]
    expect triage_lines("d {stuck(5, 9)} {stuck(5, 10)}") == [
      "machine 0000000000000005: 1 crash, bits 9, 10 stuck",
      "  verdicts   1 probable software",
      "  dump       d/freed.dump",
      "1 crash: 0 in 0 bugs, 1 set aside on 1 machine",
    ]
  })
}

test "only triage takes --stuck" with scenarios {
  with_three_dumps(() => {
    expect run_command("triage --help").stdout.contains("--stuck MACHINE:BIT")
    run = run_command("scan app in {stuck(5, 9)}")
    expect run.exit_code == 2 and run.stdout == "" and run.stderr.contains("stuck")
  })
}

test "a hook isn't the cause of a fault that an unchanged instruction raised" with scenarios {
  with_image(many_loads(), () => {
    hook = u32(0x1111_0001 ^ 0x3105_0000)  // This turns an add into `jump r5`.
    for id in 1..=3 {
      write_dump("d/null-{id}", Case { ..load_on(u64(id), 0, 0), damage: [(0xe10, hook)] })
    }

    write_dump("d/null-4", load_on(4, 0, 0))
    write_dump("d/on-the-hook", Case {
      ..trap_on(5),
      at: 4,
      damage: [(4, 0x2012_0008 ^ 0x3f00_0003)],
    })

    good_load = load_on(6, 8, live_tab, [tab_at(live_tab)])
    write_dump("d/impossible", Case { ..good_load, fault: :trap, damage: [(0xe14, hook)] })
    write_dump("d/trap", Case { ..trap_on(7), damage: [(0xe18, hook)] })
    write_dump("d/astray", Case { ..astray_on(8, at: 0x4000), damage: [(0xe1c, hook)] })
    expect triage_lines("d") == [
      "bug at offset 0x00000000: 4 machines, 4 crashes",
      "  verdicts   4 probable software",
      "  cause      the program used null, or a small number, as a pointer (4 of 4)",
      "  dump       d/null-1.dump",
      "bug at offset 0x00000004: 1 machine, 1 crash",
      "  verdicts   1 probable software",
      "  cause      a hook, a debugger or a stray write overwrote the code (1 of 1)",
      "  dump       d/on-the-hook.dump",
      "bug at offset 0x00000008: 1 machine, 1 crash",
      "  verdicts   1 probable software",
      "  cause      a hook, a debugger or a stray write overwrote the code (1 of 1)",
      "  dump       d/impossible.dump",
      "bug at offset 0x00000040: 1 machine, 1 crash",
      "  verdicts   1 probable software",
      "  cause      the program failed one of its own checks (1 of 1)",
      "  dump       d/trap.dump",
      "bug outside the code: 1 machine, 1 crash",
      "  verdicts   1 probable software",
      "  cause      a hook, a debugger or a stray write overwrote the code (1 of 1)",
      "  dump       d/astray.dump",
      "8 crashes: 8 in 5 bugs, 0 set aside on 0 machines",
    ]
    expect run_command("scan app d/trap.dump").stdout.contains("likeliest  software: a hook")
  })
}

// Returns the first software explanation in one report of a scan, but for a widespread value's.
fn software_explanation(report: Str) -> Text {
  explanations = report.lines().filter_map(line => line.cut_text("  software: ").1)
  explanations.first_where(text => not text.starts_with("chips fail independently"))
    else panic("the report has no software explanation")
}

// Draws stuck bits to give, some twice. Most are at a repair of one of their machine's crashes.
fn draw_given(uploads: [Upload], edit rng: random.Rng) -> List<(u64, Int)> {
  var given: List<(u64, Int)> = [(rng.next(), rng.below(32))]
  for upload in uploads {
    reading = upload.reading
    for bit in reading.repair_bits {
      if rng.below(2) == 0 { given.push((reading.machine, bit)) }
    }

    if rng.below(8) == 0 { given.push((reading.machine, rng.below(32))) }
  }

  given
}

// Triages a drawn batch, with some copies and in two orders, without given bits and then with them.
// Returns the model's two answers.
fn triage_like_the_model(seed: u64) -> (triage_model.Answer, triage_model.Answer) {
  image = batches.program()
  batch = batches.draw_with_failing_machines(seed)
  var rng = random.stream(seed, 2), crashes = copy batch.crashes
  for _ in 0..rng.below(4) { crashes.push(batch.crashes[rng.below(batch.crashes.size)]) }
  rng.shuffle(edit crashes)

  var names = List.filled_by(crashes.size, at => "{seed}/{at}.dump")
  files = crashes.map(drawn => dump_file.encode(drawn.dump()))
  for at, name in names { write_file(name, files[at]) }
  scanned = run_command("scan app {names.join(" ")} --many {batch.many}").stdout
  reports = scanned.split_text("\n\n").list()
  uploads = List.filled_by(crashes.size, at => Upload {
    name: names[at],
    file: files[at],
    reading: Reading.of(crashes[at].dump(), image),
    explanation: software_explanation(reports[at]),
  })

  top = if rng.below(3) == 0 { 1 + rng.below(4) } else { 99 }
  most_names = if rng.below(3) == 0 { 1 + rng.below(4) } else { 999 }
  answer = triage_model.triage(uploads, batch.many, top, most_names)
  options = "--many {batch.many} --top {top} --names {most_names}"
  expect triage_lines("{seed} {options}") == answer.lines
  rng.shuffle(edit names)
  expect triage_lines("{names.join(" ")} {options}") == answer.lines

  given = draw_given(uploads, edit rng)
  informed = triage_model.triage(uploads, batch.many, top, most_names, given)
  flags = given.map(((machine, bit)) => stuck(machine, bit))
  expect triage_lines("{seed} {options} {flags.join(" ")}") == informed.lines
  expect triage_lines("{flags.reversed().join(" ")} {names.join(" ")} {options}") == informed.lines
  (answer, informed)
}

test "triage matches the plain model, whatever the order of the dumps" (seed: u64) with scenarios {
  set_time_limit(120s)
  with_image(batches.program(), () => { _ = triage_like_the_model(seed) })
}

test "drawn batches reach each kind of entry, and each side of the rules on stuck bits"
    with scenarios {
  set_time_limit(120s)
  with_image(batches.program(), () => {
    pairs = List.filled_by(120, seed => triage_like_the_model(u64(seed)))
    answers = pairs.map(pair => pair.0)
    for words in [
      "at offset", "in bit", "in code", "outside the code", "stuck", "more bug", "more machine",
      "cop",
    ] {
      expect answers.count(answer => answer.lines.any(line => line.contains(words))) >= 5
    }

    // Giving bits leaves the turns of the found ones as they were.
    for turn in triage_model.Turn.all { expect pairs.count(pair => pair.1.turns.has(turn)) >= 5 }
  })
}
