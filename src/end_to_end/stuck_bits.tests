// The crashes that a stuck bit sets aside: first one that's found, and then those that are given.
import server/scenarios
import ../fixtures {
  Case, at_overrun, flipped_pointer, font_at, freed, live_tab, load_on, many_loads, tab_at, trap_on,
}
import ../heap { Object }
import ../main { stuck, triage_lines, with_image, write_dump }

// A crash of machine 5, whose pointer leads to `object`, and is one bit from a live Tab.
fn flipped_onto(object: Object, bit: Int, at: u32) -> Case {
  load_on(5, at, object.address, [tab_at(object.address ^ (u32(1) << bit)), object])
}

test "a stuck bit sets aside the local crashes that it explains" with scenarios {
  with_image(many_loads(), () => {
    write_dump("d/near-1", flipped_pointer(5, bit: 9, at: 0))
    write_dump("d/near-2", flipped_pointer(5, bit: 9, at: 4))
    write_dump("d/near-3", flipped_pointer(5, bit: 9, at: 8, tab: 0x4023_0000))
    write_dump("d/near-4", flipped_pointer(5, bit: 9, at: 4, tab: 0x4024_0000))
    write_dump("d/onto-freed", flipped_onto(freed(tab_at(0x4025_0200)), bit: 9, at: 12))
    write_dump("d/onto-font", flipped_onto(font_at(0x4026_0200), bit: 9, at: 12))
    write_dump("d/other-bit", flipped_onto(font_at(0x4027_0400), bit: 10, at: 12))
    write_dump("d/overruns-anyway", flipped_onto(font_at(0x4028_0200), bit: 9, at: at_overrun))
    write_dump("d/patched", Case { ..flipped_pointer(5, bit: 9, at: 16), damage: [(256, 3)] })
    expect triage_lines("d") == [
      "bug at offset 0x0000000c: 1 machine, 1 crash",
      "  verdicts   1 probable software",
      "  cause      the program took one type of object for another (1 of 1)",
      "  dump       d/other-bit.dump",
      "bug at offset 0x00000010: 1 machine, 1 crash",
      "  verdicts   1 probable software",
      "  cause      the program worked out an address wrongly, or overran an object (1 of 1)",
      "  dump       d/patched.dump",
      "bug at offset 0x00000044: 1 machine, 1 crash",
      "  verdicts   1 probable software",
      "  cause      the program took one type of object for another (1 of 1)",
      "  dump       d/overruns-anyway.dump",
      "machine 0000000000000005: 6 crashes, bit 9 stuck",
      "  verdicts   4 possible hardware, 2 probable software",
      "  dump       d/near-1.dump",
      "9 crashes: 3 in 3 bugs, 6 set aside on 1 machine",
    ]

    // These make near-3's pointer widespread, which leaves only two instructions.
    write_dump("others/1", load_on(6, 8, 0x4023_0200))
    write_dump("others/2", load_on(7, 8, 0x4023_0200))
    expect triage_lines("d others --top 3") == [
      "bug at offset 0x00000008: 3 machines, 3 crashes",
      "  verdicts   3 probable software",
      "  cause      a bug overwrote the pointer (2 of 3)",
      "  dump       d/near-3.dump",
      "bug at offset 0x0000000c: 1 machine, 3 crashes",
      "  verdicts   3 probable software",
      "  cause      the program took one type of object for another (2 of 3)",
      "  dump       d/onto-font.dump",
      "bug at offset 0x00000004: 1 machine, 2 crashes",
      "  verdicts   2 possible hardware",
      "  cause      the program worked out an address wrongly, or overran an object (2 of 2)",
      "  dump       d/near-2.dump",
      "and 3 more bugs",
      "11 crashes: 11 in 6 bugs, 0 set aside on 0 machines",
    ]
  })
}

test "a stuck bit doesn't explain a crash that only another repair would mend" with scenarios {
  with_image(many_loads(), () => {
    for load in 0..3 {
      write_dump("d/{load}", flipped_pointer(5, bit: 9, at: u32(load * 4), tab: live_tab))
    }

    tabs = [tab_at(live_tab), tab_at(0x4000_0600, size: 128)]
    write_dump("d/overrun", load_on(5, at_overrun, 0x4000_0200, tabs))
    expect triage_lines("d").last() == "4 crashes: 1 in 1 bug, 3 set aside on 1 machine"
  })
}

test "a machine with a stuck bit isn't listed if it has no crash set aside" with scenarios {
  with_image(many_loads(), () => {
    for load in 0..3 {
      write_dump("d/{load}", load_on(5, u32(load * 4), 0x4000_0200, [tab_at(live_tab, size: 8)]))
    }

    lines = triage_lines("d")
    expect lines.last() == "3 crashes: 3 in 3 bugs, 0 set aside on 0 machines"
    expect not lines.any(line => line.starts_with("machine"))
  })
}

test "given bits set aside their own machine's crashes, however few" with scenarios {
  with_image(many_loads(), () => {
    write_dump("d/near", flipped_pointer(5, bit: 9, at: 0))
    write_dump("d/onto-freed", flipped_onto(freed(tab_at(0x4022_0200)), bit: 9, at: 4))
    write_dump("d/onto-font", flipped_onto(font_at(0x4023_0200), bit: 9, at: 4))
    write_dump("d/other-bit", flipped_pointer(5, bit: 10, at: 8))
    write_dump("d/patched", Case { ..flipped_pointer(5, bit: 9, at: 12), damage: [(256, 3)] })
    write_dump("d/trap", trap_on(5))
    write_dump("d/other-machine", flipped_pointer(6, bit: 9, at: 0))
    real_bugs: List<Text> = [
      "bug at offset 0x0000000c: 1 machine, 1 crash",
      "  verdicts   1 probable software",
      "  cause      the program worked out an address wrongly, or overran an object (1 of 1)",
      "  dump       d/patched.dump",
      "bug at offset 0x00000040: 1 machine, 1 crash",
      "  verdicts   1 probable software",
      "  cause      the program failed one of its own checks (1 of 1)",
      "  dump       d/trap.dump",
    ]
    expect triage_lines("d --stuck 0000000000000005:9")
      == [
        "bug at offset 0x00000000: 1 machine, 1 crash",
        "  verdicts   1 possible hardware",
        "  cause      the program worked out an address wrongly, or overran an object (1 of 1)",
        "  dump       d/other-machine.dump",
        "bug at offset 0x00000008: 1 machine, 1 crash",
        "  verdicts   1 possible hardware",
        "  cause      the program worked out an address wrongly, or overran an object (1 of 1)",
        "  dump       d/other-bit.dump",
      ]
        + real_bugs
        + [
          "machine 0000000000000005: 3 crashes, bit 9 stuck",
          "  verdicts   1 possible hardware, 2 probable software",
          "  dump       d/near.dump",
          "7 crashes: 4 in 4 bugs, 3 set aside on 1 machine",
        ]

    options = [stuck(5, 10), stuck(6, 9), stuck(5, 9), stuck(5, 10), stuck(u64.max_value(), 31)]
    expect triage_lines("d {options.join(" ")}")
      == real_bugs + [
        "machine 0000000000000005: 4 crashes, bits 9, 10 stuck",
        "  verdicts   2 possible hardware, 2 probable software",
        "  dump       d/near.dump",
        "machine 0000000000000006: 1 crash, bit 9 stuck",
        "  verdicts   1 possible hardware",
        "  dump       d/other-machine.dump",
        "7 crashes: 2 in 2 bugs, 5 set aside on 2 machines",
      ]
  })
}

test "a given bit is added to the one that's found" with scenarios {
  with_image(many_loads(), () => {
    for load in 1..=3 {
      write_dump("d/ten-{load}", flipped_pointer(5, bit: 10, at: u32(load * 4)))
    }

    write_dump("d/zero", flipped_pointer(5, bit: 0, at: 16))
    expect triage_lines("d {stuck(5, 0)}") == [
      "machine 0000000000000005: 4 crashes, bits 0, 10 stuck",
      "  verdicts   4 possible hardware",
      "  dump       d/ten-1.dump",
      "4 crashes: 0 in 0 bugs, 4 set aside on 1 machine",
    ]
    expect triage_lines("d {stuck(5, 10)}") == [
      "bug at offset 0x00000010: 1 machine, 1 crash",
      "  verdicts   1 possible hardware",
      "  cause      the program worked out an address wrongly, or overran an object (1 of 1)",
      "  dump       d/zero.dump",
      "machine 0000000000000005: 3 crashes, bit 10 stuck",
      "  verdicts   3 possible hardware",
      "  dump       d/ten-1.dump",
      "4 crashes: 1 in 1 bug, 3 set aside on 1 machine",
    ]
  })
}

test "a given bit that no crash has is listed, if its machine is" with scenarios {
  with_image(many_loads(), () => {
    write_dump("e/far", flipped_pointer(0x7a, bit: 26, at: 0))
    write_dump("e/null", load_on(6, 8, 0))
    expect triage_lines("e --stuck 000000000000007A:3 {stuck(6, 9)}") == [
      "bug at offset 0x00000008: 1 machine, 1 crash",
      "  verdicts   1 probable software",
      "  cause      the program used null, or a small number, as a pointer (1 of 1)",
      "  dump       e/null.dump",
      "machine 000000000000007a: 1 crash, bit 3 stuck",
      "  verdicts   1 probable hardware",
      "  dump       e/far.dump",
      "2 crashes: 1 in 1 bug, 1 set aside on 1 machine",
    ]
  })
}

test "a given bit doesn't hide a widespread value" with scenarios {
  with_image(many_loads(), () => {
    for id in 5..=7 {
      write_dump("d/{id}", flipped_pointer(u64(id), bit: 9, at: u32(id * 4), tab: live_tab))
    }

    expect triage_lines("d {stuck(5, 9)}") == triage_lines("d")
    expect triage_lines("d {stuck(5, 9)} --many 4").last()
      == "3 crashes: 2 in 2 bugs, 1 set aside on 1 machine"
  })
}

test "a given bit isn't blamed while it's wrong all over the batch" with scenarios {
  with_image(many_loads(), () => {
    for id in 1..=10 {
      write_dump("d/{id}", flipped_pointer(u64(id), bit: 9, at: u32(id * 4)))
    }

    // This pointer doesn't look flipped, so it has no widespread value of its own.
    write_dump("d/onto-freed", flipped_onto(freed(tab_at(0x4000_0200)), bit: 9, at: 0))
    expect triage_lines("d {stuck(5, 9)}") == triage_lines("d")
    expect triage_lines("d {stuck(5, 9)} --many 11").last()
      == "11 crashes: 9 in 9 bugs, 2 set aside on 1 machine"

    write_dump("d/other-bit", flipped_pointer(5, bit: 10, at: 0, tab: live_tab))
    expect triage_lines("d {stuck(5, 9)} {stuck(5, 10)}")
      .has("machine 0000000000000005: 1 crash, bits 9, 10 stuck")
  })
}

test "a given bit needs its own repair to let the instruction run" with scenarios {
  with_image(many_loads(), () => {
    overrun = flipped_pointer(5, bit: 9, at: at_overrun, tab: live_tab)
    write_dump("none", overrun)
    expect triage_lines("none.dump {stuck(5, 9)}") == triage_lines("none.dump")

    write_dump("other", Case {
      ..overrun,
      objects: [tab_at(live_tab), tab_at(0x4000_0600, size: 128)],
    })

    expect triage_lines("other.dump {stuck(5, 9)}") == triage_lines("other.dump")
    expect triage_lines("other.dump {stuck(5, 10)}")[0]
      == "machine 0000000000000005: 1 crash, bit 10 stuck"
  })
}

test "a given bit doesn't hide a use after free that only another bit would mend" with scenarios {
  with_image(many_loads(), () => {
    objects = [tab_at(0x4000_0200), tab_at(0x4000_0400, size: 4), freed(tab_at(0x4000_0600))]
    write_dump("d/freed", load_on(5, 0, 0x4000_0600, objects))
    expect triage_lines("d {stuck(5, 9)}") == [
      "bug at offset 0x00000000: 1 machine, 1 crash",
      "  verdicts   1 probable software",
      "  cause      the program used an object after freeing it (1 of 1)",
      "  dump       d/freed.dump",
      "1 crash: 1 in 1 bug, 0 set aside on 0 machines",
    ]
    expect triage_lines("d {stuck(5, 9)} {stuck(5, 10)}") == [
      "machine 0000000000000005: 1 crash, bits 9, 10 stuck",
      "  verdicts   1 probable software",
      "  dump       d/freed.dump",
      "1 crash: 0 in 0 bugs, 1 set aside on 1 machine",
    ]
  })
}
