// The bugs and machines that `triage` lists, and the cause that it gives each bug.
import server/scenarios { run_command }
import ../fixtures {
  Case, astray_on, at_late_trap, bad_word, flipped_pointer, freed, live_tab, load_on, many_loads,
  tab_at, trap_on,
}
import ../main { triage_lines, with_image, write_dump }

test "triage ranks the bugs and then the machines, and --top cuts each list" with scenarios {
  with_image(many_loads(), () => {
    write_dump("d/trap-1", trap_on(1))
    write_dump("d/trap-2", trap_on(2))
    write_dump("d/trap-3", Case { ..trap_on(3), damage: [(at_late_trap, 0x10)] })
    for run in 1..=5 {
      case = load_on(4, 0, live_tab, [freed(tab_at(live_tab))])
      write_dump("d/loop-{run}", Case { ..case, base: u32(run * 4096) })
    }

    write_dump("d/mixed-1", load_on(5, 8, 0))
    write_dump("d/mixed-2", load_on(6, 8, 0x4000_0100, [freed(tab_at(0x4000_0100))]))
    write_dump("d/stray-1", astray_on(7, at: 0x2000))
    write_dump("d/stray-2", astray_on(8, at: 0x3000))
    write_dump("d/flip-1", flipped_pointer(9, bit: 26, at: 8))
    write_dump("d/flip-2", flipped_pointer(10, bit: 27, at: 12))
    write_dump("d/flip-3", flipped_pointer(10, bit: 28, at: 16))
    write_dump("d/flip-4", flipped_pointer(1, bit: 29, at: 20))
    expect triage_lines("d") == [
      "bug at offset 0x00000040: 3 machines, 3 crashes",
      "  verdicts   1 possible hardware, 2 probable software",
      "  cause      the program failed one of its own checks (3 of 3)",
      "  dump       d/trap-1.dump",
      "bug at offset 0x00000008: 2 machines, 2 crashes",
      "  verdicts   2 probable software",
      "  cause      the program used an object after freeing it (1 of 2)",
      "  dump       d/mixed-1.dump",
      "bug outside the code: 2 machines, 2 crashes",
      "  verdicts   2 inconclusive",
      "  cause      a bug overwrote the pointer (2 of 2)",
      "  dump       d/stray-1.dump",
      "bug at offset 0x00000000: 1 machine, 5 crashes",
      "  verdicts   5 probable software",
      "  cause      the program used an object after freeing it (5 of 5)",
      "  dump       d/loop-1.dump",
      "machine 000000000000000a: 2 crashes",
      "  verdicts   2 probable hardware",
      "  dump       d/flip-2.dump",
      "machine 0000000000000001: 1 crash",
      "  verdicts   1 probable hardware",
      "  dump       d/flip-4.dump",
      "machine 0000000000000009: 1 crash",
      "  verdicts   1 probable hardware",
      "  dump       d/flip-1.dump",
      "16 crashes: 12 in 4 bugs, 4 set aside on 3 machines",
    ]
    expect triage_lines("d --top 2 --names 2") == [
      "bug at offset 0x00000040: 3 machines, 3 crashes",
      "  verdicts   1 possible hardware, 2 probable software",
      "  cause      the program failed one of its own checks (3 of 3)",
      "  dump       d/trap-1.dump",
      "  dump       d/trap-2.dump",
      "bug at offset 0x00000008: 2 machines, 2 crashes",
      "  verdicts   2 probable software",
      "  cause      the program used an object after freeing it (1 of 2)",
      "  dump       d/mixed-1.dump",
      "  dump       d/mixed-2.dump",
      "and 2 more bugs",
      "machine 000000000000000a: 2 crashes",
      "  verdicts   2 probable hardware",
      "  dump       d/flip-2.dump",
      "  dump       d/flip-3.dump",
      "machine 0000000000000001: 1 crash",
      "  verdicts   1 probable hardware",
      "  dump       d/flip-4.dump",
      "and 1 more machine",
      "16 crashes: 12 in 4 bugs, 4 set aside on 3 machines",
    ]
    expect triage_lines("d --top 4") == triage_lines("d")
    expect triage_lines("d --top {Int.max_value()} --names {Int.max_value()}")
      == triage_lines("d --names 5")
  })
}

test "ties go to offsets, bits, words and then outside, and a bit with a word is at its offset"
    with scenarios {
  with_image(many_loads(), () => {
    for id in 1..=9 {
      at = u32(id * 4)
      write_dump("d/bit-{id}", flipped_pointer(u64(0x10 + id), bit: 29, at: at))
      write_dump("d/word-{id}", bad_word(u64(0x20 + id), at))
      write_dump("d/trap-{id}", trap_on(u64(0x30 + id)))
      write_dump("d/astray-{id}", astray_on(u64(0x40 + id), 0x4000 + at))
    }

    // This is the tenth machine for both the bit and the word.
    write_dump("d/both", Case { ..flipped_pointer(1, bit: 29), damage: [(60, 1 << 26)] })
    expect triage_lines("d") == [
      "bug at offset 0x00000040: 9 machines, 9 crashes",
      "  verdicts   9 probable software",
      "  cause      the program failed one of its own checks (9 of 9)",
      "  dump       d/trap-1.dump",
      "bug in bit 29 of pointers: 9 machines, 9 crashes",
      "  verdicts   9 probable software",
      "  cause      a bug overwrote the pointer (9 of 9)",
      "  dump       d/bit-1.dump",
      "bug in code that holds 0x24120008: 9 machines, 9 crashes",
      "  verdicts   9 probable software",
      "  cause      a patch or a stray write made small changes to the code (9 of 9)",
      "  dump       d/word-1.dump",
      "bug outside the code: 9 machines, 9 crashes",
      "  verdicts   9 inconclusive",
      "  cause      a bug overwrote the pointer (9 of 9)",
      "  dump       d/astray-1.dump",
      "bug at offset 0x00000000: 1 machine, 1 crash",
      "  verdicts   1 probable software",
      "  cause      a bug overwrote the pointer (1 of 1)",
      "  dump       d/both.dump",
      "37 crashes: 37 in 5 bugs, 0 set aside on 0 machines",
    ]
  })
}

test "triage lists 20 machines by default" with scenarios {
  with_image(many_loads(), () => {
    for id in 1..=21 {
      write_dump("d/{id}", flipped_pointer(u64(id), bit: 26, at: 0, tab: live_tab))
    }

    expect triage_lines("d --many 22")[20 * 3] == "and 1 more machine"
  })
}

test "a hook isn't the cause of a fault that an unchanged instruction raised" with scenarios {
  with_image(many_loads(), () => {
    hook = u32(0x1111_0001 ^ 0x3105_0000)  // This turns an add into `jump r5`.
    for id in 1..=3 {
      write_dump("d/null-{id}", Case { ..load_on(u64(id), 0, 0), damage: [(0xe10, hook)] })
    }

    write_dump("d/null-4", load_on(4, 0, 0))
    write_dump("d/on-the-hook", Case {
      ..trap_on(5),
      at: 4,
      damage: [(4, 0x2012_0008 ^ 0x3f00_0003)],
    })

    good_load = load_on(6, 8, live_tab, [tab_at(live_tab)])
    write_dump("d/impossible", Case { ..good_load, fault: :trap, damage: [(0xe14, hook)] })
    write_dump("d/trap", Case { ..trap_on(7), damage: [(0xe18, hook)] })
    write_dump("d/astray", Case { ..astray_on(8, at: 0x4000), damage: [(0xe1c, hook)] })
    expect triage_lines("d") == [
      "bug at offset 0x00000000: 4 machines, 4 crashes",
      "  verdicts   4 probable software",
      "  cause      the program used null, or a small number, as a pointer (4 of 4)",
      "  dump       d/null-1.dump",
      "bug at offset 0x00000004: 1 machine, 1 crash",
      "  verdicts   1 probable software",
      "  cause      a hook, a debugger or a stray write overwrote the code (1 of 1)",
      "  dump       d/on-the-hook.dump",
      "bug at offset 0x00000008: 1 machine, 1 crash",
      "  verdicts   1 probable software",
      "  cause      a hook, a debugger or a stray write overwrote the code (1 of 1)",
      "  dump       d/impossible.dump",
      "bug at offset 0x00000040: 1 machine, 1 crash",
      "  verdicts   1 probable software",
      "  cause      the program failed one of its own checks (1 of 1)",
      "  dump       d/trap.dump",
      "bug outside the code: 1 machine, 1 crash",
      "  verdicts   1 probable software",
      "  cause      a hook, a debugger or a stray write overwrote the code (1 of 1)",
      "  dump       d/astray.dump",
      "8 crashes: 8 in 5 bugs, 0 set aside on 0 machines",
    ]
    expect run_command("scan app d/trap.dump").stdout.contains("likeliest  software: a hook")
  })
}
