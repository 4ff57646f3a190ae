// What `scan` makes of a dump by itself.
import server/scenarios { run_command }
import ../fixtures {
  Case, astray_on, at_far_load, at_illegal, at_late_fixup, at_load, at_trap, font_at, freed,
  live_tab, load_on, load_through, many_loads, tab_at, trap_on,
}
import ../heap { Object }
import ../main { lines_of, totals, verdicts_of, with_image, with_three_dumps, write_dump }

test "one dump gets a full report" with scenarios {
  with_three_dumps(() => {
    run = run_command("scan app in/1.dump")
    expect run.exit_code == 0 and run.stderr == ""
    expect run.stdout.starts_with("in/1.dump: probable hardware\n  machine    0000000000000001\n")
    expect run.stdout.ends_with("a bug overwrote the pointer\n\n1 dump: {totals(1, 0)}\n")
  })
}

test "a pointer is near the object with the nearest byte, or the lower on a tie" with scenarios {
  with_image(many_loads(), () => {
    font = freed(font_at(0x4000_0000, size: 0x41))
    cases: List<(u32, Text)> = [
      (0x4000_0ffc, "a live Tab at 0x40001000"),
      (0x4000_0f70, "a live Tab at 0x40001000"),
      (0x4000_0821, "a live Tab at 0x40001000"),
      (0x4000_0820, "a freed Font at 0x40000000"),
    ]

    for (pointer, object) in cases {
      write_dump("d/1", load_on(1, 0, pointer, [font, tab_at(0x4000_1000)]))
      expect run_command("scan app d").stdout.lines()[4]
        == "  pointer    r2 = 0x{pointer.hex(8)} is near {object} (expected: Tab)"
    }
  })
}

test "a pointer into the code is software, unless it's near an object too" with scenarios {
  crashes: List<(u32, List<Object>)> = [
    (0x1000_0000, [tab_at(0x5000_0000)]),  // the first word
    (0x1000_1f00, [tab_at(0x4000_0000)]),  // no repair
    (0x1000_2000, [tab_at(0x5000_2000)]),  // just past the end
    (0x1000_1100, [font_at(0x1000_2000), tab_at(0x5000_1100)]),
  ]

  cases = crashes.map(((pointer, objects)) => Case {
    ..load_through(pointer),
    base: 0x1000_0000,
    machine: pointer,
    objects,
  })

  expect verdicts_of(cases)
    == ["probable software", "probable software", "probable hardware", "possible hardware"]
}

// The load reaches the word at 1,024 bytes past the pointer.
fn far_load_through(pointer: u32) -> Case {
  Case { at: at_far_load, fault: :bad_access(pointer + 1024), r2: pointer, pages: [] }
}

test "a flip is probable hardware only if the program would have run without it" with scenarios {
  tab = tab_at(live_tab)
  illegal = Case { at: at_illegal, fault: :illegal_instruction }
  good_load = Case { at: at_load, fault: :illegal_instruction, r2: live_tab }
  crashes: List<(Case, List<Object>, Text)> = [
    (Case { damage: [(at_trap, 1 << 4)] }, [tab], "possible"),
    (Case { ..load_through(0), damage: [(at_load, 1 << 21)] }, [tab], "possible"),
    (Case { ..illegal, damage: [(at_illegal, 1)] }, [tab], "possible"),
    (Case { ..good_load, damage: [(at_load, 1 << 26)] }, [tab], "probable"),
    (far_load_through(0x4400_0000), [tab_at(live_tab, 1024)], "possible"),
    (far_load_through(0x4800_0000), [tab_at(live_tab, 1028)], "probable"),
    (far_load_through(0x6000_0000), [tab, tab_at(0x6100_0000, 1028)], "probable"),
  ]

  cases = List.filled_by(crashes.size, at => Case {
    ..crashes[at].0,
    machine: u64(at),
    objects: crashes[at].1,
  })

  expect verdicts_of(cases) == crashes.map(crash => "{crash.2} hardware")
}

test "a fixup isn't a change, but a flip inside one is" with scenarios {
  with_image(many_loads(), () => {
    write_dump("d/healthy", trap_on(1))
    write_dump("d/low", Case { ..trap_on(2), base: 0x2020_3000, damage: [(at_late_fixup, 4)] })
    expect lines_of("scan app d") == [
      "d/healthy.dump: probable software",
      "  machine    0000000000000001",
      "  fault      trap, at pc 0x00401040",
      "  decoded    trap 7, at offset 0x00000040",
      "  code       0 words changed in 1 page, allowing for fixups",
      "  likeliest  software: the program failed one of its own checks",
      "  competing  hardware: memory failed in a way that this dump can't show",
      "",
      "d/low.dump: possible hardware",
      "  machine    0000000000000002",
      "  fault      trap, at pc 0x20203040",
      "  decoded    trap 7, at offset 0x00000040",
      "  code       1 word changed in 1 page, allowing for fixups",
      "  changed    offset 0x00000054 holds 0x13303014 (low r3, 0x3014)",
      "  repair     flip bit 2 to get 0x13303010 (low r3, 0x3010)",
      "  likeliest  hardware: a bit flipped elsewhere in the code, and may have led to the crash",
      "  competing  software: the program failed one of its own checks",
      "  competing  software: a patch or a stray write made small changes to the code",
      "",
      "2 dumps: 0 probable hardware, 1 possible hardware, 0 inconclusive, 1 probable software",
    ]
  })
}

test "a report lists eight changed words and the faulting one" with scenarios {
  with_image(many_loads(), () => {
    damage = List.filled_by(12, load => (u32(load * 4), u32(0x2012_0008 ^ 0x3f00_0003)))
    good_load = load_on(1, 40, live_tab, [tab_at(live_tab)])
    write_dump("d/patched", Case { ..good_load, fault: :trap, damage })
    expect lines_of("scan app d") == [
      "d/patched.dump: probable software",
      "  machine    0000000000000001",
      "  fault      trap, at pc 0x00401028",
      "  decoded    trap 3, at offset 0x00000028",
      "  code       12 words changed in 1 page, allowing for fixups",
      "  changed    offset 0x00000000 holds 0x3f000003 (trap 3), not 0x20120008 (load r1, [r2+8])",
      "  changed    offset 0x00000004 holds 0x3f000003 (trap 3), not 0x20120008 (load r1, [r2+8])",
      "  changed    offset 0x00000008 holds 0x3f000003 (trap 3), not 0x20120008 (load r1, [r2+8])",
      "  changed    offset 0x0000000c holds 0x3f000003 (trap 3), not 0x20120008 (load r1, [r2+8])",
      "  changed    offset 0x00000010 holds 0x3f000003 (trap 3), not 0x20120008 (load r1, [r2+8])",
      "  changed    offset 0x00000014 holds 0x3f000003 (trap 3), not 0x20120008 (load r1, [r2+8])",
      "  changed    offset 0x00000018 holds 0x3f000003 (trap 3), not 0x20120008 (load r1, [r2+8])",
      "  changed    offset 0x0000001c holds 0x3f000003 (trap 3), not 0x20120008 (load r1, [r2+8])",
      "  changed    offset 0x00000028 holds 0x3f000003 (trap 3), not 0x20120008 (load r1, [r2+8])",
      "  changed    and 3 more",
      "  likeliest  software: a hook, a debugger or a stray write overwrote the code",
      "  competing  hardware: several bits of a word failed together",
      "",
      "1 dump: 0 probable hardware, 0 possible hardware, 0 inconclusive, 1 probable software",
    ]
  })
}

test "an impossible fault is possible hardware, in the code or outside it" with scenarios {
  with_image(many_loads(), () => {
    write_dump("d/in", Case { ..load_on(1, 0, live_tab, [tab_at(live_tab)]), fault: :trap })
    write_dump("d/out", Case { ..astray_on(2, at: 0x4000), fault: :trap, pages: [] })
    expect lines_of("scan app d") == [
      "d/in.dump: possible hardware",
      "  machine    0000000000000001",
      "  fault      trap, at pc 0x00401000",
      "  decoded    load r1, [r2+8], at offset 0x00000000",
      "  conflict   that instruction can't raise that fault with these registers",
      "  code       0 words changed in 1 page, allowing for fixups",
      "  likeliest  hardware: a bit flipped in the processor, or somewhere that the dump doesn't show",
      "  competing  software: the dump misses a patch to the code, or records the fault wrongly",
      "",
      "d/out.dump: possible hardware",
      "  machine    0000000000000002",
      "  fault      trap, at pc 0x00405000",
      "  decoded    nothing, since the pc isn't at a word of the image",
      "  conflict   such a pc can only raise a bad access to itself",
      "  code       no pages were dumped",
      "  likeliest  hardware: a bit flipped in the processor, or somewhere that the dump doesn't show",
      "  competing  software: a bug overwrote the pointer",
      "  competing  software: the dump misses a patch to the code, or records the fault wrongly",
      "",
      "2 dumps: 0 probable hardware, 2 possible hardware, 0 inconclusive, 0 probable software",
    ]
  })
}
