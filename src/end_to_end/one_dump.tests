// What `scan` makes of a dump by itself.
import server/scenarios { run_command }
import ../fixtures {
  Case, at_far_load, at_illegal, at_load, at_trap, font_at, freed, live_tab, load_on, load_through,
  many_loads, tab_at,
}
import ../heap { Object }
import ../main { totals, verdicts_of, with_image, with_three_dumps, write_dump }

test "one dump gets a full report" with scenarios {
  with_three_dumps(() => {
    run = run_command("scan app in/1.dump")
    expect run.exit_code == 0 and run.stderr == ""
    expect run.stdout.starts_with("in/1.dump: probable hardware\n  machine    0000000000000001\n")
    expect run.stdout.ends_with("a bug overwrote the pointer\n\n1 dump: {totals(1, 0)}\n")
  })
}

test "a pointer is near the object with the nearest byte, or the lower on a tie" with scenarios {
  with_image(many_loads(), () => {
    font = freed(font_at(0x4000_0000, size: 0x41))
    cases: List<(u32, Text)> = [
      (0x4000_0ffc, "a live Tab at 0x40001000"),
      (0x4000_0f70, "a live Tab at 0x40001000"),
      (0x4000_0821, "a live Tab at 0x40001000"),
      (0x4000_0820, "a freed Font at 0x40000000"),
    ]

    for (pointer, object) in cases {
      write_dump("d/1", load_on(1, 0, pointer, [font, tab_at(0x4000_1000)]))
      expect run_command("scan app d").stdout.lines()[4]
        == "  pointer    r2 = 0x{pointer.hex(8)} is near {object} (expected: Tab)"
    }
  })
}

test "a pointer into the code is software, unless it's near an object too" with scenarios {
  crashes: List<(u32, List<Object>)> = [
    (0x1000_0000, [tab_at(0x5000_0000)]),  // the first word
    (0x1000_1f00, [tab_at(0x4000_0000)]),  // no repair
    (0x1000_2000, [tab_at(0x5000_2000)]),  // just past the end
    (0x1000_1100, [font_at(0x1000_2000), tab_at(0x5000_1100)]),
  ]

  cases = crashes.map(((pointer, objects)) => Case {
    ..load_through(pointer),
    base: 0x1000_0000,
    machine: pointer,
    objects,
  })

  expect verdicts_of(cases)
    == ["probable software", "probable software", "probable hardware", "possible hardware"]
}

// The load reaches the word at 1,024 bytes past the pointer.
fn far_load_through(pointer: u32) -> Case {
  Case { at: at_far_load, fault: :bad_access(pointer + 1024), r2: pointer, pages: [] }
}

test "a flip is probable hardware only if the program would have run without it" with scenarios {
  tab = tab_at(live_tab)
  illegal = Case { at: at_illegal, fault: :illegal_instruction }
  good_load = Case { at: at_load, fault: :illegal_instruction, r2: live_tab }
  crashes: List<(Case, List<Object>, Text)> = [
    (Case { damage: [(at_trap, 1 << 4)] }, [tab], "possible"),
    (Case { ..load_through(0), damage: [(at_load, 1 << 21)] }, [tab], "possible"),
    (Case { ..illegal, damage: [(at_illegal, 1)] }, [tab], "possible"),
    (Case { ..good_load, damage: [(at_load, 1 << 26)] }, [tab], "probable"),
    (far_load_through(0x4400_0000), [tab_at(live_tab, 1024)], "possible"),
    (far_load_through(0x4800_0000), [tab_at(live_tab, 1028)], "probable"),
    (far_load_through(0x6000_0000), [tab, tab_at(0x6100_0000, 1028)], "probable"),
  ]

  cases = List.filled_by(crashes.size, at => Case {
    ..crashes[at].0,
    machine: u64(at),
    objects: crashes[at].1,
  })

  expect verdicts_of(cases) == crashes.map(crash => "{crash.2} hardware")
}
