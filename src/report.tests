import ./fixtures {
  Case, at_add, at_far_load, at_load, at_trap, at_untyped, freed_tab, load_through,
}

fn details_of(
  case: Case,
  widespread: [Widespread] = [],
  type_names: [Text] = ["Tab", "Font"],
) -> Text {
  found = case.evidence()
  details(found, widespread, verdict.judge(found, not widespread.is_empty()), type_names)
}

test "a flipped pointer" {
  expect details_of(load_through(0x4100_0000)).lines() == [
    "  machine    0000000000000001",
    "  fault      bad access to 0x41000008, at pc 0x00401000",
    "  decoded    load r1, [r2+8], at offset 0x00000000",
    "  pointer    r2 = 0x41000000 is far from any object (expected: Tab)",
    "  repair     flip bit 24 to get 0x40000000 (a live Tab)",
    "  code       0 words changed in 2 pages, allowing for fixups",
    "  likeliest  hardware: a bit flipped in the pointer",
    "  competing  software: a bug overwrote the pointer",
  ]
}

test "a pointer into the code is judged as a mistyped one, and keeps its repair" {
  expect details_of(Case { ..load_through(0x5000_0000), base: 0x5000_0000 }).lines()[3..] == [
    "  pointer    r2 = 0x50000000 is in the program's code (expected: Tab)",
    "  repair     flip bit 28 to get 0x40000000 (a live Tab)",
    "  code       0 words changed in 2 pages, allowing for fixups",
    "  likeliest  software: the program took one type of object for another",
    "  competing  hardware: a bit flipped in the pointer, and happened to make it look like a bug",
  ]
}

test "a changed word gets a repair only if it's one bit off" {
  expect details_of(Case { damage: [(at_load, 1 << 16), (100, 3)] }).lines()[3..7] == [
    "  code       2 words changed in 2 pages, allowing for fixups",
    "  changed    offset 0x00000000 holds 0x20130008 (load r1, [r3+8])",
    "  repair     flip bit 16 to get 0x20120008 (load r1, [r2+8])",
    "  changed    offset 0x00000064 holds 0x11110002 (add r1, r1, 2), not 0x11110001 (add r1, r1, 1)",
  ]
}

test "it says when the program would have crashed without the flip" {
  expect details_of(Case { damage: [(at_trap, 16)] }).lines()[4..8] == [
    "  changed    offset 0x0000000c holds 0x3f000017 (trap 23)",
    "  repair     flip bit 4 to get 0x3f000007 (trap 7)",
    "  likeliest  hardware: a bit flipped in the faulting instruction, but the program would have crashed there without the flip",
    "  competing  software: the program failed one of its own checks",
  ]

  overrun = Case { at: at_far_load, fault: :bad_access(0x4100_0400), r2: 0x4100_0000 }
  expect details_of(overrun).lines()[6..8] == [
    "  likeliest  hardware: a bit flipped in the pointer, but the program would have crashed there without the flip",
    "  competing  software: the program worked out an address wrongly, or overran an object",
  ]
}

test "a long list of changes is cut short, but keeps the faulting instruction" {
  text = details_of(Case { at: 76, damage: List.filled_by(20, i => (u32(i * 4), u32(0xff))) })
  expect text.count("changed    offset") == 9
  expect text.contains("offset 0x0000004c holds") and text.contains("changed    and 11 more")
}

test "it says what it couldn't check" {
  text = details_of(Case { at: at_add, pages: [] })
  expect text.contains("since its page wasn't dumped") and text.contains("no pages were dumped")
  expect text.contains("can't raise that fault")
  expect details_of(Case { at: 8192 }).contains("decoded    nothing")
  expect details_of(Case { at: at_untyped, fault: :bad_access(0), r2: 4 })
    .contains("is nearly null (its type isn't known)")
}

test "it doesn't vouch for memory that wasn't dumped" (fault: Fault) {
  expect details_of(Case { at: at_add, fault, pages: [1] }).contains(
    "likeliest  hardware: a bit flipped in the processor, or somewhere that the dump doesn't show\n"
  )
}

test "a stray program counter can only raise a bad access to itself" {
  text = details_of(Case { at: 8192, fault: each(:trap, :illegal_instruction, :bad_access(8)) })
  expect text.contains("  conflict  ") and text.contains("likeliest  hardware")
}

test "it says how many machines share a value" {
  expect details_of(load_through(0), [Widespread { symptom: :pointer(0), machines: 12 }])
    .contains("  widespread 12 machines have the bad pointer 0x00000000\n")
}

test "a long list of widespread values is cut short" {
  values = List.filled_by(11, i => Widespread { symptom: :pointer(u32(i)), machines: 3 })
  text = details_of(load_through(0), values)
  expect text.count("machines have") == 8
  expect text.contains("the bad pointer 0x00000007\n  widespread and 3 more\n")
  expect not details_of(load_through(0), values[..8]).contains("more")
}

test "a bit that's wrong all over the batch is listed, unless it's widespread at this instruction" {
  here =
    List.filled_by(7, bit => Widespread { symptom: :pointer_bit(at_load, u8(bit)), machines: 3 })
  anywhere = [u8(2), 30, 31].map(bit => Widespread { symptom: :batch_bit(bit), machines: 200 })
  expect details_of(load_through(0), here + anywhere).lines()[12..15] == [
    "  widespread 3 machines have bit 6 wrong in this instruction's pointer",
    "  widespread 200 machines have bit 30 wrong in a pointer, at any instruction",
    "  widespread and 1 more",
  ]
}

test "a type's name can't forge a line" {
  expect details_of(load_through(freed_tab), type_names: ["A\nB"])
    .contains("is in a freed A\u{fffd}B at 0x40000040")
}
