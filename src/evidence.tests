import ./fixtures {
  Case, at_add, at_far_load, at_fixup, at_illegal, at_load, at_untyped, live_font, live_tab,
  load_through, tab_at,
}
import ./pointer_check { Target }

fn trigger_of(case: Case) -> Trigger? { case.evidence().site?.trigger }
fn access_of(case: Case) -> Access? { case.evidence().site?.access }

test "a healthy machine's code has no changes, wherever it's loaded" (page: u16) {
  expect Case { base: u32(page) * 4096 }.evidence().changes == []
}

test "changes are gathered from the pages that were dumped" {
  case = Case { damage: [(100, 1), (at_fixup, 0x30)] }
  expect case.evidence().changes.map(change => change.offset) == [100, at_fixup]
  expect Case { ..case, pages: [1] }.evidence().changes
    == [Change { offset: at_fixup, dumped: 0x1330_1020, expected: 0x1330_1010 }]
}

test "the pointer is the base register, and not the address that faulted" {
  Access { register, pointer, .. } = try access_of(load_through(0x4100_0000))
  expect register == 2 and trigger_of(load_through(0x4100_0000)) == :bad_access
  expect pointer.value == 0x4100_0000 and pointer.expected == 0
  expect pointer.repairs.map(repair => repair.repaired) == [live_tab]
}

test "other accesses that really fault" {
  mistyped = load_through(live_font)
  overrun = Case { at: at_far_load, fault: :bad_access(live_tab + 1024), r2: live_tab }
  untyped = Case { at: at_untyped, fault: :bad_access(0xffff_fffc), r2: 0 }
  for case in [mistyped, overrun, untyped] {
    expect trigger_of(case) == :bad_access and access_of(case)?.register == 2
  }

  expect access_of(mistyped)?.pointer.target is some(:wrong_type(_))
  expect access_of(overrun)?.pointer.target is some(:valid(_))
  expect access_of(untyped)?.pointer is some(Pointer { target: :null, expected: none, .. })
}

test "the code runs from the image's first byte to its last, wherever it's loaded" {
  base = each(u32(0x0040_1000), 0xffff_c000)
  for (pointer, target) in [
    (base - 1, Target.wild),
    (base, Target.code),
    (base + 8191, Target.code),
    (base + 8192, Target.wild),
  ] {
    expect access_of(Case { ..load_through(pointer), base })?.pointer.target == target
  }
}

test "a register that only a changed instruction names isn't taken for a bad pointer" {
  through_r3 = Case {
    ..load_through(live_tab),
    fault: :bad_access(8),
    damage: [(at_load, 1 << 16)],
  }

  expect access_of(through_r3) is none
}

test "faults that don't touch memory" {
  expect trigger_of(Case {}) == :trap
  expect trigger_of(Case { at: at_illegal, fault: :illegal_instruction }) == :shipped_illegal
}

test "an instruction that has changed is the trigger" {
  expect trigger_of(Case { ..load_through(0), damage: [(at_load, 1 << 16)] })
    == :changed(Change { offset: at_load, dumped: 0x2013_0008, expected: 0x2012_0008 })
}

test "what the shipped instruction would raise is known, whatever has happened to it" {
  faults: List<(Case, Fault?)> = [
    (Case {}, :trap),
    (Case { at: at_illegal }, :illegal_instruction),
    (load_through(0), :bad_access(8)),
    (load_through(live_tab), none),
    (Case { at: at_add }, none),
    (Case { at: at_fixup }, none),
  ]

  wrong_bits = each(u32(0), 1, 1 << 16, 0xff00_0000)
  for (case, fault) in faults {
    site = try Case { ..case, damage: [(case.at, wrong_bits)] }.evidence().site
    expect site.shipped_fault == fault
  }
}

test "a repaired pointer may still overrun its object" {
  expect access_of(load_through(0x4100_0000))?.runs_if_repaired() == true
  expect access_of(Case { at: at_far_load, r2: 0x4100_0000 })?.runs_if_repaired() == false
  expect access_of(load_through(0x4300_0000))?.runs_if_repaired() == false  // It has no repair.
}

test "each repair is tried by itself" {
  objects = [tab_at(0x4000_0000), tab_at(0x6100_0000, size: 1028)]
  access = try access_of(Case { at: at_far_load, r2: 0x6000_0000, objects, pages: [] })
  expect access.pointer.repairs.map(each => each.bit) == [24, 29]
  expect repair.all_bits.filter(bit => access.mending_bits.has(bit)) == [24]
}

test "faults that the instruction can't have raised" {
  cases = [
    Case { at: at_add, fault: :illegal_instruction },
    Case { at: at_add, fault: :trap },
    Case { at: at_add, fault: :bad_access(0) },
    Case { ..load_through(0), fault: :bad_access(9) },
    load_through(live_tab),
    Case { at: at_untyped, fault: :bad_access(live_font), r2: live_font + 4 },
    Case { at: at_untyped, fault: :bad_access(0x0040_1000), r2: 0x0040_1004 },
  ]

  for case in cases { expect trigger_of(case) == :impossible }
}

test "a program counter that's outside the image, or misaligned, has no site" {
  expect Case { at: each(0xffff_fffc, 8192, 2) }.evidence().site is none
}

test "an instruction that wasn't dumped comes from the image, with its fixup" {
  site = try Case { at: at_fixup, pages: [0] }.evidence().site
  expect site.word == 0x1330_1010 and not site.was_dumped
}

test "a dump that doesn't fit the image is refused" {
  expect Case { base: each(0x0040_0004, 0xffff_f000) }.evidence() fails :bad_base
  expect Case { base: 0xffff_e000 }.evidence().changes == []
  expect Case { pages: [2] }.evidence() fails :unknown_page

  dump = Dump { crash: Case {}.crash(), pages: [] }
  expect gather(dump, Image { ..fixtures.program(), build: 8 }) fails :other_build
  expect gather(dump, Image { ..fixtures.program(), type_names: ["Tab"] }) fails :unknown_type
}

test "a word that's only partly in its object can't be read" {
  crash = Case { objects: [tab_at(live_tab, size: 6)] }.crash()
  expect is_accessible(live_tab, crash, fixtures.program())
  expect not is_accessible(live_tab + 4, crash, fixtures.program())
}
