import ./fixtures {
  Case, at_add, at_far_load, at_fixup, at_illegal, at_load, at_trap, freed_tab, live_font, live_tab,
  load_through,
}

fn causes_of(case: Case, is_widespread: Bool = false) -> List<Cause> {
  judgment = judge(case.evidence(), is_widespread)
  [judgment.likeliest] + judgment.competing
}

test "a wild pointer is hardware only if one bit mends it" {
  expect causes_of(load_through(0x4100_0000)) == [:flipped_pointer, :corrupted_pointer]
  expect causes_of(load_through(0x4300_0000)) == [:corrupted_pointer, :unseen_fault]
}

test "a pointer in or near an object may just be bad arithmetic" {
  expect causes_of(load_through(live_tab + each(1, 0x80)))
    == [:flipped_within_heap, :bad_arithmetic]
  expect causes_of(load_through(live_tab + 3)) == [:bad_arithmetic, :unseen_fault]
  expect causes_of(Case { at: at_far_load, fault: :bad_access(live_tab + 1024), r2: live_tab })
    == [:bad_arithmetic, :unseen_fault]
}

test "everyday bugs stay software, though each is one bit from a live object" {
  expect causes_of(load_through(0)) == [:null_pointer, :disguised_flip]
  expect causes_of(load_through(freed_tab)) == [:use_after_free, :disguised_flip]
  expect causes_of(load_through(live_font)) == [:type_confusion, :disguised_flip]
}

test "crashes with no sign of a flip" {
  expect causes_of(load_through(0xdead_beef)) == [:poisoned_pointer, :unseen_fault]
  expect causes_of(Case {}) == [:failed_check, :unseen_fault]
  expect causes_of(Case { at: at_illegal, fault: :illegal_instruction })
    == [:ran_data, :unseen_fault]
  expect causes_of(Case { at: 8192, fault: :bad_access(0x0040_3000) })
    == [:corrupted_pointer, :unseen_fault]
  expect causes_of(Case { at: 8192 }) == [:passing_glitch, :corrupted_pointer, :misleading_dump]
  expect causes_of(Case { at: at_add }) == [:passing_glitch, :misleading_dump]
}

test "a flip in the code counts for more if it's in the faulting instruction" {
  expect causes_of(Case { ..load_through(live_tab), damage: [(at_load, 1 << 16)] })
    == [:flipped_instruction, :stray_write]

  null = load_through(3)
  expect causes_of(Case { ..null, damage: [(at_load, 1 << 16)] })
    == [:needless_code_flip, :null_pointer, :stray_write]
  expect causes_of(Case { ..null, damage: [(at_fixup, 1)] })
    == [:flipped_other_code, :null_pointer, :stray_write]
}

test "if the program would have crashed without the flip, that bug competes" {
  expect causes_of(Case { damage: [(at_trap, 1)] })
    == [:needless_code_flip, :failed_check, :stray_write]
  expect causes_of(Case { at: at_illegal, fault: :illegal_instruction, damage: [(at_illegal, 1)] })
    == [:needless_code_flip, :ran_data, :stray_write]

  overrun = Case { at: at_far_load, fault: :bad_access(0x4100_0400), r2: 0x4100_0000 }
  expect causes_of(overrun) == [:needless_pointer_flip, :bad_arithmetic, :corrupted_pointer]
  expect causes_of(Case { ..overrun, damage: [(at_far_load, 1 << 20)] }) == [
    :needless_code_flip,
    :needless_pointer_flip,
    :bad_arithmetic,
    :corrupted_pointer,
    :stray_write,
  ]
  expect causes_of(overrun, is_widespread: true)
    == [:widespread_value, :flipped_pointer, :corrupted_pointer]
}

test "a far pointer's repair is enough alone, but a near one's doesn't stand in for it" {
  expect causes_of(Case { ..load_through(0x4100_0000), damage: [(at_load, 1 << 20)] })
    == [:flipped_pointer, :flipped_instruction, :corrupted_pointer, :stray_write]
  expect causes_of(Case { ..load_through(live_tab + 1), damage: [(at_load, 1 << 20)] })
    == [:needless_code_flip, :flipped_within_heap, :bad_arithmetic, :stray_write]
}

test "code is patched unless most of its changes are single bits" {
  tie = Case { ..load_through(3), damage: [(at_load, 1 << 16), (100, 0xff)] }
  expect causes_of(tie) == [:patched_code, :flipped_instruction, :null_pointer, :burst_of_errors]
  expect causes_of(Case { ..tie, damage: tie.damage + [(200, 1)] })
    == [:needless_code_flip, :flipped_other_code, :null_pointer, :stray_write, :burst_of_errors]
}

test "a widespread value outranks a clear flip" {
  expect causes_of(load_through(0x4100_0000), is_widespread: true)
    == [:widespread_value, :flipped_pointer, :corrupted_pointer]
}
