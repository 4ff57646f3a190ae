import ./fixtures { Case, at_load, at_trap, freed_tab, load_through }

fn placed(cases: [Case]) -> List<Placed> {
  place_all(cases.map(_ => "a.dump"), cases.map(case => case.evidence()), 3, given: [])
}

fn places(cases: [Case]) -> List<Place> { placed(cases).map(crash => crash.place) }

fn bug_with(symptoms: [Symptom]) -> Place {
  bug_of(Case {}.evidence(), symptoms.map(symptom => Widespread { symptom, machines: 10 }))
}

fn on_three_machines(case: Case) -> List<Case> {
  List.filled_by(3, at => Case { ..case, machine: u64(at) })
}

test "on a machine with no stuck bit, only probable hardware is set aside" {
  expect places([load_through(0x4100_0000), Case { damage: [(at_trap, 1)] }, load_through(0)])
    == [:set_aside(MachineId(1), BitSet()), :at_offset(at_trap), :at_offset(at_load)]
}

test "a flip that many machines share is a bug" {
  expect places(on_three_machines(load_through(0x4100_0000)))
    == List.filled(3, Place.at_offset(at_load))
}

test "a pc that isn't at a word of the image is outside the code" {
  expect places([Case { at: each(2, 8192) }]) == [:outside_code]
}

test "the cause is the first software explanation, after any widespread value" {
  expect placed(on_three_machines(load_through(freed_tab)))[0].cause == :use_after_free
  expect placed([Case { damage: [(at_trap, 1)] }])[0].cause == :failed_check

  // A report says that the program would have crashed anyway only if nothing is widespread.
  expect placed(on_three_machines(Case { damage: [(at_trap, 1)] }))[0].cause == :stray_write
}

test "a bug is in its lowest bit or word, if that one rule gave all its widespread values" {
  rules: List<(Symptom, Symptom, Place)> = [
    (:batch_bit(29), :batch_bit(4), :in_bit(4)),
    (:batch_word(29), :batch_word(4), :in_word(4)),
  ]

  for (high, low, bug) in rules {
    expect bug_with([high, low]) == bug and bug_with([low, high]) == bug
    expect bug_with([high, :code_bit(0, 4)]) == :at_offset(at_trap)
  }

  expect bug_with([]) == :at_offset(at_trap)
  expect bug_with([:batch_bit(4), :batch_word(4)]) == :at_offset(at_trap)
}
