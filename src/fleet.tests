import random
import ./batches
import ./fixtures {
  Case, at_add, at_far_load, at_fixup, at_load, flipped_pointer, live_tab, load_on, load_through,
  tab_at,
}

// Returns what's widespread in the first case.
fn widespread(cases: [Case], many: Threshold = 3) -> List<Widespread> {
  dumps = cases.map(case => case.evidence())
  Fleet.of(dumps, many).widespread_in(dumps[0])
}

fn on_machines(case: Case, machines: [u64]) -> List<Case> {
  machines.map(machine => Case { ..case, machine })
}

test "machines are counted, and not dumps" {
  case = load_through(0x1234_5678)
  expect widespread(on_machines(case, [1, 2, 1, 2, 1])) == []
  expect widespread(on_machines(case, [1, 2, 1, 3, 1]))
    == [Widespread { symptom: :pointer(0x1234_5678), machines: 3 }]
  expect widespread(on_machines(case, [1, 2, 3]), many: 4) == []
}

test "stray jumps and impossible faults are counted, and good pointers aren't" {
  expect widespread(on_machines(Case { at: 8192 }, [1, 2, 3]))[0].symptom == :pointer(0x0040_3000)
  expect widespread(on_machines(Case { at: at_add }, [1, 2, 3]))[0].symptom
    == :impossible_fault(at_add)

  overrun = Case { at: at_far_load, fault: :bad_access(live_tab + 1024), r2: live_tab }
  expect widespread(on_machines(overrun, [1, 2, 3])) == []
}

test "a pointer into the code counts by its value, and not by its repair's bit" {
  case = Case { ..load_through(0x5000_0000), base: 0x5000_0000 }
  expect widespread(on_machines(case, [1, 2, 3]))
    == [Widespread { symptom: :pointer(0x5000_0000), machines: 3 }]
}

test "the same wrong bit in a fixup is widespread, though each machine has its own base" {
  cases =
    List.filled_by(3, i => Case { machine: u64(i), base: u32(i) * 4096, damage: [(at_fixup, 4)] })
  expect widespread(cases) == [Widespread { symptom: :code_bit(at_fixup, 2), machines: 3 }]
}

test "the same wrong bit in different pointers is widespread, unless chance explains it" {
  var cases = List.filled_by(3, machine => flipped_pointer(u64(machine), 31))
  for machine in 3..12 { cases.push(flipped_pointer(u64(machine), 16 + machine)) }
  expect widespread(cases) == [Widespread { symptom: :pointer_bit(at_load, 31), machines: 3 }]

  cases.push(flipped_pointer(12, 28))
  expect widespread(cases) == []
}

test "a commoner bug at the same instruction doesn't make a shared bit look like chance" {
  tagged = List.filled_by(10, machine => flipped_pointer(u64(machine), 31))
  constant = on_machines(load_through(0x4100_0000), List.filled_by(31, i => u64(100 + i)))
  expect widespread(tagged + constant) == [
    Widespread { symptom: :pointer_bit(at_load, 31), machines: 10 },
    Widespread { symptom: :batch_bit(31), machines: 10 },
  ]
}

test "it takes four other common bits to make a shared one look like chance" {
  var cases = List.filled_by(3, machine => flipped_pointer(u64(machine), 31))
  for bit in 20..24 {
    expect widespread(cases) == [Widespread { symptom: :pointer_bit(at_load, 31), machines: 3 }]
    for _ in 0..20 { cases.push(flipped_pointer(u64(cases.size), bit)) }
  }

  expect widespread(cases) == []
}

test "a pointer counts for each of its repairs over the batch, and they come last, lowest first" {
  // Each pointer is one bit from a Tab on either side.
  cases = List.filled_by(10, machine => {
    shift = u32(machine) * 0x1000
    tabs = [tab_at(live_tab + shift), tab_at(0x7000_0000 + shift)]
    Case { ..load_on(u64(machine), at_load, 0x5000_0000 + shift, tabs), damage: [(100, 3)] }
  })

  expect widespread(cases).map(each => each.symptom) == [
    :pointer_bit(at_load, 28),
    :pointer_bit(at_load, 29),
    :code_word(100, 0x1111_0002),
    :batch_bit(28),
    :batch_bit(29),
  ]
}

test "pointers that don't look flipped aren't counted for the batch, and don't share its verdict" {
  tagged = List.filled_by(10, machine => flipped_pointer(u64(machine + 2), 30))
  null = Case { ..load_through(0), machine: 99 }  // Bit 30 repairs it too.
  in_code = Case { ..load_through(0x5000_0000), base: 0x5000_0000, machine: 99 }
  expect widespread([null] + tagged) == []
  expect widespread(tagged[1..] + [null], many: 10) == []
  expect widespread(
    List.filled_by(9, machine => flipped_pointer(u64(machine), 28)) + [in_code],
    many: 10,
  ) == []
}

test "words at any offset come after the batch's bits, once each and lowest first" {
  cases = List.filled_by(10, machine => {
    at = u32(100 + machine * 12)
    Case {
      ..flipped_pointer(u64(machine), 31),
      damage: [(at, 1 << 31), (at + 4, 2), (at + 8, 1 << 31)],
    }
  })

  expect widespread(cases).map(each => each.symptom) == [
    :pointer_bit(at_load, 31),
    :batch_bit(31),
    :batch_word(0x1111_0003),
    :batch_word(0x9111_0001),
  ]
}

test "a word counts by its value, whichever bit is wrong, but not if several are" {
  nine = List.filled_by(9, at => Case { machine: u64(at), damage: [(at_load, 0x400)] })
  word = Widespread { symptom: :batch_word(0x2012_0408), machines: 10 }
  other_bit = Case { machine: 9, damage: [(at_far_load, 8)] }
  rewritten = Case { machine: 10, damage: [(at_add, 0x1111_0001 ^ 0x2012_0408)] }
  expect widespread([other_bit, rewritten] + nine) == [word]
  expect widespread([rewritten, other_bit] + nine) == []
}

type Few = u8 where it < 4
data Draw { machine: Few, pointer: Few, patch: Few }

test "the counts match a plain model" (draws: List<Draw>, extra: Few) {
  many = 2 + Int(extra)
  dumps = draws.map(
    draw => Case {
      ..load_through(u32(draw.pointer)),
      machine: draw.machine,
      damage: [(100, u32(draw.patch) * 0x110)],
    }.evidence()
  )

  fleet = Fleet.of(dumps, many)
  for at, draw in draws {
    same_pointer =
      Set.of(draws.filter(other => other.pointer == draw.pointer).map(other => other.machine))
    same_patch =
      Set.of(draws.filter(other => other.patch == draw.patch).map(other => other.machine))
    var expected = List<Widespread>()
    if same_pointer.size >= many {
      expected.push(Widespread { symptom: :pointer(draw.pointer), machines: same_pointer.size })
    }

    if draw.patch != 0 and same_patch.size >= many {
      patched = 0x1111_0001 + u32(draw.patch) * 0x110
      expected.push(Widespread { symptom: :code_word(100, patched), machines: same_patch.size })
    }

    expect fleet.widespread_in(dumps[at]) == expected
  }
}

test "the order of the dumps doesn't matter, and nor does repeating them" (seed: u64) {
  batch = batches.draw(seed)
  image = batches.program()
  dumps = batch.crashes.map(drawn => evidence.gather(drawn.dump(), image))
  var mixed = dumps + dumps, rng = random.new(seed)
  rng.shuffle(edit mixed)

  once = Fleet.of(dumps, batch.many)
  twice = Fleet.of(mixed, batch.many)
  for dump in dumps { expect once.widespread_in(dump) == twice.widespread_in(dump) }
}
