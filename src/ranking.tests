import random
import ./bit_set { BitSet }
import ./dump { MachineId }

pub fn crash_in(place: Place, machine: u64) -> Placed {
  Placed {
    name: "{machine}.dump",
    machine: MachineId(machine),
    verdict: :inconclusive,
    cause: :corrupted_pointer,
    place,
  }
}

fn aside(machine: u64) -> Place { :set_aside(MachineId(machine), BitSet()) }

test "entries go by kind, machines, crashes and then place, whatever the order of the crashes" (
  seed: u64,
) {
  expected: List<(Place, List<u64>)> = [
    (:outside_code, [1, 2]),
    (:at_offset(64), [1, 1, 1]),
    (:at_offset(8), [1]),
    (:at_offset(0xffff_fffc), [1]),
    (:in_bit(0), [1]),
    (:in_bit(29), [1]),
    (:in_word(0), [1]),
    (:in_word(0xffff_ffff), [1]),
    (aside(9), [9, 9, 9, 9]),
    (aside(1), [1]),
    (aside(1 << 63), [1 << 63]),
  ]

  var crashes = expected.flat_map(((place, ids)) => ids.map(id => crash_in(place, id)))
  var rng = random.new(seed)
  rng.shuffle(edit crashes)
  expect rank(crashes).map(entry => (entry.place, entry.machines, entry.crashes.size))
    == expected.map(((place, ids)) => (place, Set.of(ids).size, ids.size))
}

test "outside the code loses a tie" {
  other: Place = each(:in_bit(31), :in_word(0xffff_ffff))
  expect rank([crash_in(:outside_code, 1), crash_in(other, 1)]).map(entry => entry.place)
    == [other, :outside_code]
}
