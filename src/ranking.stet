// Gathers the crashes that are counted in the same place, and puts the worst places first.
import ./triage { Place, Placed }

// A bug or a machine. `machines` is how many different ones its crashes are from.
pub data Entry { place: Place, machines: Int, crashes: List<Placed> }

// Returns the bugs, and then the machines.
pub fn rank(crashes: [Placed]) -> List<Entry> {
  entries = crashes.group_by(crash => crash.place).map((place, alike) => Entry {
    place,
    machines: Set.of(alike.map(crash => crash.machine)).size,
    crashes: alike,
  })

  entries.sorted_by(
    entry => (not entry.is_bug(), -entry.machines, -entry.crashes.size, tie_order(entry.place))
  )
}

pub fn Entry.is_bug(self) -> Bool { @place is not :set_aside(_, _) }

fn tie_order(place: Place) -> (Int, u64) {
  match place {
    :at_offset(offset) => (0, u64(offset))
    :in_bit(bit) => (1, u64(bit))
    :outside_code => (2, 0)
    :set_aside(machine, _) => (3, u64(machine))
  }
}
