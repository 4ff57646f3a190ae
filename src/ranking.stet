// Gathers the crashes that are counted in the same place, and puts the worst places first.
import ./different
import ./triage { Place, Placed }

// A bug or a machine. `machines` is how many different ones its crashes are from.
pub data Entry { place: Place, machines: Int, crashes: List<Placed> }

// Returns the bugs, and then the machines.
pub fn rank(crashes: [Placed]) -> List<Entry> {
  // Every crash is counted exactly once: its place has one entry, which holds just that place's
  // crashes.
  claim every crash in crashes {
    any entry in result { entry.place == crash.place }
  }

  claim result.all_distinct(entry => entry.place)
  claim every entry in result {
    entry.crashes.size > 0 and entry.crashes == crashes.filter(crash => crash.place == entry.place)
  }

  claim result.sum(entry => entry.crashes.size) == crashes.size

  claim every entry in result {
    entry.machines == SpecSet.of(entry.crashes.map(crash => crash.machine)).size()
  }

  claim every later in 0..result.size {
    every earlier in 0..later { goes_before(result[earlier], result[later]) }
  }

  groups = crashes.group_by(crash => crash.place)
  proof sum_by_groups(crashes, crash => crash.place, groups, _ => 1)
  entries = groups.map((place, alike) => Entry {
    place,
    machines: different.count(alike.map(crash => crash.machine)),
    crashes: alike,
  })

  prove groups.entry_list().sum(group => group.value.size) == crashes.size by {
    sum_same(groups.entry_list(), group => group.value.size, group => group.value.sum(_ => 1))
  }

  prove entries.map(entry => entry.crashes.size)
    == groups.entry_list().map(group => group.value.size)
  prove entries.sum(entry => entry.crashes.size) == crashes.size
  entries.sorted_by(
    entry => (not entry.is_bug(), -entry.machines, -entry.crashes.size, tie_order(entry.place))
  )
}

// NOTES.md's order. It leaves no two places tied, unless they're the same machine's.
spec fn goes_before(a: Entry, b: Entry) -> Bool {
  if (a.place is :set_aside(_, _)) != (b.place is :set_aside(_, _)) {
    return b.place is :set_aside(_, _)
  }

  if a.machines != b.machines { return a.machines > b.machines }
  if a.crashes.size != b.crashes.size { return a.crashes.size > b.crashes.size }
  match a.place {
    :at_offset(offset) => if b.place is :at_offset(other) { offset < other } else { true }
    :in_bit(bit) => if b.place is :in_bit(other) {
      bit < other
    } else {
      b.place is :in_word(_) | :outside_code
    }
    :in_word(value) => if b.place is :in_word(other) {
      value < other
    } else {
      b.place is :outside_code
    }
    :outside_code => false
    :set_aside(machine, _) => b.place is :set_aside(other, _) and u64(machine) <= u64(other)
  }
}

pub fn Entry.is_bug(self) -> Bool { @place is not :set_aside(_, _) }

fn tie_order(place: Place) -> (Int, u64) {
  match place {
    :at_offset(offset) => (0, u64(offset))
    :in_bit(bit) => (1, u64(bit))
    :in_word(value) => (2, u64(value))
    :outside_code => (3, 0)
    :set_aside(machine, _) => (4, u64(machine))
  }
}
