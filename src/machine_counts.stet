// Counts the distinct machines for each key, without keeping a set of them. That relies on the
// machines being added in rising order, which callers have to prove.
import ./dump { MachineId }

pub type MachineCounts<K: Key + Plain> { tallies: Map<K, Tally> = Map() }

type Tally { machines: Int, latest: MachineId, counted: ProofOnly<SpecSet<MachineId>> }
  claim @machines == @counted.size() and @counted.has(@latest)
  claim every machine: MachineId {
    if @counted.has(machine) { u64(machine) <= u64(@latest) }
  }

pub fn MachineCounts.new<K: Key + Plain>() -> MachineCounts<K> {
  claim every key: K { result.machines(key).is_empty() }

  MachineCounts<K> {}
}

// The machines that have been added for a key.
pub spec fn MachineCounts.machines(self, key: K) -> SpecSet<MachineId> {
  tally = @tallies.get(key) else return SpecSet<MachineId>()
  tally.counted
}

// Whether the machine may be the next one that's added for the key.
pub spec fn MachineCounts.is_in_order(self, key: K, machine: MachineId) -> Bool {
  every earlier: MachineId {
    if @machines(key).has(earlier) { u64(earlier) <= u64(machine) }
  }
}

pub fn MachineCounts.add(edit self, take key: K, machine: MachineId) {
  proved require @is_in_order(key, machine)

  claim every other: K {
    every each: MachineId {
      @machines(other).has(each)
        == ((old self).machines(other).has(each) or (other == old key and each == machine))
    }
  }

  edit tally = @tallies.get_or_insert(key, Tally {
    machines: 1,
    latest: machine,
    counted: proof_only(SpecSet<MachineId>().with_key(machine)),
  })

  if tally.latest != machine {
    tally = Tally {
      machines: tally.machines + 1,
      latest: machine,
      counted: proof_only(tally.counted.with_key(machine)),
    }
  }
}

pub fn MachineCounts.add_all(edit self, keys: [K], machine: MachineId) {
  proved require every key: K { @is_in_order(key, machine) }

  claim every key: K {
    every each: MachineId {
      @machines(key).has(each)
        == ((old self).machines(key).has(each) or (keys.has(key) and each == machine))
    }
  }

  for key in keys { @add(key, machine) }
}

pub fn MachineCounts.count(self, key: K) -> Int {
  claim result == @machines(key).size()

  @tallies.get(key)?.machines else 0
}
