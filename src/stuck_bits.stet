// Finds the bit that keeps going wrong on one machine. A bug tends to stay at its own instructions,
// while a failing chip spoils whichever pointer is stored in it.
import ./different
import ./dump { MachineId }
import ./evidence { Evidence }
import ./fleet
import ./repair { Bit, all_bits }

const min_instructions = 3

// A pointer that looks flipped at one bit, and the instruction that used it.
pub data Flip { machine: MachineId, offset: u32, bit: Bit }

pub fn flips_in(dump: Evidence) -> List<Flip> {
  claim every flip: Flip { result.has(flip) == has_flip(dump, flip) }

  flipped = dump.flipped_pointer() else return []
  flipped.repairs.map(each => Flip { machine: dump.machine, offset: flipped.offset, bit: each.bit })
}

pub spec fn has_flip(dump: Evidence, flip: Flip) -> Bool {
  dump.machine == flip.machine
    and dump.site?.offset == flip.offset
    and fleet.has_wrong_bit(dump, flip.bit)
}

pub spec fn instructions_with(flips: [Flip], machine: MachineId, bit: Bit) -> SpecSet<u32> {
  claim every offset: u32 {
    result.has(offset) == flips.has(Flip { machine, offset, bit })
  }

  SpecSet.of(
    flips.filter(flip => flip.machine == machine and flip.bit == bit).map(flip => flip.offset)
  )
}

pub spec fn is_stuck(flips: [Flip], machine: MachineId, bit: Bit) -> Bool {
  count = instructions_with(flips, machine, bit).size()
  count >= 3 and every other: Bit {
    rival = instructions_with(flips, machine, other).size()
    rival < count or (rival == count and other >= bit)
  }
}

pub proof fn only_the_set_matters(a: [Flip], b: [Flip]) {
  require every flip: Flip { a.has(flip) == b.has(flip) }
  claim every machine: MachineId {
    every bit: Bit { is_stuck(a, machine, bit) == is_stuck(b, machine, bit) }
  }

  prove every machine: MachineId {
    every bit: Bit {
      instructions_with(a, machine, bit).size() == instructions_with(b, machine, bit).size()
    }
  } by {
    different.same_size(instructions_with(a, machine, bit), instructions_with(b, machine, bit))
  }
}

// Returns the stuck bit of each machine that has one.
pub fn find(flips: [Flip]) -> Map<MachineId, Bit> {
  claim every machine: MachineId {
    every bit: Bit {
      (result.get(machine) == bit) == is_stuck(flips, machine, bit)
    }
  }

  var stuck = Map<MachineId, Bit>()
  groups = flips.group_by(flip => flip.machine)
  for machine, own in groups {
    invariant every each: MachineId {
      every bit: Bit {
        (stuck.get(each) == bit)
          == (groups.has(each) and not _rest.has(each) and is_stuck(flips, each, bit))
      }
    }

    if stuck_bit(own, machine, proof_only(flips)) is some(bit) { stuck[machine] = bit }
  }

  stuck
}

fn stuck_bit(own: [Flip], machine: MachineId, flips: ProofOnly<List<Flip>>) -> Bit? {
  proved require every flip: Flip {
    own.has(flip) == (flips.has(flip) and flip.machine == machine)
  }

  claim every bit: Bit { (result == bit) == is_stuck(flips, machine, bit) }

  var stuck: Bit? = none, to_beat = min_instructions - 1
  for done, bit in all_bits {
    invariant every tried: Bit {
      if tried < done { instructions_with(flips, machine, tried).size() <= to_beat }
    }

    invariant match stuck {
      none => to_beat == 2
      some(best) => best < done
        and to_beat >= 3
        and instructions_with(flips, machine, best).size() == to_beat
        and every lower: Bit {
          if lower < best { instructions_with(flips, machine, lower).size() < to_beat }
        }
    }

    offsets = own.filter(flip => flip.bit == bit).map(flip => flip.offset)
    proof different.same_size(SpecSet.of(offsets), instructions_with(flips, machine, bit))
    instructions = different.count(offsets)
    if instructions > to_beat {
      stuck = bit
      to_beat = instructions
    }
  }

  stuck
}
