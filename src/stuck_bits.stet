// Works out each machine's stuck bits: those that the user gives, and the one that's found in its
// crashes. A bug tends to stay at its own instructions, while a failing chip spoils whichever
// pointer is stored in it.
import ./bit_set { BitSet }
import ./different
import ./dump { MachineId }
import ./evidence { Evidence }
import ./fleet { Fleet, is_shared }
import ./given_bits { GivenBit }
import ./repair { Bit, all_bits }

const min_instructions = 3

// One machine's stuck bits. Its heading lists them all, but only those to blame set crashes aside.
pub data StuckBits { all: BitSet = BitSet(), to_blame: BitSet = BitSet() }

fn StuckBits.add(edit self, bit: Bit, is_to_blame: Bool) {
  @all.add(bit)
  if is_to_blame { @to_blame.add(bit) }
}

// The flips have to be those of the local crashes.
pub fn by_machine(flips: [Flip], given: [GivenBit], fleet: Fleet) -> Map<MachineId, StuckBits> {
  claim every machine: MachineId { are_its_bits(result, machine, flips, given, fleet) }

  var stuck = Map<MachineId, StuckBits>()
  found = find(flips)
  for machine, bit in found {
    invariant every each: MachineId {
      if _rest.has(each) {
        not stuck.has(each)
      } else {
        are_its_bits(stuck, each, flips, [], fleet)
      }
    }

    stuck.get_or_insert(machine, StuckBits {}).add(bit, is_to_blame: true)
  }

  // This is the one difference between the two kinds. A bit that meets the batch rule is a bug's.
  // It's never found, since no crash that counts for it is local, but it can be given. It would
  // then take that bug's crashes whose pointers don't look flipped, since those are local.
  for done, each in given {
    invariant every machine: MachineId { are_its_bits(stuck, machine, flips, given[..done], fleet) }

    is_to_blame = not fleet.is_widespread(:batch_bit(each.bit))
    stuck.get_or_insert(each.machine, StuckBits {}).add(each.bit, is_to_blame)
  }

  stuck
}

spec fn are_its_bits(
  stuck: Map<MachineId, StuckBits>,
  machine: MachineId,
  flips: [Flip],
  given: [GivenBit],
  fleet: Fleet,
) -> Bool {
  own = stuck.get(machine) else StuckBits {}
  every bit: Bit {
    is_found = is_found_stuck(flips, machine, bit)
    is_given = given.has(GivenBit { machine, bit })
    own.all.has(bit) == (is_found or is_given)
      and own.to_blame.has(bit)
        == (is_found or (is_given and not is_shared(:batch_bit(bit), fleet.dumps, fleet.many)))
  }
}

// A pointer that looks flipped at one bit, and the instruction that used it.
pub data Flip { machine: MachineId, offset: u32, bit: Bit }

pub fn flips_in(dump: Evidence) -> List<Flip> {
  claim every flip: Flip { result.has(flip) == has_flip(dump, flip) }

  flipped = dump.flipped_pointer() else return []
  flipped.repairs.map(each => Flip { machine: dump.machine, offset: flipped.offset, bit: each.bit })
}

pub spec fn has_flip(dump: Evidence, flip: Flip) -> Bool {
  dump.machine == flip.machine
    and dump.site?.offset == flip.offset
    and fleet.has_wrong_bit(dump, flip.bit)
}

pub spec fn instructions_with(flips: [Flip], machine: MachineId, bit: Bit) -> SpecSet<u32> {
  claim every offset: u32 {
    result.has(offset) == flips.has(Flip { machine, offset, bit })
  }

  SpecSet.of(
    flips.filter(flip => flip.machine == machine and flip.bit == bit).map(flip => flip.offset)
  )
}

pub spec fn is_found_stuck(flips: [Flip], machine: MachineId, bit: Bit) -> Bool {
  count = instructions_with(flips, machine, bit).size()
  count >= 3 and every other: Bit {
    rival = instructions_with(flips, machine, other).size()
    rival < count or (rival == count and other >= bit)
  }
}

pub proof fn only_the_set_matters(a: [Flip], b: [Flip]) {
  require every flip: Flip { a.has(flip) == b.has(flip) }
  claim every machine: MachineId {
    every bit: Bit {
      is_found_stuck(a, machine, bit) == is_found_stuck(b, machine, bit)
    }
  }

  prove every machine: MachineId {
    every bit: Bit {
      instructions_with(a, machine, bit).size() == instructions_with(b, machine, bit).size()
    }
  } by {
    different.same_size(instructions_with(a, machine, bit), instructions_with(b, machine, bit))
  }
}

// Returns the bit that's found stuck, for each machine that has one.
fn find(flips: [Flip]) -> Map<MachineId, Bit> {
  claim every machine: MachineId {
    every bit: Bit {
      (result.get(machine) == bit) == is_found_stuck(flips, machine, bit)
    }
  }

  var stuck = Map<MachineId, Bit>()
  groups = flips.group_by(flip => flip.machine)
  for machine, own in groups {
    invariant every each: MachineId {
      every bit: Bit {
        (stuck.get(each) == bit)
          == (groups.has(each) and not _rest.has(each) and is_found_stuck(flips, each, bit))
      }
    }

    if stuck_bit(own, machine, proof_only(flips)) is some(bit) { stuck[machine] = bit }
  }

  stuck
}

fn stuck_bit(own: [Flip], machine: MachineId, flips: ProofOnly<List<Flip>>) -> Bit? {
  proved require every flip: Flip {
    own.has(flip) == (flips.has(flip) and flip.machine == machine)
  }

  claim every bit: Bit { (result == bit) == is_found_stuck(flips, machine, bit) }

  var stuck: Bit? = none, to_beat = min_instructions - 1
  for done, bit in all_bits {
    invariant every tried: Bit {
      if tried < done { instructions_with(flips, machine, tried).size() <= to_beat }
    }

    invariant match stuck {
      none => to_beat == 2
      some(best) => best < done
        and to_beat >= 3
        and instructions_with(flips, machine, best).size() == to_beat
        and every lower: Bit {
          if lower < best { instructions_with(flips, machine, lower).size() < to_beat }
        }
    }

    offsets = own.filter(flip => flip.bit == bit).map(flip => flip.offset)
    proof different.same_size(SpecSet.of(offsets), instructions_with(flips, machine, bit))
    instructions = different.count(offsets)
    if instructions > to_beat {
      stuck = bit
      to_beat = instructions
    }
  }

  stuck
}
