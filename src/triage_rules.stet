// NOTES.md's rules on where a crash is counted, for the claims of triage.stet, and what follows
// from them.
import ./dump { MachineId }
import ./evidence { Evidence }
import ./fleet { Symptom }
import ./repair { Bit, all_bits }
import ./screening { has_widespread_value, verdict_among }
import ./stuck_bits { Flip }
import ./triage { Place }
import ./verdict

pub spec fn is_local(dumps: [Evidence], dump: Evidence, many: Int) -> Bool {
  not has_widespread_value(dumps, dump, many) and not verdict.has_patched_code(dump)
}

pub spec fn local_flips(dumps: [Evidence], many: Int) -> [Flip] {
  opaque

  claim every flip: Flip {
    result.has(flip) == any dump in dumps {
      is_local(dumps, dump, many) and stuck_bits.has_flip(dump, flip)
    }
  }

  dumps.filter(dump => is_local(dumps, dump, many)).flat_map(dump => flips_of(dump))
}

spec fn flips_of(dump: Evidence) -> [Flip] {
  claim every flip: Flip { result.has(flip) == stuck_bits.has_flip(dump, flip) }

  site = dump.site else return []
  all_bits
    .filter(bit => fleet.has_wrong_bit(dump, bit))
    .map(bit => Flip { machine: dump.machine, offset: site.offset, bit })
}

pub spec fn is_stuck(dumps: [Evidence], many: Int, machine: MachineId, bit: Bit) -> Bool {
  stuck_bits.is_stuck(local_flips(dumps, many), machine, bit)
}

pub spec fn is_set_aside(dumps: [Evidence], dump: Evidence, many: Int) -> Bool {
  is_mended = dump.site?.access is some(access) and any bit: Bit {
    is_stuck(dumps, many, dump.machine, bit) and access.mending_bits.has(bit)
  }

  verdict_among(dumps, dump, many) == :probable_hardware
    or (is_local(dumps, dump, many) and is_mended)
}

// Whether all the dump's widespread values come from the batch rule, and this is their lowest bit.
pub spec fn is_in_bit(dumps: [Evidence], dump: Evidence, many: Int, bit: Bit) -> Bool {
  fleet.shows(dump, :batch_bit(bit))
    and fleet.is_shared(:batch_bit(bit), dumps, many)
    and every symptom: Symptom {
      if fleet.shows(dump, symptom) and fleet.is_shared(symptom, dumps, many) {
        symptom is :batch_bit(other) and other >= bit
      }
    }
}

pub spec fn is_the_place(place: Place, dumps: [Evidence], dump: Evidence, many: Int) -> Bool {
  if is_set_aside(dumps, dump, many) != (place is :set_aside(_, _)) { return false }
  is_in_a_bit = any bit: Bit { is_in_bit(dumps, dump, many, bit) }
  match place {
    :set_aside(machine, stuck_bit) => machine == dump.machine
      and every bit: Bit { (stuck_bit == bit) == is_stuck(dumps, many, machine, bit) }
    :in_bit(bit) => is_in_bit(dumps, dump, many, bit)
    :outside_code => not is_in_a_bit and dump.site is none
    :at_offset(offset) => not is_in_a_bit and dump.site?.offset == offset
  }
}
