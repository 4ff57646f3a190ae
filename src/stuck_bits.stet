// Finds the bit that keeps going wrong on one machine. A bug tends to stay at its own instructions,
// while a failing chip spoils whichever pointer is stored in it.
import ./dump { MachineId }
import ./evidence { Evidence }
import ./repair { Bit, all_bits }

const min_instructions = 3

// A pointer that looks flipped at one bit, and the instruction that used it.
pub data Flip { machine: MachineId, offset: u32, bit: Bit }

pub fn flips_in(dump: Evidence) -> List<Flip> {
  site = dump.site else return []
  pointer = site.access?.pointer else return []
  if not pointer.looks_flipped() { return [] }
  pointer.repairs.map(each => Flip { machine: dump.machine, offset: site.offset, bit: each.bit })
}

// Returns the stuck bit of each machine that has one.
pub fn find(flips: [Flip]) -> Map<MachineId, Bit> {
  var stuck = Map<MachineId, Bit>()
  for machine, own in flips.group_by(flip => flip.machine) {
    if stuck_bit(own) is some(bit) { stuck[machine] = bit }
  }

  stuck
}

fn stuck_bit(own: [Flip]) -> Bit? {
  var stuck: Bit? = none, to_beat = min_instructions - 1
  for bit in all_bits {
    instructions = Set.of(own.filter(flip => flip.bit == bit).map(flip => flip.offset)).size
    if instructions > to_beat {
      stuck = bit
      to_beat = instructions
    }
  }

  stuck
}
