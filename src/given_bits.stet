// The stuck bits that the user already knows, and gives with --stuck.
import ./bit_set { BitSet }
import ./dump { MachineId }
import ./repair { Bit }

const machine_digits = 16

pub data GivenBit { machine: MachineId, bit: Bit }

pub GivenBit is Shown {
  fn text(self) -> Text { "{u64(@machine).hex(machine_digits)}:{@bit}" }
}

pub GivenBit is FromText {
  misfit = "must be 16 hex digits, a colon and a bit from 0 to 31"

  fn read(text: Str) -> GivenBit? {
    (digits, some(number)) = text.cut(':') else return none
    if digits.size != machine_digits { return none }
    GivenBit {
      machine: MachineId(try digits.parse_digits_u64(16)),
      bit: try Bit.of(try number.parse_digits(10)),
    }
  }
}

pub fn by_machine(given: [GivenBit]) -> Map<MachineId, BitSet> {
  claim every machine: MachineId {
    every bit: Bit {
      (result.get(machine) is some(bits) and bits.has(bit)) == given.has(GivenBit { machine, bit })
    }
  }

  var sets = Map<MachineId, BitSet>()
  for each in given { sets.get_or_insert(each.machine, BitSet()).add(each.bit) }
  sets
}
