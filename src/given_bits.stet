// The stuck bits that the user already knows, and gives with --stuck.
import ./dump { MachineId }
import ./repair { Bit }

const machine_digits = 16

pub data GivenBit { machine: MachineId, bit: Bit }

pub GivenBit is Shown {
  fn text(self) -> Text { "{u64(@machine).hex(machine_digits)}:{@bit}" }
}

pub GivenBit is FromText {
  misfit = "must be 16 hex digits, a colon and a bit from 0 to 31"

  fn read(text: Str) -> GivenBit? {
    (digits, some(number)) = text.cut(':') else return none
    if digits.size != machine_digits { return none }
    GivenBit {
      machine: MachineId(try digits.parse_digits_u64(16)),
      bit: try Bit.of(try number.parse_digits(10)),
    }
  }
}
