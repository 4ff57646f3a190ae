pub fn given(machine: u64, bit: Bit) -> GivenBit { GivenBit { machine: MachineId(machine), bit } }

test "a given bit is read in either case" (machine: u64, bit: Bit) {
  text = "{machine.hex(16)}:{bit}"
  expect GivenBit.read(each(text, text.upper_ascii())) == given(machine, bit)
  expect "{given(machine, bit)}" == text
}

expect GivenBit.read("FFFFffffFFFFffff:31") == given(u64.max_value(), 31)
expect GivenBit.read("0000000000000010:010") == given(16, 10)

test "a machine is exactly 16 hex digits" {
  for machine in [
    "", "5", "000000000000005", "00000000000000005", "000000000000000g", "0x00000000000005",
    "+000000000000005", " 000000000000005", "0000_00000000005", "é00000000000005",
  ] {
    expect GivenBit.read("{machine}:9") is none
  }
}

test "a bit is a decimal number from 0 to 31" {
  for ending in [
    "", "9", ":", ":32", ":265", ":18446744073709551625", ":-0", ":+9", ": 9", ":9 ", ":a", ":0x9",
    ":9.0", ":9,10", "::9", ":9:9",
  ] {
    expect GivenBit.read("0000000000000005{ending}") is none
  }
}
