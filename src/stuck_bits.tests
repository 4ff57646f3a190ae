import ./fixtures { freed_tab, live_tab, load_through }

fn flips(bit: Bit, offsets: [u32], machine: u64 = 1) -> List<Flip> {
  offsets.map(offset => Flip { machine: MachineId(machine), offset, bit })
}

fn bit_of(seen: [Flip]) -> Bit? { find(seen).get(MachineId(1)) }

test "a bit is stuck at three different instructions of one machine" {
  expect bit_of(flips(9, [0, 4, 8])) == 9
  expect bit_of(flips(9, [0, 4, 4, 0, 4])) is none
  expect bit_of(flips(9, [0, 4]) + flips(10, [8])) is none
  expect find(flips(9, [0, 4]) + flips(9, [8], machine: 2)).is_empty()
}

test "the bit at the most instructions wins, and then the lowest" {
  expect bit_of(flips(0, [0, 4, 8, 8, 8]) + flips(31, [0, 4, 8, 12])) == 31
  expect bit_of(flips(31, [0, 4, 8]) + flips(0, [12, 16, 20])) == 0
}

test "only a pointer that looks flipped counts" {
  expect flips_in(load_through(live_tab + 0x200).evidence()) == flips(9, [0])
  expect flips_in(load_through(each(freed_tab, 0, 0x4300_0000)).evidence()) == []
}
