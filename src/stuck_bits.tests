import ./fixtures { flipped_pointer, freed_tab, live_tab, load_through }
import ./given_bits { given }

fn flips(bit: Bit, offsets: [u32], machine: u64 = 1) -> List<Flip> {
  offsets.map(offset => Flip { machine: MachineId(machine), offset, bit })
}

fn bit_of(seen: [Flip]) -> Bit? { find(seen).get(MachineId(1)) }

test "a bit is found stuck at three different instructions of one machine" {
  expect bit_of(flips(9, [0, 4, 8])) == 9
  expect bit_of(flips(9, [0, 4, 4, 0, 4])) is none
  expect bit_of(flips(9, [0, 4]) + flips(10, [8])) is none
  expect find(flips(9, [0, 4]) + flips(9, [8], machine: 2)).is_empty()
}

test "the bit at the most instructions wins, and then the lowest" {
  expect bit_of(flips(0, [0, 4, 8, 8, 8]) + flips(31, [0, 4, 8, 12])) == 31
  expect bit_of(flips(31, [0, 4, 8]) + flips(0, [12, 16, 20])) == 0
}

test "only a pointer that looks flipped counts" {
  expect flips_in(load_through(live_tab + 0x200).evidence()) == flips(9, [0])
  expect flips_in(load_through(each(freed_tab, 0, 0x4300_0000)).evidence()) == []
}

test "each machine has its own bits, found or given, once each" {
  known = [given(5, 10), given(6, 9), given(5, 0), given(5, 10)]
  stuck = by_machine(flips(3, [0, 4, 8], machine: 5), known, Fleet.of([], 3))
  expect stuck.map((machine, own) => (u64(machine), own.all.rising()))
    == [(5, [0, 3, 10]), (6, [9])]
  expect stuck.all((_, own) => own.to_blame == own.all)
}

test "a given bit that meets the batch rule is stuck, but isn't to blame" {
  dumps = List.filled_by(10, machine => flipped_pointer(u64(machine), bit: 9).evidence())
  own = try by_machine([], [given(5, 9), given(5, 10)], Fleet.of(dumps, 3)).get(MachineId(5))
  expect own.all.rising() == [9, 10] and own.to_blame.rising() == [10]
}
