import ./fixtures { Case, load_through, miswritten }

// Where some fields start in `example`.
const fault_at = 24
const objects_at = 100
const pages_at = objects_at + 4 + 3 * 12

fn example(pages: [u8] = [0, 1]) -> List<u8> { Case { ..load_through(0x50), pages }.file() }

fn decode_with_byte(at: Int, byte: u8) {
  file = miswritten(example(), (edit bytes) => bytes[at] = byte)
  _ = decode(file)
}

test "a dump reads back" (fault: Fault, at: u32, r2: u32, machine: u64, base: u32) {
  Case { fault, at, r2, machine, base }.with_dump(dump => {
    file = encode(dump)
    expect decode(file) == dump
  })
}

test "the layout is that of MACHINE.md" {
  file = example()
  words = file.load_le32s(word => word)
  expect file.starts_with("WDMP") and file.size == pages_at + 4 + 2 * 4100 + 4
  expect words[1..12] == [7, 0, 1, 0, 0x0040_1000, 0, 0x58, 0x0040_1000, 0, 0, 0x50]
  expect words[objects_at / 4..][..7] == [3, 0x4000_0000, 0x40, 0x1_0000, 0x4000_0040, 0x40, 0]
  expect words[pages_at / 4..][..3] == [2, 0, 0x2012_0008]
}

test "each kind of malformed dump is refused" {
  expect decode_with_byte(0, 'X') fails :wrong_kind
  expect decode_with_byte(fault_at, 3) fails :bad_fault_kind
  expect decode_with_byte(objects_at + 3, 0xff) fails :truncated
  expect decode_with_byte(objects_at + 8, 0x41) fails :bad_heap
  expect decode_with_byte(objects_at + 14, 2) fails :bad_object_state
  expect decode_with_byte(pages_at, 1) fails :trailing_bytes
  expect decode_with_byte(pages_at, 3) fails :truncated
  expect decode_with_byte(pages_at + each(4, 7), 1) fails :bad_page_number
}

test "a dump is refused if any one bit is flipped, or if it's cut short anywhere" {
  file = example(pages: [0])
  for at in 0..file.size {
    expected: Damage = if at < 4 { :wrong_kind } else { :bad_checksum }
    expect refusal_of(file[..at]) == expected
    for bit in 0..8 {
      var damaged = copy file
      damaged[at] ^= u8(1) << bit
      expect refusal_of(damaged) == expected
    }
  }
}

fn refusal_of(file: [u8]) -> Damage? {
  _ = decode(file) catch damage { return damage }
  none
}
