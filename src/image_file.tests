import ./fixtures { miswritten, program }

// Where each list starts in the file of the test program.
const names_at = 12
const pages_at = names_at + 4 + 7 + 8
const fixups_at = pages_at + 4 + 2 * 4096
const sites_at = fixups_at + 4 + 12

fn decode_with_byte(at: Int, byte: u8) -> Image {
  decode(miswritten(encode(program()), (edit bytes) => bytes[at] = byte))
}

test "an image reads back" { expect decode(encode(program())) == program() }

test "the layout is that of MACHINE.md" {
  file = encode(program())
  expect file[..pages_at + 4] == concat([
    "WIMG",
    [7, 0, 0, 0, 0, 0, 0, 0],
    [2, 0, 0, 0, 3, 0, 0, 0],
    "Tab",
    [4, 0, 0, 0],
    "Font",
    [2, 0, 0, 0],
  ])
  expect file[fixups_at..sites_at].load_le32s(word => word) == [1, 4096, 2, 0x10]
  expect file[sites_at..file.size - 4] == [2, 0, 0, 0, 0, 0, 0, 0, 0, 0, 4, 0, 0, 0, 0, 0]
}

test "each kind of malformed image is refused" {
  expect decode_with_byte(0, 'X') fails :wrong_kind
  expect decode_with_byte(names_at + 8, 0xff) fails :bad_type_name
  expect decode_with_byte(pages_at, 3) fails :truncated
  expect decode_with_byte(pages_at + 3, 1) fails :too_many_pages
  expect decode_with_byte(fixups_at + 4, 2) fails :bad_offset     // Misaligned.
  expect decode_with_byte(fixups_at + 5, 0x20) fails :bad_offset  // Just past the code.
  expect decode_with_byte(fixups_at + 8, 3) fails :bad_fixup_kind
  expect decode_with_byte(sites_at + 4, 4) fails :bad_offset  // Listed twice.
  expect decode_with_byte(sites_at + 8, 2) fails :bad_site_type
  expect decode(miswritten(encode(program()), (edit bytes) => bytes.push(0))) fails :trailing_bytes
}

test "an image with a flipped bit is refused" (position: u16, bit: u8) {
  var file = encode(program())
  file[4 + position % (file.size - 4)] ^= u8(1) << (bit % 8)
  expect decode(file) fails :bad_checksum
}
