test "the checksum is gzip's CRC-32, with its low byte first" {
  var file = copy "123456789".bytes
  add_checksum(edit file)
  expect file[9..] == [0x26, 0x39, 0xf4, 0xcb]
  expect open(file, "1234") succeeds
}
