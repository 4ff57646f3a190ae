test "each kind of fixup, worked by hand" {
  page = Page {
    words: [0x1230_aaaa; page_words],
    fixups: [
      Fixup { slot: 0, kind: :whole, target: 0x1234 },
      Fixup { slot: 1, kind: :high, target: 0x1234 },
      Fixup { slot: 1023, kind: :low, target: 0x1234 },
    ],
  }

  // The low halves add up to more than 16 bits, so the high half gets a carry.
  loaded = page.load(0x0040_f000)
  expect loaded[..3] == [0x0041_0234, 0x1230_0041, 0x1230_aaaa]
  expect loaded[1023] == 0x1230_0234
}

test "an address wraps at the end of memory" {
  expect Fixup { slot: 0, kind: :whole, target: 0x2004 }.apply(0, 0xffff_f000) == 0x1004
}
