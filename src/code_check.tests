import ./image { Fixup }

const shipped = Page {
  words: [0x1230_0000; page_words],
  fixups: [
    Fixup { slot: 1, kind: :high, target: 0x2010 },
    Fixup { slot: 2, kind: :low, target: 0x2010 },
    Fixup { slot: 1023, kind: :whole, target: 0x2010 },
  ],
}

const base = 0x0040_1000

fn memory_before_fixups() -> List<u8> {
  var bytes = List<u8>()
  for word in shipped.words { bytes.put_le32(word) }
  bytes
}

fn healthy_memory() -> List<u8> {
  var bytes = memory_before_fixups()
  bytes.store_le32(4, 0x1230_0040)
  bytes.store_le32(8, 0x1230_3010)
  bytes.store_le32(4092, 0x0040_3010)
  bytes
}

fn changes_in(bytes: [u8]) -> List<Change> {
  compare_page(CodePage { number: 2, bytes }, shipped, base)
}

test "fixups aren't changes" { expect changes_in(healthy_memory()) == [] }

test "a flip of any bit is found, even in a word that was fixed up" {
  for at in [0, 4, 8, 2048, 4092] {
    for bit in 0..32 {
      var bytes = healthy_memory()
      expected = bytes.load_le32(at)
      bytes[at + bit / 8] ^= u8(1) << (bit % 8)
      change = Change { offset: u32(8192 + at), dumped: bytes.load_le32(at), expected }
      expect changes_in(bytes) == [change]
      expect change.repair()?.bit == u8(bit)
    }
  }
}

test "a fixup that's missing, or is for another base, is a change" {
  expect changes_in(memory_before_fixups()).map(change => change.offset) == [8196, 8200, 12_284]

  bytes = healthy_memory()
  changes = compare_page(CodePage { number: 0, bytes }, shipped, 0x0070_1000)
  expect changes.map(change => change.offset) == [4, 4092]
  expect changes.all(change => change.repair() is none)
}
