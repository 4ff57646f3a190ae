// Some of a word's bits. A scan keeps one of these for each dump, where a list would slow it down.
must not panic

import ./repair { Bit, all_bits }

pub type BitSet { mask: u32 = 0 }

pub fn BitSet.new() -> BitSet {
  claim every bit: Bit { not result.has(bit) }

  BitSet {}
}

pub fn BitSet.of(bits: [Bit]) -> BitSet {
  claim every bit: Bit { result.has(bit) == bits.has(bit) }

  var set = BitSet()
  for bit in bits { set.add(bit) }
  set
}

pub fn BitSet.add(edit self, bit: Bit) {
  claim every each: Bit { @has(each) == ((old self).has(each) or each == bit) }

  @mask |= u32(1) << bit
}

pub fn BitSet.has(self, bit: Bit) -> Bool { ((@mask >> bit) & 1) == 1 }

pub fn BitSet.is_empty(self) -> Bool {
  claim result == every bit: Bit { not @has(bit) }

  @mask == 0
}

pub fn BitSet.overlaps(self, other: BitSet) -> Bool {
  claim result == any bit: Bit { @has(bit) and other.has(bit) }

  not BitSet { mask: @mask & other.mask }.is_empty()
}

pub fn BitSet.rising(self) -> List<Bit> { all_bits.filter(bit => @has(bit)) }

pub proof fn same_bits(a: BitSet, b: BitSet) {
  require every bit: Bit { a.has(bit) == b.has(bit) }
  claim a == b
}

test "a set has just the bits that were added" (bits: List<Bit>) {
  set = BitSet.of(bits)
  expect set.is_empty() == bits.is_empty()
  for bit in all_bits { expect set.has(bit) == bits.has(bit) }
  expect set.rising() == Set.of(bits).keys().sorted()
}

test "two sets overlap if they have a bit in common" (a: List<Bit>, b: List<Bit>) {
  expect BitSet.of(a).overlaps(BitSet.of(b)) == a.any(bit => b.has(bit))
}
