// Some of a word's bits. A scan keeps one of these for each dump, where a list would slow it down.
must not panic

import ./repair { Bit }

pub type BitSet { mask: u32 = 0 }

pub fn BitSet.new() -> BitSet { BitSet {} }
pub fn BitSet.add(edit self, bit: Bit) { @mask |= u32(1) << bit }
pub fn BitSet.has(self, bit: Bit) -> Bool { ((@mask >> bit) & 1) == 1 }
pub fn BitSet.is_empty(self) -> Bool { @mask == 0 }

test "a set has just the bits that were added" (bits: List<Bit>) {
  var set = BitSet()
  for bit in bits { set.add(bit) }
  expect set.is_empty() == bits.is_empty()
  for bit in repair.all_bits { expect set.has(bit) == bits.has(bit) }
}
