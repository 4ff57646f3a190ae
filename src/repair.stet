// A suggestion that one bit of a dumped word was flipped. Only this module can make one.
must not panic

import ./machine { word_bits }

pub type Bit = u8 where it < word_bits
pub const all_bits: List<Bit> = List.filled_by(word_bits, bit => u8(bit))

claim all_bits.size == 32 and every bit: Bit { all_bits[bit] == bit }

pub type Repair { pub readonly dumped: u32, pub readonly repaired: u32, pub readonly bit: Bit }
  // A repair differs from the dumped value by exactly one bit, and that's the bit that it names.
  claim (@dumped ^ @repaired).count_ones() == 1
  claim ((@dumped >> @bit) & 1) != ((@repaired >> @bit) & 1)
  claim @repaired == (@dumped ^ (u32(1) << @bit))

pub fn Repair.flipping(dumped: u32, bit: Bit) -> Repair {
  Repair { dumped, repaired: dumped ^ (u32(1) << bit), bit }
}

pub fn Repair.between(dumped: u32, repaired: u32) -> Repair? {
  claim (result is not none) == ((dumped ^ repaired).count_ones() == 1)
  claim if result is some(repair) { repair.dumped == dumped and repair.repaired == repaired }
  claim every bit: Bit {
    (result?.bit == bit) == ((dumped ^ repaired) == (u32(1) << bit))
  }

  difference = dumped ^ repaired
  if difference.count_ones() != 1 { return none }
  Repair { dumped, repaired, bit: u8(difference.trailing_zeros()) }
}

expect Repair.flipping(0xffff_ffff, 31).repaired == 0x7fff_ffff
expect Repair.between(0b1000, 0b1010) == Repair.flipping(0b1000, 1)
expect Repair.between(5, 5) is none and Repair.between(1, 2) is none
