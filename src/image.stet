// The shipped code of one build, and what the loader makes of it.
must not panic

import ./machine { Slot, max_pages, page_bytes, page_words, word_bytes }

pub type FixupKind = whole | high | low
pub data Fixup { slot: Slot, kind: FixupKind, target: u32 }
pub data Page { words: [u32; page_words], fixups: List<Fixup> = [] }

pub type TypeId = u16  // An index into an image's `type_names`.

pub data Image {
  build: u64,
  type_names: List<Text>,
  pages: List<Page>,
  expected_types: Map<u32, TypeId>,  // The access sites, by offset.
} where pages.size <= max_pages

pub fn Image.size(self) -> Int { @pages.size * page_bytes }

// Whether an address is within the image, when that's loaded at `base`.
pub fn Image.contains(self, address: u32, base: u32) -> Bool { base <= address < base + @size() }

// Returns the word that a healthy machine has at an offset, or none if no word starts there.
pub fn Image.loaded_word_at(self, offset: u32, base: u32) -> u32? {
  claim if offset % 4 == 0 and offset < @pages.size * 4096 {
    result == @pages[offset / 4096].loaded_word(offset % 4096 / 4, base)
  } else {
    result is none
  }

  if offset % word_bytes != 0 or offset >= @size() { return none }
  @pages[offset / page_bytes].load(base)[offset % page_bytes / word_bytes]
}

fn Fixup.apply(self, shipped: u32, base: u32) -> u32 {
  // The word gets its part of the address, and an instruction keeps its opcode and registers.
  spec exact = (Int(base) + Int(@target)) % (1 << 32)
  claim match @kind {
    :whole => result == exact
    :high => result / 65_536 == shipped / 65_536 and result % 65_536 == exact / 65_536
    :low => result / 65_536 == shipped / 65_536 and result % 65_536 == exact % 65_536
  }

  address = base +% @target
  match @kind {
    :whole => address
    :high => (shipped & 0xffff_0000) | (address >> 16)
    :low => (shipped & 0xffff_0000) | (address & 0xffff)
  }
}

// What a healthy machine holds in one word of a page that has these fixups.
spec fn fixed_up(shipped: u32, slot: Int, fixups: [Fixup], base: u32) -> u32 {
  last = fixups.last() else return shipped
  if last.slot == slot { return last.apply(shipped, base) }
  fixed_up(shipped, slot, fixups[..fixups.size - 1], base)
}

pub spec fn Page.loaded_word(self, slot: Int, base: u32) -> u32 {
  fixed_up(@words[slot], slot, @fixups, base)
}

// Returns the page as a healthy machine holds it, when the image is loaded at `base`. Redoing the
// fixups, and not skipping their words, lets a flipped bit show even inside one.
pub fn Page.load(self, base: u32) -> [u32; page_words] {
  claim every slot in 0..page_words { result[slot] == @loaded_word(slot, base) }

  var loaded = @words
  for fixup in @fixups { loaded[fixup.slot] = fixup.apply(@words[fixup.slot], base) }

  loaded
}
