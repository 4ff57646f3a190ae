// Compares a dump's code pages with the shipped image, a word at a time.
must not panic

import ./dump { CodePage }
import ./image { Page }
import ./machine { page_bytes, page_words, word_bytes }
import ./repair { Repair }

// A word of code that isn't what the loader put there.
pub data Change { offset: u32, dumped: u32, expected: u32 }

pub fn Change.is_flip(self) -> Bool { @repair() is not none }

// Returns none if more than one bit changed.
pub fn Change.repair(self) -> Repair? { Repair.between(@dumped, @expected) }

pub fn compare_page(page: CodePage, shipped: Page, base: u32) -> List<Change> {
  // A word is reported only if it differs from what the loader wrote, so a fixup never is.
  claim every change in result { is_real(change, page, shipped, base) }

  // Every word that differs is reported.
  claim has_every_change(result, page, shipped, base)
  claim has_each_once(result)

  loaded = shipped.load(base)
  var changes = List<Change>()
  if is_intact(page.bytes, loaded) { return changes }

  for slot, expected in loaded {
    dumped = word_at(page.bytes, slot)
    if dumped != expected {
      offset = u32(page.number * page_bytes + slot * word_bytes)
      changes.push(Change { offset, dumped, expected })
    }
  }

  changes
}

// Nearly every page is intact, so this has no branch to keep it from running on vectors.
simd fn is_intact(bytes: [u8], loaded: [u32; page_words]) -> Bool {
  require bytes.size == page_bytes
  claim if result {
    every slot in 0..page_words { word_at(bytes, slot) == loaded[slot] }
  }

  var wrong_bits = u32(0)
  for slot in 0..page_words { wrong_bits |= word_at(bytes, slot) ^ loaded[slot] }
  wrong_bits == 0
}

fn word_at(bytes: [u8], slot: Int) -> u32 {
  require bytes.size == page_bytes, 0 <= slot < page_words

  bytes.load_le32(slot * word_bytes)
}

pub spec fn is_real(change: Change, page: CodePage, shipped: Page, base: u32) -> Bool {
  slot = change.offset % page_bytes / word_bytes
  change.offset == page.number * page_bytes + slot * word_bytes
    and change.dumped == word_at(page.bytes, slot)
    and change.expected == shipped.loaded_word(slot, base)
    and change.dumped != change.expected
}

pub spec fn has_every_change(changes: [Change], page: CodePage, shipped: Page, base: u32) -> Bool {
  every slot in 0..page_words {
    if word_at(page.bytes, slot) != shipped.loaded_word(slot, base) {
      any change in changes {
        change.offset == page.number * page_bytes + slot * word_bytes
      }
    }
  }
}

// The offsets rise, so no word is listed twice.
pub spec fn has_each_once(changes: [Change]) -> Bool {
  every later in 0..changes.size {
    every earlier in 0..later { changes[earlier].offset < changes[later].offset }
  }
}
