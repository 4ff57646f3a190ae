// The sizes of the Wren machine, which MACHINE.md describes.
must not panic

pub const word_bits = 32
pub const word_bytes = 4
pub const page_words = 1024
pub const page_bytes = page_words * word_bytes
pub const register_count = 16
pub const address_space = 1 << 32
pub const max_pages = address_space / page_bytes
pub const poison = 0xdead_beef  // The allocator fills new and freed memory with this.

pub type Register = u8 where it < register_count
pub type PageNumber = Int where 0 <= it < max_pages
pub type Slot = u16 where it < page_words  // The position of a word in its page.

pub fn hex(word: u32) -> Text { "0x{word.hex(8)}" }

expect hex(0xbeef) == "0x0000beef"
