// What a machine records when a program crashes.
must not panic

import ./heap { Heap }
import ./machine { PageNumber, page_bytes, register_count }

pub type MachineId = distinct u64
pub type Fault = bad_access(address: u32) | illegal_instruction | trap

pub data Crash {
  build: u64,
  machine: MachineId,
  base: u32,  // Where the image was loaded.
  fault: Fault,
  pc: u32,
  registers: [u32; register_count],
  heap: Heap,
}

// One page of code as it was in memory. The bytes are borrowed from the dump's file.
pub data CodePage { number: PageNumber, bytes: [u8] } where bytes.size == page_bytes

// A dump may have any of the image's pages, or none. A page that it had twice would count each of
// its changed words twice.
pub data Dump { crash: Crash, pages: List<CodePage> }
  where every i in 1..pages.size { pages[i - 1].number < pages[i].number }
