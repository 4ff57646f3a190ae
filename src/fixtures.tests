// A two-page program and its crashes, for the tests of other modules.
import ./dump { CodePage, Crash, Dump, Fault, MachineId }
import ./envelope
import ./evidence { Evidence }
import ./heap { Heap, Object }
import ./image { Fixup, Image, Page }

// The offsets of the program's instructions.
pub const at_load = 0      // load r1, [r2+8], where r2 is a Tab
pub const at_far_load = 4  // load r1, [r2+1024], where r2 is a Tab
pub const at_untyped = 8   // store r1, [r2-4]
pub const at_trap = 12
pub const at_illegal = 16
pub const at_add = 20
pub const at_fixup = 4096  // low r3, fixed up to offset 0x10

pub const live_tab = 0x4000_0000
pub const freed_tab = 0x4000_0040
pub const live_font = 0x4000_0100

pub fn program() -> Image {
  var first = Page { words: [0x1111_0001; 1024] }
  first.words[..5].copy_from([0x2012_0008, 0x2012_0400, 0x2112_fffc, 0x3f00_0007, 0])
  second = Page {
    words: [0x1330_0000; 1024],
    fixups: [Fixup { slot: 0, kind: :low, target: 0x10 }],
  }

  var image = Image {
    build: 7,
    type_names: ["Tab", "Font"],
    pages: [first, second],
    expected_types: Map(),
  }

  image.expected_types[at_load] = 0
  image.expected_types[at_far_load] = 0
  image
}

// A crash of the program. Each item of `damage` is an offset, and the bits to flip in that word.
pub data Case {
  at: u32 = at_trap,
  fault: Fault = :trap,
  r2: u32 = 0,
  machine: u64 = 1,
  base: u32 = 0x0040_1000,
  heap_shift: u32 = 0,
  damage: List<(u32, u32)> = [],
  pages: List<u8> = [0, 1],
}

pub fn load_through(pointer: u32) -> Case {
  Case { at: at_load, fault: :bad_access(pointer +% 8), r2: pointer }
}

pub fn Case.crash(self) -> Crash {
  heap = Heap.of([
    Object { address: live_tab + @heap_shift, size: 0x40, type_id: 0 },
    Object { address: freed_tab + @heap_shift, size: 0x40, type_id: 0, is_live: false },
    Object { address: live_font + @heap_shift, size: 0x20, type_id: 1 },
  ]) else panic("they're in order")

  var registers = [u32(0); 16]
  registers[2] = @r2
  Crash {
    build: 7,
    machine: MachineId(@machine),
    base: @base,
    fault: @fault,
    pc: @base +% @at,
    registers,
    heap,
  }
}

pub fn Case.with_dump<T: Owned, E>(self, use: fn(Dump) -> T fails E) -> T {
  var memory = List<u8>()
  for page in program().pages {
    for word in page.load(@base) { memory.put_le32(word) }
  }

  memory.grow_by(4096, 0)  // A page that the image doesn't have.
  for (offset, bits) in @damage { memory.store_le32(offset, memory.load_le32(offset) ^ bits) }
  pages = @pages.map(number => CodePage { number, bytes: memory[Int(number) * 4096..][..4096] })
  use(Dump { crash: @crash(), pages })
}

pub fn Case.evidence(self) -> Evidence { @with_dump(dump => evidence.gather(dump, program())) }

// Edits a file and then mends its checksum, as if a faulty writer had made it.
pub fn miswritten(file: [u8], change: fn(edit List<u8>)) -> List<u8> {
  var bytes = copy file[..file.size - 4]
  change(edit bytes)
  envelope.add_checksum(edit bytes)
  bytes
}
