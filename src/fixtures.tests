// Two small programs and their crashes, for the tests of other modules.
import ./dump { CodePage, Crash, Dump, Fault, MachineId }
import ./dump_file
import ./envelope
import ./evidence { Evidence }
import ./heap { Heap, Object }
import ./image { Fixup, Image, Page }

// The offsets of the program's instructions.
pub const at_load = 0      // load r1, [r2+8], where r2 is a Tab
pub const at_far_load = 4  // load r1, [r2+1024], where r2 is a Tab
pub const at_untyped = 8   // store r1, [r2-4]
pub const at_trap = 12
pub const at_illegal = 16
pub const at_add = 20
pub const at_fixup = 4096  // low r3, fixed up to offset 0x10

pub const live_tab = 0x4000_0000
pub const freed_tab = 0x4000_0040
pub const live_font = 0x4000_0100

pub fn program() -> Image {
  var first = Page { words: [0x1111_0001; 1024] }
  first.words[..5].copy_from([0x2012_0008, 0x2012_0400, 0x2112_fffc, 0x3f00_0007, 0])
  second = Page {
    words: [0x1330_0000; 1024],
    fixups: [Fixup { slot: 0, kind: :low, target: 0x10 }],
  }

  var image = Image {
    build: 7,
    type_names: ["Tab", "Font"],
    pages: [first, second],
    expected_types: Map(),
  }

  image.expected_types[at_load] = 0
  image.expected_types[at_far_load] = 0
  image
}

pub fn tab_at(address: u32, size: u32 = 0x40) -> Object { Object { address, size, type_id: 0 } }
pub fn font_at(address: u32, size: u32 = 0x40) -> Object { Object { address, size, type_id: 1 } }
pub fn freed(object: Object) -> Object { Object { ..object, is_live: false } }

// A crash. Each item of `damage` is an offset, and the bits to flip in that word.
pub data Case {
  image: Image = program(),
  at: u32 = at_trap,
  fault: Fault = :trap,
  r2: u32 = 0,
  machine: u64 = 1,
  base: u32 = 0x0040_1000,
  objects: List<Object> = [tab_at(live_tab), freed(tab_at(freed_tab)), font_at(live_font, 0x20)],
  damage: List<(u32, u32)> = [],
  pages: List<u8> = [0, 1],
}

pub fn load_through(pointer: u32) -> Case {
  Case { at: at_load, fault: :bad_access(pointer +% 8), r2: pointer }
}

pub fn Case.crash(self) -> Crash {
  var registers = [u32(0); 16]
  registers[2] = @r2
  Crash {
    build: @image.build,
    machine: MachineId(@machine),
    base: @base,
    fault: @fault,
    pc: @base +% @at,
    registers,
    heap: Heap.of(@objects) else panic("the objects are in order"),
  }
}

pub fn Case.with_dump<T: Owned, E>(self, use: fn(Dump) -> T fails E) -> T {
  var memory = List<u8>()
  for page in @image.pages {
    for word in page.load(@base) { memory.put_le32(word) }
  }

  memory.grow_by(4096, 0)  // A page that the image doesn't have.
  for (offset, bits) in @damage { memory.store_le32(offset, memory.load_le32(offset) ^ bits) }
  pages = @pages.map(number => CodePage { number, bytes: memory[Int(number) * 4096..][..4096] })
  use(Dump { crash: @crash(), pages })
}

pub fn Case.evidence(self) -> Evidence { @with_dump(dump => evidence.gather(dump, @image)) }
pub fn Case.file(self) -> List<u8> { @with_dump(dump => dump_file.encode(dump)) }

// The second program is for crashes at many instructions. It starts with 16 copies of `at_load`'s.
pub const at_late_trap = 0x40
pub const at_overrun = 0x44     // load r1, [r2+64], where r2 is a Tab
pub const at_late_fixup = 0x54  // low r3, between a high r3 and a whole address

pub fn many_loads() -> Image {
  var image = program()
  for load in 0..16 {
    image.pages[0].words[load] = 0x2012_0008
    image.expected_types[u32(load * 4)] = 0
  }

  image.pages[0].words[at_late_trap / 4] = 0x3f00_0007
  image.pages[0].words[at_overrun / 4] = 0x2012_0040
  image.expected_types[at_overrun] = 0

  slot = u16(at_late_fixup / 4)
  image.pages[0].words[slot - 1] = 0x1230_0000
  image.pages[0].words[slot] = 0x1330_0000
  image.pages[0].fixups = [
    Fixup { slot: slot - 1, kind: :high, target: 0x10 },
    Fixup { slot, kind: :low, target: 0x10 },
    Fixup { slot: slot + 1, kind: :whole, target: 0x10 },
  ]

  image
}

// The crashes below are of that program, and dump its first page.
pub fn trap_on(machine: u64) -> Case {
  Case { image: many_loads(), at: at_late_trap, machine, objects: [], pages: [0] }
}

pub fn load_on(machine: u64, at: u32, pointer: u32, objects: [Object] = []) -> Case {
  field: u32 = if at == at_overrun { 64 } else { 8 }
  Case { ..trap_on(machine), at, fault: :bad_access(pointer +% field), r2: pointer, objects }
}

// `at` is outside the image.
pub fn astray_on(machine: u64, at: u32) -> Case {
  case = trap_on(machine)
  Case { ..case, at, fault: :bad_access(case.base + at) }
}

// The pointer is one bit from the heap's one Tab. By default, no two machines have that in the same
// place, so one wrong bit gives each its own value.
pub fn flipped_pointer(machine: u64, bit: Int, at: u32 = at_load, tab: u32? = none) -> Case {
  address = tab else u32(0x4000_2000 + machine * 0x100)
  load_on(machine, at, address ^ (u32(1) << bit), [tab_at(address)])
}

// A crash at one of the loads, which holds 0x24120008 in place of 0x20120008.
pub fn bad_word(machine: u64, at: u32) -> Case {
  good_load = load_on(machine, at, live_tab, [tab_at(live_tab)])
  Case { ..good_load, fault: :illegal_instruction, damage: [(at, 1 << 26)] }
}

// Edits a file and then mends its checksum, as if a faulty writer had made it.
pub fn miswritten(file: [u8], change: fn(edit List<u8>)) -> List<u8> {
  var bytes = copy file[..file.size - 4]
  change(edit bytes)
  envelope.add_checksum(edit bytes)
  bytes
}
