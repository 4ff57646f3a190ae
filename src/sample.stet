// Makes up a program and crashes with known causes, since there's no real Wren to take dumps from.
import random { Rng }
import ./dump { CodePage, Crash, Dump, Fault, MachineId }
import ./dump_file
import ./heap { Heap, Object }
import ./image { Fixup, Image, Page, TypeId }
import ./instruction { Instruction, Operand }
import ./machine { max_pages, page_bytes, page_words, register_count, word_bytes }

pub type Story =
  | flipped_pointer
  | flipped_instruction
  | flipped_fixup
  | null_pointer
  | use_after_free
  | scribbled_pointer
  | hooked_code
  | wrong_constant  // a bug that leaves every machine the same pointer, one bit from an object
  | leftover_tag    // a bug that leaves the top bit set in a good pointer

// The last two bugs look like flips until they're seen on several machines.
pub const cycle: List<Story> =
  Story.all + [:wrong_constant, :leftover_tag, :wrong_constant, :leftover_tag]

// The code is in the first quarter of memory, and the heap is in the second.
const max_base_page = 4096
pub type PageCount = Int where 1 <= it <= max_pages / 4 - max_base_page
const fixed_object = 0x4000_8000  // Every machine has an object of type 0 here.
const wrong_constant_bit = 20

const type_names: List<Text> = ["Tab", "Font", "Timer", "Socket"]
const object_count = 200

// The program is one routine, over and over. These are positions in it, in words.
const routine_words = 32
const low_at = 1
const load_at = 2
const trap_at = 4
const adds_at = 5
const add_count = 25
const pointer_register = 2
const field = 8

pub fn make_image(seed: u64, page_count: PageCount) -> Image {
  var rng = random.new(seed), pages = List<Page>(), expected_types = Map<u32, TypeId>()
  for number in 0..page_count {
    var page = Page { words: [0; page_words] }
    for start in 0..page_words by routine_words {
      write_routine(
        edit page,
        start,
        u32(rng.below(page_count * page_words) * word_bytes),
        edit rng,
      )
      load_offset = u32(number * page_bytes + (start + load_at) * word_bytes)
      expected_types[load_offset] = u16(start / routine_words % type_names.size)
    }

    pages.push(page)
  }

  Image { build: rng.next(), type_names, pages, expected_types }
}

fn write_routine(edit page: Page, start: Int, target: u32, edit rng: Rng) {
  var code: List<Instruction> = [
    :high(3, 0),
    :low(3, 0),
    :load(1, Operand { base: pointer_register, displacement: field }),
    :branch(1, 2),
    :trap(7),
  ]

  for _ in 0..add_count { code.push(:add(1, 1, i16(rng.below(100)))) }
  code.push(:jump(3))
  for at, each in code { page.words[start + at] = each.encode() }

  page.fixups.push(Fixup { slot: u16(start), kind: :high, target })
  page.fixups.push(Fixup { slot: u16(start + low_at), kind: :low, target })
  page.fixups.push(Fixup { slot: u16(start + code.size), kind: :whole, target })
}

// Returns the file of a crash on a new machine. The image has to come from `make_image`.
pub fn make_dump(image: Image, story: Story, take rng: Rng) -> List<u8> {
  var process = Process.start(image, rng)
  process.play(story, image)
  pages = List.filled_by(image.pages.size, number => CodePage {
    number,
    bytes: process.code[number * page_bytes..][..page_bytes],
  })

  dump_file.encode(Dump { crash: process.crash, pages })
}

type Process { crash: Crash, code: List<u8>, rng: Rng }

fn Process.start(image: Image, take rng: Rng) -> Process {
  base = u32((1 + rng.below(max_base_page)) * page_bytes)
  var code = List<u8>()
  for page in image.pages {
    for word in page.load(base) { code.put_le32(word) }
  }

  crash = Crash {
    build: image.build,
    machine: MachineId(rng.next()),
    base,
    fault: :trap,
    pc: base,
    registers: [0; register_count],
    heap: make_heap(edit rng),
  }

  Process { crash, code, rng }
}

fn make_heap(edit rng: Rng) -> Heap {
  var objects: List<Object> = [Object { address: fixed_object, size: 64, type_id: 0 }]
  var address = u32(0x4100_0000 + rng.below(1 << 24) * 16)
  for number in 0..object_count {
    size = u32(16 + rng.below(16) * 16)
    objects.push(Object {
      address,
      size,
      type_id: u16(number % type_names.size),
      is_live: number % 5 != 0,
    })

    address += size
  }

  Heap.of(objects) else panic("the objects are laid end to end")
}

fn Process.play(edit self, story: Story, image: Image) {
  routine = @rng.below(image.pages.size * page_words / routine_words) * routine_words
  load = u32((routine + load_at) * word_bytes)
  expected = image.expected_types.get(load) else panic("each routine's load is an access site")
  first_load = u32(load_at * word_bytes)
  match story {
    :flipped_pointer => @load_through(load, @flipped_pointer(expected))
    :flipped_instruction => {
      // The loads are all alike, so flips in them would leave one value on many machines. The adds
      // differ, and any flip in their opcode is illegal.
      add = u32((routine + adds_at + @rng.below(add_count)) * word_bytes)
      @flip(add, 24 + @rng.below(8))
      @stop(add, :illegal_instruction)
    }
    :flipped_fixup => {
      @flip(u32((routine + low_at) * word_bytes), @rng.below(16))
      @stop(u32((routine + trap_at) * word_bytes), :trap)
    }
    :null_pointer => @load_through(load, 0)
    :use_after_free => @load_through(load, @any_object(expected, is_live: false))
    :scribbled_pointer => @load_through(load, u32(0x8000_0000 + @rng.below(1 << 30)))
    :hooked_code => {
      @code.store_le32(load, Instruction.trap(0xcc).encode())
      @crash.registers[pointer_register] = @any_object(expected, is_live: true)
      @stop(load, :trap)
    }
    :wrong_constant => @load_through(first_load, fixed_object + (1 << wrong_constant_bit))
    :leftover_tag => @load_through(first_load, @any_object(0, is_live: true) | 0x8000_0000)
  }
}

// A flip is harder to tell if it lands near an object, or has the same bit as a bug.
fn Process.flipped_pointer(edit self, type_id: TypeId) -> u32 {
  loop {
    bit = 17 + @rng.below(13)
    pointer = @any_object(type_id, is_live: true) ^ (u32(1) << bit)
    is_near = @crash.heap.objects.any(
      each => each.address - page_bytes <= pointer < each.end() + page_bytes
    )
    if bit != wrong_constant_bit and not is_near { return pointer }
  }
}

fn Process.any_object(edit self, type_id: TypeId, is_live: Bool) -> u32 {
  matching = @crash.heap.objects.filter(each => each.type_id == type_id and each.is_live == is_live)
  matching[@rng.below(matching.size)].address
}

fn Process.flip(edit self, offset: u32, bit: Int) {
  @code.store_le32(offset, @code.load_le32(offset) ^ (u32(1) << bit))
}

fn Process.load_through(edit self, offset: u32, pointer: u32) {
  @crash.registers[pointer_register] = pointer
  @stop(offset, :bad_access(pointer +% field))
}

fn Process.stop(edit self, offset: u32, fault: Fault) {
  @crash.pc = @crash.base + offset
  @crash.fault = fault
}
