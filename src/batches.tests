// Draws batches of crashes for the plain model. Each choice has few values, so that they often
// coincide between machines.
import random { Rng }
import ./dump { CodePage, Crash, Dump, Fault, MachineId }
import ./heap { Heap, Object }
import ./image { Fixup, Image, Page }
import ./model

// The words that crashes stop at and damage. The first four are access sites.
const busy_words: List<(u32, u32)> = [
  (0, 0x2012_0008),     // load r1, [r2+8]
  (4096, 0x2205_0000),  // call [r5+0]
  (4, 0x2012_0040),     // load r1, [r2+64], which overruns its object
  (4100, 0),            // fixed up whole, so it's a load at one base and illegal at the others
  (8, 0x211f_fffc),     // store r1, [r15-4]
  (12, 0x3f00_0007),    // trap 7
  (16, 0x3f10_0007),    // illegal
  (4092, 0x1230_0000),  // high r3, fixed up
  (8188, 0x2013_0000),  // load r1, [r3+n], where n is fixed up
]

const filler: u32 = 0x1111_0001  // Every other word is `add r1, r1, 1`.
const bases: List<u32> = [0, 0x0040_f000, 0x2012_0000, 0xffff_e000]

pub fn program() -> Image {
  var pages = List.filled(2, Page { words: [filler; 1024] })
  for (offset, word) in busy_words { pages[offset / 4096].words[offset % 4096 / 4] = word }
  pages[0].fixups = [Fixup { slot: 1023, kind: :high, target: 0x1010 }]
  pages[1].fixups = [
    Fixup { slot: 1, kind: :whole, target: 8 },
    Fixup { slot: 1023, kind: :low, target: 0x1010 },
  ]
  expected_types = Map<u32, u16>.of_pairs([(0, 0), (4, 0), (4096, 1), (4100, 1)])
  Image { build: 7, type_names: ["Tab", "Font"], pages, expected_types }
}

pub type Drawn { crash: Crash, pages: List<(Int, List<u8>)> }

pub fn Drawn.dump(self) -> Dump {
  Dump { crash: @crash, pages: @pages.map(page => CodePage { number: page.0, bytes: page.1 }) }
}

pub data Batch { many: Int, crashes: List<Drawn> }

// Only a crowd of flipped pointers at a few instructions brings the quarter rule into play. The
// batch rule needs a larger one, in which a few bits are common and nine or more are seen.
type Mix = varied | flipped_pointers | mostly_one_bit | crowded

pub fn draw(seed: u64) -> Batch {
  var rng = random.new(seed)
  image = program()
  var mix = pick([Mix.varied, :varied, :varied, :flipped_pointers, :mostly_one_bit], edit rng)
  if rng.below(12) == 0 { mix = :crowded }
  size = match mix {
    :varied => 1 + rng.below(20)
    :flipped_pointers | :mostly_one_bit => 12 + rng.below(20)
    :crowded => 50 + rng.below(30)
  }

  machines = List.filled_by(size, _ => rng.next())
  crashes = List.filled_by(size, _ => draw_crash(image, pick(machines, edit rng), mix, edit rng))
  var batch = Batch { many: 2 + rng.below(if mix == :varied { 3 } else { 1 }), crashes }
  if rng.below(5) == 0 { batch.crashes.append(draw_bad_words(image, mix, edit rng)) }
  batch
}

// The word rule needs ten or more machines that share a few values. Half the time they're among a
// crowd of others, whose flips scatter.
fn draw_bad_words(image: Image, mix: Mix, edit rng: Rng) -> List<Drawn> {
  machines = List.filled_by(30, _ => rng.next())
  alike = 16 + rng.below(12)
  List.filled_by(alike + pick([0, 35], edit rng), at => {
    machine = if at < alike { pick(machines, edit rng) } else { rng.next() }
    var drawn = draw_crash(image, machine, mix, edit rng)
    for _ in 0..1 + rng.below(if at < alike { 3 } else { 1 }) {
      if drawn.pages.is_empty() { break }
      bit = if at < alike { pick([0, 26], edit rng) } else { rng.below(32) }

      // Machines often share slot 3. On the first page it's a trap, so several bits are wrong.
      slot = if rng.below(6) == 0 { 3 } else { 8 + rng.below(1000) }
      page = rng.below(drawn.pages.size)
      drawn.pages[page].1.store_le32(slot * 4, filler ^ (u32(1) << bit))
    }

    drawn
  })
}

// Adds up to three machines that keep spoiling a few bits, at any access site. Some batches also
// get a bug that spoils one bit on many machines.
pub fn draw_with_failing_machines(seed: u64) -> Batch {
  var batch = draw(seed), rng = random.stream(seed, 1)
  image = program()
  for _ in 0..rng.below(4) {
    machine = pick([rng.next(), u64(batch.crashes[0].crash.machine)], edit rng)
    bits = List.filled_by(1 + rng.below(2), _ => pick([9, 10, 11, 20], edit rng))
    for _ in 0..4 + rng.below(12) {
      batch.crashes.push(draw_spoiled_pointer(image, machine, pick(bits, edit rng), edit rng))
    }
  }

  if rng.below(8) == 0 {
    for _ in 0..20 {
      batch.crashes.push(draw_spoiled_pointer(image, rng.next(), 21, edit rng))
    }
  }

  batch
}

fn draw_spoiled_pointer(image: Image, machine: u64, bit: Int, edit rng: Rng) -> Drawn {
  base: u32 = 0x2012_0000  // Here all four sites hold an access.
  offset = pick(busy_words[..4], edit rng).0
  meant = Object {
    address: u32(0x4000_0000 + rng.below(40) * 0x1000),
    size: pick([u32(0x40), 0x40, 0x44, 8], edit rng),
    type_id: u16(offset / 4096),
  }

  // It may land on a freed or mistyped object, or have a second repair.
  pointer = meant.address + (u32(1) << bit)
  others: List<List<Object>> = [
    [],
    [],
    [],
    [Object { ..meant, address: pointer, is_live: false }],
    [Object { ..meant, address: pointer, type_id: 1 - meant.type_id }],
    [Object { ..meant, address: pointer + 0x100, size: 0x44 }],
  ]

  heap = Heap.of([meant] + pick(others, edit rng)) else panic("they're in order")
  fault = Fault.bad_access(pointer + (u32(model.healthy_word(image, base, offset)) & 0xffff))
  Drawn {
    crash: Crash {
      build: 7,
      machine: MachineId(machine),
      base,
      fault,
      pc: base + offset,
      registers: [pointer; 16],
      heap,
    },
    pages: draw_pages(image, base, offset, damaged: Int(rng.below(5) == 0), edit rng),
  }
}

fn pick<T: Copy + Owned>(choices: [T], edit rng: Rng) -> T { choices[rng.below(choices.size)] }

fn draw_crash(image: Image, machine: u64, mix: Mix, edit rng: Rng) -> Drawn {
  heap = draw_heap(edit rng)
  one_bit_from_the_heap = heap.objects[0].address ^ (1 << 29)
  base = pick(bases + [one_bit_from_the_heap], edit rng)
  var offset = pick(busy_words, edit rng).0
  if rng.below(2) == 0 { offset = pick(busy_words[..2], edit rng).0 }
  var pointer = draw_pointer(heap, base, edit rng)
  if mix != :varied {
    site = Int(rng.below(6) == 0)
    offset = busy_words[site].0
    var bit = 8 + rng.below(24)
    if mix == :mostly_one_bit and not 20 <= bit < 28 { bit = 31 }
    if mix == :crowded { bit = 18 + min(rng.below(12), 9) }
    pointer = heap.objects[site * 2].address ^ (u32(1) << bit)
  }

  damaged = if mix == :varied { pick([0, 0, 0, 0, 0, 1, 1, 2, 3, 5], edit rng) } else { 0 }

  // A flipped instruction is to blame only if its pointer is good.
  if damaged > 0 and rng.below(4) == 0 { pointer = heap.objects[Int(offset >= 4096) * 2].address }

  word = model.healthy_word(image, base, offset)
  var registers = [u32(0); 16]
  for edit register in registers { register = u32.wrap(rng.next()) }
  registers[(word >> 16) & 15] = pointer

  address = pointer +% u32.wrap(i16.wrap(word))
  var fault: Fault = match word >> 24 {
    0x20..=0x22 => :bad_access(address)
    else => pick([Fault.trap, :illegal_instruction], edit rng)
  }

  var pc = base +% offset
  if mix == :varied {
    match rng.below(12) {
      0 => fault = pick([Fault.trap, :illegal_instruction, :bad_access(address +% 4)], edit rng)
      1 => {
        pc = pick([base -% 4, base +% 2, base +% 8192, 0xdead_beef, pointer], edit rng)
        if rng.below(2) == 0 { fault = :bad_access(pc) }
      }
      else => {}
    }
  }

  Drawn {
    crash: Crash { build: 7, machine: MachineId(machine), base, fault, pc, registers, heap },
    pages: draw_pages(image, base, offset, damaged, edit rng),
  }
}

fn draw_heap(edit rng: Rng) -> Heap {
  start = u32(0x4000_0000 + rng.below(4) * 0x1_3000)
  Heap.of([
    Object { address: start, size: 0x40, type_id: 0 },
    Object { address: start + 0x40, size: 0x40, type_id: 0, is_live: false },
    Object { address: start + 0x100, size: 0x22, type_id: 1 },
    Object { address: start + 0x3000_0000, size: 0x44, type_id: 0, is_live: rng.below(2) == 0 },
  ]) else panic("they're in order")
}

fn draw_pointer(heap: Heap, base: u32, edit rng: Rng) -> u32 {
  object = pick(heap.objects, edit rng)
  end = object.address + object.size
  match rng.below(8) {
    0 => object.address
    1 => object.address ^ (u32(1) << rng.below(12))
    2 | 3 => object.address ^ (u32(1) << pick([16, 28, 29, 31], edit rng))
    4 => object.address + pick([u32(3), 4, 0x24], edit rng)
    5 => pick([object.address - 4097, object.address - 4096, end, end + 4095, end + 4096], edit rng)
    6 => pick([u32(0), 4095, 4096, 0xffff_efff, 0xffff_f000, 0xdead_beef], edit rng)
    else => pick([0x1234_5678, base, base +% 4, base +% 8192, base +% 8196], edit rng)
  }
}

fn draw_pages(
  image: Image,
  base: u32,
  faulting: u32,
  damaged: Int,
  edit rng: Rng,
) -> List<(Int, List<u8>)> {
  var memory = List<u8>()
  for offset in 0..8192 by 4 {
    memory.put_le32(u32(model.healthy_word(image, base, offset)))
  }

  for _ in 0..damaged {
    offset = if rng.below(4) == 0 { faulting } else { pick(busy_words, edit rng).0 }
    wrong_bits = pick([u32(1), 0x1_0000, 0x8000_0000, 0x30], edit rng)
    memory.store_le32(offset, memory.load_le32(offset) ^ wrong_bits)
  }

  var pages = List<(Int, List<u8>)>()
  for number in 0..2 {
    if rng.below(5) > 0 { pages.push((number, copy memory[number * 4096..][..4096])) }
  }

  pages
}
