// Gathers the facts from one dump. Weighing them is left to verdict.stet.
must not panic

import ./bit_set { BitSet }
import ./code_check { Change }
import ./dump { Crash, Dump, Fault, MachineId }
import ./image { Image, TypeId }
import ./instruction { Operand }
import ./machine { Register, address_space, page_bytes, word_bytes }
import ./pointer_check { Pointer }
import ./repair { Bit, Repair }

pub type Evidence {
  pub readonly machine: MachineId,
  pub readonly fault: Fault,
  pub readonly pc: u32,
  pub readonly site: Site?,  // This is none if the program counter wasn't at a word of the image.
  pub readonly pages_compared: Size,
  pub readonly changes: List<Change>,
}
  claim if @site?.trigger is some(:changed(change)) { @changes.has(change) }
  claim if @site is some(site) and site.trigger == :bad_access { site.access is not none }
  claim if @site is some(site) and site.trigger is :trap | :shipped_illegal { site.access is none }
  claim if @site is some(site) {
    (site.shipped_fault is some(:bad_access(_))) == (site.access is not none)
  }
  claim code_check.has_each_once(@changes)

// The faulting instruction. If its page wasn't dumped, the word comes from the image.
pub data Site {
  offset: u32,
  word: u32,
  was_dumped: Bool,
  trigger: Trigger,
  // What the shipped instruction would raise, with these registers and heap.
  shipped_fault: Fault?,
  access: Access?,
}

// A pointer that the shipped instruction would fault on. It's kept even if something else raised
// the fault, since other machines may share it.
pub data Access {
  register: Register,
  pointer: Pointer,
  mending_bits: BitSet,  // Those of its repairs that would leave that instruction with no fault.
}

pub fn Access.runs_if_repaired(self) -> Bool { not @mending_bits.is_empty() }

// Why an instruction faulted.
pub type Trigger =
  | changed(Change)  // it isn't the instruction that was shipped
  | bad_access       // it used the site's pointer
  | trap
  | shipped_illegal
  | impossible  // it can't raise the fault that was recorded

// Whether the fault that was recorded is one that the machine can't have raised there.
pub fn Evidence.is_impossible(self) -> Bool {
  site = @site else return @fault != :bad_access(@pc)
  site.trigger == :impossible
}

// Whether the faulting instruction is unchanged, and can raise the fault that was recorded.
pub fn Evidence.faulted_as_shipped(self) -> Bool {
  @site?.trigger is some(:bad_access | :trap | :shipped_illegal)
}

// A pointer that looks flipped: the offset of the instruction that used it, and its repairs.
pub data FlippedPointer { offset: u32, repairs: [Repair] }

pub fn Evidence.flipped_pointer(self) -> FlippedPointer? {
  site = try @site
  pointer = try site.access?.pointer
  if not pointer.looks_flipped() { return none }
  FlippedPointer { offset: site.offset, repairs: pointer.repairs }
}

// Why a dump can't be examined against an image.
pub table Mismatch | message: Str {
  other_build      | "it's from another build"
  bad_base         | "the image can't be loaded at its base address"
  unknown_page     | "it has a code page that the image doesn't"
  unknown_type     | "it has an object of a type that the image doesn't"
}

pub fn gather(dump: Dump, image: Image) -> Evidence {
  // A dump is refused only if it doesn't fit the image.
  claim succeeds == belongs(dump, image)
  claim if succeeds { are_the_changes(result.changes, dump, image) }
  claim if succeeds { is_the_site(result.site, dump, image) }
  claim if succeeds {
    result.machine == dump.crash.machine
      and result.fault == dump.crash.fault
      and result.pc == dump.crash.pc
      and result.pages_compared == dump.pages.size
  }

  crash = dump.crash
  check_belongs(crash, image)
  changes = compare_code(dump, image)
  Evidence {
    machine: crash.machine,
    fault: crash.fault,
    pc: crash.pc,
    site: find_site(dump, image, changes),
    pages_compared: dump.pages.size,
    changes,
  }
}

pub spec fn belongs(dump: Dump, image: Image) -> Bool {
  crash = dump.crash
  crash.build == image.build
    and crash.base % 4096 == 0
    and crash.base + image.pages.size * 4096 <= 1 << 32
    and crash.heap.objects.all(object => object.type_id < image.type_names.size)
    and has_known_pages(dump, image)
}

spec fn has_known_pages(dump: Dump, image: Image) -> Bool {
  every page in dump.pages { page.number < image.pages.size }
}

// Whether the list has every dumped word that differs from what the loader wrote, once, and nothing
// else. Each page is held against its own page of the image, fixed up for this dump's base.
pub spec fn are_the_changes(changes: [Change], dump: Dump, image: Image) -> Bool {
  if not has_known_pages(dump, image) { return false }
  are_real = every change in changes {
    any page in dump.pages {
      code_check.is_real(change, page, image.pages[page.number], dump.crash.base)
    }
  }

  are_all = every page in dump.pages {
    code_check.has_every_change(changes, page, image.pages[page.number], dump.crash.base)
  }

  are_real and are_all and code_check.has_each_once(changes)
}

fn check_belongs(crash: Crash, image: Image) {
  if crash.build != image.build { fail Mismatch.other_build }
  if crash.base % page_bytes != 0 or crash.base + image.size() > address_space {
    fail Mismatch.bad_base
  }

  if crash.heap.objects.any(object => object.type_id >= image.type_names.size) {
    fail Mismatch.unknown_type
  }
}

fn compare_code(dump: Dump, image: Image) -> List<Change> {
  claim succeeds == has_known_pages(dump, image)
  claim if succeeds { are_the_changes(result, dump, image) }

  var changes = List<Change>()
  for page in dump.pages {
    shipped = image.pages.get(page.number) else fail Mismatch.unknown_page
    changes.append(code_check.compare_page(page, shipped, dump.crash.base))
  }

  changes
}

// Whether this is the word at the program counter, as it was dumped or else as it was loaded, and
// is judged by the type that the image expects at that offset.
pub spec fn is_the_site(found: Site?, dump: Dump, image: Image) -> Bool {
  crash = dump.crash
  offset = Int(crash.pc) - crash.base
  if offset % 4 != 0 or offset < 0 or offset >= image.pages.size * 4096 { return found is none }
  site = found else return false
  if site.offset != offset { return false }

  number = offset / 4096
  loaded = image.pages[number].loaded_word(offset % 4096 / 4, crash.base)
  was_dumped = any page in dump.pages { page.number == number }
  is_as_dumped = every page in dump.pages {
    if page.number == number { site.word == page.bytes.load_le32(offset % 4096) }
  }

  expected = image.expected_types.get(site.offset)
  site.was_dumped == was_dumped
    and is_the_shipped_fault(site.shipped_fault, loaded, expected, crash, image)
    and is_the_access(site.access, loaded, expected, crash, image)
    and (if was_dumped { is_as_dumped } else { site.word == loaded })
    and if site.word == loaded {
      is_the_trigger(site.trigger, loaded, expected, crash, image)
    } else {
      site.trigger == :changed(Change { offset: site.offset, dumped: site.word, expected: loaded })
    }
}

spec fn is_the_trigger(
  trigger: Trigger,
  word: u32,
  expected: TypeId?,
  crash: Crash,
  image: Image,
) -> Bool {
  if not can_raise(crash.fault, word, expected, crash, image) { return trigger is :impossible }
  match crash.fault {
    :illegal_instruction => trigger is :shipped_illegal
    :trap => trigger is :trap
    :bad_access(_) => trigger is :bad_access
  }
}

spec fn is_the_shipped_fault(
  found: Fault?,
  word: u32,
  expected: TypeId?,
  crash: Crash,
  image: Image,
) -> Bool {
  match found {
    some(fault) => can_raise(fault, word, expected, crash, image)
    none => runs(word, base_value(word, crash), expected, crash, image)
  }
}

// The pointer that's examined is the dumped value of the instruction's base register.
spec fn is_the_access(
  found: Access?,
  word: u32,
  expected: TypeId?,
  crash: Crash,
  image: Image,
) -> Bool {
  value = base_value(word, crash)
  if not is_bad_access(word, value, expected, crash, image) { return found is none }
  is_in_image = crash.base <= value < crash.base + image.pages.size * 4096
  found is some(Access { register, pointer, mending_bits })
    and register == instruction.base_register(word)
    and pointer_check.is_examined(pointer, value, expected, crash.heap, is_in_image)
    and every bit: Bit {
      mending_bits.has(bit) == any repair in pointer.repairs {
        repair.bit == bit and runs(word, repair.repaired, expected, crash, image)
      }
    }
}

// MACHINE.md's table of faults, for a machine whose code is intact.
pub spec fn could_happen(crash: Crash, image: Image) -> Bool {
  offset = Int(crash.pc) - crash.base
  if offset % 4 != 0 or offset < 0 or offset >= image.pages.size * 4096 {
    return crash.fault == :bad_access(crash.pc)
  }

  word = image.pages[offset / 4096].loaded_word(offset % 4096 / 4, crash.base)
  can_raise(crash.fault, word, image.expected_types.get(u32(offset)), crash, image)
}

spec fn can_raise(fault: Fault, word: u32, expected: TypeId?, crash: Crash, image: Image) -> Bool {
  pointer = base_value(word, crash)
  match fault {
    :illegal_instruction => not instruction.is_legal(word)
    :trap => instruction.is_trap(word)
    :bad_access(address) => is_bad_access(word, pointer, expected, crash, image)
      and address == named_address(word, pointer)
  }
}

// Whether the word raises none of MACHINE.md's faults, when its base register holds the pointer.
pub spec fn runs(word: u32, pointer: u32, expected: TypeId?, crash: Crash, image: Image) -> Bool {
  instruction.is_legal(word)
    and not instruction.is_trap(word)
    and not is_bad_access(word, pointer, expected, crash, image)
}

spec fn is_bad_access(
  word: u32,
  pointer: u32,
  expected: TypeId?,
  crash: Crash,
  image: Image,
) -> Bool {
  fails_type_check = expected is some(id) and not crash.heap.has_live(pointer, id)
  instruction.is_access(word)
    and (fails_type_check or not is_usable_word(named_address(word, pointer), crash, image))
}

pub spec fn base_value(word: u32, crash: Crash) -> u32 {
  crash.registers[instruction.base_register(word)]
}

spec fn named_address(word: u32, pointer: u32) -> Int {
  (pointer + instruction.displacement(word)).floor_mod(1 << 32)
}

pub spec fn is_usable_word(address: Int, crash: Crash, image: Image) -> Bool {
  is_in_image = crash.base <= address < crash.base + image.pages.size * 4096
  is_in_object = any object in crash.heap.objects {
    object.is_live and object.address <= address and address + 4 <= object.address + object.size
  }

  address % 4 == 0 and (is_in_image or is_in_object)
}

fn find_site(dump: Dump, image: Image, changes: [Change]) -> Site? {
  proved require are_the_changes(changes, dump, image)
  claim is_the_site(result, dump, image)
  claim if result?.trigger is some(:changed(change)) { changes.has(change) }

  crash = dump.crash
  offset = try crash.pc.checked_sub(crash.base)
  loaded = try image.loaded_word_at(offset, crash.base)
  expected = image.expected_types.get(offset)
  access = find_access(loaded, expected, crash, image)
  shipped_fault = find_shipped_fault(loaded, access)
  if changes.first_where(change => change.offset == offset) is some(change) {
    return Site {
      offset,
      word: change.dumped,
      was_dumped: true,
      trigger: :changed(change),
      shipped_fault,
      access,
    }
  }

  Site {
    offset,
    word: loaded,
    was_dumped: dump.pages.any(page => page.number == offset / page_bytes),
    trigger: find_trigger(crash.fault, shipped_fault),
    shipped_fault,
    access,
  }
}

fn find_access(word: u32, expected: TypeId?, crash: Crash, image: Image) -> Access? {
  claim is_the_access(result, word, expected, crash, image)

  operand = try instruction.decode(word)?.operand()
  value = crash.registers[operand.base]
  pointer = pointer_check.examine(value, expected, crash.heap, image.contains(value, crash.base))
  passes_type_check = expected is none or pointer.target is :valid(_)
  if passes_type_check and is_accessible(address_of(operand, value), crash, image) { return none }

  // A repair always passes the type check, but the word that it reaches may still be out of bounds.
  var mending_bits = BitSet()
  for done, repair in pointer.repairs {
    invariant every bit: Bit {
      mending_bits.has(bit) == any tried in pointer.repairs[..done] {
        tried.bit == bit and runs(word, tried.repaired, expected, crash, image)
      }
    }

    if is_accessible(address_of(operand, repair.repaired), crash, image) {
      mending_bits.add(repair.bit)
    }
  }

  Access { register: operand.base, pointer, mending_bits }
}

fn find_shipped_fault(word: u32, access: Access?) -> Fault? {
  decoded = instruction.decode(word) else return :illegal_instruction
  if decoded is :trap(_) { return :trap }
  :bad_access(address_of(try decoded.operand(), try access?.pointer.value))
}

fn find_trigger(recorded: Fault, shipped_fault: Fault?) -> Trigger {
  if shipped_fault != recorded { return :impossible }
  match recorded {
    :illegal_instruction => :shipped_illegal
    :trap => :trap
    :bad_access(_) => :bad_access
  }
}

fn address_of(operand: Operand, pointer: u32) -> u32 { pointer +% u32.wrap(operand.displacement) }

fn is_accessible(address: u32, crash: Crash, image: Image) -> Bool {
  claim result == is_usable_word(address, crash, image)

  if address % word_bytes != 0 { return false }
  if image.contains(address, crash.base) { return true }
  object = crash.heap.last_up_to(address) else return false
  object.is_live and Int(address) + word_bytes <= object.end()
}
