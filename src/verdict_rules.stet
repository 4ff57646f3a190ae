// The verdict that a dump gets in a batch, for the claims of both commands, and its consequences.
import ./dump { Crash, Dump }
import ./evidence { Evidence, Site }
import ./fleet { Symptom, Threshold }
import ./image { Image }
import ./instruction
import ./repair { Bit, all_bits }
import ./verdict { Verdict }

pub spec fn verdict_among(dumps: [Evidence], dump: Evidence, many: Int) -> Verdict {
  verdict.verdict_by_table(dump, has_widespread_value(dumps, dump, many))
}

pub spec fn has_widespread_value(dumps: [Evidence], dump: Evidence, many: Int) -> Bool {
  any symptom: Symptom {
    fleet.shows(dump, symptom) and fleet.is_shared(symptom, dumps, many)
  }
}

// Whatever else is in the batch, a bad value that many machines share is never blamed on
// hardware. A wrong bit in different pointers, and a word at different offsets, are left out, since
// they have rules for chance.
pub proof fn a_shared_value_is_probable_software(
  dumps: [Evidence],
  alike: [Evidence],
  symptom: Symptom,
  many: Threshold,
) {
  require symptom is not :pointer_bit(_, _) | :batch_bit(_) | :batch_word(_), alike.size >= many
  require every dump in alike { dumps.has(dump) and fleet.shows(dump, symptom) }
  require every j in 0..alike.size {
    every i in 0..j { alike[i].machine != alike[j].machine }
  }

  claim every dump in alike { verdict_among(dumps, dump, many) == :probable_software }

  pigeonhole(alike, dump => dump.machine, fleet.machines_with(dumps, symptom).keys())
}

// Nor is a bit that's wrong in pointers on ten or more machines, at whichever instructions and in
// whatever order, unless nine bits each have over a third as many.
pub proof fn a_bit_all_over_the_batch_is_probable_software(
  dumps: [Evidence],
  alike: [Evidence],
  bit: Bit,
  many: Threshold,
) {
  require alike.size >= 10, alike.size >= many
  require every dump in alike { dumps.has(dump) and fleet.has_wrong_bit(dump, bit) }
  require every j in 0..alike.size {
    every i in 0..j { alike[i].machine != alike[j].machine }
  }

  require fleet.rivals_of(alike.size, dumps) < 9

  claim every dump in dumps {
    if fleet.has_wrong_bit(dump, bit) { verdict_among(dumps, dump, many) == :probable_software }
  }

  pigeonhole(alike, dump => dump.machine, fleet.machines_with(dumps, :batch_bit(bit)).keys())
  spec machines = fleet.count_in_batch(dumps, bit)
  count_no_more(
    all_bits,
    each => 3 * fleet.count_in_batch(dumps, each) > machines,
    each => 3 * fleet.count_in_batch(dumps, each) > alike.size,
  )
}

proof fn count_no_more(bits: [Bit], narrow: fn(Bit) -> Bool, wide: fn(Bit) -> Bool) {
  require every bit in bits {
    if narrow(bit) { wide(bit) }
  }

  claim bits.count(narrow) <= bits.count(wide)
}

// A word that's one bit wrong in the code of ten or more machines is never blamed on hardware, at
// whichever offsets and in whatever order, unless over four times as many have a flip in their
// code.
pub proof fn a_word_all_over_the_batch_is_probable_software(
  dumps: [Evidence],
  alike: [Evidence],
  value: u32,
  many: Threshold,
) {
  require alike.size >= 10, alike.size >= many
  require every dump in alike { dumps.has(dump) and fleet.has_flipped_word(dump, value) }
  require every j in 0..alike.size {
    every i in 0..j { alike[i].machine != alike[j].machine }
  }

  require fleet.machines_with_flipped_code(dumps).size() <= 4 * alike.size

  claim every dump in dumps {
    if fleet.has_flipped_word(dump, value) {
      has_widespread_value(dumps, dump, many)
        and verdict_among(dumps, dump, many) == :probable_software
    }
  }

  pigeonhole(alike, dump => dump.machine, fleet.machines_with(dumps, :batch_word(value)).keys())
}

// A pointer that the shipped instruction can't use is counted as a bad value of its machine,
// whatever has happened to the code and whichever fault was recorded.
pub proof fn a_bad_pointer_is_never_hidden(dump: Dump, image: Image, found: Evidence, offset: u32) {
  require evidence.is_the_site(found.site, dump, image)
  require offset % 4 == 0, offset < image.pages.size * 4096
  require dump.crash.pc == dump.crash.base + offset

  claim if bad_pointer_at(offset, dump.crash, image) is some(value) {
    fleet.shows(found, :pointer(value))
  }
}

spec fn bad_pointer_at(offset: u32, crash: Crash, image: Image) -> u32? {
  page = try image.pages.get(offset / 4096)
  word = page.loaded_word(offset % 4096 / 4, crash.base)
  value = crash.registers[instruction.base_register(word)]
  address = (value + instruction.displacement(word)).floor_mod(1 << 32)
  is_bad = match image.expected_types.get(offset) {
    some(id) => not crash.heap.has_live(value, id)
    none => not evidence.is_usable_word(address, crash, image)
      and every object in crash.heap.objects { not object.is_live or object.address != value }
  }

  if instruction.is_access(word) and is_bad { value } else { none }
}

// With intact code, a crash that a healthy machine can't have puts the hardware under suspicion,
// wherever the program counter is, unless it has a widespread value.
pub proof fn an_impossible_crash_is_never_missed(dump: Dump, image: Image, found: Evidence) {
  require evidence.is_the_site(found.site, dump, image), found.changes.is_empty()
  require found.fault == dump.crash.fault, found.pc == dump.crash.pc

  claim found.is_impossible() == not evidence.could_happen(dump.crash, image)
  claim if not evidence.could_happen(dump.crash, image) {
    verdict.verdict_by_table(found, false) is :probable_hardware | :possible_hardware
  }
}

// Whatever else is in the batch, a crash is probable hardware only if a healthy machine would have
// got past that instruction: either as it was shipped, or with one of its pointer's repairs.
pub proof fn only_a_flip_that_mattered_is_probable_hardware(
  dump: Dump,
  image: Image,
  found: Evidence,
  dumps: [Evidence],
  many: Threshold,
) {
  require evidence.is_the_site(found.site, dump, image)

  claim if verdict_among(dumps, found, many) == :probable_hardware {
    found.site is some(site) and has_flip_that_mattered(site, dump.crash, image)
  }
}

pub spec fn has_flip_that_mattered(site: Site, crash: Crash, image: Image) -> Bool {
  page = image.pages.get(site.offset / 4096) else return false
  shipped = page.loaded_word(site.offset % 4096 / 4, crash.base)
  expected = image.expected_types.get(site.offset)
  value = evidence.base_value(shipped, crash)
  was_in_instruction = (site.word ^ shipped).count_ones() == 1
    and evidence.runs(shipped, value, expected, crash, image)
  was_in_pointer = site.access is some(access) and any repair in access.pointer.repairs {
    repair.dumped == value and evidence.runs(shipped, repair.repaired, expected, crash, image)
  }

  was_in_instruction or was_in_pointer
}

// However often one failing machine crashes, its dumps can't make each other look like a bug.
pub proof fn one_machine_is_never_many(dumps: [Evidence], dump: Evidence, many: Threshold) {
  require every other in dumps { other.machine == dump.machine }
  claim verdict_among(dumps, dump, many) == verdict.verdict_by_table(dump, false)

  prove every symptom: Symptom { fleet.machines_with(dumps, symptom).size() <= 1 } by {
    pigeonhole(fleet.machines_with(dumps, symptom).keys(), machine => machine, [dump.machine])
  }
}
