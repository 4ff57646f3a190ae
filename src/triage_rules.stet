// README.md's and NOTES.md's rules on where a crash is counted, for the claims of triage.stet, and
// what follows from them.
import ./bit_set
import ./different
import ./dump { Crash, Dump, MachineId }
import ./evidence { Evidence }
import ./fleet { Symptom }
import ./given_bits { GivenBit }
import ./image { Image }
import ./repair { Bit, all_bits }
import ./stuck_bits { Flip }
import ./triage { Place }
import ./verdict
import ./verdict_rules { has_widespread_value, verdict_among }

pub spec fn is_local(dumps: [Evidence], dump: Evidence, many: Int) -> Bool {
  not has_widespread_value(dumps, dump, many) and not verdict.has_patched_code(dump)
}

pub spec fn local_flips(dumps: [Evidence], many: Int) -> [Flip] {
  opaque

  claim every flip: Flip {
    result.has(flip) == any dump in dumps {
      is_local(dumps, dump, many) and stuck_bits.has_flip(dump, flip)
    }
  }

  dumps.filter(dump => is_local(dumps, dump, many)).flat_map(dump => flips_of(dump))
}

spec fn flips_of(dump: Evidence) -> [Flip] {
  claim every flip: Flip { result.has(flip) == stuck_bits.has_flip(dump, flip) }

  site = dump.site else return []
  all_bits
    .filter(bit => fleet.has_wrong_bit(dump, bit))
    .map(bit => Flip { machine: dump.machine, offset: site.offset, bit })
}

pub spec fn is_found_stuck(dumps: [Evidence], many: Int, machine: MachineId, bit: Bit) -> Bool {
  stuck_bits.is_found_stuck(local_flips(dumps, many), machine, bit)
}

// Whether a machine's bit can set its crashes aside.
pub spec fn is_to_blame(
  dumps: [Evidence],
  many: Int,
  given: [GivenBit],
  machine: MachineId,
  bit: Bit,
) -> Bool {
  is_found_stuck(dumps, many, machine, bit)
    or (given.has(GivenBit { machine, bit }) and not fleet.is_shared(:batch_bit(bit), dumps, many))
}

pub spec fn is_set_aside(dumps: [Evidence], dump: Evidence, many: Int, given: [GivenBit]) -> Bool {
  is_explained = dump.site?.access is some(access) and any bit: Bit {
    is_to_blame(dumps, many, given, dump.machine, bit) and access.mending_bits.has(bit)
  }

  verdict_among(dumps, dump, many) == :probable_hardware
    or (is_local(dumps, dump, many) and is_explained)
}

// Whether all the dump's widespread values come from the batch rule, and this is their lowest bit.
pub spec fn is_in_bit(dumps: [Evidence], dump: Evidence, many: Int, bit: Bit) -> Bool {
  fleet.shows(dump, :batch_bit(bit))
    and fleet.is_shared(:batch_bit(bit), dumps, many)
    and every symptom: Symptom {
      if fleet.shows(dump, symptom) and fleet.is_shared(symptom, dumps, many) {
        symptom is :batch_bit(other) and other >= bit
      }
    }
}

// Whether they all come from the word rule, and this is the lowest.
pub spec fn is_in_word(dumps: [Evidence], dump: Evidence, many: Int, value: u32) -> Bool {
  fleet.shows(dump, :batch_word(value))
    and fleet.is_shared(:batch_word(value), dumps, many)
    and every symptom: Symptom {
      if fleet.shows(dump, symptom) and fleet.is_shared(symptom, dumps, many) {
        symptom is :batch_word(other) and other >= value
      }
    }
}

// Whether this is the bug that the crash is in, unless it's set aside.
pub spec fn is_the_bug(place: Place, dumps: [Evidence], dump: Evidence, many: Int) -> Bool {
  is_in_a_bit = any bit: Bit { is_in_bit(dumps, dump, many, bit) }
  is_in_a_word = any value: u32 { is_in_word(dumps, dump, many, value) }
  match place {
    :in_bit(bit) => is_in_bit(dumps, dump, many, bit)
    :in_word(value) => is_in_word(dumps, dump, many, value)
    :outside_code => not is_in_a_bit and not is_in_a_word and dump.site is none
    :at_offset(offset) => not is_in_a_bit and not is_in_a_word and dump.site?.offset == offset
    :set_aside(_, _) => false
  }
}

pub spec fn is_the_place(
  place: Place,
  dumps: [Evidence],
  dump: Evidence,
  many: Int,
  given: [GivenBit],
) -> Bool {
  if not is_set_aside(dumps, dump, many, given) { return is_the_bug(place, dumps, dump, many) }
  place is :set_aside(machine, stuck) and machine == dump.machine and every bit: Bit {
    stuck.has(bit)
      == (is_found_stuck(dumps, many, machine, bit) or given.has(GivenBit { machine, bit }))
  }
}

// Whatever else is in the batch, and whichever bits are given, a crash is set aside only if it has
// no widespread value, and a healthy machine would have got past that instruction: as it was
// shipped, or with one of its pointer's repairs.
pub proof fn a_bug_is_never_set_aside(
  dump: Dump,
  image: Image,
  found: Evidence,
  dumps: [Evidence],
  many: fleet.Threshold,
  given: [GivenBit],
  place: Place,
) {
  require evidence.is_the_site(found.site, dump, image),
    is_the_place(place, dumps, found, many, given)

  claim if place is :set_aside(_, _) {
    not has_widespread_value(dumps, found, many)
      and found.site is some(site)
      and verdict_rules.has_flip_that_mattered(site, dump.crash, image)
  }

  verdict_rules.only_a_flip_that_mattered_is_probable_hardware(dump, image, found, dumps, many)
}

// Unless it's probable hardware, a crash is set aside only if undoing one of its machine's stuck
// bits, given or found, would have let the shipped instruction run.
pub proof fn a_stuck_bit_sets_aside_only_what_it_caused(
  dump: Dump,
  image: Image,
  found: Evidence,
  dumps: [Evidence],
  many: Int,
  given: [GivenBit],
  place: Place,
) {
  require evidence.is_the_site(found.site, dump, image)
  require is_the_place(place, dumps, found, many, given)
  require verdict_among(dumps, found, many) != :probable_hardware

  claim if place is :set_aside(_, stuck) {
    found.site is some(site) and any bit: Bit {
      stuck.has(bit) and runs_with_bit_undone(bit, site.offset, dump.crash, image)
    }
  }
}

spec fn runs_with_bit_undone(bit: Bit, offset: u32, crash: Crash, image: Image) -> Bool {
  page = image.pages.get(offset / 4096) else return false
  shipped = page.loaded_word(offset % 4096 / 4, crash.base)
  pointer = evidence.base_value(shipped, crash) ^ (u32(1) << bit)
  evidence.runs(shipped, pointer, image.expected_types.get(offset), crash, image)
}

// A bit that the batch rule blames on software isn't found stuck, on any machine.
pub proof fn a_bit_all_over_the_batch_is_never_found_stuck(
  dumps: [Evidence],
  many: Int,
  machine: MachineId,
  bit: Bit,
) {
  require fleet.is_shared(:batch_bit(bit), dumps, many)
  claim not is_found_stuck(dumps, many, machine, bit)
}

// Nor does giving such a bit, for any machine, set a crash aside.
pub proof fn a_bit_all_over_the_batch_is_never_blamed(
  dumps: [Evidence],
  dump: Evidence,
  many: Int,
  given: [GivenBit],
  extra: GivenBit,
) {
  require fleet.is_shared(:batch_bit(extra.bit), dumps, many)
  claim is_set_aside(dumps, dump, many, given + [extra]) == is_set_aside(dumps, dump, many, given)
}

// Whichever bits are given, a crash whose code was patched stays in its bug.
pub proof fn patched_code_is_never_set_aside(
  dumps: [Evidence],
  dump: Evidence,
  many: Int,
  given: [GivenBit],
  place: Place,
) {
  require is_the_place(place, dumps, dump, many, given), verdict.has_patched_code(dump)
  claim place is not :set_aside(_, _)
}

// Giving more bits never sends a crash back among the bugs, or from one bug to another. It changes
// nothing for a crash whose own machine has no new bit, so order and repeats don't matter either.
pub proof fn more_bits_only_set_their_own_crashes_aside(
  dumps: [Evidence],
  dump: Evidence,
  many: Int,
  fewer: [GivenBit],
  more: [GivenBit],
  was: Place,
  now: Place,
) {
  require every each in fewer { more.has(each) }
  require is_the_place(was, dumps, dump, many, fewer), is_the_place(now, dumps, dump, many, more)

  claim now == was or (now is :set_aside(machine, _) and machine == dump.machine)
  claim if more.all(each => each.machine != dump.machine or fewer.has(each)) { now == was }

  if was is :set_aside(_, before) and now is :set_aside(_, after) {
    if more.all(each => each.machine != dump.machine or fewer.has(each)) {
      bit_set.same_bits(before, after)
    }
  }
}

// A crash has the same verdict and the same place in any two batches that hold the same dumps,
// whatever their order, and however often each is repeated.
pub proof fn order_and_copies_change_nothing(
  a: [Evidence],
  b: [Evidence],
  dump: Evidence,
  many: Int,
  given: [GivenBit],
  in_a: Place,
  in_b: Place,
) {
  require every each in a { b.has(each) }, every each in b { a.has(each) }
  require is_the_place(in_a, a, dump, many, given), is_the_place(in_b, b, dump, many, given)

  claim verdict_among(a, dump, many) == verdict_among(b, dump, many)
  claim in_a == in_b

  fleet.only_the_set_matters(a, b, many)
  stuck_bits.only_the_set_matters(local_flips(a, many), local_flips(b, many))

  prove is_set_aside(a, dump, many, given) == is_set_aside(b, dump, many, given)

  // Nor does the choice of a bug differ, by the batch rule or by the word rule.
  prove every bit: Bit {
    is_in_bit(a, dump, many, bit) == is_in_bit(b, dump, many, bit)
  }

  prove every value: u32 {
    is_in_word(a, dump, many, value) == is_in_word(b, dump, many, value)
  }

  if in_a is :set_aside(_, stuck_a) and in_b is :set_aside(_, stuck_b) {
    bit_set.same_bits(stuck_a, stuck_b)
  }
}
