// Counts the machines on which each bad value appears. Memory chips fail independently, so when
// many machines go wrong in just the same way, the software that they share is the likely cause.
import ./different
import ./dump { MachineId }
import ./evidence { Evidence }
import ./machine_counts { MachineCounts }
import ./repair { Bit, all_bits }

// How many machines count as many.
pub type Threshold = Int where it >= 2

// The quarter rule, for one wrong bit in one instruction's pointer. At least one in this many of
// the flips there has to be of that bit.
const pointer_bit_share = 4

// It takes this many machines, at least, for a bit or a word to be widespread wherever it's found.
const min_batch_machines = 10

// The batch rule, for one wrong bit in pointers at any instruction. Real flips scatter over the
// bits, so a bug's bit has to stand out from the ninth commonest. That leaves room for eight such
// bugs.
const background_rank = 9
const background_factor = 3

// The word rule, for one bad word at any offset. At least one in this many of the machines with a
// flip in their code has to have that word.
const batch_word_share = 4

// Addresses differ from machine to machine, so one bug can leave a different value on each. The
// cases with a bit catch that.
pub type Symptom =
  | pointer(value: u32)
  | pointer_bit(offset: u32, bit: Bit)
  | batch_bit(bit: Bit)  // a pointer_bit, at any instruction
  | code_word(offset: u32, value: u32)
  | code_bit(offset: u32, bit: Bit)
  | batch_word(value: u32)  // a code_word with one wrong bit, at any offset
  | impossible_fault(offset: u32)

pub data Widespread { symptom: Symptom, machines: Int }

// What it means for a dump to have each symptom.
pub spec fn shows(dump: Evidence, symptom: Symptom) -> Bool {
  opaque

  match symptom {
    :pointer(value) => match dump.site {
      none => dump.pc == value
      some(site) => site.access?.pointer is some(pointer)
        and pointer.value == value
        and pointer.target is not :valid(_)
    }
    :pointer_bit(offset, bit) => dump.site?.offset == offset and has_wrong_bit(dump, bit)
    :batch_bit(bit) => has_wrong_bit(dump, bit)
    :code_word(offset, value) => any change in dump.changes {
      change.offset == offset and change.dumped == value
    }
    :code_bit(offset, bit) => any change in dump.changes {
      change.offset == offset and (change.dumped ^ change.expected) == (u32(1) << bit)
    }
    :batch_word(value) => has_flipped_word(dump, value)
    :impossible_fault(offset) => dump.site?.offset == offset and dump.site?.trigger == :impossible
  }
}

// Whether the dump's pointer looks flipped, and has a repair at this bit.
pub spec fn has_wrong_bit(dump: Evidence, bit: Bit) -> Bool {
  dump.site?.access?.pointer is some(pointer)
    and pointer.target is :wild | :near(_) | :inside(_)
    and any repair in pointer.repairs { repair.bit == bit }
}

spec fn has_flipped_pointer(dump: Evidence, offset: u32) -> Bool {
  opaque

  any bit: Bit { shows(dump, :pointer_bit(offset, bit)) }
}

// Whether a word of the dump's code holds this value, and has just one wrong bit.
pub spec fn has_flipped_word(dump: Evidence, value: u32) -> Bool {
  any change in dump.changes {
    change.dumped == value and (change.dumped ^ change.expected).count_ones() == 1
  }
}

spec fn has_flipped_code(dump: Evidence) -> Bool {
  opaque

  any change in dump.changes { (change.dumped ^ change.expected).count_ones() == 1 }
}

// These are sets, so a machine is in one once, however often it crashed and in whatever order.
pub spec fn machines_with(dumps: [Evidence], symptom: Symptom) -> SpecSet<MachineId> {
  claim every machine: MachineId {
    result.has(machine) == any dump in dumps { dump.machine == machine and shows(dump, symptom) }
  }

  SpecSet.of(dumps.filter(dump => shows(dump, symptom)).map(dump => dump.machine))
}

spec fn machines_flipped_at(dumps: [Evidence], offset: u32) -> SpecSet<MachineId> {
  claim every machine: MachineId {
    result.has(machine) == any dump in dumps {
      dump.machine == machine and has_flipped_pointer(dump, offset)
    }
  }

  SpecSet.of(dumps.filter(dump => has_flipped_pointer(dump, offset)).map(dump => dump.machine))
}

pub spec fn machines_with_flipped_code(dumps: [Evidence]) -> SpecSet<MachineId> {
  claim every machine: MachineId {
    result.has(machine) == any dump in dumps { dump.machine == machine and has_flipped_code(dump) }
  }

  SpecSet.of(dumps.filter(dump => has_flipped_code(dump)).map(dump => dump.machine))
}

spec fn count_with_bit(dumps: [Evidence], offset: u32, bit: Bit) -> Int {
  machines_with(dumps, :pointer_bit(offset, bit)).size()
}

pub spec fn count_in_batch(dumps: [Evidence], bit: Bit) -> Int {
  machines_with(dumps, :batch_bit(bit)).size()
}

// A count is at least three times the ninth largest just if it has no more than eight rivals.
pub spec fn rivals_of(machines: Int, dumps: [Evidence]) -> Int {
  all_bits.count(bit => 3 * count_in_batch(dumps, bit) > machines)
}

pub spec fn is_shared(symptom: Symptom, dumps: [Evidence], many: Int) -> Bool {
  machines = machines_with(dumps, symptom).size()
  machines >= many and match symptom {
    :pointer_bit(offset, _) => 4 * machines >= machines_flipped_at(dumps, offset).size()
      or 4 * machines >= all_bits.sum(bit => min(count_with_bit(dumps, offset, bit), machines))
    :batch_bit(_) => machines >= 10 and rivals_of(machines, dumps) <= 8
    :batch_word(_) => machines >= 10 and 4 * machines >= machines_with_flipped_code(dumps).size()
    else => true
  }
}

// The order of the dumps, and any repeats, make no difference to what's widespread.
pub proof fn only_the_set_matters(a: [Evidence], b: [Evidence], many: Int) {
  require every dump in a { b.has(dump) }, every dump in b { a.has(dump) }
  claim every symptom: Symptom { is_shared(symptom, a, many) == is_shared(symptom, b, many) }

  prove every symptom: Symptom {
    machines_with(a, symptom).size() == machines_with(b, symptom).size()
  } by {
    different.same_size(machines_with(a, symptom), machines_with(b, symptom))
  }

  prove every offset: u32 {
    machines_flipped_at(a, offset).size() == machines_flipped_at(b, offset).size()
  } by {
    different.same_size(machines_flipped_at(a, offset), machines_flipped_at(b, offset))
  }

  different.same_size(machines_with_flipped_code(a), machines_with_flipped_code(b))

  prove every symptom: Symptom { is_shared(symptom, a, many) == is_shared(symptom, b, many) } by {
    machines = machines_with(a, symptom).size()
    count_same(
      all_bits,
      bit => 3 * count_in_batch(a, bit) > machines,
      bit => 3 * count_in_batch(b, bit) > machines,
    )
    if symptom is :pointer_bit(offset, _) {
      sum_same(
        all_bits,
        bit => min(count_with_bit(a, offset, bit), machines),
        bit => min(count_with_bit(b, offset, bit), machines),
      )
    }
  }
}

// Real flips scatter over a pointer's bits. Where only a few bits are ever wrong, one that many
// machines share isn't put down to chance, however many machines have the others.
pub proof fn a_few_bugs_never_hide_each_other(
  dumps: [Evidence],
  offset: u32,
  bit: Bit,
  many: Threshold,
) {
  require count_with_bit(dumps, offset, bit) >= many
  require all_bits.count(each => count_with_bit(dumps, offset, each) > 0) <= 4

  claim is_shared(:pointer_bit(offset, bit), dumps, many)

  capped_sum(
    all_bits,
    each => count_with_bit(dumps, offset, each),
    count_with_bit(dumps, offset, bit),
  )
}

proof fn capped_sum(bits: [Bit], count: fn(Bit) -> Int, cap: Int) {
  claim bits.sum(bit => min(count(bit), cap)) <= cap * bits.count(bit => count(bit) > 0)
}

pub type Fleet {
  pub readonly many: Threshold,
  pub readonly dumps: ProofOnly<List<Evidence>>,
  symptoms: MachineCounts<Symptom>,
  flipped_pointers: MachineCounts<u32>,  // By the instruction's offset.
  flipped_code: Int,  // How many machines have a word of code with one wrong bit.
  background: Int,  // The ninth largest of the bits' counts over the batch.
}
  claim every machines: Int {
    (machines >= 3 * @background) == (rivals_of(machines, @dumps) <= 8)
  }
  claim every symptom: Symptom {
    @symptoms.count(symptom) == machines_with(@dumps, symptom).size()
  }
  claim every offset: u32 {
    @flipped_pointers.count(offset) == machines_flipped_at(@dumps, offset).size()
  }
  claim @flipped_code == machines_with_flipped_code(@dumps).size()

pub fn Fleet.of(dumps: [Evidence], many: Threshold) -> Fleet {
  claim result.many == many and identical(result.dumps, dumps)

  var symptoms = MachineCounts<Symptom>(), flipped_pointers = MachineCounts<u32>()
  order = List.filled_by(dumps.size, i => i).sorted_by(i => u64(dumps[i].machine))
  for done, index in order {
    invariant every symptom: Symptom {
      every machine: MachineId {
        symptoms.machines(symptom).has(machine) == any at in 0..done {
          dumps[order[at]].machine == machine and shows(dumps[order[at]], symptom)
        }
      }
    }

    invariant every offset: u32 {
      every machine: MachineId {
        flipped_pointers.machines(offset).has(machine) == any at in 0..done {
          dumps[order[at]].machine == machine and has_flipped_pointer(dumps[order[at]], offset)
        }
      }
    }

    dump = dumps[index]
    symptoms.add_all(symptoms_of(dump), dump.machine)
    proof flipped_pointer_is_found(dump)
    if dump.flipped_pointer() is some(flipped) {
      flipped_pointers.add(flipped.offset, dump.machine)
    }
  }

  // The order left no dump out, so the machines that were counted are all of them.
  prove every index in 0..dumps.size { order.has(index) }
  prove every symptom: Symptom {
    symptoms.count(symptom) == machines_with(dumps, symptom).size()
  } by {
    different.same_size(symptoms.machines(symptom), machines_with(dumps, symptom))
  }

  prove every offset: u32 {
    flipped_pointers.count(offset) == machines_flipped_at(dumps, offset).size()
  } by {
    different.same_size(flipped_pointers.machines(offset), machines_flipped_at(dumps, offset))
  }

  background = background_of(symptoms)
  prove every machines: Int {
    (machines >= 3 * background) == (rivals_of(machines, dumps) <= 8)
  } by {
    count_same(
      all_bits,
      bit => 3 * symptoms.count(:batch_bit(bit)) > machines,
      bit => 3 * count_in_batch(dumps, bit) > machines,
    )
  }

  flipped_code = count_flipped_code(dumps)
  Fleet { many, dumps: proof_only(dumps), symptoms, flipped_pointers, flipped_code, background }
}

proof fn flipped_pointer_is_found(dump: Evidence) {
  claim every offset: u32 {
    (dump.flipped_pointer()?.offset == offset) == has_flipped_pointer(dump, offset)
  }
}

fn count_flipped_code(dumps: [Evidence]) -> Int {
  claim result == machines_with_flipped_code(dumps).size()

  machines = dumps.filter_map(dump => if dump.changes.any(change => change.is_flip()) {
    dump.machine
  } else {
    none
  })

  proof different.same_size(SpecSet.of(machines), machines_with_flipped_code(dumps))
  different.count(machines)
}

fn background_of(symptoms: MachineCounts<Symptom>) -> Int {
  claim every machines: Int {
    (machines >= 3 * result)
      == (all_bits.count(bit => 3 * symptoms.count(:batch_bit(bit)) > machines) <= 8)
  }

  counts = all_bits.map(bit => symptoms.count(:batch_bit(bit)))
  spec unsorted = counts
  rising = counts.sorted()
  at = rising.size - background_rank
  prove every machines: Int {
    (machines >= 3 * rising[at])
      == (all_bits.count(bit => 3 * symptoms.count(:batch_bit(bit)) > machines) <= 8)
  } by {
    count_above(rising, at, machines)
    prove unsorted.count(count => 3 * count > machines)
      == all_bits.count(bit => 3 * symptoms.count(:batch_bit(bit)) > machines)
  }

  rising[at]
}

// In a sorted list, the counts that are over a third of some number are all at the end.
proof fn count_above(rising: [Int], at: Int, machines: Int) {
  require 0 <= at < rising.size
  require every j in 0..rising.size {
    every i in 0..j { rising[i] <= rising[j] }
  }

  claim (machines >= 3 * rising[at])
    == (rising.count(count => 3 * count > machines) < rising.size - at)
}

// Returns those of a dump's symptoms that many machines have.
pub fn Fleet.widespread_in(self, dump: Evidence) -> List<Widespread> {
  claim every each in result {
    shows(dump, each.symptom)
      and is_shared(each.symptom, @dumps, @many)
      and each.machines == machines_with(@dumps, each.symptom).size()
  }

  claim every symptom: Symptom {
    if shows(dump, symptom) and is_shared(symptom, @dumps, @many) {
      any each in result { each.symptom == symptom }
    }
  }

  symptoms_of(dump)
    .filter(symptom => @is_widespread(symptom))
    .map(symptom => Widespread { symptom, machines: @symptoms.count(symptom) })
}

pub fn Fleet.is_widespread(self, symptom: Symptom) -> Bool {
  claim result == is_shared(symptom, @dumps, @many)

  machines = @symptoms.count(symptom)
  if machines < @many { return false }
  match symptom {
    :pointer_bit(offset, _) => @meets_quarter_rule(offset, machines)
    :batch_bit(_) => @meets_batch_rule(machines)
    :batch_word(_) => @meets_word_rule(machines)
    :pointer(_) | :code_word(_, _) | :code_bit(_, _) | :impossible_fault(_) => true
  }
}

fn Fleet.meets_quarter_rule(self, offset: u32, machines: Int) -> Bool {
  // A pointer has only 32 bits, so at a busy instruction real flips will repeat a bit by chance.
  // The bit has to account for a quarter of the flips there. A commoner bit may be another bug,
  // which says nothing about chance, so it's enough if it does once those are cut down to its size.
  machines * pointer_bit_share >= @flipped_pointers.count(offset)
    or machines * pointer_bit_share
      >= all_bits.sum(bit => min(@symptoms.count(:pointer_bit(offset, bit)), machines))
}

fn Fleet.meets_batch_rule(self, machines: Int) -> Bool {
  machines >= min_batch_machines and machines >= background_factor * @background
}

fn Fleet.meets_word_rule(self, machines: Int) -> Bool {
  machines >= min_batch_machines and machines * batch_word_share >= @flipped_code
}

fn symptoms_of(dump: Evidence) -> List<Symptom> {
  claim every symptom: Symptom { result.has(symptom) == shows(dump, symptom) }

  var symptoms = symptoms_of_fault(dump)
  for change in dump.changes {
    invariant every symptom in symptoms { shows(dump, symptom) }

    symptoms.push(:code_word(change.offset, change.dumped))
    if change.repair() is some(repair) { symptoms.push(:code_bit(change.offset, repair.bit)) }
  }

  prove every symptom: Symptom {
    if shows(dump, symptom) and symptom is not :batch_bit(_) | :batch_word(_) {
      symptoms.has(symptom)
    }
  }

  symptoms.append(batch_bits_of(dump))
  symptoms.append(batch_words_of(dump))
  symptoms
}

fn batch_bits_of(dump: Evidence) -> List<Symptom> {
  claim every symptom: Symptom {
    result.has(symptom) == (shows(dump, symptom) and symptom is :batch_bit(_))
  }

  flipped = dump.flipped_pointer() else return []
  flipped.repairs.map(repair => :batch_bit(repair.bit))
}

// Returns each value once, lowest first.
fn batch_words_of(dump: Evidence) -> List<Symptom> {
  claim every symptom: Symptom {
    result.has(symptom) == (shows(dump, symptom) and symptom is :batch_word(_))
  }

  var values = dump.changes.filter_map(change => change.repair()?.dumped)
  prove every value: u32 { values.has(value) == has_flipped_word(dump, value) }
  values.sort()
  values.dedup()
  prove every value: u32 { values.has(value) == has_flipped_word(dump, value) }
  values.map(value => :batch_word(value))
}

fn symptoms_of_fault(dump: Evidence) -> List<Symptom> {
  claim every symptom: Symptom {
    result.has(symptom)
      == (shows(dump, symptom)
        and symptom is :pointer(_) | :pointer_bit(_, _) | :impossible_fault(_))
  }

  site = dump.site else return [:pointer(dump.pc)]
  var symptoms = List<Symptom>()
  if site.access?.pointer is some(pointer) and pointer.target is not :valid(_) {
    symptoms.push(:pointer(pointer.value))
  }

  if dump.flipped_pointer() is some(flipped) {
    for repair in flipped.repairs { symptoms.push(:pointer_bit(flipped.offset, repair.bit)) }
  }

  if site.trigger == :impossible { symptoms.push(:impossible_fault(site.offset)) }
  symptoms
}
