// Counts the machines on which each bad value appears. Memory chips fail independently, so when
// many machines go wrong in just the same way, the software that they share is the likely cause.
import ./dump { MachineId }
import ./evidence { Evidence }
import ./repair { Bit }

// How many machines count as many.
pub type Threshold = Int where it >= 2

// Addresses differ from machine to machine, so one bug can leave a different value on each. The
// cases with a bit catch that.
pub type Symptom =
  | pointer(value: u32)
  | pointer_bit(offset: u32, bit: Bit)
  | code_word(offset: u32, value: u32)
  | code_bit(offset: u32, bit: Bit)
  | impossible_fault(offset: u32)

pub data Widespread { symptom: Symptom, machines: Int }

pub type Fleet {
  many: Threshold,
  symptoms: MachineCounts<Symptom> = MachineCounts {},
  flipped_pointers: MachineCounts<u32> = MachineCounts {},  // By the instruction's offset.
}

pub fn Fleet.of(dumps: [Evidence], many: Threshold) -> Fleet {
  var fleet = Fleet { many }
  for index in List.filled_by(dumps.size, i => i).sorted_by(i => u64(dumps[i].machine)) {
    dump = dumps[index]
    for symptom in symptoms_of(dump) {
      fleet.symptoms.add(symptom, dump.machine)
      if symptom is :pointer_bit(offset, _) { fleet.flipped_pointers.add(offset, dump.machine) }
    }
  }

  fleet
}

// Returns those of a dump's symptoms that many machines have.
pub fn Fleet.widespread_in(self, dump: Evidence) -> List<Widespread> {
  symptoms_of(dump)
    .filter(symptom => @is_widespread(symptom))
    .map(symptom => Widespread { symptom, machines: @symptoms.count(symptom) })
}

fn Fleet.is_widespread(self, symptom: Symptom) -> Bool {
  machines = @symptoms.count(symptom)

  // A pointer has only 32 bits, so at a busy instruction real flips will repeat a bit by chance.
  // The bit has to account for a quarter of the machines that have a flip there.
  if symptom is :pointer_bit(offset, _) and machines * 4 < @flipped_pointers.count(offset) {
    return false
  }

  machines >= @many
}

fn symptoms_of(dump: Evidence) -> List<Symptom> {
  var symptoms = symptoms_of_fault(dump)
  for change in dump.changes {
    symptoms.push(:code_word(change.offset, change.dumped))
    if change.repair() is some(repair) { symptoms.push(:code_bit(change.offset, repair.bit)) }
  }

  symptoms
}

fn symptoms_of_fault(dump: Evidence) -> List<Symptom> {
  site = dump.site else return [:pointer(dump.pc)]
  match site.trigger {
    :access(_, pointer) => {
      if pointer.target is :valid(_) { return [] }
      var symptoms: List<Symptom> = [:pointer(pointer.value)]
      if pointer.looks_flipped() {
        for repair in pointer.repairs { symptoms.push(:pointer_bit(site.offset, repair.bit)) }
      }

      symptoms
    }
    :impossible => [:impossible_fault(site.offset)]
    :changed(_) | :trap | :shipped_illegal => []
  }
}

// Counts distinct machines without keeping a set for each key. That relies on everything from one
// machine being added together.
type MachineCounts<K: Key + Copy> { tallies: Map<K, Tally> = Map() }
type Tally { machines: Int, latest: MachineId }

fn MachineCounts.add(edit self, take key: K, machine: MachineId) {
  edit tally = @tallies.get_or_insert(key, Tally { machines: 1, latest: machine })
  if tally.latest != machine {
    tally = Tally { machines: tally.machines + 1, latest: machine }
  }
}

fn MachineCounts.count(self, key: K) -> Int { @tallies.get(key)?.machines else 0 }
