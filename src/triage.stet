// Decides where each crash of a batch is counted: in a bug, or set aside under its machine.
import ./bit_set { BitSet }
import ./dump { MachineId }
import ./evidence { Evidence }
import ./fleet { Fleet, Symptom, Threshold, Widespread }
import ./given_bits { GivenBit }
import ./repair { Bit }
import ./stuck_bits { Flip, StuckBits }
import ./triage_rules
import ./verdict { Cause, Judgment, Verdict }
import ./verdict_rules { verdict_among }

pub type Place =
  | at_offset(offset: u32)
  | in_bit(bit: Bit)
  | in_word(value: u32)
  | outside_code
  | set_aside(machine: MachineId, stuck: BitSet)

// `cause` is what would explain the crash if it were a bug.
pub data Placed { name: Text, machine: MachineId, verdict: Verdict, cause: Cause, place: Place }

pub fn place_all(
  names: [Text],
  dumps: [Evidence],
  many: Threshold,
  given: [GivenBit],
) -> List<Placed> {
  require names.size == dumps.size

  // Each dump is placed once, by the rules, and keeps the verdict that a scan would give it.
  claim result.size == dumps.size
  claim every at, placed in result {
    placed.name == names[at]
      and placed.machine == dumps[at].machine
      and placed.verdict == verdict_among(dumps, dumps[at], many)
  }

  claim every at, placed in result {
    triage_rules.is_the_place(placed.place, dumps, dumps[at], many, given)
  }

  fleet = Fleet.of(dumps, many)
  findings = dumps.map(dump => Finding.of(dump, fleet))
  flips = local_flips(dumps, findings)
  stuck = stuck_bits.by_machine(flips, given, fleet)

  prove every machine: MachineId {
    every bit: Bit {
      stuck_bits.is_found_stuck(flips, machine, bit)
        == triage_rules.is_found_stuck(dumps, many, machine, bit)
    }
  } by {
    stuck_bits.only_the_set_matters(flips, triage_rules.local_flips(dumps, many))
  }

  prove every machine: MachineId {
    are_the_stuck_bits(stuck.get(machine) else StuckBits {}, machine, dumps, many, given)
  }

  List.filled_by(dumps.size, at => {
    dump = dumps[at]
    finding = findings[at]
    own = stuck.get(dump.machine) else StuckBits {}
    proof place_follows_the_rules(dump, finding, own, dumps, many, given)
    Placed {
      name: names[at],
      machine: dump.machine,
      verdict: finding.verdict,
      cause: finding.cause,
      place: place_of(dump, finding, own),
    }
  })
}

// What a scan would say of a dump, and the bug that it's in unless it's set aside. It's local
// unless it has a widespread value or patched code.
data Finding { verdict: Verdict, cause: Cause, is_local: Bool, bug: Place }

fn Finding.of(dump: Evidence, fleet: Fleet) -> Finding {
  claim is_the_finding(result, fleet.dumps, dump, fleet.many)

  widespread = fleet.widespread_in(dump)
  judgment = verdict.judge(dump, not widespread.is_empty())
  prove every bit: Bit {
    (lowest_if_all(widespread, batch_bit) == bit)
      == triage_rules.is_in_bit(fleet.dumps, dump, fleet.many, bit)
  }

  prove every value: u32 {
    (lowest_if_all(widespread, batch_word) == value)
      == triage_rules.is_in_word(fleet.dumps, dump, fleet.many, value)
  }

  Finding {
    verdict: judgment.verdict(),
    cause: software_cause(judgment, dump),
    is_local: widespread.is_empty() and judgment.likeliest != :patched_code,
    bug: bug_of(dump, widespread),
  }
}

spec fn is_the_finding(finding: Finding, dumps: [Evidence], dump: Evidence, many: Int) -> Bool {
  finding.verdict == verdict_among(dumps, dump, many)
    and finding.is_local == triage_rules.is_local(dumps, dump, many)
    and triage_rules.is_the_bug(finding.bug, dumps, dump, many)
}

fn software_cause(judgment: Judgment, dump: Evidence) -> Cause {
  proved require judgment.likeliest.names_the_bug(dump)
    or any cause in judgment.competing { cause.names_the_bug(dump) }

  causes = [judgment.likeliest] + judgment.competing
  causes.first_where(cause => cause.names_the_bug(dump))
    else panic("every fault has a software explanation of its own")
}

fn bug_of(dump: Evidence, widespread: [Widespread]) -> Place {
  if lowest_if_all(widespread, batch_bit) is some(bit) { return :in_bit(bit) }
  if lowest_if_all(widespread, batch_word) is some(value) { return :in_word(value) }
  site = dump.site else return :outside_code
  :at_offset(site.offset)
}

fn batch_bit(symptom: Symptom) -> Bit? {
  if symptom is :batch_bit(bit) { bit } else { none }
}

fn batch_word(symptom: Symptom) -> u32? {
  if symptom is :batch_word(word) { word } else { none }
}

// Returns none unless there are widespread values, and `value_of` has an answer for them all.
fn lowest_if_all<T: Ordered + Equal + Plain>(
  widespread: [Widespread],
  value_of: fn(Symptom) -> T?,
) -> T? {
  claim every value: T {
    (result == value)
      == (widespread.any(each => value_of(each.symptom) == value)
        and every each in widespread { value_of(each.symptom) is some(other) and other >= value })
  }

  if widespread.any(each => value_of(each.symptom) is none) { return none }
  widespread.filter_map(each => value_of(each.symptom)).min()
}

fn local_flips(dumps: [Evidence], findings: [Finding]) -> List<Flip> {
  require findings.size == dumps.size
  claim every flip: Flip {
    result.has(flip) == any at in 0..dumps.size {
      findings[at].is_local and stuck_bits.has_flip(dumps[at], flip)
    }
  }

  var flips = List<Flip>()
  for at, dump in dumps {
    if findings[at].is_local { flips.append(stuck_bits.flips_in(dump)) }
  }

  flips
}

// `stuck` has the bits of the dump's own machine.
fn place_of(dump: Evidence, finding: Finding, stuck: StuckBits) -> Place {
  is_explained = dump.site?.access is some(access) and access.mending_bits.overlaps(stuck.to_blame)
  if finding.verdict == :probable_hardware or (finding.is_local and is_explained) {
    :set_aside(dump.machine, stuck.all)
  } else {
    finding.bug
  }
}

spec fn are_the_stuck_bits(
  stuck: StuckBits,
  machine: MachineId,
  dumps: [Evidence],
  many: Int,
  given: [GivenBit],
) -> Bool {
  every bit: Bit {
    stuck.all.has(bit)
        == (triage_rules.is_found_stuck(dumps, many, machine, bit)
          or given.has(GivenBit { machine, bit }))
      and stuck.to_blame.has(bit) == triage_rules.is_to_blame(dumps, many, given, machine, bit)
  }
}

proof fn place_follows_the_rules(
  dump: Evidence,
  finding: Finding,
  stuck: StuckBits,
  dumps: [Evidence],
  many: Int,
  given: [GivenBit],
) {
  require is_the_finding(finding, dumps, dump, many)
  require are_the_stuck_bits(stuck, dump.machine, dumps, many, given)
  claim triage_rules.is_the_place(place_of(dump, finding, stuck), dumps, dump, many, given)
}
