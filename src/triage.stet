// Decides where each crash of a batch is counted: in a bug, or set aside under its machine.
import ./bit_set { BitSet }
import ./dump { MachineId }
import ./evidence { Access, Evidence }
import ./fleet { Fleet, Symptom, Threshold, Widespread }
import ./given_bits { GivenBit }
import ./repair { Bit, all_bits }
import ./stuck_bits { Flip }
import ./triage_rules
import ./verdict { Cause, Judgment, Verdict }
import ./verdict_rules { verdict_among }

pub type Place =
  | at_offset(offset: u32)
  | in_bit(bit: Bit)
  | in_word(value: u32)
  | outside_code
  | set_aside(machine: MachineId, stuck: BitSet)

// `cause` is what would explain the crash if it were a bug.
pub data Placed { name: Text, machine: MachineId, verdict: Verdict, cause: Cause, place: Place }

pub fn place_all(
  names: [Text],
  dumps: [Evidence],
  many: Threshold,
  given: [GivenBit],
) -> List<Placed> {
  require names.size == dumps.size

  // Each dump is placed once, by NOTES.md's rules, and keeps the verdict that a scan would give it.
  claim result.size == dumps.size
  claim every at, placed in result {
    placed.name == names[at]
      and placed.machine == dumps[at].machine
      and placed.verdict == verdict_among(dumps, dumps[at], many)
  }

  claim every at, placed in result {
    triage_rules.is_the_place(placed.place, dumps, dumps[at], many, given)
  }

  fleet = Fleet.of(dumps, many)
  findings = dumps.map(dump => Finding.of(dump, fleet))
  flips = local_flips(dumps, findings)
  found = stuck_bits.find(flips)
  given_on = given_bits.by_machine(given)

  prove every machine: MachineId {
    every bit: Bit {
      stuck_bits.is_stuck(flips, machine, bit) == triage_rules.is_stuck(dumps, many, machine, bit)
    }
  } by {
    stuck_bits.only_the_set_matters(flips, triage_rules.local_flips(dumps, many))
  }

  all_given: ProofOnly<List<GivenBit>> = proof_only(given)
  List.filled_by(dumps.size, at => Placed {
    name: names[at],
    machine: dumps[at].machine,
    verdict: findings[at].verdict,
    cause: findings[at].cause,
    place: place_of(
      dumps[at],
      findings[at],
      found.get(dumps[at].machine),
      given_on.get(dumps[at].machine) else BitSet(),
      fleet,
      all_given,
    ),
  })
}

// What a scan would say of a dump, and the bug that it's in unless it's set aside. It's local
// unless it has a widespread value or patched code.
data Finding { verdict: Verdict, cause: Cause, is_local: Bool, bug: Place }

fn Finding.of(dump: Evidence, fleet: Fleet) -> Finding {
  claim is_the_finding(result, fleet.dumps, dump, fleet.many)

  widespread = fleet.widespread_in(dump)
  judgment = verdict.judge(dump, not widespread.is_empty())
  Finding {
    verdict: judgment.verdict(),
    cause: software_cause(judgment, dump),
    is_local: widespread.is_empty() and judgment.likeliest != :patched_code,
    bug: bug_of(dump, widespread),
  }
}

spec fn is_the_finding(finding: Finding, dumps: [Evidence], dump: Evidence, many: Int) -> Bool {
  finding.verdict == verdict_among(dumps, dump, many)
    and finding.is_local == triage_rules.is_local(dumps, dump, many)
    and triage_rules.is_the_bug(finding.bug, dumps, dump, many)
}

fn software_cause(judgment: Judgment, dump: Evidence) -> Cause {
  proved require judgment.likeliest.names_the_bug(dump)
    or any cause in judgment.competing { cause.names_the_bug(dump) }

  causes = [judgment.likeliest] + judgment.competing
  causes.first_where(cause => cause.names_the_bug(dump))
    else panic("every fault has a software explanation of its own")
}

fn bug_of(dump: Evidence, widespread: [Widespread]) -> Place {
  if lowest_if_all(widespread, batch_bit) is some(bit) { return :in_bit(bit) }
  if lowest_if_all(widespread, batch_word) is some(value) { return :in_word(value) }
  site = dump.site else return :outside_code
  :at_offset(site.offset)
}

fn batch_bit(symptom: Symptom) -> Bit? {
  if symptom is :batch_bit(bit) { bit } else { none }
}

fn batch_word(symptom: Symptom) -> u32? {
  if symptom is :batch_word(word) { word } else { none }
}

// Returns none unless there are widespread values, and `value_of` has an answer for them all.
fn lowest_if_all<T: Ordered + Equal + Plain>(
  widespread: [Widespread],
  value_of: fn(Symptom) -> T?,
) -> T? {
  claim every value: T {
    (result == value)
      == (widespread.any(each => value_of(each.symptom) == value)
        and every each in widespread { value_of(each.symptom) is some(other) and other >= value })
  }

  if widespread.any(each => value_of(each.symptom) is none) { return none }
  widespread.filter_map(each => value_of(each.symptom)).min()
}

fn local_flips(dumps: [Evidence], findings: [Finding]) -> List<Flip> {
  require findings.size == dumps.size
  claim every flip: Flip {
    result.has(flip) == any at in 0..dumps.size {
      findings[at].is_local and stuck_bits.has_flip(dumps[at], flip)
    }
  }

  var flips = List<Flip>()
  for at, dump in dumps {
    if findings[at].is_local { flips.append(stuck_bits.flips_in(dump)) }
  }

  flips
}

// `found` and `given` are the stuck bits of the dump's own machine.
fn place_of(
  dump: Evidence,
  finding: Finding,
  found: Bit?,
  given: BitSet,
  fleet: Fleet,
  all_given: ProofOnly<List<GivenBit>>,
) -> Place {
  proved require is_the_finding(finding, fleet.dumps, dump, fleet.many)
  proved require every bit: Bit {
    (found == bit) == triage_rules.is_stuck(fleet.dumps, fleet.many, dump.machine, bit)
      and given.has(bit) == all_given.has(GivenBit { machine: dump.machine, bit })
  }

  claim triage_rules.is_the_place(result, fleet.dumps, dump, fleet.many, all_given)

  is_explained = dump.site?.access is some(access)
    and ((found is some(bit) and access.mending_bits.has(bit))
      or fits_given_bit(access, given, fleet))
  if finding.verdict == :probable_hardware or (finding.is_local and is_explained) {
    var stuck = given
    if found is some(bit) { stuck.add(bit) }
    return :set_aside(dump.machine, stuck)
  }

  finding.bug
}

// Even a given bit can't hide a crash that would have happened anyway, or be blamed when it's wrong
// all over the batch. A pointer that doesn't look flipped can have such a bit and still be local.
fn fits_given_bit(access: Access, given: BitSet, fleet: Fleet) -> Bool {
  all_bits.any(
    bit => given.has(bit)
      and access.mending_bits.has(bit)
      and not fleet.is_widespread(:batch_bit(bit))
  )
}
