// Decides where each crash of a batch is counted: in a bug, or set aside under its machine.
import ./dump { MachineId }
import ./evidence { Evidence }
import ./fleet { Fleet, Threshold, Widespread }
import ./repair { Bit }
import ./stuck_bits
import ./verdict { Cause, Judgment, Verdict }

pub type Place =
  | at_offset(offset: u32)
  | in_bit(bit: Bit)
  | outside_code
  | set_aside(machine: MachineId, stuck_bit: Bit?)

// `cause` is what would explain the crash if it were a bug.
pub data Placed { name: Text, machine: MachineId, verdict: Verdict, cause: Cause, place: Place }

pub fn place_all(names: [Text], dumps: [Evidence], many: Threshold) -> List<Placed> {
  require names.size == dumps.size

  machines = Fleet.of(dumps, many)
  findings = dumps.map(dump => Finding.of(dump, machines))
  local = List.filled_by(dumps.size, at => at).filter(at => findings[at].is_local)
  stuck = stuck_bits.find(local.flat_map(at => stuck_bits.flips_in(dumps[at])))
  List.filled_by(dumps.size, at => Placed {
    name: names[at],
    machine: dumps[at].machine,
    verdict: findings[at].verdict,
    cause: findings[at].cause,
    place: place_of(dumps[at], findings[at], stuck.get(dumps[at].machine)),
  })
}

// What a scan would say of a dump. It's local unless it has a widespread value or patched code.
data Finding { verdict: Verdict, cause: Cause, is_local: Bool, batch_bit: Bit? }

fn Finding.of(dump: Evidence, machines: Fleet) -> Finding {
  widespread = machines.widespread_in(dump)
  judgment = verdict.judge(dump, not widespread.is_empty())
  Finding {
    verdict: judgment.verdict(),
    cause: software_cause(judgment),
    is_local: widespread.is_empty() and judgment.likeliest != :patched_code,
    batch_bit: lowest_batch_bit(widespread),
  }
}

// A widespread value says that there's a bug, but not which, so it's skipped.
fn software_cause(judgment: Judgment) -> Cause {
  causes = [judgment.likeliest] + judgment.competing
  causes.first_where(cause => cause.culprit == :software and cause != :widespread_value)
    else panic("every fault has a software explanation of its own")
}

// Returns none unless there are widespread values, and they all come from the batch rule.
fn lowest_batch_bit(widespread: [Widespread]) -> Bit? {
  var lowest: Bit? = none
  for each in widespread {
    :batch_bit(bit) = each.symptom else return none
    lowest = min(bit, lowest else bit)
  }

  lowest
}

fn place_of(dump: Evidence, finding: Finding, stuck_bit: Bit?) -> Place {
  is_mended =
    stuck_bit is some(bit) and dump.site?.access is some(access) and access.mending_bits.has(bit)
  if finding.verdict == :probable_hardware or (finding.is_local and is_mended) {
    return :set_aside(dump.machine, stuck_bit)
  }

  if finding.batch_bit is some(bit) { return :in_bit(bit) }
  site = dump.site else return :outside_code
  :at_offset(site.offset)
}
