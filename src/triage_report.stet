// Puts the ranked bugs and machines into words.
import ./machine { hex }
import ./ranking { Entry }
import ./repair { Bit }
import ./report
import ./triage { Placed }
import ./verdict { Verdict }

pub type Limit = Int where it >= 1

// Lists the `top` bugs and the `top` machines, and names the first `names` crashes of each.
pub fn text(entries: [Entry], top: Limit, names: Limit, copies: Int, refused: Size) -> Text {
  bugs = entries.filter(entry => entry.is_bug())
  machines = entries.filter(entry => not entry.is_bug())
  list(bugs, "bug", top, names)
    + list(machines, "machine", top, names)
    + summary(bugs, machines, copies, refused)
}

fn list(entries: [Entry], noun: Str, top: Limit, names: Limit) -> Text {
  var lines = ""
  for at, entry in entries {
    if at == top {
      return "{lines}and {(entries.size - top).with_noun("more {noun}")}\n"
    }

    lines.add(describe(entry, names))
  }

  lines
}

fn describe(entry: Entry, names: Limit) -> Text {
  var lines = "{heading(entry)}\n" + report.row("verdicts", verdicts(entry.crashes))
  if entry.is_bug() {
    lines.add(report.row("cause", commonest_cause(entry.crashes)))
  }

  for at, crash in entry.crashes.sorted_by(crash => crash.name[..]) {
    if at < names { lines.add(report.row("dump", crash.name)) }
  }

  lines
}

fn heading(entry: Entry) -> Text {
  crashes = count_crashes(entry.crashes.size)
  counts = "{entry.machines.with_noun("machine")}, {crashes}"
  match entry.place {
    :at_offset(offset) => "bug at offset {hex(offset)}: {counts}"
    :in_bit(bit) => "bug in bit {bit} of pointers: {counts}"
    :in_word(value) => "bug in code that holds {hex(value)}: {counts}"
    :outside_code => "bug outside the code: {counts}"
    :set_aside(id, stuck) => "machine {u64(id).hex(16)}: {crashes}{stuck_ending(stuck.rising())}"
  }
}

fn stuck_ending(bits: [Bit]) -> Text {
  match bits {
    [] => ""
    [bit] => ", bit {bit} stuck"
    else => ", bits {bits.map(bit => "{bit}").join(", ")} stuck"
  }
}

fn verdicts(crashes: [Placed]) -> Text {
  Verdict.all
    .filter_map(kind => {
      count = crashes.count(crash => crash.verdict == kind)
      if count == 0 { none } else { "{count.with_commas()} {kind.label}" }
    })
    .join(", ")
}

fn commonest_cause(crashes: [Placed]) -> Text {
  counts = verdict.Cause.all.map(
    cause => (report.explain(cause), crashes.count(crash => crash.cause == cause))
  )
  commonest = counts.min_by(each => (-each.1, each.0)) else panic("there are causes")
  "{commonest.0} ({commonest.1.with_commas()} of {crashes.size.with_commas()})"
}

fn summary(bugs: [Entry], machines: [Entry], copies: Int, refused: Size) -> Text {
  in_bugs = bugs.sum(entry => entry.crashes.size)
  set_aside = machines.sum(entry => entry.crashes.size)
  var line = "{count_crashes(in_bugs + set_aside)}: "
  line.add("{in_bugs.with_commas()} in {bugs.size.with_noun("bug")}, ")
  line.add("{set_aside.with_commas()} set aside on {machines.size.with_noun("machine")}")
  if copies > 0 { line.add("; {copies.with_noun("copy", "copies")}") }
  if refused > 0 { line.add("; {refused.with_commas()} more refused") }
  line
}

fn count_crashes(count: Int) -> Text { count.with_noun("crash", "crashes") }
