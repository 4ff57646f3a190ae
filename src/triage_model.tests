// A slow, plain triage, written from README.md and NOTES.md on top of the plain scan. Like that, it
// calls none of the program's functions.
import ./model { Census, Outcome, Reading }

// `explanation` is the first software one in the dump's report, skipping a widespread value's.
pub data Upload { name: Text, file: List<u8>, reading: Reading, explanation: Text }

pub data Answer { lines: List<Text>, turns: List<Turn> }

data Crash { upload: Upload, outcome: Outcome }

fn Crash.machine(self) -> u64 { @upload.reading.machine }
fn Crash.is_local(self) -> Bool { @outcome.row is not :shared_value | :patched_code }

fn Crash.cause(self) -> Text {
  @upload.reading.own_bug(@outcome.row) else @upload.explanation
}

// A batch without its copies. Each of `given` is a machine and its stuck bit.
data Night { crashes: List<Crash>, census: Census, given: List<(u64, Int)> }

// Returns all the bits that tie to be found stuck on the machine, lowest first.
fn Night.tied_bits(self, machine: u64) -> List<Int> {
  var offsets = List.filled(32, List<Int>())
  for crash in @crashes {
    if crash.machine() != machine or not crash.is_local() { continue }
    reading = crash.upload.reading
    for bit in reading.flipped_bits() { offsets[bit].push_unique(reading.offset) }
  }

  every_bit()
    .filter(bit => offsets[bit].size >= 3 and offsets.all(other => other.size <= offsets[bit].size))
}

fn every_bit() -> List<Int> { List.filled_by(32, bit => bit) }
fn Night.found_bit(self, machine: u64) -> Int? { @tied_bits(machine).first() }
fn Night.is_all_over(self, bit: Int) -> Bool { @census.is_widespread(:bit_anywhere(bit)) }

fn Night.is_set_aside(self, crash: Crash) -> Bool {
  machine = crash.machine()
  if crash.outcome.row.verdict == "probable hardware" { return true }
  crash.is_local()
    and crash.upload.reading.bits_that_run.any(
      bit => @found_bit(machine) == bit or (@given.has((machine, bit)) and not @is_all_over(bit))
    )
}

// A heading without its counts. Within bugs, and within machines, ties go by `tie`.
data Title { is_bug: Bool = true, text: Text, tie: Text, ending: Text = "" }

fn Night.title_of(self, crash: Crash) -> Title {
  if @is_set_aside(crash) { @machine_title(crash.machine()) } else { crash.bug_title() }
}

fn Night.machine_title(self, machine: u64) -> Title {
  found = @found_bit(machine)
  bits = every_bit().filter(bit => found == bit or @given.has((machine, bit))).map(bit => "{bit}")
  noun = if bits.size == 1 { "bit" } else { "bits" }
  ending = if bits.is_empty() { "" } else { ", {noun} {bits.join(", ")} stuck" }
  Title { is_bug: false, text: "machine {machine.hex(16)}", tie: machine.hex(16), ending }
}

fn Crash.bug_title(self) -> Title {
  widespread = @outcome.widespread
  bits = widespread.filter_map(each => if each is :bit_anywhere(bit) { bit } else { none })
  if bits.size == widespread.size and bits.min() is some(bit) {
    return Title { text: "bug in bit {bit} of pointers", tie: "b{bit.zero_pad(2)}" }
  }

  words = widespread.filter_map(each => if each is :word_anywhere(word) { word } else { none })
  if words.size == widespread.size and words.min() is some(word) {
    return Title { text: "bug in code that holds 0x{word.hex(8)}", tie: "c{word.hex(8)}" }
  }

  reading = @upload.reading
  if reading.has_strayed() { return Title { text: "bug outside the code", tie: "d" } }
  Title { text: "bug at offset 0x{reading.offset.hex(8)}", tie: "a{reading.offset.hex(8)}" }
}

data Group { title: Title, crashes: List<Crash> }

fn Group.is_bug(self) -> Bool { @title.is_bug }
fn Group.machines(self) -> Int { Set.of(@crashes.map(crash => crash.machine())).size }

fn Group.goes_before(self, other: Group) -> Bool {
  if @is_bug() and @machines() != other.machines() { return @machines() > other.machines() }
  if @crashes.size != other.crashes.size { return @crashes.size > other.crashes.size }
  @title.tie < other.title.tie
}

// No count in a drawn batch reaches 1,000.
fn counted(count: Int, one: Str, several: Str) -> Text {
  "{count} {if count == 1 { one } else { several }}"
}

fn Group.lines(self, most_names: Int) -> List<Text> {
  machines = if @is_bug() { "{counted(@machines(), "machine", "machines")}, " } else { "" }
  crashes = counted(@crashes.size, "crash", "crashes")
  var lines: List<Text> = ["{@title.text}: {machines}{crashes}{@title.ending}"]

  var verdicts = List<Text>()
  for verdict in ["probable hardware", "possible hardware", "inconclusive", "probable software"] {
    count = @crashes.count(crash => crash.outcome.row.verdict == verdict)
    if count > 0 { verdicts.push("{count} {verdict}") }
  }

  lines.push("  verdicts   {verdicts.join(", ")}")

  var cause = "", most = 0
  explanations = @crashes.map(crash => crash.cause())
  for text in explanations.sorted() {
    count = explanations.count(other => other == text)
    if count > most { (cause, most) = (text, count) }
  }

  if @is_bug() {
    lines.push("  cause      {cause} ({most} of {@crashes.size})")
  }

  for at, name in @crashes.map(crash => crash.upload.name).sorted() {
    if at < most_names { lines.push("  dump       {name}") }
  }

  lines
}

pub fn triage(
  uploads: [Upload],
  many: Int,
  top: Int,
  most_names: Int,
  given: [(u64, Int)] = [],
) -> Answer {
  kept = uploads.filter(
    upload => not uploads.any(other => other.file == upload.file and other.name < upload.name)
  )
  census = Census.of(kept.map(upload => upload.reading), many)
  crashes = kept.map(upload => Crash { upload, outcome: census.scan(upload.reading) })
  night = Night { crashes, census, given }

  var groups = List<Group>()
  for crash in night.crashes {
    title = night.title_of(crash)
    match groups.find_where(group => group.title == title) {
      some(at) => groups[at].crashes.push(crash)
      none => groups.push(Group { title, crashes: [crash] })
    }
  }

  var lines = List<Text>(), totals = List<(Int, Text)>()
  for noun in ["bug", "machine"] {
    var listed = groups.filter(group => group.is_bug() == (noun == "bug"))
    listed.sort_with((a, b) => a.goes_before(b))
    for at, group in listed {
      if at < top { lines.append(group.lines(most_names)) }
    }

    left = listed.size - top
    if left > 0 {
      lines.push("and {counted(left, "more {noun}", "more {noun}s")}")
    }

    totals.push((listed.sum(group => group.crashes.size), counted(listed.size, noun, "{noun}s")))
  }

  copies = uploads.size - kept.size
  all = counted(kept.size, "crash", "crashes")
  ending = if copies == 0 { "" } else { "; {counted(copies, "copy", "copies")}" }
  lines.push(
    "{all}: {totals[0].0} in {totals[0].1}, {totals[1].0} set aside on {totals[1].1}{ending}"
  )
  Answer { lines, turns: night.crashes.flat_map(crash => night.turns_of(crash)) }
}

// The rest decides nothing. It names the turns that the rules on stuck bits and causes took, so
// that a test can tell that each was tried.
pub type Turn =
  | bits_tied
  | did_not_look_flipped
  | was_widespread
  | was_patched
  | would_not_run
  | given_looked_flipped
  | given_did_not_look_flipped
  | given_needed_another_repair
  | given_was_widespread
  | given_was_patched
  | given_was_all_over
  | given_would_not_run
  | hook_was_elsewhere

fn Night.turns_of(self, crash: Crash) -> List<Turn> {
  var turns = List<Turn>()
  tied = @tied_bits(crash.machine())
  if tied.size > 1 { turns.push(:bits_tied) }
  if tied.first() is some(bit) and crash.turn_for_found(bit) is some(turn) { turns.push(turn) }
  for bit in crash.upload.reading.repair_bits {
    if @given.has((crash.machine(), bit)) { turns.push(@turn_for_given(bit, crash)) }
  }

  if crash.cause() != crash.upload.explanation { turns.push(:hook_was_elsewhere) }
  turns
}

// What its machine's found bit makes of a crash.
fn Crash.turn_for_found(self, bit: Int) -> Turn? {
  reading = @upload.reading
  if not reading.bits_that_run.has(bit) {
    return if reading.flipped_bits().has(bit) { :would_not_run } else { none }
  }

  if @outcome.row == :patched_code { return :was_patched }
  if @outcome.row == :shared_value { return :was_widespread }
  if reading.flipped_bits().is_empty() { :did_not_look_flipped } else { none }
}

// What a given bit makes of a crash whose pointer has a repair there.
fn Night.turn_for_given(self, bit: Int, crash: Crash) -> Turn {
  reading = crash.upload.reading
  if crash.outcome.row == :patched_code { return :given_was_patched }
  if crash.outcome.row == :shared_value { return :given_was_widespread }
  if reading.bits_that_run.is_empty() { return :given_would_not_run }
  if @is_all_over(bit) { return :given_was_all_over }
  if not reading.bits_that_run.has(bit) { return :given_needed_another_repair }
  if reading.flipped_bits().is_empty() {
    :given_did_not_look_flipped
  } else {
    :given_looked_flipped
  }
}
