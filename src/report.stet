// Puts a dump's evidence and judgment into words.
import printf
import ./code_check { Change }
import ./dump { Fault }
import ./evidence { Evidence, Site }
import ./fleet { Symptom, Widespread }
import ./heap { Object }
import ./image { TypeId }
import ./instruction { disassemble }
import ./machine { Register, hex }
import ./pointer_check { Pointer }
import ./repair { Repair }
import ./verdict { Cause, Judgment, Verdict }

// A spoiled page has a thousand changed words, which would bury the rest of a report.
const max_listed = 8

// Returns the indented lines that go below a dump's verdict.
pub fn details(
  evidence: Evidence,
  widespread: [Widespread],
  judgment: Judgment,
  type_names: [Text],
) -> Text {
  var report = Report { type_names }
  report.add("machine", u64(evidence.machine).hex(16))
  report.add("fault", "{describe_fault(evidence.fault)}, at pc {hex(evidence.pc)}")
  match evidence.site {
    some(site) => report.add_site(site)
    none => {
      report.add("decoded", "nothing, since the pc isn't at a word of the image")
      if evidence.is_impossible() {
        report.add("conflict", "such a pc can only raise a bad access to itself")
      }
    }
  }

  report.add_code(evidence)
  report.add_widespread(widespread)
  report.add_cause("likeliest", judgment.likeliest)
  for cause in judgment.competing { report.add_cause("competing", cause) }
  report.text
}

pub fn summary(verdicts: [Verdict], refused: Size) -> Text {
  counts = Verdict.all.map(kind => {
    count = verdicts.count(given => given == kind)
    "{count.with_commas()} {kind.label}"
  })

  line = "{verdicts.size.with_noun("dump", "dumps")}: {counts.join(", ")}"
  if refused == 0 { line } else { "{line}; {refused} more refused" }
}

pub fn row(label: Str, line: Str) -> Text { "  {label.pad_end(10)} {line}\n" }

type Report { type_names: [Text], text: Text = "" }

fn Report.add(edit self, label: Str, line: Str) { @text.add(row(label, line)) }

fn Report.add_site(edit self, site: Site) {
  source = if site.was_dumped { "" } else { " (from the image, since its page wasn't dumped)" }
  @add("decoded", "{disassemble(site.word)}, at offset {hex(site.offset)}{source}")
  if site.trigger == :impossible {
    @add("conflict", "that instruction can't raise that fault with these registers")
  }

  access = site.access else return
  if site.trigger != :bad_access {
    @add("shipped", "the instruction that was shipped would fault on this pointer")
  }

  @add_pointer(access.register, access.pointer)
}

fn Report.add_pointer(edit self, register: Register, pointer: Pointer) {
  found = "r{register} = {hex(pointer.value)} is {@describe_target(pointer)}"
  expected = pointer.expected else return @add("pointer", "{found} (its type isn't known)")
  name = @type_name(expected)
  @add("pointer", "{found} (expected: {name})")
  for repair in pointer.repairs { @add_repair(repair, "a live {name}") }
}

fn Report.add_repair(edit self, repair: Repair, meaning: Str) {
  @add("repair", "flip bit {repair.bit} to get {hex(repair.repaired)} ({meaning})")
}

fn Report.add_code(edit self, evidence: Evidence) {
  if evidence.pages_compared == 0 { return @add("code", "no pages were dumped") }
  changes = evidence.changes
  pages = evidence.pages_compared.with_noun("page", "pages")
  @add("code", "{changes.size.with_noun("word", "words")} changed in {pages}, allowing for fixups")

  var unlisted = 0
  for at, change in changes {
    if at < max_listed or change.offset == evidence.site?.offset {
      @add_change(change)
    } else {
      unlisted += 1
    }
  }

  if unlisted > 0 { @add("changed", "and {unlisted} more") }
}

fn Report.add_change(edit self, change: Change) {
  found = "offset {hex(change.offset)} holds {describe_word(change.dumped)}"
  repair =
    change.repair() else return @add("changed", "{found}, not {describe_word(change.expected)}")
  @add("changed", found)
  @add_repair(repair, disassemble(repair.repaired))
}

fn Report.add_widespread(edit self, widespread: [Widespread]) {
  values = without_repeats(widespread)
  for each in values.first_items(max_listed) {
    @add("widespread", "{each.machines} machines have {describe_symptom(each.symptom)}")
  }

  if values.size > max_listed { @add("widespread", "and {values.size - max_listed} more") }
}

// A bit that's widespread at the dump's own instruction isn't listed again for the whole batch, and
// nor is a word that's widespread at one of its offsets.
fn without_repeats(widespread: [Widespread]) -> List<Widespread> {
  var repeats = Set<Symptom>()
  for each in widespread {
    if each.symptom is :pointer_bit(_, bit) { repeats.add(:batch_bit(bit)) }
    if each.symptom is :code_word(_, value) { repeats.add(:batch_word(value)) }
  }

  widespread.filter(each => not repeats.has(each.symptom))
}

fn Report.add_cause(edit self, label: Str, cause: Cause) {
  @add(label, "{cause.culprit.name}: {explain(cause)}")
}

fn Report.describe_target(self, pointer: Pointer) -> Text {
  match pointer.target {
    :valid(object) => "{@describe_object(object)}, whose {object.size} bytes have no such word"
    :wrong_type(object) => @describe_object(object)
    :inside(object) | :freed(object) => "in {@describe_object(object)} at {hex(object.address)}"
    :near(object) => "near {@describe_object(object)} at {hex(object.address)}"
    :null => if pointer.value == 0 { "null" } else { "nearly null" }
    :poison => "the allocator's poison"
    :code => "in the program's code"
    :wild => "far from any object"
  }
}

fn Report.describe_object(self, object: Object) -> Text {
  "a {if object.is_live { "live" } else { "freed" }} {@type_name(object.type_id)}"
}

fn Report.type_name(self, id: TypeId) -> Text { printf.replace_control_chars(@type_names[id]) }

fn describe_word(word: u32) -> Text { "{hex(word)} ({disassemble(word)})" }

fn describe_fault(fault: Fault) -> Text {
  match fault {
    :bad_access(address) => "bad access to {hex(address)}"
    :illegal_instruction => "illegal instruction"
    :trap => "trap"
  }
}

fn describe_symptom(symptom: Symptom) -> Text {
  match symptom {
    :pointer(value) => "the bad pointer {hex(value)}"
    :pointer_bit(_, bit) => "bit {bit} wrong in this instruction's pointer"
    :batch_bit(bit) => "bit {bit} wrong in a pointer, at any instruction"
    :code_word(offset, value) => "{hex(value)} at offset {hex(offset)}"
    :code_bit(offset, bit) => "bit {bit} wrong at offset {hex(offset)}"
    :batch_word(value) => "{hex(value)} in the code, at any offset"
    :impossible_fault(_) => "an impossible fault at this instruction"
  }
}

pub table explain(cause: Cause) -> Str {
  :widespread_value      => "chips fail independently, so many machines failing alike share a bug"
  :patched_code          => "a hook, a debugger or a stray write overwrote the code"
  :flipped_instruction   => "a bit flipped in the faulting instruction"
  :flipped_pointer       => "a bit flipped in the pointer"
  :needless_code_flip    => "a bit flipped in the faulting instruction, but the program would have crashed there without the flip"
  :needless_pointer_flip => "a bit flipped in the pointer, but the program would have crashed there without the flip"
  :flipped_other_code    => "a bit flipped elsewhere in the code, and may have led to the crash"
  :flipped_within_heap   => "a bit flipped in the pointer, though so near an object that may be chance"
  :passing_glitch        => "a bit flipped in the processor, or somewhere that the dump doesn't show"
  :null_pointer          => "the program used null, or a small number, as a pointer"
  :poisoned_pointer      => "the program read a pointer from new or freed memory"
  :use_after_free        => "the program used an object after freeing it"
  :type_confusion        => "the program took one type of object for another"
  :bad_arithmetic        => "the program worked out an address wrongly, or overran an object"
  :failed_check          => "the program failed one of its own checks"
  :ran_data              => "the program ran a word that was shipped as it is, and isn't an instruction"
  :corrupted_pointer     => "a bug overwrote the pointer"
  :stray_write           => "a patch or a stray write made small changes to the code"
  :misleading_dump       => "the dump misses a patch to the code, or records the fault wrongly"
  :disguised_flip        => "a bit flipped in the pointer, and happened to make it look like a bug"
  :burst_of_errors       => "several bits of a word failed together"
  :unseen_fault          => "memory failed in a way that this dump can't show"
}
