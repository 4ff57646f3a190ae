// Weighs a dump's evidence. Every explanation that fits is listed, and the likeliest gives the
// verdict.
must not panic

import ./code_check { Change }
import ./dump { Fault }
import ./evidence { Evidence, Trigger }
import ./pointer_check { Target }

pub table Verdict   | label: Str {
  probable_hardware | "probable hardware"
  possible_hardware | "possible hardware"
  inconclusive      | "inconclusive"
  probable_software | "probable software"
}

pub type Culprit = hardware | software

// The rows go from the likeliest to the least. Those after `corrupted_pointer` only ever compete.
pub table Cause         | culprit: Culprit | verdict: Verdict {
  widespread_value      | :software        | :probable_software
  patched_code          | :software        | :probable_software
  flipped_pointer       | :hardware        | :probable_hardware
  flipped_instruction   | :hardware        | :probable_hardware
  needless_code_flip    | :hardware        | :possible_hardware
  needless_pointer_flip | :hardware        | :possible_hardware
  flipped_other_code    | :hardware        | :possible_hardware
  flipped_within_heap   | :hardware        | :possible_hardware
  passing_glitch        | :hardware        | :possible_hardware
  null_pointer          | :software        | :probable_software
  poisoned_pointer      | :software        | :probable_software
  use_after_free        | :software        | :probable_software
  type_confusion        | :software        | :probable_software
  bad_arithmetic        | :software        | :probable_software
  failed_check          | :software        | :probable_software
  ran_data              | :software        | :probable_software
  corrupted_pointer     | :software        | :inconclusive
  stray_write           | :software        | :inconclusive
  misleading_dump       | :software        | :inconclusive
  disguised_flip        | :hardware        | :inconclusive
  burst_of_errors       | :hardware        | :inconclusive
  unseen_fault          | :hardware        | :inconclusive
}

// A widespread value says that there's a bug, but not which. Nor does a patch elsewhere in the
// code, if the shipped instruction raised the fault.
pub fn Cause.names_the_bug(self, evidence: Evidence) -> Bool {
  @culprit == :software
    and self != :widespread_value
    and not (self == :patched_code and evidence.faulted_as_shipped())
}

pub data Judgment { likeliest: Cause, competing: List<Cause> }

pub fn Judgment.verdict(self) -> Verdict { @likeliest.verdict }

pub fn judge(evidence: Evidence, is_widespread: Bool) -> Judgment {
  claim result.verdict() == verdict_by_table(evidence, is_widespread)
  claim if is_widespread { result.verdict() == :probable_software }

  // No crash is probable hardware without a one-bit repair for the very thing that faulted, which
  // would have let the shipped instruction run.
  claim if result.verdict() == :probable_hardware {
    has_repair_at_fault(evidence) and runs_without_flip(evidence)
  }

  // Nor is hardware suspected at all, unless some one bit or an impossible fault points to it.
  claim if result.verdict() == :possible_hardware {
    has_repair_at_fault(evidence)
      or evidence.changes.any(change => has_one_wrong_bit(change))
      or evidence.is_impossible()
  }

  // With intact code, an everyday bug is never blamed on hardware, even if it has a repair.
  claim if evidence.changes.is_empty() and is_everyday_bug(evidence) {
    result.verdict() == :probable_software
  }

  // A clear flip is never missed. If the program would have crashed anyway, that bug competes.
  claim if not is_widespread and is_clear_flip(evidence) {
    if runs_without_flip(evidence) {
      result.verdict() == :probable_hardware
    } else {
      result.likeliest is :needless_code_flip | :needless_pointer_flip
        and result.competing.has(bug_without_flip(evidence))
    }
  }

  // The other side is always heard.
  claim any cause in result.competing { cause.culprit != result.likeliest.culprit }

  // Triage relies on these. A fault always has a software explanation of its own.
  claim (result.likeliest == :patched_code) == (not is_widespread and has_patched_code(evidence))
  claim result.likeliest.names_the_bug(evidence)
    or any cause in result.competing { cause.names_the_bug(evidence) }

  facts = Facts.of(evidence, is_widespread)
  causes = Cause.all.filter(cause => facts.fit(cause))
  Judgment { likeliest: causes[0], competing: copy causes[1..] }
}

// What the evidence comes down to.
data Facts {
  is_widespread: Bool,
  is_impossible: Bool,
  trigger: Trigger?,
  shipped_fault: Fault?,
  flipped_words: Size,    // Words of code with one wrong bit.
  rewritten_words: Size,  // Those with more.
  looks_patched: Bool,
  faulted_on_flip: Bool,  // The faulting instruction has one wrong bit.
  target: Target?,        // Where the bad pointer leads, if there is one.
  has_repair: Bool,
  looks_flipped: Bool,
  has_wild_flip: Bool,   // The pointer looks flipped, and is far from any object.
  crashes_anyway: Bool,  // A flip would be the likeliest cause, but undoing it leaves a fault.
}

fn Facts.of(evidence: Evidence, is_widespread: Bool) -> Facts {
  claim result.flipped_words == evidence.changes.count(change => has_one_wrong_bit(change))
  claim result.flipped_words + result.rewritten_words == evidence.changes.size
  claim result.looks_patched == has_patched_code(evidence)
  claim result.faulted_on_flip == has_flipped_instruction(evidence)
  claim result.has_repair == has_pointer_repair(evidence)

  // A patch can leave a word one bit off by chance, and a failing chip can spoil two bits of a
  // word, so go by which kind there's more of.
  flipped_words = evidence.changes.count(change => change.is_flip())
  rewritten_words = evidence.changes.count(change => not change.is_flip())
  looks_patched = rewritten_words > 0 and rewritten_words >= flipped_words

  trigger = evidence.site?.trigger
  faulted_on_flip = trigger is some(:changed(change)) and change.is_flip()

  target = evidence.site?.access?.pointer.target
  has_repair = evidence.site?.access is some(access) and not access.pointer.repairs.is_empty()
  looks_flipped = evidence.flipped_pointer() is not none
  has_wild_flip = looks_flipped and target == :wild

  // Either flip is to blame if undoing it lets the instruction run. If neither does, that's only
  // worth saying when no widespread value or patch outranks them.
  shipped_fault = evidence.site?.shipped_fault
  is_flip_to_blame = (faulted_on_flip and shipped_fault is none)
    or (has_wild_flip and evidence.site?.access?.runs_if_repaired() == true)
  crashes_anyway =
    (faulted_on_flip or has_wild_flip) and not (is_flip_to_blame or is_widespread or looks_patched)

  Facts {
    is_widespread,
    is_impossible: evidence.is_impossible(),
    trigger,
    shipped_fault,
    flipped_words,
    rewritten_words,
    looks_patched,
    faulted_on_flip,
    target,
    has_repair,
    looks_flipped,
    has_wild_flip,
    crashes_anyway,
  }
}

fn Facts.has_changed_code(self) -> Bool { @flipped_words > 0 or @rewritten_words > 0 }

fn Facts.fit(self, cause: Cause) -> Bool {
  match cause {
    :widespread_value => @is_widespread
    :patched_code => @looks_patched
    :flipped_pointer => @has_wild_flip and not @crashes_anyway
    :flipped_instruction => @faulted_on_flip and not @crashes_anyway
    :needless_code_flip => @faulted_on_flip and @crashes_anyway
    :needless_pointer_flip => @has_wild_flip and @crashes_anyway
    :flipped_other_code => @flipped_words > Int(@faulted_on_flip)
    :flipped_within_heap => @looks_flipped and not @has_wild_flip
    :passing_glitch | :misleading_dump => @is_impossible
    :null_pointer => @target == :null
    :poisoned_pointer => @target == :poison
    :use_after_free => @target is some(:freed(_))
    :type_confusion => @target is some(:wrong_type(_) | :code)
    :bad_arithmetic =>
      @target is some(:valid(_) | :inside(_) | :near(_)) or (@crashes_anyway and @has_wild_flip)
    :failed_check => @trigger == :trap or (@crashes_anyway and @shipped_fault == :trap)
    :ran_data =>
      @trigger == :shipped_illegal or (@crashes_anyway and @shipped_fault == :illegal_instruction)
    :corrupted_pointer => @target == :wild or @trigger is none
    :stray_write => @has_changed_code() and not @looks_patched
    :disguised_flip => @has_repair and not @looks_flipped
    :burst_of_errors => @rewritten_words > 0
    :unseen_fault => not @has_repair and not @has_changed_code() and not @is_impossible
  }
}

// README.md's table, a row at a time.
pub spec fn verdict_by_table(evidence: Evidence, is_widespread: Bool) -> Verdict {
  flipped = evidence.changes.count(change => has_one_wrong_bit(change))
  trigger = evidence.site?.trigger
  target = evidence.site?.access?.pointer.target
  can_repair = has_pointer_repair(evidence)

  if is_widespread { return :probable_software }
  if has_patched_code(evidence) { return :probable_software }
  if runs_without_flip(evidence) { return :probable_hardware }
  if has_flipped_instruction(evidence) or (target is some(:wild) and can_repair) {
    return :possible_hardware
  }

  if flipped > 0 { return :possible_hardware }
  if target is some(:near(_) | :inside(_)) and can_repair { return :possible_hardware }
  if evidence.is_impossible() { return :possible_hardware }
  if target is some(:null | :poison | :freed(_) | :wrong_type(_) | :code) {
    return :probable_software
  }

  if target is some(:valid(_) | :near(_) | :inside(_)) { return :probable_software }
  if trigger is some(:trap | :shipped_illegal) { return :probable_software }
  :inconclusive
}

// The table's row for changed code.
pub spec fn has_patched_code(evidence: Evidence) -> Bool {
  changed = evidence.changes.size
  changed > 0
    and (changed - evidence.changes.count(change => has_one_wrong_bit(change))) * 2 >= changed
}

spec fn has_one_wrong_bit(change: Change) -> Bool {
  (change.dumped ^ change.expected).count_ones() == 1
}

spec fn has_repair_at_fault(evidence: Evidence) -> Bool {
  has_flipped_instruction(evidence) or has_pointer_repair(evidence)
}

spec fn has_flipped_instruction(evidence: Evidence) -> Bool {
  evidence.site?.trigger is some(:changed(change)) and has_one_wrong_bit(change)
}

spec fn has_pointer_repair(evidence: Evidence) -> Bool {
  evidence.site?.access is some(access) and access.pointer.repairs.size > 0
}

// Whether undoing a flip in the faulting instruction, or one in a pointer that's far from any
// object, would leave the shipped instruction with no fault.
spec fn runs_without_flip(evidence: Evidence) -> Bool {
  site = evidence.site else return false
  match site.access {
    none => has_flipped_instruction(evidence) and site.shipped_fault is none
    some(access) => access.pointer.target == :wild
      and access.pointer.repairs.size > 0
      and access.runs_if_repaired()
  }
}

// The bug that a healthy machine would have met, given that the shipped instruction faults there.
spec fn bug_without_flip(evidence: Evidence) -> Cause {
  match evidence.site?.access?.pointer.target {
    none => if evidence.site?.shipped_fault == :trap { :failed_check } else { :ran_data }
    some(:null) => :null_pointer
    some(:poison) => :poisoned_pointer
    some(:freed(_)) => :use_after_free
    some(:wrong_type(_) | :code) => :type_confusion
    some(:valid(_) | :inside(_) | :near(_)) => :bad_arithmetic
    some(:wild) => if has_pointer_repair(evidence) { :bad_arithmetic } else { :corrupted_pointer }
  }
}

spec fn is_everyday_bug(evidence: Evidence) -> Bool {
  target = evidence.site?.access?.pointer.target
  match evidence.site?.trigger {
    some(:bad_access) => target is some(:null | :poison | :freed(_) | :wrong_type(_) | :code)
    some(:trap) => true
    else => false
  }
}

spec fn is_clear_flip(evidence: Evidence) -> Bool {
  is_wild = evidence.site?.access?.pointer.target == :wild
  (has_flipped_instruction(evidence) or (is_wild and has_pointer_repair(evidence)))
    and evidence.changes.all(change => change.is_flip())
}
