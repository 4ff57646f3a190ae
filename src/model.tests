// A slow, plain scan, written from MACHINE.md, README.md and NOTES.md. It reads the records of the
// program, but calls none of its functions, or one slip would be in both.
import ./dump { Crash, Dump }
import ./image { Image }

// The rows of README.md's table.
pub table Row         | verdict: Str {
  shared_value        | "probable software"
  patched_code        | "probable software"
  flip_in_instruction | "probable hardware"
  flip_in_far_pointer | "probable hardware"
  needless_flip       | "possible hardware"
  flip_elsewhere      | "possible hardware"
  flip_near_object    | "possible hardware"
  impossible_fault    | "possible hardware"
  ordinary_bug        | "probable software"
  anything_else       | "inconclusive"
}

// `lines` are the report's lines on repairs, changed words and widespread values, without their
// remarks in parentheses, and then `crashes_anyway` if the report has to say that.
pub data Outcome {
  row: Row,
  lines: List<Text>,
  shared: List<Text>,  // The lines on widespread values, however many there are.
  was_put_down_to_chance: Bool,
  was_shared_though_rare: Bool,
  has_repair_from_code: Bool,
  was_lost_in_background: Bool,
  had_line_left_out: Bool,
  word_turns: List<WordTurn>,
}

// The turns that the word rule can take for a value that's on enough machines.
pub type WordTurn = listed | left_out | under_a_quarter | did_not_count

type Place = good | mistyped | middle | freed | null | poison | near | code | far
type Stop = strayed | strayed_impossibly | changed | used | trapped | ran_data | impossible
data Word { offset: Int, dumped: Int, healthy: Int }
data BadValue { text: Text, offset: Int? = none, is_pointer_bit: Bool = false }

// What one dump shows by itself.
pub type Reading {
  pub readonly machine: u64,
  pub readonly offset: Int,
  page_count: Int,
  changed: List<Word>,
  stop: Stop = :strayed,
  pointer: Int,
  place: Place? = none,
  pub readonly repair_bits: List<Int> = [],
  runs_as_shipped: Bool = false,
  pub readonly bits_that_run: List<Int> = [],
}

pub const crashes_anyway = "the program would have crashed there without the flip"
const memory_size = 1 << 32

pub fn healthy_word(image: Image, base: u32, offset: Int) -> Int {
  page = image.pages[offset / 4096]
  slot = offset % 4096 / 4
  shipped = Int(page.words[slot])
  fixup = page.fixups.first_where(each => each.slot == slot) else return shipped
  address = (Int(base) + fixup.target) % memory_size
  match fixup.kind {
    :whole => address
    :high => shipped - shipped % 65_536 + address / 65_536
    :low => shipped - shipped % 65_536 + address % 65_536
  }
}

// Returns the bit, if there's just one.
fn Word.wrong_bit(self) -> Int? {
  for bit in 0..32 {
    if (@dumped ^ (1 << bit)) == @healthy { return bit }
  }

  none
}

fn is_legal(word: Int) -> Bool {
  match word >> 24 {
    0x11 | 0x20 | 0x21 => true
    0x12 | 0x13 | 0x30 => (word & 0x0f_0000) == 0
    0x22 => (word & 0xf0_0000) == 0
    0x31 => (word & 0xf0_ffff) == 0
    0x3f => (word & 0xff_0000) == 0
    else => false
  }
}

fn place_of(pointer: Int, expected: u16?, crash: Crash) -> Place {
  var distance = memory_size
  for object in crash.heap.objects {
    last = Int(object.address) + object.size - 1
    if object.address <= pointer <= last {
      if not object.is_live { return :freed }
      if pointer != object.address { return :middle }
      return if expected is none or expected == object.type_id { :good } else { :mistyped }
    }

    distance = min(distance, min((pointer - object.address).abs(), (pointer - last).abs()))
  }

  if pointer < 4096 or memory_size - pointer <= 4096 { return :null }
  if pointer == 0xdead_beef { :poison } else if distance <= 4096 { :near } else { :far }
}

fn can_access(address: Int, crash: Crash, image: Image) -> Bool {
  is_in_image = 0 <= address - crash.base < image.pages.size * 4096
  is_in_object = crash.heap.objects.any(
    each => each.is_live and 0 <= address - each.address <= Int(each.size) - 4
  )
  address % 4 == 0 and (is_in_image or is_in_object)
}

// Whether a healthy machine gets past the instruction at an offset, with these registers.
fn runs(offset: Int, crash: Crash, image: Image) -> Bool {
  word = healthy_word(image, crash.base, offset)
  if not is_legal(word) or (word >> 24) == 0x3f { return false }
  if not 0x20 <= (word >> 24) <= 0x22 { return true }
  pointer = Int(crash.registers[(word >> 16) & 15])
  expected = image.expected_types.get(u32(offset))
  can_access((pointer + (word & 0x7fff) - (word & 0x8000)).floor_mod(memory_size), crash, image)
    and (expected is none or place_of(pointer, expected, crash) == :good)
}

pub fn Reading.of(dump: Dump, image: Image) -> Reading {
  crash = dump.crash
  var changed = List<Word>()
  for page in dump.pages {
    for at in 0..4096 by 4 {
      offset = page.number * 4096 + at
      dumped = Int(page.bytes.load_le32(at))
      healthy = healthy_word(image, crash.base, offset)
      if dumped != healthy { changed.push(Word { offset, dumped, healthy }) }
    }
  }

  var reading = Reading {
    machine: u64(crash.machine),
    offset: Int(crash.pc) - crash.base,
    page_count: dump.pages.size,
    changed,
    pointer: crash.pc,
  }

  if reading.offset % 4 == 0 and 0 <= reading.offset < image.pages.size * 4096 {
    reading.replay(crash, image)
  } else if crash.fault != :bad_access(crash.pc) {
    reading.stop = :strayed_impossibly
  }

  reading
}

fn Reading.replay(edit self, crash: Crash, image: Image) {
  word = healthy_word(image, crash.base, @offset)
  opcode = if is_legal(word) { word >> 24 } else { 0 }
  @runs_as_shipped = runs(@offset, crash, image)
  @stop = :impossible
  if @changed.any(each => each.offset == @offset) {
    @stop = :changed
  } else if opcode == 0x3f and crash.fault == :trap {
    @stop = :trapped
  } else if opcode == 0 and crash.fault == :illegal_instruction {
    @stop = :ran_data
  }

  if 0x20 <= opcode <= 0x22 {
    pointer = Int(crash.registers[(word >> 16) & 15])
    address = (pointer + (word & 0x7fff) - (word & 0x8000)).floor_mod(memory_size)
    expected = image.expected_types.get(u32(@offset))
    var place = place_of(pointer, expected, crash)
    if place == :far and 0 <= pointer - crash.base < image.pages.size * 4096 { place = :code }
    if @runs_as_shipped { return }

    if @stop != :changed and crash.fault == :bad_access(u32(address)) { @stop = :used }
    @place = place
    @pointer = pointer
    if expected is none or place == :good { return }
    for bit in 0..32 {
      if place_of(pointer ^ (1 << bit), expected, crash) != :good { continue }
      @repair_bits.push(bit)
      var repaired = crash
      repaired.registers[(word >> 16) & 15] ^= u32(1) << bit
      if runs(@offset, repaired, image) { @bits_that_run.push(bit) }
    }
  }
}

fn hex(word: Int) -> Text { "0x{word.hex(8)}" }

pub fn Reading.has_strayed(self) -> Bool { @stop is :strayed | :strayed_impossibly }

pub fn Reading.flipped_bits(self) -> List<Int> {
  if @place is some(:far | :near | :middle) { @repair_bits } else { [] }
}

fn Reading.flipped_words(self) -> List<Int> {
  @changed.filter(word => word.wrong_bit() is not none).map(word => word.dumped)
}

fn Reading.bad_values(self) -> List<BadValue> {
  var values = List<BadValue>()
  if @stop is :strayed | :strayed_impossibly or (@place is some(place) and place != :good) {
    values.push(BadValue { text: "the bad pointer {hex(@pointer)}" })
  }

  for bit in @flipped_bits() {
    text = "bit {bit} wrong in this instruction's pointer"
    values.push(BadValue { text, offset: @offset, is_pointer_bit: true })
  }

  if @stop == :impossible {
    values.push(BadValue { text: "an impossible fault at this instruction", offset: @offset })
  }

  for word in @changed {
    values.push(BadValue { text: "{hex(word.dumped)} at offset {hex(word.offset)}" })
    if word.wrong_bit() is some(bit) {
      values.push(BadValue { text: "bit {bit} wrong at offset {hex(word.offset)}" })
    }
  }

  values
}

fn Reading.row(self, is_shared: Bool) -> Row {
  flips = @changed.filter(word => word.wrong_bit() is not none)
  can_repair = not @repair_bits.is_empty()
  if is_shared { return :shared_value }
  if not @changed.is_empty() and flips.size * 2 <= @changed.size { return :patched_code }
  is_instruction_flipped = flips.any(word => word.offset == @offset)
  if is_instruction_flipped and @runs_as_shipped { return :flip_in_instruction }
  if not @bits_that_run.is_empty() and @place == :far { return :flip_in_far_pointer }
  if is_instruction_flipped or (can_repair and @place == :far) { return :needless_flip }
  if not flips.is_empty() { return :flip_elsewhere }
  if can_repair and @place is some(:near | :middle) { return :flip_near_object }
  if @stop is :impossible | :strayed_impossibly { return :impossible_fault }
  if @place == :far or @stop == :strayed { :anything_else } else { :ordinary_bug }
}

// What the program did wrong, if the shipped instruction raised the recorded fault.
pub fn Reading.own_bug(self, row: Row) -> Text? {
  miscalculated = "the program worked out an address wrongly, or overran an object"
  match @stop {
    :strayed | :strayed_impossibly | :changed | :impossible => none
    :trapped => "the program failed one of its own checks"
    :ran_data => "the program ran a word that was shipped as it is, and isn't an instruction"
    :used => match try @place {
      :null => "the program used null, or a small number, as a pointer"
      :poison => "the program read a pointer from new or freed memory"
      :freed => "the program used an object after freeing it"
      :mistyped | :code => "the program took one type of object for another"
      :good | :middle | :near => miscalculated
      :far => if row == :needless_flip { miscalculated } else { "a bug overwrote the pointer" }
    }
  }
}

fn Reading.lines(self) -> List<Text> {
  var lines =
    @repair_bits.map(bit => "repair     flip bit {bit} to get {hex(@pointer ^ (1 << bit))}")
  words = @changed.size.with_noun("word", "words")
  pages = @page_count.with_noun("page", "pages")
  lines.push(
    if @page_count == 0 {
      "code       no pages were dumped"
    } else {
      "code       {words} changed in {pages}, allowing for fixups"
    }
  )

  for word in @changed {
    lines.push("changed    offset {hex(word.offset)} holds {hex(word.dumped)}")
    if word.wrong_bit() is some(bit) {
      lines.push("repair     flip bit {bit} to get {hex(word.healthy)}")
    }
  }

  lines
}

// No dump may have more than 8 changed words, since a report would leave some out.
pub fn scan(readings: [Reading], many: Int) -> List<Outcome> {
  sightings = readings.flat_map(each => each.bad_values().map(value => (each.machine, value)))
  bit_counts = List.filled_by(
    32,
    bit => Set.of(
      readings.filter(each => each.flipped_bits().has(bit)).map(each => each.machine)
    ).size,
  )
  ninth_largest = bit_counts.sorted().reversed()[8]
  flipped_words = readings.flat_map(each => each.flipped_words().map(word => (each.machine, word)))
  with_flipped_code = Set.of(flipped_words.map(each => each.0)).size
  readings.map(reading => {
    var shared = List<Text>(), was_put_down_to_chance = false, was_shared_though_rare = false
    for value in reading.bad_values() {
      machines = machines_where(sightings, other => other == value)
      flips_here =
        machines_where(sightings, other => other.is_pointer_bit and other.offset == value.offset)
      if machines < many { continue }
      is_rare = value.is_pointer_bit and machines < flips_here.ceil_div(4)
      if is_rare and machines < capped_flips(sightings, value.offset, machines).ceil_div(4) {
        was_put_down_to_chance = true
      } else {
        if is_rare { was_shared_though_rare = true }
        shared.push("widespread {machines} machines have {value.text}")
      }
    }

    var was_lost_in_background = false, had_line_left_out = false
    for bit in reading.flipped_bits() {
      machines = bit_counts[bit]
      if machines < 10 or machines < many { continue }
      if machines < 3 * ninth_largest {
        was_lost_in_background = true
      } else if shared.any(
        line => line.ends_with(" bit {bit} wrong in this instruction's pointer")
      ) {
        had_line_left_out = true
      } else {
        shared.push(
          "widespread {machines} machines have bit {bit} wrong in a pointer, at any instruction"
        )
      }
    }

    var word_turns = List<WordTurn>()
    for word in Set.of(reading.changed.map(each => each.dumped)).keys().sorted() {
      machines = Set.of(flipped_words.filter(each => each.1 == word)).size
      if machines < 10 or machines < many { continue }
      if not reading.flipped_words().has(word) {
        word_turns.push(:did_not_count)
      } else if machines < with_flipped_code.ceil_div(4) {
        word_turns.push(:under_a_quarter)
      } else if shared.any(line => line.contains(" have {hex(word)} at offset ")) {
        word_turns.push(:left_out)
      } else {
        word_turns.push(:listed)
        shared.push("widespread {machines} machines have {hex(word)} in the code, at any offset")
      }
    }

    var lines = reading.lines() + shared.first_items(8)
    if shared.size > 8 { lines.push("widespread and {shared.size - 8} more") }
    row = reading.row(not shared.is_empty())
    if row == :needless_flip { lines.push(crashes_anyway) }
    Outcome {
      row,
      lines,
      shared,
      was_put_down_to_chance,
      was_shared_though_rare,
      has_repair_from_code: reading.place == :code and not reading.repair_bits.is_empty(),
      was_lost_in_background,
      had_line_left_out,
      word_turns,
    }
  })
}

// Counts each wrong bit at an instruction for its first `cap` machines.
fn capped_flips(sightings: [(u64, BadValue)], offset: Int?, cap: Int) -> Int {
  var kept = List<(u64, BadValue)>()
  for (machine, value) in sightings {
    if value.is_pointer_bit
        and value.offset == offset
        and kept.count(each => each.1 == value) < cap {
      kept.push_unique((machine, value))
    }
  }

  kept.size
}

fn machines_where(sightings: [(u64, BadValue)], matches: fn(BadValue) -> Bool) -> Int {
  Set.of(sightings.filter(each => matches(each.1)).map(each => each.0)).size
}
