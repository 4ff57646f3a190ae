// A slow, plain scan, written from MACHINE.md, README.md and NOTES.md. It reads the records of the
// program, but calls none of its functions, or one slip would be in both.
import ./dump { Crash, Dump }
import ./image { Image }

// The rows of README.md's table.
pub table Row         | verdict: Str {
  shared_value        | "probable software"
  patched_code        | "probable software"
  flip_in_instruction | "probable hardware"
  flip_in_far_pointer | "probable hardware"
  needless_flip       | "possible hardware"
  flip_elsewhere      | "possible hardware"
  flip_near_object    | "possible hardware"
  impossible_fault    | "possible hardware"
  ordinary_bug        | "probable software"
  anything_else       | "inconclusive"
}

// `lines` are the report's lines on repairs, changed words and widespread values, without their
// remarks in parentheses, and then `crashes_anyway` if the report has to say that.
pub data Outcome { row: Row, lines: List<Text>, widespread: List<BadValue> }

pub type BadValue =
  | pointer(value: Int)
  | pointer_bit(offset: Int, bit: Int)
  | impossible_fault(offset: Int)
  | word(offset: Int, value: Int)
  | word_bit(offset: Int, bit: Int)
  | bit_anywhere(bit: Int)
  | word_anywhere(value: Int)

type Place = good | mistyped | middle | freed | null | poison | near | code | far
type Stop = strayed | strayed_impossibly | changed | used | trapped | ran_data | impossible
data Word { offset: Int, dumped: Int, healthy: Int }

// What one dump shows by itself.
pub type Reading {
  pub readonly machine: u64,
  pub readonly offset: Int,
  page_count: Int,
  changed: List<Word>,
  stop: Stop = :strayed,
  pointer: Int,
  place: Place? = none,
  pub readonly repair_bits: List<Int> = [],
  runs_as_shipped: Bool = false,
  pub readonly bits_that_run: List<Int> = [],
}

pub const crashes_anyway = "the program would have crashed there without the flip"
const memory_size = 1 << 32

pub fn healthy_word(image: Image, base: u32, offset: Int) -> Int {
  page = image.pages[offset / 4096]
  slot = offset % 4096 / 4
  shipped = Int(page.words[slot])
  fixup = page.fixups.first_where(each => each.slot == slot) else return shipped
  address = (Int(base) + fixup.target) % memory_size
  match fixup.kind {
    :whole => address
    :high => shipped - shipped % 65_536 + address / 65_536
    :low => shipped - shipped % 65_536 + address % 65_536
  }
}

// Returns the bit, if there's just one.
fn Word.wrong_bit(self) -> Int? {
  for bit in 0..32 {
    if (@dumped ^ (1 << bit)) == @healthy { return bit }
  }

  none
}

fn is_legal(word: Int) -> Bool {
  match word >> 24 {
    0x11 | 0x20 | 0x21 => true
    0x12 | 0x13 | 0x30 => (word & 0x0f_0000) == 0
    0x22 => (word & 0xf0_0000) == 0
    0x31 => (word & 0xf0_ffff) == 0
    0x3f => (word & 0xff_0000) == 0
    else => false
  }
}

fn place_of(pointer: Int, expected: u16?, crash: Crash) -> Place {
  var distance = memory_size
  for object in crash.heap.objects {
    last = Int(object.address) + object.size - 1
    if object.address <= pointer <= last {
      if not object.is_live { return :freed }
      if pointer != object.address { return :middle }
      return if expected is none or expected == object.type_id { :good } else { :mistyped }
    }

    distance = min(distance, min((pointer - object.address).abs(), (pointer - last).abs()))
  }

  if pointer < 4096 or memory_size - pointer <= 4096 { return :null }
  if pointer == 0xdead_beef { :poison } else if distance <= 4096 { :near } else { :far }
}

fn can_access(address: Int, crash: Crash, image: Image) -> Bool {
  is_in_image = 0 <= address - crash.base < image.pages.size * 4096
  is_in_object = crash.heap.objects.any(
    each => each.is_live and 0 <= address - each.address <= Int(each.size) - 4
  )
  address % 4 == 0 and (is_in_image or is_in_object)
}

// Whether a healthy machine gets past the instruction at an offset, with these registers.
fn runs(offset: Int, crash: Crash, image: Image) -> Bool {
  word = healthy_word(image, crash.base, offset)
  if not is_legal(word) or (word >> 24) == 0x3f { return false }
  if not 0x20 <= (word >> 24) <= 0x22 { return true }
  pointer = Int(crash.registers[(word >> 16) & 15])
  expected = image.expected_types.get(u32(offset))
  can_access((pointer + (word & 0x7fff) - (word & 0x8000)).floor_mod(memory_size), crash, image)
    and (expected is none or place_of(pointer, expected, crash) == :good)
}

pub fn Reading.of(dump: Dump, image: Image) -> Reading {
  crash = dump.crash
  var changed = List<Word>()
  for page in dump.pages {
    for at in 0..4096 by 4 {
      offset = page.number * 4096 + at
      dumped = Int(page.bytes.load_le32(at))
      healthy = healthy_word(image, crash.base, offset)
      if dumped != healthy { changed.push(Word { offset, dumped, healthy }) }
    }
  }

  var reading = Reading {
    machine: u64(crash.machine),
    offset: Int(crash.pc) - crash.base,
    page_count: dump.pages.size,
    changed,
    pointer: crash.pc,
  }

  if reading.offset % 4 == 0 and 0 <= reading.offset < image.pages.size * 4096 {
    reading.replay(crash, image)
  } else if crash.fault != :bad_access(crash.pc) {
    reading.stop = :strayed_impossibly
  }

  reading
}

fn Reading.replay(edit self, crash: Crash, image: Image) {
  word = healthy_word(image, crash.base, @offset)
  opcode = if is_legal(word) { word >> 24 } else { 0 }
  @runs_as_shipped = runs(@offset, crash, image)
  @stop = :impossible
  if @changed.any(each => each.offset == @offset) {
    @stop = :changed
  } else if opcode == 0x3f and crash.fault == :trap {
    @stop = :trapped
  } else if opcode == 0 and crash.fault == :illegal_instruction {
    @stop = :ran_data
  }

  if 0x20 <= opcode <= 0x22 {
    pointer = Int(crash.registers[(word >> 16) & 15])
    address = (pointer + (word & 0x7fff) - (word & 0x8000)).floor_mod(memory_size)
    expected = image.expected_types.get(u32(@offset))
    var place = place_of(pointer, expected, crash)
    if place == :far and 0 <= pointer - crash.base < image.pages.size * 4096 { place = :code }
    if @runs_as_shipped { return }

    if @stop != :changed and crash.fault == :bad_access(u32(address)) { @stop = :used }
    @place = place
    @pointer = pointer
    if expected is none or place == :good { return }
    for bit in 0..32 {
      if place_of(pointer ^ (1 << bit), expected, crash) != :good { continue }
      @repair_bits.push(bit)
      var repaired = crash
      repaired.registers[(word >> 16) & 15] ^= u32(1) << bit
      if runs(@offset, repaired, image) { @bits_that_run.push(bit) }
    }
  }
}

fn hex(word: Int) -> Text { "0x{word.hex(8)}" }

pub fn Reading.has_strayed(self) -> Bool { @stop is :strayed | :strayed_impossibly }

pub fn Reading.flipped_bits(self) -> List<Int> {
  if @place is some(:far | :near | :middle) { @repair_bits } else { [] }
}

fn Reading.flipped_words(self) -> List<Int> {
  @changed.filter(word => word.wrong_bit() is not none).map(word => word.dumped)
}

// Returns them in the order of a report.
fn Reading.bad_values(self) -> List<BadValue> {
  var values = List<BadValue>()
  if @has_strayed() or (@place is some(place) and place != :good) {
    values.push(:pointer(@pointer))
  }

  for bit in @flipped_bits() { values.push(:pointer_bit(@offset, bit)) }
  if @stop == :impossible { values.push(:impossible_fault(@offset)) }
  for word in @changed {
    values.push(:word(word.offset, word.dumped))
    if word.wrong_bit() is some(bit) { values.push(:word_bit(word.offset, bit)) }
  }

  for bit in @flipped_bits() { values.push(:bit_anywhere(bit)) }
  for word in @flipped_words().sorted() { values.push_unique(:word_anywhere(word)) }
  values
}

fn BadValue.describe(self) -> Text {
  match self {
    :pointer(value) => "the bad pointer {hex(value)}"
    :pointer_bit(_, bit) => "bit {bit} wrong in this instruction's pointer"
    :impossible_fault(_) => "an impossible fault at this instruction"
    :word(offset, value) => "{hex(value)} at offset {hex(offset)}"
    :word_bit(offset, bit) => "bit {bit} wrong at offset {hex(offset)}"
    :bit_anywhere(bit) => "bit {bit} wrong in a pointer, at any instruction"
    :word_anywhere(value) => "{hex(value)} in the code, at any offset"
  }
}

// Whether a report leaves this value out, given the dump's widespread ones.
fn BadValue.repeats(self, widespread: [BadValue]) -> Bool {
  match self {
    :bit_anywhere(bit) => widespread.any(each => each is :pointer_bit(_, other) and other == bit)
    :word_anywhere(value) => widespread.any(each => each is :word(_, other) and other == value)
    else => false
  }
}

fn Reading.row(self, is_shared: Bool) -> Row {
  flips = @changed.filter(word => word.wrong_bit() is not none)
  can_repair = not @repair_bits.is_empty()
  if is_shared { return :shared_value }
  if not @changed.is_empty() and flips.size * 2 <= @changed.size { return :patched_code }
  is_instruction_flipped = flips.any(word => word.offset == @offset)
  if is_instruction_flipped and @runs_as_shipped { return :flip_in_instruction }
  if not @bits_that_run.is_empty() and @place == :far { return :flip_in_far_pointer }
  if is_instruction_flipped or (can_repair and @place == :far) { return :needless_flip }
  if not flips.is_empty() { return :flip_elsewhere }
  if can_repair and @place is some(:near | :middle) { return :flip_near_object }
  if @stop is :impossible | :strayed_impossibly { return :impossible_fault }
  if @place == :far or @stop == :strayed { :anything_else } else { :ordinary_bug }
}

// What the program did wrong, if the shipped instruction raised the recorded fault.
pub fn Reading.own_bug(self, row: Row) -> Text? {
  miscalculated = "the program worked out an address wrongly, or overran an object"
  match @stop {
    :strayed | :strayed_impossibly | :changed | :impossible => none
    :trapped => "the program failed one of its own checks"
    :ran_data => "the program ran a word that was shipped as it is, and isn't an instruction"
    :used => match try @place {
      :null => "the program used null, or a small number, as a pointer"
      :poison => "the program read a pointer from new or freed memory"
      :freed => "the program used an object after freeing it"
      :mistyped | :code => "the program took one type of object for another"
      :good | :middle | :near => miscalculated
      :far => if row == :needless_flip { miscalculated } else { "a bug overwrote the pointer" }
    }
  }
}

fn Reading.lines(self) -> List<Text> {
  var lines =
    @repair_bits.map(bit => "repair     flip bit {bit} to get {hex(@pointer ^ (1 << bit))}")
  words = @changed.size.with_noun("word", "words")
  pages = @page_count.with_noun("page", "pages")
  lines.push(
    if @page_count == 0 {
      "code       no pages were dumped"
    } else {
      "code       {words} changed in {pages}, allowing for fixups"
    }
  )

  for word in @changed {
    lines.push("changed    offset {hex(word.offset)} holds {hex(word.dumped)}")
    if word.wrong_bit() is some(bit) {
      lines.push("repair     flip bit {bit} to get {hex(word.healthy)}")
    }
  }

  lines
}

// Each bad value in a batch, with the different machines that have it.
pub type Census { many: Int, machines_with: Map<BadValue, Set<u64>> }

pub fn Census.of(readings: [Reading], many: Int) -> Census {
  var machines_with = Map<BadValue, Set<u64>>()
  for reading in readings {
    for value in reading.bad_values() {
      machines_with.get_or_insert(value, Set()).add(reading.machine)
    }
  }

  Census { many, machines_with }
}

fn Census.count(self, value: BadValue) -> Int { @machines_with.get(value)?.size else 0 }

// Counts the different machines that have any such value.
fn Census.count_where(self, matches: fn(BadValue) -> Bool) -> Int {
  var all = Set<u64>()
  for value, machines in @machines_with {
    if matches(value) { all.add_all(machines) }
  }

  all.size
}

pub fn Census.is_widespread(self, value: BadValue) -> Bool {
  machines = @count(value)
  machines >= @many and match value {
    :pointer_bit(offset, _) =>
      @is_quarter_of_machines(machines, offset) or @is_quarter_of_bits(machines, offset)
    :bit_anywhere(_) => machines >= 10 and machines >= 3 * @ninth_largest()
    :word_anywhere(_) =>
      machines >= 10 and machines >= @count_where(each => each is :word_anywhere(_)).ceil_div(4)
    else => true
  }
}

fn Census.is_quarter_of_machines(self, machines: Int, offset: Int) -> Bool {
  machines >= @count_where(each => each is :pointer_bit(at, _) and at == offset).ceil_div(4)
}

// No bit at the instruction is counted for more machines than this one has.
fn Census.is_quarter_of_bits(self, machines: Int, offset: Int) -> Bool {
  counts = List.filled_by(32, bit => min(@count(:pointer_bit(offset, bit)), machines))
  machines >= counts.sum().ceil_div(4)
}

fn Census.ninth_largest(self) -> Int {
  List.filled_by(32, bit => @count(:bit_anywhere(bit))).sorted().reversed()[8]
}

fn Census.widespread_in(self, reading: Reading) -> List<BadValue> {
  reading.bad_values().filter(value => @is_widespread(value))
}

// The dump can't have more than 8 changed words, since its report would leave some out.
pub fn Census.scan(self, reading: Reading) -> Outcome {
  widespread = @widespread_in(reading)
  listed = widespread.filter(value => not value.repeats(widespread))
  var lines = reading.lines()
  for value in listed.first_items(8) {
    lines.push("widespread {@count(value)} machines have {value.describe()}")
  }

  if listed.size > 8 { lines.push("widespread and {listed.size - 8} more") }
  row = reading.row(not widespread.is_empty())
  if row == :needless_flip { lines.push(crashes_anyway) }
  Outcome { row, lines, widespread }
}

// The rest decides nothing. It names the turns that the rules took, so that a test can tell that
// each was tried.
pub type Turn =
  | repair_from_code
  | bit_put_down_to_chance
  | bit_shared_though_rare
  | bit_lost_in_background
  | bit_left_out
  | word_listed
  | word_left_out
  | word_under_a_quarter
  | word_did_not_count

pub fn Census.turns(self, reading: Reading) -> List<Turn> {
  widespread = @widespread_in(reading)
  var turns = reading.bad_values().filter_map(value => @turn_of(value, widespread))
  if reading.place == :code and not reading.repair_bits.is_empty() { turns.push(:repair_from_code) }
  for word in reading.changed {
    is_on_enough = @count(:word_anywhere(word.dumped)) >= max(10, @many)
    if is_on_enough and not reading.flipped_words().has(word.dumped) {
      turns.push(:word_did_not_count)
    }
  }

  turns
}

// Only a value that's on enough machines gets as far as a rule for chance.
fn Census.turn_of(self, value: BadValue, widespread: [BadValue]) -> Turn? {
  machines = @count(value)
  if machines < @many { return none }
  match value {
    :pointer_bit(_, _) if not widespread.has(value) => :bit_put_down_to_chance
    :pointer_bit(offset, _) if not @is_quarter_of_machines(machines, offset) =>
      :bit_shared_though_rare
    :bit_anywhere(_) | :word_anywhere(_) if machines < 10 => none
    :bit_anywhere(_) if not widespread.has(value) => :bit_lost_in_background
    :bit_anywhere(_) if value.repeats(widespread) => :bit_left_out
    :word_anywhere(_) if not widespread.has(value) => :word_under_a_quarter
    :word_anywhere(_) => if value.repeats(widespread) { :word_left_out } else { :word_listed }
    else => none
  }
}
