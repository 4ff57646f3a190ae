// Decodes, encodes and prints Wren's instructions.
must not panic

import ./machine { Register }

// The word in memory at a register's value plus a displacement.
pub data Operand { base: Register, displacement: i16 }

pub type Instruction =
  | add(to: Register, source: Register, amount: i16)
  | high(to: Register, half: u16)
  | low(to: Register, half: u16)
  | load(to: Register, operand: Operand)
  | store(source: Register, operand: Operand)
  | call(Operand)
  | branch(condition: Register, distance: i16)
  | jump(Register)
  | trap(u16)

// Returns none for an illegal word.
pub fn decode(word: u32) -> Instruction? {
  // Every bit matters, so a flipped bit never leaves an instruction looking the same.
  claim if result is some(decoded) { decoded.encode() == word }

  // The words that can fault are just those that MACHINE.md says.
  claim (result is not none) == is_legal(word)
  claim (result is some(:trap(_))) == is_trap(word)
  claim match result?.operand() {
    some(used) => is_access(word)
      and used.base == base_register(word)
      and used.displacement == displacement(word)
    none => not is_access(word)
  }

  a = u8((word >> 20) & 0xf)
  b = u8((word >> 16) & 0xf)
  n = u16.wrap(word)
  operand = Operand { base: b, displacement: i16.wrap(n) }
  match word >> 24 {
    0x11 => :add(a, b, i16.wrap(n))
    0x12 if b == 0 => :high(a, n)
    0x13 if b == 0 => :low(a, n)
    0x20 => :load(a, operand)
    0x21 => :store(a, operand)
    0x22 if a == 0 => :call(operand)
    0x30 if b == 0 => :branch(a, i16.wrap(n))
    0x31 if a == 0 and n == 0 => :jump(b)
    0x3f if a == 0 and b == 0 => :trap(n)
    else => none
  }
}

pub spec fn is_legal(word: u32) -> Bool {
  match word >> 24 {
    0x11 | 0x20 | 0x21 => true
    0x12 | 0x13 | 0x30 => (word & 0x0f_0000) == 0
    0x22 => (word & 0xf0_0000) == 0
    0x31 => (word & 0xf0_ffff) == 0
    0x3f => (word & 0xff_0000) == 0
    else => false
  }
}

pub spec fn is_trap(word: u32) -> Bool { is_legal(word) and (word >> 24) == 0x3f }
pub spec fn is_access(word: u32) -> Bool { is_legal(word) and 0x20 <= (word >> 24) <= 0x22 }
pub spec fn base_register(word: u32) -> Int { word / 65_536 % 16 }

pub spec fn displacement(word: u32) -> Int {
  n = Int(word) % 65_536
  if n < 32_768 { n } else { n - 65_536 }
}

pub fn Instruction.encode(self) -> u32 {
  match self {
    :add(to, source, amount) => pack(0x11, to, source, u16.wrap(amount))
    :high(to, half) => pack(0x12, to, 0, half)
    :low(to, half) => pack(0x13, to, 0, half)
    :load(to, operand) => pack(0x20, to, operand.base, u16.wrap(operand.displacement))
    :store(source, operand) => pack(0x21, source, operand.base, u16.wrap(operand.displacement))
    :call(operand) => pack(0x22, 0, operand.base, u16.wrap(operand.displacement))
    :branch(condition, distance) => pack(0x30, condition, 0, u16.wrap(distance))
    :jump(target) => pack(0x31, 0, target, 0)
    :trap(number) => pack(0x3f, 0, 0, number)
  }
}

fn pack(opcode: u8, a: Register, b: Register, n: u16) -> u32 {
  (u32(opcode) << 24) | (u32(a) << 20) | (u32(b) << 16) | u32(n)
}

pub proof fn every_instruction_decodes(instruction: Instruction) {
  claim decode(instruction.encode()) == instruction
}

// Returns none if the instruction doesn't touch memory.
pub fn Instruction.operand(self) -> Operand? {
  match self {
    :load(_, operand) | :store(_, operand) | :call(operand) => operand
    :add(_, _, _) | :high(_, _) | :low(_, _) | :branch(_, _) | :jump(_) | :trap(_) => none
  }
}

fn Operand.text(self) -> Text { "[r{@base}{with_sign(@displacement)}]" }

fn with_sign(n: i16) -> Text {
  if n < 0 { "{n}" } else { "+{n}" }
}

pub fn disassemble(word: u32) -> Text {
  decoded = decode(word) else return "illegal"
  match decoded {
    :add(to, source, amount) => "add r{to}, r{source}, {amount}"
    :high(to, half) => "high r{to}, 0x{half.hex(4)}"
    :low(to, half) => "low r{to}, 0x{half.hex(4)}"
    :load(to, operand) => "load r{to}, {operand.text()}"
    :store(source, operand) => "store r{source}, {operand.text()}"
    :call(operand) => "call {operand.text()}"
    :branch(condition, distance) => "branch r{condition}, {with_sign(distance)}"
    :jump(target) => "jump r{target}"
    :trap(number) => "trap {number}"
  }
}
