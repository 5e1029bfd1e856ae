// The instruction set of the invented core, and its encoding as bytes.
//
// An instruction is four bytes: its opcode, two registers (the first in the high half of the byte),
// and a 16-bit number with its low byte first. Fields that it doesn't use are written as 0.

must only panic explicitly

const instruction_size = 4

// The program counter has 16 bits, and counts instructions.
const max_instructions = 1 << 16

// The program counter is a register like the others. An instruction that reads it gets the position
// of the next instruction, and one that writes it jumps.
pub type Register = r0 | r1 | r2 | r3 | r4 | r5 | r6 | pc

// The position of a bit in a register, where 0 is the lowest.
pub type Bit = u8 where it < 16

// Arithmetic is unsigned, wraps at 16 bits, and leaves its result in the first register.
pub type Instruction =
  | halt
  | set(Register, u16)
  | move(Register, Register)
  | add(Register, Register)
  | add_number(Register, u16)
  | subtract(Register, Register)
  | multiply(Register, Register)
  | bit_and(Register, Register)
  | bit_or(Register, Register)
  | bit_xor(Register, Register)
  | shift_left(Register, Bit)
  | shift_right(Register, Bit)
  | load(Register, Register, u16)  // The address is the second register plus the number.
  | store(Register, Register, u16)
  | input(Register)
  | output(Register, u16)  // The number names the device.
  | jump(u16)
  | call(Register, u16)  // Keeps the return position in the register.
  | jump_if_equal(Register, Register, u16)
  | jump_if_not_equal(Register, Register, u16)
  | jump_if_less(Register, Register, u16)

// Why some bytes aren't a program. A position counts instructions, from 0.
pub type InvalidProgram = too_long | cut_off | unknown_instruction(Int)

InvalidProgram is Shown {
  fn text(self) -> Text {
    match self {
      :too_long => "the program has more than {max_instructions} instructions"
      :cut_off => "the program ends in the middle of an instruction"
      :unknown_instruction(position) => "instruction {position} isn't one that the cores know"
    }
  }
}

// Returns the byte program for these instructions.
pub fn encode(instructions: [Instruction]) -> List<u8> {
  claim spells(result, instructions)

  var bytes = List<u8>()
  for instruction in instructions {
    proof reads_back(instruction)
    bytes.extend(instruction.bytes())
  }

  bytes
}

// Returns the instructions of a byte program.
pub fn decode(bytes: [u8]) -> List<Instruction> fails InvalidProgram {
  claim if succeeds { spells(bytes, result) and result.size <= 65_536 }
  claim every program: List<Instruction> {
    if spells(bytes, program) and program.size <= 65_536 { succeeds and result == program }
  }

  if bytes.size > max_instructions * instruction_size { fail :too_long }
  if bytes.size % instruction_size != 0 { fail :cut_off }

  var instructions = List<Instruction>()
  for position in 0..bytes.size / instruction_size {
    at = position * instruction_size
    instruction = from_bytes([bytes[at], bytes[at + 1], bytes[at + 2], bytes[at + 3]])
    instructions.push(instruction else fail :unknown_instruction(position))
  }

  instructions
}

// Whether these bytes are that program, and nothing more.
pub spec fn spells(bytes: [u8], program: [Instruction]) -> Bool {
  bytes.size == 4 * program.size
    and every position in 0..program.size { instruction_at(bytes, position) == program[position] }
}

spec fn instruction_at(bytes: [u8], position: Int) -> Instruction? {
  at = 4 * position
  if at < 0 or at + 4 > bytes.size { return none }
  from_bytes([bytes[at], bytes[at + 1], bytes[at + 2], bytes[at + 3]])
}

fn Instruction.bytes(self) -> [u8; instruction_size] {
  match self {
    :halt => pack(0, :r0, :r0, 0)
    :set(a, number) => pack(1, a, :r0, number)
    :move(a, b) => pack(2, a, b, 0)
    :add(a, b) => pack(3, a, b, 0)
    :add_number(a, number) => pack(4, a, :r0, number)
    :subtract(a, b) => pack(5, a, b, 0)
    :multiply(a, b) => pack(6, a, b, 0)
    :bit_and(a, b) => pack(7, a, b, 0)
    :bit_or(a, b) => pack(8, a, b, 0)
    :bit_xor(a, b) => pack(9, a, b, 0)
    :shift_left(a, count) => pack(10, a, :r0, count)
    :shift_right(a, count) => pack(11, a, :r0, count)
    :load(a, b, offset) => pack(12, a, b, offset)
    :store(a, b, offset) => pack(13, a, b, offset)
    :input(a) => pack(14, a, :r0, 0)
    :output(a, device) => pack(15, a, :r0, device)
    :jump(target) => pack(16, :r0, :r0, target)
    :call(a, target) => pack(17, a, :r0, target)
    :jump_if_equal(a, b, target) => pack(18, a, b, target)
    :jump_if_not_equal(a, b, target) => pack(19, a, b, target)
    :jump_if_less(a, b, target) => pack(20, a, b, target)
  }
}

fn pack(opcode: u8, a: Register, b: Register, number: u16) -> [u8; instruction_size] {
  [opcode, u8(Int(a) * 16 + Int(b)), u8(number % 256), u8(number / 256)]
}

fn from_bytes(bytes: [u8; instruction_size]) -> Instruction? {
  a = try Register.all.get(bytes[1] / 16)
  b = try Register.all.get(bytes[1] % 16)
  number = u16(bytes[2]) + u16(bytes[3]) * 256

  match bytes[0] {
    0 => :halt
    1 => :set(a, number)
    2 => :move(a, b)
    3 => :add(a, b)
    4 => :add_number(a, number)
    5 => :subtract(a, b)
    6 => :multiply(a, b)
    7 => :bit_and(a, b)
    8 => :bit_or(a, b)
    9 => :bit_xor(a, b)
    10 => :shift_left(a, try Bit.of(number))
    11 => :shift_right(a, try Bit.of(number))
    12 => :load(a, b, number)
    13 => :store(a, b, number)
    14 => :input(a)
    15 => :output(a, number)
    16 => :jump(number)
    17 => :call(a, number)
    18 => :jump_if_equal(a, b, number)
    19 => :jump_if_not_equal(a, b, number)
    20 => :jump_if_less(a, b, number)
    else => none
  }
}

pub proof fn reads_back(instruction: Instruction) {
  claim from_bytes(instruction.bytes()) == instruction
}
