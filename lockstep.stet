// A processor that checks itself, by running one program on two cores.

pub module

must only panic explicitly

import ./machine/instructions

pub type Bit = instructions.Bit
pub type Instruction = instructions.Instruction
pub type InvalidProgram = instructions.InvalidProgram
pub type Register = instructions.Register

// Returns the byte program for these instructions.
pub fn encode(program: [Instruction]) -> List<u8> { instructions.encode(program) }
