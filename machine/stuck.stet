// The bits of one core's registers that are stuck. They're kept apart from the core, since broken
// hardware isn't put right by going back to a checkpoint.

must only panic explicitly

import ./instructions { Bit, Register }

pub type BitValue = u8 where it <= 1

// For each register, a mask of the bits that are stuck at each value. No bit is in both.
pub type StuckBits { at_0: [u16; 8] = [0; 8], at_1: [u16; 8] = [0; 8] }

pub fn StuckBits.new() -> StuckBits { StuckBits {} }

pub fn StuckBits.is_empty(self) -> Bool { self == StuckBits {} }

pub fn StuckBits.stick(edit self, register: Register, bit: Bit, value: BitValue) {
  @free(register, bit)
  edit masks = if value == 0 { @at_0 } else { @at_1 }
  masks[Int(register)] |= u16(1) << bit
}

pub fn StuckBits.free(edit self, register: Register, bit: Bit) {
  @at_0[Int(register)] &= ~(u16(1) << bit)
  @at_1[Int(register)] &= ~(u16(1) << bit)
}

// Returns these registers with each stuck bit at its value.
pub fn StuckBits.forced(self, registers: [u16; 8]) -> [u16; 8] {
  var forced = registers
  for at in 0..8 { forced[at] = (registers[at] & ~@at_0[at]) | @at_1[at] }
  forced
}
