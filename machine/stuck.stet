// The bits of one core's registers that are stuck. They're kept apart from the core, since broken
// hardware isn't put right by going back to a checkpoint.

must only panic explicitly

import ./instructions { Bit, Register }

pub type BitValue = u8 where it <= 1

// For each register, a mask of the bits that are stuck at each value. No bit is in both.
pub type StuckBits { at_0: [u16; 8] = [0; 8], at_1: [u16; 8] = [0; 8] }

pub fn StuckBits.new() -> StuckBits { StuckBits {} }

pub spec fn bit_of(word: u16, bit: Bit) -> BitValue {
  if (word >> bit) & 1 == 1 { 1 } else { 0 }
}

// The value that a bit is stuck at, if it is.
pub spec fn StuckBits.value(self, register: Register, bit: Bit) -> BitValue? {
  if bit_of(@at_1[Int(register)], bit) == 1 { return 1 }
  if bit_of(@at_0[Int(register)], bit) == 1 { 0 } else { none }
}

pub fn StuckBits.is_empty(self) -> Bool {
  claim every register: Register, bit: Bit {
    if result { @value(register, bit) is none }
  }

  self == StuckBits {}
}

pub fn StuckBits.stick(edit self, register: Register, bit: Bit, value: BitValue) {
  claim not @is_empty()
  claim every other: Register, place: Bit {
    @value(other, place)
      == if other == register and place == bit { value } else { (old self).value(other, place) }
  }

  @free(register, bit)
  edit masks = if value == 0 { @at_0 } else { @at_1 }
  masks[Int(register)] |= u16(1) << bit
}

pub fn StuckBits.free(edit self, register: Register, bit: Bit) {
  claim if (old self).is_empty() { @is_empty() }
  claim every other: Register, place: Bit {
    @value(other, place)
      == if other == register and place == bit { none } else { (old self).value(other, place) }
  }

  @at_0[Int(register)] &= ~(u16(1) << bit)
  @at_1[Int(register)] &= ~(u16(1) << bit)
}

// Returns these registers with each stuck bit at its value.
pub fn StuckBits.forced(self, registers: [u16; 8]) -> [u16; 8] {
  claim if @is_empty() { result == registers }
  claim every register: Register, bit: Bit {
    bit_of(result[Int(register)], bit)
      == (@value(register, bit) else bit_of(registers[Int(register)], bit))
  }

  var forced = registers
  for at in 0..8 { forced[at] = (registers[at] & ~@at_0[at]) | @at_1[at] }
  forced
}
