// Random programs and settings, for random_runs.tests and by_hand.tests.

import random { Rng }

import lockstep { Bit, Instruction, Register, Settings }

pub fn random_register(edit rng: Rng) -> Register {
  if rng.below(24) == 0 {
    :pc
  } else {
    Register.all[rng.below(if rng.chance(0.8) { 3 } else { 7 })]
  }
}

// Numbers are mostly small, so that loads meet stores and jumps stay in the program.
fn random_instruction(edit rng: Rng, size: Int) -> Instruction {
  a = random_register(edit rng)
  b = random_register(edit rng)
  base = if rng.chance(0.7) { Register.r6 } else { b }
  number = u16(rng.below(if rng.chance(0.9) { 3 } else { 65_536 }))
  target = u16(rng.below(size))
  match rng.below(40) {
    0 => :halt
    1 => :set(a, number)
    2 => :move(a, b)
    3 => :add(a, b)
    4 => :subtract(a, b)
    5 => :multiply(a, b)
    6 => :bit_and(a, b)
    7 => :bit_or(a, b)
    8 => :bit_xor(a, b)
    9 => :shift_left(a, Bit(rng.below(16)))
    10 => :shift_right(a, Bit(rng.below(16)))
    11 => :jump(target)
    12 => :call(a, target)
    13 => :jump_if_equal(a, b, target)
    14 => :jump_if_not_equal(a, b, target)
    15 => :jump_if_less(a, b, target)
    16..=20 => :add_number(a, number)
    21..=25 => :load(a, base, number)
    26..=30 => :store(a, base, number)
    31..=34 => :input(a)
    else => :output(a, number)
  }
}

// On the long scale, the queue gets hundreds of entries deep.
pub type Scale = short | long

pub fn random_program(edit rng: Rng, scale: Scale) -> List<Instruction> {
  match scale {
    :short => tangled_program(edit rng)
    :long => storing_loop(edit rng)
  }
}

fn tangled_program(edit rng: Rng) -> List<Instruction> {
  size = rng.between(1, 16)
  var program = List<Instruction>()
  for _ in 0..size { program.push(random_instruction(edit rng, size)) }
  if rng.chance(0.9) { program.push(:jump(0)) }
  program
}

// One long loop over many addresses, so that a load often needs a store from deep in the queue.
fn storing_loop(edit rng: Rng) -> List<Instruction> {
  var program = List<Instruction>()
  addresses = rng.between(1, 100)
  for _ in 0..rng.between(20, 300) {
    register = Register.all[rng.below(3)]
    address = u16(rng.below(addresses))
    program.push(match rng.below(50) {
      0 => :input(register)
      1..=10 => :add_number(register, u16(rng.below(65_536)))
      11..=20 => :load(register, :r6, address)
      21..=25 => :output(register, 0)
      else => :store(register, :r6, address)
    })
  }

  program + [Instruction.jump(0)]
}

// A short loop that often reads an input, so that a core has often read the one that comes back.
pub fn reading_program(edit rng: Rng) -> List<Instruction> {
  var program = tangled_program(edit rng)
  for _ in 0..rng.between(1, 3) {
    program.insert(rng.below(program.size), :input(random_register(edit rng)))
  }

  program
}

pub fn random_settings(edit rng: Rng, scale: Scale) -> Settings {
  lag = if scale == :short { rng.between(1, 6) } else { rng.between(7, 300) }
  check_interval = rng.between(1, if scale == :long and rng.chance(0.5) { 300 } else { 12 })
  Settings { lag, check_interval, max_retries: rng.below(4) }
}
