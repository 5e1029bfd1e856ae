// Random programs, inputs, take-backs, flips and stuck bits, compared with the plain processor.

import random { Rng }

import lockstep { Bit, BitValue, Instruction, Output, Pair, Register, Settings, Side, encode }

import ./generators { Scale, random_program, random_register, random_settings, reading_program }
import ./plain { Machine, PlainPair }

type Action =
  | run(Size)
  | feed(u16)
  | take_back(Size)
  | flip(Side, Register, Bit)
  | stick(Side, Register, Bit, BitValue)
  | free(Side, Register, Bit)

// Stuck bits soon stop most pairs, so runs with flips alone get further.
type Faults = flips | flips_and_stuck_bits

// Taking inputs back can empty the queue and undo flips, so some runs do without it.
type Feeding = all_stay | some_come_back

// The bits are mostly the same few, so that flips sometimes cancel or hit both cores alike.
fn random_action(
  edit rng: Rng,
  sides: [Side],
  scale: Scale,
  faults: Faults,
  feeding: Feeding,
) -> Action {
  bit = Bit(rng.below(if rng.chance(0.8) { 2 } else { 16 }))
  register = if rng.chance(0.2) { Register.pc } else { random_register(edit rng) }
  match rng.below(6) {
    0 if scale == :long and rng.chance(0.7) => :run(rng.below(300))
    0 if rng.choice(sides) is some(side) => :flip(side, register, bit)
    1 | 2 => :feed(u16(rng.below(65_536)))
    3 if faults == :flips_and_stuck_bits and rng.choice(sides) is some(side) => match rng.below(8) {
      0 => :stick(side, register, bit, BitValue(rng.below(2)))
      else => :free(side, register, bit)
    }
    4 if feeding == :some_come_back and rng.chance(0.5) => {
      :take_back(rng.below(if rng.chance(0.7) { 3 } else { 30 }))
    }
    else => :run(rng.below(12))
  }
}

test "the pair matches the plain one cycle for cycle, with faults in both cores" (seed: u64) {
  scale = each(Scale.all)
  faults = each(Faults.all)
  feeding = each(Feeding.all)
  var rng = random.new(seed)
  program = random_program(edit rng, scale)
  settings = random_settings(edit rng, scale)
  var pair = Pair(encode(program), settings), plain = PlainPair(program, settings)
  for _ in 0..100 {
    match random_action(edit rng, Side.all, scale, faults, feeding) {
      :run(cycles) => expect pair.run(cycles) == plain.run(cycles)
      :feed(value) => {
        pair.feed([value])
        plain.feed(value)
      }
      :take_back(count) => expect pair.take_back(count) == plain.take_back(count)
      :flip(side, register, bit) => {
        pair.flip(side, register, bit)
        plain.flip(side, register, bit)
      }
      :stick(side, register, bit, value) => {
        pair.stick(side, register, bit, value)
        plain.stick(side, register, bit, value)
      }
      :free(side, register, bit) => {
        pair.free(side, register, bit)
        plain.free(side, register, bit)
      }
    }

    expect pair.status == plain.status and pair.cycle == plain.cycle
    expect_at(pair, plain.checkpoint)
    for register in Register.all {
      expect pair.register(:lead, register) == plain.lead.get(register)
      expect pair.register(:trail, register) == plain.trail.get(register)
    }

    // Neither core's unreleased stores may show.
    for address in plain.lead.memory.keys() + plain.trail.memory.keys() {
      expect pair.read(address) == plain.checkpoint.read(address)
    }

    if pair.has_stopped() {
      pair.reset()
      plain.reset()
    }
  }
}

fn expect_at(pair: Pair, machine: Machine) {
  expect pair.instructions_done() == machine.instructions_done
  expect pair.inputs_consumed() == machine.inputs_read
  for address, value in machine.memory { expect pair.read(address) == value }
}

test "faults in just one core never change what the program does" (seed: u64, side: Side?) {
  scale = each(Scale.all)
  faults = each(Faults.all)
  feeding = each(Feeding.all)
  var rng = random.new(seed)
  program = random_program(edit rng, scale)
  settings = random_settings(edit rng, scale)
  sides: List<Side> = if side is some(only) { [only] } else { [] }
  var pair = Pair(encode(program), settings), inputs = List<u16>(), outputs = List<Output>()
  for _ in 0..200 {
    if pair.has_stopped() { break }
    match random_action(edit rng, sides, scale, faults, feeding) {
      :run(cycles) => {
        report = pair.run(cycles)
        outputs.extend(report.outputs)
        expect side is not none or report.disagreements == []
        for found in report.disagreements {
          expect 1 <= found.delay <= settings.lag + settings.check_interval
        }
      }
      :feed(value) => {
        pair.feed([value])
        inputs.push(value)
      }
      :take_back(count) => {
        kept = max(inputs.size - count, pair.inputs_consumed())
        expect pair.take_back(count) == inputs.split_off(kept)
      }
      :flip(flipped, register, bit) => pair.flip(flipped, register, bit)
      :stick(stuck, register, bit, value) => pair.stick(stuck, register, bit, value)
      :free(freed, register, bit) => pair.free(freed, register, bit)
    }
  }

  expect_undisturbed(pair, program, inputs, outputs)
}

// Compares the pair with one core that nobody disturbs, run just as far.
fn expect_undisturbed(pair: Pair, program: [Instruction], inputs: [u16], outputs: [Output]) {
  var machine = Machine {}, expected = List<(u16, u16)>()
  for _ in 0..pair.instructions_done() {
    if machine.step(program, inputs) is :output(device, value) { expected.push((device, value)) }
  }

  expect outputs.map(output => (output.device, output.value)) == expected
  expect_at(pair, machine)
  match pair.status {
    :running | :safe_stop => {}
    :waiting => expect machine.step(program, inputs) == :wait
    :halted => expect machine.step(program, inputs) == :halt
    :trapped => expect machine.step(program, inputs) == :trap
  }
}

test "at an interval of 1, one flip in both cores at a time changes nothing" (seed: u64) {
  var rng = random.new(seed)
  program = reading_program(edit rng)
  settings = Settings { lag: rng.between(1, 6), check_interval: 1 }
  var pair = Pair(encode(program), settings), inputs = List<u16>(), outputs = List<Output>()

  // The promise leaves out cycle 0, a retry's cycle, and the time until an earlier flip is
  // compared.
  var safe_from = 1
  for _ in 0..300 {
    if pair.has_stopped() { break }
    match rng.below(4) {
      0 => {
        inputs.push(u16(rng.below(65_536)))
        pair.feed(inputs.last_items(1))
      }
      1 => inputs.truncate(inputs.size - pair.take_back(rng.between(1, 3)).size)
      2 if pair.cycle >= safe_from => {
        register = Register.all[rng.below(8)]
        bit = Bit(rng.below(16))
        for side in Side.all { pair.flip(side, register, bit) }
        safe_from = pair.cycle + settings.lag + 1
      }
      else => {
        report = pair.run(rng.between(1, 4))
        outputs.extend(report.outputs)
        for found in report.disagreements { safe_from = max(safe_from, found.cycle + 1) }
      }
    }
  }

  expect_undisturbed(pair, program, inputs, outputs)
}

// For each write that one core makes before it runs out of these inputs, how many instructions it
// has then run.
fn write_positions(program: [Instruction], inputs: [u16], cycles: Int) -> List<Int> {
  var machine = Machine {}, positions = List<Int>()
  for _ in 0..cycles {
    if machine.step(program, inputs) is :store(_, _) | :output(_, _) {
      positions.push(machine.instructions_done)
    }
  }

  positions
}

// Runs a copy of the pair, and returns the cycle in which each of those writes is released.
fn release_cycles(take pair: Pair, positions: [Int], cycles: Int) -> List<(Int, Size)> {
  var released = List<(Int, Size)>()
  for _ in 0..cycles {
    done = pair.instructions_done()
    expect pair.run(1).disagreements == []
    if pair.instructions_done() > done and positions.has(pair.instructions_done()) {
      released.push((pair.instructions_done(), pair.cycle))
    }
  }

  released
}

test "with no faults, taking back moves no write that comes before what's taken back" (seed: u64) {
  var rng = random.new(seed)
  program = reading_program(edit rng)
  settings = Settings { lag: rng.between(1, each(6, 40)), check_interval: rng.between(1, 12) }
  var pair = Pair(encode(program), settings), inputs = List<u16>()
  for _ in 0..20 {
    for _ in 0..rng.below(4) {
      inputs.push(u16(rng.below(65_536)))
      pair.feed(inputs.last_items(1))
    }

    _ = pair.run(rng.below(12))
    if pair.has_stopped() { break }

    untouched = pair
    inputs.truncate(inputs.size - pair.take_back(rng.between(1, 3)).size)
    cycles = 2 * settings.lag + 20
    positions = write_positions(program, inputs, pair.cycle + cycles)
    expect release_cycles(pair, positions, cycles) == release_cycles(untouched, positions, cycles)
  }
}
