// What each instruction does, written out from the README for claims to use. None of this is built,
// and it shares no code with the core that's checked against it.

import ./core { Effect }
import ./instructions { Instruction, Register }

// A core, with counts that can't overflow.
pub spec data State {
  registers: [u16; 8] = [0; 8],
  inputs_read: Int = 0,
  instructions_done: Int = 0,
}

// Where one cycle leaves a core, and what the core asks for.
pub spec data Step { state: State, effect: Effect = :nothing }

// One cycle. `loaded` is the word at `load_address`, and `input` is the next input, if any.
pub spec fn State.step(self, program: [Instruction], loaded: u16, input: u16?) -> Step {
  opaque

  // A core either stays as it is, or runs one instruction, which may read one input.
  claim if result.effect is :wait | :halt | :trap {
    result.state == self
  } else {
    result.state.instructions_done == @instructions_done + 1
  }

  claim result.state.inputs_read == @inputs_read
    or (result.state.inputs_read == @inputs_read + 1 and input is not none)
  claim if result.effect == :wait { input is none }

  instruction = program.get(@get(:pc)) else return Step { state: self, effect: :trap }
  next = @advanced()
  match instruction {
    :halt => Step { state: self, effect: :halt }
    :set(a, number) => next.computing(a, number)
    :move(a, b) => next.computing(a, next.get(b))
    :add(a, b) => next.computing(a, next.get(a) + next.get(b))
    :add_number(a, number) => next.computing(a, next.get(a) + number)
    :subtract(a, b) => next.computing(a, next.get(a) - next.get(b))
    :multiply(a, b) => next.computing(a, next.get(a) * next.get(b))
    :bit_and(a, b) => next.computing(a, next.get(a) & next.get(b))
    :bit_or(a, b) => next.computing(a, next.get(a) | next.get(b))
    :bit_xor(a, b) => next.computing(a, next.get(a) ^ next.get(b))
    :shift_left(a, count) => next.computing(a, next.get(a) << count)
    :shift_right(a, count) => next.computing(a, next.get(a) >> count)
    :load(a, _, _) => next.computing(a, loaded)
    :store(a, b, offset) => Step {
      state: next,
      effect: :store(word(next.get(b) + offset), next.get(a)),
    }
    :input(a) => {
      value = input else return Step { state: self, effect: :wait }
      State { ..next, inputs_read: @inputs_read + 1 }.computing(a, value)
    }
    :output(a, device) => Step { state: next, effect: :output(device, next.get(a)) }
    :jump(target) => next.computing(:pc, target)
    :call(a, target) => next.computing(a, next.get(:pc)).state.computing(:pc, target)
    :jump_if_equal(a, b, target) => next.jumping_if(next.get(a) == next.get(b), target)
    :jump_if_not_equal(a, b, target) => next.jumping_if(next.get(a) != next.get(b), target)
    :jump_if_less(a, b, target) => next.jumping_if(next.get(a) < next.get(b), target)
  }
}

// The address that the next instruction reads, if it's a load.
pub spec fn State.load_address(self, program: [Instruction]) -> u16 {
  opaque

  :load(_, b, offset) = (program.get(@get(:pc)) else :halt) else return 0
  word(@advanced().get(b) + offset)
}

// A core that's on its own, with every store and output that it has made.
pub spec data Machine { state: State = State {}, writes: List<Effect> = [] }

pub spec fn Machine.step(self, program: [Instruction], input: u16?) -> Step {
  @state.step(program, word_after(@writes, @state.load_address(program)), input)
}

pub spec fn Machine.after(self, step: Step) -> Machine {
  Machine { state: step.state, writes: with_write(@writes, step.effect) }
}

// Its next step, if these are all the inputs from the first on.
pub spec fn Machine.next_step(self, program: [Instruction], inputs: [u16]) -> Step {
  @step(program, inputs.get(@state.inputs_read))
}

// One core that nobody disturbs, after this many cycles.
pub spec fn undisturbed(program: [Instruction], inputs: [u16], cycles: Int) -> Machine {
  claim 0 <= result.state.instructions_done <= max(cycles, 0) and result.state.inputs_read >= 0

  if cycles <= 0 { return Machine {} }
  machine = undisturbed(program, inputs, cycles - 1)
  machine.after(machine.next_step(program, inputs))
}

// Whether it's just what that core would be after as many instructions.
pub spec fn Machine.is_undisturbed(self, program: [Instruction], inputs: [u16]) -> Bool {
  opaque

  self == undisturbed(program, inputs, @state.instructions_done)
}

// Adds the effect if it's a store or an output.
pub spec fn with_write(writes: [Effect], effect: Effect) -> [Effect] {
  if effect is :store(_, _) | :output(_, _) { writes + [effect] } else { writes }
}

// What an address holds after these writes.
pub spec fn word_after(writes: [Effect], address: u16) -> u16 {
  last = writes.last() else return 0
  if last is :store(written, value) and written == address { return value }
  word_after(writes[..writes.size - 1], address)
}

spec fn State.get(self, register: Register) -> u16 { @registers[Int(register)] }

// An instruction sees the program counter already moved on.
spec fn State.advanced(self) -> State {
  State { ..@computing(:pc, @get(:pc) + 1).state, instructions_done: @instructions_done + 1 }
}

spec fn State.computing(self, register: Register, value: Int) -> Step {
  var registers = @registers
  registers[Int(register)] = word(value)
  Step { state: State { ..self, registers } }
}

spec fn State.jumping_if(self, is_taken: Bool, target: u16) -> Step {
  if is_taken { @computing(:pc, target) } else { Step { state: self } }
}

spec fn word(value: Int) -> u16 { u16((value % 65_536 + 65_536) % 65_536) }

// A step keeps a core undisturbed, even if the next input is held back from it.
pub proof fn step_is_harmless(
  machine: Machine,
  program: [Instruction],
  inputs: [u16],
  input: u16?,
) {
  require input is none or input == inputs.get(machine.state.inputs_read)
  claim if machine.is_undisturbed(program, inputs) {
    machine.after(machine.step(program, input)).is_undisturbed(program, inputs)
  }

  ignores_unneeded_input(machine, program, inputs.get(machine.state.inputs_read))
}

// Later inputs don't change what a core has done so far.
pub proof fn feeding_is_harmless(
  machine: Machine,
  program: [Instruction],
  inputs: [u16],
  more: [u16],
) {
  claim if machine.is_undisturbed(program, inputs) {
    machine.is_undisturbed(program, inputs + more)
  }

  ignores_later_inputs(program, inputs, more, machine.state.instructions_done)
}

proof fn ignores_later_inputs(program: [Instruction], inputs: [u16], more: [u16], cycles: Int) {
  claim if undisturbed(program, inputs, cycles).state.instructions_done == cycles {
    undisturbed(program, inputs + more, cycles) == undisturbed(program, inputs, cycles)
  }

  if cycles > 0 {
    machine = undisturbed(program, inputs, cycles - 1)
    ignores_later_inputs(program, inputs, more, cycles - 1)
    ignores_unneeded_input(machine, program, (inputs + more).get(machine.state.inputs_read))
  }
}

// Nor does losing the inputs that it hasn't read.
pub proof fn taking_back_is_harmless(
  machine: Machine,
  program: [Instruction],
  inputs: [u16],
  kept: Int,
) {
  require 0 <= kept <= inputs.size, machine.state.inputs_read <= kept
  claim if machine.is_undisturbed(program, inputs) {
    machine.is_undisturbed(program, inputs[..kept])
  }

  ignores_unread_inputs(program, inputs, kept, machine.state.instructions_done)
}

proof fn ignores_unread_inputs(program: [Instruction], inputs: [u16], kept: Int, cycles: Int) {
  require 0 <= kept <= inputs.size
  claim if undisturbed(program, inputs, cycles).state.inputs_read <= kept {
    undisturbed(program, inputs[..kept], cycles) == undisturbed(program, inputs, cycles)
  }

  if cycles > 0 {
    machine = undisturbed(program, inputs, cycles - 1)
    ignores_unread_inputs(program, inputs, kept, cycles - 1)
    ignores_unread_input(machine, program, inputs.get(machine.state.inputs_read))
  }
}

// A step that doesn't count an input as read is the same without it.
proof fn ignores_unread_input(machine: Machine, program: [Instruction], input: u16?) {
  claim if machine.step(program, input).state.inputs_read == machine.state.inputs_read {
    machine.step(program, none) == machine.step(program, input)
  }
}

// Only an instruction that would wait without an input looks at it.
proof fn ignores_unneeded_input(machine: Machine, program: [Instruction], input: u16?) {
  claim if machine.step(program, none).effect != :wait {
    machine.step(program, input) == machine.step(program, none)
  }
}
