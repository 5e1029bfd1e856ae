// One core. It changes only its own registers, and hands back each write for the pair to judge.

must only panic explicitly

import ./instructions { Bit, Instruction, Register }
import ./meaning { State, Step }
import ./stuck { StuckBits, bit_of }

// An address has 16 bits.
pub const memory_words = 1 << 16

// What a core asks of the world outside it in one cycle.
pub type Effect =
  | nothing
  | store(u16, u16)   // An address, and a value.
  | output(u16, u16)  // A device, and a value.
  | wait              // It needs an input, and there is none.
  | halt
  | trap  // Its program counter is outside the program.

// All that a core holds, which is also all that a checkpoint holds. The two counts belong to the
// checking hardware, so neither a program nor a flip can write them.
pub type Core {
  registers: [u16; 8] = [0; 8],
  pub readonly inputs_read: Size = 0,
  pub readonly instructions_done: Size = 0,
}

pub fn Core.new() -> Core { Core {} }

pub spec fn Core.state(self) -> State {
  State { registers: @registers, inputs_read: @inputs_read, instructions_done: @instructions_done }
}

pub fn Core.get(self, register: Register) -> u16 { @registers[Int(register)] }

fn Core.set(edit self, register: Register, value: u16) { @registers[Int(register)] = value }

pub fn Core.flip(edit self, register: Register, bit: Bit) {
  claim @inputs_read == old @inputs_read and @instructions_done == old @instructions_done
  claim every other: Register {
    (@get(other) ^ (old self).get(other)) == if other == register { 1 << bit } else { 0 }
  }

  @set(register, @get(register) ^ (u16(1) << bit))
}

// Flips each stuck bit that has the other value, and says whether there was any.
pub fn Core.force(edit self, stuck_bits: StuckBits) -> Bool {
  claim @inputs_read == old @inputs_read and @instructions_done == old @instructions_done
  claim result == (self != old self)
  claim if stuck_bits.is_empty() { not result }
  claim every register: Register, bit: Bit {
    bit_of(@get(register), bit)
      == (stuck_bits.value(register, bit) else bit_of((old self).get(register), bit))
  }

  before = @registers
  @registers = stuck_bits.forced(before)
  @registers != before
}

// Runs one cycle. `load` reads an address, and `input` is given the count of inputs read so far.
//
// A core that waits, halts or traps stays as it is, and so asks for the same thing in the next
// cycle. That keeps the two cores the same distance apart whatever the program does.
pub inline fn Core.step(
  edit self,
  program: [Instruction],
  load: fn(u16) -> u16,
  input: fn(Size) -> u16?,
) -> Effect {
  spec before = (old self).state()

  claim Step { state: @state(), effect: result }
    == before.step(program, load(before.load_address(program)), input(old @inputs_read))

  position = @get(:pc)
  instruction = program.get(position) else return :trap
  @set(:pc, position +% 1)

  var effect = Effect.nothing
  match instruction {
    :halt => return @stay_at(position, :halt)
    :set(a, number) => @set(a, number)
    :move(a, b) => @set(a, @get(b))
    :add(a, b) => @set(a, @get(a) +% @get(b))
    :add_number(a, number) => @set(a, @get(a) +% number)
    :subtract(a, b) => @set(a, @get(a) -% @get(b))
    :multiply(a, b) => @set(a, @get(a) *% @get(b))
    :bit_and(a, b) => @set(a, @get(a) & @get(b))
    :bit_or(a, b) => @set(a, @get(a) | @get(b))
    :bit_xor(a, b) => @set(a, @get(a) ^ @get(b))
    :shift_left(a, count) => @set(a, @get(a) <<% count)
    :shift_right(a, count) => @set(a, @get(a) >> count)
    :load(a, b, offset) => @set(a, load(@get(b) +% offset))
    :store(a, b, offset) => effect = :store(@get(b) +% offset, @get(a))
    :input(a) => {
      value = input(@inputs_read) else return @stay_at(position, :wait)
      @set(a, value)
      @inputs_read += 1
    }
    :output(a, device) => effect = :output(device, @get(a))
    :jump(target) => @set(:pc, target)
    :call(a, target) => {
      @set(a, @get(:pc))
      @set(:pc, target)
    }
    :jump_if_equal(a, b, target) => if @get(a) == @get(b) { @set(:pc, target) }
    :jump_if_not_equal(a, b, target) => if @get(a) != @get(b) { @set(:pc, target) }
    :jump_if_less(a, b, target) => if @get(a) < @get(b) { @set(:pc, target) }
  }

  @instructions_done += 1
  effect
}

fn Core.stay_at(edit self, position: u16, effect: Effect) -> Effect {
  @set(:pc, position)
  effect
}
