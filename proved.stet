// The rules that users rely on most, stated of the public calls alone. This file is only here for
// its proofs, and the package's users can't import it.

import ./lockstep {
  Bit, BitValue, Effect, Instruction, InvalidProgram, Output, Pair, Register, Settings, Side,
}
import ./machine/meaning { undisturbed, word_after }

pub type Action =
  | run(Size)
  | feed(List<u16>)
  | take_back(Size)
  | flip(Register, Bit)
  | stick(Register, Bit, BitValue)
  | free(Register, Bit)
  | reset

// A pair, the inputs that it has accepted and not given back, and all that it has reported, since
// its last reset.
pub data Session { pair: Pair, inputs: List<u16> = [], outputs: List<Output> = [] }

// Makes any calls on a new pair, with every flip and stuck bit in the same core.
pub fn run_with_one_faulty_core(
  program: [Instruction],
  settings: Settings,
  side: Side,
  actions: [Action],
) -> Session fails InvalidProgram {
  claim if program.size <= 65_536 { succeeds }
  claim if succeeds { result.matches_one_core(program) }

  claim if succeeds {
    result.is_correct() and result.pair.faults_are_in(side) and result.pair.is_apart_when_promised()
  }

  var session = Session { pair: Pair(lockstep.encode(program), settings) }
  for action in actions {
    invariant session.pair.source() == program
      and session.is_correct()
      and session.pair.faults_are_in(side)
      and session.pair.is_apart_when_promised()

    session.take_action(action, side)
  }

  session
}

// Flips the same bit in both cores, of a pair that any such calls have left with no fault, and then
// makes any calls that aren't faults.
pub fn Session.flip_both_cores(edit self, register: Register, bit: Bit, actions: [Action]) {
  proved require @is_correct() and @pair.is_faultless()
  proved require @pair.is_apart_when_promised() and not @pair.has_just_started()
  proved require @pair.settings.check_interval == 1
  proved require every action in actions { action is :run(_) | :feed(_) | :take_back(_) | :reset }
  claim @matches_one_core((old @pair).source())

  @pair.flip(:lead, register, bit) catch _ {}
  @pair.flip(:trail, register, bit) catch _ {}
  for action in actions {
    invariant @pair.source() == (old @pair).source() and @pair.is_protected() and @is_correct()

    @take_action(action, :lead)
  }
}

fn Session.take_action(edit self, action: Action, side: Side) {
  claim if (old self).is_correct() and (old @pair).faults_are_in(side) {
    @is_correct() and @pair.faults_are_in(side)
  }

  claim if (old @pair).is_protected()
      and (old self).is_correct()
      and action is not :flip(_, _) | :stick(_, _, _) {
    @pair.is_protected() and @is_correct()
  }

  claim if (old @pair).is_valid() and (old @pair).is_apart_when_promised() {
    @pair.is_apart_when_promised()
  }

  claim @pair.source() == (old @pair).source()

  match action {
    :run(cycles) => @outputs.extend(@pair.run(cycles).outputs)
    :feed(values) => {
      @pair.feed(values) catch _ { return }
      @inputs.extend(values)
    }
    :take_back(count) => {
      taken = @pair.take_back(count) catch _ { return }
      @inputs.truncate(@inputs.size - taken.size)
    }
    :flip(register, bit) => @pair.flip(side, register, bit) catch _ {}
    :stick(register, bit, value) => @pair.stick(side, register, bit, value) catch _ {}
    :free(register, bit) => @pair.free(side, register, bit) catch _ {}
    :reset => {
      @pair.reset()
      @inputs.clear()
      @outputs.clear()
    }
  }
}

spec fn Session.is_correct(self) -> Bool { @pair.is_correct_for(@inputs, @outputs) }

// Whether the pair has done just what one undisturbed core does in as many instructions.
spec fn Session.matches_one_core(self, program: [Instruction]) -> Bool {
  core = undisturbed(program, @inputs, @pair.instructions_done())
  next = core.next_step(program, @inputs).effect

  @outputs.map(output => Effect.output(output.device, output.value))
      == core.writes.filter(write => write is :output(_, _))
    and (every address: u16 { @pair.read(address) == word_after(core.writes, address) })
    and @pair.inputs_consumed() == core.state.inputs_read
    and @pair.instructions_done() == core.state.instructions_done
    and match @pair.status {
      :running | :safe_stop => true
      :waiting => next == :wait
      :halted => next == :halt
      :trapped => next == :trap
    }
}
