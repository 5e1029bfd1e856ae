// Why a trial with faults in just one core is never wrong. It and the reference have each done what
// an undisturbed core does in some number of instructions, and that core can only finish one way.

part of campaign

spec fn sent(writes: [Effect]) -> [Sent] {
  last = writes.last() else return []
  earlier = sent(writes[..writes.size - 1])
  if last is :output(device, value) { earlier + [(device, value)] } else { earlier }
}

// Whether it's what one undisturbed core shows after this many instructions.
spec fn Behavior.is_undisturbed(self, program: [Instruction], inputs: [u16], count: Int) -> Bool {
  machine = undisturbed(program, inputs, count)
  next = machine.next_step(program, inputs).effect
  count >= 0
    and @outputs == sent(machine.writes)
    and @inputs_consumed == machine.state.inputs_read
    and @memory.size == 65_536
    and (every at in 0..65_536 { @memory[at] == word_after(machine.writes, u16(at)) })
    and match @status {
      :running | :safe_stop => true
      :waiting => next == :wait
      :halted => next == :halt
      :trapped => next == :trap
    }
}

// The same of a run whose faults were all in one core.
proof fn shows_no_fault(run: Run, side: Side, inputs: [u16]) {
  require run.is_correct_despite(side, inputs), run.outputs.size < run.output_limit
  claim run.behavior().is_undisturbed(run.pair.source(), inputs, run.pair.instructions_done())

  writes = undisturbed(run.pair.source(), inputs, run.pair.instructions_done()).writes
  outputs_are_sent(run.pair.released(), writes)
}

// Such a run sends no more than one that has finished, so it doesn't reach its limit.
proof fn keeps_every_output(
  run: Run,
  side: Side,
  inputs: [u16],
  expected: Behavior,
  expected_count: Int,
) {
  require run.is_correct_despite(side, inputs)
  require expected.is_undisturbed(run.pair.source(), inputs, expected_count)
  require expected.has_finished()
  claim run.outputs.size <= expected.outputs.size

  program = run.pair.source()
  count = run.pair.instructions_done()
  outputs_are_sent(run.pair.released(), undisturbed(program, inputs, count).writes)
  goes_on_from(program, inputs, min(count, expected_count), max(count, expected_count))
}

proof fn outputs_are_sent(outputs: [Output], writes: [Effect]) {
  require outputs.map(output => Effect.output(output.device, output.value))
    == writes.filter(write => write is :output(_, _))
  claim outputs.map(output => (output.device, output.value)) == sent(writes)
  decreases writes.size

  if writes.last() is some(last) {
    count = if last is :output(_, _) { outputs.size - 1 } else { outputs.size }
    outputs_are_sent(outputs[..count], writes[..writes.size - 1])
  }
}

proof fn is_not_wrong(
  program: [Instruction],
  inputs: [u16],
  behavior: Behavior,
  count: Int,
  expected: Behavior,
  expected_count: Int,
) {
  require behavior.is_undisturbed(program, inputs, count)
  require expected.is_undisturbed(program, inputs, expected_count)
  require expected.has_finished()
  claim not behavior.is_wrong(expected)

  goes_on_from(program, inputs, min(count, expected_count), max(count, expected_count))
}

// A core only adds to what it has sent, and once it has finished it stays as it is.
proof fn goes_on_from(program: [Instruction], inputs: [u16], first: Int, last: Int) {
  require 0 <= first <= last

  spec earlier = undisturbed(program, inputs, first)
  spec later = undisturbed(program, inputs, last)
  claim sent(earlier.writes).size <= sent(later.writes).size
    and sent(earlier.writes) == sent(later.writes)[..sent(earlier.writes).size]
  claim if earlier.next_step(program, inputs).effect is :wait | :halt | :trap { later == earlier }

  if first < last { goes_on_from(program, inputs, first, last - 1) }
}
