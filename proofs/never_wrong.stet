// Why a trial with faults in just one core is never wrong. It and the reference have each done what
// an undisturbed core does in some number of instructions, and that core can only finish one way.

part of campaign

spec fn sent(writes: [Effect]) -> [(u16, u16)] {
  last = writes.last() else return []
  earlier = sent(writes[..writes.size - 1])
  if last is :output(device, value) { earlier + [(device, value)] } else { earlier }
}

// Whether it's what one undisturbed core shows after this many instructions.
spec fn Behavior.is_undisturbed(self, program: [Instruction], inputs: [u16], count: Int) -> Bool {
  machine = undisturbed(program, inputs, count)
  next = machine.next_step(program, inputs).effect
  count >= 0
    and @outputs == sent(machine.writes)
    and @inputs_consumed == machine.state.inputs_read
    and match @status {
      :running | :safe_stop => true
      :waiting => next == :wait
      :halted => next == :halt
      :trapped => next == :trap
    }
}

spec fn has_undisturbed_memory(pair: Pair, program: [Instruction], inputs: [u16]) -> Bool {
  writes = undisturbed(program, inputs, pair.instructions_done()).writes
  pair.words().size == 65_536
    and every at in 0..65_536 { pair.words()[at] == word_after(writes, u16(at)) }
}

// The same of a run whose faults were all in one core.
proof fn shows_no_fault(run: Run, side: Side, inputs: [u16], behavior: Behavior) {
  require run.is_correct_despite(side, inputs),
    run.outputs.size < run.output_limit,
    behavior.is_of(run)
  claim behavior.is_undisturbed(run.pair.source(), inputs, run.pair.instructions_done())
  claim has_undisturbed_memory(run.pair, run.pair.source(), inputs)

  writes = undisturbed(run.pair.source(), inputs, run.pair.instructions_done()).writes
  outputs_are_sent(run.outputs, writes)
}

// Such a run sends no more than one that has finished, so it doesn't reach its limit.
proof fn keeps_every_output(
  run: Run,
  side: Side,
  inputs: [u16],
  expected: Behavior,
  expected_count: Int,
) {
  require run.is_correct_despite(side, inputs)
  require expected.is_undisturbed(run.pair.source(), inputs, expected_count)
  require expected.status is :waiting | :halted | :trapped
  claim run.outputs.size <= expected.outputs.size

  program = run.pair.source()
  count = run.pair.instructions_done()
  outputs_are_sent(run.pair.released(), undisturbed(program, inputs, count).writes)
  goes_on_from(program, inputs, min(count, expected_count), max(count, expected_count))
}

spec fn Behavior.is_of(self, run: Run) -> Bool {
  @outputs == run.outputs.map(output => (output.device, output.value))
    and @status == run.pair.status
    and @inputs_consumed == run.pair.inputs_consumed()
}

proof fn outputs_are_sent(outputs: [Output], writes: [Effect]) {
  require outputs.map(output => Effect.output(output.device, output.value))
    == writes.filter(write => write is :output(_, _))
  claim outputs.map(output => (output.device, output.value)) == sent(writes)
  decreases writes.size

  if writes.last() is some(last) {
    count = if last is :output(_, _) { outputs.size - 1 } else { outputs.size }
    outputs_are_sent(outputs[..count], writes[..writes.size - 1])
  }
}

proof fn is_not_wrong(
  program: [Instruction],
  inputs: [u16],
  behavior: Behavior,
  count: Int,
  expected: Behavior,
  expected_count: Int,
) {
  require behavior.is_undisturbed(program, inputs, count)
  require expected.is_undisturbed(program, inputs, expected_count)
  require expected.status is :waiting | :halted | :trapped
  claim not behavior.is_wrong(expected)
  claim if behavior.status is :waiting | :halted | :trapped {
    undisturbed(program, inputs, count) == undisturbed(program, inputs, expected_count)
  }

  goes_on_from(program, inputs, min(count, expected_count), max(count, expected_count))
}

// A core only adds to what it has sent, and once it has finished it stays as it is.
proof fn goes_on_from(program: [Instruction], inputs: [u16], first: Int, last: Int) {
  require 0 <= first <= last

  spec earlier = undisturbed(program, inputs, first)
  spec later = undisturbed(program, inputs, last)
  claim sent(earlier.writes).size <= sent(later.writes).size
    and sent(earlier.writes) == sent(later.writes)[..sent(earlier.writes).size]
  claim if earlier.next_step(program, inputs).effect is :wait | :halt | :trap { later == earlier }

  if first < last { goes_on_from(program, inputs, first, last - 1) }
}
