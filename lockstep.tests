// What only shows from inside the package.

test "the queue never holds more than the lag" {
  lag = each(1, 2, 7)
  var pair = Pair(encode(List.filled(30, Instruction.store(:r0, :r0, 0))), Settings { lag })
  for cycle in 1..=30 {
    _ = pair.run(1)
    expect pair.queue.size == min(cycle, lag)
  }
}

test "consumed inputs and overwritten flips aren't kept" {
  var pair = Pair(encode([:input(:r1), :jump(0)]))
  for _ in 0..100 {
    pair.feed([1])
    _ = pair.run(100)
  }

  expect pair.inputs.is_empty() and pair.inputs_consumed() == 100

  // The lead reads the next input over this flip.
  pair.flip(:lead, :r1, 0)
  pair.feed([1])
  expect pair.run(100).disagreements == [] and pair.first_lead_flip is none
  expect pair.queue.all(proposal => proposal.first_flip is none)
}

test "the largest settings don't overflow" {
  program = encode([:output(:r0, 1), :halt])
  var pair = Pair(program, Settings { lag: Int.max_value() })
  expect pair.run(100) == Report {} and pair.cycle == 100

  pair = Pair(program, Settings { check_interval: Int.max_value(), max_retries: 1 << 56 })
  pair.flip(:lead, :r0, 0)
  expect pair.run(1 << 56).retries() == 1 and pair.status == :halted
}

test "failures say what's wrong" {
  expect Pair([1]) fails :cut_off
  expect "{InvalidProgram.unknown_instruction(3)}" == "instruction 3 isn't one that the cores know"
  expect "{Stopped { status: :halted }}" == "the pair has stopped (halted), and needs a reset"
}
