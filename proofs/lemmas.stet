// Facts that the pair's proofs use.

part of lockstep

// The oldest step in flight has the queue's first proposal, unless it has none at all.
proof fn oldest_step_comes_first(steps: [LeadStep], now: Int) {
  require steps.size > 0, are_consecutive(steps, now)
  claim if steps[0].queued() is some(oldest) {
    proposals(steps) == [oldest] + proposals(steps[1..])
  } else {
    proposals(steps) == proposals(steps[1..])
  }

  claim every proposal in proposals(steps[1..]) { proposal.cycle > steps[0].proposal.cycle }
}

// Moving the oldest write from the queue to memory changes nothing that the lead sees.
proof fn release_is_unseen(queue: [Proposal], released: [Effect], writes: [Effect]) {
  require queue.size > 0, lead_sees(queue, released, writes)
  claim lead_sees(queue[1..], with_write(released, queue[0].effect), writes)
}

// The lead's steps are still what a core would do, without the inputs that they didn't read.
proof fn steps_stay_sound(steps: [LeadStep], program: [Instruction], fed: [u16], kept: Int) {
  require 0 <= kept <= fed.size, are_sound(steps, program, fed)
  require every step in steps { step.proposal.state.inputs_read <= kept }
  claim are_sound(steps, program, fed[..kept])
}

// Going back to a proposal leaves the steps up to its own, and so just the proposals up to it.
proof fn earlier_steps_stay(steps: [LeadStep], count: Int, undone: Size) {
  require 1 <= count <= proposals(steps).size

  spec left = steps_through(steps, count, undone)
  spec last = left.size - 1
  claim 1 <= left.size <= steps.size and left == steps[..last] + [steps[last].with_undone(undone)]
  claim steps[last].queued() == proposals(steps)[count - 1]
  claim proposals(left)
    == proposals(steps)[..count - 1] + [Proposal { ..proposals(steps)[count - 1], undone }]

  decreases steps.size

  earlier = steps[..steps.size - 1]
  if proposals(earlier).size >= count { earlier_steps_stay(earlier, count, undone) }
}

// Looking in the queue, and then in memory, gives what the steps in flight have written.
proof fn lead_sees_its_steps(steps: [LeadStep], released: [Effect]) {
  require writes_carry_over(steps), if steps.size > 0 { steps[0].before.writes == released }
  require every step in steps { step.is_queued or step.proposal.effect == :nothing }
  claim lead_sees(proposals(steps), released, steps.last()?.after().writes else released)
  decreases steps.size

  if steps.size > 0 { lead_sees_its_steps(steps[..steps.size - 1], released) }
}
