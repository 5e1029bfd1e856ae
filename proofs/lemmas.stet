// Facts that the pair's proofs use.

part of lockstep

// The oldest step in flight has the queue's first proposal, unless it has none at all.
proof fn oldest_step_comes_first(steps: [LeadStep], now: Int) {
  require steps.size > 0, are_consecutive(steps, now)
  claim if steps[0].proposal() is some(oldest) {
    proposals(steps) == [oldest] + proposals(steps[1..])
  } else {
    proposals(steps) == proposals(steps[1..])
  }

  claim every proposal in proposals(steps[1..]) { proposal.cycle > steps[0].cycle }
}

// Moving the oldest write from the queue to memory changes nothing that the lead sees.
proof fn release_is_unseen(queue: [Proposal], released: [Effect], writes: [Effect]) {
  require queue.size > 0, lead_sees(queue, released, writes)
  claim lead_sees(queue[1..], with_write(released, queue[0].effect), writes)
}

// The lead's steps are still what a core would do, without the inputs that they didn't read.
proof fn steps_stay_sound(steps: [LeadStep], program: [Instruction], fed: [u16], kept: Int) {
  require 0 <= kept <= fed.size, are_sound(steps, program, fed)
  require every step in steps { step.state.inputs_read <= kept }
  claim are_sound(steps, program, fed[..kept])
}
