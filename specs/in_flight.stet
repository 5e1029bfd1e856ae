// How the lead, the queue and the trailing core are related. None of this is built.
//
// A step of the lead is "in flight" until the trailing core has repeated it, or until a
// disagreement or `take_back` drops it.

part of lockstep

// Every step has a proposal here, though the pair only builds those that it queues.
spec data LeadStep { before: Machine, proposal: Proposal, is_queued: Bool }

spec fn LeadStep.step(self) -> Step {
  Step { state: @proposal.state.state(), effect: @proposal.effect }
}

spec fn LeadStep.after(self) -> Machine { @before.after(@step()) }

spec fn LeadStep.queued(self) -> Proposal? {
  if @is_queued { @proposal } else { none }
}

// The same step, followed by this many cycles that are undone.
spec fn LeadStep.with_undone(self, undone: Size) -> LeadStep {
  LeadStep { ..self, proposal: Proposal { ..@proposal, undone } }
}

// The input that the trailing core gets when it repeats this step, after reading `count` others.
spec fn LeadStep.input(self, fed: [u16], count: Int) -> u16? {
  if @proposal.effect == :wait { none } else { fed.get(count) }
}

// Whether the lead did what a core on its own would have, and queued any effect that it had.
spec fn LeadStep.is_sound(self, program: [Instruction], fed: [u16]) -> Bool {
  @step() == @before.step(program, @input(fed, @before.state.inputs_read))
    and (@is_queued or @proposal.effect == :nothing)
}

spec fn proposals(steps: [LeadStep]) -> [Proposal] { steps.filter_map(step => step.queued()) }

// The steps up to the one that queued proposal number `count`, now followed by cycles that are
// undone.
spec fn steps_through(steps: [LeadStep], count: Int, undone: Size) -> [LeadStep] {
  last = steps.last() else return []
  earlier = steps[..steps.size - 1]
  if proposals(earlier).size >= count { return steps_through(earlier, count, undone) }
  earlier + [last.with_undone(undone)]
}

// Whether each proposal that had read at most this many inputs has kept its place and its cycle.
spec fn keeps_proposals(before: [Proposal], after: [Proposal], inputs: Int) -> Bool {
  every at in 0..before.size {
    if before[at].state.inputs_read <= inputs {
      at < after.size and after[at] == Proposal { ..before[at], undone: after[at].undone }
    }
  }
}

// The trailing core, with the writes that have been released.
spec fn Pair.trail_machine(self) -> Machine {
  Machine { state: @trail.state(), writes: agreed_writes(@comparisons) }
}

// The lead, with its queued writes as well.
spec fn Pair.lead_machine(self) -> Machine {
  writes = @in_flight.last()?.after().writes else agreed_writes(@comparisons)
  Machine { state: @lead.state(), writes }
}

// The lead as it was when it began one of the steps in flight, or as it is now if that's yet to
// come.
spec fn Pair.lead_before(self, at: Int) -> Machine {
  if 0 <= at < @in_flight.size { @in_flight[at].before } else { @lead_machine() }
}

// The cycle of one of the steps, or else the one after `now`.
spec fn step_cycle(steps: [LeadStep], at: Int, now: Int) -> Int {
  if 0 <= at < steps.size { steps[at].proposal.cycle } else { now + 1 }
}

// The cycle of the lead's step that the trailing core repeats next.
spec fn Pair.oldest_cycle(self, now: Int) -> Int { step_cycle(@in_flight, 0, now) }

// The trailing core repeats that step `lag` cycles after the lead. `extra` is 1 within a cycle.
spec fn Pair.is_paced(self, extra: Int) -> Bool {
  @head_start >= 0 and @oldest_cycle(@cycle) + @settings.lag + extra == @cycle + 1 + @head_start
}

// Whether both cores are at the checkpoint, with nothing to compare.
spec fn Pair.is_at_checkpoint(self) -> Bool {
  @lead == @checkpoint
    and @trail == @checkpoint
    and @queue.is_empty()
    and @in_flight.is_empty()
    and @unchecked_flips.is_empty()
    and @first_lead_flip is none
    and @first_trail_flip is none
    and @head_start == @settings.lag
    and @until_check == @settings.check_interval
}

// How the cores and the queue are left between two cycles, unless there has been a safe stop.
spec fn Pair.is_between_cycles(self) -> Bool {
  @is_paced(0)
    and @lead_is_sound(@cycle)
    and @trail_follows(@oldest_cycle(@cycle))
    and @checks_in_time(@cycle)
    and @has_first_flips(@cycle)
    and @flips_precede(@cycle + 1)
}

// Whether the lead has had its step in this cycle, and the oldest one in flight is next to be
// compared.
spec fn Pair.is_mid_cycle(self) -> Bool {
  @status == :running
    and @head_start == 0
    and @keeps_records()
    and @is_paced(1)
    and @lead_is_sound(@cycle)
    and @checks_in_time(@cycle)
    and @has_first_flips(@cycle)
    and @flips_precede(@cycle)
}

// The steps in flight are the lead's, up to cycle `now`, and the queue has just their proposals.
spec fn Pair.lead_is_sound(self, now: Int) -> Bool {
  are_consecutive(@in_flight, now)
    and are_sound(@in_flight, @program, @fed)
    and @queue.items() == proposals(@in_flight)
    and @lead_before(0).writes == agreed_writes(@comparisons)
    and writes_carry_over(@in_flight)
    and @lead_carries_on()
    and lead_sees(@queue.items(), agreed_writes(@comparisons), @lead_machine().writes)
    and @checkpoint.inputs_read <= @lead.inputs_read
    and (every step in @in_flight {
      @checkpoint.inputs_read <= step.proposal.state.inputs_read <= @lead.inputs_read
    })
    and reads_go_on(@in_flight)
}

// Each cycle up to `now` has one step, unless it was undone. Only a proposal is followed by those.
spec fn are_consecutive(steps: [LeadStep], now: Int) -> Bool {
  (every at in 0..steps.size {
    step_cycle(steps, at + 1, now) == steps[at].proposal.cycle + steps[at].proposal.undone + 1
      and (steps[at].is_queued or steps[at].proposal.undone == 0)
      and steps[at].proposal.cycle + steps.size - at <= now + 1
  })
    and every later in 0..steps.size {
      every at in 0..later {
        steps[at].proposal.cycle + later - at <= steps[later].proposal.cycle
      }
    }
}

spec fn reads_go_on(steps: [LeadStep]) -> Bool {
  every later in 0..steps.size {
    every at in 0..later {
      steps[at].proposal.state.inputs_read <= steps[later].proposal.state.inputs_read
    }
  }
}

spec fn are_sound(steps: [LeadStep], program: [Instruction], fed: [u16]) -> Bool {
  every step in steps { step.is_sound(program, fed) }
}

spec fn writes_carry_over(steps: [LeadStep]) -> Bool {
  every at in 1..steps.size { steps[at].before.writes == steps[at - 1].after().writes }
}

// Whether looking in the queue, and then in memory, gives what all of the lead's writes left.
spec fn lead_sees(queue: [Proposal], released: [Effect], writes: [Effect]) -> Bool {
  opaque

  every address: u16 {
    (newest_store(queue, address) else word_after(released, address)) == word_after(writes, address)
  }
}

spec fn newest_store(queue: [Proposal], address: u16) -> u16? {
  last = queue.last() else return none
  if last.effect is :store(written, value) and written == address { return value }
  newest_store(queue[..queue.size - 1], address)
}

// The trailing core is about to start where the lead did in this cycle, unless there was a flip.
spec fn Pair.trail_follows(self, cycle: Int) -> Bool {
  @trail.state() == @lead_before(0).state or @has_flip(:trail) or @has_flip_before(:lead, cycle)
}

// The lead goes on from where each step left it, unless there was a flip just then.
spec fn Pair.lead_carries_on(self) -> Bool {
  every at in 0..@in_flight.size {
    @lead_before(at + 1).state == @in_flight[at].proposal.state.state()
      or any flip in @unchecked_flips {
        flip.side == :lead
          and flip.cycle == @in_flight[at].proposal.cycle + @in_flight[at].proposal.undone
      }
  }
}

// The trailing core has just done what the lead did `lag` cycles ago, unless there was a flip.
spec fn Pair.trail_has_followed(self, effect: Effect) -> Bool {
  @in_flight.first()?.step() == Step { state: @trail.state(), effect }
    or @has_flip(:trail)
    or @has_flip_before(:lead, @cycle - @settings.lag)
}

spec fn Pair.trail_is_on_course(self) -> Bool {
  @has_flip(:trail) or @trail_machine().is_undisturbed(@program, @fed)
}

// The same of the lead as it began its oldest step in flight, which it took in this cycle.
spec fn Pair.lead_is_on_course(self, cycle: Int) -> Bool {
  @has_flip_before(:lead, cycle) or @lead_before(0).is_undisturbed(@program, @fed)
}

// `is_on_course`, at the point where the trailing core has just had this effect.
spec fn Pair.has_stepped_on_course(self, effect: Effect) -> Bool {
  trail = @trail_machine().after(Step { state: @trail.state(), effect })
  @agreed_machine().is_undisturbed(@program, @fed)
    and (@has_flip(:trail) or trail.is_undisturbed(@program, @fed))
    and @lead_is_on_course(@cycle - @settings.lag)
}

// The cycle of one of the queue's proposals, or else the latest in which the lead will add the
// next.
spec fn Pair.check_cycle(self, at: Int, now: Int) -> Int {
  if 0 <= at < @queue.size { @queue[at].cycle } else { now + @until_check }
}

// As of cycle `now`, a proposal follows each other one, and each flip, within `check_interval`.
// Cycles that were undone don't count.
spec fn Pair.checks_in_time(self, now: Int) -> Bool {
  interval = @settings.check_interval
  1 <= @until_check <= interval
    and (every at in 0..@queue.size {
      @check_cycle(at + 1, now) <= @queue[at].cycle + @queue[at].undone + interval
    })
    and every flip in @unchecked_flips { @check_cycle(0, now) <= flip.cycle + interval }
}

spec fn Pair.flips_precede(self, cycle: Int) -> Bool {
  every flip in @unchecked_flips { flip.cycle < cycle }
}
