// What a pair has done since it was reset, in the terms that its claims use. None of this is built.

part of lockstep

// One step of the trailing core, beside what the lead had queued for that point.
spec data Comparison {
  cycle: Size,
  due: Proposal?,
  effect: Effect,
  state: Core,
  // The last state that the cores had agreed on before it.
  checkpoint: Core,
}

// The comparison that's next, now that the trailing core has had this effect.
spec fn Pair.comparison(self, effect: Effect) -> Comparison {
  Comparison { cycle: @cycle, due: @due(), effect, state: @trail, checkpoint: @checkpoint }
}

spec fn Comparison.agrees(self) -> Bool {
  @due is some(due) and due.effect == @effect and due.state == @state
}

// If neither core has anything to compare, they neither agree nor disagree.
spec fn Comparison.disagrees(self) -> Bool {
  not @agrees() and (@due is not none or @effect != :nothing)
}

// The stores and outputs that both cores produced identically, in order.
spec fn agreed_writes(comparisons: [Comparison]) -> [Effect] {
  last = comparisons.last() else return []
  earlier = agreed_writes(comparisons[..comparisons.size - 1])
  if last.agrees() { with_write(earlier, last.effect) } else { earlier }
}

// The outputs that both cores produced identically, in order.
spec fn agreed_outputs(comparisons: [Comparison]) -> [Output] {
  claim result.map(output => Effect.output(output.device, output.value))
    == agreed_writes(comparisons).filter(write => write is :output(_, _))

  last = comparisons.last() else return []
  earlier = agreed_outputs(comparisons[..comparisons.size - 1])
  if last.agrees() and last.effect is :output(device, value) {
    earlier + [Output { cycle: last.cycle, device, value }]
  } else {
    earlier
  }
}

// How many times the cores have disagreed since they last agreed on a further instruction.
spec fn disagreements_in_a_row(comparisons: [Comparison]) -> Int {
  last = comparisons.last() else return 0
  if last.agrees() and last.state.instructions_done > last.checkpoint.instructions_done { return 0 }
  earlier = disagreements_in_a_row(comparisons[..comparisons.size - 1])
  if last.disagrees() { earlier + 1 } else { earlier }
}

// A Disagreement, apart from its delay.
spec data Finding { cycle: Size, lead: Effect, trail: Effect, is_safe_stop: Bool }

spec fn Disagreement.finding(self) -> Finding {
  Finding { cycle: @cycle, lead: @lead, trail: @trail, is_safe_stop: @response == :safe_stop }
}

// Each time that the cores disagreed, in order.
spec fn findings(comparisons: [Comparison], max_retries: Int) -> [Finding] {
  last = comparisons.last() else return []
  earlier = findings(comparisons[..comparisons.size - 1], max_retries)
  if not last.disagrees() { return earlier }

  lead = last.due?.effect else :nothing
  is_safe_stop = disagreements_in_a_row(comparisons) > max_retries
  earlier + [Finding { cycle: last.cycle, lead, trail: last.effect, is_safe_stop }]
}

// Whether these are just the disagreements that the pair has had since it was `earlier`.
spec fn Pair.has_reported(self, earlier: Pair, disagreements: [Disagreement]) -> Bool {
  findings(@comparisons, @settings.max_retries)
    == findings(earlier.comparisons, @settings.max_retries)
      + disagreements.map(found => found.finding())
}

// The pair is in a safe stop exactly when it has had more disagreements in a row than retries.
spec fn Pair.retries_are_counted(self) -> Bool {
  in_a_row = disagreements_in_a_row(@comparisons)
  (@status == :safe_stop) == (in_a_row > @settings.max_retries)
    and @retries_without_progress == min(in_a_row, @settings.max_retries)
}

// Memory holds the stores that both cores agreed on, and nothing else.
spec fn Pair.memory_is_agreed(self) -> Bool {
  every address: u16 {
    @read(address) == word_after(agreed_writes(@comparisons), address)
  }
}

spec fn Settings.longest_delay(self) -> Int { @lag + @check_interval }

spec fn are_prompt(disagreements: [Disagreement], settings: Settings) -> Bool {
  every found in disagreements { 1 <= found.delay <= settings.longest_delay() }
}

// Whether each delay is the time since one of these flips.
spec fn are_timed_from(disagreements: [Disagreement], flips: [Flip]) -> Bool {
  every found in disagreements {
    any flip in flips { found.delay == found.cycle - flip.cycle }
  }
}

// Whether a run that starts here can have this flip: it's already made, or a stuck bit can make it.
spec fn Pair.accounts_for(self, flip: Flip) -> Bool {
  @unchecked_flips.has(flip) or (flip.cycle >= @cycle and not @stuck_in(flip.side).is_empty())
}

// Whether each delay is the time since such a flip.
spec fn Pair.accounts_for_delays(self, disagreements: [Disagreement]) -> Bool {
  every found in disagreements {
    (any flip in @unchecked_flips { found.delay == found.cycle - flip.cycle })
      or (@has_stuck_bits and found.cycle - found.delay >= @cycle)
  }
}

// The inputs that are kept are the ones that were fed, from the checkpoint on.
spec fn Pair.inputs_are_recorded(self) -> Bool {
  @fed.size == @checkpoint.inputs_read + @inputs.size
    and every at in 0..@inputs.size { @inputs[at] == @fed[@checkpoint.inputs_read + at] }
}

// Whether `after` is `before` without its first `count` inputs.
spec fn has_consumed(before: Deque<u16>, after: Deque<u16>, count: Int) -> Bool {
  count >= 0
    and after.size == before.size - count
    and every at in 0..after.size { after[at] == before[at + count] }
}

// Whether either core has read more than this many of the inputs that aren't consumed.
spec fn Pair.has_read_past(self, count: Int) -> Bool {
  @lead.inputs_read > @inputs_consumed() + count or @trail.inputs_read > @inputs_consumed() + count
}

// The pair only waits, halts or traps where a core at its checkpoint would.
spec fn Pair.has_reason_to_stop(self) -> Bool {
  next = @agreed_machine().next_step(@program, @fed).effect
  match @status {
    :running | :safe_stop => true
    :waiting => next == :wait
    :halted => next == :halt
    :trapped => next == :trap
  }
}

// What's true of every pair between calls. `new` makes it so, and each public method keeps it so.
internal spec fn Pair.is_valid(self) -> Bool {
  @keeps_records()
    and @has_reason_to_stop()
    and @queue.size <= @settings.lag
    and (every flip in @unchecked_flips { @cycle - flip.cycle < @settings.longest_delay() })
    and (@status == :safe_stop or @is_between_cycles())
}

// The part of that which holds within a cycle too, and after a safe stop.
spec fn Pair.keeps_records(self) -> Bool {
  @memory_is_agreed() and @retries_are_counted() and @inputs_are_recorded()
}

// Whether it's at the start of its program, with nothing left from an earlier run.
spec fn Pair.is_new(self) -> Bool {
  @status == :running
    and @cycle == 0
    and @retries_without_progress == 0
    and @inputs.is_empty()
    and @queue.is_empty()
    and @unchecked_flips.is_empty()
    and @comparisons.is_empty()
    and not @was_flipped
    and @fed.is_empty()
    and @instructions_done() == 0
    and @inputs_consumed() == 0
    and (every address: u16 { @read(address) == 0 })
    and every register: Register {
      @register(:lead, register) == 0 and @register(:trail, register) == 0
    }
}

// The checkpoint, with the writes that have been released.
spec fn Pair.agreed_machine(self) -> Machine {
  Machine { state: @checkpoint.state(), writes: agreed_writes(@comparisons) }
}

// The pair has done just what one undisturbed core would have, and so has each core with no flip.
spec fn Pair.is_on_course(self) -> Bool {
  @agreed_machine().is_undisturbed(@program, @fed)
    and (@status == :safe_stop
      or (@trail_is_on_course() and @lead_is_on_course(@oldest_cycle(@cycle))))
}

// Whether it's on course, and one core is left to show up the other's faults.
internal spec fn Pair.is_protected(self) -> Bool {
  @is_valid()
    and @is_on_course()
    and (@faults_are_in(:lead)
      or @faults_are_in(:trail)
      or (not @has_stuck_bits and @has_an_unflipped_core()))
}

// Whether no cycle has run since the pair was new, or since its last disagreement.
internal spec fn Pair.has_just_started(self) -> Bool {
  @cycle == 0 or (@comparisons.last() is some(last) and last.disagrees() and last.cycle == @cycle)
}

// At an interval of 1, the lead is a proposal ahead unless the cores have just started. At other
// intervals nothing is promised.
internal spec fn Pair.is_apart_when_promised(self) -> Bool {
  if @settings.check_interval == 1 and not @has_just_started() { not @queue.is_empty() }
}

// Whether it has had just these inputs and released just these outputs, and has done what one
// undisturbed core would. proved.stet and a campaign keep this true from one call to the next.
internal spec fn Pair.is_correct_for(self, inputs: [u16], outputs: [Output]) -> Bool {
  @is_valid() and @is_on_course() and @fed == inputs and @released() == outputs
}

internal spec fn Pair.released(self) -> [Output] { agreed_outputs(@comparisons) }

internal spec fn Pair.source(self) -> [Instruction] { @program }
