// The cycle, in the order that it happens. `tick` steps the lead, and then the trailing core, and
// compares them. A match is committed, and a disagreement ends in a retry or a safe stop.

part of lockstep

// Does the work of `run`, apart from stuck bits. Testing for those in this loop would cost every
// pair a tenth of its speed.
fn Pair.run_cycles(edit self, cycles: Size) -> Report {
  // What's compared is what the trailing core has just done.
  claim before Pair.compare(_, effect, _) {
    last Pair.step_trail returned produced and effect == produced
  }

  // This repeats a claim of `run`, which a campaign's loop needs in order to end. `stet prove` can
  // do without it, but the quicker search that reports on the package to its users can't.
  claim @status != :running or @cycle == old @cycle + cycles

  // The invariants are the claims of `run` and of Pair, said of the cycles so far. The prover needs
  // them to carry those claims through the loop.
  var report = Report {}
  for done in 0..cycles {
    invariant @cycle == old @cycle + done
    invariant @instructions_done() >= (old self).instructions_done() + report.outputs.size
    invariant agreed_outputs(@comparisons) == agreed_outputs(old @comparisons) + report.outputs
    invariant every flip in @unchecked_flips { (old @unchecked_flips).has(flip) }
    invariant if (old self).is_protected() { @is_protected() }
    invariant if (old self).is_valid() { @is_valid() }
    invariant if (old self).is_valid() { @has_reported(old self, report.disagreements) }
    invariant if (old self).is_valid() { are_prompt(report.disagreements, @settings) }
    invariant if (old self).is_valid() {
      are_timed_from(report.disagreements, old @unchecked_flips)
    }

    invariant if (old self).is_valid() and (old self).is_apart_when_promised() {
      @is_apart_when_promised()
    }

    invariant if @status == :safe_stop {
      old @status == :safe_stop or report.disagreements.size > 0
    }

    if @status != :running { break }
    @tick(edit report)
  }

  report
}

// Runs one cycle.
inline fn Pair.tick(edit self, edit report: Report) {
  proved require @status == :running

  // These are one cycle's share of the invariants in `run_cycles`.
  claim if (old self).is_valid() { @is_valid() }
  claim if (old self).is_protected() { @is_protected() }
  claim @instructions_done() - (old self).instructions_done()
    >= report.outputs.size - old report.outputs.size
  claim if (old self).is_valid() { @is_apart_when_promised() }
  claim if (old self).is_valid() and are_prompt(old report.disagreements, @settings) {
    are_prompt(report.disagreements, @settings)
  }

  claim if (old self).is_valid() {
    are_timed_from(report.disagreements[old report.disagreements.size..], old @unchecked_flips)
  }

  claim before false_alarm() { not (old self).is_valid() }
  claim every flip in @unchecked_flips { (old @unchecked_flips).has(flip) }

  @cycle += 1
  @step_lead()
  if @head_start > 0 {
    @head_start -= 1
  } else {
    proof if @is_mid_cycle() {
      meaning.step_is_harmless(
        @trail_machine(),
        @program,
        @fed,
        @in_flight[0].input(@fed, @trail.inputs_read),
      )
    }

    prove if (old self).is_valid() {
      @is_mid_cycle() and @oldest_cycle(@cycle) == @cycle - @settings.lag
    }

    effect = @step_trail()
    prove if (old self).is_valid() { @is_mid_cycle() }
    prove if (old self).is_valid() { @trail_has_followed(effect) }
    @compare(effect, edit report)
  }
}

// Runs the lead's next instruction, and queues the result if it has an effect or a check is due.
fn Pair.step_lead(edit self) {
  claim identical(self, Pair {
    ..old self,
    lead: @lead,
    queue: @queue,
    until_check: @until_check,
    first_lead_flip: @first_lead_flip,
    in_flight: @in_flight,
  })

  claim @in_flight.size == old @in_flight.size + 1 and @lead_before(0) == (old self).lead_before(0)
  claim if (old self).keeps_records() and (old self).lead_is_sound(@cycle - 1) {
    @lead_is_sound(@cycle)
  }

  claim if (old self).checks_in_time(@cycle - 1) { @checks_in_time(@cycle) }
  claim if (old self).has_first_flips(@cycle - 1) and @flips_precede(@cycle) {
    @has_first_flips(@cycle)
  }

  claim if old @until_check == 1 { @queue.size > old @queue.size }

  // The queue gets nothing but what the lead has just done, and misses none of its writes.
  claim every at in 0..(old @queue.size) { @queue.get(at) == (old @queue).get(at) }
  claim every Core.step returned produced {
    if @queue.size == old @queue.size {
      produced == :nothing
    } else {
      @queue.size == old @queue.size + 1
        and @queue.last() == Proposal {
          cycle: @cycle,
          effect: produced,
          state: @lead,
          first_flip: old @first_lead_flip,
        }
    }
  }

  spec before = @lead_machine()
  effect = @lead.step(
    @program,
    address => (queued_value(@queue, address) else @memory.value[address]),
    count => @inputs.get(count - @checkpoint.inputs_read),
  )

  @until_check -= 1
  is_queued = effect != :nothing or @until_check == 0

  // Building this in every cycle, and not just when it's queued, would nearly double a cycle's
  // time.
  spec proposal = Proposal { cycle: @cycle, effect, state: @lead, first_flip: @first_lead_flip }
  proof stepping_keeps_first_flips(@queue.items(), @unchecked_flips, proposal)
  @in_flight = proof_only(@in_flight + [LeadStep { before, proposal, is_queued }])
  if is_queued {
    @queue.push_back(Proposal { cycle: @cycle, effect, state: @lead, first_flip: @first_lead_flip })
    @first_lead_flip = none
    @until_check = @settings.check_interval
  }
}

// The lead has to see its own stores, though they haven't reached memory yet.
fn queued_value(queue: Deque<Proposal>, address: u16) -> u16? {
  claim result == newest_store(queue.items(), address)

  for at in reverse 0..queue.size {
    invariant newest_store(queue.items()[..at], address) == newest_store(queue.items(), address)

    if queue[at].effect is :store(written, value) and written == address { return value }
  }

  none
}

// Returns the lead's proposal from the point that the trailing core reaches in this cycle.
fn Pair.due(self) -> read Proposal? {
  claim if result is some(due) {
    @queue.first() == due and due.cycle + @settings.lag == @cycle
  }

  claim if @is_mid_cycle() { result == @in_flight[0].queued() }

  proof if @is_mid_cycle() { oldest_step_comes_first(@in_flight, @cycle) }
  oldest = try @queue.first()
  if @cycle - oldest.cycle == @settings.lag { oldest } else { none }
}

// Runs the trailing core's next instruction, and returns its effect, which isn't released yet.
fn Pair.step_trail(edit self) -> Effect {
  claim identical(self, Pair { ..old self, trail: @trail })
  claim every Core.step returned produced { result == produced }
  claim if result is :output(_, _) { @trail.instructions_done > @checkpoint.instructions_done }
  claim if (old self).is_mid_cycle() {
    Step { state: @trail.state(), effect: result } == (old self).trail_machine()
      .step(@program, @in_flight[0].input(@fed, old @trail.inputs_read))
  }

  // An input that was fed after the lead looked for it has to be missing for this core too.
  lead_waited = @due() is some(proposal) and proposal.effect == :wait
  @trail.step(
    @program,
    address => @memory.value[address],
    count => if lead_waited { none } else { @inputs.get(count - @checkpoint.inputs_read) },
  )
}

// Judges the effect that the trailing core has just had.
fn Pair.compare(edit self, effect: Effect, edit report: Report) {
  spec comparison = (old self).comparison(effect)

  // The history gets this comparison, and the rules that are stated of it still hold. Several of
  // these repeat claims of `tick`, whose proof rests on them.
  claim @comparisons == old @comparisons + [comparison]
  claim if (old self).is_mid_cycle() and (old self).trail_has_followed(effect) { @is_valid() }
  claim before false_alarm() {
    not ((old self).is_mid_cycle() and (old self).trail_has_followed(effect))
  }

  claim if (old self).is_mid_cycle() and are_prompt(old report.disagreements, @settings) {
    are_prompt(report.disagreements, @settings)
  }

  claim if (old self).is_mid_cycle() {
    are_timed_from(report.disagreements[old report.disagreements.size..], old @unchecked_flips)
  }

  claim every flip in @unchecked_flips { (old @unchecked_flips).has(flip) }
  claim if (old self).is_mid_cycle()
      and (old self).has_stepped_on_course(effect)
      and (old self).has_an_unflipped_core() {
    @is_on_course()
  }

  claim if (old self).is_mid_cycle() and (old self).has_an_unflipped_core() {
    @has_an_unflipped_core()
  }

  claim if not comparison.disagrees() { @queue.size == old @queue.size - Int(comparison.agrees()) }

  // A write is released exactly when both cores produced it, and nothing else is.
  claim every address: u16 {
    @read(address)
      == if comparison.agrees() and effect is :store(written, value) and written == address {
        value
      } else {
        (old self).read(address)
      }
  }

  claim if comparison.agrees() and effect is :output(device, value) {
    report.outputs == old report.outputs + [Output { cycle: @cycle, device, value }]
  } else {
    report.outputs == old report.outputs
  }

  // What both cores agree on takes effect, and a wait does only if the input is still missing.
  claim if comparison.agrees() {
    @status == match effect {
      :halt => Status.halted
      :trap => :trapped
      :wait if @inputs.is_empty() => :waiting
      else => old @status
    }
  }

  claim @checkpoint == if comparison.agrees() { old @trail } else { old @checkpoint }
  claim has_consumed(old @inputs, @inputs, @checkpoint.inputs_read - old @checkpoint.inputs_read)
  claim @cycle == old @cycle

  claim if not comparison.disagrees() and @status == :safe_stop { old @status == :safe_stop }

  // Each disagreement uses up a retry, or is a safe stop, and only progress earns retries back.
  claim if comparison.disagrees() and old @retries_without_progress == @settings.max_retries {
    @status == :safe_stop
  } else if comparison.disagrees() {
    @status == old @status
      and @retries_without_progress == old @retries_without_progress + 1
      and @lead == @checkpoint
      and @trail == @checkpoint
      and @queue.is_empty()
  } else if @instructions_done() > (old self).instructions_done() {
    @retries_without_progress == 0
  } else {
    @retries_without_progress == old @retries_without_progress
  }

  proof if @is_mid_cycle() {
    oldest = @in_flight[0]
    meaning.step_is_harmless(
      oldest.before,
      @program,
      @fed,
      oldest.input(@fed, oldest.before.state.inputs_read),
    )
    oldest_step_comes_first(@in_flight, @cycle)
    first_flip_is_next(@queue.items(), @first_lead_flip, @unchecked_flips, @cycle)
    no_flips_are_first(@cycle)
    if @queue.size > 0 {
      release_keeps_first_flips(@queue.items(), @first_lead_flip, @unchecked_flips, @cycle)
      release_is_unseen(@queue.items(), agreed_writes(@comparisons), @lead_machine().writes)
    }
  }

  @comparisons = proof_only(@comparisons + [comparison])
  @in_flight = proof_only(@in_flight[min(1, @in_flight.size)..])

  proposal = @due() else {
    if effect != :nothing { report.disagreements.push(@disagree(:nothing, effect)) }
    return
  }

  // A write that matches isn't enough. The checkpoint has to move past it, or a retry would repeat
  // it, and a checkpoint is only sound if the registers match too.
  if proposal.effect == effect and proposal.state == @trail {
    @head_start = proposal.undone
    @queue.pop_front()
    if @commit(effect) is some(output) { report.outputs.push(output) }

    // Taking `is_valid` a part at a time keeps the search short.
    proof if (old self).is_mid_cycle() {
      prove @memory_is_agreed()
      prove @retries_are_counted()
      prove @inputs_are_recorded()
      prove @has_reason_to_stop()
      prove @lead_machine() == (old self).lead_machine()
      prove @lead_carries_on()
      prove @lead_is_sound(@cycle)
      prove @checks_in_time(@cycle)
      prove @is_paced(0)
      prove @has_first_flips(@cycle)
      prove @trail_follows(@oldest_cycle(@cycle))
    }
  } else {
    report.disagreements.push(@disagree(proposal.effect, effect))
  }
}

// Moves the checkpoint up to the trailing core, and releases the effect that both cores had there.
// An output is returned and not added to the report here, so that a checkpoint allocates nothing.
fn Pair.commit(edit self, effect: Effect) -> Output? {
  claim never allocates
  claim identical(self, Pair {
    ..old self,
    status: @status,
    retries_without_progress: @retries_without_progress,
    memory: @memory,
    inputs: @inputs,
    checkpoint: @trail,
    first_trail_flip: none,
    unchecked_flips: left_by_comparing(old @unchecked_flips, @cycle - @settings.lag),
  })

  claim has_consumed(old @inputs, @inputs, @trail.inputs_read - old @checkpoint.inputs_read)
  claim every flip in @unchecked_flips {
    (old @unchecked_flips).has(flip) and flip.side == :lead and flip.cycle >= @cycle - @settings.lag
  }

  claim every flip in old @unchecked_flips {
    if flip.side == :lead and flip.cycle >= @cycle - @settings.lag { @unchecked_flips.has(flip) }
  }

  if @trail.instructions_done > @checkpoint.instructions_done { @retries_without_progress = 0 }
  for _ in @checkpoint.inputs_read..@trail.inputs_read { @inputs.pop_front() }
  @checkpoint = @trail
  @first_trail_flip = none
  @unchecked_flips = proof_only(left_by_comparing(@unchecked_flips, @cycle - @settings.lag))

  match effect {
    :nothing => {}
    :store(address, value) => @memory.value[address] = value
    :output(device, value) => return Output { cycle: @cycle, device, value }
    :wait => if @inputs.is_empty() { @status = :waiting }
    :halt => @status = :halted
    :trap => @status = :trapped
  }

  none
}

// Times a disagreement, and responds to it.
fn Pair.disagree(edit self, lead: Effect, trail: Effect) -> Disagreement {
  claim never allocates

  delay = @detection_delay()
  response = @recover()
  Disagreement { cycle: @cycle, delay, lead, trail, response }
}

// Drops the writes that are still queued, and either retries or stops. After a safe stop, the cores
// keep their registers so that they can be examined.
fn Pair.recover(edit self) -> Response {
  claim never allocates

  if @retries_without_progress >= @settings.max_retries {
    @drop_unchecked()
    @status = :safe_stop
    return :safe_stop
  }

  @retries_without_progress += 1
  @rewind()
  :retry
}

// Starts both cores again from the checkpoint.
fn Pair.rewind(edit self) {
  @drop_unchecked()
  @lead = @checkpoint
  @trail = @checkpoint
  @head_start = @settings.lag
  @until_check = @settings.check_interval
}

// Forgets the writes and the flips that no comparison has covered.
fn Pair.drop_unchecked(edit self) {
  @queue.clear()
  @in_flight = proof_only([])
  @first_lead_flip = none
  @first_trail_flip = none
  @unchecked_flips = proof_only([])
}
