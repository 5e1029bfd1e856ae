// What `take_back` does to the inputs, and to a core that has already read one of them.

part of lockstep

// How far the cores go back, so that neither has read an input that's taken back.
type Retreat =
  | not_needed
  | to_proposal    // Just the lead goes back.
  | to_checkpoint  // Both cores do.

// If a core has read more than `kept` inputs, goes back to the lead's last proposal from before
// that, or else to the checkpoint. Every write is a proposal, so each one that came before that
// read stays in the queue.
fn Pair.undo_reads(edit self, kept: Size) -> Retreat {
  proved require not @has_stopped()

  claim if (old self).is_valid() { @is_valid() }
  claim if (old self).is_valid() and (old self).is_on_course() { @is_on_course() }
  claim every flip in @unchecked_flips { (old @unchecked_flips).has(flip) }
  claim if (old self).is_valid() and (old self).has_an_unflipped_core() { @has_an_unflipped_core() }
  claim not @has_read_past(kept)
  claim if result == :to_checkpoint { @is_at_checkpoint() }
  claim if (old self).is_valid() and (old self).is_faultless() {
    keeps_proposals((old @queue).items(), @queue.items(), @inputs_consumed() + kept)
  }

  claim if (old self).is_valid() and (old self).is_faultless() and result == :to_checkpoint {
    every proposal in (old @queue).items() {
      proposal.state.inputs_read > @inputs_consumed() + kept
    }
  }

  // A core that went on with such an input would act on it, or disagree with the other for no
  // fault. The trailing core can be the one that has read more, after a flip.
  if max(@inputs_read_by(@lead), @inputs_read_by(@trail)) <= kept { return :not_needed }

  var staying = @queue.size
  while staying > 0 and @inputs_read_by(@queue[staying - 1].state) > kept { staying -= 1 }
  if staying == 0 or @inputs_read_by(@trail) > kept {
    @rewind()
    return :to_checkpoint
  }

  @send_lead_back(staying)
  :to_proposal
}

// Returns how many of the inputs that aren't consumed a core has read.
fn Pair.inputs_read_by(self, core: Core) -> Int { core.inputs_read - @checkpoint.inputs_read }

// Drops all but the first `count` proposals, and puts the lead where the last of those left it.
fn Pair.send_lead_back(edit self, count: Size) {
  proved require 1 <= count <= @queue.size and not @has_stopped()

  claim if (old self).is_valid() { @is_valid() }
  claim if (old self).is_valid() and (old self).is_on_course() { @is_on_course() }

  last = @queue[count - 1]
  undone = Size.of(@cycle - last.cycle) else panic("a proposal is from a later cycle")
  proof if (old self).is_valid() {
    earlier_steps_stay(@in_flight, count, undone)
    going_back_keeps_first_flips(
      @queue.items(),
      @first_lead_flip,
      @unchecked_flips,
      @cycle,
      count,
      undone,
    )
  }

  @lead = last.state
  @until_check = @settings.check_interval
  @first_lead_flip = none
  @in_flight = proof_only(steps_through(@in_flight, count, undone))
  @unchecked_flips = proof_only(left_by_going_back(@unchecked_flips, last.cycle))
  truncate(edit @queue, count - 1)
  @queue.push_back(Proposal { ..last, undone })

  proof if (old self).is_valid() {
    lead_sees_its_steps(@in_flight, agreed_writes(@comparisons))
    prove @lead_is_sound(@cycle)
    prove every at in 0..count - 1 {
      @queue[at].undone == (old @queue)[at].undone
        and @check_cycle(at + 1, @cycle) == (old self).check_cycle(at + 1, @cycle)
    }

    prove @checks_in_time(@cycle)
  }
}

// Removes all but the first `kept` inputs, which are all that either core has read.
fn Pair.remove_inputs(edit self, kept: Size) -> List<u16> {
  proved require kept <= @inputs.size and not @has_read_past(kept) and not @has_stopped()

  claim identical(self, Pair { ..old self, inputs: @inputs, fed: @fed })
  claim @inputs.size == kept and result.size == old @inputs.size - kept
  claim if (old self).is_valid() { @is_valid() and @fed + result == old @fed }
  claim if (old self).is_valid() and (old self).is_on_course() { @is_on_course() }

  spec remaining = @fed.first_items(@inputs_consumed() + kept)

  // What the checkpoint and the cores have done didn't depend on the inputs that they never read.
  proof if (old self).is_valid() {
    meaning.taking_back_is_harmless(@agreed_machine(), @program, @fed, remaining.size)
    meaning.taking_back_is_harmless(@trail_machine(), @program, @fed, remaining.size)
    meaning.taking_back_is_harmless(@lead_before(0), @program, @fed, remaining.size)
    steps_stay_sound(@in_flight, @program, @fed, remaining.size)
  }

  taken = List.filled_by(@inputs.size - kept, at => @inputs[kept + at])
  truncate(edit @inputs, kept)
  @fed = proof_only(remaining)
  taken
}

// Has the lead take its first step from the checkpoint at once. If the cores were left at the same
// instruction, a flip that hit both would leave them alike.
fn Pair.set_cores_apart(edit self) {
  proved require @is_at_checkpoint() and not @has_stopped()

  claim if (old self).is_valid() { @is_valid() }
  claim if (old self).is_valid() and (old self).is_on_course() { @is_on_course() }
  claim @unchecked_flips.is_empty() and @is_apart_when_promised()
  claim not @has_read_past(@inputs.size)

  @step_lead()
  @head_start -= 1
}

// Keeps just the first `size` items.
fn truncate<T: Copy + Owned>(edit deque: Deque<T>, size: Size) {
  require size <= deque.size
  claim identical(deque.items(), (old deque).items()[..size])

  while deque.size > size { deque.pop_back() }
}
