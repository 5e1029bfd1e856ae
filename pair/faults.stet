// How a bit is flipped, by a caller or by being stuck, and how a disagreement is timed from it.

part of lockstep

fn Pair.flip_bit(edit self, side: Side, register: Register, bit: Bit) {
  @record_flip(side)
  match side {
    :lead => @lead.flip(register, bit)
    :trail => @trail.flip(register, bit)
  }
}

// Flips each stuck bit that has the other value. However many bits of a core that changes, it's
// recorded as one flip.
fn Pair.flip_stuck_bits(edit self) {
  claim never allocates
  claim identical(self, Pair {
    ..old self,
    lead: @lead,
    trail: @trail,
    first_lead_flip: @first_lead_flip,
    first_trail_flip: @first_trail_flip,
    unchecked_flips: @unchecked_flips,
    was_flipped: @was_flipped,
  })

  // Each stuck bit gets its value, and no other bit changes.
  claim every side: Side, register: Register, bit: Bit {
    bit_of(@register(side, register), bit)
      == (@stuck_value(side, register, bit) else bit_of((old self).register(side, register), bit))
  }

  // A flip is recorded for each core that changed, and for no other.
  claim every flip: Flip {
    has_changed = if flip.side == :lead { @lead != old @lead } else { @trail != old @trail }
    @unchecked_flips.has(flip)
      == ((old @unchecked_flips).has(flip) or (flip.cycle == @cycle and has_changed))
  }

  claim @was_flipped == (old @was_flipped or @lead != old @lead or @trail != old @trail)
  claim every flip in @unchecked_flips { (old self).accounts_for(flip) }
  claim if (old self).is_valid() and @status == :running { @is_valid() }
  claim if (old self).is_protected() and @status == :running { @is_protected() }

  if @lead.force(@stuck_in_lead) { @record_flip(:lead) }
  if @trail.force(@stuck_in_trail) { @record_flip(:trail) }
}

// A delay counts from the earliest flip, so a later one that's compared along with it isn't kept.
fn Pair.record_flip(edit self, side: Side) {
  claim if (old self).has_first_flips(@cycle) and (old self).flips_precede(@cycle + 1) {
    @has_first_flips(@cycle)
  }

  proof flipping_keeps_first_flips(@queue.items(), @first_lead_flip, @unchecked_flips, @cycle, side)
  edit first = if side == :lead { @first_lead_flip } else { @first_trail_flip }
  if first is none { first = @cycle }
  @unchecked_flips = proof_only(@unchecked_flips + [Flip { cycle: @cycle, side }])
  @was_flipped = true
}

// Returns the cycles since the earliest flip that could have caused this cycle's disagreement.
fn Pair.detection_delay(self) -> Int {
  in_lead = if @queue.first() is some(oldest) { oldest.first_flip } else { @first_lead_flip }
  var cause = @first_trail_flip

  // What the lead does after a flip isn't compared until the trailing core has caught up with it.
  if in_lead is some(cycle) and @cycle - cycle > @settings.lag {
    cause = min(cycle, cause else cycle)
  }

  @cycle - (cause else false_alarm())
}

fn false_alarm() -> never { panic("the cores disagreed, though no bit was flipped") }
