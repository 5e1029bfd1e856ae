// Where a pair's faults are, in the terms that its claims use. None of this is built.
//
// A fault is a stuck bit, or a flip that no comparison has covered yet.

part of lockstep

// A flip that was made after this cycle, and that no comparison has covered yet.
spec data Flip { cycle: Size, side: Side }

spec fn Pair.has_flip(self, side: Side) -> Bool {
  any flip in @unchecked_flips { flip.side == side }
}

// The same, counting only the flips that were made before this cycle ran.
spec fn Pair.has_flip_before(self, side: Side, cycle: Int) -> Bool {
  any flip in @unchecked_flips { flip.side == side and flip.cycle < cycle }
}

// Whether the other core has no fault.
internal spec fn Pair.faults_are_in(self, side: Side) -> Bool {
  other = if side == :lead { Side.trail } else { :lead }
  not @has_flip(other) and @stuck_in(other).is_empty()
}

// Whether neither core has one.
internal spec fn Pair.is_faultless(self) -> Bool {
  not (@has_flip(:lead) or @has_flip(:trail) or @has_stuck_bits)
}

// Whether one core will come to the next comparison with no flip. The lead already has, if its
// oldest proposal is from before its flips.
spec fn Pair.has_an_unflipped_core(self) -> Bool {
  not @has_flip(:trail)
    or not @has_flip(:lead)
    or (@queue.size > 0 and not @has_flip_before(:lead, @queue[0].cycle))
}

spec fn Pair.stuck_in(self, side: Side) -> StuckBits {
  if side == :lead { @stuck_in_lead } else { @stuck_in_trail }
}

// The value that a bit is stuck at, if it is.
spec fn Pair.stuck_value(self, side: Side, register: Register, bit: Bit) -> BitValue? {
  @stuck_in(side).value(register, bit)
}

spec fn Pair.stuck_bits_hold(self) -> Bool {
  every side: Side, register: Register, bit: Bit {
    if @stuck_value(side, register, bit) is some(value) {
      bit_of(@register(side, register), bit) == value
    }
  }
}
