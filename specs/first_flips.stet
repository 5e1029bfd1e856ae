// How the few flips that a pair keeps stand for all those that aren't compared yet. None of this is
// built.

part of lockstep

spec fn Pair.has_first_flips(self, now: Int) -> Bool {
  are_first_in_lead(@queue.items(), @first_lead_flip, @unchecked_flips, now)
    and is_first_in_trail(@first_trail_flip, @unchecked_flips)
}

spec fn is_first_in_trail(first: Size?, flips: [Flip]) -> Bool {
  (if first is some(cycle) { flips.has(Flip { cycle, side: :trail }) }) and every flip in flips {
    if flip.side == :trail { first is some(cycle) and cycle <= flip.cycle }
  }
}

// Each proposal has the first of the lead's flips that it covers, and `pending` is the first since.
spec fn are_first_in_lead(queue: [Proposal], pending: Size?, flips: [Flip], now: Int) -> Bool {
  opaque

  are_in_order(queue, now)
    and (every at in 0..=queue.size {
      if first_flip_at(queue, pending, at) is some(cycle) {
        flips.has(Flip { cycle, side: :lead }) and is_covered_at(queue, at, cycle)
      }
    })
    and (every at in 0..=queue.size {
      every flip in flips {
        if flip.side == :lead and is_covered_at(queue, at, flip.cycle) {
          first_flip_at(queue, pending, at) is some(cycle) and cycle <= flip.cycle
        }
      }
    })
    and every proposal in queue {
      every flip in flips {
        flip.side == :trail or not (proposal.cycle <= flip.cycle < proposal.cycle + proposal.undone)
      }
    }
}

spec fn are_in_order(queue: [Proposal], now: Int) -> Bool {
  every later in 0..queue.size {
    queue[later].cycle + queue[later].undone <= now
      and every at in 0..later { queue[at].cycle < queue[later].cycle }
  }
}

spec fn first_flip_at(queue: [Proposal], pending: Size?, at: Int) -> Size? {
  if 0 <= at < queue.size { queue[at].first_flip } else { pending }
}

// Whether a flip after this cycle comes between that proposal and the one before it.
spec fn is_covered_at(queue: [Proposal], at: Int, cycle: Int) -> Bool {
  (if 1 <= at <= queue.size { queue[at - 1].cycle <= cycle })
    and if 0 <= at < queue.size { cycle < queue[at].cycle }
}

// The flips that are left once the cores agree on the lead's proposal from this cycle.
spec fn left_by_comparing(flips: [Flip], cycle: Int) -> [Flip] {
  flips.filter(flip => flip.side == :lead and flip.cycle >= cycle)
}

// Those that are left once the lead has gone back to it.
spec fn left_by_going_back(flips: [Flip], cycle: Int) -> [Flip] {
  flips.filter(flip => flip.side == :trail or flip.cycle < cycle)
}

proof fn no_flips_are_first(now: Int) { claim are_first_in_lead([], none, [], now) }

proof fn flipping_keeps_first_flips(
  queue: [Proposal],
  pending: Size?,
  flips: [Flip],
  now: Size,
  side: Side,
) {
  spec first = if side == :lead { some(pending else now) } else { pending }
  claim if are_first_in_lead(queue, pending, flips, now) and flips.all(flip => flip.cycle <= now) {
    are_first_in_lead(queue, first, flips + [Flip { cycle: now, side }], now)
  }
}

proof fn stepping_keeps_first_flips(queue: [Proposal], flips: [Flip], next: Proposal) {
  require next.undone == 0
  claim if are_first_in_lead(queue, next.first_flip, flips, next.cycle - 1)
      and flips.all(flip => flip.cycle < next.cycle) {
    are_first_in_lead(queue, next.first_flip, flips, next.cycle)
      and are_first_in_lead(queue + [next], none, flips, next.cycle)
  }
}

proof fn release_keeps_first_flips(queue: [Proposal], pending: Size?, flips: [Flip], now: Int) {
  require queue.size > 0, are_first_in_lead(queue, pending, flips, now)

  spec left = left_by_comparing(flips, queue[0].cycle)
  claim are_first_in_lead(queue[1..], pending, left, now)
  claim every flip in left { flip.cycle >= queue[0].cycle + queue[0].undone }
}

proof fn going_back_keeps_first_flips(
  queue: [Proposal],
  pending: Size?,
  flips: [Flip],
  now: Int,
  count: Int,
  undone: Size,
) {
  require 1 <= count <= queue.size, are_first_in_lead(queue, pending, flips, now)
  require queue[count - 1].cycle + undone == now

  spec last = Proposal { ..queue[count - 1], undone }
  claim are_first_in_lead(
    queue[..count - 1] + [last],
    none,
    left_by_going_back(flips, last.cycle),
    now,
  )
}

// The oldest proposal has the first of the lead's flips, if any came before it.
proof fn first_flip_is_next(queue: [Proposal], pending: Size?, flips: [Flip], now: Int) {
  require are_first_in_lead(queue, pending, flips, now)

  spec first = first_flip_at(queue, pending, 0)
  claim if first is some(cycle) { flips.has(Flip { cycle, side: :lead }) }
  claim every flip in flips {
    if flip.side == :lead and is_covered_at(queue, 0, flip.cycle) {
      first is some(cycle) and cycle <= flip.cycle
    }
  }
}
