// What a pair has done since it was reset, in the terms that its claims use. None of this is built.

part of lockstep

// Where one cycle left the trailing core, beside what the lead had queued for that point.
spec data Comparison { cycle: Size, due: Proposal?, effect: Effect, state: Core }

spec fn Comparison.agrees(self) -> Bool {
  @due is some(due) and due.effect == @effect and due.state == @state
}

// The stores and outputs that both cores produced identically, in order.
spec fn agreed_writes(comparisons: [Comparison]) -> [Effect] {
  last = comparisons.last() else return []
  earlier = agreed_writes(comparisons[..comparisons.size - 1])
  if last.agrees() and last.effect is :store(_, _) | :output(_, _) {
    earlier + [last.effect]
  } else {
    earlier
  }
}

// What an address holds after these writes.
spec fn word_after(writes: [Effect], address: u16) -> u16 {
  last = writes.last() else return 0
  if last is :store(written, value) and written == address { return value }
  word_after(writes[..writes.size - 1], address)
}

// The outputs that both cores produced identically, in order.
spec fn agreed_outputs(comparisons: [Comparison]) -> [Output] {
  last = comparisons.last() else return []
  earlier = agreed_outputs(comparisons[..comparisons.size - 1])
  if last.agrees() and last.effect is :output(device, value) {
    earlier + [Output { cycle: last.cycle, device, value }]
  } else {
    earlier
  }
}

// Memory holds the stores that both cores agreed on, and nothing else.
spec fn Pair.memory_is_agreed(self) -> Bool {
  every address: u16 {
    @read(address) == word_after(agreed_writes(@comparisons), address)
  }
}
