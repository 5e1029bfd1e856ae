// Checks that no kind of checkpoint or retry copies memory, by timing each against a real copy.
// `claim never allocates` can't see a copy into space that's already there.

import lockstep { Instruction, Pair, Settings }

const rounds = 30
const repeats = 500

// A busy machine can only add time, so this returns that of the quickest round.
fn best_time(work: fn()) -> Duration {
  var best = 1h
  for _ in 0..rounds {
    start = Clock.monotonic()
    for _ in 0..repeats { work() }
    best = min(best, Clock.monotonic() - start)
  }

  best
}

fn time_copies() -> Duration {
  var memory = List.filled(1 << 16, u16(0)), spare = List.filled(1 << 16, u16(0))
  time = best_time(() => {
    memory[0] += 1
    spare.copy_from(memory)
    swap(edit memory, edit spare)
  })

  if memory[0] != rounds * repeats { panic("the copies weren't made") }
  time
}

// The program is this one instruction over and over, and each cycle makes a checkpoint.
fn checked_pair(instruction: Instruction) -> Pair {
  program = lockstep.encode(List.filled(1 << 16, instruction))
  settings = Settings { lag: 1, check_interval: 1, max_retries: rounds * repeats }
  var pair = Pair(program, settings) catch e { panic("{e}") }
  pair.feed(List.filled(rounds * repeats, u16(1))) catch e { panic("{e}") }
  pair
}

fn time_checkpoints(instruction: Instruction) -> Duration {
  var pair = checked_pair(instruction)
  time = best_time(() => _ = pair.run(1))
  if pair.instructions_done() != rounds * repeats - 1 { panic("checkpoints were missed") }
  time
}

fn time_retries() -> Duration {
  var pair = checked_pair(:store(:r0, :r0, 0))
  time = best_time(() => {
    pair.flip(:trail, :r0, 0) catch e { panic("{e}") }
    _ = pair.run(2)
  })

  if pair.retries_without_progress != rounds * repeats { panic("retries were missed") }
  time
}

fn main() {
  copies = time_copies()
  times = [
    ("quiet checkpoints", time_checkpoints(:add_number(:r0, 1))),
    ("stores", time_checkpoints(:store(:r0, :r0, 0))),
    ("outputs", time_checkpoints(:output(:r0, 1))),
    ("inputs", time_checkpoints(:input(:r0))),
    ("retries", time_retries()),
  ]

  for (name, time) in times {
    Console.print("{repeats} {name} took {time}, and as many copies of memory took {copies}")
    if time > copies / 2 { panic("{name} are slow enough to be copying memory") }
  }
}
