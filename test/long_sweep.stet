// Sweeps flips over a run of 403 cycles, which has to take under 10 seconds.

import lockstep { Settings }
import lockstep/campaign { Campaign }

import ../tests/programs { doubler }

fn main() {
  inputs = List.filled_by(100, at => u16(at + 1))

  start = Clock.monotonic()
  results = Campaign(doubler(), Settings {}, inputs, 1000).sweep(:lead, :flip)
  summary = results.summary()
  elapsed = Clock.monotonic() - start

  Console.print("{results.trials.size} trials in {elapsed}: {summary}")
  if results.trials.size != 51_584 { panic("the sweep has the wrong number of trials") }
  if summary.wrong + summary.stopped + summary.late > 0 { panic("a single flip did harm") }
  if elapsed >= 10s { panic("the sweep is too slow") }
}
