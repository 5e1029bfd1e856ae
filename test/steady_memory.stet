// Checks that memory doesn't grow with the cycles that are run. The peak never goes down, so
// nothing here may use much.

import unix { Process }

import lockstep { Instruction, Settings }
import lockstep/campaign { Campaign, Fault, ReferenceStillRunning }

import ../tests/programs { doubler }

const billion = 1_000_000_000
const few_cycles = 1000
const many_cycles = 20_000_000
const allowed_bytes = 20_000_000

fn peak_bytes() -> Int {
  :ok(_, _, peak) = Process.resource_usage() else panic("the peak of memory can't be read")
  peak
}

fn expect_no_growth(name: Str, run_for: fn(Size)) {
  run_for(few_cycles)
  before = peak_bytes()
  run_for(many_cycles)
  growth = peak_bytes() - before
  if growth > allowed_bytes { panic("{name} took {growth} more bytes in a long run") }
}

fn refuse(program: [Instruction], settings: Settings, deadline: Size) {
  bytes = lockstep.encode(program)
  _ = Campaign(bytes, settings, [1, 2, 3], deadline) catch e {
    if e is ReferenceStillRunning(_) { return }
    panic("{e}")
  }

  panic("a program that never finishes wasn't refused")
}

// A loop of each thing that a program can go on doing.
const endless_programs: List<List<Instruction>> = [
  [:output(:r1, 1), :jump(0)],
  [:store(:r1, :r1, 0), :add_number(:r1, 1), :jump(0)],
  [:input(:r1), :add_number(:r1, 1), :jump(1)],
]

fn check_refusals() {
  for lag in [2, 1, billion] {
    for check_interval in [16, 1, billion] {
      settings = Settings { lag, check_interval }
      for program in endless_programs {
        expect_no_growth("refusing {program} with {settings}", cycles => {
          refuse(program, settings, cycles)
        })
      }
    }
  }
}

// The doubler never gets to an input or an output, so only the check interval has it compared.
fn run_stuck_trial(check_interval: Int, deadline: Size) {
  settings = Settings { check_interval }
  campaign = Campaign(doubler(), settings, [21, 50], deadline) catch e { panic("{e}") }
  stuck = Fault { cycle: 0, target: :both, register: :pc, bit: 0, kind: :stuck_at_1 }
  trial = campaign.run([[stuck]]).trials[0]
  if trial.outcome != :late or not trial.is_dangerous { panic("the trial is judged wrongly") }
  if trial.last_cycle != deadline or trial.retries != 0 { panic("the trial ends wrongly") }
}

fn main() {
  check_refusals()
  for check_interval in [16, billion] {
    expect_no_growth("a trial with a stuck bit", cycles => run_stuck_trial(check_interval, cycles))
  }
}
