// Runs trials on the longest program, with a million inputs and hundreds of thousands of faults.

import lockstep { Instruction, Settings }
import lockstep/campaign { Campaign, Fault, Outcome }

const words = 1 << 16
const input_count = 1_000_000
const flip_count = 200_000

fn main() {
  body: List<Instruction> = [:input(:r1), :store(:r1, :r3, 0), :output(:r1, 1), :add_number(:r3, 1)]
  program = lockstep.encode(List.filled_by(words, position => body[position % body.size]))
  inputs = List.filled_by(input_count, at => u16.wrap(at))
  campaign = Campaign(program, Settings {}, inputs, 20_000_000)

  // The program never writes r5, so each of these is found. They're listed latest first.
  flip = Fault { cycle: 0, target: :lead, register: :r5, bit: 3, kind: :flip }
  flips = List.filled_by(flip_count, at => Fault { ..flip, cycle: (flip_count - at) * 20 })

  // This skips every input, so the program sends 0 until the deadline.
  runaway = Fault { cycle: 0, target: :both, register: :pc, bit: 1, kind: :stuck_at_1 }

  trials = campaign.run([flips, [runaway], []]).trials
  if trials.map(trial => trial.outcome) != [Outcome.recovered, :wrong, :dormant] {
    panic("a trial has the wrong outcome")
  }

  if trials[0].retries != flip_count { panic("the flips caused {trials[0].retries} retries") }
  if trials[1].last_cycle != 20_000_000 { panic("the runaway didn't reach the deadline") }
  Console.print("{trials[0].retries} retries in {trials[0].last_cycle} cycles")
}
