// Three experiments on the controller of an infusion pump: one flip, every flip, and a bit that
// keeps flipping.

import lockstep { Bit, Output, Pair, Register, Report, Side }

const motor: u16 = 1
const alarm: u16 = 2
const requests: List<u16> = [20, 35, 30, 25]

// Delivers each dose that's requested, until one would take the total past 100. Then it sends the
// total to the alarm, and halts. The total is kept at address 0.
fn new_pump() -> Pair {
  program = lockstep.encode([
    :set(:r3, 100),
    :input(:r1),  // Position 1.
    :load(:r2, :r0, 0),
    :move(:r4, :r3),
    :subtract(:r4, :r2),
    :jump_if_less(:r4, :r1, 10),
    :add(:r2, :r1),
    :store(:r2, :r0, 0),
    :output(:r1, motor),
    :jump(1),
    :output(:r2, alarm),  // Position 10.
    :halt,
  ])

  var pump = Pair(program)
  pump.feed(requests)
  pump
}

fn print_report(report: Report) {
  for found in report.disagreements {
    Console.print(
      "  cycle {found.cycle}: lead {found.lead}, trail {found.trail}, delay {found.delay}, {found.response}"
    )
  }

  for output in report.outputs {
    device = if output.device == motor { "motor" } else { "alarm" }
    Console.print("  cycle {output.cycle}: {device} gets {output.value}")
  }
}

fn one_flip() {
  Console.print("A dose of 20 becomes 84 in the lead core:")
  var pump = new_pump()
  print_report(pump.run(2))
  pump.flip(:lead, :r1, 6)
  print_report(pump.run(1000))
}

fn sent(outputs: [Output]) -> List<(u16, u16)> {
  outputs.map(output => (output.device, output.value))
}

data Tally { flips: Int = 0, found: Int = 0, longest_delay: Int = 0, wrong_runs: Int = 0 }

// Flips each bit of one register, in each core, before each cycle of the run.
fn try_register(register: Register) -> Tally {
  var undisturbed = new_pump(), tally = Tally {}
  expected = sent(undisturbed.run(1000).outputs)
  for cycle in 0..undisturbed.cycle {
    for side in Side.all {
      for bit in 0..16 {
        var pump = new_pump()
        before = pump.run(cycle)
        pump.flip(side, register, Bit(bit))
        after = pump.run(1000)

        tally.flips += 1
        tally.wrong_runs += Int(sent(before.outputs + after.outputs) != expected)
        for found in after.disagreements {
          tally.found += 1
          tally.longest_delay = max(tally.longest_delay, found.delay)
        }
      }
    }
  }

  tally
}

fn every_flip() {
  Console.print("Every single flip, each in a run of its own:")
  for register in Register.all {
    tally = try_register(register)
    Console.print(
      "  {register}: {tally.found} of {tally.flips} found, longest delay {tally.longest_delay}, {tally.wrong_runs} wrong runs"
    )
  }
}

fn recurring_flip() {
  Console.print("A bit in the trailing core that flips again after each retry:")
  var pump = new_pump()
  pump.flip(:trail, :r0, 0)
  while pump.status == :running {
    report = pump.run(1)
    print_report(report)
    if report.retries() > 0 { pump.flip(:trail, :r0, 0) }
  }

  Console.print("  status: {pump.status}, inputs consumed: {pump.inputs_consumed()}")
  pump.reset()
  Console.print("  status after reset: {pump.status}")
}

fn main() {
  one_flip()
  every_flip()
  recurring_flip()
}
