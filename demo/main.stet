// Three experiments on the controller of an infusion pump: one flip, campaigns of every single
// fault, and a stuck bit.

import lockstep { Pair, Report, Settings }
import lockstep/campaign { Campaign, Results }

const motor: u16 = 1
const alarm: u16 = 2
const requests: List<u16> = [20, 35, 30, 25]
const deadline = 200

// Delivers each dose that's requested, until one would take the total past 100. Then it sends the
// total to the alarm, and halts. The total is kept at address 0.
fn pump_program() -> List<u8> {
  lockstep.encode([
    :set(:r3, 100),
    :input(:r1),  // Position 1.
    :load(:r2, :r0, 0),
    :move(:r4, :r3),
    :subtract(:r4, :r2),
    :jump_if_less(:r4, :r1, 10),
    :add(:r2, :r1),
    :store(:r2, :r0, 0),
    :output(:r1, motor),
    :jump(1),
    :output(:r2, alarm),  // Position 10.
    :halt,
  ])
}

fn new_pump(doses: [u16] = requests, settings: Settings = Settings {}) -> Pair {
  var pump = Pair(pump_program(), settings)
  pump.feed(doses)
  pump
}

fn print_report(report: Report) {
  for found in report.disagreements {
    Console.print(
      "  cycle {found.cycle}: lead {found.lead}, trail {found.trail}, delay {found.delay}, {found.response}"
    )
  }

  for output in report.outputs {
    device = if output.device == motor { "motor" } else { "alarm" }
    Console.print("  cycle {output.cycle}: {device} gets {output.value}")
  }
}

fn one_flip() {
  Console.print("A dose of 20 becomes 84 in the lead core:")
  var pump = new_pump()
  print_report(pump.run(2))
  pump.flip(:lead, :r1, 6)
  print_report(pump.run(deadline))
}

fn pump_campaign(settings: Settings = Settings {}) -> Campaign {
  Campaign(pump_program(), settings, requests, deadline)
}

fn print_summary(title: Str, results: Results) {
  summary = results.summary()
  Console.print("  {title}: covers {summary.coverage.covered} of {summary.coverage.dangerous}")
  Console.print(
    "    {summary.wrong} wrong, {summary.stopped} stopped, {summary.late} late, {summary.latent} latent, {summary.recovered} recovered, {summary.masked} masked, {summary.dormant} dormant"
  )
}

fn every_fault() {
  Console.print("Every single fault, each in a trial of its own, and the dangerous ones covered:")
  pump = pump_campaign()
  print_summary("flips in the lead", pump.sweep(:lead, :flip))
  print_summary("flips in the trailing core", pump.sweep(:trail, :flip))
  print_summary("flips in both", pump.sweep(:both, :flip))
  print_summary(
    "flips in both, compared in every cycle",
    pump_campaign(Settings { check_interval: 1 }).sweep(:both, :flip),
  )

  print_summary("bits of the lead stuck at 1", pump.sweep(:lead, :stuck_at_1))
}

fn stuck_bit() {
  Console.print("A bit in the trailing core that's stuck at 1:")
  var pump = new_pump()
  pump.stick(:trail, :r0, 0, 1)
  print_report(pump.run(deadline))
  Console.print("  status: {pump.status}, inputs consumed: {pump.inputs_consumed()}")
  pump.reset()
  Console.print("  status after reset: {pump.status}")
}

fn main() {
  one_flip()
  every_fault()
  stuck_bit()
}
