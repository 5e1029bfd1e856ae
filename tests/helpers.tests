// Helpers for the tests that are written out by hand.

import lockstep { Output, Pair, Report, Settings }

import ./programs { doubler }

pub fn doubler_with(inputs: [u16], settings: Settings = Settings {}) -> Pair {
  var pair = Pair(doubler(), settings)
  pair.feed(inputs)
  pair
}

pub fn values(report: Report) -> List<u16> { report.outputs.map(output => output.value) }

// A report of these cycles and values for device 1, and of no disagreement.
pub fn sent(outputs: [(Size, u16)]) -> Report {
  Report { outputs: outputs.map(((cycle, value)) => Output { cycle, device: 1, value }) }
}

pub fn expect_waiting(pair: Pair, cycle: Size, consumed: Size) {
  expect pair.status == :waiting and pair.cycle == cycle and pair.inputs_consumed() == consumed
}
