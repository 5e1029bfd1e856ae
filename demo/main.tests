import system { FakeLog, FakeStdout }

import lockstep { Output, Response, Side, Stopped }
import lockstep/campaign { Fault, Outcome }

test "the pump gives the right doses under every single flip in one core, and stops on a stuck bit" {
  var stdout = FakeStdout.new()
  code = with Console = edit stdout, Log = FakeLog.new() { main() }
  expect code == 0

  printed = stdout.out.utf8_lossy()
  expect printed.contains("cycle 10: lead store(0, 84), trail store(0, 20), delay 8, retry\n")
  expect printed.contains("cycle 21: motor gets 20\n") and printed.contains("alarm gets 85\n")
  expect printed.contains("""
      flips in the lead: covers 2033 of 2033
        0 wrong, 0 stopped, 0 late, 254 latent, 3888 recovered, 594 masked, 0 dormant
      flips in the trailing core: covers 0 of 0
        0 wrong, 0 stopped, 0 late, 0 latent, 4016 recovered, 720 masked, 0 dormant
      flips in both: covers 1433 of 2033
        600 wrong, 0 stopped, 0 late, 946 latent, 2794 recovered, 396 masked, 0 dormant
      flips in both, compared in every cycle: covers 2001 of 2033
        32 wrong, 0 stopped, 0 late, 32 latent, 4608 recovered, 64 masked, 0 dormant
      bits of the lead stuck at 1: covers 2621 of 2621
        0 wrong, 4217 stopped, 0 late, 222 latent, 0 recovered, 13 masked, 284 dormant
    """)

  expect printed.ends_with("status: safe_stop, inputs consumed: 0\n  status after reset: running\n")
}

test "a safe stop can come after a dose is consumed and counted, and before it's delivered" {
  var pump = new_pump([20, 35])
  expect pump.run(10) == Report {}
  pump.stick(:trail, :r5, 0, 1)

  report = pump.run(deadline)
  expect report.disagreements.map(found => (found.cycle, found.response))
    == [(11, Response.retry), (14, :retry), (17, :retry), (20, :safe_stop)]
  expect report.outputs == []
  expect pump.status == :safe_stop and pump.inputs_consumed() == 1 and pump.read(0) == 20
}

test "a request that's taken back sets off no alarm" {
  var pump = new_pump()
  expect pump.run(12).outputs == [Output { cycle: 11, device: motor, value: 20 }]
  expect pump.take_back(1) == [25]
  expect pump.run(deadline) == Report {
    outputs: [
      Output { cycle: 20, device: motor, value: 35 },
      Output { cycle: 29, device: motor, value: 30 },
    ],
  }

  expect pump.status == :waiting and pump.cycle == 31 and pump.inputs_consumed() == 3
}

test "a halted pump gives no request back, and a reset drops them" {
  var pump = new_pump()
  pump.feed([5])
  _ = pump.run(deadline)
  expect pump.cycle == 37
  expect pump.take_back(1) fails Stopped { status: :halted }

  pump.reset()
  expect pump.take_back(1) == []
}

test "a flip in both cores just after a correction is found, if they're compared in every cycle" {
  var pump = new_pump([60, 35], Settings { check_interval: 1 })
  expect pump.run(11).outputs == [Output { cycle: 11, device: motor, value: 60 }]
  expect pump.take_back(1) == [35]
  pump.feed([70])
  for side in Side.all { pump.flip(side, :r3, 7) }

  report = pump.run(deadline)
  expect report.outputs.map(output => (output.device, output.value)) == [(alarm, 60)]
  expect report.retries() == 1
  expect pump.status == :halted and pump.read(0) == 60 and pump.inputs_consumed() == 2
}

test "canceling a later dose doesn't hold back an earlier one" {
  var pump = new_pump([20, 35], Settings { lag: 4 })
  expect pump.run(11) == Report {}
  expect pump.take_back(1) == [35]
  expect pump.run(deadline) == Report { outputs: [Output { cycle: 13, device: motor, value: 20 }] }
  expect pump.status == :waiting and pump.read(0) == 20 and pump.inputs_consumed() == 1
}

test "nor does correcting it again and again" {
  var pump = new_pump([20, 35], Settings { lag: 4 }), outputs = List<Output>()
  expect pump.run(12) == Report {}
  for _ in 0..1000 {
    _ = pump.take_back(1)
    pump.feed([30])
    report = pump.run(4)
    expect report.disagreements == []
    outputs.extend(report.outputs)
  }

  expect outputs.first() == Output { cycle: 13, device: motor, value: 20 }
  expect outputs.all(output => output.value != 35)
}

test "a trial that ends with a wrong total is wrong, and a flip that would cause one is dangerous" {
  in_total = Fault { cycle: 16, target: :both, register: :r2, bit: 4, kind: :flip }
  unused = Fault { cycle: 0, target: :both, register: :r5, bit: 0, kind: :flip }
  pump = Campaign(pump_program(), Settings {}, [60, 35], deadline)
  trials = pump.run([[in_total], [Fault { ..in_total, target: :lead }], [unused]]).trials

  expect trials.map(trial => trial.outcome) == [Outcome.wrong, :recovered, :latent]
  expect trials.map(trial => trial.is_dangerous) == [true, true, false]
  expect trials[0].last_cycle == 22 and trials[0].retries == 0
  expect trials[1].last_cycle == 32 and trials[1].retries == 1
}

test "if the cores are compared in every cycle, only a flip before the first one is wrong" {
  trials = pump_campaign(Settings { check_interval: 1 }).sweep(:both, :flip).trials
  expect trials.all(trial => trial.outcome != :wrong or trial.faults[0].cycle == 0)
}
