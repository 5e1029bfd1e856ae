// Random campaigns, compared with making each trial's faults by hand, a cycle at a time. A stuck
// bit is faked with flips, and the core that runs alone is the plain one.

import random { Rng }

import lockstep { Bit, Disagreement, Instruction, Pair, Register, Settings, Side, Status, encode }
import lockstep/campaign {
  Campaign, Fault, Kind, Outcome, ReferenceStillRunning, Target, TrialResult,
}

import ./generators { Scale, random_program, random_register, random_settings }
import ./plain { Machine }

data Setup { program: List<Instruction>, settings: Settings, inputs: List<u16>, deadline: Size }

data Ending {
  sent: List<(u16, u16)> = [],
  status: Status = :running,
  inputs_consumed: Int = 0,
  // The words that aren't 0.
  memory: Map<u16, u16> = Map(),
}

data HandRun {
  pair: Pair,
  ending: Ending = Ending {},
  disagreements: List<Disagreement> = [],
  flips: Int = 0,
}

// The bits to flip in one core before this cycle: its faults' own, and then any stuck bit that
// `value_of` shows to have the other value after those.
fn flips_before(
  cycle: Int,
  faults: [Fault],
  side: Side,
  value_of: fn(Register) -> Int,
) -> List<(Register, Bit)> {
  own = faults.filter(fault => fault.target == :both or fault.target.name == side.name)
  var flips = List<(Register, Bit)>(), stuck = Map<(Register, Bit), Fault>()
  for fault in own {
    place = (fault.register, fault.bit)
    if fault.kind == :flip {
      if fault.cycle == cycle { flips.push(place) }
    } else if (stuck.get(place)?.cycle else 0) <= fault.cycle <= cycle {
      stuck[place] = fault
    }
  }

  for (register, bit), fault in stuck {
    value = value_of(register) / 2.pow(bit) + flips.count(place => place == (register, bit))
    if value % 2 != Int(fault.kind == :stuck_at_1) { flips.push((register, bit)) }
  }

  flips
}

fn Setup.run_pair(self, faults: [Fault]) -> HandRun {
  var run = HandRun { pair: Pair(encode(@program), @settings) }
  run.pair.feed(@inputs)
  for cycle in 0..@deadline {
    if run.pair.status != :running { break }
    for side in Side.all {
      flips = flips_before(cycle, faults, side, register => run.pair.register(side, register))
      for (register, bit) in flips { run.pair.flip(side, register, bit) }
      run.flips += flips.size
    }

    report = run.pair.run(1)
    for output in report.outputs { run.ending.sent.push((output.device, output.value)) }
    run.disagreements.extend(report.disagreements)
  }

  run.ending.status = run.pair.status
  run.ending.inputs_consumed = run.pair.inputs_consumed()
  for address in 0..65_536 {
    word = run.pair.read(u16(address))
    if word != 0 { run.ending.memory[u16(address)] = word }
  }

  run
}

fn Setup.run_alone(self, faults: [Fault]) -> Ending {
  var machine = Machine {}, ending = Ending {}
  for cycle in 0..@deadline {
    if ending.status != :running { break }
    flips = flips_before(cycle, faults, :lead, register => machine.get(register))
    for (register, bit) in flips { machine.flip(register, bit) }
    effect = machine.step(@program, @inputs)
    if effect is :output(device, value) { ending.sent.push((device, value)) }
    if effect == :wait { ending.status = :waiting }
    if effect == :halt { ending.status = :halted }
    if effect == :trap { ending.status = :trapped }
  }

  machine.memory.retain((_, word) => word != 0)
  Ending { ..ending, inputs_consumed: machine.inputs_read, memory: machine.memory }
}

fn is_wrong(ending: Ending, reference: Ending) -> Bool {
  for at, output in ending.sent {
    if reference.sent.get(at) != output { return true }
  }

  ending.status is :halted | :trapped | :waiting and ending != reference
}

fn has_other_registers(pair: Pair, reference: Pair) -> Bool {
  for side in Side.all {
    for register in Register.all {
      if pair.register(side, register) != reference.register(side, register) { return true }
    }
  }

  false
}

fn Setup.judge(self, faults: [Fault], reference: HandRun) -> TrialResult {
  run = @run_pair(faults)
  alone = @run_alone(faults)
  fits = [
    is_wrong(run.ending, reference.ending),
    run.pair.status == :safe_stop,
    run.pair.status == :running,
    has_other_registers(run.pair, reference.pair),
    run.disagreements.size > 0,
    run.flips > 0,
  ]

  TrialResult {
    faults,
    outcome: Outcome.all[fits.find(true) else fits.size],
    is_dangerous: fits[0] or is_wrong(alone, reference.ending) or alone.status == :running,
    last_cycle: run.pair.cycle,
    retries: run.disagreements.count(found => found.response == :retry),
    first_disagreement: run.disagreements.first(),
  }
}

// The bits are mostly the same few, so that faults meet. Some cycles are past `last_cycle`.
fn random_faults(edit rng: Rng, targets: [Target], last_cycle: Int) -> List<Fault> {
  var faults = List<Fault>()
  for _ in 0..rng.below(5) {
    faults.push(Fault {
      cycle: rng.below(if rng.chance(0.3) { 3 } else { last_cycle + 10 }),
      target: targets[rng.below(targets.size)],
      register: if rng.chance(0.2) { Register.pc } else { random_register(edit rng) },
      bit: Bit(rng.below(if rng.chance(0.8) { 2 } else { 16 })),
      kind: if rng.chance(0.4) { Kind.flip } else { Kind.all[rng.below(3)] },
    })
  }

  faults
}

fn random_setup(edit rng: Rng, scale: Scale) -> Setup {
  program = random_program(edit rng, scale)
  settings = random_settings(edit rng, scale)
  var inputs = List<u16>()
  for _ in 0..rng.below(6) { inputs.push(u16(rng.below(65_536))) }
  Setup { program, settings, inputs, deadline: rng.below(if scale == :short { 100 } else { 1000 }) }
}

fn Setup.campaign(self) -> Campaign { Campaign(encode(@program), @settings, @inputs, @deadline) }

test "each trial's result is what making its faults by hand on a new pair gives" (seed: u64) {
  var rng = random.new(seed)
  setup = random_setup(edit rng, each(Scale.all))
  reference = setup.run_pair([])
  if reference.pair.status == :running {
    expect setup.campaign() fails ReferenceStillRunning { deadline: setup.deadline }
    return
  }

  var trials = List<List<Fault>>()
  for _ in 0..12 {
    trials.push(random_faults(edit rng, Target.all, reference.pair.cycle))
  }

  campaign = setup.campaign()
  expected = trials.map(faults => setup.judge(faults, reference))
  expect campaign.run(trials).trials == expected
  expect campaign.run(trials.reversed()).trials == expected.reversed()
}

test "a trial with faults in just one core is never wrong" (seed: u64) {
  target = each(Target.lead, :trail)
  var rng = random.new(seed)
  setup = random_setup(edit rng, each(Scale.all))
  campaign = setup.campaign() catch ReferenceStillRunning(_) { return }

  var trials = List<List<Fault>>()
  for _ in 0..20 {
    trials.push(random_faults(edit rng, [target], setup.deadline / 3))
  }

  summary = campaign.run(trials).summary()
  expect summary.wrong == 0 and (target == :lead or summary.coverage.dangerous == 0)
}
