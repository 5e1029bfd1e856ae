// Campaigns on programs that are small enough to follow by hand.

import lockstep { Bit, Instruction, Pair, Register, Settings, encode }
import lockstep/campaign {
  Campaign, Coverage, Fault, Kind, Outcome, ReferenceStillRunning, Summary, Target, TrialResult,
}

import ./programs { doubler }

fn fault(kind: Kind, target: Target, register: Register, bit: Bit, cycle: Size) -> Fault {
  Fault { cycle, target, register, bit, kind }
}

// Undisturbed, it sends 42 in cycle 5 and 100 in cycle 9, and waits at cycle 11.
fn on_doubler(deadline: Size = 100) -> Campaign {
  Campaign(doubler(), Settings {}, [21, 50], deadline)
}

fn on_program(program: [Instruction], inputs: [u16] = []) -> Campaign {
  Campaign(encode(program), Settings {}, inputs, 100)
}

fn trial(campaign: Campaign, faults: List<Fault>) -> TrialResult {
  campaign.run([faults]).trials[0]
}

// The outcome, the last cycle, the retries, and the first disagreement's cycle and delay.
fn row(result: TrialResult) -> (Outcome, Int, Int, (Int, Int)?) {
  found = result.first_disagreement.map(first => (Int(first.cycle), first.delay))
  (result.outcome, result.last_cycle, result.retries, found)
}

test "a single flip is recovered, masked, latent or dormant" {
  trials: List<List<Fault>> = [
    [fault(:flip, :lead, :r1, 3, 1)],
    [fault(:flip, :trail, :r1, 3, 3)],
    [fault(:flip, :lead, :r1, 3, 0)],
    [fault(:flip, :lead, :r5, 0, 10)],
    [fault(:flip, :lead, :r5, 0, 11)],
  ]

  results = on_doubler().run(trials)
  expect results.trials.map(result => result.faults) == trials
  expect results.trials.map(row) == [
    (:recovered, 16, 1, (5, 4)),
    (:recovered, 16, 1, (5, 2)),
    (:masked, 11, 0, none),
    (:latent, 11, 0, none),
    (:dormant, 11, 0, none),
  ]

  expect results.trials.map(result => result.is_dangerous) == [true, false, false, false, false]
  expect results.summary() == Summary {
    recovered: 2,
    masked: 1,
    latent: 1,
    dormant: 1,
    coverage: Coverage { covered: 1, dangerous: 1 },
  }
}

test "a stuck bit stops the pair, and a fault that's alike in both cores gets through" {
  trials: List<List<Fault>> = [
    [fault(:stuck_at_1, :lead, :r1, 0, 0)],
    [fault(:stuck_at_1, :both, :r1, 0, 0)],
    [fault(:flip, :trail, :r1, 3, 3), fault(:flip, :lead, :r1, 3, 1)],
    [fault(:stuck_at_0, :lead, :r5, 0, 0)],
  ]

  results = on_doubler().run(trials)
  expect results.trials.map(result => result.faults) == trials
  expect results.trials.map(row) == [
    (:stopped, 20, 3, (5, 5)),
    (:wrong, 11, 0, none),
    (:wrong, 11, 0, none),
    (:dormant, 11, 0, none),
  ]

  expect results.trials.map(result => result.is_dangerous) == [true, true, true, false]
  expect results.summary()
    == Summary { wrong: 2, stopped: 1, dormant: 1, coverage: Coverage { covered: 1, dangerous: 3 } }
}

test "a trial is late only if it's still running after the deadline's cycle" {
  flip = fault(:flip, :lead, :r1, 3, 1)
  expect row(trial(on_doubler(16), [flip])) == (:recovered, 16, 1, (5, 4))
  expect row(trial(on_doubler(15), [flip])) == (:late, 15, 1, (5, 4))
  expect row(trial(on_doubler(11), [])) == (:dormant, 11, 0, none)
}

test "a dangerous trial that's late isn't covered, and a late one needn't be dangerous" {
  expect on_doubler(15).run([[fault(:flip, :lead, :r1, 3, 1)]]).summary()
    == Summary { late: 1, coverage: Coverage { covered: 0, dangerous: 1 } }
  expect on_doubler(15).run([[fault(:flip, :trail, :r1, 3, 3)]]).summary()
    == Summary { late: 1, coverage: Coverage { covered: 0, dangerous: 0 } }
}

test "a campaign with no trials has every count 0" {
  expect on_doubler(11).run([]).summary()
    == Summary { coverage: Coverage { covered: 0, dangerous: 0 } }
}

test "a trial is dangerous if one core alone would miss the deadline" {
  // The flip makes it count down from 9 and not 1, so a core alone halts in cycle 20.
  program = encode([:set(:r1, 1), :add_number(:r1, 65_535), :jump_if_not_equal(:r1, :r0, 1), :halt])
  deadline = each(19, 20)
  result = trial(Campaign(program, Settings {}, [], deadline), [fault(:flip, :lead, :r1, 3, 1)])
  expect result.outcome == :recovered and result.is_dangerous == (deadline == 19)
}

test "a core alone gets a fault before the cycle in which it waits, and none after" {
  expect trial(on_doubler(), [fault(:flip, :lead, :pc, 1, 8)]).is_dangerous
  expect not trial(on_doubler(), [fault(:flip, :lead, :pc, 1, 9)]).is_dangerous
}

test "a core alone gets a fault that comes after the pair's safe stop" {
  campaign = Campaign(doubler(), Settings { max_retries: 0 }, [21, 50], 100)
  result = trial(campaign, [fault(:flip, :trail, :r5, 0, 0), fault(:flip, :lead, :r1, 3, 6)])
  expect row(result) == (:stopped, 5, 0, (5, 5)) and result.is_dangerous
}

test "a campaign is refused if its reference doesn't finish, or its program doesn't load" {
  deadline = each(0, 10)
  expect on_doubler(deadline) fails ReferenceStillRunning { deadline }
  expect "{ReferenceStillRunning { deadline: 10 }}"
    == "with no faults, the program is still running at the deadline, cycle 10"
  expect Campaign([1], Settings {}, [], 100) fails :cut_off
}

test "a campaign is refused exactly when the pair would need a cycle more than the deadline" {
  settings = Settings { lag: each(1, 2, 50), check_interval: each(1, 16) }
  program = encode([:output(:r0, 1), each(Instruction.halt, :input(:r1), :jump(9))])
  var pair = Pair(program, settings)
  _ = pair.run(100)
  expect trial(Campaign(program, settings, [], pair.cycle), []).last_cycle == pair.cycle
  expect Campaign(program, settings, [], pair.cycle - 1) fails ReferenceStillRunning { .. }
}

test "faults of one cycle are made in list order" {
  at_0 = fault(:stuck_at_0, :lead, :r5, 0, 2)
  at_1 = fault(:stuck_at_1, :lead, :r5, 0, 2)
  expect trial(on_doubler(), [at_1, at_0]).outcome == :dormant
  expect trial(on_doubler(), [at_0, at_1]).outcome == :stopped
}

test "flips that cancel are masked, and one that's far in the future is never made" {
  flip = fault(:flip, :lead, :r5, 0, 2)
  expect trial(on_doubler(), [flip, flip]).outcome == :masked
  expect trial(on_doubler(each(11, 1 << 56)), [Fault { ..flip, cycle: 1 << 56 }]).outcome
    == :dormant
}

test "a fault after the reference's last cycle is made if a retry has delayed the trial" {
  faults: List<Fault> = [fault(:flip, :lead, :r5, 0, 15), fault(:flip, :lead, :r1, 3, 1)]
  expect row(trial(on_doubler(), faults)) == (:latent, 16, 1, (5, 4))
}

test "a wrong output outranks a safe stop and the deadline" {
  wrong = fault(:stuck_at_1, :both, :r1, 0, 0)
  expect row(trial(on_doubler(), [wrong, fault(:stuck_at_1, :trail, :r5, 0, 5)]))
    == (:wrong, 27, 3, (9, 4))
  expect row(trial(on_doubler(11), [wrong, fault(:flip, :trail, :r5, 0, 5)]))
    == (:wrong, 11, 1, (9, 4))
}

test "a trial that finishes is wrong if its status, its inputs or its count of outputs differ" {
  skip_one = fault(:flip, :both, :pc, 0, 0)
  expect trial(on_program([:halt]), [skip_one]).outcome == :wrong
  expect trial(on_program([:input(:r1), :halt], [0]), [skip_one]).outcome == :wrong
  expect trial(on_program([:output(:r0, 1), :halt]), [skip_one]).outcome == :wrong
  expect trial(on_program([:halt, :output(:r0, 1), :halt]), [skip_one]).outcome == :wrong
  expect trial(on_program([:set(:r1, 0), :halt]), [skip_one]).outcome == :masked
}

test "the right value is wrong if it goes to another device" {
  campaign = on_program([:jump(3), :output(:r0, 2), :halt, :output(:r0, 1), :halt])
  expect trial(campaign, [fault(:flip, :both, :pc, 0, 0)]).outcome == :wrong
}

test "a long trial is followed to its end, whether it recovers or runs away" {
  campaign = Campaign(doubler(), Settings {}, List.filled(50_000, u16(1)), 300_000)
  early = fault(:flip, :lead, :r1, 3, 1)

  // The reference waits at cycle 200,003. The second retry costs one more, as it repeats a jump.
  expect row(trial(campaign, [early, fault(:flip, :lead, :r1, 3, 160_006)]))
    == (:recovered, 200_003 + 5 + 6, 2, (5, 4))

  // It sends just what the reference does, and then goes on sending it.
  program = encode([:output(:r0, 1), :jump_if_not_equal(:r1, :r0, 0), :halt])
  runaway = Campaign(program, Settings {}, [], 300_000)
  expect row(trial(runaway, [fault(:flip, :both, :r1, 0, 0)])) == (:wrong, 300_000, 0, none)
}

// A trial runs 65,536 cycles at a time.
test "a trial in an endless loop ends at its deadline, at the end of a batch or just past it" {
  deadline = each(65_536, 65_537)
  result = trial(on_doubler(deadline), [fault(:stuck_at_1, :both, :pc, 0, 0)])
  expect row(result) == (:late, deadline, 0, none) and result.is_dangerous
}

test "a trial that keeps retrying ends at a safe stop, or else at its deadline" {
  stuck = fault(:stuck_at_1, :lead, :r1, 0, 0)
  expect row(trial(on_doubler(70_000), [stuck])) == (:stopped, 20, 3, (5, 5))

  patient = Campaign(doubler(), Settings { max_retries: 1_000_000_000 }, [21, 50], 70_000)
  expect row(trial(patient, [stuck])) == (:late, 70_000, 14_000, (5, 5))
}

test "a trial that recovers ends long before a distant deadline" {
  expect row(trial(on_doubler(1_000_000_000), [fault(:flip, :lead, :r1, 3, 1)]))
    == (:recovered, 16, 1, (5, 4))
}

test "a trial that halts, waits or traps is wrong if a word of memory ends up different" {
  ending = each(Instruction.halt, :input(:r2), :jump(9))
  campaign = on_program([:store(:r1, :r0, each(u16(0), 65_535)), :set(:r1, 0), ending])
  expect trial(campaign, [fault(:flip, :both, :r1, 0, 0)]).outcome == :wrong

  caught = trial(campaign, [fault(:flip, :lead, :r1, 0, 0)])
  expect caught.outcome == :recovered and caught.is_dangerous
}

test "a wrong store that's later put right doesn't count" {
  campaign = on_program([:store(:r1, :r0, 5), :set(:r1, 0), :store(:r1, :r0, 5), :halt])
  result = trial(campaign, [fault(:flip, :both, :r1, 0, 0)])
  expect result.outcome == :masked and not result.is_dangerous
}

test "memory isn't judged after a safe stop or at the deadline" {
  campaign = on_program([:store(:r1, :r0, 5), :jump_if_not_equal(:r2, :r0, 1), :halt])
  wrong_store = fault(:flip, :both, :r1, 0, 0)
  expect trial(campaign, [wrong_store, fault(:stuck_at_1, :trail, :r5, 0, 3)]).outcome == :stopped
  expect trial(campaign, [wrong_store, fault(:flip, :both, :r2, 0, 0)]).outcome == :late
}

test "a sweep is the list of every single fault, by cycle, then register, then bit" {
  target = each(Target.all)
  kind = each(Kind.all)
  campaign = on_program([:output(:r1, 1), :halt])
  registers: List<Register> = [:r0, :r1, :r2, :r3, :r4, :r5, :r6, :pc]

  // The reference halts in cycle 4.
  trials = List.filled_by(4 * 8 * 16, at => {
    List.filled(1, fault(kind, target, registers[at / 16 % 8], Bit(at % 16), at / 128))
  })

  expect campaign.sweep(target, kind) == campaign.run(trials)
}

test "a campaign on the empty program needs a deadline that lets it trap, and has no danger" {
  expect Campaign([], Settings {}, [], 2) fails ReferenceStillRunning { deadline: 2 }

  results = on_program([]).sweep(:lead, :flip)
  expect results.trials.size == 384
  expect results.summary()
    == Summary { recovered: 128, latent: 256, coverage: Coverage { covered: 0, dangerous: 0 } }
}

test "the README's sweep covers every dangerous flip in the lead" {
  expect on_doubler().sweep(:lead, :flip).summary().coverage
    == Coverage { covered: 206, dangerous: 206 }
}
