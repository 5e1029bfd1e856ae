// Fault campaigns. Each trial runs a program on a new pair with some faults, and is judged against
// a reference run with none.

pub module

must only panic explicitly

part lone_core, proofs/never_wrong

import ./machine/core { Core, memory_words }
import ./machine/instructions
import ./machine/meaning { undisturbed, word_after }
import ./machine/stuck { StuckBits }
import ./lockstep {
  Bit, Disagreement, Effect, Instruction, InvalidProgram, Output, Pair, Register, Settings, Side,
  Status,
}

// A trial runs this many cycles at a time, so that no one report grows with the deadline.
const batch_cycles = 1 << 16

pub type Target = lead | trail | both

pub type Kind = flip | stuck_at_0 | stuck_at_1

// It's made once, when `cycle` cycles have run, and only if another cycle follows.
pub data Fault { cycle: Size, target: Target, register: Register, bit: Bit, kind: Kind }

// A trial's outcome is the first of these that fits.
pub type Outcome =
  | wrong      // It sent what the reference didn't, or finished in another way, even in memory.
  | stopped    // It made a safe stop.
  | late       // It was still running at the deadline.
  | latent     // A register of either core ended unlike the reference's.
  | recovered  // The cores disagreed.
  | masked     // A fault changed a bit.
  | dormant    // None did.

pub data TrialResult {
  faults: List<Fault>,
  outcome: Outcome,
  // It was wrong, or one core with no checking would have been wrong or late under the lead's
  // faults.
  is_dangerous: Bool,
  last_cycle: Size,
  retries: Size,
  first_disagreement: Disagreement?,
}

pub data Results { trials: List<TrialResult> }

// How many trials had each outcome.
pub data Summary {
  wrong: Size = 0,
  stopped: Size = 0,
  late: Size = 0,
  latent: Size = 0,
  recovered: Size = 0,
  masked: Size = 0,
  dormant: Size = 0,
  coverage: Coverage,
}

// A dangerous trial is covered if it was neither wrong nor late.
pub data Coverage { covered: Size, dangerous: Size }

pub fn Results.summary(self) -> Summary {
  Summary {
    wrong: @count(:wrong),
    stopped: @count(:stopped),
    late: @count(:late),
    latent: @count(:latent),
    recovered: @count(:recovered),
    masked: @count(:masked),
    dormant: @count(:dormant),
    coverage: Coverage {
      covered: @trials.count(trial => trial.is_dangerous and trial.outcome is not :wrong | :late),
      dangerous: @trials.count(trial => trial.is_dangerous),
    },
  }
}

fn Results.count(self, outcome: Outcome) -> Size {
  @trials.count(trial => trial.outcome == outcome)
}

// Why a campaign is refused: there's no finished run to judge its trials against.
pub data ReferenceStillRunning { deadline: Size }

ReferenceStillRunning is Shown {
  fn text(self) -> Text {
    "with no faults, the program is still running at the deadline, cycle {@deadline}"
  }
}

pub type Campaign {
  program: List<Instruction>,
  inputs: List<u16>,
  // A new pair that has been fed all the inputs. Each trial runs on a copy.
  start: Pair,
  deadline: Size,
  reference: Run,
}
  claim @start.cycle == 0 and @start.is_faultless() and @start.is_correct_for(@inputs, [])
  claim @expected().has_finished()
  claim @expected().is_undisturbed(@start.source(), @inputs, @reference.pair.instructions_done())

// Makes the reference run, for a byte program, all of its inputs and a deadline in cycles.
pub fn Campaign.new(program: [u8], settings: Settings, inputs: [u16], deadline: Size) -> Campaign
    fails InvalidProgram | ReferenceStillRunning {
  claim terminates
  claim if succeeds {
    result.deadline == deadline and result.reference.pair.cycle <= deadline
  }

  var start = Pair(program, settings)
  start.feed(inputs) catch _ { panic("a new pair had stopped") }

  // The reference keeps every output, so a core that keeps none finds out first whether it ends.
  // With no faults, a pair finishes `lag` cycles after such a core.
  decoded = instructions.decode(program)
  rehearsal = run_alone(decoded, inputs, [], max(deadline - settings.lag, 0), output_limit: 0)
  if rehearsal.status == :running { fail ReferenceStillRunning { deadline } }

  var reference = Run { pair: start, output_limit: Size.largest() }
  reference.advance_to(deadline)
  if reference.pair.status == :running { panic("the pair was slower than a core alone") }
  proof shows_no_fault(reference, :lead, inputs)
  Campaign { program: decoded, inputs, start, deadline, reference }
}

// Runs each trial, which is a list of faults in any order. Faults of one cycle go in list order.
pub fn Campaign.run(self, trials: [List<Fault>]) -> Results {
  claim terminates
  claim result.trials.size == trials.size
  claim every at in 0..trials.size { result.trials[at].is_sound_for(trials[at]) }
  claim every trial in result.trials { trial.ends_by(@deadline) }

  Results { trials: trials.map(faults => @run_trial(faults)) }
}

// Tries each single fault of one kind, by cycle, then register, then bit. The cycles go from 0 to
// the reference's last minus one.
pub fn Campaign.sweep(self, target: Target, kind: Kind) -> Results {
  claim terminates
  claim every trial in result.trials { trial.ends_by(@deadline) }
  claim if target != :both {
    every trial in result.trials { trial.outcome != :wrong }
  }

  var trials = List<TrialResult>()
  for cycle in 0..@reference.pair.cycle {
    for register in Register.all {
      for bit in 0..16 {
        trials.push(@run_trial([Fault { cycle, target, register, bit: Bit(bit), kind }]))
      }
    }
  }

  Results { trials }
}

// It names these faults, and it isn't wrong if they're all in one core.
spec fn TrialResult.is_sound_for(self, faults: [Fault]) -> Bool {
  @faults == faults and if are_in(faults, :lead) or are_in(faults, :trail) { @outcome != :wrong }
}

// It ran no cycle past the deadline, and it's only called late if it got that far.
spec fn TrialResult.ends_by(self, deadline: Size) -> Bool {
  @last_cycle <= deadline and if @outcome == :late { @last_cycle == deadline }
}

spec fn are_in(faults: [Fault], side: Side) -> Bool {
  every fault in faults {
    fault.target == if side == :lead { Target.lead } else { :trail }
  }
}

fn Campaign.run_trial(self, faults: [Fault]) -> TrialResult {
  claim result.is_sound_for(faults) and result.ends_by(@deadline)

  schedule = faults.filter(fault => fault.cycle < @deadline).sorted_by(fault => fault.cycle)
  run = run_pair(@start, schedule, @deadline, @output_limit())
  outcome = @outcome(run)
  TrialResult {
    faults,
    outcome,
    is_dangerous: outcome == :wrong or @would_fail_alone(schedule),
    last_cycle: run.pair.cycle,
    retries: run.retries,
    first_disagreement: run.first_disagreement,
  }
}

fn Campaign.expected(self) -> Behavior { @reference.behavior() }

// A run with one more output than the reference is wrong, whatever else it sends. Keeping no more
// than that stops a program that has run away from filling memory before the deadline.
fn Campaign.output_limit(self) -> Size { @reference.outputs.size + 1 }

fn Campaign.outcome(self, run: Run) -> Outcome {
  spec side = if run.is_correct_despite(:lead, @inputs) { Side.lead } else { :trail }
  spec is_protected = run.is_correct_despite(side, @inputs)
    and run.pair.source() == @start.source()
    and run.output_limit == @output_limit()

  claim if is_protected { result != :wrong }
  claim if result == :late { run.pair.status == :running }

  proof if is_protected {
    keeps_every_output(run, side, @inputs, @expected(), @reference.pair.instructions_done())
    shows_no_fault(run, side, @inputs)
    is_not_wrong(
      @start.source(),
      @inputs,
      run.behavior(),
      run.pair.instructions_done(),
      @expected(),
      @reference.pair.instructions_done(),
    )
  }

  if run.behavior().is_wrong(@expected()) { return :wrong }
  if run.pair.status == :safe_stop { return :stopped }
  if run.pair.status == :running { return :late }
  if not run.pair.has_registers_of(@reference.pair) { return :latent }
  if run.first_disagreement is not none { return :recovered }
  if run.pair.was_flipped { :masked } else { :dormant }
}

fn Campaign.would_fail_alone(self, schedule: [Fault]) -> Bool {
  proved require is_schedule(schedule, @deadline)
  claim every run_alone returned lone { lone.cycle <= @deadline }

  alone = run_alone(@program, @inputs, schedule, @deadline, @output_limit())
  alone.status == :running or alone.behavior().is_wrong(@expected())
}

// All that a run is judged by, borrowed from a pair's run or a lone core's.
type Behavior { outputs: [Sent], status: Status, inputs_consumed: Size, memory: [u16] }

// An output without its timing: a device, and a value.
type Sent = (u16, u16)

// Says whether the program came to its own end, and wasn't cut short by a safe stop or the
// deadline.
fn Behavior.has_finished(self) -> Bool { @status is :halted | :trapped | :waiting }

// A run that was cut short hasn't made all of its reads and stores, so only its outputs are judged.
fn Behavior.is_wrong(self, expected: Behavior) -> Bool {
  if @has_finished() { return self != expected }
  @outputs != expected.outputs.first_items(@outputs.size)
}

// A pair, and what it has reported, apart from any outputs past the limit.
type Run {
  pair: Pair,
  output_limit: Size,
  outputs: List<Sent> = [],
  retries: Size = 0,
  first_disagreement: Disagreement? = none,
} where outputs.size <= output_limit

// Whether it's correct for these inputs, has faults in no other core, and has kept its outputs.
spec fn Run.is_correct_despite(self, faulty: Side, inputs: [u16]) -> Bool {
  released = @pair.released()
  @pair.is_correct_for(inputs, released)
    and @pair.faults_are_in(faulty)
    and @outputs
      == released.map(output => (output.device, output.value))[..min(released.size, @output_limit)]
}

// Whether the faults are in order of cycle, and all before the deadline.
spec fn is_schedule(faults: [Fault], deadline: Int) -> Bool {
  (every at in 1..faults.size { faults[at - 1].cycle <= faults[at].cycle })
    and every fault in faults { fault.cycle < deadline }
}

fn run_pair(start: Pair, schedule: [Fault], deadline: Size, output_limit: Size) -> Run {
  proved require start.cycle == 0 and is_schedule(schedule, deadline)
  claim result.pair.source() == start.source() and result.output_limit == output_limit
  claim result.pair.cycle <= deadline
  claim result.pair.status != :running or result.pair.cycle == deadline
  claim every side: Side, inputs: List<u16> {
    if start.is_correct_for(inputs, []) and start.faults_are_in(side) and are_in(schedule, side) {
      result.is_correct_despite(side, inputs)
    }
  }

  var run = Run { pair: start, output_limit }
  for fault in schedule {
    invariant every side: Side, inputs: List<u16> {
      if start.is_correct_for(inputs, []) and start.faults_are_in(side) and are_in(schedule, side) {
        run.is_correct_despite(side, inputs)
      }
    }

    run.advance_to(fault.cycle)
    if run.pair.status != :running { break }
    if fault.target != :trail { run.make(fault, :lead) }
    if fault.target != :lead { run.make(fault, :trail) }
  }

  run.advance_to(deadline)
  run
}

fn Run.advance_to(edit self, cycle: Size) {
  proved require @pair.cycle <= cycle
  spec cannot_disagree =
    (old @pair).is_valid() and (old @pair).is_faultless() and old @pair.status == :running

  claim @pair.cycle <= cycle and @pair.source() == (old @pair).source()
  claim @pair.status != :running or @pair.cycle == cycle
  claim every side: Side, inputs: List<u16> {
    if (old self).is_correct_despite(side, inputs) { @is_correct_despite(side, inputs) }
  }

  claim if cannot_disagree { @pair.status != :safe_stop }

  while @pair.status == :running and @pair.cycle < cycle {
    decreases (Int(@pair.status == :running), cycle - @pair.cycle)
    invariant every side: Side, inputs: List<u16> {
      if (old self).is_correct_despite(side, inputs) { @is_correct_despite(side, inputs) }
    }

    invariant if cannot_disagree {
      @pair.status != :safe_stop and @pair.is_valid() and @pair.is_faultless()
    }

    report = @pair.run(min(cycle - @pair.cycle, batch_cycles))
    kept = report.outputs.first_items(@output_limit - @outputs.size)
    @outputs.extend(kept.map(output => (output.device, output.value)))
    for found in report.disagreements {
      if @first_disagreement is none { @first_disagreement = found }
      if found.response == :retry { @retries += 1 }
    }
  }
}

fn Run.make(edit self, fault: Fault, side: Side) {
  claim @pair.cycle == old @pair.cycle and @pair.source() == (old @pair).source()
  claim every inputs: List<u16> {
    if (old self).is_correct_despite(side, inputs) { @is_correct_despite(side, inputs) }
  }

  {
    match fault.kind {
      :flip => @pair.flip(side, fault.register, fault.bit)
      :stuck_at_0 => @pair.stick(side, fault.register, fault.bit, 0)
      :stuck_at_1 => @pair.stick(side, fault.register, fault.bit, 1)
    }
  } catch _ {
    panic("a running pair refused a fault")
  }
}

fn Run.behavior(self) -> Behavior {
  Behavior {
    outputs: @outputs,
    status: @pair.status,
    inputs_consumed: @pair.inputs_consumed(),
    memory: @pair.words(),
  }
}
