// Fault campaigns. Each trial runs a program on a new pair with some faults, and is judged against
// a reference run with none.

pub module

must only panic explicitly

import ./lockstep {
  Bit, Disagreement, InvalidProgram, Pair, Register, Report, Settings, Side, Status,
}

pub type Target = lead | trail | both

pub type Kind = flip | stuck_at_0 | stuck_at_1

// It's made once, when `cycle` cycles have run, and only if another cycle follows.
pub data Fault { cycle: Size, target: Target, register: Register, bit: Bit, kind: Kind }

// A trial's outcome is the first of these that fits.
pub type Outcome =
  | wrong      // It sent what the reference didn't, or it finished in another way.
  | stopped    // It made a safe stop.
  | late       // It was still running at the deadline.
  | latent     // Memory, or a register of either core, ended unlike the reference's.
  | recovered  // The cores disagreed.
  | masked     // A fault changed a bit.
  | dormant    // None did.

pub data TrialResult {
  faults: List<Fault>,
  outcome: Outcome,
  last_cycle: Size,
  retries: Size,
  first_disagreement: Disagreement?,
}

pub data Results { trials: List<TrialResult> }

// Why a campaign is refused: there's no finished run to judge its trials against.
pub data ReferenceStillRunning { deadline: Size }

ReferenceStillRunning is Shown {
  fn text(self) -> Text {
    "with no faults, the program is still running at the deadline, cycle {@deadline}"
  }
}

pub type Campaign {
  // A new pair that has been fed all the inputs. Each trial runs on a copy.
  start: Pair,
  deadline: Size,
  reference: Run,
  expected: Behavior,
}

// Makes the reference run, for a byte program, all of its inputs and a deadline in cycles.
pub fn Campaign.new(program: [u8], settings: Settings, inputs: [u16], deadline: Size) -> Campaign
    fails InvalidProgram | ReferenceStillRunning {
  var start = Pair(program, settings)
  start.feed(inputs) catch _ { panic("a new pair had stopped") }

  reference = run_pair(start, [], deadline)
  if reference.pair.status == :running { fail ReferenceStillRunning { deadline } }
  expected = reference.behavior()
  Campaign { start, deadline, reference, expected }
}

// Runs each trial, which is a list of faults in any order. Faults of one cycle go in list order.
pub fn Campaign.run(self, trials: [List<Fault>]) -> Results {
  Results { trials: trials.map(faults => @run_trial(faults)) }
}

fn Campaign.run_trial(self, faults: [Fault]) -> TrialResult {
  schedule = faults.filter(fault => fault.cycle < @deadline).sorted_by(fault => fault.cycle)
  run = run_pair(@start, schedule, @deadline)
  TrialResult {
    faults,
    outcome: @outcome(run),
    last_cycle: run.pair.cycle,
    retries: run.report.retries(),
    first_disagreement: run.report.disagreements.first(),
  }
}

fn Campaign.outcome(self, run: Run) -> Outcome {
  if run.behavior().is_wrong(@expected) { return :wrong }
  if run.pair.status == :safe_stop { return :stopped }
  if run.pair.status == :running { return :late }
  if not run.pair.holds_the_same_as(@reference.pair) { return :latent }
  if not run.report.disagreements.is_empty() { return :recovered }
  if run.pair.was_flipped { :masked } else { :dormant }
}

// What a run shows to the world outside, apart from its timing. An output is a device and a value.
type Behavior { outputs: List<(u16, u16)>, status: Status, inputs_consumed: Size }

fn Behavior.is_wrong(self, expected: Behavior) -> Bool {
  match @status {
    :running | :safe_stop => @outputs != expected.outputs.first_items(@outputs.size)
    :halted | :trapped | :waiting => self != expected
  }
}

// A pair, and all that it has reported.
type Run { pair: Pair, report: Report = Report {} }

// The schedule is in order of cycle, and ends before the deadline.
fn run_pair(start: Pair, schedule: [Fault], deadline: Size) -> Run {
  var run = Run { pair: start }
  for fault in schedule {
    run.advance_to(fault.cycle)
    if run.pair.status != :running { break }
    if fault.target != :trail { run.make(fault, :lead) }
    if fault.target != :lead { run.make(fault, :trail) }
  }

  run.advance_to(deadline)
  run
}

fn Run.advance_to(edit self, cycle: Size) {
  next = @pair.run(cycle - @pair.cycle)
  @report.outputs.extend(next.outputs)
  @report.disagreements.extend(next.disagreements)
}

fn Run.make(edit self, fault: Fault, side: Side) {
  {
    match fault.kind {
      :flip => @pair.flip(side, fault.register, fault.bit)
      :stuck_at_0 => @pair.stick(side, fault.register, fault.bit, 0)
      :stuck_at_1 => @pair.stick(side, fault.register, fault.bit, 1)
    }
  } catch _ {
    panic("a running pair refused a fault")
  }
}

fn Run.behavior(self) -> Behavior {
  Behavior {
    outputs: @report.outputs.map(output => (output.device, output.value)),
    status: @pair.status,
    inputs_consumed: @pair.inputs_consumed(),
  }
}
