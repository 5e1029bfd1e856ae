// A slow and obvious processor to compare the package with. It shares only types with the package.

import lockstep {
  Bit, BitValue, Disagreement, Effect, Instruction, Output, Register, Report, Settings, Side,
  Status,
}

// One core with a whole memory of its own, which it writes at once.
pub data Machine {
  registers: List<Int> = [0, 0, 0, 0, 0, 0, 0, 0],
  memory: Map<u16, u16> = Map(),
  inputs_read: Int = 0,
  instructions_done: Int = 0,
}

pub fn Machine.get(self, register: Register) -> Int { @registers[Int(register)] }

pub fn Machine.bit(self, register: Register, bit: Bit) -> Int { @get(register) / 2.pow(bit) % 2 }

pub fn Machine.read(self, address: u16) -> u16 { @memory.get(address) else 0 }

fn Machine.put(edit self, register: Register, value: Int) {
  @registers[Int(register)] = value.floor_mod(65_536)
}

pub fn Machine.flip(edit self, register: Register, bit: Bit) {
  @put(register, @get(register) ^ 2.pow(bit))
}

// `inputs` has every input from the first on.
pub fn Machine.step(edit self, program: [Instruction], inputs: [u16]) -> Effect {
  if @get(:pc) >= program.size { return :trap }
  instruction = program[@get(:pc)]
  if instruction == :halt { return :halt }
  if instruction is :input(_) and @inputs_read >= inputs.size { return :wait }

  @instructions_done += 1
  @put(:pc, @get(:pc) + 1)
  match instruction {
    :halt => {}
    :set(a, number) => @put(a, number)
    :move(a, b) => @put(a, @get(b))
    :add(a, b) => @put(a, @get(a) + @get(b))
    :add_number(a, number) => @put(a, @get(a) + number)
    :subtract(a, b) => @put(a, @get(a) - @get(b))
    :multiply(a, b) => @put(a, @get(a) * @get(b))
    :bit_and(a, b) => @put(a, @get(a) & @get(b))
    :bit_or(a, b) => @put(a, @get(a) | @get(b))
    :bit_xor(a, b) => @put(a, @get(a) ^ @get(b))
    :shift_left(a, count) => @put(a, @get(a) * 2.pow(count))
    :shift_right(a, count) => @put(a, @get(a) / 2.pow(count))
    :load(a, b, offset) => @put(a, @read(u16((@get(b) + offset) % 65_536)))
    :store(a, b, offset) => {
      address = u16((@get(b) + offset) % 65_536)
      @memory[address] = u16(@get(a))
      return :store(address, u16(@get(a)))
    }
    :input(a) => {
      @put(a, inputs[@inputs_read])
      @inputs_read += 1
    }
    :output(a, device) => return :output(device, u16(@get(a)))
    :jump(target) => @put(:pc, target)
    :call(a, target) => {
      @put(a, @get(:pc))
      @put(:pc, target)
    }
    :jump_if_equal(a, b, target) => if @get(a) == @get(b) { @put(:pc, target) }
    :jump_if_not_equal(a, b, target) => if @get(a) != @get(b) { @put(:pc, target) }
    :jump_if_less(a, b, target) => if @get(a) < @get(b) { @put(:pc, target) }
  }

  :nothing
}

// One cycle of the lead. The trailing core doesn't repeat one that was undone.
data LeadStep { effect: Effect, machine: Machine, is_compared: Bool, is_undone: Bool = false }

// A flip, and how many steps its core had taken since both last started from the checkpoint.
data PlainFlip { side: Side, cycle: Int, steps_before: Int }

// A pair with no queue, whose checkpoint is a copy of a whole machine. It keeps every input that
// isn't taken back, and every step of the lead since both cores last started from the checkpoint,
// as they do after a retry and can after `take_back`.
pub data PlainPair {
  program: List<Instruction>,
  settings: Settings,
  status: Status = :running,
  cycle: Int = 0,
  inputs: List<u16> = [],
  lead: Machine = Machine {},
  trail: Machine = Machine {},
  checkpoint: Machine = Machine {},
  history: History = History {},
  // For each disagreement, how many instructions had been agreed on.
  disagreed_at: List<Int> = [],
  stuck: Map<(Side, Register, Bit), BitValue> = Map(),
}

pub type History { steps: List<LeadStep> = [], agreed_steps: Int = 0, flips: List<PlainFlip> = [] }

pub fn PlainPair.new(program: [Instruction], settings: Settings) -> PlainPair {
  PlainPair { program, settings }
}

pub fn PlainPair.feed(edit self, value: u16) {
  @inputs.push(value)
  @status = :running
}

pub fn PlainPair.take_back(edit self, count: Int) -> List<u16> {
  var taken = List<u16>()
  while taken.size < count and @inputs.size > @checkpoint.inputs_read {
    if @inputs.pop() is some(newest) { taken.insert(0, newest) }
  }

  if @lead.inputs_read > @inputs.size or @trail.inputs_read > @inputs.size { @undo_read() }
  taken
}

// Whatever is still to be compared from before the read stays as it is.
fn PlainPair.undo_read(edit self) {
  last_kept = @history.steps.find_last_where(step => {
    step.is_compared and not step.is_undone and step.machine.inputs_read <= @inputs.size
  }) else -1

  if last_kept < @trail_steps() or @trail.inputs_read > @inputs.size {
    @start_again()
    @step_lead()
    return
  }

  @lead = @history.steps[last_kept].machine
  for edit step in @history.steps[last_kept + 1..] { step.is_undone = true }
  @history.flips.retain(flip => flip.side == :trail or flip.steps_before <= last_kept)
}

pub fn PlainPair.flip(edit self, side: Side, register: Register, bit: Bit) {
  steps_before = if side == :lead { @history.steps.size } else { @trail_steps() }
  @history.flips.push(PlainFlip { side, cycle: @cycle, steps_before })
  edit machine = if side == :lead { @lead } else { @trail }
  machine.flip(register, bit)
}

pub fn PlainPair.stick(edit self, side: Side, register: Register, bit: Bit, value: BitValue) {
  @stuck[(side, register, bit)] = value
}

pub fn PlainPair.free(edit self, side: Side, register: Register, bit: Bit) {
  _ = @stuck.swap_remove((side, register, bit))
}

pub fn PlainPair.reset(edit self) {
  self = PlainPair { program: @program, settings: @settings, stuck: @stuck }
}

pub fn PlainPair.run(edit self, cycles: Int) -> Report {
  var report = Report {}
  for _ in 0..cycles {
    if @status == :running { @tick(edit report) }
  }

  report
}

fn PlainPair.trail_steps(self) -> Int { max(@history.steps.size - @settings.lag, 0) }

fn PlainPair.tick(edit self, edit report: Report) {
  for (side, register, bit), value in copy @stuck {
    machine = if side == :lead { @lead } else { @trail }
    if machine.bit(register, bit) != value { @flip(side, register, bit) }
  }

  @cycle += 1
  @step_lead()
  if @trail_steps() > 0 { @follow(@history.steps[@trail_steps() - 1], edit report) }
}

fn PlainPair.step_lead(edit self) {
  effect = @lead.step(@program, @inputs)
  last_compared = @history.steps.find_last_where(step => step.is_compared or step.is_undone) else -1
  is_compared =
    effect != :nothing or @history.steps.size - last_compared == @settings.check_interval
  @history.steps.push(LeadStep { effect, machine: @lead, is_compared })
}

fn PlainPair.follow(edit self, lead: LeadStep, edit report: Report) {
  if lead.is_undone { return }
  effect = @trail.step(@program, if lead.effect == :wait { @inputs[..0] } else { @inputs[..] })
  if effect == :nothing and not lead.is_compared { return }
  if effect != lead.effect or @trail != lead.machine {
    @disagree(lead.effect, effect, edit report)
    return
  }

  @checkpoint = @trail
  @history.agreed_steps = @trail_steps()
  if effect is :output(device, value) {
    report.outputs.push(Output { cycle: @cycle, device, value })
  }

  if effect == :wait and @trail.inputs_read == @inputs.size { @status = :waiting }
  if effect == :halt { @status = :halted }
  if effect == :trap { @status = :trapped }
}

fn PlainPair.disagree(edit self, lead: Effect, trail: Effect, edit report: Report) {
  suspects =
    @history.flips.filter(flip => @history.agreed_steps <= flip.steps_before < @trail_steps())
  @disagreed_at.push(@checkpoint.instructions_done)
  in_a_row = @disagreed_at.count(done => done == @checkpoint.instructions_done)
  stops = in_a_row > @settings.max_retries
  report.disagreements.push(Disagreement {
    cycle: @cycle,
    delay: @cycle - suspects[0].cycle,
    lead,
    trail,
    response: if stops { :safe_stop } else { :retry },
  })

  if stops { @status = :safe_stop } else { @start_again() }
}

fn PlainPair.start_again(edit self) {
  @lead = @checkpoint
  @trail = @checkpoint
  @history = History {}
}
