// One core with no checking, which shows what a trial's faults would have done without the pair.

part of campaign

// Each of its writes takes effect at once, and so does a halt, a trap or a wait.
type LoneCore {
  core: Core = Core.new(),
  stuck_bits: StuckBits = StuckBits.new(),
  memory: Box<[u16; memory_words]> = Box.of([0; memory_words]),
  cycle: Size = 0,
  status: Status = :running,
  output_limit: Size,
  outputs: List<Sent> = [],
}

// Takes a schedule as `run_pair` does. The core stands in for the lead, and gets just its faults.
fn run_alone(
  program: [Instruction],
  inputs: [u16],
  schedule: [Fault],
  deadline: Size,
  output_limit: Size,
) -> LoneCore {
  proved require is_schedule(schedule, deadline)
  claim result.cycle <= deadline

  var lone = LoneCore { output_limit }
  for fault in schedule {
    lone.advance_to(fault.cycle, program, inputs)
    if lone.status != :running { break }
    if fault.target != :trail { lone.make(fault) }
  }

  lone.advance_to(deadline, program, inputs)
  lone
}

fn LoneCore.behavior(self) -> Behavior {
  Behavior {
    outputs: @outputs,
    status: @status,
    inputs_consumed: @core.inputs_read,
    memory: @memory.value,
  }
}

fn LoneCore.make(edit self, fault: Fault) {
  match fault.kind {
    :flip => @core.flip(fault.register, fault.bit)
    :stuck_at_0 => @stuck_bits.stick(fault.register, fault.bit, 0)
    :stuck_at_1 => @stuck_bits.stick(fault.register, fault.bit, 1)
  }
}

fn LoneCore.advance_to(edit self, cycle: Size, program: [Instruction], inputs: [u16]) {
  has_stuck_bits = not @stuck_bits.is_empty()
  while @status == :running and @cycle < cycle {
    if has_stuck_bits { _ = @core.force(@stuck_bits) }
    @cycle += 1
    match @core.step(program, address => @memory.value[address], count => inputs.get(count)) {
      :nothing => {}
      :store(address, value) => @memory.value[address] = value
      :output(device, value) => if @outputs.size < @output_limit { @outputs.push((device, value)) }
      :wait => @status = :waiting
      :halt => @status = :halted
      :trap => @status = :trapped
    }
  }
}
