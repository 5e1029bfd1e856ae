// A processor that checks itself, by running one program on two cores a few cycles apart.
//
// The lead core can't write anything. It puts each write in a queue, along with its registers. When
// the trailing core gets to the same point, the two are compared, and only a match is released.
// A match is also the new checkpoint, so a retry has no memory to restore and no output to repeat.

pub module

must only panic explicitly

part pair/faults, pair/taking_back
part specs/first_flips, specs/history, specs/in_flight, proofs/lemmas

import ./machine/core { Core }
import ./machine/instructions
import ./machine/meaning { Machine, Step, with_write, word_after }
import ./machine/stuck { StuckBits, bit_of }

pub type Bit = instructions.Bit
pub type BitValue = stuck.BitValue
pub type Effect = core.Effect
pub type Instruction = instructions.Instruction
pub type InvalidProgram = instructions.InvalidProgram
pub type Register = instructions.Register

const memory_words = 1 << 16

pub type Cycles = Int where it >= 1

pub data Settings {
  // How far the trailing core is behind the lead. The queue holds at most this many writes.
  lag: Cycles = 2,
  // The longest that the cores go without being compared, when they have nothing to write.
  check_interval: Cycles = 16,
  // The retries allowed in a row with no progress. The next disagreement is a safe stop.
  max_retries: Size = 3,
}

pub type Side = lead | trail

pub type Status =
  | running
  | waiting  // Both cores need an input, and the clock stands still until one is fed.
  | halted
  | trapped  // Both cores left the program at the same place.
  | safe_stop

// A value that was sent to a device. Cycles are numbered from 1.
pub data Output { cycle: Size, device: u16, value: u16 }

// A comparison that failed. If `lead` and `trail` are the same, the cores' states differed.
pub data Disagreement {
  cycle: Size,
  // The cycles since the flip. If several flips could be the cause, it counts from the earliest.
  delay: Int,
  lead: Effect,
  trail: Effect,
  response: Response,
}

pub type Response = retry | safe_stop

// What happened in one call of `run`.
pub data Report { outputs: List<Output> = [], disagreements: List<Disagreement> = [] }

// Returns how many times the pair went back to its checkpoint.
pub fn Report.retries(self) -> Size { @disagreements.count(found => found.response == :retry) }

// The pair has halted, trapped or made a safe stop, so it refuses changes to its inputs and bits.
pub data Stopped { status: Status }

Stopped is Shown {
  fn text(self) -> Text { "the pair has stopped ({@status.name}), and needs a reset" }
}

// What the lead asked for in one cycle, and how that cycle left it.
type Proposal {
  cycle: Size,
  effect: Effect,
  state: Core,
  // The cycle of the lead's first flip between its previous proposal and this one.
  first_flip: Size?,
  // How many of the lead's next cycles `take_back` has undone. The trailing core sits them out.
  undone: Size = 0,
}

pub type Pair {
  program: List<Instruction>,
  pub readonly settings: Settings,
  pub readonly status: Status = :running,
  // The number of cycles that have been run.
  pub readonly cycle: Size = 0,
  pub readonly retries_without_progress: Size = 0,
  memory: Box<[u16; memory_words]> = Box.of([0; memory_words]),
  // The inputs that come after the checkpoint. Both cores read them from here.
  inputs: Deque<u16> = Deque(),
  lead: Core = Core.new(),
  trail: Core = Core.new(),
  stuck_in_lead: StuckBits = StuckBits.new(),
  stuck_in_trail: StuckBits = StuckBits.new(),
  // Kept so that a pair with none doesn't have to look for them.
  has_stuck_bits: Bool = false,
  // The last state that both cores agreed on. Memory and the devices are always at this point.
  checkpoint: Core = Core.new(),
  queue: Deque<Proposal> = Deque(),
  // The cycles that the trailing core still has to sit out, to be `lag` behind.
  head_start: Int,
  // The cycles that the lead may still run before it has to be compared.
  until_check: Int,
  // The cycles of the lead's first flip since its last proposal, and of the trailing core's since
  // it was last compared. They only time a disagreement, and play no part in finding one.
  first_lead_flip: Size? = none,
  first_trail_flip: Size? = none,
  // Whether any bit has been flipped since the last reset, by a caller or by being stuck.
  internal readonly was_flipped: Bool = false,
  // The rest is a history for the claims, and isn't built. Each step of the trailing core adds one.
  comparisons: ProofOnly<List<Comparison>> = proof_only([]),
  // The lead's steps that the trailing core has yet to repeat, whether or not they were queued.
  in_flight: ProofOnly<List<LeadStep>> = proof_only([]),
  // Every flip that no comparison has covered yet, oldest first.
  unchecked_flips: ProofOnly<List<Flip>> = proof_only([]),
  // Every input since the last reset, apart from those that were taken back.
  fed: ProofOnly<List<u16>> = proof_only([]),
}
  claim @retries_without_progress <= @settings.max_retries
  claim @checkpoint.instructions_done <= @trail.instructions_done
  claim 0 <= @trail.inputs_read - @checkpoint.inputs_read <= @inputs.size
  claim @has_stuck_bits == not (@stuck_in_lead.is_empty() and @stuck_in_trail.is_empty())
  // Stuck bits outlast retries and resets.
  claim every pub method except [stick, free] {
    @stuck_in_lead == old @stuck_in_lead and @stuck_in_trail == old @stuck_in_trail
  }
  claim every pub method { @program == old @program and @settings == old @settings }
  // Memory, the retries and the queue always follow from the pair's history.
  claim every pub method {
    if (old self).is_valid() { @is_valid() }
  }
  // Faults in one core at a time never change what the program does.
  claim every pub method {
    if (old self).is_protected() { @is_on_course() }
  }
  claim every pub method except [flip, stick] {
    if (old self).is_protected() { @is_protected() }
  }
  // Nothing but a retry leaves the cores at the same instruction with nothing to compare.
  claim every pub method {
    if (old self).is_valid() and (old self).is_apart() { @is_apart() }
  }

// Returns the byte program for these instructions.
pub fn encode(program: [Instruction]) -> List<u8> {
  claim instructions.spells(result, program)

  instructions.encode(program)
}

// Returns a pair that's ready to run this byte program, with 0 in every register and address.
pub fn Pair.new(program: [u8], settings: Settings = Settings {}) -> Pair fails InvalidProgram {
  claim if succeeds {
    result.is_new() and result.is_valid() and result.is_on_course() and result.settings == settings
  }

  claim if succeeds {
    instructions.spells(program, result.program) and not result.has_stuck_bits
  }

  claim every source: List<Instruction> {
    if instructions.spells(program, source) and source.size <= 65_536 {
      succeeds and result.program == source
    }
  }

  powered_on(instructions.decode(program), settings)
}

// Starts the program over, as in a new pair. Memory is zeroed, and unread inputs are dropped.
// Stuck bits stay stuck.
pub fn Pair.reset(edit self) {
  claim @is_new() and @is_valid() and @is_on_course()

  self = Pair {
    ..powered_on(@program, @settings),
    stuck_in_lead: @stuck_in_lead,
    stuck_in_trail: @stuck_in_trail,
    has_stuck_bits: @has_stuck_bits,
  }
}

fn powered_on(take program: List<Instruction>, settings: Settings) -> Pair {
  Pair { program, settings, head_start: settings.lag, until_check: settings.check_interval }
}

// Adds values for the program's `input` instructions to read, in order.
pub fn Pair.feed(edit self, values: [u16]) fails Stopped {
  claim fails == (old self).has_stopped()
  claim if old @status == :safe_stop { identical(self, old self) }
  claim @memory == old @memory and @checkpoint == old @checkpoint
  claim if succeeds { @inputs.into_list() == (old @inputs).into_list() + values }
  claim if succeeds { @fed == old @fed + values } else { identical(self, old self) }
  claim identical(self, Pair { ..old self, status: @status, inputs: @inputs, fed: @fed })
  claim @status == if succeeds and not values.is_empty() { :running } else { old @status }

  if @has_stopped() { fail Stopped { status: @status } }

  // More inputs don't take the checkpoint, or either core, off course.
  proof {
    meaning.feeding_is_harmless(@agreed_machine(), @program, @fed, values)
    meaning.feeding_is_harmless(@trail_machine(), @program, @fed, values)
    meaning.feeding_is_harmless(@lead_before(0), @program, @fed, values)
  }

  @fed = proof_only(@fed + values)
  for value in values { @inputs.push_back(value) }
  if not values.is_empty() { @status = :running }
}

// Removes the newest `count` inputs that aren't consumed yet, or all of them if there are fewer,
// and returns them in the order they were fed. A core that has already read one of them goes back
// to before the read, which uses no retry. The writes that are queued before it keep their cycles.
pub fn Pair.take_back(edit self, count: Size) -> List<u16> fails Stopped {
  claim fails == (old self).has_stopped()
  claim if fails or result.is_empty() { identical(self, old self) }

  // What comes back is the newest of what isn't consumed, in order, and it's gone from the pair.
  claim if succeeds and (old self).is_valid() {
    result.size == min(count, old @fed.size - @inputs_consumed()) and @fed + result == old @fed
  }

  // No core goes on with an input that came back.
  claim if succeeds and not result.is_empty() { not @has_read_past(@inputs.size) }

  // With no faults, each write from before the read is still queued, for the cycle when it was due.
  claim if succeeds and (old self).is_faultless() {
    keeps_proposals((old @queue).items(), @queue.items(), @inputs_consumed() + @inputs.size)
  }

  // If a core has read one, either the lead goes back to a proposal or both go to the checkpoint.
  claim if succeeds and not result.is_empty() and (old self).has_read_past(@inputs.size) {
    (@trail == old @trail and @queue.last()?.state == @lead)
      or (@trail == @checkpoint and @lead_before(0).state == @checkpoint.state())
  }

  // Nothing else changes, except that the cores go back if they have to.
  claim if succeeds and not result.is_empty() and (old self).has_read_past(@inputs.size) {
    identical(self, Pair {
      ..old self,
      inputs: @inputs,
      fed: @fed,
      lead: @lead,
      trail: @trail,
      queue: @queue,
      in_flight: @in_flight,
      first_lead_flip: @first_lead_flip,
      first_trail_flip: @first_trail_flip,
      unchecked_flips: @unchecked_flips,
      head_start: @head_start,
      until_check: @until_check,
    })
  } else {
    identical(self, Pair { ..old self, inputs: @inputs, fed: @fed })
  }

  if @has_stopped() { fail Stopped { status: @status } }
  if count == 0 or @inputs.is_empty() { return [] }

  kept = max(@inputs.size - count, 0)

  // A core that went on with such an input would act on it, or disagree with the other for no
  // fault. The trailing core can be the one that has read more, after a flip.
  was_read = max(@inputs_read_by(@lead), @inputs_read_by(@trail)) > kept
  if was_read { @undo_reads(kept) }
  taken = @remove_inputs(kept)
  if was_read and @queue.is_empty() { @set_cores_apart() }
  taken
}

// Flips one bit in one core, before the next cycle.
pub fn Pair.flip(edit self, side: Side, register: Register, bit: Bit) fails Stopped {
  claim never allocates
  claim fails == (old self).has_stopped()
  claim if old @status == :safe_stop { identical(self, old self) }
  claim @memory == old @memory and @checkpoint == old @checkpoint and @inputs == old @inputs
  claim identical(self, Pair {
    ..old self,
    lead: @lead,
    trail: @trail,
    first_lead_flip: @first_lead_flip,
    first_trail_flip: @first_trail_flip,
    unchecked_flips: @unchecked_flips,
    was_flipped: @was_flipped,
  })

  claim if fails {
    identical(self, old self)
  } else {
    @unchecked_flips == old @unchecked_flips + [Flip { cycle: @cycle, side }]
  }

  claim every core: Side {
    every other: Register {
      is_hit = succeeds and core == side and other == register
      (@register(core, other) ^ (old self).register(core, other))
        == if is_hit { 1 << bit } else { 0 }
    }
  }

  if @has_stopped() { fail Stopped { status: @status } }

  @flip_bit(side, register, bit)
}

// Sticks one bit of one core at a value, until it's freed or stuck again. Before each cycle that
// runs, the bit is flipped if it has the other value.
pub fn Pair.stick(edit self, side: Side, register: Register, bit: Bit, value: BitValue)
    fails Stopped {
  claim fails == (old self).has_stopped()
  claim if fails { identical(self, old self) }
  claim identical(self, Pair {
    ..old self,
    stuck_in_lead: @stuck_in_lead,
    stuck_in_trail: @stuck_in_trail,
    has_stuck_bits: @has_stuck_bits,
  })

  claim every core: Side { core == side or @stuck_in(core) == (old self).stuck_in(core) }
  claim every other: Register, place: Bit {
    is_hit = succeeds and other == register and place == bit
    @stuck_value(side, other, place)
      == if is_hit { value } else { (old self).stuck_value(side, other, place) }
  }

  if @has_stopped() { fail Stopped { status: @status } }

  match side {
    :lead => @stuck_in_lead.stick(register, bit, value)
    :trail => @stuck_in_trail.stick(register, bit, value)
  }

  @has_stuck_bits = true
}

// Frees a bit, if it's stuck, and leaves its register as it is.
pub fn Pair.free(edit self, side: Side, register: Register, bit: Bit) fails Stopped {
  claim fails == (old self).has_stopped()
  claim if fails { identical(self, old self) }
  claim identical(self, Pair {
    ..old self,
    stuck_in_lead: @stuck_in_lead,
    stuck_in_trail: @stuck_in_trail,
    has_stuck_bits: @has_stuck_bits,
  })

  claim every core: Side { core == side or @stuck_in(core) == (old self).stuck_in(core) }
  claim if (old self).stuck_in(side).is_empty() { @stuck_in(side).is_empty() }
  claim every other: Register, place: Bit {
    is_hit = succeeds and other == register and place == bit
    @stuck_value(side, other, place)
      == if is_hit { none } else { (old self).stuck_value(side, other, place) }
  }

  if @has_stopped() { fail Stopped { status: @status } }

  match side {
    :lead => @stuck_in_lead.free(register, bit)
    :trail => @stuck_in_trail.free(register, bit)
  }

  @has_stuck_bits = not (@stuck_in_lead.is_empty() and @stuck_in_trail.is_empty())
}

// Runs this many cycles, or fewer if the pair stops or has to wait for an input.
pub fn Pair.run(edit self, cycles: Size) -> Report {
  claim if old @status != :running { identical(self, old self) and result == Report {} }
  claim @status != :running or @cycle == old @cycle + cycles
  claim @cycle <= old @cycle + cycles

  // Each cycle starts with every stuck bit at its value.
  claim before Pair.run_cycles(pair, count) {
    not pair.has_stuck_bits or (count == 1 and pair.stuck_bits_hold())
  }

  // The report has each output that both cores produced in this call, once, and no other.
  claim agreed_outputs(@comparisons) == agreed_outputs(old @comparisons) + result.outputs

  // It has each disagreement too, and says which one was a safe stop.
  claim if (old self).is_valid() { @has_reported(old self, result.disagreements) }

  // The cores never disagree unless a recent flip can explain it.
  claim if (old self).is_valid() { are_prompt(result.disagreements, @settings) }
  claim if (old self).is_valid() { (old self).accounts_for_delays(result.disagreements) }
  claim if (old self).is_faultless() { @status != :safe_stop }
  claim before false_alarm() { not (old self).is_valid() }

  // The checkpoint never goes back, and each output takes it past another instruction.
  claim @instructions_done() >= (old self).instructions_done() + result.outputs.size

  // Inputs leave from the front, and just as many are counted as consumed.
  claim @inputs_consumed() >= (old self).inputs_consumed()
  claim has_consumed(old @inputs, @inputs, @inputs_consumed() - (old self).inputs_consumed())

  // It makes up no input, and no flip but those of stuck bits.
  claim @fed == old @fed
  claim every flip in @unchecked_flips { (old self).accounts_for(flip) }

  if not @has_stuck_bits { return @run_cycles(cycles) }

  var report = Report {}
  for done in 0..cycles {
    invariant @status != :running or @cycle == old @cycle + done
    invariant if (old self).is_valid() { @is_valid() }
    invariant every flip in @unchecked_flips { (old self).accounts_for(flip) }

    if @status != :running { break }
    @flip_stuck_bits()
    next = @run_cycles(1)
    report.outputs.extend(next.outputs)
    report.disagreements.extend(next.disagreements)
  }

  report
}

// Does the work of `run`, apart from stuck bits. Testing for those in this loop would cost every
// pair a tenth of its speed.
fn Pair.run_cycles(edit self, cycles: Size) -> Report {
  claim if (old self).is_valid() { @is_valid() }
  claim if (old self).is_protected() { @is_protected() }
  claim if (old self).is_valid() and (old self).is_apart() { @is_apart() }
  claim if old @status != :running { identical(self, old self) and result == Report {} }
  claim @status != :running or @cycle == old @cycle + cycles
  claim old @cycle <= @cycle <= old @cycle + cycles
  claim before Pair.compare(_, effect, _) {
    last Pair.step_trail returned produced and effect == produced
  }

  claim agreed_outputs(@comparisons) == agreed_outputs(old @comparisons) + result.outputs
  claim if (old self).is_valid() { @has_reported(old self, result.disagreements) }
  claim if (old self).is_valid() { are_prompt(result.disagreements, @settings) }
  claim if (old self).is_valid() { are_timed_from(result.disagreements, old @unchecked_flips) }
  claim if @status == :safe_stop { old @status == :safe_stop or result.disagreements.size > 0 }
  claim before false_alarm() { not (old self).is_valid() }
  claim @instructions_done() >= (old self).instructions_done() + result.outputs.size
  claim @inputs_consumed() >= (old self).inputs_consumed()
  claim has_consumed(old @inputs, @inputs, @inputs_consumed() - (old self).inputs_consumed())
  claim @fed == old @fed
  claim every flip in @unchecked_flips { (old @unchecked_flips).has(flip) }

  var report = Report {}
  for done in 0..cycles {
    invariant @cycle == old @cycle + done
    invariant if (old self).is_valid() { @is_valid() }
    invariant agreed_outputs(@comparisons) == agreed_outputs(old @comparisons) + report.outputs
    invariant if (old self).is_valid() { @has_reported(old self, report.disagreements) }
    invariant if (old self).is_valid() { are_prompt(report.disagreements, @settings) }
    invariant if @status == :safe_stop {
      old @status == :safe_stop or report.disagreements.size > 0
    }

    invariant if (old self).is_valid() {
      are_timed_from(report.disagreements, old @unchecked_flips)
    }

    invariant every flip in @unchecked_flips { (old @unchecked_flips).has(flip) }

    invariant if (old self).is_protected() { @is_protected() }
    invariant @instructions_done() >= (old self).instructions_done() + report.outputs.size
    invariant if (old self).is_valid() and (old self).is_apart() { @is_apart() }

    if @status != :running { break }
    @tick(edit report)
  }

  report
}

// Says whether the pair has halted, trapped or made a safe stop.
pub fn Pair.has_stopped(self) -> Bool {
  // Without this, the claims on `feed` and `flip` would let them refuse every call.
  claim result == (@status != :running and @status != :waiting)

  @status is :halted | :trapped | :safe_stop
}

// Returns what one core has in a register now, whether or not the other agrees.
pub fn Pair.register(self, side: Side, register: Register) -> u16 {
  match side {
    :lead => @lead.get(register)
    :trail => @trail.get(register)
  }
}

// Returns the word at an address. A write that's still in the queue doesn't show here.
pub fn Pair.read(self, address: u16) -> u16 { @memory.value[address] }

// Returns how many inputs both cores agree that they have read.
pub fn Pair.inputs_consumed(self) -> Size { @checkpoint.inputs_read }

// Returns how many instructions both cores agree that they have run.
pub fn Pair.instructions_done(self) -> Size { @checkpoint.instructions_done }

// Returns all of memory.
internal fn Pair.words(self) -> [u16] { @memory.value[..] }

// Says whether two pairs have the same registers in each core.
internal fn Pair.has_registers_of(self, other: Pair) -> Bool {
  Register.all.all(register => {
    @lead.get(register) == other.lead.get(register)
      and @trail.get(register) == other.trail.get(register)
  })
}

// Runs one cycle.
inline fn Pair.tick(edit self, edit report: Report) {
  spec was_ready = (old self).is_valid() and old @status == :running

  claim if was_ready { @is_valid() }
  claim if was_ready and (old self).is_protected() { @is_protected() }
  claim @instructions_done() - (old self).instructions_done()
    >= report.outputs.size - old report.outputs.size
  claim if was_ready { @is_apart() }
  claim if was_ready and are_prompt(old report.disagreements, @settings) {
    are_prompt(report.disagreements, @settings)
  }

  claim if was_ready {
    are_timed_from(report.disagreements[old report.disagreements.size..], old @unchecked_flips)
  }

  claim before false_alarm() { not was_ready }
  claim every flip in @unchecked_flips { (old @unchecked_flips).has(flip) }

  @cycle += 1
  @step_lead()
  if @head_start > 0 {
    @head_start -= 1
  } else {
    proof if @is_mid_cycle() {
      meaning.step_is_harmless(
        @trail_machine(),
        @program,
        @fed,
        @in_flight[0].input(@fed, @trail.inputs_read),
      )
    }

    prove if was_ready {
      @is_mid_cycle() and @oldest_cycle(@cycle) == @cycle - @settings.lag
    }

    effect = @step_trail()
    prove if was_ready { @is_mid_cycle() }
    prove if was_ready { @trail_has_followed(effect) }
    @compare(effect, edit report)
  }
}

fn Pair.step_lead(edit self) {
  claim identical(self, Pair {
    ..old self,
    lead: @lead,
    queue: @queue,
    until_check: @until_check,
    first_lead_flip: @first_lead_flip,
    in_flight: @in_flight,
  })

  claim @in_flight.size == old @in_flight.size + 1 and @lead_before(0) == (old self).lead_before(0)
  claim if (old self).keeps_records() and (old self).lead_is_sound(@cycle - 1) {
    @lead_is_sound(@cycle)
  }

  claim if (old self).checks_in_time(@cycle - 1) { @checks_in_time(@cycle) }
  claim if (old self).has_first_flips(@cycle - 1) and @flips_precede(@cycle) {
    @has_first_flips(@cycle)
  }

  claim if old @until_check == 1 { @queue.size > old @queue.size }

  // The queue gets nothing but what the lead has just done, and misses none of its writes.
  claim every at in 0..(old @queue.size) { @queue.get(at) == (old @queue).get(at) }
  claim every Core.step returned produced {
    if @queue.size == old @queue.size {
      produced == :nothing
    } else {
      @queue.size == old @queue.size + 1
        and @queue.last() == Proposal {
          cycle: @cycle,
          effect: produced,
          state: @lead,
          first_flip: old @first_lead_flip,
        }
    }
  }

  spec before = @lead_machine()
  effect = @lead.step(
    @program,
    address => (queued_value(@queue, address) else @memory.value[address]),
    count => @inputs.get(count - @checkpoint.inputs_read),
  )

  @until_check -= 1
  is_queued = effect != :nothing or @until_check == 0

  // Building this in every cycle, and not just when it's queued, would nearly double a cycle's
  // time.
  spec proposal = Proposal { cycle: @cycle, effect, state: @lead, first_flip: @first_lead_flip }
  proof stepping_keeps_first_flips(@queue.items(), @unchecked_flips, proposal)
  @in_flight = proof_only(@in_flight + [lead_step(before, proposal, is_queued)])
  if is_queued {
    @queue.push_back(Proposal { cycle: @cycle, effect, state: @lead, first_flip: @first_lead_flip })
    @first_lead_flip = none
    @until_check = @settings.check_interval
  }
}

// The lead has to see its own stores, though they haven't reached memory yet.
fn queued_value(queue: Deque<Proposal>, address: u16) -> u16? {
  claim result == newest_store(queue.items(), address)

  for at in reverse 0..queue.size {
    invariant newest_store(queue.items()[..at], address) == newest_store(queue.items(), address)

    if queue[at].effect is :store(written, value) and written == address { return value }
  }

  none
}

// Returns the lead's proposal from the point that the trailing core reaches in this cycle.
fn Pair.due(self) -> read Proposal? {
  claim if result is some(due) {
    @queue.first() == due and due.cycle + @settings.lag == @cycle
  }

  claim if @is_mid_cycle() { result == @in_flight[0].proposal() }

  proof if @is_mid_cycle() { oldest_step_comes_first(@in_flight, @cycle) }
  oldest = try @queue.first()
  if @cycle - oldest.cycle == @settings.lag { oldest } else { none }
}

fn Pair.step_trail(edit self) -> Effect {
  claim identical(self, Pair { ..old self, trail: @trail })
  claim every Core.step returned produced { result == produced }
  claim if result is :output(_, _) { @trail.instructions_done > @checkpoint.instructions_done }
  claim if (old self).is_mid_cycle() {
    Step { state: @trail.state(), effect: result } == (old self).trail_machine()
      .step(@program, @in_flight[0].input(@fed, old @trail.inputs_read))
  }

  // An input that was fed after the lead looked for it has to be missing for this core too.
  lead_waited = @due() is some(proposal) and proposal.effect == :wait
  @trail.step(
    @program,
    address => @memory.value[address],
    count => if lead_waited { none } else { @inputs.get(count - @checkpoint.inputs_read) },
  )
}

// Judges the effect that the trailing core has just had.
fn Pair.compare(edit self, effect: Effect, edit report: Report) {
  spec agree = (old self).due() is some(due) and due.effect == effect and due.state == old @trail
  spec disagree = not agree and ((old self).due() is not none or effect != :nothing)

  // The history gets this comparison, and the rules that are stated of it still hold.
  claim @comparisons == old @comparisons + [(old self).comparison(effect)]
  claim if (old self).is_mid_cycle() and (old self).trail_has_followed(effect) { @is_valid() }
  claim before false_alarm() {
    not ((old self).is_mid_cycle() and (old self).trail_has_followed(effect))
  }

  claim if (old self).is_mid_cycle() and are_prompt(old report.disagreements, @settings) {
    are_prompt(report.disagreements, @settings)
  }

  claim if (old self).is_mid_cycle() {
    are_timed_from(report.disagreements[old report.disagreements.size..], old @unchecked_flips)
  }

  claim every flip in @unchecked_flips { (old @unchecked_flips).has(flip) }
  claim if (old self).is_mid_cycle()
      and (old self).has_stepped_on_course(effect)
      and (old self).has_an_unflipped_core() {
    @is_on_course()
  }

  claim if (old self).is_mid_cycle() and (old self).has_an_unflipped_core() {
    @has_an_unflipped_core()
  }

  claim if not disagree { @queue.size == old @queue.size - Int(agree) }

  // A write is released exactly when both cores produced it, and nothing else is.
  claim every address: u16 {
    @read(address)
      == if agree and effect is :store(written, value) and written == address {
        value
      } else {
        (old self).read(address)
      }
  }

  claim if agree and effect is :output(device, value) {
    report.outputs == old report.outputs + [Output { cycle: @cycle, device, value }]
  } else {
    report.outputs == old report.outputs
  }

  // What both cores agree on takes effect, and a wait does only if the input is still missing.
  claim if agree {
    @status == match effect {
      :halt => Status.halted
      :trap => :trapped
      :wait if @inputs.is_empty() => :waiting
      else => old @status
    }
  }

  claim @checkpoint == if agree { old @trail } else { old @checkpoint }
  claim has_consumed(old @inputs, @inputs, @checkpoint.inputs_read - old @checkpoint.inputs_read)
  claim @cycle == old @cycle

  claim if not disagree and @status == :safe_stop { old @status == :safe_stop }

  // Each disagreement uses up a retry, or is a safe stop, and only progress earns retries back.
  claim if disagree and old @retries_without_progress == @settings.max_retries {
    @status == :safe_stop
  } else if disagree {
    @status == old @status
      and @retries_without_progress == old @retries_without_progress + 1
      and @lead == @checkpoint
      and @trail == @checkpoint
      and @queue.is_empty()
  } else if @instructions_done() > (old self).instructions_done() {
    @retries_without_progress == 0
  } else {
    @retries_without_progress == old @retries_without_progress
  }

  proof if @is_mid_cycle() {
    oldest = @in_flight[0]
    meaning.step_is_harmless(
      oldest.before,
      @program,
      @fed,
      oldest.input(@fed, oldest.before.state.inputs_read),
    )
    oldest_step_comes_first(@in_flight, @cycle)
    first_flip_is_next(@queue.items(), @first_lead_flip, @unchecked_flips, @cycle)
    no_flips_are_first(@cycle)
    if @queue.size > 0 {
      release_keeps_first_flips(@queue.items(), @first_lead_flip, @unchecked_flips, @cycle)
      release_is_unseen(@queue.items(), agreed_writes(@comparisons), @lead_machine().writes)
    }
  }

  @comparisons = proof_only(@comparisons + [@comparison(effect)])
  @in_flight = proof_only(@in_flight[min(1, @in_flight.size)..])

  proposal = @due() else {
    if effect != :nothing { report.disagreements.push(@disagree(:nothing, effect)) }
    return
  }

  // A write that matches isn't enough. The checkpoint has to move past it, or a retry would repeat
  // it, and a checkpoint is only sound if the registers match too.
  if proposal.effect == effect and proposal.state == @trail {
    @head_start = proposal.undone
    @queue.pop_front()
    if @commit(effect) is some(output) { report.outputs.push(output) }

    // Taking `is_valid` a part at a time keeps the search short.
    proof if (old self).is_mid_cycle() {
      prove @memory_is_agreed()
      prove @retries_are_counted()
      prove @inputs_are_recorded()
      prove @has_reason_to_stop()
      prove @lead_machine() == (old self).lead_machine()
      prove @lead_carries_on()
      prove @lead_is_sound(@cycle)
      prove @checks_in_time(@cycle)
      prove @is_paced(0)
      prove @has_first_flips(@cycle)
      prove @trail_follows(@oldest_cycle(@cycle))
    }
  } else {
    report.disagreements.push(@disagree(proposal.effect, effect))
  }
}

fn Pair.disagree(edit self, lead: Effect, trail: Effect) -> Disagreement {
  claim never allocates

  delay = @detection_delay()
  response = @recover()
  Disagreement { cycle: @cycle, delay, lead, trail, response }
}

// Moves the checkpoint up to the trailing core, and releases the effect that both cores had there.
// An output is returned and not added to the report here, so that a checkpoint allocates nothing.
fn Pair.commit(edit self, effect: Effect) -> Output? {
  claim never allocates
  claim identical(self, Pair {
    ..old self,
    status: @status,
    retries_without_progress: @retries_without_progress,
    memory: @memory,
    inputs: @inputs,
    checkpoint: @trail,
    first_trail_flip: none,
    unchecked_flips: left_by_comparing(old @unchecked_flips, @cycle - @settings.lag),
  })

  claim has_consumed(old @inputs, @inputs, @trail.inputs_read - old @checkpoint.inputs_read)
  claim every flip in @unchecked_flips {
    (old @unchecked_flips).has(flip) and flip.side == :lead and flip.cycle >= @cycle - @settings.lag
  }

  claim every flip in old @unchecked_flips {
    if flip.side == :lead and flip.cycle >= @cycle - @settings.lag { @unchecked_flips.has(flip) }
  }

  if @trail.instructions_done > @checkpoint.instructions_done { @retries_without_progress = 0 }
  for _ in @checkpoint.inputs_read..@trail.inputs_read { @inputs.pop_front() }
  @checkpoint = @trail
  @first_trail_flip = none
  @unchecked_flips = proof_only(left_by_comparing(@unchecked_flips, @cycle - @settings.lag))

  match effect {
    :nothing => {}
    :store(address, value) => @memory.value[address] = value
    :output(device, value) => return Output { cycle: @cycle, device, value }
    :wait => if @inputs.is_empty() { @status = :waiting }
    :halt => @status = :halted
    :trap => @status = :trapped
  }

  none
}

// Drops the writes that are still queued, and either retries or stops. After a safe stop, the cores
// keep their registers so that they can be examined.
fn Pair.recover(edit self) -> Response {
  claim never allocates

  if @retries_without_progress >= @settings.max_retries {
    @drop_unchecked()
    @status = :safe_stop
    return :safe_stop
  }

  @retries_without_progress += 1
  @rewind()
  :retry
}

// Starts both cores again from the checkpoint.
fn Pair.rewind(edit self) {
  @drop_unchecked()
  @lead = @checkpoint
  @trail = @checkpoint
  @head_start = @settings.lag
  @until_check = @settings.check_interval
}

// Forgets the writes and the flips that no comparison has covered.
fn Pair.drop_unchecked(edit self) {
  @queue.clear()
  @in_flight = proof_only([])
  @first_lead_flip = none
  @first_trail_flip = none
  @unchecked_flips = proof_only([])
}
