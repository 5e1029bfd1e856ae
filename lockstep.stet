// A processor that checks itself, by running one program on two cores a few cycles apart.
//
// The lead core can't write anything. It puts each write in a queue, along with its registers. When
// the trailing core gets to the same point, the two are compared, and only a match is released.
// A match is also the new checkpoint, so a retry has no memory to restore and no output to repeat.
//
// This file has the types and every public call. The work behind the calls is in pair/, and the
// terms that their claims use are in specs/.

pub module

must only panic explicitly

part pair/cycle, pair/faults, pair/taking_back
part specs/faults, specs/first_flips, specs/history, specs/in_flight, proofs/lemmas

import ./machine/core { Core, memory_words }
import ./machine/instructions
import ./machine/meaning { Machine, Step, with_write, word_after }
import ./machine/stuck { StuckBits, bit_of }

pub type Bit = instructions.Bit
pub type BitValue = stuck.BitValue
pub type Effect = core.Effect
pub type Instruction = instructions.Instruction
pub type InvalidProgram = instructions.InvalidProgram
pub type Register = instructions.Register

pub type Cycles = Int where it >= 1

pub data Settings {
  // How far the trailing core is behind the lead. The queue holds at most this many writes.
  lag: Cycles = 2,
  // The longest that the cores go without being compared, when they have nothing to write.
  check_interval: Cycles = 16,
  // The retries allowed in a row with no progress. The next disagreement is a safe stop.
  max_retries: Size = 3,
}

pub type Side = lead | trail

pub type Status =
  | running
  | waiting  // Both cores need an input, and the clock stands still until one is fed.
  | halted
  | trapped  // Both cores left the program at the same place.
  | safe_stop

// A value that was sent to a device. Cycles are numbered from 1.
pub data Output { cycle: Size, device: u16, value: u16 }

// A comparison that failed. If `lead` and `trail` are the same, the cores' states differed.
pub data Disagreement {
  cycle: Size,
  // The cycles since the flip. If several flips could be the cause, it counts from the earliest.
  delay: Int,
  lead: Effect,
  trail: Effect,
  response: Response,
}

pub type Response = retry | safe_stop

// What happened in one call of `run`.
pub data Report { outputs: List<Output> = [], disagreements: List<Disagreement> = [] }

// Returns how many times the pair went back to its checkpoint.
pub fn Report.retries(self) -> Size { @disagreements.count(found => found.response == :retry) }

// The pair has halted, trapped or made a safe stop, so it refuses changes to its inputs and bits.
pub data Stopped { status: Status }

Stopped is Shown {
  fn text(self) -> Text { "the pair has stopped ({@status.name}), and needs a reset" }
}

// What the lead asked for in one cycle, and how that cycle left it.
type Proposal {
  cycle: Size,
  effect: Effect,
  state: Core,
  // The cycle of the lead's first flip between its previous proposal and this one.
  first_flip: Size?,
  // How many of the lead's next cycles `take_back` has undone. The trailing core sits them out.
  undone: Size = 0,
}

pub type Pair {
  program: List<Instruction>,
  pub readonly settings: Settings,
  pub readonly status: Status = :running,
  // The number of cycles that have been run.
  pub readonly cycle: Size = 0,
  pub readonly retries_without_progress: Size = 0,
  memory: Box<[u16; memory_words]> = Box.of([0; memory_words]),
  // The inputs that come after the checkpoint. Both cores read them from here.
  inputs: Deque<u16> = Deque(),
  lead: Core = Core.new(),
  trail: Core = Core.new(),
  stuck_in_lead: StuckBits = StuckBits.new(),
  stuck_in_trail: StuckBits = StuckBits.new(),
  // Kept so that a pair with none doesn't have to look for them.
  has_stuck_bits: Bool = false,
  // The last state that both cores agreed on. Memory and the devices are always at this point.
  checkpoint: Core = Core.new(),
  queue: Deque<Proposal> = Deque(),
  // The cycles that the trailing core still has to sit out, to be `lag` behind.
  head_start: Int,
  // The cycles that the lead may still run before it has to be compared.
  until_check: Int,
  // The cycles of the lead's first flip since its last proposal, and of the trailing core's since
  // it was last compared. They only time a disagreement, and play no part in finding one.
  first_lead_flip: Size? = none,
  first_trail_flip: Size? = none,
  // Whether any bit has been flipped since the last reset, by a caller or by being stuck.
  internal readonly was_flipped: Bool = false,
  // The rest is a history for the claims, and isn't built. Each step of the trailing core adds one.
  comparisons: ProofOnly<List<Comparison>> = proof_only([]),
  // The lead's steps that the trailing core has yet to repeat, whether or not they were queued.
  in_flight: ProofOnly<List<LeadStep>> = proof_only([]),
  // Every flip that no comparison has covered yet, oldest first.
  unchecked_flips: ProofOnly<List<Flip>> = proof_only([]),
  // Every input since the last reset, apart from those that were taken back.
  fed: ProofOnly<List<u16>> = proof_only([]),
}
  claim @retries_without_progress <= @settings.max_retries
  claim @checkpoint.instructions_done <= @trail.instructions_done
  claim 0 <= @trail.inputs_read - @checkpoint.inputs_read <= @inputs.size
  claim @has_stuck_bits == not (@stuck_in_lead.is_empty() and @stuck_in_trail.is_empty())
  // Stuck bits outlast retries and resets.
  claim every pub method except [stick, free] {
    @stuck_in_lead == old @stuck_in_lead and @stuck_in_trail == old @stuck_in_trail
  }
  claim every pub method { @program == old @program and @settings == old @settings }
  // Memory, the retries and the queue always follow from the pair's history.
  claim every pub method {
    if (old self).is_valid() { @is_valid() }
  }
  // Faults in one core at a time never change what the program does.
  claim every pub method {
    if (old self).is_protected() { @is_on_course() }
  }
  claim every pub method except [flip, stick] {
    if (old self).is_protected() { @is_protected() }
  }
  // At an interval of 1, only starting or a retry leaves the cores level, with nothing to compare.
  claim every pub method {
    if (old self).is_valid() and (old self).is_apart_when_promised() { @is_apart_when_promised() }
  }

// Returns the byte program for these instructions.
pub fn encode(program: [Instruction]) -> List<u8> {
  claim instructions.spells(result, program)

  instructions.encode(program)
}

// Returns a pair that's ready to run this byte program, with 0 in every register and address.
pub fn Pair.new(program: [u8], settings: Settings = Settings {}) -> Pair fails InvalidProgram {
  claim if succeeds {
    result.is_new() and result.is_valid() and result.is_on_course() and result.settings == settings
  }

  claim if succeeds {
    instructions.spells(program, result.program) and not result.has_stuck_bits
  }

  claim every source: List<Instruction> {
    if instructions.spells(program, source) and source.size <= 65_536 {
      succeeds and result.program == source
    }
  }

  powered_on(instructions.decode(program), settings)
}

// Starts the program over, as in a new pair. Memory is zeroed, and unread inputs are dropped.
// Stuck bits stay stuck.
pub fn Pair.reset(edit self) {
  claim @is_new() and @is_valid() and @is_on_course()

  self = Pair {
    ..powered_on(@program, @settings),
    stuck_in_lead: @stuck_in_lead,
    stuck_in_trail: @stuck_in_trail,
    has_stuck_bits: @has_stuck_bits,
  }
}

// Adds values for the program's `input` instructions to read, in order.
pub fn Pair.feed(edit self, values: [u16]) fails Stopped {
  claim fails == (old self).has_stopped()
  claim if succeeds { @inputs.into_list() == (old @inputs).into_list() + values }
  claim if succeeds { @fed == old @fed + values } else { identical(self, old self) }
  claim identical(self, Pair { ..old self, status: @status, inputs: @inputs, fed: @fed })
  claim @status == if succeeds and not values.is_empty() { :running } else { old @status }

  if @has_stopped() { fail Stopped { status: @status } }

  // More inputs don't take the checkpoint, or either core, off course.
  proof {
    meaning.feeding_is_harmless(@agreed_machine(), @program, @fed, values)
    meaning.feeding_is_harmless(@trail_machine(), @program, @fed, values)
    meaning.feeding_is_harmless(@lead_before(0), @program, @fed, values)
  }

  @fed = proof_only(@fed + values)
  for value in values { @inputs.push_back(value) }
  if not values.is_empty() { @status = :running }
}

// Removes the newest `count` inputs that aren't consumed yet, or all of them if there are fewer,
// and returns them in the order they were fed. A core that has already read one of them goes back
// to before the read, which uses no retry. The writes that are queued before it keep their cycles.
pub fn Pair.take_back(edit self, count: Size) -> List<u16> fails Stopped {
  claim fails == (old self).has_stopped()
  claim if fails or result.is_empty() { identical(self, old self) }

  // What comes back is the newest of what isn't consumed, in order, and it's gone from the pair.
  claim if succeeds and (old self).is_valid() {
    result.size == min(count, old @fed.size - @inputs_consumed()) and @fed + result == old @fed
  }

  // No core goes on with an input that came back.
  claim if succeeds and not result.is_empty() { not @has_read_past(@inputs.size) }

  // With no faults, each write from before the read is still queued, for the cycle when it was due.
  claim if succeeds and (old self).is_valid() and (old self).is_faultless() {
    keeps_proposals((old @queue).items(), @queue.items(), @inputs_consumed() + @inputs.size)
  }

  // If a core has read one, either the lead goes back to a proposal or both go to the checkpoint.
  claim if succeeds and not result.is_empty() and (old self).has_read_past(@inputs.size) {
    (@trail == old @trail and @queue.last()?.state == @lead)
      or (@trail == @checkpoint and @lead_before(0).state == @checkpoint.state())
  }

  // Nothing else changes, except that the cores go back if they have to.
  claim if succeeds and not result.is_empty() and (old self).has_read_past(@inputs.size) {
    identical(self, Pair {
      ..old self,
      inputs: @inputs,
      fed: @fed,
      lead: @lead,
      trail: @trail,
      queue: @queue,
      in_flight: @in_flight,
      first_lead_flip: @first_lead_flip,
      first_trail_flip: @first_trail_flip,
      unchecked_flips: @unchecked_flips,
      head_start: @head_start,
      until_check: @until_check,
    })
  } else {
    identical(self, Pair { ..old self, inputs: @inputs, fed: @fed })
  }

  if @has_stopped() { fail Stopped { status: @status } }
  if count == 0 or @inputs.is_empty() { return [] }

  kept = max(@inputs.size - count, 0)
  retreat = @undo_reads(kept)
  taken = @remove_inputs(kept)

  // This step has to wait until the inputs are gone, or the lead could read one of them again.
  if retreat == :to_checkpoint { @set_cores_apart() }
  taken
}

// Flips one bit in one core, before the next cycle.
pub fn Pair.flip(edit self, side: Side, register: Register, bit: Bit) fails Stopped {
  claim never allocates
  claim fails == (old self).has_stopped()
  claim identical(self, Pair {
    ..old self,
    lead: @lead,
    trail: @trail,
    first_lead_flip: @first_lead_flip,
    first_trail_flip: @first_trail_flip,
    unchecked_flips: @unchecked_flips,
    was_flipped: @was_flipped,
  })

  claim if fails {
    identical(self, old self)
  } else {
    @unchecked_flips == old @unchecked_flips + [Flip { cycle: @cycle, side }]
  }

  claim every core: Side {
    every other: Register {
      is_hit = succeeds and core == side and other == register
      (@register(core, other) ^ (old self).register(core, other))
        == if is_hit { 1 << bit } else { 0 }
    }
  }

  if @has_stopped() { fail Stopped { status: @status } }

  @flip_bit(side, register, bit)
}

// Sticks one bit of one core at a value, until it's freed or stuck again. Before each cycle that
// runs, the bit is flipped if it has the other value.
pub fn Pair.stick(edit self, side: Side, register: Register, bit: Bit, value: BitValue)
    fails Stopped {
  claim fails == (old self).has_stopped()
  claim if fails { identical(self, old self) }
  claim identical(self, Pair {
    ..old self,
    stuck_in_lead: @stuck_in_lead,
    stuck_in_trail: @stuck_in_trail,
    has_stuck_bits: @has_stuck_bits,
  })

  claim every core: Side { core == side or @stuck_in(core) == (old self).stuck_in(core) }
  claim every other: Register, place: Bit {
    is_hit = succeeds and other == register and place == bit
    @stuck_value(side, other, place)
      == if is_hit { value } else { (old self).stuck_value(side, other, place) }
  }

  if @has_stopped() { fail Stopped { status: @status } }

  match side {
    :lead => @stuck_in_lead.stick(register, bit, value)
    :trail => @stuck_in_trail.stick(register, bit, value)
  }

  @has_stuck_bits = true
}

// Frees a bit, if it's stuck, and leaves its register as it is.
pub fn Pair.free(edit self, side: Side, register: Register, bit: Bit) fails Stopped {
  claim fails == (old self).has_stopped()
  claim if fails { identical(self, old self) }
  claim identical(self, Pair {
    ..old self,
    stuck_in_lead: @stuck_in_lead,
    stuck_in_trail: @stuck_in_trail,
    has_stuck_bits: @has_stuck_bits,
  })

  claim every core: Side { core == side or @stuck_in(core) == (old self).stuck_in(core) }
  claim if (old self).stuck_in(side).is_empty() { @stuck_in(side).is_empty() }
  claim every other: Register, place: Bit {
    is_hit = succeeds and other == register and place == bit
    @stuck_value(side, other, place)
      == if is_hit { none } else { (old self).stuck_value(side, other, place) }
  }

  if @has_stopped() { fail Stopped { status: @status } }

  match side {
    :lead => @stuck_in_lead.free(register, bit)
    :trail => @stuck_in_trail.free(register, bit)
  }

  @has_stuck_bits = not (@stuck_in_lead.is_empty() and @stuck_in_trail.is_empty())
}

// Runs this many cycles, or fewer if the pair stops or has to wait for an input.
pub fn Pair.run(edit self, cycles: Size) -> Report {
  claim if old @status != :running { identical(self, old self) and result == Report {} }
  claim @status != :running or @cycle == old @cycle + cycles
  claim @cycle <= old @cycle + cycles

  // Each cycle starts with every stuck bit at its value.
  claim before Pair.run_cycles(pair, count) {
    not pair.has_stuck_bits or (count == 1 and pair.stuck_bits_hold())
  }

  // The report has each output that both cores produced in this call, once, and no other.
  claim agreed_outputs(@comparisons) == agreed_outputs(old @comparisons) + result.outputs

  // It has each disagreement too, and says which one was a safe stop.
  claim if (old self).is_valid() { @has_reported(old self, result.disagreements) }

  // The cores never disagree unless a recent flip can explain it.
  claim if (old self).is_valid() { are_prompt(result.disagreements, @settings) }
  claim if (old self).is_valid() { (old self).accounts_for_delays(result.disagreements) }
  claim if (old self).is_valid() and (old self).is_faultless() and old @status == :running {
    @status != :safe_stop
  }

  claim before false_alarm() { not (old self).is_valid() }

  // The checkpoint never goes back, and each output takes it past another instruction.
  claim @instructions_done() >= (old self).instructions_done() + result.outputs.size

  // Inputs leave from the front, and just as many are counted as consumed.
  claim @inputs_consumed() >= (old self).inputs_consumed()
  claim has_consumed(old @inputs, @inputs, @inputs_consumed() - (old self).inputs_consumed())

  // It makes up no input, and no flip but those of stuck bits.
  claim @fed == old @fed
  claim every flip in @unchecked_flips { (old self).accounts_for(flip) }

  if not @has_stuck_bits { return @run_cycles(cycles) }

  var report = Report {}
  for done in 0..cycles {
    invariant @status != :running or @cycle == old @cycle + done
    invariant if (old self).is_valid() { @is_valid() }
    invariant every flip in @unchecked_flips { (old self).accounts_for(flip) }

    if @status != :running { break }
    @flip_stuck_bits()
    next = @run_cycles(1)
    report.outputs.extend(next.outputs)
    report.disagreements.extend(next.disagreements)
  }

  report
}

// Says whether the pair has halted, trapped or made a safe stop.
pub fn Pair.has_stopped(self) -> Bool {
  // Without this, the claims on `feed` and `flip` would let them refuse every call.
  claim result == (@status != :running and @status != :waiting)

  @status is :halted | :trapped | :safe_stop
}

// Returns what one core has in a register now, whether or not the other agrees.
pub fn Pair.register(self, side: Side, register: Register) -> u16 {
  match side {
    :lead => @lead.get(register)
    :trail => @trail.get(register)
  }
}

// Returns the word at an address. A write that's still in the queue doesn't show here.
pub fn Pair.read(self, address: u16) -> u16 { @memory.value[address] }

// Returns how many inputs both cores agree that they have read.
pub fn Pair.inputs_consumed(self) -> Size { @checkpoint.inputs_read }

// Returns how many instructions both cores agree that they have run.
pub fn Pair.instructions_done(self) -> Size { @checkpoint.instructions_done }

// Returns all of memory.
internal fn Pair.words(self) -> [u16] { @memory.value[..] }

// Says whether two pairs have the same registers in each core.
internal fn Pair.has_registers_of(self, other: Pair) -> Bool {
  Register.all.all(register => {
    @lead.get(register) == other.lead.get(register)
      and @trail.get(register) == other.trail.get(register)
  })
}

fn powered_on(take program: List<Instruction>, settings: Settings) -> Pair {
  Pair { program, settings, head_start: settings.lag, until_check: settings.check_interval }
}
