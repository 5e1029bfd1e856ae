// Times the pair on a few kinds of program, and on a storm of retries.

import lockstep { Instruction, Pair, Settings }

const batches = 1000
const batch_cycles = 100_000

const arithmetic: List<Instruction> = [
  :add_number(:r1, 3),
  :move(:r2, :r1),
  :multiply(:r2, :r1),
  :shift_right(:r2, 3),
  :bit_xor(:r3, :r2),
  :jump(0),
]

// Sweeps all of memory, and writes in every fourth cycle.
const controller: List<Instruction> = [
  :input(:r1),
  :load(:r2, :r3, 0),
  :add(:r2, :r1),
  :store(:r2, :r3, 0),
  :shift_right(:r2, 2),
  :output(:r2, 1),
  :add_number(:r3, 1),
  :jump(0),
]

fn print_time(name: Str, elapsed: Duration, count: Int, unit: Str) {
  nanoseconds = elapsed.float_seconds() * 1e9 / F64(count)
  Console.print("{name}: {nanoseconds.to_fixed(1)} ns for each of {count.with_commas()} {unit}")
}

fn time_cycles(name: Str, program: [Instruction], lag: Int) {
  var pair = Pair(lockstep.encode(program), Settings { lag }), fed = 0
  inputs = List.filled_by(batch_cycles, i => u16.wrap(i))
  start = Clock.monotonic()
  for _ in 0..batches {
    wanted = batch_cycles - (fed - pair.inputs_consumed())
    pair.feed(inputs[..wanted])
    fed += wanted
    _ = pair.run(batch_cycles)
  }

  print_time("{name}, lag {lag}", Clock.monotonic() - start, pair.cycle, "cycles")
}

fn time_retries() {
  var pair = Pair(lockstep.encode(arithmetic), Settings { check_interval: 1 }), retries = 0
  start = Clock.monotonic()
  for _ in 0..10_000_000 {
    pair.flip(:trail, :r6, 0)
    retries += pair.run(4).retries()
  }

  print_time("a flip in every fourth cycle", Clock.monotonic() - start, retries, "retries")
}

fn main() {
  time_cycles("arithmetic", arithmetic, 2)
  time_cycles("controller", controller, 2)
  time_cycles("controller", controller, 16)
  time_retries()
}
