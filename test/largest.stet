// Runs the longest program over all of memory, with millions of inputs and thousands of flips.

import random

import lockstep { Bit, Instruction, Pair, Register, Side }

const words = 1 << 16
const sweeps = 40

// Adds each input to the next address, and sends the sum. It has no jump, so it relies on the
// program counter wrapping.
fn longest_program() -> List<u8> {
  body: List<Instruction> = [
    :input(:r1),
    :load(:r2, :r3, 0),
    :add(:r2, :r1),
    :store(:r2, :r3, 0),
    :set(:r2, 0),
    :load(:r2, :r3, 0),
    :output(:r2, 1),
    :add_number(:r3, 1),
  ]

  lockstep.encode(List.filled_by(words, position => body[position % body.size]))
}

fn main() {
  var rng = random.new(1), pair = Pair(longest_program())
  var inputs = List<u16>()
  for _ in 0..words * sweeps { inputs.push(u16(rng.below(words))) }
  pair.feed(inputs)

  var sums = List.filled(words, u16(0)), released = 0, retries = 0
  while pair.status == :running {
    side = Side.all[rng.below(2)]
    pair.flip(side, Register.all[rng.below(8)], Bit(rng.below(16)))

    // Each flip is found or overwritten well before the next.
    report = pair.run(rng.between(50, 1000))
    retries += report.retries()
    for output in report.outputs {
      edit sum = sums[released % words]
      sum = sum +% inputs[released]
      if output.value != sum { panic("output {released} is wrong") }
      released += 1
    }
  }

  if released != inputs.size or pair.inputs_consumed() != inputs.size { panic("work was lost") }
  if retries < 10_000 { panic("the flips caused only {retries} retries") }
  for address, sum in sums {
    if pair.read(u16(address)) != sum { panic("address {address} is wrong") }
  }

  Console.print("{released} outputs in {pair.cycle} cycles, with {retries} retries")
}
