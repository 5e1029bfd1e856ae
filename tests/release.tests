// When writes are released, and how the cores get their inputs.

import lockstep { Instruction, Output, Pair, Report, Settings, Side, Stopped, encode }

import ./helpers { sent, values }
import ./programs { running_total, send_seven }

test "an output is released when the trailing core produces it" {
  lag = each(1, 2, 5, 100)
  var pair = Pair(send_seven(), Settings { lag })
  expect pair.run(1 + lag).outputs == []
  expect pair.run(1000).outputs == [Output { cycle: 2 + lag, device: 1, value: 7 }]
  expect pair.status == :halted and pair.cycle == 3 + lag and pair.instructions_done() == 2
}

test "the lead sees its newest store before memory does" {
  program = encode([
    :set(:r1, 5),
    :store(:r1, :r0, 65_535),
    :set(:r1, 6),
    :store(:r1, :r0, 65_535),
    :store(:r0, :r0, 0),
    :load(:r2, :r0, 65_535),
    :halt,
  ])

  var pair = Pair(program, Settings { lag: 8 })
  _ = pair.run(9)
  expect pair.register(:lead, :r2) == 6 and pair.read(65_535) == 0
  _ = pair.run(1)
  expect pair.read(65_535) == 5
  _ = pair.run(100)
  expect pair.read(65_535) == 6 and pair.status == :halted
}

test "the lead sees its own store at any depth in a long queue" {
  lag = each(9, 100, 5000)
  later_stores = each(0, 8, lag - 2, lag - 1, lag, lag + 1)
  var program: List<Instruction> = [:set(:r1, 5), :store(:r1, :r0, 1)]
  program.grow_by(later_stores, :store(:r0, :r0, 0))
  program.extend([:load(:r2, :r0, 1), :output(:r2, 1), :halt])

  var pair = Pair(encode(program), Settings { lag })
  report = pair.run(100_000)
  expect values(report) == [5] and report.disagreements == [] and pair.status == :halted
}

test "a pair that needs an input releases what came before, and then waits" {
  var pair = Pair(running_total(), Settings { lag: each(1, 3, 20) })
  pair.feed([3, 4])
  expect values(pair.run(1000)) == [3, 7]
  expect pair.status == :waiting and pair.inputs_consumed() == 2

  cycle = pair.cycle
  pair.feed([])
  expect pair.run(1000).outputs == [] and pair.cycle == cycle

  pair.feed([10])
  expect values(pair.run(1000)) == [17]
}

test "an input that arrives between the two cores' reads doesn't part them" {
  var pair = Pair(running_total(), Settings { lag: 4 })
  _ = pair.run(each(0..=5))
  pair.feed([9])
  expect values(pair.run(1000)) == [9] and pair.status == :waiting
}

test "the fields that an instruction doesn't use are ignored, unless one names no register" {
  var pair = Pair([15, 23, 1, 0, 0, 119, 255, 255])
  expect pair.run(100) == sent([(3, 0)])
  expect pair.status == :halted and pair.cycle == 4
  expect Pair([0, 8, 0, 0]) fails :unknown_instruction(0)
}

test "a program that runs off its end traps" {
  var pair = Pair(encode([:output(:r0, 1)]))
  expect values(pair.run(100)) == [0] and pair.status == :trapped
  expect pair.feed([1]) fails Stopped { status: :trapped }
  expect pair.flip(:lead, :r0, 0) fails Stopped { status: :trapped }
}

test "a pair that has halted stays halted until it's reset" {
  var pair = Pair(send_seven())
  expect values(pair.run(100)) == [7] and pair.has_stopped()

  cycle = pair.cycle
  expect pair.feed([1]) fails Stopped { status: :halted }
  expect pair.flip(each(Side.all), :pc, 1) fails Stopped { status: :halted }
  expect pair.run(100) == Report {} and pair.status == :halted and pair.cycle == cycle

  pair.reset()
  expect not pair.has_stopped() and values(pair.run(100)) == [7]
}

test "a write that the cores disagree on isn't released" {
  var pair = Pair(encode([:store(:r1, :r0, 0), :output(:r1, 1), :halt]))
  pair.flip(each(Side.all), :r1, 3)
  expect pair.run(3).outputs == [] and pair.read(0) == 0 and pair.instructions_done() == 0
}
