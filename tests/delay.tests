// How long a flip takes to be found, and which flips never are.

import lockstep { Bit, Instruction, Pair, Register, Report, Settings, Side, encode }

import ./helpers { doubler_with, expect_waiting, sent, values }
import ./programs { running_total, send_seven }

fn delays(report: Report) -> List<Int> { report.disagreements.map(found => found.delay) }

// A pair that writes nothing, so that it's compared in cycles 13, 23, 33 and so on.
fn quiet_pair() -> Pair {
  Pair(encode([:set(:r1, 1), :jump(0)]), Settings { lag: 3, check_interval: 10 })
}

fn delay_in_quiet_pair(side: Side, cycle: Size) -> List<Int> {
  var pair = quiet_pair()
  _ = pair.run(cycle)
  pair.flip(side, :r5, 0)
  delays(pair.run(100))
}

test delay_in_quiet_pair {
  :lead, 0   => [13]
  :lead, 9   => [4]
  :lead, 10  => [13]
  :lead, 12  => [11]
  :trail, 0  => [13]
  :trail, 12 => [1]
  :trail, 13 => [10]
}

test "a flip that was overwritten isn't found, or blamed for a later one" {
  var pair = quiet_pair()
  pair.flip(each(Side.all), :r1, 4)
  expect delays(pair.run(20)) == []
  pair.flip(:trail, :r5, 0)
  expect delays(pair.run(100)) == [3]
}

test "the delay counts from the earliest flip that could be the cause" {
  var pair = quiet_pair()
  _ = pair.run(4)
  pair.flip(:lead, :r5, 0)
  _ = pair.run(4)
  pair.flip(:trail, :r6, 0)
  expect delays(pair.run(100)) == [9]
}

test "a flip in the lead that's still ahead of the comparison isn't blamed, and a retry undoes it" {
  var pair = quiet_pair()
  _ = pair.run(10)
  pair.flip(:lead, :r5, 0)
  _ = pair.run(2)
  pair.flip(:trail, :r6, 0)
  expect delays(pair.run(100)) == [1]
}

test "a flip in the lead after it has queued its halt is never found or undone" {
  var pair = Pair(send_seven())
  expect pair.run(3) == sent([])
  pair.flip(:lead, :r1, 3)
  expect pair.run(100) == sent([(4, 7)])
  expect pair.status == :halted and pair.cycle == 5
  expect pair.register(:lead, :r1) == 15 and pair.register(:trail, :r1) == 7
}

test "the lag exposes a flip that hits both cores in the same cycle" {
  var pair = Pair(send_seven())
  _ = pair.run(1)
  for side in Side.all { pair.flip(side, :r1, 3) }
  report = pair.run(100)
  expect values(report) == [7] and report.retries() == 1
}

test "the same flip at the same instruction of both cores gets through" {
  var pair = Pair(send_seven())
  _ = pair.run(1)
  pair.flip(:lead, :r1, 3)
  _ = pair.run(2)
  pair.flip(:trail, :r1, 3)
  report = pair.run(100)
  expect values(report) == [15] and report.disagreements == []
}

test "a flip that hits both cores in the same cycle can get through in a register that's in use" {
  program = List.filled(8, Instruction.add_number(:r1, 1)) + [Instruction.output(:r1, 1), :halt]
  var pair = Pair(encode(program))
  _ = pair.run(5)
  for side in Side.all { pair.flip(side, :r1, 6) }
  report = pair.run(100)
  expect values(report) == [8 + 64] and report.disagreements == []
}

test "comparing in every cycle stops a flip that hits both cores, once they're apart" {
  settings = Settings { lag: each(1, 3), check_interval: 1 }
  register = each(Register.all)
  for cycle in 1..30 {
    for bit in 0..16 {
      var pair = Pair(running_total(), settings)
      pair.feed([1, 10, 100, 1000])
      before = pair.run(cycle)
      for side in Side.all { pair.flip(side, register, Bit(bit)) }
      expect values(before) + values(pair.run(1000)) == [1, 11, 111, 1111]
    }
  }
}

test "even then, two flips that each hit both cores can get through" {
  var pair = doubler_with([21, 50], Settings { check_interval: 1 })
  for _ in 0..2 {
    expect pair.run(2) == sent([])
    for side in Side.all { pair.flip(side, :r1, 0) }
  }

  expect pair.run(100) == sent([(5, 43), (9, 100)])
  expect_waiting(pair, cycle: 11, consumed: 2)
}
