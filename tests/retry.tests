// Retries, the safe stop and reset.

import lockstep { Disagreement, Pair, Register, Report, Settings, Side, Stopped, encode }

import ./helpers { values }
import ./programs { running_total, send_seven }

test "a wrong output is retried, and the right one goes out once" {
  var pair = Pair(send_seven())
  _ = pair.run(1)
  pair.flip(:lead, :r1, 3)
  report = pair.run(100)
  expect report.disagreements == [
    Disagreement {
      cycle: 4,
      delay: 3,
      lead: :output(1, 15),
      trail: :output(1, 7),
      response: :retry,
    },
  ]

  expect values(report) == [7] and report.retries() == 1 and pair.status == :halted
}

test "no single flip repeats an output or takes an input twice" {
  side = each(Side.all)
  register = each(Register.all)
  for cycle in 0..30 {
    for bit in [u8(0), 1, 2, 15] {
      var pair = Pair(running_total(), Settings { lag: 3 })
      pair.feed([1, 10, 100, 1000])
      before = pair.run(cycle)
      pair.flip(side, register, bit)
      after = pair.run(1000)
      expect values(before) + values(after) == [1, 11, 111, 1111]
      expect pair.read(100) == 1111 and pair.inputs_consumed() == 4
      expect after.retries() <= 1 and pair.status == :waiting
    }
  }
}

test "a core that strays to a halt, a wait, a trap or an endless loop is brought back" {
  program = encode([:jump(3), :halt, :input(:r0), :output(:r0, 1), :jump(4)])
  var pair = Pair(program)
  pair.flip(each(Side.all), :pc, each(u8(0), 1, 2, 3))
  report = pair.run(100)
  expect values(report) == [0] and report.retries() == 1 and pair.status == :running
}

test "a flip in a waiting pair is found once it has an input" {
  var pair = Pair(running_total())
  _ = pair.run(100)
  pair.flip(each(Side.all), :r0, 0)
  pair.feed([5])
  report = pair.run(100)
  expect values(report) == [5] and report.retries() == 1 and pair.read(101) == 0
}

// Flips a bit that the program never writes, and runs until the cores disagree.
fn provoke(edit pair: Pair) -> Report {
  pair.flip(:trail, :r6, 0)
  loop {
    report = pair.run(1)
    if not report.disagreements.is_empty() { return report }
  }
}

test "the disagreement after the last retry is a safe stop" {
  max_retries = each(0, 1, 3)
  var pair = Pair(send_seven(), Settings { max_retries })
  for _ in 0..max_retries { expect provoke(edit pair).retries() == 1 }
  expect pair.status == :running

  last = provoke(edit pair)
  expect last.disagreements[0].response == :safe_stop and last.retries() == 0
  expect pair.status == :safe_stop and pair.register(:trail, :r6) == 1
}

test "progress earns the retries back" {
  var pair = Pair(encode([:jump(0)]), Settings { max_retries: 1 })
  for _ in 0..10 {
    expect provoke(edit pair).retries() == 1
    _ = pair.run(18)
    expect pair.retries_without_progress == 0
  }
}

test "agreeing to wait isn't progress" {
  var pair = Pair(running_total(), Settings { max_retries: 1 })
  _ = provoke(edit pair)
  _ = pair.run(100)
  expect pair.status == :waiting

  pair.feed([1])
  _ = provoke(edit pair)
  expect pair.status == :safe_stop
}

test "only reset clears a safe stop" {
  settings = Settings { max_retries: 0 }
  var pair = Pair(running_total(), settings)
  pair.feed([1, 2, 3])
  expect values(pair.run(9)) == [1]
  _ = provoke(edit pair)

  expect pair.feed([4]) fails Stopped { status: :safe_stop }
  expect pair.flip(:trail, :r6, 0) fails Stopped { status: :safe_stop }
  expect pair.run(1000) == Report {} and pair.status == :safe_stop and pair.read(100) == 1

  pair.reset()
  expect pair.status == :running and pair.cycle == 0 and pair.settings == settings
  pair.feed([20])
  expect values(pair.run(1000)) == [20]
}
