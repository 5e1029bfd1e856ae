// Bits that are stuck at 0 or 1.

import lockstep { Disagreement, Pair, Report, Side, Stopped, encode }

import ./helpers { doubler_with, expect_waiting, sent, values }
import ./programs { doubler, send_seven }

fn forty_three_in(cycle: Size) -> Disagreement {
  Disagreement {
    cycle,
    delay: 5,
    lead: :output(1, 43),
    trail: :output(1, 42),
    response: if cycle == 20 { :safe_stop } else { :retry },
  }
}

test "a stuck bit outlasts retries and resets, until it's freed" {
  var pair = doubler_with([21, 50])
  pair.stick(:lead, :r1, 0, 1)
  for _ in 0..2 {
    expect pair.run(100) == Report { disagreements: [5, 10, 15, 20].map(forty_three_in) }
    expect pair.free(:lead, :r1, 0) fails Stopped { status: :safe_stop }
    pair.reset()
    pair.feed([21, 50])
  }

  pair.free(:lead, :r1, 0)
  expect pair.run(100) == sent([(5, 42), (9, 100)])
  expect_waiting(pair, cycle: 11, consumed: 2)
}

test "a stuck bit is only flipped before a cycle that runs" {
  side = each(Side.all)
  var pair = Pair(doubler())
  pair.stick(side, :r5, 15, 1)
  _ = pair.run(0)
  expect pair.register(side, :r5) == 0

  pair.free(side, :r5, 15)
  _ = pair.run(100)
  pair.stick(side, :r5, 15, 1)
  _ = pair.run(100)
  expect pair.status == :waiting and pair.register(side, :r5) == 0

  pair.feed([1])
  _ = pair.run(100)
  expect pair.status == :safe_stop and pair.register(side, :r5) == 32_768
}

test "sticking a bit again replaces its value, and leaves other bits stuck" {
  var pair = doubler_with([21, 50])
  for side in Side.all {
    pair.stick(side, :r1, 15, 1)
    pair.stick(side, :r1, 2, 1)
    pair.stick(side, :r1, 2, 0)
  }

  expect values(pair.run(100)) == [32_768 + 34, 32_768 + 96]
}

test "freeing leaves the register as it is, and is harmless if the bit wasn't stuck" {
  side = each(Side.all)
  var pair = Pair(encode([:jump(0)]))
  pair.stick(side, :r5, 1, 1)
  _ = pair.run(1)
  for bit in [u8(0), 1, 1] { pair.free(side, :r5, bit) }
  expect pair.register(side, :r5) == 2
  expect pair.run(1000).retries() == 1 and pair.register(side, :r5) == 0
}

test "a stopped pair refuses to stick or free a bit" {
  var pair = Pair(each(send_seven(), encode([])))
  _ = pair.run(100)
  expect pair.stick(:lead, :r0, 0, 1) fails Stopped { status: pair.status }
  expect pair.free(:lead, :r0, 0) fails Stopped { status: pair.status }

  pair.reset()
  expect pair.run(100).disagreements == []
}
