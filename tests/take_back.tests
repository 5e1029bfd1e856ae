// Taking back inputs that were fed. The pump's cases are in demo/main.tests.

import lockstep { Pair, Report, Settings, Side, Stopped, encode }

import ./helpers { doubler_with, expect_waiting, sent, values }
import ./programs { running_total, send_seven }

test "the newest inputs come back in the order they were fed" {
  var pair = doubler_with([21, 50, 7, 9])
  expect pair.take_back(0) == []
  expect pair.take_back(2) == [7, 9]
  expect pair.run(100) == sent([(5, 42), (9, 100)])
  expect_waiting(pair, cycle: 11, consumed: 2)
}

test "a larger count takes all that's left of every feed, and only once" {
  count = each(5, 1 << 56)
  var pair = doubler_with([21])
  pair.feed([50])
  expect pair.take_back(count) == [21, 50]
  expect pair.take_back(count) == []
  expect pair.run(100) == sent([])
  expect_waiting(pair, cycle: 3, consumed: 0)
}

test "what's fed later comes after the inputs that remain" {
  var pair = doubler_with([21, 50, 7, 9])
  expect pair.run(5) == sent([(5, 42)])
  expect pair.take_back(1) == [9]
  expect pair.take_back(1) == [7]
  pair.feed([8])
  expect pair.run(100) == sent([(9, 100), (13, 16)])
  expect_waiting(pair, cycle: 15, consumed: 3)
}

test "a waiting pair stays waiting, and one that a feed woke up stays running" {
  var pair = doubler_with([21, 50])
  _ = pair.run(100)
  expect pair.take_back(1) == []
  expect_waiting(pair, cycle: 11, consumed: 2)

  pair.feed([7])
  expect pair.take_back(1) == [7] and pair.status == :running
  expect pair.run(100) == sent([])
  expect_waiting(pair, cycle: 12, consumed: 2)
}

test "an input that the cores have read comes back until it's consumed" {
  // The lead reads 50 in cycle 5, and the trailing core in cycle 7. They agree on it in cycle 9.
  cycle = each(5..=8)
  var pair = doubler_with([21, 50], Settings { max_retries: 0 })
  _ = pair.run(cycle)
  expect pair.take_back(2) == [50]
  expect pair.cycle == cycle and pair.inputs_consumed() == 1

  pair.feed([8])
  expect pair.run(100) == sent([(cycle + 5, 16)])
  expect_waiting(pair, cycle: cycle + 7, consumed: 2)
}

test "the writes that are queued before the read keep their cycles" {
  var pair = doubler_with([21, 50, 7], Settings { lag: 8 })
  expect pair.run(9) == sent([])
  expect pair.take_back(1) == [7]
  expect pair.run(100) == sent([(11, 42), (15, 100)])
  expect pair.status == :waiting and pair.inputs_consumed() == 2
}

test "whenever inputs are corrected, the total is of just those that stayed" {
  settings = Settings { lag: each(1, 2, 9, 40), check_interval: each(1, 16) }
  for cycle in 0..70 {
    for count in 0..=5 {
      var pair = Pair(running_total(), settings)
      pair.feed([1, 10, 100, 1000])
      before = pair.run(cycle)
      kept = max(4 - count, pair.inputs_consumed())
      expect pair.take_back(count) == [u16(1), 10, 100, 1000][kept..]

      pair.feed([5])
      after = pair.run(1000)
      totals = [u16(0), 1, 11, 111, 1111][..=kept]
      expect values(before) + values(after) == totals[1..] + [totals[kept] + 5]
      expect after.disagreements == [] and pair.read(100) == totals[kept] + 5
    }
  }
}

test "a flip is still found, unless a core has read an input that comes back" {
  count = each(0, 1, 2)
  var pair = doubler_with([21, 50])
  _ = pair.run(1)
  pair.flip(each(Side.all), :r5, 0)
  _ = pair.take_back(count)
  expect pair.run(100).retries() == if count == 2 { 0 } else { 1 }
}

// The lead reads the 7 in cycle 9, so taking it back then sends the lead back to its output of 100.
fn flip_and_take_back(side: Side, flip_cycle: Size) -> Pair {
  var pair = doubler_with([21, 50, 7], Settings { lag: 8 })
  expect pair.run(flip_cycle) == sent([])
  pair.flip(side, :r5, 0)
  expect pair.run(9 - flip_cycle) == sent([])
  expect pair.take_back(1) == [7]
  pair
}

fn expect_one_retry(report: Report, cycle: Size, delay: Int) {
  expect report.disagreements.map(found => (found.cycle, found.delay)) == [(cycle, delay)]
  expect report.retries() == 1
}

test "sending the lead back undoes a flip that it has had since that point" {
  var pair = flip_and_take_back(:lead, flip_cycle: 9)
  expect pair.run(100) == sent([(11, 42), (15, 100)])
  expect_waiting(pair, cycle: 19, consumed: 2)
}

test "sending the lead back leaves a flip in the trailing core to be found" {
  var pair = flip_and_take_back(:trail, flip_cycle: 9)
  report = pair.run(100)
  expect_one_retry(report, cycle: 11, delay: 2)
  expect report.outputs == sent([(22, 42), (26, 100)]).outputs
  expect_waiting(pair, cycle: 28, consumed: 2)
}

test "sending the lead back leaves its earlier flip to be found" {
  var pair = flip_and_take_back(:lead, flip_cycle: 5)
  report = pair.run(100)
  expect_one_retry(report, cycle: 15, delay: 10)
  expect report.outputs == sent([(11, 42), (27, 100)]).outputs
  expect_waiting(pair, cycle: 29, consumed: 2)
}

test "an input comes back that only a straying core has read" {
  side = each(Side.all)
  var pair = Pair(encode([:jump(0), :input(:r1), :output(:r1, 1)]))
  pair.feed([21])
  _ = pair.run(2)
  pair.flip(side, :pc, 0)
  _ = pair.run(1)
  expect pair.register(side, :r1) == 21
  expect pair.take_back(1) == [21] and pair.register(side, :r1) == 0
  expect pair.run(100) == sent([])
}

test "taking back neither uses nor earns a retry, and a stuck bit stays stuck" {
  var pair = doubler_with([21])
  pair.stick(:lead, :r1, 0, 1)
  expect pair.run(6).retries() == 1
  expect pair.take_back(1) == [21] and pair.retries_without_progress == 1

  pair.feed([21])
  expect pair.run(100).retries() == 2 and pair.status == :safe_stop
  expect pair.take_back(1) fails Stopped { status: :safe_stop }
}

test "a halted or trapped pair refuses, whatever the count" {
  var pair = Pair(each(send_seven(), encode([])))
  pair.feed([1])
  _ = pair.run(100)
  expect pair.take_back(each(0, 1)) fails Stopped { status: pair.status }
}
