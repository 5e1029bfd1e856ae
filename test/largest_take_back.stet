// Takes back millions of inputs, at once and one at a time, while the lead is far ahead.

import lockstep { Pair, Settings }

const count = 10_000_000
const lag = 300_000

fn main() {
  echo = lockstep.encode([:input(:r1), :output(:r1, 1), :jump(0)])
  var pair = Pair(echo, Settings { lag })
  inputs = List.filled_by(count, at => u16(at % 65_521))
  pair.feed(inputs)
  before = pair.run(2 * lag)

  if pair.take_back(count / 2) != inputs[count / 2..] { panic("the newer half is wrong") }

  // This stops among the inputs that the lead has read and the trailing core hasn't.
  kept = pair.inputs_consumed() + lag / 6
  for at in reverse kept..count / 2 {
    if pair.take_back(1) != [inputs[at]] { panic("input {at} came back wrong") }
  }

  after = pair.run(count)
  sent = (before.outputs + after.outputs).map(output => output.value)
  if sent != inputs[..kept] { panic("the outputs aren't the inputs that stayed") }
  if after.disagreements != [] { panic("the cores disagreed, with no fault") }
  if pair.status != :waiting or pair.inputs_consumed() != kept { panic("it didn't run out") }

  Console.print("{count - kept} inputs came back, and {kept} were consumed")
}
