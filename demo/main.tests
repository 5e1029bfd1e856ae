import system { FakeLog, FakeStdout }

test "the pump gives the right doses under every single flip, and stops under a recurring one" {
  var stdout = FakeStdout.new()
  code = with Console = edit stdout, Log = FakeLog.new() { main() }
  expect code == 0

  printed = stdout.out.utf8_lossy()
  expect printed.contains("cycle 10: lead store(0, 84), trail store(0, 20), delay 8, retry\n")
  expect printed.contains("cycle 21: motor gets 20\n") and printed.contains("alarm gets 85\n")
  expect printed.count(", 0 wrong runs\n") == 8
  expect printed.ends_with("status: safe_stop, inputs consumed: 0\n  status after reset: running\n")
}
