import system { FakeLog, FakeStdout }

test "the demo keeps count through a stray, two misses and a pause" {
  var stdout = FakeStdout.new()
  code = with Console = edit stdout, Log = FakeLog.new() { main() }
  expect code == 0
  printed = stdout.out.utf8_lossy()
  expect printed.contains("3497 ms: locked on at beat 5")
  expect printed.contains("4230 ms: stray")
  expect printed.contains("6002 ms: beat 10, after 2 missed")
  expect printed.contains("16452 ms: locked on at beat 32")
}
