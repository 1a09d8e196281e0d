import system { FakeLog, FakeStdout }

test "the pump ends up with most of the allowance" {
  var stdout = FakeStdout.new()
  code = with Console = edit stdout, Log = FakeLog.new() { main() }
  expect code == 0
  expect stdout.out.utf8_lossy() == "load: 991 to 1091\npump: a band of 81\nlamp: a band of 19\n"
}
