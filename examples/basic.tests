import system { FakeLog, FakeStdout }

test "the pump ends up with most of the allowance, and keeps its lead through a change and a floor" {
  var stdout = FakeStdout.new()
  code = with Console = edit stdout, Log = FakeLog.new() { main() }
  expect code == 0
  expect stdout.out.utf8_lossy()
    == "load: 991 to 1091\npump: a band of 81\nlamp: a band of 19\n"
      + "waiting for pump, lamp, fan\n"
      + "600 s: pump gets 49\n600 s: lamp gets 11\n600 s: fan gets 0\n601 s: fan gets 30\n"
      + "602 s: pump gets 43\n602 s: fan gets 27\n603 s: lamp gets 20\n"
}
