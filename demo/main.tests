import system { FakeLog, FakeStdout }

test "the demo runs, and its storm peaks where it was put" {
  var stdout = FakeStdout.new()
  code = with Console = edit stdout, Log = FakeLog.new() { main() }
  expect code == 0
  expect stdout.out.utf8_lossy().contains("The gust at (20, 7) is 320 tenths.\n")
}
