import system { FakeLog, FakeStdout }

test "the two bursts are mended on the third try, as the README says" {
  var stdout = FakeStdout.new()
  code = with Console = edit stdout, Log = FakeLog.new() { main() }
  expect code == 0
  expect stdout.out.utf8_lossy().lines() == [
    "try 3: Meet me at the old mill at noon.",
    "bytes 5..10 are from [1]",
    "bytes 24..31 are from [0]",
  ]
}
