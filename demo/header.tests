import system { FakeLog, FakeStdout }

test "the packet is mended with its header" {
  var stdout = FakeStdout.new()
  code = with Console = edit stdout, Log = FakeLog.new() { main() }
  expect code == 0
  expect stdout.out.utf8_lossy().lines()
    == ["try 3: SYNC:hello", "bit 46 is from [1]", "bit 53 is from [0]"]
}
