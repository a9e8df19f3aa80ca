import system { FakeLog, FakeStdout }

test "the README's first example prints what it says" {
  var stdout = FakeStdout.new()
  code = with Console = edit stdout, Log = FakeLog.new() { main() }
  expect code == 0
  expect stdout.out.utf8_lossy().lines() == ["hello", "bit 6 is from [1, 2]", "bit 13 is from [0]"]
}
