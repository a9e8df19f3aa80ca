import system { FakeLog, FakeStdout }

test "the block is recovered after one reread" {
  var stdout = FakeStdout.new()
  code = with Console = edit stdout, Log = FakeLog.new() { main() }
  expect code == 0
  expect stdout.out.utf8_lossy().lines()[3..7] == [
    "Out of budget after 1000 tries.",
    "Read ????????a??????????mill?????????",
    "Recovered on try 17: Meet me at the old mill at noon.",
    "  bit 21 is 1 against the vote, from readings [1]",
  ]
}
