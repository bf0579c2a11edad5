import system { FakeLog, FakeStdout }

test "one listener has an outright winner, and the other a circle" {
  var stdout = FakeStdout.new()
  code = with Console = edit stdout, Log = FakeLog.new() { main() }
  expect code == 0
  conclusions = stdout.out.utf8_lossy().lines().filter(line => not line.contains("against"))
  expect conclusions == [
    "A listener with a favorite: settled after 80 questions",
    "  Recommended: warm",
    "  Outright winner: warm",
    "A listener who goes in circles: settled after 143 questions",
    "  Recommended: bassy",
    "  Outright winner: none",
    "  Circle: bassy > warm > bright > bassy",
  ]
}
