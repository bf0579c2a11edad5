import system { FakeLog, FakeStdout }

test "one listener has an outright winner, and the other a circle" {
  var stdout = FakeStdout.new()
  code = with Console = edit stdout, Log = FakeLog.new() { main() }
  expect code == 0
  conclusions = stdout.out.utf8_lossy().lines().filter(line => not line.contains("against"))
  expect conclusions == [
    "A listener with a favorite: settled after 84 questions",
    "  Recommended: warm",
    "  Outright winner: warm",
    "A listener who goes in circles: settled after 130 questions",
    "  Recommended: bright",
    "  Outright winner: none",
    "  Circle: bright > bassy > warm > bright",
  ]
}
