import system { FakeLog, FakeStdout }

test "one listener has an outright winner, another a circle, and a third a tie" {
  var stdout = FakeStdout.new()
  code = with Console = edit stdout, Log = FakeLog.new() { main() }
  expect code == 0
  conclusions = stdout.out.utf8_lossy().lines().filter(line => not line.contains("against"))
  expect conclusions == [
    "A listener with a favorite: settled after 77 questions",
    "  Recommended: warm",
    "  Verdict: the outright winner",
    "A listener who goes in circles: settled after 126 questions",
    "  Recommended: bassy",
    "  Verdict: no clear winner, beaten by bright",
    "  Circle: bassy > warm > bright > bassy",
    "A listener with two favorites: settled after 93 questions",
    "  Recommended: warm",
    "  Verdict: good enough",
  ]
}
