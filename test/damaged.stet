// Refuses a small saved study that names a great many options, without a long wait.

import json
import pairwise { Study }

// Comparing each of these with every other takes over a minute, and reading them a moment.
const option_count = 400_000

fn main() {
  options = List.filled_by(option_count, number => "\"{number.zero_pad(6)}\"")
  text = `{"options":[` + options.join(",") + `],"confidence":0.9,"pairs":[]}`

  start = Clock.monotonic()
  if json.try_decode<Study>(text) is not none { panic("expected it to be refused") }
  if Clock.monotonic() - start > 10s { panic("expected it to be refused within 10 s") }
}
