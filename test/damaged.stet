// Refuses a small saved study that names a great many options, without a long wait.

import json
import pairwise { Study }

// Comparing each of these with every other takes over a minute, and reading them a moment.
const option_count = 400_000

fn loads_strictly(text: Str) -> Bool {
  _ = json.decode_strict<Study>(text) catch _ { return false }
  true
}

fn main() {
  names = List.filled_by(option_count, number => "\"{number.zero_pad(6)}\"").join(",")

  // There are no rows of pairs, too few, one for each option but all empty, or too many.
  for row_count in [0, 1, option_count, option_count + 1] {
    rows = List.filled_by(row_count, _ => "[]").join(",")
    text = `{"options":[` + names + `],"confidence":0.9,"pairs":[` + rows + "]}"

    start = Clock.monotonic()
    if loads_strictly(text) or json.try_decode<Study>(text) is not none {
      panic("expected {row_count} rows to be refused")
    }

    if Clock.monotonic() - start > 10s { panic("expected {row_count} rows to take under 10 s") }
  }
}
