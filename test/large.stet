// Runs a study of 1,000 options, which is the largest that README.md speaks of.

import json
import pairwise { Pair, Study }

const option_count = 1000

fn check(holds: Bool, what: Str) {
  if not holds { panic("expected {what}") }
}

fn rout(edit study: Study, winner: Int, loser: Int) {
  pair = Pair { first: "{winner}", second: "{loser}" }
  for _ in 0..50 { study.report(pair, :first) }
}

fn main() {
  var study = Study.new(List.filled_by(option_count, number => "{number}"))
  for option in 1..option_count { rout(edit study, option - 1, option) }
  check(study.circles().is_empty(), "no circle in a chain")

  rout(edit study, option_count - 1, 0)
  check(study.circles().map(circle => circle.options) == [study.options], "one circle of them all")
  check(study.next_pair() is not none, "a question, since most pairs are open")

  for option in 2..option_count - 1 { rout(edit study, 0, option) }
  check(
    study.recommendation() == "0" and study.outright_winner() is none,
    "0 to lead, but not outright",
  )
  check("{study.circles()[0]}" == "0 > 998 > 999 > 0", "the shortest circle first")

  for _ in 0..10 { rout(edit study, 0, option_count - 1) }
  check(study.outright_winner() == "0" and study.next_pair() is none, "0 to win outright")
  check(study.verdict().outcome == :outright_winner, "a verdict that says so")

  rows = study.standings()
  check(rows.size == option_count and rows[0].option == "0", "standings that 0 leads")
  check(rows[0].confidently_beats == study.options[1..], "0 to beat every other")

  // Now 0 falls just behind 1, in a pair that's too close to matter.
  for _ in 0..51 { study.report(Pair { first: "1", second: "0" }, :first) }
  for _ in 0..1000 { study.report(Pair { first: "1", second: "0" }, :tie) }
  check(study.next_pair() is not none, "a question, with no margin")
  study.set_margin(0.1)
  check(
    study.verdict().outcome == :good_enough and study.next_pair() is none,
    "0 to be good enough",
  )

  // Without 0, the rest are a chain. Withdrawing the earliest option moves the most pairs.
  study.withdraw("0")
  study = json.decode_strict<Study>(json.encode(study))
  check(study.options.size == option_count - 1, "one option fewer")
  check(study.circles().is_empty() and study.next_pair() is not none, "a question, and no circle")
  for option in 1..option_count - 2 { study.withdraw("{option}") }
  check(
    study.options == ["998", "999"] and study.outright_winner() == "998",
    "998 to be left to win",
  )
}
