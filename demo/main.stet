// Runs three studies of sound settings on simulated listeners. To ask real people, replace
// `listen`.

import pairwise { Answer, Outcome, Pair, Study, Verdict }
import random { Rng }

const settings: List<Text> = ["flat", "warm", "bright", "bassy"]

// A study may never settle, as when a setting is always skipped, so it needs a budget.
const max_questions = 1000

// Each entry is a setting, and one that the listener usually finds worse.
type Tastes = List<(Text, Text)>

fn listen(pair: Pair, tastes: Tastes, edit rng: Rng) -> Answer {
  if rng.chance(0.05) { return :skip }
  if rng.chance(0.1) { return :tie }
  is_alike = not tastes.has((pair.first, pair.second)) and not tastes.has((pair.second, pair.first))
  if is_alike { return :tie }
  chance_of_first = if tastes.has((pair.first, pair.second)) { 0.9 } else { 0.1 }
  if rng.chance(chance_of_first) { :first } else { :second }
}

fn run_study(title: Str, tastes: Tastes, margin: F64 = 0.0) {
  var study = Study.new(settings, margin: margin), rng = random.new(1), asked = 0
  while asked < max_questions {
    pair = study.next_pair() else break
    study.report(pair, listen(pair, tastes, edit rng))
    asked += 1
  }

  Console.print(
    "{title}: {if study.is_settled() { "settled" } else { "open" }} after {asked} questions"
  )
  print_results(study)
}

fn describe(outcome: Outcome) -> Text {
  match outcome {
    :outright_winner => "the outright winner"
    :good_enough => "good enough"
    :no_clear_winner(beaters) => "no clear winner, beaten by {beaters.join(", ")}"
    :unfinished => "unfinished"
  }
}

fn print_results(study: Study) {
  Verdict { option: best, outcome } = study.verdict()
  Console.print("  Recommended: {best}")
  for other in study.options.filter(option => option != best) {
    tally = study.tally(best, other)
    bounds = study.bounds(best, other)
    results = "won {tally.wins}, lost {tally.losses}, tied {tally.ties}"
    chance = "{bounds.low.to_fixed(3)} to {bounds.high.to_fixed(3)}"
    Console.print("    against {other}: {results} (chance {chance})")
  }

  Console.print("  Verdict: {describe(outcome)}")
  for circle in study.circles() { Console.print("  Circle: {circle}") }
}

fn main() {
  shared_tastes: Tastes = [
    ("warm", "flat"),
    ("bright", "flat"),
    ("bassy", "flat"),
    ("warm", "bright"),
    ("bright", "bassy"),
  ]

  run_study("A listener with a favorite", shared_tastes + [("warm", "bassy")])
  run_study("A listener who goes in circles", shared_tastes + [("bassy", "warm")])

  // This listener can't tell warm from bassy, so without a margin the study would never end.
  run_study("A listener with two favorites", shared_tastes, margin: 0.1)
}
