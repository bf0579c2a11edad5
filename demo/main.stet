// Runs two studies of sound settings on simulated listeners. To ask real people, replace `listen`.

import pairwise { Answer, Pair, Study }
import random { Rng }

const settings: List<Text> = ["flat", "warm", "bright", "bassy"]

// A study may never settle, as when its two best options are equally good, so it needs a budget.
const max_questions = 1000

// Each entry is a setting, and one that the listener usually finds worse.
type Tastes = List<(Text, Text)>

fn listen(pair: Pair, tastes: Tastes, edit rng: Rng) -> Answer {
  if rng.chance(0.05) { return :skip }
  if rng.chance(0.1) { return :tie }
  chance_of_first = if tastes.has((pair.first, pair.second)) { 0.9 } else { 0.1 }
  if rng.chance(chance_of_first) { :first } else { :second }
}

fn run_study(title: Str, tastes: Tastes) {
  var study = Study.new(settings), rng = random.new(1), asked = 0
  while asked < max_questions {
    pair = study.next_pair() else break
    study.report(pair, listen(pair, tastes, edit rng))
    asked += 1
  }

  Console.print(
    "{title}: {if study.is_settled() { "settled" } else { "open" }} after {asked} questions"
  )
  print_results(study)
}

fn print_results(study: Study) {
  best = study.recommendation()
  Console.print("  Recommended: {best}")
  for other in study.options.filter(option => option != best) {
    tally = study.tally(best, other)
    bounds = study.bounds(best, other)
    results = "won {tally.wins}, lost {tally.losses}, tied {tally.ties}"
    chance = "{bounds.low.to_fixed(3)} to {bounds.high.to_fixed(3)}"
    Console.print("    against {other}: {results} (chance {chance})")
  }

  Console.print("  Outright winner: {study.outright_winner() else "none"}")
  for circle in study.circles() { Console.print("  Circle: {circle}") }
}

fn main() {
  shared_tastes: Tastes = [
    ("warm", "flat"),
    ("bright", "flat"),
    ("bassy", "flat"),
    ("warm", "bright"),
    ("bright", "bassy"),
  ]

  run_study("A listener with a favorite", shared_tastes + [("warm", "bassy")])
  run_study("A listener who goes in circles", shared_tastes + [("bassy", "warm")])
}
