// Compares a study's conclusions with a slow model, which only reads its tallies and bounds.

import pairwise { Answer, Pair, Study }

const names: List<Text> = ["a", "b", "c", "d", "e", "f"]

// How a pair stands, for the earlier option. A rout is confident, and an edge isn't.
type Result = rout | routed | edge | edged | even

// Takes a result for each pair, in the order ab, ac, bc, ad, and so on.
fn study_with(option_count: Size, results: [Result]) -> Study {
  var study = Study.new(names[..option_count]), at = 0
  for later in 0..option_count {
    for earlier in 0..later {
      (answer, count) = match results[at] {
        :rout => (Answer.first, 20)
        :routed => (Answer.second, 20)
        :edge => (Answer.first, 2)
        :edged => (Answer.second, 2)
        :even => (Answer.tie, 1)
      }

      pair = Pair { first: names[earlier], second: names[later] }
      for _ in 0..count { study.report(pair, answer) }
      at += 1
    }
  }

  study
}

fn beats(study: Study, a: Str, b: Str) -> Bool {
  a != b and study.tally(a, b).wins > study.tally(b, a).wins
}

fn surely_beats(study: Study, a: Str, b: Str) -> Bool { a != b and study.bounds(a, b).low > 0.5 }

// The fewest confident wins, one or more, that lead from one option to another.
fn distance(study: Study, from: Str, to: Str) -> Int? {
  var reached: List<Text> = [from]
  for steps in 1..=study.options.size {
    reached = study.options.filter(b => reached.any(a => surely_beats(study, a, b)))
    if reached.has(to) { return steps }
  }

  none
}

fn check_winners(study: Study) {
  options = study.options
  best = study.recommendation()
  best_wins = options.count(b => beats(study, best, b))
  expect options.all(a => options.count(b => beats(study, a, b)) <= best_wins)

  winner = options.filter(a => options.all(b => a == b or surely_beats(study, a, b))).first()
  expect study.outright_winner() == winner
  if winner is some(name) { expect name == best and study.circles() == [] }
}

fn check_circles(study: Study) {
  options = study.options
  best = study.recommendation()
  circles = study.circles().map(circle => circle.options)
  for circle in circles {
    expect circle.size == distance(study, circle[0], circle[0])
    for at, name in circle {
      expect surely_beats(study, name, circle[(at + 1) % circle.size])
    }
  }

  for name in options {
    is_blocking =
      distance(study, name, name) is not none and distance(study, name, best) is not none
    expect circles.any(circle => circle.has(name)) == is_blocking
  }

  if distance(study, best, best) is not none { expect circles[0][0] == best }
  if options.all(b => options.any(a => surely_beats(study, a, b))) { expect circles != [] }
}

fn check_settled(study: Study) {
  options = study.options
  best = study.recommendation()
  sure_wins = options.count(b => surely_beats(study, best, b))
  is_safe = options.all(a => {
    a == best or options.count(b => a != b and not surely_beats(study, b, a)) <= sure_wins
  })

  is_explained =
    study.outright_winner() == best or study.circles().any(circle => circle.options.has(best))
  expect study.is_settled() == (is_safe and is_explained)
}

fn check_next_pair(take study: Study) {
  expect study.is_settled() == (study.next_pair() is none)
  pair = study.next_pair() else return
  expect not surely_beats(study, pair.first, pair.second)
  expect not surely_beats(study, pair.second, pair.first)
}

fn check(study: Study) {
  check_winners(study)
  check_circles(study)
  check_settled(study)
  check_next_pair(study)
}

test "every study of three options agrees with the model" {
  check(study_with(3, [each(Result.all), each(Result.all), each(Result.all)]))
}

test "every study of four options with routs and ties agrees with the model" {
  kinds = [Result.rout, :routed, :even]
  for code in 0..3.pow(6) {
    check(study_with(4, List.filled_by(6, at => kinds[code / 3.pow(at) % 3])))
  }
}

test "studies of six options agree with the model" (results: [Result; 15]) {
  check(study_with(6, results))
}

fn expect_same_conclusions(study: Study, other: Study) {
  for a in study.options {
    for b in study.options {
      if a != b { expect study.bounds(a, b) == other.bounds(a, b) }
    }
  }

  expect study.recommendation() == other.recommendation()
  expect study.outright_winner() == other.outright_winner()
  expect study.circles() == other.circles()
  expect study.is_settled() == other.is_settled()
}

test "skips and unanswered questions change no bound or conclusion" {
  before = study_with(3, [each(Result.all), each(Result.all), each(Result.all)])
  var after = copy before
  skipped = each(Pair { first: "a", second: "b" }, Pair { first: "c", second: "b" })
  for _ in 0..100 {
    after.report(skipped, :skip)
    _ = after.next_pair()
  }

  expect_same_conclusions(after, before)
}
