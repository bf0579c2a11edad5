// Compares a study's conclusions with a slow model, which only reads its tallies and bounds.

import pairwise { Outcome, Pair, Standing, Study, Tally, Verdict }

import ./helpers { add, restored }

const names: List<Text> = ["a", "b", "c", "d", "e", "f"]

// How a pair stands, for the earlier option. A rout is confident, and an edge isn't. The close
// results are within a margin of 0.2, and of those only the last two are confident.
table Result  | wins: Int | losses: Int | ties: Int {
  rout        | 20        | 0           | 0
  routed      | 0         | 20          | 0
  edge        | 2         | 0           | 0
  edged       | 0         | 2           | 0
  even        | 0         | 0           | 1
  close       | 0         | 0           | 40
  close_edge  | 1         | 0           | 40
  close_edged | 0         | 1           | 40
  close_win   | 20        | 0           | 100
  close_loss  | 0         | 20          | 100
}

// Takes a result for each pair, in the order ab, ac, bc, ad, and so on.
fn study_from(option_count: Size, results: [Result]) -> Study {
  var study = Study.new(names[..option_count]), at = 0
  for later in 0..option_count {
    for earlier in 0..later {
      result = results[at]
      tally = Tally { wins: result.wins, losses: result.losses, ties: result.ties }
      add(edit study, names[earlier] + names[later], tally)
      at += 1
    }
  }

  study
}

fn beats(study: Study, a: Str, b: Str) -> Bool {
  a != b and study.tally(a, b).wins > study.tally(b, a).wins
}

fn surely_beats(study: Study, a: Str, b: Str) -> Bool { a != b and study.bounds(a, b).low > 0.5 }

fn is_above_bar(study: Study, a: Str, b: Str) -> Bool {
  study.bounds(a, b).low > 0.5 - study.margin()
}

fn is_undecided(study: Study, a: Str, b: Str) -> Bool {
  a != b and not surely_beats(study, a, b) and not surely_beats(study, b, a)
}

fn is_level(study: Study, a: Str, b: Str) -> Bool {
  is_undecided(study, a, b) and is_above_bar(study, a, b) and is_above_bar(study, b, a)
}

fn is_open(study: Study, a: Str, b: Str) -> Bool {
  is_undecided(study, a, b) and not is_level(study, a, b)
}

fn is_good_enough(study: Study, a: Str) -> Bool {
  study.options.all(b => a == b or is_above_bar(study, a, b))
}

// Tries every way that the open pairs could be won, to see if one puts another option ahead.
fn can_be_overtaken(study: Study, best: Str) -> Bool {
  var wins = List.filled(study.options.size, 0), open = List<(Int, Int)>()
  for a, first in study.options {
    for b, second in study.options {
      if is_open(study, first, second) {
        if a < b { open.push((a, b)) }
      } else if beats(study, first, second) {
        wins[a] += 1
      }
    }
  }

  best_at = study.options.find(best) else panic("the recommendation is an option")
  for outcome in 0..1 << open.size {
    var totals = copy wins
    for at, (a, b) in open {
      totals[if (outcome >> at) % 2 == 0 { a } else { b }] += 1
    }

    if totals.any(total => total > totals[best_at]) { return true }
  }

  false
}

// The fewest confident wins, one or more, that lead from one option to another.
fn distance(study: Study, from: Str, to: Str) -> Int? {
  var reached: List<Text> = [from]
  for steps in 1..=study.options.size {
    reached = study.options.filter(b => reached.any(a => surely_beats(study, a, b)))
    if reached.has(to) { return steps }
  }

  none
}

fn check_winners(study: Study) {
  options = study.options
  best = study.recommendation()
  best_wins = options.count(b => beats(study, best, b))
  expect options.all(a => options.count(b => beats(study, a, b)) <= best_wins)

  winner = options.filter(a => options.all(b => a == b or surely_beats(study, a, b))).first()
  expect study.outright_winner() == winner
  if winner is some(name) { expect name == best and study.circles() == [] }
}

fn check_circles(study: Study) {
  options = study.options
  best = study.recommendation()
  circles = study.circles().map(circle => circle.options)
  for circle in circles {
    expect circle.size == distance(study, circle[0], circle[0])
    for at, name in circle {
      expect surely_beats(study, name, circle[(at + 1) % circle.size])
    }
  }

  for name in options {
    is_blocking =
      distance(study, name, name) is not none and distance(study, name, best) is not none
    expect circles.any(circle => circle.has(name)) == is_blocking
  }

  if distance(study, best, best) is not none { expect circles[0][0] == best }
  if options.all(b => options.any(a => surely_beats(study, a, b))) { expect circles != [] }
}

fn check_settled(study: Study) {
  options = study.options
  best = study.recommendation()
  is_beaten = options.any(a => surely_beats(study, a, best))
  expect study.is_settled()
    == (is_good_enough(study, best) or (is_beaten and not can_be_overtaken(study, best)))

  // With no margin, that comes to the same as the stricter rule that follows.
  if study.margin() > 0.0 { return }
  sure_wins = options.count(b => surely_beats(study, best, b))
  is_safe = options.all(a => {
    a == best or options.count(b => a != b and not surely_beats(study, b, a)) <= sure_wins
  })

  is_explained =
    study.outright_winner() == best or study.circles().any(circle => circle.options.has(best))
  expect study.is_settled() == (is_safe and is_explained)
}

fn check_verdict(study: Study) {
  best = study.recommendation()
  outcome: Outcome = if study.outright_winner() is not none {
    :outright_winner
  } else if is_good_enough(study, best) {
    :good_enough
  } else if study.is_settled() {
    :no_clear_winner(study.options.filter(a => surely_beats(study, a, best)))
  } else {
    :unfinished
  }

  expect study.verdict() == Verdict { option: best, outcome }
}

fn row_for(study: Study, a: Str) -> Standing {
  others = study.options.filter(b => b != a)
  lowest = others.map(b => study.bounds(a, b).low).min() else panic("there's another option")
  Standing {
    option: a,
    win_count: others.count(b => beats(study, a, b)),
    is_good_enough: is_good_enough(study, a),
    confidently_beats: others.filter(b => surely_beats(study, a, b)),
    confidently_beaten_by: others.filter(b => surely_beats(study, b, a)),
    level_with: others.filter(b => is_level(study, a, b)),
    shortfall: max(0.5 - lowest, 0.0),
  }
}

// The sum of an option's estimated chances, as an exact multiple of a fraction that divides them
// all.
fn strength(study: Study, a: Str) -> Int {
  var whole = 1
  for x in study.options {
    for y in study.options.filter(y => y < x) {
      parts = 2 * (study.tally(x, y).answers() + 2)
      whole = whole / whole.gcd(parts) * parts
    }
  }

  study.options.filter(b => b != a).sum(b => {
    tally = study.tally(a, b)
    (2 * (tally.wins + 1) + tally.ties) * (whole / (2 * (tally.answers() + 2)))
  })
}

fn check_standings(study: Study) {
  rows = study.options.map(a => row_for(study, a))
  expect study.standings() == rows.sorted_by(row => {
    (-row.win_count, -row.confidently_beats.size, -strength(study, row.option))
  })

  expect study.standings()[0].option == study.recommendation()
}

fn check_next_pair(take study: Study) {
  expect study.is_settled() == (study.next_pair() is none)
  pair = study.next_pair() else return
  expect is_open(study, pair.first, pair.second)
}

fn check(take study: Study) {
  check_circles(study)
  for margin in [0.0, 0.2] {
    study.set_margin(margin)
    check_winners(study)
    check_settled(study)
    check_verdict(study)
    check_standings(study)
    check_next_pair(study)
  }
}

test "the close results are what they're said to be" {
  result = each(Result.all)
  var study = study_from(each(3, 6), [result; 15])
  study.set_margin(0.2)
  expect is_level(study, "a", "b") == (result is :close | :close_edge | :close_edged)
  expect is_open(study, "a", "b") == (result is :edge | :edged | :even)
  expect study.options.all(a => is_good_enough(study, a)) == result.name.starts_with("close")
}

test "every study of three options agrees with the model" {
  check(study_from(3, [each(Result.all), each(Result.all), each(Result.all)]))
}

test "every study of four options with routs and ties agrees with the model" {
  kinds = [Result.rout, :routed, :even]
  for code in 0..3.pow(6) {
    check(study_from(4, List.filled_by(6, at => kinds[code / 3.pow(at) % 3])))
  }
}

test "every study of four options with routs and level pairs agrees with the model" {
  kinds = [Result.rout, :routed, each(Result.close, Result.close_edged)]
  for code in 0..3.pow(6) {
    check(study_from(4, List.filled_by(6, at => kinds[code / 3.pow(at) % 3])))
  }
}

test "studies of six options agree with the model" (results: [Result; 15]) {
  check(study_from(6, results))
}

fn expect_same_findings(study: Study, other: Study) {
  for a in study.options {
    for b in study.options {
      if a != b { expect study.bounds(a, b) == other.bounds(a, b) }
    }
  }

  expect study.recommendation() == other.recommendation()
  expect study.outright_winner() == other.outright_winner()
  expect study.circles() == other.circles()
}

test "skips and unanswered questions change no bound or conclusion" {
  set_time_limit(120s)
  var before = study_from(3, [each(Result.all), each(Result.all), each(Result.all)])
  var after = copy before
  skipped = each(Pair { first: "a", second: "b" }, Pair { first: "c", second: "b" })
  for _ in 0..100 {
    after.report(skipped, :skip)
    _ = after.next_pair()
  }

  expect_same_findings(after, before)
  for margin in [0.0, 0.2] {
    before.set_margin(margin)
    after.set_margin(margin)
    expect after.is_settled() == before.is_settled() and after.verdict() == before.verdict()
    expect after.standings() == before.standings()
  }
}

test "a wider margin never unsettles a study" (results: [Result; 6]) {
  var study = study_from(4, results), was_settled = false
  for margin in [0.0, 0.05, 0.1, 0.2, 0.3, 0.49] {
    study.set_margin(margin)
    expect study.is_settled() or not was_settled
    was_settled = study.is_settled()
  }
}

test "changing the margin changes nothing else" (results: [Result; 10], asked: u8) {
  var before = study_from(5, results)
  for _ in 0..asked % 16 { _ = before.next_pair() }
  var after = copy before
  after.set_margin(each(0.05, 0.2, 0.49))
  expect_same_findings(after, before)
  expect after.stand_in().pairs == before.stand_in().pairs
}

test "a study agrees with the model after each withdrawal" (results: [Result; 15], picks: [u8; 4]) {
  set_time_limit(120s)
  whole = study_from(6, results)
  var study = copy whole
  for pick in picks {
    gone = copy study.options[pick % study.options.size]
    left = study.options.filter(name => name != gone)
    study.withdraw(gone)
    if pick >= 128 { study = restored(study) }

    expect study.options == left
    for a in left {
      for b in left.filter(name => name != a) {
        expect study.tally(a, b) == whole.tally(a, b) and study.bounds(a, b) == whole.bounds(a, b)
      }
    }

    check(study)
  }
}

test "every study of three options with a few answers is ranked by its exact sums" {
  set_time_limit(120s)
  records = List.filled_by(18, code => {
    Tally { wins: code % 3, losses: code / 3 % 3, ties: code / 9 }
  })

  for ab in records {
    for ac in records {
      for bc in records {
        var study = Study.new(names[..3])
        for (pair, record) in [("ab", ab), ("ac", ac), ("bc", bc)] { add(edit study, pair, record) }
        check_standings(study)
      }
    }
  }
}

type Few = Int where 0 <= it <= 3

// A pair's wins, losses and ties.
type Record = (Few, Few, Few)

test "options with equal records are ranked in the order that they're listed" (
  records: [Record; 2],
) {
  // In a ring, each has the same results against its neighbors, and against those two places away.
  var study = Study.new(names[..5])
  for a in 0..5 {
    for at, (wins, losses, ties) in records {
      add(edit study, names[a] + names[(a + at + 1) % 5], Tally { wins, losses, ties })
    }
  }

  expect study.standings().map(row => row.option) == study.options
  expect study.recommendation() == "a"
}
