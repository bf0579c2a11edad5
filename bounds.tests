import random

fn for_two_options(tally: Tally) -> Bounds { Bounds.of(tally, evidence_needed(0.95, 2)) }

test "with no answers, any chance is possible" {
  expect for_two_options(Tally { skips: each(0, 40) }) == Bounds { low: 0.0, high: 1.0 }
}

// By hand, the margin is sqrt(102 * ln(102 / (2 * 0.05^2))) / 200, or 0.15907.
test "the bounds match the published formula, with a tie as half a win" {
  bounds = for_two_options(each(Tally { wins: 70, losses: 30 }, Tally { wins: 40, ties: 60 }))
  expect bounds.low.is_near(0.54093, 1e-5) and bounds.high.is_near(0.85907, 1e-5)
}

fn straight_wins_needed(confidence: Confidence, option_count: Size) -> Int {
  evidence = evidence_needed(confidence, option_count)
  var wins = 0
  while Bounds.of(Tally { wins }, evidence).low <= 0.5 { wins += 1 }
  wins
}

test straight_wins_needed {
  0.95, 2  => 10
  0.95, 5  => 15
  0.95, 20 => 21
  0.8, 5   => 12
  0.99, 5  => 18
}

test "bounds hold the observed share, and mirror the other side's" (tally: Tally) {
  bounds = for_two_options(tally)
  other = for_two_options(tally.mirrored())
  expect 0.0 <= bounds.low < bounds.high <= 1.0
  expect bounds.low.is_near(1.0 - other.high, 1e-12)
  if tally.answers() > 0 {
    share = (F64(tally.wins) + F64(tally.ties) / 2.0) / F64(tally.answers())
    expect bounds.low <= share <= bounds.high
  }
}

test "bounds that are read after every answer are seldom ever wrong" {
  chance = each(0.5, 0.8)
  var rng = random.new(1), wrong_runs = 0
  for _ in 0..400 {
    var tally = Tally {}
    for _ in 0..500 {
      tally.add(if rng.chance(chance) { :first } else { :second })
      bounds = for_two_options(tally)
      if not bounds.low <= chance <= bounds.high {
        wrong_runs += 1
        break
      }
    }
  }

  expect wrong_runs <= 20  // That's 5% of the runs.
}

// The exact chance that a pair's bounds are wrong at some point in its first `count` answers, if
// each is a win with the given chance and otherwise a loss.
fn risk_for_one_pair(chance: F64, evidence: F64, count: Size) -> F64 {
  // For each number of wins, the chance of getting there with bounds that were always right.
  var right: List<F64> = [1.0], risk = 0.0
  for answers in 1..=count {
    right.push(0.0)
    for wins in reverse 0..answers + 1 {
      right[wins] *= 1.0 - chance
      if wins > 0 { right[wins] += right[wins - 1] * chance }
      bounds = Bounds.of(Tally { wins, losses: answers - wins }, evidence)
      if not bounds.low <= chance <= bounds.high { risk += replace(edit right[wins], 0.0) }
    }
  }

  risk
}

// However the questions are chosen, a study's risk is at most the sum of its pairs' risks.
test "the risks of all the pairs add up to less than the study's, at any size" {
  option_count = each(2, 3, 10, 1000)
  confidence = each(0.5, 0.95, 0.999)
  risk = risk_for_one_pair(each(0.5, 0.7), evidence_needed(confidence, option_count), 500)
  pair_count = option_count * (option_count - 1) / 2
  expect 0.0 < F64(pair_count) * risk <= 1.0 - confidence
}
