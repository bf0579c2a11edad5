import random

fn for_two_options(tally: Tally) -> Bounds { Bounds.of(tally, evidence_needed(0.95, 2)) }

test "with no answers, any chance is possible" {
  expect for_two_options(Tally { skips: each(0, 40) }) == Bounds { low: 0.0, high: 1.0 }
}

// By hand, each bound is sqrt(102 * ln(102 / (2 * 0.05^2))) / 200, or 0.15907, from the share.
test "without ties, the bounds match the published formula" {
  bounds = for_two_options(Tally { wins: 70, losses: 30 })
  expect bounds.low.is_near(0.54093, 1e-5) and bounds.high.is_near(0.85907, 1e-5)
}

// The published formula, in which a tie is half a win and adds as much variance as any answer.
fn published_bounds(tally: Tally, evidence: F64) -> Bounds {
  answers = F64(tally.wins + tally.losses + tally.ties)
  if answers == 0.0 { return Bounds { low: 0.0, high: 1.0 } }
  lead = F64(tally.wins - tally.losses)
  radius = ((answers + 2.0) * (((answers + 2.0) / 2.0).ln() + evidence)).sqrt()
  Bounds {
    low: max(0.5 + (lead - radius) / (2.0 * answers), 0.0),
    high: min(0.5 + (lead + radius) / (2.0 * answers), 1.0),
  }
}

// The least that a study can need, a usual amount, and about the most.
fn any_evidence() -> F64 { each(0.0, evidence_needed(0.95, 5), 100.0) }

fn expect_within_published(tally: Tally, evidence: F64) {
  bounds = Bounds.of(tally, evidence)
  published = published_bounds(tally, evidence)
  if tally.ties == 0 { expect bounds == published }
  expect published.low <= bounds.low <= bounds.high <= published.high
}

test "bounds are the published ones without ties, and never wider with them" (tally: Tally) {
  expect_within_published(Tally { ..tally, ties: each(0, 1, tally.ties) }, any_evidence())
}

test "that holds for every small tally" {
  evidence = any_evidence()
  for code in 0..30.pow(3) {
    tally = Tally { wins: code % 30, losses: code / 30 % 30, ties: code / 900 }
    expect_within_published(tally, evidence)
  }
}

// What an answer adds to the variance, if the mean score is supposed to be `mean`.
fn variance_of(score: F64, mean: F64) -> F64 {
  if score == 0.0 { tie_weight * mean.abs() } else { 1.0 }
}

// What a bet multiplies the purse by.
fn payout(score: F64, mean: F64, stake: F64) -> F64 {
  (stake * (score - mean) - stake * stake * variance_of(score, mean) / 2.0).exp()
}

// Any audience with a given mean is a blend of one that never ties and one that ties all it can. A
// negative mean is the mirror image.
test "no bet gains on average, however many of the answers are ties" {
  for step in 0..=200 {
    mean = (F64(step) / 200.0).powi(2)
    for tenths in -150..=150 {
      stake = F64(tenths) / 10.0
      (win, tie, loss) =
        (payout(1.0, mean, stake), payout(0.0, mean, stake), payout(-1.0, mean, stake))
      expect (1.0 + mean) / 2.0 * win + (1.0 - mean) / 2.0 * loss <= 1.0 + 1e-15
      expect mean * win + (1.0 - mean) * tie <= 1.0 + 1e-15
    }
  }
}

// Whether the purse has grown enough to rule out this chance, with ties in full in the logarithm.
fn is_ruled_out(tally: Tally, evidence: F64, chance: F64) -> Bool {
  mean = 2.0 * chance - 1.0
  answers = F64(tally.answers())
  variance = 2.0 + F64(tally.wins + tally.losses) + F64(tally.ties) * variance_of(0.0, mean)
  (F64(tally.lead()) - answers * mean).powi(2) / variance > (answers / 2.0 + 1.0).ln() + evidence
}

test "the bounds hold just the chances that the bets don't rule out" (
  wins: u8,
  losses: u8,
  ties: u16,
) {
  tally = Tally { wins, losses: each(0, Int(losses)), ties: each(1, Int(ties % 100), Int(ties)) }
  evidence = any_evidence()
  Bounds { low, high } = Bounds.of(tally, evidence)
  edges = [low - 1e-9, low + 1e-9, high - 1e-9, high + 1e-9]
  for chance in List.filled_by(21, step => F64(step) / 20.0) + edges {
    if tally.answers() == 0 or not 0.0 < chance < 1.0 { continue }
    expect is_ruled_out(tally, evidence, chance) == not low <= chance <= high
  }
}

test "ties soon show that two options are close, and don't hold back a clear preference" {
  expect lower_bound(Tally { ties: 80 }, evidence_needed(0.95, 5)) > 0.4
  expect lower_bound(Tally { ties: 30 }, evidence_needed(0.95, 20)) <= 0.4
  expect lower_bound(Tally { wins: 25, ties: 60 }, evidence_needed(0.95, 5)) > 0.5
}

fn straight_wins_needed(confidence: Confidence, option_count: Size) -> Int {
  evidence = evidence_needed(confidence, option_count)
  var wins = 0
  while Bounds.of(Tally { wins }, evidence).low <= 0.5 { wins += 1 }
  wins
}

test straight_wins_needed {
  0.95, 2  => 10
  0.95, 5  => 15
  0.95, 20 => 21
  0.8, 5   => 12
  0.99, 5  => 18
}

test "bounds hold the observed share, and mirror the other side's" (tally: Tally) {
  bounds = for_two_options(tally)
  other = for_two_options(tally.mirrored())
  expect 0.0 <= bounds.low < bounds.high <= 1.0
  expect bounds.low.is_near(1.0 - other.high, 1e-12)
  if tally.answers() > 0 {
    share = (F64(tally.wins) + F64(tally.ties) / 2.0) / F64(tally.answers())
    expect bounds.low <= share <= bounds.high
  }
}

test "bounds that are read after every answer are seldom ever wrong" {
  chance = each(0.5, 0.8)
  var rng = random.new(1), wrong_runs = 0
  for _ in 0..400 {
    var tally = Tally {}
    for _ in 0..500 {
      tally.add(if rng.chance(chance) { :first } else { :second })
      bounds = for_two_options(tally)
      if not bounds.low <= chance <= bounds.high {
        wrong_runs += 1
        break
      }
    }
  }

  expect wrong_runs <= 20  // That's 5% of the runs.
}

// The exact chance that a pair's bounds are wrong at some point in its first `count` answers, if
// each is a win with the given chance and otherwise a loss.
fn risk_for_one_pair(chance: F64, evidence: F64, count: Size) -> F64 {
  // For each number of wins, the chance of getting there with bounds that were always right.
  var right: List<F64> = [1.0], risk = 0.0
  for answers in 1..=count {
    right.push(0.0)
    for wins in reverse 0..answers + 1 {
      right[wins] *= 1.0 - chance
      if wins > 0 { right[wins] += right[wins - 1] * chance }
      bounds = Bounds.of(Tally { wins, losses: answers - wins }, evidence)
      if not bounds.low <= chance <= bounds.high { risk += replace(edit right[wins], 0.0) }
    }
  }

  risk
}

// However the questions are chosen, a study's risk is at most the sum of its pairs' risks.
test "the risks of all the pairs add up to less than the study's, at any size" {
  option_count = each(2, 3, 10, 1000)
  confidence = each(0.5, 0.95, 0.999)
  risk = risk_for_one_pair(each(0.5, 0.7), evidence_needed(confidence, option_count), 500)
  pair_count = option_count * (option_count - 1) / 2
  expect 0.0 < F64(pair_count) * risk <= 1.0 - confidence
}

// The same risk for people who also tie. A tally that's too unlikely to follow counts as wrong.
fn risk_with_ties(win: F64, loss: F64, evidence: F64, count: Size) -> F64 {
  tie = 1.0 - win - loss
  truth = win + tie / 2.0

  // For each number of wins and losses, the chance of getting there with bounds that were right.
  var right = Map.of_pairs([((0, 0), 1.0)]), risk = 0.0
  for answers in 1..=count {
    var next = Map<(Int, Int), F64>()
    for (wins, losses), chance in right {
      next.get_or_insert((wins + 1, losses), 0.0) += chance * win
      next.get_or_insert((wins, losses + 1), 0.0) += chance * loss
      next.get_or_insert((wins, losses), 0.0) += chance * tie
    }

    right.clear()
    for (wins, losses), chance in next {
      bounds = Bounds.of(Tally { wins, losses, ties: answers - wins - losses }, evidence)
      if chance > 1e-10 and bounds.low <= truth <= bounds.high {
        right[(wins, losses)] = chance
      } else {
        risk += chance
      }
    }
  }

  risk
}

test "the risks add up to less than the study's, whatever share of the answers are ties" {
  set_time_limit(120s)
  (confidence, option_count) = each((0.5, 2), (0.95, 5))
  (win, loss, count) = each(
    (0.01, 0.0, 1000),
    (0.2, 0.0, 500),
    (0.0, 0.5, 500),
    (0.9, 0.0, 500),
    (0.02, 0.02, 300),
    (0.15, 0.05, 150),
    (0.45, 0.45, 100),
  )

  risk = risk_with_ties(win, loss, evidence_needed(confidence, option_count), count)
  pair_count = option_count * (option_count - 1) / 2
  expect F64(pair_count) * risk <= 1.0 - confidence
}
