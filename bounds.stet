// Confidence bounds on how often one option is preferred to another.
//
// Callers look at the results after every answer, and stop when they like what they see. An
// ordinary confidence interval would soon be wrong by luck under that treatment, so these bounds
// are a confidence sequence, which holds at all times at once. It's Robbins's normal mixture: see
// Howard and others, "Time-uniform, nonparametric, nonasymptotic confidence sequences" (2021).
//
// That formula adds 1 to the variance for each answer. Here a tie adds less. Score the answers 1, 0
// and -1, and suppose that their mean is m. The formula mixes bets, one for each stake s, that
// multiply a purse by exp(s * (score - m) - s^2 * variance / 2), and rules m out once the purse is
// large. It's sound so long as no bet gains on average, and that still holds if a tie's variance is
// `tie_weight * |m|`. It's the same purse with or without ties, so they take no share of the risk.

import ./tally { Tally }

// The chance that all of a study's bounds are right, at all times.
pub type Confidence = F64 where 0.0 < it < 1.0, "must be between 0 and 1"

// A range for the chance that one option is preferred to another, with a tie counting as half.
pub data Bounds { low: F64, high: F64 }

// Any positive value is sound. This one makes the bounds tightest at a few dozen answers.
const mixture_variance = 2.0

// Below about 0.515, some bets would gain on average. bounds.tests checks that none does.
const tie_weight = 0.6

// How much evidence each pair needs, so that the risk of error is shared among all the pairs.
pub fn evidence_needed(confidence: Confidence, option_count: Size) -> F64 {
  pair_count = F64(option_count) * F64(option_count - 1) / 2.0
  2.0 * (pair_count / (1.0 - confidence)).ln()
}

// How far luck could have raised a pair's lead above what's to be expected.
pub fn luck(tally: Tally, evidence: F64) -> F64 {
  // Counting ties in full in the logarithm costs little, and leaves only a quadratic to solve.
  full_variance = F64(tally.answers()) + mixture_variance
  threshold = (full_variance / mixture_variance).ln() + evidence
  variance = if tally.ties == 0 { full_variance } else { variance_with_ties(tally, threshold) }
  (variance * threshold).sqrt()
}

// The variance at the lowest expected lead that can't be ruled out. That's the lower root of
// (lead - expected)^2 = threshold * variance, where the variance is a line on each side of 0.
fn variance_with_ties(tally: Tally, threshold: F64) -> F64 {
  lead = F64(tally.lead())
  base = F64(tally.wins + tally.losses) + mixture_variance
  steepness = tie_weight * F64(tally.ties) / F64(tally.answers())
  is_root_positive = lead > 0.0 and lead * lead > threshold * base
  slope = if is_root_positive { steepness } else { -steepness }

  shift = threshold * slope / 2.0
  expected = lead + shift - (threshold * (base + slope * lead) + shift * shift).sqrt()

  // A mean is at least -1, so no tie counts for more than its weight.
  base + min(slope * expected, tie_weight * F64(tally.ties))
}

pub fn Bounds.of(tally: Tally, evidence: F64) -> Bounds {
  Bounds { low: lower_bound(tally, evidence), high: upper_bound(tally, evidence) }
}

pub fn lower_bound(tally: Tally, evidence: F64) -> F64 {
  claim if result > 0.5 { tally.wins > tally.losses }

  if tally.answers() == 0 { return 0.0 }
  max(0.5 + (F64(tally.lead()) - luck(tally, evidence)) / (2.0 * F64(tally.answers())), 0.0)
}

fn upper_bound(tally: Tally, evidence: F64) -> F64 {
  if tally.answers() == 0 { return 1.0 }
  bad_luck = luck(tally.mirrored(), evidence)
  min(0.5 + (F64(tally.lead()) + bad_luck) / (2.0 * F64(tally.answers())), 1.0)
}
