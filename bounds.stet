// Confidence bounds on how often one option is preferred to another.
//
// Callers look at the results after every answer, and stop when they like what they see. An
// ordinary confidence interval would soon be wrong by luck under that treatment, so these bounds
// are a confidence sequence, which holds at all times at once. It's Robbins's normal mixture: see
// Howard and others, "Time-uniform, nonparametric, nonasymptotic confidence sequences" (2021).

import ./tally { Tally }

// The chance that all of a study's bounds are right, at all times.
pub type Confidence = F64 where 0.0 < it < 1.0, "must be between 0 and 1"

// A range for the chance that one option is preferred to another, with a tie counting as half.
pub data Bounds { low: F64, high: F64 }

// Any positive value is sound. This one makes the bounds tightest at a few dozen answers.
const mixture_variance = 2.0

// How much evidence each pair needs, so that the risk of error is shared among all the pairs.
pub fn evidence_needed(confidence: Confidence, option_count: Size) -> F64 {
  pair_count = F64(option_count) * F64(option_count - 1) / 2.0
  2.0 * (pair_count / (1.0 - confidence)).ln()
}

// How far luck could have moved a pair's lead from what's to be expected.
pub fn luck(tally: Tally, evidence: F64) -> F64 {
  variance = F64(tally.answers()) + mixture_variance
  (variance * ((variance / mixture_variance).ln() + evidence)).sqrt()
}

pub fn Bounds.of(tally: Tally, evidence: F64) -> Bounds {
  claim if result.low > 0.5 { tally.wins > tally.losses }

  if tally.answers() == 0 { return Bounds { low: 0.0, high: 1.0 } }
  lead = F64(tally.lead())
  margin = luck(tally, evidence)
  scale = 2.0 * F64(tally.answers())
  Bounds {
    low: max(0.5 + (lead - margin) / scale, 0.0),
    high: min(0.5 + (lead + margin) / scale, 1.0),
  }
}
