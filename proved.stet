// Laws that compare several calls. This file is only here for its proofs.

import ./pairwise { Study }

pub proof fn results_mirror(study: Study, a: Str, b: Str) {
  require study.is_pair(a, b)

  claim study.tally(a, b).wins == study.tally(b, a).losses
  claim study.tally(a, b).ties == study.tally(b, a).ties
}

// However the bounds are worked out, the outright winner has won more often than it has lost
// against every other option. So there can't be two.
pub proof fn outright_winner_is_ahead(study: Study, winner: Str, other: Str) {
  require study.is_pair(winner, other), study.outright_winner() == winner

  claim study.tally(winner, other).wins > study.tally(winner, other).losses
}
