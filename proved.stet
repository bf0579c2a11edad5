// Laws that compare several calls. This file is only here for its proofs.

import ./pairwise { Answer, Pair, Study }

pub proof fn results_mirror(study: Study, a: Str, b: Str) {
  require study.is_pair(a, b)

  claim study.tally(a, b).wins == study.tally(b, a).losses
  claim study.tally(a, b).ties == study.tally(b, a).ties
}

// However the bounds are worked out, the outright winner has won more often than it has lost
// against every other option. So there can't be two.
pub proof fn outright_winner_is_ahead(study: Study, winner: Str, other: Str) {
  require study.is_pair(winner, other), study.outright_winner() == winner

  claim study.tally(winner, other).wins > study.tally(winner, other).losses
}

pub type Step = ask | report(Pair, Answer)

// Shows a pair, and takes the steps until the same two options come up again. Whatever was asked or
// reported in between, they come the other way round.
pub fn order_alternates(edit study: Study, steps: [Step]) -> Bool {
  claim result

  shown = study.next_pair() else return true
  for step in steps {
    invariant not study.goes_first(shown.first, shown.second)

    match step {
      :report(pair, answer) => study.report(pair, answer) catch _ { continue }
      :ask => if study.next_pair() is some(pair) {
        if pair == shown { return false }
        if pair == Pair { first: shown.second, second: shown.first } { return true }
      }
    }
  }

  true
}
