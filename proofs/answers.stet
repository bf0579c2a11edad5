// Lemmas that say that skips and showings have no part in the bounds or the scores.

import ../ledger { Ledger }
import ../ranking { scores, strength_among }

pub proof fn same_pairs(x: Ledger, y: Ledger) {
  require x.has_same_answers(y)

  claim every a in 0..x.size() {
    every b in 0..x.size() {
      x.beats(a, b) == y.beats(a, b)
        and x.confidently_beats(a, b) == y.confidently_beats(a, b)
        and (a == b or identical(x.bounds(a, b), y.bounds(a, b)))
    }
  }
}

pub proof fn same_scores(x: Ledger, y: Ledger) {
  require x.has_same_answers(y)

  claim identical(scores(x), scores(y))

  prove every option in 0..x.size() { identical(scores(x)[option], scores(y)[option]) } by {
    same_strength(x, y, option, x.size())
    count_same(range_list(0, x.size()), b => x.beats(option, b), b => y.beats(option, b))
    count_same(
      range_list(0, x.size()),
      b => x.confidently_beats(option, b),
      b => y.confidently_beats(option, b),
    )
    count_same(
      range_list(0, x.size()),
      b => b != option and not x.confidently_beats(b, option),
      b => b != option and not y.confidently_beats(b, option),
    )
  }
}

proof fn same_strength(x: Ledger, y: Ledger, option: Int, count: Int) {
  require x.has_same_answers(y), 0 <= option < x.size(), 0 <= count <= x.size()

  claim strength_among(x, option, count) == strength_among(y, option, count)

  if count > 0 { same_strength(x, y, option, count - 1) }
}
