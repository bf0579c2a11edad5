// Why a study that isn't settled has something to ask.

part of ranking

// If the leader has an open pair, it can hope for more confident wins than anyone has. If it has
// none, it must be open pairs that could put a rival ahead.
pub proof fn unsettled_has_open_pair(ledger: Ledger) {
  require ledger.size() > 0

  spec all = scores(ledger)
  spec best = leader(all)

  require not is_settled(ledger, best)

  claim any option in 0..ledger.size() {
    all[option].possible_wins > most_confident_wins(all)
      and any other in 0..ledger.size() { ledger.is_open(option, other) }
  }

  options = range_list(0, ledger.size())
  if any other in 0..ledger.size() { ledger.is_open(best, other) } {
    prove all[best].possible_wins > most_confident_wins(all)
  } else {
    prove any other in 0..ledger.size() { ledger.confidently_beats(other, best) }
    count_same(
      options,
      b => ledger.beats(best, b) and not ledger.is_open(best, b),
      b => ledger.beats(best, b),
    )
    prove worst_case_win_count(ledger, best) == all[best].wins
    prove most_confident_wins(all) <= all[best].wins
    prove every rival in 0..ledger.size() {
      if best_case_win_count(ledger, rival) > all[best].wins {
        all[rival].possible_wins > all[best].wins
          and any other in 0..ledger.size() { ledger.is_open(rival, other) }
      }
    } by {
      best_case_is_possible(ledger, rival)
    }
  }
}

proof fn best_case_is_possible(ledger: Ledger, option: Int) {
  claim best_case_win_count(ledger, option) <= possible_win_count(ledger, option)
  claim best_case_win_count(ledger, option) == win_count(ledger, option)
    or any other in 0..ledger.size() { ledger.is_open(option, other) }
}
