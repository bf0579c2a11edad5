// Chooses the next two options to compare: a promising champion, and its most informative
// challenger. Promise and information are both logarithms, so adding them multiplies their weights.

import ./bounds { luck }
import ./ledger { Ledger }
import ./ranking

// The cost in promise of one certain loss, which is a weight of about 1 in 1,000. In simulations,
// anything from 6 to 12 did about as well. It has to be finite, or a favorite with a pair that can
// never be decided would take every question.
const cost_of_a_loss = 7.0

// A pair begins to count against an option when its upper bound falls this close to 0.5.
const narrow_hope = 0.25

pub data Duel { champion: Int, challenger: Int }

// Returns none if the result is settled.
pub fn next_duel(ledger: Ledger) -> Duel? {
  require ledger.size() > 0

  claim (result is none) == ranking.is_settled(ranking.scores(ledger))
  claim if result is some(duel) { ledger.is_open(duel.champion, duel.challenger) }

  // The champion could still beat more others than any option is sure to.
  claim if result is some(duel) {
    every other in 0..ledger.size() {
      ranking.possible_win_count(ledger, duel.champion) > ranking.confident_win_count(ledger, other)
    }
  }

  scores = ranking.scores(ledger)
  if ranking.is_settled(scores) { return none }

  // An option is out of the running once it can't hope for more wins than another is sure of.
  most_confident_wins = ranking.most_confident_wins(scores)
  var best: Duel? = none, best_value = 0.0
  for champion, score in scores {
    invariant if best is some(duel) {
      ledger.is_open(duel.champion, duel.challenger)
        and scores[duel.champion].possible_wins > most_confident_wins
    } else {
      every done in scores[..champion] { done.possible_wins <= most_confident_wins }
    }

    if score.possible_wins <= most_confident_wins { continue }
    challenger = best_challenger(ledger, champion) else continue
    value = promise(ledger, champion) + information(ledger, champion, challenger)
    if best is none or value > best_value {
      best = Duel { champion, challenger }
      best_value = value
    }
  }

  best
}

fn best_challenger(ledger: Ledger, champion: Int) -> Int? {
  claim if result is some(challenger) {
    ledger.is_open(champion, challenger)
  } else {
    every other in 0..ledger.size() { not ledger.is_open(champion, other) }
  }

  var best: Int? = none, best_value = 0.0
  for challenger in 0..ledger.size() {
    if not ledger.is_open(champion, challenger) { continue }
    value = information(ledger, champion, challenger)
    if best is none or value > best_value {
      best = challenger
      best_value = value
    }
  }

  best
}

// This is 0 for an option that nothing speaks against, which includes one that's untried.
fn promise(ledger: Ledger, option: Int) -> F64 {
  require 0 <= option < ledger.size()

  var doubts = 0.0
  for other in 0..ledger.size() {
    if other != option { doubts += doubt(ledger, option, other) }
  }

  -cost_of_a_loss * doubts
}

// How far the answers go toward showing that `option` doesn't beat `other`, from 0 to 1. It may be
// losing, or the bounds may be closing in on a tie, which isn't a win either.
fn doubt(ledger: Ledger, option: Int, other: Int) -> F64 {
  require ledger.is_pair(option, other)

  if ledger.confidently_beats(option, other) { return 0.0 }
  tally = ledger.tally(option, other)
  losing = F64(-tally.lead()) / luck(tally, ledger.evidence)
  tying = 1.0 - (ledger.bounds(option, other).high - 0.5) / narrow_hope
  max(losing, tying).clamp(0.0, 1.0)
}

// A question tells more the likelier the challenger is to win, and the less it has been asked.
fn information(ledger: Ledger, champion: Int, challenger: Int) -> F64 {
  require ledger.is_pair(champion, challenger)

  // A pair that mostly goes unanswered is put off for longer each time.
  tally = ledger.tally(challenger, champion)
  unanswered = times_asked(ledger, champion, challenger) - tally.answers()
  reluctance = max(unanswered - tally.answers(), 0)

  questions = F64(attention(ledger, champion, challenger)) / 2.0
  (tally.estimate() / (questions + 1.0)).ln() - F64(reluctance)
}

// How often a pair is known to have been asked about, by this package or by the caller.
fn times_asked(ledger: Ledger, a: Int, b: Int) -> Int {
  require ledger.is_pair(a, b)

  tally = ledger.tally(a, b)
  max(ledger.showings(a, b), tally.answers() + tally.skips)
}

// How much a pair has been asked about, in half questions. Every showing has to add to this before
// it's answered, so that people who ask at once get different pairs. It doesn't add to
// `times_asked` while the caller's own reports keep the answers ahead of the showings.
fn attention(ledger: Ledger, a: Int, b: Int) -> Int {
  require ledger.is_pair(a, b)

  ledger.showings(a, b) + times_asked(ledger, a, b)
}
