// Chooses the next two options to compare: a promising champion, and its most informative
// challenger, unless people seem reluctant to answer about them. Promise, information and
// reluctance are all logarithms, so adding or subtracting them multiplies or divides their weights.

import ./bounds { luck }
import ./ledger { Ledger }
import ./ranking { Score }

// The cost in promise of one certain loss, which is a weight of about 1 in 1,000. In simulations,
// anything from 6 to 12 did about as well.
const cost_of_a_loss = 7.0

// A pair begins to count against an option when its upper bound falls this close to the bar.
const narrow_hope = 0.25

// A duel is neglected once the average one has had this many times its attention. In simulations, 8
// added about 3% to the questions of an ordinary study, and 4 added about 10%.
const neglect_ratio = 8

// Each of a pair's answers excuses one of its misses, up to this many, since it shows that people
// are willing to compare the two.
const max_excused_misses = 2

// A miss's weight is the answer rate to this power. In simulations, 3 wasted answers after several
// outages, and 5 was slow to put off an option that's always skipped.
const patience = 4

pub data Duel { champion: Int, challenger: Int }

// Returns none if the result is settled.
pub fn next_duel(ledger: Ledger) -> Duel? {
  require ledger.size() > 0

  claim (result is none) == ranking.is_settled(ledger, ranking.leader_of(ledger))
  claim if result is some(duel) { ledger.is_open(duel.champion, duel.challenger) }

  // The champion could still beat more others than any option is sure to.
  claim if result is some(duel) {
    every other in 0..ledger.size() {
      ranking.possible_win_count(ledger, duel.champion) > ranking.confident_win_count(ledger, other)
    }
  }

  // No duel takes all the questions while another that could still matter goes without.
  claim if result is some(duel) {
    every champion in 0..ledger.size() {
      every challenger in 0..ledger.size() {
        if could_matter(ledger, champion, challenger) {
          duel.attention(ledger)
            < 8 * ledger.size() * ledger.size()
              * (Duel { champion, challenger }.attention(ledger) + 1)
        }
      }
    }
  }

  scores = ranking.scores(ledger)
  if ranking.is_settled(ledger, ranking.leader(scores)) { return none }

  duels = open_duels(ledger, scores)
  proof ranking.unsettled_has_open_pair(ledger)
  prove duels.size > 0
  if neglected_duel(ledger, duels) is some(duel) { return duel }

  promises = promises_of(ledger)
  miss_weight = answer_rate(ledger).powi(patience)
  duels.max_by(duel => {
    Duel { champion, challenger } = duel
    worth = information(ledger, champion, challenger)
      - reluctance(ledger, champion, challenger, miss_weight)
    promises[champion] + worth
  })
}

// Each option that's in the running, with each opponent whose pair with it is open.
fn open_duels(ledger: Ledger, scores: [Score]) -> List<Duel> {
  require scores.size == ledger.size() > 0

  spec floor = ranking.most_confident_wins(scores)

  claim result.size <= ledger.size() * ledger.size()
  claim every duel in result {
    ledger.is_open(duel.champion, duel.challenger) and scores[duel.champion].possible_wins > floor
  }

  claim every champion, score in scores {
    every challenger in 0..ledger.size() {
      if score.possible_wins > floor and ledger.is_open(champion, challenger) {
        result.has(Duel { champion, challenger })
      }
    }
  }

  // An option is out of the running once it can't hope for more wins than another is sure of.
  most_confident_wins = ranking.most_confident_wins(scores)
  var duels = List<Duel>()
  for champion, score in scores {
    invariant duels.size <= champion * ledger.size()

    if score.possible_wins <= most_confident_wins { continue }
    for challenger in 0..ledger.size() {
      if ledger.is_open(champion, challenger) { duels.push(Duel { champion, challenger }) }
    }
  }

  duels
}

// The duel with the least attention, if it would be neglected even after one more question.
// Doubts and skips can make its weight so small that a tied pair, which may never close, would
// otherwise take every question.
fn neglected_duel(ledger: Ledger, duels: [Duel]) -> Duel? {
  proved require every duel in duels { ledger.is_pair(duel.champion, duel.challenger) }

  claim if result is some(chosen) {
    duels.has(chosen) and every duel in duels { chosen.attention(ledger) <= duel.attention(ledger) }
  } else {
    every a in duels {
      every b in duels {
        a.attention(ledger) < 8 * duels.size * (b.attention(ledger) + 1)
      }
    }
  }

  counts = duels.map(duel => attention(ledger, duel.champion, duel.challenger))
  least = try counts.find_min_by(count => count)
  total = counts.sum(count => i128(count))
  if i128(counts[least] + 1) * neglect_ratio * duels.size <= total { duels[least] } else { none }
}

// Each option's promise. It's 0 for one that nothing speaks against, which includes one that's
// untried.
fn promises_of(ledger: Ledger) -> List<F64> {
  claim result.size == ledger.size()

  // It's quickest to take the pairs in the order that they're stored.
  var doubts = List.filled(ledger.size(), 0.0)
  for a in 0..ledger.size() {
    for b in 0..a {
      doubts[a] += doubt(ledger, a, b)
      doubts[b] += doubt(ledger, b, a)
    }
  }

  doubts.map(total => -cost_of_a_loss * total)
}

// How far the answers go toward showing that `option` doesn't beat `other`, from 0 to 1. It may be
// losing, or the bounds may be closing in on a tie, which isn't a win either. A tie counts for less
// the wider the margin is, since the option could still be good enough.
fn doubt(ledger: Ledger, option: Int, other: Int) -> F64 {
  require ledger.is_pair(option, other)

  if ledger.confidently_beats(option, other) { return 0.0 }
  against = ledger.tally(other, option)
  losing = F64(against.lead()) / luck(against, ledger.evidence)
  tying = 1.0 - (ledger.bounds(option, other).high - ledger.bar()) / narrow_hope
  max(losing, tying).clamp(0.0, 1.0)
}

// About how likely a pair is to be answered in a round in which it's asked. Each pair counts by its
// answers, so one that people avoid can't make its own misses look ordinary.
fn answer_rate(ledger: Ledger) -> F64 {
  var rates = 1.0, weights = 1.0
  for a in 0..ledger.size() {
    for b in 0..a {
      answers = F64(ledger.tally(a, b).answers())
      if answers == 0.0 { continue }
      rates += answers * answers / (answers + F64(ledger.misses(a, b).overcome))
      weights += answers
    }
  }

  rates / weights
}

// A question tells more the likelier the challenger is to win, and the less attention it has had.
fn information(ledger: Ledger, champion: Int, challenger: Int) -> F64 {
  require ledger.is_pair(champion, challenger)

  chance = ledger.tally(challenger, champion).estimate()
  (chance / (F64(attention(ledger, champion, challenger)) + 1.0)).ln()
}

// A pair that keeps going unanswered is put off for longer each time. But where that happens to
// every pair it's only bad luck, and a miss has little weight.
fn reluctance(ledger: Ledger, a: Int, b: Int, miss_weight: F64) -> F64 {
  require ledger.is_pair(a, b)

  misses = F64(ledger.misses(a, b).count()) * miss_weight
  excused = min(ledger.tally(a, b).answers(), max_excused_misses)
  max(misses - F64(excused), 0.0)
}

// The attention that a pair has had is its answers, and the misses that still count. Every showing
// adds to it, so that people who ask at once get different pairs. It falls as misses are forgotten.
fn attention(ledger: Ledger, a: Int, b: Int) -> Int {
  require ledger.is_pair(a, b)

  ledger.tally(a, b).answers() + ledger.misses(a, b).count()
}

// The claims above are written in terms of these definitions.

pub spec fn could_matter(ledger: Ledger, champion: Int, challenger: Int) -> Bool {
  ledger.is_open(champion, challenger) and every other in 0..ledger.size() {
    ranking.possible_win_count(ledger, champion) > ranking.confident_win_count(ledger, other)
  }
}

pub spec fn Duel.attention(self, ledger: Ledger) -> Int {
  if ledger.is_pair(@champion, @challenger) { attention(ledger, @champion, @challenger) } else { 0 }
}
