// Ranks the options by how many others they beat, which is their Copeland score. Unlike a rating,
// that still means something when preferences run in circles.

part proofs/ranking

import ./ledger { Ledger }
import ./strength { Strength, certainty, is_clearly_stronger, may_be_as_strong, tolerance }

// How one option stands against all the others.
pub data Score {
  wins: Int,
  confident_wins: Int,
  // The others that haven't confidently beaten it, which is the most that it can hope to beat.
  possible_wins: Int,
  strength: Strength,
}

pub fn scores(ledger: Ledger) -> List<Score> {
  claim result.size == ledger.size()
  claim every option, score in result { is_score_of(ledger, option, score) }

  List.filled_by(ledger.size(), option => score_of(ledger, option))
}

fn score_of(ledger: Ledger, option: Int) -> Score {
  require 0 <= option < ledger.size()

  claim is_score_of(ledger, option, result)

  var score = Score { wins: 0, confident_wins: 0, possible_wins: 0, strength: 0 }
  for other in 0..ledger.size() {
    invariant score.strength == strength_among(ledger, option, other) <= other * certainty
    invariant 0 <= score.confident_wins <= score.wins <= score.possible_wins
    invariant score.possible_wins <= other - Int(option < other)
    invariant if any done in 0..other { ledger.is_open(option, done) } {
      score.possible_wins > score.confident_wins
    }

    if other == option { continue }
    if ledger.beats(option, other) { score.wins += 1 }
    if ledger.confidently_beats(option, other) { score.confident_wins += 1 }
    if not ledger.confidently_beats(other, option) { score.possible_wins += 1 }
    score.strength += ledger.tally(option, other).whole_estimate()
  }

  score
}

// The option that beats the most others. A draw goes to the one with more confident wins, then to
// one that's stronger by more than the tolerance, and then to the earlier one.
pub fn leader(scores: [Score]) -> Int {
  require not scores.is_empty()

  claim 0 <= result < scores.size
  claim every option in 0..scores.size { option == result or goes_before(scores, result, option) }

  // Going backward, whichever is chosen has been compared with every option that's before it.
  var best = scores.size - 1
  for option in reverse 0..scores.size - 1 {
    invariant option <= best < scores.size
    invariant every done in option..scores.size {
      if done < best {
        scores[best].outranks(scores[done])
      } else {
        (scores[done].wins, scores[done].confident_wins, scores[done].strength)
          <= (
            scores[best].wins,
            scores[best].confident_wins,
            scores[best].strength + (done - best) * tolerance,
          )
      }
    }

    if not scores[best].outranks(scores[option]) { best = option }
  }

  best
}

// The recommended option.
pub fn leader_of(ledger: Ledger) -> Int {
  require ledger.size() > 0

  leader(scores(ledger))
}

// Every option, best first: the leader, then the leader of the rest, and so on.
pub fn best_first(scores: [Score]) -> List<Int> {
  require not scores.is_empty()

  claim result.size == scores.size and result[0] == leader(scores)
  claim every option in result { 0 <= option < scores.size }
  claim every option in 0..scores.size { result.has(option) }
  claim every j in 0..result.size {
    every i in 0..j { goes_before(scores, result[i], result[j]) }
  }

  var order = List<Int>(), left = List.filled_by(scores.size, option => option)
  while not left.is_empty() {
    decreases left.size
    invariant every j in 0..left.size {
      every i in 0..j { left[i] < left[j] }
    }

    invariant every option in 0..scores.size { order.has(option) or left.has(option) }
    invariant if order.size == 0 {
      left == range_list(0, scores.size)
    } else {
      order[0] == leader(scores)
    }

    invariant every earlier in order {
      every later in left { goes_before(scores, earlier, later) }
    }

    rest = left.map(option => scores[option])
    at = leader(rest)
    order.push(left.remove(at))
  }

  order
}

fn Score.outranks(self, other: Score) -> Bool {
  (@wins, @confident_wins, @strength)
    > (other.wins, other.confident_wins, other.strength + tolerance)
}

pub fn most_confident_wins(scores: [Score]) -> Int {
  require not scores.is_empty()

  claim every score in scores { score.confident_wins <= result }
  claim any score in scores { score.confident_wins == result }

  var most = scores[0].confident_wins
  for score in scores { most = max(most, score.confident_wins) }
  most
}

// Whether the leader is good enough, or is confidently beaten and can't be overtaken.
pub fn is_settled(ledger: Ledger, best: Int) -> Bool {
  require 0 <= best < ledger.size()

  spec is_beaten = any other in 0..ledger.size() { ledger.confidently_beats(other, best) }
  spec cant_be_overtaken = every other in 0..ledger.size() {
    other == best or best_case_win_count(ledger, other) <= worst_case_win_count(ledger, best)
  }

  claim result == (is_good_enough(ledger, best) or (is_beaten and cant_be_overtaken))

  if is_good_enough(ledger, best) { return true }
  options = ledger.options()
  if not options.any(other => ledger.confidently_beats(other, best)) { return false }

  floor = worst_case_wins(ledger, best)
  for rival in 0..ledger.size() {
    if rival != best and best_case_wins(ledger, rival) > floor { return false }
  }

  true
}

// Only the open pairs can still turn out either way. The others count as they stand.
fn worst_case_wins(ledger: Ledger, option: Int) -> Int {
  claim result == worst_case_win_count(ledger, option)

  ledger.options().count(other => ledger.beats(option, other) and not ledger.is_open(option, other))
}

fn best_case_wins(ledger: Ledger, option: Int) -> Int {
  claim result == best_case_win_count(ledger, option)

  ledger.options().count(other => ledger.beats(option, other) or ledger.is_open(option, other))
}

pub fn is_good_enough(ledger: Ledger, option: Int) -> Bool {
  claim result
    == every other in 0..ledger.size() { other == option or ledger.clears_bar(option, other) }

  ledger.options().all(other => other == option or ledger.clears_bar(option, other))
}

// How far an option's lowest lower bound is below 0.5, or 0 if it isn't.
pub fn shortfall(ledger: Ledger, option: Int) -> F64 {
  require 0 <= option < ledger.size()

  claim result >= 0.0
  claim every other in 0..ledger.size() {
    other == option or not (0.5 - ledger.low(option, other) > result)
  }

  claim result == 0.0 or any other in 0..ledger.size() {
    other != option and 0.5 - ledger.low(option, other) == result
  }

  var most = 0.0
  for other in 0..ledger.size() {
    if other == option { continue }
    gap = 0.5 - ledger.low(option, other)
    if gap > most { most = gap }
  }

  most
}

// The option that confidently beats every other, if there is one.
pub fn outright_winner(ledger: Ledger) -> Int? {
  claim if result is some(winner) {
    0 <= winner < ledger.size() and is_outright(ledger, winner)
  } else {
    every option in 0..ledger.size() { not is_outright(ledger, option) }
  }

  for option in 0..ledger.size() {
    if is_outright(ledger, option) { return option }
  }

  none
}

pub fn is_outright(ledger: Ledger, option: Int) -> Bool {
  require 0 <= option < ledger.size()

  for other in 0..ledger.size() {
    if other != option and not ledger.confidently_beats(option, other) { return false }
  }

  true
}

// An option can hope for more wins than it's sure of while one of its pairs is still open.
pub spec fn is_score_of(ledger: Ledger, option: Int, score: Score) -> Bool {
  score.wins == win_count(ledger, option)
    and score.confident_wins == confident_win_count(ledger, option)
    and score.possible_wins == possible_win_count(ledger, option)
    and score.strength == strength_among(ledger, option, ledger.size())
    and 0 <= score.confident_wins <= score.wins <= score.possible_wins < ledger.size()
    and (score.possible_wins > score.confident_wins
      or every other in 0..ledger.size() { not ledger.is_open(option, other) })
}

// Whether `a` would be recommended ahead of `b`.
pub spec fn goes_before(scores: [Score], a: Int, b: Int) -> Bool {
  if not (0 <= a < scores.size and 0 <= b < scores.size and a != b) { return false }
  (ahead, behind) = (scores[a], scores[b])
  if ahead.wins != behind.wins { return ahead.wins > behind.wins }
  if ahead.confident_wins != behind.confident_wins {
    return ahead.confident_wins > behind.confident_wins
  }

  not is_clearly_stronger(behind.strength, ahead.strength, scores.size)
    and (not may_be_as_strong(behind.strength, ahead.strength) or a < b)
}

pub spec fn win_count(ledger: Ledger, option: Int) -> Int {
  range_list(0, ledger.size()).count(other => ledger.beats(option, other))
}

pub spec fn confident_win_count(ledger: Ledger, option: Int) -> Int {
  range_list(0, ledger.size()).count(other => ledger.confidently_beats(option, other))
}

pub spec fn possible_win_count(ledger: Ledger, option: Int) -> Int {
  range_list(0, ledger.size()).count(other => {
    other != option and not ledger.confidently_beats(other, option)
  })
}

// How many others an option would beat if it lost all of its open pairs.
pub spec fn worst_case_win_count(ledger: Ledger, option: Int) -> Int {
  range_list(0, ledger.size()).count(other => {
    ledger.beats(option, other) and not ledger.is_open(option, other)
  })
}

// How many it would beat if it won them all.
pub spec fn best_case_win_count(ledger: Ledger, option: Int) -> Int {
  range_list(0, ledger.size())
    .count(other => { ledger.beats(option, other) or ledger.is_open(option, other) })
}

// The sum of an option's estimated chances against the first `count` options.
pub spec fn strength_among(ledger: Ledger, option: Int, count: Int) -> Int {
  if count <= 0 { return 0 }
  earlier = strength_among(ledger, option, count - 1)
  if ledger.is_pair(option, count - 1) {
    earlier + ledger.tally(option, count - 1).whole_estimate()
  } else {
    earlier
  }
}
