// Lemmas that carry facts about numbered options over to their names.

part of pairwise

// Counting an option's wins by name gives the same results as counting them by number.
proof fn counts_agree(study: Study) {
  claim every at, option in study.options {
    study.win_count(option) == ranking.win_count(study.ledger, at)
      and study.confident_win_count(option) == ranking.confident_win_count(study.ledger, at)
      and study.possible_win_count(option) == ranking.possible_win_count(study.ledger, at)
  } by {
    counts_agree_up_to(study, at, study.options.size)
  }
}

proof fn counts_agree_up_to(study: Study, at: Int, end: Int) {
  require 0 <= at < study.options.size, 0 <= end <= study.options.size

  spec option = study.options[at]
  spec names = study.options[..end]
  spec numbers = range_list(0, end)

  claim names.count(other => study.beats(option, other))
    == numbers.count(other => study.ledger.beats(at, other))
  claim names.count(other => study.confidently_beats(option, other))
    == numbers.count(other => study.ledger.confidently_beats(at, other))
  claim names.count(other => other != option and not study.confidently_beats(other, option))
    == numbers.count(other => other != at and not study.ledger.confidently_beats(other, at))

  if end > 0 { counts_agree_up_to(study, at, end - 1) }
}

// The same pairs could matter, and have been asked as often, by name as by number.
proof fn neglect_agrees(study: Study) {
  claim every a, first in study.options {
    every b, second in study.options {
      study.could_matter(first, second) == choice.could_matter(study.ledger, a, b)
        and study.times_asked(first, second)
          == choice.question_count(study.ledger, choice.Duel { champion: a, challenger: b })
    }
  }

  counts_agree(study)
}

// What it means for an option's counts to take in all of the others.
internal proof fn extremes_of_counts(study: Study, option: Str) {
  require study.options.has(option)

  spec other_count = study.options.size - 1

  claim (study.confident_win_count(option) == other_count) == study.is_outright(option)
  claim (study.possible_win_count(option) < other_count) == study.is_confidently_beaten(option)
}

// A confident win is a win, and a win rules out a confident loss.
internal proof fn counts_are_ordered(study: Study, option: Str) {
  require study.options.has(option)

  claim study.confident_win_count(option)
    <= study.win_count(option)
    <= study.possible_win_count(option)
    < study.options.size
}

// An option that beats the best one can hope for no more wins than the best is sure of. So it has
// lost to one of those that the best beats, which closes a circle of three.
proof fn settled_is_caught(study: Study, best: Str) {
  require study.is_settled(), best == study.recommendation(), not study.is_outright(best)

  claim any a in study.options {
    any b in study.options {
      study.confidently_beats(best, a)
        and study.confidently_beats(a, b)
        and study.confidently_beats(b, best)
    }
  }

  if study.options.first_where(b => study.confidently_beats(b, best)) is some(beater) {
    prove study.possible_win_count(beater) <= study.confident_win_count(best)
    if every a in study.options {
      not study.confidently_beats(best, a) or not study.confidently_beats(a, beater)
    } {
      counting.count_is_less(
        study.options,
        a => study.confidently_beats(best, a),
        a => a != beater and not study.confidently_beats(a, beater),
      )
    }
  }
}

proof fn settled_is_on_circle(study: Study, wins: Wins, leader: Int) {
  require 0 <= leader < study.options.size, study.options[leader] == study.recommendation()
  require wins.size() == study.options.size
  require every a, first in study.options {
    every b, second in study.options { wins.has(a, b) == study.confidently_beats(first, second) }
  }

  claim if study.is_settled() and not study.is_outright(study.options[leader]) {
    wins.is_on_circle(leader)
  } by {
    settled_is_caught(study, study.options[leader])
    prove every a in 0..wins.size() {
      every b in 0..wins.size() {
        if wins.has(leader, a) and wins.has(a, b) and wins.has(b, leader) {
          wins.is_on_circle(leader)
        }
      }
    } by {
      circles.circle_is_witness(wins, [leader, a, b])
    }
  }
}

// Every conclusion is drawn from these.
internal proof fn same_answers_agree(a: Study, b: Study) {
  require a.has_same_answers(b)

  claim identical(ranking.scores(a.ledger), ranking.scores(b.ledger))
  claim a.circles() == b.circles()
  claim every option in a.options { a.is_outright(option) == b.is_outright(option) }

  answers.same_scores(a.ledger, b.ledger)
  answers.same_pairs(a.ledger, b.ledger)
  circles.same_wins(a.ledger, b.ledger)
}
