// Lemmas that carry facts about numbered options over to their names.

part of pairwise

// A pair stands the same way by name as by number.
proof fn pairs_agree(study: Study) {
  claim every a, first in study.options {
    every b, second in study.options {
      study.beats(first, second) == study.ledger.beats(a, b)
        and study.confidently_beats(first, second) == study.ledger.confidently_beats(a, b)
        and study.clears_bar(first, second) == study.ledger.clears_bar(a, b)
        and study.is_level(first, second) == study.ledger.is_level(a, b)
        and study.is_open(first, second) == study.ledger.is_open(a, b)
    }
  }
}

// So does an option.
proof fn option_agrees(study: Study, at: Int) {
  require 0 <= at < study.options.size

  spec option = study.options[at]

  claim study.is_outright(option) == ranking.is_outright(study.ledger, at)
  claim study.is_good_enough(option) == ranking.is_good_enough(study.ledger, at)
  claim study.is_confidently_beaten(option)
    == any other in 0..study.options.size { study.ledger.confidently_beats(other, at) }

  pairs_agree(study)
}

// Its shortfall is worked out from the same bounds.
proof fn shortfall_agrees(study: Study, at: Int) {
  require 0 <= at < study.options.size

  claim study.is_shortfall(study.options[at], ranking.shortfall(study.ledger, at))

  prove every b, other in study.options {
    b == at or identical(study.bounds(study.options[at], other).low, study.ledger.low(at, b))
  }
}

// The same options are listed beside it.
proof fn lists_agree(study: Study, at: Int) {
  require 0 <= at < study.options.size

  spec option = study.options[at]

  claim study.options.filter(other => study.confidently_beats(option, other)) == study.names_of(
    study.ledger.options().filter(other => study.ledger.confidently_beats(at, other))
  )
  claim study.options.filter(other => study.confidently_beats(other, option)) == study.names_of(
    study.ledger.options().filter(other => study.ledger.confidently_beats(other, at))
  )
  claim study.options.filter(other => study.is_level(option, other))
    == study.names_of(study.ledger.options().filter(other => study.ledger.is_level(at, other)))

  lists_agree_up_to(study, at, study.options.size)
  prove identical(study.ledger.options()[..], range_list(0, study.options.size))
}

proof fn lists_agree_up_to(study: Study, at: Int, end: Int) {
  require 0 <= at < study.options.size, 0 <= end <= study.options.size

  spec option = study.options[at]
  spec names = study.options[..end]
  spec numbers = range_list(0, end)

  claim names.filter(other => study.confidently_beats(option, other))
    == numbers
      .filter(other => study.ledger.confidently_beats(at, other))
      .map(other => study.options[other])
  claim names.filter(other => study.confidently_beats(other, option))
    == numbers
      .filter(other => study.ledger.confidently_beats(other, at))
      .map(other => study.options[other])
  claim names.filter(other => study.is_level(option, other))
    == numbers.filter(other => study.ledger.is_level(at, other)).map(other => study.options[other])

  pairs_agree(study)
  if end > 0 { lists_agree_up_to(study, at, end - 1) }
}

// And the options come in the same order.
proof fn orders_agree(study: Study) {
  claim every a, first in study.options {
    every b, second in study.options {
      if ranking.goes_before(ranking.scores(study.ledger), a, b) {
        study.goes_before(first, second)
      }
    }
  }

  counts_agree(study)
}

// Counting an option's wins by name gives the same results as counting them by number.
proof fn counts_agree(study: Study) {
  claim every at, option in study.options {
    study.win_count(option) == ranking.win_count(study.ledger, at)
      and study.confident_win_count(option) == ranking.confident_win_count(study.ledger, at)
      and study.possible_win_count(option) == ranking.possible_win_count(study.ledger, at)
      and study.worst_case_win_count(option) == ranking.worst_case_win_count(study.ledger, at)
      and study.best_case_win_count(option) == ranking.best_case_win_count(study.ledger, at)
  } by {
    counts_agree_up_to(study, at, study.options.size)
  }
}

proof fn counts_agree_up_to(study: Study, at: Int, end: Int) {
  require 0 <= at < study.options.size, 0 <= end <= study.options.size

  spec option = study.options[at]
  spec names = study.options[..end]
  spec numbers = range_list(0, end)

  claim names.count(other => study.beats(option, other))
    == numbers.count(other => study.ledger.beats(at, other))
  claim names.count(other => study.confidently_beats(option, other))
    == numbers.count(other => study.ledger.confidently_beats(at, other))
  claim names.count(other => other != option and not study.confidently_beats(other, option))
    == numbers.count(other => other != at and not study.ledger.confidently_beats(other, at))
  claim names.count(other => study.beats(option, other) and not study.is_open(option, other))
    == numbers.count(other => study.ledger.beats(at, other) and not study.ledger.is_open(at, other))
  claim names.count(other => study.beats(option, other) or study.is_open(option, other))
    == numbers.count(other => study.ledger.beats(at, other) or study.ledger.is_open(at, other))

  pairs_agree(study)
  if end > 0 { counts_agree_up_to(study, at, end - 1) }
}

// The same pairs could matter, and have had as much attention, by name as by number.
proof fn neglect_agrees(study: Study) {
  claim every a, first in study.options {
    every b, second in study.options {
      study.could_matter(first, second) == choice.could_matter(study.ledger, a, b)
        and study.attention(first, second)
          == choice.Duel { champion: a, challenger: b }.attention(study.ledger)
    }
  }

  counts_agree(study)
}

// What it means for an option's counts to take in all of the others.
internal proof fn extremes_of_counts(study: Study, option: Str) {
  require study.options.has(option)

  spec other_count = study.options.size - 1

  claim (study.confident_win_count(option) == other_count) == study.is_outright(option)
  claim (study.possible_win_count(option) < other_count) == study.is_confidently_beaten(option)
}

// A confident win is a win, and a win rules out a confident loss.
internal proof fn counts_are_ordered(study: Study, option: Str) {
  require study.options.has(option)

  claim study.confident_win_count(option)
    <= study.win_count(option)
    <= study.possible_win_count(option)
    < study.options.size
}

// If no pair is level, only confident results are sure to stand.
internal proof fn counts_without_level_pairs(study: Study) {
  require not study.has_level_pair()

  claim every option in study.options {
    study.worst_case_win_count(option) == study.confident_win_count(option)
      and study.best_case_win_count(option) == study.possible_win_count(option)
  } by {
    count_same(
      study.options,
      other => study.beats(option, other) and not study.is_open(option, other),
      other => study.confidently_beats(option, other),
    )
    count_same(
      study.options,
      other => study.beats(option, other) or study.is_open(option, other),
      other => other != option and not study.confidently_beats(other, option),
    )
  }
}

// An option that beats the best one can hope for no more wins than the best is sure of. So it has
// lost to one of those that the best beats, which closes a circle of three.
proof fn settled_is_caught(study: Study, best: Str) {
  require study.is_settled(), best == study.recommendation()
  require not study.is_good_enough(best), not study.has_level_pair()

  claim any a in study.options {
    any b in study.options {
      study.confidently_beats(best, a)
        and study.confidently_beats(a, b)
        and study.confidently_beats(b, best)
    }
  }

  counts_without_level_pairs(study)
  if study.options.first_where(b => study.confidently_beats(b, best)) is some(beater) {
    prove study.possible_win_count(beater) <= study.confident_win_count(best)
    if every a in study.options {
      not study.confidently_beats(best, a) or not study.confidently_beats(a, beater)
    } {
      counting.count_is_less(
        study.options,
        a => study.confidently_beats(best, a),
        a => a != beater and not study.confidently_beats(a, beater),
      )
    }
  }
}

proof fn settled_is_on_circle(study: Study, wins: Wins, leader: Int) {
  require 0 <= leader < study.options.size, study.options[leader] == study.recommendation()
  require wins.size() == study.options.size
  require every a, first in study.options {
    every b, second in study.options { wins.has(a, b) == study.confidently_beats(first, second) }
  }

  claim if study.is_settled()
      and not study.is_good_enough(study.options[leader])
      and not study.has_level_pair() {
    wins.is_on_circle(leader)
  } by {
    settled_is_caught(study, study.options[leader])
    prove every a in 0..wins.size() {
      every b in 0..wins.size() {
        if wins.has(leader, a) and wins.has(a, b) and wins.has(b, leader) {
          wins.is_on_circle(leader)
        }
      }
    } by {
      circles.circle_is_witness(wins, [leader, a, b])
    }
  }
}

// Every conclusion is drawn from these.
internal proof fn same_answers_agree(a: Study, b: Study) {
  require a.has_same_answers(b)

  claim identical(ranking.scores(a.ledger), ranking.scores(b.ledger))
  claim a.circles() == b.circles()
  claim every option in a.options { a.is_outright(option) == b.is_outright(option) }

  answers.same_scores(a.ledger, b.ledger)
  answers.same_pairs(a.ledger, b.ledger)
  circles.same_wins(a.ledger, b.ledger)
}

internal proof fn same_margin_agrees(a: Study, b: Study) {
  require a.has_same_answers(b), a.has_same_margin(b)

  claim every option in a.options {
    a.is_good_enough(option) == b.is_good_enough(option)
      and a.is_outright(option) == b.is_outright(option)
      and a.is_confidently_beaten(option) == b.is_confidently_beaten(option)
      and a.worst_case_win_count(option) == b.worst_case_win_count(option)
      and a.best_case_win_count(option) == b.best_case_win_count(option)
  } by {
    count_same(
      a.options,
      other => a.beats(option, other) and not a.is_open(option, other),
      other => b.beats(option, other) and not b.is_open(option, other),
    )
    count_same(
      a.options,
      other => a.beats(option, other) or a.is_open(option, other),
      other => b.beats(option, other) or b.is_open(option, other),
    )
  }
}

// The same rows are true of both studies.
internal proof fn same_rows(a: Study, b: Study) {
  require a.has_same_answers(b), a.has_same_margin(b)

  claim a.standings() == b.standings()

  answers.same_scores(a.ledger, b.ledger)
  prove every at in 0..a.options.size { a.standings()[at] == b.standings()[at] } by {
    same_row(a, b, a.standings()[at], b.standings()[at])
  }
}

proof fn same_row(a: Study, b: Study, x: Standing, y: Standing) {
  require a.has_same_answers(b), a.has_same_margin(b)
  require a.is_standing(x), b.is_standing(y), x.option == y.option

  claim x == y

  same_margin_agrees(a, b)
  same_lists(a, b, x.option)
  count_same(a.options, other => a.beats(x.option, other), other => b.beats(x.option, other))
  prove every other in a.options {
    other == x.option or identical(a.bounds(x.option, other), b.bounds(x.option, other))
  }
}

internal proof fn same_lists(a: Study, b: Study, option: Str) {
  require a.has_same_answers(b), a.has_same_margin(b)

  claim a.options.filter(other => a.confidently_beats(option, other))
    == b.options.filter(other => b.confidently_beats(option, other))
  claim a.options.filter(other => a.confidently_beats(other, option))
    == b.options.filter(other => b.confidently_beats(other, option))
  claim a.options.filter(other => a.is_level(option, other))
    == b.options.filter(other => b.is_level(option, other))

  filter_same(
    a.options,
    other => a.confidently_beats(option, other),
    other => b.confidently_beats(option, other),
  )
  filter_same(
    a.options,
    other => a.confidently_beats(other, option),
    other => b.confidently_beats(other, option),
  )
  filter_same(a.options, other => a.is_level(option, other), other => b.is_level(option, other))
}
