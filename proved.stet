// Laws that compare several calls. This file is only here for its proofs.

import ./pairwise {
  Answer, Confidence, Pair, Study, counts_are_ordered, counts_without_level_pairs,
  extremes_of_counts, same_answers_agree, same_lists, same_margin_agrees, same_rows,
}
import ./proofs/counting { count_at_most }

pub proof fn results_mirror(study: Study, a: Str, b: Str) {
  require study.is_pair(a, b)

  claim study.tally(a, b).wins == study.tally(b, a).losses
  claim study.tally(a, b).ties == study.tally(b, a).ties
}

// However the bounds are worked out, the outright winner has won more often than it has lost
// against every other option. So there can't be two.
pub proof fn outright_winner_is_ahead(study: Study, winner: Str, other: Str) {
  require study.is_pair(winner, other), study.outright_winner() == winner

  claim study.tally(winner, other).wins > study.tally(winner, other).losses
}

pub proof fn outright_winner_is_recommended(study: Study, winner: Str) {
  require study.outright_winner() == winner

  claim study.recommendation() == winner
  claim study.is_settled()
  claim study.circles().is_empty()

  // The best option has at least the winner's confident wins, so it beats every other too. Two
  // options can't each beat the other, so they're the same one.
  best = study.recommendation()
  extremes_of_counts(study, winner)
  extremes_of_counts(study, best)
  counts_are_ordered(study, winner)
  counts_are_ordered(study, best)
}

// With a margin of 0, nothing is too close to matter. A study is settled only by an outright
// winner, or by a circle through an option that nobody can overtake.
pub proof fn zero_margin_is_strict(study: Study) {
  require study.margin() == 0.0

  spec best = study.recommendation()
  spec cant_be_overtaken = every other in study.options {
    other == best or study.possible_win_count(other) <= study.confident_win_count(best)
  }

  claim not study.has_level_pair()
  claim every option in study.options { study.is_good_enough(option) == study.is_outright(option) }
  claim study.is_settled()
    == (cant_be_overtaken and (study.is_outright(best) or study.is_confidently_beaten(best)))
  claim if study.is_settled() and not study.is_outright(best) {
    study.circles().size > 0 and study.circles()[0].options[0] == best
  }

  counts_without_level_pairs(study)
  extremes_of_counts(study, best)
  prove every other in study.options {
    other == best
      or not study.is_outright(best)
      or study.possible_win_count(other) < study.options.size
  } by {
    counts_are_ordered(study, other)
  }
}

// Stopping at a settled study loses nothing, unless the margin says that the loss doesn't matter.
// However the open pairs would have turned out, no option would beat more others than the
// recommended one, so long as the other pairs stand.
pub proof fn settled_is_never_overtaken(study: Study, later: Study, other: Str) {
  spec best = study.recommendation()

  require study.is_settled(), study.is_outright(best) or not study.is_good_enough(best)
  require later.options == study.options, study.options.has(other)
  require every a in study.options {
    every b in study.options {
      (not study.confidently_beats(a, b) or later.beats(a, b))
        and (not study.is_level(a, b) or later.beats(a, b) == study.beats(a, b))
    }
  }

  claim later.win_count(other) <= later.win_count(best)

  if study.is_outright(best) {
    extremes_of_counts(study, best)
    counts_are_ordered(later, other)
    count_at_most(study.options, b => study.confidently_beats(best, b), b => later.beats(best, b))
  } else {
    count_at_most(
      study.options,
      b => study.beats(best, b) and not study.is_open(best, b),
      b => later.beats(best, b),
    )

    // A confident loss stays a loss, so it can't be among the later wins.
    prove every b in study.options {
      not study.confidently_beats(b, other) or not later.beats(other, b)
    }

    count_at_most(
      study.options,
      b => later.beats(other, b),
      b => study.beats(other, b) or study.is_open(other, b),
    )
  }
}

// Skips, showings and the margin aren't evidence. `report`, `next_pair` and `set_margin` claim that
// they leave the answers the same, and this says what then stays the same too.
pub proof fn only_answers_count(before: Study, after: Study) {
  require after.has_same_answers(before)

  claim every a in before.options {
    every b in before.options { a == b or identical(after.bounds(a, b), before.bounds(a, b)) }
  }

  claim after.recommendation() == before.recommendation()
  claim after.outright_winner() == before.outright_winner()
  claim after.circles() == before.circles()

  same_answers_agree(after, before)
  if before.outright_winner() is some(winner) { outright_winner_is_recommended(before, winner) }
  if after.outright_winner() is some(winner) { outright_winner_is_recommended(after, winner) }
}

// The other conclusions depend on the margin too, and on nothing else.
pub proof fn only_answers_and_margin_count(before: Study, after: Study) {
  require after.has_same_answers(before), after.has_same_margin(before)

  claim after.is_settled() == before.is_settled()
  claim after.verdict() == before.verdict()
  claim after.standings() == before.standings()

  only_answers_count(before, after)
  same_margin_agrees(after, before)
  same_lists(after, before, before.recommendation())
  same_rows(after, before)
}

// A restored study has the same options, confidence, margin, results, misses and order of showing.
// This is about the form that's saved, and leaves out writing it as JSON and reading that.
pub proof fn restoring_loses_nothing(study: Study, restored: Study) {
  require identical(Study.from_stand_in(study.stand_in()), some(restored))

  claim restored.options == study.options
  claim identical(restored.stand_in().confidence, study.stand_in().confidence)
  claim restored.has_same_margin(study)
  claim restored.starting_count() == study.starting_count()
  claim every a in study.options {
    every b in study.options { restored.has_same_pair(study, a, b) }
  }
}

// It also has the same bounds, and so the same conclusions. `Study.new` and restoring both give a
// study that's held to its confidence, and every other call keeps it so.
pub proof fn restoring_changes_no_conclusion(
  study: Study,
  confidence: Confidence,
  restored: Study,
) {
  require study.is_held_to(confidence)
  require identical(Study.from_stand_in(study.stand_in()), some(restored))

  claim every a in study.options {
    every b in study.options {
      a == b or identical(restored.bounds(a, b), study.bounds(a, b))
    }
  }

  claim restored.recommendation() == study.recommendation()
  claim restored.outright_winner() == study.outright_winner()
  claim restored.circles() == study.circles()
  claim restored.is_settled() == study.is_settled()
  claim restored.verdict() == study.verdict()
  claim restored.standings() == study.standings()

  only_answers_count(study, restored)
  only_answers_and_margin_count(study, restored)
}

// A study can be restored unless it has a count above 2^53.
pub proof fn saved_study_is_accepted(study: Study) {
  spec form = study.stand_in()

  require every row in form.pairs {
    every pair in row { pair.fits() }
  }

  claim Study.from_stand_in(form) is not none
}

pub type Step = ask | report(Pair, Answer) | set_margin(F64) | withdraw(Text)

// Shows a pair, and takes the steps until the same two options come up again. Whatever was asked,
// reported, set or withdrawn in between, they come the other way round.
pub fn order_alternates(edit study: Study, steps: [Step]) -> Bool {
  claim result

  shown = study.next_pair() else return true
  for step in steps {
    invariant not study.goes_first(shown.first, shown.second)
    invariant study.has_handed_out(shown.first, shown.second)
      or not study.is_pair(shown.first, shown.second)

    match step {
      :report(pair, answer) => study.report(pair, answer) catch _ { continue }
      :set_margin(margin) => study.set_margin(margin) catch _ { continue }
      :withdraw(option) => study.withdraw(option) catch _ { continue }
      :ask => if study.next_pair() is some(pair) {
        if pair == shown { return false }
        if pair == Pair { first: shown.second, second: shown.first } { return true }
      }
    }
  }

  true
}

// The same for a caller that draws each question from a copy, and keeps only the reports. It
// reports on the pair once for each time that it shows it.
pub fn order_alternates_on_copies(edit study: Study, answer: Answer, steps: [Step]) -> Bool {
  proved require every a in study.options {
    every b in study.options { not study.has_handed_out(a, b) }
  }

  claim result

  shown = peek(copy study) else return true
  reversed = Pair { first: shown.second, second: shown.first }
  study.report(shown, answer) catch _ { return false }
  for step in steps {
    invariant not study.goes_first(shown.first, shown.second)

    match step {
      :report(pair, given) => if pair != shown and pair != reversed {
        study.report(pair, given) catch _ { continue }
      }
      :set_margin(margin) => study.set_margin(margin) catch _ { continue }
      :withdraw(option) => study.withdraw(option) catch _ { continue }
      :ask => if peek(copy study) is some(pair) {
        if pair == shown { return false }
        if pair == reversed { return true }
      }
    }
  }

  true
}

fn peek(take study: Study) -> Pair? {
  claim if result is some(pair) { (old study).goes_first(pair.first, pair.second) }

  study.next_pair()
}

// Withdraws an option, and takes the steps. Whatever they are, no question has it, no report about
// it is taken, and it's never one of the options again.
pub fn withdrawal_is_for_good(edit study: Study, gone: Str, steps: [Step]) -> Bool {
  claim result

  study.withdraw(gone) catch _ { return true }
  for step in steps {
    invariant not study.options.has(gone)

    match step {
      :report(pair, answer) => {
        study.report(pair, answer) catch _ { continue }
        if pair.first == gone or pair.second == gone { return false }
      }
      :set_margin(margin) => study.set_margin(margin) catch _ { continue }
      :withdraw(option) => study.withdraw(option) catch _ { continue }
      :ask => if study.next_pair() is some(pair) {
        if pair.first == gone or pair.second == gone { return false }
      }
    }
  }

  not study.options.has(gone)
}

// A name that isn't one of the options, such as one that was withdrawn, is in no result.
pub proof fn results_name_only_options(study: Study, gone: Str) {
  require not study.options.has(gone)

  claim study.recommendation() != gone and study.outright_winner() != gone
  claim every circle in study.circles() { not circle.options.has(gone) }
  claim study.verdict().option != gone
  claim if study.verdict().outcome is :no_clear_winner(beaters) { not beaters.has(gone) }
  claim every row in study.standings() {
    row.option != gone
      and not row.confidently_beats.has(gone)
      and not row.confidently_beaten_by.has(gone)
      and not row.level_with.has(gone)
  }
}
