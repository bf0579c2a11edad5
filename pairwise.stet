// Finds the option that people like best, when all they can say is which of two they prefer.
//
// This file has the public calls. Their claims use the terms in definitions.stet.

pub module

must only panic explicitly

part definitions, saving, proofs/pairwise

import json { Json }

import ./bounds
import ./choice
import ./circles { Wins }
import ./ledger { Ledger }
import ./misses { DatedMisses, Misses, no_misses }
import ./order { Order }
import ./proofs/answers
import ./proofs/counting
import ./ranking
import ./saved
import ./strength
import ./tally

pub type Answer = tally.Answer
pub type Bounds = bounds.Bounds
pub type Confidence = bounds.Confidence
pub type Margin = ledger.Margin
pub type Tally = tally.Tally

// Two options, in the order that they're shown.
pub data Pair { first: Text, second: Text }

// Three or more options. Each confidently beats the next, and the last confidently beats the first.
pub data Circle { options: List<Text> }

Circle is Shown {
  fn text(self) -> Text { (@options + @options.first_items(1)).join(" > ") }
}

// The recommended option, and what can be said for it.
pub data Verdict { option: Text, outcome: Outcome }

// `no_clear_winner` holds the options that confidently beat the recommended one.
pub type Outcome = outright_winner | good_enough | no_clear_winner(List<Text>) | unfinished

// One option's row in the standings. Each list is in the order of the study's options.
pub data Standing {
  option: Text,
  // How many others it has more wins than losses against.
  win_count: Int,
  is_good_enough: Bool,
  confidently_beats: List<Text>,
  confidently_beaten_by: List<Text>,
  level_with: List<Text>,
  // 0.5 minus its lowest lower bound, or 0 if that's negative: the most that choosing it gives up.
  shortfall: F64,
}

pub type Problem = too_few_options | repeated_option(Text) | unknown_option(Text) | invalid_margin

Problem is Shown {
  fn text(self) -> Text {
    match self {
      :too_few_options => "a study needs at least two options"
      :repeated_option(name) => "the option \"{name}\" is given twice"
      :unknown_option(name) => "the study has no option \"{name}\""
      :invalid_margin => "a margin must be at least 0 and less than 0.5"
    }
  }
}

// A set of options, and all that people have said about them.
pub type Study { pub readonly options: List<Text>, ledger: Ledger }
  claim @options.size >= 2 and @ledger.size() == @options.size
  claim are_distinct(@options)

// Starts a study of two or more options, each with a different name. A higher confidence makes a
// false result less likely, and takes more answers. See `set_margin` for the margin.
pub fn Study.new(
  take options: List<Text>,
  confidence: Confidence = 0.95,
  margin: F64 = 0.0,
) -> Study fails Problem {
  claim never panics
  claim terminates
  claim succeeds == (old options.size >= 2 and are_distinct(old options) and 0.0 <= margin < 0.5)
  claim if succeeds {
    result.options == old options and result.is_held_to(confidence) and result.margin() == margin
  }

  claim if succeeds { result.starting_count() == result.options.size }

  claim if succeeds {
    every a in result.options {
      every b in result.options {
        a == b or (result.tally(a, b) == Tally {} and not result.has_handed_out(a, b))
      }
    }
  }

  if problem_with(options) is some(problem) { fail problem }
  Study { ledger: Ledger.new(options.size, confidence, checked_margin(margin)), options }
}

fn checked_margin(margin: F64) -> Margin fails Problem {
  Margin.of(margin) else fail :invalid_margin
}

fn problem_with(options: [Text]) -> Problem? {
  claim (result is none) == (options.size >= 2 and are_distinct(options))

  if options.size < 2 { return :too_few_options }
  for at, name in options {
    if options[..at].has(name) { return :repeated_option(name) }
  }

  none
}

// How small a difference doesn't matter.
pub fn Study.margin(self) -> F64 {
  claim never panics
  claim terminates
  claim 0.0 <= result < 0.5

  @ledger.margin
}

// Says how small a difference doesn't matter, from 0 up to but not including 0.5. With 0.1, an
// option is good enough once it's sure to be preferred to each other over 40% of the time.
pub fn Study.set_margin(edit self, margin: F64) fails Problem {
  claim never panics
  claim terminates
  spec before = old self

  claim succeeds == (0.0 <= margin < 0.5)
  claim if succeeds { @margin() == margin } else { identical(self, before) }
  claim @has_same_confidence(before) and @has_same_answers(before)
  claim every a in @options {
    every b in @options { @has_same_pair(before, a, b) }
  }

  @ledger.margin = checked_margin(margin)
}

// Takes an option out of the study for good, along with its results. The study goes on among the
// others, and each of their pairs keeps its tally, its bounds and its order of showing.
pub fn Study.withdraw(edit self, option: Str) fails Problem {
  claim never panics
  claim terminates
  spec before = old self

  claim if not before.options.has(option) {
    fails :unknown_option(name) and name == option
  } else if before.options.size == 2 {
    fails :too_few_options
  } else {
    succeeds
  }

  claim if fails { identical(self, before) }
  claim @has_same_confidence(before) and @has_same_margin(before)

  // It alone leaves, and the others stay in their order.
  claim if succeeds { not @options.has(option) }
  claim if succeeds and before.options.find(option) is some(at) {
    @options == before.options[..at] + before.options[at + 1..]
  }

  claim every a in @options {
    every b in @options {
      @has_same_pair(before, a, b) and (a == b or identical(@bounds(a, b), before.bounds(a, b)))
    }
  }

  at = @options.find(option) else fail :unknown_option(option)
  if @options.size <= 2 { fail :too_few_options }
  _ = @options.remove(at)
  @ledger.remove(at)
}

// Chooses the two options to show next, or returns none if the study is settled. Each call counts
// as a showing, so the pair comes the other way round next time, whether or not it's answered.
pub fn Study.next_pair(edit self) -> Pair? {
  claim never panics except [Order.after_showing, DatedMisses.add]
  claim terminates
  spec before = old self

  claim (result is none) == before.is_settled()
  claim if result is none { identical(self, before) }
  claim @has_same_confidence(before) and @has_same_margin(before) and @has_same_answers(before)

  claim if result is some(pair) {
    before.is_open(pair.first, pair.second) and before.goes_first(pair.first, pair.second)
  }

  // No pair takes all the questions while another that could still matter goes without.
  claim if result is some(pair) {
    every a in @options {
      every b in @options {
        if before.could_matter(a, b) {
          before.attention(pair.first, pair.second)
            < 8 * @options.size * @options.size * (before.attention(a, b) + 1)
        }
      }
    }
  }

  // Only the pair that's shown changes. It turns round, and has a miss until it's answered.
  claim every a in @options {
    every b in @options {
      if result is some(pair) and pair.is_of(a, b) {
        @has_same_tally(before, a, b)
          and @has_turned(before, a, b)
          and @has_handed_out(a, b)
          and @has_added_miss(before, a, b)
      } else {
        @has_same_pair(before, a, b)
      }
    }
  }

  duel = try choice.next_duel(@ledger)
  proof neglect_agrees(self)
  (first, second) = @ledger.show(duel.champion, duel.challenger)
  Pair { first: @options[first], second: @options[second] }
}

// Records what a person said about a pair. Each call counts as another answer. Until the study has
// handed that pair out, each call also moves its order on.
pub fn Study.report(edit self, pair: Pair, answer: Answer) fails Problem {
  claim never panics except [Tally.add, DatedMisses.add, DatedMisses.end_streak, Ledger.end_round]
  claim terminates
  spec before = old self

  claim succeeds == @is_pair(pair.first, pair.second)
  claim if fails { identical(self, before) }
  claim @has_same_confidence(before) and @has_same_margin(before) and @options == before.options
  claim if answer is :skip { @has_same_answers(before) }

  // The answer is counted once, and a skip leaves the wins, losses and ties as they were.
  claim if succeeds {
    (now, then) = (@tally(pair.first, pair.second), before.tally(pair.first, pair.second))
    now.wins == then.wins + Int(answer is :first)
      and now.losses == then.losses + Int(answer is :second)
      and now.ties == then.ties + Int(answer is :tie)
      and now.skips == then.skips + Int(answer is :skip)
  }

  claim every a in @options {
    every b in @options { pair.is_of(a, b) or @has_same_tally(before, a, b) }
  }

  // It turns its own pair round, but only until that pair is first handed out.
  claim every a in @options {
    every b in @options {
      if succeeds and pair.is_of(a, b) and not before.has_handed_out(a, b) {
        @has_turned(before, a, b) and not @has_handed_out(a, b)
      } else {
        @has_same_order(before, a, b)
      }
    }
  }

  // A skip is a miss.
  claim if succeeds and answer is :skip {
    every a in @options {
      every b in @options {
        if pair.is_of(a, b) { @has_added_miss(before, a, b) } else { @has_same_pair(before, a, b) }
      }
    }
  }

  // An answer ends the round, and its own pair's streak.
  claim if succeeds and answer is not :skip {
    every a in @options {
      every b in @options {
        @misses(a, b).recent == 0
          and @misses(a, b).streak == if pair.is_of(a, b) { 0 } else { before.misses(a, b).streak }
      }
    }
  }

  (first, second) = @numbers(pair.first, pair.second)
  @ledger.record(first, second, answer)
}

// How `option` has fared against `other`.
pub fn Study.tally(self, option: Str, other: Str) -> Tally fails Problem {
  claim never panics
  claim terminates
  claim succeeds == @is_pair(option, other)

  (a, b) = @numbers(option, other)
  @ledger.tally(a, b)
}

// Bounds on the chance that `option` is preferred to `other`, with a tie counting as half. It
// confidently beats `other` when the lower bound is above 0.5.
pub fn Study.bounds(self, option: Str, other: Str) -> Bounds fails Problem {
  claim never panics
  claim terminates
  claim succeeds == @is_pair(option, other)

  (a, b) = @numbers(option, other)
  @ledger.bounds(a, b)
}

// The option that beats the most others so far, where to beat one is to have more wins than losses
// against it. This is a best guess, however few answers there are.
pub fn Study.recommendation(self) -> Text {
  claim never panics
  claim terminates
  claim @options.has(result)
  claim every option in @options { @win_count(option) <= @win_count(result) }
  claim every option in @options { option == result or @goes_before(result, option) }

  proof counts_agree(self)
  proof orders_agree(self)
  @options[ranking.leader_of(@ledger)]
}

// The option that confidently beats every other, if there is one.
pub fn Study.outright_winner(self) -> Text? {
  claim never panics
  claim terminates
  claim if result is some(winner) {
    @options.has(winner) and @is_outright(winner)
  } else {
    every option in @options { not @is_outright(option) }
  }

  @options[try ranking.outright_winner(@ledger)]
}

// The circles of preferences that prevent an outright winner: those that the recommended option is
// in, or that beat it directly or through other options. Every option on such a circle appears at
// least once, and a shortest circle through the recommended option comes first.
pub fn Study.circles(self) -> List<Circle> {
  claim never panics
  claim terminates
  spec best = @recommendation()

  claim every circle in result { @is_real(circle) }
  claim if every option in @options { @is_confidently_beaten(option) } { result.size > 0 }
  claim if not @is_confidently_beaten(best) { result.size == 0 }

  // A study that settles with no option to call good enough shows why, unless a level pair is why.
  claim if @is_settled() and not @is_good_enough(best) and not @has_level_pair() {
    result.size > 0 and result[0].options[0] == best
  }

  // They depend on nothing but the confident wins and the recommendation.
  spec numbered = Wins.of(@ledger).blocking_circles(ranking.leader_of(@ledger))
  claim result.size == numbered.size
  claim every at, circle in numbered {
    result[at].options == circle.map(option => @options[option])
  }

  wins = Wins.of(@ledger)
  leader = ranking.leader_of(@ledger)
  prove best == @options[leader]
  prove every a, first in @options {
    every b, second in @options { wins.has(a, b) == @confidently_beats(first, second) }
  }

  prove every at, option in @options { wins.is_beaten(at) == @is_confidently_beaten(option) }
  proof settled_is_on_circle(self, wins, leader)
  wins.blocking_circles(leader).map(circle => @named(circle))
}

// Whether there are enough answers: the recommended option is good enough, or it's confidently
// beaten and the open pairs can't put another ahead of it. A study may never settle if a pair is
// always skipped, or with a margin of 0 if two options tie, even two that aren't the best.
pub fn Study.is_settled(self) -> Bool {
  claim never panics
  claim terminates
  spec best = @recommendation()
  spec cant_be_overtaken = every other in @options {
    other == best or @best_case_win_count(other) <= @worst_case_win_count(best)
  }

  claim result == (@is_good_enough(best) or (@is_confidently_beaten(best) and cant_be_overtaken))

  proof counts_agree(self)
  leader = ranking.leader_of(@ledger)
  prove best == @options[leader]
  proof option_agrees(self, leader)
  prove cant_be_overtaken == every other in 0..@options.size {
    other == leader
      or ranking.best_case_win_count(@ledger, other)
        <= ranking.worst_case_win_count(@ledger, leader)
  }

  ranking.is_settled(@ledger, leader)
}

// The recommended option, with the first outcome that applies. It's unfinished exactly when the
// study isn't settled.
pub fn Study.verdict(self) -> Verdict {
  claim never panics
  claim terminates
  spec best = @recommendation()

  claim result.option == best
  claim (result.outcome is :unfinished) == not @is_settled()
  claim (result.outcome is :outright_winner) == @is_outright(best)
  claim (result.outcome is :good_enough) == (@is_good_enough(best) and not @is_outright(best))
  claim if result.outcome is :no_clear_winner(beaters) {
    beaters.size > 0 and beaters == @options.filter(other => @confidently_beats(other, best))
  }

  leader = ranking.leader_of(@ledger)
  prove best == @options[leader]
  prove @is_settled() == ranking.is_settled(@ledger, leader)
  prove if @is_outright(best) { @is_good_enough(best) }
  proof option_agrees(self, leader)
  proof lists_agree(self, leader)
  outcome: Outcome = if ranking.is_outright(@ledger, leader) {
    :outright_winner
  } else if ranking.is_good_enough(@ledger, leader) {
    :good_enough
  } else if ranking.is_settled(@ledger, leader) {
    beaters = @ledger.options().filter(other => @ledger.confidently_beats(other, leader))
    :no_clear_winner(@names_of(beaters))
  } else {
    :unfinished
  }

  Verdict { option: @options[leader], outcome }
}

// A row for every option, best first by the rule that picks the recommendation.
pub fn Study.standings(self) -> List<Standing> {
  claim never panics
  claim terminates
  claim result.size == @options.size and result[0].option == @recommendation()
  claim every option in @options {
    any row in result { row.option == option }
  }

  claim every row in result { @is_standing(row) }
  claim every j in 0..result.size {
    every i in 0..j { @goes_before(result[i].option, result[j].option) }
  }

  // Their order depends on nothing but the scores.
  claim every at, option in ranking.best_first(ranking.scores(@ledger)) {
    result[at].option == @options[option]
  }

  proof orders_agree(self)
  scores = ranking.scores(@ledger)
  ranking.best_first(scores).map(option => @standing(option, scores[option].wins))
}

fn Study.standing(self, option: Int, win_count: Int) -> Standing {
  proved require 0 <= option < @options.size and win_count == ranking.win_count(@ledger, option)

  claim result.option == @options[option] and @is_standing(result)

  proof counts_agree(self)
  proof option_agrees(self, option)
  proof lists_agree(self, option)
  proof shortfall_agrees(self, option)
  all = @ledger.options()
  Standing {
    option: @options[option],
    win_count,
    is_good_enough: ranking.is_good_enough(@ledger, option),
    confidently_beats: @names_of(all.filter(other => @ledger.confidently_beats(option, other))),
    confidently_beaten_by: @names_of(all.filter(other => @ledger.confidently_beats(other, option))),
    level_with: @names_of(all.filter(other => @ledger.is_level(option, other))),
    shortfall: ranking.shortfall(@ledger, option),
  }
}

fn Study.names_of(self, numbers: [Int]) -> List<Text> {
  proved require every option in numbers { 0 <= option < @options.size }

  numbers.map(option => @options[option])
}

fn Study.named(self, circle: [Int]) -> Circle {
  proved require every option in circle { 0 <= option < @options.size }

  claim if Wins.of(@ledger).is_circle(circle) {
    @is_real(result) and result.options[0] == @options[circle[0]]
  }

  Circle { options: @names_of(circle) }
}

// The ledger's numbers for two different options.
fn Study.numbers(self, option: Str, other: Str) -> (Int, Int) fails Problem {
  a = @options.find(option) else fail :unknown_option(option)
  b = @options.find(other) else fail :unknown_option(other)
  if a == b { fail :repeated_option(option) }
  (a, b)
}
