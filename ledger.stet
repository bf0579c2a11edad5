// The results for every pair of options. The options that are left are numbered from 0.

import ./bounds { Bounds, Confidence, evidence_needed, lower_bound }
import ./misses { DatedMisses, Misses, no_misses }
import ./order { Order, never_handed_out }
import ./tally { Answer, Tally }

// A chance of being preferred that's less than this far below 0.5 is as good as even.
pub type Margin = F64 where 0.0 <= it < 0.5, "must be at least 0 and less than 0.5"

// All that's known about one pair.
type Entry {
  tally: Tally = Tally {},
  order: Order = never_handed_out,
  misses: DatedMisses = DatedMisses.new(no_misses, 0),
}

// How many options a study began with, and where those that are left stood among them. The bounds
// and the order of showing go by this, so that a withdrawal changes neither.
pub data Start { option_count: Size, places: List<Size> }

// The start of a study that still has all of its options.
pub fn Start.new(option_count: Size) -> Start {
  Start { option_count, places: List.filled_by(option_count, place => place) }
}

// Each pair is stored once, so its two sides can't disagree. For `lower < higher`, the pair is at
// `rows[higher][lower]`, as `lower` sees it.
pub type Ledger {
  rows: List<List<Entry>>,
  // The present round's number. Each answer starts another.
  round: Size,
  pub readonly start: Start,
  pub readonly confidence: Confidence,
  pub readonly evidence: F64,
  pub margin: Margin,
}
  claim every higher, row in @rows { row.size == higher }
  claim every row in @rows {
    every entry in row { entry.misses.round <= @round }
  }

  claim @start.is_start_of(@rows.size)

pub fn Ledger.new(option_count: Size, confidence: Confidence, margin: Margin) -> Ledger {
  claim result.size() == option_count

  Ledger.from_start(Start.new(option_count), confidence, margin)
}

// A ledger with no results, for the options that are left of a start.
pub fn Ledger.from_start(take start: Start, confidence: Confidence, margin: Margin) -> Ledger {
  proved require start.is_start_of(start.places.size)

  Ledger {
    rows: List.filled_by(start.places.size, higher => List.filled(higher, Entry {})),
    round: 0,
    evidence: evidence_needed(confidence, start.option_count),
    start,
    confidence,
    margin,
  }
}

// The number of options.
pub fn Ledger.size(self) -> Size { @rows.size }

// The options' numbers, in order.
pub fn Ledger.options(self) -> List<Int> {
  claim result == range_list(0, @size())

  List.filled_by(@size(), option => option)
}

pub fn Ledger.is_pair(self, a: Int, b: Int) -> Bool {
  0 <= a < @size() and 0 <= b < @size() and a != b
}

// How `option` has fared against `other`.
pub fn Ledger.tally(self, option: Int, other: Int) -> Tally {
  require @is_pair(option, other)

  tally = @entry(option, other).tally
  if option < other { tally } else { tally.mirrored() }
}

pub fn Ledger.order(self, a: Int, b: Int) -> Order {
  require @is_pair(a, b)

  @entry(a, b).order
}

pub fn Ledger.misses(self, a: Int, b: Int) -> Misses {
  require @is_pair(a, b)

  @entry(a, b).misses.in_round(@round)
}

pub fn Ledger.bounds(self, option: Int, other: Int) -> Bounds {
  require @is_pair(option, other)

  Bounds.of(@tally(option, other), @evidence)
}

// The same as `bounds(option, other).low`, for half the work.
pub fn Ledger.low(self, option: Int, other: Int) -> F64 {
  require @is_pair(option, other)

  lower_bound(@tally(option, other), @evidence)
}

// Whether `option` has won against `other` more often than it has lost.
pub fn Ledger.beats(self, option: Int, other: Int) -> Bool {
  @is_pair(option, other) and @tally(option, other).lead() > 0
}

pub fn Ledger.confidently_beats(self, option: Int, other: Int) -> Bool {
  claim result == (@is_pair(option, other) and @low(option, other) > 0.5)

  // Asking who's ahead first spares half of the bounds.
  @beats(option, other) and @low(option, other) > 0.5
}

// What a lower bound has to be above, for an option to be as good as another.
pub fn Ledger.bar(self) -> F64 { 0.5 - @margin }

// Whether `option` is sure to be no worse than `other` by as much as the margin.
pub fn Ledger.clears_bar(self, option: Int, other: Int) -> Bool {
  @is_pair(option, other) and @low(option, other) > @bar()
}

// Whether these are two options of which neither confidently beats the other.
fn Ledger.is_undecided(self, a: Int, b: Int) -> Bool {
  @is_pair(a, b) and not @confidently_beats(a, b) and not @confidently_beats(b, a)
}

// Whether a pair is undecided, and too close for that to matter.
pub fn Ledger.is_level(self, a: Int, b: Int) -> Bool {
  @clears_bar(a, b) and @clears_bar(b, a) and @is_undecided(a, b)
}

// Whether a pair is neither decided nor level, and so may still be asked about.
pub fn Ledger.is_open(self, a: Int, b: Int) -> Bool { @is_undecided(a, b) and not @is_level(a, b) }

pub fn Ledger.record(edit self, first: Int, second: Int, answer: Answer) {
  require @is_pair(first, second)

  var tally = @tally(first, second)
  tally.add(answer)
  @entry(first, second).tally = if first < second { tally } else { tally.mirrored() }
  if answer is :skip {
    @entry(first, second).misses.add(@round)
  } else {
    @entry(first, second).misses.end_streak()
    @end_round()
  }
}

// This has a function to itself so that `Study.report` can let off just this count, when it claims
// never to panic.
fn Ledger.end_round(edit self) { @round += 1 }

// Whether `option` is to be shown first, the next time that it's shown with `other`. The options'
// starting places decide who starts, so that each option starts first in about half of its pairs.
pub fn Ledger.goes_first(self, option: Int, other: Int) -> Bool {
  require @is_pair(option, other)

  entry = @entry(option, other)
  turn = entry.order.next_turn(entry.tally)
  is_lowers_turn = (@start.places[option] + @start.places[other] + turn) % 2 == 1
  is_lowers_turn == (option < other)
}

// Counts a showing of two options, and returns them in the order to show them.
pub fn Ledger.show(edit self, a: Int, b: Int) -> (Int, Int) {
  require @is_pair(a, b)

  claim @size() == (old self).size() and @is_pair(result.0, result.1)

  shown = if @goes_first(a, b) { (a, b) } else { (b, a) }
  round = @round
  edit entry = @entry(a, b)
  entry.order = entry.order.after_showing(entry.tally)
  entry.misses.add(round)
  shown
}

// Drops an option and its pairs, and moves each later option down by one.
//
// The evidence that's needed stays as it is. The caller may have looked at the results to choose
// what to drop, so sharing the risk among fewer pairs would hand it to those that have been lucky.
pub fn Ledger.remove(edit self, option: Int) {
  require 0 <= option < @size()

  _ = @rows.remove(option)
  for higher in option..@rows.size { _ = @rows[higher].remove(option) }
  _ = @start.places.remove(option)
}

// Puts back a pair that was saved. The tally is as `lower` sees it.
pub fn Ledger.restore(
  edit self,
  lower: Int,
  higher: Int,
  tally: Tally,
  order: Order,
  misses: Misses,
) {
  require 0 <= lower < higher < @size()

  @rows[higher][lower] = Entry { tally, order, misses: DatedMisses.new(misses, @round) }
}

fn Ledger.entry(self, a: Int, b: Int) -> edit Entry {
  require @is_pair(a, b)

  @rows[max(a, b)].get(min(a, b)) else panic("each row has an entry for every lower option")
}

// Whether it has a place for each of this many options, in order, among those that it began with.
pub spec fn Start.is_start_of(self, size: Int) -> Bool {
  @places.size == size and size <= @option_count and every at, place in @places {
    place < @option_count and (at == 0 or @places[at - 1] < place)
  }
}

pub spec fn Ledger.is_held_to(self, confidence: Confidence) -> Bool {
  identical(@confidence, confidence)
    and identical(@evidence, evidence_needed(confidence, @start.option_count))
}

// Whether two ledgers need the same evidence, and have the same wins, losses and ties.
pub spec fn Ledger.has_same_answers(self, other: Ledger) -> Bool {
  @size() == other.size() and identical(@evidence, other.evidence) and every a in 0..@size() {
    every b in 0..@size() { a == b or @tally(a, b).has_same_answers(other.tally(a, b)) }
  }
}
