// The terms that the claims on a study are written in. Only proofs use them, and they're kept apart
// from the code that they check, however alike the two look.

part of pairwise

pub spec fn Study.is_pair(self, a: Str, b: Str) -> Bool {
  @options.has(a) and @options.has(b) and a != b
}

pub spec fn Study.beats(self, option: Str, other: Str) -> Bool {
  @tally(option, other) returns results and results.wins > results.losses
}

pub spec fn Study.confidently_beats(self, option: Str, other: Str) -> Bool {
  @bounds(option, other) returns range and range.low > 0.5
}

// Whether the lower bound is above the bar, which is 0.5 minus the margin.
pub spec fn Study.clears_bar(self, option: Str, other: Str) -> Bool {
  @bounds(option, other) returns range and range.low > 0.5 - @margin()
}

pub spec fn Study.is_undecided(self, a: Str, b: Str) -> Bool {
  @is_pair(a, b) and not @confidently_beats(a, b) and not @confidently_beats(b, a)
}

pub spec fn Study.is_level(self, a: Str, b: Str) -> Bool {
  @is_undecided(a, b) and @clears_bar(a, b) and @clears_bar(b, a)
}

pub spec fn Study.is_open(self, a: Str, b: Str) -> Bool {
  @is_undecided(a, b) and not @is_level(a, b)
}

pub spec fn Study.has_level_pair(self) -> Bool {
  any a in @options {
    any b in @options { @is_level(a, b) }
  }
}

pub spec fn Study.is_good_enough(self, option: Str) -> Bool {
  every other in @options { other == option or @clears_bar(option, other) }
}

// Whether `option` will come first, the next time that it's shown with `other`.
pub spec fn Study.goes_first(self, option: Str, other: Str) -> Bool {
  @numbers(option, other) returns (a, b) and @ledger.goes_first(a, b)
}

// Whether the study has a record of `next_pair` returning these two options.
pub spec fn Study.has_handed_out(self, option: Str, other: Str) -> Bool {
  @numbers(option, other) returns (a, b) and @ledger.order(a, b).is_handed_out()
}

pub spec fn Study.win_count(self, option: Str) -> Int {
  @options.count(other => @beats(option, other))
}

pub spec fn Study.confident_win_count(self, option: Str) -> Int {
  @options.count(other => @confidently_beats(option, other))
}

// The number of others that haven't confidently beaten `option`, which it could yet beat.
pub spec fn Study.possible_win_count(self, option: Str) -> Int {
  @options.count(other => other != option and not @confidently_beats(other, option))
}

// How many others `option` would beat if it lost all of its open pairs.
pub spec fn Study.worst_case_win_count(self, option: Str) -> Int {
  @options.count(other => @beats(option, other) and not @is_open(option, other))
}

// How many it would beat if it won them all.
pub spec fn Study.best_case_win_count(self, option: Str) -> Int {
  @options.count(other => @beats(option, other) or @is_open(option, other))
}

// Whether the pair is open, and `option` could yet beat more others than any option is sure to.
pub spec fn Study.could_matter(self, option: Str, other: Str) -> Bool {
  @is_open(option, other)
    and every rival in @options { @possible_win_count(option) > @confident_win_count(rival) }
}

// A pair's answers, and its showings and skips since the last of them. Those of one round, from any
// answer in the study to the next, count as one when it's over.
pub spec fn Study.attention(self, option: Str, other: Str) -> Int {
  if @numbers(option, other) returns (a, b) {
    @ledger.tally(a, b).answers() + @ledger.misses(a, b).count()
  } else {
    0
  }
}

pub spec fn Study.misses(self, option: Str, other: Str) -> Misses {
  if @numbers(option, other) returns (a, b) { @ledger.misses(a, b) } else { no_misses }
}

// The sum of an option's estimated chances against the others, in the units of strength.stet.
pub spec fn Study.strength(self, option: Str) -> Int {
  at = @options.find(option) else return 0
  ranking.strength_among(@ledger, at, @options.size)
}

pub spec fn Study.is_clearly_stronger(self, a: Str, b: Str) -> Bool {
  strength.is_clearly_stronger(@strength(a), @strength(b), @options.size)
}

pub spec fn Study.may_be_as_strong(self, a: Str, b: Str) -> Bool {
  strength.may_be_as_strong(@strength(a), @strength(b))
}

// Whether `a` would be recommended ahead of `b`. That goes by wins, and then by confident wins. If
// those are equal, `b` isn't clearly stronger, and if it may be as strong, it's the later one.
pub spec fn Study.goes_before(self, a: Str, b: Str) -> Bool {
  if @win_count(a) != @win_count(b) { return @win_count(a) > @win_count(b) }
  if @confident_win_count(a) != @confident_win_count(b) {
    return @confident_win_count(a) > @confident_win_count(b)
  }

  @numbers(a, b) returns (first, second)
    and not @is_clearly_stronger(b, a)
    and (not @may_be_as_strong(b, a) or first < second)
}

// Whether all that a row says of its option is true.
pub spec fn Study.is_standing(self, row: Standing) -> Bool {
  @options.has(row.option)
    and row.win_count == @win_count(row.option)
    and row.is_good_enough == @is_good_enough(row.option)
    and row.confidently_beats == @options.filter(other => @confidently_beats(row.option, other))
    and row.confidently_beaten_by == @options.filter(other => @confidently_beats(other, row.option))
    and row.level_with == @options.filter(other => @is_level(row.option, other))
    and @is_shortfall(row.option, row.shortfall)
}

// Whether this is the most by which one of an option's lower bounds is under 0.5, or 0 if none is.
pub spec fn Study.is_shortfall(self, option: Str, amount: F64) -> Bool {
  amount >= 0.0
    and (every other in @options {
      not (@bounds(option, other) returns range and 0.5 - range.low > amount)
    })
    and (amount == 0.0 or any other in @options {
      @bounds(option, other) returns range and 0.5 - range.low == amount
    })
}

pub spec fn Study.is_confidently_beaten(self, option: Str) -> Bool {
  any other in @options { @confidently_beats(other, option) }
}

pub spec fn Study.is_outright(self, option: Str) -> Bool {
  every other in @options { other == option or @confidently_beats(option, other) }
}

// Whether these are three or more different options, of which each confidently beats the next, and
// the last confidently beats the first.
pub spec fn Study.is_real(self, circle: Circle) -> Bool {
  names = circle.options
  names.size >= 3
    and are_distinct(names)
    and (every at in 1..names.size { @confidently_beats(names[at - 1], names[at]) })
    and @confidently_beats(names[names.size - 1], names[0])
}

// How many options the study began with.
pub spec fn Study.starting_count(self) -> Int { @ledger.start.option_count }

// Whether this is the study's confidence, and its bounds need the evidence that goes with that and
// with its starting count.
pub spec fn Study.is_held_to(self, confidence: Confidence) -> Bool {
  @ledger.is_held_to(confidence)
}

pub spec fn Pair.is_of(self, a: Str, b: Str) -> Bool {
  (@first == a and @second == b) or (@first == b and @second == a)
}

spec fn are_distinct(names: [Text]) -> Bool {
  every i in 0..names.size {
    every j in 0..i { names[i] != names[j] }
  }
}

// The rest say what a call changes, and what it leaves alone.

// Whether two studies have the same confidence, and share its risk among as many options.
pub spec fn Study.has_same_confidence(self, other: Study) -> Bool {
  @starting_count() == other.starting_count()
    and every level: Confidence { @is_held_to(level) == other.is_held_to(level) }
}

pub spec fn Study.has_same_margin(self, other: Study) -> Bool {
  identical(@margin(), other.margin())
}

// Whether two studies differ only in their skips, their margins and what they've shown.
pub spec fn Study.has_same_answers(self, other: Study) -> Bool {
  @options == other.options and @ledger.has_same_answers(other.ledger)
}

// Whether all that's known about a pair is the same in two studies.
pub spec fn Study.has_same_pair(self, other: Study, a: Str, b: Str) -> Bool {
  @has_same_tally(other, a, b)
    and @has_same_order(other, a, b)
    and @misses(a, b) == other.misses(a, b)
    and @attention(a, b) == other.attention(a, b)
}

pub spec fn Study.has_same_tally(self, other: Study, a: Str, b: Str) -> Bool {
  a == b or (@tally(a, b) returns now and other.tally(a, b) returns then and now == then)
}

pub spec fn Study.has_same_order(self, other: Study, a: Str, b: Str) -> Bool {
  not @has_turned(other, a, b) and @has_handed_out(a, b) == other.has_handed_out(a, b)
}

// Whether a pair will be shown the other way round from before.
pub spec fn Study.has_turned(self, before: Study, a: Str, b: Str) -> Bool {
  @goes_first(a, b) != before.goes_first(a, b)
}

// Whether a pair has one more miss than before.
pub spec fn Study.has_added_miss(self, before: Study, a: Str, b: Str) -> Bool {
  (now, then) = (@misses(a, b), before.misses(a, b))
  @attention(a, b) == before.attention(a, b) + 1
    and now.recent == then.recent + 1
    and now.streak == then.streak + Int(then.recent == 0)
}
