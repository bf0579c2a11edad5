// The form in which a study is saved. Only the margin, the start and the misses have defaults,
// since older saves lack them. Any other field that's damaged is refused, and isn't read as 0.

import ./bounds { Confidence }
import ./ledger { Ledger, Margin, Start }
import ./misses { Misses }
import ./order { Order }
import ./tally { Tally }

// Many JSON readers round a larger number, and this leaves a restored study room to go on counting.
const max_count = 1 << 53

// `pairs[later][earlier]` is the pair of those two options, as the earlier one sees it.
pub data SavedStudy {
  options: List<Text>,
  confidence: Confidence,
  margin: Margin = 0.0,
  // This is left out until an option is withdrawn.
  start: Start? = none,
  pairs: List<List<SavedPair>>,
}

pub data SavedPair {
  wins: Size,
  losses: Size,
  ties: Size,
  skips: Size,
  // This holds the pair's order of showing, and may be one too high as a count. See order.stet.
  showings: Size,
  // This is left out if it's what the other counts imply.
  misses: Misses? = none,
}

// With no record of when a pair's questions went unanswered, they're all taken to be recent.
fn implied_misses(tally: Tally, showings: Size) -> Misses {
  recent = max(showings - tally.answers(), tally.skips)
  Misses { streak: min(recent, 1), recent, overcome: 0 }
}

pub fn start_of(ledger: Ledger) -> Start? {
  if ledger.start == Start.new(ledger.size()) { none } else { ledger.start }
}

pub fn pairs_of(ledger: Ledger) -> List<List<SavedPair>> {
  claim are_pairs_of(result, ledger)

  List.filled_by(ledger.size(), later => List.filled_by(later, earlier => {
    SavedPair.of(
      ledger.tally(earlier, later),
      ledger.order(earlier, later).to_saved(),
      ledger.misses(earlier, later),
    )
  }))
}

fn SavedPair.of(tally: Tally, showings: Size, misses: Misses) -> SavedPair {
  Tally { wins, losses, ties, skips } = tally
  is_implied = misses == implied_misses(tally, showings)
  SavedPair { wins, losses, ties, skips, showings, misses: if is_implied { none } else { misses } }
}

// Whether there's exactly one entry for each pair of options.
fn SavedStudy.has_every_pair(self) -> Bool {
  if @pairs.size != @options.size { return false }
  for later, row in @pairs {
    if row.size != later { return false }
  }

  true
}

// Whether a start has a place for each option, in order, among those that it began with.
fn has_every_place(start: Start, option_count: Size) -> Bool {
  if start.places.size != option_count or start.option_count < option_count { return false }
  for at, place in start.places {
    if place >= start.option_count or (at > 0 and place <= start.places[at - 1]) { return false }
  }

  true
}

// Returns none if the pairs or the start don't match the options, or a count is too large.
pub fn ledger_of(study: SavedStudy) -> Ledger? {
  claim (result is not none) == study.is_complete()
  claim if result is some(ledger) { ledger.size() == study.options.size }
  claim if result is some(ledger) { identical(ledger.margin, study.margin) }
  claim if result is some(ledger) {
    ledger.start == (study.start else Start.new(study.options.size))
  }

  claim if result is some(ledger) {
    ledger.is_held_to(study.confidence) and are_pairs_of(study.pairs, ledger)
  }

  if not study.has_every_pair() { return none }
  start = study.start else Start.new(study.options.size)
  if not has_every_place(start, study.options.size) { return none }
  var ledger = Ledger.from_start(start, study.confidence, study.margin)
  for later, row in study.pairs {
    invariant ledger.size() == study.options.size and ledger.is_held_to(study.confidence)
    invariant every b in 0..later {
      every a in 0..b {
        study.pairs[b][a].fits() and study.pairs[b][a].is_of(ledger, a, b)
      }
    }

    for earlier, pair in row {
      invariant every a in 0..earlier { row[a].fits() and row[a].is_of(ledger, a, later) }

      SavedPair { wins, losses, ties, skips, showings, .. } = pair
      tally = Tally { wins, losses, ties, skips }
      misses = pair.misses else implied_misses(tally, showings)
      counts = [wins, losses, ties, skips, showings, misses.streak, misses.recent, misses.overcome]
      if counts.any(count => count > max_count) { return none }
      ledger.restore(earlier, later, tally, Order.from_saved(showings), misses)
    }
  }

  ledger
}

// The claims above are written in terms of these definitions.

// Whether there's one entry for each pair of options, none has a count above 2^53, and any start
// matches the options.
pub spec fn SavedStudy.is_complete(self) -> Bool {
  if @start is some(start) and not start.is_start_of(@options.size) { return false }
  @pairs.size == @options.size and every later, row in @pairs {
    row.size == later and every pair in row { pair.fits() }
  }
}

pub spec fn SavedPair.fits(self) -> Bool {
  @wins <= 1 << 53
    and @losses <= 1 << 53
    and @ties <= 1 << 53
    and @skips <= 1 << 53
    and @showings <= 1 << 53
    and (if @misses is some(misses) {
      misses.streak <= 1 << 53 and misses.recent <= 1 << 53 and misses.overcome <= 1 << 53
    } else {
      true
    })
}

pub spec fn are_pairs_of(pairs: [List<SavedPair>], ledger: Ledger) -> Bool {
  pairs.size == ledger.size() and every later, row in pairs {
    row.size == later and every earlier, pair in row { pair.is_of(ledger, earlier, later) }
  }
}

spec fn SavedPair.is_of(self, ledger: Ledger, earlier: Int, later: Int) -> Bool {
  ledger.is_pair(earlier, later)
    and ledger.tally(earlier, later)
      == Tally { wins: @wins, losses: @losses, ties: @ties, skips: @skips }
    and ledger.order(earlier, later) == Order.from_saved(@showings)
    and ledger.misses(earlier, later)
      == (@misses else implied_misses(ledger.tally(earlier, later), @showings))
}
