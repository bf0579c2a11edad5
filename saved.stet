// The form in which a study is saved. Nothing here has a default, so that a damaged field is
// refused and isn't read as 0.

import ./bounds { Confidence }
import ./ledger { Ledger }
import ./tally { Tally }

// Many JSON readers round a larger number, and this leaves a restored study room to go on counting.
const max_count = 1 << 53

// `pairs[later][earlier]` is the pair of those two options, as the earlier one sees it.
pub data SavedStudy { options: List<Text>, confidence: Confidence, pairs: List<List<SavedPair>> }
pub data SavedPair { wins: Size, losses: Size, ties: Size, skips: Size, showings: Size }

pub fn pairs_of(ledger: Ledger) -> List<List<SavedPair>> {
  List.filled_by(ledger.size(), later => List.filled_by(later, earlier => {
    Tally { wins, losses, ties, skips } = ledger.tally(earlier, later)
    SavedPair { wins, losses, ties, skips, showings: ledger.showings(earlier, later) }
  }))
}

// Whether there's exactly one entry for each pair of options.
fn SavedStudy.has_every_pair(self) -> Bool {
  if @pairs.size != @options.size { return false }
  for later, row in @pairs {
    if row.size != later { return false }
  }

  true
}

// Returns none if the pairs don't match the options, or a count is too large.
pub fn ledger_of(study: SavedStudy) -> Ledger? {
  claim if result is some(ledger) { ledger.size() == study.options.size }

  if not study.has_every_pair() { return none }
  var ledger = Ledger.new(study.options.size, study.confidence)
  for later, row in study.pairs {
    for earlier, pair in row {
      SavedPair { wins, losses, ties, skips, showings } = pair
      if [wins, losses, ties, skips, showings].any(count => count > max_count) { return none }
      ledger.restore(earlier, later, Tally { wins, losses, ties, skips }, showings)
    }
  }

  ledger
}
