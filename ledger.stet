// The results for every pair of options. Options are numbered from 0.

import ./bounds { Bounds, Confidence, evidence_needed }
import ./tally { Answer, Tally }

// Each pair is stored once, so its two sides can't disagree. For `lower < higher`, the pair is at
// `rows[higher][lower]`, as `lower` sees it.
pub type Ledger { rows: List<List<Tally>>, pub readonly evidence: F64 }
  claim every higher, row in @rows { row.size == higher }

pub fn Ledger.new(option_count: Size, confidence: Confidence) -> Ledger {
  claim result.size() == option_count

  Ledger {
    rows: List.filled_by(option_count, higher => List.filled(higher, Tally {})),
    evidence: evidence_needed(confidence, option_count),
  }
}

// The number of options.
pub fn Ledger.size(self) -> Size { @rows.size }

pub fn Ledger.is_pair(self, a: Int, b: Int) -> Bool {
  0 <= a < @size() and 0 <= b < @size() and a != b
}

// How `option` has fared against `other`.
pub fn Ledger.tally(self, option: Int, other: Int) -> Tally {
  require @is_pair(option, other)

  if option < other { @rows[other][option] } else { @rows[option][other].mirrored() }
}

pub fn Ledger.bounds(self, option: Int, other: Int) -> Bounds {
  require @is_pair(option, other)

  Bounds.of(@tally(option, other), @evidence)
}

// Whether `option` has won against `other` more often than it has lost.
pub fn Ledger.beats(self, option: Int, other: Int) -> Bool {
  @is_pair(option, other) and @tally(option, other).lead() > 0
}

pub fn Ledger.confidently_beats(self, option: Int, other: Int) -> Bool {
  claim if result { @beats(option, other) }

  @is_pair(option, other) and @bounds(option, other).low > 0.5
}

pub fn Ledger.record(edit self, first: Int, second: Int, answer: Answer) {
  require @is_pair(first, second)

  tally = @tally(first, second).after(answer)
  if first < second {
    @rows[second][first] = tally
  } else {
    @rows[first][second] = tally.mirrored()
  }
}
