// The questions about one pair that haven't had an answer.
//
// A round is the time from one answer to the next, whichever pairs they're about. While it lasts,
// its questions may still be open, so they all count. But if nobody was answering anything, that
// says little about this pair, so once the round is over they count as one.

pub data Misses {
  // The rounds in which the pair was shown or skipped, since its own last answer.
  streak: Size,
  // Its showings and skips in the present round.
  recent: Size,
  // The rounds of its earlier streaks, apart from the last of each, which had its answer.
  overcome: Size,
}

pub const no_misses = Misses { streak: 0, recent: 0, overcome: 0 }

// The first of the recent ones is already in the streak.
pub fn Misses.count(self) -> Int { @streak + max(@recent - 1, 0) }

// Counts a showing or a skip.
internal fn Misses.add(edit self) {
  if @recent == 0 { @streak += 1 }
  @recent += 1
}

// Counts an answer about the pair.
internal fn Misses.end_streak(edit self) {
  overcome = Size.of(@overcome + max(@streak - 1, 0)) else panic("no count reaches 2^56")
  self = Misses { ..no_misses, overcome }
}
