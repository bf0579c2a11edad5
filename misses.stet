// The questions about one pair that haven't had an answer. A showing is a miss until it's answered,
// and a skip is one too.
//
// A round is the time from one answer to the next, whichever pairs they're about. While it lasts,
// its questions may still be open, so they all count. But if nobody was answering anything, that
// says little about this pair, so once the round is over they count as one.

pub data Misses {
  // The rounds in which the pair was shown or skipped, since its own last answer.
  streak: Size,
  // Its showings and skips in the present round.
  recent: Size,
  // The rounds in which it was missed, and after which it was answered all the same. These aren't
  // held against it. `choice.answer_rate` uses them to tell how often a miss is only bad luck.
  overcome: Size,
}

pub const no_misses = Misses { streak: 0, recent: 0, overcome: 0 }

// The first of the recent ones is already in the streak.
pub fn Misses.count(self) -> Int { @streak + max(@recent - 1, 0) }

// A pair's misses as they stood in some round, so that an answer needn't visit every pair to end
// one. They may be out of date, so the only way to read them is to say which round it is now.
pub type DatedMisses { misses: Misses, pub readonly round: Size }

pub fn DatedMisses.new(misses: Misses, round: Size) -> DatedMisses { DatedMisses { misses, round } }

pub fn DatedMisses.in_round(self, round: Size) -> Misses {
  if @round == round { @misses } else { Misses { ..@misses, recent: 0 } }
}

// Counts a showing or a skip.
internal fn DatedMisses.add(edit self, round: Size) {
  var misses = @in_round(round)
  if misses.recent == 0 { misses.streak += 1 }
  misses.recent += 1
  self = DatedMisses { misses, round }
}

// Counts an answer about the pair, which is taken to be for the streak's last round. Only the
// recent misses can be out of date, and this clears those, so it needn't know which round it is.
internal fn DatedMisses.end_streak(edit self) {
  Misses { streak, overcome, .. } = @misses
  total = Size.of(overcome + max(streak - 1, 0)) else panic("no count reaches 2^56")
  @misses = Misses { ..no_misses, overcome: total }
}
