// Which way round a pair is shown next. Its two orders take turns, and the turns are numbered from
// 0, so a pair is in the order that it started in on each even turn.
//
// Until a pair is first handed out, its turn goes by the reports on it, since the caller may draw
// its questions from copies that aren't saved. From then on, only showings move it on.

import ./tally { Tally }

// The pair's next turn, once it has been handed out. That's never turn 0, so 0 stands for none. An
// optional would make every entry larger, and a study of 1,000 options 5% to 15% slower.
pub type Order { turn: Size }

pub const never_handed_out = Order { turn: 0 }

pub fn Order.is_handed_out(self) -> Bool { self != never_handed_out }

// The next turn of a pair that has this tally.
pub fn Order.next_turn(self, tally: Tally) -> Size {
  if @is_handed_out() { @turn } else { (tally.answers() + tally.skips) % 2 }
}

pub fn Order.after_showing(self, tally: Tally) -> Order {
  Order { turn: Size.of(@next_turn(tally) + 1) else panic("no count reaches 2^56") }
}

// A save calls this number "showings". It's how often the pair has been handed out, plus one if
// the first of those came after an odd number of reports.
pub fn Order.to_saved(self) -> Size { @turn }

pub fn Order.from_saved(showings: Size) -> Order { Order { turn: showings } }
