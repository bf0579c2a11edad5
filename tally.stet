// What people have said about one pair of options.

// What a person said when they were shown two options.
pub type Answer = first | second | tie | skip

// How one option has fared against another.
pub data Tally { wins: Size = 0, losses: Size = 0, ties: Size = 0, skips: Size = 0 }

// The number of wins, losses and ties. A skip says nothing about the options, so it's left out.
pub fn Tally.answers(self) -> Int { @wins + @losses + @ties }

// How many more wins than losses there are, which is negative if there are fewer.
pub fn Tally.lead(self) -> Int { @wins - @losses }

// The estimated chance of being preferred. It starts from one imaginary win and one imaginary loss,
// so that it's 0.5 with no answers, and a single answer doesn't make it certain.
pub fn Tally.estimate(self) -> F64 { 0.5 + F64(@lead()) / (2.0 * F64(@answers() + 2)) }

// The same results, as the other option sees them.
pub fn Tally.mirrored(self) -> Tally { Tally { ..self, wins: @losses, losses: @wins } }

// Adds an answer to the tally of the option that was shown first.
internal fn Tally.add(edit self, answer: Answer) {
  match answer {
    :first => @wins += 1
    :second => @losses += 1
    :tie => @ties += 1
    :skip => @skips += 1
  }
}

pub spec fn Tally.has_same_answers(self, other: Tally) -> Bool {
  @wins == other.wins and @losses == other.losses and @ties == other.ties
}
