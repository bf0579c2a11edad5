// What people have said about one pair of options.

import ./strength { certainty }

// What a person said when they were shown two options.
pub type Answer = first | second | tie | skip

// How one option has fared against another.
pub data Tally { wins: Size = 0, losses: Size = 0, ties: Size = 0, skips: Size = 0 }

// The number of wins, losses and ties. A skip says nothing about the options, so it's left out.
pub fn Tally.answers(self) -> Int { @wins + @losses + @ties }

// How many more wins than losses there are, which is negative if there are fewer.
pub fn Tally.lead(self) -> Int { @wins - @losses }

// The estimated lead for each answer, as a numerator and a denominator. It starts from one
// imaginary win and one imaginary loss, so that a single answer doesn't make it certain.
fn Tally.edge(self) -> (Int, Int) { (@lead(), @answers() + 2) }

// The estimated chance of being preferred, which is 0.5 plus half of the edge.
pub fn Tally.estimate(self) -> F64 {
  (lead, answers) = @edge()
  0.5 + F64(lead) / (2.0 * F64(answers))
}

// The same chance as a whole number out of `certainty`, rounded down.
internal fn Tally.whole_estimate(self) -> i128 {
  claim 0 <= result <= certainty

  (lead, answers) = @edge()
  i128(answers + lead) * (certainty / 2) / answers
}

// The same results, as the other option sees them.
pub fn Tally.mirrored(self) -> Tally { Tally { ..self, wins: @losses, losses: @wins } }

// Adds an answer to the tally of the option that was shown first.
internal fn Tally.add(edit self, answer: Answer) {
  match answer {
    :first => @wins += 1
    :second => @losses += 1
    :tie => @ties += 1
    :skip => @skips += 1
  }
}

pub spec fn Tally.has_same_answers(self, other: Tally) -> Bool {
  @wins == other.wins and @losses == other.losses and @ties == other.ties
}
