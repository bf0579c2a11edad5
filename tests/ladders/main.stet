// Counts the answers that studies need on a ladder, when some of the questions are missed.
// test/ladders.sh builds and runs it.

import random { Rng }

import ../people { choose, ladder, shuffled_study }

const study_count = 41

data Audience {
  option_count: Size,
  margin: F64 = 0.0,
  // This many questions go unanswered at the start.
  outage: Int = 0,
  // The chance that any other question goes unanswered.
  chance_of_leaving: F64 = 0.0,
  leaves: Period = :throughout,
  // Whether each of those is reported as a skip.
  skips: Bool = false,
}

// When people leave, by the number of answers so far.
type Period = throughout | early | late | in_turns

fn Period.covers(self, answers: Int) -> Bool {
  match self {
    :throughout => true
    :early => answers < 60
    :late => answers >= 60
    :in_turns => answers % 10 == 0
  }
}

fn answers_needed(audience: Audience, edit rng: Rng) -> Int {
  var study = shuffled_study(audience.option_count, edit rng, audience.margin), answers = 0
  for _ in 0..audience.outage { _ = study.next_pair() }
  loop {
    pair = study.next_pair() else return answers
    if audience.leaves.covers(answers) and rng.chance(audience.chance_of_leaving) {
      if audience.skips { study.report(pair, :skip) }
      continue
    }

    study.report(pair, choose(edit rng, ladder(pair)))
    answers += 1
  }
}

fn median(audience: Audience) -> Int {
  var rng = random.new(1)
  List.filled_by(study_count, _ => answers_needed(audience, edit rng)).sorted()[study_count / 2]
}

fn check(audience: Audience, most: Int) {
  answers = median(audience)
  Console.print("{audience}: {answers} answers, of at most {most}")
  if answers > most { panic("expected fewer answers") }
}

fn main() {
  usual = median(Audience { option_count: 10, margin: 0.1 })
  check(Audience { option_count: 10, margin: 0.1, outage: 1000 }, usual * 3 / 2)

  // With every question answered, these are a tenth above medians of 412 and 703.
  for (option_count, most) in [(10, 453), (20, 773)] {
    check(Audience { option_count }, most)
    all_answered = median(Audience { option_count })
    for chance_of_leaving in [0.5, 0.9] {
      check(Audience { option_count, chance_of_leaving }, all_answered * 3 / 2)
    }
  }

  // It makes little difference how many questions are missed, when, or in which way.
  for option_count in [3, 6] {
    all_answered = median(Audience { option_count })
    for chance_of_leaving in [0.3, 0.7, 0.95] {
      for leaves in Period.all {
        for skips in [false, true] {
          check(Audience { option_count, chance_of_leaving, leaves, skips }, all_answered * 3 / 2)
        }
      }
    }
  }
}
