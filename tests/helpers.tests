// Helpers that the tests share. Options have one-letter names, so that a pair can be written as
// "ab", which is a and then b.

import json
import pairwise { Answer, Outcome, Pair, Study, Tally, Verdict }

// A new study, with an option for each letter.
pub fn study_of(letters: Str, margin: F64 = 0.0) -> Study {
  Study.new(letters.char_list().map(letter => "{letter}"), margin: margin)
}

// A study in which the first option of each pair has that many wins over the second.
pub fn study_with(letters: Str, pairs: Str, wins: Size) -> Study {
  var study = study_of(letters)
  add(edit study, pairs, Tally { wins })
  study
}

pub fn pair_of(names: Str) -> Pair { Pair { first: names[..1], second: names[1..] } }

// Reports the same results for each of some pairs, such as "ab bc", as its first option sees them.
pub fn add(edit study: Study, pairs: Str, results: Tally) {
  for names in pairs.words() {
    pair = pair_of(names)
    for _ in 0..results.wins { study.report(pair, :first) }
    for _ in 0..results.losses { study.report(pair, :second) }
    for _ in 0..results.ties { study.report(pair, :tie) }
    for _ in 0..results.skips { study.report(pair, :skip) }
  }
}

// The next question in the order that it's shown, such as "ba", or else "none".
pub fn ask(edit study: Study) -> Text {
  pair = study.next_pair() else return "none"
  pair.first + pair.second
}

// Asks until the study is settled or the budget is spent, and returns the number of questions.
pub fn run(edit study: Study, budget: Int, answer: fn(Pair) -> Answer) -> Int {
  for asked in 0..budget {
    pair = study.next_pair() else return asked
    study.report(pair, answer(pair))
  }

  budget
}

// The answer of someone who always prefers the earlier letter.
pub fn earlier_letter(pair: Pair) -> Answer {
  if pair.first < pair.second { :first } else { :second }
}

// The answer of someone who always prefers one option, and ties the rest.
pub fn favoring(favorite: Str, pair: Pair) -> Answer {
  if pair.first == favorite { :first } else if pair.second == favorite { :second } else { :tie }
}

pub fn involves(pair: Pair, option: Str) -> Bool { pair.first == option or pair.second == option }

// Saves a study, and loads it in the way that README.md shows.
pub fn restored(study: Study) -> Study { json.decode_strict<Study>(json.encode(study)) }

pub fn verdict(option: Str, take outcome: Outcome) -> Verdict { Verdict { option, outcome } }
