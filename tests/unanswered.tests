// Runs studies in which questions are skipped or never answered. Options have one-letter names.

import json
import pairwise { Answer, Pair, Study }

// What becomes of a question that gets no answer.
type Miss = left | skipped

fn study_of(letters: Str) -> Study { Study.new(letters.char_list().map(letter => "{letter}")) }

fn miss(edit study: Study, pair: Pair, how: Miss) {
  if how is :skipped { study.report(pair, :skip) }
}

fn run_spell(edit study: Study, length: Int, how: Miss) {
  for _ in 0..length { miss(edit study, study.next_pair() else break, how) }
}

// Answers until the study is settled or the budget is spent, and returns the number of answers.
fn run(edit study: Study, budget: Int, answer: fn(Pair) -> Answer) -> Int {
  for asked in 0..budget {
    pair = study.next_pair() else return asked
    study.report(pair, answer(pair))
  }

  budget
}

fn favoring(favorite: Str, pair: Pair) -> Answer {
  if pair.first == favorite { :first } else if pair.second == favorite { :second } else { :tie }
}

fn earlier_letter(pair: Pair) -> Answer {
  if pair.first < pair.second { :first } else { :second }
}

test "after a spell with no answers, the favorite of three wins within 100" {
  var study = study_of("abc")
  run_spell(edit study, each(100, 1000), each(Miss.all))
  if each(false, true) { study = json.decode<Study>(json.encode(study)) }
  favorite = each("a", "b", "c")
  _ = run(edit study, 100, pair => favoring(favorite, pair))
  expect study.outright_winner() == favorite
}

test "an option that people go on skipping gets at most 20 of the first 60 questions" {
  var study = study_of("abcde"), about_e = 0
  _ = run(edit study, 60, pair => {
    if pair.first != "e" and pair.second != "e" { return earlier_letter(pair) }
    about_e += 1
    :skip
  })

  expect about_e <= 20
}
