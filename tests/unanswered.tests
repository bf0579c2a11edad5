// Runs studies in which questions are skipped or never answered. Options have one-letter names.

import json
import pairwise { Answer, Pair, Study }

// What becomes of a question that gets no answer.
type Miss = left | skipped

fn study_of(letters: Str) -> Study { Study.new(letters.char_list().map(letter => "{letter}")) }

fn miss(edit study: Study, pair: Pair, how: Miss) {
  if how is :skipped { study.report(pair, :skip) }
}

fn run_spell(edit study: Study, length: Int, how: Miss) {
  for _ in 0..length { miss(edit study, study.next_pair() else break, how) }
}

// Answers until the study is settled or the budget is spent, and returns the number of answers.
fn run(edit study: Study, budget: Int, answer: fn(Pair) -> Answer) -> Int {
  for asked in 0..budget {
    pair = study.next_pair() else return asked
    study.report(pair, answer(pair))
  }

  budget
}

fn favoring(favorite: Str, pair: Pair) -> Answer {
  if pair.first == favorite { :first } else if pair.second == favorite { :second } else { :tie }
}

fn earlier_letter(pair: Pair) -> Answer {
  if pair.first < pair.second { :first } else { :second }
}

test "after a spell with no answers, the favorite of three wins within 100" {
  var study = study_of("abc")
  run_spell(edit study, each(100, 1000), each(Miss.all))
  if each(false, true) { study = json.decode<Study>(json.encode(study)) }
  favorite = each("a", "b", "c")
  _ = run(edit study, 100, pair => favoring(favorite, pair))
  expect study.outright_winner() == favorite
}

test "an option that people go on skipping gets at most 20 of the first 60 questions" {
  var study = study_of("abcde"), about_e = 0
  _ = run(edit study, 60, pair => {
    if pair.first != "e" and pair.second != "e" { return earlier_letter(pair) }
    about_e += 1
    :skip
  })

  expect about_e <= 20
}

type Length = Int where 0 <= it <= 2000

test "a spell costs few answers, whenever it comes and however long it is" (
  answers_before: u8,
  length: Length,
  misses: [Miss; 3],
  is_restored: Bool,
  place: u8,
  habits: [Answer; 6],
) {
  set_time_limit(120s)
  var quiet = study_of("abcd"), study = copy quiet
  favorite = quiet.options[place % 4]
  usual = run(edit quiet, 10_000, pair => by_habit(favorite, habits, pair))

  answers = run(edit study, answers_before % 40, pair => by_habit(favorite, habits, pair))
  for at in 0..length { run_spell(edit study, 1, misses[at % 3]) }
  if is_restored { study = json.decode<Study>(json.encode(study)) }
  _ = run(edit study, usual * 3 / 2 - answers, pair => by_habit(favorite, habits, pair))
  expect study.outright_winner() == favorite
}

// The position of a pair in the order ab, ac, bc, ad, and so on.
fn position(pair: Pair) -> Int {
  (a, b) = (Int(pair.first[0] - 'a'), Int(pair.second[0] - 'a'))
  max(a, b) * (max(a, b) - 1) / 2 + min(a, b)
}

// The favorite always wins. Each other pair has one answer, as if its earlier letter came first.
fn by_habit(favorite: Str, habits: [Answer], pair: Pair) -> Answer {
  if pair.first == favorite or pair.second == favorite { return favoring(favorite, pair) }
  match habits[position(pair)] {
    :first => earlier_letter(pair)
    :second => earlier_letter(Pair { first: pair.second, second: pair.first })
    :tie | :skip => :tie
  }
}
