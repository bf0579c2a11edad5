// Runs studies in which questions are skipped or never answered. An outage is a run of
// questions of which none gets an answer.

import json
import pairwise { Answer, Pair, Study, Tally }
import random

import ./helpers {
  add, ask, earlier_letter, favoring, involves, pair_of, restored, run, study_of, study_with,
}
import ./people { numbers, shuffled_study }

// What becomes of a question that gets no answer.
type Miss = left | skipped

fn miss(edit study: Study, pair: Pair, how: Miss) {
  if how is :skipped { study.report(pair, :skip) }
}

fn run_outage(edit study: Study, length: Int, how: Miss) {
  for _ in 0..length { miss(edit study, study.next_pair() else break, how) }
}

test "a pair that's skipped gives way to another" {
  var study = study_of("abc")
  study.report(pair_of("ab"), :skip)
  expect ask(edit study) is not "ab" | "ba"
}

test "a pair that's mostly answered isn't put off by a few skips" {
  var study = study_with("abc", "ac ca bc cb ac ca bc cb ab ba", wins: 2)
  add(edit study, "ab", Tally { skips: 2 })
  expect ask(edit study) is "ab" | "ba"  // It has been asked six times, and the others eight.
}

test "skipped pairs take turns again once they're under an eighth of the average" {
  var study = study_of("abc")
  for _ in 0..20 {
    add(edit study, "ac bc", Tally { skips: 1 })
    add(edit study, "ab", Tally { ties: 20 })
  }

  expect ask(edit study) == "ab"
  add(edit study, "ab", Tally { ties: 200 })
  expect List.filled_by(4, _ => ask(edit study)) == ["ca", "bc", "ac", "cb"]
}

test "the best option is found after an outage in which every question was skipped" {
  var study = study_of("bca")
  run_outage(edit study, 60, :skipped)
  _ = run(edit study, 1000, pair => favoring("a", pair))
  expect study.outright_winner() == "a"
}

// How many questions there are for each of the six pairs.
type PerPair = Int where 0 <= it <= 40

test "an outright winner is found, whatever came first and whatever is said of the rest" (
  seed: u32,
  early: PerPair,
  early_answer: Answer?,
  about_the_rest: [Answer; 3],
) {
  var rng = random.new(seed), study = shuffled_study(4, edit rng)
  for _ in 0..6 * early {
    pair = study.next_pair() else break
    if early_answer is some(answer) { study.report(pair, answer) }
  }

  // That's 16 times the questions that it would take to ask about each pair in turn.
  _ = run(edit study, 16 * 6 * (early + 30), pair => {
    (a, b) = numbers(pair)
    if involves(pair, "0") { favoring("0", pair) } else { about_the_rest[a + b - 3] }
  })

  expect study.outright_winner() == "0"
}

test "after an outage with no answers, the favorite of three wins within 100" {
  var study = study_of("abc")
  run_outage(edit study, each(100, 1000), each(Miss.all))
  if each(false, true) { study = restored(study) }
  favorite = each("a", "b", "c")
  _ = run(edit study, 100, pair => favoring(favorite, pair))
  expect study.outright_winner() == favorite
}

test "an option that people go on skipping gets at most 20 of the first 60 questions" {
  var study = study_of("abcde"), about_e = 0
  _ = run(edit study, 60, pair => {
    if not involves(pair, "e") { return earlier_letter(pair) }
    about_e += 1
    :skip
  })

  expect about_e <= 20
}

type Length = Int where 0 <= it <= 2000

test "an outage costs few answers, whenever it comes and however long it is" (
  answers_before: u8,
  length: Length,
  misses: [Miss; 3],
  is_restored: Bool,
  place: u8,
  habits: [Answer; 6],
) {
  set_time_limit(120s)
  var quiet = study_of("abcd"), study = copy quiet
  favorite = quiet.options[place % 4]
  usual = run(edit quiet, 10_000, pair => by_habit(favorite, habits, pair))

  answers = run(edit study, answers_before % 40, pair => by_habit(favorite, habits, pair))
  for at in 0..length { run_outage(edit study, 1, misses[at % 3]) }
  if is_restored { study = restored(study) }
  _ = run(edit study, usual * 3 / 2 - answers, pair => by_habit(favorite, habits, pair))
  expect study.outright_winner() == favorite
}

// The position of a pair in the order ab, ac, bc, ad, and so on.
fn position(pair: Pair) -> Int {
  (a, b) = (Int(pair.first[0] - 'a'), Int(pair.second[0] - 'a'))
  max(a, b) * (max(a, b) - 1) / 2 + min(a, b)
}

// The favorite always wins. Each other pair has one answer, as if its earlier letter came first.
fn by_habit(favorite: Str, habits: [Answer], pair: Pair) -> Answer {
  if involves(pair, favorite) { return favoring(favorite, pair) }
  match habits[position(pair)] {
    :first => earlier_letter(pair)
    :second => earlier_letter(Pair { first: pair.second, second: pair.first })
    :tie | :skip => :tie
  }
}

test "a study that an older version saved while one pair took every question recovers" {
  var study = json.decode_strict<Study>(
    `{"options":["a","b","c"],"confidence":0.95,"margin":0,"pairs":[[],`
      + `[{"wins":0,"losses":0,"ties":0,"skips":0,"showings":334}],`
      + `[{"wins":0,"losses":0,"ties":500,"skips":0,"showings":833},`
      + `{"wins":0,"losses":0,"ties":0,"skips":0,"showings":333}]]}`
  )

  _ = run(edit study, 30, pair => favoring("b", pair))
  expect study.outright_winner() == "b"
}

test "an option that stops getting answers is put off, whatever came before" {
  var study = study_of("abcde"), about_broken = 0
  _ = run(edit study, each(0, 10, 40), _ => :tie)
  run_outage(edit study, each(0, 1000), each(Miss.all))
  broken = each("a", "e")
  how = each(Miss.all)
  for _ in 0..60 {
    pair = study.next_pair() else break
    if involves(pair, broken) {
      about_broken += 1
      miss(edit study, pair, how)
    } else {
      study.report(pair, earlier_letter(pair))
    }
  }

  expect about_broken <= 20
}

test "an option that's mostly skipped gets less than an even share of the questions" {
  var study = study_of("abcde"), about_e = 0
  one_in = each(5, 10)
  _ = run(edit study, 60, pair => {
    if not involves(pair, "e") { return earlier_letter(pair) }
    about_e += 1
    if about_e % one_in == 0 { earlier_letter(pair) } else { :skip }
  })

  expect about_e < 24  // It's in four of the ten pairs.
}

test "open questions are spread over the pairs, while others are being answered" {
  var study = study_of("abcde"), open = List<Pair>()
  run_outage(edit study, each(0, 1000), each(Miss.all))
  (at_once, most) = each((2, 1), (5, 2), (8, 4))
  for _ in 0..200 {
    pair = study.next_pair() else panic("ties settle nothing")
    expect open.count(other => position(other) == position(pair)) < most
    open.push(pair)
    if open.size == at_once { study.report(open.remove(0), :tie) }
  }
}

// What always becomes of a question about one pair. It may be followed by the caller's own report
// on a pair that's already decided, which ends the round.
data Habit { missed: Miss?, ends_round: Bool }

test "no pair takes every question, whichever are answered" (habits: [Habit; 6], outage: Length) {
  set_time_limit(120s)
  decided = Pair { first: "c", second: "d" }
  var study = study_of("abcd")
  for _ in 0..20 { study.report(decided, :first) }
  run_outage(edit study, outage, :left)

  // The other five pairs stay open, and each has to go on getting questions.
  var asked = [0; 5]
  for _ in 0..5000 {
    pair = study.next_pair() else panic("ties settle nothing")
    habit = habits[position(pair)]
    if habit.missed is some(how) { miss(edit study, pair, how) } else { study.report(pair, :tie) }
    if habit.ends_round { study.report(decided, :first) }
    asked[position(pair)] += 1
    if asked.all(count => count >= 15) { break }
  }

  expect asked.all(count => count >= 15)
}
