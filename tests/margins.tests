import json
import pairwise { Answer, Outcome, Pair, Study, Verdict }

test "a margin is 0 by default, and can be given at the start or later" {
  margin = each(0.0, -0.0, 5e-324, 0.1, 0.49999999999999994)
  expect Study.new(["a", "b"], margin: margin).margin() == margin

  var study = Study.new(["a", "b"])
  expect study.margin() == 0.0
  study.set_margin(margin)
  expect study.margin() == margin
  expect json.decode<Study>(json.encode(study)).margin() == margin
}

test "any other margin is refused, and changes nothing" {
  margin = each(-0.1, -5e-324, 0.5, 0.0 / 0.0, F64.infinity())
  expect Study.new(["a", "b"], margin: margin) fails :invalid_margin

  var study = Study.new(["a", "b"], margin: 0.1)
  expect study.set_margin(margin) fails :invalid_margin
  expect study.margin() == 0.1
}

// A study of options with one-letter names, at a margin of 0.1.
fn study_of(letters: Str) -> Study {
  Study.new(letters.char_list().map(letter => "{letter}"), margin: 0.1)
}

// Adds answers about two options, such as "ab".
fn add(edit study: Study, names: Str, answer: Answer, count: Int) {
  for _ in 0..count {
    study.report(Pair { first: names[..1], second: names[1..] }, answer)
  }
}

fn score(edit study: Study, names: Str, wins: Int, losses: Int) {
  add(edit study, names, :first, wins)
  add(edit study, names, :second, losses)
}

// The two options of the next question in alphabetical order, such as "ab".
fn ask(edit study: Study) -> Text {
  pair = study.next_pair() else return "none"
  [pair.first, pair.second].sorted().join("")
}

fn verdict(option: Str, take outcome: Outcome) -> Verdict { Verdict { option, outcome } }

test "a study stops when its best option is good enough, and goes on if the margin is taken away" {
  var study = study_of("ab")
  score(edit study, "ab", 6, 0)
  expect not study.is_settled() and study.verdict() == verdict("a", :unfinished)

  score(edit study, "ab", 1, 0)
  expect study.is_settled() and ask(edit study) == "none" and study.outright_winner() is none
  expect study.verdict() == verdict("a", :good_enough)
  expect study.standings()[0].shortfall.to_fixed(3) == "0.087"

  study.set_margin(0.0)
  expect not study.is_settled() and ask(edit study) == "ab"
  expect study.verdict() == verdict("a", :unfinished)

  score(edit study, "ab", 3, 0)
  study.set_margin(each(0.0, 0.1))
  expect study.is_settled() and study.outright_winner() == "a"
  expect study.verdict() == verdict("a", :outright_winner)
  expect study.standings()[0].shortfall == 0.0
}

test "a study whose best two options always tie settles within 215 questions" {
  var study = study_of("abcde")
  for _ in 0..215 {
    pair = study.next_pair() else break
    is_tie = pair.first < "c" and pair.second < "c"
    study.report(
      pair,
      if is_tie { :tie } else if pair.first < pair.second { :first } else { :second },
    )
  }

  expect study.is_settled() and study.recommendation() is "a" | "b"
  expect study.verdict().outcome == :good_enough
}

test "ties make a pair level where luck wouldn't, and skips never do" {
  (letters, answer, count, is_level) = each(
    ("abcde", Answer.tie, 80, true),
    ("abcde", Answer.skip, 80, false),
    ("abcdefghijklmnopqrst", Answer.tie, 30, false),
  )

  var study = study_of(letters)
  add(edit study, "ab", answer, count)
  expect study.standings()[0].level_with == if is_level { ["b"] } else { [] }
}

test "ties don't hold back a clear preference, at any margin" {
  var study = study_of("abcde")
  study.set_margin(each(0.0, 0.1, 0.49))
  score(edit study, "ab", 25, 0)
  add(edit study, "ab", :tie, 60)
  expect study.standings()[0].confidently_beats == ["b"] and study.standings()[0].level_with == []
}

test "a level pair isn't asked about, until reports or a smaller margin reopen it" {
  var study = study_of("abcde")
  add(edit study, "ab", :tie, 80)
  expect not List.filled_by(2000, _ => ask(edit study)).has("ab")

  if each(false, true) { score(edit study, "ab", 10, 0) } else { study.set_margin(0.05) }
  expect List.filled_by(2000, _ => ask(edit study)).has("ab")
}

test "with a wide margin, a tie doesn't count against an option" {
  // Only a has tied, only d has lost, and a's pair with d has been asked less than b's.
  (margin, expected) = each((0.0, "bd"), (0.2, "ad"))
  var study = study_of("abcd")
  study.set_margin(margin)
  for names in ["bc", "cd"] { score(edit study, names, 20, 0) }
  add(edit study, "ac", :tie, 80)
  add(edit study, "ab", :tie, 4)
  add(edit study, "bd", :tie, 1)
  for names in ["ad", "bd"] { score(edit study, names, 1, 1) }
  expect ask(edit study) == expected
}

test "the recommended option's open pair is asked about, though it can't gain a win by it" {
  // a leads on its confident win. b is sure of as many wins as a can hope for, through level pairs.
  var study = study_of("abcd")
  for names in ["bc", "bd", "cd"] { add(edit study, names, :tie, 80) }
  for names in ["bc", "bd", "ad"] { score(edit study, names, 1, 0) }
  add(edit study, "ab", :tie, 80)
  score(edit study, "ac", 20, 0)
  expect study.recommendation() == "a" and not study.is_settled() and ask(edit study) == "ad"
}

// c leads a by a hair, which would close a circle if it were confident.
fn nearly_a_circle() -> Study {
  var study = study_of("abc")
  score(edit study, "ab", 20, 0)
  score(edit study, "bc", 20, 0)
  score(edit study, "ca", 501, 499)
  study
}

test "an option can be good enough though it's behind in a level pair" {
  var study = nearly_a_circle()
  expect study.is_settled() and study.circles() == []
  expect study.verdict() == verdict("a", :good_enough)

  study.set_margin(0.05)
  expect not study.is_settled() and ask(edit study) == "ac"
  expect study.verdict() == verdict("a", :unfinished)
}

test "the standings of three options that each beat one other" {
  rows = nearly_a_circle().standings()
  expect rows.map(row => row.option) == ["a", "b", "c"]
  expect rows.map(row => row.win_count) == [1, 1, 1]
  expect rows.map(row => row.is_good_enough) == [true, false, false]
  expect rows.map(row => row.confidently_beats) == [["b"], ["c"], []]
  expect rows.map(row => row.confidently_beaten_by) == [[], ["a"], ["b"]]
  expect rows.map(row => row.level_with) == [["c"], [], ["a"]]
  expect rows[0].shortfall.to_fixed(3) == "0.061"
}

test "a restored study has the same margin, verdict and standings" {
  study = nearly_a_circle()
  restored = json.decode<Study>(json.encode(study))
  expect restored.margin() == 0.1 and restored.verdict() == study.verdict()
  expect restored.standings() == study.standings()
}

// a beats the most others, but b beats a, and is even with the rest.
fn beaten_leader() -> Study {
  var study = study_of("abcd")
  for names in ["ba", "ac", "ad", "cd"] { score(edit study, names, 20, 0) }
  for names in ["bc", "bd"] { score(edit study, names, 500, 500) }
  study
}

test "level pairs can settle a study that has no winner and no circle" {
  var study = beaten_leader()
  expect study.is_settled() and study.circles() == []
  expect study.verdict() == verdict("a", :no_clear_winner(["b"]))

  study.set_margin(0.0)
  expect not study.is_settled() and study.verdict() == verdict("a", :unfinished)
}

test "an option that's good enough needn't lead the standings" {
  rows = beaten_leader().standings()
  expect rows.map(row => row.option) == ["a", "b", "c", "d"]
  expect rows.map(row => row.is_good_enough) == [false, true, false, false]
  expect rows[1].level_with == ["c", "d"]
}

test "an option that's narrowly beaten can be good enough, and its circle is still shown" {
  var study = study_of("abc")
  score(edit study, "ab", 5300, 4700)
  score(edit study, "bc", 30, 0)
  score(edit study, "ca", 20, 0)
  (margin, outcome) = each((0.1, Outcome.good_enough), (0.0, Outcome.no_clear_winner(["a"])))
  study.set_margin(margin)
  expect study.verdict() == verdict("b", outcome)
  expect study.circles().map(circle => "{circle}") == ["b > c > a > b"]
}

test "no clear winner names every option that confidently beats the recommended one" {
  // Each option beats the next two, so all five are equal.
  var study = study_of("abcde")
  for names in "ab ac bc bd cd ce de da ea eb".words() { score(edit study, names, 20, 0) }
  score(edit study, "ab", 20, 0)
  expect study.verdict() == verdict("a", :no_clear_winner(["d", "e"]))
}
