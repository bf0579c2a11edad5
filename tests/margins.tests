import pairwise { Outcome, Study, Tally }

import ./helpers { add, ask, earlier_letter, restored, run, study_of, verdict }

test "a margin is 0 by default, and can be given at the start or later" {
  margin = each(0.0, -0.0, 5e-324, 0.1, 0.49999999999999994)
  expect Study.new(["a", "b"], margin: margin).margin() == margin

  var study = Study.new(["a", "b"])
  expect study.margin() == 0.0
  study.set_margin(margin)
  expect study.margin() == margin
  expect restored(study).margin() == margin
}

test "any other margin is refused, and changes nothing" {
  margin = each(-0.1, -5e-324, 0.5, 0.0 / 0.0, F64.infinity())
  expect Study.new(["a", "b"], margin: margin) fails :invalid_margin

  var study = Study.new(["a", "b"], margin: 0.1)
  expect study.set_margin(margin) fails :invalid_margin
  expect study.margin() == 0.1
}

test "a study stops when its best option is good enough, and goes on if the margin is taken away" {
  var study = study_of("ab", margin: 0.1)
  add(edit study, "ab", Tally { wins: 6 })
  expect not study.is_settled() and study.verdict() == verdict("a", :unfinished)

  add(edit study, "ab", Tally { wins: 1 })
  expect study.is_settled() and ask(edit study) == "none" and study.outright_winner() is none
  expect study.verdict() == verdict("a", :good_enough)
  expect study.standings()[0].shortfall.to_fixed(3) == "0.087"

  study.set_margin(0.0)
  expect not study.is_settled() and ask(edit study) is "ab" | "ba"
  expect study.verdict() == verdict("a", :unfinished)

  add(edit study, "ab", Tally { wins: 3 })
  study.set_margin(each(0.0, 0.1))
  expect study.is_settled() and study.outright_winner() == "a"
  expect study.verdict() == verdict("a", :outright_winner)
  expect study.standings()[0].shortfall == 0.0
}

test "a study whose best two options always tie settles within 215 questions" {
  var study = study_of("abcde", margin: 0.1)
  _ = run(edit study, 215, pair => {
    if pair.first < "c" and pair.second < "c" { :tie } else { earlier_letter(pair) }
  })

  expect study.is_settled() and study.recommendation() is "a" | "b"
  expect study.verdict().outcome == :good_enough
}

test "ties make a pair level where luck wouldn't, and skips never do" {
  (letters, results, is_level) = each(
    ("abcde", Tally { ties: 80 }, true),
    ("abcde", Tally { skips: 80 }, false),
    ("abcdefghijklmnopqrst", Tally { ties: 30 }, false),
  )

  var study = study_of(letters, margin: 0.1)
  add(edit study, "ab", results)
  expect study.standings()[0].level_with == if is_level { ["b"] } else { [] }
}

test "ties don't hold back a clear preference, at any margin" {
  var study = study_of("abcde", margin: 0.1)
  study.set_margin(each(0.0, 0.1, 0.49))
  add(edit study, "ab", Tally { wins: 25 })
  add(edit study, "ab", Tally { ties: 60 })
  expect study.standings()[0].confidently_beats == ["b"] and study.standings()[0].level_with == []
}

test "a level pair isn't asked about, until reports or a smaller margin reopen it" {
  var study = study_of("abcde", margin: 0.1)
  add(edit study, "ab", Tally { ties: 80 })
  expect not List.filled_by(2000, _ => ask(edit study)).any(names => names is "ab" | "ba")

  if each(false, true) { add(edit study, "ab", Tally { wins: 10 }) } else { study.set_margin(0.05) }
  expect List.filled_by(2000, _ => ask(edit study)).any(names => names is "ab" | "ba")
}

test "with a wide margin, a tie doesn't count against an option" {
  // Only a has tied, only d has lost, and a's pair with d has been asked less than b's.
  (margin, expected) = each((0.0, ["bd", "db"]), (0.2, ["ad", "da"]))
  var study = study_of("abcd", margin)
  add(edit study, "bc cd", Tally { wins: 20 })
  add(edit study, "ac", Tally { ties: 80 })
  add(edit study, "ab", Tally { ties: 4 })
  add(edit study, "bd", Tally { ties: 1 })
  add(edit study, "ad bd", Tally { wins: 1, losses: 1 })
  expect expected.has(ask(edit study))
}

test "the recommended option's open pair is asked about, though it can't gain a win by it" {
  // a leads on its confident win. b is sure of as many wins as a can hope for, through level pairs.
  var study = study_of("abcd", margin: 0.1)
  add(edit study, "bc bd cd", Tally { ties: 80 })
  add(edit study, "bc bd ad", Tally { wins: 1 })
  add(edit study, "ab", Tally { ties: 80 })
  add(edit study, "ac", Tally { wins: 20 })
  expect study.recommendation() == "a" and not study.is_settled() and ask(edit study) is "ad" | "da"
}

// c leads a by a hair, which would close a circle if it were confident.
fn nearly_a_circle() -> Study {
  var study = study_of("abc", margin: 0.1)
  add(edit study, "ab", Tally { wins: 20 })
  add(edit study, "bc", Tally { wins: 20 })
  add(edit study, "ca", Tally { wins: 501, losses: 499 })
  study
}

test "an option can be good enough though it's behind in a level pair" {
  var study = nearly_a_circle()
  expect study.is_settled() and study.circles() == []
  expect study.verdict() == verdict("a", :good_enough)

  study.set_margin(0.05)
  expect not study.is_settled() and ask(edit study) is "ac" | "ca"
  expect study.verdict() == verdict("a", :unfinished)
}

test "the standings of three options that each beat one other" {
  rows = nearly_a_circle().standings()
  expect rows.map(row => row.option) == ["a", "b", "c"]
  expect rows.map(row => row.win_count) == [1, 1, 1]
  expect rows.map(row => row.is_good_enough) == [true, false, false]
  expect rows.map(row => row.confidently_beats) == [["b"], ["c"], []]
  expect rows.map(row => row.confidently_beaten_by) == [[], ["a"], ["b"]]
  expect rows.map(row => row.level_with) == [["c"], [], ["a"]]
  expect rows[0].shortfall.to_fixed(3) == "0.061"
}

test "a restored study has the same margin, verdict and standings" {
  study = nearly_a_circle()
  loaded = restored(study)
  expect loaded.margin() == 0.1 and loaded.verdict() == study.verdict()
  expect loaded.standings() == study.standings()
}

// a beats the most others, but b beats a, and is even with the rest.
fn beaten_leader() -> Study {
  var study = study_of("abcd", margin: 0.1)
  add(edit study, "ba ac ad cd", Tally { wins: 20 })
  add(edit study, "bc bd", Tally { wins: 500, losses: 500 })
  study
}

test "level pairs can settle a study that has no winner and no circle" {
  var study = beaten_leader()
  expect study.is_settled() and study.circles() == []
  expect study.verdict() == verdict("a", :no_clear_winner(["b"]))

  study.set_margin(0.0)
  expect not study.is_settled() and study.verdict() == verdict("a", :unfinished)
}

test "an option that's good enough needn't lead the standings" {
  rows = beaten_leader().standings()
  expect rows.map(row => row.option) == ["a", "b", "c", "d"]
  expect rows.map(row => row.is_good_enough) == [false, true, false, false]
  expect rows[1].level_with == ["c", "d"]
}

test "an option that's narrowly beaten can be good enough, and its circle is still shown" {
  var study = study_of("abc", margin: 0.1)
  add(edit study, "ab", Tally { wins: 5300, losses: 4700 })
  add(edit study, "bc", Tally { wins: 30 })
  add(edit study, "ca", Tally { wins: 20 })
  (margin, outcome) = each((0.1, Outcome.good_enough), (0.0, Outcome.no_clear_winner(["a"])))
  study.set_margin(margin)
  expect study.verdict() == verdict("b", outcome)
  expect study.circles().map(circle => "{circle}") == ["b > c > a > b"]
}

test "no clear winner names every option that confidently beats the recommended one" {
  // Each option beats the next two, so all five are equal.
  var study = study_of("abcde", margin: 0.1)
  add(edit study, "ab ac bc bd cd ce de da ea eb", Tally { wins: 20 })
  add(edit study, "ab", Tally { wins: 20 })
  expect study.verdict() == verdict("a", :no_clear_winner(["d", "e"]))
}

test "with no margin, a tie between options that aren't the best can keep a study going" {
  var study = study_of("abcd")
  preferences = ["ab", "ac", "da"]
  asked = run(edit study, 2000, pair => {
    if preferences.has(pair.first + pair.second) { return :first }
    if preferences.has(pair.second + pair.first) { :second } else { :tie }
  })

  expect asked == 2000 and study.verdict() == verdict("a", :unfinished)

  // A margin ends it with no clear winner, though another option is good enough.
  study.set_margin(0.1)
  expect ask(edit study) == "none" and study.verdict() == verdict("a", :no_clear_winner(["d"]))
  expect study.standings().map(row => row.option) == ["a", "d", "b", "c"]
  expect study.standings().map(row => row.is_good_enough) == [false, true, false, false]
}
