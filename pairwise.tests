import ./tests/helpers { add, ask, restored, study_of, study_with }

fn pair(first: Str, second: Str) -> Pair { Pair { first, second } }

test "a study needs two or more options with different names" {
  expect Study.new([]) fails :too_few_options
  expect Study.new(["warm"]) fails :too_few_options
  expect Study.new(["warm", "flat", "warm"]) fails :repeated_option("warm")
  expect Study.new(["warm", "Warm", ""]).options == ["warm", "Warm", ""]
}

test "an answer counts for both options, whichever was shown first" {
  var study = Study.new(["warm", "flat", "bright"])
  study.report(pair("warm", "flat"), :first)
  study.report(pair("flat", "warm"), :second)
  study.report(pair("flat", "warm"), :first)
  study.report(pair("flat", "warm"), :tie)
  expect study.tally("warm", "flat") == Tally { wins: 2, losses: 1, ties: 1 }
  expect study.tally("flat", "warm") == Tally { wins: 1, losses: 2, ties: 1 }
  expect study.tally("warm", "bright") == Tally {}
}

test "a skip changes no wins, losses or ties" {
  var study = Study.new(["warm", "flat"])
  study.report(pair("warm", "flat"), :first)
  study.report(pair("warm", "flat"), :skip)
  expect study.tally("flat", "warm") == Tally { losses: 1, skips: 1 }
}

test "a report that isn't about two of the options is refused" {
  var study = Study.new(["warm", "flat"])
  expect study.report(pair("warm", "loud"), :first) fails :unknown_option("loud")
  expect study.report(pair("loud", "warm"), :first) fails :unknown_option("loud")
  expect study.report(pair("warm", "warm"), :tie) fails :repeated_option("warm")
  expect study.tally("warm", "flat") == Tally {}
}

test "a problem says what was wrong" {
  expect "{Problem.too_few_options}" == "a study needs at least two options"
  expect "{Problem.repeated_option("warm")}" == `the option "warm" is given twice`
  expect "{Problem.unknown_option("loud")}" == `the study has no option "loud"`
  expect "{Problem.invalid_margin}" == "a margin must be at least 0 and less than 0.5"
}

test "the same answers give wider bounds at a higher confidence" {
  var usual = Study.new(["a", "b"]), careful = Study.new(["a", "b"], 0.999)
  add(edit usual, "ab", Tally { wins: 12 })
  add(edit careful, "ab", Tally { wins: 12 })
  expect careful.bounds("a", "b").low < 0.5 < usual.bounds("a", "b").low
  expect usual.bounds("b", "a").high < 0.5
  expect usual.bounds("a", "z") fails :unknown_option("z")
}

test "the recommendation beats the most others, however narrowly" {
  var study = study_with("abcd", "ab", wins: 100)
  study.report(pair("c", "a"), :first)
  study.report(pair("c", "d"), :first)
  expect study.recommendation() == "c"
}

test "a draw goes to confident wins, then to strength, and then to the earlier option" {
  var study = study_of("abcd")
  expect study.recommendation() == "a"
  add(edit study, "ba", Tally { wins: 1 })
  add(edit study, "ca", Tally { wins: 8 })
  expect study.recommendation() == "c"
  add(edit study, "da", Tally { wins: 700, losses: 300 })
  expect study.recommendation() == "d"
}

// Which of b and c is recommended, if these are their results against a, and nothing else is known.
fn recommended_with(b: Tally, c: Tally) -> Text {
  var study = study_of("abc")
  add(edit study, "ba", b)
  add(edit study, "ca", c)
  study.recommendation()
}

test "strength is the estimated chance, and not the number of wins, the lead or the share" {
  (weaker, stronger) = each(
    (Tally { wins: 30, losses: 25 }, Tally { wins: 3 }),
    (Tally { wins: 1 }, Tally { wins: 8, losses: 1 }),
    (Tally { wins: 4, ties: 9 }, Tally { wins: 2 }),
    (Tally { wins: 2 }, Tally { wins: 3, skips: 50 }),
  )

  expect recommended_with(weaker, stronger) == "c"
  expect recommended_with(stronger, weaker) == "b"
}

test "an exact draw goes to the earlier option" {
  // The estimated chances of a and of b each add up to 13/12.
  letters = each("abc", "bac")
  var study = study_with(letters, "ba ba ab ac", wins: 1)
  study.report(pair("a", "b"), :tie)
  expect study.recommendation() == letters[..1]
  expect study.standings().map(row => row.option).join("") == letters
}

test "sums that are over a billionth apart aren't a draw" {
  // The estimated chances are 1 - 1/30,000 and 1 - 1/30,001.
  (weaker, stronger) = (Tally { wins: 29_998 }, Tally { wins: 29_999 })
  expect recommended_with(weaker, stronger) == "c"
  expect recommended_with(stronger, weaker) == "b"
}

test "a heavy loss costs more strength than a narrow one" {
  // Each option beats one other. Both a and b have won 3 to 0, but a has lost by more.
  var study = study_with("abcd", "ac bd", wins: 3)
  add(edit study, "da", Tally { wins: 2 })
  add(edit study, "cb", Tally { wins: 1 })
  expect study.recommendation() == "b"
}

test "the outright winner has to beat every other option confidently" {
  var study = study_with("abc", "ba ca", wins: 30)
  add(edit study, "bc", Tally { wins: 11 })  // With three options, it takes 12 straight wins.
  expect study.recommendation() == "b" and study.outright_winner() is none
  study.report(pair("b", "c"), :first)
  expect study.outright_winner() == "b"
  study.report(pair("b", "c"), :second)
  expect study.outright_winner() is none
}

test "ties and skips make nobody the outright winner" {
  var study = study_of("ab")
  add(edit study, "ab", each(Tally { ties: 1000 }, Tally { skips: 1000 }))
  expect study.outright_winner() is none
}

fn Study.circle_texts(self) -> List<Text> { @circles().map(circle => "{circle}") }

test "a circle at the top is shown, starting from the recommended option" {
  study = study_with("abcd", "ab bc ca ad bd cd bc", wins: 30)
  expect study.outright_winner() is none and study.recommendation() == "b"
  expect study.circle_texts() == ["b > c > a > b"]
}

test "a circle among the losers isn't shown" {
  var study = study_with("abcd", "bc cd db", wins: 30)
  for names in ["ab", "ac", "ad"] { add(edit study, names, Tally { wins: each(1, 30) }) }
  expect study.circles() == []
}

test "a circle that could be luck isn't shown" {
  expect study_with("abc", "ab bc ca", wins: 5).circles() == []
}

test "a circle can be longer than three, and there can be several" {
  expect study_with("abcd", "ab bc cd da", wins: 30).circle_texts() == ["a > b > c > d > a"]
  expect study_with("abcde", "ab bc ca ad de ea", wins: 30).circle_texts()
    == ["a > b > c > a", "d > e > a > d"]
}

test "a circle that beats the recommended option is shown" {
  study = study_with("abcdefg", "ab ac ad ea ef fg ge", wins: 30)
  expect study.recommendation() == "a" and study.circle_texts() == ["e > f > g > e"]
}

test "a study is settled by an outright winner, or by a circle that nobody can overtake" {
  expect study_with("abcd", "ab ac ad", wins: 30).is_settled()
  expect study_with("abcd", "ab bc ca ad bd cd", wins: 30).is_settled()
}

test "a study isn't settled while another option could still beat more" {
  expect not study_of("ab").is_settled()
  expect not study_with("abcd", "ab bc ca", wins: 30).is_settled()
}

test "a study isn't settled while the best option could still win outright" {
  expect not study_with("abcd", "ab ac bd", wins: 30).is_settled()
}

test "a pair's order alternates, whether it's answered, skipped or left open" {
  var study = study_of("ab")
  answer = each(some(Answer.first), some(Answer.tie), some(Answer.skip), none)
  for expected in ["ab", "ba", "ab", "ba"] {
    expect ask(edit study) == expected
    if answer is some(given) { study.report(pair(expected[..1], expected[1..]), given) }
  }
}

test "questions that are open at once cover every pair, with each option first as often" {
  var study = study_of("abcde")
  asked = List.filled_by(10, _ => ask(edit study))
  expect Set.of(asked.map(names => names.char_list().sorted())).size == 10
  expect study.options.all(option => asked.count(names => names.starts_with(option)) == 2)
}

test "people who ask at once get different pairs, after earlier results were reported" {
  var study = study_with("abc", "ab ba ac ca bc cb", wins: 5)
  expect List.filled_by(3, _ => ask(edit study)) == ["ab", "ca", "bc"]
}

// Something that happens to every pair alike, and so leaves them all equally worth asking about.
type Sweep = own_tie | own_skip | own_win_each | asked | asked_and_tied

test "open questions cover every pair, whatever came before" (sweeps: [Sweep]) {
  var study = study_of(each("abc", "abcde"))
  var pairs = List<Pair>()
  for at, later in study.options {
    for earlier in study.options[..at] { pairs.push(pair(earlier, later)) }
  }

  for sweep in sweeps + [Sweep.asked] {
    if sweep is :asked | :asked_and_tied {
      asked = List.filled_by(pairs.size, _ => ask(edit study))
      expect Set.of(asked.map(names => names.char_list().sorted())).size == pairs.size
    }

    answers: List<Answer> = match sweep {
      :own_tie | :asked_and_tied => [:tie]
      :own_skip => [:skip]
      :own_win_each => [:first, :second]
      :asked => []
    }

    for shown in pairs {
      for answer in answers { study.report(shown, answer) }
    }
  }
}

test "the option with nothing against it meets the challenger that has come closest" {
  var study = study_with("abcd", "da db bc ab", wins: 6)
  add(edit study, "dc", Tally { wins: 4, losses: 2 })
  expect ask(edit study) is "cd" | "dc"
}

test "a rout counts against an option no more than any other confident loss" {
  // Each option has one loss, and a and c have lost by far more than b and d.
  var study = study_with("abcd", "ab bc cd da", wins: 30)
  add(edit study, "da", Tally { wins: 300 })
  add(edit study, "bc", Tally { wins: 300 })
  study.report(pair("b", "d"), :tie)
  expect ask(edit study) is "ac" | "ca"
}

test "a confident win doesn't count against an option, however narrow it is" {
  // Both a and b have one confident win and no loss, and a's other pair has been asked less.
  var study = study_with("abcd", "ac bd", wins: 200)
  add(edit study, "ac", Tally { ties: 1500 })
  add(edit study, "ab", Tally { ties: 4 })
  study.report(pair("b", "c"), :tie)
  expect study.bounds("a", "c").low > 0.5
  expect ask(edit study) is "ad" | "da"
}

// A pair is either open after a few ties, or decided for one side among any number of ties.
type Position = open(u8) | first_wins(u8) | second_wins(u8)

test "a decided pair's margin makes no difference to the questions" (positions: [Position; 6]) {
  var routs = study_of("abcd"), narrow = copy routs
  for at, names in ["ab", "ac", "ad", "bc", "bd", "cd"] {
    (results, extra_ties) = match positions[at] {
      :open(ties) => (Tally { ties: ties % 8 }, 0)
      :first_wins(ties) => (Tally { wins: 200 }, 5 * Int(ties))
      :second_wins(ties) => (Tally { losses: 200 }, 5 * Int(ties))
    }

    add(edit routs, names, results)
    add(edit narrow, names, results)
    add(edit narrow, names, Tally { ties: extra_ties })
  }

  for _ in 0..10 { expect ask(edit narrow) == ask(edit routs) }
}

test "a settled study asks nothing, until more reports unsettle it" {
  var study = study_with("abc", "ab ac", wins: 30)
  expect study.next_pair() is none
  add(edit study, "ba", Tally { wins: 25 })
  expect ask(edit study) is "bc" | "cb"  // Now b is back in the running, and it has never met c.
}

test "a study works at the extremes of confidence" {
  var study = Study.new(["a", "b"], each(1e-300, 1.0 - F64.epsilon()))
  for _ in 0..100 {
    shown = study.next_pair() else break
    study.report(shown, if shown.first == "b" { :first } else { :second })
  }

  expect study.outright_winner() == "b"
}

test "a study of more options needs more straight wins, whether it's new or restored" {
  (letters, needed) = each(("ab", 10), ("abcde", 15), ("abcdefghijklmnopqrst", 21))
  var study = study_with(letters, "ab", wins: needed - 1)
  if each(false, true) { study = restored(study) }
  expect study.bounds("a", "b").low <= 0.5
  study.report(pair("a", "b"), :first)
  expect study.bounds("a", "b").low > 0.5
}
