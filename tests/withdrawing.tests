import json
import pairwise { Answer, Outcome, Pair, Study, Tally, Verdict }

// A study of options with one-letter names. A result such as "ab" has a beat b by 20 to 0.
fn study_with(letters: Str, results: Str, margin: F64 = 0.0) -> Study {
  var study = Study.new(letters.char_list().map(letter => "{letter}"), margin: margin)
  for names in results.words() { add(edit study, names, :first, 20) }
  study
}

// Adds answers about two options, such as "ab".
fn add(edit study: Study, names: Str, answer: Answer, count: Int) {
  for _ in 0..count {
    study.report(Pair { first: names[..1], second: names[1..] }, answer)
  }
}

// The next question, such as "ba".
fn ask(edit study: Study) -> Text {
  pair = study.next_pair() else return "none"
  pair.first + pair.second
}

fn restored(study: Study) -> Study { json.decode<Study>(json.encode(study)) }

fn verdict(option: Str, take outcome: Outcome) -> Verdict { Verdict { option, outcome } }

test "a study that's held up by a skipped option settles once that's withdrawn" {
  var study = study_with("abcde", "")
  for _ in 0..300 {
    pair = study.next_pair() else panic("e could still be the best")
    is_skipped = pair.first == "e" or pair.second == "e"
    study.report(
      pair,
      if is_skipped { :skip } else if pair.first < pair.second { :first } else { :second },
    )
  }

  expect study.verdict().outcome == :unfinished
  study.withdraw("e")
  expect study.options == ["a", "b", "c", "d"] and study.next_pair() is none
  expect study.verdict() == verdict("a", :outright_winner)
}

fn circular_study() -> Study { study_with("abcd", "ab bc ca ad bd cd") }

test "withdrawing an option on a circle breaks it" {
  var study = circular_study()
  expect study.verdict() == verdict("a", :no_clear_winner(["c"]))
  study.withdraw("c")
  expect study.verdict() == verdict("a", :outright_winner) and study.circles() == []
  expect study.standings().map(row => "{row.option}{row.win_count}") == ["a2", "b1", "d0"]
}

test "withdrawing an option below a circle leaves it" {
  var study = circular_study()
  study.withdraw("d")
  expect study.verdict() == verdict("a", :no_clear_winner(["c"]))
  expect study.circles().map(circle => "{circle}") == ["a > b > c > a"]
}

fn study_without_its_winner() -> Study {
  var study = study_with("abc", "ab ac")
  for (answer, count) in [(Answer.first, 3), (:second, 1), (:tie, 2), (:skip, 1)] {
    add(edit study, "bc", answer, count)
  }

  expect study.outright_winner() == "a"
  study.withdraw("a")
  study
}

test "withdrawing the winner unsettles a study, which keeps its other answers" {
  var study = study_without_its_winner()
  expect study.verdict() == verdict("b", :unfinished)
  expect ask(edit study) is "bc" | "cb"
  expect study.tally("b", "c") == Tally { wins: 3, losses: 1, ties: 2, skips: 1 }
}

test "a study keeps its margin, and a withdrawal can make an option good enough" {
  var study = study_with("abcd", "ab", margin: 0.1)
  add(edit study, "ac", :first, 500)
  add(edit study, "ac", :second, 500)
  expect study.verdict() == verdict("a", :unfinished)
  study.withdraw("d")
  expect study.verdict() == verdict("a", :good_enough) and study.margin() == 0.1
}

test "a withdrawn name is unknown, the last two options stay, and a refusal changes nothing" {
  var study = study_without_its_winner()
  before = json.encode(study)
  expect study.report(Pair { first: "a", second: "b" }, :first) fails :unknown_option("a")
  expect study.tally("b", "a") fails :unknown_option("a")
  expect study.bounds("b", "a") fails :unknown_option("a")
  expect study.withdraw("a") fails :unknown_option("a")
  expect study.withdraw("z") fails :unknown_option("z")
  expect study.withdraw("b") fails :too_few_options
  expect json.encode(study) == before
}

test "a pair's order goes on alternating, whichever option is withdrawn" {
  var study = study_with("abcde", "")
  asked = List.filled_by(10, _ => ask(edit study))
  gone = study.options[each(0..5)]
  study.withdraw(gone)
  if each(false, true) { study = restored(study) }
  expected = asked.filter(names => not names.contains(gone)).map(names => names[1..] + names[..1])
  expect List.filled_by(6, _ => ask(edit study)).sorted() == expected.sorted()
}

test "a confident win takes as many answers as it did before a withdrawal" {
  var study = study_with("abcde", "")
  add(edit study, "bd", :first, 14)
  for gone in ["a", "c", "e"] { study.withdraw(gone) }
  if each(false, true) { study = restored(study) }
  expect study.verdict() == verdict("b", :unfinished)
  add(edit study, "bd", :first, 1)
  expect study.verdict() == verdict("b", :outright_winner)
}

test "a study can be saved and restored between withdrawals" {
  var saved = circular_study()
  saved.withdraw("c")
  var study = restored(saved)
  expect study.options == ["a", "b", "d"] and study.verdict() == verdict("a", :outright_winner)
  for (a, b) in [("a", "b"), ("a", "d"), ("b", "d")] {
    expect study.tally(a, b) == Tally { wins: 20 }
  }

  expect study.tally("a", "c") fails :unknown_option("c")
  expect study.withdraw("c") fails :unknown_option("c")
  study.withdraw("a")
  expect study.verdict() == verdict("b", :outright_winner)
}

// An answer or a withdrawal picks one of the open questions or the options, by its position.
type Step = ask_three | answer(u8, Answer) | withdraw(u8) | restore

test "options can be withdrawn while several people have questions open" (steps: [Step]) {
  var study = study_with("abcdef", ""), gone = List<Text>()
  var open = List<Text>(), last_asked = Map<List<Char>, Text>()
  for step in steps {
    match step {
      :ask_three => for _ in 0..3 {
        pair = study.next_pair() else break
        names = pair.first + pair.second
        expect not gone.any(name => names.contains(name))
        expect last_asked.put(names.char_list().sorted(), names) != names
        open.push(names)
      }
      :answer(pick, answer) => {
        if open.is_empty() { continue }
        names = open.swap_remove(pick % open.size)
        if gone.any(name => names.contains(name)) {
          before = json.encode(study)
          expect add(edit study, names, answer, 1) fails :unknown_option(_)
          expect json.encode(study) == before
        } else {
          add(edit study, names, answer, 1)
        }
      }
      :withdraw(pick) => {
        name = copy study.options[pick % study.options.size]
        if gone.size == 4 {
          expect study.withdraw(name) fails :too_few_options
        } else {
          study.withdraw(name)
          gone.push(name)
        }
      }
      :restore => study = restored(study)
    }
  }
}
