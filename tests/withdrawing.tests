import json
import pairwise { Answer, Pair, Study, Tally }

import ./helpers {
  add, ask, earlier_letter, involves, pair_of, restored, run, study_of, study_with, verdict,
}

test "a study that's held up by a skipped option settles once that's withdrawn" {
  var study = study_of("abcde")
  asked =
    run(edit study, 300, pair => if involves(pair, "e") { :skip } else { earlier_letter(pair) })
  expect asked == 300 and study.verdict().outcome == :unfinished
  study.withdraw("e")
  expect study.options == ["a", "b", "c", "d"] and study.next_pair() is none
  expect study.verdict() == verdict("a", :outright_winner)
}

test "one pair that's always skipped keeps a study going, until one of its options is withdrawn" {
  var study = study_of("abc", margin: 0.2)
  asked =
    run(edit study, 1000, pair => if involves(pair, "c") { earlier_letter(pair) } else { :skip })
  expect asked == 1000 and study.verdict() == verdict("a", :unfinished)
  study.withdraw("b")
  expect ask(edit study) == "none" and study.verdict() == verdict("a", :outright_winner)
}

fn circular_study() -> Study { study_with("abcd", "ab bc ca ad bd cd", wins: 20) }

test "withdrawing an option on a circle breaks it" {
  var study = circular_study()
  expect study.verdict() == verdict("a", :no_clear_winner(["c"]))
  study.withdraw("c")
  expect study.verdict() == verdict("a", :outright_winner) and study.circles() == []
  expect study.standings().map(row => "{row.option}{row.win_count}") == ["a2", "b1", "d0"]
}

test "withdrawing an option below a circle leaves it" {
  var study = circular_study()
  study.withdraw("d")
  expect study.verdict() == verdict("a", :no_clear_winner(["c"]))
  expect study.circles().map(circle => "{circle}") == ["a > b > c > a"]
}

fn study_without_its_winner() -> Study {
  var study = study_with("abc", "ab ac", wins: 20)
  add(edit study, "bc", Tally { wins: 3, losses: 1, ties: 2, skips: 1 })
  expect study.outright_winner() == "a"
  study.withdraw("a")
  study
}

test "withdrawing the winner unsettles a study, which keeps its other answers" {
  var study = study_without_its_winner()
  expect study.verdict() == verdict("b", :unfinished)
  expect ask(edit study) is "bc" | "cb"
  expect study.tally("b", "c") == Tally { wins: 3, losses: 1, ties: 2, skips: 1 }
}

test "a study keeps its margin, and a withdrawal can make an option good enough" {
  var study = study_of("abcd", margin: 0.1)
  add(edit study, "ab", Tally { wins: 20 })
  add(edit study, "ac", Tally { wins: 500, losses: 500 })
  expect study.verdict() == verdict("a", :unfinished)
  study.withdraw("d")
  expect study.verdict() == verdict("a", :good_enough) and study.margin() == 0.1
}

test "a withdrawn name is unknown, the last two options stay, and a refusal changes nothing" {
  var study = study_without_its_winner()
  before = json.encode(study)
  expect study.report(Pair { first: "a", second: "b" }, :first) fails :unknown_option("a")
  expect study.tally("b", "a") fails :unknown_option("a")
  expect study.bounds("b", "a") fails :unknown_option("a")
  expect study.withdraw("a") fails :unknown_option("a")
  expect study.withdraw("z") fails :unknown_option("z")
  expect study.withdraw("b") fails :too_few_options
  expect json.encode(study) == before
}

test "a pair's order goes on alternating, whichever option is withdrawn" {
  var study = study_of("abcde")
  asked = List.filled_by(10, _ => ask(edit study))
  gone = study.options[each(0..5)]
  study.withdraw(gone)
  if each(false, true) { study = restored(study) }
  expected = asked.filter(names => not names.contains(gone)).map(names => names[1..] + names[..1])
  expect List.filled_by(6, _ => ask(edit study)).sorted() == expected.sorted()
}

test "a pair starts in the order that it would have had with no withdrawal" {
  var study = study_of("abcde")
  for gone in ["b", "d"] { study.withdraw(gone) }
  expect List.filled_by(6, _ => ask(edit study)) == ["ca", "ea", "ec", "ac", "ae", "ce"]
}

test "a confident win takes as many answers as it did before a withdrawal" {
  var study = study_of("abcde")
  add(edit study, "bd", Tally { wins: 14 })
  for gone in ["a", "c", "e"] { study.withdraw(gone) }
  if each(false, true) { study = restored(study) }
  expect study.verdict() == verdict("b", :unfinished)
  add(edit study, "bd", Tally { wins: 1 })
  expect study.verdict() == verdict("b", :outright_winner)
}

test "a study can be saved and restored between withdrawals" {
  var saved = circular_study()
  saved.withdraw("c")
  var study = restored(saved)
  expect study.options == ["a", "b", "d"] and study.verdict() == verdict("a", :outright_winner)
  for (a, b) in [("a", "b"), ("a", "d"), ("b", "d")] {
    expect study.tally(a, b) == Tally { wins: 20 }
  }

  expect study.tally("a", "c") fails :unknown_option("c")
  expect study.withdraw("c") fails :unknown_option("c")
  study.withdraw("a")
  expect study.verdict() == verdict("b", :outright_winner)
}

// An answer or a withdrawal picks one of the open questions or the options, by its position.
type Step = ask_three | answer(u8, Answer) | withdraw(u8) | restore

test "options can be withdrawn while several people have questions open" (steps: [Step]) {
  var study = study_of("abcdef"), gone = List<Text>()
  var open = List<Text>(), last_asked = Map<List<Char>, Text>()
  for step in steps {
    match step {
      :ask_three => for _ in 0..3 {
        pair = study.next_pair() else break
        names = pair.first + pair.second
        expect not gone.any(name => names.contains(name))
        expect last_asked.put(names.char_list().sorted(), names) != names
        open.push(names)
      }
      :answer(pick, answer) => {
        if open.is_empty() { continue }
        names = open.swap_remove(pick % open.size)
        if gone.any(name => names.contains(name)) {
          before = json.encode(study)
          expect study.report(pair_of(names), answer) fails :unknown_option(_)
          expect json.encode(study) == before
        } else {
          study.report(pair_of(names), answer)
        }
      }
      :withdraw(pick) => {
        name = copy study.options[pick % study.options.size]
        if gone.size == 4 {
          expect study.withdraw(name) fails :too_few_options
        } else {
          study.withdraw(name)
          gone.push(name)
        }
      }
      :restore => study = restored(study)
    }
  }
}
