// A caller that saves a study after a report, but not after drawing a question.

import pairwise { Answer, Pair, Study, Tally }

import ./helpers { restored }

// Draws a question from a copy that's thrown away.
fn peek(study: Study) -> Pair? {
  var page = restored(study)
  page.next_pair()
}

test "saving only after a report makes no winner or circle for someone who picks the first side" {
  options: List<Text> = each(["a", "b"], ["a", "b", "c"])
  var study = Study.new(options), last_shown = Map<List<Text>, Pair>()
  for _ in 0..500 {
    pair = peek(study) else break
    expect last_shown.put([pair.first, pair.second].sorted(), pair) != pair
    study.report(pair, :first)
    study = restored(study)
    expect study.outright_winner() is none
  }

  expect study.verdict().outcome == :unfinished and study.circles() == []
  if options.size == 2 {
    expect study.tally("a", "b") == Tally { wins: 250, losses: 250 }
  }
}

test "a pair's order goes on alternating when the caller starts to save after asking" {
  var study = Study.new(["a", "b"]), last_shown: Pair? = none
  unsaved = each(0..4)
  answer = each(Answer.all)
  for at in 0..8 {
    pair = (if at < unsaved { peek(study) } else { study.next_pair() })
      else panic("it's too soon to settle")
    expect pair != last_shown
    last_shown = pair
    study.report(pair, answer)
    study = restored(study)
  }
}

test "once a pair has been handed out, no reports change its next order" (
  reports: [(Bool, Answer)],
) {
  var study = Study.new(["a", "b"])
  (ab, ba) = (Pair { first: "a", second: "b" }, Pair { first: "b", second: "a" })
  expect study.next_pair() == ab
  for (is_swapped, answer) in reports {
    study.report(if is_swapped { ba } else { ab }, answer)
  }

  if study.next_pair() is some(pair) { expect pair == ba }
}
