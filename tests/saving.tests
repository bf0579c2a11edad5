import json
import pairwise { Answer, Pair, Study, Tally }

import ./helpers { add, ask, restored, study_of, study_with, verdict }

const sample = `{"options":["warm","flat"],"confidence":0.9,"margin":0.25,"pairs":[[],[`
  + `{"wins":1,"losses":2,"ties":0,"skips":1,"showings":1}]]}`

const unasked = `{"wins":0,"losses":0,"ties":0,"skips":0,"showings":0}`

test "the saved form stays as it is" {
  var study = Study.new(["warm", "flat"], confidence: 0.9, margin: 0.25)
  expect study.next_pair() == Pair { first: "warm", second: "flat" }
  for answer in [Answer.first, :first, :second, :skip] {
    study.report(Pair { first: "flat", second: "warm" }, answer)
  }

  expect json.encode(study) == sample
  var loaded = json.decode_strict<Study>(sample)
  expect loaded.next_pair() == Pair { first: "flat", second: "warm" }
}

test "a save from before there were margins has a margin of 0, and can be given one" {
  var study = json.decode_strict<Study>(
    `{"options":["a","b"],"confidence":0.95,"pairs":[[],[`
      + `{"wins":2,"losses":0,"ties":0,"skips":0,"showings":2}]]}`
  )

  expect study.margin() == 0.0 and study.tally("a", "b") == Tally { wins: 2 }
  study.set_margin(0.1)
  expect json.decode_strict<Study>(json.encode(study)).margin() == 0.1
}

test "a study that's saved at every step goes the same way as one that isn't" (answers: [Answer?]) {
  var kept = Study.new(["a", "b", "c", "d"], confidence: 0.6, margin: each(0.0, 0.45))
  var loaded = copy kept
  for answer in answers {
    loaded = restored(loaded)
    pair = kept.next_pair()
    expect loaded.next_pair() == pair
    if pair is some(shown) and answer is some(given) {
      kept.report(shown, given)
      loaded.report(shown, given)
      expect loaded.bounds(shown.first, shown.second) == kept.bounds(shown.first, shown.second)
    }
  }

  expect json.encode(loaded) == json.encode(kept)
}

// Plain `json.decode` skips an unknown field, so it shows that the damage itself is noticed.
fn expect_refused(text: Str) {
  expect json.decode_strict<Study>(text) fails json.Error { .. }
  expect json.decode<Study>(text) fails json.Error { .. }
}

test "a damaged study is refused" {
  (good, bad) = each(
    (`"flat"`, `"warm"`),
    (`"flat"`, `"flat","loud"`),
    (`[[],[`, `[[`),
    (`}]]`, `},{"wins":0,"losses":0,"ties":0,"skips":0,"showings":0}]]`),
    (`0.9`, `1`),
    (`0.9`, `0`),
    (`0.25`, `0.5`),
    (`0.25`, `-0.1`),
    (`0.25`, `null`),
    (`"wins"`, `"wons"`),
    (`"wins":1`, `"wins":-1`),
    (`"wins":1`, `"wins":9007199254740993`),
    (`"losses":2`, `"losses":9007199254740993`),
    (`"ties":0`, `"ties":9007199254740993`),
    (`"skips":1`, `"skips":9007199254740993`),
    (`"showings":1`, `"showings":9007199254740993`),
    (`{"wins":1,"losses":2,"ties":0,"skips":1,"showings":1}`, ""),
    (`}]]`, "}],[{unasked},{unasked}]]"),
  )

  expect_refused(sample.replace(good, bad))
}

test "a study of one option is refused" {
  expect_refused(`{"options":["warm"],"confidence":0.9,"pairs":[[]]}`)
}

const missed_sample = `{"options":["warm","flat"],"confidence":0.9,"margin":0,"pairs":[[],[`
  + `{"wins":0,"losses":0,"ties":1,"skips":0,"showings":4,`
  + `"misses":{"streak":1,"recent":2,"overcome":0}}]]}`

test "the saved form with misses stays as it is" {
  var study = Study.new(["warm", "flat"], confidence: 0.9)
  for _ in 0..2 { _ = study.next_pair() }
  study.report(Pair { first: "warm", second: "flat" }, :tie)
  for _ in 0..2 { _ = study.next_pair() }
  expect json.encode(study) == missed_sample
  expect json.encode(json.decode_strict<Study>(missed_sample)) == missed_sample
}

test "a pair's saved showings keep the order that its reports left it in" {
  (wins, question, saved) = each(
    (1, "ba", `{"wins":1,"losses":0,"ties":0,"skips":0,"showings":2}`),
    (
      2,
      "ab",
      `{"wins":2,"losses":0,"ties":0,"skips":0,"showings":1,`
        + `"misses":{"streak":1,"recent":1,"overcome":0}}`,
    ),
  )

  var study = study_with("ab", "ab", wins)
  expect ask(edit study) == question
  expect json.encode(study)
    == `{"options":["a","b"],"confidence":0.95,"margin":0,"pairs":[[],[` + saved + "]]}"
}

test "a pair's misses are saved as they stand, after another pair's answer and after its own" {
  var study = study_of("abc")
  add(edit study, "ac", Tally { skips: 3 })
  add(edit study, "ab", Tally { ties: 1 })
  add(edit study, "ac", Tally { skips: 2 })
  expect json.encode(study).contains(
    `],[{"wins":0,"losses":0,"ties":0,"skips":5,"showings":0,`
      + `"misses":{"streak":2,"recent":2,"overcome":0}},`
  )

  add(edit study, "ac", Tally { wins: 1 })
  expect json.encode(study).contains(
    `],[{"wins":1,"losses":0,"ties":0,"skips":5,"showings":0,`
      + `"misses":{"streak":0,"recent":0,"overcome":1}},`
  )
}

test "damaged misses are refused" {
  (good, bad) = each(
    (`"streak"`, `"steak"`),
    (`"streak":1`, `"streak":9007199254740993`),
    (`"recent":2`, `"recent":9007199254740993`),
    (`"recent":2`, `"recent":-2`),
    (`"overcome":0`, `"overcome":9007199254740993`),
  )

  expect_refused(missed_sample.replace(good, bad))
}

test "the largest counts can be restored and added to" {
  var study = json.decode_strict<Study>(sample.replace(":1", ":9007199254740992"))
  expect study.outright_winner() == "warm"
  study.report(Pair { first: "warm", second: "flat" }, :first)
  expect study.tally("warm", "flat").wins == 9_007_199_254_740_993
}

test "a save from before there were withdrawals loads, and can have one" {
  text = `{"options":["a","b","c"],"confidence":0.95,"margin":0.1,"pairs":[[],`
    + `[{"wins":4,"losses":0,"ties":0,"skips":0,"showings":4}],`
    + `[{"wins":0,"losses":0,"ties":0,"skips":0,"showings":0},`
    + `{"wins":2,"losses":1,"ties":0,"skips":0,"showings":3}]]}`

  var study = json.decode_strict<Study>(text)
  expect json.encode(study) == text
  study.withdraw("a")
  expect study.tally("b", "c") == Tally { wins: 2, losses: 1 } and study.recommendation() == "b"
}

const withdrawn_sample = `{"options":["warm","flat"],"confidence":0.9,"margin":0,`
  + `"start":{"option_count":3,"places":[0,2]},"pairs":[[],[`
  + `{"wins":0,"losses":0,"ties":1,"skips":0,"showings":0}]]}`

test "the saved form after a withdrawal stays as it is" {
  var study = Study.new(["warm", "loud", "flat"], confidence: 0.9)
  study.report(Pair { first: "warm", second: "loud" }, :first)
  study.report(Pair { first: "warm", second: "flat" }, :tie)
  study.withdraw("loud")
  expect json.encode(study) == withdrawn_sample
  expect json.encode(json.decode_strict<Study>(withdrawn_sample)) == withdrawn_sample
}

test "plain `json.decode` reads a sound save too" {
  text = each(sample, withdrawn_sample, missed_sample)
  expect json.encode(json.decode<Study>(text)) == text
}

test "a save with an unknown field is refused, wherever it is" {
  text = each(sample, withdrawn_sample, missed_sample)
  expect json.encode(json.decode_strict<Study>(text)) == text
  for at, byte in text.bytes {
    damage = if byte == '{' {
      `"extra":0,`
    } else if text.bytes[at + 1..].starts_with(`":`) {
      "x"
    } else {
      continue
    }

    damaged = text[..at + 1] + damage + text[at + 1..]
    expect json.decode_strict<Study>(damaged) fails json.Error { .. }
  }
}

test "a save whose start is null loads as if it had none" {
  text = `{"options":["b","d"],"confidence":0.95,"margin":0,"start":null,"pairs":[[],[`
    + `{"wins":12,"losses":0,"ties":0,"skips":0,"showings":0}]]}`

  study = json.decode_strict<Study>(text)
  expect study.verdict() == verdict("b", :outright_winner)
  expect json.encode(study) == text.replace(`"start":null,`, "")
}

test "a damaged start is refused" {
  (good, bad) = each(
    (`"option_count":3,`, ""),
    (`"option_count":3`, `"option_count":2`),
    (`"option_count":3`, `"option_count":0`),
    (`"places"`, `"plaices"`),
    (`[0,2]`, `[0]`),
    (`[0,2]`, `[0,1,2]`),
    (`[0,2]`, `[2,0]`),
    (`[0,2]`, `[2,2]`),
    (`[0,2]`, `[-1,2]`),
  )

  expect_refused(withdrawn_sample.replace(good, bad))
}
