// Runs whole studies on simulated people whose true preferences are known. Options are named by
// their numbers.

import pairwise { Answer, Pair, Study }
import random { Rng }

import ./helpers { involves, run }
import ./people { choose, ladder, numbers, shuffled_study }

// A ladder, except that 2 beats 0, which makes a circle of the top three.
fn circular(pair: Pair) -> F64 {
  match numbers(pair) {
    (2, 0) => 0.75
    (0, 2) => 0.25
    else => ladder(pair)
  }
}

test "the best option is found, in under a third of the questions that taking turns needs" {
  var rng = random.new(1), chosen_total = 0, turns_total = 0
  for _ in 0..5 {
    var study = shuffled_study(10, edit rng)
    chosen_total += run(edit study, 5000, pair => choose(edit rng, ladder(pair)))
    expect study.outright_winner() == "0"

    var turns = shuffled_study(10, edit rng)
    while not turns.is_settled() {
      for a in 0..10 {
        for b in 0..a {
          if turns.bounds("{a}", "{b}").low > 0.5 or turns.bounds("{b}", "{a}").low > 0.5 {
            continue
          }

          pair = Pair { first: "{a}", second: "{b}" }
          turns.report(pair, choose(edit rng, ladder(pair)))
          turns_total += 1
        }
      }
    }
  }

  expect 3 * chosen_total < turns_total
}

test "a circle at the top is found, and nobody is called the outright winner" {
  var rng = random.new(each(0..5)), study = shuffled_study(6, edit rng)
  _ = run(edit study, 5000, pair => choose(edit rng, circular(pair)))
  expect study.is_settled() and study.outright_winner() is none
  expect study.circles().map(circle => circle.options.sorted()) == [["0", "1", "2"]]
}

test "equal options seldom produce a winner, though the study is checked after every answer" {
  var rng = random.new(1), false_winners = 0
  for _ in 0..200 {
    var study = shuffled_study(2, edit rng)
    if run(edit study, 300, _ => choose(edit rng, 0.5)) < 300 { false_winners += 1 }
  }

  expect false_winners <= 10  // That's 5% of the studies.
}

// Asks up to 1,000 questions of people who sometimes tie or skip, and checks the bounds each time.
fn is_ever_wrong(
  edit study: Study,
  edit rng: Rng,
  chance_of_ties: F64,
  tastes: fn(Pair) -> F64,
) -> Bool {
  for _ in 0..1000 {
    pair = study.next_pair() else break
    chance = tastes(pair)
    study.report(
      pair,
      if rng.chance(0.05) {
        :skip
      } else if rng.chance(chance_of_ties) {
        :tie
      } else {
        choose(edit rng, chance)
      },
    )

    truth = chance_of_ties / 2.0 + (1.0 - chance_of_ties) * chance
    bounds = study.bounds(pair.first, pair.second)
    if not bounds.low <= truth <= bounds.high { return true }
  }

  false
}

test "at most 5% of the studies of six options ever have a wrong bound" {
  set_time_limit(120s)
  (are_equal, chance_of_ties) = each((true, 0.0), (false, 0.1), (false, 0.9))
  var rng = random.new(1), wrong_studies = 0
  for _ in 0..200 {
    var study = shuffled_study(6, edit rng)
    if is_ever_wrong(edit study, edit rng, chance_of_ties, pair => if are_equal {
      0.5
    } else {
      circular(pair)
    }) {
      wrong_studies += 1
    }
  }

  expect wrong_studies <= 10  // That's 5% of the studies.
}

test "someone who always picks the same side makes no winner" {
  var rng = random.new(1), study = shuffled_study(4, edit rng)
  side = each(Answer.first, Answer.second)
  expect run(edit study, 1000, _ => side) == 1000
  expect study.outright_winner() is none and study.circles() == []
}

test "an unbeaten option that only ties doesn't hide one that beats more" {
  var rng = random.new(each(0..3)), study = shuffled_study(6, edit rng)

  // Option 0 beats 1 and ties with the rest, while 1 beats four options.
  _ = run(edit study, 600, pair => {
    (a, b) = numbers(pair)
    if min(a, b) == 0 and max(a, b) > 1 { :tie } else if a < b { :first } else { :second }
  })

  expect study.recommendation() == "1"
  expect ["2", "3", "4", "5"].all(other => study.bounds("1", other).low > 0.5)
}

// Such a study never settles, since the skipped option could still be the best. So once the others
// are sorted out, every question is about that one.
test "an option that's always skipped takes few questions while there are others to ask" {
  var rng = random.new(each(0..3)), study = shuffled_study(6, edit rng)
  var skips = 0, skips_before_last_answer = 0
  _ = run(edit study, 2000, pair => {
    if involves(pair, "5") {
      skips += 1
      return :skip
    }

    skips_before_last_answer = skips
    choose(edit rng, circular(pair))
  })

  expect skips_before_last_answer < 90
  expect study.circles().size == 1 and not study.is_settled()
}

test "an option that's mildly preferred to all isn't held up by two others that tie" {
  set_time_limit(120s)
  var rng = random.new(1), study = shuffled_study(12, edit rng)
  _ = run(edit study, 100_000, pair => {
    (a, b) = numbers(pair)
    is_tie = match (min(a, b), max(a, b)) {
      (0, _) => rng.chance(0.88)
      (1, 2) => true
      else => false
    }

    if is_tie { :tie } else if a < b { :first } else { :second }
  })

  expect study.outright_winner() == "0"
}

test "with a margin, a study ends, whatever each pair's answers are" (
  seed: u32,
  habits: [[Answer; 3]; 6],
) {
  set_time_limit(120s)
  var rng = random.new(seed), study = shuffled_study(4, edit rng)
  study.set_margin(0.3)

  // No pair can need 200 answers at this margin. A skip in a pair's habits stands for a coin toss.
  _ = run(edit study, 6 * 200, pair => {
    (a, b) = numbers(pair)
    match habits[max(a, b) * (max(a, b) - 1) / 2 + min(a, b)][rng.below(3)] {
      :first => if a < b { :first } else { :second }
      :second => if a < b { :second } else { :first }
      :tie => :tie
      :skip => choose(edit rng, 0.5)
    }
  })

  expect study.is_settled()
}

test "an option that's right on the bar is seldom called good enough" {
  // Option 1 is preferred 30% of the time, counting a tie as half.
  (win, tie) = each((0.3, 0.0), (0.15, 0.3), (0.0, 0.6))
  var rng = random.new(1), wrong_studies = 0
  for _ in 0..200 {
    var study = shuffled_study(2, edit rng)
    study.set_margin(0.2)
    for _ in 0..150 {
      draw = rng.float()
      answer: Answer = if draw < win { :first } else if draw < win + tie { :tie } else { :second }
      study.report(Pair { first: "1", second: "0" }, answer)
      if study.standings().any(row => row.option == "1" and row.is_good_enough) {
        wrong_studies += 1
        break
      }
    }
  }

  expect wrong_studies <= 10  // That's 5% of the studies.
}

test "studies of eight similar options end, though several people answer at once" {
  set_time_limit(120s)
  var rng = random.new(each(0..3)), study = shuffled_study(8, edit rng), open = List<Pair>()
  study.set_margin(0.2)
  for _ in 0..5000 {
    open.push(study.next_pair() else break)
    if open.size < 8 { continue }

    done = open.swap_remove(rng.below(open.size))
    (a, b) = numbers(done)
    chance = 0.5 + 0.01 * F64(b - a)
    study.report(done, if rng.chance(0.3) { :tie } else { choose(edit rng, chance) })
  }

  expect study.verdict().outcome == :good_enough
}

test "an option that's always skipped keeps a study from ending, whatever the margin" {
  var rng = random.new(1), study = shuffled_study(3, edit rng)
  study.set_margin(each(0.1, 0.49))
  expect run(edit study, 1000, pair => if involves(pair, "2") { :skip } else { :tie }) == 1000
}

test "a study with an option that's always skipped ends once that's withdrawn" {
  var rng = random.new(each(0..5)), study = shuffled_study(5, edit rng)
  broken = each("0", "4")
  asked = run(edit study, 300, pair => {
    if involves(pair, broken) { :skip } else { choose(edit rng, ladder(pair)) }
  })

  expect asked == 300
  study.withdraw(broken)
  _ = run(edit study, 5000, pair => choose(edit rng, ladder(pair)))
  expect study.outright_winner() == if broken == "0" { "1" } else { "0" }
}

test "equal options seldom produce a winner, though all but the luckiest pair are withdrawn" {
  set_time_limit(120s)
  var rng = random.new(1), false_winners = 0
  for _ in 0..200 {
    var study = shuffled_study(12, edit rng), pairs = List<Pair>()
    for a in 0..12 {
      for b in 0..a { pairs.push(Pair { first: "{a}", second: "{b}" }) }
    }

    for pair in pairs {
      for _ in 0..40 { study.report(pair, choose(edit rng, 0.5)) }
    }

    leads = pairs.map(pair => study.tally(pair.first, pair.second).lead().abs())
    luckiest = pairs[leads.find_max_by(lead => lead) else panic("there are pairs")]
    for name in study.options.filter(name => name != luckiest.first and name != luckiest.second) {
      study.withdraw(name)
    }

    if study.outright_winner() is not none { false_winners += 1 }
  }

  expect false_winners <= 10  // That's 5% of the studies.
}

test "the best option is found despite ties, skips and a liking for the first side" {
  var rng = random.new(each(0..3)), study = shuffled_study(5, edit rng)
  _ = run(edit study, 20_000, pair => match rng.below(10) {
    0 | 1 => :tie
    2 | 3 => :skip
    4 => :first
    else => choose(edit rng, ladder(pair))
  })

  expect study.outright_winner() == "0"
}

test "eight people can have questions open at once, and answer in any order or never" {
  var rng = random.new(each(0..3)), study = shuffled_study(5, edit rng)
  var open = List<Pair>(), last_shown = Map<(Int, Int), Pair>(), answered = 0
  for _ in 0..5000 {
    pair = study.next_pair() else break
    (a, b) = numbers(pair)
    expect last_shown.put((min(a, b), max(a, b)), pair) != pair
    open.push(pair)
    if open.size < 8 { continue }

    done = open.swap_remove(rng.below(open.size))
    if rng.chance(0.1) { continue }
    study.report(done, choose(edit rng, ladder(done)))
    answered += 1
  }

  expect study.outright_winner() == "0"
  wins =
    study.options.sum(a => study.options.sum(b => if a == b { 0 } else { study.tally(a, b).wins }))
  expect wins == answered
}
