// Simulated people whose true preferences are known. Options are named by their numbers.
//
// This isn't in helpers.tests, since the program in ladders/ uses it too.

import pairwise { Answer, Pair, Study }
import random { Rng }

// The options are listed in a random order, so that nothing depends on where the best one is.
pub fn shuffled_study(option_count: Size, edit rng: Rng, margin: F64 = 0.0) -> Study {
  var options = List.filled_by(option_count, number => "{number}")
  rng.shuffle(edit options)
  Study.new(options, margin: margin)
}

pub fn numbers(pair: Pair) -> (Int, Int) { (number(pair.first), number(pair.second)) }

fn number(name: Str) -> Int {
  name.to_int() else panic("options are named by their numbers")
}

// The chance that the first option is preferred, on a ladder where 0 is the top rung. The odds of
// preferring an option double with each rung that it stands higher.
pub fn ladder(pair: Pair) -> F64 {
  (first, second) = numbers(pair)
  1.0 / (1.0 + 2.0.pow(F64(first - second)))
}

pub fn choose(edit rng: Rng, chance_of_first: F64) -> Answer {
  if rng.chance(chance_of_first) { :first } else { :second }
}
