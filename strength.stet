// An option's strength is the sum of its estimated chances against the others. It decides between
// options with as many wins and confident wins, unless it's a draw too. This says what a draw is.

// Chances are added up as whole numbers of 2^-68, so that the order of adding makes no difference.
pub const certainty: i128 = 1 << 68

// A list has at most 2^56 options, and each adds at most a certainty, which makes 2^124.
pub type Strength = i128 where 0 <= it <= (1 << 56) * certainty

// Strengths that differ by no more than this are a draw.
pub const tolerance: i128 = 1 << 19

// Each chance is rounded down by less than 1, so rounding can't split an exact draw if there are no
// more options than the tolerance. A draw between each option and the next can add up, but to less
// than the billionth that README.md allows. The pairs of 2^19 options wouldn't fit in memory.
claim every option_count in 2..=1 << 19 {
  option_count <= tolerance and option_count * tolerance * 1_000_000_000 < certainty
}

// The claims about draws are written in terms of these definitions.

// Whether `a` is above `b` by more than a draw between each option and the next could add up to.
pub spec fn is_clearly_stronger(a: Int, b: Int, option_count: Int) -> Bool {
  a > b + option_count * tolerance
}

// Whether `a` is above `b`, or draws with it.
pub spec fn may_be_as_strong(a: Int, b: Int) -> Bool { a >= b - tolerance }
