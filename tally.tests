test "the estimate starts from one win and one loss, and counts a tie as half" {
  (tally, expected) = each(
    (Tally {}, 1.0 / 2.0),
    (Tally { wins: 1 }, 2.0 / 3.0),
    (Tally { wins: 2, losses: 6 }, 3.0 / 10.0),
    (Tally { wins: 3, ties: 5 }, 6.5 / 10.0),
  )

  expect tally.estimate().is_near(expected, 1e-12)
  expect (F64(tally.whole_estimate()) / F64(certainty)).is_near(expected, 1e-12)
}
