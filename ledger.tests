import ./bounds { luck }

fn is_open_at(edit ledger: Ledger, tally: Tally) -> Bool {
  ledger.restore(0, 1, tally, never_handed_out, no_misses)
  ledger.is_open(0, 1)
}

// Whether any mix of this many wins, losses and ties leaves a pair open.
fn can_be_open(edit ledger: Ledger, answers: Size) -> Bool {
  // Ties never widen the bounds, so a lead can be left out if the widest bounds would close it.
  widest = luck(Tally { wins: answers }, ledger.evidence)
  for lead in 0..=answers {
    if F64(lead) > widest + 0.01 { break }
    if F64(lead) + widest + 0.01 < 2.0 * F64(answers) * ledger.margin { continue }
    for losses in 0..=(answers - lead) / 2 {
      tally = Tally { wins: losses + lead, losses, ties: answers - lead - 2 * losses }
      if is_open_at(edit ledger, tally) { return true }
    }
  }

  false
}

test "README.md's table gives the answers that close a pair" {
  (option_count, margin, ties, even, most) = each(
    (2, 0.1, 39, 276, 1242),
    (5, 0.1, 55, 400, 1733),
    (10, 0.1, 65, 480, 2052),
    (20, 0.1, 74, 556, 2353),
    (2, 0.2, 19, 62, 276),
    (5, 0.2, 27, 94, 397),
    (10, 0.2, 32, 114, 477),
    (20, 0.2, 36, 132, 552),
  )

  var ledger = Ledger.new(option_count, 0.95, margin)
  expect is_open_at(edit ledger, Tally { ties: ties - 1 })
  expect not is_open_at(edit ledger, Tally { ties })
  expect is_open_at(edit ledger, Tally { wins: even / 2 - 1, losses: even / 2 - 1 })
  expect not is_open_at(edit ledger, Tally { wins: even / 2, losses: even / 2 })
  expect can_be_open(edit ledger, most - 1)
  for answers in most..most + 500 { expect not can_be_open(edit ledger, answers) }
}

// Bounds that are less than a margin apart can't hold both 0.5 and the bar.
test "at any margin above 0, enough answers close a pair" (tally: Tally, thousandths: u16) {
  margin = F64(thousandths % 499 + 1) / 1000.0
  var ledger = Ledger.new(each(2, 20), each(0.5, 0.999), margin)
  answers = (60.0 / (margin * margin)).ceil().to_int() else panic("that's at most 60 million")

  // The hardest pairs are those whose chance is halfway between 0.5 and the bar.
  ties = each(0, 1, tally.ties % answers)
  lead = (F64(answers) * margin).to_int() else panic("that's less than the answers")
  losses = max(answers - ties - lead, 0) / 2 + 1
  expect not is_open_at(edit ledger, Tally { wins: losses + lead, losses, ties })
  expect tally.answers() < answers or not is_open_at(edit ledger, tally)
}
