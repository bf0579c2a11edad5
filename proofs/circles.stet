// Invariants and lemmas for the searches in circles.stet.

part of circles

// Whether the visits are to different options, and each after the first is to one that an earlier
// one beats.
spec fn Wins.is_tree(self, visits: [Visit]) -> Bool {
  visits.all_distinct(visit => visit.option)
    and (every visit in visits { 0 <= visit.option < @size() })
    and every at in 1..visits.size {
      0 <= visits[at].from < at and @has(visits[visits[at].from].option, visits[at].option)
    }
}

// Whether the visits begin at `start`, and the rest of them are to just the options that are
// flagged.
spec fn Wins.is_search(self, start: Int, visits: [Visit], is_reached: [Bool]) -> Bool {
  is_reached.size == @size()
    and visits.size > 0
    and @is_tree(visits)
    and visits[0].option == start
    and not is_reached[start]
    and (every at in 1..visits.size { is_reached[visits[at].option] })
    and every option in 0..@size() {
      not is_reached[option] or any visit in visits { visit.option == option }
    }
}

spec fn Wins.are_beaten_reached(self, option: Int, is_reached: [Bool]) -> Bool {
  every other in 0..is_reached.size { not @has(option, other) or is_reached[other] }
}

spec fn Wins.are_beaters_reached(self, option: Int, is_reached: [Bool]) -> Bool {
  every other in 0..is_reached.size { not @has(other, option) or is_reached[other] }
}

// Whether just these options are flagged.
spec fn flags_match(options: [Int], flags: [Bool]) -> Bool {
  (every option in options { 0 <= option < flags.size and flags[option] })
    and every option, flag in flags { not flag or options.has(option) }
}

// A circle through `start` could never leave the options that a finished search has reached, so it
// would have reached `start` too.
proof fn no_way_back(wins: Wins, start: Int, is_reached: [Bool]) {
  require is_reached.size == wins.size(), 0 <= start < wins.size(), not is_reached[start]
  require every option in 0..wins.size() {
    if option == start or is_reached[option] { wins.are_beaten_reached(option, is_reached) }
  }

  claim not wins.is_on_circle(start)

  prove every circle: List<Int> {
    if wins.is_path(circle) and circle[0] == start { not wins.is_circle(circle) }
  } by {
    stays_reached(wins, circle, circle.size - 1, is_reached)
  }
}

proof fn stays_reached(wins: Wins, path: [Int], at: Int, is_reached: [Bool]) {
  require is_reached.size == wins.size(), wins.is_path(path), 0 <= at < path.size
  require every option in 0..wins.size() {
    if option == path[0] or is_reached[option] { wins.are_beaten_reached(option, is_reached) }
  }

  claim wins.are_beaten_reached(path[at], is_reached)

  if at > 0 { stays_reached(wins, path, at - 1, is_reached) }
}

// If every option is beaten, a path can be extended backward until it meets itself, which it has to
// before it runs out of options.
proof fn walk_back(wins: Wins, is_reached: [Bool], path: [Int]) {
  decreases wins.size() - path.size
  require every option in 0..wins.size() { wins.is_beaten(option) }
  require is_reached.size == wins.size(), wins.is_path(path), is_reached[path[0]]
  require every option, flag in is_reached {
    not flag or wins.are_beaters_reached(option, is_reached)
  }

  claim any option in 0..wins.size() { is_reached[option] and wins.is_on_circle(option) }

  pigeonhole_in_range(path, option => option, 0, wins.size())
  prove wins.is_beaten(path[0])
  if range_list(0, wins.size()).first_where(other => wins.has(other, path[0])) is some(beater) {
    if path.find(beater) is some(at) {
      circle_is_witness(wins, path[..at + 1])
    } else {
      walk_back(wins, is_reached, [beater] + path)
    }
  }
}

pub proof fn circle_is_witness(wins: Wins, circle: [Int]) {
  require wins.is_circle(circle)

  claim wins.is_on_circle(circle[0])

  pigeonhole_in_range(circle, option => option, 0, wins.size())
}

pub proof fn same_wins(x: Ledger, y: Ledger) {
  require x.size() == y.size()
  require every a in 0..x.size() {
    every b in 0..x.size() { x.confidently_beats(a, b) == y.confidently_beats(a, b) }
  }

  claim identical(Wins.of(x), Wins.of(y))

  prove every a in 0..x.size() { Wins.of(x).beaten[a] == Wins.of(y).beaten[a] }
}
