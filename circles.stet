// Finds the circles of preferences that stand in the way of an outright winner.
//
// The search for a circle is written out here, since the graph library claims nothing about the
// paths that it returns. circles.tests compares the two.

import graph

import ./ledger { Ledger }

// For each option, the others that it confidently beats.
pub type Wins { beaten: List<List<Int>> }
  claim every others in @beaten {
    every other in others { 0 <= other < @beaten.size }
  }

pub fn Wins.of(ledger: Ledger) -> Wins {
  options = List.filled_by(ledger.size(), option => option)
  Wins {
    beaten: options.map(option => options.filter(other => ledger.confidently_beats(option, other))),
  }
}

// The number of options.
pub fn Wins.size(self) -> Size { @beaten.size }

// Returns circles in which each option confidently beats the next, and the last beats the first.
//
// Only the leader, and the options that beat it directly or through others, can be in its way.
// There may be a huge number of circles among those, so this returns a shortest one through each
// option that an earlier circle doesn't include, starting with the leader.
pub fn Wins.blocking_circles(self, leader: Int) -> List<List<Int>> {
  require 0 <= leader < @size()

  in_the_way = @leading_to(leader)
  var circles = List<List<Int>>(), shown = Set<Int>()
  for start in [leader] + List.filled_by(@size(), option => option) {
    if not in_the_way.has(start) or shown.has(start) { continue }
    circle = @shortest_circle(start) else continue
    shown.extend(circle)
    circles.push(circle)
  }

  circles
}

// The leader, and the options that beat it directly or through others.
fn Wins.leading_to(self, leader: Int) -> Set<Int> {
  require 0 <= leader < @size()

  var beaters = List.filled(@size(), List<Int>())
  for option, others in @beaten {
    for other in others { beaters[other].push(option) }
  }

  graph.reachable([leader], option => beaters[option])
}

// An option that a search has reached, and the position of the visit that it was reached from.
data Visit { option: Int, from: Int }

// Searches breadth first for a way from `start` back to itself.
fn Wins.shortest_circle(self, start: Int) -> List<Int>? {
  require 0 <= start < @size()

  var visits: List<Visit> = [Visit { option: start, from: 0 }]
  var is_reached = List.filled(@size(), false), at = 0
  while at < visits.size {
    for other in @beaten[visits[at].option] {
      if other == start { return path_to(visits, at) }
      if is_reached[other] { continue }
      is_reached[other] = true
      visits.push(Visit { option: other, from: at })
    }

    at += 1
  }

  none
}

// The options on the way from the first visit to the one at `end`.
fn path_to(visits: [Visit], end: Int) -> List<Int> {
  var path: List<Int> = [visits[end].option], at = end
  while at > 0 {
    at = visits[at].from
    path.insert(0, visits[at].option)
  }

  path
}
