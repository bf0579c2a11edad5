// Finds the circles of preferences that stand in the way of an outright winner.

import graph { Graph }

import ./ledger { Ledger }

// Returns circles in which each option confidently beats the next, and the last beats the first.
//
// Only the leader, and the options that beat it directly or through others, can be in its way.
// There may be a huge number of circles among those, so this returns a shortest one through each
// option that an earlier circle doesn't include, starting with the leader.
pub fn blocking(ledger: Ledger, leader: Size) -> List<List<Int>> {
  require leader < ledger.size()

  wins = confident_wins(ledger)
  is_in_the_way = wins.ancestors(List.filled_by(ledger.size(), option => option == leader))
  cycles = wins.cycles()

  var circles = List<List<Int>>(), shown = Set<Int>()
  for start in [leader] + List.filled_by(ledger.size(), option => option) {
    if not is_in_the_way[start] or cycles[start] is none or shown.has(start) { continue }
    path = wins.shortest_path(start, option => option == start) else panic("it's on a cycle")
    circle = path[..path.size - 1]  // The path has `start` at both ends.
    shown.extend(circle)
    circles.push(circle)
  }

  circles
}

// A graph with an edge from each option to those that it confidently beats.
fn confident_wins(ledger: Ledger) -> Graph {
  Graph.filled_by(ledger.size(), (edges, option) => {
    for other in 0..ledger.size() {
      if ledger.confidently_beats(option, other) { edges.add(other) }
    }
  })
}
