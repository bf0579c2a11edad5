import graph { Graph }
import random

// The same circles, by the graph library's searches.
fn by_library(wins: Wins, leader: Size) -> List<List<Int>> {
  network = Graph.of_lists(wins.beaten)
  is_in_the_way = network.ancestors(List.filled_by(wins.size(), option => option == leader))

  var circles = List<List<Int>>()
  for start in [leader] + List.filled_by(wins.size(), option => option) {
    if not is_in_the_way[start] or circles.any(circle => circle.has(start)) { continue }
    path = network.shortest_path(start, option => option == start) else continue
    circles.push(path[..path.size - 1])  // The path has `start` at both ends.
  }

  circles
}

test "the circles among 25 options are those that the graph library finds" (seed: u32) {
  var rng = random.new(seed), beaten = List.filled(25, List<Int>())
  chance_of_a_result = each(0.1, 0.2, 0.9)
  for a in 0..25 {
    for b in 0..a {
      if not rng.chance(chance_of_a_result) { continue }
      if rng.chance(0.5) { beaten[a].push(b) } else { beaten[b].push(a) }
    }
  }

  wins = Wins { beaten }
  leader = rng.below(25)
  expect wins.blocking_circles(leader) == by_library(wins, leader)
}
