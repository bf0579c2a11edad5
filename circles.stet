// Finds the circles of preferences that stand in the way of an outright winner.
//
// The searches are written out here, since the graph library claims nothing about the ancestors and
// paths that it returns. circles.tests compares the two.

part proofs/circles

import ./ledger { Ledger }

// For each option, the others that it confidently beats.
pub type Wins { beaten: List<List<Int>> }
  claim every others in @beaten {
    every other in others { 0 <= other < @beaten.size }
  }

pub fn Wins.of(ledger: Ledger) -> Wins {
  claim result.size() == ledger.size()
  claim every a in 0..ledger.size() {
    every b in 0..ledger.size() { result.has(a, b) == ledger.confidently_beats(a, b) }
  }

  claim every a, others in result.beaten {
    others == range_list(0, ledger.size()).filter(b => ledger.confidently_beats(a, b))
  }

  options = ledger.options()
  Wins {
    beaten: options.map(option => options.filter(other => ledger.confidently_beats(option, other))),
  }
}

// The number of options.
pub fn Wins.size(self) -> Size { @beaten.size }

// Returns circles in which each option confidently beats the next, and the last beats the first.
//
// Only the leader, and the options that beat it directly or through others, can be in its way.
// There may be a huge number of circles among those, so this returns a shortest one through each
// option that an earlier circle doesn't include, starting with the leader.
pub fn Wins.blocking_circles(self, leader: Int) -> List<List<Int>> {
  require 0 <= leader < @size()

  claim every circle in result { @is_circle(circle) }
  claim if @is_on_circle(leader) { result.size > 0 and result[0][0] == leader }
  claim if every option in 0..@size() { @is_beaten(option) } { result.size > 0 }
  claim if not @is_beaten(leader) { result.size == 0 }

  is_in_the_way = @leading_to(leader)
  var circles = List<List<Int>>(), shown = Set<Int>()
  starts = [leader] + List.filled_by(@size(), option => option)
  for at, start in starts {
    invariant if circles.size == 0 {
      shown.is_empty()
        and every done in starts[..at] { not is_in_the_way[done] or not @is_on_circle(done) }
    }

    invariant if at == 0 {
      circles.size == 0
    } else if @is_on_circle(leader) {
      circles.size > 0 and circles[0][0] == leader
    }

    if not is_in_the_way[start] or shown.has(start) { continue }
    circle = @shortest_circle(start) else continue
    shown.extend(circle)
    circles.push(circle)
  }

  prove if every option in 0..@size() { @is_beaten(option) } {
    any option in 0..@size() { is_in_the_way[option] and @is_on_circle(option) }
  } by {
    walk_back(self, is_in_the_way, [leader])
  }

  prove every option in 0..@size() { starts[option + 1] == option }

  circles
}

// Flags the leader, and the options that beat it directly or through others.
fn Wins.leading_to(self, leader: Int) -> List<Bool> {
  require 0 <= leader < @size()

  claim result.size == @size() and result[leader]
  claim every option, is_found in result { not is_found or @are_beaters_reached(option, result) }
  claim @is_beaten(leader) or every option, is_found in result { is_found == (option == leader) }

  beaters = @beaters()
  var found: List<Int> = [leader], at = 0
  var is_found = List.filled_by(@size(), option => option == leader)
  while at < found.size {
    decreases found.size - at + is_found.count(flag => not flag)
    invariant 0 <= at <= found.size
      and is_found.size == @size()
      and is_found[leader]
      and flags_match(found, is_found)

    spec left = found.size + is_found.count(flag => not flag)
    option = found[at]
    for done, other in beaters[option] {
      invariant at < found.size
        and found[at] == option
        and is_found.size == @size()
        and is_found[leader]
        and flags_match(found, is_found)
      invariant every earlier in found[..at] { @are_beaters_reached(earlier, is_found) }
      invariant every earlier in beaters[option][..done] { is_found[earlier] }
      invariant left == found.size + is_found.count(flag => not flag)

      if is_found[other] { continue }
      is_found[other] = true
      found.push(other)
    }

    at += 1
  }

  is_found
}

// For each option, the others that confidently beat it.
fn Wins.beaters(self) -> List<List<Int>> {
  claim result.size == @size()
  claim every b, others in result {
    every a in others { @has(a, b) }
  }

  claim every a in 0..@size() {
    every b in 0..@size() {
      if @has(a, b) { result[b].has(a) }
    }
  }

  var beaters = List.filled(@size(), List<Int>())
  for option, others in @beaten {
    for at, other in others {
      invariant every b in others[..at] { beaters[b].has(option) }

      beaters[other].push(option)
    }
  }

  beaters
}

// An option that a search has reached, and the position of the visit that it was reached from.
data Visit { option: Int, from: Int }

// Searches breadth first for a way from `start` back to itself.
fn Wins.shortest_circle(self, start: Int) -> List<Int>? {
  require 0 <= start < @size()

  claim if result is some(circle) {
    @is_circle(circle) and circle[0] == start
  } else {
    not @is_on_circle(start)
  }

  var visits: List<Visit> = [Visit { option: start, from: 0 }]
  var is_reached = List.filled(@size(), false), at = 0
  while at < visits.size {
    decreases @size() - at

    proof pigeonhole_in_range(visits, visit => visit.option, 0, @size())
    option = visits[at].option
    for done, other in @beaten[option] {
      invariant at < visits.size
        and visits[at].option == option
        and @is_search(start, visits, is_reached)
      invariant every visit in visits[..at] { @are_beaten_reached(visit.option, is_reached) }
      invariant every earlier in @beaten[option][..done] { is_reached[earlier] }

      if other == start { return @path_to(visits, at) }
      if is_reached[other] { continue }
      is_reached[other] = true
      visits.push(Visit { option: other, from: at })
    }

    at += 1
  }

  proof no_way_back(self, start, is_reached)
  none
}

// The options on the way from the first visit to the one at `end`.
fn Wins.path_to(self, visits: [Visit], end: Int) -> List<Int> {
  proved require 0 <= end < visits.size and @is_tree(visits)

  claim @is_path(result)
    and result[0] == visits[0].option
    and result[result.size - 1] == visits[end].option

  var path: List<Int> = [visits[end].option], at = end
  while at > 0 {
    invariant 0 <= at <= end
      and @is_path(path)
      and path[0] == visits[at].option
      and path[path.size - 1] == visits[end].option
    invariant every i in 0..at { not path.has(visits[i].option) }

    at = visits[at].from
    path.insert(0, visits[at].option)
  }

  path
}

// The claims above are written in terms of these definitions.

// Whether `option` confidently beats `other`.
pub spec fn Wins.has(self, option: Int, other: Int) -> Bool {
  0 <= option < @size() and @beaten[option].has(other)
}

pub spec fn Wins.is_beaten(self, option: Int) -> Bool {
  any other in 0..@size() { @has(other, option) }
}

// Whether these are one or more different options, of which each confidently beats the next.
pub spec fn Wins.is_path(self, options: [Int]) -> Bool {
  options.size > 0
    and options.all_distinct(option => option)
    and (every option in options { 0 <= option < @size() })
    and every i in 1..options.size { @has(options[i - 1], options[i]) }
}

pub spec fn Wins.is_circle(self, options: [Int]) -> Bool {
  @is_path(options) and @has(options[options.size - 1], options[0])
}

pub spec fn Wins.is_on_circle(self, option: Int) -> Bool {
  any circle: List<Int> { @is_circle(circle) and circle[0] == option }
}
