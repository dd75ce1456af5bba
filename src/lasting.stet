// Finds the best reading that still has a label at some index.
//
// Whether a chain of counters runs out depends on all of them, so the cheapest way to a node isn't
// always the one to go on from. Each node keeps every way that no other beats in both its rank and
// its margin. That's at most one for each rank, however many readings there are.

import big { Integer }
import ./cost { Cost }
import ./counter { Counter }
import ./reading_graph { Readings }

// Like the Graph's own searches, this one prefers earlier arcs where the costs are the same.
data Rank { cost: Cost, sum_of_positions: Int }

Rank is Ordered

// A way from the start of a label to a node.
data Way {
  rank: Rank,

  // If a carry crosses the node to the right, this is what it has carried by the index. If one
  // crosses to the left, it's the most that can be borrowed from the counters there, and none if
  // they never run out. Either way, more is better.
  margin: Integer?,

  // Its last arc, and which of the ways to that arc it goes on from.
  last: (Size, Size)?,
}

pub fn best_route_reaching(index: Int, readings: Readings) -> List<Size>? {
  graph = readings.graph
  var ways = List<List<Way>>.filled(graph.node_count, [])
  free = Rank { cost: Cost {}, sum_of_positions: 0 }
  ways[graph.start].push(Way { rank: free, margin: none, last: none })
  for at, arc in graph.arcs {
    for from, way in copy ways[arc.from] {
      var margin = copy way.margin
      if readings.parts[at] is :counter(counter) { margin = margin_after(counter, index, margin) }

      // A chain ends at a node that no carry crosses.
      if not readings.is_crossed[arc.to] {
        if margin is some(left) and left.negative { continue }
        margin = none
      }

      rank = Rank {
        cost: way.rank.cost.plus(arc.cost),
        sum_of_positions: way.rank.sum_of_positions + at,
      }

      offer(Way { rank, margin, last: (at, from) }, edit ways[arc.to])
    }
  }

  var route = List<Size>(), last = (try ways[graph.end].first()).last
  while last is some((at, from)) {
    route.push(at)
    last = ways[graph.arcs[at].from][from].last
  }

  route.reversed()
}

// Returns the margin on a counter's right, given the one on its left.
fn margin_after(counter: Counter, index: Int, margin: Integer?) -> Integer? {
  zero = Integer.from_int(0)
  match counter.carry {
    some(:right) => counter.position_at(index, margin else zero).turns
    some(:left) => {
      range = counter.range else panic("a counter that carries has a range")
      own = counter.position_at(index, zero)
      own.turns.add(try margin).mul(range.size).add(own.value).sub(range.low)
    }
    none => {
      if counter.range is not none { return none }
      counter.position_at(index, margin else zero).value
    }
  }
}

fn offer(take way: Way, edit kept: List<Way>) {
  if kept.any(other => other.is_as_good_as(way)) { return }
  kept.retain(other => not way.is_as_good_as(other))
  kept.push(way)
}

fn Way.is_as_good_as(self, other: Way) -> Bool {
  if @rank > other.rank { return false }
  margin = @margin else return true
  other.margin is some(others) and margin.compare(others) >= 0
}
