// Finds the cheapest route through a graph whose arcs all lead to higher nodes.

import ./cost { Cost }

pub data Arc { from: Size, to: Size, cost: Cost } where from < to

// A route goes from `start` to `end`, and is given as the positions of its arcs in `arcs`.
pub data Graph { arcs: List<Arc>, node_count: Size, start: Size, end: Size }
  where start < node_count
    and end < node_count
    and (every arc in arcs { arc.to < node_count })
    and every i in 1..arcs.size { arcs[i - 1].from <= arcs[i].from }

// The cheapest way between a node and one end of the graph. `arc` is its arc at that node, which it
// lacks only at the end itself.
data Way { cost: Cost, arc: Size? }

pub fn Graph.cheapest_route(self) -> List<Size>? {
  onward = @ways_to_end()
  if onward[@start] is none { none } else { @route_from(@start, onward) }
}

fn Graph.ways_to_end(self) -> List<Way?> {
  var ways = List<Way?>.filled(@node_count, none)
  ways[@end] = Way { cost: Cost {}, arc: none }
  for at, arc in reverse @arcs {
    rest = ways[arc.to] else continue
    cost = arc.cost.plus(rest.cost)
    if ways[arc.from] is some(known) and known.cost < cost { continue }
    ways[arc.from] = Way { cost, arc: at }
  }

  ways
}

fn Graph.route_from(self, node: Size, onward: [Way?]) -> List<Size> {
  var route = List<Size>(), here = node
  while onward[here] is some(way) and way.arc is some(at) {
    route.push(at)
    here = @arcs[at].to
  }

  route
}
