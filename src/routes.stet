// Finds the cheapest routes through a graph whose arcs all lead to higher nodes.

import ./cost { Cost }

pub data Arc { from: Size, to: Size, cost: Cost } where from < to

// A route goes from `start` to `end`, and is given as the positions of its arcs in `arcs`.
pub data Graph { arcs: List<Arc>, node_count: Size, start: Size, end: Size }
  where start < node_count
    and end < node_count
    and (every arc in arcs { arc.to < node_count })
    and every i in 1..arcs.size { arcs[i - 1].from <= arcs[i].from }

// The cheapest way between a node and one end of the graph. `arc` is its arc at that node, which it
// lacks only at the end itself.
data Way { cost: Cost, arc: Size? }

pub fn Graph.cheapest_route(self) -> List<Size>? {
  onward = @ways_to_end()
  if onward[@start] is none { none } else { @route_from(@start, onward) }
}

// The other routes worth trying, cheapest first. There may be exponentially many routes, so this
// only has the cheapest one through each arc, and leaves that out if an earlier route had the arc.
pub type Detours {
  graph: read Graph,
  onward: List<Way?>,
  back: List<Way?>,
  untried: List<Size>,  // Arcs, with the cheapest last.
  is_covered: List<Bool>,
}

pub fn Graph.detours_from(self, route: [Size]) -> Detours {
  (onward, back) = (@ways_to_end(), @ways_to_start())
  var priced = List<(Cost, Size)>()
  for at, arc in @arcs {
    if back[arc.from] is some(before) and onward[arc.to] is some(after) {
      priced.push((before.cost.plus(arc.cost).plus(after.cost), at))
    }
  }

  var is_covered = List.filled(@arcs.size, false)
  for at in route { is_covered[at] = true }
  untried = priced.sorted().reversed().map(((_, at)) => at)
  Detours { graph: self, onward, back, untried, is_covered }
}

pub Detours is Iterator {
  fn next(edit self) -> List<Size>? {
    while @untried.pop() is some(through) {
      if @is_covered[through] { continue }
      arc = @graph.arcs[through]
      route = @graph.route_to(arc.from, @back) + [through] + @graph.route_from(arc.to, @onward)
      for at in route { @is_covered[at] = true }
      return route
    }

    none
  }
}

fn Graph.ways_to_end(self) -> List<Way?> {
  var ways = List<Way?>.filled(@node_count, none)
  ways[@end] = Way { cost: Cost {}, arc: none }
  for at, arc in reverse @arcs {
    rest = ways[arc.to] else continue
    cost = arc.cost.plus(rest.cost)
    if ways[arc.from] is some(known) and known.cost < cost { continue }
    ways[arc.from] = Way { cost, arc: at }
  }

  ways
}

fn Graph.ways_to_start(self) -> List<Way?> {
  var ways = List<Way?>.filled(@node_count, none)
  ways[@start] = Way { cost: Cost {}, arc: none }
  for at, arc in @arcs {
    rest = ways[arc.from] else continue
    cost = rest.cost.plus(arc.cost)
    if ways[arc.to] is some(known) and known.cost <= cost { continue }
    ways[arc.to] = Way { cost, arc: at }
  }

  ways
}

fn Graph.route_from(self, node: Size, onward: [Way?]) -> List<Size> {
  var route = List<Size>(), here = node
  while onward[here] is some(way) and way.arc is some(at) {
    route.push(at)
    here = @arcs[at].to
  }

  route
}

fn Graph.route_to(self, node: Size, back: [Way?]) -> List<Size> {
  var route = List<Size>(), here = node
  while back[here] is some(way) and way.arc is some(at) {
    route.push(at)
    here = @arcs[at].from
  }

  route.reversed()
}
