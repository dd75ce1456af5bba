// Finds the cheapest routes through a graph whose arcs all lead to higher nodes.

import ./cost { Cost }

pub data Arc { from: Size, to: Size, cost: Cost } where from < to

// A route goes from `start` to `end`, and is given as the positions of its arcs in `arcs`. Where
// two arcs between the same nodes cost the same, every search prefers the earlier.
pub data Graph { arcs: List<Arc>, node_count: Size, start: Size, end: Size }
  where start < node_count
    and end < node_count
    and (every arc in arcs { arc.to < node_count })
    and arcs.map(arc => arc.from).is_sorted()

// The cheapest way between a node and one end of the graph. `arc` is its arc at that node, which it
// lacks only at the end itself.
data Way { cost: Cost, arc: Size? }

pub fn Graph.cheapest_route(self) -> List<Size>? {
  claim if result is some(route) { @is_route(route, @start) }

  // If there's any route, one is found, and no other has fewer moving counters.
  claim every other: List<Size> {
    if @is_route(other, @start) {
      result is some(route) and @moving_along(route) <= @moving_along(other)
    }
  }

  onward = @ways_to_end()
  prove every other: List<Size> {
    if @is_route(other, @start) {
      onward[@start] is some(way) and way.cost.moving <= @moving_along(other)
    }
  } by {
    no_route_is_cheaper(self, onward, other, @start, @end)
  }

  if onward[@start] is none { none } else { @route_from(@start, onward) }
}

// Returns the cheapest of the routes that have a moving counter.
pub fn Graph.cheapest_moving_route(self) -> List<Size>? {
  require @has_no_negative_arc()
  claim if result is some(route) { @is_route(route, @start) and @moving_along(route) >= 1 }
  claim every other: List<Size> {
    if @is_route(other, @start) and @moving_along(other) >= 1 {
      result is some(route) and @moving_along(route) <= @moving_along(other)
    }
  }

  onward = @ways_to_end()
  unmoved = @ways_with_a_move(onward)
  prove every other: List<Size> {
    if @is_route(other, @start) and @moving_along(other) >= 1 {
      unmoved[@start] is some(way) and way.cost.moving <= @moving_along(other)
    }
  } by {
    no_moving_route_is_cheaper(self, unmoved, onward, other, @start, @end)
  }

  first = try unmoved[@start]
  var route = List<Size>(), here = @start, has_moved = false
  loop {
    invariant here < @node_count and @leads(route, @start, here)
    invariant if has_moved {
      onward[here] is some(rest)
        and @moving_along(route) + rest.cost.moving == first.cost.moving
        and @moving_along(route) >= 1
    } else {
      unmoved[here] is some(rest)
        and @moving_along(route) == 0
        and rest.cost.moving == first.cost.moving
    }

    way = if has_moved { onward[here] } else { unmoved[here] }
    at = way?.arc else return route
    route.push(at)
    here = @arcs[at].to
    has_moved = has_moved or @arcs[at].cost.moving > 0
  }
}

fn Graph.has_no_negative_arc(self) -> Bool { @arcs.all(arc => arc.cost.moving >= 0) }

pub fn Graph.cost_along(self, route: [Size]) -> Cost {
  var total = Cost {}
  for at in route { total = total.plus(@arcs[at].cost) }
  total
}

// The other routes worth trying, cheapest first. There may be exponentially many routes, so this
// only has the cheapest one through each arc, and leaves that out if an earlier route had the arc.
pub type Detours {
  graph: read Graph,
  onward: List<Way?>,
  back: List<Way?>,
  untried: List<Size>,  // Arcs, with the cheapest last.
  is_covered: List<Bool>,
}

pub fn Graph.detours_from(self, route: [Size]) -> Detours {
  (onward, back) = (@ways_to_end(), @ways_to_start())
  var priced = List<(Cost, Size)>()
  for at, arc in @arcs {
    if back[arc.from] is some(before) and onward[arc.to] is some(after) {
      priced.push((before.cost.plus(arc.cost).plus(after.cost), at))
    }
  }

  var is_covered = List.filled(@arcs.size, false)
  for at in route { is_covered[at] = true }
  untried = priced.sorted().reversed().map(((_, at)) => at)
  Detours { graph: self, onward, back, untried, is_covered }
}

pub Detours is Iterator {
  fn next(edit self) -> List<Size>? {
    while @untried.pop() is some(through) {
      if @is_covered[through] { continue }
      arc = @graph.arcs[through]
      route = @graph.route_to(arc.from, @back) + [through] + @graph.route_from(arc.to, @onward)
      for at in route { @is_covered[at] = true }
      return route
    }

    none
  }
}

fn Graph.ways_to_end(self) -> List<Way?> {
  claim @are_real(result, 0) and @are_cheapest(result, 0)

  var ways = List<Way?>.filled(@node_count, none)
  ways[@end] = Way { cost: Cost {}, arc: none }
  for at, arc in reverse @arcs {
    invariant @are_real(ways, at) and @are_cheapest(ways, at)

    rest = ways[arc.to] else continue
    cost = arc.cost.plus(rest.cost)
    if ways[arc.from] is some(known) and known.cost < cost { continue }
    ways[arc.from] = Way { cost, arc: at }
  }

  ways
}

// Returns the cheapest ways to the end that pass a moving counter, and go `onward` from there.
fn Graph.ways_with_a_move(self, onward: [Way?]) -> List<Way?> {
  require onward.size == @node_count
  claim @are_cheapest_moves(result, onward, 0)

  var ways = List<Way?>.filled(@node_count, none)
  for at, arc in reverse @arcs {
    invariant @are_cheapest_moves(ways, onward, at)

    rest = (if arc.cost.moving > 0 { onward[arc.to] } else { ways[arc.to] }) else continue
    cost = arc.cost.plus(rest.cost)
    if ways[arc.from] is some(known) and known.cost < cost { continue }
    ways[arc.from] = Way { cost, arc: at }
  }

  ways
}

fn Graph.ways_to_start(self) -> List<Way?> {
  var ways = List<Way?>.filled(@node_count, none)
  ways[@start] = Way { cost: Cost {}, arc: none }
  for at, arc in @arcs {
    rest = ways[arc.from] else continue
    cost = rest.cost.plus(arc.cost)
    if ways[arc.to] is some(known) and known.cost <= cost { continue }
    ways[arc.to] = Way { cost, arc: at }
  }

  ways
}

fn Graph.route_from(self, node: Size, onward: [Way?]) -> List<Size> {
  claim if @are_real(onward, 0) and node < onward.size and onward[node] is some(first) {
    @is_route(result, node) and @moving_along(result) == first.cost.moving
  }

  var route = List<Size>(), here = node
  while onward[here] is some(way) and way.arc is some(at) {
    invariant if @are_real(onward, 0) and node < onward.size and onward[node] is some(first) {
      here < onward.size
        and onward[here] is some(rest)
        and @leads(route, node, here)
        and @moving_along(route) + rest.cost.moving == first.cost.moving
    }

    route.push(at)
    here = @arcs[at].to
  }

  route
}

fn Graph.route_to(self, node: Size, back: [Way?]) -> List<Size> {
  var route = List<Size>(), here = node
  while back[here] is some(way) and way.arc is some(at) {
    route.push(at)
    here = @arcs[at].from
  }

  route.reversed()
}

// The claims are written in terms of these definitions, which are never compiled.

pub spec fn Graph.is_route(self, route: [Size], from: Int) -> Bool { @leads(route, from, @end) }

spec fn Graph.leads(self, route: [Size], from: Int, to: Int) -> Bool {
  at = route.last() else return from == to
  at < @arcs.size and @arcs[at].to == to and @leads(route[..route.size - 1], from, @arcs[at].from)
}

pub spec fn Graph.moving_along(self, route: [Size]) -> Int {
  at = route.last() else return 0
  @moving_along(route[..route.size - 1]) + if at < @arcs.size { @arcs[at].cost.moving } else { 0 }
}

// Each way to the end goes along one of the arcs from `first` on, and costs what it says.
spec fn Graph.are_real(self, ways: [Way?], first: Int) -> Bool {
  ways.size == @node_count and every node in 0..ways.size {
    if ways[node] is some(way) {
      if way.arc is some(at) {
        first <= at < @arcs.size
          and @arcs[at].from == node
          and ways[@arcs[at].to] is some(rest)
          and way.cost.moving == @arcs[at].cost.moving + rest.cost.moving
      } else {
        node == @end and way.cost.moving == 0
      }
    }
  }
}

// None of the arcs from `first` on is a shortcut to the end.
spec fn Graph.are_cheapest(self, ways: [Way?], first: Int) -> Bool {
  ways.size == @node_count
    and ways[@end] is some(last)
    and last.cost.moving == 0
    and (every node in @end + 1..ways.size { ways[node] is none })
    and every at in max(first, 0)..@arcs.size {
      if ways[@arcs[at].to] is some(rest) {
        ways[@arcs[at].from] is some(way)
          and way.cost.moving <= @arcs[at].cost.moving + rest.cost.moving
      }
    }
}

// Each way goes along one of the arcs from `first` on and costs what it says, and none of those
// arcs is a shortcut.
spec fn Graph.are_cheapest_moves(self, ways: [Way?], onward: [Way?], first: Int) -> Bool {
  ways.size == @node_count
    and onward.size == @node_count
    and (every node in 0..ways.size {
      if ways[node] is some(way) {
        way.arc is some(at)
          and first <= at < @arcs.size
          and @arcs[at].from == node
          and way_after(@arcs[at], ways, onward) is some(rest)
          and way.cost.moving == @arcs[at].cost.moving + rest.cost.moving
      }
    })
    and every at in max(first, 0)..@arcs.size {
      if way_after(@arcs[at], ways, onward) is some(rest) {
        ways[@arcs[at].from] is some(way)
          and way.cost.moving <= @arcs[at].cost.moving + rest.cost.moving
      }
    }
}

spec fn way_after(arc: Arc, ways: [Way?], onward: [Way?]) -> Way? {
  if arc.to >= ways.size or arc.to >= onward.size { return none }
  if arc.cost.moving > 0 { onward[arc.to] } else { ways[arc.to] }
}

proof fn no_moving_route_is_cheaper(
  graph: Graph,
  unmoved: [Way?],
  onward: [Way?],
  route: [Size],
  from: Size,
  to: Size,
) {
  require graph.has_no_negative_arc(), from < onward.size, to < onward.size
  require graph.are_cheapest(onward, 0), graph.are_cheapest_moves(unmoved, onward, 0)
  claim graph.moving_along(route) >= 0
  claim if graph.leads(route, from, to)
      and (if graph.moving_along(route) >= 1 { onward[to] } else { unmoved[to] }) is some(rest) {
    unmoved[from] is some(way) and way.cost.moving <= graph.moving_along(route) + rest.cost.moving
  }

  if route.last() is some(at) {
    before = if at < graph.arcs.size { graph.arcs[at].from } else { to }
    no_moving_route_is_cheaper(graph, unmoved, onward, route[..route.size - 1], from, before)
  }
}

proof fn no_route_is_cheaper(graph: Graph, ways: [Way?], route: [Size], from: Size, to: Size) {
  require graph.are_cheapest(ways, 0), from < ways.size, to < ways.size
  claim if graph.leads(route, from, to) and ways[to] is some(rest) {
    ways[from] is some(way) and way.cost.moving <= graph.moving_along(route) + rest.cost.moving
  }

  if route.last() is some(at) and at < graph.arcs.size {
    no_route_is_cheaper(graph, ways, route[..route.size - 1], from, graph.arcs[at].from)
  }
}
