type Node = Int where 0 <= it < 6
type Price = Int where -2 <= it <= 2

fn graph_of(drawn: [(Node, Node, Price, Price)]) -> Graph {
  var arcs = List<Arc>()
  for (a, b, moving, guesses) in drawn.first_items(24) {
    if a != b {
      arcs.push(Arc { from: min(a, b), to: max(a, b), cost: Cost { moving, guesses } })
    }
  }

  Graph { arcs: arcs.sorted_by(arc => arc.from), node_count: 6, start: 0, end: 4 }
}

fn Graph.every_route(self, from: Size) -> List<List<Size>> {
  if from == @end { return [[]] }

  var routes = List<List<Size>>()
  for at, arc in @arcs {
    if arc.from != from { continue }
    for rest in @every_route(arc.to) { routes.push([at] + rest) }
  }

  routes
}

fn Graph.price(self, route: [Size]) -> (Int, Int) {
  (route.sum(at => @arcs[at].cost.moving), route.sum(at => @arcs[at].cost.guesses))
}

test "no route is cheaper than the one that's found" (drawn: [(Node, Node, Price, Price)]) {
  graph = graph_of(drawn)
  routes = graph.every_route(graph.start)
  found = graph.cheapest_route() else {
    expect routes.is_empty()
    return
  }

  expect routes.has(found)
  expect routes.all(route => graph.price(found) <= graph.price(route))
}

test "no route with a moving counter is cheaper than the one that's found" (
  drawn: [(Node, Node, Price, Price)],
) {
  graph = graph_of(drawn.map(((a, b, moving, guesses)) => (a, b, Price(max(moving, 0)), guesses)))
  routes = graph.every_route(graph.start).filter(route => graph.price(route).0 > 0)
  found = graph.cheapest_moving_route() else {
    expect routes.is_empty()
    return
  }

  expect routes.has(found)
  expect routes.all(route => graph.price(found) <= graph.price(route))
}

test "detours cover every arc of every route, cheapest first" (
  drawn: [(Node, Node, Price, Price)],
) {
  graph = graph_of(drawn)
  routes = graph.every_route(graph.start)
  best = graph.cheapest_route() else return
  found = [best] + graph.detours_from(best).list()
  expect found.all(route => routes.has(route))
  expect found.map(route => graph.price(route)).is_sorted()
  for route in routes {
    for at in route {
      expect found.any(other => other.has(at) and graph.price(other) <= graph.price(route))
    }
  }
}

test "of two arcs that only differ in their position, each search takes the earlier" {
  graph = graph_of([(0, 1, 1, 0), (0, 1, 1, 0), (1, 4, 0, 0), (1, 4, 0, 0)])
  expect graph.cheapest_route() == [0, 2] and graph.cheapest_moving_route() == [0, 2]
  expect graph.detours_from([0, 2]).list() == [[1, 2], [0, 3]]
}
