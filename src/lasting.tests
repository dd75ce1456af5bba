import ./cycle { Cycle }
import ./routes { Graph }
import ./search

type Column = Int where 0 <= it < 9
type Distance = Int where -700 <= it <= 700

// Two examples of each kind of counter. Most can wrap, in more than one range.
const columns: List<(Text, Text)> = [
  ("1", "2"),
  ("3", "2"),
  ("6", "0"),
  ("0", "6"),
  ("4", "4"),
  ("20", "31"),
  ("B", "A"),
  ("Q4", "Q1"),
  ("Q3", "Q2"),
]

fn routes_from(graph: Graph, node: Size) -> List<List<Size>> {
  if node == graph.end { return [[]] }

  var routes = List<List<Size>>()
  for at, arc in graph.arcs {
    if arc.from == node {
      routes.extend(routes_from(graph, arc.to).map(rest => [at] + rest))
    }
  }

  routes
}

test "the reading that's found is the cheapest of those with a label at the index" (
  drawn: (Column, Column, Column),
  distance: Distance,
) {
  chosen = [drawn.0, drawn.1, drawn.2].map(at => columns[at])
  examples: List<Text> = [
    chosen.map(pair => pair.0).join(" "),
    chosen.map(pair => pair.1).join(" "),
  ]
  readings = search.readings_of(examples, [Cycle(["Q1", "Q2", "Q3", "Q4"])])
  graph = readings.graph
  for index in [distance, distance / 10, distance / 100] {
    routes = routes_from(graph, graph.start)
      .filter(route => readings.series_along(route).label_at(index) is not none)
    found = best_route_reaching(index, readings) else {
      expect routes.is_empty()
      continue
    }

    expect routes.has(found)
    expect routes.all(route => graph.cost_along(found) <= graph.cost_along(route))
  }
}
