// All the readings of some examples, as a graph in which each route is one reading.
//
// A node is a place in the examples, with the carry that's crossing it, if there is one. An arc is
// a fixed text or a counter. So whether a counter fits only depends on the nodes beside it, and the
// readings never have to be listed.

import ./cost { Cost }
import ./counter { Counter }
import ./date_notation { NameLength }
import ./division { Division }
import ./link { Link }
import ./reading { Series }
import ./routes { Arc, Graph }
import ./years { Taker }

pub type Part =
  | fixed(Text)
  | counter(Counter)
  | weekday(length: NameLength, date_offset: Size)  // It follows the date that starts there.

// Arc i of the graph adds parts[i] to a reading.
pub type Readings {
  pub readonly graph: Graph,
  pub readonly parts: List<Part>,
  pub readonly is_crossed: List<Bool>,  // Whether a carry crosses each node.
  pub readonly notes: List<Note>,
  example_count: Size,
}
  where parts.size == graph.arcs.size and every at, part in parts {
    graph.arcs[at].cost.moving
      == if part is :counter(counter) and counter.is_moving() { 1 } else { 0 }
  }

pub data Node { place: Size, link: Link? = none }

// A part, and the nodes on its left and its right.
pub data Piece { from: Node, to: Node, part: Part, cost: Cost, note: Note }

// What the rules about a whole reading need to know of a piece.
pub data Note {
  offset: Size,               // Where it starts in the first example.
  taker: Taker = :ordinary,   // What the year rule makes of it.
  fails_trial: Bool = false,  // Whether it could put a parted weekday out of time with its date.
}

// Returns the route of the best reading, if any fits.
pub fn Readings.best_route(self) -> List<Size>? {
  // The cheapest way to read a lone example is as fixed text, which doesn't continue it.
  if @example_count > 1 { @graph.cheapest_route() } else { @graph.cheapest_moving_route() }
}

pub fn Readings.series_along(self, route: [Size]) -> Series {
  claim result.moving_count() == @graph.moving_along(route)

  var texts: List<Text> = [""], counters = List<Counter>()
  counted = route.filter(at => @parts[at] is not :fixed(_))
  for done, at in route {
    invariant counters.count(counter => counter.is_moving()) == @graph.moving_along(route[..done])

    match @parts[at] {
      :fixed(text) => texts[counters.size].add(text)
      :counter(counter) => {
        counters.push(counter)
        texts.push("")
      }
      :weekday(length, date_offset) => {
        counters.push(@weekday_along(counted, length, date_offset))
        texts.push("")
      }
    }
  }

  reading.assemble(texts, counters, @example_count)
}

// `counted` has a route's arcs that aren't fixed text.
fn Readings.weekday_along(self, counted: [Size], length: NameLength, date_offset: Size) -> Counter {
  claim not result.is_moving()

  position = counted.partition_point(at => @notes[at].offset < date_offset)
  :counter(date) = @parts[counted[position]] else panic("a date that changes is a counter")
  date.weekday(length, position)
}

// Numbers the nodes from left to right, and sorts the pieces to match, as a Graph needs. Pieces
// that leave the same node keep their order, so the one that was found first wins a tie.
pub fn lay_out(take pieces: List<Piece>, divided: Division, example_count: Size) -> Readings {
  (start, end) = (Node { place: 0 }, Node { place: divided.end })
  var nodes = Set.of([start, end])
  for piece in pieces { nodes.extend([piece.from, piece.to]) }

  ordered = nodes.keys().sorted_by(node => divided.offsets[node.place])
  var numbers = Map<Node, Size>()
  for number, node in ordered { numbers[node] = number }

  pieces.sort_by_int(piece => number_of(piece.from, numbers))
  arcs = pieces.map(piece => {
    Arc { from: number_of(piece.from, numbers), to: number_of(piece.to, numbers), cost: piece.cost }
  })

  graph = Graph {
    arcs,
    node_count: numbers.size,
    start: number_of(start, numbers),
    end: number_of(end, numbers),
  }

  is_crossed = ordered.map(node => node.link is not none)
  notes = pieces.map(piece => piece.note)
  Readings { graph, parts: pieces.map(piece => piece.part), is_crossed, notes, example_count }
}

fn number_of(node: Node, numbers: Map<Node, Size>) -> Size {
  numbers.get(node) else panic("every node was numbered")
}
