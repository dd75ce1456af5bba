// Lays out all the readings of some examples as a graph, in which each route is one reading.

import ./cost { Cost }
import ./counter { Counter }
import ./cycle { Cycle }
import ./division { Division, Span }
import ./motions
import ./reading { Series }
import ./routes { Arc, Graph }

type Part = fixed(Text) | counter(Counter)

// Arc i of the graph adds parts[i] to a reading.
pub type Readings { pub readonly graph: Graph, parts: List<Part>, example_count: Size }
  where parts.size == graph.arcs.size

// A part, and the nodes on its left and its right.
data Piece { from: Size, to: Size, part: Part, cost: Cost }

pub fn readings_of(examples: [Text], cycles: [Cycle]) -> Readings {
  require not examples.is_empty()

  divided = division.divide(examples, cycles)
  lay_out(divided.spans.flat_map(span => pieces_of(span, cycles)), divided, examples.size)
}

pub fn Readings.series_along(self, route: [Size]) -> Series {
  var texts: List<Text> = [""], counters = List<Counter>()
  for at in route {
    match @parts[at] {
      :fixed(text) => texts[counters.size].add(text)
      :counter(counter) => {
        counters.push(counter)
        texts.push("")
      }
    }
  }

  reading.assemble(texts, counters, @example_count)
}

fn pieces_of(span: Span, cycles: [Cycle]) -> List<Piece> {
  (from, to) = (span.from, span.to)
  match span.content {
    :fixed(text) => [Piece { from, to, part: :fixed(text), cost: Cost {} }]
    :column(column) => motions.motions_of(column, cycles).map(motion => {
      Piece { from, to, part: :counter(motion.counter), cost: motion.cost }
    })
  }
}

// Numbers the nodes from left to right, and sorts the pieces to match, as a Graph needs.
fn lay_out(take pieces: List<Piece>, divided: Division, example_count: Size) -> Readings {
  node_count = divided.offsets.size
  in_order = List.filled_by(node_count, node => node).sorted_by(node => divided.offsets[node])
  var numbers = List<Size>.filled(node_count, 0)
  for number, node in in_order { numbers[node] = number }

  pieces.sort_by_int(piece => numbers[piece.from])
  arcs =
    pieces.map(piece => Arc { from: numbers[piece.from], to: numbers[piece.to], cost: piece.cost })
  graph = Graph { arcs, node_count, start: numbers[0], end: numbers[divided.end] }
  Readings { graph, parts: pieces.map(piece => piece.part), example_count }
}
