// All the ways to divide some examples into fixed text and columns of values.
//
// "Q3" and "Q4" may be a column of quarters, or a fixed "Q" and a column of numbers. A list of all
// the combinations would grow exponentially, so they're kept as a graph.

import big { Integer }
import ./counter { Side }
import ./notation { Notation }

// What might be a counter, and its value in each example.
pub data Column {
  notation: Notation,
  values: List<Integer>,
  common_size: Size?,  // The size of its text, if that's the same in every example.
  has_stem: Bool,      // Whether it's letters whose start could be fixed text instead.
}

pub fn Column.is_lone(self) -> Bool { @values.size == 1 }

pub fn Column.is_constant(self) -> Bool { @values.all(value => value == @values[0]) }

pub type Content = fixed(Text) | column(Column)

// A stretch of the examples between two places. A place is a position in every example at once.
pub data Span { from: Size, to: Size, content: Content }

pub fn Span.is_date(self) -> Bool { @content is :column(column) and column.notation is :date(_) }

pub fn Span.is_name(self) -> Bool { @content is :column(column) and column.notation is :names(_) }

pub fn Span.end_on(self, side: Side) -> Size {
  if side == :left { @from } else { @to }
}

// Each chain of spans from place 0 to the place `end` is one way to divide the examples.
pub data Division {
  spans: List<Span>,
  offsets: List<Size>,  // Where each place is in the first example. It rises along every span.
  end: Size,
  beside: Map<(Size, Side), List<Size>>,
}

pub fn Division.new(take spans: List<Span>, take offsets: List<Size>, end: Size) -> Division {
  var beside = Map<(Size, Side), List<Size>>()
  for at, span in spans {
    beside.get_or_insert((span.from, :right), []).push(at)
    beside.get_or_insert((span.to, :left), []).push(at)
  }

  Division { spans, offsets, end, beside }
}

// Returns the positions in `spans` of those that touch a place on one side.
pub fn Division.spans_beside(self, place: Size, side: Side) -> [Size] {
  @beside.get((place, side)) else []
}

// Returns how many bytes of the first example a span covers.
pub fn Division.size_of(self, span: Span) -> Int { @offsets[span.to] - @offsets[span.from] }
