// Divides the examples into fixed text and columns of values, in every way that suits all of them.
//
// "Q3" and "Q4" may be a column of quarters, or a fixed "Q" and a column of numbers. A list of all
// the combinations would grow exponentially, so they're kept as a graph.

import big { Integer }
import ./counter { Side }
import ./cuts { Cut }
import ./cycle { Cycle }
import ./dates { DateOrder, Found }
import ./glossary { Glossary }
import ./notation { Notation }
import ./pairing { Parted, Weekday }
import ./words

// What might be a counter, and its value in each example.
pub data Column {
  notation: Notation,
  values: List<Integer>,
  common_size: Size?,  // The size of its text, if that's the same in every example.
  has_stem: Bool,      // Whether it's letters whose start could be fixed text instead.
}

pub fn Column.is_lone(self) -> Bool { @values.size == 1 }

pub fn Column.is_constant(self) -> Bool { @values.all(value => value == @values[0]) }

pub fn Column.looks_like_year(self) -> Bool { is_year(@notation, @values[0]) }

// Whether a counter has four digits, from 1900 to 2099, in the first example.
pub fn is_year(notation: Notation, first: Integer) -> Bool {
  notation is :digits(width) and width <= 4 and dates.looks_like_year(first)
}

pub type Content = fixed(Text) | column(Column)

// A stretch of the examples between two places. A place is a position in every example at once.
pub data Span { from: Size, to: Size, content: Content }

pub fn Span.is_date(self) -> Bool { @content is :column(column) and column.notation is :date(_) }

pub fn Span.end_on(self, side: Side) -> Size {
  if side == :left { @from } else { @to }
}

// Each chain of spans from place 0 to the place `end` is one way to divide the examples.
pub data Division {
  spans: List<Span>,
  offsets: List<Size>,  // Where each place is in the first example. It rises along every span.
  end: Size,
  beside: Map<(Size, Side), List<Size>>,
  parted: List<(Size, Size, Parted)>,  // Each is between those two places.
  has_joined_words: Bool,              // Whether a date has words between it and its weekday.
}

// Returns the positions in `spans` of those that touch a place on one side.
pub fn Division.spans_beside(self, place: Size, side: Side) -> [Size] {
  @beside.get((place, side)) else []
}

// Returns how many bytes of the first example a span covers.
pub fn Division.size_of(self, span: Span) -> Int { @offsets[span.to] - @offsets[span.from] }

pub fn divide(
  examples: [Text],
  cycles: [Cycle],
  order: DateOrder? = none,
  working_days: Bool = false,
  joins_words: Bool = true,
) -> Division {
  require not examples.is_empty()

  glossaries = cycles.map(cycle => Glossary(cycle))
  var places = Places {}, spans = List<Span>(), dated = List<Found>(), weekdays = List<Weekday>()
  var from = places.id_of(List.filled(examples.size, 0))
  end = places.id_of(examples.map(example => example.size))
  while from < places.offsets.size {
    offsets = copy places.offsets[from]
    if order is some(known) and dates.find_at(examples, offsets, known, glossaries) is some(found) {
      _ = places.id_of(found.ends)
      dated.push(found)
    } else {
      here = cuts.cuts_at(examples, offsets, glossaries)

      // A date may start inside a cycle's name, or after a weekday, where no cut leads.
      if order is some(known) {
        for inner in here.flat_map(cut => inner_places(cut, examples, offsets)) {
          if dates.find_at(examples, inner, known, glossaries) is not none {
            _ = places.id_of(inner)
          }
        }

        for weekday in weekdays_at(examples, offsets, here) {
          if weekday.starts == offsets { _ = places.id_of(weekday.ends) }
          weekdays.push(weekday)
        }
      }

      for cut in take here {
        spans.push(Span { from, to: places.id_of(cut.ends(offsets)), content: cut.content })
      }
    }

    from += 1
  }

  paired = pairing.pair(earliest(dated), weekdays, examples, joins_words)
  parted = paired.parted.map(each => {
    (places.id_of(each.weekday.starts), places.id_of(each.weekday.ends), each)
  })

  // A date that never changes may be part of the text between another and its weekday.
  whole = earliest(paired.dates)
  spans.retain(span => {
    not overlaps(whole, places.offsets[span.from][0], places.offsets[span.to][0])
  })

  for found in whole {
    (start, stop) = (places.id_of(found.starts), places.id_of(found.ends))
    for cut in cuts.date_cuts(examples, found, working_days) {
      spans.push(Span { from: start, to: stop, content: cut.content })
    }
  }

  offsets = places.offsets.map(each => each[0])
  var beside = Map<(Size, Side), List<Size>>()
  for at, span in spans {
    beside.get_or_insert((span.from, :right), []).push(at)
    beside.get_or_insert((span.to, :left), []).push(at)
  }

  Division { spans, offsets, end, beside, parted, has_joined_words: paired.has_joined_words }
}

// Returns where each word of a cycle's names starts, counting from their ends, apart from the cut's
// own start.
fn inner_places(cut: Cut, examples: [Text], offsets: [Size]) -> List<List<Size>> {
  if not cut.is_name() { return [] }

  var found = List<List<Size>>()
  var inner = cut.ends(offsets)
  while every i, at in inner { at > offsets[i] } {
    for i, edit at in inner { at = max(words.word_start(examples[i], at - 1), offsets[i]) }
    if inner != offsets { found.push(inner) }
  }

  found
}

// Returns the weekdays in the first word at a place, and in the cycles' names that start there.
fn weekdays_at(examples: [Text], offsets: [Size], cuts: [Cut]) -> List<Weekday> {
  word_ends: List<Size> = List.filled_by(offsets.size, i => {
    offsets[i] + words.first_word(examples[i][offsets[i]..]).size
  })

  var ends: List<List<Size>> = [word_ends]
  for cut in cuts {
    if cut.is_name() { ends.push_unique(cut.ends(offsets)) }
  }

  ends.flat_map(end => pairing.weekdays_between(examples, offsets, end))
}

// Returns the dates in order, without any that overlaps an earlier one.
fn earliest(dated: [Found]) -> List<Found> {
  var kept = List<Found>()
  for found in dated.sorted_by(found => found.starts[0]) {
    if kept.last() is some(last) and found.starts[0] < last.ends[0] { continue }
    kept.push(found)
  }

  kept
}

// Whether a stretch of the first example has part of a date. The dates have to be in order.
fn overlaps(dated: [Found], from: Size, to: Size) -> Bool {
  dated.get(dated.partition_point(found => found.ends[0] <= from)) is some(next)
    and next.starts[0] < to
}

type Places { offsets: List<List<Size>> = [], ids: Map<List<Size>, Size> = Map() }

fn Places.id_of(edit self, offsets: List<Size>) -> Size {
  if @ids.get(offsets) is some(id) { return id }
  @ids[offsets] = @offsets.size
  @offsets.push(offsets)
  @offsets.size - 1
}
