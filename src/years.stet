// Finds the years that a cycle's carry could go to, and the other numbers that it could go to
// instead.

import ./counter { Counter, Side }
import ./division { Division, Span }
import ./link { Alternative, Link }
import ./reading { Series }

// Returns what the cycle in this span could carry to if it carried the other way.
pub fn alternative_behind(span: Span, link: Link, divided: Division) -> Alternative {
  var found = Alternative.nothing
  for at in spans_behind(span, link, divided) {
    :column(column) = divided.spans[at].content else continue
    if column.notation is not :digits(_) or not column.is_constant() { continue }
    if link.would_rename(divided.spans[at], divided) { continue }
    if column.looks_like_year() { return :year }
    found = :other_number
  }

  found
}

// Whether the cycle in this span could reach a year if it carried the other way.
pub fn is_year_behind(span: Span, link: Link, divided: Division) -> Bool {
  spans_behind(span, link, divided)
    .any(at => divided.spans[at].content is :column(column) and column.looks_like_year())
}

// Returns the positions of the spans that the carry could reach on its other side.
fn spans_behind(span: Span, link: Link, divided: Division) -> List<Size> {
  back: Side = if link.side == :left { :right } else { :left }
  var found = List<Size>(), place = span.end_on(back)
  loop {
    spans = divided.spans_beside(place, back)
    found.extend(spans)
    passed = spans.first_where(
      at => divided.spans[at].content is :fixed(text) and link.can_pass(text)
    ) else return found
    place = divided.spans[passed].end_on(back)
  }
}

// Whether one of its cycles carries to a year, shown or not.
pub fn has_carry_to_year(series: Series) -> Bool {
  any at, counter in series.counters {
    counter.notation is :names(_)
      and counter.carry is some(side)
      and is_year(series.counters[if side == :left { at - 1 } else { at + 1 }])
  }
}

fn is_year(counter: Counter) -> Bool { division.is_year(counter.notation, counter.start) }
