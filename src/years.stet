// Finds the other numbers that a cycle's carry could go to in place of the year.

import ./counter { Side }
import ./division { Column, Division, Span }
import ./link { Link }

// Whether this span is a year that changes, and if it didn't take the carry, a number that isn't a
// year and doesn't change would.
pub fn spares_other_number(span: Span, link: Link, divided: Division) -> Bool {
  :column(column) = span.content else return false
  if not link.seeks_year or not column.looks_like_year() or column.is_constant() { return false }

  others = other_numbers_in_reach(span, link, divided).filter(other => other.is_constant())
  not others.is_empty() and not others.any(other => other.looks_like_year())
}

// Follows a carry back from a span to its cycle, and on as far as it could go on the other side.
fn other_numbers_in_reach(span: Span, link: Link, divided: Division) -> List<Column> {
  back: Side = if link.side == :left { :right } else { :left }
  var numbers = List<Column>(), place = span.end_on(back), is_past_cycle = false
  loop {
    spans = divided.spans_beside(place, back).map(at => divided.spans[at])
    if not is_past_cycle and spans.first_where(next => is_cycle(next)) is some(cycle) {
      is_past_cycle = true
      place = cycle.end_on(back)
      continue
    }

    for next in spans {
      if next.content is :column(column) and column.notation is :digits(_) { numbers.push(column) }
    }

    passed = spans.first_where(next => next.content is :fixed(text) and link.can_pass(text))
      else return numbers
    place = passed.end_on(back)
  }
}

fn is_cycle(span: Span) -> Bool {
  span.content is :column(column) and column.notation is :names(_)
}
