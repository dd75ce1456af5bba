// Finds the other numbers that a cycle's carry could go to in place of the year.

import ./counter { Side }
import ./division { Division, Span }
import ./link { Alternative, Link }

// Returns what the cycle in this span could carry to if it carried the other way.
pub fn alternative_behind(span: Span, link: Link, divided: Division) -> Alternative {
  back: Side = if link.side == :left { :right } else { :left }
  var found = Alternative.nothing, place = span.end_on(back)
  loop {
    spans = divided.spans_beside(place, back)
    for at in spans {
      :column(column) = divided.spans[at].content else continue
      if column.notation is not :digits(_) or not column.is_constant() { continue }
      if link.would_rename(divided.spans[at], divided) { continue }
      if column.looks_like_year() { return :year }
      found = :other_number
    }

    passed = spans.first_where(
      at => divided.spans[at].content is :fixed(text) and link.can_pass(text)
    ) else return found
    place = divided.spans[passed].end_on(back)
  }
}
