// Finds the ready-made names in the examples, which one ready-made cycle's carry leaves alone.
// That's rule 9 in NOTES.md.

import ./division { Division, Span }
import ./ready_made

// Whether a ready-made cycle's unshown carry should leave this span alone. "Sunday service Dec"
// doesn't lead to a Monday service, and a date is kept as such a name is.
pub fn stays_whole(span: Span, divided: Division) -> Bool {
  span.is_date() or is_in_name(span, divided)
}

// Whether a span is read as a ready-made cycle, or is only part of such a name, like the 4 of Q4.
pub fn is_in_name(span: Span, divided: Division) -> Bool {
  // No name has more than two words, so a part shares one of its ends.
  is_whole_name(span)
    or divided.spans_beside(span.from, :right).any(at => has_part(divided.spans[at], span, divided))
    or divided.spans_beside(span.to, :left).any(at => has_part(divided.spans[at], span, divided))
}

fn has_part(name: Span, part: Span, divided: Division) -> Bool {
  is_whole_name(name) and divided.size_of(part) < divided.size_of(name)
}

fn is_whole_name(span: Span) -> Bool {
  span.content is :column(column) and column.notation is :names(cycle) and ready_made.all.has(cycle)
}
