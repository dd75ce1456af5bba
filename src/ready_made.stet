// The five cycles that come with the package, and where their names are in the examples.

import ./cycle { Cycle }
import ./division { Division, Span }

pub const quarters: Cycle = known_cycle("Q1 Q2 Q3 Q4")

pub const months: Cycle = known_cycle(
  "January February March April May June July August September October November December"
)

pub const short_months: Cycle = known_cycle("Jan Feb Mar Apr May Jun Jul Aug Sep Oct Nov Dec")

pub const weekdays: Cycle = known_cycle("Monday Tuesday Wednesday Thursday Friday Saturday Sunday")

pub const short_weekdays: Cycle = known_cycle("Mon Tue Wed Thu Fri Sat Sun")

pub const all: List<Cycle> = [quarters, months, short_months, weekdays, short_weekdays]

// Whether a span is read as one of these cycles, or is only part of such a name, like the 4 of Q4.
pub fn covers(span: Span, divided: Division) -> Bool {
  // No name has more than two words, so a part shares one of its ends.
  is_name(span)
    or divided.spans_beside(span.from, :right).any(at => has_part(divided.spans[at], span, divided))
    or divided.spans_beside(span.to, :left).any(at => has_part(divided.spans[at], span, divided))
}

fn has_part(name: Span, part: Span, divided: Division) -> Bool {
  is_name(name) and divided.size_of(part) < divided.size_of(name)
}

fn is_name(span: Span) -> Bool {
  span.content is :column(column) and column.notation is :names(cycle) and all.has(cycle)
}

fn known_cycle(names: Str) -> Cycle {
  Cycle(names.words().map(name => copy name)) catch _ { panic("the names are all different") }
}
