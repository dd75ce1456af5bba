// Finds the years that a cycle's carry could go to, and the other numbers that it could go to
// instead.

import ./carry { Carry }
import ./counter { Counter, Side }
import ./division { Division, Span }
import ./reading { Series }
import ./renaming

// What else a cycle's carry could go to, among the numbers that don't change. A year outranks the
// others.
pub type Alternative = nothing | other_number | year

// Where a cycle's unshown carry could go, if it didn't go on as it does.
pub data Reach {
  is_for_year: Bool,  // Whether it's a month's, or its cycle could reach a year.
  alternative: Alternative,
}

// Returns the reach of a carry as it leaves the cycle in this span.
pub fn reach_of(
  carry: Carry,
  span: Span,
  takes_carry: Bool,
  is_ready_made: Bool,
  divided: Division,
) -> Reach {
  var reach = Reach { is_for_year: carry.is_from_months, alternative: :nothing }
  for at in spans_behind(span, carry, divided) {
    :column(column) = divided.spans[at].content else continue
    if column.looks_like_year() { reach.is_for_year = true }

    // A cycle that takes a carry from one side can only pass it on to the other.
    if takes_carry or reach.alternative == :year { continue }
    if column.notation is not :digits(_) or not column.is_constant() { continue }
    if is_ready_made and renaming.stays_whole(divided.spans[at], divided) { continue }
    reach.alternative = if column.looks_like_year() { :year } else { :other_number }
  }

  reach
}

// Returns the reach after the carry has passed over a span's word. A number that it can pass is too
// short to be a year.
pub fn Reach.past(self, word: Str, span: Span, is_ready_made: Bool, divided: Division) -> Reach {
  is_first_number = @alternative == :nothing
    and word.bytes.any(byte => byte.is_digit())
    and not (is_ready_made and renaming.stays_whole(span, divided))
  Reach { ..self, alternative: if is_first_number { :other_number } else { @alternative } }
}

// Returns the positions of the spans that the carry could reach on its other side.
fn spans_behind(span: Span, carry: Carry, divided: Division) -> List<Size> {
  back: Side = if carry.side == :left { :right } else { :left }
  var found = List<Size>(), place = span.end_on(back)
  loop {
    spans = divided.spans_beside(place, back)
    found.extend(spans)
    passed = spans.first_where(
      at => divided.spans[at].content is :fixed(text) and carry.can_pass(text)
    ) else return found
    place = divided.spans[passed].end_on(back)
  }
}

// Whether one of its cycles carries to a year, shown or not.
pub fn has_carry_to_year(series: Series) -> Bool {
  any at, counter in series.counters {
    counter.notation is :names(_)
      and counter.carry is some(side)
      and is_year(series.counters[if side == :left { at - 1 } else { at + 1 }])
  }
}

fn is_year(counter: Counter) -> Bool { division.is_year(counter.notation, counter.start) }
