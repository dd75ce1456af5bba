// A carry on its way from one counter to its neighbor.

import ./counter { Side }
import ./division { Division, Span }
import ./renaming

// Whether a chain of counters counts up or down. Its counters all go the same way, like the digits
// of one number.
pub table Direction | sign: Int {
  up                | 1
  down              | -1
}

// What else a cycle's carry could go to, among the numbers that don't change. A year outranks the
// others.
pub type Alternative = nothing | other_number | year

pub data Link {
  side: Side,
  direction: Direction,
  carries: List<Bool>,  // Whether there's a carry between each example and the next.
  is_from_months: Bool,
  seeks_year: Bool,  // Whether it's a cycle's, and the examples don't show where it goes.

  // Only one that seeks a year has these.
  alternative: Alternative = :nothing,
  is_from_ready_made: Bool = false,
  is_for_year: Bool = false,  // Whether it's a month's, or its cycle could reach a year.
  is_from_extension: Bool = false,
}

// Whether the examples show a carry. If they don't, it's still to come.
pub fn Link.is_shown(self) -> Bool { @carries.has(true) }

// A carry only passes over a number if the examples show that it does. The exception is a month's
// carry, which passes over the day in "Dec 15, 2024".
pub fn Link.can_pass(self, word: Str) -> Bool {
  @is_shown() or not word.bytes.any(byte => byte.is_digit()) or (@is_from_months and word.size <= 2)
}

// Whether it would change a name that should stay whole, if it went into this span. "Sunday service
// Dec" doesn't lead to a Monday service, and a date is kept as such a name is.
pub fn Link.would_rename(self, span: Span, divided: Division) -> Bool {
  @is_from_ready_made and (span.is_date() or renaming.is_in_name(span, divided))
}

// Returns the carry after it has passed over a span's word. A number that it can pass is too short
// to be a year.
pub fn Link.past(self, word: Str, span: Span, divided: Division) -> Link {
  is_first_number = @seeks_year
    and @alternative == :nothing
    and word.bytes.any(byte => byte.is_digit())
    and not @would_rename(span, divided)
  Link { ..self, alternative: if is_first_number { :other_number } else { @alternative } }
}
