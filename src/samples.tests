// Counters for the tests that put a series together by hand.

import big { Integer }
import ./counter { Counter, Range, Side }

pub fn widening(start: Int, step: Int, width: Size = 1) -> Counter {
  Counter(:digits(width), Integer.from_int(start), Integer.from_int(step))
}

// Returns a number that's padded to two digits, and goes around in `size` values from `low`.
pub fn wrapping(start: Int, step: Int, low: Int, size: Int, side: Side = :left) -> Counter {
  range = Range { low: Integer.from_int(low), size: Integer.from_int(size) }
  Counter(:digits(2), Integer.from_int(start), Integer.from_int(step), range, side)
}
