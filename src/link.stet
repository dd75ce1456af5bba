// A carry on its way from one counter to its neighbor.

import ./counter { Side }

// Whether a chain of counters counts up or down. Its counters all go the same way, like the digits
// of one number.
pub table Direction | sign: Int {
  up                | 1
  down              | -1
}

pub data Link {
  side: Side,
  direction: Direction,
  carries: List<Bool>,  // Whether there's a carry between each example and the next.
  is_from_months: Bool,
  seeks_year: Bool,  // Whether it's a cycle's, and the examples don't show where it goes.
}

// Whether the examples show a carry. If they don't, it's still to come.
pub fn Link.is_shown(self) -> Bool { @carries.has(true) }

// A carry only passes over a number if the examples show that it does. The exception is a month's
// carry, which passes over the day in "Dec 15, 2024".
pub fn Link.can_pass(self, word: Str) -> Bool {
  @is_shown() or not word.bytes.any(byte => byte.is_digit()) or (@is_from_months and word.size <= 2)
}
