// A carry that a counter gives, as far as that counter's own values tell.

import ./counter { Side }

// Whether a chain of counters counts up or down. Its counters all go the same way, like the digits
// of one number.
pub table Direction | sign: Int {
  up                | 1
  down              | -1
}

pub data Carry {
  side: Side,
  direction: Direction,
  happens: List<Bool>,  // Whether there's a carry between each example and the next.
  is_from_months: Bool,
}

// Whether the examples show a carry. If they don't, it's still to come.
pub fn Carry.is_shown(self) -> Bool { @happens.has(true) }

// A carry only passes over a number if the examples show that it does. The exception is a month's
// carry, which passes over the day in "Dec 15, 2024".
pub fn Carry.can_pass(self, word: Str) -> Bool {
  @is_shown() or not word.bytes.any(byte => byte.is_digit()) or (@is_from_months and word.size <= 2)
}
