// A carry on its way from one counter to its neighbor.

import ./counter { Side }

// Whether a chain of counters counts up or down. Its counters all go the same way, like the digits
// of one number.
pub table Direction | sign: Int {
  up                | 1
  down              | -1
}

pub data Link {
  side: Side,
  direction: Direction,
  carries: List<Bool>,  // Whether there's a carry between each example and the next.
}

// Whether the examples show a carry. If they don't, it's still to come.
pub fn Link.is_shown(self) -> Bool { @carries.has(true) }
