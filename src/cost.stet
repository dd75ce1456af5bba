// How readings are ranked. A reading's cost is the sum of its parts', and the lowest wins.

// The fields of each record are compared in order, so each only settles ties in those above it. The
// first is the spec's rule, and the others are the ten ties in NOTES.md.
pub data Cost {
  moving: Int = 0,                    // Counters with a step of their own.
  renamings: Int = 0,                 // Tie 1: unshown carries that change a ready-made name.
  guesses: Int = 0,                   // Tie 2: things assumed though nothing asked for them.
  cycles: CycleCost = CycleCost {},   // Tie 3.
  uneven_steps: Int = 0,              // Tie 4: steps that don't divide their counter's range.
  lone: LoneCost = LoneCost {},       // Tie 5.
  cycle_order: Int = 0,               // Tie 6: the positions of the cycles in the caller's list.
  minus_years: Int = 0,               // Tie 7: years that take a cycle's unshown carry.
  carries: CarryCost = CarryCost {},  // Tie 8.
  range_doubt: Int = 0,               // Tie 9, beside a date. See `put_range_order_in_cost`.
  dates: DateCost = DateCost {},      // Tie 10.
}

// Tie 3: how well the caller's cycles are used.
pub data CycleCost {
  minus_used: Int = 0,    // Cycles in use that break no extension.
  in_extension: Int = 0,  // Counters that break a file name's extension.
  lost_carries: Int = 0,  // Cycles that go around without carrying.
  strays: Int = 0,        // Carries that the year rule's second ranking bars. They're also lost.
}

// Tie 5: which counter moves in a lone label.
pub data LoneCost {
  doubt: Int = 0,         // How unlikely its notation is.
  minus_offset: Int = 0,  // Where it is, to favor the last.
}

// Tie 8: where the carries go.
pub data CarryCost {
  minus_digits: Int = 0,  // The digits of the numbers that take them.
  distance: Int = 0,      // The characters of fixed text that they pass.
  rightward: Int = 0,
}

// Tie 10: how the dates step and are spelled.
pub data DateCost {
  day_steps: Int = 0,            // Dates that count in days or working days.
  minus_days_of_month: Int = 0,  // The days that are kept by the dates that count in months.
  short_names: Int = 0,          // Dates that have a month's short name.
}

pub Cost is Ordered
pub CycleCost is Ordered
pub LoneCost is Ordered
pub CarryCost is Ordered
pub DateCost is Ordered

pub fn Cost.plus(self, other: Cost) -> Cost {
  Cost {
    moving: @moving + other.moving,
    renamings: @renamings + other.renamings,
    guesses: @guesses + other.guesses,
    cycles: CycleCost {
      minus_used: @cycles.minus_used + other.cycles.minus_used,
      in_extension: @cycles.in_extension + other.cycles.in_extension,
      lost_carries: @cycles.lost_carries + other.cycles.lost_carries,
      strays: @cycles.strays + other.cycles.strays,
    },
    uneven_steps: @uneven_steps + other.uneven_steps,
    lone: LoneCost {
      doubt: @lone.doubt + other.lone.doubt,
      minus_offset: @lone.minus_offset + other.lone.minus_offset,
    },
    cycle_order: @cycle_order + other.cycle_order,
    minus_years: @minus_years + other.minus_years,
    carries: CarryCost {
      minus_digits: @carries.minus_digits + other.carries.minus_digits,
      distance: @carries.distance + other.carries.distance,
      rightward: @carries.rightward + other.carries.rightward,
    },
    range_doubt: @range_doubt + other.range_doubt,
    dates: DateCost {
      day_steps: @dates.day_steps + other.dates.day_steps,
      minus_days_of_month: @dates.minus_days_of_month + other.dates.minus_days_of_month,
      short_names: @dates.short_names + other.dates.short_names,
    },
  }
}
