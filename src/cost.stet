// How readings are ranked. A reading's cost is the sum of its parts', and the lowest wins.

// The fields are compared in order, so each one only settles ties in those above it. The first is
// the spec's rule, and the rest choose what a person most likely meant.
pub data Cost {
  moving: Int = 0,           // Counters with a step of their own.
  renamings: Int = 0,        // Unshown carries from a ready-made name into another, or a date.
  guesses: Int = 0,          // Things that are assumed though nothing asked for them.
  cycles: Int = 0,           // Minus the caller's cycles in use that break no extension.
  in_extension: Int = 0,     // Counters that break a file name's extension.
  lost_carries: Int = 0,     // Cycles that go around without carrying.
  strays: Int = 0,           // Carries into a number that's spared. They also count as lost.
  uneven_steps: Int = 0,     // Steps that don't divide their counter's range.
  lone_doubt: Int = 0,       // For a lone example, how unlikely its moving counter's notation is.
  lone_offset: Int = 0,      // For a lone example, minus where that counter is, to favor the last.
  cycle_order: Int = 0,      // The positions of the cycles in the caller's list.
  years: Int = 0,            // Minus the number of years that take a cycle's unshown carry.
  neighbor_digits: Int = 0,  // Minus the digits of the numbers that take carries.
  carry_distance: Int = 0,   // The characters of fixed text that carries cross.
  rightward_carries: Int = 0,
  range_doubt: Int = 0,    // In a label with a date, the likelier ranges that were passed over.
  day_steps: Int = 0,      // Dates that count in days or working days.
  days_of_month: Int = 0,  // Minus the days that are kept by the dates that count in months.
  short_names: Int = 0,    // Dates that have a month's short name.
}

pub Cost is Ordered

pub fn Cost.plus(self, other: Cost) -> Cost {
  Cost {
    moving: @moving + other.moving,
    renamings: @renamings + other.renamings,
    guesses: @guesses + other.guesses,
    cycles: @cycles + other.cycles,
    in_extension: @in_extension + other.in_extension,
    lost_carries: @lost_carries + other.lost_carries,
    strays: @strays + other.strays,
    uneven_steps: @uneven_steps + other.uneven_steps,
    lone_doubt: @lone_doubt + other.lone_doubt,
    lone_offset: @lone_offset + other.lone_offset,
    cycle_order: @cycle_order + other.cycle_order,
    years: @years + other.years,
    neighbor_digits: @neighbor_digits + other.neighbor_digits,
    carry_distance: @carry_distance + other.carry_distance,
    rightward_carries: @rightward_carries + other.rightward_carries,
    range_doubt: @range_doubt + other.range_doubt,
    day_steps: @day_steps + other.day_steps,
    days_of_month: @days_of_month + other.days_of_month,
    short_names: @short_names + other.short_names,
  }
}
