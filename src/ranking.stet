// Says what each counter, and each text that a carry passes, adds to the cost of a reading.

import unicode
import ./cost { CarryCost, Cost, CycleCost, DateCost, LoneCost }
import ./counter { Counter }
import ./cycle { Cycle }
import ./division { Column }
import ./link { Link }
import ./motions { Motion }
import ./years { Taker }

// What the rest of the label says about a counter.
pub data Site {
  offset: Size,            // Where it is in the first example.
  breaks_extension: Bool,  // Whether it would change an extension that should be kept.
  is_renamed: Bool,        // Whether its incoming carry changes a name that should stay whole.
  taker: Taker,            // What the year rule makes of it.
}

// Returns what it costs for a carry to pass some fixed text. Its distance is all the characters
// that it passes, less those that the year rule leaves out. Those may include the space before this
// text, which has its own piece, so only the sum along a whole carry is a distance.
pub fn cost_of_passing(text: Str, left_out: Size) -> Cost {
  Cost { carries: CarryCost { distance: unicode.grapheme_count(text) - left_out } }
}

// Tie 9 is left out, since it compares a counter with the others that the column could be.
pub fn cost_of(
  motion: Motion,
  column: Column,
  site: Site,
  incoming: Link?,
  cycles: [Cycle],
) -> Cost {
  counter = motion.counter
  is_uneven = counter.range is some(range) and not range.is_divided_by(counter.step)
  Cost {
    moving: one_if(counter.is_moving()),
    renamings: one_if(site.is_renamed),
    guesses: guess_count(motion, column, site, incoming),
    cycles: cycle_cost(counter, site, incoming),
    uneven_steps: one_if(is_uneven),
    lone: lone_cost(counter, column, site),
    cycle_order: cycle_position(counter, cycles),
    minus_years: -one_if(site.taker is :year | :excused_year),
    carries: carry_cost(counter, incoming),
    dates: date_cost(counter),
  }
}

fn one_if(is_so: Bool) -> Int {
  if is_so { 1 } else { 0 }
}

// Tie 2.
fn guess_count(motion: Motion, column: Column, site: Site, incoming: Link?) -> Int {
  counter = motion.counter
  guesses = [
    // A number or a letter widens, unless a carry explains the examples better.
    counter.carry is not none and column.notation is not :names(_),
    // In "filea" and "fileb", "file" is probably fixed.
    column.has_stem,
    // "Mon 1" and "Tue 2" probably move side by side, and not 8 days at a time. But that's no
    // reason for "Store 1234 Nov 2024" and "Store 1234 Dec 2025" to carry into the store's number.
    incoming is not none and counter.is_moving() and site.taker != :excused_year,
    // "Plan A Q3" and "Plan A Q4" probably don't lead to a plan B.
    incoming is some(link) and not link.carry.is_shown() and column.notation is :letters(_),
    // "Dec 2024" and "Jan 2024" probably aren't 11 months back.
    motion.outgoing is some(carry)
      and not carry.is_shown()
      and counter.step.negative
      and counter.range is some(range)
      and range.is_over_half(counter.step),
  ]

  guesses.count(is_guess => is_guess)
}

// Tie 3.
fn cycle_cost(counter: Counter, site: Site, incoming: Link?) -> CycleCost {
  // This covers one that takes a carry, as the 4 in "Report Dec.mp4" could.
  var cost = CycleCost { in_extension: one_if(site.breaks_extension) }
  if counter.notation is :names(_) {
    if not site.breaks_extension { cost.minus_used = -1 }
    if counter.carry is none { cost.lost_carries = 1 }
  }

  // Like a ready-made cycle, a date takes a carry before any number if it would otherwise be fixed.
  // But that's no reason to count in an extension.
  if counter.notation is :date(_) and incoming is some(link) and not link.carry.is_shown() {
    if link.source?.breaks_extension != true { cost.minus_used = -1 }
    cost.lost_carries = 1
  }

  // The carry earns nothing, so the reading without it is just ahead.
  if site.taker == :barred {
    cost.lost_carries = 1
    cost.strays = 1
  }

  cost
}

// Tie 5. Padding marks a number as a counter, as in "track01.mp3". That's the column's, since a
// counter that wraps is padded whether or not the label shows it.
fn lone_cost(counter: Counter, column: Column, site: Site) -> LoneCost {
  if not column.is_lone() or not counter.is_moving() { return LoneCost {} }

  doubt = match column.notation {
    :names(_) => 0
    :digits(width) => if width > 1 { 1 } else { 2 }
    :date(_) => 2
    :letters(_) => 3
  }

  LoneCost { doubt, minus_offset: -site.offset }
}

// Tie 6.
fn cycle_position(counter: Counter, cycles: [Cycle]) -> Int {
  :names(cycle) = counter.notation else return 0
  cycles.find(cycle) else panic("a counter's cycle is one of the caller's")
}

// Tie 8, apart from the distance, which is in the cost of the text that a carry passes.
fn carry_cost(counter: Counter, incoming: Link?) -> CarryCost {
  is_taking_number = incoming is not none and counter.notation is :digits(_)
  CarryCost {
    minus_digits: if is_taking_number { -counter.start.decimal().size } else { 0 },
    rightward: one_if(counter.carry == :right),
  }
}

// Tie 10.
fn date_cost(counter: Counter) -> DateCost {
  :date(style) = counter.notation else return DateCost {}
  short_names = one_if(style.fields.has(:month_name(:short)))
  match style.unit {
    :days | :working_days => DateCost { day_steps: 1, short_names }
    :months(day) => DateCost { minus_days_of_month: -day, short_names }
  }
}
