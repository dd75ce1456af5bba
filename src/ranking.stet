// Says what each counter, and each text that a carry passes, adds to the cost of a reading.

import unicode
import ./cost { Cost }
import ./cycle { Cycle }
import ./division { Column }
import ./link { Link }
import ./motions { Motion }
import ./notation { Notation }
import ./years { Taker }

// What the rest of the label says about a counter.
pub data Site {
  offset: Size,            // Where it is in the first example.
  breaks_extension: Bool,  // Whether it would change an extension that should be kept.
  is_renamed: Bool,        // Whether its incoming carry changes a name that should stay whole.
  taker: Taker,            // What the year rule makes of it.
}

// Returns what it costs for a carry to pass some fixed text. Its distance is all the characters
// that it passes, less those that the year rule leaves out.
pub fn cost_of_passing(text: Str, left_out: Size) -> Cost {
  Cost { carry_distance: unicode.grapheme_count(text) - left_out }
}

pub fn cost_of(
  motion: Motion,
  column: Column,
  site: Site,
  incoming: Link?,
  cycles: [Cycle],
) -> Cost {
  counter = motion.counter
  var cost = Cost { guesses: guess_count(motion, column, site, incoming) }
  if counter.is_moving() { cost.moving = 1 }
  if site.is_renamed { cost.renamings = 1 }
  if counter.range is some(range) and not range.is_divided_by(counter.step) {
    cost.uneven_steps = 1
  }

  if counter.carry == :right { cost.rightward_carries = 1 }

  if column.notation is :names(cycle) {
    if not site.breaks_extension { cost.cycles = -1 }
    cost.cycle_order = cycles.find(cycle) else panic("a column's cycle is one of the caller's")
    if counter.carry is none { cost.lost_carries = 1 }
  }

  if column.notation is :date(style) {
    // Like a ready-made cycle, it takes a carry before any number if it would otherwise be fixed.
    // But that's no reason to count in an extension.
    if incoming is some(link) and not link.carry.is_shown() {
      if link.source?.breaks_extension != true { cost.cycles = -1 }
      cost.lost_carries = 1
    }

    match style.unit {
      :days | :working_days => cost.day_steps = 1
      :months(day) => cost.days_of_month = -day
    }

    if style.fields.has(:month_name(:short)) { cost.short_names = 1 }
  }

  // The carry earns nothing, so the reading without it is just ahead.
  if site.taker == :barred {
    cost.lost_carries = 1
    cost.strays = 1
  }

  // This covers one that takes a carry, as the 4 in "Report Dec.mp4" could.
  if site.breaks_extension { cost.in_extension = 1 }

  if site.taker is :year | :excused_year { cost.years = -1 }

  if incoming is not none and column.notation is :digits(_) {
    cost.neighbor_digits = -column.values[0].decimal().size
  }

  if column.is_lone() and counter.is_moving() {
    cost.lone_doubt = doubt(column.notation)
    cost.lone_offset = -site.offset
  }

  cost
}

// Padding marks a number as a counter, as in "track01.mp3".
fn doubt(notation: Notation) -> Int {
  match notation {
    :names(_) => 0
    :digits(width) => if width > 1 { 1 } else { 2 }
    :date(_) => 2
    :letters(_) => 3
  }
}

fn guess_count(motion: Motion, column: Column, site: Site, incoming: Link?) -> Int {
  counter = motion.counter
  guesses = [
    // A number or a letter widens, unless a carry explains the examples better.
    counter.carry is not none and column.notation is not :names(_),
    // In "filea" and "fileb", "file" is probably fixed.
    column.has_stem,
    // "Mon 1" and "Tue 2" probably move side by side, and not 8 days at a time. But that's no
    // reason for "Store 1234 Nov 2024" and "Store 1234 Dec 2025" to carry into the store's number.
    incoming is not none and counter.is_moving() and site.taker != :excused_year,
    // "Plan A Q3" and "Plan A Q4" probably don't lead to a plan B.
    incoming is some(link) and not link.carry.is_shown() and column.notation is :letters(_),
    // "Dec 2024" and "Jan 2024" probably aren't 11 months back.
    motion.outgoing is some(carry)
      and not carry.is_shown()
      and counter.step.negative
      and counter.range is some(range)
      and range.is_over_half(counter.step),
  ]

  guesses.count(is_guess => is_guess)
}
