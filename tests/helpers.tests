// What the tests in this folder share. The model in model/ uses none of it.

import random
import series { Cycle, DateOrder, Fit, Series }
import time
import ./model/dates { DateStyle }

// What a test passes to `infer` besides its examples. Its methods take those with | between them,
// as in `with_calendar.after("Q3 2024|Q4 2024")`.
pub data Setup { cycles: List<Cycle> = [], order: DateOrder? = none, working_days: Bool = false }

// Each of these adds one thing to the one before it.
pub const no_cycles = Setup {}
pub const with_calendar = Setup { ..no_cycles, cycles: series.calendar }
pub const with_dates = Setup { ..with_calendar, order: :day_first }
pub const with_working_days = Setup { ..with_dates, working_days: true }

pub fn with_cycles(cycles: [Cycle]) -> Setup { Setup { cycles } }

// Lists more cycles after its own.
pub fn Setup.adding(self, cycles: [Cycle]) -> Setup { Setup { ..self, cycles: @cycles + cycles } }

// Lists these cycles in place of its own.
pub fn Setup.using(self, cycles: [Cycle]) -> Setup { Setup { ..self, cycles } }

pub fn Setup.in_order(self, order: DateOrder?) -> Setup { Setup { ..self, order } }

pub fn Setup.fit(self, examples: Str) -> Fit {
  series.infer(labels(examples), @cycles, @order, @working_days)
}

pub fn Setup.best(self, examples: Str) -> Series { @fit(examples).best() }

pub fn Setup.rival(self, examples: Str) -> Series? {
  if @fit(examples) is :ambiguous(_, other) { other } else { none }
}

// Returns the winner's next labels, with | between them.
pub fn Setup.after(self, examples: Str, count: Size = 1) -> Text {
  @best(examples).later(count).join("|")
}

// Returns the winner's earlier labels, nearest first, with | between them.
pub fn Setup.before(self, examples: Str, count: Size = 1) -> Text {
  @best(examples).earlier(count).join("|")
}

pub const shifts: Cycle = cycle_of(["Early", "Late", "Night"])

// Makes a cycle where a failure can't be passed on, as in a constant.
pub fn cycle_of(names: [Text]) -> Cycle {
  Cycle(names) catch _ { panic("the names are all different") }
}

// Splits labels that are written with | between them.
pub fn labels(text: Str) -> List<Text> { text.split('|').map(label => copy label) }

// Returns the winner, and then the rival if there is one.
pub fn offered(fit: Fit) -> List<Series> {
  match fit {
    :only(best) => [best]
    :ambiguous(best, rival) => [best, rival]
  }
}

pub fn pick<T: Copy>(edit rng: random.Rng, choices: [T]) -> T { choices[rng.below(choices.size)] }

// Writes a date by a pattern of strftime's codes, with the model's calendar.
pub fn written(pattern: Str, date: time.Date) -> Text {
  style = DateStyle { pattern, kept_day: none }
  style.write(style.value_of(date))
}
