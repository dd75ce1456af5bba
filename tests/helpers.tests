// What the tests in this folder share. The model in model/ uses none of it.

import random
import series { Cycle, Fit, Series }
import time
import ./model/dates { DateStyle }

pub const shifts: Cycle = cycle_of(["Early", "Late", "Night"])

// Makes a cycle where a failure can't be passed on, as in a constant.
pub fn cycle_of(names: [Text]) -> Cycle {
  Cycle(names) catch _ { panic("the names are all different") }
}

// Splits labels that are written with | between them.
pub fn labels(text: Str) -> List<Text> { text.split('|').map(label => copy label) }

// Returns the winner, and then the rival if there is one.
pub fn offered(fit: Fit) -> List<Series> {
  match fit {
    :only(best) => [best]
    :ambiguous(best, rival) => [best, rival]
  }
}

pub fn pick<T: Copy>(edit rng: random.Rng, choices: [T]) -> T { choices[rng.below(choices.size)] }

// Writes a date by a pattern of strftime's codes, with the model's calendar.
pub fn written(pattern: Str, date: time.Date) -> Text {
  style = DateStyle { pattern, kept_day: none }
  style.write(style.value_of(date))
}
