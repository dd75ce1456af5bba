// The five cycles that come with the package.

import ./cycle { Cycle }

pub const quarters: Cycle = known_cycle("Q1 Q2 Q3 Q4")

pub const months: Cycle = known_cycle(
  "January February March April May June July August September October November December"
)

pub const short_months: Cycle = known_cycle("Jan Feb Mar Apr May Jun Jul Aug Sep Oct Nov Dec")

pub const weekdays: Cycle = known_cycle("Monday Tuesday Wednesday Thursday Friday Saturday Sunday")

pub const short_weekdays: Cycle = known_cycle("Mon Tue Wed Thu Fri Sat Sun")

pub const all: List<Cycle> = [quarters, months, short_months, weekdays, short_weekdays]

fn known_cycle(names: Str) -> Cycle {
  Cycle(names.words().map(name => copy name)) catch _ { panic("the names are all different") }
}
