// The Gregorian calendar, from year 1 on and without end. Days, working days and months are
// numbered from 0, for the first of year 1. The library's time.Date would do, but it stops at 9999.

import big { Integer }

pub type Month = Int where 1 <= it <= 12
pub type Day = Int where 1 <= it <= 31

// The calendar repeats after an era of 400 years, and so do its weekdays.
const years_in_era = 400
pub const months_in_era = 4800
pub const days_in_era = 146_097
pub const working_days_in_era = days_in_era / 7 * working_days_in_week

// They're Monday to Friday, which come first in a week.
const working_days_in_week = 5

pub type Date { pub readonly year: Integer, pub readonly month: Month, pub readonly day: Day }
  claim is_real(@year.value(), @month, @day)

// Returns none if there's no such date.
pub fn Date.of(take year: Integer, month: Int, day: Int) -> Date? {
  claim (result is not none) == is_real(year.value(), month, day)
  claim if result is some(date) {
    date.year == year and date.month == month and date.day == day
  }

  (known_month, known_day) = (try Month.of(month), try Day.of(day))
  if year.sign() <= 0 or day > days_in(split(year, years_in_era).1, known_month) { return none }
  Date { year, month: known_month, day: known_day }
}

pub fn Date.of_day_number(number: Integer) -> Date {
  require not number.negative
  claim result.days_elapsed() == number.value()

  (eras, day_of_era) = split(number, days_in_era)

  // No year has more than 366 days, so this starts at most two years early.
  var months = day_of_era / 366 * 12
  while days_before(months + 1) <= day_of_era { months += 1 }

  proof eras_repeat(eras.value(), months)
  year = eras.mul_int(years_in_era).add_int(months / 12 + 1)
  Date { year, month: months % 12 + 1, day: day_of_era - days_before(months) + 1 }
}

pub fn Date.of_working_day_number(number: Integer) -> Date {
  require not number.negative
  claim not is_weekend(result.days_elapsed())
  claim result.working_days_elapsed() == number.value()

  (weeks, weekday) = split(number, working_days_in_week)
  day_number = weeks.mul_int(7).add_int(weekday)
  proof weeks_repeat(day_number.value())
  Date.of_day_number(day_number)
}

// Returns that day of a month, or its last day if it's shorter.
pub fn Date.of_month_number(number: Integer, day: Day) -> Date {
  require not number.negative
  claim result.months_elapsed() == number.value()
  claim result.day == min(day, month_length(result.year.value(), result.month))

  (years, months) = split(number, 12)
  (year, month) = (years.add_int(1), Month(months + 1))
  last_day = days_in(split(year, years_in_era).1, month)
  Date { year, month, day: min(day, last_day) }
}

pub fn Date.day_number(self) -> Integer {
  claim result.value() == @days_elapsed()

  (eras, months) = split(@month_number(), months_in_era)
  proof eras_repeat(eras.value(), months)
  eras.mul_int(days_in_era).add_int(days_before(months) + @day - 1)
}

// Returns none for a Saturday or a Sunday.
pub fn Date.working_day_number(self) -> Integer? {
  claim (result is none) == is_weekend(@days_elapsed())
  claim if result is some(number) { number.value() == @working_days_elapsed() }

  (weeks, weekday) = split(@day_number(), 7)
  if weekday >= working_days_in_week { return none }

  proof weeks_repeat(@days_elapsed())
  weeks.mul_int(working_days_in_week).add_int(weekday)
}

pub fn Date.month_number(self) -> Integer { @year.sub_int(1).mul_int(12).add_int(@month - 1) }

// Returns 0 for a Monday, as the first day of year 1 was, up to 6 for a Sunday.
pub fn Date.weekday(self) -> Int {
  claim result == @days_elapsed().floor_mod(7)

  split(@day_number(), 7).1
}

// Returns how many days the first months of an era have. It starts each year in March, so that a
// leap day comes last, and every five months have 153 days.
fn days_before(months: Int) -> Int {
  require 0 <= months <= months_in_era
  claim result == by_formula(months)

  (years, since_march) = ((months + 10) / 12, (months + 10) % 12)
  365 * years + years / 4 - years / 100 + years / 400 + (153 * since_march + 2) / 5 - 306
}

fn days_in(year_of_era: Int, month: Month) -> Day {
  is_leap = year_of_era % 4 == 0 and (year_of_era % 100 != 0 or year_of_era % 400 == 0)
  match month {
    2 => if is_leap { 29 } else { 28 }
    4 | 6 | 9 | 11 => 30
    else => 31
  }
}

// Returns how many whole lots of this size a number has, and what's left.
fn split(number: Integer, size: Int) -> (Integer, Int) {
  require size > 0
  claim result.0.value() * size + result.1 == number.value() and 0 <= result.1 < size

  division = number.div_rem_floor(Integer.from_int(size)) else panic("the size isn't zero")
  rest = division.remainder.to_int() else panic("a remainder is less than the size")
  (division.quotient, rest)
}

// The claims are written in terms of these definitions, which are never compiled.

pub spec fn is_real(year: Int, month: Int, day: Int) -> Bool {
  year >= 1 and 1 <= month <= 12 and 1 <= day <= month_length(year, month)
}

pub spec fn month_length(year: Int, month: Int) -> Int {
  leap_days = if year % 400 == 0 or (year % 4 == 0 and year % 100 != 0) { 1 } else { 0 }
  if month == 2 { return 28 + leap_days }
  if month <= 7 { 30 + month % 2 } else { 31 - month % 2 }
}

pub spec fn Date.months_elapsed(self) -> Int { (@year.value() - 1) * 12 + @month - 1 }

pub spec fn Date.days_elapsed(self) -> Int { days_of_months(@months_elapsed()) + @day - 1 }

// Adds up the first months of the calendar, one by one.
pub spec fn days_of_months(count: Int) -> Int {
  if count <= 0 { return 0 }
  days_of_months(count - 1) + month_length((count - 1) / 12 + 1, (count - 1) % 12 + 1)
}

// Whether the day with this number is a Saturday or a Sunday. Day 0 was a Monday.
pub spec fn is_weekend(day: Int) -> Bool { day.floor_mod(7) is 5 | 6 }

pub spec fn Date.working_days_elapsed(self) -> Int { working_days_among(@days_elapsed()) }

// Goes through the first days of the calendar, one by one.
pub spec fn working_days_among(count: Int) -> Int {
  if count <= 0 { return 0 }
  working_days_among(count - 1) + if is_weekend(count - 1) { 0 } else { 1 }
}

spec fn by_formula(months: Int) -> Int {
  (years, since_march) = ((months + 10) / 12, (months + 10) % 12)
  365 * years + years / 4 - years / 100 + years / 400 + (153 * since_march + 2) / 5 - 306
}

proof fn eras_repeat(eras: Int, months: Int) {
  require eras >= 0, months >= 0
  claim days_of_months(eras * months_in_era + months) == eras * days_in_era + by_formula(months)

  formula_is_right(eras * months_in_era + months)
}

proof fn formula_is_right(months: Int) {
  require months >= 0
  claim days_of_months(months) == by_formula(months)

  if months > 0 { formula_is_right(months - 1) }
}

proof fn weeks_repeat(days: Int) {
  require days >= 0
  claim working_days_among(days) == days / 7 * 5 + min(days % 7, 5)

  if days > 0 { weeks_repeat(days - 1) }
}
