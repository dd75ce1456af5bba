// Tests that dates stay real and never drift, against the library's calendar. None of this depends
// on the model's rules, or on how ties are settled.

import series { Cycle, Series }
import time
import ./helpers { offered, shifts, written }

type DaysAfter1900 = Int where 0 <= it < 73_000
type Step = Int where -400 <= it <= 400
type Day = Int where 1 <= it <= 31

fn label(date: time.Date) -> Text { "{series.short_weekdays.names[date.weekday() - 1]} {date}" }

fn start(days: DaysAfter1900) -> time.Date {
  time.Date { year: 1900, month: 1, day: 1 }.plus_days(days) else panic("it's before 2100")
}

fn readings(
  examples: [Text],
  cycles: [Cycle] = series.calendar,
  working_days: Bool = false,
) -> List<Series> {
  offered(series.infer(examples, cycles, :day_first, working_days))
}

test "a step of days is always exactly that many days" (days: DaysAfter1900, step: Step) {
  // Three labels may well be whole months apart too, but sixty never are.
  first = start(days)
  examples = List.filled_by(60, at => label(first.plus_days(at * step) else panic("it's near")))
  best = readings(examples)[0]
  for index in -1500..=7000 by 85 {
    // The library has a year 0, where a series has run out.
    date = first.plus_days(index * step)
    expect best.label_at(index)
      == if date is some(real) and real.year >= 1 { label(real) } else { none }
  }
}

test "a step of months returns to its day after a short month" (year: u8, day: Day) {
  (first, step) = (time.Date { year: 1900 + year % 200, month: 1, day }, each(1, -1, 3, 5, 12))
  examples = List.filled_by(2, at => label(first.plus_months(at * step) else panic("it's near")))
  best = readings(examples)[0]
  for index in -1800..=7000 by 97 {
    expect best.label_at(index) == first.plus_months(index * step).map(date => label(date))
  }
}

// Walks through the calendar a day at a time, until it has met so many Mondays to Fridays.
fn plus_working_days(from: time.Date, count: Int) -> time.Date {
  var date = from, left = count.abs()
  while left > 0 {
    date = date.plus_days(count.sign()) else panic("it's near")
    if date.weekday() <= 5 { left -= 1 }
  }

  date
}

test "a step of working days is always exactly that many" (days: DaysAfter1900, step: Step) {
  first = plus_working_days(start(days), 1)
  var dates: List<time.Date> = [plus_working_days(first, -40 * step)]
  for at in 0..140 { dates.push(plus_working_days(dates[at], step)) }

  labels = dates.map(date => label(date))
  [only] = readings(labels[40..100], working_days: true) else panic("there's a rival")
  expect only.earlier(40).reversed() == labels[..40] and only.later(41) == labels[100..]
}

// What else a label has in each of two examples. Most of these may carry into the date.
const neighbors: List<(Text, Text)> = [
  ("8", "9"),
  ("9", "0"),
  ("Late", "Night"),
  ("Night", "Early"),
  ("Q4", "Q1"),
  ("Nov", "Dec"),
  ("2024", "2024"),
]

test "every label of every reading has a real date with the right weekday" (days: DaysAfter1900) {
  (first, step) = (start(days), each(0, 1, 31))
  second = first.plus_days(step) else panic("it's near")
  cycles = series.calendar + [shifts, Cycle.of_numbers(1, 31, 2)]
  for (before, after) in neighbors {
    examples: List<Text> = ["{label(first)}; {before}", "{label(second)}; {after}"]
    for reading in readings(examples[..1], cycles) + readings(examples, cycles) {
      for index in -2000..2000 by 199 {
        (dated, _) = (reading.label_at(index) else continue).cut(';')
        expect time.Date.parse(dated[4..]) is some(date) and label(date) == dated
      }
    }
  }
}

test "with working days, no reading steps onto a weekend except by months" (days: DaysAfter1900) {
  (first, step) = (start(days), each(0, 1, 3, 31))
  second = first.plus_days(step) else panic("it's near")
  cycles = series.calendar + [shifts, Cycle.of_numbers(1, 31, 2)]
  for (before, after) in neighbors {
    examples: List<Text> = ["{label(first)}; {before}", "{label(second)}; {after}"]
    for count in 1..=2 {
      found = readings(examples[..count], cycles, working_days: true) catch _ {
        expect count == 2 and (first.weekday() > 5 or second.weekday() > 5)
        continue
      }

      for reading in found {
        is_fixed = reading.texts[0].starts_with(label(first))
        is_monthly =
          reading.counters.first()?.notation is some(:date(style)) and style.unit is :months(_)
        for index in -2000..2000 by 199 {
          (dated, _) = (reading.label_at(index) else continue).cut(';')
          expect time.Date.parse(dated[4..]) is some(date)
            and label(date) == dated
            and (date.weekday() <= 5 or is_fixed or is_monthly)
        }
      }
    }
  }
}

// Whether a text ends with a real date in this pattern of strftime's codes, with the right weekday.
fn ends_with_real_date(text: Str, pattern: Str) -> Bool {
  numbers = text.bytes.split_where(byte => not byte.is_digit()).filter_map(run => run.to_int())
  year = numbers.max() else return false

  // The examples may not show the padding, or whether May is a short name.
  spellings = [("%-", "%-"), ("%-", "%"), ("%b", "%B"), ("%B", "%b")]
  any month in 1..=12 {
    numbers.any(day => {
      time.Date.of(year, month, day) is some(date)
        and spellings.any(((from, to)) => text.ends_with(written(pattern.replace(from, to), date)))
    })
  }
}

// A cycle's names have what's before the |, and the rest follows. None ends with a date's first
// number, which would keep it from being a date.
const cut_patterns: List<Text> = [
  "%a| %-d %b %Y",
  "%A, |%d/%m/%Y",
  "%a %-d %b| %Y",
  "%a %Y|-%m-%d",
  "%b| %-d, %Y",
  "%B %-d|, %Y",
  "%a %b| %-d %Y",
  "%Y-%m|-%d",
  "%-d.%-m|.%Y",
  "%Y-%m-%d| %a",
]

const name_starts: List<List<Text>> = [
  ["Gym ", "Swim ", "Run "],
  ["Odd ", "Even ", "Even "],
  ["", "Long run ", "Rest, "],
  ["Day ", "Day ", "Day "],
]

test "no cycle's names break a date, however much of it they have" (days: DaysAfter1900) {
  (pattern, starts) = (each(cut_patterns), name_starts[days % name_starts.size])
  (head, tail) = (pattern.cut('|').0, pattern.replace("|", ""))
  step = [1, 2, 31, 92][days / 4 % 4]
  chosen = List.filled_by(3, at => start(days).plus_days(at * step) else panic("it's near"))
  names = Set.of(List.filled_by(3, at => starts[at] + written(head, chosen[at])))
  own = Cycle(names.keys() + ["Nap"])
  examples = List.filled_by(2, at => starts[at] + written(tail, chosen[at]))
  cycles = if days % 3 == 0 { [own] + series.calendar } else { series.calendar + [own] }
  found = readings(examples, cycles, working_days: days % 5 == 0) catch :nothing_fits { return }
  for reading in found {
    for index in -12..12 {
      expect reading.label_at(index) is some(text) and ends_with_real_date(text, tail)
    }
  }
}
