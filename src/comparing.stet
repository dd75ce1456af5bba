// Tells readings that give different labels from those that only describe them differently, as
// "Q" and a number from 1 to 4 describe the quarters.

import big { Integer }
import ./carry { Direction }
import ./counter { Counter, remainder }
import ./edges
import ./gregorian
import ./reading { Series }

// The most labels that are compared one by one on each side of the examples. It only matters when a
// counter takes longer than this to go around, and it bounds the time that one comparison takes.
const longest_scan = 10_000

// Returns an index where two series give different labels. It looks at one whole turn of each
// counter that only one of them has, where a difference between ranges shows, and then ever
// farther, for one between carries. Last it looks at the edges, where a difference may be too rare
// for those to meet it.
pub fn find_difference(a: Series, b: Series) -> Int? {
  claim if result is some(index) { a.label_at(index) != b.label_at(index) }

  var distance = 1
  scan = max(turn_length(a, b), turn_length(b, a))
  loop {
    var has_run_out = true
    for index in [a.example_count - 1 + distance, -distance] {
      label = a.label_at(index)
      if label != b.label_at(index) { return index }
      if label is not none { has_run_out = false }
    }

    if has_run_out or distance > (Int.max_value() - a.example_count) / 2 { break }
    distance = if distance < scan { distance + 1 } else { distance + distance / 2 + 1 }
  }

  var indexes = edges.rare_values(a, b) + edges.rare_values(b, a)
  for direction in Direction.all {
    if edges.first_missing(a, direction) is some(end) {
      indexes.extend([end, end - direction.sign])
    }
  }

  indexes.first_where(index => a.label_at(index) != b.label_at(index))
}

// Returns the longest turn among the counters that the other series lacks.
fn turn_length(series: Series, other: Series) -> Int {
  lengths = series.counters.filter_map(counter => {
    size = try period_of(counter)
    if other.counters.has(counter) { return none }
    if size.to_int() is some(length) and length < longest_scan { length } else { longest_scan }
  })

  lengths.max() else 0
}

// A date has no range, but all of it except the year comes around with the calendar.
fn period_of(counter: Counter) -> Integer? {
  :date(style) = counter.notation else return (try counter.range).size
  era = match style.unit {
    :days => gregorian.days_in_era
    :working_days => gregorian.working_days_in_era
    :months(_) => gregorian.months_in_era
  }

  step = remainder(counter.step, Integer.from_int(era)).to_int() else panic("it's less than an era")
  Integer.from_int(era / era.gcd(step))
}
