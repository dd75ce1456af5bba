// Examples of when nothing fits, or a series has run out.

import series { NoSeries, RanOut }
import ./helpers { no_cycles, with_calendar }

test "a lone label with nothing to count is refused" {
  expect with_calendar.best(each("", "Total", "go on", "TBD", "Market")) fails :no_counter
  expect "{NoSeries.no_counter}" == "the label has nothing to count with"
}

test "labels that make no series are refused" {
  expect series.infer([]) fails :no_examples
  expect no_cycles.best(
    each("1|2|4", "1|1|2", "Part 1|Page 2", "01|2", "1|", "Jan|Feb")
  ) fails :nothing_fits
  expect with_calendar.best("Jan|Feb|Apr") fails :nothing_fits
  expect "{NoSeries.no_examples}" == "a series needs at least one example"
  expect "{NoSeries.nothing_fits}" == "no series gives these labels in this order"
}

test "asking for far more labels than there are says how many there are" {
  expect no_cycles.best("3|4").earlier(1 << 50) fails RanOut { available: 3 }
  expect no_cycles.best("4|3").later(1 << 50) fails RanOut { available: 3 }
}
