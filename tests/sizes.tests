// Tests that many examples, or labels of many counters, are answered within a test's time limit,
// whichever kinds of counter they have together.

import series { Cycle }
import time
import ./helpers { with_calendar, with_cycles }

test "a long list of examples is continued" {
  examples = List.filled_by(10_000, i => "INV-{2024 + i / 4}-Q{i % 4 + 1}")
  expect series.infer(examples, series.calendar).best().next() == "INV-4524-Q1"
}

test "a long list of examples is continued in a long cycle" {
  tickets = Cycle.of_numbers(0, 99_999, 5)
  expect series.infer(tickets.names, [tickets]).best().next() == "00000"
}

// Each of these 20 quarters is also a fixed "Q" and a number, which makes a million readings.
test "a label with many counters is continued" {
  expect with_calendar.best("1{" Q4".repeat(20)}|2{" Q1".repeat(20)}").next()
    == "2{" Q1".repeat(19)} Q2"
}

test "a long range doesn't slow down a label with many counters" {
  examples = [("Q3 2024, ", "A9998"), ("Q4 2024, ", "A9999"), ("Q1 2025, ", "B0000")].map(
    ((quarter, serial)) => quarter.repeat(30) + serial
  )
  expect series.infer(examples, series.calendar).best().next() == "Q2 2025, ".repeat(30) + "B0001"
}

// Each 6 may wrap after 6 or after 9, and the two long numbers run out far away on either side.
test "a long chain of carries is continued in a series that runs out both ways" {
  (first, second) = ("170000000000 of 1700000000000", "170000000002 of 1699999999998")
  examples = "{first}, 1{" 6".repeat(30)}|{second}, 2{" 0".repeat(30)}"
  expect with_cycles([Cycle.of_numbers(0, 6)]).best(examples).next()
    == "170000000004 of 1699999999996, 2{" 0".repeat(29)} 1"
}

// Each part has three examples and the label that follows. The quarters can be read
// in two ways that give the same labels, and each such pair has to be compared to the end.
table Part | words: Str {
  quarter  | "Q3/2024 Q4/2024 Q1/2025 Q2/2025"
  page     | "p8 p9 p10 p11"
  clock    | "09:30 09:45 10:00 10:15"
  serial   | "A9998 A9999 B0000 B0001"
  code     | "1-ZZY 1-ZZZ 2-AAA 2-AAB"
}

test "many counters of one kind are continued beside one of any other" {
  (many, other) = (each(Part.all), each(Part.all))
  parts = List.filled(30, many) + [other]
  labels = List.filled_by(4, at => parts.map(part => part.words.words().list()[at]).join(", "))
  expect series.infer(labels[..3], series.calendar).best().next() == labels[3]
}

// Each wheel may wrap after `top` or after 9, and may be a cycle or a number. The two numbers in
// front run out `distance` labels away, one on each side.
test "a long chain of carries is continued, however far the series runs" {
  top = each(5, 8)
  distance = each(1000, 10.pow(9), 10.pow(17))
  is_down = each(false, true)
  wheels: List<Text> = if is_down {
    ["2{" 0".repeat(30)}", "1{" {top}".repeat(30)}", "1{" {top}".repeat(29)} {top - 1}"]
  } else {
    ["1{" {top}".repeat(30)}", "2{" 0".repeat(30)}", "2{" 0".repeat(29)} 1"]
  }

  labels = List.filled_by(3, at => "{distance + 2 * at} of {distance - 2 * at}, {wheels[at]}")
  expect series.infer(labels[..2], [Cycle.of_numbers(0, top)]).best().next() == labels[2]
}

// Each of these dates has several readings that give the same labels, or do until the numbers in
// front run out.
test "many dates are continued, however many of their readings agree" {
  dates: List<Text> = each(
    ["30 May 2000", "30 May 2400", "30 May 2800"],
    ["2021-04-30", "2025-04-30", "2029-04-30"],
    ["1 May 2024", "2 May 2024", "3 May 2024"],
  )
  labels = List.filled_by(3, at => "{2 * at} of {8 - 2 * at}{"; {dates[at]}".repeat(30)}")
  working_days = each(false, true)
  expect series.infer(labels[..2], series.calendar, :day_first, working_days).best().next()
    == labels[2]
}

test "a long list of dates is continued" {
  first = time.Date { year: 2024, month: 1, day: 1 }
  labels = List.filled_by(10_001, at => "{first.plus_days(at) else panic("it's before 9999")}.log")
  expect series.infer(labels[..10_000], [], :day_first).best().next() == labels[10_000]
}
