import ./cycle { Cycle }
import ./date_notation { DateNotation }
import ./samples { widening, wrapping }

test "a padded number widens, and runs out below zero" {
  pages = assemble(["p", ".txt"], [widening(2, 49, 2)], 2)
  expect pages.later(2) == ["p100.txt", "p149.txt"]
  expect pages.previous() is none
  expect assemble(["", ""], [widening(2, 1)], 1).earlier(3) fails RanOut { available: 2 }
  expect assemble(["", ""], [widening(1, -1)], 1).later(3) fails RanOut { available: 1 }
  expect "{RanOut { available: 2 }}" == "the series runs out after 2 labels"
}

test "a cycle carries to its right, and borrows on the way back" {
  number = wrapping(2, 1, 0, 4, :right)
  names = Cycle(["Q1", "Q2", "Q3", "Q4"])
  quarter = Counter(:names(names), number.start, number.step, number.range, number.carry)
  quarters = assemble(["", " ", ""], [quarter, widening(2024, 0)], 2)
  expect quarters.next() == "Q1 2025"
  expect quarters.earlier(3) == ["Q2 2024", "Q1 2024", "Q4 2023"]
  expect quarters.moving_count() == 1
  expect "{quarters}" == "\{Q3 +1 in Q1..Q4, carries right} \{2024}"
}

test "a carry passes along a chain in either direction" {
  clock = [widening(0, 0), wrapping(59, 0, 0, 60, :left), wrapping(59, 1, 0, 60, :left)]
  expect assemble(["", ":", ":", ""], clock, 1).next() == "1:00:00"
  mirrored = [wrapping(59, 1, 0, 60, :right), wrapping(59, 0, 0, 60, :right), widening(0, 0)]
  expect assemble(["", ":", ":", ""], mirrored, 1).next() == "00:00:1"
}

test "the farthest indexes don't overflow" {
  numbers = assemble(["", ""], [widening(0, 10)], 1)
  expect numbers.label_at(Int.max_value()) == "92233720368547758070"
  expect numbers.label_at(Int.min_value()) is none
}

test "a carry needs a neighbor that doesn't carry back" {
  (leftward, rightward) = (wrapping(0, 1, 0, 9, :left), wrapping(0, 1, 0, 9, :right))
  expect has_every_neighbor([rightward, widening(0, 0), leftward])
  expect not has_every_neighbor([leftward, widening(0, 0)])
  expect not has_every_neighbor([widening(0, 0), rightward])
  expect not has_every_neighbor([rightward, leftward])
}

test "a weekday follows its date, even when that only takes a carry" {
  style = DateNotation { fields: [:day(1), :text("."), :month(1)], unit: :working_days }
  friday = Counter(:date(style), Integer.from_int(4), Integer.from_int(0))
  counters = [friday.weekday(:short, 2), wrapping(1, 1, 0, 2, :right), friday]
  shifts = assemble(["", " ", " ", ""], counters, 1)
  expect shifts.later(3) == ["Mon 00 8.1", "Mon 01 8.1", "Tue 00 9.1"]
  expect shifts.earlier(10) fails RanOut { available: 9 }
  expect shifts.moving_count() == 1 and "{counters[0]}" == "Fri follows its date"

  monthly = Counter(:date(DateNotation { ..style, unit: :months(5) }), friday.start, friday.step)
  expect not has_every_date([friday.weekday(:short, 1), each(monthly, widening(0, 1))])
  expect not has_every_date([friday.weekday(:short, each(0, 1))])
}
