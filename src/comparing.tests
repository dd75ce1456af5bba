import big { Integer }
import ./counter { Counter, Range }
import ./cycle { Cycle }
import ./ranges

fn number(start: Int, step: Int) -> Counter {
  Counter(:digits(1), Integer.from_int(start), Integer.from_int(step))
}

fn wrapping(start: Int, step: Int, low: Int, size: Int) -> Counter {
  range = Range { low: Integer.from_int(low), size: Integer.from_int(size) }
  Counter(:digits(1), Integer.from_int(start), Integer.from_int(step), range, :left)
}

fn series_of(counters: [Counter]) -> Series {
  reading.assemble(List<Text>.filled(counters.size + 1, " "), counters, 1)
}

fn going_around(names: [Text]) -> Series {
  (cycle, zero) = (Cycle(names), Integer.from_int(0))
  series_of([Counter(:names(cycle), zero, Integer.from_int(1), ranges.whole_range(cycle))])
}

test "long cycles that differ in any one name are told apart" {
  names = Cycle.of_numbers(0, 299).names
  for at in 1..names.size {
    var changed = copy names
    changed[at] = "x"
    expect find_difference(going_around(names), going_around(changed)) is some(index)
      and index.floor_mod(names.size) == at
  }
}

test "ranges are told apart by a value that's near an end, if no step lands on the end" {
  (from_0, from_600) =
    (wrapping(500_000_500, 7000, 0, 1_000_000_000), wrapping(500_000_500, 7000, 600, 1_000_000_000))
  (a, b) = (series_of([number(9, 0), from_0]), series_of([number(9, 0), from_600]))
  expect find_difference(a, b) is some(index)
    and a.label_at(index) is some(label)
    and label.ends_with(" 500 ")
}

test "a series is told from one that has just one more label" {
  (rising, falling) = (number(0, 1), number(50_001, -1))

  // The cycle wraps where the number runs out, and is too long to be compared one by one.
  names = Cycle.of_numbers(0, 50_000)
  cycle = Counter(
    :names(names),
    Integer.from_int(50_000),
    Integer.from_int(-1),
    ranges.whole_range(names),
  )
  (short, long) =
    (series_of([rising, falling, number(50_000, -1)]), series_of([rising, falling, cycle]))
  expect find_difference(short, long) == 50_001 and find_difference(long, short) == 50_001
}
