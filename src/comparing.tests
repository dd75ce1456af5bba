import big { Integer }
import ./counter { Counter, Range, Side }
import ./cycle { Cycle }
import ./ranges
import ./samples { widening, wrapping }

fn series_of(counters: [Counter]) -> Series {
  reading.assemble(List<Text>.filled(counters.size + 1, " "), counters, 1)
}

fn going_around(names: [Text]) -> Series {
  (cycle, zero) = (Cycle(names), Integer.from_int(0))
  series_of([Counter(:names(cycle), zero, Integer.from_int(1), ranges.whole_range(cycle))])
}

test "long cycles that differ in any one name are told apart" {
  names = Cycle.of_numbers(0, 299).names
  for at in 1..names.size {
    var changed = copy names
    changed[at] = "x"
    expect find_difference(going_around(names), going_around(changed)) is some(index)
      and index.floor_mod(names.size) == at
  }
}

type WheelSize = Int where 2 <= it <= 30
type Step = Int where -3 <= it <= 3

test "a name that differs is found behind any carries, if the series ever shows it" (
  sizes: (WheelSize, WheelSize),
  step: Step,
  renamed: u8,
  side: Side,
) {
  names = Cycle.of_numbers(0, 255).names
  var changed = copy names
  changed[renamed] = "x"
  (a, b) = (fed_cycle(names, sizes, step, side), fed_cycle(changed, sizes, step, side))

  // A step is shorter than the wheels' turn, so a cycle that changes at all shows every name.
  expect (find_difference(a, b) is not none) == (step != 0 or renamed == 0)
}

// A cycle that takes the carry of two wheels.
fn fed_cycle(names: [Text], sizes: (Int, Int), step: Int, side: Side) -> Series {
  (cycle, zero) = (Cycle(names), Integer.from_int(0))
  var counters: List<Counter> = [Counter(:names(cycle), zero, zero, ranges.whole_range(cycle))]
  for (size, own_step) in [(sizes.0, 0), (sizes.1, step)] {
    range = Range { low: zero, size: Integer.from_int(size) }
    counters.push(Counter(:digits(1), zero, Integer.from_int(own_step), range, side))
  }

  series_of(if side == :left { counters } else { counters.reversed() })
}

test "ranges of any size are told apart by one label, however far off it is" (
  seed: u64,
  power: u8,
  index: Int,
) {
  (zero, one) = (Integer.from_int(0), Integer.from_int(1))
  size = Integer.from_int(1_000_003).pow(1 + power % 8)
  step = counter.remainder(Integer.from_i128(seed).pow(8), size)

  // The value is 0 at the index, where a range that starts at 1 shows its top.
  start = counter.remainder(step.mul_int(index).neg(), size)
  if start.is_zero() or index == Int.min_value() { return }

  top = Counter(:digits(1), Integer.from_i128(1 << 64), zero)
  from_0 = series_of([top, Counter(:digits(1), start, step, Range { low: zero, size }, :left)])
  from_1 = series_of([top, Counter(:digits(1), start, step, Range { low: one, size }, :left)])
  expect from_0.label_at(index) != from_1.label_at(index)
  expect find_difference(from_0, from_1) is not none
}

test "ranges are told apart by a value that's near an end, if no step lands on the end" {
  (from_0, from_600) =
    (wrapping(500_000_500, 7000, 0, 1_000_000_000), wrapping(500_000_500, 7000, 600, 1_000_000_000))
  (a, b) = (series_of([widening(9, 0), from_0]), series_of([widening(9, 0), from_600]))
  expect find_difference(a, b) is some(index)
    and a.label_at(index) is some(label)
    and label.ends_with(" 500 ")
}

test "a series is told from one that has just one more label" {
  (rising, falling) = (widening(0, 1), widening(50_001, -1))

  // The cycle wraps where the number runs out, and is too long to be compared one by one.
  names = Cycle.of_numbers(0, 50_000)
  cycle = Counter(
    :names(names),
    Integer.from_int(50_000),
    Integer.from_int(-1),
    ranges.whole_range(names),
  )
  (short, long) =
    (series_of([rising, falling, widening(50_000, -1)]), series_of([rising, falling, cycle]))
  expect find_difference(short, long) == 50_001 and find_difference(long, short) == 50_001
}
