// Finds the few labels at which two series that mostly agree are likeliest to part: where one runs
// out, and where a counter reaches an end of its range.

import big { Integer }
import ./counter { Counter }
import ./link { Direction }
import ./reading { Series }

// Returns the nearest index that has no label, going up or down from the first example. A series
// never comes back once it has run out, since the counters of a chain all count the same way.
pub fn first_missing(series: Series, direction: Direction) -> Int? {
  claim if result is some(index) { series.label_at(index) is none }

  var present = 0, missing = Int.max_value()
  if series.label_at(missing * direction.sign) is not none { return none }

  while missing - present > 1 {
    // The end is always between these two distances.
    invariant 0 <= present < missing and series.label_at(missing * direction.sign) is none

    // Most series end close by, so this doubles its way out before it starts halving.
    between = present + min(present + 1, (missing - present) / 2)
    if series.label_at(between * direction.sign) is none {
      missing = between
    } else {
      present = between
    }
  }

  missing * direction.sign
}

// Returns the nearest indexes at which a number or letter has a value that the other series' range
// might not. Minutes from 0 to 59 and from 1 to 60 only differ where the first shows 0.
pub fn range_ends(series: Series, other: Series) -> List<Int> {
  var indexes = List<Int>()
  for at, counter in series.counters {
    range = counter.range else continue
    if counter.notation is :names(_) or other.counters.has(counter) { continue }
    lap = lap_of(series.counters, at) else continue
    var shifts = Set.of([1])
    for each in other.counters {
      if each.range is some(shifted) and shifted.size == range.size {
        if shifted.low.sub(range.low).abs().to_int() is some(shift) { shifts.add(shift) }
      }
    }

    for shift in shifts { indexes.append(lap.visits_to_ends(i128(shift) * lap.notch)) }
  }

  indexes
}

// A counter and those that carry into it, as one number that goes around from 0 to `size`. The
// counter's value changes at each multiple of `notch`.
data Lap { start: i128, step: i128, size: i128, notch: i128 }

// Returns none if a lap is longer than there are indexes.
fn lap_of(counters: [Counter], at: Size) -> Lap? {
  side = try counters[at].carry
  var start = Integer.from_int(0)
  var step = Integer.from_int(0)
  var size = Integer.from_int(1)
  var from: Int = at
  while counters.get(from) is some(counter) and counter.carry == side {
    range = counter.range else panic("a counter that carries has a range")
    start = start.mul(range.size).add(counter.start.sub(range.low))
    step = step.mul(range.size).add(counter.step)
    size = size.mul(range.size)
    from += if side == :left { 1 } else { -1 }
  }

  length = try size.to_int()
  Lap {
    start: try start.to_int(),
    step: try step.to_int(),
    size: length,
    notch: length / try (try counters[at].range).size.to_int(),
  }
}

// Returns the nearest index each way at which it's within `width` of its bottom, and of its top.
fn Lap.visits_to_ends(self, width: i128) -> List<Int> {
  var indexes = List<Int>()
  for direction in Direction.all {
    for start in [@start, @start + width] {
      if steps_to_get_below(width, start, @step * direction.sign, @size) is some(steps) {
        indexes.push(Int(steps) * direction.sign)
      }
    }
  }

  indexes
}

// Returns the fewest steps that take `start` below `limit`, modulo `size`, if any number does. It
// asks the same about the number of turns, modulo the step, so it's as quick as Euclid's algorithm.
fn steps_to_get_below(limit: i128, start: i128, step: i128, size: i128) -> i128? {
  require size > 0
  decreases size

  var here = start.floor_mod(size), stride = step.floor_mod(size)
  if here < limit { return 0 }
  if stride == 0 { return none }

  // In a mirror, a step of more than half a turn is one of less, so each call halves the size.
  if 2 * stride > size {
    here = (limit - 1 - here).floor_mod(size)
    stride = size - stride
  }

  // allow(deep-input): the size fits an Int, so it can only be halved 63 times.
  turns = 1 + try steps_to_get_below(limit, here - size, -size, stride)
  (turns * size - here + stride - 1) / stride
}
