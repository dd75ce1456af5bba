// Finds the few labels at which two series that mostly agree are likeliest to part: where one runs
// out, where a counter reaches an end of its range, and where a cycle shows each of its names.

import big { Integer }
import ./carry { Direction }
import ./counter { Counter, Side }
import ./reading { Series }

// Returns the nearest index that has no label, going up or down from the first example. A series
// never comes back once it has run out, since the counters of a chain all count the same way.
pub fn first_missing(series: Series, direction: Direction) -> Int? {
  claim if result is some(index) { series.label_at(index) is none }

  var present = 0, missing = Int.max_value()
  if series.label_at(missing * direction.sign) is not none { return none }

  while missing - present > 1 {
    // The end is always between these two distances.
    invariant 0 <= present < missing and series.label_at(missing * direction.sign) is none

    // Most series end close by, so this doubles its way out before it starts halving.
    between = present + min(present + 1, (missing - present) / 2)
    if series.label_at(between * direction.sign) is none {
      missing = between
    } else {
      present = between
    }
  }

  missing * direction.sign
}

// Returns the nearest indexes at which a counter has a value that the other series might not, or
// might write in another way. Minutes from 0 to 59 and from 1 to 60 only differ where the first
// shows 0, and two cycles may differ in any one name.
pub fn rare_values(series: Series, other: Series) -> List<Int> {
  var indexes = List<Int>()
  for at, counter in series.counters {
    range = counter.range else continue
    if other.counters.has(counter) { continue }
    lap = lap_of(series.counters, at)
    if counter.notation is :names(cycle) {
      for name in 0..cycle.size() {
        indexes.append(lap.visits(lap.notch.mul_int(name), lap.notch))
      }

      continue
    }

    var shifts: List<Integer> = [Integer.from_int(1)]
    for each in other.counters {
      if each.range is some(shifted) and shifted.size == range.size {
        shifts.push_unique(shifted.low.sub(range.low).abs())
      }
    }

    for shift in shifts {
      width = shift.mul(lap.notch)
      for from in [Integer.from_int(0), width.neg()] { indexes.append(lap.visits(from, width)) }
    }
  }

  indexes
}

// A counter and those that carry into it, as one number that goes around from 0 to `size`. The
// counter's value changes at each multiple of `notch`.
data Lap { start: Integer, step: Integer, size: Integer, notch: Integer }

fn lap_of(counters: [Counter], at: Size) -> Lap {
  side: Side = if counters.get(at + 1)?.carry == :left { :left } else { :right }
  var start = Integer.from_int(0)
  var step = Integer.from_int(0)
  var size = Integer.from_int(1)
  var notch = Integer.from_int(1)
  var from: Int = at
  while counters.get(from) is some(counter) and (from == at or counter.carry == side) {
    range = counter.range else panic("a counter that goes around has a range")
    start = start.mul(range.size).add(counter.start.sub(range.low))
    step = step.mul(range.size).add(counter.step)
    size = size.mul(range.size)
    if from != at { notch = notch.mul(range.size) }
    from += if side == :left { 1 } else { -1 }
  }

  Lap { start, step, size, notch }
}

// Returns the nearest index each way at which it's at `from`, or less than `width` past it.
fn Lap.visits(self, from: Integer, width: Integer) -> List<Int> {
  Direction.all.filter_map(direction => {
    step = @step.mul_int(direction.sign)
    direction.sign * try steps_to_get_below(width, @start.sub(from), step, @size, Int.max_value())
  })
}

// Returns the fewest steps that take `start` below `limit`, modulo `size`, if `most` are enough. It
// asks the same about the number of turns, modulo the step, so it's as quick as Euclid's algorithm.
fn steps_to_get_below(
  limit: Integer,
  start: Integer,
  step: Integer,
  size: Integer,
  most: Int,
) -> Int? {
  require most >= 0
  decreases most

  var here = counter.remainder(start, size), stride = counter.remainder(step, size)
  if here.compare(limit) < 0 { return 0 }
  if stride.is_zero() or most == 0 { return none }

  // In a mirror, a step of more than half a turn is one of less, so the turns are at most half of
  // the steps.
  if stride.mul_int(2).compare(size) > 0 {
    here = counter.remainder(limit.sub_int(1).sub(here), size)
    stride = size.sub(stride)
  }

  // allow(deep-input): `most` is an Int, so it can only be halved 63 times.
  turns = 1 + try steps_to_get_below(limit, here.sub(size), size.neg(), stride, most / 2)
  distance = size.mul_int(turns).sub(here)
  division = distance.add(stride).sub_int(1).div_rem_floor(stride) else panic("the stride isn't 0")
  steps = try division.quotient.to_int()
  if steps <= most { steps } else { none }
}
