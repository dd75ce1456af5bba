// Says which ranges a column might go around in, if it carries.
//
// Some range explains almost any two numbers, and would then win by moving fewer counters. So
// unless the examples give the range's size, only the ranges that people really use are tried.

import big { Integer }
import ./carry { Direction }
import ./counter { Range, Side }
import ./cycle { Cycle }
import ./division { Column }
import ./notation { Case, Notation }

// How a column would carry. `changes` are its own, without what's carried into it.
pub data Carrying { changes: [Integer], direction: Direction, side: Side, takes_carry: Bool }

// Returns the ranges to try, likeliest first, which is all that tie 9 goes by. Each holds all of
// the column's values.
pub fn ranges_of(column: Column, carrying: Carrying) -> List<Range> {
  if column.notation is :names(cycle) { return [whole_range(cycle)] }
  if column.notation is :date(_) { return [] }

  changes = carrying.changes
  if changes.first_where(change => change != changes[0]) is some(other) {
    return ranges_of_size(column, other.sub(changes[0]).abs())
  }

  // A number that comes back to 0 probably ran out of digits, as from "1.5" to "2.0".
  (full, tight) = (full_range(column, carrying), tight_range(column, carrying))
  is_decimal = column.notation is :digits(_) and lowest(column).is_zero()
  ranges = if is_decimal { [full, tight] } else { [tight, full] }
  ranges.filter_map(range => range)
}

pub fn whole_range(cycle: Cycle) -> Range {
  Range { low: Integer.from_int(0), size: Integer.from_int(cycle.size()) }
}

// One change that wraps and one that doesn't differ by the size, which leaves where the range
// starts.
fn ranges_of_size(column: Column, size: Integer) -> List<Range> {
  if size == Integer.from_int(1) { return [] }

  // A round size, such as 60 minutes, usually counts from 0, and others, such as 12 months, from 1.
  is_round = counter.remainder(size, Integer.from_int(10)).is_zero()
  starts = usual_starts(column)
  usual = holding(column, if is_round { starts } else { starts.reversed() }, size)
  if not usual.is_empty() { return usual }

  holding(column, [lowest(column), highest(column).sub(size).add_int(1)], size)
}

// Returns all that can be written in the column's width, such as 00 to 99. That's how the last
// digits of a number behave, so it only carries to the left.
fn full_range(column: Column, carrying: Carrying) -> Range? {
  width = try column.common_size
  if carrying.side != :left { return none }

  range = match column.notation {
    :digits(_) => Range { low: Integer.from_int(0), size: Integer.from_int(10).pow(width) }
    :letters(case) => Range {
      low: first_of_width(case, width),
      size: Integer.from_int(26).pow(width),
    }
    :names(cycle) => whole_range(cycle)
    :date(_) => return none
  }

  // From "3 left, 8 done" to "2 left, 9 done", the 8 went up by 1, and not around by 9.
  change = carrying.changes[0]
  wraps = change.sign() == -carrying.direction.sign
  if wraps and range.is_over_half(range.size.sub(change.abs())) { none } else { range }
}

// Returns the range that a column leaves at one end and enters at the other, as from 12 to 1.
fn tight_range(column: Column, carrying: Carrying) -> Range? {
  low = lowest(column)
  size = highest(column).sub(low).add_int(1)
  step = carrying.changes[0].add(size.mul_int(carrying.direction.sign))
  smallest_step = if carrying.takes_carry { 0 } else { carrying.direction.sign }
  if step != Integer.from_int(smallest_step) or not usual_starts(column).has(low) { return none }

  // From "1 of 9" to "2 of 8", the 1 went up, and not down and around.
  smallest_size = if carrying.direction == :down and not carrying.takes_carry { 3 } else { 2 }
  if size.compare(Integer.from_int(smallest_size)) < 0 { none } else { Range { low, size } }
}

// Numbers start at 0 or 1, and letters at A, or at AA or AAA if they have a fixed width.
fn usual_starts(column: Column) -> List<Integer> {
  match column.notation {
    :letters(case) => [first_of_width(case, column.common_size else 1)]
    :digits(_) | :names(_) | :date(_) => [Integer.from_int(0), Integer.from_int(1)]
  }
}

fn first_of_width(case: Case, width: Size) -> Integer {
  Notation.letters(case).read("{Char(case.first)}".repeat(width)) else panic("a column isn't empty")
}

fn holding(column: Column, lows: [Integer], size: Integer) -> List<Range> {
  ranges = lows.map(low => Range { low, size })
  ranges.filter(range => column.values.all(value => range.wrap(value).turns.is_zero()))
}

fn lowest(column: Column) -> Integer { extreme(column, -1) }

fn highest(column: Column) -> Integer { extreme(column, 1) }

fn extreme(column: Column, sign: Int) -> Integer {
  var found = 0
  for at, value in column.values {
    if value.compare(column.values[found]) == sign { found = at }
  }

  column.values[found]
}
