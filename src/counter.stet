// One part of a label that counts.

import big { Integer }
import ./date_notation { DateNotation, NameLength }
import ./notation { Notation }

pub type Side = left | right

// The `size` values from `low` up, which a counter goes around in.
pub data Range { low: Integer, size: Integer } where not low.negative and size.sign() > 0

pub type Counter {
  pub readonly notation: Notation,
  pub readonly start: Integer,  // Its value in the first example.
  pub readonly step: Integer,   // What it adds for each label, apart from a neighbor's carries.
  pub readonly range: Range?,   // Without one, it widens.
  pub readonly carry: Side?,    // The neighbor that advances each time it goes around its range.

  // For a weekday that's apart from its date, the position of that counter, whose value it shows.
  pub readonly follows: Size?,
}
  where if notation is :names(cycle) {
    range is some(whole) and whole.low.is_zero() and whole.size.to_int() == cycle.names.size
  } else if notation is :date(_) {
    range is none and carry is none
  } else {
    (range is none) == (carry is none)
  }

pub Counter is Equal

internal fn Counter.new(
  take notation: Notation,
  take start: Integer,
  take step: Integer,
  take range: Range? = none,
  carry: Side? = none,
) -> Counter {
  Counter { notation, start, step, range, carry, follows: none }
}

// Returns a counter that shows the weekday of this date, which is at `position` in its series.
internal fn Counter.weekday(self, length: NameLength, position: Size) -> Counter {
  claim not result.is_moving()

  :date(style) = @notation else panic("only a date has a weekday")
  Counter {
    notation: :date(DateNotation { fields: [:weekday(length)], unit: style.unit }),
    start: @start,
    step: Integer.from_int(0),
    range: none,
    carry: none,
    follows: position,
  }
}

// A counter's value, and how many times it has gone around to get there, or minus that if it went
// backward.
internal data Position { value: Integer, turns: Integer }

// Returns where the counter is `index` labels after the first example, given all that its neighbors
// have carried into it since then.
internal fn Counter.position_at(self, index: Int, carried: Integer) -> Position {
  claim result.value.value() == @value_after(index, carried.value())
  claim result.turns.value() == @turns_after(index, carried.value())

  // Nothing is lost: whatever doesn't stay in the range is counted in its turns.
  claim if @range is some(range) {
    range.holds(result.value.value())
      and result.value.value() + result.turns.value() * range.size.value()
        == @total_after(index, carried.value())
  }

  total = @start.add(@step.mul_int(index)).add(carried)
  range = @range else return Position { value: total, turns: Integer.from_int(0) }
  range.wrap(total)
}

internal fn Range.wrap(self, total: Integer) -> Position {
  claim @holds(result.value.value())
  claim result.value.value() + result.turns.value() * @size.value() == total.value()
  claim result.turns.value() == (total.value() - @low.value()).floor_div(@size.value())

  division = total.sub(@low).div_rem_floor(@size) else panic("a range isn't empty")
  Position { value: @low.add(division.remainder), turns: division.quotient }
}

internal fn Range.is_over_half(self, step: Integer) -> Bool {
  step.abs().mul_int(2).compare(@size) > 0
}

internal fn Range.is_divided_by(self, step: Integer) -> Bool {
  step.is_zero() or remainder(@size, step).is_zero()
}

// Returns a remainder with the divisor's sign.
internal fn remainder(number: Integer, divisor: Integer) -> Integer {
  require not divisor.is_zero()

  number.div_rem_floor(divisor)?.remainder else panic("the divisor isn't zero")
}

// A counter that only changes by a neighbor's carry isn't moving.
pub fn Counter.is_moving(self) -> Bool { not @step.is_zero() }

// Describes the counter, as in "Q3 +1 in Q1..Q4, carries right" or "2024-01-31 +7 days".
pub Counter is Shown {
  fn text(self) -> Text {
    var text = @describe(@start)
    if @follows is not none {
      text.add(" follows its date")
    } else if @is_moving() {
      text.add(if @step.negative { " {@step}" } else { " +{@step}" })
      if @notation is :date(style) { text.add(describe_unit(style, @step)) }
    } else if @notation is :date(style) and style.unit == :working_days {
      // It takes carries, and has no step to name its unit.
      text.add(" in working days")
    }

    if @range is some(range) {
      text.add(" in {@describe(range.low)}..{@describe(range.low.add(range.size).sub_int(1))}")
    }

    if @carry is some(side) { text.add(", carries {side.name}") }
    text
  }
}

fn Counter.describe(self, value: Integer) -> Text {
  @notation.write(value) else panic("a counter's start and range can be written")
}

fn describe_unit(style: DateNotation, step: Integer) -> Text {
  plural = if step.abs().to_int() == 1 { "" } else { "s" }
  match style.unit {
    :days => " day{plural}"
    :working_days => " working day{plural}"
    :months(day) => " month{plural}{if style.has_own_unit() { "" } else { " on day {day}" }}"
  }
}

// The claims are written in terms of these definitions, which are never compiled.

pub spec fn Range.holds(self, value: Int) -> Bool {
  @low.value() <= value < @low.value() + @size.value()
}

pub spec fn Counter.total_after(self, index: Int, carried: Int) -> Int {
  @start.value() + @step.value() * index + carried
}

pub spec fn Counter.turns_after(self, index: Int, carried: Int) -> Int {
  range = @range else return 0
  (@total_after(index, carried) - range.low.value()).floor_div(range.size.value())
}

pub spec fn Counter.value_after(self, index: Int, carried: Int) -> Int {
  range = @range else return @total_after(index, carried)
  @total_after(index, carried) - @turns_after(index, carried) * range.size.value()
}
