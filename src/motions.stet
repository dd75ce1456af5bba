// Works out each way that a counter could move to give the values in a column.

import big { Integer }
import ./carry { Carry, Direction }
import ./counter { Counter, Range, Side }
import ./division { Column }
import ./notation { Notation }
import ./ranges { Carrying }

// Two words can be joined by some step, however unrelated they are. So until another example
// confirms it, a step in words of several letters is at most one turn of the alphabet.
const largest_unconfirmed_letter_step = 26

// A counter, and the carry that it passes on.
pub data Motion { counter: Counter, outgoing: Carry? = none }

// Returns the counters that give a column's values while they take the `incoming` carry.
pub fn motions_of(column: Column, incoming: Carry?) -> List<Motion> {
  if incoming is some(carry) and not can_take(column, carry) { return [] }

  changes = own_changes(column, incoming)
  if column.notation is :date(style) {
    // A date only takes a carry if it isn't moving. That one, like a lone one, goes by its unit.
    if incoming is not none and not changes[0].is_zero() { return [] }
    if (incoming is not none or column.is_lone()) and not style.has_own_unit() { return [] }
  }

  var motions = List<Motion>()
  if without_carry(column, changes, incoming?.direction) is some(counter) {
    motions.push(Motion { counter })
  }

  for direction in Direction.all {
    for side in Side.all {
      if incoming is some(carry) and (carry.direction, carry.side) != (direction, side) { continue }
      carrying = Carrying { changes, direction, side, takes_carry: incoming is not none }
      for range in ranges.ranges_of(column, carrying) {
        if with_carry(column, carrying, range) is some(motion) { motions.push_unique(motion) }
      }
    }
  }

  motions.retain(motion => {
    (motion.counter.is_moving() or incoming is not none) and not is_coincidence(column, motion)
  })

  motions
}

fn can_take(column: Column, carry: Carry) -> Bool {
  if carry.is_shown() { return not column.is_constant() }

  // With nothing to show for it, a word isn't taken for a counter, though one capital may be.
  match column.notation {
    :letters(case) => case == :upper and column.common_size == 1
    :digits(_) | :names(_) | :date(_) => true
  }
}

// Returns how the value changes from each example to the next, apart from what's carried into it.
fn own_changes(column: Column, incoming: Carry?) -> List<Integer> {
  // A lone example shows no change, so a counter goes up by one, unless it's taking a carry.
  if column.is_lone() {
    return [Integer.from_int(if incoming is none { 1 } else { 0 })]
  }

  List.filled_by(column.values.size - 1, i => {
    carried = if incoming is some(carry) and carry.happens[i] { carry.direction.sign } else { 0 }
    column.values[i + 1].sub(column.values[i]).sub_int(carried)
  })
}

fn without_carry(column: Column, changes: [Integer], direction: Direction?) -> Counter? {
  if column.notation is :names(cycle) {
    // Both ways around give the same names, so a cycle that's free to takes the shorter.
    range = ranges.whole_range(cycle)
    upward = try step_around(changes, range, :up)
    way = direction else if range.is_over_half(upward) { Direction.down } else { Direction.up }
    return Counter(column.notation, column.values[0], try step_around(changes, range, way), range)
  }

  step = changes[0]
  if changes.any(change => change != step) { return none }
  if direction is some(way) and step.sign() == -way.sign { return none }
  Counter(column.notation, column.values[0], step)
}

fn with_carry(column: Column, carrying: Carrying, range: Range) -> Motion? {
  step = try step_around(carrying.changes, range, carrying.direction)
  outgoing = Carry {
    side: carrying.side,
    direction: carrying.direction,
    happens: carrying.changes.map(change => change != step),

    // Any cycle of twelve names is taken for the months, so that they work in every language.
    is_from_months: column.notation is :names(cycle) and cycle.size() == 12,
  }

  // A number that wraps keeps its width, so that "9:50" and "10:25" go on to "11:00", not "11:0".
  notation = if column.notation is :digits(_) and column.common_size is some(width) {
    Notation.digits(width)
  } else {
    column.notation
  }

  Motion { counter: Counter(notation, column.values[0], step, range, carrying.side), outgoing }
}

// Returns the step of less than a full turn that makes all of these changes, if there is one.
fn step_around(changes: [Integer], range: Range, direction: Direction) -> Integer? {
  turn = range.size.mul_int(direction.sign)
  step = counter.remainder(changes[0], turn)
  if changes.all(change => counter.remainder(change, turn) == step) { step } else { none }
}

// Whether these letters are more likely to be ordinary words than a counter.
fn is_coincidence(column: Column, motion: Motion) -> Bool {
  :letters(case) = column.notation else return false
  if column.is_lone() {
    return not (column.common_size == 1 or (column.common_size == 2 and case == :upper))
  }

  motion.counter.step.abs().compare(Integer.from_int(largest_unconfirmed_letter_step)) > 0
    and not is_step_confirmed(column, motion)
}

fn is_step_confirmed(column: Column, motion: Motion) -> Bool {
  if column.values.size != 3 { return column.values.size > 3 }

  carry = motion.outgoing else return true
  if carry.happens[0] == carry.happens[1] { return true }

  // Letters that wrap just once need the third example for the size of their range. So only a size
  // that's no accident confirms them: two steps, as in "am", "pm", "am", or their full width.
  size = motion.counter.range?.size else panic("a counter that carries has a range")
  size == motion.counter.step.abs().mul_int(2)
    or (column.common_size is some(width) and size == Integer.from_int(26).pow(width))
}
