// Works out each way that a counter could move to give the values in a column.

import big { Integer }
import ./cost { Cost }
import ./counter { Counter, Range }
import ./cycle { Cycle }
import ./division { Column }

// Two words can be joined by some step, however unrelated they are. So until a third example
// confirms it, a step in words of several letters is at most one turn of the alphabet.
const largest_unconfirmed_letter_step = 26

pub data Motion { counter: Counter, cost: Cost }

pub fn motions_of(column: Column, cycles: [Cycle]) -> List<Motion> {
  changes = List.filled_by(column.values.size - 1, i => column.values[i + 1].sub(column.values[i]))
  counter = match column.notation {
    :names(cycle) => circling(column, changes, whole_range(cycle))
    :digits(_) | :letters(_) => widening(column, changes)
  }

  found = counter else return []
  if not found.is_moving() or is_coincidence(column, found) { return [] }
  [Motion { counter: found, cost: cost_of(column, found, cycles) }]
}

fn widening(column: Column, changes: [Integer]) -> Counter? {
  step = try changes.first()
  if changes.any(change => change != step) { return none }
  Counter(column.notation, column.values[0], step)
}

// Without a carry, both ways around give the same names, so this takes the shorter.
fn circling(column: Column, changes: [Integer], range: Range) -> Counter? {
  forward = remainder(try changes.first(), range.size)
  if changes.any(change => remainder(change, range.size) != forward) { return none }
  step = if is_over_half(forward, range) { forward.sub(range.size) } else { forward }
  Counter(column.notation, column.values[0], step, range)
}

fn is_coincidence(column: Column, counter: Counter) -> Bool {
  column.notation is :letters(_)
    and column.values.size < 3
    and counter.step.abs().compare(Integer.from_int(largest_unconfirmed_letter_step)) > 0
}

fn cost_of(column: Column, counter: Counter, cycles: [Cycle]) -> Cost {
  var cost = Cost {}
  if counter.is_moving() { cost.moving = 1 }
  if column.has_stem { cost.guesses += 1 }
  if counter.range is some(range) and is_uneven(counter.step, range) { cost.uneven_steps = 1 }
  if column.notation is :names(cycle) {
    cost.cycles = -1
    cost.cycle_order = cycles.find(cycle) else panic("a column's cycle is one of the caller's")
  }

  cost
}

fn whole_range(cycle: Cycle) -> Range {
  Range { low: Integer.from_int(0), size: Integer.from_int(cycle.size()) }
}

fn is_over_half(step: Integer, range: Range) -> Bool {
  step.abs().mul_int(2).compare(range.size) > 0
}

fn is_uneven(step: Integer, range: Range) -> Bool {
  not step.is_zero() and not remainder(range.size, step).is_zero()
}

// Returns a remainder with the divisor's sign.
fn remainder(number: Integer, divisor: Integer) -> Integer {
  require not divisor.is_zero()

  number.div_rem_floor(divisor)?.remainder else panic("the divisor isn't zero")
}
