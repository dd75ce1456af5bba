// Continues a series of labels from a few examples.

pub module

import ./src/counter
import ./src/cycle
import ./src/date_notation
import ./src/dates
import ./src/gregorian
import ./src/notation
import ./src/reading
import ./src/ready_made
import ./src/rivals
import ./src/search

pub type Series = reading.Series
pub type RanOut = reading.RanOut
pub type Cycle = cycle.Cycle
pub type BadCycle = cycle.BadCycle
pub type DateOrder = dates.DateOrder

// These are only needed to look inside a Series.
pub type Counter = counter.Counter
pub type Range = counter.Range
pub type Side = counter.Side
pub type Notation = notation.Notation
pub type Case = notation.Case
pub type DateNotation = date_notation.DateNotation
pub type DateField = date_notation.DateField
pub type DateUnit = date_notation.DateUnit
pub type NameLength = date_notation.NameLength
pub type Day = gregorian.Day

pub const quarters: Cycle = ready_made.quarters
pub const months: Cycle = ready_made.months
pub const short_months: Cycle = ready_made.short_months
pub const weekdays: Cycle = ready_made.weekdays
pub const short_weekdays: Cycle = ready_made.short_weekdays

// All of the cycles above. One of them only carries into another if the examples show that it does.
pub const calendar: List<Cycle> = ready_made.all

// The series that fits the examples best, and whether another fits too.
pub type Fit =
  | only(Series)
  | ambiguous(best: Series, rival: Series)  // The rival is the next best that gives other labels.

pub fn Fit.best(self) -> Series {
  match self {
    :only(best) | :ambiguous(best, _) => best
  }
}

pub type NoSeries = no_examples | no_counter | nothing_fits

pub NoSeries is Shown {
  fn text(self) -> Text {
    match self {
      :no_examples => "a series needs at least one example"
      :no_counter => "the label has nothing to count with"
      :nothing_fits => "no series gives these labels in this order"
    }
  }
}

// Finds the series that starts with these labels. Where two cycles suit them equally well, the one
// that's listed first is used. Dates are only recognized if `date_order` is given. With
// `working_days`, a date that would count days only counts Monday to Friday.
pub fn infer(
  examples: [Text],
  cycles: [Cycle] = [],
  date_order: DateOrder? = none,
  working_days: Bool = false,
) -> Fit fails NoSeries {
  claim if succeeds { gives_back(result.best(), examples) }
  claim if succeeds and result is :ambiguous(best, rival) {
    gives_back(rival, examples) and rivals.differ(best, rival)
  }

  // Of the readings that the search lays out, none moves fewer counters than the best, and the
  // examples are only refused if there's none. For a lone label, only those that move are readings.
  claim if examples.size == 1 and succeeds { result.best().moving_count() >= 1 }
  claim if examples.size > 0
      and search.readings_of(examples, cycles, date_order, working_days) returns found {
    every route: List<Size> {
      if found.graph.is_route(route, found.graph.start)
          and (examples.size > 1 or found.graph.moving_along(route) >= 1) {
        succeeds and result.best().moving_count() <= found.graph.moving_along(route)
      }
    }
  }

  if examples.is_empty() { fail :no_examples }

  readings = search.readings_of(examples, cycles, date_order, working_days)
  route = readings.best_route()
    else fail if examples.size == 1 { :no_counter } else { :nothing_fits }
  best = checked(readings.series_along(route), examples)
  rival = rivals.rival_of(best, route, readings) else return :only(best)
  :ambiguous(best, checked(rival, examples))
}

// A mistake in the search must never reach a caller as a series that contradicts the examples.
fn checked(take found: Series, examples: [Text]) -> Series {
  if not starts_with(found, examples) { panic("the search only finds series that fit") }
  found
}

fn starts_with(found: Series, examples: [Text]) -> Bool {
  claim result == gives_back(found, examples)

  found.example_count == examples.size
    and every index, example in examples { found.label_at(index) == example }
}

// The claims are written in terms of this definition, which is never compiled.

spec fn gives_back(found: Series, examples: [Text]) -> Bool {
  found.example_count == examples.size
    and every index in 0..examples.size { found.label_at(index) == examples[index] }
}
