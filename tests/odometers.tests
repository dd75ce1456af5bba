// Tests the package against odometers, which make labels by clicking wheels one notch at a time.
// They share no code with it. An odometer is one reading of its own labels, so the package has to
// find one that moves no more counters, and has to continue the same way or else say it's unsure.
// Even then, the winner and the rival have to be the two that the model ranks first, out of a list
// that has the odometer in it.

import series { Cycle, Series }
import ./helpers { offered }
import ./model/judge
import ./model/readings

type Face = quarter | weekday | digit | two_digits | letter | number | padded_number
type Notch = Int where 0 <= it <= 12
type Step = Int where 1 <= it <= 3
type ExampleCount = Int where 2 <= it <= 5

const quarter_names: List<Text> = ["Q1", "Q2", "Q3", "Q4"]
const day_names: List<Text> = ["Mon", "Tue", "Wed", "Thu", "Fri", "Sat", "Sun"]
const cycles: List<Cycle> = [series.quarters, series.short_weekdays]

// The first wheel is driven, and each carries into the next. The last may have a step of its own.
data Odometer { wheels: List<Wheel>, step: Int, last_step: Int = 0, carries_right: Bool = false }

// A wheel with no size never comes around.
data Wheel { face: Face, value: Int, low: Int = 0, size: Int? }

fn wheel(face: Face, notch: Int, is_last: Bool) -> Wheel {
  size: Int? = match face {
    :quarter => 4
    :weekday => 7
    :digit => if is_last { none } else { 10 }
    :two_digits => if is_last { none } else { 100 }
    :letter => if is_last { none } else { 26 }
    :number | :padded_number => none
  }

  // The notches are on both sides of where a wheel comes around, so that the examples often show
  // it.
  value = if size is some(turn) { (notch - 6).floor_mod(turn) } else { notch }
  Wheel {
    face: if size is none and face == :two_digits { :padded_number } else { face },
    value,
    size,
  }
}

fn Wheel.shown(self) -> Text? {
  if @value < 0 { return none }

  match @face {
    :quarter => quarter_names[@value]
    :weekday => day_names[@value]
    :digit | :number => "{@value}"
    :two_digits => @value.zero_pad(2)
    :padded_number => @value.zero_pad(4)
    :letter => {
      last = "{Char(u8('A' + @value % 26))}"
      if @value < 26 { last } else { "{Char(u8('A' + @value / 26 - 1))}{last}" }
    }
  }
}

fn Odometer.click(edit self, first: Int, by: Int) {
  for at in first..@wheels.size {
    edit turning = @wheels[at]
    turning.value += by
    size = turning.size else return
    if turning.low <= turning.value < turning.low + size { return }
    turning.value -= by * size
  }
}

fn Odometer.advance(edit self, way: Int) {
  for _ in 0..@step.abs() { @click(0, way * @step.sign()) }
  for _ in 0..@last_step { @click(@wheels.size - 1, way * @step.sign()) }
}

fn label_of(odometers: [Odometer]) -> Text? {
  var label = "Lot "
  for odometer in odometers {
    var faces = List<Text>()
    for each_wheel in odometer.wheels { faces.push(try each_wheel.shown()) }
    if not odometer.carries_right { faces.reverse() }
    label.add("{faces.join("-")}; ")
  }

  label
}

// Returns the first label and those after it, or with a `way` of -1 those before it.
fn run(take odometers: List<Odometer>, count: Int, way: Int) -> List<Text?> {
  var labels = List<Text?>()
  for _ in 0..count {
    labels.push(label_of(odometers))
    for edit odometer in odometers { odometer.advance(way) }
  }

  labels
}

fn follows(found: Series, odometers: [Odometer]) -> Bool {
  [1, -1].all(way => {
    run(copy odometers, 40, way) == List.filled_by(40, distance => found.label_at(way * distance))
  })
}

fn check_against(odometers: [Odometer], example_count: Int) {
  examples = run(copy odometers, example_count, 1).filter_map(label => label)
  if examples.size < example_count { return }  // It ran out.

  fit = series.infer(examples, cycles)
  best = fit.best()
  for reading in offered(fit) {
    for index, example in examples { expect reading.label_at(index) == example }
    for index in -9..40 {
      label = reading.label_at(index) else continue
      expect label.starts_with("Lot ") and label.count("; ") == odometers.size
    }
  }

  expect best.moving_count() <= odometers.sum(odometer => 1 + odometer.last_step)
  expect offered(fit).all(reading => best.moving_count() <= reading.moving_count())
  expect fit is :ambiguous(_, _) or follows(best, odometers)

  judge.check_answer(examples, cycles)
  (later, earlier) = (run(copy odometers, 40, 1), run(copy odometers, 40, -1))
  listed = readings.readings_of(examples, cycles.map(cycle => cycle.names))
  expect listed.any(reading => {
    every at in 0..40 {
      reading.label_at(at) == later[at] and reading.label_at(-at) == earlier[at]
    }
  })
}

data Plan {
  driven: (Face, Notch),
  others: List<(Face, Notch)>,
  step: Step,
  is_down: Bool,
  has_last_step: Bool,
  carries_right: Bool,
}

fn Plan.built(self) -> Odometer {
  var faces = [@driven] + @others.first_items(2)
  if faces.find_where(((face, _)) => face is :number | :padded_number) is some(at) {
    faces.truncate(at + 1)
  }

  // Only a cycle is expected to carry to its right before the examples show its range.
  are_cycles = faces[..faces.size - 1].all(((face, _)) => face is :quarter | :weekday)
  Odometer {
    wheels: List.filled_by(faces.size, at => wheel(faces[at].0, faces[at].1, at == faces.size - 1)),
    step: if @is_down { -@step } else { @step },
    last_step: if @has_last_step and faces.size > 1 { 1 } else { 0 },
    carries_right: @carries_right and are_cycles,
  }
}

test "an odometer is continued" (plan: Plan, count: ExampleCount) {
  check_against([plan.built()], count)
}

test "two odometers side by side are continued" (first: Plan, second: Plan, count: ExampleCount) {
  check_against([first.built(), second.built()], count)
}

test "every small odometer of two wheels is continued" {
  set_time_limit(120s)
  plan = Plan {
    driven: (each(Face.all), each(4, 5, 6, 7)),
    others: [(each(Face.all), 6)],
    step: each(1, 3),
    is_down: each(false, true),
    has_last_step: each(false, true),
    carries_right: each(false, true),
  }

  for count in 2..=4 { check_against([plan.built()], count) }
}

test "a whole turn of any range is enough to continue it exactly" {
  for size in 2..=13 {
    for low in [0, 1, 20] {
      for start in 0..size {
        driven = Wheel { face: :two_digits, value: low + start, low, size }
        year = Wheel { face: :number, value: 2024, size: none }
        for (step, carries_right) in [(1, false), (1, true), (-1, false), (-1, true)] {
          odometer = Odometer { wheels: [driven, year], step, carries_right }
          examples = run([odometer], size + 1, 1).filter_map(label => label)
          expect follows(series.infer(examples).best(), [odometer])
        }
      }
    }
  }
}

// Labels that are cobbled together from these pieces usually have no series, or a strange one.
type Piece = Int where 0 <= it < 16

const pieces: List<Text> = [
  "0", "1", "2", "9", "09", "10", "A", "B", "Z", "a", "Q1", "Q4", "Sun", "Mon", "-", "é",
]

test "any labels are either reproduced or refused" (rows: [(Piece, Piece, Piece)], gap: Bool) {
  examples = rows.first_items(3)
    .map(((a, b, c)) => [pieces[a], pieces[b], pieces[c]].join(if gap { "." } else { "" }))
  best = (series.infer(examples, cycles) catch _ { return }).best()
  for index, example in examples { expect best.label_at(index) == example }
}
