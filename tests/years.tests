// Tests where a cycle carries in labels that have a year and another number, against a calendar
// that shares no code with the package.

import series { Cycle }

type Year = Int where 1900 <= it <= 2099
type Position = Int where 0 <= it < 12
type Step = Int where 1 <= it <= 2
type YearStep = Int where 0 <= it <= 2
type ExampleCount = Int where 1 <= it <= 3
type Period = quarter | month | weekday | season

table Gap | text: Str {
  space   | " "
  comma   | ", "
  word    | " no. "
}

// Numbers of each length, and the nearest misses for a year.
const other_numbers: List<Text> = [
  "7", "24", "365", "0042", "1234", "1899", "2100", "9999", "02024", "20240", "40010", "12024999",
]

// A dated report, with the year on one side of its period and another number on the other.
data Report {
  period: Period,
  first: Position,
  year: Year,
  other: Position,
  gaps: (Gap, Gap),
  is_year_first: Bool,
  has_day: Bool,
  is_down: Bool,
}

fn Report.cycle(self) -> Cycle {
  match @period {
    :quarter => series.quarters
    :month => series.short_months
    :weekday => series.weekdays
    :season => Cycle(["Spring", "Summer", "Fall", "Winter"])
  }
}

// Returns the label that's `elapsed` periods after the start of a turn.
fn Report.label(self, elapsed: Int, year: Int, other: Str) -> Text {
  names = @cycle().names
  position = elapsed.floor_mod(names.size)
  var parts: List<Text> = [other, @gaps.0.text]
  parts.push(names[if @is_down { names.size - 1 - position } else { position }])
  if @has_day and @period == :month { parts.extend([" ", "15"]) }
  parts.extend([@gaps.1.text, "{year}"])
  if @is_year_first { parts.reverse() }
  parts.join("")
}

fn Report.turns(self, elapsed: Int) -> Int {
  elapsed.floor_div(@cycle().size()) * if @is_down { -1 } else { 1 }
}

test "the year advances and the other number stays" (
  report: Report,
  drawn_step: Step,
  drawn_year_step: YearStep,
  drawn_count: ExampleCount,
) {
  // A lone label goes up by one, and the examples all come before the cycle starts over.
  count = if report.is_down { max(drawn_count, 2) } else { drawn_count }
  step = if count == 2 { drawn_step } else { 1 }
  year_step = if count > 1 { drawn_year_step } else { 0 }
  first = report.first % (report.cycle().size() - step * (count - 1))
  expected = List.filled_by(60, at => {
    elapsed = first + step * (at - 30)
    year = report.year + report.turns(elapsed + year_step * (at - 30) * report.cycle().size())
    report.label(elapsed, year, other_numbers[report.other])
  })

  fit = series.infer(expected[30..30 + count], [report.cycle()])
  expect List.filled_by(60, at => fit.best().label_at(at - 30) else "") == expected
  expect fit is :ambiguous(_, _)
}

test "a carry that's shown goes to the other number, and the year stays" (report: Report) {
  expected = List.filled_by(30, at => {
    elapsed = report.cycle().size() - 1 + at
    report.label(elapsed, report.year, "{40010 + report.turns(elapsed)}")
  })

  expect series.infer(expected[..2], [report.cycle()]).best().later(28) == expected[2..]
}
