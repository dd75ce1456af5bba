// Tests that a cycle carries to the year, and that a number which isn't a year stays as it is.

import random
import series { Cycle }
import ./helpers { no_cycles, pick, with_calendar, with_cycles, with_dates }

test "a cycle's carry that isn't shown goes to the year, and not to another number" {
  store = "Store 1234 Nov 2024|Store 1234 Dec 2024"
  expect with_calendar.best(store).later(2) == ["Store 1234 Jan 2025", "Store 1234 Feb 2025"]
  expect with_calendar.rival(store)?.next() == "Store 1235 Jan 2024"
  expect with_calendar.best("Store 1234 Dec 2024").next() == "Store 1234 Jan 2025"

  account = "Acct 40010 Q3 2024|Acct 40010 Q4 2024"
  expect with_calendar.best(account).next() == "Acct 40010 Q1 2025"
  expect with_calendar.before(account, 3)
    == "Acct 40010 Q2 2024|Acct 40010 Q1 2024|Acct 40010 Q4 2023"

  expect with_calendar.best("2024 Q2 #55501|2024 Q1 #55501").next() == "2023 Q4 #55501"
  expect with_calendar.best("Store 1234, Nov 15, 2024|Store 1234, Dec 15, 2024").next()
    == "Store 1234, Jan 15, 2025"
}

test "only four digits from 1900 to 2099 look like a year" {
  year = each(1900, 2099)
  expect with_calendar.best("55555 Q4 {year}").next() == "55555 Q1 {year + 1}"
  other = each("1899", "2100", "02024", "24")
  expect with_calendar.best("55555 Q4 {other}").next() == "55556 Q1 {other}"
}

test "a year draws no carry from a number, and none that can't reach it" {
  expect no_cycles.rival("55555 8, 2024 8|55555 9, 2024 9")?.next() == "55556 0, 2024 10"
  expect with_calendar.best("2024 Store 1234 Dec").next() == "2024 Store 1235 Jan"
}

test "a year doesn't outrank a carry that's shown, or another year" {
  expect with_calendar.best("Store 1234 Dec 2024|Store 1235 Jan 2024").next()
    == "Store 1235 Feb 2024"
  expect with_calendar.best("Store 2001 Nov 2024|Store 2001 Dec 2024").next()
    == "Store 2002 Jan 2024"
}

test "a year with a step of its own still takes the carry from another number" {
  store = "Store 1234 Nov 2024|Store 1234 Dec 2025"
  expect with_calendar.best(store).next() == "Store 1234 Jan 2027"
  expect with_calendar.rival(store)?.next() == "Store 1235 Jan 2026"
  expect with_calendar.best("Nov 15, 2024|Dec 15, 2025").next() == "Jan 15, 2027"
}

test "a year with a step of its own takes no carry that wouldn't go to another number" {
  expect with_calendar.best("Nov 2024|Dec 2025").next() == "Jan 2026"
  expect with_calendar.best("No. 1 Nov 2024|No. 2 Dec 2025").next() == "No. 3 Jan 2026"
  expect with_calendar.best("2001, Nov 15 2024|2001, Dec 15 2025").next() == "2002, Jan 15 2026"
  expect with_calendar.best("2001 of 15 Nov 2024|2001 of 15 Dec 2025").next()
    == "2002 of 15 Jan 2026"
  with_halves = with_calendar.adding([Cycle(["AM", "PM"])])
  expect with_halves.best("1234 AM Dec 2024|1234 PM Dec 2025").next() == "1234 AM Jan 2026"
}

test "a moving year spares only the numbers that its own carry could reach" {
  // July's carry passes over the 9 on its way to February, so February's can't go there.
  from_april = Cycle(series.short_months.names[3..] + series.short_months.names[..3])
  expect with_cycles([from_april]).best("2023 Feb 9 Jul|2024 Feb 9 Nov").label_at(36)
    == "2059 Feb 9 Jul"

  // The carry comes from the month, and not from the cycle that it passes over.
  with_halves = with_calendar.adding([Cycle(["AM", "PM"])])
  expect with_halves.rival("1234 Nov AM 2024|1234 Dec AM 2025")?.next() == "1234 Jan AM 2027"
}

test "a moving year takes the carry that passes a ready-made name, and spares another number" {
  expect with_calendar.best("1234 Sat Dec 2024|1234 Sun Dec 2025").next() == "1234 Mon Dec 2027"
  expect with_calendar.best("2023 Feb 9 Jul|2024 Feb 9 Nov").label_at(36) == "2071 Feb 9 Jul"
  expect with_calendar.best("1234 Nov Tue 2024|1234 Dec Tue 2025").next() == "1234 Jan Tue 2027"
}

test "the README's limits on finding the year are right" {
  expect with_calendar.best("Store 1234 Dec 24").next() == "Store 1235 Jan 24"
  expect with_calendar.best("Store 2001 Dec 2024").next() == "Store 2002 Jan 2024"
  with_halves = with_calendar.adding([Cycle(["AM", "PM"])])
  expect with_halves.best("Store 1234 PM Dec 2024").next() == "Store 1235 AM Jan 2024"
  expect with_calendar.best("Store 1234 Nov 2026|Store 1234 Dec 2024").next()
    == "Store 1235 Jan 2022"
}

test "a store's number stays when there's a cycle on each side of the year" {
  (setup, end) = (each(with_calendar, with_dates), each("", " v2"))
  found = setup.fit("Store 1234 Q3 2024 (Jul-Sep){end}|Store 1234 Q4 2024 (Oct-Dec){end}")
  expect found.best().next() == "Store 1234 Q1 2025 (Jan-Mar){end}"
  expect found.best().label_at(-3) == "Store 1234 Q4 2023 (Oct-Dec){end}"
  expect found is :ambiguous(_, _)
}

test "beside a year, a flat's or an account's number takes no second cycle's carry" {
  setup = each(with_calendar, with_dates)
  expect setup.after("Flat 12 rent Oct 2024, due Nov|Flat 12 rent Nov 2024, due Dec", 2)
    == "Flat 12 rent Dec 2024, due Jan|Flat 12 rent Jan 2025, due Feb"
  expect setup.after("Sep 2024 Q3 Acct 40010|Dec 2024 Q4 Acct 40010") == "Mar 2025 Q1 Acct 40010"
  expect setup.after("Store 1234 Jul-Sep 2024|Store 1234 Oct-Dec 2024") == "Store 1234 Jan-Mar 2025"
}

test "a quarter that can't reach the year, a second year and a carry that's shown still count" {
  setup = each(with_calendar, with_dates)
  expect setup.after("FY24 Q3 Mar 2024|FY24 Q4 Jun 2024") == "FY25 Q1 Sep 2024"
  expect setup.after("Nov 2024 - Nov 2025|Dec 2024 - Dec 2025") == "Jan 2025 - Jan 2026"
  expect setup.best("Vol 7 Nov/Dec 2024|Vol 8 Jan/Feb 2025").later(6).last() == "Vol 9 Jan/Feb 2026"
}

test "a day doesn't keep its month from the year" {
  expect with_calendar.after("Oct 15, 2024 - Nov 15|Nov 15, 2024 - Dec 15")
    == "Dec 15, 2024 - Jan 15"
}

test "a number that stays beside a year isn't handed to a quarter that can't reach it" {
  expect with_calendar.after("Q3 of 1234 Jul-Sep 2024|Q4 of 1234 Oct-Dec 2024")
    == "Q1 of 1234 Jan-Mar 2025"
  expect with_calendar.after("24 Q3 1234 Jul-Sep 2024|24 Q4 1234 Oct-Dec 2024")
    == "25 Q1 1234 Jan-Mar 2025"
}

test "another number doesn't lead a moving year to take a carry that another cycle gives it" {
  expect with_calendar.after("Mar Q4 2024 Sat page 7|Apr Q1 2025 Sun page 7")
    == "May Q2 2025 Mon page 7"
}

test "beside a year, the reading that moves another number is still a rival" {
  expect with_calendar.fit("Vol 7 Jul/Aug 2024|Vol 7 Sep/Oct 2024") is :ambiguous(best, rival)
    and best.later(2).last() == "Vol 7 Jan/Feb 2025"
    and rival.later(2).last() == "Vol 8 Jan/Feb 2025"
}

test "a store's number stays beside two cycles, counting down or with a cycle of the caller's" {
  stores = "Store 1234 Q2 2024 (Apr-Jun).mp4|Store 1234 Q1 2024 (Jan-Mar).mp4"
  expect with_calendar.fit(stores) is :ambiguous(best, _)
    and best.next() == "Store 1234 Q4 2023 (Oct-Dec).mp4"

  with_seasons = with_calendar.adding([Cycle(["Spring", "Summer", "Fall", "Winter"])])
  expect with_seasons.after("Shop 77 Fall 2024 (Sep)|Shop 77 Winter 2024 (Dec)")
    == "Shop 77 Spring 2025 (Mar)"
}

test "a second month seems to turn the first, until a third example shows that it doesn't" {
  rents = "Flat 12 rent Nov 2024, due Dec|Flat 12 rent Dec 2024, due Jan"
  expect with_calendar.after(rents) == "Flat 12 rent Dec 2024, due Feb"
  expect with_calendar.after("Flat 12 rent Oct 2024, due Nov|{rents}")
    == "Flat 12 rent Jan 2025, due Feb"
}

test "the README's limits on several cycles are right" {
  expect with_calendar.after("Vol 7 Sep/Oct 2024|Vol 7 Nov/Dec 2024") == "Vol 7 Jan/Feb 2025"
  expect with_calendar.after("Store 1234 Q3 Sep 2024|Store 1234 Q4 Dec 2024")
    == "Store 1235 Q1 Mar 2025"
  expect with_calendar.after("Store 1234 Jul-Sep 2024|Store 1234 Oct-Dec 2025")
    == "Store 1235 Jan-Mar 2026"
  expect with_calendar.after("FY2025 Q1 (Oct-Dec)|FY2025 Q2 (Jan-Mar)") == "FY2025 Q2 (Apr-Jun)"

  cycles = series.calendar + [Cycle(["Alice", "Bob", "Carol"]), Cycle.of_numbers(0, 59, 2)]
  for (examples, next) in [
    ("Jan 2024 Alice|Feb 2024 Bob|Mar 2024 Carol", "Apr 2025 Alice"),
    ("Store 12 Nov 2024|Store 12 Dec 2024", "Store 13 Jan 2024"),
    ("IMG_58.jpg|IMG_59.jpg", "IMG_00.jpg"),
  ] {
    expect with_cycles(cycles).best(examples).next() == next
  }
}

// The reports below have their own calendar, which shares no code with the package.

type Year = Int where 1900 <= it <= 2099
type Position = Int where 0 <= it < 12
type Step = Int where 1 <= it <= 2
type YearStep = Int where 0 <= it <= 2
type ExampleCount = Int where 1 <= it <= 3
type Period = quarter | month | weekday | season

table Gap | text: Str {
  space   | " "
  comma   | ", "
  word    | " no. "
}

// Numbers of each length, and the nearest misses for a year.
const other_numbers: List<Text> = [
  "7", "24", "365", "0042", "1234", "1899", "2100", "9999", "02024", "20240", "40010", "12024999",
]

// A dated report, with the year on one side of its period and another number on the other.
data Report {
  period: Period,
  first: Position,
  year: Year,
  other: Position,
  gaps: (Gap, Gap),
  is_year_first: Bool,
  has_day: Bool,
  is_down: Bool,
}

fn Report.cycle(self) -> Cycle {
  match @period {
    :quarter => series.quarters
    :month => series.short_months
    :weekday => series.weekdays
    :season => Cycle(["Spring", "Summer", "Fall", "Winter"])
  }
}

// Returns the label that's `elapsed` periods after the start of a turn.
fn Report.label(self, elapsed: Int, year: Int, other: Str) -> Text {
  names = @cycle().names
  position = elapsed.floor_mod(names.size)
  var parts: List<Text> = [other, @gaps.0.text]
  parts.push(names[if @is_down { names.size - 1 - position } else { position }])
  if @has_day and @period == :month { parts.extend([" ", "15"]) }
  parts.extend([@gaps.1.text, "{year}"])
  if @is_year_first { parts.reverse() }
  parts.join("")
}

fn Report.turns(self, elapsed: Int) -> Int {
  elapsed.floor_div(@cycle().size()) * if @is_down { -1 } else { 1 }
}

test "in any report, the year advances and the other number stays" (
  report: Report,
  drawn_step: Step,
  drawn_year_step: YearStep,
  drawn_count: ExampleCount,
) {
  // A lone label goes up by one, and the examples all come before the cycle starts over.
  count = if report.is_down { max(drawn_count, 2) } else { drawn_count }
  step = if count == 2 { drawn_step } else { 1 }
  year_step = if count > 1 { drawn_year_step } else { 0 }
  first = report.first % (report.cycle().size() - step * (count - 1))
  expected = List.filled_by(60, at => {
    elapsed = first + step * (at - 30)
    year = report.year + report.turns(elapsed + year_step * (at - 30) * report.cycle().size())
    report.label(elapsed, year, other_numbers[report.other])
  })

  fit = series.infer(expected[30..30 + count], [report.cycle()])
  expect List.filled_by(60, at => fit.best().label_at(at - 30) else "") == expected
  expect fit is :ambiguous(_, _)
}

test "a carry that's shown goes to the other number, and the year stays" (report: Report) {
  expected = List.filled_by(30, at => {
    elapsed = report.cycle().size() - 1 + at
    report.label(elapsed, report.year, "{40010 + report.turns(elapsed)}")
  })

  expect series.infer(expected[..2], [report.cycle()]).best().later(28) == expected[2..]
}

// One word of a label in each example. A number may be put beside it if it's a month, the year or a
// cycle next to the year, and a day after a month that doesn't start over in the examples.
data Part { words: List<Text>, may_have_day: Bool, may_have_number: Bool }

// Returns a year with up to two cycles on each side. One that's next to it turns it.
fn drawn_parts(edit rng: random.Rng, cycles: [Cycle], count: Size) -> List<Part> {
  (before, after) = pick(edit rng, [(1, 1), (1, 1), (2, 0), (0, 2), (2, 1), (1, 2), (2, 2)])
  turner = if before > 0 { before - 1 } else { 1 }
  var parts = List<Part>(), years = List<Text>()
  for at in 0..=before + after {
    names = pick(edit rng, cycles).names
    (first, step) = (rng.below(names.size), if names.size == 12 { 1 + rng.below(3) } else { 1 })
    if at == turner {
      years = List.filled_by(count, i => "{2024 + (first + step * i) / names.size}")
    }

    parts.push(Part {
      words: List.filled_by(count, i => names[(first + step * i) % names.size]),
      may_have_day: names.size == 12 and first + step * (count - 1) < 12,
      may_have_number: names.size == 12 or (at - before).abs() == 1,
    })
  }

  parts[before] = Part { words: years, may_have_day: false, may_have_number: true }
  parts
}

test "a label with a year and several cycles goes on as it does without its other numbers" (
  seed: u64,
) {
  var rng = random.new(seed)
  cycles: List<Cycle> = each(
    [series.short_months, series.quarters],
    [series.months, series.quarters, series.short_weekdays],
    [series.short_months, Cycle(["Alice", "Bob", "Carol"])],
  )

  count = 2 + rng.below(2)
  parts = drawn_parts(edit rng, cycles, count)

  // Each # stands for a number with the space before it, and % for a day after a month.
  var examples = List<Text>.filled(count, if parts[0].may_have_number { "Store# " } else { "" })
  has_days = parts.count(part => not part.may_have_day) == 1
  for part in parts {
    day = if has_days and part.may_have_day and rng.below(2) == 0 { "%" } else { "" }
    gap = pick(edit rng, [" ", ", ", " - ", ", due "])
    for at, edit example in examples { example.add("{part.words[at]}{day}{gap}") }
  }

  end = if parts[parts.size - 1].may_have_number { "page#" } else { "" }
  number = pick(edit rng, [" 7", " 12", " 365", " 1234", " 40010"])
  marked: List<Text> = examples.map(example => example + end)
  plain = series.infer(marked.map(label => label.replace("#", "").replace("%", "")), cycles).best()

  // One cycle may seem to turn another, as in "Q3 2024, Q4" and "Q4 2024, Q1", and not the year.
  if not plain.counters.any(counter => counter.start.to_int() == 2024 and not counter.is_moving()) {
    return
  }

  numbered: List<Text> = marked.map(label => label.replace("#", number).replace("%", " 15"))
  found = series.infer(numbered, cycles).best()
  for index in -30..30 {
    label = found.label_at(index) else panic("it has run out at {index}")
    bare = label.replace("Store{number}", "Store").replace("page{number}", "page")
    expect bare.replace(" 15", "") == plain.label_at(index)
  }
}
