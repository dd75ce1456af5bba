// Tests the package against the model in model/, which lists all the readings of some examples.

import random
import series { Cycle, DateOrder }
import time
import ./helpers { cycle_of, pick }
import ./model/dates { DateStyle }
import ./model/judge
import ./model/layouts

// The words that a place in a label can have, in order. They're on both sides of where a counter
// may come around. The _ keeps long words apart, since the model's values have to fit an Int.
table Place | words: Str {
  digit     | "0 1 2 3 8 9"
  number    | "1 2 8 9 10 11 12 20"
  padded    | "00 01 02 12 15 30 45 59 98 99"
  year      | "2023 2024 2025"
  near_year | "0042 1234 1899 1900 2099 2100"
  capital   | "A B C Y Z AA AB BB ZZ"
  small     | "a b y z aa"
  stemmed   | "_filea _fileb _filez _fileaa"
  quarter   | "Q1 Q2 Q3 Q4"
  month     | "Jan Feb May Jul Nov Dec"
  weekday   | "Mon Tue Fri Sat Sun"
  half_day  | "AM PM"
}

// Drawing from fewer places makes the later ties come up often.
const every_place: List<Place> = Place.all
const date_places: List<Place> = [:number, :year, :near_year, :quarter, :month, :month, :weekday]
const number_places: List<Place> = [:digit, :number, :padded, :capital]

table Gap | text: Str {
  space   | " "
  comma   | ", "
  dash    | "-"
  word    | " No. "
  quote   | "'"
  nothing | ""
}

table Ending | text: Str {
  nothing    | ""
  video      | ".mp4"
  version    | ".V2"
  quarter    | ".Q4"
  week       | ".W05"
  archive    | ".7z"
}

const cycle_lists: List<List<Cycle>> = [
  series.calendar,
  [],
  [series.short_weekdays, cycle_of(["AM", "PM"]), series.quarters, series.short_months],
  [numbers(1, 12, 1), numbers(0, 59, 2), series.months, series.short_months],
  [series.quarters, numbers(1, 12, 1), series.short_months, cycle_of(["Sat", "Sun"])],
]

fn numbers(first: Size, last: Size, width: Size) -> Cycle {
  Cycle.of_numbers(first, last, width) catch _ { panic("the names are all different") }
}

fn drawn_examples(
  edit rng: random.Rng,
  count: Size,
  places: [Place],
  most: Size = 4,
) -> List<Text> {
  var examples = List<Text>.filled(count, "")
  place_count = 1 + rng.below(most)
  for done in 0..place_count {
    words = pick(edit rng, places).words.words().list()
    gap = if done == 0 { "" } else { pick(edit rng, Gap.all).text }
    var at = rng.below(words.size)
    usual = pick(edit rng, [0, 0, 0, 1, 1, -1, 2])
    for edit example in examples {
      example.add("{gap}{words[at.floor_mod(words.size)]}")
      at += if rng.below(4) == 0 { rng.below(3) - 1 } else { usual }
    }
  }

  ending = if rng.below(3) == 0 { pick(edit rng, Ending.all).text } else { "" }
  examples.map(example => example + ending)
}

// Some of these have no series at all, and many have several.
test "drawn labels are read as the model reads them" (seed: u64) {
  places = each(every_place, date_places, number_places)
  var rng = random.new(seed)
  for count in [1, 2, 2, 3, 3, 4] {
    examples = drawn_examples(edit rng, count, places)
    judge.check_answer(examples, pick(edit rng, cycle_lists))
  }
}

// Few of the labels above have a year, two cycles and another number.
test "drawn labels with a year among cycles are read as the model reads them" (seed: u64) {
  var rng = random.new(seed)
  var places: List<Place> = [:year, :month, pick(edit rng, [:month, :quarter, :weekday, :half_day])]
  places.extend(List.filled_by(1 + rng.below(2), _ => pick(edit rng, [:number, :near_year])))
  rng.shuffle(edit places)

  var examples = List<Text>.filled(2, "")
  for place in places {
    words = place.words.words().list()
    is_still = place is :year | :number | :near_year and rng.below(4) > 0
    (first, gap) = (rng.below(words.size - 1), pick(edit rng, [" ", " ", ", ", "-"]))
    examples[0].add("{words[first]}{gap}")
    examples[1].add("{words[if is_still { first } else { first + 1 }]}{gap}")
  }

  judge.check_answer(examples, pick(edit rng, cycle_lists))
}

// The last row isn't dates, or is only in part.
const date_patterns: List<Text> = [
  "%Y-%m-%d", "%Y%m%d", "%Y_%m_%d", "%Y.%m", "%Y/%m", "%Y%m",
  "%d/%m/%Y", "%m/%d/%Y", "%-d.%-m.%Y", "%-m-%d-%Y", "%-d_%m_%Y",
  "%-d %b %Y", "%d-%B-%Y", "%b %d %Y", "%B %-d, %Y",
  "%Y-%-m-%-d", "%d/%m-%Y", "%d%m%Y", "%b %Y", "%Y-%m/%d",
]

const weekday_patterns: List<Text> = [
  "#", "#", "#", "%a #", "%A, #", "# (%a)", "#%A", "%a # %A", "%a No. #", "# 12 %A",
]

fn drawn_dates(edit rng: random.Rng, count: Size, working_days: Bool = false) -> List<Text> {
  pattern = pick(edit rng, weekday_patterns).replace("#", pick(edit rng, date_patterns))
  day = pick(edit rng, [1, 9, 12, 28, 29, 30, 31])
  (year, month) = (pick(edit rng, [1900, 2023, 2024, 2099]), pick(edit rng, [1, 2, 4, 5, 9, 12]))
  first = time.Date { year, month, day: 1 }.with_day(day)
  by_months = rng.below(3) == 0
  skips_weekends = working_days and not by_months and rng.below(3) > 0
  style = DateStyle { pattern, kept_day: if by_months { day } else { none }, skips_weekends }
  usual = pick(edit rng, if by_months { [1, 1, -1, 2, 3, 12, 48] } else { [0, 0, 0, 1, 1, -1, 7] })
  var value = style.value_of(first), written = List<Text>()
  for _ in 0..count {
    written.push(style.write(value))
    value += if rng.below(5) == 0 { rng.below(3) - 1 } else { usual }
  }

  written
}

// The model's list grows exponentially, and each date that isn't read is several parts. Its values
// have to fit an Int even billions of labels on, which those of two joined dates don't.
fn is_beyond_model(examples: [Text], cycles: [Cycle], order: DateOrder) -> Bool {
  numbers = examples.join(" ")
  layouts.part_count(examples, cycles.map(cycle => cycle.names), order) > 6
    or numbers.bytes.split_where(byte => not byte.is_digit()).any(number => number.size > 9)
}

// Other parts may run into a date, to hide it or to make another.
fn check_drawn_dates(seed: u64, order: DateOrder, working_days: Bool) {
  var rng = random.new(seed)
  for count in [1, 2, 2, 3, 3, 4] {
    var parts = List.filled_by(1 + rng.below(2), _ => drawn_dates(edit rng, count, working_days))
    if rng.below(4) > 0 { parts.push(drawn_examples(edit rng, count, every_place)) }
    rng.shuffle(edit parts)
    gap = pick(edit rng, Gap.all).text
    examples = List.filled_by(count, at => parts.map(part => part[at]).join(gap))
    cycles = pick(edit rng, cycle_lists)
    if is_beyond_model(examples, cycles, order) { continue }
    judge.check_answer(examples, cycles, order, working_days)
  }
}

test "drawn labels with dates are read as the model reads them" (seed: u64) {
  check_drawn_dates(seed, each(DateOrder.all), working_days: false)
}

test "drawn labels with working days are read as the model reads them" (seed: u64) {
  check_drawn_dates(seed, each(DateOrder.all), working_days: true)
}

// Dates a week apart share their weekdays, so a weekday may suit either.
test "drawn weekdays apart from their dates are read as the model reads them" (seed: u64) {
  var rng = random.new(seed)
  (count, working_days) = (2 + rng.below(2), each(false, true))
  first = time.Date { year: 2024, month: 1, day: 1 + rng.below(14) }
  steps = pick(edit rng, [[0, 1, 2], [0, 1, 2], [0, 0, 1], [0, 31, 60], [0, 3, 4]])
  var patterns: List<Text> = ["%a", "%Y-%m-%d"]
  patterns.extend(List.filled_by(rng.below(3), _ => pick(edit rng, [
    "%a", "%A", "%Y%m%d", "No", "12",
  ])))
  var parts = patterns.map(pattern => {
    style = DateStyle { pattern, kept_day: none }
    weeks = rng.below(2)
    List.filled_by(count, at => style.write(style.value_of(first) + steps[at] + 7 * weeks * at))
  })

  parts.push(drawn_examples(edit rng, count, [:digit, :number, :half_day], 2))
  rng.shuffle(edit parts)
  examples = List.filled_by(count, at => parts.map(part => part[at]).join(" "))
  cycles = pick(edit rng, cycle_lists)
  if is_beyond_model(examples, cycles, :day_first) { return }
  judge.check_answer(examples, cycles, :day_first, working_days)
}

test "a weekday that's next to one date and belongs to another is read as the model reads it" {
  examples: List<Text> = ["2024-01-01 9 Mon 20240101 Monday", "2024-01-04 8 Thu 20240104 Thursday"]
  judge.check_answer(examples, series.calendar, :day_first)
}

test "a file name with any day of the week is read as the model reads it" {
  (day, lead) = (each(1..=7), each("", "Take 7 ", "PM "))
  label: Text = "{lead}2024-01-0{day}{each(Ending.all).text}"
  judge.check_answer([label], each(cycle_lists), :day_first, working_days: true)
}

// What comes directly before a date. Where there are several, each example has one of them.
const leads: List<List<Text>> = [
  ["Q"],
  ["No "],
  ["Lot"],
  ["PLot"],
  ["Plot"],
  ["Mon "],
  ["No ", "Nr "],
  ["lotFY"],
  ["v", "w"],
  ["ZZ", "AAA"],
]

fn numbered(lead: Str, first: Size, last: Size, width: Size) -> Cycle {
  cycle_of(numbers(first, last, width).names.map(number => "{lead}{number}"))
}

const numbered_lists: List<List<Cycle>> = [
  series.calendar,
  [series.short_months, numbers(1, 31, 1), numbered("Lot", 1, 31, 2), numbered("No ", 1, 31, 2)],
  [numbered("Lot", 1, 31, 1), numbered("Mon ", 1, 31, 1), series.short_months, series.months],
  [numbered("No ", 1, 9, 1), numbered("No ", 10, 29, 1), numbered("Nr ", 1, 31, 1)],
  [cycle_of(["No 1", "Nr 1", "No 12", "Nr 12", "No 2024", "Lot202401", "Lot2023"]), series.months],
]

test "drawn dates that a word may hide are read as the model reads them" (seed: u64) {
  (lead, order) = (each(leads), each(DateOrder.all))
  var rng = random.new(seed)
  for count in [1, 2, 3] {
    examples = drawn_dates(edit rng, count).map(date => pick(edit rng, lead) + date)
    cycles = pick(edit rng, numbered_lists)
    if is_beyond_model(examples, cycles, order) { continue }
    judge.check_answer(examples, cycles, order)
  }
}
