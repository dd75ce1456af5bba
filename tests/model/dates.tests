// The model's dates. Where the package tries each form in turn, this looks at the shape of the
// words and then at their padding. Its calendar is the library's.

import time

const long_months: List<Text> =
  names_of("January February March April May June July August September October November December")

const long_days: List<Text> = names_of("Monday Tuesday Wednesday Thursday Friday Saturday Sunday")

fn names_of(names: Str) -> List<Text> { names.words().map(name => copy name) }

// The pattern has strftime's codes. A style with a kept day counts months, and any other days.
pub data DateStyle { pattern: Text, kept_day: Int?, skips_weekends: Bool = false }

pub fn DateStyle.has_day(self) -> Bool { @pattern.contains("%d") or @pattern.contains("%-d") }

pub fn DateStyle.goes_by_unit(self) -> Bool { @kept_day is none or not @has_day() }

// The library stops at 9999, so this writes a date of the first 400 years with a later year.
pub fn DateStyle.write(self, value: Int) -> Text {
  first = time.Date { year: 1, month: 1, day: @kept_day else 1 }
  era = if @kept_day is none { 146_097 } else { 4800 }
  elapsed = if @skips_weekends { value + 2 * (value / 5) } else { value }
  date = (if @kept_day is none {
    first.plus_days(elapsed % era)
  } else {
    first.plus_months(elapsed % era)
  }) else panic("it's in the first 400 years")

  (month, weekday) = (long_months[date.month - 1], long_days[date.weekday() - 1])
  @pattern
    .replace("%Y", (date.year + elapsed / era * 400).zero_pad(4))
    .replace("%m", date.month.zero_pad(2))
    .replace("%-m", "{date.month}")
    .replace("%d", date.day.zero_pad(2))
    .replace("%-d", "{date.day}")
    .replace("%B", month)
    .replace("%b", month[..3])
    .replace("%A", weekday)
    .replace("%a", weekday[..3])
}

// A date that the style can't write gets the value of another.
pub fn DateStyle.value_of(self, date: time.Date) -> Int {
  first = time.Date { year: 1, month: 1, day: 1 }
  if @skips_weekends {
    return time.days_between(first, date.monday()) * 5 / 7 + date.weekday() - 1
  }

  if @kept_day is none { time.days_between(first, date) } else { first.months_until(date) }
}

// A date that takes up the words from `from` to `to` in every example.
pub data Dated {
  from: Int,
  to: Int,
  pattern: Text,
  dates: List<time.Date>,
  parted: List<Int> = [],  // The positions of its weekdays that aren't among those words.
}

// Lists the styles that might write it. Not all of them do.
pub fn Dated.styles(self, working_days: Bool) -> List<DateStyle> {
  patterns = Set.of([@pattern, @pattern.replace("%B", "%b")]).keys()
  has_day = DateStyle { pattern: @pattern, kept_day: none }.has_day()
  days: List<Int?> = if has_day { [none] + List.filled_by(31, at => some(at + 1)) } else { [1] }
  patterns.flat_map(pattern => days.map(kept_day => {
    DateStyle { pattern, kept_day, skips_weekends: working_days and kept_day is none }
  }))
}

// Each row has the words of one example. The model's cycles never shift a date to another word,
// and have no name that starts after a stem and ends in a number.
pub fn dates_in(
  rows: [List<Text>],
  cycles: [List<Text>],
  is_day_first: Bool,
  joins_words: Bool = true,
) -> List<Dated> {
  var found = List<Dated>(), from = 0
  while from < rows[0].size {
    longest = [6, 5, 3, 1].filter_map(count => date_at(rows, from, from + count, is_day_first))
    from += 1
    if longest.first() is some(date) and not is_false(date, rows, cycles) {
      found.push(date)
      from = date.to
    }
  }

  with_weekdays(found, rows, joins_words)
}

// Whether the number that a date would begin with belongs to the words before it.
fn is_false(date: Dated, rows: [List<Text>], cycles: [List<Text>]) -> Bool {
  if ["%Y", "%B", "%b"].has(date.pattern[..2]) { return false }

  is_code = rows.all(row => {
    row.get(date.from - 1) is some(word) and word[0].is_letter() and word.size <= 2
  })

  (is_code and rows[0][date.from + 2][0].is_letter()) or cycles.any(names => rows.all(row => {
    any start in 0..date.from { names.has(row[start..date.from + 1].join("")) }
  }))
}

fn date_at(rows: [List<Text>], from: Int, to: Int, is_day_first: Bool) -> Dated? {
  var shapes = Set<Text>(), dates = List<time.Date>(), days = List<Text>(), months = List<Text>()
  for row in rows {
    if to > row.size or (from > 0 and row[from - 1][0].is_digit()) { return none }
    (shape, year, month, day) = try parts_of(row[from..to], is_day_first)
    month_number =
      month.to_int() else (1 + try long_months.find_where(name => name.starts_with(month)))
    if year.size != 4 or month.size > 2 and month[0].is_digit() or day.size > 2 { return none }
    dates.push(try time.Date.of(try year.to_int(), month_number, try day.to_int()))
    shapes.add(shape)
    days.push(day)
    months.push(month)
  }

  if shapes.size > 1 or not (1900 <= dates[0].year <= 2099) { return none }

  var pattern = copy shapes.keys()[0]
  is_named = months[0][0].is_letter()
  (day_shown, month_shown) = (padding_of(days), padding_of(months))
  if not (day_shown else month_shown else (not is_named)) { pattern = pattern.replace("%D", "%-d") }
  if not (month_shown else day_shown else true) { pattern = pattern.replace("%M", "%-m") }
  if is_named {
    pattern =
      pattern.replace("%N", if months.all(name => long_months.has(name)) { "%B" } else { "%b" })
  }

  pattern = pattern.replace("%D", "%d").replace("%M", "%m")
  if writes(pattern, dates, rows, from, to) { Dated { from, to, pattern, dates } } else { none }
}

// Returns the shape of some words, and their year, month and day. %D, %M and %N are a day, a month
// and a month's name whose spelling is still open.
fn parts_of(words: [Text], is_day_first: Bool) -> (Text, Text, Text, Text)? {
  is_name = words.map(word => word[0].is_letter())
  match words {
    [all] if all.size == 6 => ("%Y%m", all[..4], all[4..], "01")
    [all] if all.size == 8 => ("%Y%m%d", all[..4], all[4..6], all[6..])
    [year, gap, month] if "-/._".contains(gap) => ("%Y{gap}%m", year, month, "01")
    [month, " ", day, ",", " ", year] if is_name[0] => ("%N %D, %Y", year, month, day)
    [month, " ", day, " ", year] if is_name[0] => ("%N %D %Y", year, month, day)
    [a, gap, b, other, c] if gap == other => {
      if is_name[2] and " -".contains(gap) { return ("%D{gap}%N{gap}%Y", c, b, a) }
      if not "-/._".contains(gap) { return none }
      if a.size == 4 { return ("%Y{gap}%m{gap}%d", a, b, c) }
      if is_day_first { ("%D{gap}%M{gap}%Y", c, b, a) } else { ("%M{gap}%D{gap}%Y", c, a, b) }
    }
    else => none
  }
}

// Returns whether some numbers are padded, if they show that.
fn padding_of(numbers: [Text]) -> Bool? {
  (try numbers.first_where(number => number.to_int() is some(..=9))).size == 2
}

fn writes(pattern: Text, dates: [time.Date], rows: [List<Text>], from: Int, to: Int) -> Bool {
  style = DateStyle { pattern, kept_day: none }
  every at, row in rows {
    to <= row.size and style.write(style.value_of(dates[at])) == row[from..to].join("")
  }
}

fn with_weekdays(found: [Dated], rows: [List<Text>], joins_words: Bool) -> List<Dated> {
  words = List.filled_by(rows[0].size, at => at)
  suited = words.map(at => suited_by(at, found, rows, joins_words))
  leading = words.filter(at => suited[at].all(n => at < found[n].from))
  waiting = leading.reversed() + words.filter(at => not leading.has(at))
  var owners = Map<Int, Int>()
  for done, at in waiting {
    if owner_of(at, found, suited, owners.values(), waiting[done + 1..], rows[0]) is some(owner) {
      owners[at] = owner
    }
  }

  var joined = List<Dated>()
  for number, bare in found {
    var date = copy bare
    for at in words[..bare.from].reversed() + words[bare.to..] {
      if owners.get(at) != number { continue }
      may_join = joins_words or is_symbols(text_between(at, bare, rows[0]))
      if may_join and with_weekday(date, at, rows) is some(longer) {
        date = longer
      } else {
        date.parted.push(at)
      }
    }

    joined.push(date)
  }

  joined.filter(date => not joined.any(outer => outer.from < date.from and date.to < outer.to))
}

// Returns which dates the word at some position could belong to.
fn suited_by(at: Int, found: [Dated], rows: [List<Text>], joins_words: Bool) -> List<Int> {
  suited = List.filled_by(found.size, n => n).filter(n => suits(at, found[n], rows))
  near = suited.filter(n => is_symbols(text_between(at, found[n], rows[0])))
  if joins_words or near.is_empty() { suited } else { near }
}

// Whether the word at some position is a weekday that could belong to a date.
fn suits(at: Int, date: Dated, rows: [List<Text>]) -> Bool {
  is_right = ["%A", "%a"].any(code => writes(code, date.dates, rows, at, at + 1))
  is_right
    and DateStyle { pattern: date.pattern, kept_day: none }.has_day()
    and (rows.any(row => row[at] != rows[0][at])
      or rows.all(row => is_symbols(text_between(at, date, row))))
}

fn is_symbols(text: Str) -> Bool {
  not text.bytes.any(byte => byte.is_letter() or byte.is_digit())
}

fn text_between(at: Int, date: Dated, row: [Text]) -> Text {
  if at < date.from { row[at + 1..date.from].join("") } else { row[date.to..at].join("") }
}

// Returns which date the word at some position belongs to. `taken` have a weekday already.
fn owner_of(
  at: Int,
  found: [Dated],
  suited: [List<Int>],
  taken: [Int],
  waiting: [Int],
  row: [Text],
) -> Int? {
  var rivals = copy suited[at], spoken_for = copy taken
  if suited[at].last_where(n => found[n].from < at) is some(left)
      and suited[at].first_where(n => at < found[n].from) is some(right) {
    rivals = [left, right]
    if waiting.any(later => suited[later].last_where(n => found[n].from < later) == right) {
      spoken_for.push(right)
    }
  }

  free = rivals.filter(n => not spoken_for.has(n))
  free.min_by(n => (text_between(at, found[n], row).size, n)) else rivals.last()
}

pub fn code_of(weekday: Text) -> Text {
  if long_days.has(weekday) { "%A" } else { "%a" }
}

// Returns a date with the weekday at some position, if the text between them never changes.
fn with_weekday(date: Dated, at: Int, rows: [List<Text>]) -> Dated? {
  code = code_of(rows[0][at])
  gap = text_between(at, date, rows[0])
  longer = if at < date.from {
    Dated { ..date, from: at, pattern: code + gap + date.pattern }
  } else {
    Dated { ..date, to: at + 1, pattern: date.pattern + gap + code }
  }

  if writes(longer.pattern, date.dates, rows, longer.from, longer.to) { longer } else { none }
}
