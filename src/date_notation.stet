// Writes a counter's value as a date. The value is a number of days, working days or months since
// the first of year 1, so a date steps, takes carries and runs out just as a number does.

import big { Integer }
import ./gregorian { Date, Day }
import ./ready_made

internal const digits = ascii_set("0123456789")

pub type NameLength = long | short

pub type DateField =
  | text(Text)
  | year         // Padded with zeros to at least four digits.
  | month(Size)  // Padded with zeros to at least this many digits.
  | day(Size)
  | month_name(NameLength)
  | weekday(NameLength)

// Counting in months keeps one day of the month, or the last day of a month that's shorter.
pub type DateUnit = days | working_days | months(Day)

pub data DateNotation { fields: List<DateField>, unit: DateUnit }

pub fn has_day(fields: [DateField]) -> Bool { fields.any(field => field is :day(_)) }

// Whether it counts in the smallest unit that it writes.
internal fn DateNotation.has_own_unit(self) -> Bool {
  @unit is not :months(_) or not has_day(@fields)
}

internal fn DateNotation.date_at(self, value: Integer) -> Date {
  require not value.negative
  claim if @unit is :months(day) {
    result.months_elapsed() == value.value()
      and result.day == min(day, gregorian.month_length(result.year.value(), result.month))
  } else if @unit == :working_days {
    result.working_days_elapsed() == value.value()
      and not gregorian.is_weekend(result.days_elapsed())
  } else {
    result.days_elapsed() == value.value()
  }

  match @unit {
    :days => Date.of_day_number(value)
    :working_days => Date.of_working_day_number(value)
    :months(day) => Date.of_month_number(value, day)
  }
}

// Returns the value that's written as exactly this text, if there is one.
internal fn DateNotation.read(self, text: Str) -> Integer? {
  (date, size) = try read_start(@fields, text)
  value = match @unit {
    :days => date.day_number()
    :working_days => try date.working_day_number()
    :months(_) => date.month_number()
  }

  if size == text.size and (@has_own_unit() or @date_at(value) == date) { value } else { none }
}

pub fn write(fields: [DateField], date: Date) -> Text {
  var written = ""
  for field in fields {
    written.add(match field {
      :text(text) => text
      :year => date.year.decimal().pad_start(4, '0')
      :month(width) => date.month.zero_pad(width)
      :day(width) => date.day.zero_pad(width)
      :month_name(length) => month_names(length)[date.month - 1]
      :weekday(length) => weekday_names(length)[date.weekday()]
    })
  }

  written
}

// Returns the date that a text starts with, just as `write` would write it, and the size of that.
// One with no day is the first of its month.
pub fn read_start(fields: [DateField], text: Str) -> (Date, Size)? {
  var year = Integer.from_int(0), month = 1, day = 1, rest = text
  for at, field in fields {
    run = rest.skip(0, digits)
    var size = min(run, 2)
    match field {
      :text(fixed) => size = if rest.starts_with(fixed) { fixed.size } else { return none }
      :year => {
        // In 20240131, the year is all that the month and the day leave.
        joined = fields[at + 1..]
        size = run - 2 * (joined.find_where(next => next is :text(_)) else joined.size)
        if size < 4 { return none }
        year = try Integer.parse_decimal(rest[..size], size)
      }
      :month(_) => month = try rest[..size].to_int()
      :day(_) => day = try rest[..size].to_int()
      :month_name(length) => {
        month = 1 + try month_names(length).find_where(name => rest.starts_with(name))
        size = month_names(length)[month - 1].size
      }
      :weekday(length) => {
        size = (try weekday_names(length).first_where(name => rest.starts_with(name))).size
      }
    }

    rest = rest[size..]
  }

  date = try Date.of(year, month, day)
  size = text.size - rest.size
  if write(fields, date) == text[..size] { (date, size) } else { none }
}

fn month_names(length: NameLength) -> [Text] {
  if length == :long { ready_made.months.names } else { ready_made.short_months.names }
}

pub fn weekday_names(length: NameLength) -> [Text] {
  if length == :long { ready_made.weekdays.names } else { ready_made.short_weekdays.names }
}
