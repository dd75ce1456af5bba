// Finds a date that's at the same place, and in the same form, in every example.

import ./date_notation { DateField, DateNotation, DateUnit, NameLength }
import ./false_dates
import ./glossary { Glossary }
import ./gregorian { Date }
import ./words
import ./years

// Which comes first in a date such as 01/02/2024.
pub type DateOrder = day_first | month_first

const separators: List<Text> = ["-", "/", ".", "_"]

// The first form that fits is read. So a longer form comes before one that it starts with, and a
// padding before those that only the examples could ask for.
const day_first_forms: List<List<DateField>> = forms_for(:day_first)
const month_first_forms: List<List<DateField>> = forms_for(:month_first)

fn forms_for(order: DateOrder) -> List<List<DateField>> {
  var forms: List<List<DateField>> = [[:year, :month(2), :day(2)], [:year, :month(2)]]
  for separator in separators {
    gap = DateField.text(separator)
    forms.push([:year, gap, :month(2), gap, :day(2)])
    forms.push([:year, gap, :month(2)])
    for (day_width, month_width) in [(2, 2), (1, 1), (2, 1), (1, 2)] {
      (day, month) = (DateField.day(day_width), DateField.month(month_width))
      (first, second) = if order == :day_first { (day, month) } else { (month, day) }
      forms.push([first, gap, second, gap, :year])
    }
  }

  (space, dash) = (DateField.text(" "), DateField.text("-"))
  for length in NameLength.all {
    for day_width in [1, 2] {
      (day, month) = (DateField.day(day_width), DateField.month_name(length))
      forms.push([day, space, month, space, :year])
      forms.push([day, dash, month, dash, :year])
      forms.push([month, space, day, space, :year])
      forms.push([month, space, day, :text(", "), :year])
    }
  }

  forms
}

// A date's form, and what and where it is in each example.
pub data Found { fields: List<DateField>, dates: List<Date>, starts: List<Size>, ends: List<Size> }

// Returns the date that starts at these offsets, without its weekdays, if there is one.
pub fn find_at(
  examples: [Text],
  offsets: [Size],
  order: DateOrder,
  glossaries: [Glossary],
) -> Found? {
  if any i, example in examples { is_digit_at(example, offsets[i] - 1) } { return none }

  for fields in if order == :day_first { day_first_forms } else { month_first_forms } {
    found = read_all(fields, examples, offsets) else continue
    return if false_dates.is_false(fields, examples, offsets, glossaries) { none } else { found }
  }

  none
}

fn read_all(fields: [DateField], examples: [Text], offsets: [Size]) -> Found? {
  var dates = List<Date>(), ends = List<Size>()
  for i, example in examples {
    (date, size) = try date_notation.read_start(fields, example[offsets[i]..])
    if i == 0 and not years.is_year(:digits(4), date.year) { return none }
    if not words.is_word_end(example, offsets[i] + size) { return none }
    dates.push(date)
    ends.push(offsets[i] + size)
  }

  Found { fields, dates, starts: offsets, ends }
}

fn is_digit_at(text: Str, at: Int) -> Bool { text.get(at) is some('0'..='9') }

// Returns the notations that the date might count in.
pub fn Found.notations(self, working_days: Bool) -> List<DateNotation> {
  var spellings: List<List<DateField>> = [@fields]

  // May is a short name too.
  if @fields.find(:month_name(:long)) is some(at) and @dates.all(date => date.month == 5) {
    spellings.push(@fields[..at] + [:month_name(:short)] + @fields[at + 1..])
  }

  var units: List<DateUnit> = [:months(1)]
  if date_notation.has_day(@fields) {
    units = [if working_days { :working_days } else { :days }]
    for day in @dates[0].day..=31 { units.push(:months(day)) }
  }

  spellings.flat_map(fields => units.map(unit => DateNotation { fields, unit }))
}
