import ./notation { Notation }

const compact: List<DateField> = [:year, :month(2), :day(2)]
const dotted: List<DateField> = [:day(1), :text("."), :month(1), :text("."), :year]
const named: List<DateField> = [:month_name(:long), :text(" "), :day(2), :text(", "), :year]
const no_day: List<DateField> = [:year, :month(2)]

fn counting(fields: [DateField], unit: DateUnit) -> Notation {
  :date(DateNotation { fields, unit })
}

fn date_text(fields: [DateField], unit: DateUnit, value: Int) -> Text? {
  counting(fields, unit).write(Integer.from_int(value))
}

test "a year has at least four digits, widens after 9999, and runs out before year 1" {
  expect date_text(compact, :days, -1) is none
  expect date_text(compact, :days, 0) == "00010101"
  expect date_text(dotted, :days, 3_652_058) == "31.12.9999"
  expect date_text(named, :days, 3_652_059) == "January 01, 10000"
}

test "months keep their day where they have it" {
  expect List.filled_by(3, month => date_text(dotted, :months(30), month))
    == ["30.1.0001", "28.2.0001", "30.3.0001"]
  expect date_text(no_day, :months(1), 12) == "000201"
}

test "working days go from a Friday to a Monday, and a weekend isn't read as one" {
  expect List.filled_by(7, at => date_text(dotted, :working_days, at - 1))
    == [none, "1.1.0001", "2.1.0001", "3.1.0001", "4.1.0001", "5.1.0001", "8.1.0001"]
  expect counting(dotted, :working_days).read(each("6.1.2024", "7.1.2024")) is none
}

test "text that would be written another way isn't read" {
  expect counting(compact, :days).read(each("", "2024011", "20230229", "00000101", "020240101"))
    is none
  expect counting(dotted, :days).read(each("01.1.2024", "1.13.2024", "1.1.24", "1.1.2024.")) is none
  expect counting(named, :days).read(each("Jan 01, 2024", "January 1, 2024")) is none
  expect counting(dotted, :months(30)).read(each("31.1.2024", "28.2.2024")) is none
}

test "what's written reads back, at any size" (seed: u64, power: u8, day: Day) {
  value = Integer.from_i128(seed).pow(power % 4)
  unit = each(DateUnit.days, DateUnit.working_days, DateUnit.months(day))
  notation = counting(each(compact, dotted, named), unit)
  text = notation.write(value) else panic("the value isn't negative")
  expect notation.read(text) == value
}
