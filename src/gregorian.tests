import time

fn parts(date: Date) -> (Int?, Int, Int) { (date.year.to_int(), date.month, date.day) }

test "every day of an era, and of the years around it, is the one that the library gives" {
  first = time.Date { year: 1, month: 1, day: 1 }
  for number in 0..days_in_era + 2000 {
    expected = first.plus_days(number) else panic("it's before 9999")
    date = Date.of_day_number(Integer.from_int(number))
    expect parts(date) == (expected.year, expected.month, expected.day)
    expect date.weekday() + 1 == expected.weekday()
    expect date.day_number().to_int() == number
  }
}

test "the library's Mondays to Fridays are numbered in turn, through an era and beyond" {
  first = time.Date { year: 1, month: 1, day: 1 }
  var count = 0
  for number in 0..days_in_era + 2000 {
    if number == days_in_era { expect count == working_days_in_era }

    date = Date.of_day_number(Integer.from_int(number))
    if first.plus_days(number)?.weekday() is some(6 | 7) {
      expect date.working_day_number() is none
      continue
    }

    expect date.working_day_number() == Integer.from_int(count)
    expect Date.of_working_day_number(Integer.from_int(count)) == date
    count += 1
  }
}

test "a month has the day that's asked for, or else its last" {
  first = time.Date { year: 1, month: 1, day: each(1, 28, 29, 30, 31) }
  for number in 0..months_in_era + 60 {
    expected = first.plus_months(number) else panic("it's before 9999")
    date = Date.of_month_number(Integer.from_int(number), first.day)
    expect parts(date) == (expected.year, expected.month, expected.day)
    expect date.month_number().to_int() == number
  }
}

test "only a real date is made" {
  year = each(1, 1900, 2000, 2023, 2024)
  for month in 0..=13 {
    for day in 0..=32 {
      expect (Date.of(Integer.from_int(year), month, day) is none)
        == (time.Date.of(year, month, day) is none)
    }
  }

  expect Date.of(Integer.from_int(each(0, -1)), 1, 1) is none
}

test "a year may be too long for an Int" {
  year = Integer.from_int(10).pow(30)
  leap_day = Date.of(year, 2, 29) else panic("400 divides the year")
  next = Date.of_day_number(leap_day.day_number().add_int(1))
  expect next.year == year and (next.month, next.day) == (3, 1)
  expect next.weekday() == 2  // As in 2000.
  expect Date.of(year.add_int(100), 2, 29) is none
}
