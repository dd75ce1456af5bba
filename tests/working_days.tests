// Examples of how dates go on with working days.

import series { Cycle }
import ./helpers { labels, shifts, with_dates, with_working_days }

test "a Monday follows a Friday, but only with the option" {
  reports = "2024-01-04|2024-01-05|2024-01-08"
  expect with_working_days.after(reports, 5)
    == "2024-01-09|2024-01-10|2024-01-11|2024-01-12|2024-01-15"
  expect with_working_days.best(reports).earlier(4)
    == labels("2024-01-03|2024-01-02|2024-01-01|2023-12-29")
  expect with_dates.fit(reports) fails :nothing_fits
}

test "a weekday follows its date, and counting every day isn't a rival" {
  standups = "Standup Thu 28 Mar 2024|Standup Fri 29 Mar 2024"
  expect with_working_days.fit(standups) is :only(found)
    and found.next() == "Standup Mon 1 Apr 2024"
  expect with_dates.fit(standups) is :only(found) and found.next() == "Standup Sat 30 Mar 2024"
}

test "a step is any whole number of working days, up or down" {
  expect with_working_days.after("2024-01-03|2024-01-05", 3) == "2024-01-09|2024-01-11|2024-01-15"
  expect with_working_days.after("2024-01-09|2024-01-08") == "2024-01-05"
  expect with_working_days.after("2024-01-01|2024-01-08", 2) == "2024-01-15|2024-01-22"
  expect with_working_days.best("2024-01-02|2024-01-05|2024-01-08") fails :nothing_fits
}

test "a lone date, or one that takes a carry, goes by one working day" {
  expect with_working_days.after("Log 31.05.2024") == "Log 03.06.2024"
  for (examples, next) in [
    ("2024-03-01 Late|2024-03-01 Night", "2024-03-04 Early"),
    ("2024-03-04 Late|2024-03-04 Early", "2024-03-01 Night"),
    ("2024-03-01 Night|2024-03-04 Early", "2024-03-04 Late"),
    ("Night, Fri 1 Mar 2024", "Early, Mon 4 Mar 2024"),
  ] {
    expect with_working_days.adding([shifts]).after(examples) == next
    expect with_working_days.adding([shifts]).best(examples).moving_count() == 1
  }
}

test "other counters go on beside working days, and a holiday is a working day" {
  expect with_working_days.after("Invoice 0099 due 2024-12-26|Invoice 0100 due 2024-12-27", 3)
    == "Invoice 0101 due 2024-12-30|Invoice 0102 due 2024-12-31|Invoice 0103 due 2025-01-01"
}

test "any working day is returned directly, back to year 1" {
  daily = with_working_days.best("2024-01-01|2024-01-02")
  expect daily.label_at(1_000_004) == "5857-01-30" and daily.label_at(1_000_005) == "5857-02-02"
  expect daily.label_at(-527_775) == "0001-01-01" and daily.label_at(-527_776) is none
  expect daily.label_at(Int.max_value()) == "35353828898875200-05-24"
}

test "months still beat working days, even where they land on a weekend" {
  monthly = "2024-04-15|2024-05-15"
  expect with_working_days.after(monthly, 2) == "2024-06-15|2024-07-15"
  expect with_working_days.rival(monthly)?.later(2) == labels("2024-06-14|2024-07-16")
  expect with_working_days.rival(monthly)?.counters[0].step.to_int() == 22
}

test "working days that always give the same dates as months aren't a rival" {
  expect with_working_days.rival("2000-05-31|2400-05-31") is none
}

test "the option changes nothing without a date that has a day, or with dates off" {
  expect with_working_days.after("Thu|Fri") == "Sat"
  expect with_working_days.after("2024-11|2024-12") == "2025-01"
  expect with_working_days.adding([shifts]).after("2024-05 Late|2024-05 Night") == "2024-06 Early"
  expect series.infer(["2024-01-04", "2024-01-05"], series.calendar, working_days: true)
      .best()
      .next()
    == "2024-01-06"
}

test "a printed series says that it counts working days" {
  expect "{with_working_days.best("2024-01-01|2024-01-08")}" == "\{2024-01-01 +5 working days}"
  expect "{with_working_days.best("2024-01-08|2024-01-05")}" == "\{2024-01-08 -1 working day}"
  expect "{with_working_days.adding([shifts]).best("2024-03-01 Night")}"
    == "\{2024-03-01 in working days} \{Night +1 in Early..Night, carries left}"
}

test "no step of working days fits an example on a weekend" {
  expect with_working_days.adding([shifts]).best(
    each(
      "2024-01-05|2024-01-06",
      "2024-01-07|2024-01-08",
      "2024-01-06|2024-01-13",
      "Fri 5 Jan 2024|Sat 6 Jan 2024",
      "2024-01-05 Night|2024-01-06 Early",
    )
  ) fails :nothing_fits
  expect with_working_days.best(each("Log 2024-01-06", "Sun 7 Jan 2024")) fails :no_counter
}

test "a date on a weekend may still step by months, or be fixed text" {
  expect with_working_days.fit("2024-05-15|2024-06-15") is :only(found)
    and found.next() == "2024-07-15"
  expect with_working_days.after("Invoice 7 due 2024-01-06|Invoice 8 due 2024-01-06")
    == "Invoice 9 due 2024-01-06"
  expect with_working_days.after("Take 7 2024-01-06") == "Take 8 2024-01-06"
  expect with_working_days.after("2024-01-06|2024-01-06") == "2024-01-06"
  expect with_working_days.adding([shifts]).after("2024-01-06 Late|2024-01-06 Night")
    == "2024-01-06 Early"
}

test "a cycle's name doesn't break up a date that nothing fits" {
  expect with_working_days.using([Cycle(["No 2024-", "x"])])
    .best("No 2024-01-05|No 2024-01-06") fails :nothing_fits
}
