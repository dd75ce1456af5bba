// Examples of how dates are read and continued.

import series { Cycle, RanOut }
import ./helpers { shifts, with_calendar, with_dates }

test "a date goes on past the end of its month, but only if dates are on" {
  backups = "backup-2024-02-27.tar|backup-2024-02-28.tar"
  expect with_dates.after(backups, 2) == "backup-2024-02-29.tar|backup-2024-03-01.tar"
  expect with_dates.rival(backups) is none
  expect with_calendar.best(backups).later(2).last() == "backup-2024-02-30.tar"
  expect series.infer(["2024-01-30", "2024-01-31"]).best().next() == "2024-01-32"
  expect with_dates.after("19000227|19000228") == "19000301"
}

test "a date with no day is a month" {
  expect with_dates.after("2024_11|2024_12") == "2025_01"
  expect with_dates.after("202502|202501") == "202412"
  expect with_dates.after("INV-2024-12") == "INV-2025-01"
}

test "months beat days, and then the latest day of the month wins" {
  expect with_dates.after("2024-01-31|2024-02-29", 2) == "2024-03-31|2024-04-30"
  expect with_dates.rival("2024-01-31|2024-02-29")?.next() == "2024-03-29"
  expect with_dates.after("2024-06-30|2024-09-30") == "2024-12-31"
  expect with_dates.rival("2024-06-30|2024-09-30")?.next() == "2024-12-30"
  expect with_dates.after("2024-12-30|2025-01-30", 2) == "2025-02-28|2025-03-30"

  monthly = "2024-01-15|2024-02-15|2024-03-15"
  expect with_dates.best(monthly).previous() == "2023-12-15" and with_dates.rival(monthly) is none
}

test "the day and the month are only read in the caller's order" {
  expect with_dates.after("11/01/2024|12/01/2024") == "13/01/2024"
  expect with_dates.in_order(:month_first).best("11/01/2024|12/01/2024").next() == "01/01/2025"
  expect with_dates.after("01/30/2024|01/31/2024") == "01/32/2024"
  expect with_dates.in_order(:month_first).best("30/01/2024|31/01/2024").next() == "32/01/2024"
  expect with_dates.in_order(:month_first).best("30-Jan-2024|31-Jan-2024").next() == "1-Feb-2024"
}

test "padding that isn't shown follows the other part's, or else the kind of month" {
  for (examples, next) in [
    ("30.1.2024|31.1.2024", "1.2.2024"),
    ("30.01.2024|31.01.2024", "01.02.2024"),
    ("30/12/2024|31/12/2024", "01/01/2025"),
    ("1/11/2024|1/12/2024", "1/1/2025"),
    ("01/11/2024|01/12/2024", "01/01/2025"),
    ("9/08/2024|9/09/2024", "9/10/2024"),
    ("09/7/2024|09/8/2024", "09/9/2024"),
    ("Dec 30, 2024|Dec 31, 2024", "Jan 1, 2025"),
    ("Dec 09 2024|Dec 23 2024", "Jan 06 2025"),
  ] {
    expect with_dates.after(examples) == next
  }

  expect with_dates.rival(each("30/12/2024|31/12/2024", "Dec 30, 2024|Dec 31, 2024")) is none
  expect with_dates.best("1/1/2024|02/1/2024") fails :nothing_fits
}

test "long names beat short, whatever cycles are passed" {
  setup = with_dates.using(each(series.calendar, [series.short_months], []))
  expect setup.after("30 May 2024|31 May 2024") == "1 June 2024"
  expect setup.rival("30 May 2024|31 May 2024")?.next() == "1 Jun 2024"
  expect setup.after("1 Apr 2024|1 May 2024") == "1 Jun 2024"

  // A step of days comes after that, and the short names never show here.
  expect setup.rival("1 May 2026|1 May 2027")?.next() == "30 April 2028"
}

test "a label may have several dates and other counters" {
  invoices = "Invoice 0098 due 2024-11-30|Invoice 0099 due 2024-12-31"
  expect with_dates.after(invoices, 2) == "Invoice 0100 due 2025-01-31|Invoice 0101 due 2025-02-28"
  expect with_dates.best(invoices).moving_count() == 2
  expect with_dates.after("2024-01-01 to 2024-01-31|2024-02-01 to 2024-02-29", 2)
    == "2024-03-01 to 2024-03-31|2024-04-01 to 2024-04-30"

  wings = Cycle(["North", "North East", "Room 1"])
  expect with_dates.using([wings]).after("North 2024-01-30|North East 2024-01-31")
    == "Room 1 2024-02-01"
}

test "in a lone label, a date goes up by one unit and ranks as an unpadded number" {
  expect with_dates.after("Minutes 2024-12-31.mp4") == "Minutes 2025-01-01.mp4"
  expect with_dates.after("Store 1234 2024-12") == "Store 1234 2025-01"
  expect with_dates.after("IMG_20240131_0042.jpg") == "IMG_20240131_0043.jpg"
  expect with_dates.after("INV-2024-03-1099") == "INV-2024-03-1100"
  expect with_dates.after("No. 007 of 2024-01-31") == "No. 008 of 2024-01-31"
  expect with_dates.after("2024-01-31 B") == "2024-02-01 B"
  expect with_dates.after("Q2 of 2024-01-31") == "Q3 of 2024-01-31"
  expect with_dates.rival("2024-01-31") is none
}

test "dates that no step fits are refused, though their parts could count" {
  expect with_dates.best("2024-01-01|2024-01-15|2024-02-01") fails :nothing_fits
  expect with_dates.best("2024-01-01|2024-02-02|2024-03-03") fails :nothing_fits
}

test "what doesn't have a date's form is read as with dates off" {
  expect with_dates.after("Part 2024-01-31|Part 2024-01-32") == "Part 2024-01-33"
  examples = each(
    "1899-12-30|1899-12-31",
    "2100-12-30|2100-12-31",
    "30/12/24|31/12/24",
    "Jan 30|Jan 31",
    "2024-1-30|2024-1-31",
    "30/12-2024|31/12-2024",
    "30122024|31122024",
    "12024-12-30|12024-12-31",
    "130/12/2024|131/12/2024",
    "7Dec 30 2024|7Dec 31 2024",
    "30 DEC 2024|31 DEC 2024",
    "28/02/2023|29/02/2023",
  )
  expect with_dates.fit(examples) == with_calendar.fit(examples)
}

test "where forms overlap, the earliest is read, and no cycle reads part of it" {
  expect with_dates.after("30-12-2024-01-15|31-12-2024-01-15") == "01-01-2025-01-15"
  expect with_dates.after("2024-01-30-01-2025|2024-01-31-01-2025") == "2024-02-01-01-2025"
  expect with_dates.using([Cycle.of_numbers(1, 31)]).after("2024-12-31") == "2025-01-01"
  expect with_dates.using([Cycle(["No 31-12-", "x"])]).after("No 31-12-2024-11 B")
    == "No 31-12-2024-12 B"
  expect with_dates.using([Cycle(["No 31-12-", "x"])]).rival("No 31-12-2024-11 B")?.next()
    == "No 01-01-2025-11 B"
  expect with_dates.using([Cycle(["No 31 Dec", "x"])]).rival("No 31 Dec 2024") is none
}

test "a cycle's name that ends in a date's weekday or month doesn't break the date" {
  classes = "Gym Mon 1 Jan 2024|Swim Wed 3 Jan 2024"
  with_days = with_dates.adding([Cycle(["Gym Mon", "Swim Wed", "Run Fri"])])
  expect with_days.best(classes) fails :nothing_fits
  expect with_dates.adding([Cycle(["Gym", "Swim", "Run"])]).after(classes, 2)
    == "Run Fri 5 Jan 2024|Gym Sun 7 Jan 2024"

  with_seasons = with_dates.adding([Cycle(["Winter Mar", "Spring Jun", "Summer Sep", "Fall Dec"])])
  expect with_seasons.best("Summer Sep 30, 2024|Fall Dec 31, 2024") fails :nothing_fits
}

test "any date is returned directly, back to year 1" {
  daily = with_dates.best("2024-01-01|2024-01-02")
  expect daily.label_at(3_000_000) == "10237-09-21"
  expect daily.label_at(-738_885) == "0001-01-01" and daily.label_at(-738_886) is none
  expect daily.label_at(Int.max_value()) == "25252734927768578-07-27"
  expect with_dates.best("202402|202401").later(1 << 50) fails RanOut { available: 2023 * 12 }
  expect with_dates.after("20240101|120240101") == "220240101"
}

test "a printed series gives each date's step" {
  expect "{with_dates.best("2024-01-01|2024-01-08")}" == "\{2024-01-01 +7 days}"
  expect "{with_dates.best("2024-01-02|2024-01-01")}" == "\{2024-01-02 -1 day}"
  expect "{with_dates.best("2024-06-30|2024-09-30")}" == "\{2024-06-30 +3 months on day 31}"
  expect "{with_dates.best("2024-06")}" == "\{2024-06 +1 month}"
}

const with_shifts = with_dates.adding([shifts])

test "a date that isn't moving takes a carry, one unit for each turn" {
  for (examples, next) in [
    ("2024-02-29 Late|2024-02-29 Night", "2024-03-01 Early"),
    ("2024-03-01 Late|2024-03-01 Early", "2024-02-29 Night"),
    ("Night, Thu 29 Feb 2024", "Early, Fri 1 Mar 2024"),
    ("2024-12 Late|2024-12 Night", "2025-01 Early"),
    ("2024-02-29 Night|2024-03-01 Early", "2024-03-01 Late"),
  ] {
    expect with_shifts.after(examples) == next
    expect with_shifts.best(examples).moving_count() == 1
  }

  expect with_dates.after("2024-01-31 run 2|2024-01-31 run 3|2024-02-01 run 1", 3)
    == "2024-02-01 run 2|2024-02-01 run 3|2024-02-02 run 1"
}

test "a date takes the carry of the caller's cycle before a number does" {
  number = each("7", "123456789", "2024")
  expect with_shifts.after("{number} Night, 2024-02-29") == "{number} Early, 2024-03-01"
}

test "a date that changes draws no carry away from a number, just as a weekday doesn't" {
  expect with_dates.after("Week 1 day 5, Mon|Week 2 day 1, Tue") == "Week 2 day 2, Wed"
  expect with_dates.after("Week 1 day 5, 2024-01-01|Week 2 day 1, 2024-01-02")
    == "Week 2 day 2, 2024-01-03"
}

test "a ready-made cycle only moves a date if the examples show it" {
  expect with_dates.after("2024-10-15 Q3|2024-10-15 Q4") == "2024-10-15 Q1"
  expect with_dates.after("2024-10 Q4|2024-11 Q1", 4)
    == "2024-11 Q2|2024-11 Q3|2024-11 Q4|2024-12 Q1"
  expect with_dates.after("FY24 Q3 as of 2024-10-15|FY24 Q4 as of 2024-10-15")
    == "FY25 Q1 as of 2024-10-15"

  stores = "Store 1234 Q3 2024-10-15|Store 1234 Q4 2024-10-15"
  expect with_dates.after(stores) == "Store 1235 Q1 2024-10-15"
  expect with_dates.rival(stores)?.next() == "Store 1234 Q1 2024-10-15"

  // Nor does its carry pass the date.
  expect with_dates.after("7 2024-10-15 Nov|7 2024-10-15 Dec") == "7 2024-10-15 Jan"
  expect with_dates.rival("7 2024-10-15 Nov|7 2024-10-15 Dec")?.next() == "7 2024-10-16 Jan"
}

test "a date gives no carry, and takes none if it's moving" {
  expect with_dates.rival("7 2024-12-30|7 2024-12-31") is none
  expect with_shifts.after("2024-01-01 Late|2024-01-02 Night") == "2024-01-03 Early"
  expect with_shifts.rival("2024-01-01 Late|2024-01-02 Night") is none
  expect with_shifts.after("2024-01-15 Night|2024-02-15 Early") == "2024-03-15 Late"
  expect with_shifts.best("2024-01-01 Late|2024-01-02 Night|2024-01-04 Early") fails :nothing_fits
}

test "a rival is reported even if it differs on just one leap day" {
  // The numbers leave nine labels, and 2100 is no leap year.
  examples = "0 8 2097-02-28|1 7 2098-02-28"
  expect with_dates.best(examples).later(7)[5..] == ["7 1 2104-02-29", "8 0 2105-02-28"]
  expect with_dates.rival(examples)?.later(7) is some(later)
    and later[5..] == ["7 1 2104-02-28", "8 0 2105-02-28"]
}

test "days that always give the same dates as months aren't a rival" {
  expect with_dates.rival("2000-05-31|2400-05-31") is none
  expect with_dates.rival("31 May 2000|31 May 2400") is none
  expect with_dates.rival("2001-04-30|2005-04-30")?.label_at(25) == "2101-05-01"
}

test "another step for a date is a better rival than a less likely range" {
  expect with_dates.after("1.9 2024-01-15|2.1 2024-02-15") == "2.2 2024-03-15"
  expect with_dates.rival("1.9 2024-01-15|2.1 2024-02-15")?.next() == "2.2 2024-03-17"
  expect with_dates.rival("1.9 2024-01-15|2.1 2024-01-16")?.next() == "2.3 2024-01-17"
}

test "the README's limits on dates are right" {
  expect with_dates.after("30/12/24|31/12/24") == "32/12/24"
  expect with_dates.after("2024-01-31 22:00|2024-01-31 23:00") == "2024-01-31 24:00"
  expect with_dates.after("Issue 11 Nov 2024|Issue 12 Dec 2024") == "Issue 12 Jan 2025"
  expect with_dates.after("Issue 11, Nov 2024|Issue 12, Dec 2024") == "Issue 13, Jan 2025"
  expect with_dates.after("Sunday service 2024-02-18") == "Monday service 2024-02-18"
  expect with_dates.after("logs/2024/11.01.2024|logs/2024/12.01.2024") == "logs/2025/01.01.2024"
  expect with_dates.after("app-1.2.2024-01-30.log|app-1.2.2024-01-31.log")
    == "app-1.2.2024-01-32.log"
}
