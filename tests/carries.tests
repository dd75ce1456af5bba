// Examples of where a carry goes, and of the range that a counter goes around in.

import series { Cycle }
import ./helpers { no_cycles, with_calendar, with_cycles }

test "a cycle carries into its neighbor before the examples show it" {
  expect with_cycles([series.quarters]).after("Q3 2024|Q4 2024", 3) == "Q1 2025|Q2 2025|Q3 2025"
  expect with_cycles([series.quarters]).before("Q3 2024|Q4 2024", 3) == "Q2 2024|Q1 2024|Q4 2023"
  expect with_calendar.after("2024-Q2|2024-Q1", 3) == "2023-Q4|2023-Q3|2023-Q2"
  expect with_calendar.after("Nov FY99|Dec FY99", 3) == "Jan FY100|Feb FY100|Mar FY100"
  expect with_calendar.after("Jan 2024|Oct 2024", 3) == "Jul 2025|Apr 2026|Jan 2027"
  expect with_cycles([Cycle.of_numbers(0, 59, 2)]).after("09:30|09:45", 3) == "10:00|10:15|10:30"
}

test "all else being equal, an unshown carry goes to the longer number, and then the nearer" {
  expect with_calendar.best("Store 12 Q3 2024|Store 12 Q4 2024").next() == "Store 12 Q1 2025"
  expect with_calendar.best("2024, Q3 12|2024, Q4 12").next() == "2025, Q1 12"
  expect with_calendar.best("11, Q3 22|11, Q4 22").next() == "11, Q1 23"
  expect with_calendar.best("11、Q3, 22|11、Q4, 22").next() == "12、Q1, 22"
  expect with_calendar.best("11 Q3 22|11 Q4 22").next() == "12 Q1 22"
  expect with_calendar.best("Plan A Q3|Plan A Q4").next() == "Plan A Q1"
}

test "a month carries past a day to the year, and other cycles stop at their neighbor" {
  expect with_calendar.before("Jan 1 2024|Feb 1 2024", 3) == "Dec 1 2023|Nov 1 2023|Oct 1 2023"
  expect with_calendar.best("November 15, 2024|December 15, 2024").next() == "January 15, 2025"
  expect with_calendar.best("Nov 2024 #10001|Dec 2024 #10001").next() == "Jan 2025 #10001"
  expect with_calendar.best("2024 W3 Sat|2024 W3 Sun").next() == "2024 W4 Mon"
}

test "the examples can show where a carry goes, or that there's none" {
  expect with_calendar.after("Q4 2024|Q1 2025", 3) == "Q2 2025|Q3 2025|Q4 2025"
  expect with_calendar.after("Dec 15, 2024|Jan 15, 2025", 3)
    == "Feb 15, 2025|Mar 15, 2025|Apr 15, 2025"
  expect with_calendar.best("Plan A Q4|Plan B Q1").later(4).last() == "Plan C Q1"
  expect with_calendar.after("Q3 2024|Q4 2024|Q1 2024", 3) == "Q2 2024|Q3 2024|Q4 2024"
  expect with_calendar.best("Dec 2024|Jan 2024").next() == "Feb 2024"
}

test "a weekday that starts over beside a number that goes up is read as a carry" {
  expect with_calendar.best("Sun 5|Mon 6").next() == "Tue 6"
  expect with_calendar.rival("Sun 5|Mon 6")?.next() == "Tue 7"
  expect with_calendar.best("Week 5 Sun|Week 6 Mon").next() == "Week 6 Tue"
}

test "a carry passes along a chain of cycles" {
  cycles = [series.short_weekdays, Cycle(["AM", "PM"])]
  expect with_cycles(cycles).after("W1 Sun AM|W1 Sun PM", 3) == "W2 Mon AM|W2 Mon PM|W2 Tue AM"
  clock = [Cycle.of_numbers(0, 23, 2), Cycle.of_numbers(0, 59, 2)]
  expect with_cycles(clock).after("23:00|23:20", 3) == "23:40|00:00|00:20"
}

test "a step can be longer than a cycle" {
  expect with_calendar.after("Jan 2024|Jul 2025|Jan 2027", 3) == "Jul 2028|Jan 2030|Jul 2031"
  expect with_calendar.best("Mon 1|Tue 2").later(6).last() == "Mon 8"
}

test "a number wraps when the examples show it carrying" {
  expect no_cycles.after("A98|A99|B00", 3) == "B01|B02|B03"
  expect no_cycles.after("1.9.9|2.0.0", 3) == "2.0.1|2.0.2|2.0.3"
  expect no_cycles.before("1.9.9|2.0.0", 3) == "1.9.8|1.9.7|1.9.6"
  expect no_cycles.best("A99|B00").label_at(101) == "C00"
  expect no_cycles.best("Z99|AA00").next() == "AA01"
  expect no_cycles.after("2.1|2.0|1.9", 3) == "1.8|1.7|1.6"
}

test "three examples give the size of a range" {
  expect no_cycles.after("09:30|09:45|10:00", 3) == "10:15|10:30|10:45"
  expect no_cycles.after("9:15|9:50|10:25", 3) == "11:00|11:35|12:10"
  expect no_cycles.after("09:00|10:30|12:00", 3) == "13:30|15:00|16:30"
  expect no_cycles.after("04/2024|09/2024|02/2025", 3) == "07/2025|12/2025|05/2026"
  expect no_cycles.best("0:20|0:45|1:10").label_at(4) == "2:00"
  expect no_cycles.after("1B|1C|2A", 3) == "2B|2C|3A"
  expect with_calendar.after("Mon 10|Mon 11|Tue 9", 3) == "Tue 10|Tue 11|Wed 9"
  expect no_cycles.best("Q3 2024|Q4 2024|Q1 2025").later(4).last() == "Q1 2026"
}

test "with two examples, a range ends where they leave it or where its digits do" {
  expect no_cycles.best("2024-12|2025-01").later(12).last() == "2026-01"
  expect no_cycles.after("2025-01|2024-12", 3) == "2024-11|2024-10|2024-09"
  expect no_cycles.after("H2 2024|H1 2025", 3) == "H2 2025|H1 2026|H2 2026"
  expect no_cycles.after("1C|2A", 3) == "2B|2C|3A"
  expect no_cycles.after("1-ZZ|2-AA", 3) == "2-AB|2-AC|2-AD"
  expect no_cycles.after("A99|B01", 3) == "B02|B03|B04"
  expect no_cycles.after("1.5|2.0", 3) == "2.5|3.0|3.5"
  expect no_cycles.after("09:59|10:00", 3) == "10:01|10:02|10:03"
}

test "two times need a third example or a cycle of minutes" {
  expect no_cycles.best("09:30|10:00").next() == "10:01"
  expect no_cycles.best("09:30|10:00|10:30").next() == "11:00"
  expect with_cycles([Cycle.of_numbers(0, 59, 2)]).best("09:30|10:00").next() == "10:30"
}

test "counters that go opposite ways aren't mistaken for a carry" {
  expect no_cycles.after("5 left, 8 done|4 left, 9 done", 3)
    == "3 left, 10 done|2 left, 11 done|1 left, 12 done"
  expect no_cycles.after("1 of 9|2 of 8", 3) == "3 of 7|4 of 6|5 of 5"
  expect no_cycles.after("8 10|9 9", 3) == "10 8|11 7|12 6"
}
