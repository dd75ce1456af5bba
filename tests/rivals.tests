// Examples of when another reading is reported, and which one.

import series { Cycle }
import ./helpers { no_cycles, with_calendar, with_cycles, with_dates }

test "another reading that fits is reported" {
  expect with_calendar.rival("Q3 2024|Q4 2024")?.next() == "Q1 2024"
  expect with_calendar.rival("Q3|Q4")?.next() == "Q5"
  expect with_calendar.rival("Q4 2024|Q1 2025")?.next() == "Q2 2026"
  expect no_cycles.rival("A98|A99")?.next() == "B00"
  expect no_cycles.rival("1.8|1.9")?.next() == "2.0"
  expect no_cycles.rival("filey|filez")?.next() == "filfa"
  expect with_calendar.rival("Store 12 Q3 2024|Store 12 Q4 2024")?.next() == "Store 13 Q1 2024"
}

test "a rival is reported even if it only differs much later" {
  expect no_cycles.rival("S01E01|S01E02")?.label_at(99) == "S02E00"
  expect no_cycles.rival("1/04|1/09|2/02")?.later(2) == ["2/07", "3/00"]
  expect no_cycles.rival("1/4|1/603|2/203") is not none  // They differ at one label in 999.
}

test "a rival is reported even if it differs at very few labels" {
  // The range may start at 0 or at 1, which shows once in each turn.
  expect no_cycles.rival("1/4|1/61807|2/23607") is not none
  expect no_cycles.rival("0 No. 1059 9|0 No. 1259 0|1 No. 159 1") is not none

  // It may start at the lowest example, or end at the highest.
  expect with_cycles([series.short_months]).rival("820259Dec|9202410Nov|9202311Nov") is not none

  // The middle digit starts over, or widens, in the last few labels before the letter runs out.
  expect no_cycles.rival("Z, 0 0 01|Y, 0 1 00")?.label_at(19) == "G, 1 0 00"
}

test "a rival is reported even if its range is too long for an Int" {
  // One range starts at 0 and the other at 1, and the first 0 comes 20,000 labels later.
  examples = "1/86419755308642000130|2/19765434320876568004|2/53111113333111135917"
  expect no_cycles.rival(examples)?.label_at(20_000) == "6671/00000000000000000000"
}

test "a rival is reported even if only one name differs, in a cycle that takes a carry" {
  rooms = List.filled_by(100, at => "Room{at}")
  renamed: List<Text> = rooms.map(name => if name == "Room12" { "Library" } else { name })
  cycles = [Cycle(rooms), Cycle(renamed), series.short_weekdays, Cycle.of_numbers(0, 59, 2)]
  found = with_cycles(cycles).rival("Room1 Sun 58|Room1 Sun 59|Room2 Mon 00")
  expect found?.label_at(11 * 7 * 60) == "Library Sun 58"
}

test "a rival is reported even if two counters have to differ for it to have another label" {
  // Both the 3 and the A would run out before the first example, unless they both wrap.
  expect no_cycles.best("8 3, 10A|2 8, 10B").previous() is none
  expect no_cycles.rival("8 3, 10A|2 8, 10B")?.previous() == "13 8, 9Z"

  expect no_cycles.rival("20 A-20 No. 2|1 C-1 No. 8")?.next() == "2 D-2 No. 13"

  // It wins over the cheapest single change, which has one more guess.
  found = no_cycles.rival("8 3, 59 No. 00|3 8, 45 No. 99") else panic("there's a rival")
  expect found.previous() == "12 8, 72 No. 01"
  expect found.counters.map(counter => counter.carry is not none) == [false, true, false, true]
}

test "a rival that only differs by lasting longer has the likelier range" {
  // The 6 may wrap after 6 or after 9, and with no 0 among its examples the first is likelier.
  expect no_cycles.best("2 1 0 6|8 0 3 1").next() is none
  expect no_cycles.rival("2 1 0 6|8 0 3 1")?.next() == "13 1 5 2"
}

// The winner has the 9 wrap to 1. One rival has it wrap to 0 instead, and the other is tied with
// the winner all the way, by a longer chain of carries.
test "a less likely range only puts a rival behind a different reading if there's a date" {
  expect with_dates.rival("0 9 1 0|1 1 0 8")?.next() == "1 3 0 6"
  expect with_dates.rival("0 9 1 0, 2024-01-15|1 1 0 8, 2024-01-15")?.next()
    == "1 1 1 16, 2024-01-15"
}

test "a reading that gives the same labels isn't a rival" {
  expect with_calendar.rival("Q3 2024|Q4 2024|Q1 2025") is none
  expect no_cycles.rival("09:30|09:45|10:00") is none
  expect with_cycles([series.short_weekdays, series.short_weekdays]).rival("Mon|Tue") is none
  expect with_cycles([Cycle(["a", "b", "c"]), Cycle(["c", "a", "b"])]).rival("b|c")?.next() == "d"
}

test "an ordinary series has no rival" {
  expect no_cycles.rival(each("IMG_001.jpg|IMG_002.jpg", "v1|v2", "Row A|Row B", "10|20", "A1|A1"))
    is none
  expect with_calendar.rival("January|February") is none
}
