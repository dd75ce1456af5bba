// Tests weekdays that have words or numbers between them and their dates. Labels are written with |
// between them.

import series { Cycle, Fit }

fn labels(text: Str) -> List<Text> { text.split('|').map(label => copy label) }

fn fit(examples: Str, cycles: [Cycle] = series.calendar, working_days: Bool = false) -> Fit {
  series.infer(labels(examples), cycles, :day_first, working_days)
}

fn after(examples: Str, cycles: [Cycle] = series.calendar, working_days: Bool = false) -> Text {
  fit(examples, cycles, working_days).best().later(1)[0]
}

test "a weekday follows its date over a weekend, though a word is between them" {
  standups = "Thursday standup 2024-01-04|Friday standup 2024-01-05"
  expect after(standups, working_days: true) == "Monday standup 2024-01-08"
  expect after("{standups}|Monday standup 2024-01-08", working_days: true)
    == "Tuesday standup 2024-01-09"
}

test "it follows a step of months too, and the rival's step of days" {
  expect fit("Fri report 2024-11-15|Sun report 2024-12-15") is :ambiguous(best, rival)
    and best.next() == "Wed report 2025-01-15"
    and rival.next() == "Tue report 2025-01-14"
}

test "text between them that never changes stays fixed" {
  expect after("Sunday the 7 January 2024|Monday the 8 January 2024")
    == "Tuesday the 9 January 2024"
  expect after("2024-01-06 09:00 Sat|2024-01-07 09:00 Sun") == "2024-01-08 09:00 Mon"
}

test "a weekday that never changes, or is wrong for the date, doesn't belong to it" {
  expect after("Sun Life 2024-09-15|Sun Life 2024-12-15") == "Sun Life 2025-03-15"
  expect after("Thu standup 2024-01-05|Fri standup 2024-01-06") == "Sat standup 2024-01-07"
}
