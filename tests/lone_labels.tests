// Examples of what counts when there's only one label to go by.

import ./helpers { no_cycles, with_calendar }

test "a lone label goes up by one" {
  expect no_cycles.after("Item 9", 3) == "Item 10|Item 11|Item 12"
  expect no_cycles.before("Item 009", 3) == "Item 008|Item 007|Item 006"
  expect no_cycles.after("Appendix Z", 3) == "Appendix AA|Appendix AB|Appendix AC"
  expect with_calendar.after("Q4 2024", 3) == "Q1 2025|Q2 2025|Q3 2025"
  expect no_cycles.best("Column AZ").next() == "Column BA"
  expect with_calendar.rival(each("Item 9", "IMG_001.jpg", "Monday")) is none
}

test "in a lone label, a cycle counts before a number, and a number before a letter" {
  expect with_calendar.best("Friday 13").next() == "Saturday 13"
  expect no_cycles.best("track01.mp3").next() == "track02.mp3"
  expect no_cycles.best("1.2.3").next() == "1.2.4"
  expect no_cycles.best("12B").next() == "13B"
  expect no_cycles.best("a-b").next() == "a-c"
  expect no_cycles.rival("12B")?.next() == "12C"
  expect with_calendar.best("May").next() == "June" and with_calendar.rival("May")?.next() == "Jun"
}

test "in a lone label, a padded number counts even if a later one might be padded too" {
  expect no_cycles.best("S01E10").next() == "S02E10"
    and no_cycles.rival("S01E10")?.next() == "S01E11"
}
