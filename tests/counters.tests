// Examples of how numbers, letters and cycles count, each by its own step.

import series { Cycle }
import ./helpers { no_cycles, with_calendar, with_cycles }

test "a number keeps its step, its padding and the text around it" {
  expect no_cycles.after("IMG_007.jpg|IMG_008.jpg", 3) == "IMG_009.jpg|IMG_010.jpg|IMG_011.jpg"
  expect no_cycles.after("v2 part 5 of 90|v2 part 10 of 90", 3)
    == "v2 part 15 of 90|v2 part 20 of 90|v2 part 25 of 90"
  expect no_cycles.after("T-40|T-30", 3) == "T-20|T-10|T-0"
  expect no_cycles.before("Page 11|Page 12", 3) == "Page 10|Page 9|Page 8"
  expect no_cycles.after("101|100|099", 3) == "098|097|096"
  expect no_cycles.after("第8章|第9章", 3) == "第10章|第11章|第12章"
}

test "a number widens instead of wrapping" {
  expect no_cycles.after("A98|A99", 3) == "A100|A101|A102"
  expect no_cycles.after("08|53", 3) == "98|143|188"
  expect no_cycles.after("1.8|1.9", 3) == "1.10|1.11|1.12"
  expect no_cycles.best("99999999999999999998|99999999999999999999").next()
    == "100000000000000000000"
}

test "letters count like a spreadsheet's columns" {
  expect no_cycles.after("Row X|Row Y", 3) == "Row Z|Row AA|Row AB"
  expect no_cycles.after("1a|1c", 3) == "1e|1g|1i"
  expect no_cycles.after("AY|AZ", 3) == "BA|BB|BC"
  expect no_cycles.after("filey|filez", 3) == "fileaa|fileab|fileac"
  expect no_cycles.best("A|B").previous() is none
}

test "a cycle goes around" {
  expect with_calendar.after("Fri|Sat", 3) == "Sun|Mon|Tue"
  expect with_calendar.before("January|April", 3) == "October|July|April"
  expect with_calendar.after("Feb|Jan", 3) == "Dec|Nov|Oct"
  expect with_calendar.after("Q3|Q4", 3) == "Q1|Q2|Q3"
  expect no_cycles.after("Q3|Q4", 3) == "Q5|Q6|Q7"
  expect with_calendar.after("Q4|Q5", 3) == "Q6|Q7|Q8"
}

test "the cycle that's listed first settles a tie" {
  (seasons, moves) = (Cycle(["spring", "fall", "rest"]), Cycle(["spring", "fall", "land"]))
  expect with_cycles([seasons, moves]).best("spring|fall").next() == "rest"
  expect with_cycles([moves, seasons]).best("spring|fall").next() == "land"

  // That comes before the year, which only the twelve months can reach here.
  terms = Cycle(["Sep", "Dec"])
  expect with_cycles([terms, series.short_months]).best("Dec 15, 2024").next() == "Sep 16, 2024"
  expect with_cycles([series.short_months, terms]).best("Dec 15, 2024").next() == "Jan 15, 2025"
}

test "several counters can move at once" {
  expect no_cycles.after("A1|B3", 3) == "C5|D7|E9"
  expect no_cycles.after("1-10|11-20", 3) == "21-30|31-40|41-50"
  expect with_calendar.after("Fri 4|Sat 5", 3) == "Sun 6|Mon 7|Tue 8"
  expect no_cycles.best("A1|B3").moving_count() == 2
}

test "a repeated label goes on repeating, since that moves no counter" {
  expect with_calendar.after("Q1|Q1", 3) == "Q1|Q1|Q1"
  expect no_cycles.after("|", 3) == "||"
}

test "an ordinal's ending counts as letters, and a comma parts two numbers" {
  expect with_calendar.after("20th|21st") == "22sf"
  expect with_calendar.after("$1,000|$1,500") == "$1,1000"
  expect with_calendar.rival("$1,000|$1,500")?.next() == "$2,000"
}
