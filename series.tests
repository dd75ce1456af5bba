// Labels are written with | between them.
fn labels(text: Str) -> List<Text> { text.split('|').map(label => copy label) }

fn best(examples: Str, cycles: [Cycle] = []) -> Series { infer(labels(examples), cycles) }

fn after(examples: Str, cycles: [Cycle] = []) -> Text { best(examples, cycles).later(3).join("|") }

fn before(examples: Str, cycles: [Cycle] = []) -> Text {
  best(examples, cycles).earlier(3).join("|")
}

test "a number keeps its step, its padding and the text around it" {
  expect after("IMG_007.jpg|IMG_008.jpg") == "IMG_009.jpg|IMG_010.jpg|IMG_011.jpg"
  expect after("v2 part 5 of 90|v2 part 10 of 90")
    == "v2 part 15 of 90|v2 part 20 of 90|v2 part 25 of 90"
  expect after("T-40|T-30") == "T-20|T-10|T-0"
  expect before("Page 11|Page 12") == "Page 10|Page 9|Page 8"
  expect after("101|100|099") == "098|097|096"
  expect after("第8章|第9章") == "第10章|第11章|第12章"
}

test "a number widens instead of wrapping" {
  expect after("A98|A99") == "A100|A101|A102"
  expect after("08|53") == "98|143|188"
  expect after("1.8|1.9") == "1.10|1.11|1.12"
  expect best("99999999999999999998|99999999999999999999").next() == "100000000000000000000"
}

test "letters count like a spreadsheet's columns" {
  expect after("Row X|Row Y") == "Row Z|Row AA|Row AB"
  expect after("1a|1c") == "1e|1g|1i"
  expect after("AY|AZ") == "BA|BB|BC"
  expect after("filey|filez") == "fileaa|fileab|fileac"
  expect best("A|B").previous() is none
}

test "two unrelated words aren't a series, but a third example can confirm a long step" {
  expect best("cat|dog") fails :nothing_fits
  expect best("AA|BB") fails :nothing_fits
  expect best("AA|BA").next() == "CA"
  expect best("AA|BB|CC").next() == "DD"
}

test "a cycle goes around" {
  expect after("Fri|Sat", calendar) == "Sun|Mon|Tue"
  expect before("January|April", calendar) == "October|July|April"
  expect after("Feb|Jan", calendar) == "Dec|Nov|Oct"
  expect after("Q3|Q4", calendar) == "Q1|Q2|Q3"
  expect after("Q3|Q4") == "Q5|Q6|Q7"
  expect after("Q4|Q5", calendar) == "Q6|Q7|Q8"
}

test "the cycle that's listed first settles a tie" {
  (seasons, moves) = (Cycle(["spring", "fall", "rest"]), Cycle(["spring", "fall", "land"]))
  expect best("spring|fall", [seasons, moves]).next() == "rest"
  expect best("spring|fall", [moves, seasons]).next() == "land"
}

test "a cycle carries into its neighbor before the examples show it" {
  expect after("Q3 2024|Q4 2024", [quarters]) == "Q1 2025|Q2 2025|Q3 2025"
  expect before("Q3 2024|Q4 2024", [quarters]) == "Q2 2024|Q1 2024|Q4 2023"
  expect after("2024-Q2|2024-Q1", calendar) == "2023-Q4|2023-Q3|2023-Q2"
  expect after("Nov FY99|Dec FY99", calendar) == "Jan FY100|Feb FY100|Mar FY100"
  expect after("Jan 2024|Oct 2024", calendar) == "Jul 2025|Apr 2026|Jan 2027"
  expect after("09:30|09:45", [Cycle.of_numbers(0, 59, 2)]) == "10:00|10:15|10:30"
}

test "a carry that isn't shown goes to the longer number, and then the nearer" {
  expect best("Store 12 Q3 2024|Store 12 Q4 2024", calendar).next() == "Store 12 Q1 2025"
  expect best("2024, Q3 12|2024, Q4 12", calendar).next() == "2025, Q1 12"
  expect best("11, Q3 22|11, Q4 22", calendar).next() == "11, Q1 23"
  expect best("11 Q3 22|11 Q4 22", calendar).next() == "12 Q1 22"
  expect best("Plan A Q3|Plan A Q4", calendar).next() == "Plan A Q1"
}

test "the examples can show where a carry goes, or that there's none" {
  expect after("Q4 2024|Q1 2025", calendar) == "Q2 2025|Q3 2025|Q4 2025"
  expect after("Dec 15, 2024|Jan 15, 2025", calendar) == "Feb 15, 2025|Mar 15, 2025|Apr 15, 2025"
  expect best("Plan A Q4|Plan B Q1", calendar).later(4).last() == "Plan C Q1"
  expect after("Q3 2024|Q4 2024|Q1 2024", calendar) == "Q2 2024|Q3 2024|Q4 2024"
  expect best("Dec 2024|Jan 2024", calendar).next() == "Feb 2024"
}

test "a carry passes along a chain of cycles" {
  cycles = [short_weekdays, Cycle(["AM", "PM"])]
  expect after("W1 Sun AM|W1 Sun PM", cycles) == "W2 Mon AM|W2 Mon PM|W2 Tue AM"
  clock = [Cycle.of_numbers(0, 23, 2), Cycle.of_numbers(0, 59, 2)]
  expect after("23:00|23:20", clock) == "23:40|00:00|00:20"
}

test "a step can be longer than a cycle" {
  expect after("Jan 2024|Jul 2025|Jan 2027", calendar) == "Jul 2028|Jan 2030|Jul 2031"
  expect best("Mon 1|Tue 2", calendar).later(6).last() == "Mon 8"
}

test "several counters can move at once" {
  expect after("A1|B3") == "C5|D7|E9"
  expect after("1-10|11-20") == "21-30|31-40|41-50"
  expect after("Fri 4|Sat 5", calendar) == "Sun 6|Mon 7|Tue 8"
  expect best("A1|B3").moving_count() == 2
}

test "a repeated label goes on repeating, since that moves no counter" {
  expect after("Q1|Q1", calendar) == "Q1|Q1|Q1"
  expect after("|") == "||"
}

test "labels that make no series are refused" {
  expect infer([]) fails :no_examples
  expect best(each("1|2|4", "1|1|2", "Part 1|Page 2", "01|2", "1|", "Jan|Feb")) fails :nothing_fits
  expect best("Jan|Feb|Apr", calendar) fails :nothing_fits
  expect "{NoSeries.no_examples}" == "a series needs at least one example"
  expect "{NoSeries.nothing_fits}" == "no series gives these labels in this order"
}
