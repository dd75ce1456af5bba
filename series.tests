// Labels are written with | between them.
fn labels(text: Str) -> List<Text> { text.split('|').map(label => copy label) }

fn best(examples: Str, cycles: [Cycle] = []) -> Series { infer(labels(examples), cycles).best() }

fn rival(examples: Str, cycles: [Cycle] = []) -> Series? {
  if infer(labels(examples), cycles) is :ambiguous(_, other) { other } else { none }
}

fn after(examples: Str, cycles: [Cycle] = []) -> Text { best(examples, cycles).later(3).join("|") }

fn before(examples: Str, cycles: [Cycle] = []) -> Text {
  best(examples, cycles).earlier(3).join("|")
}

test "a number keeps its step, its padding and the text around it" {
  expect after("IMG_007.jpg|IMG_008.jpg") == "IMG_009.jpg|IMG_010.jpg|IMG_011.jpg"
  expect after("v2 part 5 of 90|v2 part 10 of 90")
    == "v2 part 15 of 90|v2 part 20 of 90|v2 part 25 of 90"
  expect after("T-40|T-30") == "T-20|T-10|T-0"
  expect before("Page 11|Page 12") == "Page 10|Page 9|Page 8"
  expect after("101|100|099") == "098|097|096"
  expect after("第8章|第9章") == "第10章|第11章|第12章"
}

test "a number widens instead of wrapping" {
  expect after("A98|A99") == "A100|A101|A102"
  expect after("08|53") == "98|143|188"
  expect after("1.8|1.9") == "1.10|1.11|1.12"
  expect best("99999999999999999998|99999999999999999999").next() == "100000000000000000000"
}

test "letters count like a spreadsheet's columns" {
  expect after("Row X|Row Y") == "Row Z|Row AA|Row AB"
  expect after("1a|1c") == "1e|1g|1i"
  expect after("AY|AZ") == "BA|BB|BC"
  expect after("filey|filez") == "fileaa|fileab|fileac"
  expect best("A|B").previous() is none
}

test "two unrelated words aren't a series, but a third example can confirm a long step" {
  expect best("cat|dog") fails :nothing_fits
  expect best("AA|BB") fails :nothing_fits
  expect best("AA|BA").next() == "CA"
  expect best("AA|BB|CC").next() == "DD"
}

test "a third word confirms nothing if it only gives the size of a range" {
  expect best("Ch 1 intro|Ch 1 summary|Ch 2 basics") fails :nothing_fits
  expect best("1 cat|1 dog|2 ant") fails :nothing_fits

  // It does confirm the step if it comes back to the first word, or uses up the letters' width.
  expect after("1 am|1 pm|2 am") == "2 pm|3 am|3 pm"
  expect after("1-YA|1-ZB|2-AC") == "2-BD|2-CE|2-DF"
  expect best("1-BA|1-DA|2-AA|2-CA").next() == "2-EA"
}

test "a cycle goes around" {
  expect after("Fri|Sat", calendar) == "Sun|Mon|Tue"
  expect before("January|April", calendar) == "October|July|April"
  expect after("Feb|Jan", calendar) == "Dec|Nov|Oct"
  expect after("Q3|Q4", calendar) == "Q1|Q2|Q3"
  expect after("Q3|Q4") == "Q5|Q6|Q7"
  expect after("Q4|Q5", calendar) == "Q6|Q7|Q8"
}

test "the cycle that's listed first settles a tie" {
  (seasons, moves) = (Cycle(["spring", "fall", "rest"]), Cycle(["spring", "fall", "land"]))
  expect best("spring|fall", [seasons, moves]).next() == "rest"
  expect best("spring|fall", [moves, seasons]).next() == "land"

  // That comes before the year, which only the twelve months can reach here.
  terms = Cycle(["Sep", "Dec"])
  expect best("Dec 15, 2024", [terms, short_months]).next() == "Sep 16, 2024"
  expect best("Dec 15, 2024", [short_months, terms]).next() == "Jan 15, 2025"
}

test "a cycle carries into its neighbor before the examples show it" {
  expect after("Q3 2024|Q4 2024", [quarters]) == "Q1 2025|Q2 2025|Q3 2025"
  expect before("Q3 2024|Q4 2024", [quarters]) == "Q2 2024|Q1 2024|Q4 2023"
  expect after("2024-Q2|2024-Q1", calendar) == "2023-Q4|2023-Q3|2023-Q2"
  expect after("Nov FY99|Dec FY99", calendar) == "Jan FY100|Feb FY100|Mar FY100"
  expect after("Jan 2024|Oct 2024", calendar) == "Jul 2025|Apr 2026|Jan 2027"
  expect after("09:30|09:45", [Cycle.of_numbers(0, 59, 2)]) == "10:00|10:15|10:30"
}

test "a carry that isn't shown otherwise goes to the longer number, and then the nearer" {
  expect best("Store 12 Q3 2024|Store 12 Q4 2024", calendar).next() == "Store 12 Q1 2025"
  expect best("2024, Q3 12|2024, Q4 12", calendar).next() == "2025, Q1 12"
  expect best("11, Q3 22|11, Q4 22", calendar).next() == "11, Q1 23"
  expect best("11、Q3, 22|11、Q4, 22", calendar).next() == "12、Q1, 22"
  expect best("11 Q3 22|11 Q4 22", calendar).next() == "12 Q1 22"
  expect best("Plan A Q3|Plan A Q4", calendar).next() == "Plan A Q1"
}

test "a month carries past a day to the year, and other cycles stop at their neighbor" {
  expect before("Jan 1 2024|Feb 1 2024", calendar) == "Dec 1 2023|Nov 1 2023|Oct 1 2023"
  expect best("November 15, 2024|December 15, 2024", calendar).next() == "January 15, 2025"
  expect best("Nov 2024 #10001|Dec 2024 #10001", calendar).next() == "Jan 2025 #10001"
  expect best("2024 W3 Sat|2024 W3 Sun", calendar).next() == "2024 W4 Mon"
}

test "the examples can show where a carry goes, or that there's none" {
  expect after("Q4 2024|Q1 2025", calendar) == "Q2 2025|Q3 2025|Q4 2025"
  expect after("Dec 15, 2024|Jan 15, 2025", calendar) == "Feb 15, 2025|Mar 15, 2025|Apr 15, 2025"
  expect best("Plan A Q4|Plan B Q1", calendar).later(4).last() == "Plan C Q1"
  expect after("Q3 2024|Q4 2024|Q1 2024", calendar) == "Q2 2024|Q3 2024|Q4 2024"
  expect best("Dec 2024|Jan 2024", calendar).next() == "Feb 2024"
}

test "a weekday that starts over beside a number that goes up is read as a carry" {
  expect best("Sun 5|Mon 6", calendar).next() == "Tue 6"
  expect rival("Sun 5|Mon 6", calendar)?.next() == "Tue 7"
  expect best("Week 5 Sun|Week 6 Mon", calendar).next() == "Week 6 Tue"
}

test "a carry passes along a chain of cycles" {
  cycles = [short_weekdays, Cycle(["AM", "PM"])]
  expect after("W1 Sun AM|W1 Sun PM", cycles) == "W2 Mon AM|W2 Mon PM|W2 Tue AM"
  clock = [Cycle.of_numbers(0, 23, 2), Cycle.of_numbers(0, 59, 2)]
  expect after("23:00|23:20", clock) == "23:40|00:00|00:20"
}

test "a step can be longer than a cycle" {
  expect after("Jan 2024|Jul 2025|Jan 2027", calendar) == "Jul 2028|Jan 2030|Jul 2031"
  expect best("Mon 1|Tue 2", calendar).later(6).last() == "Mon 8"
}

test "a number wraps when the examples show it carrying" {
  expect after("A98|A99|B00") == "B01|B02|B03"
  expect after("1.9.9|2.0.0") == "2.0.1|2.0.2|2.0.3"
  expect before("1.9.9|2.0.0") == "1.9.8|1.9.7|1.9.6"
  expect best("A99|B00").label_at(101) == "C00"
  expect best("Z99|AA00").next() == "AA01"
  expect after("2.1|2.0|1.9") == "1.8|1.7|1.6"
}

test "three examples give the size of a range" {
  expect after("09:30|09:45|10:00") == "10:15|10:30|10:45"
  expect after("9:15|9:50|10:25") == "11:00|11:35|12:10"
  expect after("09:00|10:30|12:00") == "13:30|15:00|16:30"
  expect after("04/2024|09/2024|02/2025") == "07/2025|12/2025|05/2026"
  expect best("0:20|0:45|1:10").label_at(4) == "2:00"
  expect after("1B|1C|2A") == "2B|2C|3A"
  expect after("Mon 10|Mon 11|Tue 9", calendar) == "Tue 10|Tue 11|Wed 9"
  expect best("Q3 2024|Q4 2024|Q1 2025").later(4).last() == "Q1 2026"
}

test "with two examples, a range ends where they leave it or where its digits do" {
  expect best("2024-12|2025-01").later(12).last() == "2026-01"
  expect after("2025-01|2024-12") == "2024-11|2024-10|2024-09"
  expect after("H2 2024|H1 2025") == "H2 2025|H1 2026|H2 2026"
  expect after("1C|2A") == "2B|2C|3A"
  expect after("1-ZZ|2-AA") == "2-AB|2-AC|2-AD"
  expect after("A99|B01") == "B02|B03|B04"
  expect after("1.5|2.0") == "2.5|3.0|3.5"
  expect after("09:59|10:00") == "10:01|10:02|10:03"
}

test "two times need a third example or a cycle of minutes" {
  expect best("09:30|10:00").next() == "10:01"
  expect best("09:30|10:00|10:30").next() == "11:00"
  expect best("09:30|10:00", [Cycle.of_numbers(0, 59, 2)]).next() == "10:30"
}

test "counters that go opposite ways aren't mistaken for a carry" {
  expect after("5 left, 8 done|4 left, 9 done") == "3 left, 10 done|2 left, 11 done|1 left, 12 done"
  expect after("1 of 9|2 of 8") == "3 of 7|4 of 6|5 of 5"
  expect after("8 10|9 9") == "10 8|11 7|12 6"
}

test "several counters can move at once" {
  expect after("A1|B3") == "C5|D7|E9"
  expect after("1-10|11-20") == "21-30|31-40|41-50"
  expect after("Fri 4|Sat 5", calendar) == "Sun 6|Mon 7|Tue 8"
  expect best("A1|B3").moving_count() == 2
}

test "another reading that fits is reported" {
  expect rival("Q3 2024|Q4 2024", calendar)?.next() == "Q1 2024"
  expect rival("Q3|Q4", calendar)?.next() == "Q5"
  expect rival("Q4 2024|Q1 2025", calendar)?.next() == "Q2 2026"
  expect rival("A98|A99")?.next() == "B00"
  expect rival("1.8|1.9")?.next() == "2.0"
  expect rival("filey|filez")?.next() == "filfa"
  expect rival("Store 12 Q3 2024|Store 12 Q4 2024", calendar)?.next() == "Store 13 Q1 2024"
}

test "a rival is reported even if it only differs much later" {
  expect rival("S01E01|S01E02")?.label_at(99) == "S02E00"
  expect rival("1/04|1/09|2/02")?.later(2) == ["2/07", "3/00"]
  expect rival("1/4|1/603|2/203") is not none  // They differ at one label in 999.
}

test "a rival is reported even if it differs at very few labels" {
  // The range may start at 0 or at 1, which shows once in each turn.
  expect rival("1/4|1/61807|2/23607") is not none
  expect rival("0 No. 1059 9|0 No. 1259 0|1 No. 159 1") is not none

  // It may start at the lowest example, or end at the highest.
  expect rival("820259Dec|9202410Nov|9202311Nov", [short_months]) is not none

  // The middle digit starts over, or widens, in the last few labels before the letter runs out.
  expect rival("Z, 0 0 01|Y, 0 1 00")?.label_at(19) == "G, 1 0 00"
}

test "a rival is reported even if its range is too long for an Int" {
  // One range starts at 0 and the other at 1, and the first 0 comes 20,000 labels later.
  examples = "1/86419755308642000130|2/19765434320876568004|2/53111113333111135917"
  expect rival(examples)?.label_at(20_000) == "6671/00000000000000000000"
}

test "a rival is reported even if only one name differs, in a cycle that takes a carry" {
  rooms = List.filled_by(100, at => "Room{at}")
  renamed: List<Text> = rooms.map(name => if name == "Room12" { "Library" } else { name })
  cycles = [Cycle(rooms), Cycle(renamed), short_weekdays, Cycle.of_numbers(0, 59, 2)]
  found = rival("Room1 Sun 58|Room1 Sun 59|Room2 Mon 00", cycles)
  expect found?.label_at(11 * 7 * 60) == "Library Sun 58"
}

test "a rival is reported even if two counters have to differ for it to have another label" {
  // Both the 3 and the A would run out before the first example, unless they both wrap.
  expect best("8 3, 10A|2 8, 10B").previous() is none
  expect rival("8 3, 10A|2 8, 10B")?.previous() == "13 8, 9Z"

  expect rival("20 A-20 No. 2|1 C-1 No. 8")?.next() == "2 D-2 No. 13"

  // It wins over the cheapest single change, which has one more guess.
  found = rival("8 3, 59 No. 00|3 8, 45 No. 99") else panic("there's a rival")
  expect found.previous() == "12 8, 72 No. 01"
  expect found.counters.map(counter => counter.carry is not none) == [false, true, false, true]
}

test "a reading that gives the same labels isn't a rival" {
  expect rival("Q3 2024|Q4 2024|Q1 2025", calendar) is none
  expect rival("09:30|09:45|10:00") is none
  expect rival("Mon|Tue", [short_weekdays, short_weekdays]) is none
  expect rival("b|c", [Cycle(["a", "b", "c"]), Cycle(["c", "a", "b"])])?.next() == "d"
}

test "an ordinary series has no rival" {
  expect rival(each("IMG_001.jpg|IMG_002.jpg", "v1|v2", "Row A|Row B", "10|20", "A1|A1")) is none
  expect rival("January|February", calendar) is none
}

test "a lone label goes up by one" {
  expect after("Item 9") == "Item 10|Item 11|Item 12"
  expect before("Item 009") == "Item 008|Item 007|Item 006"
  expect after("Appendix Z") == "Appendix AA|Appendix AB|Appendix AC"
  expect after("Q4 2024", calendar) == "Q1 2025|Q2 2025|Q3 2025"
  expect best("Column AZ").next() == "Column BA"
  expect rival(each("Item 9", "IMG_001.jpg", "Monday"), calendar) is none
}

test "in a lone label, a cycle counts before a number, and a number before a letter" {
  expect best("Friday 13", calendar).next() == "Saturday 13"
  expect best("track01.mp3").next() == "track02.mp3"
  expect best("1.2.3").next() == "1.2.4"
  expect best("12B").next() == "13B"
  expect best("a-b").next() == "a-c"
  expect rival("12B")?.next() == "12C"
  expect best("May", calendar).next() == "June" and rival("May", calendar)?.next() == "Jun"
}

test "in a lone label, a padded number counts even if a later one might be padded too" {
  expect best("S01E10").next() == "S02E10" and rival("S01E10")?.next() == "S01E11"
}

test "a lone label with nothing to count is refused" {
  expect best(each("", "Total", "go on", "TBD", "Market"), calendar) fails :no_counter
  expect "{NoSeries.no_counter}" == "the label has nothing to count with"
}

test "a repeated label goes on repeating, since that moves no counter" {
  expect after("Q1|Q1", calendar) == "Q1|Q1|Q1"
  expect after("|") == "||"
}

test "labels that make no series are refused" {
  expect infer([]) fails :no_examples
  expect best(each("1|2|4", "1|1|2", "Part 1|Page 2", "01|2", "1|", "Jan|Feb")) fails :nothing_fits
  expect best("Jan|Feb|Apr", calendar) fails :nothing_fits
  expect "{NoSeries.no_examples}" == "a series needs at least one example"
  expect "{NoSeries.nothing_fits}" == "no series gives these labels in this order"
}

test "the final check rejects labels that are wrong, out of order, missing or extra" {
  found = best("1|2")
  expect starts_with(found, ["1", "2"])
  expect not starts_with(found, labels(each("1|3", "2|1", "01|02", "1", "1|2|3")))
}

test "asking for far more labels than there are says how many there are" {
  expect best("3|4").earlier(1 << 50) fails RanOut { available: 3 }
  expect best("4|3").later(1 << 50) fails RanOut { available: 3 }
}

test "a long list of examples is continued" {
  examples = List.filled_by(10_000, i => "INV-{2024 + i / 4}-Q{i % 4 + 1}")
  expect infer(examples, calendar).best().next() == "INV-4524-Q1"
}

test "a long list of examples is continued in a long cycle" {
  tickets = Cycle.of_numbers(0, 99_999, 5)
  expect infer(tickets.names, [tickets]).best().next() == "00000"
}

// Each of these 20 quarters is also a fixed "Q" and a number, which makes a million readings.
test "a label with many counters is continued" {
  expect best("1{" Q4".repeat(20)}|2{" Q1".repeat(20)}", calendar).next()
    == "2{" Q1".repeat(19)} Q2"
}

test "a long range doesn't slow down a label with many counters" {
  examples = [("Q3 2024, ", "A9998"), ("Q4 2024, ", "A9999"), ("Q1 2025, ", "B0000")].map(
    ((quarter, serial)) => quarter.repeat(30) + serial
  )
  expect infer(examples, calendar).best().next() == "Q2 2025, ".repeat(30) + "B0001"
}

// Each 6 may wrap after 6 or after 9, and the two long numbers run out far away on either side.
test "a long chain of carries is continued in a series that runs out both ways" {
  (first, second) = ("170000000000 of 1700000000000", "170000000002 of 1699999999998")
  examples = "{first}, 1{" 6".repeat(30)}|{second}, 2{" 0".repeat(30)}"
  expect best(examples, [Cycle.of_numbers(0, 6)]).next()
    == "170000000004 of 1699999999996, 2{" 0".repeat(29)} 1"
}

test "the README's table is right" {
  expect best("IMG_998.jpg|IMG_999.jpg").later(2).join(", ") == "IMG_1000.jpg, IMG_1001.jpg"
  expect best("Row Y|Row Z").later(2).join(", ") == "Row AA, Row AB"
  expect best("A99|B00").later(2).join(", ") == "B01, B02"
  expect best("09:15|09:45|10:15").later(2).join(", ") == "10:45, 11:15"
  expect best("1-10|11-20").later(2).join(", ") == "21-30, 31-40"
  expect best("Nov 1 2024|Dec 1 2024", calendar).later(2).join(", ") == "Jan 1 2025, Feb 1 2025"
  expect best("Item 9").later(2).join(", ") == "Item 10, Item 11"
}
