// Labels are written with | between them.
fn labels(text: Str) -> List<Text> { text.split('|').map(label => copy label) }

fn best(examples: Str, cycles: [Cycle] = []) -> Series { infer(labels(examples), cycles).best() }

fn rival(examples: Str, cycles: [Cycle] = []) -> Series? {
  if infer(labels(examples), cycles) is :ambiguous(_, other) { other } else { none }
}

fn after(examples: Str, cycles: [Cycle] = []) -> Text { best(examples, cycles).later(3).join("|") }

fn before(examples: Str, cycles: [Cycle] = []) -> Text {
  best(examples, cycles).earlier(3).join("|")
}

test "another reading that fits is reported" {
  expect rival("Q3 2024|Q4 2024", calendar)?.next() == "Q1 2024"
  expect rival("Q3|Q4", calendar)?.next() == "Q5"
  expect rival("Q4 2024|Q1 2025", calendar)?.next() == "Q2 2026"
  expect rival("A98|A99")?.next() == "B00"
  expect rival("1.8|1.9")?.next() == "2.0"
  expect rival("filey|filez")?.next() == "filfa"
  expect rival("Store 12 Q3 2024|Store 12 Q4 2024", calendar)?.next() == "Store 13 Q1 2024"
}

test "a rival is reported even if it only differs much later" {
  expect rival("S01E01|S01E02")?.label_at(99) == "S02E00"
  expect rival("1/04|1/09|2/02")?.later(2) == ["2/07", "3/00"]
  expect rival("1/4|1/603|2/203") is not none  // They differ at one label in 999.
}

test "a rival is reported even if it differs at very few labels" {
  // The range may start at 0 or at 1, which shows once in each turn.
  expect rival("1/4|1/61807|2/23607") is not none
  expect rival("0 No. 1059 9|0 No. 1259 0|1 No. 159 1") is not none

  // It may start at the lowest example, or end at the highest.
  expect rival("820259Dec|9202410Nov|9202311Nov", [short_months]) is not none

  // The middle digit starts over, or widens, in the last few labels before the letter runs out.
  expect rival("Z, 0 0 01|Y, 0 1 00")?.label_at(19) == "G, 1 0 00"
}

test "a rival is reported even if its range is too long for an Int" {
  // One range starts at 0 and the other at 1, and the first 0 comes 20,000 labels later.
  examples = "1/86419755308642000130|2/19765434320876568004|2/53111113333111135917"
  expect rival(examples)?.label_at(20_000) == "6671/00000000000000000000"
}

test "a rival is reported even if only one name differs, in a cycle that takes a carry" {
  rooms = List.filled_by(100, at => "Room{at}")
  renamed: List<Text> = rooms.map(name => if name == "Room12" { "Library" } else { name })
  cycles = [Cycle(rooms), Cycle(renamed), short_weekdays, Cycle.of_numbers(0, 59, 2)]
  found = rival("Room1 Sun 58|Room1 Sun 59|Room2 Mon 00", cycles)
  expect found?.label_at(11 * 7 * 60) == "Library Sun 58"
}

test "a rival is reported even if two counters have to differ for it to have another label" {
  // Both the 3 and the A would run out before the first example, unless they both wrap.
  expect best("8 3, 10A|2 8, 10B").previous() is none
  expect rival("8 3, 10A|2 8, 10B")?.previous() == "13 8, 9Z"

  expect rival("20 A-20 No. 2|1 C-1 No. 8")?.next() == "2 D-2 No. 13"

  // It wins over the cheapest single change, which has one more guess.
  found = rival("8 3, 59 No. 00|3 8, 45 No. 99") else panic("there's a rival")
  expect found.previous() == "12 8, 72 No. 01"
  expect found.counters.map(counter => counter.carry is not none) == [false, true, false, true]
}

test "a reading that gives the same labels isn't a rival" {
  expect rival("Q3 2024|Q4 2024|Q1 2025", calendar) is none
  expect rival("09:30|09:45|10:00") is none
  expect rival("Mon|Tue", [short_weekdays, short_weekdays]) is none
  expect rival("b|c", [Cycle(["a", "b", "c"]), Cycle(["c", "a", "b"])])?.next() == "d"
}

test "an ordinary series has no rival" {
  expect rival(each("IMG_001.jpg|IMG_002.jpg", "v1|v2", "Row A|Row B", "10|20", "A1|A1")) is none
  expect rival("January|February", calendar) is none
}

test "a lone label goes up by one" {
  expect after("Item 9") == "Item 10|Item 11|Item 12"
  expect before("Item 009") == "Item 008|Item 007|Item 006"
  expect after("Appendix Z") == "Appendix AA|Appendix AB|Appendix AC"
  expect after("Q4 2024", calendar) == "Q1 2025|Q2 2025|Q3 2025"
  expect best("Column AZ").next() == "Column BA"
  expect rival(each("Item 9", "IMG_001.jpg", "Monday"), calendar) is none
}

test "in a lone label, a cycle counts before a number, and a number before a letter" {
  expect best("Friday 13", calendar).next() == "Saturday 13"
  expect best("track01.mp3").next() == "track02.mp3"
  expect best("1.2.3").next() == "1.2.4"
  expect best("12B").next() == "13B"
  expect best("a-b").next() == "a-c"
  expect rival("12B")?.next() == "12C"
  expect best("May", calendar).next() == "June" and rival("May", calendar)?.next() == "Jun"
}

test "in a lone label, a padded number counts even if a later one might be padded too" {
  expect best("S01E10").next() == "S02E10" and rival("S01E10")?.next() == "S01E11"
}

test "a lone label with nothing to count is refused" {
  expect best(each("", "Total", "go on", "TBD", "Market"), calendar) fails :no_counter
  expect "{NoSeries.no_counter}" == "the label has nothing to count with"
}

test "labels that make no series are refused" {
  expect infer([]) fails :no_examples
  expect best(each("1|2|4", "1|1|2", "Part 1|Page 2", "01|2", "1|", "Jan|Feb")) fails :nothing_fits
  expect best("Jan|Feb|Apr", calendar) fails :nothing_fits
  expect "{NoSeries.no_examples}" == "a series needs at least one example"
  expect "{NoSeries.nothing_fits}" == "no series gives these labels in this order"
}

test "the final check rejects labels that are wrong, out of order, missing or extra" {
  found = best("1|2")
  expect starts_with(found, ["1", "2"])
  expect not starts_with(found, labels(each("1|3", "2|1", "01|02", "1", "1|2|3")))
}

test "asking for far more labels than there are says how many there are" {
  expect best("3|4").earlier(1 << 50) fails RanOut { available: 3 }
  expect best("4|3").later(1 << 50) fails RanOut { available: 3 }
}

test "a long list of examples is continued" {
  examples = List.filled_by(10_000, i => "INV-{2024 + i / 4}-Q{i % 4 + 1}")
  expect infer(examples, calendar).best().next() == "INV-4524-Q1"
}

test "a long list of examples is continued in a long cycle" {
  tickets = Cycle.of_numbers(0, 99_999, 5)
  expect infer(tickets.names, [tickets]).best().next() == "00000"
}

// Each of these 20 quarters is also a fixed "Q" and a number, which makes a million readings.
test "a label with many counters is continued" {
  expect best("1{" Q4".repeat(20)}|2{" Q1".repeat(20)}", calendar).next()
    == "2{" Q1".repeat(19)} Q2"
}

test "a long range doesn't slow down a label with many counters" {
  examples = [("Q3 2024, ", "A9998"), ("Q4 2024, ", "A9999"), ("Q1 2025, ", "B0000")].map(
    ((quarter, serial)) => quarter.repeat(30) + serial
  )
  expect infer(examples, calendar).best().next() == "Q2 2025, ".repeat(30) + "B0001"
}

// Each 6 may wrap after 6 or after 9, and the two long numbers run out far away on either side.
test "a long chain of carries is continued in a series that runs out both ways" {
  (first, second) = ("170000000000 of 1700000000000", "170000000002 of 1699999999998")
  examples = "{first}, 1{" 6".repeat(30)}|{second}, 2{" 0".repeat(30)}"
  expect best(examples, [Cycle.of_numbers(0, 6)]).next()
    == "170000000004 of 1699999999996, 2{" 0".repeat(29)} 1"
}

test "the README's table is right" {
  expect best("IMG_998.jpg|IMG_999.jpg").later(2).join(", ") == "IMG_1000.jpg, IMG_1001.jpg"
  expect best("Row Y|Row Z").later(2).join(", ") == "Row AA, Row AB"
  expect best("A99|B00").later(2).join(", ") == "B01, B02"
  expect best("09:15|09:45|10:15").later(2).join(", ") == "10:45, 11:15"
  expect best("1-10|11-20").later(2).join(", ") == "21-30, 31-40"
  expect best("Nov 1 2024|Dec 1 2024", calendar).later(2).join(", ") == "Jan 1 2025, Feb 1 2025"
  expect best("Item 9").later(2).join(", ") == "Item 10, Item 11"
}
