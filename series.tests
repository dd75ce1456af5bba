// Labels are written with | between them.
fn labels(text: Str) -> List<Text> { text.split('|').map(label => copy label) }

fn best(examples: Str, cycles: [Cycle] = []) -> Series { infer(labels(examples), cycles) }

fn after(examples: Str, cycles: [Cycle] = []) -> Text { best(examples, cycles).later(3).join("|") }

fn before(examples: Str, cycles: [Cycle] = []) -> Text {
  best(examples, cycles).earlier(3).join("|")
}

test "a number keeps its step, its padding and the text around it" {
  expect after("IMG_007.jpg|IMG_008.jpg") == "IMG_009.jpg|IMG_010.jpg|IMG_011.jpg"
  expect after("v2 part 5 of 90|v2 part 10 of 90")
    == "v2 part 15 of 90|v2 part 20 of 90|v2 part 25 of 90"
  expect after("T-40|T-30") == "T-20|T-10|T-0"
  expect before("Page 11|Page 12") == "Page 10|Page 9|Page 8"
  expect after("101|100|099") == "098|097|096"
  expect after("第8章|第9章") == "第10章|第11章|第12章"
}

test "a number widens instead of wrapping" {
  expect after("A98|A99") == "A100|A101|A102"
  expect after("08|53") == "98|143|188"
  expect after("1.8|1.9") == "1.10|1.11|1.12"
  expect best("99999999999999999998|99999999999999999999").next() == "100000000000000000000"
}

test "letters count like a spreadsheet's columns" {
  expect after("Row X|Row Y") == "Row Z|Row AA|Row AB"
  expect after("1a|1c") == "1e|1g|1i"
  expect after("AY|AZ") == "BA|BB|BC"
  expect after("filey|filez") == "fileaa|fileab|fileac"
  expect best("A|B").previous() is none
}

test "two unrelated words aren't a series, but a third example can confirm a long step" {
  expect best("cat|dog") fails :nothing_fits
  expect best("AA|BB") fails :nothing_fits
  expect best("AA|BA").next() == "CA"
  expect best("AA|BB|CC").next() == "DD"
}

test "a cycle goes around" {
  expect after("Fri|Sat", calendar) == "Sun|Mon|Tue"
  expect before("January|April", calendar) == "October|July|April"
  expect after("Feb|Jan", calendar) == "Dec|Nov|Oct"
  expect after("Q3|Q4", calendar) == "Q1|Q2|Q3"
  expect after("Q3|Q4") == "Q5|Q6|Q7"
  expect after("Q4|Q5", calendar) == "Q6|Q7|Q8"
}

test "the cycle that's listed first settles a tie" {
  (seasons, moves) = (Cycle(["spring", "fall", "rest"]), Cycle(["spring", "fall", "land"]))
  expect best("spring|fall", [seasons, moves]).next() == "rest"
  expect best("spring|fall", [moves, seasons]).next() == "land"
}

test "several counters can move at once" {
  expect after("A1|B3") == "C5|D7|E9"
  expect after("1-10|11-20") == "21-30|31-40|41-50"
  expect after("Fri 4|Sat 5", calendar) == "Sun 6|Mon 7|Tue 8"
  expect best("A1|B3").moving_count() == 2
}

test "a repeated label goes on repeating, since that moves no counter" {
  expect after("Q1|Q1", calendar) == "Q1|Q1|Q1"
  expect after("|") == "||"
}

test "labels that make no series are refused" {
  expect infer([]) fails :no_examples
  expect best(each("1|2|4", "1|1|2", "Part 1|Page 2", "01|2", "1|", "Jan|Feb")) fails :nothing_fits
  expect best("Jan|Feb|Apr", calendar) fails :nothing_fits
  expect "{NoSeries.no_examples}" == "a series needs at least one example"
  expect "{NoSeries.nothing_fits}" == "no series gives these labels in this order"
}
