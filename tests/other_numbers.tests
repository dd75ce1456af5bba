// Tests that a number which isn't a year stays as it is, in a label that has several cycles and a
// year.

import random
import series { Cycle }
import ./helpers { pick, with_calendar, with_cycles, with_dates }

test "a store's number stays when there's a cycle on each side of the year" {
  (setup, end) = (each(with_calendar, with_dates), each("", " v2"))
  found = setup.fit("Store 1234 Q3 2024 (Jul-Sep){end}|Store 1234 Q4 2024 (Oct-Dec){end}")
  expect found.best().next() == "Store 1234 Q1 2025 (Jan-Mar){end}"
  expect found.best().label_at(-3) == "Store 1234 Q4 2023 (Oct-Dec){end}"
  expect found is :ambiguous(_, _)
}

test "nor does a flat's or an account's number take a second cycle's carry" {
  setup = each(with_calendar, with_dates)
  expect setup.after("Flat 12 rent Oct 2024, due Nov|Flat 12 rent Nov 2024, due Dec", 2)
    == "Flat 12 rent Dec 2024, due Jan|Flat 12 rent Jan 2025, due Feb"
  expect setup.after("Sep 2024 Q3 Acct 40010|Dec 2024 Q4 Acct 40010") == "Mar 2025 Q1 Acct 40010"
  expect setup.after("Store 1234 Jul-Sep 2024|Store 1234 Oct-Dec 2024") == "Store 1234 Jan-Mar 2025"
}

test "a quarter that can't reach the year, a second year and a carry that's shown still count" {
  setup = each(with_calendar, with_dates)
  expect setup.after("FY24 Q3 Mar 2024|FY24 Q4 Jun 2024") == "FY25 Q1 Sep 2024"
  expect setup.after("Nov 2024 - Nov 2025|Dec 2024 - Dec 2025") == "Jan 2025 - Jan 2026"
  expect setup.best("Vol 7 Nov/Dec 2024|Vol 8 Jan/Feb 2025").later(6).last() == "Vol 9 Jan/Feb 2026"
}

test "a day doesn't keep its month from the year" {
  expect with_calendar.after("Oct 15, 2024 - Nov 15|Nov 15, 2024 - Dec 15")
    == "Dec 15, 2024 - Jan 15"
}

test "a number that's spared isn't handed to a quarter that can't reach the year" {
  expect with_calendar.after("Q3 of 1234 Jul-Sep 2024|Q4 of 1234 Oct-Dec 2024")
    == "Q1 of 1234 Jan-Mar 2025"
  expect with_calendar.after("24 Q3 1234 Jul-Sep 2024|24 Q4 1234 Oct-Dec 2024")
    == "25 Q1 1234 Jan-Mar 2025"
}

test "another number doesn't lead a moving year to take a carry that another cycle gives it" {
  expect with_calendar.after("Mar Q4 2024 Sat page 7|Apr Q1 2025 Sun page 7")
    == "May Q2 2025 Mon page 7"
}

test "the reading that moves the number is still a rival" {
  expect with_calendar.fit("Vol 7 Jul/Aug 2024|Vol 7 Sep/Oct 2024") is :ambiguous(best, rival)
    and best.later(2).last() == "Vol 7 Jan/Feb 2025"
    and rival.later(2).last() == "Vol 8 Jan/Feb 2025"
}

test "the README's limits on several cycles are right" {
  expect with_calendar.after("Vol 7 Sep/Oct 2024|Vol 7 Nov/Dec 2024") == "Vol 7 Jan/Feb 2025"
  expect with_calendar.after("Store 1234 Q3 Sep 2024|Store 1234 Q4 Dec 2024")
    == "Store 1235 Q1 Mar 2025"
  expect with_calendar.after("Store 1234 Jul-Sep 2024|Store 1234 Oct-Dec 2025")
    == "Store 1235 Jan-Mar 2026"
  expect with_calendar.after("FY2025 Q1 (Oct-Dec)|FY2025 Q2 (Jan-Mar)") == "FY2025 Q2 (Apr-Jun)"

  cycles = series.calendar + [Cycle(["Alice", "Bob", "Carol"]), Cycle.of_numbers(0, 59, 2)]
  for (examples, next) in [
    ("Jan 2024 Alice|Feb 2024 Bob|Mar 2024 Carol", "Apr 2025 Alice"),
    ("Store 12 Nov 2024|Store 12 Dec 2024", "Store 13 Jan 2024"),
    ("IMG_58.jpg|IMG_59.jpg", "IMG_00.jpg"),
  ] {
    expect with_cycles(cycles).best(examples).next() == next
  }
}

// One word of a label in each example. A number may be put beside it if it's a month, the year or a
// cycle next to the year, and a day after a month that doesn't start over in the examples.
data Part { words: List<Text>, may_have_day: Bool, may_have_number: Bool }

// Returns a year with up to two cycles on each side. One that's next to it turns it.
fn drawn_parts(edit rng: random.Rng, cycles: [Cycle], count: Size) -> List<Part> {
  (before, after) = pick(edit rng, [(1, 1), (1, 1), (2, 0), (0, 2), (2, 1), (1, 2), (2, 2)])
  turner = if before > 0 { before - 1 } else { 1 }
  var parts = List<Part>(), years = List<Text>()
  for at in 0..=before + after {
    names = pick(edit rng, cycles).names
    (first, step) = (rng.below(names.size), if names.size == 12 { 1 + rng.below(3) } else { 1 })
    if at == turner {
      years = List.filled_by(count, i => "{2024 + (first + step * i) / names.size}")
    }

    parts.push(Part {
      words: List.filled_by(count, i => names[(first + step * i) % names.size]),
      may_have_day: names.size == 12 and first + step * (count - 1) < 12,
      may_have_number: names.size == 12 or (at - before).abs() == 1,
    })
  }

  parts[before] = Part { words: years, may_have_day: false, may_have_number: true }
  parts
}

test "a label with a year and several cycles goes on as it does without its other numbers" (
  seed: u64,
) {
  var rng = random.new(seed)
  cycles: List<Cycle> = each(
    [series.short_months, series.quarters],
    [series.months, series.quarters, series.short_weekdays],
    [series.short_months, Cycle(["Alice", "Bob", "Carol"])],
  )

  count = 2 + rng.below(2)
  parts = drawn_parts(edit rng, cycles, count)

  // Each # stands for a number with the space before it, and % for a day after a month.
  var examples = List<Text>.filled(count, if parts[0].may_have_number { "Store# " } else { "" })
  has_days = parts.count(part => not part.may_have_day) == 1
  for part in parts {
    day = if has_days and part.may_have_day and rng.below(2) == 0 { "%" } else { "" }
    gap = pick(edit rng, [" ", ", ", " - ", ", due "])
    for at, edit example in examples { example.add("{part.words[at]}{day}{gap}") }
  }

  end = if parts[parts.size - 1].may_have_number { "page#" } else { "" }
  number = pick(edit rng, [" 7", " 12", " 365", " 1234", " 40010"])
  marked: List<Text> = examples.map(example => example + end)
  plain = series.infer(marked.map(label => label.replace("#", "").replace("%", "")), cycles).best()

  // One cycle may seem to turn another, as in "Q3 2024, Q4" and "Q4 2024, Q1", and not the year.
  if not plain.counters.any(counter => counter.start.to_int() == 2024 and not counter.is_moving()) {
    return
  }

  numbered: List<Text> = marked.map(label => label.replace("#", number).replace("%", " 15"))
  found = series.infer(numbered, cycles).best()
  for index in -30..30 {
    label = found.label_at(index) else panic("it has run out at {index}")
    bare = label.replace("Store{number}", "Store").replace("page{number}", "page")
    expect bare.replace(" 15", "") == plain.label_at(index)
  }
}
