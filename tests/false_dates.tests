// Tests that turning dates on does no harm to a label that only seems to have one, since the number
// that would begin it belongs to the text before. None of this depends on the model's rules.

import random
import series { Cycle, DateOrder, Fit }
import time
import ./helpers { pick, with_dates, written }

test "the number of a quarter doesn't begin a date" {
  order = each(DateOrder.all)
  ends = with_dates.in_order(order).best("Q1 Mar 2024|Q2 Jun 2024|Q3 Sep 2024")
  expect ends.later(2) == ["Q4 Dec 2024", "Q1 Mar 2025"] and ends.previous() == "Q4 Dec 2023"

  starts = with_dates.in_order(order).best("Q1 Jan 2024|Q2 Apr 2024|Q3 Jul 2024|Q4 Oct 2024")
  expect starts.next() == "Q1 Jan 2025"
  expect with_dates.after("Q4 Dec 2024") == "Q4 Jan 2025"
  expect with_dates.after("Store 1234 Q4 Dec 2024") == "Store 1234 Q4 Jan 2025"
}

test "the number that ends a name in a cycle of the caller's doesn't begin a date" {
  with_terms = with_dates.adding([Cycle(["Term 1", "Term 2", "Term 3"])])
  expect with_terms.after("Term 1 Jan 2024|Term 2 May 2024|Term 3 Sep 2024") == "Term 1 Jan 2025"
}

test "a date after a name, or one whose day is a whole name, is still a date" {
  expect with_dates.after("Q1 31 Mar 2024|Q2 30 Jun 2024", 2) == "Q3 30 Sep 2024|Q4 31 Dec 2024"

  days = Cycle.of_numbers(1, 31, 2)
  expect with_dates.using(each(series.calendar, []) + [days]).after("28 Feb 2024|29 Feb 2024")
    == "1 Mar 2024"
}

test "a name only hides a date if it's one cycle's in every example, and starts where a name may" {
  (first, second) = (Cycle(["Lot 30", "x"]), Cycle(["Lot 31", "x"]))
  lots = "Lot 30 Jan 2024|Lot 31 Jan 2024"
  expect with_dates.using([Cycle(["Lot 30", "Lot 31"])]).after(lots) == "Lot 30 Jan 2025"
  expect with_dates.using(each([first], [second], [first, second])).after(lots) == "Lot 1 Feb 2024"
  expect with_dates.after("FAQ4 Dec 2024") == "FAQ5 Dec 2024"

  // A name may follow a stem, but not fewer shared letters.
  parts = [Cycle(["a30", "b31"])]
  expect with_dates.using(parts).after("filea30 Jan 2024|fileb31 Jan 2024") == "filea30 Jan 2025"
  expect with_dates.using(parts).after("fia30 Jan 2024|fib31 Jan 2024") == "fic1 Feb 2024"
}

test "a name hides no date that begins with its year or a month's name" {
  expect with_dates.using([Cycle(["FY2024", "FY2025"])]).after("FY2024-12") == "FY2025-01"
  expect with_dates.using([Cycle(["Dec 30", "Dec 31"])]).after("Dec 31 2024") == "Jan 1 2025"
}

test "a number after one or two letters isn't the day before a month's name" {
  expect with_dates.after("P1 Jan 2024|P2 Feb 2024") == "P3 Mar 2024"
  expect with_dates.after("P01 Jan 2024|P02 Feb 2024|P03 Mar 2024") == "P04 Apr 2024"
  expect with_dates.after("P1-Jan-2024|P2-Feb-2024") == "P3-Mar-2024"
  expect with_dates.after("Budget v2 Dec 2024") == "Budget v2 Jan 2025"
  expect with_dates.after("FY25 Nov 2024|FY25 Dec 2024") == "FY25 Jan 2025"
  expect with_dates.rival("FY25 Nov 2024|FY25 Dec 2024")?.next() == "FY26 Jan 2024"
  expect with_dates.after("P1 Jan 2024 due 2024-01-31|P2 Feb 2024 due 2024-02-29", 2)
    == "P3 Mar 2024 due 2024-03-31|P4 Apr 2024 due 2024-04-30"
  expect with_dates.using(each(series.calendar, [])).after("WE21-Jan-2024|WE28-Jan-2024")
    == "WE35-Jan-2024"
}

test "letters only hide a date if one or two touch its day, and a month's name follows" {
  for (examples, next) in [
    ("Report30-Jan-2024.pdf|Report31-Jan-2024.pdf", "Report1-Feb-2024.pdf"),
    ("WE21.01.2024|WE28.01.2024", "WE04.02.2024"),
    ("D20240130|D20240131", "D20240201"),
    ("WE 21-Jan-2024|WE 28-Jan-2024", "WE 4-Feb-2024"),
    ("WEJan 21 2024|WEJan 28 2024", "WEFeb 4 2024"),
    ("DUE31 Jan 2024", "DUE1 Feb 2024"),
    ("é31 Jan 2024", "é1 Feb 2024"),
    ("e\u{301}a31 Jan 2024", "e\u{301}a1 Feb 2024"),
    ("ZZ30 Jan 2024|AAA31 Jan 2024", "AAB1 Feb 2024"),
  ] {
    expect with_dates.after(examples) == next
  }
}

test "a number that's a name's in one example and a code's in another still begins a date" {
  expect with_dates.using([Cycle(["AAA31", "x"])]).after("ZZ30 Jan 2024|AAA31 Jan 2024")
    == "AAB1 Feb 2024"
}

test "a false date takes no weekday from a real one, and hides no date that overlaps it" {
  periods = [Cycle(["Mon 1", "Mon 2"])]
  expect with_dates.using(periods)
      .best("2024-01-08 - Mon 1 Jan 2024|2024-01-15 - Mon 1 Jan 2024").texts
    == ["", " 1 Jan 2024"]
  expect with_dates.after("Q1 Mar 2024-03-30|Q1 Mar 2024-03-31") == "Q1 Mar 2024-04-01"
}

test "an underscore can join a false date's year to the next date's day, and a space can't" {
  expect with_dates.after("Q1 Jan 2024_11.01.2024|Q1 Jan 2024_12.01.2024")
    == "Q1 Jan 2025_01.01.2024"
  expect with_dates.after("Q1 Jan 2024 11.01.2024|Q1 Jan 2024 12.01.2024")
    == "Q1 Jan 2024 13.01.2024"
}

// What follows a number to make it look like the start of a date, in strftime's codes.
const named_tails: List<Text> = [" %b %Y", " %B %Y", "-%b-%Y", "-%B-%Y"]
const digit_tails: List<Text> = ["/%m/%Y", ".%-m.%Y", "-%m-%Y", "_%-m_%Y"]

// The rest of a label. Its weekdays are right for the false date.
const frames: List<Text> = ["*", "*", "Store 1234 *", "%a *", "* (%A)", "*.pdf", "7-%A, * B"]

fn fit_if_any(examples: [Text], cycles: [Cycle], order: DateOrder?) -> Fit? {
  series.infer(examples, cycles, order) catch _ { none }
}

// Returns labels that have one of the leads, then a number from 1 to 12, and then the tail.
fn drawn_labels(edit rng: random.Rng, leads: [Text], width: Size, tail: Str) -> List<Text> {
  frame = pick(edit rng, frames)
  (day, day_step) = (rng.below(12), pick(edit rng, [0, 1, 1, -1]))
  (month, month_step) = (rng.below(12), pick(edit rng, [0, 1, 3]))
  List.filled_by(1 + rng.below(4), at => {
    number = 1 + (day + at * day_step).floor_mod(12)
    date = time.Date { year: 2024, month: 1, day: number }.plus_months(month + at * month_step)
      else panic("it's near")
    pattern = frame.replace("*", "{leads[number % leads.size]}{number.zero_pad(width)}{tail}")
    written(pattern, date)
  })
}

// What a cycle's names have before their numbers, in turn.
const name_leads: List<List<Text>> = [
  ["Q"],
  ["Term "],
  ["Sprint"],
  ["#"],
  ["Mon "],
  ["3."],
  ["Année scolaire n°"],
  ["第"],
  ["Term ", "Half Term "],
]

test "a label with a cycle's name for a date's first number goes on as with dates off" (seed: u64) {
  (leads, order) = (each(name_leads), each(DateOrder.all))
  var rng = random.new(seed)
  width = 1 + rng.below(2)
  own = Cycle(List.filled_by(12, at => "{leads[(at + 1) % leads.size]}{(at + 1).zero_pad(width)}"))
  cycles = pick(edit rng, [[own], series.calendar + [own], [own] + series.calendar])
  examples = drawn_labels(edit rng, leads, width, pick(edit rng, named_tails + digit_tails))
  expect fit_if_any(examples, cycles, order) == fit_if_any(examples, cycles, none)
}

fn drawn_short_word(edit rng: random.Rng) -> Text {
  (first, second) = ("{Char(u8('A' + rng.below(26)))}", "{Char(u8('a' + rng.below(26)))}")
  word = pick(edit rng, [first, first + second])
  pick(edit rng, [word, word.lower_ascii(), word.upper_ascii()])
}

test "a label with a code's number before a month's name goes on as with dates off" (seed: u64) {
  (cycles, order) = (each(series.calendar, [series.short_months], []), each(DateOrder.all))
  var rng = random.new(seed)
  before = pick(edit rng, ["", "", "Budget ", "12", "第", "d’"])
  leads = List.filled_by(pick(edit rng, [1, 1, 2]), _ => before + drawn_short_word(edit rng))
  width = 1 + rng.below(2)
  examples = drawn_labels(edit rng, leads, width, pick(edit rng, named_tails))
  expect fit_if_any(examples, cycles, order) == fit_if_any(examples, cycles, none)
}

// Returns the label of a period that's so many months long, with the real date that it ends on.
fn account(name: Str, period: Int, length: Int) -> Text {
  end = time.Date { year: 2023, month: 12, day: 31 }.plus_months((period + 1) * length)
    else panic("it's near")
  "{name} {series.short_months.names[end.month - 1]} {end.year} due {end}"
}

test "periods that a cycle names go on as they were meant to, beside a real date" {
  periods = each(series.quarters, Cycle(["Term 1", "Term 2", "Term 3"]))
  (first, count, order) = (each(0..4), each(2..=5), each(DateOrder.all))
  labels = List.filled_by(30, at => {
    account(periods.names[(first + at) % periods.size()], first + at, 12 / periods.size())
  })

  found = series.infer(labels[..count], series.calendar + [periods], order).best()
  expect found.later(30 - count) == labels[count..]
}

test "numbered periods go on as they were meant to, beside a real date" {
  (code, width) = (each("P", "v", "Wk", "ReportFY"), each(1, 2))
  (length, count) = (each(1, 3), each(3..=5))
  labels = List.filled_by(30, at => account("{code}{(at + 1).zero_pad(width)}", at, length))
  found = series.infer(labels[..count], series.calendar, :day_first).best()
  expect found.later(30 - count) == labels[count..]
}
