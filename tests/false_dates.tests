// Tests that turning dates on does no harm to a label that only seems to have one, since the number
// that would begin it belongs to the text before. None of this depends on the model's rules.

import random
import series { Cycle, DateOrder, Fit }
import time
import ./helpers { pick, written }

// What follows a number to make it look like the start of a date, in strftime's codes.
const named_tails: List<Text> = [" %b %Y", " %B %Y", "-%b-%Y", "-%B-%Y"]
const digit_tails: List<Text> = ["/%m/%Y", ".%-m.%Y", "-%m-%Y", "_%-m_%Y"]

// The rest of a label. Its weekdays are right for the false date.
const frames: List<Text> = ["*", "*", "Store 1234 *", "%a *", "* (%A)", "*.pdf", "7-%A, * B"]

fn answer(examples: [Text], cycles: [Cycle], order: DateOrder?) -> Fit? {
  series.infer(examples, cycles, order) catch _ { none }
}

// Returns labels that have one of the leads, then a number from 1 to 12, and then the tail.
fn drawn_labels(edit rng: random.Rng, leads: [Text], width: Size, tail: Str) -> List<Text> {
  frame = pick(edit rng, frames)
  (day, day_step) = (rng.below(12), pick(edit rng, [0, 1, 1, -1]))
  (month, month_step) = (rng.below(12), pick(edit rng, [0, 1, 3]))
  List.filled_by(1 + rng.below(4), at => {
    number = 1 + (day + at * day_step).floor_mod(12)
    date = time.Date { year: 2024, month: 1, day: number }.plus_months(month + at * month_step)
      else panic("it's near")
    pattern = frame.replace("*", "{leads[number % leads.size]}{number.zero_pad(width)}{tail}")
    written(pattern, date)
  })
}

// What a cycle's names have before their numbers, in turn.
const name_leads: List<List<Text>> = [
  ["Q"],
  ["Term "],
  ["Sprint"],
  ["#"],
  ["Mon "],
  ["3."],
  ["Année scolaire n°"],
  ["第"],
  ["Term ", "Half Term "],
]

test "a label with a cycle's name for a date's first number goes on as with dates off" (seed: u64) {
  (leads, order) = (each(name_leads), each(DateOrder.all))
  var rng = random.new(seed)
  width = 1 + rng.below(2)
  own = Cycle(List.filled_by(12, at => "{leads[(at + 1) % leads.size]}{(at + 1).zero_pad(width)}"))
  cycles = pick(edit rng, [[own], series.calendar + [own], [own] + series.calendar])
  examples = drawn_labels(edit rng, leads, width, pick(edit rng, named_tails + digit_tails))
  expect answer(examples, cycles, order) == answer(examples, cycles, none)
}

fn drawn_short_word(edit rng: random.Rng) -> Text {
  (first, second) = ("{Char(u8('A' + rng.below(26)))}", "{Char(u8('a' + rng.below(26)))}")
  word = pick(edit rng, [first, first + second])
  pick(edit rng, [word, word.lower_ascii(), word.upper_ascii()])
}

test "a label with a code's number before a month's name goes on as with dates off" (seed: u64) {
  (cycles, order) = (each(series.calendar, [series.short_months], []), each(DateOrder.all))
  var rng = random.new(seed)
  before = pick(edit rng, ["", "", "Budget ", "12", "第", "d’"])
  leads = List.filled_by(pick(edit rng, [1, 1, 2]), _ => before + drawn_short_word(edit rng))
  width = 1 + rng.below(2)
  examples = drawn_labels(edit rng, leads, width, pick(edit rng, named_tails))
  expect answer(examples, cycles, order) == answer(examples, cycles, none)
}

// Returns the label of a period that's so many months long, with the real date that it ends on.
fn account(name: Str, period: Int, length: Int) -> Text {
  end = time.Date { year: 2023, month: 12, day: 31 }.plus_months((period + 1) * length)
    else panic("it's near")
  "{name} {series.short_months.names[end.month - 1]} {end.year} due {end}"
}

test "periods that a cycle names go on as they were meant to, beside a real date" {
  periods = each(series.quarters, Cycle(["Term 1", "Term 2", "Term 3"]))
  (first, count, order) = (each(0..4), each(2..=5), each(DateOrder.all))
  labels = List.filled_by(30, at => {
    account(periods.names[(first + at) % periods.size()], first + at, 12 / periods.size())
  })

  found = series.infer(labels[..count], series.calendar + [periods], order).best()
  expect found.later(30 - count) == labels[count..]
}

test "numbered periods go on as they were meant to, beside a real date" {
  (code, width) = (each("P", "v", "Wk", "ReportFY"), each(1, 2))
  (length, count) = (each(1, 3), each(3..=5))
  labels = List.filled_by(30, at => account("{code}{(at + 1).zero_pad(width)}", at, length))
  found = series.infer(labels[..count], series.calendar, :day_first).best()
  expect found.later(30 - count) == labels[count..]
}
