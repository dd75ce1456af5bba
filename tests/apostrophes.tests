// Tests that a lone label keeps the words that an apostrophe joins, and that any other apostrophe
// is just punctuation.

import series { Cycle }
import unicode
import ./helpers { offered, with_calendar, with_cycles }

test "a lone label isn't counted by the words that an apostrophe joins" {
  label = each(
    "John's report",
    "John’s report",
    "André's report",
    "Andre\u{301}'s report",
    "O'Brien report",
    "Team A's notes",
  )
  expect with_calendar.best(label) fails :no_counter
}

test "a lone label with an apostrophe counts with what else it has" {
  expect with_calendar.best("Plan B for John's team").next() == "Plan C for John's team"
  expect with_calendar.best("John's report 7").next() == "John's report 8"
  expect with_calendar.rival(each("Plan B for John's team", "John's report 7")) is none

  // The O takes no carry, and the s doesn't count in place of the extension.
  expect with_calendar.rival("O'Brien Dec") is none
  expect with_calendar.best("John's song.mp3").next() == "John's song.mp4"
}

test "a quoted letter, a cycle's name and a second example still count beside an apostrophe" {
  expect with_calendar.best("Plan 'A'").next() == "Plan 'B'"
  expect with_calendar.best("May's report").next() == "June's report"
  expect with_cycles([Cycle(["A", "B"])]).best("Team A's notes").next() == "Team B's notes"
  expect with_calendar.best("Team A's notes|Team B's notes").next() == "Team C's notes"
  expect with_calendar.best("John's|John't").next() == "John'u"
}

type Word = Int where 0 <= it < 10
type Piece = Int where 0 <= it < 8

const apostrophes: List<Text> = ["'", "’"]

// Words that could count, and letters of other kinds, with their accents joined and apart.
const words: List<Text> = [
  "s",
  "O",
  "TV",
  "John",
  "é",
  "e\u{301}",
  "E\u{323}\u{302}",
  "Ж",
  "山",
  "か\u{3099}",
]

const non_letters: List<Text> = ["", " ", "7", "-", "'", "=\u{338}", "7\u{301}", "🙂"]

// What else a label can have. The cycles look for something to carry into.
const pieces: List<Text> = ["", "", "report", "B", "7", "2024", "Dec", "Q4"]

// Returns some labels of the winner and of the rival.
fn sampled_labels(examples: [Text]) -> List<Text?> {
  fit = series.infer(examples, series.calendar) catch _ { return [] }
  offered(fit).flat_map(found => { List.filled_by(16, at => found.label_at(at - 3)) })
}

// Returns those labels for examples that have `stand_in`, with `text` put back in its place.
fn sampled_with(examples: [Text], stand_in: Str, text: Str) -> List<Text?> {
  sampled_labels(examples).map(found => found.map(label => label.replace(stand_in, text)))
}

test "joined words are fixed text in a lone label, for the winner and the rival" (
  drawn_words: (Word, Word, Word?),
  around: (Piece, Piece),
) {
  apostrophe = each(apostrophes)
  var joined = words[drawn_words.0] + apostrophe + words[drawn_words.1]
  if drawn_words.2 is some(third) { joined.add(apostrophe + words[third]) }

  (before, after) = (pieces[around.0], pieces[around.1])
  plain = "x".repeat(unicode.grapheme_count(joined))
  expect sampled_labels(["{before} {joined} {after}"])
    == sampled_with(["{before} {plain} {after}"], plain, joined)
}

test "an apostrophe without a letter on each side is like a quotation mark" {
  (apostrophe, word, other) = (each(apostrophes), each(words), each(non_letters))
  quoted = each("{word}\"{other}", "{other}\"{word}")
  expect sampled_labels([quoted.replace("\"", apostrophe)])
    == sampled_with([quoted], "\"", apostrophe)
}

test "with two examples, any apostrophe is like a quotation mark" {
  (apostrophe, word) = (each(apostrophes), each(words))
  quoted: List<Text> =
    each(["A\"{word}", "B\"{word}"], ["{word}\"s", "{word}\"t"], ["A\"{word} Nov", "A\"{word} Dec"])
  expect sampled_labels(quoted.map(label => label.replace("\"", apostrophe)))
    == sampled_with(quoted, "\"", apostrophe)
}
