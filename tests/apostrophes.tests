// Tests that a lone label keeps the words that an apostrophe joins, and that any other apostrophe
// is just punctuation.

import series
import unicode
import ./helpers { offered }

type Word = Int where 0 <= it < 10
type Piece = Int where 0 <= it < 8

const apostrophes: List<Text> = ["'", "’"]

// Words that could count, and letters of other kinds, with their accents joined and apart.
const words: List<Text> = [
  "s",
  "O",
  "TV",
  "John",
  "é",
  "e\u{301}",
  "E\u{323}\u{302}",
  "Ж",
  "山",
  "か\u{3099}",
]

const non_letters: List<Text> = ["", " ", "7", "-", "'", "=\u{338}", "7\u{301}", "🙂"]

// What else a label can have. The cycles look for something to carry into.
const pieces: List<Text> = ["", "", "report", "B", "7", "2024", "Dec", "Q4"]

// Returns some labels of the winner and of the rival.
fn answer(examples: [Text]) -> List<Text?> {
  fit = series.infer(examples, series.calendar) catch _ { return [] }
  offered(fit).flat_map(found => { List.filled_by(16, at => found.label_at(at - 3)) })
}

// Returns the answer for examples that have `stand_in`, with `text` put back in its place.
fn answer_with(examples: [Text], stand_in: Str, text: Str) -> List<Text?> {
  answer(examples).map(found => found.map(label => label.replace(stand_in, text)))
}

test "joined words are fixed text in a lone label, for the winner and the rival" (
  drawn_words: (Word, Word, Word?),
  around: (Piece, Piece),
) {
  apostrophe = each(apostrophes)
  var joined = words[drawn_words.0] + apostrophe + words[drawn_words.1]
  if drawn_words.2 is some(third) { joined.add(apostrophe + words[third]) }

  (before, after) = (pieces[around.0], pieces[around.1])
  plain = "x".repeat(unicode.grapheme_count(joined))
  expect answer(["{before} {joined} {after}"])
    == answer_with(["{before} {plain} {after}"], plain, joined)
}

test "an apostrophe without a letter on each side is like a quotation mark" {
  (apostrophe, word, other) = (each(apostrophes), each(words), each(non_letters))
  quoted = each("{word}\"{other}", "{other}\"{word}")
  expect answer([quoted.replace("\"", apostrophe)]) == answer_with([quoted], "\"", apostrophe)
}

test "with two examples, any apostrophe is like a quotation mark" {
  (apostrophe, word) = (each(apostrophes), each(words))
  quoted: List<Text> =
    each(["A\"{word}", "B\"{word}"], ["{word}\"s", "{word}\"t"], ["A\"{word} Nov", "A\"{word} Dec"])
  expect answer(quoted.map(label => label.replace("\"", apostrophe)))
    == answer_with(quoted, "\"", apostrophe)
}
