// Tests that labels go on in the same way whether or not their accents are written apart.

import random
import series { Cycle }
import unicode
import ./helpers { no_cycles, offered, with_calendar }

test "an accent that's written apart from its letter doesn't hide what counts" {
  cafe = "Cafe\u{301}"
  expect with_calendar.best("{cafe}Q3|{cafe}Q4").next() == "{cafe}Q1"
  expect no_cycles.best("{cafe}AY|{cafe}AZ").next() == "{cafe}BA"
  expect no_cycles.best("{cafe}A").next() == "{cafe}B"
}

// What a place in a label has in each of three examples.
const places: List<List<Text>> = [
  ["é", "é", "é"],
  ["É", "É", "É"],
  ["Café", "Café", "Café"],
  ["ệ", "ệ", "ệ"],
  ["≠", "≠", "≠"],
  [" ", " ", " "],
  ["--", "--", "--"],
  ["x", "x", "x"],
  ["FY", "FY", "FY"],
  ["11", "11", "11"],
  ["8", "9", "10"],
  ["a", "b", "c"],
  ["AY", "AZ", "BA"],
  ["Q3", "Q4", "Q1"],
  ["Été", "Automne", "Hiver"],
]

const seasons: List<Text> = ["Printemps", "Été", "Automne", "Hiver"]

// Returns some labels of the winner and of the rival, with their accents joined again.
fn respelled_labels(examples: [Text], spell: fn(Str) -> Text) -> List<Text?> {
  cycles = [series.quarters, Cycle(seasons.map(name => spell(name)))]
  fit = series.infer(examples.map(example => spell(example)), cycles) catch _ { return [] }
  offered(fit).flat_map(found => {
    List.filled_by(12, at => found.label_at(at - 4).map(label => unicode.nfc(label)))
  })
}

test "both spellings of a label go on in the same way" (seed: u64) {
  var rng = random.new(seed)
  for count in [1, 1, 2, 2, 2, 3] {
    chosen = List.filled_by(1 + rng.below(6), _ => rng.below(places.size))
    examples = List.filled_by(count, at => chosen.map(place => places[place][at]).join(""))
    expect respelled_labels(examples, text => unicode.nfd(text))
      == respelled_labels(examples, text => copy text)
  }
}
