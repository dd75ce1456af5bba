// Tests that words which have nothing to do with each other are never taken for a counter.

import series
import ./helpers { no_cycles }

test "two unrelated words aren't a series, but a third example can confirm a long step" {
  expect no_cycles.best("cat|dog") fails :nothing_fits
  expect no_cycles.best("AA|BB") fails :nothing_fits
  expect no_cycles.best("AA|BA").next() == "CA"
  expect no_cycles.best("AA|BB|CC").next() == "DD"
}

test "a third word confirms nothing if it only gives the size of a range" {
  expect no_cycles.best("Ch 1 intro|Ch 1 summary|Ch 2 basics") fails :nothing_fits
  expect no_cycles.best("1 cat|1 dog|2 ant") fails :nothing_fits

  // It does confirm the step if it comes back to the first word, or uses up the letters' width.
  expect no_cycles.after("1 am|1 pm|2 am", 3) == "2 pm|3 am|3 pm"
  expect no_cycles.after("1-YA|1-ZB|2-AC", 3) == "2-BD|2-CE|2-DF"
  expect no_cycles.best("1-BA|1-DA|2-AA|2-CA").next() == "2-EA"
}

const words: List<Text> = ["ant", "cat", "dog", "kiwi", "pear", "intro", "basics", "summary"]

// What's beside each word. It stays, moves, or changes as if the words carried into it or took its
// carry.
const neighbors: List<List<Text>> = [
  ["1", "1", "1", "1"],
  ["1", "2", "3", "4"],
  ["1", "1", "2", "2"],
  ["1", "2", "2", "3"],
  ["2", "2", "1", "1"],
  ["1", "2", "4", "5"],
  ["A", "B", "B", "C"],
  ["Q3", "Q4", "Q1", "Q2"],
  ["Q4", "Q1", "Q2", "Q3"],
]

test "different words are refused, whatever is beside them" {
  beside = each(neighbors)
  is_word_first = each(false, true)
  for count in 2..=4 {
    for chosen in orders_of(count) {
      examples = List.filled_by(count, at => {
        if is_word_first { "{chosen[at]} {beside[at]}" } else { "{beside[at]} {chosen[at]}" }
      })

      expect series.infer(examples, [series.quarters]) fails :nothing_fits
    }
  }
}

// Returns every list of `count` different words.
fn orders_of(count: Int) -> List<List<Text>> {
  if count == 0 { return [[]] }

  orders_of(count - 1).flat_map(chosen => {
    words.filter(word => not chosen.has(word)).map(word => chosen + [word])
  })
}
