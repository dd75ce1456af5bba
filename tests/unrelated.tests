// Tests that words which have nothing to do with each other are never taken for a counter.

import series

const words: List<Text> = ["ant", "cat", "dog", "kiwi", "pear", "intro", "basics", "summary"]

// What's beside each word. It stays, moves, or changes as if the words carried into it or took its
// carry.
const neighbors: List<List<Text>> = [
  ["1", "1", "1", "1"],
  ["1", "2", "3", "4"],
  ["1", "1", "2", "2"],
  ["1", "2", "2", "3"],
  ["2", "2", "1", "1"],
  ["1", "2", "4", "5"],
  ["A", "B", "B", "C"],
  ["Q3", "Q4", "Q1", "Q2"],
  ["Q4", "Q1", "Q2", "Q3"],
]

test "different words are refused, whatever is beside them" {
  beside = each(neighbors)
  is_word_first = each(false, true)
  for count in 2..=4 {
    for chosen in orders_of(count) {
      examples = List.filled_by(count, at => {
        if is_word_first { "{chosen[at]} {beside[at]}" } else { "{beside[at]} {chosen[at]}" }
      })

      expect series.infer(examples, [series.quarters]) fails :nothing_fits
    }
  }
}

// Returns every list of `count` different words.
fn orders_of(count: Int) -> List<List<Text>> {
  if count == 0 { return [[]] }

  orders_of(count - 1).flat_map(chosen => {
    words.filter(word => not chosen.has(word)).map(word => chosen + [word])
  })
}
