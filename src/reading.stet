// A series: one way to read the examples, as fixed texts with counters between them.

import big { Integer }
import ./counter { Counter }

// A label is texts[0], counters[0], texts[1] and so on, up to the last text. A text may be empty.
pub type Series {
  pub readonly texts: List<Text>,
  pub readonly counters: List<Counter>,
  pub readonly example_count: Size,
} where texts.size == counters.size + 1 and has_every_neighbor(counters)

pub Series is Equal

// The series has only `available` labels in the direction that was asked for, because a number
// would go below 0 or a letter before A.
pub data RanOut { available: Int }

pub RanOut is Shown {
  fn text(self) -> Text { "the series runs out after {@available.with_noun("label")}" }
}

// Whether each carry has a counter to go into, and that counter doesn't carry straight back.
fn has_every_neighbor(counters: [Counter]) -> Bool {
  every i in 0..counters.size {
    match counters[i].carry {
      some(:left) => i > 0
      some(:right) => i + 1 < counters.size and counters[i + 1].carry != :left
      none => true
    }
  }
}

pub fn assemble(
  take texts: List<Text>,
  take counters: List<Counter>,
  example_count: Size,
) -> Series {
  Series { texts, counters, example_count }
}

// Returns the label at any index. The first example is at 0, and the label before it is at -1.
// Returns none if the series has run out there.
pub fn Series.label_at(self, index: Int) -> Text? {
  var label = copy @texts[0]
  for i, value in @values_at(index) {
    label.add(try @counters[i].notation.write(value))
    label.add(@texts[i + 1])
  }

  label
}

// Returns the label after the last example, or none if the series ends there.
pub fn Series.next(self) -> Text? { @label_at(@example_count) }

// Returns the label before the first example, or none if the series starts there.
pub fn Series.previous(self) -> Text? { @label_at(-1) }

// Returns the `count` labels after the last example, nearest first.
pub fn Series.later(self, count: Size) -> List<Text> fails RanOut {
  List.filled_by(count, i => @label_at(@example_count + i) else fail RanOut { available: i })
}

// Returns the `count` labels before the first example, nearest first.
pub fn Series.earlier(self, count: Size) -> List<Text> fails RanOut {
  List.filled_by(count, i => @label_at(-1 - i) else fail RanOut { available: i })
}

// Returns how many counters have a step of their own.
pub fn Series.moving_count(self) -> Int { @counters.count(counter => counter.is_moving()) }

fn Series.values_at(self, index: Int) -> List<Integer> {
  var carried = List.filled(@counters.size, Integer.from_int(0))
  for i, counter in @counters {
    if counter.carry == :right {
      carried[i + 1] = counter.position_at(index, carried[i]).turns
    }
  }

  for i, counter in reverse @counters {
    if counter.carry == :left {
      carried[i - 1] = carried[i - 1].add(counter.position_at(index, carried[i]).turns)
    }
  }

  List.filled_by(@counters.size, i => @counters[i].position_at(index, carried[i]).value)
}

// Describes the series for a person, as in "{Q3 +1 in Q1..Q4, carries right} {2024}".
pub Series is Shown {
  fn text(self) -> Text {
    var text = copy @texts[0]
    for i, counter in @counters { text.add("\{{counter}}{@texts[i + 1]}") }
    text
  }
}
