// A series: one way to read the examples, as fixed texts with counters between them.

import big { Integer }
import ./counter { Counter }

// A label is texts[0], counters[0], texts[1] and so on, up to the last text. A text may be empty.
pub type Series {
  pub readonly texts: List<Text>,
  pub readonly counters: List<Counter>,
  pub readonly example_count: Size,
}
  where texts.size == counters.size + 1
    and has_every_neighbor(counters)
    and has_every_date(counters)

pub Series is Equal

// The series has only `available` labels in the direction that was asked for, because a number
// would go below 0, a letter before A or a date before year 1.
pub data RanOut { available: Int }

pub RanOut is Shown {
  fn text(self) -> Text { "the series runs out after {@available.with_noun("label")}" }
}

// Whether each carry has a counter to go into, and that counter doesn't carry straight back.
fn has_every_neighbor(counters: [Counter]) -> Bool {
  every i in 0..counters.size {
    match counters[i].carry {
      some(:left) => i > 0
      some(:right) => i + 1 < counters.size and counters[i + 1].carry != :left
      none => true
    }
  }
}

// Whether each weekday that follows a date has one, and turns a value into a day just as that does.
fn has_every_date(counters: [Counter]) -> Bool {
  every i in 0..counters.size {
    if counters[i].follows is some(at) {
      at < counters.size
        and counters[at].follows is none
        and counters[at].notation is :date(date)
        and counters[i].notation is :date(weekday)
        and weekday.unit == date.unit
    } else {
      true
    }
  }
}

pub fn assemble(
  take texts: List<Text>,
  take counters: List<Counter>,
  example_count: Size,
) -> Series {
  Series { texts, counters, example_count }
}

// Returns the label at any index. The first example is at 0, and the label before it is at -1.
// Returns none if the series has run out there.
pub fn Series.label_at(self, index: Int) -> Text? {
  // A label is the same fixed texts at every index, with only the counters between them.
  spec values = @values_at(index)
  claim if result is some(label) { label.bytes == @woven(values, @counters.size) }
  claim (result is none)
    == any i in 0..values.size { @counters[i].notation.write(values[i]) is none }

  // It runs out just where a number would go below 0 or a letter before A, and never in a range.
  claim (result is none) == any i in 0..values.size { values[i].value() < 0 }
  claim every i, counter in @counters {
    if counter.range is not none { values[i].value() >= 0 }
  }

  var label = copy @texts[0]
  for i, value in @values_at(index) {
    label.add(try @counters[i].notation.write(value))
    label.add(@texts[i + 1])
  }

  label
}

// Returns the label after the last example, or none if the series ends there.
pub fn Series.next(self) -> Text? { @label_at(@example_count) }

// Returns the label before the first example, or none if the series starts there.
pub fn Series.previous(self) -> Text? { @label_at(-1) }

// Returns the `count` labels after the last example, nearest first.
pub fn Series.later(self, count: Size) -> List<Text> fails RanOut {
  claim if succeeds {
    result.size == count and every i, label in result { @label_at(@example_count + i) == label }
  }

  claim if fails RanOut { available } {
    0 <= available < count
      and @label_at(@example_count + available) is none
      and every i in 0..available { @label_at(@example_count + i) is not none }
  }

  List.filled_by(count, i => @label_at(@example_count + i) else fail RanOut { available: i })
}

// Returns the `count` labels before the first example, nearest first.
pub fn Series.earlier(self, count: Size) -> List<Text> fails RanOut {
  claim if succeeds {
    result.size == count and every i, label in result { @label_at(-1 - i) == label }
  }

  claim if fails RanOut { available } {
    0 <= available < count
      and @label_at(-1 - available) is none
      and every i in 0..available { @label_at(-1 - i) is not none }
  }

  List.filled_by(count, i => @label_at(-1 - i) else fail RanOut { available: i })
}

// Returns how many counters have a step of their own.
pub fn Series.moving_count(self) -> Int {
  claim result == @counters.count(counter => counter.step.value() != 0)

  @counters.count(counter => counter.is_moving())
}

fn Series.values_at(self, index: Int) -> List<Integer> {
  claim result.size == @counters.size
  claim every i, value in result {
    if @counters[i].follows is some(date) {
      value.value() == result[date].value()
    } else {
      value.value() == @counters[i].value_after(index, @carried_into(i, index))
    }
  }

  // A number or a letter that doesn't carry never starts over.
  claim every i, counter in @counters {
    if counter.notation is not :names(_) and counter.carry is none and counter.follows is none {
      result[i].value()
        == counter.start.value() + counter.step.value() * index + @carried_into(i, index)
    }
  }

  var carried = List.filled(@counters.size, Integer.from_int(0))
  for i, counter in @counters {
    invariant carried.size == @counters.size
    invariant every j in 0..carried.size {
      carried[j].value() == if j <= i { @from_left(j, index) } else { 0 }
    }

    if counter.carry == :right {
      carried[i + 1] = counter.position_at(index, carried[i]).turns
    }
  }

  for i, counter in reverse @counters {
    invariant carried.size == @counters.size
    invariant every j in 0..carried.size {
      carried[j].value() == if j >= i - 1 { @carried_into(j, index) } else { @from_left(j, index) }
    }

    if counter.carry == :left {
      carried[i - 1] = carried[i - 1].add(counter.position_at(index, carried[i]).turns)
    }
  }

  List.filled_by(@counters.size, i => {
    at = @counters[i].follows else i
    @counters[at].position_at(index, carried[at]).value
  })
}

// Describes the series for a person, as in "{Q3 +1 in Q1..Q4, carries right} {2024}".
pub Series is Shown {
  fn text(self) -> Text {
    var text = copy @texts[0]
    for i, counter in @counters { text.add("\{{counter}}{@texts[i + 1]}") }
    text
  }
}

// The claims are written in terms of these definitions, which are never compiled.

// A label as far as the text after its first `count` counters.
spec fn Series.woven(self, values: [Integer], count: Int) -> [u8] {
  if count <= 0 or count > min(values.size, @counters.size) { return @texts[0].bytes }
  written = @counters[count - 1].notation.write(values[count - 1]) else return []
  @woven(values, count - 1) + written.bytes + @texts[count].bytes
}

// All that counter i's neighbors carry into it between the first example and `index`.
spec fn Series.carried_into(self, i: Int, index: Int) -> Int {
  @from_left(i, index) + @from_right(i, index)
}

spec fn Series.from_left(self, i: Int, index: Int) -> Int {
  if not (0 < i < @counters.size) or @counters[i - 1].carry != :right { return 0 }
  @counters[i - 1].turns_after(index, @from_left(i - 1, index))
}

spec fn Series.from_right(self, i: Int, index: Int) -> Int {
  decreases @counters.size - i

  if not (0 <= i < @counters.size - 1) or @counters[i + 1].carry != :left { return 0 }
  @counters[i + 1].turns_after(index, @from_right(i + 1, index))
}
