// Tests that one ready-made cycle going around leaves the names of the others alone, wherever they
// are in a label, unless the examples show otherwise.

import random
import series { Cycle }
import ./helpers { pick, shifts }

// What else a label can have, in each of three examples.
const other_parts: List<List<Text>> = [
  ["2024", "2024", "2024"],
  ["2024", "2025", "2026"],
  ["1234", "1234", "1234"],
  ["15", "15", "15"],
  ["B", "B", "B"],
  ["rota", "rota", "rota"],
]

// The calendar as it comes, as a caller might type it, and beside a cycle that has the 4 of Q4.
fn cycle_lists() -> List<List<Cycle>> {
  var typed = List<Cycle>()
  for cycle in series.calendar { typed.push(Cycle(cycle.names)) }
  [series.calendar, typed, series.calendar + [Cycle.of_numbers(1, 12)]]
}

test "a name that never changes is passed like a word that isn't a name" (seed: u64) {
  var rng = random.new(seed)
  for cycles in cycle_lists() {
    turning = pick(edit rng, series.calendar).names
    name = pick(edit rng, pick(edit rng, series.calendar).names)
    (first, step) = (rng.below(turning.size), pick(edit rng, [1, 2, -1]))
    word = "x".repeat(name.size)
    var parts = List.filled_by(rng.below(4), _ => pick(edit rng, other_parts))
    parts.extend(List.filled(1 + rng.below(2), List.filled(3, word)))
    parts.push(List.filled_by(3, at => turning[(first + step * at).floor_mod(turning.size)]))
    rng.shuffle(edit parts)

    plain = List.filled_by(2 + rng.below(2), at => parts.map(part => part[at]).join(" "))
    expected = series.infer(plain, cycles).best()
    found = series.infer(plain.map(label => label.replace(word, name)), cycles).best()

    // Only a month's carry passes a digit, so a quarter may stop any other.
    may_stop_carry = series.quarters.names.has(name) and turning.size != 12
    for index in -30..30 {
      if not may_stop_carry {
        expect found.label_at(index) == expected.label_at(index)?.replace(word, name)
      }

      label = found.label_at(index) else continue
      for at, part in parts {
        if part[0] == word { expect label.words().get(at) == name }
      }
    }
  }
}

test "just one of a lone label's names ever changes" (seed: u64) {
  var rng = random.new(seed)
  for cycles in cycle_lists() {
    names = List.filled_by(2 + rng.below(2), _ => {
      pick(edit rng, pick(edit rng, series.calendar).names)
    })

    var parts = names + List.filled_by(rng.below(3), _ => pick(edit rng, other_parts)[0])
    rng.shuffle(edit parts)

    found = series.infer([parts.join(" ")], cycles).best()
    var changed = Set<Size>()
    for index in -30..30 {
      label = found.label_at(index) else continue
      for at, part in parts {
        if names.has(part) and label.words().get(at) != part { changed.add(at) }
      }
    }

    expect changed.size == 1
  }
}

// Returns the labels of two wheels, from just before the first comes around and turns the second.
fn geared(driving: [Text], driven: [Text], step: Int, is_leftward: Bool) -> List<Text> {
  List.filled_by(40, at => {
    elapsed = step * at + if step > 0 { driving.size - 2 } else { 1 }
    from = driving[elapsed.floor_mod(driving.size)]
    to = driven[(1 + elapsed.floor_div(driving.size)).floor_mod(driven.size)]
    if is_leftward { "{to} {from}" } else { "{from} {to}" }
  })
}

test "a carry that's shown goes from any ready-made cycle into any other" {
  (driving, driven) = (each(series.calendar), each(series.calendar))
  labels = geared(driving.names, driven.names, each(1, -1), each(false, true))
  expect series.infer(labels[..3], series.calendar).best().later(37) == labels[3..]
}

test "a carry from or into any other cycle needn't be shown" {
  ready = each(series.calendar)

  // The same names in another order are another cycle.
  days = series.weekdays.names
  other = Cycle(each(shifts.names, days[6..] + days[..6]))
  if ready == series.weekdays and other.size() == 7 { return }

  (driving, driven) = each((ready, other), (other, ready))
  labels = geared(driving.names, driven.names, each(1, -1), each(false, true))
  expect series.infer(labels[..2], [ready, other]).best().later(38) == labels[2..]
}
