// Tests that one ready-made cycle going around leaves the names of the others alone, wherever they
// are in a label, unless the examples show otherwise.

import random
import series { Cycle }
import ./helpers { labels, pick, shifts, with_calendar, with_cycles }

test "a ready-made name that never changes doesn't take the year's carry" {
  service = "Sunday service Nov 2024|Sunday service Dec 2024"
  expect with_calendar.best(service).later(2)
    == ["Sunday service Jan 2025", "Sunday service Feb 2025"]
  expect with_calendar.rival(service) is not none
  expect with_calendar.best("Sunday service Dec 2024").next() == "Sunday service Jan 2025"
  expect with_calendar.best("Sunday service Jan 2025|Sunday service Feb 2025").previous()
    == "Sunday service Dec 2024"

  expect with_calendar.best("Sun Life Q3 2024|Sun Life Q4 2024").next() == "Sun Life Q1 2025"
  expect with_calendar.best("May Smith Q3 2024|May Smith Q4 2024").next() == "May Smith Q1 2025"
  expect with_calendar.best("Sun Life Q2 2024|Sun Life Q1 2024").next() == "Sun Life Q4 2023"
  expect with_calendar.best("2024 Sunday service Nov|2024 Sunday service Dec").next()
    == "2025 Sunday service Jan"
  expect with_calendar.best("Jan-Nov 2024|Jan-Dec 2024").next() == "Jan-Jan 2025"
}

test "a ready-made name stays when there's no year, and the reading that moves it is a rival" {
  expect with_calendar.best("Sunday service Nov 24|Sunday service Dec 24").next()
    == "Sunday service Jan 25"
  expect with_calendar.best("Sunday service Nov|Sunday service Dec").next() == "Sunday service Jan"
  expect with_calendar.rival("Sunday service Nov|Sunday service Dec")?.next()
    == "Monday service Jan"
  expect with_calendar.best("April rota Saturday|April rota Sunday").next() == "April rota Monday"
}

test "a quarter that never changes stays whole" {
  setup = each(with_calendar, with_calendar.adding([Cycle.of_numbers(1, 12)]))
  expect setup.best("Store 1234 Q4 Nov 2024|Store 1234 Q4 Dec 2024").next()
    == "Store 1234 Q4 Jan 2025"
  expect setup.best("Q4 Nov|Q4 Dec").next() == "Q4 Jan"

  // Its 4 isn't another number, which a moving year would take the carry from.
  expect setup.best("Q4 Nov 2024|Q4 Dec 2025").next() == "Q4 Jan 2026"
  expect setup.best("Nov Q4 2024|Dec Q4 2025").next() == "Jan Q4 2026"
}

test "a carry that's shown, or that's from or into another cycle, still moves a ready-made name" {
  shown = with_calendar.best("Monday Nov|Monday Dec|Tuesday Jan")
  expect shown.next() == "Tuesday Feb" and shown.later(12).last() == "Wednesday Jan"

  with_shifts = with_calendar.adding([shifts])
  expect with_shifts.best("Mon Late|Mon Night").next() == "Tue Early"
  expect with_shifts.best("Late Sat|Late Sun").next() == "Night Mon"
  expect with_shifts.best("Mon Night Nov|Mon Night Dec").next() == "Tue Early Jan"
}

test "a cycle with only some of the weekdays may move a month, but one with the 3 of Q3 doesn't" {
  workdays = Cycle(series.short_weekdays.names[..5])
  expect with_calendar.adding([workdays]).best("May Smith Thu|May Smith Fri").next()
    == "June Smith Mon"
  expect with_calendar.adding([Cycle.of_numbers(1, 12)])
      .best("May Smith Q3 2024|May Smith Q4 2024")
      .next()
    == "May Smith Q1 2025"
}

test "the caller's own Mon to Fri moves no month's name if the months are left out" {
  workdays = Cycle(series.short_weekdays.names[..5])
  expect with_cycles([series.quarters, workdays]).best("May Smith Thu|May Smith Fri").next()
    == "May Smith Mon"
}

test "the README's limits on keeping a name are right" {
  expect with_calendar.best("Store 1234 Q4 Dec 2024").next() == "Store 1234 Q4 Jan 2025"
  expect with_calendar.best("2024 Q4 Sat|2024 Q4 Sun").next() == "2024 Q4 Mon"
  expect with_calendar.best("2024 Q1-Q3|2024 Q1-Q4").next() == "2024 Q1-Q1"
  expect with_calendar.best("Mon Dec 15 2024").next() == "Mon Jan 15 2025"

  german = Cycle(labels("Jan|Feb|Mär|Apr|Mai|Jun|Jul|Aug|Sep|Okt|Nov|Dez"))
  expect with_calendar.adding([german]).best("Sun Life Nov 2024|Sun Life Dez 2024").next()
    == "Mon Life Jan 2024"
}

// What else a label can have, in each of three examples.
const other_parts: List<List<Text>> = [
  ["2024", "2024", "2024"],
  ["2024", "2025", "2026"],
  ["1234", "1234", "1234"],
  ["15", "15", "15"],
  ["B", "B", "B"],
  ["rota", "rota", "rota"],
]

// The calendar as it comes, as a caller might type it, and beside a cycle that has the 4 of Q4.
fn cycle_lists() -> List<List<Cycle>> {
  var typed = List<Cycle>()
  for cycle in series.calendar { typed.push(Cycle(cycle.names)) }
  [series.calendar, typed, series.calendar + [Cycle.of_numbers(1, 12)]]
}

test "a name that never changes is passed like a word that isn't a name" (seed: u64) {
  var rng = random.new(seed)
  for cycles in cycle_lists() {
    turning = pick(edit rng, series.calendar).names
    name = pick(edit rng, pick(edit rng, series.calendar).names)
    (first, step) = (rng.below(turning.size), pick(edit rng, [1, 2, -1]))
    word = "x".repeat(name.size)
    var parts = List.filled_by(rng.below(4), _ => pick(edit rng, other_parts))
    parts.extend(List.filled(1 + rng.below(2), List.filled(3, word)))
    parts.push(List.filled_by(3, at => turning[(first + step * at).floor_mod(turning.size)]))
    rng.shuffle(edit parts)

    plain = List.filled_by(2 + rng.below(2), at => parts.map(part => part[at]).join(" "))
    expected = series.infer(plain, cycles).best()
    found = series.infer(plain.map(label => label.replace(word, name)), cycles).best()

    // Only a month's carry passes a digit, so a quarter may stop any other.
    may_stop_carry = series.quarters.names.has(name) and turning.size != 12
    for index in -30..30 {
      if not may_stop_carry {
        expect found.label_at(index) == expected.label_at(index)?.replace(word, name)
      }

      label = found.label_at(index) else continue
      for at, part in parts {
        if part[0] == word { expect label.words().get(at) == name }
      }
    }
  }
}

test "just one of a lone label's names ever changes" (seed: u64) {
  var rng = random.new(seed)
  for cycles in cycle_lists() {
    names = List.filled_by(2 + rng.below(2), _ => {
      pick(edit rng, pick(edit rng, series.calendar).names)
    })

    var parts = names + List.filled_by(rng.below(3), _ => pick(edit rng, other_parts)[0])
    rng.shuffle(edit parts)

    found = series.infer([parts.join(" ")], cycles).best()
    var changed = Set<Size>()
    for index in -30..30 {
      label = found.label_at(index) else continue
      for at, part in parts {
        if names.has(part) and label.words().get(at) != part { changed.add(at) }
      }
    }

    expect changed.size == 1
  }
}

// Returns the labels of two wheels, from just before the first comes around and turns the second.
fn geared(driving: [Text], driven: [Text], step: Int, is_leftward: Bool) -> List<Text> {
  List.filled_by(40, at => {
    elapsed = step * at + if step > 0 { driving.size - 2 } else { 1 }
    from = driving[elapsed.floor_mod(driving.size)]
    to = driven[(1 + elapsed.floor_div(driving.size)).floor_mod(driven.size)]
    if is_leftward { "{to} {from}" } else { "{from} {to}" }
  })
}

test "a carry that's shown goes from any ready-made cycle into any other" {
  (driving, driven) = (each(series.calendar), each(series.calendar))
  turned = geared(driving.names, driven.names, each(1, -1), each(false, true))
  expect series.infer(turned[..3], series.calendar).best().later(37) == turned[3..]
}

test "a carry from or into any other cycle needn't be shown" {
  ready = each(series.calendar)

  // The same names in another order are another cycle.
  days = series.weekdays.names
  other = Cycle(each(shifts.names, days[6..] + days[..6]))
  if ready == series.weekdays and other.size() == 7 { return }

  (driving, driven) = each((ready, other), (other, ready))
  turned = geared(driving.names, driven.names, each(1, -1), each(false, true))
  expect series.infer(turned[..2], [ready, other]).best().later(38) == turned[2..]
}
