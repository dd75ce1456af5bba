// Finds the weekdays in the examples, and works out which date each belongs to.

import unicode
import ./date_notation { NameLength }
import ./dates { Found }
import ./words

// A weekday's name in every example. Its days count from 0, for a Monday. It has no length if a
// cycle of the caller's mixes long names with short.
pub data Weekday { days: List<Int>, length: NameLength?, starts: List<Size>, ends: List<Size> }

// A weekday's name in one text.
pub data Name { day: Int, length: NameLength, start: Size, end: Size }

// Returns the weekdays that every example has between these offsets.
pub fn weekdays_between(examples: [Text], starts: [Size], ends: [Size]) -> List<Weekday> {
  var rows = List<List<Name>>()
  for i, example in examples {
    rows.push(names_in(example[starts[i]..ends[i]]))
    if rows[i].is_empty() { return [] }
  }

  count = rows.map(row => row.size).min() else 0
  List.filled_by(count, at => {
    length = rows[0][at].length
    Weekday {
      days: rows.map(row => row[at].day),
      length: if rows.all(row => row[at].length == length) { length } else { none },
      starts: List.filled_by(rows.size, i => starts[i] + rows[i][at].start),
      ends: List.filled_by(rows.size, i => starts[i] + rows[i][at].end),
    }
  })
}

pub fn names_in(text: Str) -> List<Name> {
  var found = List<Name>(), start = 0
  while start < text.size {
    word = words.first_word(text[start..])
    for length in NameLength.all {
      day = date_notation.weekday_names(length).find_where(name => name == word) else continue
      found.push(Name { day, length, start, end: start + word.size })
    }

    start += word.size
  }

  found
}

// A weekday, and the positions of the dates on each side that it could belong to, nearest first.
data Choice { weekday: Weekday, before: List<Size>, after: List<Size> }

// A weekday, and the position of the date that it belongs to.
pub data Pair { weekday: Weekday, date: Size }

// What may be between a weekday and its date, for the two to be joined as one counter. Either way,
// it has to be the same in every example.
pub type Joining = across_any_text | across_symbols

pub data Paired {
  dates: List<Found>,    // Each has the weekdays that were joined to it.
  unjoined: List<Pair>,  // The other weekdays that have a date.
  is_close: Bool,        // Whether every weekday that has a date was joined across symbols alone.
}

// Gives each weekday to its date, and joins them if it can. The dates have to be in order, and
// apart.
pub fn pair(found: [Found], weekdays: [Weekday], examples: [Text], joining: Joining) -> Paired {
  choices = choices_of(weekdays, found, examples, joining)
  var pairs = List<Pair>(), has_weekday = List.filled(found.size, false)
  for done, choice in choices {
    date = owner_of(choice, choices[done + 1..], has_weekday, found, examples[0])
    has_weekday[date] = true
    pairs.push(Pair { weekday: choice.weekday, date })
  }

  // The nearest is joined first, so that it isn't text that changes on the way to the next.
  pairs.sort_by_int(each => (each.weekday.starts[0] - found[each.date].starts[0]).abs())
  var paired = Paired { dates: found, unjoined: [], is_close: true }
  for each in take pairs {
    is_next = is_next_to(each.weekday, found[each.date], examples)
    may_join = is_next or joining == :across_any_text
    if may_join and join(paired.dates[each.date], each.weekday, examples) is some(longer) {
      paired.dates[each.date] = longer
      if not is_next { paired.is_close = false }
    } else {
      paired.unjoined.push(each)
      paired.is_close = false
    }
  }

  paired
}

// Returns the weekdays that suit some date, in the order that they choose in. That's from left to
// right, except that those in front of all their dates go first, and from the dates outward.
fn choices_of(
  weekdays: [Weekday],
  found: [Found],
  examples: [Text],
  joining: Joining,
) -> List<Choice> {
  var choices = List<Choice>()
  for weekday in weekdays {
    var suited = List.filled_by(found.size, at => Size(at))
    suited.retain(at => suits(weekday, found[at], examples))
    if suited.is_empty() { continue }

    // It isn't taken from a date that it can be joined to, for one that it can't.
    if joining == :across_symbols and suited.any(at => is_next_to(weekday, found[at], examples)) {
      suited.retain(at => is_next_to(weekday, found[at], examples))
    }

    count = suited.count(at => found[at].starts[0] < weekday.starts[0])
    choices.push(Choice { weekday, before: suited[..count].reversed(), after: suited[count..] })
  }

  choices.sort_by_int(choice => {
    start = choice.weekday.starts[0]
    if choice.before.is_empty() { -start } else { start }
  })

  choices.dedup_by(choice => choice.weekday.starts[0])
  choices
}

// One that never changes may be a name, as in "Sun Life", so it has to be next to the date.
fn suits(weekday: Weekday, found: Found, examples: [Text]) -> Bool {
  changes = weekday.days.any(day => day != weekday.days[0])
  date_notation.has_day(found.fields)
    and (changes or is_next_to(weekday, found, examples))
    and every i, date in found.dates { date.weekday() == weekday.days[i] }
}

fn is_next_to(weekday: Weekday, found: Found, examples: [Text]) -> Bool {
  every i, example in examples {
    gap_between(weekday, found, example, i) is some(gap) and words.first_gap(gap) == gap
  }
}

// A weekday can't stay right for two dates, so it goes to one that has no other weekday, or else
// the nearer. If they all have another, it goes to the later.
fn owner_of(
  choice: Choice,
  waiting: [Choice],
  has_weekday: [Bool],
  found: [Found],
  first: Str,
) -> Size {
  (some(left), some(right)) = (choice.before.first(), choice.after.first()) else {
    suited = choice.before + choice.after
    return suited.first_where(at => not has_weekday[at])
      else suited.max()
      else panic("it suits one")
  }

  if has_weekday[left] { return right }
  if has_weekday[right] or waiting.any(other => other.before.first() == right) { return left }

  weekday = choice.weekday
  is_right_nearer = unicode.grapheme_count(first[weekday.ends[0]..found[right].starts[0]])
    < unicode.grapheme_count(first[found[left].ends[0]..weekday.starts[0]])
  if is_right_nearer { right } else { left }
}

// Returns the date with the weekday as part of it, if the text between them never changes.
fn join(found: Found, weekday: Weekday, examples: [Text]) -> Found? {
  (length, gap) = (try weekday.length, try gap_between(weekday, found, examples[0], 0))
  if any i, example in examples { gap_between(weekday, found, example, i) != gap } { return none }

  if weekday.starts[0] < found.starts[0] {
    fields = [:weekday(length), :text(gap)] + found.fields
    Found { ..found, fields, starts: weekday.starts }
  } else {
    fields = found.fields + [:text(gap), :weekday(length)]
    Found { ..found, fields, ends: weekday.ends }
  }
}

// Returns the text between a weekday and a date in example i.
fn gap_between(weekday: Weekday, found: Found, example: Str, i: Size) -> Str? {
  if weekday.starts[0] < found.starts[0] {
    example.slice(weekday.ends[i], found.starts[i])
  } else {
    example.slice(found.ends[i], weekday.starts[i])
  }
}

// Whether only symbols are between a date and a weekday that suits it, and they change. NOTES.md
// refuses such examples, whichever date the weekday belongs to. This looks outward from the date,
// since a cycle's names may have the weekday at no place that the examples share.
pub fn has_changing_symbols(found: Found, examples: [Text]) -> Bool {
  if not date_notation.has_day(found.fields) { return false }

  count = examples.size
  lefts = List.filled_by(count, i => words.last_gap(examples[i][..found.starts[i]]))
  rights = List.filled_by(count, i => words.first_gap(examples[i][found.ends[i]..]))
  var beyond = List<Weekday>()
  if lefts.any(gap => gap != lefts[0]) {
    ends: List<Size> = List.filled_by(count, i => found.starts[i] - lefts[i].size)
    starts: List<Size> =
      List.filled_by(count, i => ends[i] - words.last_word(examples[i][..ends[i]]).size)
    beyond.append(weekdays_between(examples, starts, ends))
  }

  if rights.any(gap => gap != rights[0]) {
    starts: List<Size> = List.filled_by(count, i => found.ends[i] + rights[i].size)
    beyond.append(weekdays_between(examples, starts, words.first_word_ends(examples, starts)))
  }

  beyond.any(weekday => weekday.length is not none and suits(weekday, found, examples))
}
