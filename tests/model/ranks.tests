// Ranks a reading by the order of ties in NOTES.md. It looks at a whole reading at once, and asks
// the other readings where else a carry could go.

import ./layouts { Field, Layout, Style }
import ./readings { Reading }

// The lowest wins, and each field only settles ties in those above it.
pub data Rank {
  moving: Int,
  renamings: Int,
  guesses: Int,
  minus_cycles: Int,
  in_extension: Int,
  cycles_without_carry: Int,
  strays: Int,
  uneven_steps: Int,
  lone_choice: (Int, Int),
  cycle_order: Int,
  minus_years: Int,
  minus_digits: Int,
  distance: Int,
  rightward: Int,
  date_choice: (Int, Int, Int),
}

pub Rank is Ordered

const ready_made: List<Text> = [
  "Q1 Q2 Q3 Q4",
  "January February March April May June July August September October November December",
  "Jan Feb Mar Apr May Jun Jul Aug Sep Oct Nov Dec",
  "Monday Tuesday Wednesday Thursday Friday Saturday Sunday",
  "Mon Tue Wed Thu Fri Sat Sun",
]

// The bytes of the first example that a field takes up.
pub data Stretch { from: Int, to: Int }

// What a rank depends on besides the reading.
pub data Setting {
  listed: List<Reading>,
  cycles: List<List<Text>>,
  named: Set<Stretch>,       // Where the examples can be read as a ready-made cycle.
  near_year: Set<Stretch>,   // The fields that have no digit or counter between them and a year.
  spared: Set<Int>? = none,  // Where the first winner's strays are, in a second ranking.
}

pub fn setting_of(listed: [Reading], cycles: [List<Text>], divided: [Layout]) -> Setting {
  var named = Set<Stretch>(), near_year = Set<Stretch>()
  for layout in divided {
    var to = 0
    for at, field in layout.fields {
      from = to + layout.texts[at].size
      to = from + field.words[0].size
      if is_ready_made(field.style) { named.add(Stretch { from, to }) }
      for other in [at - 1, at + 1] {
        if layout.fields.get(other) is some(neighbor)
            and is_year(neighbor)
            and not layout.texts[max(at, other)].bytes.any(byte => byte.is_digit()) {
          near_year.add(Stretch { from, to })
        }
      }
    }
  }

  Setting { listed, cycles, named, near_year }
}

// Returns the readings with their ranks, best first.
pub fn Setting.ranked(self) -> List<(Rank, Reading)> {
  @listed.map(reading => (rank_of(reading, self), reading)).sorted_by(((rank, _)) => rank)
}

// Returns the readings that may win.
pub fn Setting.winners(self) -> List<Reading> {
  ranked = @ranked()
  ranked.filter(((rank, _)) => rank == ranked[0].0).map(((_, reading)) => reading)
}

// Returns each `spared` that the last ranking may have, depending on which tied reading wins.
pub fn Setting.sparings(self) -> List<Set<Int>?> {
  var found = List<Set<Int>?>()
  for first in @winners() {
    positions = List.filled_by(first.dials.size, at => at)
    strays =
      Set.of(positions.filter(at => is_stray(first, at, self)).map(at => first.offset_of(at)))
    has_yielded = positions.any(at => first.dials[at].step != 0 and spares_number(first, at, self))
    if not strays.is_empty() and carries_to_year(first) {
      found.push_unique(strays)
    } else if has_yielded {
      for second in Setting { ..self, spared: strays }.winners() {
        found.push_unique(if carries_to_year(second) { copy strays } else { none })
      }
    } else {
      found.push_unique(none)
    }
  }

  found
}

fn carries_to_year(reading: Reading) -> Bool {
  any at, dial in reading.dials {
    dial.style is :names(_) and dial.carry != 0 and is_year(reading.fields[at + dial.carry])
  }
}

// Whether this number isn't a year, and takes the unshown carry of a month or of a cycle near one.
fn is_stray(reading: Reading, at: Int, setting: Setting) -> Bool {
  source = unshown_cycle_into(reading, at) else return false
  (cycle, from) = (reading.fields[source], reading.offset_of(source))
  reading.fields[at].style is :digits(_)
    and not is_year(reading.fields[at])
    and ((cycle.style is :names(names) and names.size == 12)
      or setting.near_year.has(Stretch { from, to: from + cycle.words[0].size }))
}

fn is_spared(reading: Reading, at: Int, setting: Setting) -> Bool {
  setting.spared is some(offsets)
    and unshown_cycle_into(reading, at) is not none
    and (is_stray(reading, at, setting) or offsets.has(reading.offset_of(at)))
}

// Returns the size of a text without its numbers, or the space before each.
fn size_without_numbers(text: Str) -> Int {
  numbers = text.bytes.split_where(byte => not byte.is_digit())
  spaces = text.split(' ').list()[1..].count(word => word.get(0) is some('0'..='9'))
  text.size - numbers.sum(number => number.size) - spaces
}

fn is_ready_made(style: Style) -> Bool {
  style is :names(names) and ready_made.has(names.join(" "))
}

pub fn rank_of(reading: Reading, setting: Setting) -> Rank {
  (listed, cycles, named) = (setting.listed, setting.cycles, setting.named)
  dials = reading.dials
  positions = List.filled_by(dials.size, at => at)
  takers = positions.filter(at => reading.source_of(at) is not none)
  dot = kept_extension(reading, listed)
  breakers = positions.filter(at => dot is some(start) and breaks_extension(reading, at, start))
  dates = dials.filter_map(dial => if dial.style is :date(style) { style } else { none })
  drawn_in = takers.filter(at => dials[at].style is :date(_) and not reading.shows_carry_into(at))
  strays = takers.count(at => is_spared(reading, at, setting))
  Rank {
    moving: reading.moving_count(),
    renamings: takers.count(at => is_renamed(reading, at, named)),
    guesses: positions.sum(at => guess_count(reading, at, setting)),
    minus_cycles: -positions.count(at => dials[at].style is :names(_) and not breakers.has(at))
      - drawn_in.count(at => not breakers.any(from => unshown_cycle_into(reading, at) == from)),
    in_extension: breakers.size,
    cycles_without_carry: dials.count(dial => dial.style is :names(_) and dial.carry == 0)
      + drawn_in.size
      + strays,
    strays,
    uneven_steps: dials.count(dial => {
      dial.range is some(range) and dial.step != 0 and range.size % dial.step != 0
    }),
    lone_choice: lone_choice(reading),
    cycle_order: dials.sum(dial => {
      if dial.style is :names(names) { cycles.find(names) else panic("it's listed") } else { 0 }
    }),
    minus_years: -takers.count(at => {
      unshown_cycle_into(reading, at) is not none and is_year(reading.fields[at])
    }),
    minus_digits: -takers.sum(at => {
      if dials[at].style is :digits(_) { "{dials[at].start}".size } else { 0 }
    }),
    distance: positions.sum(at => {
      carry = dials[at].carry
      if carry == 0 { return 0 }
      gap = reading.texts[max(at, at + carry)]
      is_plain = setting.spared is none or reading.shows_carry_into(at + carry)
      if is_plain { gap.size } else { size_without_numbers(gap) }
    }),
    rightward: dials.count(dial => dial.carry == 1),
    date_choice: (
      dates.count(style => style.kept_day is none),
      -dates.sum(style => style.kept_day else 0),
      dates.count(style => style.pattern.contains("%b")),
    ),
  }
}

// Whether a date, or a dial in a ready-made name, takes an unshown carry from a cycle in such a
// name.
fn is_renamed(reading: Reading, at: Int, named: Set<Stretch>) -> Bool {
  source = unshown_cycle_into(reading, at) else return false
  [source, at].all(end => {
    (field, from) = (reading.fields[end], reading.offset_of(end))
    own = Stretch { from, to: from + field.words[0].size }
    is_ready_made(field.style)
      or field.style is :date(_)
      or named.any(name => name != own and name.from <= own.from and own.to <= name.to)
  })
}

fn guess_count(reading: Reading, at: Int, setting: Setting) -> Int {
  (field, dial) = (reading.fields[at], reading.dials[at])
  takes_carry = reading.source_of(at) is not none
  guesses = [
    dial.range is not none and dial.style is not :names(_),
    dial.step != 0 and takes_carry and not spares_number(reading, at, setting),
    field.is_letters() and layouts.stem_of(field.words) is not none,
    field.is_letters() and takes_carry and not reading.shows_carry_into(at),
    dial.carry != 0
      and not reading.shows_carry_into(at + dial.carry)
      and dial.range is some(range)
      and -2 * dial.step > range.size,
  ]

  guesses.count(is_guess => is_guess)
}

// Whether this is a year that takes a cycle's unshown carry, which other readings give to a number
// that doesn't change, and never to such a number that's a year.
fn spares_number(reading: Reading, at: Int, setting: Setting) -> Bool {
  cycle = unshown_cycle_into(reading, at) else return false
  if not is_year(reading.fields[at]) or setting.spared is not none { return false }

  var numbers = List<Field>()
  for other in setting.listed {
    for to, field in other.fields {
      source = unshown_cycle_into(other, to) else continue
      if is_renamed(other, to, setting.named) { continue }
      is_same_carry = other.offset_of(source) == reading.offset_of(cycle)
        and other.fields[source] == reading.fields[cycle]
        and side_fed_from(other, source) == side_fed_from(reading, cycle)
      if is_same_carry and field.style is :digits(_) and field.is_constant() { numbers.push(field) }
    }
  }

  not numbers.is_empty() and not numbers.any(number => is_year(number))
}

fn side_fed_from(reading: Reading, at: Int) -> Int? {
  reading.source_of(at).map(source => source - at)
}

// Returns the cycle that carries into a dial, if the examples don't show that.
fn unshown_cycle_into(reading: Reading, at: Int) -> Int? {
  source = try reading.source_of(at)
  is_cycle = reading.dials[source].style is :names(_)
  if is_cycle and not reading.shows_carry_into(at) { source } else { none }
}

fn is_year(field: Field) -> Bool {
  field.style is :digits(_) and field.words[0].size == 4 and 1900 <= field.values[0] <= 2099
}

// Returns the kind of a lone label's moving counter, likeliest first, and minus where it is.
fn lone_choice(reading: Reading) -> (Int, Int) {
  at = reading.dials.find_where(dial => dial.step != 0) else return (0, 0)
  [word] = reading.fields[at].words else return (0, 0)
  kind = match reading.fields[at].style {
    :names(_) => 0
    :digits(_) => if word.size > 1 and word[0] == '0' { 1 } else { 2 }
    :date(_) => 2
    :capitals | :small_letters => 3
    :weekday(_, _) => panic("it doesn't move")
  }

  (kind, -reading.offset_of(at))
}

// Returns where the examples' extension starts. In a lone label, some reading has to count before
// it.
fn kept_extension(reading: Reading, listed: [Reading]) -> Int? {
  dot = try extension_of(reading)
  if reading.fields[0].words.size > 1 { return dot }
  if listed.any(other => other.offset_of(0) < dot) { dot } else { none }
}

// Whether it breaks a lone label's extension for want of anything else to count.
pub fn falls_back_on_extension(reading: Reading, listed: [Reading]) -> Bool {
  extension_of(reading) is some(dot)
    and kept_extension(reading, listed) is none
    and any at in 0..reading.dials.size { breaks_extension(reading, at, dot) }
}

fn extension_of(reading: Reading) -> Int? {
  examples = List.filled_by((try reading.fields.first()).words.size, at => {
    reading.label_at(at) else panic("a reading gives its examples")
  })

  (name, ending) = examples[0].cut_last('.')
  if examples.any(example => example.cut_last('.').1 != ending) { return none }

  shape = (try ending).bytes.map(byte => {
    if byte.is_letter() { u8('a') } else if byte.is_digit() { '0' } else { ' ' }
  })

  is_extension = ["aa", "a0", "aaa", "aa0", "a0a"].any(allowed => shape == allowed.bytes)
  if is_extension { name.size } else { none }
}

// Whether a dial is after the dot, and isn't a cycle whose name is all of the extension. No name of
// the model's cycles runs into an extension from before it.
fn breaks_extension(reading: Reading, at: Int, dot: Int) -> Bool {
  label = reading.label_at(0) else panic("a reading gives its example")
  field = reading.fields[at]
  reading.offset_of(at) > dot
    and (field.style is not :names(_) or field.words[0] != label[dot + 1..])
}

// Whether two readings only differ in one counter's range, and the first has the likelier one.
pub fn has_likelier_range(reading: Reading, other: Reading) -> Bool {
  if reading.texts != other.texts or reading.fields != other.fields { return false }

  positions = List.filled_by(reading.dials.size, at => at)
  [at] = positions.filter(at => reading.dials[at] != other.dials[at]) else return false
  (some(range), some(instead)) = (reading.dials[at].range, other.dials[at].range) else return false
  field = reading.fields[at]
  if range == instead { return false }
  if range.size != instead.size {
    return (range.size > instead.size) == (field.style is :digits(_) and field.values.has(0))
  }

  if range.low + instead.low == 1 {
    (range.low == 0) == (range.size % 10 == 0)
  } else {
    range.low > instead.low
  }
}
