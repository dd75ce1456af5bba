// Lists every reading that NOTES.md says is tried, one by one. Where the package works out a step
// and a carry from the examples, this tries each that might do, and keeps those that give them
// back.

import series { DateOrder }
import ./dates { DateStyle }
import ./layouts { Field, Layout, Parting, Style }

pub data Range { low: Int, size: Int }

// `carry` is -1 if it carries left, 1 if it carries right, and otherwise 0.
pub data Dial { style: Style, start: Int, step: Int, range: Range?, carry: Int }

// There's a dial for each of the layout's fields.
pub data Reading { texts: List<Text>, fields: List<Field>, dials: List<Dial> }

pub fn Reading.label_at(self, index: Int) -> Text? {
  var label = copy @texts[0]
  for at in 0..@dials.size {
    label.add(try @word_at(at, index))
    label.add(@texts[at + 1])
  }

  label
}

pub fn Reading.word_at(self, at: Int, index: Int) -> Text? {
  if @dials[at].style is :weekday(code, date_offset) {
    return @weekday_at(@dial_at(date_offset), code, index)
  }

  @dials[at].style.write(@dials[at].value_at(index, @carried_into(at, index)))
}

// Returns the weekday of the date that one of its dials has.
pub fn Reading.weekday_at(self, at: Int, code: Text, index: Int) -> Text? {
  :date(style) = @dials[at].style else panic("it's a date")
  Style.date(DateStyle { ..style, pattern: code })
    .write(@dials[at].value_at(index, @carried_into(at, index)))
}

// Returns the last dial that starts by some offset in the first example.
pub fn Reading.dial_at(self, offset: Int) -> Int {
  List.filled_by(@dials.size, at => at).count(at => @offset_of(at) <= offset) - 1
}

pub Reading is Shown {
  fn text(self) -> Text {
    var text = copy @texts[0]
    for at, dial in @dials {
      text.add("\{{@fields[at].words[0]} by {dial.step}")
      if dial.range is some(range) { text.add(", {range.size} from {range.low}") }
      text.add("{[", left", "", ", right"][dial.carry + 1]}}{@texts[at + 1]}")
    }

    text
  }
}

pub fn Reading.moving_count(self) -> Int { @dials.count(dial => dial.step != 0) }

// Returns the position of the dial that carries into this one.
pub fn Reading.source_of(self, at: Int) -> Int? {
  [at - 1, at + 1].first_where(other => @dials.get(other)?.carry == at - other)
}

// Returns, for each dial that wraps, about how many labels it takes to turn a notch, and its size.
pub fn Reading.laps(self) -> List<(Int, Int)> {
  List.filled_by(@dials.size, at => at).filter_map(at => {
    size = (try @dials[at].range).size
    (max((1.0 / @speed_of(at)).to_int() else panic("it turns"), 1), size)
  })
}

// Returns how many notches a dial turns for each label, on average.
fn Reading.speed_of(self, at: Int) -> F64 {
  own = F64(@dials[at].step.abs())
  source = @source_of(at) else return own
  own + @speed_of(source) / F64(@dials[source].range?.size else panic("it carries"))
}

// Returns where a dial is in the first example.
pub fn Reading.offset_of(self, at: Int) -> Int {
  @texts[..at + 1].sum(text => text.size) + @fields[..at].sum(field => field.words[0].size)
}

pub fn Reading.shows_carry_into(self, at: Int) -> Bool {
  @carried_into(at, @fields[at].values.size - 1) != 0
}

fn Reading.carried_into(self, at: Int, index: Int) -> Int {
  source = @source_of(at) else return 0
  @dials[source].turns_at(index, @carried_into(source, index))
}

fn Dial.turns_at(self, index: Int, carried: Int) -> Int {
  range = @range else return 0
  (@start + @step * index + carried - range.low).floor_div(range.size)
}

fn Dial.value_at(self, index: Int, carried: Int) -> Int {
  @start + @step * index + carried - @turns_at(index, carried) * (@range?.size else 0)
}

pub fn readings_of(
  examples: [Text],
  cycles: [List<Text>],
  order: DateOrder? = none,
  working_days: Bool = false,
  parting: Parting = :following,
) -> List<Reading> {
  readings = layouts.layouts_of(examples, cycles, order, working_days, parting).flat_map(layout => {
    dials_from(layout, 0)
      .map(dials => Reading { texts: layout.texts, fields: layout.fields, dials })
  })

  // A lone label has to go on to another.
  [label] = examples else return readings
  readings.filter(reading => reading.moving_count() > 0 and not reading.counts_joined_word(label))
}

// Whether one of its letter counters touches an apostrophe that's between two letters.
fn Reading.counts_joined_word(self, label: Str) -> Bool {
  for at, field in @fields {
    if not field.is_letters() { continue }
    for mark in [@offset_of(at) - 1, @offset_of(at) + field.words[0].size] {
      around = label.bytes.slice(mark - 1, mark + 2) else continue
      if around[0].is_letter() and around[1] == '\'' and around[2].is_letter() { return true }
    }
  }

  false
}

// Cuts the fields from `first` on into chains in every way. A chain may be just one field.
fn dials_from(layout: Layout, first: Int) -> List<List<Dial>> {
  if first == layout.fields.size { return [[]] }

  var found = List<List<Dial>>()
  for last in first..layout.fields.size {
    var chains = List<List<Dial>>()
    for sign in [1, -1] {
      chains.append(chains_of(layout, first, last, sign, none))
      if last > first {
        chains.extend(chains_of(layout, last, first, sign, none).map(chain => chain.reversed()))
      }
    }

    if chains.is_empty() { continue }
    for rest in dials_from(layout, last + 1) { found.extend(chains.map(chain => chain + rest)) }
  }

  found
}

// Lists the chains that carry from the field `at` to the field `end`, and count up or down by
// `sign`. `carried` is all that has been carried into the first by each example, if it takes a
// carry.
fn chains_of(
  layout: Layout,
  at: Int,
  end: Int,
  sign: Int,
  carried: List<Int>?,
) -> List<List<Dial>> {
  field = layout.fields[at]
  carry = (end - at).sign()
  given = carried else List.filled(field.values.size, 0)
  turning = Turning { field, sign, carry, given, takes_carry: carried is not none }
  var chains = List<List<Dial>>()
  for dial in turning.dials() {
    turns = List.filled_by(given.size, index => dial.turns_at(index, given[index]))
    gap = layout.texts[max(at, at + carry)]
    if carry == 0 {
      chains.push([dial])
    } else if may_carry(field, gap, layout.fields[at + carry], turns.last() != 0) {
      chains.extend(chains_of(layout, at + carry, end, sign, turns).map(rest => [dial] + rest))
    }
  }

  chains
}

fn may_carry(from: Field, gap: Str, to: Field, is_shown: Bool) -> Bool {
  if is_shown { return not to.is_constant() }

  most_digits = if from.style is :names(names) and names.size == 12 { 2 } else { 0 }
  gap.bytes.split_where(byte => not byte.is_digit()).all(number => number.size <= most_digits)
    and (not to.is_letters() or (to.style == :capitals and to.width() == 1))
}

// A field in its chain.
data Turning { field: Field, sign: Int, carry: Int, given: List<Int>, takes_carry: Bool }

fn Turning.dials(self) -> List<Dial> {
  if @field.style is :weekday(_, _) {
    if @carry != 0 or @takes_carry or @sign < 0 { return [] }
    return [Dial { style: @field.style, start: 0, step: 0, range: none, carry: 0 }]
  }

  var dials = List<Dial>()
  for range in @ranges() {
    // Only a number that wraps is padded to the width that it happens to have.
    is_padded = @field.style is :digits(_) and range is not none
    style = if is_padded and @field.width() is some(width) {
      Style.digits(width)
    } else {
      @field.style
    }

    most_turns = if range is none or @is_lone() { 0 } else { 1 }
    for turns in -most_turns..=most_turns {
      step = @changes()[0] + turns * (range?.size else 0)
      dials.push(Dial { style, start: @field.values[0], step, range, carry: @carry })
    }
  }

  dials.filter(dial => @is_tried(dial) and @fits(dial))
}

fn Turning.is_lone(self) -> Bool { @given.size == 1 }

// Returns how far it goes from each example to the next, without what it's given.
fn Turning.changes(self) -> List<Int> {
  if @is_lone() {
    return [if @takes_carry { 0 } else { 1 }]
  }

  List.filled_by(@given.size - 1, at => {
    (@field.values[at + 1] - @given[at + 1]) - (@field.values[at] - @given[at])
  })
}

fn Turning.fits(self, dial: Dial) -> Bool {
  List.filled_by(@given.size, index => dial.value_at(index, @given[index])) == @field.values
}

fn Turning.is_tried(self, dial: Dial) -> Bool {
  if dial.step.sign() != @sign and not (dial.step == 0 and @takes_carry) { return false }

  if dial.range is some(range) {
    if dial.step.abs() >= range.size { return false }

    // A cycle on its own goes the shorter way around, or up if there's none.
    is_alone = @carry == 0 and not @takes_carry
    if is_alone and not (-range.size < 2 * dial.step <= range.size) { return false }
  }

  if @field.style is :date(style) {
    return if @takes_carry {
      dial.step == 0 and style.goes_by_unit()
    } else {
      style.goes_by_unit() or not @is_lone()
    }
  }

  if not @field.is_letters() { return true }
  if @is_lone() {
    return @field.words[0].size <= if @field.style == :capitals { 2 } else { 1 }
  }

  dial.step.abs() <= 26 or @confirms(dial)
}

// Whether the examples say anything more than it takes to work out a dial's step and size.
fn Turning.confirms(self, dial: Dial) -> Bool {
  changes = @changes()
  if Set.of(changes).size < changes.size { return true }

  range = dial.range else return false
  is_telling_size = range.size == 2 * dial.step.abs()
    or (@field.width() is some(width) and range.size == 26.pow(width))
  changes.size == 2 and is_telling_size
}

fn Turning.ranges(self) -> List<Range?> {
  if @field.style is :names(names) { return [Range { low: 0, size: names.size }] }
  if @carry == 0 { return [none] }
  if @field.style is :date(_) { return [] }

  changes = @changes().sorted()
  size = changes[changes.size - 1] - changes[0]
  ranges = if size == 0 {
    [@full_range(), @tight_range()].filter_map(range => range)
  } else {
    @ranges_of_size(size)
  }

  ranges.filter(range => range.size > 1).map(range => some(range))
}

fn Turning.ranges_of_size(self, size: Int) -> List<Range> {
  (lowest, highest) = @ends()
  usual = @usual_starts().filter(low => low <= lowest and highest < low + size)
  lows: List<Int> = if usual.is_empty() { [lowest, highest - size + 1] } else { usual }
  Set.of(lows).keys().map(low => Range { low, size })
}

fn Turning.full_range(self) -> Range? {
  width = try @field.width()
  size = if @field.is_letters() { 26.pow(width) } else { 10.pow(width) }
  change = @changes()[0] * @sign
  if @carry != -1 or (change < 0 and 2 * (size + change) > size) { return none }
  Range { low: @usual_starts()[0], size }
}

fn Turning.tight_range(self) -> Range? {
  (lowest, highest) = @ends()
  range = Range { low: lowest, size: highest - lowest + 1 }
  step = @changes()[0] + @sign * range.size
  is_tried = @usual_starts().has(lowest)
    and step == (if @takes_carry { 0 } else { @sign })
    and not (step == -1 and range.size == 2)
  if is_tried and range != @full_range() { range } else { none }
}

fn Turning.ends(self) -> (Int, Int) {
  values = @field.values.sorted()
  (values[0], values[values.size - 1])
}

// Returns the values of 0 and 1, or of A, AA or AAA.
fn Turning.usual_starts(self) -> List<Int> {
  if not @field.is_letters() { return [0, 1] }

  var shorter_words = 0
  for width in 1..(@field.width() else 1) { shorter_words += 26.pow(width) }
  [shorter_words]
}

test "the model lists each reading once" {
  readings = readings_of(["24 Q3", "24 Q4"], [["Q1", "Q2", "Q3", "Q4"]])
  expect readings.filter_map(reading => reading.label_at(98)).sorted()
    == ["24 AA1", "24 Q1", "24 Q101", "25 A1", "34 Q1", "49 Q1"]
}
