// The first part of a slow model of the package, which follows NOTES.md and shares no code with it.
// This lists every way to divide some examples. It only knows ASCII, and values that fit an Int.

import series { DateOrder }
import ./dates { DateStyle, Dated }

pub type Style =
  | digits(Int)
  | capitals
  | small_letters
  | names(List<Text>)
  | date(DateStyle)
  | weekday(code: Text, date_offset: Int)

// What might count, with its text and its value in each example.
pub data Field { style: Style, words: List<Text>, values: List<Int> }

// A label is texts[0], fields[0], texts[1] and so on.
pub data Layout { texts: List<Text>, fields: List<Field> }

pub fn Style.write(self, value: Int) -> Text? {
  if value < 0 { return none }

  match self {
    :digits(width) => value.zero_pad(width)
    :capitals => column_name(value)
    :small_letters => column_name(value).lower_ascii()
    :names(names) => names[value]
    :date(style) => style.write(value)
    :weekday(_, _) => panic("it's written from its date")
  }
}

fn column_name(value: Int) -> Text {
  last = "{Char(u8('A' + value % 26))}"
  if value < 26 { last } else { column_name(value / 26 - 1) + last }
}

pub fn Field.is_letters(self) -> Bool { @style is :capitals | :small_letters }

pub fn Field.is_constant(self) -> Bool { @values.min() == @values.max() }

// Returns the size of its text, if that's the same in every example.
pub fn Field.width(self) -> Int? {
  if @words.all(word => word.size == @words[0].size) { @words[0].size } else { none }
}

// How a weekday is read if it has words or numbers between it and its date.
pub type Parting =
  | following  // It's in the date if they're fixed text, and otherwise it follows the date.
  | counting   // It's in the date if they're fixed text, and otherwise it's like any other word.
  | apart      // It's like any other word.

// Takes the dates out first, and divides the text around them as if it stood alone.
pub fn layouts_of(
  examples: [Text],
  cycles: [List<Text>],
  order: DateOrder? = none,
  working_days: Bool = false,
  parting: Parting = :following,
) -> List<Layout> {
  known = order else return dateless_layouts(examples, cycles)
  rows = examples.map(example => words_of(example))
  var taken = List<(Int, Int, List<Layout>)>()
  for date in dates.dates_in(rows, cycles, known == :day_first, parting != :apart) {
    taken.push((date.from, date.to, date_layouts(date, rows, working_days)))
    if parting != :following { continue }
    for at in date.parted {
      style = Style.weekday(dates.code_of(rows[0][at]), offset_of(date.from, rows[0]))
      field = Field { style, words: rows.map(row => row[at]), values: rows.map(_ => 0) }
      taken.push((at, at + 1, [Layout { texts: ["", ""], fields: [field] }]))
    }
  }

  var layouts: List<Layout> = [Layout { texts: [""], fields: [] }], done = 0
  for (from, to, own) in taken.sorted_by(((from, _, _)) => from) {
    before = dateless_layouts(rows.map(row => row[done..from].join("")), cycles)
    layouts = joined(joined(layouts, before), own)
    done = to
  }

  joined(layouts, dateless_layouts(rows.map(row => row[done..].join("")), cycles))
}

// Returns where each weekday that isn't in its date is in the first example, and where that date
// is.
pub fn parted_in(
  examples: [Text],
  cycles: [List<Text>],
  order: DateOrder?,
  parting: Parting,
) -> List<(Int, Int)> {
  known = order else return []
  rows = examples.map(example => words_of(example))
  dates.dates_in(rows, cycles, known == :day_first, parting != :apart).flat_map(date => {
    date.parted.map(at => (offset_of(at, rows[0]), offset_of(date.from, rows[0])))
  })
}

fn offset_of(at: Int, words: [Text]) -> Int { words[..at].sum(word => word.size) }

// Returns how many words and numbers the first example has, where a date is just one.
pub fn part_count(examples: [Text], cycles: [List<Text>], order: DateOrder) -> Int {
  rows = examples.map(example => words_of(example))
  found = dates.dates_in(rows, cycles, order == :day_first)
  count_parts(rows[0]) - found.sum(date => count_parts(rows[0][date.from..date.to]) - 1)
}

fn count_parts(words: [Text]) -> Int { words.count(word => kind_of(word[0]) != ' ') }

fn words_of(text: Str) -> List<Text> {
  if text.is_empty() { return [] }
  ends = [0] + word_ends(text)
  List.filled_by(ends.size - 1, at => copy text[ends[at]..ends[at + 1]])
}

fn joined(firsts: [Layout], seconds: [Layout]) -> List<Layout> {
  firsts.flat_map(first => seconds.map(second => {
    var texts = copy first.texts
    texts[first.fields.size].add(second.texts[0])
    Layout { texts: texts + second.texts[1..], fields: first.fields + second.fields }
  }))
}

fn date_layouts(date: Dated, rows: [List<Text>], working_days: Bool) -> List<Layout> {
  words: List<Text> = rows.map(row => row[date.from..date.to].join(""))
  var layouts = List<Layout>()
  if Set.of(words).size == 1 { layouts.push(Layout { texts: [words[0]], fields: [] }) }
  for style in date.styles(working_days) {
    values = date.dates.map(day => style.value_of(day))
    if values.map(value => style.write(value)) != words { continue }
    layouts.push(Layout { texts: ["", ""], fields: [Field { style: :date(style), words, values }] })
  }

  layouts
}

fn dateless_layouts(examples: [Text], cycles: [List<Text>]) -> List<Layout> {
  if examples.all(example => example.is_empty()) { return [Layout { texts: [""], fields: [] }] }
  if examples.any(example => example.is_empty()) { return [] }

  var layouts = List<Layout>()
  words: List<Text> = examples.map(example => copy example[..word_ends(example)[0]])
  if fixed_start(words) is some(text) {
    for rest in dateless_layouts(examples.map(example => copy example[text.size..]), cycles) {
      layouts.push(Layout { ..rest, texts: [text + rest.texts[0]] + rest.texts[1..] })
    }
  }

  fields =
    [number_field(words), letter_field(words)] + cycles.map(names => cycle_field(examples, names))
  for field in fields.filter_map(field => field) {
    rests = List.filled_by(examples.size, at => copy examples[at][field.words[at].size..])
    for rest in dateless_layouts(rests, cycles) {
      layouts.push(Layout { texts: [""] + rest.texts, fields: [field] + rest.fields })
    }
  }

  layouts
}

// Returns the word that every example has here, or else the stem of their words.
fn fixed_start(words: [Text]) -> Text? {
  if words.all(word => word == words[0]) { words[0] } else { stem_of(words) }
}

pub fn stem_of(words: [Text]) -> Text? {
  if words.all(word => word == words[0]) or not words[0][0].is_letter() { return none }

  for size in reverse 3..=words[0].size {
    stem = words[0][..size]
    if words.all(word => word.starts_with(stem)) {
      return if stem.lower_ascii() == "a".repeat(size) { none } else { copy stem }
    }
  }

  none
}

fn word_ends(text: Str) -> List<Int> {
  kinds = text.bytes.map(byte => kind_of(byte))
  var ends = List<Int>()
  for at in 1..text.size {
    is_joined = match (kinds[at - 1], kinds[at]) {
      ('0', '0') | ('a', 'a') | ('A', 'a') => true
      ('A', 'A') => kinds.get(at + 1) != 'a'
      else => false
    }

    if not is_joined { ends.push(at) }
  }

  ends + [text.size]
}

fn kind_of(byte: u8) -> u8 {
  match byte {
    '0'..='9' => '0'
    'A'..='Z' => 'A'
    'a'..='z' => 'a'
    else => ' '
  }
}

fn number_field(words: [Text]) -> Field? {
  if not words.all(word => word[0].is_digit()) { return none }

  width = words.filter(word => word[0] == '0').map(word => word.size).max() else 1
  values = words.map(word => word.to_int() else panic("the model's numbers fit an Int"))
  if values.map(value => value.zero_pad(width)) != words { return none }
  Field { style: :digits(width), words, values }
}

fn letter_field(words: [Text]) -> Field? {
  kind = kind_of(words[0][0])
  if kind is not 'A' | 'a' or not words.join("").bytes.all(byte => kind_of(byte) == kind) {
    return none
  }

  values = words.map(word => {
    var count = 0
    for letter in word.bytes { count = count * 26 + letter - kind + 1 }
    count - 1
  })

  Field { style: if kind == 'A' { :capitals } else { :small_letters }, words, values }
}

fn cycle_field(examples: [Text], names: List<Text>) -> Field? {
  var words = List<Text>(), values = List<Int>()
  for example in examples {
    end = try word_ends(example).last_where(end => names.any(name => name == example[..end]))
    words.push(example[..end])
    values.push(try names.find_where(name => name == example[..end]))
  }

  Field { style: :names(names), words, values }
}

test "the model divides examples in every way" {
  layouts = layouts_of(["FY09 Q3 filey", "FY10 Q4 filez"], [["Q1", "Q2", "Q3", "Q4"]])
  expect layouts.size == 2 * 3 * 2  // For FY, the quarter and the stem.
  expect layouts[0].texts == ["FY", " Q", " file", ""]
  expect layouts[0].fields.map(field => field.values) == [[9, 10], [3, 4], [24, 25]]
  expect layouts_of(["01", "2"], []).is_empty()
}
