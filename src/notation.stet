// The ways to write a counter's value. Values count from 0, and have no upper limit.

import big { Integer }
import ./cycle { Cycle }
import ./date_notation { DateNotation }

const alphabet_size = 26

pub table Case | first: u8 | last: u8 {
  upper        | 'A'       | 'Z'
  lower        | 'a'       | 'z'
}

pub type Notation =
  | digits(Size)   // Padded with zeros to at least this many digits.
  | letters(Case)  // A to Z, and then AA, AB and so on, like a spreadsheet's columns.
  | names(Cycle)
  | date(DateNotation)

// Returns none if there's no way to write the value, as with a negative one.
pub fn Notation.write(self, value: Integer) -> Text? {
  claim if value.value() < 0 { result is none }

  // A number keeps all of its digits, however narrow its padding is.
  claim if self is :digits(width) and value.value() >= 0 {
    result is some(text) and text.bytes == decimal(value.value()).pad_start(width, '0')
  }

  // Letters never run out, and they spell exactly this value, so no other value gets the same ones.
  claim if self is :letters(case) and value.value() >= 0 {
    result is some(text) and spells(text.bytes, case, value.value())
  }

  claim if self is :names(cycle) and 0 <= value.value() < cycle.names.size {
    result == cycle.names[value.value()]
  }

  claim if self is :date(style) and value.value() >= 0 {
    result == date_notation.write(style.fields, style.date_at(value))
  }

  if value.compare(Integer.from_int(0)) < 0 { return none }

  match self {
    :digits(width) => value.decimal().pad_start(width, '0')
    :letters(case) => write_letters(value, case)
    :names(cycle) => copy try cycle.names.get(try value.to_int())
    :date(style) => date_notation.write(style.fields, style.date_at(value))
  }
}

// Returns the value that `write` would write as exactly this text, if there is one.
pub fn Notation.read(self, text: Str) -> Integer? {
  match self {
    :digits(_) => {
      value = try Integer.parse_decimal(text, text.size)
      if @write(value) == text { value } else { none }
    }
    :letters(case) => read_letters(text, case)
    :names(cycle) => Integer.from_int(try cycle.names.find_where(name => name == text))
    :date(style) => style.read(text)
  }
}

fn write_letters(value: Integer, case: Case) -> Text {
  require not value.negative
  claim spells(result.bytes, case, value.value())

  radix = Integer.from_int(alphabet_size)
  var letters = List<u8>(), rest = copy value
  while not rest.negative {
    invariant rest.value() >= -1 and letters.all(letter => case.first <= letter <= case.last)
    invariant count_after(rest.value() + 1, letters.reversed(), case) == value.value() + 1

    division = rest.div_rem_floor(radix) else panic("the radix isn't zero")
    letter = division.remainder.to_int() else panic("a remainder is less than the radix")
    letters.push(u8(case.first + letter))
    rest = division.quotient.sub_int(1)
  }

  prove rest.value() + 1 == 0
  letters.reverse()
  letters.into_text() else panic("the letters are ASCII")
}

fn read_letters(text: Str, case: Case) -> Integer? {
  claim if result is some(value) {
    spells(text.bytes, case, value.value()) and value.value() >= 0
  }

  if text.is_empty() { return none }

  var value = Integer.from_int(-1)
  for at, letter in text.bytes {
    invariant value.value() >= if at == 0 { -1 } else { 0 }
    invariant count_after(value.value() + 1, text.bytes[at..], case)
      == count_after(0, text.bytes, case)

    if not (case.first <= letter <= case.last) { return none }
    value = value.add_int(1).mul_int(alphabet_size).add_int(letter - case.first)
  }

  value
}

// The claims are written in terms of these definitions, which are never compiled.

// Whether these are letters of one case that stand for `value`, where A is 0, Z is 25 and AA is 26.
pub spec fn spells(letters: [u8], case: Case, value: Int) -> Bool {
  not letters.is_empty()
    and (every letter in letters {
      if case == :upper { 'A' <= letter <= 'Z' } else { 'a' <= letter <= 'z' }
    })
    and count_after(0, letters, case) == value + 1
}

// Appends letters to a number in base 26, whose digits go from A for 1 to Z for 26.
spec fn count_after(count: Int, letters: [u8], case: Case) -> Int {
  decreases letters.size

  letter = letters.first() else return count
  count_after(
    count * 26 + Int(letter) - (if case == :upper { 'A' } else { 'a' }) + 1,
    letters[1..],
    case,
  )
}
