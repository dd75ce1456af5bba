// Finds where words end, so that "Mar" isn't found in "Market", or "Q1" in "Q10".
//
// A word is a run of ASCII digits, or of letters up to a change of case, as in "Row|B" and
// "FY|Jan". Any other character is a word by itself, which suits scripts that have no case and no
// spaces. An accent that's written apart from its letter is part of that letter.

import unicode

// Words that share this many first letters have a stem, which may be fixed text, like "file" in
// "filea" and "fileb". With fewer, as in "AY" and "AZ", only the whole word can count.
const shortest_stem = 3

type Kind = digit | upper | lower | accent | other

// Returns the word that a text starts with, which is empty only if the text is.
pub fn first_word(text: Str) -> Str {
  for end in 1..text.size {
    if is_word_end(text, end) { return text[..end] }
  }

  text
}

// Returns where the word ends that each text has at its offset.
pub fn first_word_ends(texts: [Text], offsets: [Size]) -> List<Size> {
  List.filled_by(offsets.size, i => offsets[i] + first_word(texts[i][offsets[i]..]).size)
}

// Returns the word that a text ends with, which is empty only if the text is.
pub fn last_word(text: Str) -> Str {
  if text.is_empty() { text } else { text[word_start(text, text.size - 1)..] }
}

// Returns where the word starts that has the byte at this offset.
pub fn word_start(text: Str, at: Size) -> Size {
  for start in reverse 1..=at {
    if is_word_end(text, start) { return start }
  }

  0
}

pub fn starts_with_words(text: Str, words: Str) -> Bool {
  text.starts_with(words) and is_word_end(text, words.size)
}

// Returns the stem that some words share, unless they're all the same word. A run of As isn't one,
// since it pads letters as zeros pad digits.
pub fn stem_of(first_words: [Str]) -> Str? {
  var shared = first_words[0]
  for word in first_words { shared = shared.common_prefix(word) }
  if unicode.grapheme_count(shared) < shortest_stem or first_words.all(word => word == shared) {
    return none
  }

  if shared.bytes.all(byte => byte.is_digit() or byte is 'a' | 'A') { none } else { shared }
}

// Whether an apostrophe joins the letters between these two texts to another letter, as it does the
// s of "John's" and the O of "O'Brien".
pub fn is_joined_by_apostrophe(before: Str, after: Str) -> Bool {
  ["'", "’"].any(apostrophe => {
    (before.strip_suffix(apostrophe) is some(left) and ends_with_letter(left))
      or (after.strip_prefix(apostrophe) is some(right) and starts_with_letter(right))
  })
}

// Returns all that a text has before its first letter or digit.
pub fn first_gap(text: Str) -> Str {
  var size = 0
  for character in text.chars {
    if ends_gap(character) { break }
    size += character.utf8_size()
  }

  text[..size]
}

// Returns all that a text has after its last letter or digit.
pub fn last_gap(text: Str) -> Str {
  var rest = text, size = 0
  while rest.next_back() is some(character) and not ends_gap(character) {
    size += character.utf8_size()
  }

  text[text.size - size..]
}

fn ends_gap(character: Char) -> Bool { unicode.is_letter(character) or unicode.is_digit(character) }

fn starts_with_letter(text: Str) -> Bool {
  var rest = text
  rest.next_char() is some(first) and unicode.is_letter(first)
}

fn ends_with_letter(text: Str) -> Bool {
  not text.is_empty() and starts_with_letter(text[unicode.grapheme_start(text, text.size - 1)..])
}

pub fn is_word_end(text: Str, at: Size) -> Bool {
  var before = text.slice(0, at) else return false
  var after = text[at..]
  var last = kind_of(before.next_back())
  next = kind_of(after.next_char())

  // A number is only its digits. Any other character keeps its accents, which don't change its
  // case.
  if last == :digit { return next != :digit }
  if next == :accent { return false }

  var following = kind_of(after.next_char())
  while following == :accent { following = kind_of(after.next_char()) }
  while last == :accent { last = kind_of(before.next_back()) }

  not are_joined(last, next, following)
}

table are_joined(before: Kind, after: Kind, following: Kind) -> Bool {
  :upper or :lower | :lower | _      => true
  :upper           | :upper | :lower => false
  :upper           | :upper | _      => true
  _                | _      | _      => false
}

fn kind_of(character: Char?) -> Kind {
  match character {
    some('0'..='9') => :digit
    some('\u{300}'..='\u{36f}') => :accent
    some(letter) if unicode.is_upper(letter) => :upper
    some(letter) if unicode.is_lower(letter) => :lower
    else => :other
  }
}
