// Finds the numbers that only seem to begin a date, since they belong to the text before them, as
// in "Q4 Dec 2024" or "P01 Jan 2024". That's rule 15 in NOTES.md.

import ./date_notation { DateField }
import ./glossary { Glossary }
import ./words

// Whether the date in this form, at these offsets, would begin with such a number.
pub fn is_false(
  fields: [DateField],
  examples: [Text],
  offsets: [Size],
  glossaries: [Glossary],
) -> Bool {
  if fields[0] is not :day(_) | :month(_) { return false }

  // Each example, as far as the end of that number.
  heads = List.filled_by(examples.size, i => {
    examples[i][..examples[i].skip(offsets[i], date_notation.digits)]
  })

  is_code = fields[2] is :month_name(_) and heads.all(ends_with_code)
  is_code or glossaries.any(glossary => end_with_longer_names(heads, glossary))
}

// Whether the number that a text ends with is directly after a word of one or two ASCII letters.
fn ends_with_code(text: Str) -> Bool {
  number = words.word_start(text, text.size - 1)
  if number == 0 { return false }

  word = text[words.word_start(text, number - 1)..number]
  word.size <= 2 and word.bytes.all(byte => byte.is_letter())
}

// Whether each text ends with a name that's more than its last word, as "Q4" is more than "4". The
// names have to start where they could be read: at a word, or after the stem that their words
// share.
fn end_with_longer_names(texts: [Str], glossary: Glossary) -> Bool {
  longer_name_starts(texts[0], glossary).any(first => {
    stem = texts[0][words.word_start(texts[0], first)..first]
    var first_words = List<Str>()
    for text in texts {
      starts = longer_name_starts(text, glossary)
      start =
        starts.first_where(at => text[words.word_start(text, at)..at] == stem) else return false
      first_words.push(words.first_word(text[start - stem.size..]))
    }

    stem.is_empty() or words.stem_of(first_words) == stem
  })
}

fn longer_name_starts(text: Str, glossary: Glossary) -> List<Size> {
  last_word = words.word_start(text, text.size - 1)
  glossary.last_name_starts(text).filter(at => at < last_word)
}
