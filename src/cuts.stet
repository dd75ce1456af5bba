// Finds what the examples could have at one place: fixed text, or a column of values.

import big { Integer }
import ./dates { Found }
import ./division { Column, Content }
import ./glossary { Glossary }
import ./notation { Case, Notation }
import ./words

// A span's content, and how many bytes of each example it covers.
pub data Cut { content: Content, sizes: List<Size> }

pub fn Cut.is_name(self) -> Bool { @content is :column(column) and column.notation is :names(_) }

// Returns where it ends in each example, if it starts at these offsets.
pub fn Cut.ends(self, starts: [Size]) -> List<Size> {
  List.filled_by(starts.size, i => starts[i] + @sizes[i])
}

// Returns each thing that all of the examples could have at these offsets, apart from a date.
pub fn cuts_at(examples: [Text], offsets: [Size], glossaries: [Glossary]) -> List<Cut> {
  var found = first_cuts(List.filled_by(examples.size, i => examples[i][offsets[i]..]), glossaries)
  found.retain(cut => not is_joined_word(cut, examples, offsets[0]))
  found
}

// Returns each thing that all of these texts could start with.
fn first_cuts(texts: [Str], glossaries: [Glossary]) -> List<Cut> {
  if texts.any(text => text.is_empty()) { return [] }

  var cuts = glossaries.filter_map(glossary => cycle_cut(texts, glossary))
  first_words = texts.map(text => words.first_word(text))
  if column_cut(first_words, :digits(padding(first_words))) is some(cut) { cuts.push(cut) }
  cuts.append(Case.all.filter_map(case => column_cut(first_words, :letters(case))))
  if words.stem_of(first_words) is some(stem) { cuts.push(fixed_cut(stem, texts.size)) }
  if first_words.all(word => word == first_words[0]) {
    cuts.push(fixed_cut(first_words[0], texts.size))
  }

  cuts
}

// Whether a cut would count a word that an apostrophe joins, with no second example to ask for it.
fn is_joined_word(cut: Cut, examples: [Text], offset: Size) -> Bool {
  [label] = examples else return false
  cut.content is :column(column)
    and column.notation is :letters(_)
    and words.is_joined_by_apostrophe(label[..offset], label[offset + cut.sizes[0]..])
}

// A date is only ever read whole, as a counter or as fixed text.
pub fn date_cuts(examples: [Text], found: Found, working_days: Bool) -> List<Cut> {
  written = List.filled_by(examples.size, i => examples[i][found.starts[i]..found.ends[i]])
  var cuts = found.notations(working_days).filter_map(style => column_cut(written, :date(style)))
  if written.all(text => text == written[0]) { cuts.push(fixed_cut(written[0], written.size)) }
  cuts
}

fn fixed_cut(text: Str, example_count: Size) -> Cut {
  Cut { content: :fixed(text), sizes: List.filled(example_count, text.size) }
}

fn column_cut(texts: [Str], take notation: Notation) -> Cut? {
  var values = List<Integer>()
  for text in texts { values.push(try notation.read(text)) }
  cut_with_values(texts, notation, values)
}

fn cycle_cut(texts: [Str], glossary: Glossary) -> Cut? {
  var names = List<Str>(), values = List<Integer>()
  for text in texts {
    at = try glossary.first_name(text)
    names.push(glossary.cycle.names[at])
    values.push(Integer.from_int(at))
  }

  cut_with_values(names, :names(glossary.cycle), values)
}

fn cut_with_values(texts: [Str], take notation: Notation, take values: List<Integer>) -> Cut {
  sizes: List<Size> = texts.map(text => text.size)
  common_size = if sizes.all(size => size == sizes[0]) { sizes[0] } else { none }
  has_stem = notation is :letters(_) and words.stem_of(texts) is not none
  Cut { content: :column(Column { notation, values, common_size, has_stem }), sizes }
}

// A number is only known to be padded if one of its examples has a leading zero.
fn padding(numbers: [Str]) -> Size {
  numbers.first_where(number => number.size > 1 and number[0] == '0')?.size else 1
}
