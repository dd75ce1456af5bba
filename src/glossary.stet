// A cycle, with what it takes to find a name without going through them all.

import ./cycle { Cycle }
import ./words

pub type Glossary {
  pub readonly cycle: Cycle,
  positions: Map<Text, Int>,
  sizes: List<Size>,  // The sizes that its names have, shortest first.
}

pub fn Glossary.new(cycle: Cycle) -> Glossary {
  var positions = Map<Text, Int>(), sizes = Set<Size>()
  for at, name in cycle.names {
    positions[name] = at
    sizes.add(name.size)
  }

  Glossary { cycle, positions, sizes: sizes.keys().sorted() }
}

// Returns the position of the name that a text starts with. Where two match, as "North" and
// "North East" may, the longer one is read.
pub fn Glossary.first_name(self, text: Str) -> Int? {
  for size in reverse @sizes {
    name = text.slice(0, size) else continue
    if @positions.get(name) is some(at) and words.starts_with_words(text, name) { return at }
  }

  none
}

// Returns where each name that a text ends with starts in it.
pub fn Glossary.last_name_starts(self, text: Str) -> List<Size> {
  @sizes
    .filter_map(size => Size.of(text.size - size))
    .filter(at => text.slice(at, text.size) is some(name) and @positions.has(name))
}
