// Goes through the examples from left to right, and notes all that they could have at each place
// that it reaches. The spans may overlap the dates, and no weekday has a date yet.

import ./cuts { Cut }
import ./cycle { Cycle }
import ./dates { DateOrder, Found }
import ./division { Span }
import ./glossary { Glossary }
import ./pairing { Weekday }
import ./words

// Numbers the places. Each has an offset in every example.
pub type Places { pub readonly offsets: List<List<Size>> = [], ids: Map<List<Size>, Size> = Map() }

// Returns the number of a place, and adds the place if it's new.
pub fn Places.id_of(edit self, offsets: List<Size>) -> Size {
  if @ids.get(offsets) is some(id) { return id }
  @ids[offsets] = @offsets.size
  @offsets.push(offsets)
  @offsets.size - 1
}

pub data Scan {
  places: Places,
  end: Size,                     // The place after the last word. The one before the first is 0.
  spans: List<Span> = [],        // None of them is a date.
  dates: List<Found> = [],       // They may overlap each other.
  weekdays: List<Weekday> = [],  // They're only looked for if dates are on.
}

pub fn Scan.new(examples: [Text], cycles: [Cycle], order: DateOrder?) -> Scan {
  glossaries = cycles.map(cycle => Glossary(cycle))
  var places = Places {}
  var from = places.id_of(List.filled(examples.size, 0))
  end = places.id_of(examples.map(example => example.size))

  // Each place that's added here gets its own turn.
  var scan = Scan { places, end }
  while from < scan.places.offsets.size {
    scan.visit(from, examples, glossaries, order)
    from += 1
  }

  scan
}

fn Scan.visit(edit self, from: Size, examples: [Text], glossaries: [Glossary], order: DateOrder?) {
  offsets = copy @places.offsets[from]
  if order is some(known) and dates.find_at(examples, offsets, known, glossaries) is some(found) {
    _ = @places.id_of(found.ends)
    @dates.push(found)
    return
  }

  here = cuts.cuts_at(examples, offsets, glossaries)

  // A date may start inside a cycle's name, or after a weekday, where no cut leads.
  if order is some(known) {
    for inner in here.flat_map(cut => inner_places(cut, examples, offsets)) {
      if dates.find_at(examples, inner, known, glossaries) is not none { _ = @places.id_of(inner) }
    }

    for weekday in weekdays_at(examples, offsets, here) {
      if weekday.starts == offsets { _ = @places.id_of(weekday.ends) }
      @weekdays.push(weekday)
    }
  }

  for cut in take here {
    @spans.push(Span { from, to: @places.id_of(cut.ends(offsets)), content: cut.content })
  }
}

// Returns where each word of a cycle's names starts, counting from their ends, apart from the cut's
// own start.
fn inner_places(cut: Cut, examples: [Text], offsets: [Size]) -> List<List<Size>> {
  if not cut.is_name() { return [] }

  var found = List<List<Size>>()
  var inner = cut.ends(offsets)
  while every i, at in inner { at > offsets[i] } {
    for i, edit at in inner { at = max(words.word_start(examples[i], at - 1), offsets[i]) }
    if inner != offsets { found.push(inner) }
  }

  found
}

// Returns the weekdays in the first word at a place, and in the cycles' names that start there.
fn weekdays_at(examples: [Text], offsets: [Size], cuts: [Cut]) -> List<Weekday> {
  var ends: List<List<Size>> = [words.first_word_ends(examples, offsets)]
  for cut in cuts {
    if cut.is_name() { ends.push_unique(cut.ends(offsets)) }
  }

  ends.flat_map(end => pairing.weekdays_between(examples, offsets, end))
}
