// Divides the examples into fixed text and columns of values, in every way that suits all of them.

import ./cuts
import ./cycle { Cycle }
import ./dates { DateOrder, Found }
import ./division { Division, Span }
import ./pairing { Joining, Weekday }
import ./parted { Parted }
import ./scan { Places, Scan }

pub data Divided {
  division: Division,
  parted: List<Parted>,
  has_only_close_weekdays: Bool,  // Whether each is joined to its date across symbols alone.
}

pub fn divide(
  examples: [Text],
  cycles: [Cycle],
  order: DateOrder? = none,
  working_days: Bool = false,
  joining: Joining = :across_any_text,
) -> Divided {
  require not examples.is_empty()

  var scanned = Scan(examples, cycles, order)
  paired = pairing.pair(earliest(scanned.dates), scanned.weekdays, examples, joining)
  parted = paired.unjoined.map(each => {
    parted_of(each.weekday, paired.dates[each.date], edit scanned.places)
  })

  // A date that never changes may be part of the text between another and its weekday.
  put_in_dates(edit scanned, earliest(paired.dates), examples, working_days)

  offsets = scanned.places.offsets.map(each => each[0])
  Divided {
    division: Division(take scanned.spans, offsets, scanned.end),
    parted,
    has_only_close_weekdays: paired.is_close,
  }
}

fn parted_of(weekday: Weekday, date: Found, edit places: Places) -> Parted {
  Parted {
    from: places.id_of(weekday.starts),
    to: places.id_of(weekday.ends),
    offset: weekday.starts[0],
    date_offset: date.starts[0],
    days: weekday.days,
    length: weekday.length,
  }
}

// Replaces each span that has part of a date with those that have all of it. The dates have to be
// in order, and apart.
fn put_in_dates(edit scanned: Scan, whole: [Found], examples: [Text], working_days: Bool) {
  edit places = scanned.places
  scanned.spans.retain(span => {
    not overlaps(whole, places.offsets[span.from][0], places.offsets[span.to][0])
  })

  for found in whole {
    // Nothing crosses a date that has no span, so the examples are refused.
    if pairing.has_changing_symbols(found, examples) { continue }

    (from, to) = (places.id_of(found.starts), places.id_of(found.ends))
    for cut in cuts.date_cuts(examples, found, working_days) {
      scanned.spans.push(Span { from, to, content: cut.content })
    }
  }
}

// Returns the dates in order, without any that overlaps an earlier one.
fn earliest(dated: [Found]) -> List<Found> {
  var kept = List<Found>()
  for found in dated.sorted_by(found => found.starts[0]) {
    if kept.last() is some(last) and found.starts[0] < last.ends[0] { continue }
    kept.push(found)
  }

  kept
}

// Whether a stretch of the first example has part of a date. The dates have to be in order.
fn overlaps(dated: [Found], from: Size, to: Size) -> Bool {
  dated.get(dated.partition_point(found => found.ends[0] <= from)) is some(next)
    and next.starts[0] < to
}
