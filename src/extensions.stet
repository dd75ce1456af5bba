// Finds the extension that file names share, since a file no longer opens if that changes.

import ./division { Division, Span }
import ./motions

// An extension that should be kept. One that's fixed doesn't count even if nothing else does.
pub data Kept { dot: Size, is_fixed: Bool }

// Returns the extension, if it's the same in every example. A lone one also needs something before
// its extension that can count instead, or a date that only can't because it's on a weekend.
pub fn find_kept(examples: [Text], divided: Division) -> Kept? {
  dot = try start_of(examples[0])
  if not examples.all(example => example.ends_with(examples[0][dot..])) { return none }
  if examples.size > 1 { return Kept { dot, is_fixed: false } }

  can_name_count = divided.spans.any(span => {
    divided.offsets[span.from] < dot
      and span.content is :column(column)
      and not is_broken_by(span, dot, divided)
      and not motions.motions_of(column, none).is_empty()
  })

  has_date = divided.spans.any(span => span.is_date())
  if can_name_count or has_date { Kept { dot, is_fixed: not can_name_count } } else { none }
}

// Whether counting in this span would break the extension that starts at `dot`. A cycle doesn't if
// its name is the whole extension, as in "2024.Q4", or if all of its names have the same part of
// it.
pub fn is_broken_by(span: Span, dot: Size, divided: Division) -> Bool {
  (from, to) = (divided.offsets[span.from], divided.offsets[span.to])
  if to <= dot { return false }

  :column(column) = span.content else return false
  :names(cycle) = column.notation else return from > dot
  if dot <= from <= dot + 1 and span.to == divided.end { return false }
  if from > dot { return true }

  name = column.notation.write(column.values[0]) else panic("a column's values can be written")
  not cycle.names.all(other => other.ends_with(name[dot - from..]))
}

// An extension is a dot, a letter, and one or two more letters or digits. Two digits are more
// likely a count, as in "2024.W05".
fn start_of(label: Str) -> Size? {
  dot = try label.find_last('.')
  ending = label.bytes[dot + 1..]
  is_extension = 2 <= ending.size <= 3
    and ending[0].is_letter()
    and ending.all(byte => byte.is_letter() or byte.is_digit())
    and ending.count(byte => byte.is_digit()) < 2
  if is_extension { dot } else { none }
}
