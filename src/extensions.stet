// Finds the extension of a lone file name, since a file no longer opens if that changes.

import ./division { Division, Span }
import ./motions

// An extension that should be kept. One that's fixed doesn't count even if nothing else does.
pub data Kept { dot: Size, is_fixed: Bool }

// Returns the extension, if there's one example and it has something before its extension that can
// count instead, or a date that only can't because it's on a weekend.
pub fn find_kept(examples: [Text], divided: Division) -> Kept? {
  [label] = examples else return none
  dot = try start_of(label)
  can_name_count = divided.spans.any(span => {
    divided.offsets[span.from] < dot
      and span.content is :column(column)
      and not motions.motions_of(column, none).is_empty()
  })

  has_date = divided.spans.any(span => span.is_date())
  if can_name_count or has_date { Kept { dot, is_fixed: not can_name_count } } else { none }
}

// Whether counting in this span would break the extension that starts at `dot`. A cycle doesn't if
// its name is the whole extension, as in "2024.Q4".
pub fn is_broken_by(span: Span, dot: Size, divided: Division) -> Bool {
  offset = divided.offsets[span.from]
  is_whole_name = offset == dot + 1
    and span.to == divided.end
    and span.content is :column(column)
    and column.notation is :names(_)
  offset > dot and not is_whole_name
}

// An extension is a dot, a letter, and one or two more letters or digits. Two digits are more
// likely a count, as in "2024.W05".
fn start_of(label: Str) -> Size? {
  dot = try label.find_last('.')
  ending = label.bytes[dot + 1..]
  is_extension = 2 <= ending.size <= 3
    and ending[0].is_letter()
    and ending.all(byte => byte.is_letter() or byte.is_digit())
    and ending.count(byte => byte.is_digit()) < 2
  if is_extension { dot } else { none }
}
