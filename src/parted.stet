// Says which counters keep a weekday right, if it's outside its date's counter and counts as a name
// in a cycle. That takes a date and a cycle that both go by even steps, and stay in time.

import ./division { Column, Division, Span }
import ./link { Link }
import ./pairing { Parted }

// Returns the parted weekdays that a span has.
pub fn weekdays_in(span: Span, divided: Division) -> List<Parted> {
  (from, to) = (divided.offsets[span.from], divided.offsets[span.to])
  divided.parted.filter_map(((start, _, parted)) => {
    if from <= divided.offsets[start] < to { copy parted } else { none }
  })
}

// Whether a span's counters might leave a parted weekday wrong, while they take this carry.
pub fn may_go_wrong(span: Span, incoming: Link?, divided: Division, working_days: Bool) -> Bool {
  :column(column) = span.content else return false
  offset = divided.offsets[span.from]
  if column.notation is :date(style) {
    return divided.parted.any(((_, _, parted)) => parted.date_offset == offset)
      and (incoming is not none or style.unit is :months(_))
  }

  weekdays_in(span, divided).any(parted => {
    incoming is not none or not keeps_time(column, parted, offset, working_days)
  })
}

// Whether each name that a cycle steps to has the weekday that a step of days gives, if it has one.
fn keeps_time(column: Column, parted: Parted, offset: Size, working_days: Bool) -> Bool {
  :names(cycle) = column.notation else return false
  (first, second) = (position(column, 0), position(column, 1))
  which = pairing.names_in(cycle.names[first])
    .count(name => { offset + name.start < parted.weekday.starts[0] })

  days = parted.weekday.days
  week = if working_days { 5 } else { 7 }
  every index in 0..cycle.size() * week {
    name = cycle.names[(first + index * (second - first)).floor_mod(cycle.size())]
    day = (days[0] + index * (days[1] - days[0])).floor_mod(week)
    pairing.names_in(name).get(which).map(found => found.day == day) != false
  }
}

fn position(column: Column, example: Size) -> Int {
  column.values[example].to_int() else panic("a cycle's values are positions in it")
}

// Whether a weekday's carry that isn't shown would go into the text between it and its date.
pub fn carries_inward(span: Span, outgoing: Link?, divided: Division) -> Bool {
  outgoing is some(link) and not link.is_shown() and weekdays_in(span, divided).any(parted => {
    (link.side == :left) == (parted.date_offset < divided.offsets[span.from])
  })
}
