// A weekday is parted if it belongs to a date, and isn't in that date's counter. This says which
// counters may stand for the two, so that the weekday is right in every label.
//
// NOTES.md gives three ways to read parted weekdays, and `search.readings_of` tries them in order.

import ./carry { Carry }
import ./date_notation { NameLength }
import ./division { Column, Division, Span }
import ./pairing

pub data Parted {
  from: Size,  // The places on each side of it.
  to: Size,
  offset: Size,  // Where it starts in the first example, and where its date does.
  date_offset: Size,
  days: List<Int>,  // These two are as in a Weekday.
  length: NameLength?,
}

pub type Treatment =
  | following      // Each shows its date's weekday, and is in no other counter.
  | names_in_time  // Each is in a cycle's names, which have to stay in time with its date.
  | any_names      // Each is in a cycle's names. This is only a trial, since they may not.

// A label's parted weekdays, and how one search treats them.
pub data Weekdays { parted: [Parted], treatment: Treatment, working_days: Bool }

// Returns those that are read as following their dates.
pub fn Weekdays.followers(self) -> [Parted] {
  if @treatment == :following { @parted } else { [] }
}

// Whether no reading may have this span.
pub fn Weekdays.rule_out(self, span: Span, takes_carry: Bool, divided: Division) -> Bool {
  match @treatment {
    :following => @parted.any(weekday => weekday.is_in(span, divided))
    :names_in_time => @may_lose_time(span, takes_carry, divided)
    :any_names => false
  }
}

// Whether a reading that has this span fails the trial.
pub fn Weekdays.fail_trial(self, span: Span, takes_carry: Bool, divided: Division) -> Bool {
  @treatment == :any_names and @may_lose_time(span, takes_carry, divided)
}

// Whether a weekday's carry that isn't shown would go into the text between it and its date.
pub fn Weekdays.carry_inward(self, span: Span, outgoing: Carry?, divided: Division) -> Bool {
  outgoing is some(carry) and not carry.is_shown() and @parted.any(weekday => {
    weekday.is_in(span, divided)
      and (carry.side == :left) == (weekday.date_offset < divided.offsets[span.from])
  })
}

// A cycle and a date only stay in time if both go by even steps, with no carry into either.
fn Weekdays.may_lose_time(self, span: Span, takes_carry: Bool, divided: Division) -> Bool {
  :column(column) = span.content else return false
  offset = divided.offsets[span.from]
  if column.notation is :date(style) {
    return @parted.any(weekday => weekday.date_offset == offset)
      and (takes_carry or style.unit is :months(_))
  }

  @parted.any(weekday => {
    weekday.is_in(span, divided)
      and (takes_carry or not keeps_time(column, weekday, offset, @working_days))
  })
}

fn Parted.is_in(self, span: Span, divided: Division) -> Bool {
  divided.offsets[span.from] <= @offset < divided.offsets[span.to]
}

// Whether each name that a cycle steps to has the weekday that a step of days gives, if it has one.
fn keeps_time(column: Column, weekday: Parted, offset: Size, working_days: Bool) -> Bool {
  :names(cycle) = column.notation else return false
  (first, second) = (position(column, 0), position(column, 1))
  which = pairing.names_in(cycle.names[first]).count(name => offset + name.start < weekday.offset)

  days = weekday.days
  week = if working_days { 5 } else { 7 }
  every index in 0..cycle.size() * week {
    name = cycle.names[(first + index * (second - first)).floor_mod(cycle.size())]
    day = (days[0] + index * (days[1] - days[0])).floor_mod(week)
    pairing.names_in(name).get(which).map(found => found.day == day) != false
  }
}

fn position(column: Column, example: Size) -> Int {
  column.values[example].to_int() else panic("a cycle's values are positions in it")
}
