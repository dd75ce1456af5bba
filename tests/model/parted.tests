// The model's weekdays that are apart from their dates, and count as a cycle's names. Each is given
// as its offset in the first example, with its date's.

import ./readings { Reading }

// Whether a weekday's carry isn't shown, and goes toward its date.
pub fn carries_inward(reading: Reading, parted: [(Int, Int)]) -> Bool {
  parted.any(((weekday, date)) => {
    at = reading.dial_at(weekday)
    carry = reading.dials[at].carry
    carry == (date - weekday).sign() and not reading.shows_carry_into(at + carry)
  })
}

// Whether each weekday and its date take no carry, the date steps by days, and the two agree. None
// of the model's cycles with a weekday that changes has more than seven names.
pub fn is_in_time(reading: Reading, parted: [(Int, Int)]) -> Bool {
  parted.all(((weekday_offset, date_offset)) => {
    (weekday, date) = (reading.dial_at(weekday_offset), reading.dial_at(date_offset))
    reading.source_of(weekday) is none
      and reading.source_of(date) is none
      and reading.dials[date].style is :date(style)
      and style.kept_day is none
      and every index in 0..7 * 7 {
        reading.word_at(weekday, index)?.first_bytes(3) == reading.weekday_at(date, "%a", index)
      }
  })
}
