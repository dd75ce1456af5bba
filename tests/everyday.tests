// Tests that the winner is the series that a person meant, even where another reading fits too.
// Each label is written by a formula for its number, so none of this depends on how ties are
// settled.

import series { Cycle }

const months: List<Text> = [
  "Jan", "Feb", "Mar", "Apr", "May", "Jun", "Jul", "Aug", "Sep", "Oct", "Nov", "Dec",
]

const days: List<Text> = ["Mon", "Tue", "Wed", "Thu", "Fri", "Sat", "Sun"]

// A lone "May" would be read as one of the long months, if those were listed first.
const short_calendar: List<Cycle> = [series.short_months] + series.calendar

// Examples start at each label from `first` to `last`, which includes where the series comes
// around. `fewest` examples are enough to tell what was meant. Padding only shows in a leading
// zero, so the episodes start below 10.
table Kind    | first: Int | last: Int | fewest: Int {
  page        | 0          | 101       | 1
  invoice     | 90         | 110       | 1
  photo       | 995        | 1001      | 1
  episode     | 1          | 9         | 1
  version     | 0          | 12        | 1
  locker      | 90         | 101       | 1
  row         | 0          | 60        | 1
  page_range  | 0          | 12        | 2
  cell        | 0          | 30        | 2
  quarter     | 0          | 4         | 1
  fiscal      | 0          | 4         | 1
  month       | 0          | 12        | 1
  payday      | 0          | 12        | 1
  store_month | 0          | 12        | 1
  week_day    | 0          | 14        | 1
  clock       | 0          | 8         | 2
}

fn Kind.label(self, n: Int) -> Text? {
  (quarter, month) = (n.floor_mod(4) + 1, months[n.floor_mod(12)])
  (quarter_year, month_year) = (2024 + n.floor_div(4), 2024 + n.floor_div(12))
  match self {
    :quarter => return "Q{quarter} {quarter_year}"
    :fiscal => return "FY{quarter_year - 2000}-Q{quarter}"
    :month => return "{month} {month_year}"
    :payday => return "{month} 15, {month_year}"
    :store_month => return "Store 1234 {month} {month_year}.pdf"
    else => if n < 0 { return none }
  }

  match self {
    :page => "Page {n}"
    :invoice => "INV-2024-{n.zero_pad(4)}"
    :photo => "IMG_{n}.jpg"
    :episode => "S01E{n.zero_pad(2)}.mp4"
    :version => "v2.{n}"
    :locker => "A{n}"
    :row => "Row {letters(n)}"
    :page_range => "{10 * n + 1}-{10 * n + 10}"
    :cell => "{letters(n)}{n + 1}"
    :week_day => "Week {n / 7} {days[n % 7]}"
    :clock => "{n / 4}h{(n % 4 * 15).zero_pad(2)}"
    else => panic("dates were handled above")
  }
}

fn letters(n: Int) -> Text {
  last = "{Char(u8('A' + n % 26))}"
  if n < 26 { last } else { letters(n / 26 - 1) + last }
}

test "an everyday series goes on as it was meant to, whether or not it has a rival" {
  kind = each(Kind.all)
  step = each(1, 2, 3, -1)
  cycles = if kind == :clock { [Cycle.of_numbers(0, 59, 2)] } else { short_calendar }
  for first in kind.first..=kind.last {
    for count in kind.fewest..=4 {
      examples =
        List.filled_by(count, at => kind.label(first + step * at)).filter_map(label => label)
      if examples.size < count or (count == 1 and step != 1) { continue }
      best = series.infer(examples, cycles).best()
      for index in -30..=30 {
        expect best.label_at(index) == kind.label(first + step * index)
      }
    }
  }
}
