// Tests which date a weekday belongs to, and that it stays right, whatever is between the two.

import random
import series { Cycle, RanOut }
import time
import ./helpers { labels, offered, pick, shifts, with_dates, with_working_days, written }
import ./model/dates { DateStyle }

test "a weekday is part of its date, whatever cycles are passed" {
  setup = with_dates.using(each(series.calendar, []))
  days = "Sun 29 Dec 2024|Mon 30 Dec 2024"
  expect setup.after(days, 2) == "Tue 31 Dec 2024|Wed 1 Jan 2025"
  expect setup.best(days).moving_count() == 1 and setup.rival(days) is none
  for (examples, next) in [
    ("2024-11-15 (Fri)|2024-12-15 (Sun)", "2025-01-15 (Wed)"),
    ("Wednesday, January 31, 2024", "Thursday, February 1, 2024"),
    ("Mon20240101|Thu20240201", "Fri20240301"),
    ("20240101Monday|20240201Thursday", "20240301Friday"),
    ("7Mon — 1.1.2024 (Monday)|8Thu — 1.2.2024 (Thursday)", "9Fri — 1.3.2024 (Friday)"),
    ("2024-01-01.Mon", "2024-01-02.Tue"),
  ] {
    expect setup.after(examples) == next
  }
}

test "a weekday isn't a date's if it's wrong, parted from it and unchanging, or beside a month" {
  expect with_dates.after("Sunday service 2024-02-18|Sunday service 2024-02-25")
    == "Sunday service 2024-03-03"
  expect with_dates.after("Mon 2024-01-01|Mon 2024-02-01") == "Mon 2024-03-01"
  expect with_dates.after("2024-01-01 Mon|2024-02-01 Tue") == "2024-03-01 Wed"
  expect with_dates.after("Mon 2024-01|Thu 2024-02") == "Sun 2024-03"
  expect with_dates.after("2024-01 Mon|2024-02 Thu") == "2024-03 Sun"
  gap = each(" é ", " 第 ", " 7 ", " ٧ ")
  expect with_dates.after("2024-04-01{gap}Mon|2024-07-01{gap}Mon") == "2024-10-01{gap}Mon"
  expect with_dates.after("Mon{gap}2024-04-01|Mon{gap}2024-07-01") == "Mon{gap}2024-10-01"
}

test "a weekday that changes belongs to its date, beyond any letter or digit" {
  gap = each(" é ", " 第 ", " 7 ", " ٧ ")
  expect with_dates.after("Mon{gap}2024-01-01|Thu{gap}2024-02-01") == "Fri{gap}2024-03-01"
  expect with_dates.after("2024-01-01{gap}Mon|2024-02-01{gap}Thu") == "2024-03-01{gap}Fri"
}

test "symbols that change between a date and its weekday are refused" {
  with_skies = with_dates.adding([Cycle(["☀", "☾"])])
  expect with_skies.best("Mon ☀ 2024-01-01|Thu ☾ 2024-02-01") fails :nothing_fits
  expect with_skies.best("2024-01-01 ☀ Monday|2024-01-01 ☾ Monday") fails :nothing_fits

  expect with_skies.after("Mon ☀ 2024-01-01|Thu ☀ 2024-02-01") == "Fri ☀ 2024-03-01"
  expect with_skies.after("Mon ☀ 2024-01-01|Tue ☾ 2024-02-01") == "Wed ☀ 2024-03-01"
  expect with_skies.after("☀ Mon 2024-01-01|☾ Thu 2024-02-01") == "☀ Fri 2024-03-01"
}

test "symbols that change after a weekday are refused, wherever it is in a cycle's names" {
  with_skies = with_dates.adding([Cycle(["Sun Life Mon ☀", "Acme Thu ☾"])])
  expect with_skies.fit("Sun Life Mon ☀ 2024-01-01|Acme Thu ☾ 2024-02-01") fails :nothing_fits
}

test "a word that only starts like a weekday isn't a date's weekday" {
  expect with_dates.after("2024-01-01 Money") == "2024-01-02 Money"
  expect with_dates.best("2024-01-01 Mon|2024-01-02 Tues") fails :nothing_fits
}

test "a weekday that's right for the dates on both sides stays with its own" {
  expect with_dates.after("Mon 1 Jan 2024 - Mon 8 Jan 2024") == "Mon 1 Jan 2024 - Tue 9 Jan 2024"
  expect with_dates.after("Mon 1.1.2024 Mon 8.1.2024 Mon") == "Mon 1.1.2024 Tue 9.1.2024 Tue"
  expect with_dates.after("1.1.2024 - Mon, 8.1.2024 - Mon") == "1.1.2024 - Mon, 9.1.2024 - Tue"
  expect with_dates.after("2024-01-01 - Monday 1 January 2024")
    == "2024-01-01 - Tuesday 2 January 2024"
  expect with_dates.rival("2024-01-01 Mon 2024-01-08")?.next() == "2024-01-02 Tue 2024-01-08"
}

test "a weekday follows its date over a weekend, though a word is between them" {
  standups = "Thursday standup 2024-01-04|Friday standup 2024-01-05"
  expect with_working_days.after(standups) == "Monday standup 2024-01-08"
  expect with_working_days.after("{standups}|Monday standup 2024-01-08")
    == "Tuesday standup 2024-01-09"
}

test "a weekday follows a step of months across a word, and the rival's step of days" {
  expect with_dates.fit("Fri report 2024-11-15|Sun report 2024-12-15") is :ambiguous(best, rival)
    and best.next() == "Wed report 2025-01-15"
    and rival.next() == "Tue report 2025-01-14"
}

test "text that never changes between a weekday and its date stays fixed" {
  expect with_dates.after("Sunday the 7 January 2024|Monday the 8 January 2024")
    == "Tuesday the 9 January 2024"
  expect with_dates.after("2024-01-06 09:00 Sat|2024-01-07 09:00 Sun") == "2024-01-08 09:00 Mon"
}

test "a weekday that never changes, or is wrong for the date, doesn't belong to it" {
  expect with_dates.after("Sun Life 2024-09-15|Sun Life 2024-12-15") == "Sun Life 2025-03-15"
  expect with_dates.after("Thu standup 2024-01-05|Fri standup 2024-01-06")
    == "Sat standup 2024-01-07"
}

// Both dates are on the same weekdays in the examples, but the 15th steps by months.
test "a weekday that suits two dates goes to the one with no other, or else the nearer" {
  for (frame, expected) in [
    ("M due ? x D", "M due Sun x D"),
    ("M x ? due D", "M x Fri due D"),
    ("M x ? y D", "M x Fri y D"),
    ("? M x ? due D", "Fri M x Sun due D"),
    ("? M - ? review D", "Fri M - Sun review D"),
    ("M due ? x D y ?", "M due Fri x D y Sun"),
    ("? M x ? due D ?", "Fri M x Sun due D Sun"),
  ] {
    first = frame.replace("M", "2024-01-15").replace("D", "2024-01-08").replace("?", "Mon")
    second = frame.replace("M", "2024-02-15").replace("D", "2024-01-11").replace("?", "Thu")
    third = expected.replace("M", "2024-03-15").replace("D", "2024-01-14")
    expect with_dates.after("{first}|{second}") == third
  }
}

test "both weekdays before a date are part of it, even if they suit an earlier date too" {
  terms =
    "Mon 1 Jan 2024 to Monday eve, Mon 8 Jan 2024|Tue 2 Jan 2024 to Tuesday eve, Tue 9 Jan 2024"
  expect with_dates.best(terms).counters.size == 2
}

test "a weekday stays right when the text between it and its date counts" {
  takes = "Thu take 7 2024-01-04|Fri take 8 2024-01-05"
  expect with_dates.after(takes) == "Sat take 9 2024-01-06"
  expect with_working_days.after(takes) == "Mon take 9 2024-01-08"
  expect with_dates.using([]).after(takes) == "Sat take 9 2024-01-06"
  expect with_dates.after("2024-01-06 09:00 Sat|2024-01-07 10:00 Sun") == "2024-01-08 11:00 Mon"
  expect with_dates.fit("Fri take 7 2024-11-15|Sun take 8 2024-12-15") is :ambiguous(best, rival)
    and best.next() == "Wed take 9 2025-01-15"
    and rival.next() == "Tue take 9 2025-01-14"

  expect with_dates.adding([shifts]).after("Mon Night 2024-01-01|Tue Early 2024-01-02")
    == "Tue Late 2024-01-02"
}

test "a weekday across a word follows its date both ways, with the month first" {
  standups = "Thursday standup 01/04/2024|Friday standup 01/05/2024"
  expect with_working_days.in_order(:month_first).fit(standups) is :only(found)
    and found.next() == "Monday standup 01/08/2024"
    and found.earlier(4).last() == "Friday standup 12/29/2023"
}

test "a parted weekday follows its date downward, until the number between them runs out" {
  takes = with_working_days.best("Tue take 9 2024-01-09|Mon take 8 2024-01-08")
  expect takes.next() == "Fri take 7 2024-01-05"
  expect takes.later(8).last() == "Wed take 0 2023-12-27"
  expect takes.later(9) fails RanOut { available: 8 }
}

test "a parted weekday follows a date at the end of each month, and is printed as following it" {
  runs = "Wed run 1 2024-01-31|Thu run 2 2024-02-29"
  expect with_dates.after(runs, 2) == "Sun run 3 2024-03-31|Tue run 4 2024-04-30"
  expect with_dates.rival(runs)?.next() == "Fri run 3 2024-03-29"
  expect with_dates.before(runs) == "Sun run 0 2023-12-31"
  expect "{with_dates.best(runs)}"
    == "\{Wed follows its date} run \{1 +1} \{2024-01-31 +1 month on day 31}"
}

test "a weekday across a word follows a date that only takes a carry" {
  rota = with_working_days.adding([shifts])
    .best("Fri rota 2024-03-01 Late|Fri rota 2024-03-01 Night|Mon rota 2024-03-04 Early")
  expect rota.later(3)
    == labels("Mon rota 2024-03-04 Late|Mon rota 2024-03-04 Night|Tue rota 2024-03-05 Early")
  expect rota.moving_count() == 1
}

test "a date may have one weekday next to it and another that's parted from it" {
  takes = "Thu 2024-01-04 take 7 Thursday|Fri 2024-01-05 take 8 Friday"
  expect with_dates.after(takes) == "Sat 2024-01-06 take 9 Saturday"
  expect with_working_days.after(takes) == "Mon 2024-01-08 take 9 Monday"
}

test "with working days, a parted weekday doesn't let its date step onto a Saturday" {
  takes = "Thu take 7 2024-01-04|Fri take 8 2024-01-05|Sat take 9 2024-01-06"
  expect with_working_days.fit(takes) fails :nothing_fits
}

test "a parted weekday that counts as a cycle's name may carry into a store's number" {
  takes = "Store 1234 Wed take 40 17/04/2019|Store 1234 Thu take 41 18/04/2019"
  expect with_dates.fit(takes) is :ambiguous(best, rival)
    and best.later(4).last() == "Store 1235 Mon take 45 22/04/2019"
    and rival.later(4).last() == "Store 1234 Mon take 45 22/04/2019"
}

test "a weekday in a cycle's names is refused if those would leave the date behind" {
  classes = [Cycle(["Mon Gym", "Wed Swim", "Fri Run"])]
  expect with_dates.using(classes).fit("Mon Gym 1 Jan 2024|Wed Swim 3 Jan 2024") fails :nothing_fits
}

test "a weekday that's always right as a cycle's name isn't refused" {
  expect with_dates.after("Sun week 1 2024-01-07|Mon week 2 2024-01-08") == "Tue week 2 2024-01-09"
  expect with_dates.after("2024-01-06 W01 Sat|2024-01-07 W01 Sun|2024-01-08 W02 Mon")
    == "2024-01-09 W02 Tue"
  expect with_dates.after("W1 Sat run 2024-01-06|W1 Sun run 2024-01-07|W2 Mon run 2024-01-08")
    == "W2 Tue run 2024-01-09"
  expect with_dates.after("W1 Sat take 7 2024-01-06|W1 Sun take 8 2024-01-07")
    == "W2 Mon take 9 2024-01-08"

  classes = [Cycle(labels("Mon Gym|Tue Swim|Wed Run|Thu Row|Fri Ski"))]
  expect with_working_days.using(classes).after("Thu Row 2024-01-04|Fri Ski 2024-01-05")
    == "Mon Gym 2024-01-08"
  expect with_working_days.using(classes)
      .after("Mon Gym 2024-01-01 Mon to 2024-01-08|Tue Swim 2024-01-02 Tue to 2024-01-09")
    == "Wed Run 2024-01-03 Wed to 2024-01-10"
  expect with_dates.adding([Cycle(["AM", "PM"])])
      .after("Mon AM run 1 2024-01-01|Mon PM run 2 2024-01-01|Tue AM run 1 2024-01-02")
    == "Tue PM run 2 2024-01-02"
}

// Returns dates that step by days, working days or months, or by a day for every three.
fn drawn_days(edit rng: random.Rng, count: Size, working_days: Bool) -> List<time.Date> {
  first = time.Date { year: 2024, month: 1 + rng.below(12), day: 1 + rng.below(28) }
  (kind, step) = (rng.below(4), pick(edit rng, [1, 1, 2, 3, -1]))
  style = DateStyle {
    pattern: "%Y-%m-%d",
    kept_day: if kind == 0 { first.day } else { none },
    skips_weekends: working_days and kind != 0,
  }

  List.filled_by(count, at => {
    value = style.value_of(first) + if kind == 1 { (at + 4 - count) / 3 } else { at * step }
    time.Date.parse(style.write(value)) else panic("it's a real date")
  })
}

const date_patterns: List<Text> = ["%Y-%m-%d", "%d/%m/%Y", "%-d %b %Y", "%B %-d, %Y"]

// Text that's the same in every example. Some of it could count, or take a carry.
const fixed_gaps: List<Text> = [
  " standup ",
  " 09:00 ",
  ", room 7 B, ",
  " 第 ",
  " Late Q4 (2024) ",
  " since 2020-05-05, ",
]

test "a weekday goes on just as it does with nothing but symbols before its date" (seed: u64) {
  var rng = random.new(seed)
  (count, working_days) = (2 + rng.below(3), each(false, true))
  cycles = series.calendar[..pick(edit rng, [0, 5, 5])] + [shifts]
  (day, date) = (pick(edit rng, ["%a", "%A"]), pick(edit rng, date_patterns))
  pair = if rng.below(2) == 0 { "{day}~{date}" } else { "{date}~{day}" }
  (frame, gap) =
    (pick(edit rng, ["*", "Store 1234: *", "#: *", "*: &"]), pick(edit rng, fixed_gaps))
  chosen = drawn_days(edit rng, count, working_days)
  if chosen.all(other => other.weekday() == chosen[0].weekday()) { return }

  examples: List<Text> = List.filled_by(count, at => {
    shift = shifts.names[(at + 4 - count) % 3]
    frame.replace("*", written(pair, chosen[at])).replace("#", "{at + 5}").replace("&", shift)
  })

  plain = offered(series.infer(examples, cycles, :day_first, working_days) catch _ { return })
  parted: List<Text> = examples.map(example => example.replace("~", gap))
  found = offered(series.infer(parted, cycles, :day_first, working_days))
  expect found.size == plain.size
  for at, reading in found {
    for index in -20..20 {
      expect reading.label_at(index) == plain[at].label_at(index)?.replace("~", gap)
    }
  }
}

// Whether a label's weekday is right for its date, which has to be real.
fn is_right(label: Str) -> Bool {
  date = label.words().filter_map(word => time.Date.parse(word)).first() else return false
  label.contains(written("%a", date))
}

const sports: List<Text> = ["Gym", "Swim", "Run", "Row", "Ski", "Nap", "Walk"]

// Returns what else a label may have, at some index and on some date.
fn drawn_word(kind: Int, at: Int, date: time.Date) -> Text {
  match kind {
    0 => "#{at + 7}"
    1 => shifts.names[(at + 1) % 3]
    2 => "W{time.days_between(time.Date { year: 2023, month: 1, day: 2 }, date) / 7}"
    3 => sports[date.weekday() - 1]
    4 => "1{at}:00"
    5 => "Q{(at + 2) % 4 + 1}"
    else => "1234"
  }
}

fn drawn_timetables(edit rng: random.Rng) -> List<Cycle> {
  days = series.short_weekdays.names
  timetable: List<Text> = List.filled_by(7, at => "{days[at]} {sports[at]}")
  own = [shifts.names, sports, copy days[..5], timetable, copy timetable[..5], copy timetable[..3]]
  var cycles = if rng.below(4) > 0 { copy series.calendar } else { [] }
  for names in own {
    if rng.below(2) == 0 { cycles.push(Cycle(names)) }
  }

  rng.shuffle(edit cycles)
  cycles
}

test "a weekday that changes is right in every label of every reading, whatever's between" (
  seed: u64,
) {
  var rng = random.new(seed)
  working_days = each(false, true)
  chosen = drawn_days(edit rng, 2 + rng.below(3), working_days)
  if chosen.all(other => other.weekday() == chosen[0].weekday()) { return }

  var parts: List<List<Text>> =
    ["%a", "%Y-%m-%d"].map(code => chosen.map(date => written(code, date)))
  for _ in 0..1 + rng.below(3) {
    kind = rng.below(7)
    parts.push(List.filled_by(chosen.size, at => drawn_word(kind, at, chosen[at])))
  }

  rng.shuffle(edit parts)
  examples = List.filled_by(chosen.size, at => parts.map(part => part[at]).join(" "))
  found = series.infer(examples, drawn_timetables(edit rng), :day_first, working_days) catch _ {
    return
  }

  for reading in offered(found) {
    for index in -30..30 {
      expect reading.label_at(index).map(label => is_right(label)) != false
    }
  }
}
