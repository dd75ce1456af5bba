// Compares the package's answer with the model's list of all the readings.

import big { Integer }
import series { Cycle, DateOrder, Fit, Series }
import ./dates { DateStyle }
import ./layouts { Parting, Style }
import ./parted
import ./ranks { Setting }
import ./readings { Dial, Range, Reading }

// The model only takes a dial all the way around if it has at most this many values.
const largest_lap = 1000

// Tests that the answer is the one that NOTES.md asks for.
pub fn check_answer(
  examples: [Text],
  cycles: [Cycle],
  order: DateOrder? = none,
  working_days: Bool = false,
) {
  compare(examples, cycles, order, working_days) catch Disagreement { reason } {
    panic("{examples} with {cycles.map(cycle => cycle.names[0])}: {reason}")
  }
}

data Disagreement { reason: Text }

// Which of two tied readings wins one ranking may decide what's ranked next, so the answer only has
// to suit one of the settings.
fn compare(examples: [Text], cycles: [Cycle], order: DateOrder?, working_days: Bool) {
  question = Question { examples, cycles: cycles.map(cycle => cycle.names), order, working_days }
  tried = question.settings()
  fit = series.infer(examples, cycles, order, working_days) catch refusal {
    if not tried.any(setting => setting.listed.is_empty()) {
      fail Disagreement { reason: "refused, though {tried[0].listed[0]} fits" }
    }

    expect refusal == if examples.size == 1 { :no_counter } else { :nothing_fits }
    return
  }

  settings = tried.flat_map(first => first.sparings().map(spared => Setting { ..first, spared }))
  if settings.is_empty() {
    fail Disagreement { reason: "{fit.best()} won, though nothing fits" }
  }

  for setting in settings[1..] {
    compare_ranks(fit, setting) catch Disagreement { .. } { continue }
    return
  }

  compare_ranks(fit, settings[0])
}

data Question { examples: [Text], cycles: List<List<Text>>, order: DateOrder?, working_days: Bool }

// Returns the readings that may be tried, by NOTES.md's rules for a weekday apart from its date.
fn Question.settings(self) -> List<Setting> {
  (following, own) = (@setting(:following), @parted(:counting))
  if own.is_empty() and not following.listed.is_empty() { return [following] }

  var found = List<Setting>()
  counting = @setting(:counting)
  are_right =
    counting.winners().map(winner => not own.is_empty() and parted.is_in_time(winner, own))
  if are_right.has(true) { found.push(in_time(counting, own)) }
  if are_right.is_empty() or are_right.has(false) {
    found.push(
      if following.listed.is_empty() {
        in_time(@setting(:apart), @parted(:apart))
      } else {
        following
      }
    )
  }

  found
}

fn Question.parted(self, parting: Parting) -> List<(Int, Int)> {
  layouts.parted_in(@examples, @cycles, @order, parting)
}

fn Question.setting(self, parting: Parting) -> Setting {
  divided = layouts.layouts_of(@examples, @cycles, @order, parting: parting)
  listed = readings.readings_of(@examples, @cycles, @order, @working_days, parting)
  weekdays = @parted(parting)

  // A date keeps a lone label's extension from counting, even if it's on a weekend.
  has_date =
    @working_days and divided.any(layout => layout.fields.any(field => field.style is :date(_)))
  tried = listed.filter(reading => {
    not (has_date and ranks.falls_back_on_extension(reading, listed))
      and not parted.carries_inward(reading, weekdays)
  })

  ranks.setting_of(tried, @cycles, divided)
}

fn in_time(setting: Setting, weekdays: [(Int, Int)]) -> Setting {
  Setting {
    ..setting,
    listed: setting.listed.filter(reading => parted.is_in_time(reading, weekdays)),
  }
}

fn compare_ranks(fit: Fit, setting: Setting) {
  best = listed_as(fit.best(), setting.listed)
  ranked = setting.ranked()
  (top_rank, top) = ranked[0]
  best_rank = ranks.rank_of(best, setting)
  if top_rank < best_rank {
    fail Disagreement { reason: "{fit.best()} won with {best_rank}, but {top} has {top_rank}" }
  }

  for (rank, other) in ranked {
    if rank == best_rank and ranks.has_likelier_range(other, best) {
      fail Disagreement { reason: "{fit.best()} won, but {other} has a likelier range" }
    }
  }

  // It's proved that a rival gives other labels. What's left is that no better one was missed.
  var rival_rank: ranks.Rank? = none
  if fit is :ambiguous(_, rival) {
    rival_rank = ranks.rank_of(listed_as(rival, setting.listed), setting)
  }

  for (rank, other) in ranked {
    if rival_rank is some(limit) and rank >= limit { return }

    // A rank leaves out the range, which is settled before the dates are.
    is_behind = rival_rank is some(limit)
      and ranks.Rank { ..rank, date_choice: limit.date_choice } == limit
      and ranked.any(
        ((tied, likelier)) => tied == rank and ranks.has_likelier_range(likelier, other)
      )
    if not is_behind and differ(best, other) {
      fail Disagreement { reason: "{other} was missed by {fit}" }
    }
  }
}

// Looks ever farther, since most readings part ways for good. Then it takes each dial around a few
// times, by strides that let it show every value.
fn differ(a: Reading, b: Reading) -> Bool {
  if a == b { return false }

  for power in 0..=20 {
    if differ_at(a, b, 3.pow(power)) { return true }
  }

  for (stride, size) in Set.of([(1, 25)] + a.laps() + b.laps()) {
    for done in 1..=4 * min(size, largest_lap) {
      if differ_at(a, b, done * stride) { return true }
    }
  }

  false
}

fn differ_at(a: Reading, b: Reading, distance: Int) -> Bool {
  a.label_at(distance) != b.label_at(distance) or a.label_at(-distance) != b.label_at(-distance)
}

// Returns the listed reading that has just this series' texts and counters.
fn listed_as(found: Series, listed: [Reading]) -> Reading {
  dials = found.counters.map(counter => dial_of(counter, found))
  reading = listed.first_where(reading => reading.texts == found.texts and reading.dials == dials)
    else fail Disagreement { reason: "{found} isn't one of the readings that are tried" }
  for index in [-1000, -13, -1, 0, 1, 5, 13, 1000] {
    expect found.label_at(index) == reading.label_at(index)
  }

  expect found.moving_count() == reading.moving_count()
  reading
}

fn dial_of(counter: series.Counter, found: Series) -> Dial {
  if counter.follows is some(at) and counter.notation is :date(date) {
    offset = found.texts[..at + 1].sum(text => text.size)
      + found.counters[..at].sum(other => other.notation.write(other.start)?.size else 0)
    style = Style.weekday(date_style_of(date).pattern, offset)
    return Dial { style, start: 0, step: small(counter.step), range: none, carry: 0 }
  }

  style: Style = match counter.notation {
    :digits(width) => :digits(width)
    :letters(case) => if case == :upper { :capitals } else { :small_letters }
    :names(cycle) => :names(cycle.names)
    :date(date) => :date(date_style_of(date))
  }

  Dial {
    style,
    start: small(counter.start),
    step: small(counter.step),
    range: counter.range.map(range => Range { low: small(range.low), size: small(range.size) }),
    carry: counter.carry.map(side => if side == :left { -1 } else { 1 }) else 0,
  }
}

fn date_style_of(date: series.DateNotation) -> DateStyle {
  codes: List<Text> = date.fields.map(field => match field {
    :text(text) => text
    :year => "%Y"
    :month(width) => if width == 2 { "%m" } else { "%-m" }
    :day(width) => if width == 2 { "%d" } else { "%-d" }
    :month_name(length) => if length == :long { "%B" } else { "%b" }
    :weekday(length) => if length == :long { "%A" } else { "%a" }
  })

  DateStyle {
    pattern: codes.join(""),
    kept_day: if date.unit is :months(day) { day } else { none },
    skips_weekends: date.unit == :working_days,
  }
}

fn small(number: Integer) -> Int { number.to_int() else panic("the model's numbers fit an Int") }
