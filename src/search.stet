// Finds the readings of some examples. Two rules are about a reading as a whole, so they may take
// more than one search: the one for parted weekdays, and the one for years.

import ./cycle { Cycle }
import ./dates { DateOrder }
import ./dividing
import ./pieces { Search }
import ./reading_graph { Readings }
import ./years

// Tries the three ways to read parted weekdays, in the order that NOTES.md gives. A label that has
// none just gets the second.
pub fn readings_of(
  examples: [Text],
  cycles: [Cycle],
  order: DateOrder? = none,
  working_days: Bool = false,
) -> Readings {
  require not examples.is_empty()

  joined = dividing.divide(examples, cycles, order, working_days, :across_any_text)
  search = Search(joined, examples, cycles, working_days)

  // 1. As a cycle's names, if the winner would then have them in time.
  if not joined.parted.is_empty() and passes_trial(search.treating(:any_names)) {
    return ranked(search.treating(:names_in_time))
  }

  // 2. As following their dates, if any reading then fits, or there are none to read another way.
  following = ranked(search)
  if joined.has_only_close_weekdays or following.best_route() is not none { return following }

  // 3. As a cycle's names in time, along with those that have only fixed words before their dates.
  // Only as a name can a weekday give a carry that the examples show, or be in a longer name.
  apart = dividing.divide(examples, cycles, order, working_days, :across_symbols)
  ranked(Search(apart, examples, cycles, working_days).treating(:names_in_time))
}

// Whether there's a winner, and it has every parted weekday in time with its date.
fn passes_trial(search: Search) -> Bool {
  tried = search.laid_out()
  tried.best_route() is some(route) and not route.any(at => tried.notes[at].fails_trial)
}

// Lays out the readings, and then does so again if the year rule wants them ranked another way.
fn ranked(search: Search) -> Readings {
  first = search.laid_out()
  if not first.notes.any(note => note.taker.raises_doubt()) { return first }

  route = first.best_route() else return first
  takers = route.map(at => (first.notes[at].offset, first.notes[at].taker))
  ranking = years.second_ranking(first.series_along(route), takers) else return first
  second = search.ranked_by(ranking).laid_out()
  winner = second.best_route().map(best => second.series_along(best))
  if ranking.stands(winner) { second } else { first }
}
