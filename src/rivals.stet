// Finds the best reading that gives different labels from the winner's.

import ./comparing
import ./cost { Cost }
import ./edges
import ./lasting
import ./reading { Series }
import ./reading_graph { Readings }

data Rival { series: Series, cost: Cost }

// `best` is the series along `route`.
pub fn rival_of(best: Series, route: [Size], readings: Readings) -> Series? {
  claim if result is some(rival) { differ(best, rival) }

  var found: Rival? = none, has_twin = false
  for detour in readings.graph.detours_from(route) {
    series = readings.series_along(detour)
    if series.example_count == 1 and series.moving_count() == 0 { continue }
    if comparing.find_difference(best, series) is not none {
      found = Rival { series, cost: readings.graph.cost_along(detour) }
      break
    }

    has_twin = true
  }

  // A detour changes one part of a reading. If the series runs out both ways, it can end before any
  // one change shows, and yet two changes together may give it another label.
  if has_twin
      and edges.first_missing(best, :up) is some(after)
      and edges.first_missing(best, :down) is some(before) {
    for index in [after, before] {
      longer = best_with_label(index, readings) else continue
      if found is some(rival) and rival.cost <= longer.cost { continue }
      found = longer
    }
  }

  found?.series
}

fn best_with_label(index: Int, readings: Readings) -> Rival? {
  claim if result is some(rival) { rival.series.label_at(index) is not none }

  route = try lasting.best_route_reaching(index, readings)
  series = readings.series_along(route)
  if series.label_at(index) is none { panic("the search left out the counters that run out") }
  Rival { series, cost: readings.graph.cost_along(route) }
}

pub spec fn differ(a: Series, b: Series) -> Bool {
  any index: Int { a.label_at(index) != b.label_at(index) }
}
