import ./ready_made

fn winners_distance(examples: [Text]) -> Int {
  readings = readings_of(examples, ready_made.all)
  route = readings.best_route() else panic("the examples fit")
  readings.graph.cost_along(route).carries.distance
}

test "a carry's distance is all the characters that it passes" {
  expect winners_distance(["Nov, 2024", "Dec, 2024"]) == 2
  expect winners_distance(["Nov 15, 2024", "Dec 15, 2024"]) == 5
}

// The first winner has July's carry go to the store's number, so these are ranked again.
test "in the second ranking, a number and the space before it add nothing to a carry's distance" {
  day = each("", " 5", " 15")
  expect winners_distance(["1234 Jul-Sep{day}, 2024", "1234 Oct-Dec{day}, 2024"]) == 2
}
