import system

test "the demo shows both readings of a series, and stops where one runs out" {
  var stdout = system.FakeStdout.new()
  with Console = edit stdout {
    print_series(["Q3 2024", "Q4 2024"])
    print_series(["C", "B"])
  }

  expect stdout.out.utf8_lossy().lines() == [
    "Q3 2024, Q4 2024",
    "  reads as \{Q3 +1 in Q1..Q4, carries right} \{2024}",
    "    Q4 2023, Q1 2024, Q2 2024, ..., Q1 2025, Q2 2025, Q3 2025",
    "  or maybe \{Q3 +1 in Q1..Q4} 2024",
    "    Q4 2024, Q1 2024, Q2 2024, ..., Q1 2024, Q2 2024, Q3 2024",
    "C, B",
    "  reads as \{C -1}",
    "    F, E, D, ..., A",
  ]
}

test "the demo reads dates with the day first" {
  var stdout = system.FakeStdout.new()
  with Console = edit stdout { print_series(["11/01/2024", "18/01/2024"]) }

  expect stdout.out.utf8_lossy().lines() == [
    "11/01/2024, 18/01/2024",
    "  reads as \{11/01/2024 +7 days}",
    "    21/12/2023, 28/12/2023, 04/01/2024, ..., 25/01/2024, 01/02/2024, 08/02/2024",
  ]
}
