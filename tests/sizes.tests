// Tests that labels of many counters are answered within a test's time limit, whichever
// kinds of counter they have together.

import series

// Each part has three examples and the label that follows. The quarters can be read
// in two ways that give the same labels, and each such pair has to be compared to the end.
table Part | words: Str {
  quarter  | "Q3/2024 Q4/2024 Q1/2025 Q2/2025"
  page     | "p8 p9 p10 p11"
  clock    | "09:30 09:45 10:00 10:15"
  serial   | "A9998 A9999 B0000 B0001"
  code     | "1-ZZY 1-ZZZ 2-AAA 2-AAB"
}

test "many counters of one kind are continued beside one of any other" {
  (many, other) = (each(Part.all), each(Part.all))
  parts = List.filled(30, many) + [other]
  labels = List.filled_by(4, at => parts.map(part => part.words.words().list()[at]).join(", "))
  expect series.infer(labels[..3], series.calendar).best().next() == labels[3]
}
