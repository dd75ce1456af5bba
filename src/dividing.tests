import ./division { Content }

// Lists every way to divide the examples, with each column as its kind and its values.
fn ways(examples: [Text], cycles: [Cycle] = []) -> List<Text> {
  ways_from(divide(examples, cycles).division, 0).sorted()
}

fn ways_from(division: Division, place: Size) -> List<Text> {
  if place == division.end { return [""] }

  division.spans.filter(span => span.from == place).flat_map(span => {
    ways_from(division, span.to).map(rest => described(span.content) + rest)
  })
}

fn described(content: Content) -> Text {
  match content {
    :fixed(text) => text
    :column(column) => {
      kind: Text = match column.notation {
        :digits(width) => "0".repeat(width)
        :letters(case) => case.name
        :names(cycle) => cycle.names[0]
        :date(_) => "date"
      }

      "<{kind} {column.values.map(value => value.decimal()).join(",")}>"
    }
  }
}

test "text that's the same in every example may be fixed, or may be a counter" {
  expect ways(["Page 7", "Page 10"]) == ["Page <0 7,10>"]
  expect ways(["1-B", "1-C"]) == ["1-<upper 1,2>", "<0 1,1>-<upper 1,2>"]
}

test "a leading zero in any example sets the padding" {
  expect ways(["100", "099"]) == ["<000 100,99>"]
  expect ways(["99", "100"]) == ["<0 99,100>"]
  expect ways(["01", "2"]) == []
}

test "a cycle's names are read beside the other ways" {
  quarters = Cycle(["Q1", "Q2", "Q3", "Q4"])
  expect ways(["Q3", "Q4"], [quarters]) == ["<Q1 2,3>", "<upper 16,16><0 3,4>", "Q<0 3,4>"]
  expect ways(["Q4", "Q10"], [quarters]) == ["<upper 16,16><0 4,10>", "Q<0 4,10>"]
  expect ways(["North", "North East"], [Cycle(["North East", "North"])]) == ["<North East 1,0>"]
}

test "a word's stem may be fixed" {
  expect ways(["Rowa", "Rowb"]) == ["Row<lower 0,1>"]
  expect ways(["abca", "abcb"]) == ["<lower 19006,19007>", "abc<lower 0,1>"]
  expect ways(["AAAA", "AAAB"]) == ["<upper 18278,18279>"]
  expect ways(["xy", "xz"]) == ["<lower 648,649>"]
  expect ways(["10001", "10002"]) == ["<0 10001,10002>"]
}

test "examples of different shapes can't be divided" {
  expect ways(["1", each("A", "1-", "")]) == []
  expect ways(["a", "B"]) == []
  expect ways(["Jan", "Feb"]) == []
}
