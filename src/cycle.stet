// A list of names that starts over after its last one, such as the months.

pub type Cycle { pub readonly names: List<Text> } where names.size >= 2
  // A label has to say where in the cycle it is, which an empty or a repeated name wouldn't.
  claim are_distinct(@names)

pub Cycle is Equal

pub type BadCycle = too_few_names | empty_name | repeated_name(Text)

pub BadCycle is Shown {
  fn text(self) -> Text {
    match self {
      :too_few_names => "a cycle needs at least two names"
      :empty_name => "a cycle can't have an empty name"
      :repeated_name(name) => "a cycle has the name \"{name}\" twice"
    }
  }
}

// Makes a cycle of names, in their order. It carries when it goes from the last to the first.
pub fn Cycle.new(names: [Text]) -> Cycle fails BadCycle {
  claim succeeds == (names.size >= 2 and are_distinct(names))
  claim if succeeds { result.names == names }

  if names.size < 2 { fail :too_few_names }

  var seen = Set<Text>()
  for at, name in names {
    invariant every other: Text { seen.has(other) == names[..at].has(other) }

    if name.is_empty() { fail :empty_name }
    if seen.has(name) { fail :repeated_name(name) }
    seen.add(name)
  }

  Cycle { names }
}

// Makes a cycle of the numbers from `first` to `last`, padded with zeros to `width` digits. Minutes
// are `Cycle.of_numbers(0, 59, 2)`.
pub fn Cycle.of_numbers(first: Size, last: Size, width: Size = 1) -> Cycle fails BadCycle {
  var names = List<Text>()
  for number in first..=last { names.push(number.zero_pad(width)) }
  Cycle(names)
}

pub fn Cycle.size(self) -> Int { @names.size }

pub spec fn are_distinct(names: [Text]) -> Bool {
  every i, name in names {
    not name.is_empty() and every j in 0..i { names[j] != name }
  }
}
