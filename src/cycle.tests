expect Cycle(["low", "high"]).size() == 2
expect Cycle([]) fails :too_few_names
expect Cycle(["only"]) fails :too_few_names
expect Cycle(["a", ""]) fails :empty_name
expect Cycle(["a", "b", "a"]) fails :repeated_name("a")

expect Cycle.of_numbers(8, 10) == Cycle(["8", "9", "10"])
expect Cycle.of_numbers(8, 10, 2) == Cycle(["08", "09", "10"])
expect Cycle.of_numbers(5, 4) fails :too_few_names

expect "{BadCycle.too_few_names}" == "a cycle needs at least two names"
expect "{BadCycle.empty_name}" == "a cycle can't have an empty name"
expect "{BadCycle.repeated_name("May")}" == "a cycle has the name \"May\" twice"
