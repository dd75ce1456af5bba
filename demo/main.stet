// A program that uses the package. It continues the labels on its command line, as in
// `demo "Q3 2024" "Q4 2024"`, or with no arguments shows a few series of its own. Dates are on,
// with the day first.

import series { Series }

const shown_count = 3

const samples: List<List<Text>> = [
  ["Q3 2024", "Q4 2024"],
  ["IMG_098.jpg", "IMG_099.jpg"],
  ["09:30", "09:45", "10:00"],
  ["Wed 28/02/2024", "Thu 29/02/2024"],
  ["Row C", "Row B"],
]

fn main() {
  typed = Env.args().map(argument => argument.utf8_lossy())
  for examples in if typed.is_empty() { samples } else { [typed] } { print_series(examples) }
}

fn print_series(examples: [Text]) {
  Console.print(examples.join(", "))
  match series.infer(examples, series.calendar, :day_first) {
    :only(best) => show("reads as", best)
    :ambiguous(best, rival) => {
      show("reads as", best)
      show("or maybe", rival)
    }
  }
}

fn show(heading: Str, reading: Series) {
  earlier = reading.earlier(shown_count) catch e { reading.earlier(e.available) }
  later = reading.later(shown_count) catch e { reading.later(e.available) }
  Console.print("  {heading} {reading}")
  Console.print("    {(earlier.reversed() + ["..."] + later).join(", ")}")
}
