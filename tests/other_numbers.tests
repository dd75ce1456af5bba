// Tests that a number which isn't a year stays as it is, in a label that has several cycles and a
// year. Labels are written with | between them.

import series { Cycle, DateOrder, Fit }

const orders: List<DateOrder?> = [none, :day_first]

fn fit(examples: Str, order: DateOrder? = none, cycles: [Cycle] = series.calendar) -> Fit {
  series.infer(examples.split('|').map(label => copy label), cycles, order)
}

fn after(examples: Str, order: DateOrder? = none, count: Size = 1) -> Text {
  fit(examples, order).best().later(count).join("|")
}

test "a store's number stays when there's a cycle on each side of the year" {
  (order, end) = (each(orders), each("", " v2"))
  found = fit("Store 1234 Q3 2024 (Jul-Sep){end}|Store 1234 Q4 2024 (Oct-Dec){end}", order)
  expect found.best().next() == "Store 1234 Q1 2025 (Jan-Mar){end}"
  expect found.best().label_at(-3) == "Store 1234 Q4 2023 (Oct-Dec){end}"
  expect found is :ambiguous(_, _)
}

test "nor does a flat's or an account's number take a second cycle's carry" {
  order = each(orders)
  expect after("Flat 12 rent Oct 2024, due Nov|Flat 12 rent Nov 2024, due Dec", order, 2)
    == "Flat 12 rent Dec 2024, due Jan|Flat 12 rent Jan 2025, due Feb"
  expect after("Sep 2024 Q3 Acct 40010|Dec 2024 Q4 Acct 40010", order) == "Mar 2025 Q1 Acct 40010"
  expect after("Store 1234 Jul-Sep 2024|Store 1234 Oct-Dec 2024", order)
    == "Store 1234 Jan-Mar 2025"
}

test "a quarter that can't reach the year, a second year and a carry that's shown still count" {
  order = each(orders)
  expect after("FY24 Q3 Mar 2024|FY24 Q4 Jun 2024", order) == "FY25 Q1 Sep 2024"
  expect after("Nov 2024 - Nov 2025|Dec 2024 - Dec 2025", order) == "Jan 2025 - Jan 2026"
  expect fit("Vol 7 Nov/Dec 2024|Vol 8 Jan/Feb 2025", order).best().later(6).last()
    == "Vol 9 Jan/Feb 2026"
}
