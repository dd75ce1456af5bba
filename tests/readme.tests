// The examples that README.md starts with. Its limits are tested along with their rules.

import series
import ./helpers { no_cycles, with_calendar }

test "the README's program prints what its comments say" {
  fit = series.infer(["Q3 2024", "Q4 2024"], [series.quarters])
  expect fit.best().later(2).join(", ") == "Q1 2025, Q2 2025"
  expect fit.best().earlier(3).join(", ") == "Q2 2024, Q1 2024, Q4 2023"
  expect fit is :ambiguous(_, rival) and rival.later(2).join(", ") == "Q1 2024, Q2 2024"
}

test "the README's table is right" {
  expect no_cycles.best("IMG_998.jpg|IMG_999.jpg").later(2).join(", ")
    == "IMG_1000.jpg, IMG_1001.jpg"
  expect no_cycles.best("Row Y|Row Z").later(2).join(", ") == "Row AA, Row AB"
  expect no_cycles.best("A99|B00").later(2).join(", ") == "B01, B02"
  expect no_cycles.best("09:15|09:45|10:15").later(2).join(", ") == "10:45, 11:15"
  expect no_cycles.best("1-10|11-20").later(2).join(", ") == "21-30, 31-40"
  expect with_calendar.best("Nov 1 2024|Dec 1 2024").later(2).join(", ") == "Jan 1 2025, Feb 1 2025"
  expect no_cycles.best("Item 9").later(2).join(", ") == "Item 10, Item 11"
}
