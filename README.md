# series
This Stet package continues a series of labels from a few examples. Give it "Q3 2024" and "Q4 2024", and it gives you "Q1 2025". It's for a program that suggests the next file name, invoice number or row heading. It has [limits](#limits), so read those before you rely on it.

## How it reads labels
- A **cycle** is a list of names that starts over, such as Q1 to Q4. Only the cycles that you pass are used.
- A **counter** is a part of a label that counts, and the rest is fixed text. It's a number of any size, some letters, a name in a cycle or, if you ask, a date.
- A **carry** happens when a counter starts over and advances its neighbor, as Q4 does the year. It's **shown** if it happens within your examples. A counter is **moving** if it has a step of its own, and doesn't just take carries.
- A **reading** is one way to divide the examples into fixed text and counters. Several may fit, and the **winner** is the one with the fewest moving counters. NOTES.md says how ties are settled.
- A **rival** is the next best reading that gives different labels. It tells you that the examples were ambiguous.

## Continue a series
Add the package to a Stet project with `stet add PATH/TO/THIS/FOLDER labels/series`. This program then prints what its comments say.

```stet
import labels/series

fn main() {
  fit = series.infer(["Q3 2024", "Q4 2024"], [series.quarters])
  Console.print(fit.best().later(2).join(", "))    // Q1 2025, Q2 2025
  Console.print(fit.best().earlier(3).join(", "))  // Q2 2024, Q1 2024, Q4 2023

  if fit is :ambiguous(_, rival) {
    Console.print("or maybe {rival.later(2).join(", ")}")  // or maybe Q1 2024, Q2 2024
  }
}
```

| Examples | Cycles | What follows |
|-|-|-|
| IMG_998.jpg, IMG_999.jpg | | IMG_1000.jpg, IMG_1001.jpg |
| Row Y, Row Z | | Row AA, Row AB |
| A99, B00 | | B01, B02 |
| 09:15, 09:45, 10:15 | | 10:45, 11:15 |
| 1-10, 11-20 | | 21-30, 31-40 |
| Nov 1 2024, Dec 1 2024 | `calendar` | Jan 1 2025, Feb 1 2025 |
| Item 9 | | Item 10, Item 11 |

To try your own labels with dates on, run `stet build demo/main.stet -o tmp/demo`, and then `tmp/demo "Q3 2024" "Q4 2024"`.

| Call | What it does |
|-|-|
| `infer(examples, cycles = [], date_order = none, working_days = false)` | It returns `:only(series)` or `:ambiguous(best, rival)`, and fails with `NoSeries` if no reading fits. A `date_order` of `:day_first` or `:month_first` turns [dates](#dates) on, and `working_days` then makes them [skip weekends](#working-days). |
| `fit.best()` | It returns the winner in either case. |
| `next()`, `previous()` | They return the label after the last example, or before the first. That's none if the series has run out. |
| `later(n)`, `earlier(n)` | They return n labels, nearest first, or fail with `RanOut`, which says how many there are. |
| `label_at(index)` | It returns any label directly. The first example is at 0, and earlier labels are negative. |
| `texts`, `counters`, `moving_count()` | They say what was inferred. A series also prints, as in `{Q3 +1 in Q1..Q4, carries right} {2024}`. |
| `Cycle(names)`, `Cycle.of_numbers(0, 59, 2)` | They make a cycle, or fail with `BadCycle`. |
| `quarters`, `months`, `short_months`, `weekdays`, `short_weekdays` | These are the ready-made cycles, in English. `calendar` lists all five. |

## What's proved
These hold for every series that `infer` returns, however far you go:
- Every label has the series' fixed text, unchanged and in order, with its counters in between.
- A series runs out only where a number would go below 0, a letter before A or a date before year 1, and it gives no label there. A counter that wraps never runs out.
- A number or letter that doesn't carry never starts over, unless it's a name in one of your cycles. A number is written with all of its digits, whatever its padding.
- A counter that wraps stays in its range. If it carries, its neighbor goes on by exactly one for each time around.
- Letters count like a spreadsheet's columns, in their own case and without end, so no two values get the same letters.
- A date that counts is always a real date. It's exactly as far from the first example as its steps and carries add up to. A step of months keeps its day of the month, or uses the last day of a shorter month.
- A date that counts working days is never a Saturday or a Sunday, and its steps and carries count just Mondays to Fridays.
- The day of the week is worked out correctly for any date.
- `later` and `earlier` return just the labels that you asked for, or else fail and say how many there are.

These are proved too:
- Of the readings that the search finds, none has fewer moving counters than the winner, and the examples are only refused if it finds none. For a lone label, only readings that move a counter are counted, and the winner is one of them.
- `Cycle(names)` succeeds exactly when there are two or more names, none of them empty or repeated, and it keeps them in order.

The proofs are about calls that return, so they don't rule out a panic. Nor do they say that the series is the one you meant.

## What's checked on every call
- The winner and the rival both give back every example, exactly and in order. If one didn't, `infer` would panic.
- A rival is only returned once a label has been found at which it differs from the winner.
- The counters fit together. A number or letter has a range only if it carries, no range goes below 0, a cycle's range is all of its names, and each carry has a neighbor to go into. A date has no range and gives no carry, and a weekday that follows a date has such a date, with the same unit.

## What's only tested
How your examples are read is only tested. That covers which text is fixed, what's a date, which weekday belongs to it, and whether it steps by days, working days or months. Writing a date and its weekday as text is only tested too.
- A slow model in tests/model lists the readings one by one, and shares no code with the package. The tests compare the two, to see that no reading is missed, that ties are settled in order, and that the right rival is reported. They draw labels of up to four parts, or six with dates. The model only knows ASCII, values that fit an Int and four-digit years, so other scripts and huge numbers only have a few examples.
- Each of the [guesses](#guesses) is tested on drawn labels, as are the numbers that don't begin a date. Dates, weekdays and working days are also compared with the standard library's calendar.
- Other tests see that everyday series go on as they were meant to, that unrelated words are refused, and that it doesn't matter whether accents are written apart from their letters.

## Limits
In the examples from here on, the `calendar` cycles are passed, and any other cycle is listed after them. Dates are off, except where the subject is dates, and then the day comes first.

### What it doesn't know
- It doesn't know ordinals, so "20th", "21st" goes on to "22sf". Nor does it know Roman numerals, signs or decimal points.
- It doesn't know that a comma can be inside a number, so "$1,000", "$1,500" goes on to "$1,1000". The rival gives "$2,000".
- It doesn't know the clock, so "09:30", "10:00" goes on to "10:01". Add a third example, or the cycle of minutes `Cycle.of_numbers(0, 59, 2)`.
- That cycle takes in every number from 00 to 59. With it, "IMG_58.jpg", "IMG_59.jpg" goes on to "IMG_00.jpg", and "Store 12 Nov 2024", "Store 12 Dec 2024" to "Store 13 Jan 2024".
- Outside a date it doesn't know the lengths of months, so "Jan 30", "Jan 31" goes on to "Jan 32".
- A cycle's names have to be spelled as the labels are, accents included.
- Endings such as ".7z", ".3gp", ".c" and ".W05" aren't extensions, so "IMG_1234.3gp" goes on to "IMG_1234.4gp".

### Where a carry may go wrong
- A year of two digits isn't recognized, so "Store 1234 Dec 24" goes on to "Store 1235 Jan 24".
- A store number may look like a year, so "Store 2001 Dec 2024" goes on to "Store 2002 Jan 2024".
- A carry reaches no farther for a year, so "2024 Store 1234 Dec" goes on to "2024 Store 1235 Jan". Nor can it go to a year that counts the opposite way.
- A quarter that can't reach the year carries into the number beside it. That suits "FY24 Q3 Mar 2024", but "Store 1234 Q3 Sep 2024", "Store 1234 Q4 Dec 2024" goes on to "Store 1235 Q1 Mar 2025".
- If no cycle carries to the year, another number may still move. "Store 1234 Jul-Sep 2024", "Store 1234 Oct-Dec 2025" goes on to "Store 1235 Jan-Mar 2026".
- A volume's number beside two months and a year stays until you show it changing. "Vol 7 Sep/Oct 2024", "Vol 7 Nov/Dec 2024" goes on to "Vol 7 Jan/Feb 2025".
- A second month may seem to turn the first, so "Flat 12 rent Nov 2024, due Dec", "Flat 12 rent Dec 2024, due Jan" goes on to "Flat 12 rent Dec 2024, due Feb". With "Flat 12 rent Oct 2024, due Nov" in front of them, the next label is "Flat 12 rent Jan 2025, due Feb".
- Months may seem to turn a fiscal quarter too, so "FY2025 Q1 (Oct-Dec)", "FY2025 Q2 (Jan-Mar)" goes on to "FY2025 Q2 (Apr-Jun)".
- A quarter that never changes stays as it is, so "Store 1234 Q4 Dec 2024" goes on to "Store 1234 Q4 Jan 2025". Only a month's carry passes its 4, so "2024 Q4 Sat", "2024 Q4 Sun" goes on to "2024 Q4 Mon".
- Your own cycle may take the year from the months. With Alice, Bob and Carol, "Jan 2024 Alice", "Feb 2024 Bob", "Mar 2024 Carol" goes on to "Apr 2025 Alice".
- A cycle takes a carry before any number does, unless both cycles are ready-made. With AM and PM, "Store 1234 PM Dec 2024" goes on to "Store 1235 AM Jan 2024".
- Your own Mon to Fri isn't ready-made, so it takes "May Smith Thu", "May Smith Fri" on to "June Smith Mon", unless you leave the months out. Nor are German months, which take "Sun Life Nov 2024", "Sun Life Dez 2024" on to "Mon Life Jan 2024".

### Where a date may go wrong
- Dates without a year, or with one of two digits, aren't known. So "30/12/24", "31/12/24" goes on to "32/12/24".
- Times of day aren't known, so "2024-01-31 22:00", "2024-01-31 23:00" goes on to "2024-01-31 24:00".
- Twice-monthly dates aren't known, so "2024-01-01", "2024-01-15", "2024-02-01" is refused.
- Holidays aren't known, and nor is any working week but Monday to Friday.
- Whatever has a date's form is taken for one. "INV-2024-12" goes on to "INV-2025-01", and "Issue 11 Nov 2024", "Issue 12 Dec 2024" goes on to "Issue 12 Jan 2025". A comma after the issue's number avoids that.
- A day between one or two letters and a month's name needs a space in front of it. "WE21-Jan-2024", "WE28-Jan-2024" goes on to "WE35-Jan-2024".
- A slash, dash, dot or underscore can join an earlier number to a date and hide it, which a space doesn't. "logs/2024/11.01.2024", "logs/2024/12.01.2024" has the month 2024/11, and goes on to "logs/2025/01.01.2024". Likewise "app-1.2.2024-01-30.log", "app-1.2.2024-01-31.log" goes on to "app-1.2.2024-01-32.log".
- Beside a date, a quarter's carry goes to another number. That suits "FY24 Q4 as of 2024-10-15", but "Store 1234 Q3 2024-10-15", "Store 1234 Q4 2024-10-15" goes on to "Store 1235 Q1 2024-10-15". The rival keeps store 1234.
- A weekday may carry in the same way if changing text parts it from its date. The fourth label after "Store 1234 Wed take 40 17/04/2019", "Store 1234 Thu take 41 18/04/2019" is "Store 1235 Mon take 45 22/04/2019". The rival keeps store 1234.
- A weekday that never changes doesn't follow its date across a word. "Sun Life 2024-09-15", "Sun Life 2024-12-15" goes on to "Sun Life 2025-03-15", which is a Saturday.
- A cycle counts first in a lone label, so "Sunday service 2024-02-18" goes on to "Monday service 2024-02-18".

### Rivals that may be missed
Readings are compared on a sample of their labels, and a rival that only differs elsewhere isn't reported. The sample has one whole turn of the longest counter that they don't share, up to 10,000 labels each way. For a date, a turn lasts until it's back at the same day of the calendar's 400 years. The sample also has about 200 labels out to the farthest index, those where the readings run out, and the nearest at which such a counter shows each of its names or reaches an end of its range.

### Time
Many examples are quick, but a large label can be slow, so limit the size of one that comes from someone you don't trust. Time can grow with the square of a label's counters, where they have several readings that give the same labels. It also grows with the size of their cycles, and with the square of a word's length. These are the times of one call to `infer` on one machine.

| Examples | Time |
|-|-|
| 50,000 labels, from "INV-2024-Q1" on | 0.1 s |
| 50,000 labels, from "Mon take 0 2024-01-01" on, with dates on | 0.1 s |
| "1" and then "2", each 600 times over in one label | 0.01 s |
| "Q4 2024" and then "Q1 2025", each 30, 300 or 600 times over | 0.1 s, 9 s or 40 s |
| "2022-02-28" and then "2023-02-28", each 60 or 300 times over, with dates on | 2 s or 50 s |
| "1 9998", "1 9999" and "2 0000", each 30 times over, with just the cycle 0000 to 9999 | 10 s |
| Two words of 100,000 letters that only differ in the last | 10 s |

## Fine print
### Guesses
What your examples show outranks these guesses. The first three only choose among the readings that fit, so the answer is then `:ambiguous`.

**A cycle carries to the year.** A number looks like a year if it has four digits, from 1900 to 2099, in the first example. So "Store 1234 Nov 2024", "Store 1234 Dec 2024" goes on to "Store 1234 Jan 2025". With several cycles, the label goes on as it would without its other numbers, so "Store 1234 Q3 2024 (Jul-Sep)", "Store 1234 Q4 2024 (Oct-Dec)" goes on to "Store 1234 Q1 2025 (Jan-Mar)".

**One ready-made cycle doesn't move another,** or a second use of itself. The other name stays whole, and the carry goes where it would past any fixed text, which may be nowhere. So "Sunday service Nov 2024", "Sunday service Dec 2024" goes on to "Sunday service Jan 2025". In a lone label just one such name counts. A cycle with the same names in the same order as a ready-made one counts as that one. Any other cycle gives, takes and passes on carries, so with Early, Late and Night, "Mon Night Nov", "Mon Night Dec" goes on to "Tue Early Jan".

**A file name keeps its extension.** An extension is the very end of a label. It has a dot, an ASCII letter in either case, and then one or two more ASCII letters or digits that aren't both digits. So "IMG_1234.mp4" goes on to "IMG_1235.mp4", and "Report Nov.mp4", "Report Dec.mp4" goes on to "Report Jan.mp4". It does count if it changes in your examples, if all of it is a cycle's name, as in "2024.Q4", or if a lone label has nothing before it that can count, as in "song.mp3".

**A lone label keeps the words that an apostrophe joins.** Where ' or ’ has a letter of any script directly on each side, those two words neither count as letters nor take a carry, even in a rival. So "Plan B for John's team" goes on to "Plan C for John's team", and "Team A's notes" is refused until you give a second example. A cycle's name still counts, as in "May's report", and so does a letter in quotation marks.

### Dates
With `series.infer(examples, series.calendar, :day_first)`, "2024-01-30", "2024-01-31" goes on to "2024-02-01". A date has the same place and form in every example, is a real Gregorian date in each, and touches no digit. Its year is from 1900 to 2099 in the first example. Anything else is read as with dates off, so "Part 2024-01-31", "Part 2024-01-32" goes on to "Part 2024-01-33".

| Form | Notes |
|-|-|
| 2024-01-31, 20240131 | The month and the day have two digits each. |
| 2024-01, 202401 | This is a month. |
| 31/01/2024 or 01/31/2024 | Only your order is read. |
| 31 Jan 2024, 31-Jan-2024, Jan 31 2024, Jan 31, 2024 | The names may be long or short. They're the ready-made ones, whatever cycles you pass. |

An all-digit date may be separated by any one of - / . _ throughout. Where forms overlap, the earliest is read, and then the longest. A number that belongs to the text before it, as in "Q4 Dec 2024" or "P01 Jan 2024", doesn't begin a date. So "Q2 Jun 2024", "Q3 Sep 2024" goes on to "Q4 Dec 2024". Rule 15 in NOTES.md says just which numbers those are.

**Steps.** A date is one counter, and a label may have several. It steps up or down by whole days or whole months, and months win a tie. So "2024-06-30", "2024-09-30" goes on to "2024-12-31", and prints as `{2024-06-30 +3 months on day 31}`. Its parts never count separately, even inside a cycle's names, so dates that no step or carry fits are refused.

**Lone labels and carries.** A date's unit is a day, or a month if it has no day. In a lone label it goes up by one unit. A date that isn't moving takes carries as a ready-made cycle does, one unit for each turn. So with Early, Late and Night, "2024-02-29 Late", "2024-02-29 Night" goes on to "2024-03-01 Early".

**Weekdays.** A weekday's name, long or short, belongs to a full date if it's the right day in every example, and either changes in them or has no letter or digit between it and the date. It's then right in every label, or else the examples are refused. So "Fri report 2024-11-15", "Sun report 2024-12-15" goes on to "Wed report 2025-01-15". A weekday with a counter between it and its date may print as `{Thu follows its date}`.

### Working days
With `working_days: true` as well, "2024-01-04", "2024-01-05" goes on to "2024-01-08".
- Where a date would step by days, it steps by a whole number of working days, and counting every calendar day isn't a rival. The unit of a date with a day is one working day.
- Steps of months still win a tie, and may land on a weekend.
- A date's weekday follows it. A weekday with no date, and a date with no day, go on as they do without the option.
- A series prints as `{2024-01-01 +5 working days}`, or as `{2024-03-01 in working days}` if the date only takes a carry.
- A date that's on a weekend in any example can only step by months, or stay as it is while the rest of the label counts. So "Take 7 2024-01-06" goes on to "Take 8 2024-01-06", but "2024-01-05", "2024-01-06" is refused. So is the lone "Minutes 2024-01-06.mp4", which doesn't count in its extension instead.
