# series
Continues a series of labels from a few examples. It divides them into fixed text and counters (numbers, letters, cycles such as the months, and if you ask, dates), and works out each counter's step, padding and carry.

Add it to a Stet project with `stet add PATH/TO/THIS/FOLDER labels/series`, and then:

```stet
import labels/series

fn main() {
  fit = series.infer(["Q3 2024", "Q4 2024"], [series.quarters])
  Console.print(fit.best().later(2).join(", "))    // Q1 2025, Q2 2025
  Console.print(fit.best().earlier(3).join(", "))  // Q2 2024, Q1 2024, Q4 2023

  if fit is :ambiguous(_, rival) {
    Console.print("or maybe {rival.later(2).join(", ")}")  // or maybe Q1 2024, Q2 2024
  }
}
```

| Examples | Cycles | What follows |
|-|-|-|
| IMG_998.jpg, IMG_999.jpg | | IMG_1000.jpg, IMG_1001.jpg |
| Row Y, Row Z | | Row AA, Row AB |
| A99, B00 | | B01, B02 |
| 09:15, 09:45, 10:15 | | 10:45, 11:15 |
| 1-10, 11-20 | | 21-30, 31-40 |
| Nov 1 2024, Dec 1 2024 | `calendar` | Jan 1 2025, Feb 1 2025 |
| Item 9 | | Item 10, Item 11 |

With [dates](#dates) turned on, as in `series.infer(examples, series.calendar, :day_first)`, "2024-01-30", "2024-01-31" goes on to "2024-02-01". Add `working_days: true` to [skip the weekends](#working-days).

demo/main.stet continues the labels on its command line, with dates on and the day first. Build it with `stet build demo/main.stet -o tmp/demo`, and try `tmp/demo "Q3 2024" "Q4 2024"`.

## Calls
| Call | What it does |
|-|-|
| `infer(examples, cycles = [], date_order = none, working_days = false)` | Returns `:only(series)`, or `:ambiguous(best, rival)` if another reading fits too. It fails with `NoSeries` if none does. A `date_order` of `:day_first` or `:month_first` turns dates on, and `working_days` then makes them skip weekends. |
| `fit.best()` | Returns the winning series in either case. |
| `next()`, `previous()` | Return the label after the last example, or before the first. That's none if the series has run out, below 0, before A or before year 1. |
| `later(n)`, `earlier(n)` | Return n labels, nearest first, or fail with `RanOut`, which says how many there are. |
| `label_at(index)` | Returns any label directly. The first example is at 0, and earlier ones are negative. |
| `texts`, `counters`, `moving_count()` | Say what was inferred. A series also prints, as in `{Q3 +1 in Q1..Q4, carries right} {2024}`, `{2024-01-01 +7 days}` or `{2024-06-30 +3 months on day 31}`. A weekday with a counter between it and its date may print as `{Thu follows its date}`. |
| `Cycle(names)`, `Cycle.of_numbers(0, 59, 2)` | Make a cycle, or fail with `BadCycle`. |
| `quarters`, `months`, `short_months`, `weekdays`, `short_weekdays` | Ready-made English cycles. `calendar` lists all five. |

The reading with the fewest moving counters wins, where a counter that only takes a carry isn't moving. NOTES.md says which readings are tried, and how ties are settled.

Numbers can be of any size. It knows nothing of ordinals, Roman numerals, signs or decimal points. Outside a date it doesn't know the lengths of months either, so "Jan 30", "Jan 31" goes on to "Jan 32". Nor does it know the clock, so "09:30", "10:00" needs a third example or a cycle of minutes, `Cycle.of_numbers(0, 59, 2)`, or else it goes on to "10:01".

50,000 examples take about 0.1 s. Time can grow with the square of the counters in one label, to 0.6 s for 60 and 50 s for 600, or at worst about 5 s for 60 dates and over a minute for 300. It also grows with the cycles that those counters use, to 20 s for 30 counters that each use one of 10,000 names, and with the square of a word's length, to 4 s for 100,000 letters. So limit the size of a label that comes from someone you don't trust.

## Dates
Dates are off unless you pass a `date_order`. A date has the same place and form in every example, is a real Gregorian date in each, and touches no digit. Its year is from 1900 to 2099 in the first example.

| Form | Notes |
|-|-|
| 2024-01-31, 20240131 | The month and the day have two digits each. |
| 2024-01, 202401 | This is a month. |
| 31/01/2024 or 01/31/2024 | Only your order is read. |
| 31 Jan 2024, 31-Jan-2024, Jan 31 2024, Jan 31, 2024 | The names may be long or short. They're the ready-made ones, whatever cycles you pass. |

An all-digit date may be separated by any one of - / . _ throughout. Where forms overlap, the earliest is read, and then the longest. Anything else is read as with dates off, so "Part 2024-01-31", "Part 2024-01-32" goes on to "Part 2024-01-33".

**Numbers that don't begin a date.** There are two kinds, and a number has to be of the same kind in every example.
- One that ends a longer name of one cycle that you passed, like the 4 of Q4 or the 1 of your own "Term 1", isn't the day or month that a date begins with. So "Q2 Jun 2024", "Q3 Sep 2024" goes on to "Q4 Dec 2024".
- One in a code, directly after a word of one or two ASCII letters as in P01, FY25 or v2, isn't the day before a month's name, whatever cycles you pass. So "P1 Jan 2024", "P2 Feb 2024" goes on to "P3 Mar 2024". "WE21.01.2024" still has a date.

That stretch is read as any other text that isn't a date. The label may still have other dates, and one that begins with its year is never affected.

**Weekdays.** A weekday's name, long or short, belongs to a full date if it's the right day in every example, and either changes in them or has no letter or digit between it and the date. So "2024-11-15 (Fri)", "2024-12-15 (Sun)" goes on to "2025-01-15 (Wed)", and "Fri report 2024-11-15", "Sun report 2024-12-15" to "Wed report 2025-01-15". A weekday that suits several dates belongs to just one. Text between them that's the same in every example stays fixed. If it changes, the weekday is still right in every label, or else the examples are refused. So "Thu take 7 2024-01-04", "Fri take 8 2024-01-05" goes on to "Sat take 9 2024-01-06", or with working days to "Mon take 9 2024-01-08". They're refused if only symbols are between the two and those change, or if the weekday is in a name of a cycle that wouldn't keep time with the date.

**Padding.** The day and the month are each padded as the examples show. One that they don't show follows the other, or else is padded unless the month is a name. So "30.1.2024", "31.1.2024" goes on to "1.2.2024". Padding makes no rival. A year has at least four digits, widens after 9999, and runs out before year 1.

**Steps.** A date is one counter, along with its weekday unless another counter is between them, and a label may have several. Its parts never count separately, so dates that no step or carry fits are refused. Nor do they count as part of a cycle's name, so with a cycle of "Gym Mon", "Swim Wed" and "Run Fri", the examples "Gym Mon 1 Jan 2024", "Swim Wed 3 Jan 2024" are refused. A cycle of just Gym, Swim and Run continues them. It steps up or down by whole days or whole months. A step of months keeps one day of the month, and uses the last day where a month is shorter. Among otherwise equal readings, months beat days, then the latest day of the month wins, and then long names beat short. So "2024-06-30", "2024-09-30" goes on to "2024-12-31", and its rival to "2024-12-30".

**Lone labels and carries.** A date's unit is a day, or a month if it has no day. In a lone label it goes up by one unit, and ranks as an unpadded number for what moves. A date gives no carry. One that isn't moving takes carries as a ready-made cycle does, one unit for each turn. With Early, Late and Night, "2024-02-29 Late", "2024-02-29 Night" goes on to "2024-03-01 Early", but quarters don't move a date unless the examples show it.

Its limits:
- Years of two digits aren't known, so "30/12/24", "31/12/24" goes on to "32/12/24". Nor are dates without a year.
- Times of day aren't known, so "2024-01-31 22:00", "2024-01-31 23:00" goes on to "2024-01-31 24:00".
- Twice-monthly dates aren't known, so "2024-01-01", "2024-01-15", "2024-02-01" is refused.
- Whatever has a date's form is taken for one. "INV-2024-12" is taken for a month, and goes on to "INV-2025-01". "Issue 11 Nov 2024" is taken for the 11th, so with "Issue 12 Dec 2024" it goes on to "Issue 12 Jan 2025". A comma after the number avoids that, and gives "Issue 13, Jan 2025".
- "WE21-Jan-2024" has a code, and needs a space to be a date. With "WE28-Jan-2024" it goes on to "WE35-Jan-2024", but "WE 21-Jan-2024", "WE 28-Jan-2024" goes on to "WE 4-Feb-2024".
- A date may start inside a stretch that isn't one, so an underscore can join a year to the next date's day. "Q1 Jan 2024_11.01.2024", "Q1 Jan 2024_12.01.2024" has the month 2024_11, and goes on to "Q1 Jan 2025_01.01.2024". A space in place of the underscore avoids that, and gives "Q1 Jan 2024 13.01.2024".
- A slash, dash or dot can join an earlier number to a date and hide it. "logs/2024/11.01.2024", "logs/2024/12.01.2024" has the month 2024/11, and goes on to "logs/2025/01.01.2024". "app-1.2.2024-01-30.log", "app-1.2.2024-01-31.log" goes on to "app-1.2.2024-01-32.log".
- Beside a date, a quarter's carry goes to another number. It moves the 24 of FY24, so "FY24 Q3 as of 2024-10-15", "FY24 Q4 as of 2024-10-15" goes on to "FY25 Q1 as of 2024-10-15". It moves a store number just the same, so "Store 1234 Q3 2024-10-15", "Store 1234 Q4 2024-10-15" goes on to "Store 1235 Q1 2024-10-15". The rival leaves that number alone, and gives "Store 1234 Q1 2024-10-15".
- A weekday that's parted from its date, and never changes in your examples, doesn't follow it. "Sun Life 2024-09-15", "Sun Life 2024-12-15" are both Sundays, and go on to "Sun Life 2025-03-15", a Saturday.
- A cycle still counts first in a lone label, so "Sunday service 2024-02-18" needs a second example, or else it goes on to "Monday service 2024-02-18".

## Working days
With `series.infer(examples, series.calendar, :day_first, working_days: true)`, "2024-01-04", "2024-01-05" goes on to "2024-01-08". The option is off by default, and does nothing while dates are off. A working day is any Monday to Friday. **Holidays and other working weeks aren't known.**

- Where a date would step by days, it steps by a whole number of working days, up or down. Counting every calendar day isn't a rival.
- The unit of a date with a day is one working day. So the lone "Log 31.05.2024" goes on to "Log 03.06.2024", and "2024-03-01 Late", "2024-03-01 Night" to "2024-03-04 Early".
- Steps of months still beat days, and may land on a weekend. "2024-04-15", "2024-05-15" goes on to "2024-06-15", a Saturday, and its rival to "2024-06-14".
- A date's weekday follows it. A weekday with no date, and a date with no day, go on as without the option, so "Thu", "Fri" goes on to "Sat".
- A series prints as `{2024-01-01 +5 working days}`, or as `{2024-03-01 in working days}` if the date only takes a carry.

A date that's on a Saturday or a Sunday in any example can only step by months, or stay as it is:
- "2024-01-05", "2024-01-06" is refused, and so are a weekly series of Saturdays and the lone "Log 2024-01-06". So is the lone "Minutes 2024-01-06.mp4", which doesn't count in its extension instead.
- The rest of the label counts without it. So "Take 7 2024-01-06" goes on to "Take 8 2024-01-06", and "2024-01-06 Late", "2024-01-06 Night" goes around to "2024-01-06 Early".

## Guesses
What the examples show outranks these. All but the last only choose among the readings that fit. The reading that loses still fits, so the answer is `:ambiguous`.

**A cycle carries to the year.** A number looks like a year if it has four digits, from 1900 to 2099, in the first example. Where readings differ only in which number takes a cycle's carry that the examples don't show, one that looks like a year wins over one that doesn't. So "Store 1234 Nov 2024", "Store 1234 Dec 2024" goes on to "Store 1234 Jan 2025". That holds for every cycle, for a lone label, and for counting down. If both numbers look like years or neither does, the longer wins, then the nearer, and then the one on the left.

Where one cycle carries to a year, no month's unshown carry moves a number that isn't a year. Nor does that of any other cycle that could reach the year. The label goes on as it does without that number, so "Store 1234 Q3 2024 (Jul-Sep)", "Store 1234 Q4 2024 (Oct-Dec)" goes on to "Store 1234 Q1 2025 (Jan-Mar)". These two rules have limits:
- A volume's number beside two months and a year stays until you show it changing. "Vol 7 Sep/Oct 2024", "Vol 7 Nov/Dec 2024" goes on to "Vol 7 Jan/Feb 2025".
- A quarter that can't reach the year carries into the number beside it. So "FY24 Q3 Mar 2024", "FY24 Q4 Jun 2024" goes on to "FY25 Q1 Sep 2024", but "Store 1234 Q3 Sep 2024", "Store 1234 Q4 Dec 2024" to "Store 1235 Q1 Mar 2025".
- If no cycle carries to the year, another number may still move. In "Store 1234 Jul-Sep 2024", "Store 1234 Oct-Dec 2025" the year has a step of its own, and the next label is "Store 1235 Jan-Mar 2026".
- Your own cycle beside a year may take that year from the months. With Alice, Bob and Carol, "Jan 2024 Alice", "Feb 2024 Bob", "Mar 2024 Carol" goes on to "Apr 2025 Alice".
- A fiscal quarter may be taken for its months' carry, so "FY2025 Q1 (Oct-Dec)", "FY2025 Q2 (Jan-Mar)" goes on to "FY2025 Q2 (Apr-Jun)".
- A cycle of minutes takes in every number from 00 to 59. With one, "Store 12 Nov 2024", "Store 12 Dec 2024" goes on to "Store 13 Jan 2024", and "IMG_58.jpg", "IMG_59.jpg" to "IMG_00.jpg".
- A year of two digits isn't recognized, so "Store 1234 Dec 24" goes on to "Store 1235 Jan 24".
- A store number such as 2001 looks like a year, so "Store 2001 Dec 2024" goes on to "Store 2002 Jan 2024".
- A carry reaches no farther for a year, so "2024 Store 1234 Dec" goes on to "2024 Store 1235 Jan". Nor can it go to a year that counts the opposite way.
- Another cycle takes a carry before any number does, unless both are ready-made. So with a cycle of AM and PM, "Store 1234 PM Dec 2024" goes on to "Store 1235 AM Jan 2024".

**One ready-made cycle doesn't move another.** One of the five only carries into another of them, or into a second use of itself, if the examples show that carry. Otherwise that name stays whole, even the 4 of Q4, and the carry goes where it would past any other fixed text, which may be nowhere. So "Sunday service Nov 2024", "Sunday service Dec 2024" goes on to "Sunday service Jan 2025", and "April rota Saturday", "April rota Sunday" to "April rota Monday". That holds for a lone label, for earlier labels, and for counting down. A cycle with the same names in the same order as a ready-made one counts as that one.
- Any other cycle takes and gives carries before the examples show them. With Early, Late and Night, "Mon Late", "Mon Night" goes on to "Tue Early". It also passes a carry on, so "Mon Night Nov", "Mon Night Dec" goes on to "Tue Early Jan".
- Your own Mon to Fri is another cycle, so it may move a month's name, unless you leave the months out. Listed after the calendar, it takes "May Smith Thu", "May Smith Fri" on to "June Smith Mon". Without the months, that's "May Smith Mon".
- Months in another language aren't known, so with German ones "Sun Life Nov 2024", "Sun Life Dez 2024" goes on to "Mon Life Jan 2024".
- A quarter that never changes beside a month stays as it is, so "Store 1234 Q4 Dec 2024" goes on to "Store 1234 Q4 Jan 2025".
- Only a month's carry passes the 4 of Q4, so "2024 Q4 Sat", "2024 Q4 Sun" goes on to "2024 Q4 Mon".
- In a lone label, just one of those names counts, and it's the last if all else is equal. So "Mon Dec 15 2024" goes on to "Mon Jan 15 2025".

**A file name keeps its extension.** An extension is the very end of a label: a dot, an ASCII letter in either case, and then one or two more ASCII letters or digits that aren't both digits. In a lone label, a number or letter inside it counts, or takes a carry, only if nothing before it can count. So "IMG_1234.mp4" goes on to "IMG_1235.mp4", and "Report Dec.mp4" to "Report Jan.mp4". An extension that's the same in two or more examples stays too, whatever cycles you pass, so "Report Nov.mp4", "Report Dec.mp4" goes on to "Report Jan.mp4".
- "song.mp3" has only its extension to count with, so it goes on to "song.mp4".
- A cycle's name still counts first if it's the whole extension, so "2024.Q4" goes on to "2025.Q1". One that's only part of it doesn't, as with the 4 of ".mp4" and a cycle of the numbers 1 to 12. Nor does it carry into a date, so "Minutes 2024-01-31.mp4" goes on to "Minutes 2024-02-01.mp4".
- Endings such as ".7z", ".3gp", ".c" and ".W05" aren't extensions, so "IMG_1234.3gp" goes on to "IMG_1234.4gp".
- An extension that changes in the examples counts, so "take 1.mp3", "take 1.mp4" goes on to "take 1.mp5", and "Nov.mp4", "Dec.mp4", "Jan.mp5" to "Feb.mp5".

**A lone label keeps the words that an apostrophe joins.** Where ' or ’ has a letter directly on each side, the two words that it joins aren't letter counters. They neither count nor take a carry, even in a rival. So "Plan B for John's team" goes on to "Plan C for John's team", and "John's report" is refused, as having nothing to count with. A letter with an accent is a letter, whether the accent is joined or apart.
- "Team A's notes" needs a second example. With two or more this rule plays no part, so "Team A's notes", "Team B's notes" goes on to "Team C's notes".
- A cycle's name beside an apostrophe still counts, so "May's report" goes on to "June's report".
- So does a letter in quotation marks, and "Plan 'A'" goes on to "Plan 'B'".

## What's proved
These hold for every series that `infer` returns, however far you go:
- Every label has the series' fixed text, unchanged and in order, with its counters in between.
- A series runs out only where a number would go below 0, a letter before A or a date before year 1, and it gives no label there. A counter that wraps never runs out.
- A number or letter that doesn't carry never starts over, unless it's a name in one of your cycles. A number is written with all of its digits, whatever its padding.
- A counter that wraps stays in its range. If it carries, its neighbor goes on by exactly one for each time around.
- Letters count like a spreadsheet's columns, in their own case and without end, so no two values get the same letters.
- A date that counts is always a real date, and never drifts. It's exactly as far from the first example as its steps and carries add up to. A step of months keeps its day of the month, or uses the last day of a shorter month.
- A date that counts working days is never a Saturday or a Sunday, and its steps and carries count just Mondays to Fridays.
- The day of the week is worked out correctly for any date.
- `later` and `earlier` return just the labels that you asked for, or else fail and say how many there are.

They don't say that it's the series you meant. How your examples are read is only tested: which text is fixed, what's a date, which weekday belongs to it, and whether it steps by days, working days or months. So is writing a date and its weekday as text.

These are proved too:
- Of the readings that the search finds, none has fewer moving counters than the winner, and the examples are only refused if it finds none. For a lone label, only readings that move a counter are counted, and the winner is one of them. That the search misses no reading is only tested.
- `Cycle(names)` succeeds exactly when there are two or more names, none of them empty or repeated, and it keeps them in order.

The proofs are about calls that return, so they don't rule out a panic.

## What's checked on every call
- The winner and the rival both give back every example, exactly and in order. If one didn't, `infer` would panic.
- A rival differs from the winner in at least one label. It's only returned once such a label has been found.
- A date has no range and gives no carry. A number or letter has a range only if it carries, no range goes below 0, a cycle's range is all of its names, and each carry has a neighbor to go into.
- A weekday that follows a date from elsewhere in the label has such a date, and the same unit.

## What's only tested
- That the search finds all the readings that NOTES.md says are tried, that ties are settled in its order, and that the rival is the best reading with other labels, whenever there is one. The tests compare each answer with a slow model in tests/model, which lists the readings one by one and shares no code with the package. They use drawn labels of up to four parts, or six with dates, and odometers. The model only knows ASCII, values that fit an Int and examples with four-digit years, so other scripts and huge numbers only have a few examples.
- That everyday series, such as invoices, episodes, dates and times, go on as they were meant to even when there's a rival.
- That unrelated words are refused, and that a label goes on alike whether or not its accents are written apart from their letters. A cycle's names have to be spelled as the labels are.
- That a cycle carries to the year and leaves another number alone, also where there are several cycles, and that file names keep their extension. The tests draw labels of both kinds.
- That one ready-made cycle doesn't move another unless the examples show it, and that a lone label keeps the words that an apostrophe joins. The tests draw labels of both kinds, and compare each with the same label that has a plain word instead.
- That a date is found in each of its forms with its weekday, is spelled as in the examples, never counts in parts, even inside a cycle's names, and takes no carry if it moves. Besides the model, the tests compare drawn series with the library's calendar. That no date is read with dates off is tested against the model too.
- That a weekday which changes is right in every label of every reading, whatever is between it and its date. The tests draw such labels, and compare them with the model and the library's calendar.
- That with working days on, no reading counts every calendar day, and that an example on a weekend is treated as above. The tests compare drawn labels with the model, and drawn series with a walk through the library's calendar.
- That the two kinds of number above begin no date. The tests draw labels of both kinds, and compare each answer, rival and all, with the one for dates off.

Readings are compared on a sample of their labels: one whole turn of the longest counter that they don't share (for a date, until it's back at the same day of the calendar's 400 years), up to 10,000 labels each way, about 200 more out to the farthest index, the labels where they run out, and the nearest at which such a counter shows each of its cycle's names or reaches an end of its range. A rival that only differs elsewhere isn't reported.
