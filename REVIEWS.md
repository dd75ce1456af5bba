# Reviews

## 2027-01-07, at a5042bc
One bug was found. Unless a case says otherwise, dates are on, with the day first and the calendar cycles.

### What was tried
All of it went through a caller that isn't committed.
- 60,000 series of days and working days were built from a known answer, in six forms of date, with weekdays and ordinary text around them. Their 12 labels each way were right, except after a year's folder (question 3).
- 40,000 drawn inputs were run under five settings of dates and working days, and 150,000 had odd Unicode or empty text. Nothing panicked, working days changed nothing with dates off, and no reading counted calendar days with them on.
- 60,000 lone file names were run with several lists of cycles. That confirmed the bug, and showed no other way to lose an extension.
- About 200 labels were tried by hand, including many of the limits that README.md and NOTES.md name.
- 50,000 examples, a label of 1,000 words, a number of 20,000 digits and a cycle of 100,000 names each took under a second. For many dates in one label, see question 7.

### Bug: a lone file name that ends in a date loses its extension, if a cycle of numbers is passed
**Input:** `series.infer(["Minutes 2024-01-31.mp4"], [Cycle.of_numbers(1, 12)], :day_first)`

**Right answer:** "Minutes 2024-02-01.mp4". The date can count, so rules 8 and 14 keep the extension. README.md names this very cycle: the 4 of ".mp4" doesn't count first with the numbers 1 to 12. That's also the answer with only the calendar cycles.

**What it did:** it went on to "Minutes 2024-01-31.mp5", then up to ".mp12", and then to "Minutes 2024-02-01.mp1". The right series was only the rival.

It's the same with the calendar cycles as well, and with working days on. With dates off, the extension is kept. With the calendar and that cycle, these go wrong too:

| Lone label | Should go on to | Goes on to |
|-|-|-|
| Podcast 2024-01.mp3 | Podcast 2024-02.mp3 | Podcast 2024-01.mp4 |
| backup-20240131.tar.bz2 | backup-20240201.tar.bz2 | backup-20240131.tar.bz3 |
| IMG_1234 2024-01-31.mp4 | IMG_1234 2024-02-01.mp4 | IMG_1234 2024-01-31.mp5 |

A cycle of letters does it too: with A, B and C, "2024-01.B2" counts in its B.

### For the owner to decide
Apart from the last, these follow from the written rules, so they aren't counted as bugs. Each could hurt a user.

1. **Should a weekday follow its date when a word or a time is between them?** Today it doesn't, and the label then names the wrong day.
   - With working days on, "Thursday standup 2024-01-04", "Friday standup 2024-01-05" goes on to "Saturday standup 2024-01-08", which is a Monday. There's no rival, and the same examples go on correctly with the option off. Adding "Monday standup 2024-01-08" gets them refused.
   - With the option off, "Sunday the 7 January 2024", "Monday the 8 January 2024" goes on to "Tuesday the 8 January 2024". The rival is right.
   - "2024-01-06 09:00 Sat", "2024-01-07 09:00 Sun" goes on to "2024-01-08 09:01 Mon". The rival is right.
2. **With working days on, should something else count when the date is on a weekend?** This is the open question in NOTES.md. The lone "Store 1234 2024-01-06" goes on to "Store 1235 2024-01-06", and "Minutes 2024-01-06 HQ.pdf" to "Minutes 2024-01-06 HR.pdf". With Early, Late and Night, "2024-01-06 Late", "2024-01-06 Night" repeats the same three labels forever. None of these has a rival. Whole weeks, such as "2024-01-01 to 2024-01-07", "2024-01-08 to 2024-01-14", are refused.
3. **Should a number just before a date be able to hide it?** The earliest form wins. README.md only warns of an underscore, but a slash, a dash or a dot does it too.
   - "logs/2024/11.01.2024", "logs/2024/12.01.2024" goes on to "logs/2025/01.01.2024", with no rival.
   - "app-1.2.2024-01-30.log", "app-1.2.2024-01-31.log" goes on to "app-1.2.2024-01-32.log", and so does its rival.
4. **Should two examples keep an extension that's the same in both?** "Report Nov.mp4", "Report Dec.mp4" goes on to "Report Jan.mp5". The lone "IMG_1234.3gp" goes on to "IMG_1234.4gp". In both, the rival is right.
5. **Should a store's number take a carry?** With dates off, the lone "Store 1234 Dec 24" goes on to "Store 1235 Jan 24", and "Store 2001 Dec 2024" to "Store 2002 Jan 2024". With them on, "Store 1234 Q3 2024-10-15", "Store 1234 Q4 2024-10-15" goes on to store 1235. In each, the rival leaves the store alone.
6. **Are these everyday labels worth knowing?** No reading that's returned is the one that was meant.
   - "30/12/24", "31/12/24" goes on to "32/12/24", and "30 JAN 2024", "31 JAN 2024" to "32 JAN 2024".
   - "WE21-Jan-2024", "WE28-Jan-2024" goes on to "WE35-Jan-2024".
   - "2024-01-31 22:00", "2024-01-31 23:00" goes on to "2024-01-31 24:00".
   - "Season 2010-11", "Season 2011-12" goes on to "Season 2013-01".
   - With dates off, "Q3 2024/25", "Q4 2024/25" goes on to "Q1 2025/25", and "Dec 99", "Jan 00" to "Jan 01".
7. **README.md's worst time for dates is too low.** It gives 1.3 s for 60 dates in a label, and 33 s for 300. With "2022-02-28" that many times in one example and "2023-02-28" in the next, joined by "; ", they took 3.6 s and 77 s. That's four times as long as "30 May 2000" and "30 May 2400" took. No real label is that large, but a caller may set a limit by those figures.

## 2027-01-07, at 6778e2f
Two more bugs were found, and the one above isn't fixed yet. This review looked at labels with several cycles, the caller's own cycles, and dates with the month first. Unless a case says otherwise, dates are off and the calendar cycles are passed.

### What was tried
All of it went through a caller that isn't committed. Nothing panicked.
- 8,000 odometers of up to four wheels were built from a known answer, with numbers, letters, 20 kinds of cycle and dates, carrying either way and counting up or down. They were right, except that 31 whose examples were all in May went on with long names, and one that began "2001/03" was taken for a month and refused. README.md gives both rules.
- 13,700 series were given their own next labels as more examples. None then moved more counters, and 67 went on differently. Most of the 22 that were read are question 4 of the review above. Three were refused (question 5 below).
- 4,200 drawn series had a date with a weekday, with the month first. Each date was real, in the winner and the rival. The weekday was right, except in five where it also suited a date on its other side, as NOTES.md allows.
- Labels with hashes, time stamps or 60 carries, with up to 14 cycles, each took under 0.3 s, as did 50,000 time stamps. `label_at` at both ends of Int, and `earlier` with counts up to 2^56, gave their answers at once.
- About 250 labels were tried by hand.

### Bug 1: with a cycle on each side of the year, a store's or an account's number counts
**Input:** `series.infer(["Store 1234 Q3 2024 (Jul-Sep)", "Store 1234 Q4 2024 (Oct-Dec)"], series.calendar)`

**Right answer:** "Store 1234 Q1 2025 (Jan-Mar)". The examples don't show where the quarter carries, and it could go to the year or to 1234, so by rule 7 the other number stays. It does stay if the months in parentheses are left out. None of the limits under "A cycle carries to the year" in README.md applies.

**What it did:** it went on to "Store 1235 Q1 2025 (Jan-Mar)", and to another store each year. The right series was only the rival.

It's the same with dates on, with all four quarters as examples, and counting down. These go wrong too:

| Examples | Should go on to | Goes on to |
|-|-|-|
| "Flat 12 rent Oct 2024, due Nov", "Flat 12 rent Nov 2024, due Dec" | Flat 12 rent Dec 2024, due Jan | Flat 12 rent Dec 2025, due Jan, and then flat 13 |
| "Sep 2024 Q3 Acct 40010", "Dec 2024 Q4 Acct 40010" | Mar 2025 Q1 Acct 40010 | Mar 2025 Q1 Acct 40011 |
| "Store 1234 Q3 2024 (Jul-Sep) v2", "Store 1234 Q4 2024 (Oct-Dec) v2" | Store 1234 Q1 2025 (Jan-Mar) v2 | Store 1235 Q1 2025 (Jan-Mar) v3 |

In the first, the year is wrong as well. In the last, the rival also goes to store 1235.

### Bug 2: a cycle's name that ends in a date's weekday or month gives wrong weekdays, or dates that don't exist
**Input:** `series.infer(["Gym Mon 1 Jan 2024", "Swim Wed 3 Jan 2024"], [Cycle(["Gym Mon", "Swim Wed", "Run Fri"])], :day_first)`

**Right answer:** a series whose weekdays are right, or a refusal. By README.md the weekday belongs to the date, so by rule 12 it's right in every label. NOTES.md says that no part of a date counts separately, even as a name in one of the caller's cycles. The mirror image, "1 Jan 2024 Mon Gym", "3 Jan 2024 Wed Swim" with names to match, is refused.

**What it did:** it went on to "Run Fri 5 Jan 2024" and then "Gym Mon 7 Jan 2024", which is a Sunday. There was no rival. With working days on, that label is "Gym Mon 9 Jan 2024", a Tuesday.

These go wrong too, with dates on:
- With a two-week timetable from "Odd Mon" to "Even Fri", "Odd Fri 2024-01-05", "Even Mon 2024-01-08" goes on to "Even Tue 2024-01-11", a Thursday, with no rival.
- With "Winter Mar", "Spring Jun", "Summer Sep" and "Fall Dec", "Summer Sep 30, 2024", "Fall Dec 31, 2024" goes on to "Winter Mar 32, 2024", and its rival to "Winter Mar 33, 2024". With just the seasons as the cycle, it's "Winter Mar 31, 2025".

### For the owner to decide
These follow from the written rules, so they aren't counted as bugs. Each could hurt a user.

1. **Should a month beside the year have the first claim to it?** With a cycle of Alice, Bob and Carol, "Jan 2024 Alice", "Feb 2024 Bob", "Mar 2024 Carol" goes on to "Apr 2025 Alice". The year advances each time the rota goes around. The rival is right.
2. **Should a cycle that can't reach the year carry into another number?** "Store 1234 Jul-Sep 2024", "Store 1234 Oct-Dec 2024" goes on to "Store 1235 Jan-Mar 2025", and "Store 1234 Q3 Sep 2024", "Store 1234 Q4 Dec 2024" to store 1235 too. In both, the rival is right. With dates on, "Store 12 Q2 2024-06-30", "Store 12 Q3 2024-09-30" reaches store 13 in the rival as well. It's worth settling this along with bug 1.
3. **Should a fiscal quarter be taken for a carry from its months?** "FY2025 Q1 (Oct-Dec)", "FY2025 Q2 (Jan-Mar)" goes on to "FY2025 Q2 (Apr-Jun)", and "Q3 2024 due Oct", "Q4 2024 due Jan" to "Q4 2024 due Apr". That moves the fewest counters, as the spec asks, but the rivals do the same, so the series that was meant isn't offered.
4. **Should README.md warn that its cycle of minutes takes in every number of two digits up to 59?** With `Cycle.of_numbers(0, 59, 2)`, "IMG_58.jpg", "IMG_59.jpg" goes on to "IMG_00.jpg", which may name a file that exists. With the calendar too, "Store 12 Nov 2024", "Store 12 Dec 2024" goes on to "Store 13 Jan 2024". In both, the rival is right. A caller who always passes that cycle would meet this.
5. **Should the shorter of two names be tried when the longer doesn't fit?** With a cycle of the grades A+, A, A-, B+, B and B-, "vA+-Q3", "vA+-Q4" goes on to "vA-Q1". But those three labels are refused as examples, since the last is read as A-.
6. **Are these everyday labels worth knowing, or refusing?**
   - "20th", "21st" goes on to "22sf", and "Report Anna", "Report Anne" to "Report Anni", both with no rival. README.md says that ordinals aren't known, but not that their endings count as letters.
   - "$1,000", "$1,500" goes on to "$1,1000", and "0.50", "0.75" to "0.100". The rivals are right.
   - With a cycle of AM and PM, "11:00 AM", "12:00 PM" goes on to "13:01 AM".
