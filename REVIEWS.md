# Reviews

## 2027-01-07, at a5042bc
One bug was found. Unless a case says otherwise, dates are on, with the day first and the calendar cycles.

### What was tried
All of it went through a caller that isn't committed.
- 60,000 series of days and working days were built from a known answer, in six forms of date, with weekdays and ordinary text around them. Their 12 labels each way were right, except after a year's folder (question 3).
- 40,000 drawn inputs were run under five settings of dates and working days, and 150,000 had odd Unicode or empty text. Nothing panicked, working days changed nothing with dates off, and no reading counted calendar days with them on.
- 60,000 lone file names were run with several lists of cycles. That confirmed the bug, and showed no other way to lose an extension.
- About 200 labels were tried by hand, including many of the limits that README.md and NOTES.md name.
- 50,000 examples, a label of 1,000 words, a number of 20,000 digits and a cycle of 100,000 names each took under a second. For many dates in one label, see question 7.

### Bug: a lone file name that ends in a date loses its extension, if a cycle of numbers is passed
**Input:** `series.infer(["Minutes 2024-01-31.mp4"], [Cycle.of_numbers(1, 12)], :day_first)`

**Right answer:** "Minutes 2024-02-01.mp4". The date can count, so rules 8 and 14 keep the extension. README.md names this very cycle: the 4 of ".mp4" doesn't count first with the numbers 1 to 12. That's also the answer with only the calendar cycles.

**What it did:** it went on to "Minutes 2024-01-31.mp5", then up to ".mp12", and then to "Minutes 2024-02-01.mp1". The right series was only the rival.

It's the same with the calendar cycles as well, and with working days on. With dates off, the extension is kept. With the calendar and that cycle, these go wrong too:

| Lone label | Should go on to | Goes on to |
|-|-|-|
| Podcast 2024-01.mp3 | Podcast 2024-02.mp3 | Podcast 2024-01.mp4 |
| backup-20240131.tar.bz2 | backup-20240201.tar.bz2 | backup-20240131.tar.bz3 |
| IMG_1234 2024-01-31.mp4 | IMG_1234 2024-02-01.mp4 | IMG_1234 2024-01-31.mp5 |

A cycle of letters does it too: with A, B and C, "2024-01.B2" counts in its B.

### For the owner to decide
Apart from the last, these follow from the written rules, so they aren't counted as bugs. Each could hurt a user.

1. **Should a weekday follow its date when a word or a time is between them?** Today it doesn't, and the label then names the wrong day.
   - With working days on, "Thursday standup 2024-01-04", "Friday standup 2024-01-05" goes on to "Saturday standup 2024-01-08", which is a Monday. There's no rival, and the same examples go on correctly with the option off. Adding "Monday standup 2024-01-08" gets them refused.
   - With the option off, "Sunday the 7 January 2024", "Monday the 8 January 2024" goes on to "Tuesday the 8 January 2024". The rival is right.
   - "2024-01-06 09:00 Sat", "2024-01-07 09:00 Sun" goes on to "2024-01-08 09:01 Mon". The rival is right.
2. **With working days on, should something else count when the date is on a weekend?** This is the open question in NOTES.md. The lone "Store 1234 2024-01-06" goes on to "Store 1235 2024-01-06", and "Minutes 2024-01-06 HQ.pdf" to "Minutes 2024-01-06 HR.pdf". With Early, Late and Night, "2024-01-06 Late", "2024-01-06 Night" repeats the same three labels forever. None of these has a rival. Whole weeks, such as "2024-01-01 to 2024-01-07", "2024-01-08 to 2024-01-14", are refused.
3. **Should a number just before a date be able to hide it?** The earliest form wins. README.md only warns of an underscore, but a slash, a dash or a dot does it too.
   - "logs/2024/11.01.2024", "logs/2024/12.01.2024" goes on to "logs/2025/01.01.2024", with no rival.
   - "app-1.2.2024-01-30.log", "app-1.2.2024-01-31.log" goes on to "app-1.2.2024-01-32.log", and so does its rival.
4. **Should two examples keep an extension that's the same in both?** "Report Nov.mp4", "Report Dec.mp4" goes on to "Report Jan.mp5". The lone "IMG_1234.3gp" goes on to "IMG_1234.4gp". In both, the rival is right.
5. **Should a store's number take a carry?** With dates off, the lone "Store 1234 Dec 24" goes on to "Store 1235 Jan 24", and "Store 2001 Dec 2024" to "Store 2002 Jan 2024". With them on, "Store 1234 Q3 2024-10-15", "Store 1234 Q4 2024-10-15" goes on to store 1235. In each, the rival leaves the store alone.
6. **Are these everyday labels worth knowing?** No reading that's returned is the one that was meant.
   - "30/12/24", "31/12/24" goes on to "32/12/24", and "30 JAN 2024", "31 JAN 2024" to "32 JAN 2024".
   - "WE21-Jan-2024", "WE28-Jan-2024" goes on to "WE35-Jan-2024".
   - "2024-01-31 22:00", "2024-01-31 23:00" goes on to "2024-01-31 24:00".
   - "Season 2010-11", "Season 2011-12" goes on to "Season 2013-01".
   - With dates off, "Q3 2024/25", "Q4 2024/25" goes on to "Q1 2025/25", and "Dec 99", "Jan 00" to "Jan 01".
7. **README.md's worst time for dates is too low.** It gives 1.3 s for 60 dates in a label, and 33 s for 300. With "2022-02-28" that many times in one example and "2023-02-28" in the next, joined by "; ", they took 3.6 s and 77 s. That's four times as long as "30 May 2000" and "30 May 2400" took. No real label is that large, but a caller may set a limit by those figures.
