# Notes

## Open questions about the spec
- Should tie 9 rank rivals in the same way with and without a date? Today it only ranks a rival against another kind of reading if the label has a date. So "0 9 1 0", "1 1 0 8" has the rival "1 3 0 6", but "1 1 1 16" if both end with the same date. Ranking them alike would make the code simpler, and change a few such rivals.

## Rules that must always hold
1. The series gives back my examples exactly, and in order.
2. The text that I didn't count in is the same in every label.
3. A number that runs out of digits grows wider. It only starts over if another counter takes its carry.
4. Of the readings that fit, I get one with the fewest moving counters.
5. I'm told when another reading fits, and only when that reading really gives different labels.
6. I get a refusal, and never a made-up label, when nothing fits or the series has run out.
7. When my examples don't show where a cycle carries, and it could go to the year or to another number, the year advances and the other number stays. Where one cycle carries to a year, no month's unshown carry moves a number that isn't a year, and nor does that of another cycle that could reach the year.
8. A lone file name with something else to count keeps its extension in every label, and so do two or more that have the same one, whatever cycles I pass, unless the whole extension is a cycle's name.
9. One ready-made cycle going round never moves another in the best reading, unless my examples show it doing so. That's about a direct carry, and not one by way of a cycle of my own.
10. A lone label keeps the words that an apostrophe joins, unless one is a cycle's name.
11. What my examples show always outranks the guesses in rules 7 to 10.
12. With dates on, a date in my examples is a real date in every label of every reading, and its weekday is right. That includes a weekday that's parted from it by words or numbers, if it changes in my examples.
13. Dates never drift, however far I go. A step of days is always exactly that many days, and a step of months returns to its day after a short month. With working days on, a date that counts days always steps by the same number of working days, and never onto a Saturday or a Sunday, in any reading.
14. No rule about dates changes any answer while dates are off, and none about working days does while either option is off. Turning them on suspends none of the other rules.
15. A label whose only likeness to a date begins with a number that may not begin one goes on exactly as with dates off, rival and all. That's a day or month that ends a longer name of one of my cycles, as in Q4, or a day between a word of one or two ASCII letters and a month's name, as in "P01 Jan 2024". It has to be of the same kind in every example.

## Other rules
Endlessly many readings fit any examples, so only those that README.md and these rules describe are tried.

Dividing labels:
- A run of ASCII digits is one number, so "202412" is only a year and a month if dates are on.
- A number is padded only if an example has a leading zero, or if it wraps and has the same width in every example. So "9" comes before "10", "11".
- A word ends where its case changes, as in "RowB" and "FYJan", though it may start with a capital. An accent is part of its letter, even if it's written apart.
- A word of ASCII letters in one case may count. If the words share three or more first letters, those may be fixed text, unless they're all As. It's all of them or none, so "fileay", "fileaz" goes on to "fileaaa", with "fileba" as the rival.
- With two examples, letters step by at most 26, so that "cat", "dog" is refused. A third example can confirm any step, unless the letters wrap just once, so that it's needed for the size of their range. Then that size has to be two steps, as in "1 am", "1 pm", "2 am", or their full width. So "1 cat", "1 dog", "2 ant" is refused.
- A cycle's names match whole words, or what's left of one after those shared first letters, in their exact case and spelling. Where two of them match, the longer is read.
- A label that's repeated goes on repeating.
- A lone label goes up by one, and other steps aren't rivals. Its letters only count if there's one, or two capitals.
- A cycle's name that's only part of an extension ranks like any other counter in it, so "IMG_1234.mp4" keeps its ending with a cycle of the numbers 1 to 12. One that starts before an extension and runs into it is treated as such a part, unless all of that cycle's names end with the same piece of it. A name that's the whole extension may have the dot or not.

Carries:
- A cycle carries before the examples show it. A number or a letter widens until they do, so "A98", "A99" goes on to "A100", with "B00" as the rival.
- A number that goes up as a cycle starts over is read as taking its carry, and so isn't moving. "Sun 5", "Mon 6" has the same shape as "Week 5 Sun", "Week 6 Mon", so it goes on to "Tue 6", with "Tue 7" as the rival.
- A chain of carries goes all left or all right, and its counters count all up or all down. No counter takes carries from both sides.
- A counter that wraps steps by less than a whole turn. A cycle on its own goes the shorter way around, or up if both are as long.
- A carry that the examples show may pass over any fixed text, and goes to a counter that changes in them. One that they don't goes to a cycle, a date, a number or one capital, and passes over no number, except that a cycle of twelve names passes over those of one or two digits, to reach the year.
- If the examples show a number or letter both wrapping and not wrapping, that gives its range's size. The range starts at 0, 1 or A if it can, and otherwise at one of the ends that the examples show.
- Otherwise two ranges are tried. One is its full width, such as 00 to 99, which only carries left, and isn't tried if the examples would wrap by more than half a turn. The other runs from 0, 1 or A to the highest example. It's only tried if the examples wrap from one of those ends to the other, by a step of one or by a carry alone, and not for a countdown through two values.

Dates, when the caller turns them on:
- A date that isn't a counter is fixed text. Inside a cycle's names, a date has the same place in each example if it starts as many words from their ends.
- A stretch that rule 15 keeps from being a date is read like any other text. A date may start inside any stretch that isn't one, and may then hide a later date. A date that begins with its year is never affected. The letters of a code matter whatever cycles are passed.
- A name only keeps its number from beginning a date if it starts where a cycle's name may, so the Q4 in "FAQ4 Dec 2024" doesn't. It does so even if it starts with the date's weekday, as a cycle's "Mon 1" does in "Mon 1 Jan 2024".
- The word of one or two letters before a code's number ends where any word does, and may differ between the examples. So "ReportFY25 Nov 2024" has no date.
- The day and the month are each padded as the examples show. One that they don't show follows the other, or else is padded unless the month is a name. So "30.1.2024", "31.1.2024" goes on to "1.2.2024". Padding makes no rival. A year has at least four digits, and widens after 9999.
- Examples that show a day, or a month, both padded and unpadded don't have the same form, so they have no such date. After the first example, a year may be any from 0001 up.
- A date may have several weekdays. Text between a date and its weekday that's the same in every example is part of the date's counter.
- If that text changes and has no letter or digit, the examples are refused even if a cycle of symbols would explain it. If it changes and has one, the weekday is parted. It's then a counter of its own, which no carry passes. All the parted weekdays in a label are read in the first of these ways that applies:
  1. As a cycle's names, if the winner would then have them in time, and only readings that do are tried. In time means that neither the weekday nor its date takes a carry, the date steps by days or working days, and each name that has a weekday has the right one. So "Sun week 1 2024-01-07", "Mon week 2 2024-01-08" goes on to "Tue week 2 2024-01-09".
  2. As following their dates, whatever cycles are passed, if any reading then fits. Such a weekday isn't moving, and neither gives nor takes a carry.
  3. As a cycle's names in time, along with those that have only fixed words before their dates. A weekday that's next to a date then belongs to no farther one. So "W1 Sat run 2024-01-06", "W1 Sun run 2024-01-07", "W2 Mon run 2024-01-08" isn't refused.
- As a cycle's name, a weekday gives no unshown carry toward its date. So "2024-01-06 09:00 Sat", "2024-01-07 10:00 Sun" goes on to "2024-01-08 11:00 Mon".
- A weekday belongs to just one date. If it's right for the dates on both sides of it, that's the one that has no other. If neither has, it belongs to the nearer, or the earlier if they're as near, and if both have, to the later. So the lone "Mon 1 Jan 2024 - Mon 8 Jan 2024" goes on to "Mon 1 Jan 2024 - Tue 9 Jan 2024".
- If it suits more dates, only the nearest on each side is considered. If they're all on one side, it belongs to the nearest that has no other weekday, or else the last. Weekdays in front of all the dates that they suit choose first, from right to left, and then the rest from left to right. A date on a weekday's right has another already if it's the nearest one that a later weekday suits on its left.
- A date's weekday counts as a cycle's name in rules 8 and 10, whatever cycles are passed. So "2024-01-01.Mon" goes on to "2024-01-02.Tue".
- A moving date takes no carry. In ties 1 and 3, one that takes an unshown carry ranks as a ready-made cycle that doesn't carry. So it takes such a carry from a caller's cycle before any number does. It isn't counted among the cycles in use if that cycle changes an extension which should be kept.
- Rule 7 is about a year that can count by itself, and not a date's.

Ties in moving counters go, in this order, to the reading:
1. with the fewest unshown carries from one ready-made cycle into another, or into a second use of itself. Carrying into part of a name, such as the Q or the 4 of Q4, counts as carrying into the name. If a cycle of the caller's reads just that part, its carry counts as the name's too.
2. with the fewest guesses. Those are a number or letter that wraps, a counter that both moves and takes a carry, a word whose shared start counts too, and a carry that isn't shown and either goes to a letter or goes back more than half a turn. But a moving year that takes a cycle's unshown carry isn't a guess if that carry could otherwise go to a number that doesn't change, and no such number is a year. So "Store 1234 Nov 2024", "Store 1234 Dec 2025" goes on to "Store 1234 Jan 2027", though "Nov 2024", "Dec 2025" goes on to "Jan 2026". The 4 of a Q4 that tie 1 keeps whole isn't such a number.
3. that uses the most of the caller's cycles, apart from any that change an extension which should be kept, then that keeps that extension, and then that has the fewest cycles which don't carry.
4. whose steps divide their ranges.
5. in which, for a lone label, a cycle moves, or else a padded number, any number or date, and last letters. Among equals, the last in the label moves. So "S01E10" goes on to "S02E10", with "S01E11" as the rival, since only its first number shows any padding.
6. whose cycles the caller listed first, by the sum of their positions in the list.
7. in which the most years take a cycle's carry that isn't shown. README.md says what looks like a year.
8. that carries into the longer number, not counting its padding, then the nearer in characters, and then the one on the left. Each is added up over all of its carries.
9. that has the likelier range for a counter. A size that's a multiple of 10 starts at 0 before 1, and any other at 1 before 0. A range starts at the lowest example before it ends at the highest. The full width is likelier for a number that's 0 in some example, and otherwise less likely.
10. with the fewest dates that step by days or working days, then the latest days of the month for those that step by months, added up, and then the fewest dates with a month's short name.

Any reading that's still tied may win.

Beside a year, readings may be ranked a second time, for rule 7:
- A stray is a number that isn't a year, and takes an unshown carry directly from a cycle of twelve names, or from one that has only fixed text without digits between it and a year. A name in one of the caller's cycles isn't such a number.
- If the winner has a stray and a cycle that carries to a year, they're ranked again. In tie 3, a cycle then counts as not carrying if its unshown carry goes to any stray, or to a number that was one in that winner, and the fewest such carries come next. Tie 2 has no exception for a moving year. In tie 8, an unshown carry's distance leaves out each number that it passes, and a space before that.
- If the winner has no stray, but uses tie 2's exception, the second ranking is used only if a cycle carries to a year in its winner.
