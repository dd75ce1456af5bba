# Notes

## Open questions about the spec
- **What is a "moving" counter?** Here it's one with a step of its own. The year in "Q4 2024", "Q1 2025" changes only by a carry, so it isn't moving. If it counted, "Q5 2024" would beat the spec's own example.
- **Does a carry have to show in the examples?** A cycle's doesn't, as in the spec's example. A number's or a letter's does, or else nothing beside another counter would ever widen.
- **Are any cycles built in?** None is used unless the caller passes it, so "Q3", "Q4" with no cycles goes on to "Q5".

## Rules that must always hold
1. The series gives back my examples exactly, and in order.
2. The text that I didn't count in is the same in every label.
3. A number that runs out of digits grows wider. It only starts over if another counter takes its carry.
4. Of the readings that fit, I get one with the fewest moving counters.
5. I'm told when another reading fits, and only when that reading really gives different labels.
6. I get a refusal, and never a made-up label, when nothing fits or the series has run out.
