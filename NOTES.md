# Notes

## Open questions about the spec
- **How fast may the kiln come down to the annealing temperature?** The spec gives no rate above it. The first segment goes there at full speed, as published schedules do, and the schedule says that the piece has to be hot already. That segment carries the hold, and counts toward the controller's limit.
- **Does the scaling apply to a piece that's thinner than the reference?** The spec sets no floor, so it does: the hold gets shorter and the rates get faster. With the sample glass, 1mm is held for 2 minutes and cooled in 4 more. The alternative is to give a thinner piece the reference's hold and rates.
- **May a long hold be spread over several segments?** The spec says to refuse when the controller can't hold long enough, so it isn't spread, even if there are segments to spare. With the sample glass, 70mm needs 136h07m and is refused, though two segments could hold it.
- **How far may a coarse step move the first and last targets?** The spec sets no limit, so they move by up to a step, with no warning. With `--temperature-step 25`, the sample glass is held at 500 and not 482, and its last target is 0 and not 21, which a kiln in a warm room never reaches. The alternative is to warn or refuse beyond some distance.
- **Should a hold like `1.30h` be refused?** It's read as a decimal, so it's 1h18m. Someone who copies it from a controller that shows hours.minutes means 1h30m, and gets too short a hold. The alternative is to accept only whole hours and minutes, which would also refuse `1.5h`.
- **Should a file have to cool all the way down?** Any last stage is accepted, so a file that has lost its last lines still gives a schedule, with no warning. Cut after its first stage, the sample's ends at 427. The alternative is a required last line, or a warning when the last target is still hot.

## Rules that must always hold
1. My glass is never cooled faster than is safe for its thickness, at any temperature from the annealing point to the end of the last stage.
2. My glass is never held for less time than its thickness needs, or below its annealing temperature.
3. I can enter the schedule as it's printed: it has no more segments than my controller takes, and every number is on the controller's steps and within its limits.
4. When stages have to merge, no other choice of merges would have finished sooner.
5. I'm refused only when my controller can't run a safe schedule, and then I'm told why and get no schedule.
6. A mistake in my glass file is reported, and never guessed at or skipped.

## Other rules that a user would notice
- An annealing temperature that's between two of the controller's steps is rounded up, and the first stage's rate covers the difference. The last target is rounded down.
- A stage boundary that's between two steps moves into the faster stage. A stage that's narrower than a step may get no segment of its own, but its rate is still respected.
- Stages merge only when there are too many segments, and then only as often as it takes to fit. Neighbors with the same rate otherwise stay apart.
- Merges are compared by the rounded rates, since those are what the kiln runs. In a tie, the hotter stages merge.
- A refusal lists every limit that's in the way, and not just the first.
- If an option is given twice, the last one counts.
- Temperatures can't be negative, and a hold can't be zero.
- A hold may also be written like `1.5h`, `90 min` or `2 days`, but not in a unit that's less than a second.
- Lines end with LF or CR LF. A comment with any other line break inside it, such as a lone CR, is a mistake, since an editor may show the rest as a line that counts.
