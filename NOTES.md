# Notes

## Open questions about the spec
- Should the note that merging keeps the glass hot count the cooling too? If a coarse `--temperature-step` rounds the hold up, the first cooling ramp starts above the annealing temperature, and a merge with a slower stage below can slow that part. The ticket says to work it out from the heating, so the cooling isn't counted.

## Rules that must always hold
1. My glass is never cooled faster than is safe for its thickness, at any temperature from the annealing point to the end of the last stage.
2. My glass is never held for less time than its thickness needs, or below its annealing temperature.
3. I can enter the schedule as it's printed: it has no more segments than my controller takes, and every number is on the controller's steps and within its limits.
4. When stages have to merge, no other choice of merges, in the heating and the cooling together, would have finished sooner.
5. I'm refused only when my controller can't run a safe schedule, or can't be set to one of my heating targets or holds, or a corrected target would be below zero, and then I'm told why and get no schedule.
6. A mistake in my glass file or my firing file is reported, and never guessed at or skipped.
7. My hold is never read as a different time from the one I meant because of a decimal point. Any hold that's written with one is a mistake, in either file or in an option.
8. If my schedule anneals or ends somewhere other than my glass file says, ends hot (above 50°C or 122°F), or is for a piece thinner than that file's reference, I'm told so, and otherwise I'm not. That goes by the real temperatures.
9. My glass is never heated faster than any stage that it's passing through allows for its thickness.
10. My firing's top temperature and each of its holds are run exactly as written, each hold at its own temperature, or I'm refused.
11. The correction never goes the wrong way, and no segment is left uncorrected.
12. If my schedule is corrected, I'm told by how much and which way, and otherwise I'm not.
13. I never get a schedule that's corrected by more than 50°C or 90°F, or one that ignores an option that I gave.
14. If my firing starts hot (above 50°C or 122°F), I'm told not to heat cold glass with it, and otherwise I'm not. That goes by the real temperature.
15. If merging keeps my glass above its annealing temperature for 15 minutes or more longer, I'm told how long, and otherwise I'm not. That counts the heating, in real temperatures and to the nearest minute.

## Other rules that a user would notice
- An annealing temperature that's between two of the controller's steps is rounded up, and the first stage's rate covers the difference. The last target is rounded down.
- A cooling stage's boundary that's between two steps moves into the faster stage, with no note. A stage that's narrower than a step may get no segment of its own, but its rate is still respected.
- The controller's steps count from the zero that it shows, so it's the corrected target that has to be on one.
- A heating target that's off the steps or below zero is refused, even if a merge would have left it out. If the correction is off the steps, that reason gives the correction too.
- Stages merge only when there are too many segments, and then only as often as it takes to fit. Neighbors with the same rate otherwise stay apart.
- Merges are compared by the rounded rates, since those are what the kiln runs. In a tie, the earlier stages merge: the cooling keeps as many segments as it can, then the heating after the last hold that divides it, and so on backward. Within each of those parts, the last segment covers as few stages as it can, then the one before it, and so on.
- Whether a heating stage's rate is scaled goes by the glass file's annealing temperature, and not by the rounded one.
- In the note that merging keeps the glass hot, exactly half a minute rounds up, so 14.5 minutes gets the note. The total in the note on merging is an estimate, which may round such a half down.
- A last heating stage that ends at the annealing hold's target, and has a hold of its own, is still followed by a `full` segment, with nothing to drop.
- A firing that ends below the annealing temperature is reported at its last stage's line. If both files have mistakes, only the glass file's is reported.
- A refusal lists every limit that's in the way, and not just the first. A heating hold that's both off the steps and too long is listed for each. Targets below zero are one reason, which comes last and quotes the lowest of them as its file has it.
- `--reads-high` with `--reads-low` is a mistake even if either is zero.
- Temperatures can't be negative, and a hold can't be zero.
- A hold may also be written like `90 min` or `2 days`, but not in a unit that's less than a second.
- Lines end with LF or CR LF. A comment with any other line break inside it, such as a lone CR, is a mistake, since an editor may show the rest as a line that counts.
