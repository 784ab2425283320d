# Notes

## Rules that must always hold
1. My glass is never heated or cooled faster than any stage that it's passing through allows for its thickness. The cooling covers every temperature from the annealing point to the end of the last stage.
2. My glass is never held for less time than its thickness needs, or below its annealing temperature.
3. My firing's top temperature and each of its holds are run exactly as written, each hold at its own temperature, or I'm refused.
4. I can enter the schedule as it's printed: it has no more segments than my controller takes, and every number is on the controller's steps and within its limits.
5. When stages have to merge, no other choice of merges, in the heating and the cooling together, would have finished sooner.
6. I'm refused only when my controller can't run a safe schedule, or can't be set to one of my heating targets or holds, or a corrected target would be below zero, and then I'm told why and get no schedule.
7. A mistake in either file or in an option is reported, and nothing that I gave is guessed at or ignored. Any hold with a decimal point is a mistake, since it could be read as a time that I didn't mean.
8. A correction reaches every segment, never goes the wrong way, and is never more than 50°C or 90°F. If my schedule has one, I'm told by how much and which way, and otherwise I'm not.
9. I'm told each of these if it's so, and otherwise I'm not. They go by the real temperatures, and hot means above 50°C or 122°F.
   - My firing starts hot, so I mustn't heat cold glass with it.
   - Merging keeps my glass above its annealing temperature for 15 minutes or more longer, and for how long. That counts only the heating, to the nearest minute.
   - My schedule anneals or ends somewhere other than my glass file says, or ends hot.
   - My piece is thinner than my glass file's reference.

## Other rules that a user would notice
- If the annealing temperature is rounded up, the first cooling stage's rate covers the difference.
- A cooling stage's boundary that's between two steps moves into the faster stage, with no note. A stage that's narrower than a step may get no segment of its own, but its rate is still respected.
- If a heating target is refused for being off the steps, and the correction is off them too, that reason gives the correction.
- Merges are compared by the rounded rates, since those are what the kiln runs. In a tie, the cooling keeps as many segments as it can, then the heating after the last hold that divides it, and so on backward. Within each of those parts, the last segment covers as few stages as it can, then the one before it, and so on.
- Whether a heating stage's rate is scaled goes by the glass file's annealing temperature, and not by the rounded one.
- In the note that merging keeps the glass hot, exactly half a minute rounds up, so 14.5 minutes gets the note. The total in the note on merging is an estimate, which may round such a half down.
- A firing that ends below the annealing temperature is reported at its last stage's line. If both files have mistakes, only the glass file's is reported.
- In a refusal, a heating hold that's both off the steps and too long is listed for each. Targets below zero are one reason, which comes last and quotes the lowest of them.
- `--reads-high` with `--reads-low` is a mistake even if either is zero.
- Temperatures can't be negative, and a hold can't be zero.
- A hold may also be written like `90 min` or `2 days`, but not in a unit that's less than a second.
- Lines end with LF or CR LF. A comment with any other line break inside it, such as a lone CR, is a mistake, since an editor may show the rest as a line that counts.
