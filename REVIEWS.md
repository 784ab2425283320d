# Reviews

## 2027-01-06, at c9ee0cc

No bug found.

### What was tried
- 10,000 random runs of the built program, against a separate model in exact fractions that searches
  every choice of merges. They had both scales and units, firings, stages narrower than a step, and
  corrections on and off the steps. The 7,027 schedules, 1,530 of them merged, were all safe and the
  quickest, with the right holds, `Elapsed` and notes. The 2,973 refusals had the right number of
  reasons. In 3,290 schedules with a correction of whole steps, only the targets differed from the
  uncorrected table.
- About 100 odd spellings of holds, numbers and thicknesses, such as `1,5h`, `PT1,5H`, `1h30`,
  `1 1/2in` and numbers past 64 bits. Each was read exactly or refused.
- Files that were empty, doubled, cut short, of the wrong kind, linked or piped, or had a byte-order
  mark, CR LF, a lone CR or another encoding. A full or closed output exits with 3.
- The edges: a target corrected to exactly zero and to just below it, and the largest correction,
  step, hold and segment count. Nothing panicked.
- 460 cooling stages, one for each degree, took under 2 s. The slowest run took 44 s, for 1,000
  different rates into 333 segments with `--rate-step 0.0001`, which is far beyond any real kiln.

### For the owner to decide
These follow README.md and NOTES.md, but could hurt a user. The runs use the files in examples/.

1. **Should a very large correction be refused?** Someone whose controller shows 492 may give
   `--reads-high 492` in place of 10. The full fuse then goes to 1296°C and anneals at 974°C, with
   exit 0. The only note on it is the usual one, "492°C high".
2. **What should a correction that's off the steps do?** NOTES.md asks this too. The ticket says that
   every target moves by N. But `19mm --segments 3 --temperature-step 5` prints 485, 370 and 20 both
   with `--reads-high 3` and without it. That's safe, but looks uncorrected. And with the default
   step, `--reads-high 2.5` refuses every firing whose targets are whole degrees.
3. **Should a firing file have to mark its end?** With its last line lost, full-fuse.firing gives a
   schedule that peaks at 677°C in place of 804°C, with no note. A glass file that loses its last
   stages does get one.
4. **Should an option that's given twice be a mistake,** as a line in a file is? The last one wins, and
   the first isn't read. So `--reads-high 3 --reads-high 5` corrects by 5, and
   `--longest-hold 1.30h --longest-hold 5h` exits with 0, though rule 7 calls `1.30h` a mistake.
5. **Should thin pieces have a floor?** `1mm` gets a hold of 2 minutes, and is down to 21°C 4 minutes
   later. It does get the note on thin pieces.
6. **Should a heating target below zero be refused if a merge would leave it out?** NOTES.md asks this
   too. `start 5`, `heat to 10 at 222` and `heat to 804 at 222` are refused with
   `--segments 3 --reads-low 15`, though that schedule would have no target for 10°C.

## 2027-01-06, at 570d72b

No bug found. This review looked where the one above didn't: at the exact words, ties and the
command line. It didn't check README.md's list of what's proved again.

### What was tried
- 20,000 runs, with everything that's printed compared byte for byte with a separate model in exact
  fractions. Rates and spans came from small sets, so that merges often tie. The 12,306 refusals had
  the right reasons, words, numbers and order. The 7,694 schedules had the right table and notes,
  and all 1,273 ties were settled as NOTES.md says. Two runs differed, and neither is wrong: merging
  added a time that ended in exactly half a minute, and the note rounded it down.
- 1,500 spellings of a number, both as `--reads-high` and as a temperature in a file. The two accept
  the same ones. Each accepted correction was applied exactly, and each other exited with 2 and named
  the option.
- About 50 odd command lines, with empty, missing or negative values, misspelt or shortened options,
  and swapped arguments or files. Also 40 holds, such as `1M`, `1:30`, `1 30m` and `2h-30m`. None was
  misread.
- Both sample files cut at every byte, which found nothing beyond question 3 above. A glass file
  through a slow pipe, one pipe for both files, the program's own output as its input, and 6 MB of
  comments and blank lines.
- Output to a terminal, and in other locales, is the same. A write that fails partway exits with 3.
  A refusal with 303 reasons is printed to its end.
- A firing with a stage for every 10°F, 232 in all, with no holds, some, or one at every stage, into
  8 to 200 segments. Each run took under 0.1 s.

### For the owner to decide
The six questions above are still open. These two also follow README.md, but could hurt a user.

7. **Should a merge that keeps the glass hot for hours longer get a note of its own?** With the
   sample files, `25mm --segments 5` heats from 538°C to 677°C at 9°C/h in place of 333°C/h, which
   takes over 15 hours in place of 25 minutes. Without the hold at 677°C, `--segments 4` takes nearly
   30 hours from 538°C to 804°C, in place of 48 minutes. Nothing cracks, but time at those
   temperatures shapes the piece as a hold does. The note on merging gives only the total time added.
8. **Should a firing's schedule say where it starts?** `start` is never printed, and may be at or
   above the annealing temperature. With the sample glass, `start 482` and
   `heat to 804 at 333 hold 10m` give a 50mm piece 333°C/h in segment 1, while `start 481` gives
   4°C/h. The first is only safe for glass that's already hot, but it looks like any firing from a
   cold kiln. Without `--firing`, such a schedule says "Don't heat cold glass with it."

## The owner's answers, 2027-01-06

All eight questions are settled. Questions 1, 4, 7 and 8 changed the program, as README.md describes,
and the other four stay as the program had them.
