# Reviews

## 2027-01-06, at c9ee0cc

No bug found.

### What was tried
- 10,000 random runs of the built program, against a separate model in exact fractions that searches
  every choice of merges. They had both scales and units, firings, stages narrower than a step, and
  corrections on and off the steps. The 7,027 schedules, 1,530 of them merged, were all safe and the
  quickest, with the right holds, `Elapsed` and notes. The 2,973 refusals had the right number of
  reasons. In 3,290 schedules with a correction of whole steps, only the targets differed from the
  uncorrected table.
- About 100 odd spellings of holds, numbers and thicknesses, such as `1,5h`, `PT1,5H`, `1h30`,
  `1 1/2in` and numbers past 64 bits. Each was read exactly or refused.
- Files that were empty, doubled, cut short, of the wrong kind, linked or piped, or had a byte-order
  mark, CR LF, a lone CR or another encoding. A full or closed output exits with 3.
- The edges: a target corrected to exactly zero and to just below it, and the largest correction,
  step, hold and segment count. Nothing panicked.
- 460 cooling stages, one for each degree, took under 2 s. The slowest run took 44 s, for 1,000
  different rates into 333 segments with `--rate-step 0.0001`, which is far beyond any real kiln.

### For the owner to decide
These follow README.md and NOTES.md, but could hurt a user. The runs use the files in examples/.

1. **Should a very large correction be refused?** Someone whose controller shows 492 may give
   `--reads-high 492` in place of 10. The full fuse then goes to 1296°C and anneals at 974°C, with
   exit 0. The only note on it is the usual one, "492°C high".
2. **What should a correction that's off the steps do?** NOTES.md asks this too. The ticket says that
   every target moves by N. But `19mm --segments 3 --temperature-step 5` prints 485, 370 and 20 both
   with `--reads-high 3` and without it. That's safe, but looks uncorrected. And with the default
   step, `--reads-high 2.5` refuses every firing whose targets are whole degrees.
3. **Should a firing file have to mark its end?** With its last line lost, full-fuse.firing gives a
   schedule that peaks at 677°C in place of 804°C, with no note. A glass file that loses its last
   stages does get one.
4. **Should an option that's given twice be a mistake,** as a line in a file is? The last one wins, and
   the first isn't read. So `--reads-high 3 --reads-high 5` corrects by 5, and
   `--longest-hold 1.30h --longest-hold 5h` exits with 0, though rule 7 calls `1.30h` a mistake.
5. **Should thin pieces have a floor?** `1mm` gets a hold of 2 minutes, and is down to 21°C 4 minutes
   later. It does get the note on thin pieces.
6. **Should a heating target below zero be refused if a merge would leave it out?** NOTES.md asks this
   too. `start 5`, `heat to 10 at 222` and `heat to 804 at 222` are refused with
   `--segments 3 --reads-low 15`, though that schedule would have no target for 10°C.
