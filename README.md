# anneal

Turns a piece's thickness and your glass's properties into a kiln cooling schedule that fits your
controller and never cools too fast. Holds grow with the thickness squared, and rates shrink by the
same factor. With `--firing`, it plans the heating too (see [A whole firing](#a-whole-firing)).

    stet build -o tmp/anneal
    tmp/anneal 19mm examples/fusing.glass --segments 3

prints

    Annealing schedule for a piece 19mm thick

    Segment  Rate °C/h  Target °C    Hold  Elapsed
          1       full        482  10h02m   10h02m
          2          8        371       -   23h55m
          3         49         21       -   31h03m

    Segment 1 is for glass that's already at 482°C or hotter.
    Don't heat cold glass with it.
    Stages were merged at the slower rate to fit 3 segments, which adds 3h00m.

Write the thickness with its unit, as `19mm` or `0.75in`. `full` is the controller's
as-fast-as-possible setting. `Elapsed` counts from the start of the hold, to the nearest minute.

It exits with 0 for a schedule, 1 if the controller can't run a safe one (and it says why),
2 for a mistake in the command line or a file, and 3 if the schedule couldn't be written.
Giving an option twice is a mistake, even with the same value.

## Notes to read before firing

Up to four more notes end a schedule, in this order. They don't change its numbers or the exit code.
In a whole firing, they're still about the annealing hold and the glass file.

| Note | What to do |
|-|-|
| `The hold is at 500°C, not 482°C, to fit the controller's steps.` | The annealing temperature was rounded up. Check with your glass's maker that the piece can be held that hot. If your controller takes finer targets, give a smaller `--temperature-step`. |
| `The last target is 0°C, not 21°C, to fit the controller's steps.` | The end of the last stage was rounded down. A kiln can't cool below the room, so it may never finish. Stop it once it shows the note's second temperature, or give a smaller step if your controller takes one. |
| `The schedule ends at 427°C. Nothing controls the cooling below that.` | The last target is really above 50°C, or 122°F. Check that the file hasn't lost its last lines. Add stages down to room temperature, unless you know that the kiln cools slowly enough by itself. |
| `This piece is thinner than the 6mm reference. Check that the figures scale down.` | The hold is scaled down and the rates up, with no floor, so a hold can be just minutes. Check them against your maker's figures. To get the file's own hold and rates, give the reference as the thickness. |

## The glass file

These are sample numbers. Use the ones from your glass's maker.

    scale C             # C or F, for this file, the options and the schedule
    reference 6mm       # the thickness that the hold and the rates are for
    anneal 482          # the temperature of the hold
    hold 1h             # whole minutes, such as 90m or 1h30m
    cool to 427 at 83   # a stage: where it ends, and its safe rate in degrees an hour
    cool to 371 at 150
    cool to 21 at 500

The stages follow the `anneal` line, hottest first. Each of the other lines is needed exactly once.
Numbers go up to 1,000,000 with up to four decimal places, and holds up to 10,000 hours.

A hold takes no decimal point, here or in an option, so even `1.5h` and `90.0m` are mistakes. Many
controllers show an hour and a half as 1.30, and there's no telling which `1.30h` means. Write
`1h30m` or `90m`.

## A whole firing

`--firing FILE` plans the heating and the cooling as one schedule. The file is like
examples/full-fuse.firing. These are sample numbers too.

    scale C                       # the same as the glass file's
    reference 6mm                 # the thickness that these rates are for
    start 21                      # the kiln's temperature when the firing starts
    heat to 150 at 167            # a stage: where it ends, and its rate in degrees an hour
    heat to 538 at 222
    heat to 677 at 333 hold 30m   # a stage may hold where it ends
    heat to 804 at 333 hold 10m

The stages follow the `start` line, each ending hotter than it begins, and the last at the annealing
temperature or above. Each of the other lines is needed exactly once. Comments, numbers and holds are
written as in a glass file.

A firing file doesn't mark its end, so a lost last line can't be noticed. Check the top temperature in
the table before you fire.

    tmp/anneal 12mm examples/fusing.glass --segments 6 --firing examples/full-fuse.firing

prints

    Firing schedule for a piece 12mm thick

    Segment  Rate °C/h  Target °C   Hold  Elapsed
          1         41        150      -    3h09m
          2         55        677  0h30m   13h14m
          3        333        804  0h10m   13h47m
          4       full        482  4h00m   17h47m
          5         20        371      -   23h20m
          6        125         21      -   26h08m

    Segment 4 is the annealing hold.
    Elapsed leaves out the drop to it.
    Stages were merged at the slower rate to fit 6 segments, which adds 3h24m.
    Merging keeps the glass above 482°C for 2h07m longer, which may change its shape.

- A stage that begins below the annealing temperature has its whole rate shrunk with the thickness
  squared, but never raised for a thinner piece. The other stages keep their rates. All are rounded
  down to the controller's steps, and held to its fastest rate.
- Heating targets and holds are never scaled or rounded. If the controller can't be set to one of
  them, you're refused. `start` needn't be on a step.
- `--segments` counts the whole firing. If it doesn't fit, the merges that add the least time are
  chosen from the heating and the cooling together. A stage with a hold never merges with the next.
  In a tie, the cooling keeps its segments, and then the earlier stages merge.
- If the last stage ends at the annealing hold's target and has no hold, it takes the annealing hold,
  and there's no `full` segment. That's how to anneal cold beads.
- `Elapsed` counts from the start of the heating, with every hold, but with no time for the `full`
  drop.

### If it starts hot

If `start` is really above 50°C, or 122°F, these lines come just before the one on the annealing hold:

    Segment 1 is for glass that's already at 482°C or hotter.
    Don't heat cold glass with it.

The rates are only safe from that temperature up, and may crack glass that's cooler. Run the schedule
only if the glass is already that hot. For cold glass, set `start` to the room's temperature, and add
the stages that heat it from there. The note's temperature is corrected, but never rounded.

### If merging keeps it hot

A merge can slow the hottest part of the heating, and time there shapes the piece as a hold does. If
the heating spends 15 minutes or more longer above the glass file's annealing temperature than it
would on your controller with enough segments, this follows the note on merging:

    Merging keeps the glass above 482°C for 16h35m longer, which may change its shape.

To avoid it, free more segments. If you can't, try a short hold on the slow stage, such as
`heat to 538 at 222 hold 1m`, so that other stages merge in its place. The whole firing may then take
much longer. Otherwise watch the piece, which may slump or fuse further than usual.

Where a segment crosses the annealing temperature, only the part above it counts. The time is rounded
to the nearest minute before it's compared with 15, and the temperature is corrected but never
rounded. The merges are still those that add the least time in all.

## The controller

| Option | Default | Meaning |
|-|-|-|
| `--segments` | required | How many segments are free. The hold takes one, and any heating counts too. |
| `--temperature-step` | 1 | Targets are multiples of this. |
| `--rate-step` | 1 | Rates are multiples of this. |
| `--slowest-rate` | one step | It has to be a multiple of the step. |
| `--fastest-rate` | 9999 | A stage that could go faster is held to this. |
| `--hold-step` | 1m | Holds are multiples of this. |
| `--longest-hold` | 99h59m | The longest hold in one segment. A longer one is refused, and isn't split. |
| `--reads-high` | none | It shows this many degrees too many, so every target is raised. |
| `--reads-low` | none | It shows this many degrees too few, so every target is lowered. |

    tmp/anneal 0.75in examples/fusing.glass --segments 8 --rate-step 0.1 --hold-step 5m

### If it reads high or low

If your controller shows 492°C when the kiln is really at 482°C, give `--reads-high 10`. If it shows
472°C, give `--reads-low 10`. Keep the real temperatures in your files, and key in the targets as
they're printed.

    tmp/anneal 19mm examples/fusing.glass --segments 3 --reads-high 10

prints

    Annealing schedule for a piece 19mm thick

    Segment  Rate °C/h  Target °C    Hold  Elapsed
          1       full        492  10h02m   10h02m
          2          8        381       -   23h55m
          3         49         31       -   31h03m

    Temperatures are as the controller reads them, 10°C high.
    Segment 1 is for glass that's already at 492°C or hotter.
    Don't heat cold glass with it.
    Stages were merged at the slower rate to fit 3 segments, which adds 3h00m.

- The number is in the glass file's scale, and is written like a temperature there. Zero is the same
  as no correction. Giving both options is a mistake.
- Give the difference, not the reading. More than 50°C or 90°F, either way, is a mistake. It's
  reported in place of any refusal, but a mistake in a file comes first.
- Every target is corrected: the heating, the annealing hold and the cooling. If one would fall below
  zero, you're refused. `start` isn't a target.
- The temperatures in the notes are corrected too, but whether a note appears goes by the real ones.
  A schedule that really ends at 45°C doesn't end hot, though it shows 55. A refusal quotes your
  files' temperatures.
- If the number is a multiple of `--temperature-step`, the rates, holds, merges and `Elapsed` are the
  same as without it.
- If it isn't, each temperature is corrected first and then rounded, so that you can still enter it.
  With steps of 5, `--reads-high 7` makes 482 into 489, and the hold is at 490. That rounding can
  change the rates, the merges and `Elapsed`. A heating target is still never rounded, so it has to be
  on a step once it's corrected.

## What's proved and what's tested

The proofs run from the lines of the glass file and any firing file to the numbers in the printed
table. They take the claims of Stet's own libraries as given, and suppose that memory doesn't run out.

Proved of reading the files (src/glass.stet and src/firing.stet):
- The glass and the firing are just what the lines say. Each property has exactly one line, each
  stage has its own, in order, and every other line is blank or a comment. A firing is in the glass's
  scale, and reaches its annealing temperature.
- Every such file is accepted if it's UTF-8 text and its values can be read, and any other is
  refused. Reading it always ends, without a crash.
- A hold with a decimal point is never accepted in a file. In an option, that's only tested.

Proved of the planner (src/schedule.stet), in real temperatures and with any correction:
- The heating runs without a gap from `start` to exactly the firing's top temperature. No segment is
  faster than any stage that it passes through allows for this thickness, and every target is one of
  the firing's. The `full` segment after it never heats.
- Each of the firing's holds is run exactly as written, at its own temperature, and none is added
  but the annealing hold.
- The cooling ramps run without a gap from the annealing hold to the end of the last stage, and stop
  less than a step below it. None is faster than any stage that it passes through allows for this
  thickness.
- The annealing hold is long enough for this thickness, and isn't below the annealing temperature.
- There are no more segments than the controller takes. Every target, once it's corrected, is on its
  steps and isn't below zero. Every hold and rate is on its steps and within its limits.
- The annealing hold couldn't be a step shorter or cooler, and no cooling ramp could be a step faster.
- No other schedule that keeps those safety rules and fits the controller has a shorter annealing
  hold, or heats and cools in less time, wherever its segments end. So no other choice of merges is
  quicker. A firing is only compared with those that anneal at the same target.
- If there are enough segments, each heating stage has its own, and every cooling boundary that's on
  a step once it's corrected is a target. Those are only ever left out when every segment is used.
- It refuses exactly when there are too few segments even with every merge, the controller can't
  hold long enough or go slowly enough for some stage, a heating target or hold is off its steps, or
  a corrected target is below zero. It finds each of those reasons once, and no other.
- If it refuses, there's no safe schedule. The exception is a heating target that's off the steps or
  below zero, which is refused even if a merge could leave it out.
- It always ends, without a crash. The stack that the big-number library takes isn't covered.

Proved of the command (src/main.stet and src/report.stet):
- If the options and the files can be read, and any correction is at most 50°C or 90°F, they go to
  the planner. Its schedule or its refusal is for those files, that thickness and those options.
- A larger correction exits with 2, and gets neither a schedule nor a refusal.
- If the planner finds a schedule, that one is printed. The command then exits with 0, or with 3 if
  it couldn't be written.
- The table has one line for each segment, in order. Each rate and hold on it reads as exactly the
  planned number. Each target is the real temperature that was planned, plus `--reads-high` or minus
  `--reads-low`.
- With a correction, the first note gives its exact size, its scale and its direction. Without one,
  or with zero, there's no such note.
- With no firing, or with one that starts above 50°C or 122°F, the next two notes give the exact
  corrected temperature that the glass has to be at, and say not to heat cold glass. With any other
  firing, no note says not to.
- The note that merging keeps the glass hot is printed exactly when the heating is above the
  annealing temperature for 15 minutes or more longer, to the nearest minute, than with each stage at
  its own rate on this controller. It gives that time, and the exact corrected temperature.
- Each of the four notes to read before firing is printed exactly when it applies, on one line and
  in order, and nothing follows them. Only their opening words are proved.
- A refusal exits with 1 and prints no schedule. A file that's unreadable or wrong exits with 2.

Only tested:
- Turning the command line into options, their defaults, and that none can be given twice.
- That a well-written thickness or hold, such as `6mm` or `1h30m`, can be read, and that a hold
  loses nothing under a microsecond.
- Which characters count as a line break inside a comment.
- The file's name, the line number and the words for a mistake in a file.
- The words for too large a correction, and that a mistake in a file is reported before it.
- That a refusal prints every reason that the planner found, with the right words and numbers.
- The title, the headings and their degree sign, and the times that nobody keys in: `Elapsed`, and
  the total that merging adds.
- What the notes say, other than those on the correction, a hot start and keeping the glass hot. That
  includes which segment is the annealing hold, and that their temperatures are corrected.
- That a correction of whole steps changes nothing in the table but the targets, each by just that
  much.
- Which merges win a tie, and that a boundary between two steps gets a target when there's room.
- Printing doesn't crash. Its arithmetic is checked as it runs, so it would stop before it printed a
  number that had overflowed.

src/model.tests also runs the whole command on small cases, with fractions and in both units of
length, and compares the table or the refusal with a search of every schedule that the controller
could run. It checks the four notes there too. It compares a whole firing with a search of every
choice of heating merges, including how ties are settled, and checks its `Elapsed` and its notes.
It does both with and without a correction, which may be off the steps.
