# anneal

Hot glass can crack if it cools too quickly, so kiln workers *anneal* it: they hold it at a set
temperature until its stress has relaxed, and then cool it in stages. The thicker the piece is, the
longer that takes.

`anneal` is a terminal command that works out this schedule for your piece, in a form that you can
key into your kiln's controller. A controller runs a short list of *segments*. Each segment has a
rate in degrees an hour, a target temperature, and perhaps a time to hold at that target. The
schedule fits your controller and never cools the glass faster than your figures allow. If your
controller can't run a safe schedule, you're told why.

## Your first schedule

Build the command with Stet, from this folder. Then give it the piece's thickness, a file that
describes the glass, and the number of segments that your controller has free.

    stet build -o tmp/anneal
    tmp/anneal 19mm examples/fusing.glass --segments 3

It prints this:

    Annealing schedule for a piece 19mm thick

    Segment  Rate °C/h  Target °C    Hold  Elapsed
          1       full        482  10h02m   10h02m
          2          8        371       -   23h55m
          3         49         21       -   31h03m

    Segment 1 is for glass that's already at 482°C or hotter.
    Don't heat cold glass with it.
    Stages were merged at the slower rate to fit 3 segments, which adds 3h00m.

Key in each row as one segment, and read [the notes](#the-notes) under the table before you fire.
`full` is the controller's as-fast-as-possible setting. `Elapsed` is the time since the hold began,
to the nearest minute, and you don't key it in. The thickness always needs its unit, as in `19mm` or
`0.75in`.

The command exits with 0 for a schedule, 1 for a refusal, 2 for a mistake in the command line or a
file, and 3 if the schedule couldn't be written. A refusal lists every limit that's in the way.

## The glass file

Copy examples/fusing.glass, and replace its sample numbers with those from your glass's maker.

    scale C             # C or F, for this file, the options and the schedule
    reference 6mm       # the thickness that the hold and the rates are for
    anneal 482          # the temperature of the hold
    hold 1h             # whole minutes, such as 90m or 1h30m
    cool to 427 at 83   # a stage: where it ends, and its safe rate in degrees an hour
    cool to 371 at 150
    cool to 21 at 500

The stages follow the `anneal` line, hottest first. Each of the other lines is needed exactly once.
A `#` begins a comment. Numbers go up to 1,000,000 with up to four decimal places, and holds go up
to 10,000 hours.

A hold takes no decimal point, here or in an option, so even `1.5h` and `90.0m` are mistakes. Many
controllers show an hour and a half as 1.30, and there's no telling which `1.30h` means. Write
`1h30m` or `90m`.

The hold grows with the square of the piece's thickness, and the rates shrink by the same factor. So
a piece that's twice the reference is held four times as long, and cools at a quarter of the rate.

## Your controller

These options describe your controller. Giving one twice is a mistake, even with the same value.

| Option | Default | Meaning |
|-|-|-|
| `--segments` | required | This many segments are free. The hold takes one, and any heating counts too. |
| `--temperature-step` | 1 | Targets are multiples of this. |
| `--rate-step` | 1 | Rates are multiples of this. |
| `--slowest-rate` | one step | It can go no slower than this, which has to be a multiple of the step. |
| `--fastest-rate` | 9999 | A stage that could go faster is held to this. |
| `--hold-step` | 1m | Holds are multiples of this. |
| `--longest-hold` | 99h59m | A longer hold is refused, and isn't split between segments. |
| `--reads-high` | none | It shows this many degrees too many, so every target is raised. |
| `--reads-low` | none | It shows this many degrees too few, so every target is lowered. |

This is for a controller that takes rates in tenths of a degree, and holds in steps of five minutes:

    tmp/anneal 0.75in examples/fusing.glass --segments 8 --rate-step 0.1 --hold-step 5m

To fit the steps, the annealing hold and its temperature are rounded up, and the rates and the last
target are rounded down. If there are too many stages for your segments, neighbors *merge* into one
segment at the slower rate. They merge only as often as it takes to fit, even if their rates are the
same, and they merge where that adds the least time.

### If it reads high or low

If your controller shows 492°C when the kiln is really at 482°C, give `--reads-high 10`. If it shows
472°C, give `--reads-low 10`. Keep the real temperatures in your files, and key in the targets as
they're printed. With `--reads-high 10`, the targets in the first example are 492, 381 and 31.

- Give the difference, not the reading, written like a temperature in the glass file. Zero is the
  same as no correction, and giving both options is a mistake.
- More than 50°C or 90°F is a mistake. It's reported in place of any refusal, but a mistake in a file
  comes first.
- Every target is corrected, in the heating too. If one would fall below zero, you're refused. A
  refusal quotes the temperatures as your files have them.
- If the number is a multiple of `--temperature-step`, only the targets change in the table.
  Otherwise each temperature is corrected first and then rounded, which can change the rates, the
  merges and `Elapsed`. With steps of 5, `--reads-high 7` makes 482 into 489, and the hold is at 490.

## A whole firing

With `--firing FILE`, the schedule heats the glass before it anneals it. Copy
examples/full-fuse.firing, whose numbers are samples too.

    scale C                       # the same as the glass file's
    reference 6mm                 # the thickness that these rates are for
    start 21                      # the kiln's temperature when the firing starts
    heat to 150 at 167            # a stage: where it ends, and its rate in degrees an hour
    heat to 538 at 222
    heat to 677 at 333 hold 30m   # a stage may hold where it ends
    heat to 804 at 333 hold 10m

The stages follow the `start` line. Each ends hotter than it begins, and the last ends at the
annealing temperature or above. Each of the other lines is needed exactly once. Comments, numbers and
holds are written as in a glass file. The file doesn't mark its end, so a lost last line can't be
noticed. Check the top temperature in the table before you fire.

    tmp/anneal 12mm examples/fusing.glass --segments 6 --firing examples/full-fuse.firing

It prints this:

    Firing schedule for a piece 12mm thick

    Segment  Rate °C/h  Target °C   Hold  Elapsed
          1         41        150      -    3h09m
          2         55        677  0h30m   13h14m
          3        333        804  0h10m   13h47m
          4       full        482  4h00m   17h47m
          5         20        371      -   23h20m
          6        125         21      -   26h08m

    Segment 4 is the annealing hold.
    Elapsed leaves out the drop to it.
    Stages were merged at the slower rate to fit 6 segments, which adds 3h24m.
    Merging keeps the glass above 482°C for 2h07m longer, which may change its shape.

- A stage that begins below the annealing temperature has its whole rate shrunk with the thickness
  squared, but never raised for a thinner piece. The other stages keep their rates. All are rounded
  down to the controller's steps, and held to its fastest rate.
- Heating targets and holds are never scaled or rounded. If the controller can't be set to one of
  them, after any correction, you're refused, even if a merge would have left that target out.
  `start` isn't a target, so it needn't be on a step.
- The merges are chosen from the heating and the cooling together, and a stage with a hold never
  merges with the next. In a tie, the cooling keeps its segments, and then the earlier stages merge.
- If the last stage ends at the annealing hold's target and has no hold, it takes the annealing hold,
  and there's no `full` segment. That's how to anneal cold beads. If it has a hold of its own, the
  `full` segment still follows.
- `Elapsed` counts from the start of the heating, and includes every hold.

## The notes

The notes that apply follow the table, in this order. They don't change its numbers or the exit code.
Their temperatures are corrected like the table's, but whether a note appears goes by the real ones.
*Hot* means above 50°C or 122°F.

| Note | What it means, and what to do |
|-|-|
| `Temperatures are as the controller reads them, 10°C high.` | You gave `--reads-high` or `--reads-low`. The targets are already corrected, so key them in as they are. |
| `Segment 1 is for glass that's already at 482°C or hotter.` `Don't heat cold glass with it.` | There's no firing, or its `start` is hot. The schedule may crack glass that's cooler than this. For cold glass, give a firing that starts at the room's temperature, with the stages that heat it from there. A firing's `start` is never rounded here. |
| `Segment 4 is the annealing hold.` | Every firing has this note. |
| `Elapsed leaves out the drop to it.` | The firing has a `full` segment. The time that your kiln takes to drop isn't known, so it isn't counted. |
| `Stages were merged at the slower rate to fit 6 segments, which adds 3h24m.` | With more segments, the schedule would finish that much sooner. |
| `Merging keeps the glass above 482°C for 2h07m longer, which may change its shape.` | The merged heating spends 15 minutes or more longer, to the nearest minute, above the glass file's annealing temperature than it would with enough segments. The piece may slump or fuse further than usual, so watch it, or free more segments. You can also try a short hold on the slow stage, such as `heat to 538 at 222 hold 1m`, so that other stages merge in its place, though the firing may then take much longer. |
| `The hold is at 500°C, not 482°C, to fit the controller's steps.` | The annealing temperature was rounded up. Check with your glass's maker that the piece can be held that hot. If your controller takes finer targets, give a smaller `--temperature-step`. |
| `The last target is 0°C, not 21°C, to fit the controller's steps.` | The end of the last cooling stage was rounded down. A kiln can't cool below the room, so it may never finish. Stop it once it shows the note's second temperature, or give a smaller step if your controller takes one. |
| `The schedule ends at 427°C. Nothing controls the cooling below that.` | The last target is hot. Check that the glass file hasn't lost its last lines. Add stages down to room temperature, unless you know that the kiln cools slowly enough by itself. |
| `This piece is thinner than the 6mm reference. Check that the figures scale down.` | The glass file's hold is scaled down and its rates up, with no floor, so a hold can be just minutes. Check them against your maker's figures. To get the file's own hold and rates, give its reference as the thickness. |

NOTES.md has the finer rules, such as exactly how ties are settled.

## What's proved and what's tested

Stet proves the following for every input, by `stet prove`. The proofs take the claims of Stet's own
libraries as given, and suppose that memory and the stack don't run out. "Safe" means within the
figures in your files, which nothing here can check.

- **Your files are read as written.** No line is skipped or guessed at. A file is accepted exactly
  when it has the form above and its values can be read, and never if a hold has a decimal point.
- **The schedule is safe.** No rate is faster than any stage that its segment passes through
  allows for this thickness, and the cooling reaches the end of the last stage. The annealing hold is
  long enough and hot enough. A firing keeps its top temperature and its holds exactly, and its `full`
  segment never heats.
- **You can key it in.** It has no more segments than you gave, and every rate, hold and corrected
  target is on the controller's steps and within its limits.
- **It's the quickest.** No other safe schedule for your controller has a shorter annealing hold, or
  heats and cools in less time. A firing is only compared with those that anneal at the same target.
- **You're refused only if there's no safe schedule,** or if a heating target is off the steps or
  below zero. A refusal exits with 1, and prints no schedule.
- **The table shows that schedule.** Its rates, holds and targets are exactly the planned ones, with
  your correction added to each target. A correction of more than 50°C or 90°F is always a mistake.
- **Each note is printed exactly when it applies,** in order. The numbers are right in the three on a
  correction, a hot start and keeping the glass hot.
- **Parsing the files and planning always end,** without a crash.

The rest is only tested, by `stet test --scripts`:

- Reading the command line is tested, with its defaults and its mistakes. So are the ways to write a
  thickness or a hold, and which characters count as a line break in a comment.
- What a mistake or a refusal says is tested, including that a refusal prints every reason. So are
  the words and numbers in the other notes, the title, the headings and `Elapsed`.
- Which merges win a tie is tested, and that a boundary between two steps gets a target if there's
  room. So is that a correction of whole steps changes only the targets.
- That printing doesn't crash is tested. It would stop before it printed a number that had overflowed.

src/model.tests also runs the whole command on small cases, and compares its answers with a separate
search of every cooling schedule and every choice of heating merges.

## Finding your way in the code

src/main.stet is the command. It reads the files with glass.stet and firing.stet, plans with
schedule.stet, and prints with report.stet or refusals.stet. A function's claims are at its top, and
the longer proofs are in src/proofs/. To add a note, give it a case and a function in notes.stet, and
say when it's due and how it reads in note_rules.stet. The tests of the whole command are in
src/command/, and test/run.sh tries the built program.
