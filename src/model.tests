// Compares what the command prints with a search of every schedule that a small controller could
// run. The search is written from the spec. It knows nothing of merging or rounding, and only asks
// whether each single degree is cooled safely. It reads and writes numbers with its own code.
import server/scenarios { CommandResult, run_command, write_file }
import ./main

type OneToThree = Int where 1 <= it <= 3
type OneToFive = Int where 1 <= it <= 5
type TwentiethsOfAnInch = Int where 4 <= it <= 7
type SmallTemperature = Int where 40 <= it <= 42
type SmallRate = Int where 3 <= it <= 22
type SmallHold = Int where 1 <= it <= 90
type SmallCorrection = Int where -40 <= it <= 40

// The search counts in whole numbers. A grain is what 1 stands for in the file, the options and the
// schedule, so that those have fractions of every length.
table Grain | ten_thousandths: Int {
  whole     | 1_0000
  tenth     | 1000
  quarter   | 2500
  uneven    | 10_0205
  finest    | 1
}

data SmallStage { drop: OneToFive, rate: SmallRate }
type SmallStages = List<SmallStage> where 1 <= it.size <= 7

data World {
  thickness: TwentiethsOfAnInch,
  is_thickness_in_inches: Bool,
  is_reference_in_inches: Bool,
  is_fahrenheit: Bool,
  temperature_grain: Grain,
  rate_grain: Grain,
  anneal: SmallTemperature,
  stages: SmallStages,
  hold: SmallHold,
  segments: OneToFive,
  temperature_step: OneToThree,
  rate_step: OneToThree,
  steps_in_slowest_rate: OneToThree,
  hold_step: OneToFive,
  correction: SmallCorrection = 0,
}

const reference = 6
const fastest_rate = 20
const longest_hold = 103

// Every rate up to the fastest divides this, so all times are whole numbers of ticks.
const ticks_per_hour = 232_792_560

fn World.slowest_rate(self) -> Int { @steps_in_slowest_rate * @rate_step }

fn World.scale(self) -> Str {
  if @is_fahrenheit { "F" } else { "C" }
}

fn World.final_temperature(self) -> Int { @anneal - @stages.sum(stage => stage.drop) }

// The search is in real temperatures, and the controller's steps are in those that it shows.
fn World.shown(self, real: Int) -> Int { real + @correction }
fn World.is_on_a_step(self, real: Int) -> Bool { @shown(real) % @temperature_step == 0 }
fn World.target_cell(self, real: Int) -> Text { @temperature_grain.write(@shown(real)) }
fn World.real_target(self, cell: Str) -> Int { @temperature_grain.read(cell) - @correction }

fn World.hold_target(self) -> Int {
  var real: Int = @anneal
  while not @is_on_a_step(real) { real += 1 }
  real
}

// Whether it's safe to cool from `degree` to one below it at this rate.
fn World.is_safe_at(self, degree: Int, rate: Int) -> Bool {
  var top = @anneal
  for stage in @stages {
    if top - stage.drop < degree <= top {
      return rate * @thickness * @thickness <= stage.rate * reference * reference
    }

    top -= stage.drop
  }

  true
}

fn World.allows_ramp(self, top: Int, bottom: Int, rate: Int) -> Bool {
  if bottom >= top or not @is_on_a_step(bottom) or @shown(bottom) < 0 { return false }
  if rate % @rate_step != 0 or rate < @slowest_rate() or rate > fastest_rate { return false }
  for degree in bottom + 1..=top {
    if not @is_safe_at(degree, rate) { return false }
  }

  true
}

// The least time in which `ramps` ramps or fewer can finish the cooling from `top`.
fn World.least_ticks(self, top: Int, ramps: Int) -> Int? {
  if top <= @final_temperature() { return 0 }
  if ramps == 0 { return none }
  var times = List<Int>()
  for bottom in @final_temperature() - @temperature_step..top {
    for rate in reverse 1..=fastest_rate {
      if not @allows_ramp(top, bottom, rate) { continue }
      if @least_ticks(bottom, ramps - 1) is some(rest) {
        times.push((top - bottom) * ticks_per_hour / rate + rest)
      }

      break
    }
  }

  times.min()
}

fn World.shortest_hold(self) -> Int? {
  for minutes in 0..=longest_hold by @hold_step {
    if minutes * reference * reference >= @hold * @thickness * @thickness { return minutes }
  }

  none
}

fn decimal_text(ten_thousandths: Int) -> Text {
  fraction = (ten_thousandths % 1_0000).zero_pad(4)
  "{ten_thousandths / 1_0000}.{fraction}".trim_end_chars("0").trim_suffix(".")
}

fn Grain.write(self, count: Int) -> Text { decimal_text(count * @ten_thousandths) }

fn Grain.read(self, cell: Str) -> Int {
  for count in 0..100 {
    if @write(count) == cell { return count }
  }

  panic("a cell isn't a whole number of grains")
}

fn length_text(twentieths: Int, is_in_inches: Bool) -> Text {
  if is_in_inches {
    "{decimal_text(twentieths * 500)}in"
  } else {
    "{decimal_text(twentieths * 1_2700)}mm"
  }
}

fn time_text(minutes: Int) -> Text { "{minutes / 60}h{minutes % 60 / 10}{minutes % 10}m" }

fn World.thickness_text(self) -> Text { length_text(@thickness, @is_thickness_in_inches) }

fn World.run(self, segments: Int, more_options: [Text] = []) -> CommandResult {
  var bottom = @anneal, file = """
    scale {@scale()}
    reference {length_text(reference, @is_reference_in_inches)}
    anneal {@temperature_grain.write(@anneal)}
    hold {@hold}m
    """
  for stage in @stages {
    bottom -= stage.drop
    file += "\ncool to {@temperature_grain.write(bottom)} at {@rate_grain.write(stage.rate)}"
  }

  write_file("glass", file)
  var options: List<Text> = [
    "{@thickness_text()} glass --segments {segments}",
    "--temperature-step {@temperature_grain.write(@temperature_step)}",
    "--rate-step {@rate_grain.write(@rate_step)}",
    "--slowest-rate {@rate_grain.write(@slowest_rate())}",
    "--fastest-rate {@rate_grain.write(fastest_rate)}",
    "--hold-step {@hold_step}m --longest-hold {longest_hold}m",
  ]

  if @correction != 0 {
    options.push("--reads-{@direction()} {@temperature_grain.write(@correction.abs())}")
  }

  run_command((options + more_options).join(" "))
}

// What's printed in place of any schedule or refusal, if the correction is too large.
fn World.mistake(self) -> CommandResult? {
  limit = if @is_fahrenheit { 90 } else { 50 }
  if @correction.abs() * @temperature_grain.ten_thousandths <= limit * 1_0000 { return none }
  CommandResult {
    exit_code: 2,
    stderr: "anneal: --reads-{@direction()} can't be more than {limit}°{@scale()}. "
      + "Give the difference from the real temperature, not the reading.\n",
  }
}

// The message that names every limit that's in the way.
fn World.refusal(self) -> Text {
  var text = "anneal: this controller can't safely anneal a piece {@thickness_text()} thick:\n"
  if @segments == 1 {
    text += "- It takes only 1 segment, but the piece needs one to hold and one to cool.\n"
  }

  text + @annealing_obstacles() + @below_zero([@final_temperature()])
}

fn World.below_zero(self, targets: [Int]) -> Text {
  lowest = targets.filter(real => @shown(real) < 0).min() else return ""
  "- It reads {@correction_text()}, so the target for {@degrees(lowest)} would be below zero.\n"
}

fn World.annealing_obstacles(self) -> Text {
  var text = ""
  if @shortest_hold() is none {
    longest = time_text(longest_hold - longest_hold % @hold_step)
    needed = time_text((@hold * @thickness * @thickness).ceil_div(reference * reference))
    text += "- Its longest hold is {longest}, but the piece needs {needed}.\n"
  }

  var top = @anneal
  for stage in @stages {
    if not @is_safe_at(top, @slowest_rate()) {
      span = "{@temperature_grain.write(top)} to {@temperature_grain.write(top - stage.drop)}"
      limit = stage.rate * @rate_grain.ten_thousandths * reference * reference / @thickness.pow(2)
      text += "- Its slowest rate is {@rate_grain.write(@slowest_rate())}°{@scale()}/h, but from "
      text += "{span}°{@scale()} the piece needs {decimal_text(limit)}°{@scale()}/h or slower.\n"
    }

    top -= stage.drop
  }

  text
}

fn World.degrees(self, count: Int) -> Text { "{@temperature_grain.write(count)}°{@scale()}" }

fn World.reading(self, real: Int) -> Text { @degrees(@shown(real)) }

fn World.direction(self) -> Str {
  if @correction > 0 { "high" } else { "low" }
}

fn World.correction_text(self) -> Text { "{@degrees(@correction.abs())} {@direction()}" }

fn World.correction_notes(self) -> List<Text> {
  if @correction == 0 { return [] }
  ["Temperatures are as the controller reads them, {@correction_text()}."]
}

fn World.is_hot(self, real: Int) -> Bool {
  real * @temperature_grain.ten_thousandths > if @is_fahrenheit { 122_0000 } else { 50_0000 }
}

fn World.start_notes(self, start: Int) -> List<Text> {
  [
    "Segment 1 is for glass that's already at {@reading(start)} or hotter.",
    "Don't heat cold glass with it.",
  ]
}

// The last notes of a schedule with these first and last targets.
fn World.warnings(self, first: Int, last: Int) -> List<Text> {
  reason = "to fit the controller's steps."
  var lines = List<Text>()
  if first != @anneal {
    lines.push("The hold is at {@reading(first)}, not {@reading(@anneal)}, {reason}")
  }

  if last != @final_temperature() {
    lines.push(
      "The last target is {@reading(last)}, not {@reading(@final_temperature())}, {reason}"
    )
  }

  if @is_hot(last) {
    lines.push("The schedule ends at {@reading(last)}. Nothing controls the cooling below that.")
  }

  if @thickness < reference {
    length = length_text(reference, @is_reference_in_inches)
    lines.push(
      "This piece is thinner than the {length} reference. Check that the figures scale down."
    )
  }

  lines
}

// Whether a cell such as 9h33m is within half a minute of the hold and these ticks.
fn World.is_nearest_minute(self, cell: Str, hold: Int, ticks: Int) -> Bool {
  (hours, some(minutes)) = cell.trim_suffix("m").cut('h') else return false
  shown = 60 * (hours.to_int() else return false) + (minutes.to_int() else return false)
  minute = ticks_per_hour * @rate_grain.ten_thousandths
  2 * ((shown - hold) * minute - 60 * ticks * @temperature_grain.ten_thousandths).abs() <= minute
}

// The cells of each segment's line.
fn rows_of(printed: CommandResult) -> List<List<Text>> {
  lines = printed.stdout.lines().filter(line => line.starts_with(" "))
  lines.map(line => line.words().map(word => "{word}"))
}

// The notes follow the title, a blank line, the headings, the rows and another blank line.
fn notes_of(printed: CommandResult) -> List<Text> {
  printed.stdout.lines()[rows_of(printed).size + 4..].map(line => "{line}")
}

fn compare(world: World) {
  start = world.hold_target()
  printed = world.run(world.segments)
  if world.mistake() is some(mistake) {
    expect printed == mistake
    return
  }

  (some(hold), some(least)) = (
    world.shortest_hold(),
    world.least_ticks(start, world.segments - 1),
  ) else {
    expect printed == CommandResult { exit_code: 1, stderr: world.refusal() }
    return
  }

  expect (printed.exit_code, printed.stderr) == (0, "")
  rows = rows_of(printed)
  expect rows.size <= world.segments
  expect rows[0].join(" ")
    == "1 full {world.target_cell(start)} {time_text(hold)} {time_text(hold)}"
  var top = start, ticks = 0
  for index, row in rows[1..] {
    (rate, bottom) = (world.rate_grain.read(row[1]), world.real_target(row[2]))
    expect row.size == 5 and row[0] == "{index + 2}" and row[3] == "-"
    expect world.allows_ramp(top, bottom, rate)
    ticks += (top - bottom) * ticks_per_hour / rate
    expect world.is_nearest_minute(row[4], hold, ticks)
    top = bottom
  }

  expect top <= world.final_temperature()
  expect ticks == least

  notes = notes_of(printed)
  opening = world.correction_notes() + world.start_notes(start)
  expect notes[..opening.size] == opening
  merge_notes = Int(printed.stdout.contains("\nStages were merged"))
  expect notes[opening.size + merge_notes..] == world.warnings(start, top)
}

test "the printed schedule is the quickest safe one, and a refusal means that there's none" (
  world: World,
) with scenarios {
  scenarios.run(main.main, autostart: false, () => {
    compare(World { ..world, correction: 0 })
    compare(world)
  })
}

// Generated worlds often need no merge, so these all start with more stages than segments.
test "every order of three rates over five stages merges best" with scenarios {
  rates: List<SmallRate> = [4, 7, 18]
  drops: List<OneToFive> = [3, 1, 4, 1, 2]
  segments: OneToFive = each(3, 4, 5)
  temperature_step: OneToThree = each(1, 2)
  scenarios.run(
    main.main,
    autostart: false,
    () => for choice in 0..3.pow(5) {
      compare(World {
        thickness: 6,
        is_thickness_in_inches: choice % 2 == 0,
        is_reference_in_inches: false,
        is_fahrenheit: false,
        temperature_grain: Grain.all[choice % 5],
        rate_grain: Grain.all[choice / 5 % 5],
        anneal: 41,
        stages: List.filled_by(5, i => SmallStage {
          drop: drops[i],
          rate: rates[choice / 3.pow(i) % 3],
        }),
        hold: 10,
        segments,
        temperature_step,
        rate_step: 1,
        steps_in_slowest_rate: 1,
        hold_step: 1,
      })
    },
  )
}

// The rest of this file does the same for a whole firing, by trying every choice of heating merges
// with the quickest cooling that fits beside it.

type OneToNine = Int where 1 <= it <= 9
type SmallHeats = List<SmallHeat> where 1 <= it.size <= 5

// Its rise and its hold are counted in the controller's steps.
data SmallHeat { rise: OneToThree, rate: SmallRate, hold: OneToThree? }

// These may spoil a firing whose targets and holds would all be on the steps.
type Flaw = target_off_steps | hold_off_steps | hold_too_long

data SmallFiring {
  reference: TwentiethsOfAnInch,
  heats: SmallHeats,
  steps_above_hold: Int where 0 <= it <= 4,
  start_above_step: Int where 0 <= it <= 2,
  flaw: Flaw?,
  segments: OneToNine,
}

data Heat { bottom: Int, top: Int, rate: Int, hold: Int? }

// The stages that the file has.
fn SmallFiring.stages(self, world: World) -> List<Heat> {
  step = world.temperature_step
  var stages = List<Heat>(), top = world.hold_target() + @steps_above_hold * step
  for heat in reverse @heats {
    bottom = top - heat.rise * step
    if bottom < 0 { break }
    hold = heat.hold.map(steps => steps * world.hold_step)
    stages.insert(0, Heat { bottom, top, rate: heat.rate, hold })
    top = bottom
  }

  stages[0].bottom += @start_above_step % step
  match @flaw {
    some(:target_off_steps) => stages[stages.size - 1].top += 1
    some(:hold_off_steps) => stages[0].hold = world.hold_step + 1
    some(:hold_too_long) => stages[0].hold = longest_hold + 1
    none => {}
  }

  stages
}

fn SmallFiring.run(self, world: World) -> CommandResult {
  stages = @stages(world)
  var file = """
    scale {world.scale()}
    reference {length_text(@reference, world.is_thickness_in_inches)}
    start {world.temperature_grain.write(stages[0].bottom)}
    """
  for stage in stages {
    file += "\nheat to {world.temperature_grain.write(stage.top)} at {world.rate_grain.write(stage.rate)}"
    if stage.hold is some(minutes) { file += " hold {minutes}m" }
  }

  write_file("firing", file)
  world.run(@segments, ["--firing firing"])
}

// The stage's limit for this piece, if `unit` is what 1 stands for.
fn SmallFiring.limit(self, world: World, stage: Heat, unit: Int = 1) -> Int {
  if stage.bottom >= world.anneal or world.thickness <= @reference { return stage.rate * unit }
  stage.rate * unit * @reference.pow(2) / world.thickness.pow(2)
}

// The segments, if each stage whose bit is set in `merges` merges with the next. It's none if one
// of those has a hold.
fn SmallFiring.merged(self, world: World, merges: Int) -> List<Heat>? {
  var segments = List<Heat>(), open: Heat? = none
  for index, stage in @stages(world) {
    limit = min(@limit(world, stage), open?.rate else fastest_rate)
    segment = Heat {
      ..stage,
      bottom: open?.bottom else stage.bottom,
      rate: limit - limit % world.rate_step,
    }

    if merges / 2.pow(index) % 2 == 0 {
      segments.push(segment)
      open = none
    } else if stage.hold is none {
      open = segment
    } else {
      return none
    }
  }

  segments
}

fn SmallFiring.choices(self, world: World) -> List<List<Heat>> {
  var choices = List<List<Heat>>()
  for merges in 0..2.pow(@stages(world).size - 1) {
    if @merged(world, merges) is some(segments) { choices.push(segments) }
  }

  choices
}

fn SmallFiring.full_segments(self, world: World) -> Int {
  last = @stages(world).last() else panic("a firing has a stage")
  Int(last.hold is not none or last.top != world.hold_target())
}

fn SmallFiring.obstacles(self, world: World) -> Text {
  var text = ""
  fewest = @choices(world).map(segments => segments.size).min() else panic("no merges is a choice")
  needed = fewest + @full_segments(world) + 1
  if @segments < needed {
    text += "- It takes only {@segments} segment{if @segments == 1 { "" } else { "s" }}, but the "
    text += "firing needs {needed} segments, even with every merge.\n"
  }

  per_hour = "°{world.scale()}/h"
  longest = longest_hold - longest_hold % world.hold_step
  for stage in @stages(world) {
    top = world.degrees(stage.top)
    if @limit(world, stage) < world.slowest_rate() {
      limit = @limit(world, stage, world.rate_grain.ten_thousandths)
      text += "- Its slowest rate is {world.rate_grain.write(world.slowest_rate())}{per_hour}, but "
      text += "heating from {world.temperature_grain.write(stage.bottom)} to {top} the piece needs "
      text += if limit == 0 {
        "less than 0.0001{per_hour}.\n"
      } else {
        "{decimal_text(limit)}{per_hour} or slower.\n"
      }
    }

    if not world.is_on_a_step(stage.top) {
      text += "- Its targets are multiples of {world.degrees(world.temperature_step)}"
      if not world.is_on_a_step(0) { text += " and it reads {world.correction_text()}" }
      text += ", but the firing heats to {top}.\n"
    }

    minutes = stage.hold else continue
    but = "but the firing holds for {time_text(minutes)} at {top}.\n"
    if minutes % world.hold_step != 0 {
      text += "- Its holds are multiples of {time_text(world.hold_step)}, {but}"
    }

    if minutes > longest { text += "- Its longest hold is {time_text(longest)}, {but}" }
  }

  targets = @stages(world).map(stage => stage.top) + [world.final_temperature()]
  text + world.annealing_obstacles() + world.below_zero(targets)
}

fn heating_ticks(segments: [Heat]) -> Int {
  segments.sum(segment => (segment.top - segment.bottom) * ticks_per_hour / segment.rate)
}

// The time that the segments take above the annealing temperature, added up a degree at a time.
fn World.hot_ticks(self, segments: [Heat]) -> Int {
  var ticks = 0
  for segment in segments {
    for degree in segment.bottom..segment.top {
      if degree >= @anneal { ticks += ticks_per_hour / segment.rate }
    }
  }

  ticks
}

fn World.shaping_notes(self, merged: [Heat], unmerged: [Heat]) -> List<Text> {
  added = 60 * (@hot_ticks(merged) - @hot_ticks(unmerged)) * @temperature_grain.ten_thousandths
  minute = ticks_per_hour * @rate_grain.ten_thousandths
  minutes = added / minute + Int(2 * (added % minute) >= minute)
  if minutes < 15 { return [] }
  longer = "above {@reading(@anneal)} for {time_text(minutes)} longer"
  ["Merging keeps the glass {longer}, which may change its shape."]
}

// How a firing uses its segments. `full` is 1 if the annealing hold has its own, and otherwise 0.
data Layout { heating: List<Heat>, full: Int, ramps: Int }

fn Layout.hold_segment(self) -> Int { @heating.size + @full }
fn Layout.segment_count(self) -> Int { @hold_segment() + @ramps }

// The time of the heating and of the quickest cooling, without the holds.
fn Layout.ticks(self, world: World) -> Int {
  cooling = world.least_ticks(world.hold_target(), @ramps) else panic("there were no obstacles")
  heating_ticks(@heating) + cooling
}

// The least of these is the one to print: the quickest, then the one that leaves the most segments
// for the cooling, and then for the heating after each hold from the last back, and then the one
// whose later segments start latest.
fn Layout.rank(self, world: World) -> List<Int> {
  var rank: List<Int> = [@ticks(world), @heating.size]
  for index, segment in reverse @heating {
    if segment.hold is not none { rank.push(index) }
  }

  rank + @heating.reversed().map(segment => -segment.bottom)
}

// The cooling is taken from a run with no firing, which `compare` checks.
fn SmallFiring.unmerged_layout(self, world: World) -> Layout {
  ramps = rows_of(world.run(99)).size - 1
  Layout { heating: @choices(world)[0], full: @full_segments(world), ramps }
}

fn SmallFiring.best_layout(self, world: World, unmerged: Layout) -> Layout {
  room = min(@segments, unmerged.segment_count()) - unmerged.full
  layouts = @choices(world)
    .map(heating => Layout { heating, full: unmerged.full, ramps: room - heating.size })
  fitting = layouts.filter(layout => 1 <= layout.ramps <= unmerged.ramps)
  fitting.min_by(layout => layout.rank(world)) else panic("there were no obstacles")
}

// Checks every cell but Elapsed. Those from the annealing hold on are as in a run with no firing.
fn check_segments(rows: [List<Text>], world: World, best: Layout) {
  var expected = List<List<Text>>()
  for segment in best.heating {
    hold = segment.hold.map(time => time_text(time)) else "-"
    expected.push([world.rate_grain.write(segment.rate), world.target_cell(segment.top), hold])
  }

  annealing = rows_of(world.run(1 + best.ramps))
  if best.full == 1 {
    expected.push(annealing[0][1..4])
  } else {
    expected[best.heating.size - 1][2] = annealing[0][3]
  }

  for row in annealing[1..] { expected.push(row[1..4]) }

  expect rows.size == best.segment_count()
  for index, row in rows {
    expect row.size == 5 and row[0] == "{index + 1}" and row[1..4] == expected[index]
  }
}

// Checks Elapsed, and that the printed segments take the least time.
fn check_times(rows: [List<Text>], world: World, best: Layout) {
  var ticks = 0, minutes = 0, top = world.hold_target()
  for index, row in rows {
    if best.heating.get(index) is some(segment) {
      ticks += heating_ticks([segment])
      minutes += segment.hold else 0
    }

    if index + 1 == best.hold_segment() {
      minutes += world.shortest_hold() else panic("there were no obstacles")
    }

    if index >= best.hold_segment() {
      bottom = world.real_target(row[2])
      ticks += (top - bottom) * ticks_per_hour / world.rate_grain.read(row[1])
      top = bottom
    }

    expect world.is_nearest_minute(row[4], minutes, ticks)
  }

  expect ticks == best.ticks(world)
}

fn check_notes(printed: CommandResult, world: World, best: Layout, unmerged: Layout) {
  notes = notes_of(printed)
  var expected = world.correction_notes()
  start = unmerged.heating[0].bottom
  if world.is_hot(start) { expected += world.start_notes(start) }
  expected.push("Segment {best.hold_segment()} is the annealing hold.")
  if best.full == 1 { expected.push("Elapsed leaves out the drop to it.") }
  size = best.segment_count()
  if size < unmerged.segment_count() {
    added = notes[expected.size].cut_last(' ').1 else panic("the note has words")
    added_ticks = best.ticks(world) - unmerged.ticks(world)
    expect world.is_nearest_minute(added.trim_suffix("."), 0, added_ticks)
    expected.push(
      "Stages were merged at the slower rate to fit {size} segments, which adds {added}"
    )
    expected += world.shaping_notes(best.heating, unmerged.heating)
  }

  last_target = world.real_target(rows_of(printed)[size - 1][2])
  expect notes == expected + world.warnings(world.hold_target(), last_target)
}

fn SmallFiring.refusal(self, world: World) -> CommandResult? {
  obstacles = @obstacles(world)
  if obstacles.is_empty() { return none }
  heading = "anneal: this controller can't safely fire a piece {world.thickness_text()} thick:"
  CommandResult { exit_code: 1, stderr: "{heading}\n{obstacles}" }
}

fn compare_firing(world: World, firing: SmallFiring) {
  printed = firing.run(world)
  if (world.mistake() else firing.refusal(world)) is some(failure) {
    expect printed == failure
    return
  }

  expect (printed.exit_code, printed.stderr) == (0, "")
  expect printed.stdout.lines()[0] == "Firing schedule for a piece {world.thickness_text()} thick"

  unmerged = firing.unmerged_layout(world)
  best = firing.best_layout(world, unmerged)
  rows = rows_of(printed)
  check_segments(rows, world, best)
  check_times(rows, world, best)
  check_notes(printed, world, best, unmerged)
}

test "a whole firing has the quickest merges, and is refused only for the listed reasons" (
  world: World,
  firing: SmallFiring,
) with scenarios {
  // The search of the cooling is too slow for many stages that all have a segment.
  shorter = World { ..world, stages: world.stages.first_items(3) }
  scenarios.run(main.main, autostart: false, () => {
    compare_firing(World { ..shorter, correction: 0 }, firing)
    compare_firing(shorter, firing)
  })
}

// Generated firings are often refused or have segments to spare, so these can all be run, and are
// tried with each count of segments that could make them merge.
test "a merged firing says how much longer it keeps the glass hot, from 15 minutes up" (
  drawn: World,
  firing: SmallFiring,
) with scenarios {
  world = World {
    ..drawn,
    rate_grain: drawn.temperature_grain,
    stages: drawn.stages.first_items(1),
    hold: 10,
    rate_step: 1,
    steps_in_slowest_rate: 1,
    correction: drawn.correction % 5,
  }

  scenarios.run(
    main.main,
    autostart: false,
    () => for segments in 2..=firing.heats.size + 1 {
      compare_firing(world, SmallFiring { ..firing, flaw: none, segments })
    },
  )
}

fn compare_with_uncorrected(world: World, corrected: CommandResult, plain: CommandResult) {
  if world.mistake() is some(mistake) {
    expect corrected == mistake
    return
  }

  if corrected.stderr.contains("below zero") {
    expect corrected.stderr.starts_with(plain.stderr)
    return
  }

  var rows = rows_of(plain)
  for edit row in rows {
    row[2] = world.target_cell(world.temperature_grain.read(row[2]))
  }

  expect (rows_of(corrected), corrected.stderr) == (rows, plain.stderr)
}

test "a correction of whole steps changes no rate, hold, merge, time or old reason to refuse" (
  drawn: World,
  firing: SmallFiring,
) with scenarios {
  world = World {
    ..drawn,
    correction: drawn.correction - drawn.correction % drawn.temperature_step,
  }

  plain = World { ..drawn, correction: 0 }
  scenarios.run(main.main, autostart: false, () => {
    compare_with_uncorrected(world, world.run(world.segments), plain.run(world.segments))
    compare_with_uncorrected(world, firing.run(world), firing.run(plain))
  })
}

// Equal spans and just two rates make many ties.
test "every order of two rates over the heating and the cooling merges best" with scenarios {
  rates: List<SmallRate> = [6, 12]
  segments: OneToNine = each(4, 5, 6, 7, 8)
  held_stage = each(1, 2, 4)
  scenarios.run(
    main.main,
    autostart: false,
    () => for choice in 0..2.pow(8) {
      world = World {
        thickness: 6,
        is_thickness_in_inches: false,
        is_reference_in_inches: false,
        is_fahrenheit: false,
        temperature_grain: :whole,
        rate_grain: :whole,
        anneal: 41,
        stages: List.filled_by(3, i => SmallStage { drop: 2, rate: rates[choice / 2.pow(i) % 2] }),
        hold: 10,
        segments: 1,
        temperature_step: 2,
        rate_step: 1,
        steps_in_slowest_rate: 1,
        hold_step: 1,
      }

      heats = List.filled_by(5, i => SmallHeat {
        rise: 1,
        rate: rates[choice / 2.pow(3 + i) % 2],
        hold: if i == held_stage { 3 } else { none },
      })

      compare_firing(world, SmallFiring {
        reference: 6,
        heats,
        steps_above_hold: choice % 3,
        start_above_step: 0,
        flaw: none,
        segments,
      })
    },
  )
}
