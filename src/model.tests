// Compares what the command prints with a search of every schedule that a small controller could
// run. The search is written from the spec. It knows nothing of merging or rounding, and only asks
// whether each single degree is cooled safely. It reads and writes numbers with its own code.
import server/scenarios { CommandResult, run_command, write_file }
import ./main

type OneToThree = Int where 1 <= it <= 3
type OneToFive = Int where 1 <= it <= 5
type TwentiethsOfAnInch = Int where 4 <= it <= 7
type SmallTemperature = Int where 40 <= it <= 42
type SmallRate = Int where 3 <= it <= 22
type SmallHold = Int where 1 <= it <= 90

// The search counts in whole numbers. A grain is what 1 stands for in the file, the options and the
// schedule, so that those have fractions of every length.
table Grain | ten_thousandths: Int {
  whole     | 1_0000
  tenth     | 1000
  quarter   | 2500
  uneven    | 10_0205
  finest    | 1
}

data SmallStage { drop: OneToFive, rate: SmallRate }
type SmallStages = List<SmallStage> where 1 <= it.size <= 7

data World {
  thickness: TwentiethsOfAnInch,
  is_thickness_in_inches: Bool,
  is_reference_in_inches: Bool,
  is_fahrenheit: Bool,
  temperature_grain: Grain,
  rate_grain: Grain,
  anneal: SmallTemperature,
  stages: SmallStages,
  hold: SmallHold,
  segments: OneToFive,
  temperature_step: OneToThree,
  rate_step: OneToThree,
  steps_in_slowest_rate: OneToThree,
  hold_step: OneToFive,
}

const reference = 6
const fastest_rate = 20
const longest_hold = 103

// Every rate up to the fastest divides this, so all times are whole numbers of ticks.
const ticks_per_hour = 232_792_560

fn World.slowest_rate(self) -> Int { @steps_in_slowest_rate * @rate_step }

fn World.scale(self) -> Str {
  if @is_fahrenheit { "F" } else { "C" }
}

fn World.final_temperature(self) -> Int { @anneal - @stages.sum(stage => stage.drop) }

// Whether it's safe to cool from `degree` to one below it at this rate.
fn World.is_safe_at(self, degree: Int, rate: Int) -> Bool {
  var top = @anneal
  for stage in @stages {
    if top - stage.drop < degree <= top {
      return rate * @thickness * @thickness <= stage.rate * reference * reference
    }

    top -= stage.drop
  }

  true
}

fn World.allows_ramp(self, top: Int, bottom: Int, rate: Int) -> Bool {
  if bottom >= top or bottom % @temperature_step != 0 { return false }
  if rate % @rate_step != 0 or rate < @slowest_rate() or rate > fastest_rate { return false }
  for degree in bottom + 1..=top {
    if not @is_safe_at(degree, rate) { return false }
  }

  true
}

// The least time in which `ramps` ramps or fewer can finish the cooling from `top`.
fn World.least_ticks(self, top: Int, ramps: Int) -> Int? {
  if top <= @final_temperature() { return 0 }
  if ramps == 0 { return none }
  var times = List<Int>()
  for bottom in @final_temperature() - @temperature_step..top {
    for rate in reverse 1..=fastest_rate {
      if not @allows_ramp(top, bottom, rate) { continue }
      if @least_ticks(bottom, ramps - 1) is some(rest) {
        times.push((top - bottom) * ticks_per_hour / rate + rest)
      }

      break
    }
  }

  times.min()
}

fn World.shortest_hold(self) -> Int? {
  for minutes in 0..=longest_hold by @hold_step {
    if minutes * reference * reference >= @hold * @thickness * @thickness { return minutes }
  }

  none
}

fn decimal_text(ten_thousandths: Int) -> Text {
  fraction = (ten_thousandths % 1_0000).zero_pad(4)
  "{ten_thousandths / 1_0000}.{fraction}".trim_end_chars("0").trim_suffix(".")
}

fn Grain.write(self, count: Int) -> Text { decimal_text(count * @ten_thousandths) }

fn Grain.read(self, cell: Str) -> Int {
  for count in 0..100 {
    if @write(count) == cell { return count }
  }

  panic("a cell isn't a whole number of grains")
}

fn length_text(twentieths: Int, is_in_inches: Bool) -> Text {
  if is_in_inches {
    "{decimal_text(twentieths * 500)}in"
  } else {
    "{decimal_text(twentieths * 1_2700)}mm"
  }
}

fn time_text(minutes: Int) -> Text { "{minutes / 60}h{minutes % 60 / 10}{minutes % 10}m" }

fn World.thickness_text(self) -> Text { length_text(@thickness, @is_thickness_in_inches) }

fn World.run(self) -> CommandResult {
  var bottom = @anneal, file = """
    scale {@scale()}
    reference {length_text(reference, @is_reference_in_inches)}
    anneal {@temperature_grain.write(@anneal)}
    hold {@hold}m
    """
  for stage in @stages {
    bottom -= stage.drop
    file += "\ncool to {@temperature_grain.write(bottom)} at {@rate_grain.write(stage.rate)}"
  }

  write_file("glass", file)
  run_command(
    [
      "{@thickness_text()} glass --segments {@segments}",
      "--temperature-step {@temperature_grain.write(@temperature_step)}",
      "--rate-step {@rate_grain.write(@rate_step)}",
      "--slowest-rate {@rate_grain.write(@slowest_rate())}",
      "--fastest-rate {@rate_grain.write(fastest_rate)}",
      "--hold-step {@hold_step}m --longest-hold {longest_hold}m",
    ].join(" ")
  )
}

// The message that names every limit that's in the way.
fn World.refusal(self) -> Text {
  var text = "anneal: this controller can't safely anneal a piece {@thickness_text()} thick:\n"
  if @segments == 1 {
    text += "- It takes only 1 segment, but the piece needs one to hold and one to cool.\n"
  }

  if @shortest_hold() is none {
    longest = time_text(longest_hold - longest_hold % @hold_step)
    needed = time_text((@hold * @thickness * @thickness).ceil_div(reference * reference))
    text += "- Its longest hold is {longest}, but the piece needs {needed}.\n"
  }

  var top = @anneal
  for stage in @stages {
    if not @is_safe_at(top, @slowest_rate()) {
      span = "{@temperature_grain.write(top)} to {@temperature_grain.write(top - stage.drop)}"
      limit = stage.rate * @rate_grain.ten_thousandths * reference * reference / @thickness.pow(2)
      text += "- Its slowest rate is {@rate_grain.write(@slowest_rate())}°{@scale()}/h, but from "
      text += "{span}°{@scale()} the piece needs {decimal_text(limit)}°{@scale()}/h or slower.\n"
    }

    top -= stage.drop
  }

  text
}

fn World.degrees(self, count: Int) -> Text { "{@temperature_grain.write(count)}°{@scale()}" }

// The last notes of a schedule with these first and last targets.
fn World.warnings(self, first: Int, last: Int) -> List<Text> {
  reason = "to fit the controller's steps."
  var lines = List<Text>()
  if first != @anneal {
    lines.push("The hold is at {@degrees(first)}, not {@degrees(@anneal)}, {reason}")
  }

  if last != @final_temperature() {
    lines.push(
      "The last target is {@degrees(last)}, not {@degrees(@final_temperature())}, {reason}"
    )
  }

  if last * @temperature_grain.ten_thousandths > if @is_fahrenheit { 122_0000 } else { 50_0000 } {
    lines.push("The schedule ends at {@degrees(last)}. Nothing controls the cooling below that.")
  }

  if @thickness < reference {
    length = length_text(reference, @is_reference_in_inches)
    lines.push(
      "This piece is thinner than the {length} reference. Check that the figures scale down."
    )
  }

  lines
}

// Whether a cell such as 9h33m is within half a minute of the hold and these ticks.
fn World.is_nearest_minute(self, cell: Str, hold: Int, ticks: Int) -> Bool {
  (hours, some(minutes)) = cell.trim_suffix("m").cut('h') else return false
  shown = 60 * (hours.to_int() else return false) + (minutes.to_int() else return false)
  minute = ticks_per_hour * @rate_grain.ten_thousandths
  2 * ((shown - hold) * minute - 60 * ticks * @temperature_grain.ten_thousandths).abs() <= minute
}

fn compare(world: World) {
  start = world.anneal.round_up(world.temperature_step)
  printed = world.run()
  (some(hold), some(least)) = (
    world.shortest_hold(),
    world.least_ticks(start, world.segments - 1),
  ) else {
    expect printed == CommandResult { exit_code: 1, stderr: world.refusal() }
    return
  }

  expect (printed.exit_code, printed.stderr) == (0, "")
  rows =
    printed.stdout.lines().filter(line => line.starts_with(" ")).map(line => line.words().list())
  expect rows.size <= world.segments
  expect rows[0].join(" ")
    == "1 full {world.temperature_grain.write(start)} {time_text(hold)} {time_text(hold)}"
  var top = start, ticks = 0
  for index, row in rows[1..] {
    (rate, bottom) = (world.rate_grain.read(row[1]), world.temperature_grain.read(row[2]))
    expect row.size == 5 and row[0] == "{index + 2}" and row[3] == "-"
    expect world.allows_ramp(top, bottom, rate)
    ticks += (top - bottom) * ticks_per_hour / rate
    expect world.is_nearest_minute(row[4], hold, ticks)
    top = bottom
  }

  expect top <= world.final_temperature()
  expect ticks == least

  notes = printed.stdout.lines()[rows.size + 6..].map(line => "{line}")
  merge_notes = Int(printed.stdout.contains("\nStages were merged"))
  expect notes[merge_notes..] == world.warnings(start, top)
}

test "the printed schedule is the quickest safe one, and a refusal means that there's none" (
  world: World,
) with scenarios {
  scenarios.run(main.main, autostart: false, () => compare(world))
}

// Generated worlds often need no merge, so these all start with more stages than segments.
test "every order of three rates over five stages merges best" with scenarios {
  rates: List<SmallRate> = [4, 7, 18]
  drops: List<OneToFive> = [3, 1, 4, 1, 2]
  segments: OneToFive = each(3, 4, 5)
  temperature_step: OneToThree = each(1, 2)
  scenarios.run(
    main.main,
    autostart: false,
    () => for choice in 0..3.pow(5) {
      compare(World {
        thickness: 6,
        is_thickness_in_inches: choice % 2 == 0,
        is_reference_in_inches: false,
        is_fahrenheit: false,
        temperature_grain: Grain.all[choice % 5],
        rate_grain: Grain.all[choice / 5 % 5],
        anneal: 41,
        stages: List.filled_by(5, i => SmallStage {
          drop: drops[i],
          rate: rates[choice / 3.pow(i) % 3],
        }),
        hold: 10,
        segments,
        temperature_step,
        rate_step: 1,
        steps_in_slowest_rate: 1,
        hold_step: 1,
      })
    },
  )
}
