// Compares the printed schedule with a search of every schedule that a small controller could run.
// The search is written from the spec. It knows nothing of merging or rounding, and only asks
// whether each single degree is cooled safely.
import ./controller { Controller }
import ./glass
import ./piece { Piece }
import ./report
import ./schedule
import ./units { Hold, Thickness }

type OneToThree = Int where 1 <= it <= 3
type OneToFive = Int where 1 <= it <= 5
type Millimeters = Int where 4 <= it <= 7
type SmallRate = Int where 3 <= it <= 22
type SmallHold = Int where 1 <= it <= 30

data SmallStage { drop: OneToFive, rate: SmallRate }
type SmallStages = List<SmallStage> where 1 <= it.size <= 7

data World {
  thickness: Millimeters,
  stages: SmallStages,
  hold: SmallHold,
  segments: OneToFive,
  temperature_step: OneToThree,
  rate_step: OneToThree,
  hold_step: OneToFive,
}

const reference = 6
const anneal = 41
const fastest_rate = 20
const longest_hold = 33

// Every rate up to the fastest divides this, so all times are whole numbers of ticks.
const ticks_per_hour = 232_792_560

fn World.final_temperature(self) -> Int { anneal - @stages.sum(stage => stage.drop) }

// Whether it's safe to cool from `degree` to one below it at this rate.
fn World.is_safe_at(self, degree: Int, rate: Int) -> Bool {
  var top = anneal
  for stage in @stages {
    if top - stage.drop < degree <= top {
      return rate * @thickness * @thickness <= stage.rate * reference * reference
    }

    top -= stage.drop
  }

  true
}

fn World.allows_ramp(self, top: Int, bottom: Int, rate: Int) -> Bool {
  if bottom >= top or bottom % @temperature_step != 0 { return false }
  if rate % @rate_step != 0 or rate > fastest_rate { return false }
  for degree in bottom + 1..=top {
    if not @is_safe_at(degree, rate) { return false }
  }

  true
}

// The least time in which `ramps` ramps or fewer can finish the cooling from `top`.
fn World.least_ticks(self, top: Int, ramps: Int) -> Int? {
  if top <= @final_temperature() { return 0 }
  if ramps == 0 { return none }
  var times = List<Int>()
  for bottom in @final_temperature() - @temperature_step..top {
    for rate in reverse 1..=fastest_rate {
      if not @allows_ramp(top, bottom, rate) { continue }
      if @least_ticks(bottom, ramps - 1) is some(rest) {
        times.push((top - bottom) * ticks_per_hour / rate + rest)
      }

      break
    }
  }

  times.min()
}

fn World.shortest_hold(self) -> Int? {
  for minutes in 0..=longest_hold by @hold_step {
    if minutes * reference * reference >= @hold * @thickness * @thickness { return minutes }
  }

  none
}

// The cells of the table that the program prints, or none if it refuses.
fn World.printed_rows(self) -> List<List<Text>>? {
  var file = "scale C\nreference {reference}mm\nanneal {anneal}\nhold {@hold}m\n", bottom = anneal
  for stage in @stages {
    bottom -= stage.drop
    file += "cool to {bottom} at {stage.rate}\n"
  }

  work = Piece {
    glass: glass.parse(file),
    thickness: Thickness { amount: units.Amount(@thickness), unit: :millimeter },
  }

  kiln = Controller {
    segments: @segments,
    temperature_step: units.Degrees(@temperature_step),
    rate_step: units.DegreesPerHour(@rate_step),
    slowest_rate: units.DegreesPerHour(@rate_step),
    fastest_rate: units.DegreesPerHour(fastest_rate),
    hold_step: Hold { minutes: @hold_step },
    longest_hold: Hold { minutes: longest_hold },
  }

  planned = schedule.plan(work, kiln) catch _ { return none }
  text = report.schedule_text(planned, work)
  text.lines()
    .filter(line => line.starts_with(" "))
    .map(line => line.words().map(word => Text(word)))
}

fn number(cell: Str) -> Int { cell.to_int() else panic("a cell isn't a whole number") }

fn compare(world: World) {
  start = anneal.round_up(world.temperature_step)
  printed = world.printed_rows()
  (some(hold), some(least)) = (
    world.shortest_hold(),
    world.least_ticks(start, world.segments - 1),
  ) else {
    expect printed is none
    return
  }

  rows = printed else panic("it refused, though there's a safe schedule")
  expect rows.size <= world.segments
  expect rows[0][..4].join(" ") == "1 full {start} 0h{hold.zero_pad(2)}m"
  var top = start, ticks = 0
  for row in rows[1..] {
    (rate, bottom) = (number(row[1]), number(row[2]))
    expect world.allows_ramp(top, bottom, rate)
    ticks += (top - bottom) * ticks_per_hour / rate
    top = bottom
  }

  expect top <= world.final_temperature()
  expect ticks == least
}

test "the printed schedule is the quickest safe one, and a refusal means that there's none" (
  world: World,
) {
  compare(world)
}

// Generated worlds often need no merge, so these all start with more stages than segments.
test "every order of three rates over five stages merges best" {
  rates: List<SmallRate> = [4, 7, 18]
  drops: List<OneToFive> = [3, 1, 4, 1, 2]
  segments: OneToFive = each(3, 4, 5)
  temperature_step: OneToThree = each(1, 2)
  for choice in 0..3.pow(5) {
    compare(World {
      thickness: 6,
      stages: List.filled_by(5, i => SmallStage {
        drop: drops[i],
        rate: rates[choice / 3.pow(i) % 3],
      }),
      hold: 10,
      segments,
      temperature_step,
      rate_step: 1,
      hold_step: 1,
    })
  }
}
