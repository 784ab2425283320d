// What a kiln controller accepts, and rounding to its steps.
import ./corrections { Correction }
import ./units { Degrees, Hold, Rate, Temperature }

pub type SegmentCount = Int where it >= 1
pub type TemperatureStep = Degrees where 0 < it <= 1_000_000

// A real temperature whose reading is on the controller's steps. Rounding can take it past either
// end of a Temperature's range.
pub type Target = Degrees where -1_000_000 <= it <= 2_000_000

// The steps count from the zero that the controller shows. `correction`, `fastest_rate` and
// `longest_hold` needn't be on a step.
pub data Controller {
  segments: SegmentCount,
  temperature_step: TemperatureStep,
  rate_step: Rate,
  slowest_rate: Rate,
  fastest_rate: Rate,
  hold_step: Hold,
  longest_hold: Hold,
  correction: Correction = 0,
} where slowest_rate.units % rate_step.units == 0, slowest_rate <= fastest_rate

pub spec fn Controller.takes_target(self, target: Degrees) -> Bool {
  (target.units + @correction.units) % @temperature_step.units == 0
}

pub spec fn Controller.reads_below_zero(self, real: Degrees) -> Bool {
  real.units + @correction.units < 0
}

pub spec fn Controller.takes_rate(self, rate_units: Int) -> Bool {
  rate_units % @rate_step.units == 0 and @slowest_rate.units <= rate_units <= @fastest_rate.units
}

pub spec fn Controller.takes_hold(self, minutes: Int) -> Bool {
  minutes % @hold_step.minutes == 0 and 0 < minutes <= @longest_hold.minutes
}

// What the controller shows when the kiln is really at this temperature.
pub fn Controller.reading(self, real: Target) -> Degrees { real + @correction }

pub fn Controller.target_at_most(self, temperature: Temperature) -> Target {
  claim @takes_target(result) and result <= temperature < result + @temperature_step

  step = @temperature_step.units
  Degrees.units(@reading(temperature).units.floor_div(step) * step) - @correction
}

pub fn Controller.target_at_least(self, temperature: Temperature) -> Target {
  claim @takes_target(result) and result - @temperature_step < temperature <= result

  step = @temperature_step.units
  Degrees.units(@reading(temperature).units.ceil_div(step) * step) - @correction
}

// The controller's fastest rate that isn't over the limit, or none if it can't go that slowly.
pub fn Controller.rate_at_most(self, limit_units: i128) -> Rate? {
  claim (result is none) == (limit_units < @slowest_rate.units)
  claim if result is some(rate) {
    @takes_rate(rate.units)
      and rate.units <= limit_units
      and rate.units + @rate_step.units > min(limit_units, @fastest_rate.units)
  }

  if limit_units < @slowest_rate.units { return none }
  step = @rate_step.units
  capped = Int(min(limit_units, i128(@fastest_rate.units)))
  units.DegreesPerHour.units(capped / step * step)
}

// The longest hold that's on a step. It's 0 if the step itself is too long.
pub fn Controller.longest_minutes(self) -> Int {
  claim result == 0 or @takes_hold(result)
  claim every minutes: Int {
    if @takes_hold(minutes) { minutes <= result }
  }

  @longest_hold.minutes / @hold_step.minutes * @hold_step.minutes
}

// The controller's shortest hold that lasts this long, or none if it can't hold that long.
pub fn Controller.hold_at_least(self, minutes: i128) -> Hold? {
  require minutes >= 1

  claim (result is none) == (minutes > @longest_minutes())
  claim if result is some(hold) {
    @takes_hold(hold.minutes) and hold.minutes - @hold_step.minutes < minutes <= hold.minutes
  }

  if minutes > @longest_minutes() { return none }
  step = @hold_step.minutes
  Hold { minutes: Int(minutes).ceil_div(step) * step }
}

// Whatever the steps are, a controller that reads higher is never given a lower number to key in.
pub proof fn rounding_never_reverses_a_correction(
  lower: Controller,
  higher: Controller,
  real: Temperature,
) {
  require lower.temperature_step == higher.temperature_step, lower.correction <= higher.correction

  claim lower.reading(lower.target_at_most(real)) <= higher.reading(higher.target_at_most(real))
  claim lower.reading(lower.target_at_least(real)) <= higher.reading(higher.target_at_least(real))
}
