// The times that are only shown. Nobody keys them in, and nothing is decided by them, so floats
// will do.
import ./firing { HeatingStage }
import ./ramps { Ramp }
import ./schedule { Schedule }
import ./units { Degrees, Rate, minutes_text }

pub fn heating_minutes(stage: HeatingStage) -> F64 {
  minutes_taken(stage.top - stage.bottom, stage.rate)
}

pub fn cooling_minutes(ramp: Ramp) -> F64 { minutes_taken(ramp.top - ramp.bottom, ramp.rate) }

fn minutes_taken(span: Degrees, rate: Rate) -> F64 { 60.0 * F64(span) / F64(rate) }

pub fn minutes_added_by_merging(planned: Schedule) -> F64 {
  to_heating = planned.heating.sum(heating_minutes) - planned.unmerged_heating.sum(heating_minutes)
  to_cooling = planned.cooling.sum(cooling_minutes) - planned.unmerged_cooling.sum(cooling_minutes)

  // Merging never saves time, but over many thousands of ramps, rounding could make it seem to.
  max(to_heating + to_cooling, 0.0)
}

pub fn text(minutes: F64) -> Text {
  minutes_text(minutes.round().to_int() else panic("the slowest schedule takes under 2^53 minutes"))
}
