// What a piece of a given thickness needs: holds grow with the square of its thickness, and rates
// shrink by the same factor.
import ./firing { Firing, HeatingStage }
import ./glass { Glass, Stage }
import ./units { Temperature, Thickness }

// Without a firing, the glass is already hot.
pub data Piece { glass: Glass, thickness: Thickness, firing: Firing? = none }
  where firing is not some(given) or given.top_temperature() >= glass.annealing_temperature()

pub fn Piece.heating_stages(self) -> [HeatingStage] {
  if @firing is some(given) { given.stages } else { [] }
}

// The coolest temperature that a stage ends at. A firing's start isn't a target.
pub fn Piece.lowest_target(self) -> Temperature {
  final = @glass.final_temperature()
  if @heating_stages().first() is some(first) { min(first.top, final) } else { final }
}

// These five state the rule for the claims, with no division and so no rounding. They share no
// code with the functions that they check.
pub spec fn exact_length(thickness: Thickness) -> Int {
  thickness.amount.units * if thickness.unit is :inch { 254 } else { 10 }
}

spec fn exact_square(thickness: Thickness) -> Int {
  length = exact_length(thickness)
  length * length
}

pub spec fn Piece.is_safe_rate(self, stage: Stage, rate_units: Int) -> Bool {
  rate_units * exact_square(@thickness) <= stage.rate.units * exact_square(@glass.reference)
}

pub spec fn Piece.is_safe_heating(self, stage: HeatingStage, rate_units: Int) -> Bool {
  rate_units <= stage.rate.units
    and if @firing is some(given) and stage.bottom < @glass.stages[0].top {
      rate_units * exact_square(@thickness) <= stage.rate.units * exact_square(given.reference)
    }
}

pub spec fn Piece.is_long_enough(self, minutes: Int) -> Bool {
  minutes * exact_square(@glass.reference) >= @glass.hold.minutes * exact_square(@thickness)
}

// The fastest safe rate for a stage, rounded down to a whole number of a Rate's units. For an
// extreme thickness it can be 0, or too large to be a Rate.
pub fn Piece.safe_rate_units(self, stage: Stage) -> i128 {
  claim result >= 0
  claim every rate_units: Int { @is_safe_rate(stage, rate_units) == (rate_units <= result) }

  i128(stage.rate.units) * @glass.reference.squared() / @thickness.squared()
}

// The same for a heating stage. Only glass that's below its annealing temperature can crack, and
// a thin piece is never heated faster than the file says.
pub fn Piece.safe_heating_units(self, stage: HeatingStage) -> i128 {
  claim result >= 0
  claim every rate_units: Int {
    @is_safe_heating(stage, rate_units) == (rate_units <= result)
  }

  written = i128(stage.rate.units)
  if @firing is some(given) and stage.bottom < @glass.annealing_temperature() {
    min(written * given.reference.squared() / @thickness.squared(), written)
  } else {
    written
  }
}

// The shortest safe hold, rounded up to a whole minute.
pub fn Piece.needed_minutes(self) -> i128 {
  claim result >= 1
  claim every minutes: Int { @is_long_enough(minutes) == (minutes >= result) }

  reference = @glass.reference.squared()
  (i128(@glass.hold.minutes) * @thickness.squared() + reference - 1) / reference
}

pub fn Piece.is_thinner_than_reference(self) -> Bool {
  claim result == (exact_length(@thickness) < exact_length(@glass.reference))

  @thickness.length() < @glass.reference.length()
}

// Whatever the formula is, getting this backward would crack the thickest and costliest pieces.
pub proof fn thicker_is_never_rushed(thin: Piece, thick: Piece, stage: Stage) {
  require thin.glass == thick.glass
  require thin.thickness.unit == thick.thickness.unit
  require thin.thickness.amount <= thick.thickness.amount

  claim thick.safe_rate_units(stage) <= thin.safe_rate_units(stage)
  claim thick.needed_minutes() >= thin.needed_minutes()

  // What's safe for the thick piece is safe for the thin one, and so is within its limits.
  spec rate = thick.safe_rate_units(stage)
  spec minutes = thick.needed_minutes()
  prove exact_square(thin.thickness) <= exact_square(thick.thickness)
  thin_takes_what_thick_does(thin, thick, stage, rate, minutes)
}

proof fn thin_takes_what_thick_does(
  thin: Piece,
  thick: Piece,
  stage: Stage,
  rate: Int,
  minutes: Int,
) {
  require thin.glass == thick.glass, exact_square(thin.thickness) <= exact_square(thick.thickness)
  require rate >= 0, thick.is_safe_rate(stage, rate), thick.is_long_enough(minutes)

  claim thin.is_safe_rate(stage, rate) and thin.is_long_enough(minutes)
}

// However the reference is chosen, cold glass mustn't be rushed for being thick, or for being thin.
pub proof fn thicker_is_never_heated_faster(thin: Piece, thick: Piece, stage: HeatingStage) {
  require thin.glass == thick.glass, thin.firing == thick.firing
  require thin.thickness.unit == thick.thickness.unit
  require thin.thickness.amount <= thick.thickness.amount

  claim thick.safe_heating_units(stage) <= thin.safe_heating_units(stage) <= stage.rate.units

  prove exact_square(thin.thickness) <= exact_square(thick.thickness)
  prove thick.is_safe_heating(stage, thick.safe_heating_units(stage))
}
