// The correction for a controller that reads high or low, and its limit.
import ./units { Degrees, Scale }

// What the user gives to --reads-high or --reads-low. Its limit depends on the scale, which isn't
// known until the glass file has been read.
pub type Difference = Degrees where it >= 0

// What the controller shows, less the real temperature. It's negative if the controller reads low.
// The range is that of Fahrenheit, which allows the most.
pub type Correction = Degrees where -90 <= it <= 90

pub data TooLarge { option: Text, scale: Scale }

pub fn TooLarge.message(self) -> Text {
  "{@option} can't be more than {@scale.with_symbol(@scale.largest_correction)}. "
    + "Give the difference from the real temperature, not the reading."
}

pub fn from_options(high: Difference?, low: Difference?, scale: Scale) -> Correction {
  proved require high is none or low is none

  claim fails == is_too_much(high, low, scale)
  claim if succeeds {
    is_given_by(result, high, low) and is_small_enough(result, scale)
  }

  if high is some(difference) { return checked(difference, "--reads-high", scale) }
  if low is some(difference) { return -checked(difference, "--reads-low", scale) }
  0
}

fn checked(difference: Difference, option: Str, scale: Scale) -> Correction {
  if difference > scale.largest_correction { fail TooLarge { option, scale } }
  difference
}

// The rest of this file states what `from_options` claims.

pub spec fn is_given_by(correction: Correction, high: Difference?, low: Difference?) -> Bool {
  (if high is some(difference) { correction.units == difference.units })
    and (if low is some(difference) { correction.units == -difference.units })
    and (if high is none and low is none { correction == 0 })
}

pub spec fn is_small_enough(degrees: Degrees, scale: Scale) -> Bool {
  degrees.units.abs() <= if scale is :celsius { 50_0000 } else { 90_0000 }
}

pub spec fn is_too_much(high: Difference?, low: Difference?, scale: Scale) -> Bool {
  high is some(raised) and not is_small_enough(raised, scale)
    or low is some(lowered) and not is_small_enough(lowered, scale)
}
