// Writes temperatures and rates with their symbols, for a note or a refusal.
import ./controller { Controller, Target }
import ./units { DegreesPerHour, Scale, Temperature, degrees_text, rate_text }

// A temperature as the user's files have it, with no correction. Refusals quote these.
pub fn real(temperature: Temperature, scale: Scale) -> Text { scale.with_symbol(temperature) }

pub fn real_span(start: Temperature, end: Temperature, scale: Scale) -> Text {
  "from {degrees_text(start)} to {real(end, scale)}"
}

// What the controller shows at this real temperature. Notes quote these, to match the table.
pub fn corrected(temperature: Target, kiln: Controller, scale: Scale) -> Text {
  scale.with_symbol(kiln.reading(temperature))
}

// How the controller reads, such as "10°C high".
pub fn correction(kiln: Controller, scale: Scale) -> Text {
  direction = if kiln.correction < 0 { "low" } else { "high" }
  "{scale.with_symbol(kiln.correction.abs())} {direction}"
}

pub fn rate(per_hour: DegreesPerHour, scale: Scale) -> Text {
  "{rate_text(per_hour)}{scale.symbol}/h"
}
