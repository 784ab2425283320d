// The quantities that a user writes, and how each is read and printed.
//
// All of them are exact, so the only rounding is the one to the controller's steps. Their ranges
// are far beyond any kiln, and keep a quantity times a squared thickness inside an i128.
import time

// Degrees Celsius or Fahrenheit. Nothing converts between the two.
pub type Degrees = Decimal(4)
pub type Temperature = Degrees where 0 <= it <= 1_000_000

pub type DegreesPerHour = Decimal(4)
pub type Rate = DegreesPerHour where 0 < it <= 1_000_000

pub const temperature_form = "a number from 0 to 1000000, with up to 4 decimal places"
pub const rate_form = "a number above 0 and up to 1000000, with up to 4 decimal places"
pub const hold_form = "a whole number of minutes from 1m to 10000h, written like 90m, 2h or 1h30m"

pub const thickness_form =
  "a length like 19mm or 0.75in, above 0 and up to 1000000, with up to 4 decimal places"

pub fn read_temperature(text: Str) -> Temperature? {
  claim if result is some(temperature) { Degrees.read(text) == temperature }
  claim (result is not none) == (Degrees.read(text) is some(number) and 0 <= number <= 1_000_000)

  Temperature.of(try Degrees.read(text))
}

pub fn read_rate(text: Str) -> Rate? {
  claim if result is some(rate) { DegreesPerHour.read(text) == rate }
  claim (result is not none)
    == (DegreesPerHour.read(text) is some(number) and 0 < number <= 1_000_000)

  Rate.of(try DegreesPerHour.read(text))
}

pub fn degrees_text(degrees: Degrees) -> Text { degrees.text().without_trailing_zeros() }
pub fn rate_text(rate: DegreesPerHour) -> Text { rate.text().without_trailing_zeros() }

pub fn minutes_text(minutes: i128) -> Text { "{minutes / 60}h{Int(minutes % 60).zero_pad(2)}m" }

pub type Minutes = Int where 1 <= it <= 600_000
pub data Hold { minutes: Minutes }

pub Hold is Shown {
  fn text(self) -> Text { minutes_text(@minutes) }
}

pub Hold is FromText {
  misfit = "must be {hold_form}"

  fn read(text: Str) -> Hold? {
    claim if result is some(hold) {
      time.parse_duration(text) is some(duration) and duration.micros() == hold.minutes * 60_000_000
    }

    duration = try time.parse_duration(text)
    if duration.round_down(1m) != duration { return none }
    Hold { minutes: try Minutes.of(duration / 1m) }
  }
}

pub table LengthUnit | symbol: Str | tenths_of_mm: u8 {
  millimeter         | "mm"        | 10
  inch               | "in"        | 254
}

pub type Amount = Decimal(4)
pub type PositiveAmount = Amount where 0 < it <= 1_000_000

// The unit has to be written out, since inches that were taken for millimeters would make every
// rate 645 times too fast.
pub data Thickness { amount: PositiveAmount, unit: LengthUnit }

pub Thickness is Shown {
  fn text(self) -> Text { "{@amount.text().without_trailing_zeros()}{@unit.symbol}" }
}

pub Thickness is FromText {
  misfit = "must be {thickness_form}"

  fn read(text: Str) -> Thickness? {
    claim if result is some(thickness) {
      text.strip_suffix(if thickness.unit is :inch { "in" } else { "mm" }) is some(number)
        and number.trim_end().utf8() is some(digits)
        and Amount.read(digits) == thickness.amount
    }

    unit = try LengthUnit.all.first_where(each_unit => text.ends_with(each_unit.symbol))
    amount = try Amount.read(text.trim_suffix(unit.symbol).trim_end())
    Thickness { amount: try PositiveAmount.of(amount), unit }
  }
}

pub type Square = i128 where 1 <= it <= 2_540_000_000_000 * 2_540_000_000_000

// The thickness squared, in a unit that's the same for millimeters and inches.
pub fn Thickness.squared(self) -> Square {
  length = i128(@amount.units) * @unit.tenths_of_mm
  length * length
}
