// The quantities that a user writes, and how each is read and printed.
//
// All of them are exact, so the only rounding is the one to the controller's steps. Their ranges
// are far beyond any kiln, and keep a quantity times a squared thickness inside an i128.
import time

// Degrees Celsius or Fahrenheit. Nothing converts between the two.
pub type Degrees = Decimal(4)
pub type Temperature = Degrees where 0 <= it <= 1_000_000

// A file names its scale by the letter. Glass is hot if a schedule starts or ends above
// `hot_above`. A correction of more than `largest_correction` is a mistake.
pub table Scale | letter: Str | symbol: Str | hot_above: Temperature
    | largest_correction: Temperature {
  celsius    | "C" | "°C" | 50  | 50
  fahrenheit | "F" | "°F" | 122 | 90
}

pub fn Scale.with_symbol(self, degrees: Degrees) -> Text { "{degrees_text(degrees)}{@symbol}" }

pub type DegreesPerHour = Decimal(4)
pub type Rate = DegreesPerHour where 0 < it <= 1_000_000

pub const temperature_form = "a number from 0 to 1000000, with up to 4 decimal places"
pub const rate_form = "a number above 0 and up to 1000000, with up to 4 decimal places"

pub const hold_form = "a whole number of minutes from 1m to 10000h, written like 90m, 2h or 1h30m"
  + "; a hold takes no decimal point"

pub const thickness_form =
  "a length like 19mm or 0.75in, above 0 and up to 1000000, with up to 4 decimal places"

pub fn read_temperature(text: Str) -> Temperature? {
  claim if result is some(temperature) { Degrees.read(text) == temperature }
  claim (result is not none) == (Degrees.read(text) is some(number) and 0 <= number <= 1_000_000)

  Temperature.of(try Degrees.read(text))
}

pub fn read_rate(text: Str) -> Rate? {
  claim if result is some(rate) { DegreesPerHour.read(text) == rate }
  claim (result is not none)
    == (DegreesPerHour.read(text) is some(number) and 0 < number <= 1_000_000)

  Rate.of(try DegreesPerHour.read(text))
}

pub fn degrees_text(degrees: Degrees) -> Text { number_text(degrees.units) }
pub fn rate_text(rate: DegreesPerHour) -> Text { number_text(rate.units) }

// Writes a count of ten-thousandths, with no more decimal places than it needs. This doesn't use
// std's `without_trailing_zeros`, which has no claims, since a user keys these numbers in.
fn number_text(count: Int) -> Text {
  require count >= 0

  claim is_word(result) and number_shown(result) == count

  var fraction = count % 1_0000, places = 4
  if fraction == 0 { return "{count / 1_0000}" }

  while fraction % 10 == 0 {
    invariant 1 <= places <= 4
      and 0 < fraction < pow10(places)
      and fraction * pow10(4 - places) == count % 1_0000

    fraction /= 10
    places -= 1
  }

  proof digits_read_back(count / 1_0000, 0)
  proof digits_read_back(fraction, places)
  "{count / 1_0000}.{fraction.zero_pad(places)}"
}

pub fn minutes_text(minutes: i128) -> Text {
  require minutes >= 0

  claim is_word(result) and minutes_shown(result) == minutes

  proof digits_read_back(minutes % 60, 2)
  "{minutes / 60}h{Int(minutes % 60).zero_pad(2)}m"
}

pub type Minutes = Int where 1 <= it <= 600_000
pub data Hold { minutes: Minutes }

pub Hold is Shown {
  fn text(self) -> Text { minutes_text(@minutes) }
}

pub Hold is FromText {
  misfit = "must be {hold_form}"

  fn read(text: Str) -> Hold? {
    // Many controllers show an hour and a half as 1.30, so there's no telling what 1.30h means.
    claim if text.has('.') { result is none }
    claim if result is some(hold) {
      time.parse_duration(text) is some(duration) and duration.micros() == hold.minutes * 60_000_000
    }

    if text.has('.') or is_too_fine(text) { return none }
    duration = try time.parse_duration(text)
    if duration.round_down(1m) != duration { return none }
    Hold { minutes: try Minutes.of(duration / 1m) }
  }
}

const outside_units = ascii_set("0123456789 ")

// std's parser silently drops what's under a microsecond. Without a decimal point, that takes a
// unit that's less than a second.
fn is_too_fine(duration: Str) -> Bool {
  unit_names = duration.split_in(outside_units)
  unit_names.any(name => time.parse_duration("1{name}") is some(unit) and unit < 1s)
}

pub table LengthUnit | symbol: Str | tenths_of_mm: u8 {
  millimeter         | "mm"        | 10
  inch               | "in"        | 254
}

pub type Amount = Decimal(4)
pub type PositiveAmount = Amount where 0 < it <= 1_000_000

// The unit has to be written out, since inches that were taken for millimeters would make every
// rate 645 times too fast.
pub data Thickness { amount: PositiveAmount, unit: LengthUnit }

pub Thickness is Shown {
  fn text(self) -> Text { "{number_text(@amount.units)}{@unit.symbol}" }
}

pub Thickness is FromText {
  misfit = "must be {thickness_form}"

  fn read(text: Str) -> Thickness? {
    claim if result is some(thickness) {
      text.strip_suffix(if thickness.unit is :inch { "in" } else { "mm" }) is some(number)
        and number.trim_end().utf8() is some(digits)
        and Amount.read(digits) == thickness.amount
    }

    unit = try LengthUnit.all.first_where(each_unit => text.ends_with(each_unit.symbol))
    amount = try Amount.read(text.trim_suffix(unit.symbol).trim_end())
    Thickness { amount: try PositiveAmount.of(amount), unit }
  }
}

pub type Square = i128 where 1 <= it <= 2_540_000_000_000 * 2_540_000_000_000

// The thickness in a unit that's the same for millimeters and inches.
pub fn Thickness.length(self) -> i128 { i128(@amount.units) * @unit.tenths_of_mm }

pub fn Thickness.squared(self) -> Square {
  length = @length()
  length * length
}

// The rest of this file states how a person reads what's printed.

// It's printable ASCII, with no spaces.
pub spec fn is_word(text: [u8]) -> Bool {
  text.size > 0 and every byte in text { ' ' < byte <= '~' }
}

pub spec fn whole_number_shown(text: [u8]) -> Int? {
  if text.size > 0 and every byte in text { '0' <= byte <= '9' } {
    value_of_digits(text, 10)
  } else {
    none
  }
}

// The ten-thousandths in a number such as 482 or 8.05.
pub spec fn number_shown(text: [u8]) -> Int? {
  opaque
  (whole, after_point) = text.cut('.')
  fraction = after_point else "0"
  if fraction.size > 4 { return none }
  (try whole_number_shown(whole)) * 1_0000
    + (try whole_number_shown(fraction)) * pow10(4 - fraction.size)
}

// The minutes in a time such as 10h02m.
pub spec fn minutes_shown(text: [u8]) -> Int? {
  opaque
  (hours, after_hours) = text.cut('h')
  rest = try after_hours
  if rest.size != 3 or rest[2] != 'm' { return none }
  minutes = try whole_number_shown(rest[..2])
  if minutes < 60 { (try whole_number_shown(hours)) * 60 + minutes } else { none }
}

pub proof fn digits_read_back(number: Int, width: Int) {
  require number >= 0, 0 <= width <= 4

  claim whole_number_shown(zero_padded(number, width)) == number
  claim whole_number_shown(signed_decimal(number)) == number
  claim if width > 0 and number < pow10(width) { zero_padded(number, width).size == width }

  int_reads_back(number, width)
}
