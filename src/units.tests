fn square_of(text: Str) -> i128? { Thickness.read(text).map(thickness => thickness.squared()) }

test "a thickness needs its unit, and has to be above zero" {
  expect Thickness.read("19mm") == Thickness { amount: 19, unit: :millimeter }
  expect Thickness.read("0.0625 in") == Thickness { amount: 0.0625, unit: :inch }
  expect Thickness.read(each("19", "mm", "19cm", "0mm", "-1mm", "1,5mm", "1mmmm")) is none
  expect Thickness.read(each("0.00001mm", "1000001mm", "1e99mm")) is none
}

test "an inch is exactly 25.4 mm" {
  expect square_of("1in") == square_of("25.4mm")
  expect square_of("2in") == square_of("25.4mm").map(square => 4 * square)
  expect square_of("1000000in") is not none
}

test "a hold is a whole number of minutes, with its unit" {
  expect Hold.read(each("90m", "90 min", "1h30m", "1h 30m", "PT1H30M")) == Hold { minutes: 90 }
  expect Hold.read(each("90", "0m", "-1h", "90s", "1:30", "10001h", "")) is none
}

test "a hold has no decimal point, wherever it is and however exact the time" {
  expect Hold.read(each("1.30h", "1.5h", "90.0m", "1.h", ".5h", "1h30.0m", "PT1.5H")) is none
  expect Hold.read(each("1,30h", "PT1,5H")) is none
}

table TimeUnit | symbol: Str | nanoseconds: Int {
  hour         | "h"         | 3600_000_000_000
  hours        | " hours"    | 3600_000_000_000
  minute       | "m"         | 60_000_000_000
  minutes      | " min"      | 60_000_000_000
  second       | "s"         | 1_000_000_000
  millisecond  | "ms"        | 1_000_000
  microsecond  | "us"        | 1000
  micro_sign   | "µs"        | 1000
  nanosecond   | "ns"        | 1
}

// Each text is a day and then a number.
test "a hold is exactly the time that's written, or it's refused" {
  unit = each(TimeUnit.all)
  minute = 60_000_000_000
  for whole in 0..=255 {
    written = 24 * 60 * minute + whole * unit.nanoseconds
    is_readable = unit.nanoseconds >= 1_000_000_000 and written % minute == 0
    expect Hold.read("1d {whole}{unit.symbol}").map(hold => hold.minutes * minute)
      == if is_readable { some(written) } else { none }
  }
}

// The last digit moves further and further past the point.
test "a hold with any number of decimal places is refused" (unit: TimeUnit, whole: u8) {
  for places in 1..=18 {
    for digit in 0..=9 {
      expect Hold.read("1d {whole}.{digit.zero_pad(places)}{unit.symbol}") is none
    }
  }
}

test "temperatures and rates are never rounded as they're read" {
  expect read_temperature("482.25") == 482.25
  expect read_temperature("0") == 0
  expect read_temperature(each("-1", "482.00001", "482C", "1000001")) is none
  expect read_rate("0.0001") == 0.0001
  expect read_rate(each("0", "-5", "0.00001", "fast")) is none
}

test "what's printed reads back the same" (
  thickness: Thickness,
  hold: Hold,
  temperature: Temperature,
  rate: Rate,
) {
  expect Thickness.read("{thickness}") == thickness
  expect Hold.read("{hold}") == hold
  expect read_temperature(degrees_text(temperature)) == temperature
  expect read_rate(rate_text(rate)) == rate
}

test "every fraction is printed as std prints it, without its trailing zeros" {
  start = each(0, 480_0000)
  for count in start..=start + 1_0000 {
    degrees = Degrees.units(count)
    expect degrees_text(degrees) == degrees.text().without_trailing_zeros()
  }
}

expect degrees_text(500) == "500"
expect rate_text(8.50) == "8.5"
expect minutes_text(602) == "10h02m"
