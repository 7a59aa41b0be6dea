// Distances and times, and how distances are read and written.

pub table Unit | short: Str | plural: Str  | speed: Str | millimeters: Int {
  kilometer    | "km"       | "kilometers" | "km/h"     | 1_000_000
  mile         | "mi"       | "miles"      | "mph"      | 1_609_344
}

// Every distance is a whole number of thousandths of the odometer's own unit. So sums are exact,
// and a reading stays as it was typed if the rider later corrects the unit.
pub const one_unit = 1000

// What an odometer with six whole digits can show.
pub type Reading = Int where 0 <= it < 1_000_000_000

// A moment, in seconds since 1970, up to the end of the year 9999.
pub type Time = Int where 0 <= it <= latest_time

pub const latest_time = 253_402_300_799

pub const minute = 60
pub const hour = 3600

pub fn convert(distance: Int, from: Unit, to: Unit) -> Int {
  (distance * from.millimeters + to.millimeters / 2) / to.millimeters
}

// Reads "41", "41.5" or "41,5". It refuses "1,234", which could be either of two numbers.
pub fn read_distance(typed: Str) -> Reading? {
  text = typed.trim()
  has_comma = text.has(',')
  (whole, decimals) = text.cut(if has_comma { ',' } else { '.' })
  fraction = decimals else ""
  most_decimals = if has_comma { 2 } else { 3 }
  if whole.size > 6 or fraction.size > most_decimals { return none }
  if whole.is_empty() and fraction.is_empty() { return none }
  Reading.of(try "{whole}{fraction.pad_end(3, fill: '0')}".parse_digits(10))
}

// Writes a distance to the nearest tenth, as an odometer shows it.
pub fn tenths(distance: Int) -> Text {
  rounded = (distance.abs() + 50) / 100
  sign = if distance < 0 and rounded > 0 { "−" } else { "" }
  "{sign}{rounded / 10}.{rounded % 10}"
}

// Writes a reading with all the decimals that it was given, so that it reads back the same.
pub fn exact(reading: Reading) -> Text {
  (whole, fraction) = (reading / one_unit, reading % one_unit)
  if fraction % 100 == 0 { return tenths(reading) }
  if fraction % 10 == 0 { return "{whole}.{(fraction / 10).zero_pad(2)}" }
  "{whole}.{fraction.zero_pad(3)}"
}

pub fn Unit.show(self, distance: Int) -> Text { "{tenths(distance)} {@short}" }
