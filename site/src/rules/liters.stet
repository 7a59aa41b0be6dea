// Amounts of water, and how they're read and written.
import ./units { exact, read_distance }

pub const liter = 1000

pub type Milliliters = Int where 0 <= it <= 50 * liter

// Reads "2", "0.75" or "0,75". Part of a milliliter counts as a whole one.
pub fn read_liters(typed: Str) -> Milliliters? {
  text = typed.trim().replace(",", ".")
  kept = if text.find('.') is some(point) { text.first_bytes(point + 4) } else { text }
  finer = text[kept.size..]
  if not finer.bytes.all(it => it.is_digit()) { return none }
  Milliliters.of((try read_distance(kept)) + if finer.bytes.any(it => it != '0') { 1 } else { 0 })
}

// Writes at least one decimal, and any more that it has.
pub fn liters(milliliters: Int) -> Text {
  require milliliters >= 0

  "{milliliters / liter}{exact(milliliters % liter)[1..]}"
}
