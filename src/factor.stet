// What a typed figure is multiplied by to match a reading.

pub type Thousandths = Decimal(3)
pub type Factor = Thousandths where 0.001 <= it <= 1000

const least = 1
const one = 1000
const most = 1_000_000

pub fn as_float(factor: Factor) -> F64 { from_units(factor.units) }

fn from_units(thousandths: Int) -> F64 { F64(thousandths) / 1000.0 }

// Returns the factor at which `solved` comes closest to `read`, or the nearer to 1 of two that are
// equally close. `solved` has to rise with the factor, unless it's the same for all of them.
pub fn closest(read: F64, solved: fn(F64) -> F64) -> Factor {
  var low = least, at_low = solved(from_units(low))
  var high = most, at_high = solved(from_units(high))
  if at_low == at_high { return 1 }
  if read <= at_low { return Thousandths.units(low) }
  if read >= at_high { return Thousandths.units(high) }

  while high - low > 1 {
    middle = (low + high) / 2
    at_middle = solved(from_units(middle))
    if at_middle < read {
      (low, at_low) = (middle, at_middle)
    } else {
      (high, at_high) = (middle, at_middle)
    }
  }

  // The allowance keeps a rounding error from breaking a tie.
  toward_high = (read - at_low) / (at_high - at_low)
  is_high = if toward_high.is_near(0.5, 1e-6) { high <= one } else { toward_high > 0.5 }
  Thousandths.units(if is_high { high } else { low })
}

// Multiplies in decimal, which gives the very float that typing the product in would. As floats,
// 0.1 times 3 isn't 0.3, and that's enough to tip a figure that's rounded.
pub fn times(typed: F64, factor: Factor) -> F64 {
  text = "{typed}"
  places = text.cut('.').1?.size else 0
  digits = text.replace(".", "").to_int() else panic("a measurement prints as up to 17 digits")
  "{i128(digits) * factor.units}e-{places + 3}".to_float() else panic("that's a number")
}
