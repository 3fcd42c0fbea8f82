test "finds any factor from a figure that's nearer to its own than to the next" (
  factor: Factor,
  is_above: Bool,
) {
  read = (as_float(factor) + if is_above { 0.0004 } else { -0.0004 }).sqrt()
  expect closest(read, by => by.sqrt()) == factor
}

test "stops at 0.001 and at 1,000" {
  expect closest(0.0, by => by) == 0.001 and closest(1e9, by => by) == 1000
}

test "is 1 if the factor makes no difference" { expect closest(each(0.0, 5.0, 9.0), _ => 5.0) == 1 }

test "a tie goes to the factor that's nearer to 1" {
  for low in 1..3000 {
    expect closest(F64(2 * low + 1), by => by / 0.3 * 600.0).units
      == if low < 1000 { low + 1 } else { low }
  }
}

type Millionths = Int where 1 <= it <= 1_000_000_000_000

test "a scaled figure is the one that would be typed" (millionths: Millionths, factor: Factor) {
  product = millionths * factor.units
  typed = "{product / 1_000_000_000}.{(product % 1_000_000_000).zero_pad(9)}"
  expect times(F64(millionths) / 1e6, factor) == typed.to_float()
}

expect times(0.1, 3) == 0.3 and times(0.0, 1000) == 0.0
expect times(1e12, 1000) == 1e15 and times(1e-6, 0.001) == 1e-9
expect times(0.0000012345678901234567, 1000) == 0.0012345678901234567
