// Finds where a smooth curve is lowest between 0 and 1.

pub data Spot { along: F64, value: F64 }

// Along one run, a cow's shock has very few dips, so a coarse scan lands near each of them.
const steps = 8
const precision = 1e-6

pub fn find(curve: fn(F64) -> F64) -> Spot {
  var scan = [Spot { along: 0.0, value: 0.0 }; steps + 1]
  for i in 0..=steps { scan[i] = spot_at(F64(i) / F64(steps), curve) }

  var lowest = scan[0]
  for i, spot in scan {
    (before, after) = (scan[max(i - 1, 0)], scan[min(i + 1, steps)])
    if before.value < spot.value or after.value < spot.value { continue }
    lowest = lower(lowest, spot)

    // Most runs simply fall toward one end, and a look just inside that end shows it.
    if i == 0 and curve(precision) >= spot.value { continue }
    if i == steps and curve(1.0 - precision) >= spot.value { continue }
    if before.value == spot.value == after.value { continue }
    lowest = lower(lowest, bottom_of_dip(before.along, after.along, curve))
  }

  lowest
}

fn spot_at(along: F64, curve: fn(F64) -> F64) -> Spot { Spot { along, value: curve(along) } }

fn lower(a: Spot, b: Spot) -> Spot {
  if b.value < a.value { b } else { a }
}

// A golden-section search.
fn bottom_of_dip(from: F64, to: F64, curve: fn(F64) -> F64) -> Spot {
  ratio = (5.0.sqrt() - 1.0) / 2.0
  var low = from, high = to
  var left = spot_at(high - ratio * (high - low), curve)
  var right = spot_at(low + ratio * (high - low), curve)
  while high - low > precision {
    if left.value < right.value {
      high = right.along
      right = left
      left = spot_at(high - ratio * (high - low), curve)
    } else {
      low = left.along
      left = right
      right = spot_at(low + ratio * (high - low), curve)
    }
  }

  lower(left, right)
}

test "finds a dip wherever it is" {
  bottom = each(0.0, 0.001, 0.3, 0.5, 0.5625, 0.99, 1.0)
  expect find(x => (x - bottom).abs()).along.is_near(bottom, precision)
}

test "finds the deeper of two dips, though the scan is lower at the other" {
  spot = find(x => min((x - 0.25).abs(), (x - 0.7).abs() - 0.01))
  expect spot.along.is_near(0.7, precision)
}

expect find(_ => 0.0) == Spot { along: 0.0, value: 0.0 }
