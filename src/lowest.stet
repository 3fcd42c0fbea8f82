// Finds where a curve is lowest between 0 and 1.

pub data Spot { along: F64, value: F64 }

// Between its corners, a cow's shock has very few dips, so a coarse scan lands near each of them.
// It takes a weedy run of thousands of ohms to have two. On the worst such runs that a search could
// find, 4 steps read 7 V too high, and 8 steps about 1 V.
const steps = 8
const precision = 1e-6

// The curve has to be smooth except at `corners`, which are in order. A dip at a corner can be too
// narrow for any scan, so each stretch between them gets a scan of its own.
pub fn find_with_corners(corners: [F64], curve: fn(F64) -> F64) -> Spot {
  var lowest = find_between(0.0, corners.first() else 1.0, curve)
  for i, corner in corners {
    lowest = lower(lowest, find_between(corner, corners.get(i + 1) else 1.0, curve))
  }

  lowest
}

fn find_between(from: F64, to: F64, curve: fn(F64) -> F64) -> Spot {
  spot = find(part => curve(blend(from, to, part)))
  Spot { along: blend(from, to, spot.along), value: spot.value }
}

// Written this way, it gives each end exactly.
fn blend(from: F64, to: F64, part: F64) -> F64 { (1.0 - part) * from + part * to }

// The curve has to be smooth.
pub fn find(curve: fn(F64) -> F64) -> Spot {
  var scan = [Spot { along: 0.0, value: 0.0 }; steps + 1]
  for i in 0..=steps { scan[i] = spot_at(F64(i) / F64(steps), curve) }

  var lowest = scan[0]
  for i, spot in scan {
    (before, after) = (scan[max(i - 1, 0)], scan[min(i + 1, steps)])
    if before.value < spot.value or after.value < spot.value { continue }
    lowest = lower(lowest, spot)

    // Most runs simply fall toward one end, and a look just inside that end shows it.
    if i == 0 and curve(precision) >= spot.value { continue }
    if i == steps and curve(1.0 - precision) >= spot.value { continue }
    if before.value == spot.value == after.value { continue }
    lowest = lower(lowest, bottom_of_dip(before.along, after.along, curve))
  }

  lowest
}

fn spot_at(along: F64, curve: fn(F64) -> F64) -> Spot { Spot { along, value: curve(along) } }

fn lower(a: Spot, b: Spot) -> Spot {
  if b.value < a.value { b } else { a }
}

// A golden-section search.
fn bottom_of_dip(from: F64, to: F64, curve: fn(F64) -> F64) -> Spot {
  ratio = (5.0.sqrt() - 1.0) / 2.0
  var low = from, high = to
  var left = spot_at(high - ratio * (high - low), curve)
  var right = spot_at(low + ratio * (high - low), curve)
  while high - low > precision {
    if left.value < right.value {
      high = right.along
      right = left
      left = spot_at(high - ratio * (high - low), curve)
    } else {
      low = left.along
      left = right
      right = spot_at(low + ratio * (high - low), curve)
    }
  }

  lower(left, right)
}

// Returns the last spot at which `holds` is true, going from `inside`, where it is, to `outside`.
pub fn edge(inside: F64, outside: F64, holds: fn(F64) -> Bool) -> F64 {
  var yes = inside, no = outside

  // A float has 53 bits, and each halving settles one.
  for _ in 0..53 {
    middle = (yes + no) / 2.0
    if holds(middle) { yes = middle } else { no = middle }
  }

  yes
}

test "finds a dip wherever it is" {
  bottom = each(0.0, 0.001, 0.3, 0.5, 0.5625, 0.99, 1.0)
  expect find(x => (x - bottom).abs()).along.is_near(bottom, precision)
}

test "finds the deeper of two dips, though the scan is lower at the other" {
  spot = find(x => min((x - 0.25).abs(), (x - 0.7).abs() - 0.01))
  expect spot.along.is_near(0.7, precision)
}

test "finds a dip in a slope if it's just wider than an eighth" {
  bottom = F64(each(5..=95)) / 100.0
  spot = find(x => x / 100.0 - max(0.07 - (x - bottom).abs(), 0.0) * 100.0)
  expect spot.along.is_near(bottom, precision)
}

expect find(_ => 0.0) == Spot { along: 0.0, value: 0.0 }

test "finds a dip of any width at a corner" {
  corner = each(0.01, 0.3, 0.99)
  spot = find_with_corners([0.005, corner, 0.995], x => min((x - corner).abs() * 1e9, 2.0 - x))
  expect spot == Spot { along: corner, value: 0.0 }
}

expect find_with_corners([0.1, 0.3], x => -x) == Spot { along: 1.0, value: -1.0 }
expect edge(0.0, 1.0, x => x <= 0.75) == 0.75 and edge(1.0, 0.0, x => x >= 0.75) == 0.75
