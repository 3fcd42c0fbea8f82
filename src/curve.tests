fn at(ohms: F64, volts: F64) -> Point { Point { siemens: 1.0 / ohms, volts } }

fn typical() -> Curve {
  Curve.new([at(100.0, 3000.0), Point { siemens: 0.0, volts: 9000.0 }, at(500.0, 7500.0)])
}

test "it goes through its points, whatever order they came in" {
  expect typical().volts_into(0.0) == 9000.0
  expect typical().volts_into(1.0 / 500.0).is_near(7500.0, 1e-9)
  expect typical().volts_into(1.0 / 100.0).is_near(3000.0, 1e-9)
}

test "between two points it's a battery behind a resistor" {
  // 9,000 V behind 100 ohms gives 7,500 V into 500 ohms.
  expect typical().volts_into(1.0 / 900.0).is_near(8100.0, 1e-9)

  // 12,000 V behind 300 ohms fits the other two points.
  expect typical().volts_into(1.0 / 300.0).is_near(6000.0, 1e-9)
}

test "beyond its points it gives no more volts and no more amps" {
  expect typical().volts_into(1.0 / 10.0).is_near(300.0, 1e-9)
  expect Curve.new([at(500.0, 7500.0)]).volts_into(0.0) == 7500.0
}

expect Curve.new([]) fails Flaw.no_load
expect Curve.new([Point { siemens: 0.0, volts: 9000.0 }]) fails Flaw.no_load
expect Curve.new([at(500.0, 7000.0), at(500.0, 6000.0)]) fails Flaw.repeated_load
expect Curve.new([at(500.0, 6000.0), at(100.0, 7000.0)]) fails Flaw.rising
expect Curve.new([at(500.0, 6000.0), at(100.0, 6000.0)]) succeeds
