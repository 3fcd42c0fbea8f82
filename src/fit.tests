fn is_off(read: Int, solved: F64, amps: Figures? = none) -> Bool {
  reading = Reading { line: 1, place: :earth(0), ground: :wet, volts: read }
  judge(reading, Scale { factor: 1, parts: [] }, solved, amps).is_off
}

test "volts may miss by a tenth of what was read, or by 100 V, as they're shown" {
  (read, lowest, highest) = each((5009, 4509.0, 5509.0), (1000, 900.0, 1100.0), (300, 200.0, 400.0))
  expect not is_off(read, lowest) and not is_off(read, highest + 0.9)
  expect is_off(read, lowest - 0.1) and is_off(read, highest + 1.0)
}

test "amps may miss by a tenth of what was read, or by 1 A, as they're shown" {
  (read, lowest, highest) = each((279, 25.2, 30.6), (100, 9.0, 11.0), (30, 2.0, 4.0))
  for solved in [lowest - 0.04, highest + 0.04] {
    expect not is_off(1, 1.0, Figures { read, solved: tenths(solved) })
  }

  for solved in [lowest - 0.06, highest + 0.06] {
    expect is_off(1, 1.0, Figures { read, solved: tenths(solved) })
  }
}

expect tenths(0.0) == 0 and tenths(1e18) == 10_000_000_000_000_000_000
