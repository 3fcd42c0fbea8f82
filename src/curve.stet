// An energizer's output curve: the peak volts that it gives into each load.

// A load is kept in siemens, so that "no load" is plain 0.
pub data Point { siemens: F64, volts: F64 }

// The points go from the lightest load to the heaviest.
pub type Curve { points: List<Point> }

pub table Flaw  | message: Str {
  no_load       | "a curve needs at least one point with a load"
  repeated_load | "a curve gives the same load twice"
  rising        | "a curve can't give more volts into a heavier load (fewer ohms)"
}

// The points may be in any order.
pub fn Curve.new(unsorted: [Point]) -> Curve {
  points = unsorted.sorted_by(point => point.siemens)
  if not points.any(point => point.siemens > 0.0) { fail Flaw.no_load }
  for i in 1..points.size {
    if points[i].siemens == points[i - 1].siemens { fail Flaw.repeated_load }
    if points[i].volts > points[i - 1].volts { fail Flaw.rising }
  }

  Curve { points }
}

// Between two points, the energizer acts as a battery behind a resistor, which makes 1 / volts
// linear in the load. Beyond them, it gives no more volts than at the lightest load, and no more
// amps than at the heaviest, so the curve never promises what wasn't measured.
pub fn Curve.volts_into(self, siemens: F64) -> F64 {
  next = @points.partition_point(point => point.siemens < siemens)
  if next == 0 { return @points[0].volts }
  light = @points[next - 1]
  heavy = @points.get(next) else return light.volts * light.siemens / siemens

  toward_heavy = (siemens - light.siemens) / (heavy.siemens - light.siemens)
  1.0 / ((1.0 - toward_heavy) / light.volts + toward_heavy / heavy.volts)
}

// The loads strictly between these two at which the curve turns a corner, lightest first.
pub fn Curve.corners_between(self, light: F64, heavy: F64) -> List<F64> {
  @points.filter_map(point => if light < point.siemens < heavy { point.siemens } else { none })
}
