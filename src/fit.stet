// Compares each reading with what the scaled farm gives there.
import ./farm { Reading }
import ./scaling { Scale, Scaled }
import ./supply { Supply }
import ./survey { Survey, whole_volts }

// What was read and what was solved, as they're shown: in whole volts, or in tenths of an amp.
pub data Figures { read: i128, solved: i128 }

// An earth test has no amps.
pub data Row { reading: Reading, scale: Scale, volts: Figures, amps: Figures?, is_off: Bool }

// `surveyed` is the scaled farm's survey.
pub fn rows(readings: [Reading], scaled: Scaled, surveyed: Survey) -> List<Row> {
  claim result.size == readings.size
  claim every i, reading in readings { is_row_for(reading, result[i]) }

  // A row is OFF just when it misses by more than the limits, so none that does is marked ok.
  claim every row in result { row.is_off == misses(row) }

  if readings.is_empty() { return [] }

  supplies = supply.trace(scaled.farm)
  readings.map(reading => row_for(reading, scaled, surveyed, supplies))
}

spec fn is_row_for(reading: Reading, row: Row) -> Bool {
  row.reading == reading and row.volts.read == reading.volts and match reading.place {
    :wire(_, amps) => row.amps is some(figures) and figures.read == amps.units
    :earth(_) => row.amps is none
  }
}

spec fn misses(row: Row) -> Bool {
  volts = (row.volts.solved - row.volts.read).abs()
  if 10 * volts > row.volts.read and volts > 100 { return true }
  amps = row.amps else return false
  amps_tenths = (amps.solved - amps.read).abs()
  10 * amps_tenths > amps.read and amps_tenths > 10
}

fn row_for(reading: Reading, scaled: Scaled, surveyed: Survey, supplies: [Supply]) -> Row {
  claim is_row_for(reading, result) and result.is_off == misses(result)

  (circuit, scales) = (surveyed.circuit(reading.ground), scaled.scales(reading.ground))
  match reading.place {
    :wire(posts, amps) => {
      :live(energizer) = supplies[posts.from] else panic("a reading is on a live wire")
      volts = circuit.post_volts(energizer, posts.from)
      solved = tenths(volts * scales.siemens_into[posts.to])
      judge(reading, scales.weeds[posts.to], volts, Figures { read: amps.units, solved })
    }
    :earth(energizer) =>
      judge(reading, scales.stakes[energizer], circuit.idle_output(energizer).lost_volts(), none)
  }
}

// Rounds as the energizers' table does. An extreme farm's amps are too many for an Int.
fn tenths(amps: F64) -> i128 {
  i128.parse(amps.to_fixed(1).replace(".", "")) catch _ {
    panic("no current is above the energizer's")
  }
}

fn judge(reading: Reading, scale: Scale, solved_volts: F64, amps: Figures?) -> Row {
  volts = Figures { read: reading.volts, solved: whole_volts(solved_volts) }
  is_off = volts.miss_by_over(100) or (amps is some(figures) and figures.miss_by_over(10))
  Row { reading, scale, volts, amps, is_off }
}

fn Figures.miss_by_over(self, allowance: i128) -> Bool {
  (@solved - @read).abs() > max(@read / 10, allowance)
}
