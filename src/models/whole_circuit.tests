// Checks the solver against a slow model that shares none of its arithmetic. The model cuts each
// run into short pieces, wires a cow to one joint at a time, and solves the whole farm as one
// matrix.
import ../circuit { Cow }
import ../farm { Farm, Ground }
import ../farm_file
import ../survey

const pieces = 16

// The energizer's (amps, volts), from no load to a short. The last continues the curve as README.md
// says that it does.
const output_line = [(0.0, 9000.0), (15.0, 7500.0), (30.0, 3000.0), (30.0, 0.0)]

// Finds where the output line crosses volts = amps * ohms.
fn amps_into(ohms: F64) -> F64 {
  for i in 1..output_line.size {
    ((amps_a, volts_a), (amps_b, volts_b)) = (output_line[i - 1], output_line[i])
    (spare_a, spare_b) = (volts_a - amps_a * ohms, volts_b - amps_b * ohms)
    if spare_b <= 0.0 {
      return amps_a + (amps_b - amps_a) * spare_a / (spare_a - spare_b)
    }
  }

  panic("the line ends at 0 V")
}

type Matrix { rows: List<List<F64>> }

fn Matrix.add_resistor(edit self, a: Int, b: Int, siemens: F64) {
  for (row, column) in [(a, b), (b, a)] {
    @rows[row][row] += siemens
    @rows[row][column] -= siemens
  }
}

// The volts at each node when 1 A goes in at one node and out at another, by Gaussian elimination.
// They're measured from the soil, which leaves dead wire at exactly 0 V, with no rounding error.
fn Matrix.volts_per_amp(take self, into: Int, out_of: Int, soil: Int) -> List<F64> {
  size = @rows.size
  var volts = List.filled(size, 0.0)
  volts[into] = 1.0
  volts[out_of] = -1.0
  @rows[soil] = List.filled_by(size, column => if column == soil { 1.0 } else { 0.0 })
  for pivot in reverse 0..size {
    for row in 0..pivot {
      factor = @rows[row][pivot] / @rows[pivot][pivot]
      if factor == 0.0 { continue }
      for column in 0..pivot { @rows[row][column] -= factor * @rows[pivot][column] }
      volts[row] -= factor * volts[pivot]
    }
  }

  for row in 0..size {
    for column in 0..row { volts[row] -= @rows[row][column] * volts[column] }
    volts[row] /= @rows[row][row]
  }

  volts
}

// The nodes are the posts, then the soil, and then the joints inside each run.
fn joint(farm: Farm, run: Int, step: Int) -> Int {
  if step == 0 { return farm.runs[run].ends.from }
  if step == pieces { return farm.runs[run].ends.to }
  farm.posts.size + run * (pieces - 1) + step
}

fn matrix_of(farm: Farm, is_wet: Bool) -> Matrix {
  soil = farm.posts.size
  size = soil + 1 + farm.runs.size * (pieces - 1)
  var matrix = Matrix { rows: List.filled(size, List.filled(size, 0.0)) }

  // A trace of leakage gives dead wire a voltage to settle at.
  for post in 0..soil { matrix.add_resistor(post, soil, 1e-9) }
  for stake in farm.stakes {
    matrix.add_resistor(
      stake.post,
      soil,
      1.0 / if is_wet { stake.ohms.wet } else { stake.ohms.dry },
    )
  }

  for switch in farm.switches {
    if not switch.is_open {
      matrix.add_resistor(switch.ends.from, switch.ends.to, 1000.0)
    }
  }

  for index, run in farm.runs {
    km = run.metres / 1000.0 / F64(pieces)
    leak = km * 0.001 * if is_wet { run.weeds.wet } else { run.weeds.dry }
    for step in 0..pieces {
      (a, b) = (joint(farm, index, step), joint(farm, index, step + 1))
      matrix.add_resistor(a, b, 1.0 / (km * run.ohms_per_km))
      for end in [a, b] { matrix.add_resistor(end, soil, leak / 2.0) }
    }
  }

  matrix
}

// The volts from a node to the soil, with this load between them.
fn model_volts(farm: Farm, take matrix: Matrix, node: Int, siemens: F64) -> F64 {
  (soil, energizer) = (farm.posts.size, farm.energizers[0])
  matrix.add_resistor(node, soil, siemens)
  volts = matrix.volts_per_amp(energizer.live, energizer.earth, soil)
  amps_into(volts[energizer.live] - volts[energizer.earth]) * volts[node]
}

// With only four posts, the fences often have branches, rings, doubled runs and dead parts.
type Post = shed | gate | bridge | ford
type Amount = Int where 0 <= it <= 5
data Wire { from: Post, to: Post, length: Amount, wet_weeds: Amount, dry_weeds: Amount }
data Cutout { from: Post, to: Post, is_open: Bool }
data Faults { earth_weeds: Amount, has_staked_wire: Bool, is_earth_cut: Bool }

fn farm_of(wires: [Wire], cutouts: [Cutout], stake: Amount, faults: Faults) -> Farm {
  var text = """
    target 2000
    cow ohms=500 footing=50/400
    energizer main shed earth curve=open:9000,500:7500,100:3000
    stake earth ohms={10 + 30 * stake}/{40 + 100 * stake}
    switch link earth rod {if faults.is_earth_cut { "open" } else { "closed" }}
    run lead rod swamp metres=500 ohms-per-km=120 weeds={faults.earth_weeds}/0
    stake swamp ohms=40/90

    """

  for i, wire in wires {
    text += "run r{i} {wire.from.name} {wire.to.name} metres={20 + 700 * wire.length} ohms-per-km=50"
    text += " weeds={wire.wet_weeds}/{F64(wire.dry_weeds) / 4.0}\npaddock p{i} r{i}\n"
  }

  if faults.has_staked_wire { text += "stake {wires[0].to.name} ohms=300/900\n" }
  for i, cutout in cutouts {
    state = if cutout.is_open { "open" } else { "closed" }
    text += "switch s{i} {cutout.from.name} {cutout.to.name} {state}\n"
  }

  farm_file.parse(text)
}

test "the volts at every joint, and each paddock's weakest, agree with the model" (
  wires: [Wire; 4],
  cutouts: [Cutout; 2],
  stake: Amount,
  faults: Faults,
  is_wet: Bool,
) {
  expect_agreement(farm_of(wires, cutouts, stake, faults), is_wet)
}

test "they agree on dead wire between closed switches" {
  wires = [
    Wire { from: :ford, to: :ford, length: 3, wet_weeds: 3, dry_weeds: 0 },
    Wire { from: :ford, to: :ford, length: 0, wet_weeds: 0, dry_weeds: 0 },
    Wire { from: :gate, to: :bridge, length: 0, wet_weeds: 0, dry_weeds: 0 },
    Wire { from: :shed, to: :ford, length: 0, wet_weeds: 0, dry_weeds: 0 },
  ]

  cutout = Cutout { from: :bridge, to: :gate, is_open: false }
  faults = Faults { earth_weeds: 0, has_staked_wire: false, is_earth_cut: false }
  expect_agreement(farm_of(wires, [cutout, cutout], 2, faults), true)
}

fn expect_agreement(farm: Farm, is_wet: Bool) {
  matrix = matrix_of(farm, is_wet)
  surveyed = survey.of(farm)
  solved = if is_wet { surveyed.wet } else { surveyed.dry }
  cow = Cow { body_ohms: 500.0, footing_ohms: if is_wet { 50.0 } else { 400.0 } }
  cow_ohms = cow.body_ohms + cow.footing_ohms

  for i, paddock in farm.paddocks {
    run = paddock.runs[0]
    var least = F64.infinity()
    for step in 0..=pieces {
      (node, along) = (joint(farm, run, step), F64(step) / F64(pieces))
      felt = model_volts(farm, matrix, node, 1.0 / cow_ohms) * cow.body_ohms / cow_ohms
      metered = model_volts(farm, matrix, node, 0.0)
      least = min(least, felt)

      // Cutting a run into 16 pieces costs the model about 0.2% at most.
      expect solved.felt_volts(run, along, cow).is_near(felt, 0.003 * felt + 0.1)
      expect solved.meter_volts(run, along).is_near(metered, 0.003 * metered + 0.1)
    }

    // The true weakest spot can be between two of the model's joints.
    weakest = if is_wet { surveyed.findings[i].wet } else { surveyed.findings[i].dry }
    expect 0.99 * least - 1.0 <= F64(weakest.volts) <= 1.003 * least + 0.1
    for step in 0..=500 {
      expect F64(weakest.volts) <= solved.felt_volts(run, F64(step) / 500.0, cow) + 0.01
    }
  }
}
