import random
import ./farm_file
import ./sample_farms { hand_worked_farm }

fn circuit_of(lines: Str, ground: Ground = :wet) -> Circuit {
  farm = farm_file.parse(hand_worked_farm(footing: "0/0") + lines)

  solve(farm, supply.trace(farm), ground)
}

const cow = Cow { body_ohms: 500.0, footing_ohms: 100.0 }
const race = "run race shed gate metres=2000 ohms-per-km=100"

test "on a clean fence, the cow is in series with the wire, her footing and the stake" {
  lines = "{race}\nstake earth ohms=100/600"
  expect circuit_of(lines, :wet).felt_volts(0, 1.0, cow).is_near(9000.0 * 500.0 / 1000.0, 1e-6)
  expect circuit_of(lines, :wet).felt_volts(0, 0.5, cow).is_near(9000.0 * 500.0 / 900.0, 1e-6)
  expect circuit_of(lines, :dry).felt_volts(0, 1.0, cow).is_near(9000.0 * 500.0 / 1500.0, 1e-6)

  // A meter draws nothing, so it can't see the poor earth.
  expect circuit_of(lines, :dry).meter_volts(0, 1.0).is_near(9000.0, 1e-6)
}

test "stakes work in parallel, each behind its own wire" {
  circuit = circuit_of("""
    {race}
    stake earth ohms=200/200
    run lead earth swamp metres=1000 ohms-per-km=150
    stake swamp ohms=50/50
    """)

  expect circuit.felt_volts(0, 1.0, cow).is_near(4500.0, 1e-6)
  expect circuit.felt_volts(1, 0.5, cow) == 0.0
}

test "with no earth, there's no shock" {
  expect circuit_of(race).felt_volts(0, 0.0, cow) == 0.0
  expect circuit_of(race).idle_output(0) == Output { volts: 9000.0, amps: 0.0, fence_volts: 0.0 }
}

test "weeds load the energizer, and their current raises the earth" {
  // The weeds come to 400 ohms, on a wire of almost none.
  output = circuit_of("""
    run race shed gate metres=1000 ohms-per-km=0.000001 weeds=2.5/0
    stake earth ohms=100/100
    """)
    .idle_output(0)

  expect output.amps.is_near(15.0, 1e-3)
  expect output.volts.is_near(7500.0, 1e-3) and output.fence_volts.is_near(6000.0, 1e-3)
}

test "a ring feeds its middle from both sides" {
  // Closed, the middle is behind two halves of 400 ohms. Open, a quarter of the way is as far.
  (state, along) = each(("closed", 0.5), ("open", 0.25))
  circuit = circuit_of("""
    run ring gate bridge metres=8000 ohms-per-km=100
    switch in shed gate closed
    switch back bridge shed {state}
    stake earth ohms=100/100
    """)

  expect circuit.felt_volts(0, along, cow).is_near(4500.0, 1e-6)
}

test "a run behind an open switch has no volts, and its weeds take none" {
  circuit = circuit_of("""
    {race}
    switch cutout gate bridge open
    run creek bridge ford metres=1000 ohms-per-km=35 weeds=50/50
    stake earth ohms=100/100
    """)

  expect circuit.felt_volts(0, 1.0, cow).is_near(4500.0, 1e-6)
  expect circuit.felt_volts(1, 0.0, cow) == 0.0 and circuit.meter_volts(1, 0.0) == 0.0
}

// Any size between the two is as likely as any other.
fn any_size(edit rng: random.Rng, least: F64, most: F64) -> F64 {
  least * (most / least).pow(rng.float())
}

// A few runs, from clean and short to far worse than any farm's, on a curve with steps in it.
fn rough_farm(edit rng: random.Rng) -> Farm {
  var text =
    "target 1\ncow ohms=500 footing=0/0\nstake earth ohms={any_size(edit rng, 2.0, 200.0)}/1\n"
  text += "energizer main p0 earth curve=open:9500"
  var ohms = any_size(edit rng, 500.0, 5000.0), volts = 9500.0
  for _ in 0..rng.between(1, 7) {
    ohms /= any_size(edit rng, 1.001, 3.0)
    volts /= any_size(edit rng, 1.0, 2.0)
    text += ",{ohms}:{volts}"
  }

  for i in 0..rng.between(1, 3) {
    weeds = if rng.chance(0.3) { 0.0 } else { any_size(edit rng, 0.05, 30.0) }
    text += "\nrun r{i} p{rng.below(i + 1)} p{rng.below(i + 2)} weeds={weeds}/0"
    text += " metres={any_size(edit rng, 100.0, 20000.0)} ohms-per-km={any_size(edit rng, 10.0, 2000.0)}"
  }

  farm_file.parse(text)
}

fn expect_none_weaker(circuit: Circuit, run: Size, walker: Cow) {
  weakest = circuit.weakest_spot(run, walker)
  expect weakest.value == circuit.felt_volts(run, weakest.along, walker)
  for step in 0..=200 {
    expect weakest.value <= circuit.felt_volts(run, F64(step) / 200.0, walker) + 0.01
  }
}

test "a walk along the run finds no weaker spot, whatever the energizer's curve" {
  var rng = random.new(each(0..20))
  for _ in 0..200 {
    farm = rough_farm(edit rng)
    circuit = solve(farm, supply.trace(farm), :wet)
    walker = Cow { body_ohms: 500.0, footing_ohms: any_size(edit rng, 1.0, 1000.0) }
    for run in 0..farm.runs.size { expect_none_weaker(circuit, run, walker) }
  }
}

test "a run with two dips needs more than a scan of four steps" {
  // A weedy run in a ring with a thin one. Its far end is a dip, but there's a deeper one before
  // it.
  farm = farm_file.parse("""
    target 3000
    cow ohms=500 footing=0/0
    energizer main shed earth curve=open:9500,335:8774
    stake earth ohms=56/56
    run weedy shed gate metres=10000 ohms-per-km=1060 weeds=0.164/0
    run thin shed gate metres=10000 ohms-per-km=2570
    """)

  circuit = solve(farm, supply.trace(farm), :wet)
  walker = Cow { body_ohms: 500.0, footing_ohms: 2.0 }
  quarters = [0.0, 0.25, 0.5, 0.75, 1.0].map(along => circuit.felt_volts(0, along, walker))
  expect quarters.reversed().is_sorted()
  expect circuit.weakest_spot(0, walker).value < quarters[4] - 5.0
  expect_none_weaker(circuit, 0, walker)
}

test "a run has a corner wherever the cow loads the energizer to a point of its curve" {
  // The ring's middle is behind 1,000 ohms, so the energizer sees from 700 to 1,700 and back.
  farm = farm_file.parse("""
    target 3000
    cow ohms=500 footing=100/100
    energizer main shed earth curve=2000:9000,1660:8000,1340:7000,600:6000
    stake earth ohms=100/100
    run ring shed shed metres=40000 ohms-per-km=100
    """)

  corners = solve(farm, supply.trace(farm), :wet).corners(0, cow)
  expect corners.map(along => along.to_fixed(9))
    == ["0.200000000", "0.400000000", "0.600000000", "0.800000000"]
}

test "a straight run has its corner, whichever way it was entered" {
  // The energizer sees from 700 ohms at the shed to 1,700 at the gate.
  (ends, corner) = each(("shed gate", 0.3), ("gate shed", 0.7))
  farm = farm_file.parse("""
    target 3000
    cow ohms=500 footing=100/100
    energizer main shed earth curve=open:9000,1000:8000
    stake earth ohms=100/100
    run race {ends} metres=10000 ohms-per-km=100
    """)

  corners = solve(farm, supply.trace(farm), :wet).corners(0, cow)
  expect corners.size == 1 and corners[0].is_near(corner, 1e-9)
}
