import ./farm_file
import ./sample_farms { hand_worked_farm }

// The wire has next to no resistance, so each of the live runs takes 1 A per kilovolt when wet.
const typed = hand_worked_farm(footing: "0/0") + """
  stake earth ohms=100/200
  run race shed gate metres=1000 ohms-per-km=0.000001 weeds=1/0.5
  run creek ford gate metres=1000 ohms-per-km=0.000001 weeds=1/0.5
  switch cutout gate yards closed
  run ring yards yards metres=1000 ohms-per-km=0.000001 weeds=1/0.5
  switch flood-gate ford willows open
  run swamp willows drain metres=1000 ohms-per-km=0.000001 weeds=1/0.5

  """

// The weeds on race, creek, ring and swamp.
fn weeds_after(lines: [Str]) -> Text {
  farm = of(farm_file.parse(typed + lines.join("\n"))).farm
  farm.runs.map(run => "{run.weeds.wet}/{run.weeds.dry}").join(" ")
}

test "a reading scales all that's fed through its wire, in both grounds" {
  expect weeds_after([]) == "1/0.5 1/0.5 1/0.5 1/0.5"
  expect weeds_after(["reading shed gate wet volts=1000 amps=6"]) == "2/1 2/1 2/1 1/0.5"
  expect weeds_after(["reading gate ford dry volts=1000 amps=2"]) == "1/0.5 4/2 1/0.5 1/0.5"
  expect weeds_after(["reading gate yards wet volts=2000 amps=6"]) == "1/0.5 1/0.5 3/1.5 1/0.5"
}

test "a reading further out is settled first, wherever it is in the file" {
  (near, far) =
    ("reading shed gate wet volts=1000 amps=9", "reading gate ford wet volts=1000 amps=5")
  expect weeds_after([near, far]) == "2/1 5/2.5 2/1 1/0.5"
  expect weeds_after([far, near]) == "2/1 5/2.5 2/1 1/0.5"
}

test "a reading further out in the other ground takes no runs from one" {
  expect weeds_after([
    "reading shed gate wet volts=1000 amps=6",
    "reading gate ford dry volts=1000 amps=4",
  ]) == "2/1 2/4 2/1 1/0.5"
}

test "a stake leaks for the reading that covers it, but not for one taken at its post" {
  stake = "stake gate ohms=1000/1000"
  expect weeds_after([stake, "reading shed gate wet volts=1000 amps=7"]) == "2/1 2/1 2/1 1/0.5"
  expect weeds_after([stake, "reading gate yards wet volts=1000 amps=7"])
    == "1/0.5 1/0.5 7/3.5 1/0.5"
}

test "stakes on live posts and proposed runs keep their typed figures" {
  farm = farm_file.parse(
    typed + """
      stake ford ohms=1000/3000
      repair spur cost=9 run ford drain metres=100 ohms-per-km=35 weeds=1/0.5
      reading shed gate wet volts=1000 amps=7
      """
  )

  scaled = of(farm).farm
  expect scaled == Farm { ..farm, runs: scaled.runs, readings: [] }
}

// The stake at the gate is all that leaks.
const earthed = hand_worked_farm(footing: "0/0") + """
  run race shed gate metres=1000 ohms-per-km=100
  stake gate ohms=400/400

  """

fn stakes_after(lines: [Str]) -> Text {
  farm = of(farm_file.parse(earthed + lines.join("\n"))).farm
  farm.stakes.map(stake => "{stake.ohms.wet}/{stake.ohms.dry}").join(" ")
}

test "an earth test scales the stakes in both grounds, unless the other has its own" {
  (stake, wet) = ("stake earth ohms=100/200", "earth-test main wet volts=3000")
  expect stakes_after([stake, wet]) == "400/400 300/600"
  expect stakes_after([stake, wet, "earth-test main dry volts=1800"]) == "400/400 300/150"
}

test "an earth test scales each stake that's wired to that earth today, and no other" {
  // Twice 100 ohms and 400 ohms of wire are in parallel with twice 300, which makes 300.
  expect stakes_after([
    "earth-test main wet volts=3000",
    "run lead earth swamp metres=4000 ohms-per-km=100",
    "stake swamp ohms=100/100",
    "switch link earth pit closed",
    "stake pit ohms=300/300",
    "switch spare earth dam open",
    "stake dam ohms=7/7",
    "energizer solar hut peg curve=500:4000",
    "stake peg ohms=9/9",
  ]) == "400/400 200/200 600/600 7/7 9/9"
}

test "an earth test waits for the weeds, even those that are read in the other ground" {
  // The weeds come to 400 ohms, so the fence is 300 with the stake at the gate and the race.
  expect stakes_after([
    "earth-test main wet volts=3000",
    "stake earth ohms=100/200",
    "run creek gate ford metres=1000 ohms-per-km=0.000001 weeds=1/0.4",
    "reading gate ford dry volts=1000 amps=1",
  ]) == "400/400 200/400"
}

test "an earth test that's halfway between two factors takes the nearer to 1" {
  // This energizer gives its most, 20 A, so each thousandth loses 2 V more.
  weak = earthed.replace("open:9000,25:1800", "1000:20000") + "stake earth ohms=100/100\n"
  (volts, ohms) = each((1001, 50.1), (1999, 100.0), (2001, 100.0), (3003, 150.1), (4447, 222.3))
  scaled = of(farm_file.parse(weak + "earth-test main wet volts={volts}"))
  expect scaled.farm.stakes[1].ohms.wet == ohms
}
