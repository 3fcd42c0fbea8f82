import ./farm_file

// The wire has next to no resistance, so each of the live runs takes 1 A per kilovolt when wet.
const typed = """
  target 3000
  cow ohms=500 footing=0/0
  energizer main shed rod curve=open:9000,25:1800
  stake rod ohms=100/200
  run race shed gate metres=1000 ohms-per-km=0.000001 weeds=1/0.5
  run creek ford gate metres=1000 ohms-per-km=0.000001 weeds=1/0.5
  switch cutout gate yards closed
  run ring yards yards metres=1000 ohms-per-km=0.000001 weeds=1/0.5
  switch flood-gate ford willows open
  run swamp willows drain metres=1000 ohms-per-km=0.000001 weeds=1/0.5

  """

// The weeds on race, creek, ring and swamp.
fn weeds_after(lines: [Str]) -> Text {
  farm = of(farm_file.parse(typed + lines.join("\n"))).farm
  farm.runs.map(run => "{run.weeds.wet}/{run.weeds.dry}").join(" ")
}

test "a reading scales all that's fed through its wire, in both grounds" {
  expect weeds_after([]) == "1/0.5 1/0.5 1/0.5 1/0.5"
  expect weeds_after(["reading shed gate wet volts=1000 amps=6"]) == "2/1 2/1 2/1 1/0.5"
  expect weeds_after(["reading gate ford dry volts=1000 amps=2"]) == "1/0.5 4/2 1/0.5 1/0.5"
  expect weeds_after(["reading gate yards wet volts=2000 amps=6"]) == "1/0.5 1/0.5 3/1.5 1/0.5"
}

test "a reading further out is settled first, wherever it is in the file" {
  (near, far) =
    ("reading shed gate wet volts=1000 amps=9", "reading gate ford wet volts=1000 amps=5")
  expect weeds_after([near, far]) == "2/1 5/2.5 2/1 1/0.5"
  expect weeds_after([far, near]) == "2/1 5/2.5 2/1 1/0.5"
}

test "a reading further out in the other ground takes no runs from one" {
  expect weeds_after([
    "reading shed gate wet volts=1000 amps=6",
    "reading gate ford dry volts=1000 amps=4",
  ]) == "2/1 2/4 2/1 1/0.5"
}

test "a stake leaks for the reading that covers it, but not for one taken at its post" {
  stake = "stake gate ohms=1000/1000"
  expect weeds_after([stake, "reading shed gate wet volts=1000 amps=7"]) == "2/1 2/1 2/1 1/0.5"
  expect weeds_after([stake, "reading gate yards wet volts=1000 amps=7"])
    == "1/0.5 1/0.5 7/3.5 1/0.5"
}

test "stakes on live posts and proposed runs keep their typed figures" {
  farm = farm_file.parse(
    typed + """
      stake ford ohms=1000/3000
      repair spur cost=9 run ford drain metres=100 ohms-per-km=35 weeds=1/0.5
      reading shed gate wet volts=1000 amps=7
      """
  )

  scaled = of(farm).farm
  expect scaled == Farm { ..farm, runs: scaled.runs, readings: [] }
}
