const start = """
  target 3000
  cow ohms=500 footing=50/400
  energizer main shed earth curve=open:9000,500:7500
  run race shed gate metres=800 ohms-per-km=35
  """

fn mistake_in(text: Str) -> Text {
  _ = parse(text) catch mistake { return "{mistake}" }
  "no mistake"
}

test "reads every kind of line, in any order" {
  farm = parse("""
    paddock Far creek RACE footing=10/900
    paddock Home race
    stake earth ohms=30/120
    switch cutout gate bridge open
    run creek bridge Bridge metres=1200 ohms-per-km=40 weeds=2/0.5
    {start}
    """)

  expect farm.target_volts == 3000 and farm.cow_ohms == 500.0
  expect farm.posts == ["shed", "earth", "bridge", "gate"]
  expect farm.energizers[0].live == 0 and farm.energizers[0].earth == 1
  expect farm.energizers[0].curve.volts_into(0.002).is_near(7500.0, 1e-9)
  expect farm.runs[0] == Run {
    name: "creek",
    ends: Link { from: 2, to: 2 },
    metres: 1200.0,
    ohms_per_km: 40.0,
    weeds: WetDry { wet: 2.0, dry: 0.5 },
  }

  expect farm.runs[1].weeds == WetDry { wet: 0.0, dry: 0.0 }
  expect farm.switches == [Switch { name: "cutout", ends: Link { from: 3, to: 2 }, is_open: true }]
  expect farm.stakes == [Stake { post: 1, ohms: WetDry { wet: 30.0, dry: 120.0 } }]
  expect farm.paddocks == [
    Paddock { name: "Far", runs: [0, 1], footing: WetDry { wet: 10.0, dry: 900.0 } },
    Paddock { name: "Home", runs: [1], footing: WetDry { wet: 50.0, dry: 400.0 } },
  ]
}

test "reads readings and earth tests, and keeps them in the file's order" {
  farm = parse("""
    reading SHED gate wet volts=4300 amps=27
    earth-test Main dry volts=900
    reading gate shed dry amps=0.5 volts=1
    {start}
    """)

  (outward, inward) = (Link { from: 0, to: 2 }, Link { from: 2, to: 0 })
  expect farm.readings == [
    Reading { line: 1, place: :wire(outward, 27), ground: :wet, volts: 4300 },
    Reading { line: 2, place: :earth(0), ground: :dry, volts: 900 },
    Reading { line: 3, place: :wire(inward, 0.5), ground: :dry, volts: 1 },
  ]
}

test "a mistake in a reading says what's wrong" {
  bad_volts = "volts= should be a whole number from 1 to 1e12, not"
  bad_amps = "amps= should be from 0 to 1e12, with at most one decimal place, not"
  (line, message) = each(
    ("reading shed barn wet volts=1 amps=1", "no post is called 'barn'"),
    ("reading shed gate damp volts=1 amps=1", "expected wet or dry"),
    ("reading shed gate volts=1 amps=1", "expected wet or dry"),
    ("reading shed gate wet volts=1", "amps= is missing"),
    ("reading shed gate wet volts=0 amps=1", "{bad_volts} '0'"),
    ("reading shed gate wet volts=4300.5 amps=1", "{bad_volts} '4300.5'"),
    ("reading shed gate wet volts=1 amps=2.25", "{bad_amps} '2.25'"),
    ("reading shed gate wet volts=1 amps=-1", "{bad_amps} '-1'"),
    ("earth-test solar wet volts=900", "no energizer is called 'solar'"),
    ("earth-test main wet", "volts= is missing"),
    ("earth-test main wet volts=900 amps=1", "didn't expect amps="),
  )

  expect mistake_in("{start}\n{line}") == "line 5: {message}"
}

test "a macron is the same however it was typed" {
  farm = parse("{start}\nswitch s \u{14d}pua o\u{304}pua closed")
  expect farm.switches[0].ends.from == farm.switches[0].ends.to
}

test "a mistake says what's wrong, and on which line" {
  (line, message) = each(
    ("target 2000", "a farm has only one of these lines"),
    ("run Race a b metres=1 ohms-per-km=1", "another run is called 'Race'"),
    ("run spur a b ohms-per-km=1", "metres= is missing"),
    ("run spur a metres=1 ohms-per-km=1", "expected the post where it ends"),
    ("run spur a b metres=1 ohms-per-km=1 weed=1/1", "didn't expect weed="),
    ("run spur a b metres=1 ohms-per-km=1 weeds=1", "write weeds=WET/DRY, with two numbers"),
    ("switch s a b shut", "expected open or closed"),
    ("stake eart ohms=30/120", "no post is called 'eart'"),
    ("stake earth", "ohms= is missing"),
    ("stake earth ohms=0/120", "ohms= should be a number from 0.000001 to 1e12, not '0'"),
    ("repair r clear race", "cost= is missing"),
    ("repair r cost=-1 clear race", "cost= should be in dollars, such as 120 or 89.50, not '-1'"),
    ("repair r cost=1 mow race", "expected clear, rewire, close, replace, stake, run or energizer"),
    ("repair r cost=1 run shed barn metres=1 ohms-per-km=1", "no post is called 'barn'"),
    ("paddock far", "expected at least one run"),
    ("paddock far creek", "no run is called 'creek'"),
    ("energizer solar a b curve=open:5000", "a curve needs at least one point with a load"),
    (
      "energizer solar a b curve=5000",
      "write a curve as OHMS:VOLTS pairs, such as curve=open:9000,500:7000",
    ),
  )

  expect mistake_in("{start}\n{line}") == "line 5: {message}"
}

test "a farm needs a target, a cow and an energizer" {
  expect mistake_in("") == "it needs a line such as 'target 3000'"
  expect mistake_in("target 3000") == "it needs a line such as 'cow ohms=500 footing=50/400'"
  expect mistake_in("target 3000\ncow ohms=500 footing=0/0") == "there's no energizer"
  expect mistake_in("target 2.5")
    == "line 1: the target should be a whole number of volts from 1 to 1e12, not '2.5'"
  expect mistake_in("gate 1").starts_with("line 1: 'gate' isn't one of target, cow, energizer,")
}

test "only weeds and footing can be 0" {
  line = each(
    "run spur a b metres=0 ohms-per-km=1",
    "run spur a b metres=1 ohms-per-km=0",
    "repair r cost=1 rewire race ohms-per-km=0",
    "energizer solar a b curve=0:5000",
    "energizer solar a b curve=500:0",
  )

  expect mistake_in("{start}\n{line}")
    .ends_with("should be a number from 0.000001 to 1e12, not '0'")
  expect mistake_in("{start}\npaddock far race footing=0/0") == "no mistake"
}

test "a mistake in a quote for an energizer says what's wrong" {
  bad_ohms = "stake= should be a number from 0.000001 to 1e12, not"
  (rest, message) = each(
    ("curve=500:6000 stake=30/90", "expected the name of the post"),
    ("barn curve=500:6000 stake=30/90", "no post is called 'barn'"),
    ("gate earth curve=500:6000 stake=30/90", "didn't expect 'earth'"),
    ("gate stake=30/90", "curve= is missing"),
    ("gate curve=open:6000 stake=30/90", "a curve needs at least one point with a load"),
    ("gate curve=500:6000", "stake= is missing"),
    ("gate curve=500:6000 stake=30", "write stake=WET/DRY, with two numbers"),
    ("gate curve=500:6000 stake=0/90", "{bad_ohms} '0'"),
    ("gate curve=500:6000 stake=30/2e12", "{bad_ohms} '2e12'"),
  )

  expect mistake_in("{start}\nrepair solar cost=850 energizer {rest}") == "line 5: {message}"
}

test "no line can name a quoted energizer" {
  quote = "repair solar cost=850 energizer gate curve=500:6000 stake=30/90"
  line = each("repair big cost=1 replace solar curve=500:9000", "earth-test solar wet volts=90")
  expect mistake_in("{start}\n{quote}\n{line}") == "line 6: no energizer is called 'solar'"
}
