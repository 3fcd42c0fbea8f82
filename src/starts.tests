import ./farm_file
import ./sample_farms { hand_worked_farm }
import ./survey

// The stony paddock only just passes.
const stony = hand_worked_farm(footing: "0/0") + """
  stake earth ohms=100/100
  run race shed gate metres=10 ohms-per-km=35
  paddock stony race footing=700/700

  """

// With no tries it has to climb, and with a thousand it tries every set.
fn names_found(text: Str) -> Text {
  farm = farm_file.parse(text)
  found = ideal(farm, survey.of(farm).findings, 1000, each(0, 1000))
  found.best.chosen.map(repair => farm.repairs[repair].name).join(" ")
}

test "the ideal start passes over a feed that would restore more, but lose a paddock" {
  quotes = """
    run creek bridge ford metres=100 ohms-per-km=35 weeds=20/20
    paddock east creek
    paddock west creek footing=300/300
    repair feed cost=1 run gate bridge metres=10 ohms-per-km=35
    repair solar cost=1 energizer ford curve=open:5000,100:4000 stake=100/100
    """

  expect names_found(stony + quotes) == "solar"
}

test "the ideal start leaves out quotes that do harm, such as clearing an earth wire" {
  quotes = """
    run lead earth peg metres=1000 ohms-per-km=1 weeds=50/50
    paddock dry race footing=850/850
    repair mow cost=1 clear race
    repair mow-lead cost=1 clear lead
    repair thin cost=1 rewire race ohms-per-km=90000
    repair leak cost=1 stake gate ohms=100/100
    repair small cost=1 replace main curve=open:5000,25:900
    repair gold cost=1001 replace main curve=open:12000,25:9000
    """

  expect names_found(stony + quotes) == "mow"
}

test "options are on one fence if a switch, an energizer or a quote could connect them" {
  farm = farm_file.parse(
    stony + """
      switch cutout gate bridge open
      run creek ford willows metres=100 ohms-per-km=35
      run ridge trig tarn metres=100 ohms-per-km=35
      repair reset cost=1 close cutout
      repair earthing cost=1 stake earth ohms=30/90
      repair solar cost=1 energizer ford curve=500:6000 stake=30/90
      repair battery cost=1 energizer trig curve=500:6000 stake=30/90
      repair feed cost=1 run bridge willows metres=100 ohms-per-km=35
      repair renew cost=1 rewire creek ridge ohms-per-km=11
      """
  )

  expect by_fence(farm, [0, 1, 2, 3]).values() == [[0, 1], [2], [3]]
  expect by_fence(farm, [0, 1, 2, 3, 4]).values() == [[0, 1, 2, 4], [3]]
  expect by_fence(farm, [0, 1, 2, 3, 5]).values() == [[0, 1], [2, 3, 5]]
}

test "the fullest start begins with all that's affordable, with the dearest of any alternatives" {
  farm = farm_file.parse("""
    target 3000
    cow ohms=500 footing=0/0
    energizer main shed earth curve=500:7500
    repair big cost=200 replace main curve=500:8000
    repair stake cost=250 stake earth ohms=30/90
    repair bigger cost=300 replace main curve=500:9000
    repair gold cost=90000000000000000 stake earth ohms=30/90
    repair more-gold cost=90000000000000000 stake earth ohms=30/90
    """)

  expect all_affordable(farm, 299.99) == [0, 1] and all_affordable(farm, 300) == [1, 2]

  // Costs that are too large to add up aren't both in it.
  expect all_affordable(farm, 90000000000000000) == [1, 2, 3]
}

test "a feed is only tried in place of those that it would make a join with" {
  farm = farm_file.parse("""
    target 3000
    cow ohms=500 footing=0/0
    energizer main shed earth curve=500:7500
    stake earth ohms=30/90
    run spare barn barn metres=10 ohms-per-km=35
    run gully ford willows metres=100 ohms-per-km=35
    paddock gully gully
    repair to-barn cost=90000000000000000 run shed barn metres=100 ohms-per-km=35
    repair to-gully cost=80000000000000000 run shed ford metres=100 ohms-per-km=35
    """)

  // The two costs are too large to add up, and that's no reason for the first to give way.
  expect fullest(farm, survey.of(farm).findings, 90000000000000000).chosen == [0]
}
