import ./farm_file
import ./sample_farms { hand_worked_farm }

// Home passes, and the four other paddocks fail.
const text = hand_worked_farm() + """
  stake earth ohms=100/100
  run race shed gate metres=2000 ohms-per-km=100
  run spur shed trig metres=2000 ohms-per-km=500
  run drain shed pump metres=2000 ohms-per-km=500
  switch cutout gate bridge open
  run creek bridge ford metres=1000 ohms-per-km=35 weeds=50/50
  paddock home race
  paddock far spur
  paddock swamp creek
  paddock east drain
  paddock west drain

  repair reopen cost=0 close cutout
  repair spray cost=100 clear creek
  repair gold-spur cost=150 rewire spur ohms-per-km=1
  repair new-spur cost=120 rewire spur ohms-per-km=100
  repair new-drain cost=210 rewire drain ohms-per-km=100
  repair mow cost=0 clear race
  """

fn names_picked(farm_text: Str, budget: Dollars) -> Text {
  farm = farm_file.parse(farm_text)
  picked = pick(farm, budget, 1000)
  expect picked.is_certain
  picked.best.chosen.map(repair => farm.repairs[repair].name).join(" ")
}

test "it restores the most, for the least, with no needless repair" {
  expect names_picked(text, 99.99) == ""
  expect names_picked(text, 100) == "reopen spray"
  expect names_picked(text, 209.99) == "reopen spray"
  expect names_picked(text, 220) == "new-drain"
  expect names_picked(text, 330) == "reopen spray new-drain"
  expect names_picked(text, 9999) == "reopen spray new-spur new-drain"
}

test "it won't give up one paddock to restore two" {
  // Closing the switch livens two paddocks, but their weeds drag down the stony one.
  trade = hand_worked_farm(footing: "0/0") + """
    stake earth ohms=100/100
    run race shed gate metres=10 ohms-per-km=35
    switch cutout shed bridge open
    run creek bridge ford metres=100 ohms-per-km=35 weeds=20/20
    paddock stony race footing=700/700
    paddock east creek
    paddock west creek
    repair reopen cost=0 close cutout
    """

  farm = farm_file.parse(trade)
  expect trial.of(farm, survey.of(farm).findings, [0]) is Trial { restored: 2, lost: 1, .. }
  expect names_picked(trade, 100) == ""
}

test "of plans that restore as many for the same cost, the one with fewest repairs wins" {
  // Reopening and spraying the swamp costs as much, and would leave less shortfall.
  expect names_picked(text.replace("cost=120", "cost=100"), 100) == "new-spur"
}

test "after that, the one that leaves least shortfall wins, wherever it's listed" {
  // Either wire restores far, and neither restores stony.
  farm = text.cut_text("repair reopen").0 + "paddock stony spur footing=2000/2000\n"
  thin = "repair thin cost=120 rewire spur ohms-per-km=200\n"
  thick = "repair thick cost=120 rewire spur ohms-per-km=100\n"
  expect names_picked(farm + each(thin + thick, thick + thin), 120) == "thick"
}

test "a plan is certain until there are more choices than tries" {
  // $100 buys spray or not, and reopen and mow are free, which makes eight choices.
  farm = farm_file.parse(text)
  expect pick(farm, 100, 8).is_certain and not pick(farm, 100, 7).is_certain
}

test "a farm of 100 runs gets about 60,000 tries" {
  var lines = "target 1\ncow ohms=500 footing=0/0\nenergizer main p0 earth curve=500:7500\n"
  for i in 0..100 {
    lines += "run r{i} p{i} p{i + 1} metres=1 ohms-per-km=1\npaddock k{i} r{i}\n"
  }

  expect 55_000 < usual_tries(farm_file.parse(lines)) < 65_000
}

test "a quote for an energizer costs the farm no tries" {
  quote = "\nrepair solar cost=850 energizer ford curve=500:6000 stake=30/90"
  expect usual_tries(farm_file.parse(text + quote)) == usual_tries(farm_file.parse(text))
}

test "two paddocks can both be rewired, though their quotes share a boundary" {
  quotes = hand_worked_farm() + """
    stake earth ohms=100/100
    run ridge shed trig metres=2000 ohms-per-km=500
    run boundary shed gate metres=2000 ohms-per-km=500
    run creek shed ford metres=2000 ohms-per-km=500
    paddock north ridge boundary
    paddock south boundary creek
    repair renew-north cost=100 rewire ridge boundary ohms-per-km=35
    repair renew-south cost=100 rewire boundary creek ohms-per-km=35
    """

  expect names_picked(quotes, 200) == "renew-north renew-south"
}
