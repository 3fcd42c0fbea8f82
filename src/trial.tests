import ./farm_file
import ./sample_farms { hand_worked_farm }

// A cow gets 4,500 V at home, and 2,250 V in far.
const text = hand_worked_farm() + """
  stake earth ohms=100/100
  run race shed gate metres=2000 ohms-per-km=100
  run spur gate trig metres=2000 ohms-per-km=500
  switch cutout gate bridge open
  run creek bridge ford metres=1000 ohms-per-km=35 weeds=50/50
  paddock home race
  paddock far spur
  paddock swamp creek

  repair reopen cost=0 close cutout
  repair spray cost=100 clear creek
  repair patch cost=200 rewire spur ohms-per-km=400
  repair renew cost=500 rewire spur ohms-per-km=100
  repair gold cost=500.01 rewire spur ohms-per-km=1
  """

test "two repairs can restore what neither does alone" {
  farm = farm_file.parse(text)
  today = survey.of(farm).findings
  expect of(farm, today, [0]) is Trial { restored: 0, lost: 1, .. }
  expect of(farm, today, [1]) is Trial { restored: 0, lost: 0, shortfall: 3750, .. }
  expect of(farm, today, [0, 1])
    == Trial { chosen: [0, 1], cost: 100, restored: 1, lost: 0, shortfall: 750 }
}

test "the ranking has what restores first, what does harm last, and nothing over the budget" {
  farm = farm_file.parse(text)
  ranked = rank(farm, survey.of(farm).findings, 500)
  expect ranked.map(trial => farm.repairs[trial.chosen[0]].name)
    == ["renew", "patch", "spray", "reopen"]
}

test "of repairs that do the same, the cheapest ranks first" {
  farm = farm_file.parse(
    text + """

      repair renew-too cost=499.99 rewire spur ohms-per-km=100
      repair mow cost=99.99 clear race
      """
  )

  ranked = rank(farm, survey.of(farm).findings, 500)
  expect ranked.map(trial => farm.repairs[trial.chosen[0]].name)
    == ["renew-too", "renew", "patch", "mow", "spray", "reopen"]
}
