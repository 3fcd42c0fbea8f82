import random
import ./farm_file
import ./plan

// A branching fence of eight runs, some behind open switches, with about a dozen repairs on offer.
fn random_farm(seed: Int) -> Farm {
  var rng = random.new(seed)
  var text = """
    target 3000
    cow ohms=500 footing=50/250
    energizer main p0 earth curve=open:9000,500:7500,100:4000
    stake earth ohms=30/120
    repair stakes cost={rng.between(100, 400)} stake earth ohms=15/50
    repair big cost={rng.between(600, 1500)} replace main curve=open:9800,500:9000,100:7000

    """

  for i in 1..=8 {
    state = if rng.chance(0.15) { "open" } else { "closed" }
    weeds = rng.below(5)
    ohms = if rng.chance(0.3) { 140 } else { 35 }
    text += "switch s{i} p{rng.below(i)} g{i} {state}\npaddock k{i} r{i}\n"
    text += "run r{i} g{i} p{i} metres={rng.between(500, 2000)} ohms-per-km={ohms} weeds={weeds}/0\n"
    if state == "open" {
      text += "repair close{i} cost={rng.between(0, 50)} close s{i}\n"
    }

    if weeds > 0 {
      text += "repair clear{i} cost={rng.between(50, 400)} clear r{i}\n"
    }

    if ohms > 35 {
      text += "repair wire{i} cost={rng.between(200, 800)} rewire r{i} ohms-per-km=35\n"
    }
  }

  farm_file.parse(text)
}

test "given tries enough, it finds the best plan" {
  farm = random_farm(each(0..12))
  budget: Dollars = each(300, 900, 9000)
  exact = plan.pick(farm, budget, 1_000_000)
  expect exact.is_certain
  expect propose(farm, survey.of(farm).findings, budget, 1_000_000) == exact.best.chosen
}

test "given a single try, its plan still has no needless repair" {
  farm = random_farm(each(0..12))
  today = survey.of(farm).findings
  picked = plan.pick(farm, 9000, 1)
  expect not picked.is_certain and picked.best.restored > 0
  for repair in picked.best.chosen {
    without = trial.of(farm, today, picked.best.chosen.filter(other => other != repair))
    expect without.lost > 0 or without.restored < picked.best.restored
  }
}
