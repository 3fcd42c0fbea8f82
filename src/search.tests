import random
import ./farm_file
import ./plan
import ./sample_farms { hand_worked_farm, weedy_line }

// A branching fence of eight runs, some behind open switches, with about a dozen repairs on offer.
fn random_farm(seed: Int) -> Farm {
  var rng = random.new(seed)
  var text = """
    target 3000
    cow ohms=500 footing=50/250
    energizer main p0 earth curve=open:9000,500:7500,100:4000
    stake earth ohms=30/120
    repair stakes cost={rng.between(100, 400)} stake earth ohms=15/50
    repair big cost={rng.between(600, 1500)} replace main curve=open:9800,500:9000,100:7000

    """

  for i in 1..=8 {
    state = if rng.chance(0.15) { "open" } else { "closed" }
    weeds = rng.below(5)
    ohms = if rng.chance(0.3) { 140 } else { 35 }
    text += "switch s{i} p{rng.below(i)} g{i} {state}\npaddock k{i} r{i}\n"
    text += "run r{i} g{i} p{i} metres={rng.between(500, 2000)} ohms-per-km={ohms} weeds={weeds}/0\n"
    if state == "open" {
      text += "repair close{i} cost={rng.between(0, 50)} close s{i}\n"
    }

    if weeds > 0 {
      text += "repair clear{i} cost={rng.between(50, 400)} clear r{i}\n"
    }

    if ohms > 35 {
      text += "repair wire{i} cost={rng.between(200, 800)} rewire r{i} ohms-per-km=35\n"
    }
  }

  farm_file.parse(text)
}

test "given tries enough, it finds the best plan" {
  farm = random_farm(each(0..12))
  budget: Dollars = each(300, 900, 9000)
  exact = plan.pick(farm, budget, 1_000_000)
  expect exact.is_certain
  expect propose(farm, survey.of(farm).findings, budget, 1_000_000) == exact.best.chosen
}

test "given a single try, its plan still has no needless repair" {
  farm = random_farm(each(0..12))
  today = survey.of(farm).findings
  picked = plan.pick(farm, 9000, 1)
  expect not picked.is_certain and picked.best.restored > 0
  for repair in picked.best.chosen {
    without = trial.of(farm, today, picked.best.chosen.filter(other => other != repair))
    expect without.lost > 0 or without.restored < picked.best.restored
  }
}

test "given a tenth of the tries that it would take to be certain, it restores as many" {
  farm = random_farm(each(0..12))
  budget: Dollars = each(300, 900, 9000)
  choice_count = (choices.all(farm, budget, 1_000_000) else panic("it has few repairs")).size
  searched = plan.pick(farm, budget, choice_count / 10)
  expect not searched.is_certain
  expect searched.best.restored == plan.pick(farm, budget, choice_count).best.restored
}

test "a choice is more promising if more paddocks pass, then if less is short, then if it's cheaper" {
  usual = Trial { chosen: [], cost: 50, restored: 2, lost: 1, shortfall: 500 }
  better = each(
    Trial { ..usual, restored: 3, shortfall: 900, cost: 90 },
    Trial { ..usual, lost: 0, shortfall: 900, cost: 90 },
    Trial { ..usual, shortfall: 400, cost: 90 },
    Trial { ..usual, cost: 40 },
  )

  expect is_more_promising(better, usual) and not is_more_promising(usual, better)
}

const twenty_weedy = weedy_line(20, metres: 200, weeds: "40/10", dearer_by: 10)

test "it finds a plan that has to clear a whole block before its switch is worth closing" {
  // Clearing a dead run changes nothing, and closing the switch onto weeds loses home.
  text = hand_worked_farm() + """
    stake earth ohms=100/100
    run race shed gate metres=2000 ohms-per-km=100
    paddock home race
    switch cutout gate p0 open
    repair reopen cost=25 close cutout

    """

  expect plan.pick(farm_file.parse(text + twenty_weedy), 5000, 5000).best.restored == 20
}

// A long fence with cut-outs, many of them open, and a repair on offer for every fault. The repairs
// are listed from the shed outwards.
fn neglected_farm(seed: Int) -> Farm {
  var rng = random.new(seed)
  var text = """
    target 3000
    cow ohms=500 footing=50/250
    energizer main p0 earth curve=open:9000,500:7500,100:4000
    stake earth ohms=15/60

    """

  for i in 1..=30 {
    state = if i > 3 and rng.chance(0.2) { "open" } else { "closed" }
    weeds = rng.below(4) * 10
    text += "switch s{i} p{rng.between(max(i - 3, 0), i - 1)} g{i} {state}\npaddock k{i} r{i}\n"
    text += "run r{i} g{i} p{i} metres={rng.between(200, 500)} ohms-per-km=35 weeds={weeds}/0\n"
    if state == "open" {
      text += "repair close{i} cost={rng.between(0, 50)} close s{i}\n"
    }

    if weeds > 0 {
      text += "repair clear{i} cost={rng.between(50, 400)} clear r{i}\n"
    }
  }

  farm_file.parse(text)
}

test "it restores as many as mending everything from the shed outwards, for the same money" {
  farm = neglected_farm(each(0..12))
  mended: List<Size> = List.filled_by(farm.repairs.size * each(2, 3, 4) / 4, repair => repair)
  by_hand = trial.of(farm, survey.of(farm).findings, mended)
  expect by_hand.lost == 0
  expect plan.pick(farm, by_hand.cost, 2000).best.restored >= by_hand.restored
}

test "what does harm is given up first, then what's idle, and what holds today's stock last" {
  farm = random_farm(0)
  usual = Trial { chosen: [], cost: 500, restored: 5, lost: 1, shortfall: 900 }
  losses = [
    Trial { ..usual, cost: 490, shortfall: 800 },
    Trial { ..usual, cost: 490, restored: 3, lost: 0 },
    Trial { ..usual, cost: 100 },
    Trial { ..usual, cost: 500 },
    Trial { ..usual, cost: 490, shortfall: 901 },
    Trial { ..usual, cost: 100, restored: 3 },
    Trial { ..usual, cost: 490, restored: 4 },
    Trial { ..usual, cost: 100, lost: 2 },
  ].map(after => loss(farm, 500, usual, after))

  for i in 1..losses.size { expect losses[i - 1] < losses[i] }
}

test "giving up a block's only feed gives up the work in that block, and no other" {
  farm = farm_file.parse("""
    target 3000
    cow ohms=500 footing=0/0
    energizer main shed earth curve=500:7500
    run race shed gate metres=100 ohms-per-km=35
    switch cutout gate bridge open
    run creek bridge ford metres=100 ohms-per-km=35
    switch flood-gate ford swamp open
    repair reopen cost=1 close cutout
    repair feed cost=1 run shed ford metres=100 ohms-per-km=35
    repair spray cost=1 clear creek
    repair reset cost=1 close flood-gate
    repair twin cost=1 run bridge ford metres=100 ohms-per-km=35
    repair renew-both cost=1 rewire creek race ohms-per-km=11
    repair stake cost=1 stake earth ohms=30/90
    repair big cost=1 replace main curve=500:9000
    """)

  expect without(farm, [0, 1, 2, 3, 4, 5, 6, 7], 0) == [1, 2, 3, 4, 5, 6, 7]
  feed: Size = each(0, 1)
  expect without(farm, [feed, 2, 3, 4, 5, 6, 7], feed) == [5, 6, 7]
}

test "giving up a new energizer gives up the work in its block, and no other" {
  farm = farm_file.parse("""
    target 3000
    cow ohms=500 footing=0/0
    energizer main shed earth curve=500:7500
    run creek bridge ford metres=100 ohms-per-km=35
    run tops trig tarn metres=100 ohms-per-km=35
    repair solar cost=1 energizer ford curve=500:6000 stake=30/90
    repair spray-creek cost=1 clear creek
    repair battery cost=1 energizer trig curve=500:6000 stake=30/90
    repair spray-tops cost=1 clear tops
    """)

  expect without(farm, [0, 1, 2, 3], 0) == [2, 3]
}

// Solar is too weak for the block. Main can power it, but only once it's all been cleared.
fn weedy_block(feeds: Str) -> Farm {
  var text = hand_worked_farm() + """
    energizer solar hut rod curve=500:2000
    stake earth ohms=100/100
    stake rod ohms=100/100
    run race shed gate metres=2000 ohms-per-km=100
    run spare barn barn metres=10 ohms-per-km=35
    paddock home race

    """

  for i, feed in feeds.split_text(", ").list() {
    settings = if feed.contains("energizer") { "stake=100/100" } else { "metres=10 ohms-per-km=35" }
    text += "repair feed{i} {feed} {settings}\n"
  }

  farm_file.parse(text + twenty_weedy)
}

test "it finds the feed that works for a weedy block, whatever the feeds that clash with it cost" {
  feeds = each(
    "cost=300 run gate p0, cost=700 run hut p20",
    "cost=700 run gate p0, cost=300 run hut p20",
    "cost=300 run gate p0, cost=700 run earth p20",
    "cost=300 run gate p0, cost=700 run hut p20, cost=800 run hut p10",
    "cost=600 run gate barn, cost=100 run barn p0, cost=500 run hut p20",
    "cost=500 run hut p20, cost=600 run gate barn, cost=100 run barn p0",
  )

  expect plan.pick(weedy_block(feeds), 9000, 2000).best.restored == 20
}

test "it finds the feed that works for a weedy block, when some are new energizers" {
  (strong, weak) = ("energizer p0 curve=open:9000,25:1800", "energizer p20 curve=500:2000")
  feeds = each(
    "cost=300 {strong}, cost=700 {weak}",
    "cost=700 {strong}, cost=300 {weak}",
    "cost=300 {strong}, cost=700 run hut p20",
    "cost=300 run gate p0, cost=700 {weak}",
    "cost=300 {strong.replace("p0", "barn")}, cost=100 run barn p0, cost=700 {weak}",
  )

  expect plan.pick(weedy_block(feeds), 9000, 2000).best.restored == 20
}
