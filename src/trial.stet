// Tries a choice of repairs by solving the whole farm again. Their effects can't be added up: two
// may only work together, and one can make things worse, as closing a switch onto weeds does.
import parallel
import ./choices
import ./farm { Dollars, Farm, Money }
import ./repairs
import ./safety { has_no_join_after, has_no_join_after_any_one }
import ./survey { Finding }

pub data Trial {
  chosen: List<Size>,
  cost: Money,
  restored: Size,  // how many paddocks fail today, and would pass
  lost: Size,      // how many pass today, and would fail
  shortfall: Int,  // the volts that the failing paddocks would lack, added up
}

// Trials are put in three orders, since three different things are asked of them. In each order the
// lowest is the best.

// Which is the better buy? This is the owner's rule for a plan: the most restored, then the
// cheapest, then the fewest repairs. A trial that loses a paddock has to be ruled out first.
pub fn Trial.order_as_plan(self) -> (Int, Int, Int, Int) {
  (-@restored, @cost.units, @chosen.size, @shortfall)
}

// Which is the better fence, whatever it costs? A lost paddock outweighs any number restored, since
// no plan may lose one. Shortfall counts, so that a repair that only helps is still a gain.
pub fn Trial.order_as_fence(self) -> (Int, Int, Int) { (@lost, -@restored, @shortfall) }

// Which is the better one for a search to step on from? Here a lost paddock only cancels a restored
// one, since a later step may win it back. Shortfall goes before cost, since it shows how near the
// next paddock is to passing.
pub fn Trial.order_as_step(self) -> (Int, Int, Int) { (@lost - @restored, @shortfall, @cost.units) }

// `today` is the farm's own findings. Fails with a `wiring.Refusal` if it makes a join.
pub fn of(farm: Farm, today: [Finding], chosen: [Size]) -> Trial {
  claim succeeds == has_no_join_after(farm, chosen)
  claim if succeeds {
    result.chosen == chosen
      and result.cost == repairs.price(farm, chosen)
      and result.cost.units == choices.cents(farm, chosen)
  }

  claim if succeeds {
    survey.of(repairs.apply(farm, chosen)) returns after
      and result.restored == count_turned(today, after.findings, today.size, true)
      and result.lost == count_turned(today, after.findings, today.size, false)
      and (result.lost == 0) == keeps_passing(today, after.findings)
      and result.shortfall == after.findings.sum(finding => volts_short(farm, finding))
  }

  findings = survey.of(repairs.apply(farm, chosen)).findings
  var restored: Size = 0, lost: Size = 0
  for i, before in today {
    invariant restored == count_turned(today, findings, i, true)
    invariant lost == count_turned(today, findings, i, false)
    invariant (lost == 0) == keeps_passing(today[..i], findings)

    if findings[i].passes and not before.passes { restored += 1 }
    if before.passes and not findings[i].passes { lost += 1 }
  }

  Trial {
    chosen,
    cost: repairs.price(farm, chosen),
    restored,
    lost,
    shortfall: shortfall(farm, findings),
  }
}

// Tries them side by side, on all the cores.
pub fn of_each(farm: Farm, today: [Finding], candidates: [List<Size>]) -> List<Trial> {
  claim if (every chosen in candidates { has_no_join_after(farm, chosen) }) { succeeds }
  claim if succeeds {
    result.size == candidates.size and every i, chosen in candidates {
      result[i].chosen == chosen and of(farm, today, chosen) == result[i]
    }
  }

  parallel.map(candidates, chosen => of(farm, today, chosen))
}

pub spec fn keeps_passing(before: [Finding], after: [Finding]) -> Bool {
  every i, finding in before {
    if finding.passes { after.get(i)?.passes == true }
  }
}

// How many of the first `size` paddocks changed to this verdict.
spec fn count_turned(before: [Finding], after: [Finding], size: Int, passes: Bool) -> Int {
  range_list(0, size).count(i => before.get(i)?.passes != passes and after.get(i)?.passes == passes)
}

spec fn volts_short(farm: Farm, finding: Finding) -> Int {
  max(0, max(farm.target_volts - finding.wet.volts, farm.target_volts - finding.dry.volts))
}

pub fn shortfall(farm: Farm, findings: [Finding]) -> Int {
  claim result == findings.sum(finding => volts_short(farm, finding))

  findings.sum(finding => max(farm.target_volts - min(finding.wet.volts, finding.dry.volts), 0))
}

// Tries each repair within the budget by itself. Those that lose no paddock come first. Then they
// go by most restored, least shortfall and least cost.
pub fn rank(farm: Farm, today: [Finding], budget: Dollars) -> List<Trial> {
  claim if has_no_join_after_any_one(farm) { succeeds }
  claim if succeeds {
    every alone in result {
      alone.chosen.size == 1 and of(farm, today, alone.chosen) == alone
    }
  }

  claim if succeeds {
    every i, repair in farm.repairs {
      result.count(alone => alone.chosen == [i]) == if repair.cost <= budget { 1 } else { 0 }
    }
  }

  claim if succeeds {
    every later in 0..result.size {
      every earlier in 0..later { not outranks(result[later], result[earlier]) }
    }
  }

  affordable = choices.by_price(farm, budget).within
  singles: List<List<Size>> = affordable.map(repair => [repair])
  prove every i, chosen in singles {
    if has_no_join_after_any_one(farm) { has_no_join_after(farm, chosen) }
  } by {
    safety.fewer_make_no_join(farm, chosen, [affordable[i]])
  }

  trials = of_each(farm, today, singles)
  prove every i in 0..farm.repairs.size {
    trials.count(alone => alone.chosen == [i]) == affordable.count(repair => repair == i)
  }

  trials.sorted_by(trial => (trial.order_as_fence(), trial.cost.units))
}

spec fn outranks(a: Trial, b: Trial) -> Bool {
  if a.lost != b.lost { return a.lost < b.lost }
  if a.restored != b.restored { return a.restored > b.restored }
  if a.shortfall != b.shortfall { return a.shortfall < b.shortfall }
  a.cost < b.cost
}
