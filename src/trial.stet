// Tries a choice of repairs by solving the whole farm again. Their effects can't be added up: two
// may only work together, and one can make things worse, as closing a switch onto weeds does.
import parallel
import ./farm { Dollars, Farm, Money }
import ./repairs
import ./survey { Finding }

pub data Trial {
  chosen: List<Size>,
  cost: Money,
  restored: Size,  // how many paddocks fail today, and would pass
  lost: Size,      // how many pass today, and would fail
  shortfall: Int,  // the volts that the failing paddocks would lack, added up
}

// `today` is the farm's own findings. Fails with a `wiring.Refusal` if the result isn't safe.
pub fn of(farm: Farm, today: [Finding], chosen: [Size]) -> Trial {
  claim if succeeds {
    result.chosen == chosen and result.cost == repairs.price(farm, chosen)
  }

  claim if succeeds {
    survey.of(repairs.apply(farm, chosen)) returns after
      and result.restored == count_turned(today, after.findings, today.size, true)
      and result.lost == count_turned(today, after.findings, today.size, false)
      and (result.lost == 0) == keeps_passing(today, after.findings)
  }

  findings = survey.of(repairs.apply(farm, chosen)).findings
  var restored: Size = 0, lost: Size = 0
  for i, before in today {
    invariant restored == count_turned(today, findings, i, true)
    invariant lost == count_turned(today, findings, i, false)
    invariant (lost == 0) == keeps_passing(today[..i], findings)

    if findings[i].passes and not before.passes { restored += 1 }
    if before.passes and not findings[i].passes { lost += 1 }
  }

  Trial {
    chosen,
    cost: repairs.price(farm, chosen),
    restored,
    lost,
    shortfall: shortfall(farm, findings),
  }
}

pub spec fn keeps_passing(before: [Finding], after: [Finding]) -> Bool {
  every i, finding in before {
    if finding.passes { after.get(i)?.passes == true }
  }
}

// How many of the first `size` paddocks changed to this verdict.
spec fn count_turned(before: [Finding], after: [Finding], size: Int, passes: Bool) -> Int {
  range_list(0, size).count(i => before.get(i)?.passes != passes and after.get(i)?.passes == passes)
}

pub fn shortfall(farm: Farm, findings: [Finding]) -> Int {
  findings.sum(finding => max(farm.target_volts - min(finding.wet.volts, finding.dry.volts), 0))
}

// Tries each repair within the budget by itself. Those that lose no paddock come first. Then they
// go by most restored, least shortfall and least cost.
pub fn rank(farm: Farm, today: [Finding], budget: Dollars) -> List<Trial> {
  var affordable = List<Size>()
  for i, repair in farm.repairs {
    if repair.cost <= budget { affordable.push(i) }
  }

  parallel
    .map(affordable, repair => of(farm, today, [repair]))
    .sorted_by(trial => (trial.lost, -trial.restored, trial.shortfall, trial.cost.units))
}

// The lowest is the best buy: the most restored, then the cheapest, then the fewest repairs.
pub fn Trial.order(self) -> (Int, Int, Int, Int) {
  (-@restored, @cost.units, @chosen.size, @shortfall)
}
