// Picks the repairs that restore the most paddocks within a budget.
import ./choices { allows }
import ./farm { Dollars, Farm }
import ./repairs
import ./safety { has_no_join_after_any_one }
import ./search
import ./survey { Finding }
import ./trial { Trial }
import ./wiring

// `is_certain` says that every choice within the budget was tried.
pub data Plan { best: Trial, is_certain: Bool }

// A try takes time in proportion to the farm's size, so this keeps the wait to some seconds.
pub fn usual_tries(farm: Farm) -> Int {
  parts = farm.post_count_today() + farm.runs.size + farm.paddocks.sum(paddock => paddock.runs.size)
  20_000_000.ceil_div(parts + 20)
}

// Tries every choice, if there are no more than `tries`, and otherwise searches among them.
pub fn pick(farm: Farm, budget: Dollars, tries: Int) -> Plan {
  claim if has_no_join_after_any_one(farm) { succeeds }

  claim if succeeds and tries >= 1 {
    result.is_certain == not choices.are_more_than(farm, budget, tries)
  }

  // The plan can be paid for, and its figures are its own.
  claim if succeeds {
    allows(farm, budget, result.best.chosen)
      and trial.of(farm, survey.of(farm).findings, result.best.chosen) == result.best
  }

  // It joins no two energizers, and shorts none out.
  claim if succeeds and repairs.apply(farm, result.best.chosen) returns after {
    wiring.has_no_join(after)
  }

  // No stock gets out because of it.
  claim if succeeds {
    survey.of(repairs.apply(farm, result.best.chosen)) returns after
      and trial.keeps_passing(survey.of(farm).findings, after.findings)
  }

  // No other choice that's allowed restores more paddocks, or as many for less, or wins the tie.
  claim if succeeds and result.is_certain {
    every chosen: List<Size> {
      if allows(farm, budget, chosen)
          and trial.of(farm, survey.of(farm).findings, chosen) returns rival {
        not beats(rival, result.best)
      }
    }
  }

  today = survey.of(farm).findings
  if choices.all(farm, budget, tries) is some(every_choice) {
    return Plan { best: best_of(farm, today, budget, every_choice), is_certain: true }
  }

  proposed = search.propose(farm, today, budget, tries)
  Plan { best: best_of(farm, today, budget, [proposed]), is_certain: false }
}

spec fn beats(rival: Trial, best: Trial) -> Bool {
  if rival.lost > 0 { return false }
  if rival.restored != best.restored { return rival.restored > best.restored }
  if rival.cost != best.cost { return rival.cost < best.cost }
  if rival.chosen.size != best.chosen.size { return rival.chosen.size < best.chosen.size }
  rival.shortfall < best.shortfall
}

// One of the candidates has to be allowed and lose no paddock, as doing nothing does.
fn best_of(farm: Farm, today: [Finding], budget: Dollars, candidates: [List<Size>]) -> Trial {
  claim if has_no_join_after_any_one(farm) { succeeds }
  claim if succeeds {
    allows(farm, budget, result.chosen)
      and result.lost == 0
      and trial.of(farm, today, result.chosen) == result
  }

  claim if succeeds {
    survey.of(repairs.apply(farm, result.chosen)) returns after
      and trial.keeps_passing(today, after.findings)
  }

  claim if succeeds {
    every chosen in candidates {
      if allows(farm, budget, chosen) and trial.of(farm, today, chosen) returns rival {
        not beats(rival, result)
      }
    }
  }

  allowed = candidates.filter(chosen => choices.is_allowed(farm, budget, chosen))
  trials = trial.of_each(farm, today, allowed)
  harmless = trials.filter(tried => tried.lost == 0)
  harmless.min_by(tried => tried.order_as_plan()) else panic("some candidate loses no paddock")
}
