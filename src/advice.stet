// Words what to spend a budget on.
import unicode
import ./choices
import ./farm { Dollars, Farm, Money }
import ./plan
import ./repairs
import ./report { volts_text }
import ./safety { has_no_join_after, has_no_join_after_any_one }
import ./survey { Finding }
import ./trial

pub fn of(farm: Farm, today: [Finding], budget: Dollars, tries: Int) -> Text {
  claim if has_no_join_after_any_one(farm) { succeeds }

  // The warning is always part of it, whatever the budget and the plan.
  claim if succeeds {
    result
      == ranking(farm, today, budget)
        + warning(farm)
        + "\n"
        + recommendation(farm, today, budget, tries)
  }

  ranking(farm, today, budget) + warning(farm) + "\n" + recommendation(farm, today, budget, tries)
}

fn warning(farm: Farm) -> Text {
  // There's one just when the quotes, all taken together, would make a join.
  claim result.is_empty() == has_no_join_after(farm, repairs.everything(farm))

  // A join by the runs alone is the one to tell of. But they can only make one if all the quotes
  // do, so all of those are asked first, which settles most farms in one look.
  by_all = safety.join_by(farm, repairs.everything(farm)) else return ""
  if safety.join_by(farm, safety.proposed_runs(farm)) is some(by_runs) {
    return "Warning: with every proposed run built, {by_runs}.\n"
  }

  "Warning: with every proposed run built and every proposed energizer bought, {by_all}.\n"
}

fn dollars_text(amount: Money) -> Text { "${amount.text().with_commas()}" }

fn ranking(farm: Farm, today: [Finding], budget: Dollars) -> Text {
  claim if has_no_join_after_any_one(farm) { succeeds }

  var rows: List<List<Text>> = [["Rank", "Repair", "Cost", "Restores", "Loses", "Still short"]]
  for i, alone in trial.rank(farm, today, budget) {
    rows.push([
      "{i + 1}",
      farm.repairs[alone.chosen[0]].name,
      dollars_text(alone.cost),
      "{alone.restored}",
      "{alone.lost}",
      volts_text(alone.shortfall),
    ])
  }

  var text = "No repair is on offer within {dollars_text(budget)}.\n"
  if rows.size > 1 {
    short = volts_text(trial.shortfall(farm, today))
    text = "Each repair by itself. Today the paddocks are {short} short in all.\n"
      + unicode.format_table(rows, [:right, :left, :right, :right, :right, :right])
  }

  too_dear = choices.by_price(farm, budget).over.map(repair => farm.repairs[repair].name)
  if not too_dear.is_empty() { text += "Over the budget: {too_dear.join(", ")}.\n" }
  text
}

fn recommendation(farm: Farm, today: [Finding], budget: Dollars, tries: Int) -> Text {
  claim if has_no_join_after_any_one(farm) { succeeds }

  if today.all(finding => finding.passes) { return "No paddock needs restoring.\n" }

  picked = plan.pick(farm, budget, tries)
  within = "within {dollars_text(budget)}"
  caveat = if picked.is_certain {
    ""
  } else {
    "There were over {tries.with_noun("choice", "choices")}, so a better plan may have been missed. Raise --tries to try more.\n"
  }

  if picked.best.chosen.is_empty() {
    none_does = if picked.is_certain { "No plan" } else { "No plan that was tried" }
    return "{none_does} {within} restores a paddock without losing another.\n{caveat}"
  }

  title = if picked.is_certain { "The best plan" } else { "The best plan found" }
  "{title} {within}:\n{caveat}{plan_text(farm, today, picked.best)}"
}

fn plan_text(farm: Farm, today: [Finding], best: trial.Trial) -> Text {
  var rows = List<List<Text>>()
  for repair in best.chosen {
    rows.push(["  {farm.repairs[repair].name}", dollars_text(farm.repairs[repair].cost)])
  }

  rows.push(["Total", dollars_text(best.cost)])

  repaired = repairs.apply(farm, best.chosen)
  after = survey.of(repaired)
  var restored = List<Text>()
  for i, paddock in farm.paddocks {
    if after.findings[i].passes and not today[i].passes { restored.push(paddock.name) }
  }

  unicode.format_table(rows, [:left, :right])
    + "It restores {restored.size.with_noun("paddock", "paddocks")}: {restored.join(", ")}.\n"
    + "\nAfter these repairs:\n{report.paddocks(repaired, after)}"
}
