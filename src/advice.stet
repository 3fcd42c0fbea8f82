// Words what to spend a budget on.
import unicode
import ./farm { Dollars, Farm, Money }
import ./report { volts_text }
import ./survey { Finding }
import ./trial

pub fn of(farm: Farm, today: [Finding], budget: Dollars) -> Text { ranking(farm, today, budget) }

fn dollars_text(amount: Money) -> Text { "${amount.text().with_commas()}" }

fn ranking(farm: Farm, today: [Finding], budget: Dollars) -> Text {
  var rows: List<List<Text>> = [["Rank", "Repair", "Cost", "Restores", "Loses", "Still short"]]
  for i, alone in trial.rank(farm, today, budget) {
    rows.push([
      "{i + 1}",
      farm.repairs[alone.chosen[0]].name,
      dollars_text(alone.cost),
      "{alone.restored}",
      "{alone.lost}",
      volts_text(alone.shortfall),
    ])
  }

  var text = "No repair is on offer within {dollars_text(budget)}.\n"
  if rows.size > 1 {
    short = volts_text(trial.shortfall(farm, today))
    text = "Each repair by itself. Today the paddocks are {short} short in all.\n"
      + unicode.format_table(rows, [:right, :left, :right, :right, :right, :right])
  }

  too_dear = farm.repairs.filter(repair => repair.cost > budget).map(repair => repair.name)
  if not too_dear.is_empty() { text += "Over the budget: {too_dear.join(", ")}.\n" }
  text
}
