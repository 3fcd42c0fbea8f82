// Checks plans for drawn quotes that overlap, against a model that tries every set of them. The
// model finds joins by spreading out from each terminal, and types each repaired farm out afresh.
import ../farm { Dollars, Money }
import ../farm_file
import ../main { answer }
import ../plan
import ../safety
import ../survey
import ./spread { reached }

// Each of the blocks is dead today, and there's an open switch between the last two.
type Block = gully | ridge | swamp | drain
type Terminal = shed | rod | hut | peg
type Start = terminal(Terminal) | block(Block)
type Wire = Int where 1 <= it <= 3  // in 400s of ohms per km, where today's is 800
type Strength = Int where 1 <= it <= 3
type Work = run(Start, Block) | rewire(Block, Block, Wire) | energizer(Block, Strength)
type Cost = Int where 0 <= it <= 3
type Budget = Int where 0 <= it <= 12
data Quote { work: Work, cost: Cost }

fn Start.post(self) -> Str {
  match self {
    :terminal(terminal) => terminal.name
    :block(block) => block.name
  }
}

fn run_text(from: Start, to: Block) -> Text { "{from.post()} {to.name} metres=100 ohms-per-km=35" }

fn curve_text(strength: Strength) -> Text { "curve=open:12000,500:{3500 * strength}" }

// The farm with this work done.
fn farm_text(done: [Quote]) -> Text {
  var text = """
    target 3000
    cow ohms=500 footing=50/250
    energizer main shed rod curve=open:9500,500:8200,100:5200
    energizer solar hut peg curve=open:8500,500:6000,100:2100
    stake rod ohms=20/60
    stake peg ohms=30/90
    switch cutout swamp drain open

    """

  for block in Block.all {
    wires = done.filter_map(quote => match quote.work {
      :rewire(a, b, wire) if a == block or b == block => wire
      else => none
    })

    (name, ohms) = (block.name, 400 * (wires.min() else 2))
    text += "run {name} {name} {name}-end metres=900 ohms-per-km={ohms}\npaddock {name} {name}\n"
  }

  for i, quote in done {
    if quote.work is :run(from, to) { text += "run new{i} {run_text(from, to)}\n" }
    if quote.work is :energizer(at, strength) {
      text += "energizer new{i} {at.name} pin{i} {curve_text(strength)}\nstake pin{i} ohms=40/150\n"
    }
  }

  text
}

fn offers_text(quotes: [Quote]) -> Text {
  var text = ""
  for i, quote in quotes {
    text += "repair q{i} cost={quote.cost} " + match quote.work {
      :run(from, to) => "run {run_text(from, to)}\n"
      :rewire(a, b, wire) => "rewire {a.name} {b.name} ohms-per-km={400 * wire}\n"
      :energizer(at, strength) => "energizer {at.name} {curve_text(strength)} stake=40/150\n"
    }
  }

  text
}

fn makes_a_join(done: [Quote]) -> Bool {
  var links: List<(Text, Text)> = [("swamp", "drain")]
  var terminals: List<Text> = Terminal.all.map(terminal => terminal.name)
  for quote in done {
    if quote.work is :run(from, to) { links.push((from.post(), to.name)) }
    if quote.work is :energizer(at, _) { terminals.push(at.name) }
  }

  terminals.any(terminal => {
    posts = reached(terminal, links)
    terminals.count(other => posts.has(other)) > 1
  })
}

// Lower is better. No paddock passes today, so none can be lost.
fn score(done: [Quote]) -> (Int, Int) {
  findings = survey.of(farm_file.parse(farm_text(done))).findings
  (-findings.count(finding => finding.passes), done.sum(quote => quote.cost))
}

fn subsets(quotes: [Quote]) -> List<List<Quote>> {
  var sets: List<List<Quote>> = [[]]
  for quote in quotes { sets += sets.map(set => set + [quote]) }
  sets
}

test "no plan makes a join, and the best is the best of the sets that don't" (
  feeds: [(Terminal, Block, Cost); 2],
  others: [Quote; 4],
  budget: Budget,
) {
  quotes = feeds.map(((from, to, cost)) => Quote { work: :run(:terminal(from), to), cost }) + others
  farm = farm_file.parse(farm_text([]) + offers_text(quotes))
  safety.check_wiring(farm)
  runs = quotes.filter(quote => quote.work is :run(_, _))
  expect (safety.join_by(farm, safety.proposed_runs(farm)) is not none) == makes_a_join(runs)

  safe =
    subsets(quotes).filter(set => set.sum(quote => quote.cost) <= budget and not makes_a_join(set))
  dollars: Dollars = Money.units(100 * budget)
  for tries in [1, max(safe.size - 1, 1), safe.size] {
    picked = plan.pick(farm, dollars, tries)
    bought = picked.best.chosen.map(repair => quotes[repair])
    expect safe.has(bought)
    expect score(bought) == (-picked.best.restored, picked.best.cost.units / 100)
    expect picked.is_certain == (tries == safe.size)
    if picked.is_certain { expect score(bought) == safe.map(score).min() }
  }
}

test "with any budget, one warning says if all the quotes together would make a join" (
  quotes: [Quote; 4],
  budget: Budget,
) {
  text = farm_text([]) + offers_text(quotes)
  warnings =
    answer(text, Money.units(100 * budget)).lines().filter(line => line.starts_with("Warning"))
  runs = quotes.filter(quote => quote.work is :run(_, _))
  expected = if makes_a_join(runs) {
    "Warning: with every proposed run built"
  } else if makes_a_join(quotes) {
    "Warning: with every proposed run built and every proposed energizer bought"
  } else {
    ""
  }

  expect warnings.map(line => line.cut(',').0).join("\n") == expected
  expect not answer(text).contains("Warning")
}
