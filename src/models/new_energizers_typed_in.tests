// Checks quoted energizers on drawn outlying blocks against the same ones typed into the farm.
import ../farm { Farm }
import ../farm_file
import ../main { answer }
import ../repairs
import ../report
import ../safety
import ../sample_farms { home_farm }
import ../scaling
import ../survey

// Some of these are what a new energizer's earth might have been called.
table Post | text: Str {
  ford     | "ford"
  solar    | "solar"
  earth    | "earth"
  hyphened | "solar-earth"
  trig     | "trig"
}

type Amount = Int where 0 <= it <= 5
data Wire { from: Post, to: Post, length: Amount, weeds: Amount }
data Block { wires: [Wire; 3], cutout: (Post, Post), is_open: Bool, has_old_stake: Bool }
data Unit { volts: Amount, wet_ohms: Amount, dry_ohms: Amount }

fn farm_text(block: Block) -> Text {
  var text = home_farm + """
    reading shed yards wet volts=8900 amps=4.2
    earth-test main wet volts=250

    """

  for i, wire in block.wires {
    text += "run r{i} {wire.from.text} {wire.to.text} metres={20 + 700 * wire.length} ohms-per-km=50"
    text += " weeds={4 * wire.weeds}/{wire.weeds}\npaddock p{i} r{i}\n"
  }

  if block.has_old_stake { text += "stake {block.wires[0].to.text} ohms=300/900\n" }
  state = if block.is_open { "open" } else { "closed" }
  text + "switch cutout {block.cutout.0.text} {block.cutout.1.text} {state}\n"
}

fn Unit.curve(self) -> Text { "curve=open:9000,500:{3000 + 1000 * @volts},100:2100" }
fn Unit.ohms(self) -> Text { "{10 + 30 * @wet_ohms}/{10 + 100 * @dry_ohms}" }

fn Unit.quoted(self, name: Str, post: Post) -> Text {
  "repair {name} cost=850 energizer {post.text} {@curve()} stake={@ohms()}\n"
}

fn Unit.typed(self, name: Str, post: Post) -> Text {
  "energizer {name} {post.text} {name}-pin {@curve()}\nstake {name}-pin ohms={@ohms()}\n"
}

fn scaled(text: Str) -> Farm { scaling.of(farm_file.parse(text)).farm }

// It's none if the farm has a join.
fn paddock_table(farm: Farm) -> Text? {
  surveyed = survey.of(farm) catch _ { return none }
  report.paddocks(farm, surveyed)
}

test "new energizers change nothing until they're bought, and are then as if typed in" (
  block: Block,
  first: Unit,
  second: Unit,
) {
  today = farm_text(block)
  (here, there) = (block.wires[0].from, block.wires[1].from)

  // A repair may have the same name as one of today's energizers.
  quotes = [first.quoted("solar", here), second.quoted("main", there)]
  typed = [first.typed("one", here), second.typed("two", there)]
  expect answer(today + quotes.join("")) == answer(today)

  (farm, reordered) = (scaled(today + quotes.join("")), scaled(quotes.reversed().join("") + today))
  choices: List<List<Size>> = [[], [0], [1], [0, 1]]
  for chosen in choices {
    expected = paddock_table(scaled(today + chosen.map(i => typed[i]).join("")))
    expect safety.can_make(farm, chosen) == (expected is not none)
    expect paddock_table(repairs.apply(farm, chosen)) == expected

    mirrored: List<Size> = chosen.reversed().map(i => 1 - i)
    expect paddock_table(repairs.apply(reordered, mirrored)) == expected
  }
}
