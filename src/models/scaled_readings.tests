// Checks the report on drawn visits with a fault finder, against a model. The model finds what a
// reading covers by cutting its wire, and tries a factor by typing the farm out afresh.
import ../factor { Thousandths }
import ../farm { Ground, Tenths }
import ../farm_file
import ../main
import ../survey
import ./spread

// Post 0 is the shed. Wire i leads to post i + 1 from an earlier one, and the last wire may make a
// loop. Each post may have a stake, and the earth's stakes are at the ends of an earth wire.
const posts = 6
type Post = Int where 0 <= it < posts
type Amount = Int where 0 <= it <= 4
type Joint = run | reversed_run | long_run | closed | open
data Wire { joint: Joint, from: Post, wet_weeds: Amount, dry_weeds: Amount }
data Fence { wires: [Wire; posts], loop_end: Post, staked: [Post?; 2], earth_weeds: Amount }

// `wire` is none for an earth test.
data Take { wire: Post?, ground: Ground, kilovolts: Amount, tenths: u8 }

fn Take.volts(self) -> Int { 1 + 1000 * @kilovolts + @tenths }

fn Fence.ends(self, wire: Int) -> (Int, Int) {
  from = @wires[wire].from
  if wire == posts - 1 { (from, @loop_end) } else { (from % (wire + 1), wire + 1) }
}

// The posts that are reached from one when a wire is cut.
fn Fence.reached(self, start: Int, cut: Int? = none) -> Set<Int> {
  whole = List.filled_by(posts, i => i).filter(i => i != cut and @wires[i].joint != :open)
  spread.reached(start, whole.map(i => @ends(i)))
}

fn Fence.can_read(self, wire: Int) -> Bool {
  (from, to) = @ends(wire)
  @wires[wire].joint != :open and @reached(0, wire).has(from) and not @reached(0, wire).has(to)
}

// Says that a post is beyond the wire that's read. A wire is covered if its second post is.
fn Fence.covers(self, read: Int, post: Int) -> Bool { @reached(@ends(read).1, read).has(post) }

// Of the readings in this ground that cover a post, the one that's furthest out.
fn Fence.scaler(self, takes: [Take], ground: Ground, post: Int) -> Int? {
  covering = takes
    .filter_map(taken => if taken.ground == ground { taken.wire } else { none })
    .filter(read => @covers(read, post))
  furthest = try covering.first_where(read => covering.all(other => @covers(other, @ends(read).1)))
  takes.find_where(taken => taken.ground == ground and taken.wire == furthest)
}

// A pair of figures as they'd be typed, given the thousandths from each ground's reading.
fn pair(wet: Int, dry: Int, in_wet: Int?, in_dry: Int?) -> Text {
  "{wet * (in_wet else in_dry else 1000)}e-4/{dry * (in_dry else in_wet else 1000)}e-4"
}

// The farm with each reading's factor typed in. With `only`, it has just what the reading on that
// wire covers, and the energizer is at that reading.
fn Fence.text(self, takes: [Take], factors: [Int], only: Int? = none) -> Text {
  [wet, dry] = Ground.all.map(ground => {
    takes.find_where(taken => taken.ground == ground and taken.wire is none).map(at => factors[at])
  }) else panic("there are two grounds")

  var text = """
    target 3000
    cow ohms=500 footing=50/250
    energizer main p{only.map(read => @ends(read).0) else 0} rod curve=open:9500,500:8200,100:5200
    run lead rod swamp metres=500 ohms-per-km=120 weeds={@earth_weeds}/0
    stake rod ohms={pair(450, 1600, wet, dry)}
    stake swamp ohms={pair(300, 900, wet, dry)}

    """

  for post in 0..posts {
    text += "run probe{post} p{post} end{post} metres=1 ohms-per-km=1\n"
  }

  for i, wire in @wires {
    (from, to) = @ends(i)
    if only is some(read) and not @covers(read, to) { continue }
    in_wet = @scaler(takes, :wet, to).map(at => factors[at])
    in_dry = @scaler(takes, :dry, to).map(at => factors[at])
    rest = "ohms-per-km=35 weeds={pair(3 * wire.wet_weeds, wire.dry_weeds, in_wet, in_dry)}"
      + "\npaddock k{i} r{i}\nrepair spray{i} cost={10 + i} clear r{i}\n"
    text += match wire.joint {
      :run => "run r{i} p{from} p{to} metres=700 {rest}"
      :reversed_run => "run r{i} p{to} p{from} metres=900 {rest}"
      :long_run => "run r{i} p{from} p{to} metres=2500 {rest}"
      :closed => "switch s{i} p{to} p{from} closed\n"
      :open => "switch s{i} p{from} p{to} open\nrepair reset{i} cost=5 close s{i}\n"
    }
  }

  for staked in @staked {
    post = staked else continue
    if only is some(read) and post == @ends(read).0 { continue }
    text += "stake p{post} ohms=2000/6000\n"
  }

  text
    + "repair earthing cost=15 stake rod ohms=15/50\n"
    + "repair feed cost=20 run p0 p5 metres=900 ohms-per-km=11 weeds=1/1\n"
}

// The amps per volt at a reading, or the volts lost at the earth.
fn Fence.solve(self, takes: [Take], factors: [Int], taken: Take) -> F64 {
  surveyed = survey.of(farm_file.parse(@text(takes, factors, taken.wire)))
  output = surveyed.circuit(taken.ground).idle_output(0)
  if taken.wire is none {
    output.volts - output.fence_volts
  } else {
    output.amps / output.fence_volts
  }
}

fn Fence.line(self, taken: Take) -> Text {
  rest = "{taken.ground.name} volts={taken.volts()}"
  wire = taken.wire else return "earth-test main {rest}\n"
  "reading p{@ends(wire).0} p{@ends(wire).1} {rest} amps={Tenths.units(taken.tenths)}\n"
}

fn Fence.report(self, takes: [Take]) -> Text {
  main.answer(@text([], []) + takes.map(taken => @line(taken)).join(""), 25)
}

// The readings' table, cut into cells.
fn table_in(report: Str, size: Int) -> List<List<Text>> {
  report.lines()[3..3 + size].map(line => {
    line.replace(",", "")
      .split_text("  ")
      .filter_map(cell => if cell.is_blank() { none } else { Text(cell.trim()) })
  })
}

fn number_in(cell: Str) -> F64 {
  cell.cut(' ').0.to_float() else panic("not a number: {cell}")
}

// Leaves out the readings that would be refused, which ../readings.tests has.
fn Fence.accepted(self, drawn: [Take]) -> List<Take> {
  var takes = List<Take>()
  for taken in drawn {
    if taken.wire is some(wire) and not @can_read(wire) { continue }
    if takes.any(other => other.wire == taken.wire and other.ground == taken.ground) { continue }
    takes.push(taken)
  }

  takes
}

fn factors_in(rows: [List<Text>]) -> List<Int> {
  rows.map(row => (Thousandths.read(row[6]) else panic("not a factor")).units)
}

test "apart from its table, the report is that on the farm with the scaled figures typed in" (
  fence: Fence,
  drawn: [Take; 8],
) {
  takes = fence.accepted(drawn)
  if takes.is_empty() { return }
  report = fence.report(takes)
  rows = table_in(report, takes.size)
  parts = report.split_text("\n\n").list()
  expect ([parts[0]] + parts[2..]).join("\n\n")
    == main.answer(fence.text(takes, factors_in(rows)), 25)
  expect parts[1].contains("\nWarning: ") == rows.any(row => row[7] == "OFF")
}

test "the order of the readings changes only the order of the rows" (
  fence: Fence,
  drawn: [(Take, u8); 8],
) {
  takes = fence.accepted(drawn.map(pair => pair.0))
  if takes.is_empty() { return }
  rows = table_in(fence.report(takes), takes.size)
  order = List.filled_by(takes.size, at => at).sorted_by(at => (drawn[at].1, -at))
  expect table_in(fence.report(order.map(at => takes[at])), takes.size) == order.map(at => rows[at])
}

test "each factor is the closest, and its row has the model's figures" (
  fence: Fence,
  drawn: [Take; 6],
) {
  takes = fence.accepted(drawn)
  if takes.is_empty() { return }
  rows = table_in(fence.report(takes), takes.size)
  factors = factors_in(rows)
  surveyed = survey.of(farm_file.parse(fence.text(takes, factors)))
  for at, taken in takes {
    (volts, amps) = (F64(taken.volts()), F64(taken.tenths) / 10.0)
    read = if taken.wire is none { volts } else { amps / volts }
    solved = fence.solve(takes, factors, taken)
    for other in [factors[at] - 1, factors[at] + 1] {
      if not (1 <= other <= 1_000_000) { continue }
      var others = copy factors
      others[at] = other
      rival = fence.solve(takes, others, taken)
      expect (solved - read).abs() <= (rival - read).abs() + 1e-11 * solved
      if rival == solved { expect factors[at] == 1000 }
    }

    wire = taken.wire else {
      expect solved - 1.0 < number_in(rows[at][3]) <= solved + 1e-5
      continue
    }

    // Each post's probe is a run with no weeds, and they follow the earth wire.
    at_post = surveyed.circuit(taken.ground).meter_volts(1 + fence.ends(wire).0, 0.0)
    expect at_post - 1.0 < number_in(rows[at][3]) <= at_post + 1e-5
    expect number_in(rows[at][5]).is_near(at_post * solved, 0.050001)

    all = List.filled_by(posts, i => i)
    probes = all.filter(post => fence.scaler(takes, taken.ground, post) == at)
    runs = all.filter(i => {
      fence.wires[i].joint is not :closed | :open
        and fence.scaler(takes, taken.ground, fence.ends(i).1) == at
    })

    names = probes.map(post => "probe{post}") + runs.map(i => "r{i}")
    expect rows[at][8] == names.join(" ")
  }
}
