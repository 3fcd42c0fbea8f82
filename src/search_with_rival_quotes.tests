// Checks that rival quotes cost no paddocks, on farms with far too many choices to try them all.
import random
import ./farm_file
import ./main { answer }
import ./plan
import ./sample_farms { weedy_line }

const homestead = """
  cow ohms=500 footing=50/250
  stake rod ohms=15/50
  run home shed yards metres=1500 ohms-per-km=35 weeds=0.2/0.04
  paddock home home

  """

// The plan for $10,000 on one line, from its first repair to how many it restores.
fn plan_for(farm: Str) -> Text {
  report = answer(farm, 10000, 5000)
  plan = report.cut_text("Raise --tries to try more.\n").1 else panic("it has to search")
  plan.cut(':').0.lines().map(line => line.words().list().join(" ")).join(", ")
}

fn sprays(count: Size) -> Text {
  List.filled_by(count, i => "spray{i + 1} $100.00").join(", ")
}

test "a quote for a small solar unit doesn't cost the block that a new run would restore" {
  farm = homestead + """
    target 3000
    energizer main shed rod curve=open:9500,500:8200,100:5200,50:3300
    switch gate p1 s0 open
    run swamp s0 s1 metres=1500 ohms-per-km=35 weeds=30/5
    paddock swamp swamp
    repair gate cost=25 close gate
    repair feed cost=600 run yards p0 metres=500 ohms-per-km=35
    repair solar cost=450 energizer p0 curve=open:6000,500:3000,100:900 stake=30/90

    """

  expect plan_for(farm + weedy_line(40, metres: 300, weeds: "10/2"))
    == "feed $600.00, {sprays(40)}, Total $4,600.00, It restores 40 paddocks"
}

test "a quote for a run from a second energizer doesn't cost the block" {
  farm = homestead + """
    target 4000
    energizer main shed rod curve=open:9500,500:8200,100:5200,50:3300
    energizer solar hut peg curve=open:8500,500:6000,100:2100
    stake peg ohms=15/50
    run boundary hut trig metres=1200 ohms-per-km=35 weeds=0.3/0.1
    paddock runoff boundary
    switch gate yards s0 open
    run swamp s0 s1 metres=1500 ohms-per-km=35 weeds=30/5
    paddock swamp swamp
    repair gate cost=25 close gate
    repair from-shed cost=1100 run yards p0 metres=1500 ohms-per-km=35
    repair from-hut cost=800 run trig p0 metres=1500 ohms-per-km=35

    """

  expect plan_for(farm + weedy_line(18, metres: 300, weeds: "10/2"))
    == "from-shed $1,100.00, {sprays(18)}, Total $2,900.00, It restores 18 paddocks"
}

test "a quote for a dearer but weaker replacement doesn't cost the block" {
  farm = homestead + """
    target 4500
    energizer main shed rod curve=open:7000,500:4500,100:1500
    switch gate yards p0 open
    repair gate cost=25 close gate
    repair mains cost=1200 replace main curve=open:9800,500:9000,100:7000,50:5200
    repair solar cost=1500 replace main curve=open:8500,500:6000,100:2100

    """

  expect plan_for(farm + weedy_line(20, metres: 300, weeds: "20/4"))
    == "gate $25.00, mains $1,200.00, {sprays(20)}, Total $3,225.00, It restores 18 paddocks"
}

const curves = [
  "open:9800,500:9000,100:7000,50:5200",
  "open:9500,500:8200,100:5200,50:3300",
  "open:8500,500:6000,100:2100",
  "open:7000,500:4500,100:1500",
  "open:6000,500:3000,100:900",
  "open:11000,500:6500,100:1800",
]

// A farm as it's being drawn. `weedy` is the runs that can be sprayed, and `posts` is where a swamp
// or a run to a later block may start. Each name has an @, to be replaced by a prefix.
type Sketch {
  rng: random.Rng,
  text: Text = "",
  weedy: List<Text> = [],
  posts: List<Text> = [],
  quote_count: Int = 0,
}

fn Sketch.any_of<T: Copy>(edit self, items: [T]) -> T {
  @rng.choice(items) else panic("there's something to choose")
}

fn Sketch.quote(edit self, action: Str) {
  @quote_count += 1
  @text += "repair @q{@quote_count} cost={@rng.between(25, 1500)} {action}\n"
}

fn Sketch.add_gate(edit self, from: Str, to: Str) {
  @text += "switch {to} {from} {to} open\n"
  @quote("close {to}")
}

fn Sketch.quote_run(edit self, from: Str, to: Str) {
  metres = @rng.between(500, 2500)
  @quote("run {from} {to} metres={metres} ohms-per-km=35")
}

fn Sketch.add_energizer(edit self, name: Str) {
  curve = @any_of(curves[1..4])
  footing = @any_of([250, 250, 500])
  @text += """
    energizer {name} {name}-shed {name}-rod curve={curve}
    stake {name}-rod ohms=15/50
    run {name} {name}-shed {name} metres=1500 ohms-per-km=35 weeds=0.2/0.04
    paddock {name} {name} footing=50/{footing}

    """

  @posts.push(name)
  for _ in 0..@rng.below(3) {
    replacement = @any_of(curves)
    @quote("replace {name} curve={replacement}")
  }

  // These may do more harm than good.
  if @rng.chance(0.15) { @quote("rewire {name} ohms-per-km=140") }
  if @rng.chance(0.15) { @quote("stake {name} ohms=150/500") }
}

// It's behind one gate or two, or else it has two rival feeds.
fn Sketch.add_block(edit self, name: Str) {
  (size, weeds) = (@rng.between(12, 16), @rng.between(2, 6))
  for i in 1..=size {
    from = @rng.between(max(i - 2, 0), i - 1)
    @text += "run {name}{i} {name}{from} {name}{i} metres=300 ohms-per-km=35"
    @text += " weeds={5 * weeds}/{weeds}\npaddock {name}{i} {name}{i}\n"
    @weedy.push("{name}{i}")
  }

  if @rng.chance(0.25) {
    var from = @any_of(copy @posts)
    if @rng.chance(0.5) {
      @add_gate(from, "{name}-lane")
      from = "{name}-lane"
    }

    @add_gate(from, "{name}0")
  } else {
    for feed in 0..2 { @quote_feed("{name}{size * feed}") }
  }

  @posts.push("{name}1")
}

// It's a new energizer, a new run, or two new runs by way of a dead one.
fn Sketch.quote_feed(edit self, to: Str) {
  (from, curve) = (@any_of(copy @posts), @any_of(curves))
  match @rng.below(5) {
    0 | 1 => @quote("energizer {to} curve={curve} stake=30/90")
    2 | 3 => @quote_run(from, to)
    else => {
      @text += "run {to}-old {to}-east {to}-west metres=200 ohms-per-km=35 weeds=3/0\n"
      @quote_run(from, "{to}-east")
      @quote_run("{to}-west", to)
    }
  }
}

// Nobody has quoted for spraying it, and the lightest can pass as they are.
fn Sketch.add_swamp(edit self, name: Str) {
  (from, weeds) = (@any_of(copy @posts), @any_of([30, 30, 10, 2]))
  @add_gate(from, name)
  @text += "run {name} {name} {name}-end metres=1500 ohms-per-km=35 weeds={weeds}/0.3\n"
  @text += "paddock {name} {name}\n"
}

fn sketch(seed: Int, blocks: Int) -> Sketch {
  var drawn = Sketch { rng: random.new(seed) }
  for i in 0..drawn.rng.between(1, 2) { drawn.add_energizer("@unit{i}") }
  for i in 0..blocks { drawn.add_block("@block{i}-") }
  for i in 0..drawn.rng.below(3) { drawn.add_swamp("@swamp{i}") }
  drawn
}

fn Sketch.with_each_spray(self, prefix: Str) -> Text {
  sprays_text = @weedy.map(run => "repair spray-{run} cost=100 clear {run}\n").join("")
  (copy @text + sprays_text).replace("@", prefix)
}

fn planned(target: Int, text: Str, tries: Int) -> plan.Plan {
  farm = farm_file.parse("target {target}\ncow ohms=500 footing=50/250\n{text}")
  plan.pick(farm, 1_000_000, tries)
}

// With one quote for all the spraying, every choice can be tried, and the best of those is proved
// to be the best. Leaving out a rival quote only leaves out choices, so that can't do better.
fn Sketch.most_restored(self, target: Int) -> Int {
  exact = planned(target, "{@text}repair spray cost=100 clear {@weedy.join(" ")}", 1_000_000)
  expect exact.is_certain
  exact.best.restored
}

test "with money for every repair, a search restores as many as any choice of the quotes would" {
  set_time_limit(120s)
  seed = each(0..60)
  (drawn, target) = (sketch(seed, 1 + seed % 2), 3000 + 500 * (seed / 2 % 4))
  most = drawn.most_restored(target)
  for tries in [1, 2000] {
    expect planned(target, drawn.with_each_spray(""), tries).best.restored == most
  }
}

test "it does so for each of several fences on one farm" {
  set_time_limit(120s)
  first = 100 + 4 * each(0..4)
  fences = List.filled_by(4, i => sketch(first + i, 1))
  text = List.filled_by(4, i => fences[i].with_each_spray("fence{i}-")).join("")
  expect planned(3500, text, 1).best.restored == fences.sum(fence => fence.most_restored(3500))
}
