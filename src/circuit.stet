// Solves a farm's live wires and their return through the soil, in wet or in dry ground.
//
// The deep soil is one node, which everything is measured from. Each energizer has a live side and
// an earth side, which meet only in the soil and in the energizer. Both are linear, so they're
// solved once with every terminal held at 1 V. That makes each side a single load, and the two in
// series give the energizer's place on its curve. A cow only adds to the live side's load, so what
// she'd feel at any spot comes from the same solution.
import ./curve { Curve }
import ./farm { Farm, Ground, Run }
import ./joins
import ./leaky_wire { Ends, LeakyWire }
import ./network { Level, Network }
import ./supply { Supply }

// An energizer, and the siemens from each of its terminals to the soil.
type Source { curve: Curve, live_siemens: F64 = 0.0, earth_siemens: F64 = 0.0 }

// An energizer at work. Of the volts between its terminals, `fence_volts` are between the live one
// and the soil. The rest are lost between the soil and the earth terminal.
pub data Output { volts: F64, amps: F64, fence_volts: F64 }

fn Source.output(self, extra_siemens: F64) -> Output {
  live_siemens = @live_siemens + extra_siemens

  // With no earth there's no circuit, even if nothing leaks.
  fence_share = if @earth_siemens == 0.0 {
    0.0
  } else {
    @earth_siemens / (@earth_siemens + live_siemens)
  }

  load = live_siemens * fence_share
  volts = @curve.volts_into(load)
  Output { volts, amps: volts * load, fence_volts: volts * fence_share }
}

pub data Cow { body_ohms: F64, footing_ohms: F64 }

// A run that an energizer's live terminal feeds. Its ends are for 1 V at that terminal.
type LiveRun { source: Size, wire: LeakyWire, ends: Ends }

pub type Circuit { sources: List<Source>, runs: List<LiveRun?> }

// The farm has to pass `wiring.check`, and `supplies` is its trace.
pub fn solve(farm: Farm, supplies: [Supply], ground: Ground) -> Circuit {
  // A closed switch has no resistance, so the posts on its two sides are one node.
  node_of = joins.groups(farm.posts.size, supply.closed_switches(farm))
  wires = farm.runs.map(run => wire_of(run, ground))

  var network = Network.new(held_volts(farm, supplies, node_of))
  var to_soil = List.filled(node_of.size, 0.0)
  for stake in farm.stakes { to_soil[node_of[stake.post]] += 1.0 / stake.ohms.on(ground) }
  for i, run in farm.runs {
    (from, to) = (node_of[run.ends.from], node_of[run.ends.to])
    network.connect(from, to, wires[i].through_siemens())
    for node in [from, to] { to_soil[node] += wires[i].end_siemens() }
  }

  for node, siemens in to_soil { network.ground(node, siemens) }
  solution = network.solve()

  // All the current that a terminal's 1 V drives ends up in the soil.
  var sources = farm.energizers.map(energizer => Source { curve: energizer.curve })
  for node, siemens in to_soil {
    amps = siemens * solution.levels[node].volts
    match supplies[node] {
      :live(source) => sources[source].live_siemens += amps
      :earth(source) => sources[source].earth_siemens += amps
      :dead => {}
    }
  }

  var runs = List<LiveRun?>()
  for i, run in farm.runs {
    (from, to) = (node_of[run.ends.from], node_of[run.ends.to])
    mutual_ohms = solution.mutual_ohms(from, to)
    ends = Ends { from: solution.levels[from], to: solution.levels[to], mutual_ohms }
    runs.push(
      if supplies[from] is :live(source) { LiveRun { source, wire: wires[i], ends } } else { none }
    )
  }

  Circuit { sources, runs }
}

fn wire_of(run: Run, ground: Ground) -> LeakyWire {
  km = run.metres / 1000.0
  LeakyWire(run.ohms_per_km * km, run.weeds.on(ground) / 1000.0 * km)
}

// A post that's dead, or that a switch has merged into another, is held at 0 V to leave it out.
fn held_volts(farm: Farm, supplies: [Supply], node_of: [Size]) -> List<F64?> {
  var held: List<F64?> = List.filled(node_of.size, none)
  for post, node in node_of {
    if node != post or supplies[post] is :dead { held[post] = 0.0 }
  }

  for energizer in farm.energizers {
    for post in [energizer.live, energizer.earth] { held[node_of[post]] = 1.0 }
  }

  held
}

// An energizer's output while nothing touches its fence.
pub fn Circuit.idle_output(self, energizer: Size) -> Output { @sources[energizer].output(0.0) }

// What a meter reads from the wire to the soil. `along` is 0 at the run's start, and 1 at its end.
pub fn Circuit.meter_volts(self, run: Size, along: F64) -> F64 {
  live = @runs[run] else return 0.0
  @idle_output(live.source).fence_volts * live.wire.level_at(along, live.ends).volts
}

// The volts across a cow's body while she touches the wire.
pub fn Circuit.felt_volts(self, run: Size, along: F64, cow: Cow) -> F64 {
  live = @runs[run] else return 0.0
  Level { volts, ohms } = live.wire.level_at(along, live.ends)

  // For each volt at the terminal, she draws this. By reciprocity, the terminal supplies the same
  // share of that as she gets of its voltage. The rest is what the weeds no longer take.
  amps = volts / (ohms + cow.body_ohms + cow.footing_ohms)
  @sources[live.source].output(amps * volts).fence_volts * amps * cow.body_ohms
}
