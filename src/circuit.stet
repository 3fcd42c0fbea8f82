// Solves a farm's live wires and their return through the soil, in wet or in dry ground.
//
// The deep soil is one node, which everything is measured from. Each energizer has a live side and
// an earth side, which meet only in the soil and in the energizer. Both are linear, so they're
// solved once with every terminal held at 1 V. That makes each side a single load, and the two in
// series give the energizer's place on its curve. A cow only adds to the live side's load, so what
// she'd feel at any spot comes from the same solution.
import ./curve { Curve }
import ./farm { Farm, Ground, Run }
import ./joins
import ./layout { Layout }
import ./leaky_wire { Ends, LeakyWire }
import ./lowest { Spot }
import ./network { Level }
import ./supply { Supply }

// An energizer, and the siemens from each of its terminals to the soil.
type Source { curve: Curve, live_siemens: F64 = 0.0, earth_siemens: F64 = 0.0 }

// An energizer at work. Of the volts between its terminals, `fence_volts` are between the live one
// and the soil. The rest are lost between the soil and the earth terminal.
pub data Output { volts: F64, amps: F64, fence_volts: F64 }

pub fn Output.lost_volts(self) -> F64 { @volts - @fence_volts }

fn Source.output(self, extra_siemens: F64) -> Output {
  load = @load(extra_siemens)
  volts = @curve.volts_into(load)
  Output { volts, amps: volts * load, fence_volts: volts * @fence_share(extra_siemens) }
}

// The siemens between the energizer's terminals.
fn Source.load(self, extra_siemens: F64) -> F64 {
  (@live_siemens + extra_siemens) * @fence_share(extra_siemens)
}

fn Source.fence_share(self, extra_siemens: F64) -> F64 {
  // With no earth there's no circuit, even if nothing leaks.
  if @earth_siemens == 0.0 { return 0.0 }
  @earth_siemens / (@earth_siemens + (@live_siemens + extra_siemens))
}

pub data Cow { body_ohms: F64, footing_ohms: F64 }

// What she draws from a spot, for each volt at the terminal.
fn Cow.amps(self, level: Level) -> F64 { level.volts / (level.ohms + @body_ohms + @footing_ohms) }

// What she adds to the live side's load. By reciprocity, the terminal supplies the same share of
// her amps as she gets of its voltage. The rest is what the weeds no longer take.
fn Cow.siemens(self, level: Level) -> F64 { @amps(level) * level.volts }

// A run that an energizer's live terminal feeds. Its ends are for 1 V at that terminal.
type LiveRun { source: Size, wire: LeakyWire, ends: Ends }

// `levels` are the nodes', for 1 V at each terminal, and `node_of` gives each post's node.
pub type Circuit {
  sources: List<Source>,
  runs: List<LiveRun?>,
  levels: List<Level>,
  node_of: List<Size>,
}

pub spec fn Circuit.is_live(self, run: Int) -> Bool { @runs.get(run) is some(some(_)) }

// The farm has to pass `wiring.check`, and `supplies` is its trace.
pub fn solve(farm: Farm, supplies: [Supply], ground: Ground) -> Circuit {
  claim every i: Size {
    result.is_live(i)
      == (farm.runs.get(i) is some(run) and supplies.get(run.ends.from) is some(:live(_)))
  }

  node_of = nodes(farm)
  wires = farm.runs.map(run => wire_of(run, ground))

  var layout = Layout(held_volts(farm, supplies, node_of))
  for stake in farm.stakes {
    layout.add_leak(node_of[stake.post], 1.0 / stake.ohms.on(ground))
  }

  for i, run in farm.runs {
    layout.add_wire(node_of[run.ends.from], node_of[run.ends.to], wires[i])
  }

  (solution, soil_amps) = layout.solve()

  // All the current that a terminal's 1 V drives ends up in the soil.
  var sources = farm.energizers.map(energizer => Source { curve: energizer.curve })
  for node, amps in soil_amps {
    match supplies[node] {
      :live(source) => sources[source].live_siemens += amps
      :earth(source) => sources[source].earth_siemens += amps
      :dead => {}
    }
  }

  var runs = List<LiveRun?>()
  for i, run in farm.runs {
    (from, to) = (node_of[run.ends.from], node_of[run.ends.to])
    mutual_ohms = solution.mutual_ohms(from, to)
    ends = Ends { from: solution.levels[from], to: solution.levels[to], mutual_ohms }
    runs.push(
      if supplies[run.ends.from] is :live(source) {
        LiveRun { source, wire: wires[i], ends }
      } else {
        none
      }
    )
  }

  Circuit { sources, runs, levels: solution.levels, node_of }
}

// Each post's node. A closed switch has no resistance, so the posts on its two sides are one node.
pub fn nodes(farm: Farm) -> List<Size> {
  joins.groups(farm.posts.size, supply.closed_switches(farm))
}

pub fn wire_of(run: Run, ground: Ground) -> LeakyWire {
  km = run.metres / 1000.0
  LeakyWire(run.ohms_per_km * km, run.weeds.on(ground) / 1000.0 * km)
}

// A post that's dead, or that a switch has merged into another, is held at 0 V to leave it out.
fn held_volts(farm: Farm, supplies: [Supply], node_of: [Size]) -> List<F64?> {
  var held: List<F64?> = List.filled(node_of.size, none)
  for post, node in node_of {
    if node != post or supplies[post] is :dead { held[post] = 0.0 }
  }

  for energizer in farm.energizers {
    for post in [energizer.live, energizer.earth] { held[node_of[post]] = 1.0 }
  }

  held
}

// An energizer's output while nothing touches its fence.
pub fn Circuit.idle_output(self, energizer: Size) -> Output { @sources[energizer].output(0.0) }

// What it would be if the energizer's earth took this many amps per volt.
pub fn Circuit.idle_output_with_earth(self, energizer: Size, earth_siemens: F64) -> Output {
  Source { ..@sources[energizer], earth_siemens }.output(0.0)
}

// What a meter reads from the wire to the soil. `along` is 0 at the run's start, and 1 at its end.
pub fn Circuit.meter_volts(self, run: Size, along: F64) -> F64 {
  live = @runs[run] else return 0.0
  @idle_output(live.source).fence_volts * live.wire.level_at(along, live.ends).volts
}

// What it reads at a post, which this energizer has to feed.
pub fn Circuit.post_volts(self, energizer: Size, post: Size) -> F64 {
  @idle_output(energizer).fence_volts * @levels[@node_of[post]].volts
}

// The volts across a cow's body while she touches the wire.
pub fn Circuit.felt_volts(self, run: Size, along: F64, cow: Cow) -> F64 {
  live = @runs[run] else return 0.0
  level = live.wire.level_at(along, live.ends)
  @sources[live.source].output(cow.siemens(level)).fence_volts * cow.amps(level) * cow.body_ohms
}

// Where on a run a cow feels least, and the volts that she feels there.
pub fn Circuit.weakest_spot(self, run: Size, cow: Cow) -> Spot {
  claim @is_live(run) or result.value == 0.0

  if @runs[run] is none { return Spot { along: 0.0, value: 0.0 } }
  lowest.find_with_corners(@corners(run, cow), along => @felt_volts(run, along, cow))
}

// The spots, in order, at which a cow loads the energizer to a point of its curve. Her shock turns
// a corner there, and can jump if the curve is steep.
fn Circuit.corners(self, run: Size, cow: Cow) -> List<F64> {
  live = @runs[run] else return []
  source = @sources[live.source]

  // Her load has at most one dip along a run, so it's heaviest at an end.
  at_start = source.load(cow.siemens(live.ends.from))
  at_end = source.load(cow.siemens(live.ends.to))
  at_least = source.load(cow.siemens(live.wire.worst_case(live.ends)))
  if source.curve.corners_between(at_least, max(at_start, at_end)).is_empty() { return [] }

  lightest = lowest.find(along => live.load_at(along, source, cow))
  var corners = List<F64>()
  for (end, heaviest) in [(0.0, at_start), (1.0, at_end)] {
    for load in source.curve.corners_between(lightest.value, heaviest) {
      corners.push(
        lowest.edge(end, lightest.along, along => live.load_at(along, source, cow) >= load)
      )
    }
  }

  corners.sorted_by(along => along)
}

fn LiveRun.load_at(self, along: F64, source: Source, cow: Cow) -> F64 {
  source.load(cow.siemens(@wire.level_at(along, @ends)))
}
