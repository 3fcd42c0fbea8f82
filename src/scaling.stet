// Corrects a farm's typed weeds from the readings on its wires.
import ./circuit
import ./factor as factors { Factor }
import ./farm { Farm, Ground, Run, WetDry }
import ./feeds as feeding { Feeds }
import ./joins
import ./readings { Targets }
import ./section { Section }
import ./supply

// What a reading does to the `runs` that it scales. `siemens` is then the amps per volt at it.
pub data WeedScale { factor: Factor, runs: List<Size>, siemens: F64 }

// The scales in one ground. `weeds` goes by each reading's second post.
pub data Scales { weeds: Map<Size, WeedScale> = Map() }

// `farm` has the scaled figures, and no readings.
pub data Scaled { farm: Farm, wet: Scales = Scales {}, dry: Scales = Scales {} }

// Fails if a reading is at fault. The farm has to pass `wiring.check`.
pub fn of(typed: Farm) -> Scaled {
  if typed.readings.is_empty() { return Scaled { farm: typed } }

  readings.check(typed)
  settle(
    Farm { ..typed, readings: [] },
    readings.targets(typed, :wet),
    readings.targets(typed, :dry),
  )
}

fn settle(take farm: Farm, in_wet: Targets, in_dry: Targets) -> Scaled {
  feeds = feeding.of(farm)
  wet = Scales { weeds: settle_weeds(farm, feeds, in_wet.siemens_into, :wet) }
  dry = Scales { weeds: settle_weeds(farm, feeds, in_dry.siemens_into, :dry) }
  farm.runs = scale_runs(farm.runs, factors_by_run(wet.weeds), factors_by_run(dry.weeds))
  Scaled { farm, wet, dry }
}

fn settle_weeds(
  farm: Farm,
  feeds: Feeds,
  siemens_into: [F64?],
  ground: Ground,
) -> Map<Size, WeedScale> {
  // Each reading gets a section, which has what it covers and no reading further out does.
  node_of = joins.groups(farm.posts.size, supply.closed_switches(farm))
  nearest = feeds.nearest(siemens_into.map(read => read is not none))
  var sections = Map<Size, Section>(), runs_of = Map<Size, List<Size>>()
  for post, read in siemens_into {
    if read is none { continue }
    sections[post] = Section(node_of[feeds.post_before(post)])
    runs_of[post] = []
  }

  for i, run in farm.runs {
    post = nearest[feeds.far_end(i, run.ends)] else continue
    sections[post].add_wire(
      node_of[run.ends.from],
      node_of[run.ends.to],
      circuit.wire_of(run, ground),
    )
    runs_of[post].push(i)
  }

  for stake in farm.stakes {
    post = nearest[stake.post] else continue
    sections[post].add_leak(node_of[stake.post], 1.0 / stake.ohms.on(ground))
  }

  // Once a section is settled, it's only a leak to the one that feeds it.
  var scales = Map<Size, WeedScale>()
  for post in feeds.furthest_first() {
    read = siemens_into[post] else continue
    factor = factors.closest(read, by => sections[post].siemens(by))
    siemens = sections[post].siemens(factors.as_float(factor))
    scales[post] = WeedScale { factor, runs: runs_of[post], siemens }

    before = feeds.post_before(post)
    if nearest[before] is some(feeder) { sections[feeder].add_leak(node_of[before], siemens) }
  }

  scales
}

fn factors_by_run(scales: Map<Size, WeedScale>) -> Map<Size, Factor> {
  Map.of_pairs(scales.values().flat_map(scale => scale.runs.map(run => (run, scale.factor))))
}

fn scale_runs(take runs: List<Run>, wet: Map<Size, Factor>, dry: Map<Size, Factor>) -> List<Run> {
  for i, edit run in runs { run.weeds = times(run.weeds, wet.get(i), dry.get(i)) }
  runs
}

// What's scaled in only one ground gets the same factor in the other.
fn times(typed: WetDry, wet: Factor?, dry: Factor?) -> WetDry {
  (some(in_wet), some(in_dry)) = (wet else dry, dry else wet) else return typed
  WetDry { wet: factors.times(typed.wet, in_wet), dry: factors.times(typed.dry, in_dry) }
}
