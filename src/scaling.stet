// Corrects a farm's typed weeds from the readings on its wires, and then its stakes from the earth
// tests.
import ./circuit
import ./factor as factors { Factor }
import ./farm { Farm, Ground, Run, Stake, Volts, WetDry }
import ./power_tree { PowerTree }
import ./readings { Targets }
import ./subcircuit { Subcircuit }
import ./supply

// `parts` are the runs that a reading scales, or the stakes that an earth test does.
pub data Scale { factor: Factor, parts: List<Size> }

// What was settled in one ground. A reading goes by its second post, and an earth test by its
// energizer. `siemens_into` is the amps per volt at each reading, once it's scaled.
pub data Scales {
  weeds: Map<Size, Scale> = Map(),
  siemens_into: Map<Size, F64> = Map(),
  stakes: Map<Size, Scale> = Map(),
}

// `farm` has the scaled figures, and no readings.
pub data Scaled { farm: Farm, wet: Scales = Scales {}, dry: Scales = Scales {} }

pub fn Scaled.scales(self, ground: Ground) -> read Scales {
  match ground {
    :wet => @wet
    :dry => @dry
  }
}

// Fails if a reading is at fault. The farm has to pass `wiring.check`.
pub fn of(typed: Farm) -> Scaled {
  claim succeeds == (typed.readings.is_empty() or readings.check(typed) succeeds)
  claim if typed.readings.is_empty() { succeeds and identical(result.farm, typed) }
  claim if succeeds {
    result.farm.readings.is_empty() and differs_only_in_figures(typed, result.farm)
  }

  if typed.readings.is_empty() { return Scaled { farm: typed } }

  readings.check(typed)
  settle(
    Farm { ..typed, readings: [] },
    readings.targets(typed, :wet),
    readings.targets(typed, :dry),
  )
}

// Says that the fence and the repairs on offer are the same, but for weeds and stakes' ohms.
pub spec fn differs_only_in_figures(typed: Farm, scaled: Farm) -> Bool {
  identical(scaled, Farm {
    ..typed,
    runs: scaled.runs,
    stakes: scaled.stakes,
    readings: scaled.readings,
  })
    and scaled.runs.size == typed.runs.size
    and scaled.stakes.size == typed.stakes.size
    and (every i, run in typed.runs {
      identical(scaled.runs[i], Run { ..run, weeds: scaled.runs[i].weeds })
    })
    and every i, stake in typed.stakes { scaled.stakes[i].post == stake.post }
}

// However a file lists the same readings, they give the same factors, and the same scaled farm.
pub proof fn order_changes_no_factor(a: Farm, b: Farm) {
  require identical(b, Farm { ..a, readings: b.readings })
  require readings.are_among(a.readings, b.readings), readings.are_among(b.readings, a.readings)
  claim if of(a) returns from_a and of(b) returns from_b { identical(from_a, from_b) }

  readings.order_changes_no_target(a, b, :wet)
  readings.order_changes_no_target(a, b, :dry)
}

fn settle(take farm: Farm, in_wet: Targets, in_dry: Targets) -> Scaled {
  claim differs_only_in_figures(old farm, result.farm) and result.farm.readings == old farm.readings

  tree = power_tree.of(farm)
  var wet = settle_weeds(farm, tree, in_wet.siemens_into, :wet)
  var dry = settle_weeds(farm, tree, in_dry.siemens_into, :dry)
  farm.runs = scale_runs(farm.runs, by_part(wet.weeds), by_part(dry.weeds))

  wet.stakes = settle_stakes(farm, in_wet.lost_volts, :wet)
  dry.stakes = settle_stakes(farm, in_dry.lost_volts, :dry)
  farm.stakes = scale_stakes(farm.stakes, by_part(wet.stakes), by_part(dry.stakes))
  Scaled { farm, wet, dry }
}

fn settle_weeds(farm: Farm, tree: PowerTree, siemens_into: [F64?], ground: Ground) -> Scales {
  // Each reading gets a subcircuit, which has what it covers and no reading further out does.
  node_of = circuit.nodes(farm)
  nearest = tree.nearest(siemens_into.map(read => read is not none))
  var subcircuits = Map<Size, Subcircuit>(), runs_of = Map<Size, List<Size>>()
  for post, read in siemens_into {
    if read is none { continue }
    subcircuits[post] = Subcircuit(node_of[tree.post_before(post)])
    runs_of[post] = []
  }

  for i, run in farm.runs {
    post = nearest[tree.far_end(i, run.ends)] else continue
    subcircuits[post].add_wire(
      node_of[run.ends.from],
      node_of[run.ends.to],
      circuit.wire_of(run, ground),
    )
    runs_of[post].push(i)
  }

  for stake in farm.stakes {
    post = nearest[stake.post] else continue
    subcircuits[post].add_leak(node_of[stake.post], 1.0 / stake.ohms.on(ground))
  }

  // Once a subcircuit is settled, it's only a leak to the one that feeds it.
  var scales = Scales {}
  for post in tree.furthest_first() {
    read = siemens_into[post] else continue
    factor = factors.closest(read, by => subcircuits[post].siemens(weeds_by: by))
    siemens = subcircuits[post].siemens(weeds_by: factors.as_float(factor))
    scales.weeds[post] = Scale { factor, parts: runs_of[post] }
    scales.siemens_into[post] = siemens

    before = tree.post_before(post)
    if nearest[before] is some(inner) { subcircuits[inner].add_leak(node_of[before], siemens) }
  }

  scales
}

// The farm's weeds have to be settled already.
fn settle_stakes(farm: Farm, lost_volts: [Volts?], ground: Ground) -> Map<Size, Scale> {
  supplies = supply.trace(farm)
  node_of = circuit.nodes(farm)
  var earths = farm.energizers.map(energizer => Subcircuit(node_of[energizer.earth]))
  var stakes_of = List.filled(earths.size, List<Size>())
  for run in farm.runs {
    :earth(energizer) = supplies[run.ends.from] else continue
    earths[energizer].add_wire(
      node_of[run.ends.from],
      node_of[run.ends.to],
      circuit.wire_of(run, ground),
    )
  }

  for i, stake in farm.stakes {
    :earth(energizer) = supplies[stake.post] else continue
    earths[energizer].add_leak(node_of[stake.post], 1.0 / stake.ohms.on(ground))
    stakes_of[energizer].push(i)
  }

  solved = circuit.solve(farm, supplies, ground)
  var scales = Map<Size, Scale>()
  for energizer, earth in earths {
    read = lost_volts[energizer] else continue
    factor = factors.closest(F64(read), by => {
      solved.idle_output_with_earth(energizer, earth.siemens(ohms_by: by)).lost_volts()
    })

    scales[energizer] = Scale { factor, parts: stakes_of[energizer] }
  }

  scales
}

fn by_part(scales: Map<Size, Scale>) -> Map<Size, Factor> {
  Map.of_pairs(scales.values().flat_map(scale => scale.parts.map(part => (part, scale.factor))))
}

fn scale_runs(take runs: List<Run>, wet: Map<Size, Factor>, dry: Map<Size, Factor>) -> List<Run> {
  for i, edit run in runs { run.weeds = times(run.weeds, wet.get(i), dry.get(i)) }
  runs
}

fn scale_stakes(
  take stakes: List<Stake>,
  wet: Map<Size, Factor>,
  dry: Map<Size, Factor>,
) -> List<Stake> {
  for i, edit stake in stakes { stake.ohms = times(stake.ohms, wet.get(i), dry.get(i)) }
  stakes
}

// What's scaled in only one ground gets the same factor in the other.
fn times(typed: WetDry, wet: Factor?, dry: Factor?) -> WetDry {
  (some(in_wet), some(in_dry)) = (wet else dry, dry else wet) else return typed
  WetDry { wet: factors.times(typed.wet, in_wet), dry: factors.times(typed.dry, in_dry) }
}
