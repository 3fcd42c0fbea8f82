// What repairs have to do to a farm. The claims in repairs.stet are in these terms.
import ./curve { Curve }
import ./farm { Change, Energizer, Farm, Run, Stake, Switch, WetDry }

// Says that the change was made to all that it names, and that nothing else changed.
pub spec fn is_made(before: Farm, rewired: Set<Size>, change: Change, after: Farm) -> Bool {
  match change {
    :clear(runs) => differs_only_in_runs(before, after) and every i, run in before.runs {
      cleared = Run { ..run, weeds: WetDry { wet: 0.0, dry: 0.0 } }
      identical(after.runs[i], if runs.has(i) { cleared } else { run })
    }
    :rewire(runs, ohms_per_km) => is_rewiring(before, rewired, runs, ohms_per_km, after)
    :close(at) => before.switches.get(at) is some(switch)
      and identical(after, Farm { ..before, switches: after.switches })
      and after.switches == before.switches.with_item_at(at, Switch { ..switch, is_open: false })
    :replace(at, curve) => before.energizers.get(at) is some(energizer)
      and identical(after, Farm { ..before, energizers: after.energizers })
      and identical(after.energizers[..], before.energizers.with_item_at(at, Energizer {
        ..energizer,
        curve,
      }))
    :stake(stake) => identical(after, Farm { ..before, stakes: after.stakes })
      and identical(after.stakes[..], before.stakes + [stake])
    :run(run) => identical(after, Farm { ..before, runs: after.runs })
      and identical(after.runs[..], before.runs + [run])
    :energizer(energizer, ohms) => identical(after, Farm {
      ..before,
      energizers: after.energizers,
      stakes: after.stakes,
    })
      and identical(after.energizers[..], before.energizers + [energizer])
      and identical(after.stakes[..], before.stakes + [Stake { post: energizer.earth, ohms }])
  }
}

// A run that was `rewired` already keeps its wire, unless this one is better.
pub spec fn is_rewiring(
  before: Farm,
  rewired: Set<Size>,
  runs: [Size],
  ohms_per_km: F64,
  after: Farm,
) -> Bool {
  differs_only_in_runs(before, after) and every i, run in before.runs {
    is_changed = runs.has(i) and (not rewired.has(i) or ohms_per_km < run.ohms_per_km)
    identical(after.runs[i], if is_changed { Run { ..run, ohms_per_km } } else { run })
  }
}

spec fn differs_only_in_runs(before: Farm, after: Farm) -> Bool {
  identical(after, Farm { ..before, runs: after.runs }) and after.runs.size == before.runs.size
}

// Says that each repair was made to all that it names, and that nothing else changed.
pub spec fn are_all_made(farm: Farm, chosen: [Size], after: Farm) -> Bool {
  after.target_volts == farm.target_volts
    and identical(after.cow_ohms, farm.cow_ohms)
    and after.posts == farm.posts
    and identical(after.paddocks, farm.paddocks)
    and has_stakes(farm, chosen, after)
    and has_runs(farm, chosen, after)
    and has_switches(farm, chosen, after)
    and has_energizers(farm, chosen, after)
}

pub spec fn change_of(farm: Farm, repair: Size) -> Change? { farm.repairs.get(repair)?.change }

spec fn has_stakes(farm: Farm, chosen: [Size], after: Farm) -> Bool {
  added = chosen.filter_map(repair => match change_of(farm, repair) {
    some(:stake(stake)) => stake
    some(:energizer(energizer, ohms)) => Stake { post: energizer.earth, ohms }
    else => none
  })

  identical(after.stakes[..], farm.stakes + added)
}

pub spec fn new_runs(farm: Farm, chosen: [Size]) -> [Run] {
  chosen.filter_map(repair => if change_of(farm, repair) is some(:run(run)) { run } else { none })
}

pub spec fn new_energizers(farm: Farm, chosen: [Size]) -> [Energizer] {
  chosen.filter_map(repair => new_energizer(farm, repair))
}

pub spec fn new_energizer(farm: Farm, repair: Size) -> Energizer? {
  if change_of(farm, repair) is some(:energizer(energizer, _)) { energizer } else { none }
}

// No farm file can clear or rewire a run that's only proposed, so that case is left open.
spec fn has_runs(farm: Farm, chosen: [Size], after: Farm) -> Bool {
  runs = farm.runs + new_runs(farm, chosen)
  after.runs.size == runs.size and every i, run in runs {
    now = after.runs[i]
    is_cleared = any repair in chosen { clears(farm, repair, i) }
    identical(now, Run { ..run, weeds: now.weeds, ohms_per_km: now.ohms_per_km })
      and (is_cleared or identical(now.weeds, run.weeds))
      and (is_rewired(farm, chosen, i) or identical(now.ohms_per_km, run.ohms_per_km))
      and (if is_cleared and i < farm.runs.size {
        identical(now.weeds, WetDry { wet: 0.0, dry: 0.0 })
      })
      and if is_rewired(farm, chosen, i) and i < farm.runs.size {
        is_lowest_wire(farm, chosen, i, now.ohms_per_km)
      }
  }
}

pub spec fn is_rewired(farm: Farm, chosen: [Size], run: Size) -> Bool {
  any repair in chosen { new_wire(farm, repair, run) is not none }
}

// Says that one of the repairs gives the run this wire, and that none of them gives it a better.
spec fn is_lowest_wire(farm: Farm, chosen: [Size], run: Size, ohms_per_km: F64) -> Bool {
  (any repair in chosen { identical(new_wire(farm, repair, run), some(ohms_per_km)) })
    and every repair in chosen {
      not (new_wire(farm, repair, run) is some(other) and other < ohms_per_km)
    }
}

spec fn clears(farm: Farm, repair: Size, run: Size) -> Bool {
  change_of(farm, repair) is some(:clear(runs)) and runs.has(run)
}

spec fn new_wire(farm: Farm, repair: Size, run: Size) -> F64? {
  if change_of(farm, repair) is some(:rewire(runs, ohms_per_km)) and runs.has(run) {
    ohms_per_km
  } else {
    none
  }
}

spec fn has_switches(farm: Farm, chosen: [Size], after: Farm) -> Bool {
  after.switches.size == farm.switches.size and every i, switch in farm.switches {
    is_closed = any repair in chosen {
      change_of(farm, repair) is some(:close(closed)) and closed == i
    }

    after.switches[i] == Switch { ..switch, is_open: switch.is_open and not is_closed }
  }
}

// No farm file can replace an energizer that's only proposed, so that case is left open too.
spec fn has_energizers(farm: Farm, chosen: [Size], after: Farm) -> Bool {
  energizers = farm.energizers + new_energizers(farm, chosen)
  after.energizers.size == energizers.size and every i, energizer in energizers {
    now = after.energizers[i]
    is_replaced = any repair in chosen { new_curve(farm, repair, i) is not none }
    identical(now, Energizer { ..energizer, curve: now.curve })
      and (is_replaced or identical(now.curve, energizer.curve))
      and if is_replaced and i < farm.energizers.size {
        any repair in chosen { identical(new_curve(farm, repair, i), some(now.curve)) }
      }
  }
}

spec fn new_curve(farm: Farm, repair: Size, energizer: Size) -> Curve? {
  if change_of(farm, repair) is some(:replace(replaced, curve)) and replaced == energizer {
    curve
  } else {
    none
  }
}

// However two files list the same repairs, making them leaves no run with better wire in one than
// in the other.
pub proof fn order_changes_no_wire(
  a: Farm,
  in_a: [Size],
  b: Farm,
  in_b: [Size],
  after_a: Farm,
  after_b: Farm,
) {
  require identical(a.runs, b.runs), are_among(a, in_a, b, in_b), are_among(b, in_b, a, in_a)
  require are_all_made(a, in_a, after_a), are_all_made(b, in_b, after_b)
  claim every i in 0..a.runs.size {
    not (after_a.runs[i].ohms_per_km < after_b.runs[i].ohms_per_km)
  }
}

spec fn are_among(a: Farm, in_a: [Size], b: Farm, in_b: [Size]) -> Bool {
  every repair in in_a {
    any other in in_b { identical(change_of(a, repair), change_of(b, other)) }
  }
}
