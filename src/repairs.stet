// What repairs do to a farm. A choice of repairs is a list of their positions in `Farm.repairs`.
import ./farm { Change, Farm, Money, WetDry }
import ./effects
import ./wiring

// Returns the farm as it would be after these repairs, with none left on offer.
pub fn apply(farm: Farm, chosen: [Size]) -> Farm {
  claim effects.are_all_made(farm, chosen, result)

  var repaired = Farm { ..farm, repairs: [] }, rewired = Set<Size>()
  for at, repair in chosen {
    invariant effects.are_all_made(farm, chosen[..at], repaired)
    invariant every run: Size {
      rewired.has(run) == effects.is_rewired(farm, chosen[..at], run)
    }

    make(edit repaired, edit rewired, farm.repairs[repair].change)
  }

  repaired
}

// `rewired` is the runs that have new wire already. They only give it up for better.
fn make(edit farm: Farm, edit rewired: Set<Size>, change: Change) {
  claim effects.is_made(old farm, old rewired, change, farm)
  claim every run: Size {
    rewired.has(run) == ((old rewired).has(run) or (change is :rewire(runs, _) and runs.has(run)))
  }

  match change {
    :clear(runs) => for run in runs { farm.runs[run].weeds = WetDry { wet: 0.0, dry: 0.0 } }
    :rewire(runs, ohms_per_km) => for run in runs {
      if rewired.add(run) or ohms_per_km < farm.runs[run].ohms_per_km {
        farm.runs[run].ohms_per_km = ohms_per_km
      }
    }
    :close(switch) => farm.switches[switch].is_open = false
    :replace(energizer, curve) => farm.energizers[energizer].curve = curve
    :stake(stake) => farm.stakes.push(stake)
    :run(run) => farm.runs.push(run)
  }
}

pub fn price(farm: Farm, chosen: [Size]) -> Money {
  chosen.sum(repair => farm.repairs[repair].cost)
}

// Says that one would undo the other, so that only one of them can be bought. Any other two repairs
// give the same fence in either order.
pub fn are_alternatives(a: Change, b: Change) -> Bool {
  a is :replace(first, _) and b is :replace(second, _) and first == second
}

// Says that the wiring is safe today, and would be after any of the repairs, whatever they cost.
pub spec fn stays_safe(farm: Farm) -> Bool {
  wiring.is_safe(farm) and every chosen: List<Size> {
    if apply(farm, chosen) returns after { wiring.is_safe(after) }
  }
}

// Checks today's wiring, and then that with every proposed run in place. Taking wire away joins
// nothing, so after this, any choice of repairs is safe.
pub fn check_wiring(farm: Farm) {
  claim succeeds == stays_safe(farm)

  wiring.check(farm)
  everything: List<Size> = List.filled_by(farm.repairs.size, repair => repair)
  fullest = apply(farm, everything)
  wiring.check(fullest)
  prove every chosen: List<Size> {
    if apply(farm, chosen) returns after { wiring.is_safe(after) }
  } by {
    if apply(farm, chosen) returns after {
      fewer_repairs_are_safe(farm, everything, fullest, chosen, after)
    }
  }
}

proof fn fewer_repairs_are_safe(
  farm: Farm,
  everything: [Size],
  fullest: Farm,
  chosen: [Size],
  after: Farm,
) {
  require everything.size == farm.repairs.size, every i, repair in everything { repair == i }
  require effects.are_all_made(farm, everything, fullest), effects.are_all_made(farm, chosen, after)
  require wiring.is_safe(fullest)
  claim wiring.is_safe(after)

  prove every repair in chosen {
    if repair < farm.repairs.size { everything[repair] == repair }
  }

  prove every run in effects.new_runs(farm, chosen) {
    any other in effects.new_runs(farm, everything) { other.ends == run.ends }
  }

  wiring.less_wire_is_safe(after, fullest)
}
