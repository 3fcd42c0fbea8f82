// What repairs do to a farm. A choice of repairs is a list of their positions in `Farm.repairs`.
import ./farm { Change, Farm, Money, WetDry }
import ./effects
import ./wiring

// Returns the farm as it would be after these repairs, with none left on offer.
pub fn apply(farm: Farm, chosen: [Size]) -> Farm {
  claim effects.are_all_made(farm, chosen, result)

  var repaired = Farm { ..farm, repairs: [] }
  for at, repair in chosen {
    invariant effects.are_all_made(farm, chosen[..at], repaired)

    make(edit repaired, farm.repairs[repair].change)
  }

  repaired
}

fn make(edit farm: Farm, change: Change) {
  claim effects.is_made(old farm, change, farm)

  match change {
    :clear(runs) => for run in runs { farm.runs[run].weeds = WetDry { wet: 0.0, dry: 0.0 } }
    :rewire(runs, ohms_per_km) => for run in runs { farm.runs[run].ohms_per_km = ohms_per_km }
    :close(switch) => farm.switches[switch].is_open = false
    :replace(energizer, curve) => farm.energizers[energizer].curve = curve
    :stake(stake) => farm.stakes.push(stake)
    :run(run) => farm.runs.push(run)
  }
}

pub fn price(farm: Farm, chosen: [Size]) -> Money {
  chosen.sum(repair => farm.repairs[repair].cost)
}

// Says that one would undo the other, so that only one of them can be bought. Any other two repairs
// give the same fence in either order.
pub fn are_alternatives(a: Change, b: Change) -> Bool {
  if a is :replace(first, _) and b is :replace(second, _) { return first == second }
  a is :rewire(first, _) and b is :rewire(second, _) and first.any(run => second.has(run))
}

// Checks today's wiring, and then that with every proposed run in place. Taking wire away joins
// nothing, so after this, any choice of repairs is safe.
pub fn check_wiring(farm: Farm) {
  claim if succeeds { wiring.is_safe(farm) }

  wiring.check(farm)
  wiring.check(apply(farm, List.filled_by(farm.repairs.size, repair => repair)))
}
