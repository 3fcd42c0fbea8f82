// What repairs do to a farm. A choice of repairs is a list of their positions in `Farm.repairs`.
import ./farm { Change, Farm, Money, WetDry }
import ./effects
import ./joins { Link }
import ./wiring

// Returns the farm as it would be after these repairs, with none left on offer.
pub fn apply(farm: Farm, chosen: [Size]) -> Farm {
  claim effects.are_all_made(farm, chosen, result)

  var repaired = Farm { ..farm, repairs: [] }, rewired = Set<Size>()
  for at, repair in chosen {
    invariant effects.are_all_made(farm, chosen[..at], repaired)
    invariant every run: Size {
      rewired.has(run) == effects.is_rewired(farm, chosen[..at], run)
    }

    make(edit repaired, edit rewired, farm.repairs[repair].change)
  }

  repaired
}

// `rewired` is the runs that have new wire already. They only give it up for better.
fn make(edit farm: Farm, edit rewired: Set<Size>, change: Change) {
  claim effects.is_made(old farm, old rewired, change, farm)
  claim every run: Size {
    rewired.has(run) == ((old rewired).has(run) or (change is :rewire(runs, _) and runs.has(run)))
  }

  match change {
    :clear(runs) => for run in runs { farm.runs[run].weeds = WetDry { wet: 0.0, dry: 0.0 } }
    :rewire(runs, ohms_per_km) => for run in runs {
      if rewired.add(run) or ohms_per_km < farm.runs[run].ohms_per_km {
        farm.runs[run].ohms_per_km = ohms_per_km
      }
    }
    :close(switch) => farm.switches[switch].is_open = false
    :replace(energizer, curve) => farm.energizers[energizer].curve = curve
    :stake(stake) => farm.stakes.push(stake)
    :run(run) => farm.runs.push(run)
  }
}

pub fn price(farm: Farm, chosen: [Size]) -> Money {
  chosen.sum(repair => farm.repairs[repair].cost)
}

// Says that one would undo the other, so that only one of them can be bought. Any other two repairs
// give the same fence in either order.
pub fn are_alternatives(a: Change, b: Change) -> Bool {
  a is :replace(first, _) and b is :replace(second, _) and first == second
}

// Says that with these repairs made, no two energizers would be joined, and none shorted out.
pub spec fn are_safe(farm: Farm, chosen: [Size]) -> Bool {
  added = effects.new_runs(farm, chosen).map(run => run.ends)
  wiring.keeps_apart(wiring.links_of(farm) + added, farm.energizers)
}

// This is asked of every choice, so it doesn't build the repaired farm.
pub fn can_make(farm: Farm, chosen: [Size]) -> Bool {
  claim result == are_safe(farm, chosen)

  added: List<Link> = chosen.filter_map(repair => if farm.repairs[repair].change is :run(run) {
    run.ends
  } else {
    none
  })

  wiring.can_add(farm, added)
}

// Says that the wiring is safe today, and would be after any one repair, whatever it costs.
pub spec fn stays_safe(farm: Farm) -> Bool {
  wiring.is_safe(farm) and every repair in 0..farm.repairs.size { are_safe(farm, [repair]) }
}

// Checks today's wiring, and then that with each repair by itself.
pub fn check_wiring(farm: Farm) {
  claim succeeds == stays_safe(farm)

  wiring.check(farm)

  // Taking wire away joins nothing, so this one look is enough for most farms.
  if can_make(farm, everything(farm)) { return }

  for repair, offer in farm.repairs {
    if offer.change is :run(_) and not can_make(farm, [repair]) {
      wiring.check(apply(farm, [repair]))
    }
  }
}

// The join that all the proposed runs would make together, whatever they cost.
pub fn join_by_all(farm: Farm) -> wiring.Refusal? {
  claim (result is none) == are_safe(farm, everything(farm))

  wiring.check(apply(farm, everything(farm))) catch refusal { return refusal }
  none
}

fn everything(farm: Farm) -> List<Size> { List.filled_by(farm.repairs.size, repair => repair) }
