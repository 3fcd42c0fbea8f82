// What repairs do to a farm. A choice of repairs is a list of their positions in `Farm.repairs`.
import ./effects
import ./farm { Change, Farm, Money, Stake, WetDry }
import ./safety
import ./wiring

// Returns the farm as it would be after these repairs, with none left on offer.
pub fn apply(farm: Farm, chosen: [Size]) -> Farm {
  claim effects.are_all_made(farm, chosen, result)
  claim wiring.has_no_join(result) == safety.has_no_join_after(farm, chosen)

  var repaired = Farm { ..farm, repairs: [] }, rewired = Set<Size>()
  for at, repair in chosen {
    invariant effects.are_all_made(farm, chosen[..at], repaired)
    invariant every run: Size {
      rewired.has(run) == effects.is_rewired(farm, chosen[..at], run)
    }

    make(edit repaired, edit rewired, farm.repairs[repair].change)
  }

  proof safety.same_joins_once_made(farm, chosen, repaired)
  repaired
}

// `rewired` is the runs that have new wire already. They only give it up for better.
fn make(edit farm: Farm, edit rewired: Set<Size>, change: Change) {
  claim effects.is_made(old farm, old rewired, change, farm)
  claim every run: Size {
    rewired.has(run) == ((old rewired).has(run) or (change is :rewire(runs, _) and runs.has(run)))
  }

  match change {
    :clear(runs) => for run in runs { farm.runs[run].weeds = WetDry { wet: 0.0, dry: 0.0 } }
    :rewire(runs, ohms_per_km) => for at, run in runs {
      invariant every i: Size {
        rewired.has(i) == ((old rewired).has(i) or runs[..at].has(i))
      }

      if rewired.add(run) or ohms_per_km < farm.runs[run].ohms_per_km {
        farm.runs[run].ohms_per_km = ohms_per_km
      }
    }
    :close(switch) => farm.switches[switch].is_open = false
    :replace(energizer, curve) => farm.energizers[energizer].curve = curve
    :stake(stake) => farm.stakes.push(stake)
    :run(run) => farm.runs.push(run)
    :energizer(energizer, ohms) => {
      farm.energizers.push(energizer)
      farm.stakes.push(Stake { post: energizer.earth, ohms })
    }
  }
}

pub fn everything(farm: Farm) -> List<Size> {
  claim result.size == farm.repairs.size and every i, repair in result { repair == i }

  List.filled_by(farm.repairs.size, repair => repair)
}

pub fn price(farm: Farm, chosen: [Size]) -> Money {
  chosen.sum(repair => farm.repairs[repair].cost)
}

// Says that one would undo the other, so that only one of them can be bought. Any other two repairs
// give the same fence in either order.
pub fn are_alternatives(a: Change, b: Change) -> Bool {
  a is :replace(first, _) and b is :replace(second, _) and first == second
}

// A feed can bring power to a block that has no way to get it. Only a feed can make a join, since
// an open switch counts as one already.
pub fn is_feed(change: Change) -> Bool { change is :run(_) | :energizer(_, _) }

// A post at each place where the work is done.
pub fn sites(farm: Farm, change: Change) -> List<Size> {
  match change {
    :clear(runs) | :rewire(runs, _) => runs.map(run => farm.runs[run].ends.from)
    :close(switch) => [farm.switches[switch].ends.from]
    :replace(energizer, _) => [farm.energizers[energizer].live]
    :stake(stake) => [stake.post]
    :run(run) => [run.ends.from]
    :energizer(energizer, _) => [energizer.live]
  }
}
