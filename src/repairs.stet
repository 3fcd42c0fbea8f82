// What repairs do to a farm. A choice of repairs is a list of their positions in `Farm.repairs`.
part proofs/repairs

import ./farm { Change, Energizer, Farm, Money, Stake, WetDry }
import ./effects
import ./joins { Link, are_joined }
import ./wiring

// Returns the farm as it would be after these repairs, with none left on offer.
pub fn apply(farm: Farm, chosen: [Size]) -> Farm {
  claim effects.are_all_made(farm, chosen, result)
  claim wiring.is_safe(result) == are_safe(farm, chosen)

  var repaired = Farm { ..farm, repairs: [] }, rewired = Set<Size>()
  for at, repair in chosen {
    invariant effects.are_all_made(farm, chosen[..at], repaired)
    invariant every run: Size {
      rewired.has(run) == effects.is_rewired(farm, chosen[..at], run)
    }

    make(edit repaired, edit rewired, farm.repairs[repair].change)
  }

  proof safe_once_made(farm, chosen, repaired)
  repaired
}

// `rewired` is the runs that have new wire already. They only give it up for better.
fn make(edit farm: Farm, edit rewired: Set<Size>, change: Change) {
  claim effects.is_made(old farm, old rewired, change, farm)
  claim every run: Size {
    rewired.has(run) == ((old rewired).has(run) or (change is :rewire(runs, _) and runs.has(run)))
  }

  match change {
    :clear(runs) => for run in runs { farm.runs[run].weeds = WetDry { wet: 0.0, dry: 0.0 } }
    :rewire(runs, ohms_per_km) => for at, run in runs {
      invariant every i: Size {
        rewired.has(i) == ((old rewired).has(i) or runs[..at].has(i))
      }

      if rewired.add(run) or ohms_per_km < farm.runs[run].ohms_per_km {
        farm.runs[run].ohms_per_km = ohms_per_km
      }
    }
    :close(switch) => farm.switches[switch].is_open = false
    :replace(energizer, curve) => farm.energizers[energizer].curve = curve
    :stake(stake) => farm.stakes.push(stake)
    :run(run) => farm.runs.push(run)
    :energizer(energizer, ohms) => {
      farm.energizers.push(energizer)
      farm.stakes.push(Stake { post: energizer.earth, ohms })
    }
  }
}

pub fn price(farm: Farm, chosen: [Size]) -> Money {
  chosen.sum(repair => farm.repairs[repair].cost)
}

// Says that one would undo the other, so that only one of them can be bought. Any other two repairs
// give the same fence in either order.
pub fn are_alternatives(a: Change, b: Change) -> Bool {
  a is :replace(first, _) and b is :replace(second, _) and first == second
}

// A feed can bring power to a block that has no way to get it. Only a feed can make a join, since
// an open switch counts as one already.
pub fn is_feed(change: Change) -> Bool { change is :run(_) | :energizer(_, _) }

// A post at each place where the work is done.
pub fn sites(farm: Farm, change: Change) -> List<Size> {
  match change {
    :clear(runs) | :rewire(runs, _) => runs.map(run => farm.runs[run].ends.from)
    :close(switch) => [farm.switches[switch].ends.from]
    :replace(energizer, _) => [farm.energizers[energizer].live]
    :stake(stake) => [stake.post]
    :run(run) => [run.ends.from]
    :energizer(energizer, _) => [energizer.live]
  }
}

// Says that with these repairs made, no two energizers would be joined, and none shorted out.
pub spec fn are_safe(farm: Farm, chosen: [Size]) -> Bool {
  opaque

  claim if effects.new_runs(farm, chosen).size == 0
      and effects.new_energizers(farm, chosen).size == 0 {
    result == wiring.is_safe(farm)
  }

  wiring.keeps_apart(links_after(farm, chosen), energizers_after(farm, chosen))
}

spec fn energizers_after(farm: Farm, chosen: [Size]) -> [Energizer] {
  farm.energizers + effects.new_energizers(farm, chosen)
}

spec fn links_after(farm: Farm, chosen: [Size]) -> [Link] {
  wiring.links_of(farm) + effects.new_runs(farm, chosen).map(run => run.ends)
}

// This is asked of every choice, so it doesn't build the repaired farm.
pub fn can_make(farm: Farm, chosen: [Size]) -> Bool {
  claim result == are_safe(farm, chosen)

  links: List<Link> = chosen.filter_map(repair => if farm.repairs[repair].change is :run(run) {
    run.ends
  } else {
    none
  })

  energizers: List<Energizer> = chosen.filter_map(repair => {
    if farm.repairs[repair].change is :energizer(energizer, _) { energizer } else { none }
  })

  prove links == effects.new_runs(farm, chosen).map(run => run.ends)
  wiring.can_add(farm, links, energizers)
}

// Says that the wiring is safe today, and would be after any one repair, whatever it costs.
pub spec fn stays_safe(farm: Farm) -> Bool {
  wiring.is_safe(farm) and every repair in 0..farm.repairs.size { are_safe(farm, [repair]) }
}

// Weeds and stakes have no say in it.
pub proof fn same_wiring_stays_safe(farm: Farm, other: Farm) {
  require identical(other, Farm {
    ..farm,
    runs: other.runs,
    stakes: other.stakes,
    readings: other.readings,
  })

  require other.runs.map(run => run.ends) == farm.runs.map(run => run.ends)
  claim stays_safe(other) == stays_safe(farm)
}

// Checks today's wiring, and then that with each repair by itself.
pub fn check_wiring(farm: Farm) {
  claim succeeds == stays_safe(farm)

  wiring.check(farm)

  // Leaving repairs out joins nothing, so this one look is enough for most farms.
  all = everything(farm)
  if can_make(farm, all) {
    prove every repair in 0..farm.repairs.size { are_safe(farm, [repair]) } by {
      fewer_are_safe(farm, [repair], all)
    }

    return
  }

  for repair, offer in farm.repairs {
    if is_feed(offer.change) and not can_make(farm, [repair]) {
      wiring.check(apply(farm, [repair]))
    }
  }
}

// The join that all the repairs would make together, whatever they cost.
pub fn join_by_all(farm: Farm) -> wiring.Refusal? {
  claim (result is none) == are_safe(farm, everything(farm))

  wiring.check(apply(farm, everything(farm))) catch refusal { return refusal }
  none
}

// The join that all the proposed runs would make together, whatever they cost, between today's
// energizers.
pub fn join_by_runs(farm: Farm) -> wiring.Refusal? {
  claim (result is none) == wiring.keeps_apart(links_after(farm, everything(farm)), farm.energizers)

  runs = everything(farm).filter(repair => farm.repairs[repair].change is :run(_))
  proof only_runs_add_wire(farm, everything(farm))
  wiring.check(apply(farm, runs)) catch refusal { return refusal }
  none
}

pub fn everything(farm: Farm) -> List<Size> {
  claim result.size == farm.repairs.size and every i, repair in result { repair == i }

  List.filled_by(farm.repairs.size, repair => repair)
}

proof fn only_runs_add_wire(farm: Farm, chosen: [Size]) {
  claim identical(
    effects.new_runs(
      farm,
      chosen.filter(repair => effects.change_of(farm, repair) is some(:run(_))),
    ),
    effects.new_runs(farm, chosen),
  )
}

proof fn safe_once_made(farm: Farm, chosen: [Size], after: Farm) {
  require effects.are_all_made(farm, chosen, after)
  claim wiring.is_safe(after) == are_safe(farm, chosen)

  prove after.runs.map(run => run.ends)
    == farm.runs.map(run => run.ends) + effects.new_runs(farm, chosen).map(run => run.ends)

  wiring.less_wire_is_safe(
    wiring.links_of(after),
    after.energizers,
    links_after(farm, chosen),
    energizers_after(farm, chosen),
  )
  wiring.less_wire_is_safe(
    links_after(farm, chosen),
    energizers_after(farm, chosen),
    wiring.links_of(after),
    after.energizers,
  )
}

// The counts matter, since an energizer that was bought twice would be joined to itself.
pub proof fn fewer_are_safe(farm: Farm, fewer: [Size], more: [Size]) {
  require every repair in fewer { times_in(fewer, repair) <= times_in(more, repair) }
  claim if are_safe(farm, more) { are_safe(farm, fewer) }

  prove every repair in fewer { more.has(repair) }

  apart_if_alone(farm, links_after(farm, more), more)
  apart_if_alone(farm, links_after(farm, more), fewer)
  prove every run in effects.new_runs(farm, fewer) {
    any other in effects.new_runs(farm, more) { other.ends == run.ends }
  }

  wiring.less_wire_is_safe(
    links_after(farm, fewer),
    energizers_after(farm, fewer),
    links_after(farm, more),
    energizers_after(farm, fewer),
  )
}

spec fn times_in(chosen: [Size], repair: Size) -> Int { chosen.count(each => each == repair) }
