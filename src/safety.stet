// Checks repairs for joins, by the rule in wiring.stet.
part proofs/safety

import ./effects
import ./farm { Energizer, Farm }
import ./joins { Link, are_joined }
import ./repairs
import ./wiring

// Says that with these repairs made, no two energizers would be joined, and none shorted out.
pub spec fn has_no_join_after(farm: Farm, chosen: [Size]) -> Bool {
  opaque

  claim if effects.new_runs(farm, chosen).size == 0
      and effects.new_energizers(farm, chosen).size == 0 {
    result == wiring.has_no_join(farm)
  }

  wiring.keeps_apart(links_after(farm, chosen), energizers_after(farm, chosen))
}

spec fn energizers_after(farm: Farm, chosen: [Size]) -> [Energizer] {
  farm.energizers + effects.new_energizers(farm, chosen)
}

spec fn links_after(farm: Farm, chosen: [Size]) -> [Link] {
  wiring.links_of(farm) + effects.new_runs(farm, chosen).map(run => run.ends)
}

// This is asked of every choice, so it doesn't build the repaired farm.
pub fn can_make(farm: Farm, chosen: [Size]) -> Bool {
  claim result == has_no_join_after(farm, chosen)

  links: List<Link> = chosen.filter_map(repair => if farm.repairs[repair].change is :run(run) {
    run.ends
  } else {
    none
  })

  energizers: List<Energizer> = chosen.filter_map(repair => {
    if farm.repairs[repair].change is :energizer(energizer, _) { energizer } else { none }
  })

  prove links == effects.new_runs(farm, chosen).map(run => run.ends)
  wiring.can_add(farm, links, energizers)
}

// Says that there's no join today, and would be none after any one repair, whatever it costs.
pub spec fn has_no_join_after_any_one(farm: Farm) -> Bool {
  wiring.has_no_join(farm)
    and every repair in 0..farm.repairs.size { has_no_join_after(farm, [repair]) }
}

// Checks today's wiring, and then that with each repair by itself.
pub fn check_wiring(farm: Farm) {
  claim succeeds == has_no_join_after_any_one(farm)

  wiring.check(farm)

  // Leaving repairs out joins nothing, so this one look is enough for most farms.
  all = repairs.everything(farm)
  if can_make(farm, all) {
    prove every repair in 0..farm.repairs.size { has_no_join_after(farm, [repair]) } by {
      fewer_make_no_join(farm, [repair], all)
    }

    return
  }

  for repair, offer in farm.repairs {
    if repairs.is_feed(offer.change) and not can_make(farm, [repair]) {
      wiring.check(repairs.apply(farm, [repair]))
    }
  }
}

// The join that these repairs would make together.
pub fn join_by(farm: Farm, chosen: [Size]) -> wiring.Refusal? {
  claim (result is none) == has_no_join_after(farm, chosen)

  wiring.check(repairs.apply(farm, chosen)) catch refusal { return refusal }
  none
}

// The repairs that are new runs.
pub fn proposed_runs(farm: Farm) -> List<Size> {
  // They make a join just when all the new wire on offer would, among today's energizers.
  claim has_no_join_after(farm, result)
    == wiring.keeps_apart(links_after(farm, repairs.everything(farm)), farm.energizers)

  proof only_runs_add_wire(farm, repairs.everything(farm))
  repairs.everything(farm).filter(repair => farm.repairs[repair].change is :run(_))
}
