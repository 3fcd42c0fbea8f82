// The lemmas on which repairs make a join.
part of safety

// Weeds and stakes have no say in it.
pub proof fn same_wiring_same_joins(farm: Farm, other: Farm) {
  require identical(other, Farm {
    ..farm,
    runs: other.runs,
    stakes: other.stakes,
    readings: other.readings,
  })

  require other.runs.map(run => run.ends) == farm.runs.map(run => run.ends)
  claim has_no_join_after_any_one(other) == has_no_join_after_any_one(farm)
}

proof fn only_runs_add_wire(farm: Farm, chosen: [Size]) {
  claim identical(
    effects.new_runs(
      farm,
      chosen.filter(repair => effects.change_of(farm, repair) is some(:run(_))),
    ),
    effects.new_runs(farm, chosen),
  )
}

pub proof fn same_joins_once_made(farm: Farm, chosen: [Size], after: Farm) {
  require effects.are_all_made(farm, chosen, after)
  claim wiring.has_no_join(after) == has_no_join_after(farm, chosen)

  prove after.runs.map(run => run.ends)
    == farm.runs.map(run => run.ends) + effects.new_runs(farm, chosen).map(run => run.ends)

  wiring.less_wire_keeps_apart(
    wiring.links_of(after),
    after.energizers,
    links_after(farm, chosen),
    energizers_after(farm, chosen),
  )
  wiring.less_wire_keeps_apart(
    links_after(farm, chosen),
    energizers_after(farm, chosen),
    wiring.links_of(after),
    after.energizers,
  )
}

// The counts matter, since an energizer that was bought twice would be joined to itself.
pub proof fn fewer_make_no_join(farm: Farm, fewer: [Size], more: [Size]) {
  require every repair in fewer { times_in(fewer, repair) <= times_in(more, repair) }
  claim if has_no_join_after(farm, more) { has_no_join_after(farm, fewer) }

  prove every repair in fewer { more.has(repair) }

  apart_if_alone(farm, links_after(farm, more), more)
  apart_if_alone(farm, links_after(farm, more), fewer)
  prove every run in effects.new_runs(farm, fewer) {
    any other in effects.new_runs(farm, more) { other.ends == run.ends }
  }

  wiring.less_wire_keeps_apart(
    links_after(farm, fewer),
    energizers_after(farm, fewer),
    links_after(farm, more),
    energizers_after(farm, fewer),
  )
}

spec fn times_in(chosen: [Size], repair: Size) -> Int { chosen.count(each => each == repair) }

// The rest restates the rule on joins repair by repair, so that it doesn't depend on where a new
// energizer comes in the farm's list. That's what lets `fewer_make_no_join` leave some out.

// Says that each new energizer is bought once, isn't shorted out, and is joined to no other.
spec fn stand_alone(farm: Farm, links: [Link], chosen: [Size]) -> Bool {
  every repair in chosen {
    if effects.new_energizer(farm, repair) is some(bought) {
      times_in(chosen, repair) <= 1
        and not are_joined(links, bought.live, bought.earth)
        and (every other in farm.energizers { wiring.are_apart(links, other, bought) })
        and every each in chosen {
          if each != repair and effects.new_energizer(farm, each) is some(other) {
            wiring.are_apart(links, other, bought)
          }
        }
    }
  }
}

proof fn apart_if_alone(farm: Farm, links: [Link], chosen: [Size]) {
  claim wiring.keeps_apart(links, energizers_after(farm, chosen))
    == (wiring.keeps_apart(links, farm.energizers) and stand_alone(farm, links, chosen))

  last = chosen.last() else return
  rest = chosen[..chosen.size - 1]
  apart_if_alone(farm, links, rest)
  apart_with_one_more(farm, links, rest, last)
  alone_with_one_more(farm, links, rest, last)
}

// Says that any energizer that the repair buys would be apart from all that are there by then.
spec fn fits_in(farm: Farm, links: [Link], chosen: [Size], repair: Size) -> Bool {
  if effects.new_energizer(farm, repair) is some(bought) {
    not are_joined(links, bought.live, bought.earth)
      and (every other in farm.energizers { wiring.are_apart(links, other, bought) })
      and every each in chosen {
        if effects.new_energizer(farm, each) is some(other) {
          wiring.are_apart(links, other, bought)
        }
      }
  }
}

proof fn apart_with_one_more(farm: Farm, links: [Link], chosen: [Size], repair: Size) {
  claim wiring.keeps_apart(links, energizers_after(farm, chosen + [repair]))
    == (wiring.keeps_apart(links, energizers_after(farm, chosen))
      and fits_in(farm, links, chosen, repair))
}

proof fn alone_with_one_more(farm: Farm, links: [Link], chosen: [Size], repair: Size) {
  claim stand_alone(farm, links, chosen + [repair])
    == (stand_alone(farm, links, chosen) and fits_in(farm, links, chosen, repair))

  prove chosen.has(repair) == (times_in(chosen, repair) > 0)
}
