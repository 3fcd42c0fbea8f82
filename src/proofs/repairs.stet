// Restates the rule on joins repair by repair, so that it doesn't depend on where a new energizer
// comes in the farm's list. That's what lets `fewer_are_safe` leave some of them out.
part of repairs

// Says that each new energizer is bought once, isn't shorted out, and is joined to no other.
spec fn stand_alone(farm: Farm, links: [Link], chosen: [Size]) -> Bool {
  every repair in chosen {
    if effects.new_energizer(farm, repair) is some(bought) {
      times_in(chosen, repair) <= 1
        and not are_joined(links, bought.live, bought.earth)
        and (every other in farm.energizers { wiring.are_apart(links, other, bought) })
        and every each in chosen {
          if each != repair and effects.new_energizer(farm, each) is some(other) {
            wiring.are_apart(links, other, bought)
          }
        }
    }
  }
}

proof fn apart_if_alone(farm: Farm, links: [Link], chosen: [Size]) {
  claim wiring.keeps_apart(links, energizers_after(farm, chosen))
    == (wiring.keeps_apart(links, farm.energizers) and stand_alone(farm, links, chosen))

  last = chosen.last() else return
  rest = chosen[..chosen.size - 1]
  apart_if_alone(farm, links, rest)
  apart_with_one_more(farm, links, rest, last)
  alone_with_one_more(farm, links, rest, last)
}

// Says that any energizer that the repair buys would be apart from all that are there by then.
spec fn fits_in(farm: Farm, links: [Link], chosen: [Size], repair: Size) -> Bool {
  if effects.new_energizer(farm, repair) is some(bought) {
    not are_joined(links, bought.live, bought.earth)
      and (every other in farm.energizers { wiring.are_apart(links, other, bought) })
      and every each in chosen {
        if effects.new_energizer(farm, each) is some(other) {
          wiring.are_apart(links, other, bought)
        }
      }
  }
}

proof fn apart_with_one_more(farm: Farm, links: [Link], chosen: [Size], repair: Size) {
  claim wiring.keeps_apart(links, energizers_after(farm, chosen + [repair]))
    == (wiring.keeps_apart(links, energizers_after(farm, chosen))
      and fits_in(farm, links, chosen, repair))
}

proof fn alone_with_one_more(farm: Farm, links: [Link], chosen: [Size], repair: Size) {
  claim stand_alone(farm, links, chosen + [repair])
    == (stand_alone(farm, links, chosen) and fits_in(farm, links, chosen, repair))

  prove chosen.has(repair) == (times_in(chosen, repair) > 0)
}
