// The choices of repairs that a budget allows. Repairs that would join energizers aren't one.
import ./farm { Dollars, Farm, Money }
import ./repairs { are_alternatives }
import ./safety { has_no_join_after }

pub spec fn cents(farm: Farm, chosen: [Size]) -> Int {
  chosen.sum(repair => if farm.repairs.get(repair) is some(offer) { offer.cost.units } else { 0 })
}

// A choice is in file order, so it has no repair twice, and there's only one way to write it.
pub spec fn allows(farm: Farm, budget: Dollars, chosen: [Size]) -> Bool {
  (every repair in chosen { repair < farm.repairs.size })
    and (every i in 0..chosen.size {
      every j in 0..i {
        chosen[j] < chosen[i]
          and not are_alternatives(farm.repairs[chosen[j]].change, farm.repairs[chosen[i]].change)
      }
    })
    and cents(farm, chosen) <= budget.units
    and has_no_join_after(farm, chosen)
}

pub fn is_allowed(farm: Farm, budget: Dollars, chosen: [Size]) -> Bool {
  claim result == allows(farm, budget, chosen)

  if chosen.any(repair => repair >= farm.repairs.size) { return false }

  // Counting down from the budget can't overflow, as adding up the costs could.
  var left: Money = budget
  for i, repair in chosen {
    invariant left.units == budget.units - cents(farm, chosen[..i])
    invariant every later in 0..i {
      every j in 0..later {
        chosen[j] < chosen[later]
          and not are_alternatives(
            farm.repairs[chosen[j]].change,
            farm.repairs[chosen[later]].change,
          )
      }
    }

    offer = farm.repairs[repair]
    if offer.cost > left { return false }
    left -= offer.cost
    if i > 0 and chosen[i - 1] >= repair { return false }

    // Only a replacement has alternatives, so a long choice needn't be compared pair by pair.
    if offer.change is not :replace(_, _) { continue }
    for j in 0..i {
      if are_alternatives(farm.repairs[chosen[j]].change, offer.change) { return false }
    }
  }

  safety.can_make(farm, chosen)
}

// The repairs that the budget would cover by themselves, and the rest.
pub data ByPrice { within: List<Size> = [], over: List<Size> = [] }

pub fn by_price(farm: Farm, budget: Dollars) -> ByPrice {
  claim every listed in result.within { listed < farm.repairs.size }
  claim every i, repair in farm.repairs {
    result.within.count(listed => listed == i) == Int(repair.cost <= budget)
      and result.over.count(listed => listed == i) == Int(repair.cost > budget)
  }

  var split = ByPrice {}
  for at, repair in farm.repairs {
    invariant every listed in split.within { listed < at }
    invariant every listed in split.over { listed < at }
    invariant every i in 0..at {
      split.within.count(listed => listed == i) == Int(farm.repairs[i].cost <= budget)
        and split.over.count(listed => listed == i) == Int(farm.repairs[i].cost > budget)
    }

    if repair.cost <= budget { split.within.push(at) } else { split.over.push(at) }
  }

  split
}

// Says that the budget allows more than `limit` different choices.
pub spec fn are_more_than(farm: Farm, budget: Dollars, limit: Int) -> Bool {
  any listed: List<List<Size>> {
    listed.size > limit and are_distinct_choices(farm, budget, listed)
  }
}

spec fn are_distinct_choices(farm: Farm, budget: Dollars, listed: [List<Size>]) -> Bool {
  (every chosen in listed { allows(farm, budget, chosen) }) and are_distinct(listed)
}

spec fn are_distinct(listed: [List<Size>]) -> Bool {
  every i in 0..listed.size {
    every j in 0..i { listed[j] != listed[i] }
  }
}

spec fn are_before(listed: [List<Size>], end: Int) -> Bool {
  every chosen in listed {
    every repair in chosen { repair < end }
  }
}

// Lists every choice that's allowed, or returns none if there are more than `limit`.
pub fn all(farm: Farm, budget: Dollars, limit: Int) -> List<List<Size>>? {
  proved require has_no_join_after(farm, [])
  claim if result is some(listed) {
    every chosen: List<Size> {
      if allows(farm, budget, chosen) { listed.has(chosen) }
    }
  }

  claim if result is some(listed) { are_distinct_choices(farm, budget, listed) }
  claim if limit >= 1 { (result is none) == are_more_than(farm, budget, limit) }

  var listed: List<List<Size>> = [[]]
  for repair in 0..farm.repairs.size {
    // Every allowed choice among the repairs so far is listed.
    invariant has_all_before(farm, budget, listed, repair)
    invariant are_distinct_choices(farm, budget, listed) and are_before(listed, repair)
    invariant listed.size <= max(limit, 1)

    longer = with_repair(farm, budget, listed, repair)
    proof one_more_repair(farm, budget, listed, longer, repair)
    listed += longer
    if listed.size > limit { return none }
  }

  prove every other: List<List<Size>> {
    if are_distinct_choices(farm, budget, other) { other.size <= listed.size }
  } by {
    if are_distinct_choices(farm, budget, other) { pigeonhole(other, chosen => chosen, listed) }
  }

  listed
}

fn with_repair(
  farm: Farm,
  budget: Dollars,
  listed: [List<Size>],
  repair: Size,
) -> List<List<Size>> {
  claim has_each_with(farm, budget, listed, result, repair)

  claim every chosen in result {
    allows(farm, budget, chosen) and any shorter in listed { chosen == shorter + [repair] }
  }

  claim if are_distinct(listed) { are_distinct(result) }

  var longer = List<List<Size>>()
  for at, chosen in listed {
    invariant every each in longer {
      allows(farm, budget, each) and any shorter in listed[..at] { each == shorter + [repair] }
    }

    candidate = chosen + [repair]
    if is_allowed(farm, budget, candidate) { longer.push(candidate) }
  }

  longer
}

spec fn has_all_before(farm: Farm, budget: Dollars, listed: [List<Size>], end: Int) -> Bool {
  every chosen: List<Size> {
    if allows(farm, budget, chosen) and (every repair in chosen { repair < end }) {
      listed.has(chosen)
    }
  }
}

spec fn has_each_with(
  farm: Farm,
  budget: Dollars,
  listed: [List<Size>],
  longer: [List<Size>],
  repair: Size,
) -> Bool {
  every chosen in listed {
    if allows(farm, budget, chosen + [repair]) { longer.has(chosen + [repair]) }
  }
}

// An allowed choice is still allowed without its last repair, so it extends one that's listed.
proof fn one_more_repair(
  farm: Farm,
  budget: Dollars,
  listed: [List<Size>],
  longer: [List<Size>],
  repair: Size,
) {
  require has_all_before(farm, budget, listed, repair)
  require has_each_with(farm, budget, listed, longer, repair)
  claim has_all_before(farm, budget, listed + longer, repair + 1)

  prove every chosen: List<Size> {
    if chosen.size > 0 and has_no_join_after(farm, chosen) {
      has_no_join_after(farm, chosen[..chosen.size - 1])
    }
  } by {
    if chosen.size > 0 {
      safety.fewer_make_no_join(farm, chosen[..chosen.size - 1], chosen)
    }
  }
}
