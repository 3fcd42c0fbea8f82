// The ways that a search gets from one choice of repairs to another. A move is one repair, or a few
// that only work together. Making it drops any repairs that it clashes with.
//
// Repairs clash if they can't all be bought, whatever the budget. Either two of them are
// alternatives, as replacements for one energizer are, or they're feeds that would make a join.
import graph
import ./choices
import ./farm { Dollars, Farm, Money }
import ./joins { Link }
import ./safety { has_no_join_after }
import ./supply

pub const no_limit: Dollars = Money.units(Int.max_value())

// Adds each offered repair in turn, unless it clashes with those that are taken by then.
pub fn fit_in(farm: Farm, taken: [Size], offered: [Size]) -> List<Size> {
  claim if has_no_join_after(farm, taken) { has_no_join_after(farm, result) }

  // Few of them clash, so they're offered in halves and not one by one.
  all = (taken + offered).sorted()
  if choices.is_allowed(farm, no_limit, all) { return all }
  if offered.size <= 1 { return copy taken }
  half = offered.size / 2
  fit_in(farm, fit_in(farm, taken, offered[..half]), offered[half..])
}

// Where a move leads. If its repairs are all chosen already, it gives them up.
pub fn make(farm: Farm, from: [Size], move: [Size]) -> List<List<Size>> {
  claim if has_no_join_after(farm, from) and has_no_join_after(farm, []) {
    every chosen in result { has_no_join_after(farm, chosen) }
  }

  rest = from.filter(repair => not move.has(repair))
  proof safety.fewer_make_no_join(farm, rest, from)
  if move.all(repair => from.has(repair)) { return [rest] }

  taken = fit_in(farm, [], move)
  forward = fit_in(farm, taken, rest)
  if forward.size == taken.size + rest.size { return [forward] }

  // It's the last feed of a join that gives way, so they're offered in both orders.
  backward = fit_in(farm, taken, rest.reversed())
  if forward == backward { [forward] } else { [forward, backward] }
}

// A switch or a feed that's beyond dead wire does nothing by itself. For each, this gives the
// fewest of these repairs that would bring power to it, and then the repair itself.
pub fn routes(farm: Farm, options: [Size]) -> List<List<Size>> {
  // The nodes are the groups of posts that are connected today, and last a new energizer's power.
  group_of = supply.connected_groups(farm)
  new_power = Int(group_of.size)
  var crossings = List<Size>(), edges = List<(Int, Int)>()
  for repair in options {
    edges.push(match farm.repairs[repair].change {
      :close(switch) => between(group_of, farm.switches[switch].ends)
      :run(run) => between(group_of, run.ends)
      :energizer(energizer, _) => (new_power, Int(group_of[energizer.live]))
      :clear(_) | :rewire(_, _) | :replace(_, _) | :stake(_) => continue
    })

    crossings.push(repair)
  }

  network = graph.Network.undirected(group_of.size + 1, edges) else panic("they join known groups")
  powered = farm.energizers.map(energizer => Int(group_of[energizer.live])) + [new_power]

  // allow(slow-guard): it only loops over the energizers, once.
  paths = network.shortest_paths(powered, List.filled(edges.size, u32(1)))

  var found = List<List<Size>>()
  for last, (a, b) in edges {
    for (near, far) in [(a, b), (b, a)] {
      if paths.cost(near) == 0 or paths.cost(far) == 0 { continue }
      path = paths.path(near) else continue
      lead = path.edges.map(edge => crossings[edge])
      if not lead.has(crossings[last]) { found.push(lead + [crossings[last]]) }
    }
  }

  found
}

fn between(group_of: [Size], ends: Link) -> (Int, Int) { (group_of[ends.from], group_of[ends.to]) }
