// Traces which energizer feeds each post, with the switches as they stand, and finds the dead runs.
import graph
import ./farm { Farm }
import ./joins { Link, are_joined }

// The terminal that a post is connected to. Each case holds an energizer's position.
pub type Supply = live(Size) | earth(Size) | dead

pub spec fn are_connected(farm: Farm, a: Int, b: Int) -> Bool {
  closed = farm.switches.filter(switch => not switch.is_open)
  are_joined(farm.runs.map(run => run.ends) + closed.map(switch => switch.ends), a, b)
}

pub spec fn is_cut_off(farm: Farm, post: Int) -> Bool {
  every energizer in farm.energizers {
    not are_connected(farm, energizer.live, post) and not are_connected(farm, energizer.earth, post)
  }
}

pub spec fn is_powered(farm: Farm, post: Int) -> Bool {
  any energizer in farm.energizers { are_connected(farm, energizer.live, post) }
}

// Returns each post's supply. In wiring that passes `wiring.check`, no post has two.
pub fn trace(farm: Farm) -> List<Supply> {
  claim result.size == farm.posts.size
  claim every post, supply in result { (supply is :dead) == is_cut_off(farm, post) }
  claim every post, supply in result {
    if supply is :live(_) { is_powered(farm, post) }
  }

  group_of = connected_groups(farm)
  var of_group: List<Supply> = List.filled(group_of.size, :dead)
  for i, energizer in farm.energizers {
    invariant of_group.size == group_of.size
    invariant every earlier in farm.energizers[..i] {
      earlier.live < group_of.size and earlier.earth < group_of.size
    }

    invariant every group, supply in of_group {
      (supply is :dead) == every earlier in farm.energizers[..i] {
        group_of[earlier.live] != group and group_of[earlier.earth] != group
      }
    }

    invariant every group, supply in of_group {
      if supply is :live(source) {
        source < i and group_of[farm.energizers[source].live] == group
      }
    }

    of_group[group_of[energizer.live]] = :live(i)
    of_group[group_of[energizer.earth]] = :earth(i)
  }

  group_of.map(group => of_group[group])
}

pub fn connected_groups(farm: Farm) -> List<Size> {
  joins.groups(farm.posts.size, closed_links(farm))
}

// What can carry a pulse today: the runs, and then the closed switches.
pub fn closed_links(farm: Farm) -> List<Link> {
  farm.runs.map(run => run.ends) + closed_switches(farm)
}

pub fn closed_switches(farm: Farm) -> List<Link> {
  farm.switches.filter(switch => not switch.is_open).map(switch => switch.ends)
}

// `behind` is the open switches that lead into the run's part of the fence from an energizer's
// side. It's empty if the run would be dead even with every switch closed.
pub data DeadRun { run: Size, behind: List<Size> }

pub fn dead_runs(farm: Farm) -> List<DeadRun> {
  // A run is listed once if it's cut off, and not at all if it isn't.
  claim every dead in result { dead.run < farm.runs.size }
  claim every i, run in farm.runs {
    result.count(dead => dead.run == i) == if is_cut_off(farm, run.ends.from) { 1 } else { 0 }
  }

  supplies = trace(farm)
  group_of = connected_groups(farm)
  ways_in = switches_into_groups(farm, group_of)
  var listed = List<DeadRun>()
  for at, run in farm.runs {
    invariant every dead in listed { dead.run < at }
    invariant every i in 0..at {
      listed.count(dead => dead.run == i)
        == if is_cut_off(farm, farm.runs[i].ends.from) { 1 } else { 0 }
    }

    if supplies[run.ends.from] is :dead {
      listed.push(DeadRun { run: at, behind: ways_in[group_of[run.ends.from]] })
    }
  }

  listed
}

// For each group of posts, the open switches to groups that are fewer switches from an energizer.
fn switches_into_groups(farm: Farm, group_of: [Size]) -> List<List<Size>> {
  sides =
    farm.switches.map(switch => (Int(group_of[switch.ends.from]), Int(group_of[switch.ends.to])))
  network =
    graph.Network.undirected(group_of.size, sides) else panic("a group's number is a post's")
  fed = farm.energizers.flat_map(energizer => [
    Int(group_of[energizer.live]),
    Int(group_of[energizer.earth]),
  ])

  // allow(slow-guard): it only loops over the terminals, once.
  paths = network.shortest_paths(fed, List.filled(sides.size, u32(1)))

  var ways_in = List.filled(group_of.size, List<Size>())
  for switch, (a, b) in sides {
    (some(depth_a), some(depth_b)) = (paths.cost(a), paths.cost(b)) else continue
    if depth_a < depth_b { ways_in[b].push(switch) }
    if depth_b < depth_a { ways_in[a].push(switch) }
  }

  ways_in
}
