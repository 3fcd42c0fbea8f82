// Refuses wiring that joins two energizers, or that shorts one out.
import graph
import ./farm { Energizer, Farm }
import ./joins { Link, are_joined }

// `through` names the runs and switches that make the join. It's empty if they share a post.
pub type Refusal =
  | joined(first: Text, second: Text, through: List<Text>)
  | shorted(energizer: Text, through: List<Text>)

pub Refusal is Shown {
  fn text(self) -> Text {
    match self {
      :joined(first, second, through) =>
        "energizers {first} and {second} are joined {route_text(through)}"
      :shorted(energizer, through) =>
        "energizer {energizer}'s live terminal is joined to its own earth {route_text(through)}"
    }
  }
}

fn route_text(through: [Text]) -> Text {
  if through.is_empty() { "at one post" } else { "through {through.join(", ")}" }
}

// An open switch counts, since anyone walking past can close it.
pub spec fn are_wired(farm: Farm, a: Int, b: Int) -> Bool {
  are_joined(farm.runs.map(run => run.ends) + farm.switches.map(switch => switch.ends), a, b)
}

spec fn are_apart(farm: Farm, a: Energizer, b: Energizer) -> Bool {
  not are_wired(farm, a.live, b.live)
    and not are_wired(farm, a.live, b.earth)
    and not are_wired(farm, a.earth, b.live)
    and not are_wired(farm, a.earth, b.earth)
}

pub spec fn is_safe(farm: Farm) -> Bool {
  every i, energizer in farm.energizers {
    not are_wired(farm, energizer.live, energizer.earth)
      and every earlier in 0..i { are_apart(farm, farm.energizers[earlier], energizer) }
  }
}

pub fn check(farm: Farm) {
  claim succeeds == is_safe(farm)

  group_of = joins.groups(farm.posts.size, all_links(farm))
  for i, energizer in farm.energizers {
    if group_of[energizer.live] == group_of[energizer.earth] {
      fail Refusal.shorted(energizer.name, route(farm, energizer.live, energizer.earth))
    }

    for earlier in 0..i {
      other = farm.energizers[earlier]
      if joined_terminals(group_of, other, energizer) is some(ends) {
        fail Refusal.joined(other.name, energizer.name, route(farm, ends.from, ends.to))
      }
    }
  }
}

pub proof fn less_wire_is_safe(less: Farm, more: Farm) {
  require is_safe(more)
  require less.energizers.size == more.energizers.size
  require every i, energizer in less.energizers {
    energizer.live == more.energizers[i].live and energizer.earth == more.energizers[i].earth
  }

  require every run in less.runs {
    any other in more.runs { other.ends == run.ends }
  }

  require every switch in less.switches {
    any other in more.switches { other.ends == switch.ends }
  }

  claim is_safe(less)

  prove every a: Size {
    every b: Size {
      if are_wired(less, a, b) { are_wired(more, a, b) }
    }
  }
}

fn all_links(farm: Farm) -> List<Link> {
  farm.runs.map(run => run.ends) + farm.switches.map(switch => switch.ends)
}

fn joined_terminals(group_of: [Size], a: Energizer, b: Energizer) -> Link? {
  for from in [a.live, a.earth] {
    for to in [b.live, b.earth] {
      if group_of[from] == group_of[to] { return Link { from, to } }
    }
  }

  none
}

// Names the fewest runs and switches that lead from one post to another that's wired to it.
fn route(farm: Farm, from: Size, to: Size) -> List<Text> {
  edges = all_links(farm).map(link => (Int(link.from), Int(link.to)))
  network = graph.Network.undirected(farm.posts.size, edges) else panic("links join known posts")
  path = network.shortest_path(from, to, List.filled(edges.size, u32(1)))
    else panic("the posts are wired together")

  names =
    farm.runs.map(run => "run {run.name}") + farm.switches.map(switch => "switch {switch.name}")
  path.edges.map(edge => names[edge])
}
