// Refuses wiring that joins two energizers, or that shorts one out.
import graph
import ./farm { Energizer, Farm }
import ./joins { Link, are_joined }

// `through` names the runs and switches that make the join. It's empty if they share a post.
pub type Refusal =
  | joined(first: Text, second: Text, through: List<Text>)
  | shorted(energizer: Text, through: List<Text>)

pub Refusal is Shown {
  fn text(self) -> Text {
    match self {
      :joined(first, second, through) =>
        "energizers {first} and {second} are joined {route_text(through)}"
      :shorted(energizer, through) =>
        "energizer {energizer}'s live terminal is joined to its own earth {route_text(through)}"
    }
  }
}

fn route_text(through: [Text]) -> Text {
  if through.is_empty() { "at one post" } else { "through {through.join(", ")}" }
}

// An open switch counts, since anyone walking past can close it.
pub spec fn links_of(farm: Farm) -> [Link] {
  farm.runs.map(run => run.ends) + farm.switches.map(switch => switch.ends)
}

pub spec fn are_apart(links: [Link], a: Energizer, b: Energizer) -> Bool {
  not are_joined(links, a.live, b.live)
    and not are_joined(links, a.live, b.earth)
    and not are_joined(links, a.earth, b.live)
    and not are_joined(links, a.earth, b.earth)
}

// Says that the links join no two energizers, and short none out.
pub spec fn keeps_apart(links: [Link], energizers: [Energizer]) -> Bool {
  every i, energizer in energizers {
    not are_joined(links, energizer.live, energizer.earth)
      and every earlier in 0..i { are_apart(links, energizers[earlier], energizer) }
  }
}

pub spec fn has_no_join(farm: Farm) -> Bool { keeps_apart(links_of(farm), farm.energizers) }

pub fn check(farm: Farm) {
  claim succeeds == has_no_join(farm)

  join = find_join(farm.posts.size, all_links(farm), farm.energizers) else return
  (first, second) = (farm.energizers[join.first].name, farm.energizers[join.second].name)
  through = route(farm, join.terminals.from, join.terminals.to)
  if join.first == join.second { fail Refusal.shorted(first, through) }
  fail Refusal.joined(first, second, through)
}

// Says whether there would be no join with these links and energizers as well.
pub fn can_add(farm: Farm, links: [Link], energizers: [Energizer]) -> Bool {
  claim result == keeps_apart(links_of(farm) + links, farm.energizers + energizers)

  find_join(farm.posts.size, all_links(farm) + links, farm.energizers + energizers) is none
}

// `first` and `second` are the same energizer if it's shorted out.
data Join { first: Size, second: Size, terminals: Link }

fn find_join(post_count: Size, links: [Link], energizers: [Energizer]) -> Join? {
  claim (result is none) == keeps_apart(links, energizers)

  group_of = joins.groups(post_count, links)
  for i, energizer in energizers {
    if group_of[energizer.live] == group_of[energizer.earth] {
      terminals = Link { from: energizer.live, to: energizer.earth }
      return Join { first: i, second: i, terminals }
    }

    for earlier in 0..i {
      if joined_terminals(group_of, energizers[earlier], energizer) is some(terminals) {
        return Join { first: earlier, second: i, terminals }
      }
    }
  }

  none
}

pub proof fn less_wire_keeps_apart(
  less: [Link],
  energizers: [Energizer],
  more: [Link],
  others: [Energizer],
) {
  require every link in less { more.has(link) }
  require energizers.size == others.size,
    every i, energizer in energizers {
      energizer.live == others[i].live and energizer.earth == others[i].earth
    }

  claim if keeps_apart(more, others) { keeps_apart(less, energizers) }

  // Any two posts that the fewer links join are joined by the others too.
  prove every a: Size {
    every b: Size {
      if are_joined(less, a, b) { are_joined(more, a, b) }
    }
  }
}

// Every run, and every switch whether it's open or closed.
pub fn all_links(farm: Farm) -> List<Link> {
  farm.runs.map(run => run.ends) + farm.switches.map(switch => switch.ends)
}

fn joined_terminals(group_of: [Size], a: Energizer, b: Energizer) -> Link? {
  for from in [a.live, a.earth] {
    for to in [b.live, b.earth] {
      if group_of[from] == group_of[to] { return Link { from, to } }
    }
  }

  none
}

// Names the fewest runs and switches that lead from one post to another that's wired to it.
fn route(farm: Farm, from: Size, to: Size) -> List<Text> {
  edges = all_links(farm).map(link => (Int(link.from), Int(link.to)))
  network = graph.Network.undirected(farm.posts.size, edges) else panic("links join known posts")
  path = network.shortest_path(from, to, List.filled(edges.size, u32(1)))
    else panic("the posts are wired together")

  names =
    farm.runs.map(run => "run {run.name}") + farm.switches.map(switch => "switch {switch.name}")
  path.edges.map(edge => names[edge])
}
