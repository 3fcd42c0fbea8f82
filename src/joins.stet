// Works out which posts are joined to which, by any chain of links.

pub data Link { from: Size, to: Size }

// Says that each post has a colour, and that no link has different colours at its ends.
pub spec fn respects(colours: [Size], links: [Link]) -> Bool {
  every link in links { colours.get(link.from) == colours.get(link.to) }
}

// Two posts are joined if there's no way to colour them differently without cutting a link.
pub spec fn are_joined(links: [Link], a: Int, b: Int) -> Bool {
  every colours: List<Size> {
    if respects(colours, links) { colours.get(a) == colours.get(b) }
  }
}

// Returns a group number for each post, which two posts share exactly when they're joined.
pub fn groups(post_count: Size, links: [Link]) -> List<Size> {
  claim result.size == post_count
  claim every post, group in result { group <= post and result[group] == group }
  claim every a in 0..post_count {
    every b in 0..post_count { (result[a] == result[b]) == are_joined(links, a, b) }
  }

  // This is a union-find. Each post points to an earlier one in its group, or to itself.
  var parents: List<Size> = List.filled_by(post_count, post => post)
  for done, link in links {
    // No chain of parents goes round in a circle.
    invariant parents.size == post_count and points_back(parents)
    invariant every colours: List<Size> {
      follows(colours, parents) == respects(colours, links[..done])
    }

    unite(edit parents, link)
  }

  flatten(edit parents)

  // Each post is now in the same group as its parent.
  prove follows(parents, parents)

  // So the groups are a colouring that cuts no link.
  prove respects(parents, links)
  parents
}

spec fn points_back(parents: [Size]) -> Bool {
  every post, parent in parents { parent <= post }
}

spec fn follows(colours: [Size], parents: [Size]) -> Bool {
  every post, parent in parents { colours.get(post) == colours.get(parent) }
}

fn unite(edit parents: List<Size>, link: Link) {
  proved require points_back(parents)
  claim parents.size == old parents.size and points_back(parents)
  claim every colours: List<Size> {
    follows(colours, parents)
      == (follows(colours, old parents) and colours.get(link.from) == colours.get(link.to))
  }

  a = find_root(edit parents, link.from)
  b = find_root(edit parents, link.to)
  if a != b { parents[max(a, b)] = min(a, b) }
}

fn find_root(edit parents: List<Size>, start: Size) -> Size {
  proved require points_back(parents)
  claim parents.size == old parents.size and points_back(parents)
  claim result < parents.size and parents[result] == result
  claim every post, parent in old parents {
    if parent == post { parents[post] == post }
  }

  claim every colours: List<Size> { follows(colours, parents) == follows(colours, old parents) }
  claim every colours: List<Size> {
    if follows(colours, parents) { colours.get(result) == colours.get(start) }
  }

  var post = start
  while parents[post] != post {
    skip_parent(edit parents, post)
    post = parents[post]
  }

  post
}

// Points every post straight at the first post of its group.
fn flatten(edit parents: List<Size>) {
  proved require points_back(parents)
  claim parents.size == old parents.size and points_back(parents)
  claim every parent in parents { parents[parent] == parent }
  claim every colours: List<Size> { follows(colours, parents) == follows(colours, old parents) }

  for post in 0..parents.size { skip_parent(edit parents, post) }
}

fn skip_parent(edit parents: List<Size>, post: Size) {
  require post < parents.size
  proved require points_back(parents)
  claim parents == (old parents).with_item_at(post, old parents[parents[post]])
  claim every colours: List<Size> { follows(colours, parents) == follows(colours, old parents) }

  parents[post] = parents[parents[post]]
}

// The everyday meaning of "joined": if you can walk from link to link between two posts, they are.
pub proof fn a_walk_joins(links: [Link], walk: [Size]) {
  require walk.size > 0
  require every i in 1..walk.size {
    links.has(Link { from: walk[i - 1], to: walk[i] })
      or links.has(Link { from: walk[i], to: walk[i - 1] })
  }

  claim are_joined(links, walk[0], walk[walk.size - 1])

  if walk.size > 1 { a_walk_joins(links, walk[..walk.size - 1]) }
}

fn link(from: Size, to: Size) -> Link { Link { from, to } }
expect groups(6, [link(4, 5), link(1, 1), link(3, 4), link(5, 0), link(0, 3)]) == [0, 1, 2, 0, 0, 0]
