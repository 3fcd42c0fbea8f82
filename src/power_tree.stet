// Works out what's fed through each wire today. A wire is a run or a closed switch.
//
// Posts and wires are both nodes of a graph that starts at the live terminals. One is fed through
// another if every way to it passes through the other, which is to say that the other dominates it.
import graph
import ./farm { Farm }
import ./joins { Link }
import ./supply

// The nodes are the posts, then the runs, then the closed switches, and last the start.
pub type PowerTree {
  post_count: Size,
  wires: Map<(Size, Size), Size>,
  dominators: graph.Dominators,
}

pub fn of(farm: Farm) -> PowerTree {
  links = supply.closed_links(farm)
  start = farm.posts.size + links.size
  var edges: List<(Int, Int)> = farm.energizers.map(energizer => (start, Int(energizer.live)))
  var wires = Map<(Size, Size), Size>()
  for i, link in links {
    wire = farm.posts.size + i
    wires[either_way(link)] = wire
    for post in [link.from, link.to] { edges.extend([(wire, Int(post)), (Int(post), wire)]) }
  }

  fence = graph.Graph.from_edges(start + 1, edges) else panic("wires join known posts")
  PowerTree { post_count: farm.posts.size, wires, dominators: fence.dominators(start) }
}

fn either_way(link: Link) -> (Size, Size) { (min(link.from, link.to), max(link.from, link.to)) }

pub fn PowerTree.has_wire(self, posts: Link) -> Bool { @wires.has(either_way(posts)) }

// Says that the only way to the second post is by one wire from the first.
pub fn PowerTree.is_only_way(self, posts: Link) -> Bool {
  @wires.get(either_way(posts)) is some(wire) and @dominators.immediate_dominator(posts.to) == wire
}

// The post at the other end of the wire that's the only way to this one.
pub fn PowerTree.post_before(self, post: Size) -> Size { @parent(@parent(post)) }

fn PowerTree.parent(self, node: Size) -> Size {
  @dominators.immediate_dominator(node) else panic("it's live")
}

// The end of a run that's fed through it. If neither is, it's either end.
pub fn PowerTree.far_end(self, run: Size, ends: Link) -> Size {
  if @dominators.immediate_dominator(ends.from) == @post_count + run { ends.from } else { ends.to }
}

// The live posts, each after all that are fed through it.
pub fn PowerTree.furthest_first(self) -> List<Size> { @inward().filter(node => node < @post_count) }

fn PowerTree.inward(self) -> List<Size> {
  tree = @dominators.tree

  // allow(slow-guard): it only loops over the one start.
  tree.postorder([tree.node_count - 1]).map(node => node)
}

// For each post, the nearest of the marked posts that it's fed through, which may be itself.
pub fn PowerTree.nearest(self, is_marked: [Bool]) -> List<Size?> {
  var nearest: List<Size?> = List.filled(@dominators.tree.node_count, none)
  for _, node in reverse @inward() {
    parent = @dominators.immediate_dominator(node) else continue
    nearest[node] = if node < @post_count and is_marked[node] { node } else { nearest[parent] }
  }

  nearest.truncate(@post_count)
  nearest
}
