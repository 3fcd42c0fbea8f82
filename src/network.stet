// Solves a network of resistors in which some nodes are held at a known voltage.
//
// It takes the free nodes out one at a time, joining up each one's neighbours to make up for it
// (the star-mesh transform), and then works back. No step subtracts, so a heavy lead-out beside a
// faint leak loses no precision. Taking the node with the fewest neighbours first keeps the time
// close to linear for a fence, which is a tree with some loops.

type Node {
  held_at: F64?,
  neighbours: Map<Int, F64> = Map(),  // the siemens to each other free node
  anchor: F64 = 0.0,  // the siemens to the ground and to held nodes
  inflow: F64 = 0.0,  // the amps that held nodes would push in if this one were at 0 V
}

pub type Network { nodes: List<Node> }

// A node's voltage, and the volts that it would lose for each amp drawn from it.
pub data Level { volts: F64, ohms: F64 }

pub type Solution { pub readonly levels: List<Level>, mutual: Map<(Int, Int), F64> }

// A node as it was when it was taken out. Its voltage is `own.volts` plus a share of each
// neighbour's.
type Star { node: Int, own: Level, shares: List<(Int, F64)> }

// `held_at` has an entry for each node, which is none if the node is free.
pub fn Network.new(held_at: [F64?]) -> Network {
  Network { nodes: held_at.map(volts => Node { held_at: volts }) }
}

pub fn Network.ground(edit self, node: Int, siemens: F64) { @nodes[node].anchor += siemens }

pub fn Network.connect(edit self, a: Int, b: Int, siemens: F64) {
  if a == b { return }
  @attach(a, b, siemens)
  @attach(b, a, siemens)
}

fn Network.attach(edit self, node: Int, other: Int, siemens: F64) {
  if @nodes[other].held_at is some(volts) {
    @nodes[node].anchor += siemens
    @nodes[node].inflow += siemens * volts
  } else {
    @nodes[node].neighbours.get_or_insert(other, 0.0) += siemens
  }
}

// Every free node needs some path to the ground or to a held node.
pub fn Network.solve(take self) -> Solution {
  var solution = Solution {
    levels: @nodes.map(node => Level { volts: node.held_at else 0.0, ohms: 0.0 }),
    mutual: Map(),
  }

  stars = @take_apart()
  for _, star in reverse stars { solution.put_back(star) }
  solution
}

fn Network.take_apart(edit self) -> List<Star> {
  var queue = Heap<(Int, Int)>(), stars = List<Star>()
  var is_out = @nodes.map(node => node.held_at is not none)
  for index, node in @nodes { queue.push((node.neighbours.size, index), (a, b) => a < b) }

  while queue.pop((a, b) => a < b) is some((degree, node)) {
    // A node is queued again whenever its neighbours change, which leaves stale entries behind.
    if is_out[node] or degree != @nodes[node].neighbours.size { continue }
    is_out[node] = true
    star = @take_out(node)
    for (other, _) in star.shares {
      queue.push((@nodes[other].neighbours.size, other), (a, b) => a < b)
    }

    stars.push(star)
  }

  stars
}

fn Network.take_out(edit self, node: Int) -> Star {
  arms = replace(edit @nodes[node].neighbours, Map()).into_list()
  anchor = @nodes[node].anchor
  inflow = @nodes[node].inflow
  total = anchor + arms.sum(arm => arm.1)
  if total == 0.0 {
    panic("a free node has no path to the ground or to a held node")
  }

  shares = arms.map(((other, siemens)) => (other, siemens / total))
  for (other, share) in shares {
    edit neighbour = @nodes[other]
    neighbour.neighbours.swap_remove(node)
    neighbour.anchor += share * anchor
    neighbour.inflow += share * inflow
    for (third, siemens) in arms {
      if third != other {
        neighbour.neighbours.get_or_insert(third, 0.0) += share * siemens
      }
    }
  }

  Star { node, own: Level { volts: inflow / total, ohms: 1.0 / total }, shares }
}

// The star's neighbours were taken out after it, so they're solved already, and so is each pair of
// them, since taking the star out connected them.
fn Solution.put_back(edit self, star: Star) {
  var level = star.own
  for (other, share) in star.shares {
    mutual = star.shares.sum(((third, weight)) => weight * @mutual_ohms(other, third))
    @mutual[pair(star.node, other)] = mutual
    level.volts += share * @levels[other].volts
    level.ohms += share * mutual
  }

  @levels[star.node] = level
}

// The volts that one of two directly connected nodes would lose for each amp drawn from the other.
pub fn Solution.mutual_ohms(self, a: Int, b: Int) -> F64 {
  if a == b { return @levels[a].ohms }

  // Only a held node has no resistance, and nothing moves it.
  if @levels[a].ohms == 0.0 or @levels[b].ohms == 0.0 { return 0.0 }
  @mutual[pair(a, b)]
}

fn pair(a: Int, b: Int) -> (Int, Int) { (min(a, b), max(a, b)) }
