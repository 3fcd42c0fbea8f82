// Lays a fence's wires and leaks into a network whose ground is the soil.
import ./leaky_wire { LeakyWire }
import ./network { Network, Solution }

// `to_soil` is the siemens from each node straight to the soil.
pub type Layout { network: Network, to_soil: List<F64> }

// `held_at` has an entry for each node, which is none if the node is free.
pub fn Layout.new(held_at: [F64?]) -> Layout {
  Layout { network: Network.new(held_at), to_soil: List.filled(held_at.size, 0.0) }
}

pub fn Layout.add_leak(edit self, node: Size, siemens: F64) { @to_soil[node] += siemens }

pub fn Layout.add_wire(edit self, from: Size, to: Size, wire: LeakyWire) {
  @network.connect(from, to, wire.through_siemens())
  for node in [from, to] { @add_leak(node, wire.end_siemens()) }
}

// Returns the solution, and the amps that go into the soil at each node.
pub fn Layout.solve(take self) -> (Solution, List<F64>) {
  for node, siemens in @to_soil { @network.ground(node, siemens) }
  solution = (take @network).solve()

  // A search solves many thousands of these, so the siemens are turned into amps in place.
  var amps = take @to_soil
  for node, level in solution.levels { amps[node] *= level.volts }
  (solution, amps)
}

test "a leak at the end of a wire takes all the current" {
  var layout = Layout([10.0, none])
  layout.add_wire(0, 1, LeakyWire(4.0, 0.0))
  layout.add_leak(1, 0.25)
  (solution, amps) = layout.solve()
  expect solution.levels[1].volts == 5.0 and amps == [0.0, 1.25]
}
