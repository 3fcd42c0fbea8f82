// A part of the fence that's fed at one node, and meets the rest only there and in the soil. So the
// amps that it takes for each volt are its own, and it can be solved again and again by itself.
import ./layout { Layout }
import ./leaky_wire { LeakyWire }

// `numbers` gives each of the farm's nodes its number here, where the one that's fed is 0.
pub type Subcircuit {
  numbers: Map<Size, Size>,
  wires: List<(Size, Size, LeakyWire)> = [],
  leaks: List<(Size, F64)> = [],
}

pub fn Subcircuit.new(fed_at: Size) -> Subcircuit {
  Subcircuit { numbers: Map.of_pairs([(fed_at, 0)]) }
}

fn Subcircuit.number(edit self, node: Size) -> Size { @numbers.get_or_insert(node, @numbers.size) }

pub fn Subcircuit.add_wire(edit self, from: Size, to: Size, wire: LeakyWire) {
  (a, b) = (@number(from), @number(to))
  @wires.push((a, b, wire))
}

// A leak is a stake, or a subcircuit that's further out.
pub fn Subcircuit.add_leak(edit self, node: Size, siemens: F64) {
  at = @number(node)
  @leaks.push((at, siemens))
}

// The amps that it takes for each volt, with its wires' weeds and its leaks' ohms multiplied.
pub fn Subcircuit.siemens(self, weeds_by: F64 = 1.0, ohms_by: F64 = 1.0) -> F64 {
  var held: List<F64?> = List.filled(@numbers.size, none)
  held[0] = 1.0
  var layout = Layout(held)
  for (node, siemens) in @leaks { layout.add_leak(node, siemens / ohms_by) }
  for (from, to, wire) in @wires { layout.add_wire(from, to, wire.with_leak_times(weeds_by)) }
  (_, soil_amps) = layout.solve()
  soil_amps.sum()
}

test "a stake is in series with the wire that leads to it" {
  var subcircuit = Subcircuit(7)
  subcircuit.add_wire(3, 7, LeakyWire(100.0, 0.0))
  subcircuit.add_leak(3, 1.0 / 400.0)
  expect subcircuit.siemens(weeds_by: 9.0).is_near(1.0 / 500.0, 1e-15)
  expect subcircuit.siemens(ohms_by: 2.0).is_near(1.0 / 900.0, 1e-15)
}

test "a weedy wire takes what a lossy line does" {
  var subcircuit = Subcircuit(0)
  subcircuit.add_wire(0, 1, LeakyWire(100.0, 0.0025))
  expect subcircuit.siemens(weeds_by: 4.0).is_near(0.01 * 1.0.tanh(), 1e-15)
}
