test "a divider halves the voltage, behind its two resistors in parallel" {
  var network = Network.new([10.0, none])
  network.connect(0, 1, 0.01)
  network.ground(1, 0.01)
  solution = network.solve()
  expect solution.levels == [Level { volts: 10.0, ohms: 0.0 }, Level { volts: 5.0, ohms: 50.0 }]
  expect solution.mutual_ohms(0, 1) == 0.0
}

test "a faint leak still shows beside a very heavy wire" {
  var network = Network.new([1.0, none, none])
  network.connect(0, 1, 1e-12)
  network.connect(1, 2, 1e12)
  network.ground(2, 3e-12)
  expect network.solve().levels[2].volts.is_near(0.25, 1e-12)
}

const node_count = 7

type NodeNumber = Int where 0 <= it < node_count
type Siemens = Int where 1 <= it <= 1000
data Resistor { a: NodeNumber, b: NodeNumber, siemens: Siemens }

// Node 0 is held at 1 V, and every node leaks a little.
fn solve_mesh(resistors: [Resistor], loaded: Int, load: F64) -> Solution {
  var held_at: List<F64?> = List.filled(node_count, none)
  held_at[0] = 1.0
  var network = Network.new(held_at)
  for node in 0..node_count { network.ground(node, 1.0) }
  network.ground(loaded, load)
  for resistor in resistors {
    network.connect(resistor.a, resistor.b, F64(resistor.siemens))
  }

  network.solve()
}

test "the currents into each free node add up to nothing" (resistors: List<Resistor>) {
  volts = solve_mesh(resistors, 0, 0.0).levels.map(level => level.volts)
  var amps_out = copy volts
  for resistor in resistors {
    amps = (volts[resistor.a] - volts[resistor.b]) * F64(resistor.siemens)
    amps_out[resistor.a] += amps
    amps_out[resistor.b] -= amps
  }

  expect amps_out[1..].all(amps => amps.abs() < 1e-9)
}

test "the resistances predict what a load does to both ends of a resistor" (
  resistors: List<Resistor>,
) {
  before = solve_mesh(resistors, 0, 0.0)
  for resistor in resistors {
    after = solve_mesh(resistors, resistor.a, 5.0)
    amps = 5.0 * after.levels[resistor.a].volts
    for node in [resistor.a, resistor.b] {
      drop = before.levels[node].volts - after.levels[node].volts
      expect (drop - amps * before.mutual_ohms(resistor.a, node)).abs() < 1e-12
    }
  }
}
