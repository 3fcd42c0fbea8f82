import ./network { Network }

// The wire starts at node 1, which is fed through 50 ohms from node 0. It ends at node 2, which has
// 200 ohms to the ground.
fn fed_network(node_count: Size) -> Network {
  var held_at: List<F64?> = List.filled(node_count, none)
  held_at[0] = 1.0
  var network = Network.new(held_at)
  network.connect(0, 1, 1.0 / 50.0)
  network.ground(2, 1.0 / 200.0)
  network
}

fn level_in_one_piece(wire: LeakyWire, along: F64) -> Level {
  var network = fed_network(3)
  network.connect(1, 2, wire.through_siemens())
  for node in [1, 2] { network.ground(node, wire.end_siemens()) }
  solution = network.solve()
  mutual_ohms = solution.mutual_ohms(1, 2)
  wire.level_at(along, Ends { from: solution.levels[1], to: solution.levels[2], mutual_ohms })
}

test "it agrees with a ladder of a thousand short pieces" {
  ohms = 300.0
  leak_siemens = each(0.0, 1e-12, 0.002, 0.05)
  nodes = [1] + List.filled_by(999, i => i + 3) + [2]
  var ladder = fed_network(1002)
  for i in 0..1000 {
    ladder.connect(nodes[i], nodes[i + 1], 1000.0 / ohms)
    for node in [nodes[i], nodes[i + 1]] { ladder.ground(node, leak_siemens / 2000.0) }
  }

  solution = ladder.solve()
  for i in 0..=1000 by 125 {
    level = level_in_one_piece(LeakyWire(ohms, leak_siemens), F64(i) / 1000.0)
    expect level.volts.is_near(solution.levels[nodes[i]].volts, 1e-6)
    expect level.ohms.is_near(solution.levels[nodes[i]].ohms, 1e-3)
  }
}

test "no spot is worse than the worst case" {
  wire = LeakyWire(300.0, each(0.0, 0.002, 0.05))
  ends = Ends {
    from: Level { volts: 0.9, ohms: 40.0 },
    to: Level { volts: each(0.3, 0.9, 1.0), ohms: each(0.0, 40.0, 90.0, 900.0) },
    mutual_ohms: 0.0,
  }

  worst = wire.worst_case(ends)
  for i in 0..=16 {
    level = wire.level_at(F64(i) / 16.0, ends)
    expect level.volts >= worst.volts - 1e-12 and level.ohms <= worst.ohms + 1e-9
  }
}

test "a wire too weedy for sinh acts as an endless one" {
  // An endless wire of this kind is a load of 50 ohms.
  wire = LeakyWire(5e6, 2000.0)
  expect level_in_one_piece(wire, 0.0).volts.is_near(0.5, 1e-12)
  expect level_in_one_piece(wire, 0.5).volts == 0.0
  expect level_in_one_piece(wire, 0.5).ohms.is_near(25.0, 1e-9)
}
