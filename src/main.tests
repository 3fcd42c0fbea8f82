// These tests run the real main on a simulated machine.
import server/scenarios { CommandResult, run_command, write_file }
import ./sample_farms { dead_gully, small_farm }

const dairy: [u8] = embed "../examples/dairy.farm"

pub fn with_tool(scene: fn()) { scenarios.run(main, autostart: false, files: [], scene) }

test "reports each paddock, and each dead section once" with scenarios {
  with_tool(() => {
    write_file("farm", small_farm)
    expect run_command("farm") == CommandResult {
      stdout: """
        Target: 3,000 V across a cow, in both wet and dry ground.

        Energizer  Ground   Output  Current  Lost at the earth
        main       wet     9,000 V    0.0 A                0 V
        main       dry     9,000 V    0.0 A                0 V

        Paddock  Result  Cow, wet  Cow, dry    Meter  Weakest point
        home     pass     4,500 V   3,000 V  9,000 V  race at gate, when dry
        flat     FAIL     3,000 V   2,250 V  9,000 V  ring, 10,000 m from gate, when dry
        far      FAIL         0 V       0 V      0 V  creek is dead
        Passing: 1 of 3 paddocks.

        Dead section  Why
        creek         behind open switches north, south
        spare         not wired to any energizer

        """,
    }
  })
}

test "a second energizer's fence changes nothing on the first's" with scenarios {
  with_tool(() => {
    report = run_command(
      "-",
      input: small_farm + """
        energizer solar hut rod curve=500:4000
        stake rod ohms=30/90
        run ridge hut trig metres=900 ohms-per-km=35 weeds=9/9
        """,
    ).stdout

    expect report.contains("home     pass     4,500 V   3,000 V  9,000 V")
  })
}

test "a paddock on an earth wire is told so" with scenarios {
  with_tool(() => {
    input = small_farm + "run lead earth rod metres=9 ohms-per-km=35\npaddock odd lead"
    expect run_command("-", input: input).stdout.contains("0 V  lead is an earth wire\n")
  })
}

pub fn refused(message: Str) -> CommandResult {
  CommandResult { exit_code: 1, stderr: "fence: refused: {message}\n" }
}

test "a farm that's refused gets no report" with scenarios {
  with_tool(() => {
    expect run_command("-", input: small_farm + "energizer solar ford rod curve=500:4000")
      == refused("energizers main and solar are joined through run race, switch south")
    expect run_command("-", input: small_farm + "paddock back gully")
      == refused("line 14: no run is called 'gully'")

    write_file("latin", [u8(0xff)])
    expect run_command("latin") == refused("the file isn't UTF-8 text")
    expect run_command("x")
      == CommandResult { exit_code: 2, stderr: "fence: \"x\": no such file or folder\n" }
  })
}

test "a damaged file is reported or refused, and never crashes" (position: u16, new_byte: u8?) {
  var input = copy dairy
  index = Int(position) % input.size
  if new_byte is some(byte) { input[index] = byte } else { input.truncate(index) }
  _ = answer(input.utf8_lossy()) catch _ { return }
}

table Extreme | text: Str {
  least       | "0.000001"
  usual       | "50"
  most        | "1e12"
}

test "the extremes of every measurement give a report" (numbers: [Extreme; 14]) {
  n = numbers.map(number => number.text)
  report = answer("""
    target 3000
    cow ohms={n[0]} footing=0/{n[1]}
    energizer main shed earth curve={n[2]}:{n[3]}
    stake earth ohms={n[4]}/{n[5]}
    run a shed gate metres={n[6]} ohms-per-km={n[7]} weeds={n[8]}/0
    run b gate ford metres={n[9]} ohms-per-km={n[10]} weeds=0/{n[11]}
    run c ford gate metres={n[12]} ohms-per-km={n[13]}
    paddock all a b c
    """)

  expect not report.contains("NaN") and not report.contains("inf") and not report.contains("-")
}

const repairs_on_offer = """
  repair close-north cost=20 close north
  repair swamp-stake cost=89.50 stake earth ohms=100/120
  repair renew cost=2000 rewire ring ohms-per-km=35
  """

test "a budget adds a ranking and a plan to the report" with scenarios {
  with_tool(() => {
    write_file("farm", small_farm + repairs_on_offer)
    expect run_command("farm --budget 1000") == CommandResult {
      stdout: run_command("farm").stdout + """

        Each repair by itself. Today the paddocks are 3,750 V short in all.
        Rank  Repair         Cost  Restores  Loses  Still short
           1  swamp-stake  $89.50         1      0      3,000 V
           2  close-north  $20.00         0      0        938 V
        Over the budget: renew.

        The best plan within $1,000.00:
          close-north   $20.00
          swamp-stake   $89.50
        Total          $109.50
        It restores 2 paddocks: flat, far.

        After these repairs:
        Paddock  Result  Cow, wet  Cow, dry    Meter  Weakest point
        home     pass     4,736 V   4,500 V  9,000 V  race at gate, when dry
        flat     pass     3,103 V   3,000 V  9,000 V  ring, 10,000 m from gate, when dry
        far      pass     4,285 V   4,090 V  9,000 V  creek at ford, when dry
        Passing: 3 of 3 paddocks.

        """,
    }
  })
}

test "it says when there's nothing to buy" with scenarios {
  with_tool(() => {
    expect run_command("- --budget 5", input: small_farm + repairs_on_offer).stdout.ends_with("""
      No repair is on offer within $5.00.
      Over the budget: close-north, swamp-stake, renew.

      No plan within $5.00 restores a paddock without losing another.

      """)

    all_pass = small_farm.replace("target 3000", "target 1").replace("gate open", "gate closed")
    expect run_command("- --budget 5", input: all_pass).stdout
      .ends_with("No paddock needs restoring.\n")
    expect run_command("- --budget -1", input: small_farm).exit_code == 2
  })
}

test "it says when it didn't try every choice" with scenarios {
  with_tool(() => {
    output = run_command("- --budget 1000 --tries 2", input: small_farm + repairs_on_offer).stdout
    expect output.contains("The best plan found within $1,000.00:\nThere were over 2 choices, so")
    expect output.contains("It restores 2 paddocks: flat, far.")
  })
}

test "a repair that costs just the budget is ranked, and one cent more is over it" {
  at_cost = answer(small_farm + repairs_on_offer, 89.50)
  expect at_cost.contains("1  swamp-stake  $89.50")
    and at_cost.contains("Over the budget: renew.\n")

  cent_short = answer(small_farm + repairs_on_offer, 89.49)
  expect cent_short.contains("Over the budget: swamp-stake, renew.\n")
  expect cent_short.count("swamp-stake") == 1
  expect not answer(small_farm + repairs_on_offer, 2000).contains("Over the budget")
}

test "each figure is for its own energizer, ground and spot" {
  // The stake at the gate is a leak. Main drives 30 A through 300 ohms when wet, and 9 A through
  // 1,000 when dry. Solar is 6,000 V behind 100 ohms, and drives 10 A or 20 A.
  expect answer("""
    target 1500
    cow ohms=500 footing=0/0
    energizer main shed earth curve=open:9000,25:1800
    stake earth ohms=25/700
    run race shed gate metres=1000 ohms-per-km=50
    stake gate ohms=125/150
    energizer solar hut rod curve=open:6000,25:1200
    stake rod ohms=300/50
    run ridge trig hut metres=1000 ohms-per-km=25
    stake trig ohms=175/125
    switch cutout trig bridge open
    run creek bridge ford metres=10 ohms-per-km=35
    paddock home race
    paddock runoff ridge
    """)
    == """
      Target: 1,500 V across a cow, in both wet and dry ground.

      Energizer  Ground   Output  Current  Lost at the earth
      main       wet     6,000 V   30.0 A              750 V
      main       dry     8,100 V    9.0 A            6,300 V
      solar      wet     5,000 V   10.0 A            3,000 V
      solar      dry     4,000 V   20.0 A            1,000 V

      Paddock  Result  Cow, wet  Cow, dry    Meter  Weakest point
      home     FAIL     3,272 V   1,075 V  1,350 V  race at gate, when dry
      runoff   FAIL     1,402 V   2,181 V  1,750 V  ridge at trig, when wet
      Passing: 0 of 2 paddocks.

      Dead section  Why
      creek         behind open switch cutout

      """
}

test "it doesn't say that no plan would do, unless it tried them all" {
  output = answer(small_farm + repairs_on_offer, 20, 1)
  expect output.ends_with("""
    No plan that was tried within $20.00 restores a paddock without losing another.
    There were over 1 choice, so a better plan may have been missed. Raise --tries to try more.

    """)
}

type Post = shed | gate | bridge | ford | trig
type Joint = run | closed | open

// The posts that the shed reaches, found by spreading out from it.
fn reached(joints: [(Joint, Post, Post)], through_open: Bool) -> Set<Post> {
  var posts = Set.of([Post.shed])
  for _ in joints {
    for (joint, from, to) in joints {
      if (through_open or joint != :open) and (posts.has(from) or posts.has(to)) {
        posts.extend([from, to])
      }
    }
  }

  posts
}

test "the report lists each dead run once, and fails its paddock" (
  joints: [(Joint, Post, Post); 7],
) {
  var text = "target 1\ncow ohms=500 footing=0/0\nenergizer main shed earth curve=500:7500\nstake earth ohms=9/9\n"
  for i, (joint, from, to) in joints {
    text += match joint {
      :run => "run r{i} {from.name} {to.name} metres=9 ohms-per-km=35\npaddock p{i} r{i}\n"
      :closed | :open => "switch s{i} {from.name} {to.name} {joint.name}\n"
    }
  }

  report = answer(text)
  for i, (joint, from, _) in joints {
    if joint != :run { continue }
    is_live = reached(joints, false).has(from)
    listed = report.lines().filter(line => line.starts_with("r{i} "))
    expect listed.size == if is_live { 0 } else { 1 }
    expect report.lines().any(line => line.starts_with("p{i} ") and line.contains("pass"))
      == is_live
    for line in listed {
      expect line.contains("behind open switch") == reached(joints, true).has(from)
      for switch, (kind, _, _) in joints {
        if line.contains("s{switch}") { expect kind == :open }
      }
    }
  }
}

test "the weakest point is the one in the worse ground, or in wet ground if they tie" {
  lines = """
    target 3000
    cow ohms=500 footing=100/100
    energizer main shed earth curve=open:9000,25:1800
    stake earth ohms=100/100
    run thin shed trig metres=2000 ohms-per-km=150
    run weedy shed gate metres=2000 ohms-per-km=100 weeds=
    """

  (weeds, place) = each(
    ("20/0", "weedy at gate, when wet"),
    ("0/20", "weedy at gate, when dry"),
    ("0/0", "thin at trig, when wet"),
  )

  expect answer("{lines}{weeds}\npaddock home thin weedy").contains(" V  {place}\n")
}

test "rewirings that share a run are bought together, and it gets the better wire" {
  quotes = """
    target 3000
    cow ohms=500 footing=50/250
    energizer main shed rod curve=open:9500,500:8200,100:5200
    stake rod ohms=20/60
    run lane shed fork metres=900 ohms-per-km=140
    run track shed dip metres=700 ohms-per-km=140
    run east fork pines metres=1500 ohms-per-km=900
    run middle fork creek metres=1400 ohms-per-km=900
    run west dip totara metres=1300 ohms-per-km=900
    paddock east lane east
    paddock middle lane track middle
    paddock west track west
    repair renew-east cost=1100 rewire lane east ohms-per-km=11
    repair renew-middle cost=800 rewire lane track middle ohms-per-km=35
    repair renew-west cost=950 rewire track west ohms-per-km=11
    """

  expect answer(quotes, 3000).ends_with("""
    Each repair by itself. Today the paddocks are 2,704 V short in all.
    Rank  Repair             Cost  Restores  Loses  Still short
       1  renew-east    $1,100.00         1      0      1,600 V
       2  renew-middle    $800.00         1      0      1,630 V
       3  renew-west      $950.00         1      0      1,905 V

    The best plan within $3,000.00:
      renew-east    $1,100.00
      renew-middle    $800.00
      renew-west      $950.00
    Total           $2,850.00
    It restores 3 paddocks: east, middle, west.

    After these repairs:
    Paddock  Result  Cow, wet  Cow, dry    Meter  Weakest point
    east     pass     7,030 V   5,187 V  9,500 V  east at pines, when dry
    middle   pass     6,707 V   5,009 V  9,500 V  middle at creek, when dry
    west     pass     7,076 V   5,212 V  9,500 V  west at totara, when dry
    Passing: 3 of 3 paddocks.

    """)
}

test "the extremes of every reading give a report" (numbers: [Extreme; 12], are_most: [Bool; 5]) {
  n = numbers.map(number => number.text)
  volts = are_most[..3].map(is_most => if is_most { 1_000_000_000_000 } else { 1 })
  amps = are_most[3..].map(is_most => if is_most { "1e12" } else { "0" })
  report = answer("""
    target 3000
    cow ohms=500 footing=0/0
    energizer main shed earth curve={n[0]}:{n[1]}
    stake earth ohms={n[2]}/{n[3]}
    run a shed gate metres={n[4]} ohms-per-km={n[5]} weeds={n[6]}/{n[7]}
    run b gate ford metres={n[8]} ohms-per-km={n[9]} weeds={n[10]}/0
    run c ford trig metres={n[11]} ohms-per-km={n[5]}
    paddock all a b c
    reading shed gate wet volts={volts[0]} amps={amps[0]}
    reading gate ford wet volts={volts[1]} amps={amps[1]}
    earth-test main dry volts={volts[2]}
    """)

  // The only dashes are the earth test's amps.
  expect not report.contains("NaN") and not report.contains("inf") and report.count("-") == 2
}

test "macrons, a byte-order mark at the start, and anything in a comment are still fine"
    with scenarios {
  with_tool(() => {
    creek = "run creek yards tōtara metres=600 ohms-per-km=35"
    paddock = "\npaddock tōtara creek\n"
    plain = run_command("-", input: dead_gully + creek + paddock)
    expect plain.exit_code == 0 and plain.stdout.contains("creek at tōtara")

    write_file(
      "farm",
      "\u{feff}{dead_gully}{creek}  # pasted: creek\u{ad}side\u{200b} wire{paddock}",
    )
    expect run_command("farm") == plain
  })
}
