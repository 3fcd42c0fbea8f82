// These tests run the real main on a simulated machine.
import server/scenarios { CommandResult, run_command, write_file }
import ./sample_farms { creek_farm, dead_gully, outlying_gully, small_farm, solar_quote }

const dairy: [u8] = embed "../examples/dairy.farm"

pub fn with_tool(scene: fn()) { scenarios.run(main, autostart: false, files: [], scene) }

test "reports each paddock, and each dead section once" with scenarios {
  with_tool(() => {
    write_file("farm", small_farm)
    expect run_command("farm") == CommandResult {
      stdout: """
        Target: 3,000 V across a cow, in both wet and dry ground.

        Energizer  Ground   Output  Current  Lost at the earth
        main       wet     9,000 V    0.0 A                0 V
        main       dry     9,000 V    0.0 A                0 V

        Paddock  Result  Cow, wet  Cow, dry    Meter  Weakest point
        home     pass     4,500 V   3,000 V  9,000 V  race at gate, when dry
        flat     FAIL     3,000 V   2,250 V  9,000 V  ring, 10,000 m from gate, when dry
        far      FAIL         0 V       0 V      0 V  creek is dead
        Passing: 1 of 3 paddocks.

        Dead section  Why
        creek         behind open switches north, south
        spare         not wired to any energizer

        """,
    }
  })
}

test "a second energizer's fence changes nothing on the first's" with scenarios {
  with_tool(() => {
    report = run_command(
      "-",
      input: small_farm + """
        energizer solar hut rod curve=500:4000
        stake rod ohms=30/90
        run ridge hut trig metres=900 ohms-per-km=35 weeds=9/9
        """,
    ).stdout

    expect report.contains("home     pass     4,500 V   3,000 V  9,000 V")
  })
}

test "a paddock on an earth wire is told so" with scenarios {
  with_tool(() => {
    input = small_farm + "run lead earth rod metres=9 ohms-per-km=35\npaddock odd lead"
    expect run_command("-", input: input).stdout.contains("0 V  lead is an earth wire\n")
  })
}

pub fn refused(message: Str) -> CommandResult {
  CommandResult { exit_code: 1, stderr: "fence: refused: {message}\n" }
}

test "a farm that's refused gets no report" with scenarios {
  with_tool(() => {
    expect run_command("-", input: small_farm + "energizer solar ford rod curve=500:4000")
      == refused("energizers main and solar are joined through run race, switch south")
    expect run_command("-", input: small_farm + "paddock back gully")
      == refused("line 14: no run is called 'gully'")

    write_file("latin", [u8(0xff)])
    expect run_command("latin") == refused("the file isn't UTF-8 text")
    expect run_command("x")
      == CommandResult { exit_code: 2, stderr: "fence: \"x\": no such file or folder\n" }
  })
}

test "a damaged file is reported or refused, and never crashes" (position: u16, new_byte: u8?) {
  var input = copy dairy
  index = Int(position) % input.size
  if new_byte is some(byte) { input[index] = byte } else { input.truncate(index) }
  _ = answer(input.utf8_lossy()) catch _ { return }
}

table Extreme | text: Str {
  least       | "0.000001"
  usual       | "50"
  most        | "1e12"
}

test "the extremes of every measurement give a report" (numbers: [Extreme; 14]) {
  n = numbers.map(number => number.text)
  report = answer("""
    target 3000
    cow ohms={n[0]} footing=0/{n[1]}
    energizer main shed earth curve={n[2]}:{n[3]}
    stake earth ohms={n[4]}/{n[5]}
    run a shed gate metres={n[6]} ohms-per-km={n[7]} weeds={n[8]}/0
    run b gate ford metres={n[9]} ohms-per-km={n[10]} weeds=0/{n[11]}
    run c ford gate metres={n[12]} ohms-per-km={n[13]}
    paddock all a b c
    """)

  expect not report.contains("NaN") and not report.contains("inf") and not report.contains("-")
}

const repairs_on_offer = """
  repair close-north cost=20 close north
  repair swamp-stake cost=89.50 stake earth ohms=100/120
  repair renew cost=2000 rewire ring ohms-per-km=35
  """

test "a budget adds a ranking and a plan to the report" with scenarios {
  with_tool(() => {
    write_file("farm", small_farm + repairs_on_offer)
    expect run_command("farm --budget 1000") == CommandResult {
      stdout: run_command("farm").stdout + """

        Each repair by itself. Today the paddocks are 3,750 V short in all.
        Rank  Repair         Cost  Restores  Loses  Still short
           1  swamp-stake  $89.50         1      0      3,000 V
           2  close-north  $20.00         0      0        938 V
        Over the budget: renew.

        The best plan within $1,000.00:
          close-north   $20.00
          swamp-stake   $89.50
        Total          $109.50
        It restores 2 paddocks: flat, far.

        After these repairs:
        Paddock  Result  Cow, wet  Cow, dry    Meter  Weakest point
        home     pass     4,736 V   4,500 V  9,000 V  race at gate, when dry
        flat     pass     3,103 V   3,000 V  9,000 V  ring, 10,000 m from gate, when dry
        far      pass     4,285 V   4,090 V  9,000 V  creek at ford, when dry
        Passing: 3 of 3 paddocks.

        """,
    }
  })
}

test "it says when there's nothing to buy" with scenarios {
  with_tool(() => {
    expect run_command("- --budget 5", input: small_farm + repairs_on_offer).stdout.ends_with("""
      No repair is on offer within $5.00.
      Over the budget: close-north, swamp-stake, renew.

      No plan within $5.00 restores a paddock without losing another.

      """)

    all_pass = small_farm.replace("target 3000", "target 1").replace("gate open", "gate closed")
    expect run_command("- --budget 5", input: all_pass).stdout
      .ends_with("No paddock needs restoring.\n")
    expect run_command("- --budget -1", input: small_farm).exit_code == 2
  })
}

test "it says when it didn't try every choice" with scenarios {
  with_tool(() => {
    output = run_command("- --budget 1000 --tries 2", input: small_farm + repairs_on_offer).stdout
    expect output.contains("The best plan found within $1,000.00:\nThere were over 2 choices, so")
    expect output.contains("It restores 2 paddocks: flat, far.")
  })
}

test "a repair that costs just the budget is ranked, and one cent more is over it" {
  at_cost = answer(small_farm + repairs_on_offer, 89.50)
  expect at_cost.contains("1  swamp-stake  $89.50")
    and at_cost.contains("Over the budget: renew.\n")

  cent_short = answer(small_farm + repairs_on_offer, 89.49)
  expect cent_short.contains("Over the budget: swamp-stake, renew.\n")
  expect cent_short.count("swamp-stake") == 1
  expect not answer(small_farm + repairs_on_offer, 2000).contains("Over the budget")
}

test "each figure is for its own energizer, ground and spot" {
  // The stake at the gate is a leak. Main drives 30 A through 300 ohms when wet, and 9 A through
  // 1,000 when dry. Solar is 6,000 V behind 100 ohms, and drives 10 A or 20 A.
  expect answer("""
    target 1500
    cow ohms=500 footing=0/0
    energizer main shed earth curve=open:9000,25:1800
    stake earth ohms=25/700
    run race shed gate metres=1000 ohms-per-km=50
    stake gate ohms=125/150
    energizer solar hut rod curve=open:6000,25:1200
    stake rod ohms=300/50
    run ridge trig hut metres=1000 ohms-per-km=25
    stake trig ohms=175/125
    switch cutout trig bridge open
    run creek bridge ford metres=10 ohms-per-km=35
    paddock home race
    paddock runoff ridge
    """)
    == """
      Target: 1,500 V across a cow, in both wet and dry ground.

      Energizer  Ground   Output  Current  Lost at the earth
      main       wet     6,000 V   30.0 A              750 V
      main       dry     8,100 V    9.0 A            6,300 V
      solar      wet     5,000 V   10.0 A            3,000 V
      solar      dry     4,000 V   20.0 A            1,000 V

      Paddock  Result  Cow, wet  Cow, dry    Meter  Weakest point
      home     FAIL     3,272 V   1,075 V  1,350 V  race at gate, when dry
      runoff   FAIL     1,402 V   2,181 V  1,750 V  ridge at trig, when wet
      Passing: 0 of 2 paddocks.

      Dead section  Why
      creek         behind open switch cutout

      """
}

test "it doesn't say that no plan would do, unless it tried them all" {
  output = answer(small_farm + repairs_on_offer, 20, 1)
  expect output.ends_with("""
    No plan that was tried within $20.00 restores a paddock without losing another.
    There were over 1 choice, so a better plan may have been missed. Raise --tries to try more.

    """)
}

type Post = shed | gate | bridge | ford | trig
type Joint = run | closed | open

// The posts that the shed reaches, found by spreading out from it.
fn reached(joints: [(Joint, Post, Post)], through_open: Bool) -> Set<Post> {
  var posts = Set.of([Post.shed])
  for _ in joints {
    for (joint, from, to) in joints {
      if (through_open or joint != :open) and (posts.has(from) or posts.has(to)) {
        posts.extend([from, to])
      }
    }
  }

  posts
}

test "the report lists each dead run once, and fails its paddock" (
  joints: [(Joint, Post, Post); 7],
) {
  var text = "target 1\ncow ohms=500 footing=0/0\nenergizer main shed earth curve=500:7500\nstake earth ohms=9/9\n"
  for i, (joint, from, to) in joints {
    text += match joint {
      :run => "run r{i} {from.name} {to.name} metres=9 ohms-per-km=35\npaddock p{i} r{i}\n"
      :closed | :open => "switch s{i} {from.name} {to.name} {joint.name}\n"
    }
  }

  report = answer(text)
  for i, (joint, from, _) in joints {
    if joint != :run { continue }
    is_live = reached(joints, false).has(from)
    listed = report.lines().filter(line => line.starts_with("r{i} "))
    expect listed.size == if is_live { 0 } else { 1 }
    expect report.lines().any(line => line.starts_with("p{i} ") and line.contains("pass"))
      == is_live
    for line in listed {
      expect line.contains("behind open switch") == reached(joints, true).has(from)
      for switch, (kind, _, _) in joints {
        if line.contains("s{switch}") { expect kind == :open }
      }
    }
  }
}

test "the weakest point is the one in the worse ground, or in wet ground if they tie" {
  lines = """
    target 3000
    cow ohms=500 footing=100/100
    energizer main shed earth curve=open:9000,25:1800
    stake earth ohms=100/100
    run thin shed trig metres=2000 ohms-per-km=150
    run weedy shed gate metres=2000 ohms-per-km=100 weeds=
    """

  (weeds, place) = each(
    ("20/0", "weedy at gate, when wet"),
    ("0/20", "weedy at gate, when dry"),
    ("0/0", "thin at trig, when wet"),
  )

  expect answer("{lines}{weeds}\npaddock home thin weedy").contains(" V  {place}\n")
}

test "rewirings that share a run are bought together, and it gets the better wire" {
  quotes = """
    target 3000
    cow ohms=500 footing=50/250
    energizer main shed rod curve=open:9500,500:8200,100:5200
    stake rod ohms=20/60
    run lane shed fork metres=900 ohms-per-km=140
    run track shed dip metres=700 ohms-per-km=140
    run east fork pines metres=1500 ohms-per-km=900
    run middle fork creek metres=1400 ohms-per-km=900
    run west dip totara metres=1300 ohms-per-km=900
    paddock east lane east
    paddock middle lane track middle
    paddock west track west
    repair renew-east cost=1100 rewire lane east ohms-per-km=11
    repair renew-middle cost=800 rewire lane track middle ohms-per-km=35
    repair renew-west cost=950 rewire track west ohms-per-km=11
    """

  expect answer(quotes, 3000).ends_with("""
    Each repair by itself. Today the paddocks are 2,704 V short in all.
    Rank  Repair             Cost  Restores  Loses  Still short
       1  renew-east    $1,100.00         1      0      1,600 V
       2  renew-middle    $800.00         1      0      1,630 V
       3  renew-west      $950.00         1      0      1,905 V

    The best plan within $3,000.00:
      renew-east    $1,100.00
      renew-middle    $800.00
      renew-west      $950.00
    Total           $2,850.00
    It restores 3 paddocks: east, middle, west.

    After these repairs:
    Paddock  Result  Cow, wet  Cow, dry    Meter  Weakest point
    east     pass     7,030 V   5,187 V  9,500 V  east at pines, when dry
    middle   pass     6,707 V   5,009 V  9,500 V  middle at creek, when dry
    west     pass     7,076 V   5,212 V  9,500 V  west at totara, when dry
    Passing: 3 of 3 paddocks.

    """)
}

const branching_farm = """
  target 3000
  cow ohms=500 footing=50/250
  energizer main shed rod curve=open:9500,500:8200,100:5200,50:3300
  stake rod ohms=25/80
  run lead-out shed yards metres=300 ohms-per-km=35 weeds=0.1/0.02
  run race yards crossing metres=1400 ohms-per-km=35 weeds=0.3/0.05
  run creek crossing ford metres=1100 ohms-per-km=35 weeds=1/0.2
  stake ford ohms=2000/6000  # a cracked insulator on a steel post
  switch cutout yards gate closed
  run home-ring gate gate metres=900 ohms-per-km=35 weeds=0.2/0.05
  switch flood-gate ford swamp-gate open
  run swamp swamp-gate willows metres=600 ohms-per-km=35 weeds=4/2
  paddock home home-ring
  paddock flat race creek
  paddock swamp swamp

  """

test "a reading on a loop, facing inward or on dead wire gets the farm refused" with scenarios {
  with_tool(() => {
    expect run_command(
      "-",
      input: creek_farm + """
        run back-way totara crossing metres=1500 ohms-per-km=35
        reading shed crossing wet volts=7000 amps=20
        reading crossing ford wet volts=6000 amps=9
        """,
    ) == refused("line 12: the wire from crossing to ford is part of a loop")

    expect run_command("-", input: creek_farm + "reading ford crossing wet volts=4200 amps=23")
      == refused("line 10: it faces toward the energizer, since ford is fed from crossing")

    on_dead_wire = "reading swamp-gate willows wet volts=200 amps=1"
    expect run_command("-", input: branching_farm + on_dead_wire)
      == refused("line 16: the wire from swamp-gate to willows is dead")
  })
}

test "a reading gets a row, and the report is on the scaled farm" {
  input = creek_farm + "reading crossing ford wet volts=4900 amps=27"

  expect answer(input) == """
    Target: 3,000 V across a cow, in both wet and dry ground.

    Reading           Ground    Volts   Solved    Amps  Solved  Factor  Fit  Scales
    crossing to ford  wet     4,900 V  4,950 V  27.0 A  27.3 A   4.003  ok   creek, old-line

    Energizer  Ground   Output  Current  Lost at the earth
    main       wet     7,083 V   29.6 A              741 V
    main       dry     8,737 V    9.6 A              769 V

    Paddock  Result  Cow, wet  Cow, dry    Meter  Weakest point
    near     pass     3,913 V   4,103 V  4,950 V  race at crossing, when wet
    far      FAIL     2,585 V   3,365 V  3,850 V  old-line at totara, when wet
    Passing: 1 of 2 paddocks.

    No section is dead.

    """
}

test "readings share out the runs that they cover, in each ground" {
  input = branching_farm + """
    reading shed yards wet volts=6100 amps=27
    reading crossing ford wet volts=4700 amps=17.5
    reading yards gate wet volts=5800 amps=3
    reading crossing ford dry volts=7500 amps=4
    """

  expect answer(input) == """
    Target: 3,000 V across a cow, in both wet and dry ground.

    Reading           Ground    Volts   Solved    Amps  Solved  Factor  Fit  Scales
    shed to yards     wet     6,100 V  6,458 V  27.0 A  28.6 A   2.535  ok   lead-out, race
    crossing to ford  wet     4,700 V  5,090 V  17.5 A  19.0 A   3.124  ok   creek
    yards to gate     wet     5,800 V  6,160 V   3.0 A   3.2 A   2.877  ok   home-ring
    crossing to ford  dry     7,500 V  8,072 V   4.0 A   4.3 A   1.690  ok   creek

    Energizer  Ground   Output  Current  Lost at the earth
    main       wet     7,173 V   28.6 A              714 V
    main       dry     8,948 V    7.0 A              556 V

    Paddock  Result  Cow, wet  Cow, dry    Meter  Weakest point
    home     pass     4,844 V   4,586 V  8,314 V  home-ring, 450 m from gate, when dry
    flat     pass     3,520 V   4,102 V  4,685 V  creek at ford, when wet
    swamp    FAIL         0 V       0 V      0 V  swamp is dead
    Passing: 2 of 3 paddocks.

    Dead section  Why
    swamp         behind open switch flood-gate

    """
}

test "an earth test scales the stakes, and repairs are judged on the scaled farm" {
  input = creek_farm + """
    stake rod ohms=60/200
    switch flood-gate ford swamp-gate open
    run swamp swamp-gate willows metres=600 ohms-per-km=35 weeds=1/0.4
    paddock swamp swamp
    earth-test main wet volts=1400
    reading crossing ford wet volts=4500 amps=25
    repair spray cost=180 clear creek
    repair reset cost=25 close flood-gate
    repair earthing cost=150 stake rod ohms=15/50
    repair back-feed cost=900 run shed totara metres=2000 ohms-per-km=11 weeds=0.1/0.02
    """

  expect answer(input, 1000) == """
    Target: 3,000 V across a cow, in both wet and dry ground.

    Reading           Ground    Volts   Solved    Amps  Solved  Factor  Fit  Scales
    main earth        wet     1,400 V  1,399 V       -       -   2.879  ok   2 stakes
    crossing to ford  wet     4,500 V  4,566 V  25.0 A  25.4 A   4.040  ok   creek, old-line

    Energizer  Ground   Output  Current  Lost at the earth
    main       wet     7,260 V   27.6 A            1,399 V
    main       dry     8,792 V    8.9 A            1,467 V

    Paddock  Result  Cow, wet  Cow, dry    Meter  Weakest point
    near     pass     3,575 V   3,583 V  4,566 V  race at crossing, when wet
    far      FAIL     2,368 V   2,970 V  3,543 V  old-line at totara, when wet
    swamp    FAIL         0 V       0 V      0 V  swamp is dead
    Passing: 1 of 3 paddocks.

    Dead section  Why
    swamp         behind open switch flood-gate

    Each repair by itself. Today the paddocks are 3,632 V short in all.
    Rank  Repair        Cost  Restores  Loses  Still short
       1  spray      $180.00         1      0      3,000 V
       2  back-feed  $900.00         1      0      3,000 V
       3  reset       $25.00         0      0        963 V
       4  earthing   $150.00         0      0      3,309 V

    The best plan within $1,000.00:
      spray  $180.00
      reset   $25.00
    Total    $205.00
    It restores 2 paddocks: far, swamp.

    After these repairs:
    Paddock  Result  Cow, wet  Cow, dry    Meter  Weakest point
    near     pass     4,852 V   4,005 V  7,982 V  race at crossing, when dry
    far      pass     3,459 V   3,359 V  7,627 V  old-line at totara, when dry
    swamp    pass     4,215 V   3,732 V  7,783 V  swamp at willows, when dry
    Passing: 3 of 3 paddocks.

    """
}

test "a reading that doesn't fit is marked OFF, and the report goes on" {
  input = """
    target 3000
    cow ohms=500 footing=50/250
    energizer main shed rod curve=open:9500,500:8200,100:5200,50:3300
    stake rod ohms=25/80
    run lead-out shed yards metres=300 ohms-per-km=35
    run race yards crossing metres=1400 ohms-per-km=35 weeds=0.3/0.05
    run creek crossing ford metres=1100 ohms-per-km=35 weeds=1/0.2
    paddock near race
    paddock far creek
    reading shed yards wet volts=8600 amps=5
    reading yards crossing wet volts=8500 amps=4.6
    reading crossing ford wet volts=1900 amps=0.6  # beyond a rusty joint
    """

  expect answer(input) == """
    Target: 3,000 V across a cow, in both wet and dry ground.

    Reading            Ground    Volts   Solved   Amps  Solved  Factor  Fit  Scales
    shed to yards      wet     8,600 V  8,995 V  5.0 A   4.8 A   1.000  ok   lead-out
    yards to crossing  wet     8,500 V  8,944 V  4.6 A   4.8 A   0.559  ok   race
    crossing to ford   wet     1,900 V  8,758 V  0.6 A   2.8 A   0.288  OFF  creek
    Warning: readings marked OFF don't match this farm, so don't rely on what follows.

    Energizer  Ground   Output  Current  Lost at the earth
    main       wet     9,116 V    4.8 A              120 V
    main       dry     9,424 V    1.0 A               76 V

    Paddock  Result  Cow, wet  Cow, dry    Meter  Weakest point
    near     pass     6,241 V   4,822 V  9,300 V  race at crossing, when dry
    far      pass     5,896 V   4,633 V  9,289 V  creek at ford, when dry
    Passing: 2 of 2 paddocks.

    No section is dead.

    """
}

test "a factor stops at its limits, and each energizer has its own earth tests" {
  input = creek_farm + """
    energizer solar hut hut-rod curve=open:8500,500:6000,100:2100
    stake hut-rod ohms=30/90
    run boundary hut trig metres=1200 ohms-per-km=35 weeds=0.001/0.0004
    paddock runoff boundary
    reading ford totara dry volts=9000 amps=0
    reading hut trig wet volts=6400 amps=12
    earth-test solar wet volts=300
    earth-test solar dry volts=500
    """

  expect answer(input) == """
    Target: 3,000 V across a cow, in both wet and dry ground.

    Reading         Ground    Volts   Solved    Amps  Solved     Factor  Fit  Scales
    ford to totara  dry     9,000 V  8,935 V   0.0 A   0.0 A      0.001  ok   old-line
    hut to trig     wet     6,400 V  6,581 V  12.0 A   7.8 A  1,000.000  OFF  boundary
    solar earth     wet       300 V    299 V       -       -      1.287  ok   1 stake
    solar earth     dry       500 V    499 V       -       -      1.601  ok   1 stake
    Warning: readings marked OFF don't match this farm, so don't rely on what follows.

    Energizer  Ground   Output  Current  Lost at the earth
    main       wet     8,564 V   11.8 A              295 V
    main       dry     9,293 V    2.6 A              208 V
    solar      wet     6,881 V    7.8 A              299 V
    solar      dry     7,777 V    3.5 A              499 V

    Paddock  Result  Cow, wet  Cow, dry    Meter  Weakest point
    near     pass     5,732 V   4,737 V  8,973 V  race at crossing, when dry
    far      pass     4,550 V   4,026 V  8,935 V  old-line at totara, when dry
    runoff   pass     3,987 V   3,312 V  7,204 V  boundary at trig, when dry
    Passing: 3 of 3 paddocks.

    No section is dead.

    """
}

test "a reading that's OFF still exits with 0" with scenarios {
  with_tool(() => {
    input = creek_farm + "reading crossing ford wet volts=100 amps=0"
    expect run_command("-", input: input) == CommandResult { stdout: answer(input) }
    expect answer(input).contains("  OFF  ")
  })
}

test "a reading may scale no run, and an earth test no stake" {
  // Main drives 10 A through 900 ohms. Solar has no earth, so all of its volts are lost there.
  expect answer("""
    target 3000
    cow ohms=500 footing=0/0
    energizer main shed rod curve=open:9000,25:1800
    stake rod ohms=100/100
    switch cutout gate shed closed
    stake gate ohms=700/700
    energizer solar hut peg curve=open:6000,25:1200
    run ridge hut trig metres=1000 ohms-per-km=0.000001 weeds=1/1
    reading shed gate dry volts=7100 amps=9.5
    earth-test solar wet volts=900
    reading hut trig wet volts=1000 amps=3
    """)
    .contains("""

      Reading       Ground    Volts   Solved   Amps  Solved  Factor  Fit  Scales
      shed to gate  dry     7,100 V  7,000 V  9.5 A  10.0 A   1.000  ok   -
      solar earth   wet       900 V  6,000 V      -       -   1.000  OFF  0 stakes
      hut to trig   wet     1,000 V      0 V  3.0 A   0.0 A   3.000  OFF  ridge
      Warning:
      """)
}

test "the extremes of every reading give a report" (numbers: [Extreme; 12], are_most: [Bool; 5]) {
  n = numbers.map(number => number.text)
  volts = are_most[..3].map(is_most => if is_most { 1_000_000_000_000 } else { 1 })
  amps = are_most[3..].map(is_most => if is_most { "1e12" } else { "0" })
  report = answer("""
    target 3000
    cow ohms=500 footing=0/0
    energizer main shed earth curve={n[0]}:{n[1]}
    stake earth ohms={n[2]}/{n[3]}
    run a shed gate metres={n[4]} ohms-per-km={n[5]} weeds={n[6]}/{n[7]}
    run b gate ford metres={n[8]} ohms-per-km={n[9]} weeds={n[10]}/0
    run c ford trig metres={n[11]} ohms-per-km={n[5]}
    paddock all a b c
    reading shed gate wet volts={volts[0]} amps={amps[0]}
    reading gate ford wet volts={volts[1]} amps={amps[1]}
    earth-test main dry volts={volts[2]}
    """)

  // The only dashes are the earth test's amps.
  expect not report.contains("NaN") and not report.contains("inf") and report.count("-") == 2
}

test "a quoted energizer isn't in today's report, and is ranked and bought" {
  expect answer(outlying_gully + solar_quote, 1000) == """
    Target: 3,000 V across a cow, in both wet and dry ground.

    Energizer  Ground   Output  Current  Lost at the earth
    main       wet     9,323 V    2.2 A               44 V
    main       dry     9,470 V    0.4 A               22 V

    Paddock  Result  Cow, wet  Cow, dry    Meter  Weakest point
    home     pass     6,858 V   5,152 V  9,442 V  race at yards, when dry
    gully    FAIL         0 V       0 V      0 V  gully is dead
    Passing: 1 of 2 paddocks.

    Dead section  Why
    gully         not wired to any energizer

    Each repair by itself. Today the paddocks are 3,000 V short in all.
    Rank  Repair     Cost  Restores  Loses  Still short
       1  solar   $850.00         1      0          0 V

    The best plan within $1,000.00:
      solar  $850.00
    Total    $850.00
    It restores 1 paddock: gully.

    After these repairs:
    Paddock  Result  Cow, wet  Cow, dry    Meter  Weakest point
    home     pass     6,858 V   5,152 V  9,442 V  race at yards, when dry
    gully    pass     5,099 V   3,944 V  8,371 V  gully at willows, when dry
    Passing: 2 of 2 paddocks.

    """
}

test "a new energizer is bought along with clearing the block that it feeds" {
  weedy = outlying_gully.replace("weeds=0.4/0.1", "weeds=30/4")
  input = weedy + solar_quote + "repair spray cost=120 clear gully"
  expect answer(input, 1000) == answer(weedy) + """

    Each repair by itself. Today the paddocks are 3,000 V short in all.
    Rank  Repair     Cost  Restores  Loses  Still short
       1  solar   $850.00         0      0      1,924 V
       2  spray   $120.00         0      0      3,000 V

    The best plan within $1,000.00:
      solar  $850.00
      spray  $120.00
    Total    $970.00
    It restores 1 paddock: gully.

    After these repairs:
    Paddock  Result  Cow, wet  Cow, dry    Meter  Weakest point
    home     pass     6,858 V   5,152 V  9,442 V  race at yards, when dry
    gully    pass     5,274 V   3,987 V  8,500 V  gully at willows, when dry
    Passing: 2 of 2 paddocks.

    """
}

test "a plan has as many new energizers as the budget is best spent on" {
  input = outlying_gully + """
    run tops trig tarn metres=1200 ohms-per-km=35 weeds=0.2/0.05
    switch cutout tarn saddle open
    run ridge saddle cairn metres=700 ohms-per-km=35 weeds=0.5/0.1
    paddock tops tops
    paddock ridge ridge
    repair solar cost=850 energizer ford curve=open:8500,500:6000,100:2100 stake=30/90
    repair battery cost=600 energizer trig curve=open:8000,500:5800,100:1900 stake=25/70
    repair reset cost=25 close cutout

    """

  expect answer(input, 1500) == """
    Target: 3,000 V across a cow, in both wet and dry ground.

    Energizer  Ground   Output  Current  Lost at the earth
    main       wet     9,323 V    2.2 A               44 V
    main       dry     9,470 V    0.4 A               22 V

    Paddock  Result  Cow, wet  Cow, dry    Meter  Weakest point
    home     pass     6,858 V   5,152 V  9,442 V  race at yards, when dry
    gully    FAIL         0 V       0 V      0 V  gully is dead
    tops     FAIL         0 V       0 V      0 V  tops is dead
    ridge    FAIL         0 V       0 V      0 V  ridge is dead
    Passing: 1 of 4 paddocks.

    Dead section  Why
    gully         not wired to any energizer
    tops          not wired to any energizer
    ridge         not wired to any energizer

    Each repair by itself. Today the paddocks are 9,000 V short in all.
    Rank  Repair      Cost  Restores  Loses  Still short
       1  battery  $600.00         1      0      6,000 V
       2  solar    $850.00         1      0      6,000 V
       3  reset     $25.00         0      0      9,000 V

    The best plan within $1,500.00:
      solar      $850.00
      battery    $600.00
      reset       $25.00
    Total      $1,475.00
    It restores 3 paddocks: gully, tops, ridge.

    After these repairs:
    Paddock  Result  Cow, wet  Cow, dry    Meter  Weakest point
    home     pass     6,858 V   5,152 V  9,442 V  race at yards, when dry
    gully    pass     5,099 V   3,944 V  8,371 V  gully at willows, when dry
    tops     pass     4,454 V   3,702 V  7,707 V  tops at tarn, when dry
    ridge    pass     4,345 V   3,615 V  7,700 V  ridge at cairn, when dry
    Passing: 4 of 4 paddocks.

    """

  expect answer(input, 700) == answer(input) + """

    Each repair by itself. Today the paddocks are 9,000 V short in all.
    Rank  Repair      Cost  Restores  Loses  Still short
       1  battery  $600.00         1      0      6,000 V
       2  reset     $25.00         0      0      9,000 V
    Over the budget: solar.

    The best plan within $700.00:
      battery  $600.00
      reset     $25.00
    Total      $625.00
    It restores 2 paddocks: tops, ridge.

    After these repairs:
    Paddock  Result  Cow, wet  Cow, dry    Meter  Weakest point
    home     pass     6,858 V   5,152 V  9,442 V  race at yards, when dry
    gully    FAIL         0 V       0 V      0 V  gully is dead
    tops     pass     4,454 V   3,702 V  7,707 V  tops at tarn, when dry
    ridge    pass     4,345 V   3,615 V  7,700 V  ridge at cairn, when dry
    Passing: 3 of 4 paddocks.

    """
}

test "readings don't scale a new energizer's stake" {
  visit = "reading shed yards wet volts=8900 amps=4.2\nearth-test main wet volts=250\n"
  expect answer(outlying_gully + visit + solar_quote, 850) == """
    Target: 3,000 V across a cow, in both wet and dry ground.

    Reading        Ground    Volts   Solved   Amps  Solved  Factor  Fit  Scales
    shed to yards  wet     8,900 V  8,916 V  4.2 A   4.2 A   1.975  ok   race
    main earth     wet       250 V    250 V      -       -   2.971  ok   1 stake

    Energizer  Ground   Output  Current  Lost at the earth
    main       wet     9,166 V    4.2 A              250 V
    main       dry     9,441 V    0.7 A              131 V

    Paddock  Result  Cow, wet  Cow, dry    Meter  Weakest point
    home     pass     6,270 V   4,515 V  9,300 V  race at yards, when dry
    gully    FAIL         0 V       0 V      0 V  gully is dead
    Passing: 1 of 2 paddocks.

    Dead section  Why
    gully         not wired to any energizer

    Each repair by itself. Today the paddocks are 3,000 V short in all.
    Rank  Repair     Cost  Restores  Loses  Still short
       1  solar   $850.00         1      0          0 V

    The best plan within $850.00:
      solar  $850.00
    Total    $850.00
    It restores 1 paddock: gully.

    After these repairs:
    Paddock  Result  Cow, wet  Cow, dry    Meter  Weakest point
    home     pass     6,270 V   4,515 V  9,300 V  race at yards, when dry
    gully    pass     5,099 V   3,944 V  8,371 V  gully at willows, when dry
    Passing: 2 of 2 paddocks.

    """
}

test "a bad quote for an energizer is refused, and so is replacing one" with scenarios {
  with_tool(() => {
    (quotes, message) = each(
      (solar_quote.replace("ford", "fjord"), "line 9: no post is called 'fjord'"),
      (solar_quote.replace(" stake=30/90", ""), "line 9: stake= is missing"),
      (
        solar_quote + "repair bigger cost=400 replace solar curve=open:9000,100:4000",
        "line 10: no energizer is called 'solar'",
      ),
    )

    expect run_command("- --budget 2000", input: outlying_gully + quotes) == refused(message)
  })
}

test "macrons, a byte-order mark at the start, and anything in a comment are still fine"
    with scenarios {
  with_tool(() => {
    creek = "run creek yards tōtara metres=600 ohms-per-km=35"
    paddock = "\npaddock tōtara creek\n"
    plain = run_command("-", input: dead_gully + creek + paddock)
    expect plain.exit_code == 0 and plain.stdout.contains("creek at tōtara")

    write_file(
      "farm",
      "\u{feff}{dead_gully}{creek}  # pasted: creek\u{ad}side\u{200b} wire{paddock}",
    )
    expect run_command("farm") == plain
  })
}
