// Tests the report on the fence as it is today.
import server/scenarios { CommandResult, run_command, write_file }
import ../main { answer, with_tool }
import ../models/spread { reached }
import ../sample_farms { hand_worked_farm, home_farm, small_farm }

test "reports each paddock, and each dead section once" with scenarios {
  with_tool(() => {
    write_file("farm", small_farm)
    expect run_command("farm") == CommandResult {
      stdout: """
        Target: 3,000 V across a cow, in both wet and dry ground.

        Energizer  Ground   Output  Current  Lost at the earth
        main       wet     9,000 V    0.0 A                0 V
        main       dry     9,000 V    0.0 A                0 V

        Paddock  Result  Cow, wet  Cow, dry    Meter  Weakest point
        home     pass     4,500 V   3,000 V  9,000 V  race at gate, when dry
        flat     FAIL     3,000 V   2,250 V  9,000 V  ring, 10,000 m from gate, when dry
        far      FAIL         0 V       0 V      0 V  creek is dead
        Passing: 1 of 3 paddocks.

        Dead section  Why
        creek         behind open switches north, south
        spare         not wired to any energizer

        """,
    }
  })
}

test "a second energizer's fence changes nothing on the first's" with scenarios {
  with_tool(() => {
    report = run_command(
      "-",
      input: small_farm + """
        energizer solar hut rod curve=500:4000
        stake rod ohms=30/90
        run ridge hut trig metres=900 ohms-per-km=35 weeds=9/9
        """,
    ).stdout

    expect report.contains("home     pass     4,500 V   3,000 V  9,000 V")
  })
}

test "a paddock on an earth wire is told so" with scenarios {
  with_tool(() => {
    input = small_farm + "run lead earth rod metres=9 ohms-per-km=35\npaddock odd lead"
    expect run_command("-", input: input).stdout.contains("0 V  lead is an earth wire\n")
  })
}

test "each figure is for its own energizer, ground and spot" {
  // The stake at the gate is a leak. Main drives 30 A through 300 ohms when wet, and 9 A through
  // 1,000 when dry. Solar is 6,000 V behind 100 ohms, and drives 10 A or 20 A.
  expect answer(
    hand_worked_farm(footing: "0/0", target: 1500) + """
      stake earth ohms=25/700
      run race shed gate metres=1000 ohms-per-km=50
      stake gate ohms=125/150
      energizer solar hut rod curve=open:6000,25:1200
      stake rod ohms=300/50
      run ridge trig hut metres=1000 ohms-per-km=25
      stake trig ohms=175/125
      switch cutout trig bridge open
      run creek bridge ford metres=10 ohms-per-km=35
      paddock home race
      paddock runoff ridge
      """
  ) == """
    Target: 1,500 V across a cow, in both wet and dry ground.

    Energizer  Ground   Output  Current  Lost at the earth
    main       wet     6,000 V   30.0 A              750 V
    main       dry     8,100 V    9.0 A            6,300 V
    solar      wet     5,000 V   10.0 A            3,000 V
    solar      dry     4,000 V   20.0 A            1,000 V

    Paddock  Result  Cow, wet  Cow, dry    Meter  Weakest point
    home     FAIL     3,272 V   1,075 V  1,350 V  race at gate, when dry
    runoff   FAIL     1,402 V   2,181 V  1,750 V  ridge at trig, when wet
    Passing: 0 of 2 paddocks.

    Dead section  Why
    creek         behind open switch cutout

    """
}

test "the weakest point is the one in the worse ground, or in wet ground if they tie" {
  lines = hand_worked_farm() + """
    stake earth ohms=100/100
    run thin shed trig metres=2000 ohms-per-km=150
    run weedy shed gate metres=2000 ohms-per-km=100 weeds=
    """

  (weeds, place) = each(
    ("20/0", "weedy at gate, when wet"),
    ("0/20", "weedy at gate, when dry"),
    ("0/0", "thin at trig, when wet"),
  )

  expect answer("{lines}{weeds}\npaddock home thin weedy").contains(" V  {place}\n")
}

test "a dead run names only the nearest open switches, and an earth wire isn't dead" {
  input = home_farm + """
    switch north yards bridge open
    switch south ford yards open
    run creek bridge ford metres=900 ohms-per-km=35
    switch pump-gate ford pump open
    run bore pump well metres=300 ohms-per-km=35
    run earth-lead rod drain metres=200 ohms-per-km=35
    stake drain ohms=30/90
    paddock creek creek
    paddock bore bore
    paddock drain race earth-lead
    """

  expect answer(input) == """
    Target: 3,000 V across a cow, in both wet and dry ground.

    Energizer  Ground   Output  Current  Lost at the earth
    main       wet     9,323 V    2.2 A               28 V
    main       dry     9,470 V    0.4 A               14 V

    Paddock  Result  Cow, wet  Cow, dry    Meter  Weakest point
    home     pass     6,938 V   5,287 V  9,450 V  race at yards, when dry
    creek    FAIL         0 V       0 V      0 V  creek is dead
    bore     FAIL         0 V       0 V      0 V  bore is dead
    drain    FAIL         0 V       0 V      0 V  earth-lead is an earth wire
    Passing: 1 of 4 paddocks.

    Dead section  Why
    creek         behind open switches north, south
    bore          behind open switch pump-gate

    """
}

type Post = shed | gate | bridge | ford | trig
type Joint = run | closed | open

test "the report lists each dead run once, and fails its paddock" (
  joints: [(Joint, Post, Post); 7],
) {
  var text = "target 1\ncow ohms=500 footing=0/0\nenergizer main shed earth curve=500:7500\nstake earth ohms=9/9\n"
  for i, (joint, from, to) in joints {
    text += match joint {
      :run => "run r{i} {from.name} {to.name} metres=9 ohms-per-km=35\npaddock p{i} r{i}\n"
      :closed | :open => "switch s{i} {from.name} {to.name} {joint.name}\n"
    }
  }

  report = answer(text)
  all_links = joints.map(((_, from, to)) => (from, to))
  wires = joints.filter(((joint, _, _)) => joint != :open).map(((_, from, to)) => (from, to))
  for i, (joint, from, _) in joints {
    if joint != :run { continue }
    is_live = reached(Post.shed, wires).has(from)
    listed = report.lines().filter(line => line.starts_with("r{i} "))
    expect listed.size == if is_live { 0 } else { 1 }
    expect report.lines().any(line => line.starts_with("p{i} ") and line.contains("pass"))
      == is_live
    for line in listed {
      expect line.contains("behind open switch") == reached(Post.shed, all_links).has(from)
      for switch, (kind, _, _) in joints {
        if line.contains("s{switch}") { expect kind == :open }
      }
    }
  }
}
