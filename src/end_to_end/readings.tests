// Tests the report on a farm with readings and earth tests.
import server/scenarios { CommandResult, run_command }
import ../main { answer, refused, with_tool }
import ../sample_farms { creek_farm, hand_worked_farm, home_farm }

const branching_farm = """
  target 3000
  cow ohms=500 footing=50/250
  energizer main shed rod curve=open:9500,500:8200,100:5200,50:3300
  stake rod ohms=25/80
  run lead-out shed yards metres=300 ohms-per-km=35 weeds=0.1/0.02
  run race yards crossing metres=1400 ohms-per-km=35 weeds=0.3/0.05
  run creek crossing ford metres=1100 ohms-per-km=35 weeds=1/0.2
  stake ford ohms=2000/6000  # a cracked insulator on a steel post
  switch cutout yards gate closed
  run home-ring gate gate metres=900 ohms-per-km=35 weeds=0.2/0.05
  switch flood-gate ford swamp-gate open
  run swamp swamp-gate willows metres=600 ohms-per-km=35 weeds=4/2
  paddock home home-ring
  paddock flat race creek
  paddock swamp swamp

  """

test "a reading on a loop, facing inward or on dead wire gets the farm refused" with scenarios {
  with_tool(() => {
    expect run_command(
      "-",
      input: creek_farm + """
        run back-way totara crossing metres=1500 ohms-per-km=35
        reading shed crossing wet volts=7000 amps=20
        reading crossing ford wet volts=6000 amps=9
        """,
    ) == refused("line 12: the wire from crossing to ford is part of a loop")

    expect run_command("-", input: creek_farm + "reading ford crossing wet volts=4200 amps=23")
      == refused("line 10: it faces toward the energizer, since ford is fed from crossing")

    on_dead_wire = "reading swamp-gate willows wet volts=200 amps=1"
    expect run_command("-", input: branching_farm + on_dead_wire)
      == refused("line 16: the wire from swamp-gate to willows is dead")
  })
}

test "a reading gets a row, and the report is on the scaled farm" {
  input = creek_farm + "reading crossing ford wet volts=4900 amps=27"

  expect answer(input) == """
    Target: 3,000 V across a cow, in both wet and dry ground.

    Reading           Ground    Volts   Solved    Amps  Solved  Factor  Fit  Scales
    crossing to ford  wet     4,900 V  4,950 V  27.0 A  27.3 A   4.003  ok   creek, old-line

    Energizer  Ground   Output  Current  Lost at the earth
    main       wet     7,083 V   29.6 A              741 V
    main       dry     8,737 V    9.6 A              769 V

    Paddock  Result  Cow, wet  Cow, dry    Meter  Weakest point
    near     pass     3,913 V   4,103 V  4,950 V  race at crossing, when wet
    far      FAIL     2,585 V   3,365 V  3,850 V  old-line at totara, when wet
    Passing: 1 of 2 paddocks.

    No section is dead.

    """
}

test "readings share out the runs that they cover, in each ground" {
  input = branching_farm + """
    reading shed yards wet volts=6100 amps=27
    reading crossing ford wet volts=4700 amps=17.5
    reading yards gate wet volts=5800 amps=3
    reading crossing ford dry volts=7500 amps=4
    """

  expect answer(input) == """
    Target: 3,000 V across a cow, in both wet and dry ground.

    Reading           Ground    Volts   Solved    Amps  Solved  Factor  Fit  Scales
    shed to yards     wet     6,100 V  6,458 V  27.0 A  28.6 A   2.535  ok   lead-out, race
    crossing to ford  wet     4,700 V  5,090 V  17.5 A  19.0 A   3.124  ok   creek
    yards to gate     wet     5,800 V  6,160 V   3.0 A   3.2 A   2.877  ok   home-ring
    crossing to ford  dry     7,500 V  8,072 V   4.0 A   4.3 A   1.690  ok   creek

    Energizer  Ground   Output  Current  Lost at the earth
    main       wet     7,173 V   28.6 A              714 V
    main       dry     8,948 V    7.0 A              556 V

    Paddock  Result  Cow, wet  Cow, dry    Meter  Weakest point
    home     pass     4,844 V   4,586 V  8,314 V  home-ring, 450 m from gate, when dry
    flat     pass     3,520 V   4,102 V  4,685 V  creek at ford, when wet
    swamp    FAIL         0 V       0 V      0 V  swamp is dead
    Passing: 2 of 3 paddocks.

    Dead section  Why
    swamp         behind open switch flood-gate

    """
}

test "an earth test scales the stakes, and repairs are judged on the scaled farm" {
  input = creek_farm + """
    stake rod ohms=60/200
    switch flood-gate ford swamp-gate open
    run swamp swamp-gate willows metres=600 ohms-per-km=35 weeds=1/0.4
    paddock swamp swamp
    earth-test main wet volts=1400
    reading crossing ford wet volts=4500 amps=25
    repair spray cost=180 clear creek
    repair reset cost=25 close flood-gate
    repair earthing cost=150 stake rod ohms=15/50
    repair back-feed cost=900 run shed totara metres=2000 ohms-per-km=11 weeds=0.1/0.02
    """

  expect answer(input, 1000) == """
    Target: 3,000 V across a cow, in both wet and dry ground.

    Reading           Ground    Volts   Solved    Amps  Solved  Factor  Fit  Scales
    main earth        wet     1,400 V  1,399 V       -       -   2.879  ok   2 stakes
    crossing to ford  wet     4,500 V  4,566 V  25.0 A  25.4 A   4.040  ok   creek, old-line

    Energizer  Ground   Output  Current  Lost at the earth
    main       wet     7,260 V   27.6 A            1,399 V
    main       dry     8,792 V    8.9 A            1,467 V

    Paddock  Result  Cow, wet  Cow, dry    Meter  Weakest point
    near     pass     3,575 V   3,583 V  4,566 V  race at crossing, when wet
    far      FAIL     2,368 V   2,970 V  3,543 V  old-line at totara, when wet
    swamp    FAIL         0 V       0 V      0 V  swamp is dead
    Passing: 1 of 3 paddocks.

    Dead section  Why
    swamp         behind open switch flood-gate

    Each repair by itself. Today the paddocks are 3,632 V short in all.
    Rank  Repair        Cost  Restores  Loses  Still short
       1  spray      $180.00         1      0      3,000 V
       2  back-feed  $900.00         1      0      3,000 V
       3  reset       $25.00         0      0        963 V
       4  earthing   $150.00         0      0      3,309 V

    The best plan within $1,000.00:
      spray  $180.00
      reset   $25.00
    Total    $205.00
    It restores 2 paddocks: far, swamp.

    After these repairs:
    Paddock  Result  Cow, wet  Cow, dry    Meter  Weakest point
    near     pass     4,852 V   4,005 V  7,982 V  race at crossing, when dry
    far      pass     3,459 V   3,359 V  7,627 V  old-line at totara, when dry
    swamp    pass     4,215 V   3,732 V  7,783 V  swamp at willows, when dry
    Passing: 3 of 3 paddocks.

    """
}

test "a reading that doesn't fit is marked OFF, and the report goes on" {
  input = """
    target 3000
    cow ohms=500 footing=50/250
    energizer main shed rod curve=open:9500,500:8200,100:5200,50:3300
    stake rod ohms=25/80
    run lead-out shed yards metres=300 ohms-per-km=35
    run race yards crossing metres=1400 ohms-per-km=35 weeds=0.3/0.05
    run creek crossing ford metres=1100 ohms-per-km=35 weeds=1/0.2
    paddock near race
    paddock far creek
    reading shed yards wet volts=8600 amps=5
    reading yards crossing wet volts=8500 amps=4.6
    reading crossing ford wet volts=1900 amps=0.6  # beyond a rusty joint
    """

  expect answer(input) == """
    Target: 3,000 V across a cow, in both wet and dry ground.

    Reading            Ground    Volts   Solved   Amps  Solved  Factor  Fit  Scales
    shed to yards      wet     8,600 V  8,995 V  5.0 A   4.8 A   1.000  ok   lead-out
    yards to crossing  wet     8,500 V  8,944 V  4.6 A   4.8 A   0.559  ok   race
    crossing to ford   wet     1,900 V  8,758 V  0.6 A   2.8 A   0.288  OFF  creek
    Warning: readings marked OFF don't match this farm, so don't rely on what follows.

    Energizer  Ground   Output  Current  Lost at the earth
    main       wet     9,116 V    4.8 A              120 V
    main       dry     9,424 V    1.0 A               76 V

    Paddock  Result  Cow, wet  Cow, dry    Meter  Weakest point
    near     pass     6,241 V   4,822 V  9,300 V  race at crossing, when dry
    far      pass     5,896 V   4,633 V  9,289 V  creek at ford, when dry
    Passing: 2 of 2 paddocks.

    No section is dead.

    """
}

test "a factor stops at its limits, and each energizer has its own earth tests" {
  input = creek_farm + """
    energizer solar hut hut-rod curve=open:8500,500:6000,100:2100
    stake hut-rod ohms=30/90
    run boundary hut trig metres=1200 ohms-per-km=35 weeds=0.001/0.0004
    paddock runoff boundary
    reading ford totara dry volts=9000 amps=0
    reading hut trig wet volts=6400 amps=12
    earth-test solar wet volts=300
    earth-test solar dry volts=500
    """

  expect answer(input) == """
    Target: 3,000 V across a cow, in both wet and dry ground.

    Reading         Ground    Volts   Solved    Amps  Solved     Factor  Fit  Scales
    ford to totara  dry     9,000 V  8,935 V   0.0 A   0.0 A      0.001  ok   old-line
    hut to trig     wet     6,400 V  6,581 V  12.0 A   7.8 A  1,000.000  OFF  boundary
    solar earth     wet       300 V    299 V       -       -      1.287  ok   1 stake
    solar earth     dry       500 V    499 V       -       -      1.601  ok   1 stake
    Warning: readings marked OFF don't match this farm, so don't rely on what follows.

    Energizer  Ground   Output  Current  Lost at the earth
    main       wet     8,564 V   11.8 A              295 V
    main       dry     9,293 V    2.6 A              208 V
    solar      wet     6,881 V    7.8 A              299 V
    solar      dry     7,777 V    3.5 A              499 V

    Paddock  Result  Cow, wet  Cow, dry    Meter  Weakest point
    near     pass     5,732 V   4,737 V  8,973 V  race at crossing, when dry
    far      pass     4,550 V   4,026 V  8,935 V  old-line at totara, when dry
    runoff   pass     3,987 V   3,312 V  7,204 V  boundary at trig, when dry
    Passing: 3 of 3 paddocks.

    No section is dead.

    """
}

test "a reading that's OFF still exits with 0" with scenarios {
  with_tool(() => {
    input = creek_farm + "reading crossing ford wet volts=100 amps=0"
    expect run_command("-", input: input) == CommandResult { stdout: answer(input) }
    expect answer(input).contains("  OFF  ")
  })
}

test "a reading may scale no run, and an earth test no stake" {
  // Main drives 10 A through 900 ohms. Solar has no earth, so all of its volts are lost there.
  expect answer(
    hand_worked_farm(footing: "0/0") + """
      stake earth ohms=100/100
      switch cutout gate shed closed
      stake gate ohms=700/700
      energizer solar hut peg curve=open:6000,25:1200
      run ridge hut trig metres=1000 ohms-per-km=0.000001 weeds=1/1
      reading shed gate dry volts=7100 amps=9.5
      earth-test solar wet volts=900
      reading hut trig wet volts=1000 amps=3
      """
  )
    .contains("""

      Reading       Ground    Volts   Solved   Amps  Solved  Factor  Fit  Scales
      shed to gate  dry     7,100 V  7,000 V  9.5 A  10.0 A   1.000  ok   -
      solar earth   wet       900 V  6,000 V      -       -   1.000  OFF  0 stakes
      hut to trig   wet     1,000 V      0 V  3.0 A   0.0 A   3.000  OFF  ridge
      Warning:
      """)
}

test "an earth test with no reading on the wires is fitted against the typed weeds" {
  expect answer(home_farm + "earth-test main dry volts=120") == """
    Target: 3,000 V across a cow, in both wet and dry ground.

    Reading     Ground  Volts  Solved  Amps  Solved  Factor  Fit  Scales
    main earth  dry     120 V   119 V     -       -   5.349  ok   1 stake

    Energizer  Ground   Output  Current  Lost at the earth
    main       wet     9,327 V    2.2 A              232 V
    main       dry     9,470 V    0.4 A              119 V

    Paddock  Result  Cow, wet  Cow, dry    Meter  Weakest point
    home     pass     6,002 V   3,988 V  9,345 V  race at yards, when dry
    Passing: 1 of 1 paddock.

    No section is dead.

    """
}
