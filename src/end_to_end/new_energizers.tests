// Tests quotes for a new energizer. Those that would make a join are in joins.tests.
import server/scenarios { run_command }
import ../main { answer, refused, with_tool }
import ../sample_farms { dead_gully, home_farm, one_fence_farm, solar_quote }

test "a quoted energizer isn't in today's report, and is ranked and bought" {
  expect answer(one_fence_farm + solar_quote, 1000) == """
    Target: 3,000 V across a cow, in both wet and dry ground.

    Energizer  Ground   Output  Current  Lost at the earth
    main       wet     9,323 V    2.2 A               44 V
    main       dry     9,470 V    0.4 A               22 V

    Paddock  Result  Cow, wet  Cow, dry    Meter  Weakest point
    home     pass     6,858 V   5,152 V  9,442 V  race at yards, when dry
    gully    FAIL         0 V       0 V      0 V  gully is dead
    Passing: 1 of 2 paddocks.

    Dead section  Why
    gully         not wired to any energizer

    Each repair by itself. Today the paddocks are 3,000 V short in all.
    Rank  Repair     Cost  Restores  Loses  Still short
       1  solar   $850.00         1      0          0 V

    The best plan within $1,000.00:
      solar  $850.00
    Total    $850.00
    It restores 1 paddock: gully.

    After these repairs:
    Paddock  Result  Cow, wet  Cow, dry    Meter  Weakest point
    home     pass     6,858 V   5,152 V  9,442 V  race at yards, when dry
    gully    pass     5,099 V   3,944 V  8,371 V  gully at willows, when dry
    Passing: 2 of 2 paddocks.

    """
}

test "a new energizer is bought along with clearing the block that it feeds" {
  weedy = home_farm + dead_gully("30/4")
  input = weedy + solar_quote + "repair spray cost=120 clear gully"
  expect answer(input, 1000) == answer(weedy) + """

    Each repair by itself. Today the paddocks are 3,000 V short in all.
    Rank  Repair     Cost  Restores  Loses  Still short
       1  solar   $850.00         0      0      1,924 V
       2  spray   $120.00         0      0      3,000 V

    The best plan within $1,000.00:
      solar  $850.00
      spray  $120.00
    Total    $970.00
    It restores 1 paddock: gully.

    After these repairs:
    Paddock  Result  Cow, wet  Cow, dry    Meter  Weakest point
    home     pass     6,858 V   5,152 V  9,442 V  race at yards, when dry
    gully    pass     5,274 V   3,987 V  8,500 V  gully at willows, when dry
    Passing: 2 of 2 paddocks.

    """
}

test "a plan has as many new energizers as the budget is best spent on" {
  input = one_fence_farm + """
    run tops trig tarn metres=1200 ohms-per-km=35 weeds=0.2/0.05
    switch cutout tarn saddle open
    run ridge saddle cairn metres=700 ohms-per-km=35 weeds=0.5/0.1
    paddock tops tops
    paddock ridge ridge
    repair solar cost=850 energizer ford curve=open:8500,500:6000,100:2100 stake=30/90
    repair battery cost=600 energizer trig curve=open:8000,500:5800,100:1900 stake=25/70
    repair reset cost=25 close cutout

    """

  expect answer(input, 1500) == """
    Target: 3,000 V across a cow, in both wet and dry ground.

    Energizer  Ground   Output  Current  Lost at the earth
    main       wet     9,323 V    2.2 A               44 V
    main       dry     9,470 V    0.4 A               22 V

    Paddock  Result  Cow, wet  Cow, dry    Meter  Weakest point
    home     pass     6,858 V   5,152 V  9,442 V  race at yards, when dry
    gully    FAIL         0 V       0 V      0 V  gully is dead
    tops     FAIL         0 V       0 V      0 V  tops is dead
    ridge    FAIL         0 V       0 V      0 V  ridge is dead
    Passing: 1 of 4 paddocks.

    Dead section  Why
    gully         not wired to any energizer
    tops          not wired to any energizer
    ridge         not wired to any energizer

    Each repair by itself. Today the paddocks are 9,000 V short in all.
    Rank  Repair      Cost  Restores  Loses  Still short
       1  battery  $600.00         1      0      6,000 V
       2  solar    $850.00         1      0      6,000 V
       3  reset     $25.00         0      0      9,000 V

    The best plan within $1,500.00:
      solar      $850.00
      battery    $600.00
      reset       $25.00
    Total      $1,475.00
    It restores 3 paddocks: gully, tops, ridge.

    After these repairs:
    Paddock  Result  Cow, wet  Cow, dry    Meter  Weakest point
    home     pass     6,858 V   5,152 V  9,442 V  race at yards, when dry
    gully    pass     5,099 V   3,944 V  8,371 V  gully at willows, when dry
    tops     pass     4,454 V   3,702 V  7,707 V  tops at tarn, when dry
    ridge    pass     4,345 V   3,615 V  7,700 V  ridge at cairn, when dry
    Passing: 4 of 4 paddocks.

    """

  expect answer(input, 700) == answer(input) + """

    Each repair by itself. Today the paddocks are 9,000 V short in all.
    Rank  Repair      Cost  Restores  Loses  Still short
       1  battery  $600.00         1      0      6,000 V
       2  reset     $25.00         0      0      9,000 V
    Over the budget: solar.

    The best plan within $700.00:
      battery  $600.00
      reset     $25.00
    Total      $625.00
    It restores 2 paddocks: tops, ridge.

    After these repairs:
    Paddock  Result  Cow, wet  Cow, dry    Meter  Weakest point
    home     pass     6,858 V   5,152 V  9,442 V  race at yards, when dry
    gully    FAIL         0 V       0 V      0 V  gully is dead
    tops     pass     4,454 V   3,702 V  7,707 V  tops at tarn, when dry
    ridge    pass     4,345 V   3,615 V  7,700 V  ridge at cairn, when dry
    Passing: 3 of 4 paddocks.

    """
}

test "readings don't scale a new energizer's stake" {
  visit = "reading shed yards wet volts=8900 amps=4.2\nearth-test main wet volts=250\n"
  expect answer(one_fence_farm + visit + solar_quote, 850) == """
    Target: 3,000 V across a cow, in both wet and dry ground.

    Reading        Ground    Volts   Solved   Amps  Solved  Factor  Fit  Scales
    shed to yards  wet     8,900 V  8,916 V  4.2 A   4.2 A   1.975  ok   race
    main earth     wet       250 V    250 V      -       -   2.971  ok   1 stake

    Energizer  Ground   Output  Current  Lost at the earth
    main       wet     9,166 V    4.2 A              250 V
    main       dry     9,441 V    0.7 A              131 V

    Paddock  Result  Cow, wet  Cow, dry    Meter  Weakest point
    home     pass     6,270 V   4,515 V  9,300 V  race at yards, when dry
    gully    FAIL         0 V       0 V      0 V  gully is dead
    Passing: 1 of 2 paddocks.

    Dead section  Why
    gully         not wired to any energizer

    Each repair by itself. Today the paddocks are 3,000 V short in all.
    Rank  Repair     Cost  Restores  Loses  Still short
       1  solar   $850.00         1      0          0 V

    The best plan within $850.00:
      solar  $850.00
    Total    $850.00
    It restores 1 paddock: gully.

    After these repairs:
    Paddock  Result  Cow, wet  Cow, dry    Meter  Weakest point
    home     pass     6,270 V   4,515 V  9,300 V  race at yards, when dry
    gully    pass     5,099 V   3,944 V  8,371 V  gully at willows, when dry
    Passing: 2 of 2 paddocks.

    """
}

test "a bad quote for an energizer is refused, and so is replacing one" with scenarios {
  with_tool(() => {
    (quotes, message) = each(
      (solar_quote.replace("ford", "fjord"), "line 9: no post is called 'fjord'"),
      (solar_quote.replace(" stake=30/90", ""), "line 9: stake= is missing"),
      (
        solar_quote + "repair bigger cost=400 replace solar curve=open:9000,100:4000",
        "line 10: no energizer is called 'solar'",
      ),
    )

    expect run_command("- --budget 2000", input: one_fence_farm + quotes) == refused(message)
  })
}
