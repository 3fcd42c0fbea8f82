// Tests what the command does about joins. It refuses one that's there today, or that one repair
// would make. Those that take several repairs get a warning, and are kept out of the plan.
import server/scenarios { run_command }
import ../main { answer, refused, with_tool }
import ../sample_farms {
  creek_farm, home_farm, one_fence_farm, small_farm, solar_quote, two_fence_farm,
}

const two_feeds = """
  repair from-yards cost=700 run yards ford metres=900 ohms-per-km=35
  repair from-trig cost=300 run trig willows metres=400 ohms-per-km=35

  """

// Farms that are refused.

test "an open switch between two earths gets the farm refused" with scenarios {
  with_tool(() => {
    input = home_farm + """
      energizer solar hut peg curve=open:8500,500:6000,100:2100
      stake peg ohms=30/90
      switch tie rod peg open
      """

    expect run_command("-", input: input)
      == refused("energizers main and solar are joined through switch tie")
  })
}

test "a proposed run between energizers is refused, though there's no budget for it"
    with scenarios {
  with_tool(() => {
    input = small_farm + """
      energizer solar hut rod curve=500:4000
      repair feed cost=700 run ford hut metres=950 ohms-per-km=11
      """

    expect run_command(each("-", "- --budget 5"), input: input) == refused(
      "energizers main and solar are joined through run race, switch south, run feed (proposed)"
    )
  })
}

test "one quote that makes a join by itself still gets the farm refused" with scenarios {
  with_tool(() => {
    across = "repair straight-across cost=5000 run yards trig metres=4000 ohms-per-km=35"
    expect run_command(each("-", "- --budget 1000"), input: two_fence_farm + two_feeds + across)
      == refused(
        "energizers main and solar are joined through run race, run straight-across (proposed), run boundary"
      )
  })
}

test "a quote for an energizer on another's wiring gets the farm refused" with scenarios {
  with_tool(() => {
    (post, route) = each(
      ("shed", "at one post"),
      ("rod", "at one post"),
      ("yards", "through run race"),
      ("ford", "through run race, switch cutout"),
    )

    input = one_fence_farm + "switch cutout yards ford open\n" + solar_quote.replace("ford", post)
    expect run_command(each("-", "- --budget 0", "- --budget 1000"), input: input)
      == refused("energizers main and solar (proposed) are joined {route}")
  })
}

test "a join is refused as a join, though it puts a reading on a loop" with scenarios {
  with_tool(() => {
    input = creek_farm + """
      reading crossing ford wet volts=4900 amps=27
      energizer solar totara peg curve=500:4000
      """

    expect run_command("-", input: input)
      == refused("energizers main and solar are joined through run race, run creek, run old-line")
  })
}

test "a comment that ends in a bare carriage return doesn't hide the next line" with scenarios {
  with_tool(() => {
    input = small_farm + "energizer solar hut rod curve=500:4000  # new\rswitch tie hut gate closed"
    expect run_command("-", input: input)
      == refused("energizers main and solar are joined through run race, switch tie")
  })
}

test "a character that can't be seen doesn't hide a join" with scenarios {
  with_tool(() => {
    link = "run link trig yards metres=100 ohms-per-km=35"
    expect run_command("-", input: two_fence_farm + link).stderr
      .contains("main and solar are joined")

    (char, code) =
      each(("\u{ad}", "00AD"), ("\u{200b}", "200B"), ("\u{2060}", "2060"), ("\u{feff}", "FEFF"))
    expect run_command("-", input: two_fence_farm + link.replace("yards", "ya{char}rds"))
      == refused("line 13: there's an invisible character in it, U+{code}")
  })
}

// Quotes that only make a join together.

test "a farm gets its report, though two of its quotes would make a join together" {
  expect answer(two_fence_farm + two_feeds) == """
    Target: 3,000 V across a cow, in both wet and dry ground.

    Energizer  Ground   Output  Current  Lost at the earth
    main       wet     9,323 V    2.2 A               44 V
    main       dry     9,470 V    0.4 A               22 V
    solar      wet     8,293 V    1.0 A               29 V
    solar      dry     8,395 V    0.5 A               45 V

    Paddock  Result  Cow, wet  Cow, dry    Meter  Weakest point
    home     pass     6,858 V   5,152 V  9,442 V  race at yards, when dry
    runoff   pass     5,144 V   3,922 V  8,345 V  boundary at trig, when dry
    gully    FAIL         0 V       0 V      0 V  gully is dead
    Passing: 2 of 3 paddocks.

    Dead section  Why
    gully         not wired to any energizer

    """
}

test "both feeds are ranked, one is bought, and a warning says what both would do" {
  expect answer(two_fence_farm + two_feeds, 1000).ends_with("""
    Each repair by itself. Today the paddocks are 3,000 V short in all.
    Rank  Repair         Cost  Restores  Loses  Still short
       1  from-trig   $300.00         1      0          0 V
       2  from-yards  $700.00         1      0          0 V
    Warning: with every proposed run built, energizers main and solar are joined through run race, run from-yards (proposed), run gully, run from-trig (proposed), run boundary.

    The best plan within $1,000.00:
      from-trig  $300.00
    Total        $300.00
    It restores 1 paddock: gully.

    After these repairs:
    Paddock  Result  Cow, wet  Cow, dry    Meter  Weakest point
    home     pass     6,858 V   5,152 V  9,442 V  race at yards, when dry
    runoff   pass     5,144 V   3,922 V  8,345 V  boundary at trig, when dry
    gully    pass     4,950 V   3,809 V  8,345 V  gully at ford, when dry
    Passing: 3 of 3 paddocks.

    """)
}

test "feeds on each side of an open switch aren't a choice together, tried or searched for" {
  input = two_fence_farm + """
    run ridge saddle tops metres=700 ohms-per-km=35
    switch cutout willows saddle open
    paddock ridge ridge
    repair feed-gully cost=400 run yards ford metres=500 ohms-per-km=35
    repair feed-ridge cost=250 run trig tops metres=300 ohms-per-km=35
    """

  certain = answer(input, 1000, 3)
  expect certain.ends_with("""
    Each repair by itself. Today the paddocks are 6,000 V short in all.
    Rank  Repair         Cost  Restores  Loses  Still short
       1  feed-ridge  $250.00         1      0      3,000 V
       2  feed-gully  $400.00         1      0      3,000 V
    Warning: with every proposed run built, energizers main and solar are joined through run race, run feed-gully (proposed), run gully, switch cutout, run ridge, run feed-ridge (proposed), run boundary.

    The best plan within $1,000.00:
      feed-ridge  $250.00
    Total         $250.00
    It restores 1 paddock: ridge.

    After these repairs:
    Paddock  Result  Cow, wet  Cow, dry    Meter  Weakest point
    home     pass     6,858 V   5,152 V  9,442 V  race at yards, when dry
    runoff   pass     5,144 V   3,922 V  8,345 V  boundary at trig, when dry
    gully    FAIL         0 V       0 V      0 V  gully is dead
    ridge    pass     4,929 V   3,797 V  8,345 V  ridge at saddle, when dry
    Passing: 3 of 4 paddocks.

    """)

  expect answer(input, 1000, 2) == certain.replace(
    "The best plan within $1,000.00:\n",
    "The best plan found within $1,000.00:\nThere were over 2 choices, so a better plan may have been missed. Raise --tries to try more.\n",
  )
}

test "a plan may have two of three runs that make a join" {
  input = two_fence_farm + """
    run ridge saddle tops metres=700 ohms-per-km=35
    paddock ridge ridge
    repair feed-gully cost=400 run yards ford metres=500 ohms-per-km=35
    repair link cost=100 run willows saddle metres=120 ohms-per-km=35
    repair feed-ridge cost=450 run trig tops metres=560 ohms-per-km=35
    """

  expect answer(input, 1000).ends_with("""
    Each repair by itself. Today the paddocks are 6,000 V short in all.
    Rank  Repair         Cost  Restores  Loses  Still short
       1  feed-gully  $400.00         1      0      3,000 V
       2  feed-ridge  $450.00         1      0      3,000 V
       3  link        $100.00         0      0      6,000 V
    Warning: with every proposed run built, energizers main and solar are joined through run race, run feed-gully (proposed), run gully, run link (proposed), run ridge, run feed-ridge (proposed), run boundary.

    The best plan within $1,000.00:
      feed-gully  $400.00
      link        $100.00
    Total         $500.00
    It restores 2 paddocks: gully, ridge.

    After these repairs:
    Paddock  Result  Cow, wet  Cow, dry    Meter  Weakest point
    home     pass     6,858 V   5,152 V  9,442 V  race at yards, when dry
    runoff   pass     5,144 V   3,922 V  8,345 V  boundary at trig, when dry
    gully    pass     6,519 V   4,962 V  9,442 V  gully at willows, when dry
    ridge    pass     6,266 V   4,817 V  9,442 V  ridge at tops, when dry
    Passing: 4 of 4 paddocks.

    """)
}

test "a new energizer and another feed for its block aren't a choice together" {
  (other, join) = each(
    (
      "run yards willows metres=900 ohms-per-km=35",
      "main and solar (proposed) are joined through run race, run other (proposed), run gully",
    ),
    (
      "energizer ford curve=500:8000 stake=30/90",
      "solar (proposed) and other (proposed) are joined at one post",
    ),
    (
      "energizer willows curve=500:8000 stake=30/90",
      "solar (proposed) and other (proposed) are joined through run gully",
    ),
  )

  // The three choices are either of them, or neither.
  report = answer(one_fence_farm + solar_quote + "repair other cost=900 {other}", 2000, 3)
  expect report.contains("""
       1  solar   $850.00         1      0          0 V
       2  other   $900.00         1      0          0 V
    Warning: with every proposed run built and every proposed energizer bought, energizers {join}.

    The best plan within $2,000.00:
      solar  $850.00
    Total    $850.00
    """)
}

// The warning.

test "quotes that would short an energizer out get a warning too" {
  input = home_farm + """
    run spare ford willows metres=500 ohms-per-km=35
    paddock gully spare
    repair liven cost=200 run yards ford metres=250 ohms-per-km=35
    repair earth-it cost=90 run rod willows metres=100 ohms-per-km=35
    repair bigger cost=1900 replace main curve=open:9800,500:9000,100:7000
    """

  expect answer(input, 500).ends_with("""
    Each repair by itself. Today the paddocks are 3,000 V short in all.
    Rank  Repair       Cost  Restores  Loses  Still short
       1  liven     $200.00         1      0          0 V
       2  earth-it   $90.00         0      0      3,000 V
    Over the budget: bigger.
    Warning: with every proposed run built, energizer main's live terminal is joined to its own earth through run race, run liven (proposed), run spare, run earth-it (proposed).

    The best plan within $500.00:
      liven  $200.00
    Total    $200.00
    It restores 1 paddock: gully.

    After these repairs:
    Paddock  Result  Cow, wet  Cow, dry    Meter  Weakest point
    home     pass     6,858 V   5,152 V  9,442 V  race at yards, when dry
    gully    pass     6,601 V   5,008 V  9,442 V  spare at willows, when dry
    Passing: 2 of 2 paddocks.

    """)
}

test "the warning counts runs that are over the budget, even if there's nothing to buy" {
  warning = "Warning: with every proposed run built, energizers main and solar are joined through run race, run from-yards (proposed), run gully, run from-trig (proposed), run boundary.\n"
  expect answer(two_fence_farm + two_feeds, 300)
    .contains("Over the budget: from-yards.\n{warning}\nThe best")
  expect answer(two_fence_farm.replace("paddock gully gully", "") + two_feeds, 0)
    .ends_with("Over the budget: from-yards, from-trig.\n{warning}\nNo paddock needs restoring.\n")
}

test "two feeds from one energizer get no warning" {
  expect not answer(two_fence_farm + two_feeds.replace("run trig", "run shed"), 1000)
    .contains("Warning")
}

test "if the proposed runs alone make a join, the one warning leaves quoted energizers out" {
  report = answer(two_fence_farm + solar_quote + two_feeds, 1000)
  expect report.count("Warning") == 1
  expect report.contains(
    "built, energizers main and solar are joined through run race, run from-yards (proposed), run gully, run from-trig (proposed), run boundary.\n"
  )
}

test "the warning counts a quoted energizer, and a run to its block that's over the budget" {
  feed = "repair feed cost=2000 run yards ford metres=2000 ohms-per-km=35"
  expect answer(one_fence_farm + solar_quote + feed, 1200).contains("""
       1  solar   $850.00         1      0          0 V
    Over the budget: feed.
    Warning: with every proposed run built and every proposed energizer bought, energizers main and solar (proposed) are joined through run race, run feed (proposed).

    The best plan within $1,200.00:
      solar  $850.00
    Total    $850.00
    """)

  expect not answer(one_fence_farm + solar_quote + feed).contains("Warning")
  expect not answer(one_fence_farm + solar_quote, 1200).contains("Warning")
}

test "the warning counts two energizers for one block, and names them in the file's order" {
  battery = """
    repair battery cost=1400 energizer ford curve=open:9000,500:7000,100:3500 stake=25/70

    """

  (quotes, join) = each(
    (solar_quote + battery, "solar (proposed) and battery (proposed) are joined at one post"),
    (
      battery.replace("ford", "willows") + solar_quote,
      "battery (proposed) and solar (proposed) are joined through run gully",
    ),
  )

  // It's there even if there's nothing to buy, or no need to.
  farm = each(one_fence_farm, one_fence_farm.replace("paddock gully gully", ""))
  expect answer(farm + quotes, each(0, 1200)).contains(
    ".\nWarning: with every proposed run built and every proposed energizer bought, energizers {join}.\n\n"
  )
}
