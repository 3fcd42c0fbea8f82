// Tests what a budget adds to the report: the ranking and the plan.
import server/scenarios { CommandResult, run_command, write_file }
import ../main { answer, with_tool }
import ../sample_farms { home_farm, small_farm }

const repairs_on_offer = """
  repair close-north cost=20 close north
  repair swamp-stake cost=89.50 stake earth ohms=100/120
  repair renew cost=2000 rewire ring ohms-per-km=35
  """

test "a budget adds a ranking and a plan to the report" with scenarios {
  with_tool(() => {
    write_file("farm", small_farm + repairs_on_offer)
    expect run_command("farm --budget 1000") == CommandResult {
      stdout: run_command("farm").stdout + """

        Each repair by itself. Today the paddocks are 3,750 V short in all.
        Rank  Repair         Cost  Restores  Loses  Still short
           1  swamp-stake  $89.50         1      0      3,000 V
           2  close-north  $20.00         0      0        938 V
        Over the budget: renew.

        The best plan within $1,000.00:
          close-north   $20.00
          swamp-stake   $89.50
        Total          $109.50
        It restores 2 paddocks: flat, far.

        After these repairs:
        Paddock  Result  Cow, wet  Cow, dry    Meter  Weakest point
        home     pass     4,736 V   4,500 V  9,000 V  race at gate, when dry
        flat     pass     3,103 V   3,000 V  9,000 V  ring, 10,000 m from gate, when dry
        far      pass     4,285 V   4,090 V  9,000 V  creek at ford, when dry
        Passing: 3 of 3 paddocks.

        """,
    }
  })
}

test "it says when there's nothing to buy" with scenarios {
  with_tool(() => {
    expect run_command("- --budget 5", input: small_farm + repairs_on_offer).stdout.ends_with("""
      No repair is on offer within $5.00.
      Over the budget: close-north, swamp-stake, renew.

      No plan within $5.00 restores a paddock without losing another.

      """)

    all_pass = small_farm.replace("target 3000", "target 1").replace("gate open", "gate closed")
    expect run_command("- --budget 5", input: all_pass).stdout
      .ends_with("No paddock needs restoring.\n")
    expect run_command("- --budget -1", input: small_farm).exit_code == 2
  })
}

test "a repair that costs just the budget is ranked, and one cent more is over it" {
  at_cost = answer(small_farm + repairs_on_offer, 89.50)
  expect at_cost.contains("1  swamp-stake  $89.50")
    and at_cost.contains("Over the budget: renew.\n")

  cent_short = answer(small_farm + repairs_on_offer, 89.49)
  expect cent_short.contains("Over the budget: swamp-stake, renew.\n")
  expect cent_short.count("swamp-stake") == 1
  expect not answer(small_farm + repairs_on_offer, 2000).contains("Over the budget")
}

test "it says when it didn't try every choice" with scenarios {
  with_tool(() => {
    output = run_command("- --budget 1000 --tries 2", input: small_farm + repairs_on_offer).stdout
    expect output.contains("The best plan found within $1,000.00:\nThere were over 2 choices, so")
    expect output.contains("It restores 2 paddocks: flat, far.")
  })
}

test "it doesn't say that no plan would do, unless it tried them all" {
  output = answer(small_farm + repairs_on_offer, 20, 1)
  expect output.ends_with("""
    No plan that was tried within $20.00 restores a paddock without losing another.
    There were over 1 choice, so a better plan may have been missed. Raise --tries to try more.

    """)
}

test "rewirings that share a run are bought together, and it gets the better wire" {
  quotes = """
    target 3000
    cow ohms=500 footing=50/250
    energizer main shed rod curve=open:9500,500:8200,100:5200
    stake rod ohms=20/60
    run lane shed fork metres=900 ohms-per-km=140
    run track shed dip metres=700 ohms-per-km=140
    run east fork pines metres=1500 ohms-per-km=900
    run middle fork creek metres=1400 ohms-per-km=900
    run west dip totara metres=1300 ohms-per-km=900
    paddock east lane east
    paddock middle lane track middle
    paddock west track west
    repair renew-east cost=1100 rewire lane east ohms-per-km=11
    repair renew-middle cost=800 rewire lane track middle ohms-per-km=35
    repair renew-west cost=950 rewire track west ohms-per-km=11
    """

  expect answer(quotes, 3000).ends_with("""
    Each repair by itself. Today the paddocks are 2,704 V short in all.
    Rank  Repair             Cost  Restores  Loses  Still short
       1  renew-east    $1,100.00         1      0      1,600 V
       2  renew-middle    $800.00         1      0      1,630 V
       3  renew-west      $950.00         1      0      1,905 V

    The best plan within $3,000.00:
      renew-east    $1,100.00
      renew-middle    $800.00
      renew-west      $950.00
    Total           $2,850.00
    It restores 3 paddocks: east, middle, west.

    After these repairs:
    Paddock  Result  Cow, wet  Cow, dry    Meter  Weakest point
    east     pass     7,030 V   5,187 V  9,500 V  east at pines, when dry
    middle   pass     6,707 V   5,009 V  9,500 V  middle at creek, when dry
    west     pass     7,076 V   5,212 V  9,500 V  west at totara, when dry
    Passing: 3 of 3 paddocks.

    """)
}

const old_line = """
  run old-line yards totara metres=1800 ohms-per-km=900 weeds=0.2/0.05
  repair renew cost=640 rewire old-line ohms-per-km=35

  """

test "a run that's in no paddock isn't judged, so its repair isn't bought" {
  expect answer(home_farm + old_line, 1000) == """
    Target: 3,000 V across a cow, in both wet and dry ground.

    Energizer  Ground   Output  Current  Lost at the earth
    main       wet     9,115 V    4.9 A               97 V
    main       dry     9,407 V    1.2 A               70 V

    Paddock  Result  Cow, wet  Cow, dry    Meter  Weakest point
    home     pass     6,650 V   5,092 V  9,309 V  race at yards, when dry
    Passing: 1 of 1 paddock.

    No section is dead.

    Each repair by itself. Today the paddocks are 0 V short in all.
    Rank  Repair     Cost  Restores  Loses  Still short
       1  renew   $640.00         0      0          0 V

    No paddock needs restoring.

    """
}

test "there's no plan if the only repair is a cent over the budget" {
  expect answer(home_farm + old_line + "paddock far old-line", 639.99) == """
    Target: 3,000 V across a cow, in both wet and dry ground.

    Energizer  Ground   Output  Current  Lost at the earth
    main       wet     9,115 V    4.9 A               97 V
    main       dry     9,407 V    1.2 A               70 V

    Paddock  Result  Cow, wet  Cow, dry    Meter  Weakest point
    home     pass     6,650 V   5,092 V  9,309 V  race at yards, when dry
    far      FAIL     1,719 V   1,778 V  6,824 V  old-line at totara, when wet
    Passing: 1 of 2 paddocks.

    No section is dead.

    No repair is on offer within $639.99.
    Over the budget: renew.

    No plan within $639.99 restores a paddock without losing another.

    """
}

test "a repair that would lose one paddock to restore two is ranked, but never bought" {
  input = home_farm + """
    paddock stony race footing=900/900
    switch cutout yards bridge open
    run creek bridge ford metres=600 ohms-per-km=35 weeds=3/1
    run willows ford drain metres=400 ohms-per-km=35 weeds=2/0.5
    paddock creek creek
    paddock willows willows
    repair reset cost=25 close cutout
    """

  ranked = """
    Target: 3,000 V across a cow, in both wet and dry ground.

    Energizer  Ground   Output  Current  Lost at the earth
    main       wet     9,323 V    2.2 A               44 V
    main       dry     9,470 V    0.4 A               22 V

    Paddock  Result  Cow, wet  Cow, dry    Meter  Weakest point
    home     pass     6,858 V   5,152 V  9,442 V  race at yards, when dry
    stony    pass     3,033 V   3,014 V  9,442 V  race at yards, when dry
    creek    FAIL         0 V       0 V      0 V  creek is dead
    willows  FAIL         0 V       0 V      0 V  willows is dead
    Passing: 2 of 4 paddocks.

    Dead section  Why
    creek         behind open switch cutout
    willows       behind open switch cutout

    Each repair by itself. Today the paddocks are 6,000 V short in all.
    Rank  Repair    Cost  Restores  Loses  Still short
       1  reset   $25.00         2      1        655 V


    """

  expect answer(input, 100)
    == ranked + "No plan within $100.00 restores a paddock without losing another.\n"
  expect answer(input, 100, 1) == ranked + """
    No plan that was tried within $100.00 restores a paddock without losing another.
    There were over 1 choice, so a better plan may have been missed. Raise --tries to try more.

    """
}

test "two replacements for one energizer make three choices, and the cheaper is bought" {
  input = """
    target 3000
    cow ohms=500 footing=50/250
    energizer main shed rod curve=open:7000,500:4500,100:1500
    stake rod ohms=20/60
    run race shed yards metres=800 ohms-per-km=35 weeds=0.3/0.05
    paddock home race
    run creek yards ford metres=1500 ohms-per-km=35 weeds=3/0.5
    paddock creek creek
    repair large cost=1900 replace main curve=open:9800,500:9000,100:7000
    repair medium cost=1200 replace main curve=open:9500,500:8200,100:5200
    """

  expect answer(input, 4000, 3) == """
    Target: 3,000 V across a cow, in both wet and dry ground.

    Energizer  Ground   Output  Current  Lost at the earth
    main       wet     3,177 V   11.6 A              232 V
    main       dry     5,818 V    4.3 A              255 V

    Paddock  Result  Cow, wet  Cow, dry    Meter  Weakest point
    home     FAIL     1,849 V   2,632 V  2,628 V  race at yards, when wet
    creek    FAIL     1,614 V   2,483 V  2,345 V  creek at ford, when wet
    Passing: 0 of 2 paddocks.

    No section is dead.

    Each repair by itself. Today the paddocks are 2,537 V short in all.
    Rank  Repair       Cost  Restores  Loses  Still short
       1  medium  $1,200.00         2      0          0 V
       2  large   $1,900.00         2      0          0 V

    The best plan within $4,000.00:
      medium  $1,200.00
    Total     $1,200.00
    It restores 2 paddocks: home, creek.

    After these repairs:
    Paddock  Result  Cow, wet  Cow, dry    Meter  Weakest point
    home     pass     4,776 V   4,680 V  8,406 V  race at yards, when dry
    creek    pass     4,060 V   4,365 V  5,404 V  creek at ford, when wet
    Passing: 2 of 2 paddocks.

    """
}
