// Tests what a budget adds to the report: the ranking and the plan.
import ../main { answer }
import ../sample_farms { home_farm }

const old_line = """
  run old-line yards totara metres=1800 ohms-per-km=900 weeds=0.2/0.05
  repair renew cost=640 rewire old-line ohms-per-km=35

  """

test "a run that's in no paddock isn't judged, so its repair isn't bought" {
  expect answer(home_farm + old_line, 1000) == """
    Target: 3,000 V across a cow, in both wet and dry ground.

    Energizer  Ground   Output  Current  Lost at the earth
    main       wet     9,115 V    4.9 A               97 V
    main       dry     9,407 V    1.2 A               70 V

    Paddock  Result  Cow, wet  Cow, dry    Meter  Weakest point
    home     pass     6,650 V   5,092 V  9,309 V  race at yards, when dry
    Passing: 1 of 1 paddock.

    No section is dead.

    Each repair by itself. Today the paddocks are 0 V short in all.
    Rank  Repair     Cost  Restores  Loses  Still short
       1  renew   $640.00         0      0          0 V

    No paddock needs restoring.

    """
}

test "there's no plan if the only repair is a cent over the budget" {
  expect answer(home_farm + old_line + "paddock far old-line", 639.99) == """
    Target: 3,000 V across a cow, in both wet and dry ground.

    Energizer  Ground   Output  Current  Lost at the earth
    main       wet     9,115 V    4.9 A               97 V
    main       dry     9,407 V    1.2 A               70 V

    Paddock  Result  Cow, wet  Cow, dry    Meter  Weakest point
    home     pass     6,650 V   5,092 V  9,309 V  race at yards, when dry
    far      FAIL     1,719 V   1,778 V  6,824 V  old-line at totara, when wet
    Passing: 1 of 2 paddocks.

    No section is dead.

    No repair is on offer within $639.99.
    Over the budget: renew.

    No plan within $639.99 restores a paddock without losing another.

    """
}

test "a repair that would lose one paddock to restore two is ranked, but never bought" {
  input = home_farm + """
    paddock stony race footing=900/900
    switch cutout yards bridge open
    run creek bridge ford metres=600 ohms-per-km=35 weeds=3/1
    run willows ford drain metres=400 ohms-per-km=35 weeds=2/0.5
    paddock creek creek
    paddock willows willows
    repair reset cost=25 close cutout
    """

  ranked = """
    Target: 3,000 V across a cow, in both wet and dry ground.

    Energizer  Ground   Output  Current  Lost at the earth
    main       wet     9,323 V    2.2 A               44 V
    main       dry     9,470 V    0.4 A               22 V

    Paddock  Result  Cow, wet  Cow, dry    Meter  Weakest point
    home     pass     6,858 V   5,152 V  9,442 V  race at yards, when dry
    stony    pass     3,033 V   3,014 V  9,442 V  race at yards, when dry
    creek    FAIL         0 V       0 V      0 V  creek is dead
    willows  FAIL         0 V       0 V      0 V  willows is dead
    Passing: 2 of 4 paddocks.

    Dead section  Why
    creek         behind open switch cutout
    willows       behind open switch cutout

    Each repair by itself. Today the paddocks are 6,000 V short in all.
    Rank  Repair    Cost  Restores  Loses  Still short
       1  reset   $25.00         2      1        655 V


    """

  expect answer(input, 100)
    == ranked + "No plan within $100.00 restores a paddock without losing another.\n"
  expect answer(input, 100, 1) == ranked + """
    No plan that was tried within $100.00 restores a paddock without losing another.
    There were over 1 choice, so a better plan may have been missed. Raise --tries to try more.

    """
}

test "two replacements for one energizer make three choices, and the cheaper is bought" {
  input = """
    target 3000
    cow ohms=500 footing=50/250
    energizer main shed rod curve=open:7000,500:4500,100:1500
    stake rod ohms=20/60
    run race shed yards metres=800 ohms-per-km=35 weeds=0.3/0.05
    paddock home race
    run creek yards ford metres=1500 ohms-per-km=35 weeds=3/0.5
    paddock creek creek
    repair large cost=1900 replace main curve=open:9800,500:9000,100:7000
    repair medium cost=1200 replace main curve=open:9500,500:8200,100:5200
    """

  expect answer(input, 4000, 3) == """
    Target: 3,000 V across a cow, in both wet and dry ground.

    Energizer  Ground   Output  Current  Lost at the earth
    main       wet     3,177 V   11.6 A              232 V
    main       dry     5,818 V    4.3 A              255 V

    Paddock  Result  Cow, wet  Cow, dry    Meter  Weakest point
    home     FAIL     1,849 V   2,632 V  2,628 V  race at yards, when wet
    creek    FAIL     1,614 V   2,483 V  2,345 V  creek at ford, when wet
    Passing: 0 of 2 paddocks.

    No section is dead.

    Each repair by itself. Today the paddocks are 2,537 V short in all.
    Rank  Repair       Cost  Restores  Loses  Still short
       1  medium  $1,200.00         2      0          0 V
       2  large   $1,900.00         2      0          0 V

    The best plan within $4,000.00:
      medium  $1,200.00
    Total     $1,200.00
    It restores 2 paddocks: home, creek.

    After these repairs:
    Paddock  Result  Cow, wet  Cow, dry    Meter  Weakest point
    home     pass     4,776 V   4,680 V  8,406 V  race at yards, when dry
    creek    pass     4,060 V   4,365 V  5,404 V  creek at ford, when wet
    Passing: 2 of 2 paddocks.

    """
}
