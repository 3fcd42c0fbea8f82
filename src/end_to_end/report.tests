// Tests the report on the fence as it is today.
import ../main { answer }
import ../sample_farms { home_farm }

test "a dead run names only the nearest open switches, and an earth wire isn't dead" {
  input = home_farm + """
    switch north yards bridge open
    switch south ford yards open
    run creek bridge ford metres=900 ohms-per-km=35
    switch pump-gate ford pump open
    run bore pump well metres=300 ohms-per-km=35
    run earth-lead rod drain metres=200 ohms-per-km=35
    stake drain ohms=30/90
    paddock creek creek
    paddock bore bore
    paddock drain race earth-lead
    """

  expect answer(input) == """
    Target: 3,000 V across a cow, in both wet and dry ground.

    Energizer  Ground   Output  Current  Lost at the earth
    main       wet     9,323 V    2.2 A               28 V
    main       dry     9,470 V    0.4 A               14 V

    Paddock  Result  Cow, wet  Cow, dry    Meter  Weakest point
    home     pass     6,938 V   5,287 V  9,450 V  race at yards, when dry
    creek    FAIL         0 V       0 V      0 V  creek is dead
    bore     FAIL         0 V       0 V      0 V  bore is dead
    drain    FAIL         0 V       0 V      0 V  earth-lead is an earth wire
    Passing: 1 of 4 paddocks.

    Dead section  Why
    creek         behind open switches north, south
    bore          behind open switch pump-gate

    """
}
