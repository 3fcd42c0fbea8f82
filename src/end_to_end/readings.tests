// Tests the report on a farm with readings and earth tests.
import ../main { answer }
import ../sample_farms { home_farm }

test "an earth test with no reading on the wires is fitted against the typed weeds" {
  expect answer(home_farm + "earth-test main dry volts=120") == """
    Target: 3,000 V across a cow, in both wet and dry ground.

    Reading     Ground  Volts  Solved  Amps  Solved  Factor  Fit  Scales
    main earth  dry     120 V   119 V     -       -   5.349  ok   1 stake

    Energizer  Ground   Output  Current  Lost at the earth
    main       wet     9,327 V    2.2 A              232 V
    main       dry     9,470 V    0.4 A              119 V

    Paddock  Result  Cow, wet  Cow, dry    Meter  Weakest point
    home     pass     6,002 V   3,988 V  9,345 V  race at yards, when dry
    Passing: 1 of 1 paddock.

    No section is dead.

    """
}
