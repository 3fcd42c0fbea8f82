# A visit to dairy.farm on a wet day.
reading shed yards wet volts=6200 amps=33.5
reading crossing ford wet volts=4300 amps=27
earth-test main wet volts=900
