#!/bin/sh
# Runs the built program, $PROGRAM, on farms far larger than any real one.
set -eu

header() {
  echo 'target 3000'
  echo 'cow ohms=500 footing=100/100'
  echo 'energizer main p0 earth curve=open:9000,25:1800'
  echo 'stake earth ohms=100/100'
}

# One line of 100,000 runs comes to 1,000 ohms, so a cow at its end gets 9,000 * 500 / 1,800 volts.
{
  header
  awk 'BEGIN { for (i = 1; i <= 100000; i++) {
    print "run r" i, "p" i - 1, "p" i, "metres=1 ohms-per-km=10"
    print "paddock k" i, "r" i
  } }'
} | "$PROGRAM" - > out
grep -q '^k100000  *FAIL  *2,500 V  *2,500 V' out
grep -qx 'Passing: 70,000 of 100,000 paddocks.' out

# A grid has the most loops that a fence can. This one has 10,000 posts.
{
  header
  awk 'BEGIN { for (i = 0; i < 10000; i++) {
    wire = "metres=100 ohms-per-km=35 weeds=0.0001/0"
    if (i % 100 < 99) print "run east" i, "p" i, "p" i + 1, wire
    if (i < 9900) print "run south" i, "p" i, "p" i + 100, wire
    if (i < 9900 && i % 100 < 99) print "paddock k" i, "east" i, "south" i
  } }'
} | "$PROGRAM" - > out
grep -qx 'Passing: 9,801 of 9,801 paddocks.' out

# Each of 100 spurs needs its own repair, and spur i's costs i dollars. The cheapest 40 cost $820.
{
  header
  awk 'BEGIN { for (i = 100; i >= 1; i--) {
    print "run r" i, "p0", "p" i, "metres=2000 ohms-per-km=500"
    print "paddock k" i, "r" i
    print "repair fix" i, "cost=" i, "rewire r" i, "ohms-per-km=35"
  } }'
} | "$PROGRAM" - --budget 850 --tries 10000 > out
grep -q '^The best plan found within' out
grep -q '^It restores 40 paddocks' out
grep -q '^Total  *\$820.00' out

# Each of 100 dead gullies can be fed from either energizer, and main's feed is the cheaper.
{
  header
  echo 'energizer solar hut peg curve=open:9000,25:1800'
  echo 'stake peg ohms=100/100'
  awk 'BEGIN { for (i = 1; i <= 100; i++) {
    wire = "metres=100 ohms-per-km=35"
    print "run r" i, "a" i, "b" i, wire
    print "paddock k" i, "r" i
    print "repair solar" i, "cost=30 run hut b" i, wire
    print "repair main" i, "cost=10 run p0 a" i, wire
  } }'
} | "$PROGRAM" - --budget 9000 --tries 10000 > out
grep -q '^Warning: with every proposed run built, energizers main and solar are joined' out
grep -q '^It restores 100 paddocks' out
grep -q '^Total  *\$1,000.00' out

# Each of 100 dead gullies can have a new run or its own energizer. The run to gully i costs i
# dollars, so the first 50 get runs, for $1,275, and the rest get energizers, for $2,525.
{
  header
  awk 'BEGIN { for (i = 1; i <= 100; i++) {
    wire = "metres=100 ohms-per-km=35"
    print "run r" i, "a" i, "b" i, wire
    print "paddock k" i, "r" i
    print "repair solar" i, "cost=50.50 energizer b" i, "curve=open:9000,25:1800 stake=100/100"
    print "repair main" i, "cost=" i, "run p0 a" i, wire
  } }'
} | "$PROGRAM" - --budget 9000 --tries 10000 > out
test "$(grep -c '^Warning' out)" = 1
grep -q 'energizer bought, energizers main and solar1 (proposed) are joined through run main1 ' out
grep -q '^It restores 100 paddocks' out
grep -q '^Total  *\$3,800.00' out

# Each of 10 weedy blocks has quotes for a run from the shed, a dearer but useless energizer, and the
# switch to a swamp, which would drag every block down. The runs and the 200 sprays restore them all.
{
  header
  awk 'BEGIN { for (b = 1; b <= 10; b++) {
    print "repair feed" b, "cost=600 run p0 b" b "-0 metres=500 ohms-per-km=35"
    print "repair solar" b, "cost=900 energizer b" b "-0 curve=500:2000 stake=30/90"
    print "switch gate" b, "b" b "-1", "s" b, "open"
    print "run swamp" b, "s" b, "t" b, "metres=1500 ohms-per-km=35 weeds=30/5"
    print "paddock swamp" b, "swamp" b
    print "repair gate" b, "cost=25 close gate" b
    for (i = 1; i <= 20; i++) {
      run = "r" b "-" i
      print "run", run, "b" b "-" i - 1, "b" b "-" i, "metres=300 ohms-per-km=35 weeds=40/8"
      print "paddock", run, run
      print "repair spray-" run, "cost=100 clear", run
    }
  } }'
} | "$PROGRAM" - --budget 40000 > out
grep -q '^It restores 200 paddocks' out
grep -q '^Total  *\$26,000.00' out

# Each of 100,000 runs in a line is read, and leaks three times what was typed. There's next to no
# resistance, so the fence is 333 ohms, and loses 3,000 V at an earth of just over twice 100.
{
  header
  echo 'earth-test main wet volts=3000'
  awk 'BEGIN { for (i = 1; i <= 100000; i++) {
    print "run r" i, "p" i - 1, "p" i, "metres=1 ohms-per-km=0.000001 weeds=0.01/0.005"
    print "reading p" i - 1, "p" i, "wet volts=100000000 amps=" 3 * (100001 - i)
  } }'
} | "$PROGRAM" - > out
test "$(grep -c '  3\.000  OFF  r[0-9]*$' out)" = 99970

# The wire's 0.0001 ohms hide 0.0001 * 0.003 * 0.003 / 3 siemens, which 30 runs have to make up.
test "$(grep -c '  3\.001  OFF  r[0-9]*$' out)" = 30
grep -q '^main earth .*  2\.167  ok   1 stake$' out

# One reading covers a grid of 2,500 posts, whose 490 km would take 0.49 A per kilovolt as typed.
{
  header
  echo 'switch cutout p0 g0 closed'
  echo 'reading p0 g0 wet volts=7500 amps=7.4'
  awk 'BEGIN { for (i = 0; i < 2500; i++) {
    wire = "metres=100 ohms-per-km=0.000001 weeds=0.001/0"
    if (i % 50 < 49) print "run east" i, "g" i, "g" i + 1, wire
    if (i < 2450) print "run south" i, "g" i, "g" i + 50, wire
  } }'
} | "$PROGRAM" - > out
grep -q '^p0 to g0  *wet  *7,500 V  *7,516 V  *7\.4 A  *7\.4 A  *2\.014  ok   east0, south0, ' out
