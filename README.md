# Voltage Along a Farm Fence

`fence` is a command for an adviser who's asked why the far paddock's electric fence has no bite. You describe the farm's wires, switches, weeds, earth stakes and energizers in a text file. It reports what a cow would feel at each paddock's weakest point, in wet and in dry ground. Given a budget and some quotes, it also picks the repairs that restore the most paddocks.

## Running it
Build the program, and ask what to spend $1,200 on at the example farm:

    stet build
    tmp/main examples/dairy.farm --budget 1200

The second command prints this:

    Target: 3,000 V across a cow, in both wet and dry ground.

    Energizer  Ground   Output  Current  Lost at the earth
    main       wet     6,756 V   33.5 A              754 V
    main       dry     8,599 V   11.4 A              908 V
    solar      wet     7,915 V    2.8 A               84 V
    solar      dry     8,295 V    1.0 A               88 V

    Paddock  Result  Cow, wet  Cow, dry    Meter  Weakest point
    home     pass     4,503 V   4,234 V  7,570 V  home-ring, 450 m from yards, when dry
    pines    pass     3,160 V   3,753 V  4,080 V  pines at woolshed, when wet
    creek    FAIL     2,744 V   3,626 V  3,493 V  creek at ford, when wet
    terrace  FAIL     2,895 V   2,673 V  7,028 V  terrace at cutting, when dry
    far      FAIL     1,856 V   2,871 V  3,046 V  old-line at totara, when wet
    swamp    FAIL         0 V       0 V      0 V  swamp is dead
    runoff   pass     4,809 V   3,795 V  8,186 V  boundary at trig, when dry
    Passing: 3 of 7 paddocks.

    Dead section  Why
    swamp         behind open switch flood-gate
    willow-row    behind open switch flood-gate

    Each repair by itself. Today the paddocks are 4,727 V short in all.
    Rank  Repair               Cost  Restores  Loses  Still short
       1  spray-creek       $180.00         3      0      3,000 V
       2  heavy-lead-out  $1,100.00         1      0      3,898 V
       3  renew-old-line    $640.00         0      0      4,156 V
       4  shed-stakes       $150.00         0      0      4,257 V
       5  spray-swamp       $140.00         0      0      4,727 V
       6  reset-gate         $25.00         0      1      3,880 V
    Over the budget: big-energizer.

    The best plan within $1,200.00:
      spray-creek  $180.00
      spray-swamp  $140.00
      reset-gate    $25.00
    Total          $345.00
    It restores 4 paddocks: creek, terrace, far, swamp.

    After these repairs:
    Paddock  Result  Cow, wet  Cow, dry    Meter  Weakest point
    home     pass     5,934 V   4,773 V  8,722 V  home-ring, 450 m from yards, when dry
    pines    pass     5,070 V   4,387 V  8,518 V  pines at woolshed, when dry
    creek    pass     4,861 V   4,300 V  8,432 V  creek at ford, when dry
    terrace  pass     4,675 V   3,156 V  8,513 V  terrace at cutting, when dry
    far      pass     3,418 V   3,438 V  5,947 V  old-line at totara, when wet
    swamp    pass     4,827 V   4,871 V  6,820 V  willow-row at drain, when wet
    runoff   pass     4,809 V   3,795 V  8,186 V  boundary at trig, when dry
    Passing: 7 of 7 paddocks.

"Cow" is the volts across her body while she touches the wire, and a paddock passes if that meets the target in both grounds. "Meter" is what a voltmeter reads from the wire to the soil at the weakest point, with no cow there. "Still short" adds up the volts that the failing paddocks would lack.

Without `--budget`, the report ends after the dead sections. Give `-` as the file to read standard input.

The program judges each choice of repairs by solving the farm again. A set that would join two energizers, or short one out, isn't a choice. The option `--tries N` says how many it may try. If the budget allows no more choices than that, it tries them all, and prints "The best plan". Otherwise it searches, prints "The best plan found", and warns that there may be a better one. The default is about 60,000 choices on a farm of 100 runs, which takes up to ten seconds or so.

It exits with 0 after a report, even if paddocks fail, with 1 if it refuses the farm, with 2 for a wrong option or a file that it can't read, and with 3 if it can't write the report.

## Limits
Read these before you rely on a report.

**The fence**
- A run that's in no paddock isn't judged, however weak it is.
- A dead run names only the nearest open switches, so another may need closing too.
- A misspelt post is taken for another post, so a slip can hide a join between two energizers.
- The pulse's peak is treated as a steady circuit, so a wire's inductance and capacitance are left out.
- A run's weakest spot is found by a scan, so it isn't exact. The worst that a hunt for bad cases found was about 1 V too high, on a weedy run of over 4,000 ohms.

**Readings**
- An earth test with no reading on the wires is fitted against guessed weeds. It can be marked `ok` while a paddock passes wrongly, so take a reading on the wires too.
- No reading can be taken on a loop.
- The weeds that you typed still decide how a reading's leak is shared among its runs, and a run that's typed with none stays clear. To find out which run leaks, take a reading further out.
- They also decide how wet compares with dry, unless you read in both. A dry reading of 0 A all but clears the wet weeds too, so take a wet one before you trust a pass.

**Plans**
- A search always finishes a pass over the repairs, so with a thousand on offer it takes minutes.
- "The best plan found" may not be the best there is. On a tight budget it can miss a whole block, as the figures below show.

### How far a search falls short
This was measured on drawn farms with weedy blocks, rival feeds and replacements, and swamps behind switches.

**With money for every repair,** the plan was compared with the one for the same farm with all its spraying in one quote, where nearly always every choice can be tried. Even with `--tries 1`, it restored as many on 1,921 of 1,925 farms, which had from 1 to 12 blocks. With the default `--tries`, it did on the other four too.

**On a tight budget,** it can still miss a whole block. Here it had the default `--tries`, and exactly the price of the best plan that was known, so the true gap may be wider:

| Blocks of 12 to 30 paddocks | Farms | Fell short | By | Worst |
|-|-|-|-|-|
| 1 or 2 | 109 | 11 | 1 to 21 paddocks, typically 5 | 1 restored, where 22 could be |
| 4 to 6 | 44 | 9 | 2 to 10 paddocks, typically 4 | 57 restored, where 67 could be |

On two of those it found no plan at all. So if a block is left dead, try a larger budget as well, to see what it would take.

## The farm file
Each line is one thing, in any order, and `#` starts a comment. Wires meet at posts, which you make by naming them. A pair such as `50/250` is for wet and then dry ground. [examples/dairy.farm](examples/dairy.farm) is a whole farm.

A line is refused if it has an invisible character outside its comment, such as a pasted soft hyphen or zero-width space. That means any that Unicode calls default ignorable, apart from a byte-order mark at the very start of the file.

| Line | Meaning |
|-|-|
| `target 3000` | The volts that a cow has to feel. |
| `cow ohms=500 footing=50/250` | The ohms of her body, and from her hooves to the soil. |
| `energizer main shed rod curve=open:9500,500:8200,100:5200` | Its name, the posts of its live and earth terminals, and its peak volts into each load in ohms. |
| `stake rod ohms=45/160` | An earth stake at a post, and its ohms to the soil. Several can share a post. |
| `run race shed ford metres=1400 ohms-per-km=35 weeds=0.3/0.05` | A section of wire between two posts, or a ring from a post to itself. `weeds` is optional, in amps lost per kilovolt per kilometre (mS/km). A run that leads from the earth terminal is an earth wire. |
| `switch cutout ford bridge open` | A switch between two posts, `open` or `closed`. |
| `paddock flat race footing=80/600` | Its name, and all the runs that fence it. `footing` is optional, and replaces the cow's. |
| `repair spray cost=180 clear race` | A repair on offer. This one takes all the weeds off one or more runs. |
| `repair renew cost=640 rewire race ohms-per-km=11` | New wire for one or more runs. |
| `repair reset cost=25 close cutout` | Closing a switch. |
| `repair earthing cost=150 stake rod ohms=15/50` | Another stake. |
| `repair lead-out cost=1100 run shed ford metres=1500 ohms-per-km=11` | A new run. |
| `repair bigger cost=1900 replace main curve=open:9800,100:7000` | Another energizer in its place. |
| `repair solar cost=850 energizer ford curve=open:8500,500:6000,100:2100 stake=30/90` | A new energizer, with its live terminal at a post that's there today. Its earth terminal is wired only to a stake of its own, which has those ohms. |
| `reading shed ford wet volts=4300 amps=27` | What a fault finder reads at the first post, `wet` or `dry`, with no cow there: whole volts to the soil, and the amps, to a tenth, into the run or closed switch that leads to the second post. |
| `earth-test main wet volts=900` | The whole volts that an energizer loses at its earth. |

Quotes may overlap. A plan may have any rewirings, and pays for each in full. A run that several of them name gets the lowest ohms per km among them. A plan never has two replacements for one energizer.

You may also quote for feeding one block from either of two energizers. Repairs that would together join two energizers, or short one out, are each ranked, but are never all in one plan. With a budget, a warning follows the ranking if building every proposed run and buying every proposed energizer would make such a join, counting those that are over the budget. A farm is refused for a join only if it has one today, or if one repair would make one by itself.

For a block that has wire but no power, you can quote for a new energizer on the spot, beside any new runs to it. A plan may buy several energizers, along with other repairs, but never one that would be joined to another. Until it's bought, a new energizer isn't there: it has no row, makes no section live, and can't be named by `replace` or `earth-test`. A block behind an open switch is still joined to its old energizer, so a quote for a new one there gets the farm refused.

## A visit with readings
Nobody can measure weeds in mS/km, so type a guess, and let a fault finder correct it. [examples/visit.readings](examples/visit.readings) has three lines to add to the farm:

    reading shed yards wet volts=6200 amps=33.5
    reading crossing ford wet volts=4300 amps=27
    earth-test main wet volts=900

With `cat examples/dairy.farm examples/visit.readings | tmp/main -`, this table follows the target:

    Reading           Ground    Volts   Solved    Amps  Solved  Factor  Fit  Scales
    shed to yards     wet     6,200 V  5,965 V  33.5 A  32.2 A   1.234  ok   lead-out, home-ring, race, pines, terrace
    crossing to ford  wet     4,300 V  4,174 V  27.0 A  26.2 A   0.889  ok   creek, old-line
    main earth        wet       900 V    900 V       -       -   1.241  ok   2 stakes

A reading covers its wire, and all that's fed through it today. It multiplies the weeds on those runs by one factor, so that the amps per volt there come closest to what was read. Readings further out in the same ground are settled first, and keep their own runs. An earth test then does the same to the ohms of every stake that's wired to that energizer's earth. A factor is in thousandths, from 0.001 to 1,000. What's scaled in only one ground gets the same factor in the other.

Dead runs, stakes on live posts, proposed runs and stakes, and a new energizer's stake keep their typed figures. The rest of the report, repairs and all, is for the scaled farm, and "Solved" is what that farm gives. A row is `OFF`, and a warning follows the table, if a solved figure misses the one read by more than a tenth, and also by more than 100 V or 1 A. Look for something that the file doesn't have, such as a rusty joint.

No reading can be on a loop, since the fence beyond it is fed another way too. A loop that's wholly beyond a reading is fine. The farm is also refused if a reading has no wire, is on a dead or an earth wire, faces toward the energizer, or repeats another in the same ground.

## What's proved, and what's tested
### Proved
These rules are proved for every farm, once its file has been read. They're about the farm as it's typed, and they don't rule out a crash.

**Wiring**
- A farm is refused if it has a join today, or if any one repair would make one by itself. A join is any chain of runs or switches, open or closed, between two energizers, or between one energizer's two terminals. The command then exits with 1, and writes no report.
- Every other farm gets a report, unless one of its readings is refused.
- The list of dead sections has each run that's cut off from every energizer once, and no other run. Naming the switch that it's behind is only tested.

**Readings**
- Apart from the readings' table and its warning, the whole report is made from one scaled farm, which has no readings. It differs from the typed farm only in the weeds of today's runs and the ohms of today's stakes. A farm without readings isn't changed, and gets no table. What's said below is about the scaled farm.
- Each reading and earth test gets a row, with what was read. It's marked `OFF` exactly when a solved figure misses by more than a tenth, and also by more than 100 V or 1 A. The solved figures are only tested.
- The order of the readings changes no factor, and nothing in the scaled farm.

**Paddocks**
- A paddock's "Cow, wet" is the lowest that was found on any of its runs, in wet ground and with its own wet footing, and likewise for "Cow, dry". It passes exactly when both meet the target. The volts themselves, and finding a run's weakest spot, are only tested.
- A paddock never passes unless every one of its runs is connected to an energizer's live terminal.

**Repairs**
- A choice of repairs clears, rewires, closes, replaces or adds all that its repairs name, and changes nothing else. A rewired run gets the lowest ohms per km of the repairs that name it, whatever their order in the file.
- A new energizer and its stake are added just when their repair is chosen. It counts as any other energizer does when a farm is refused, or a plan ruled out, for a join.
- With a budget, the report has a warning just when all the quotes together, whatever they cost, would make a join.
- The ranking has each repair that's within the budget once, with the figures from solving the farm with just that repair. They go by fewest paddocks lost, most restored, least shortfall and least cost. The list of those over the budget has all the others, and only those.
- Every choice of repairs is tried if the budget allows no more than `--tries` of them. Otherwise the plan comes from a search.
- When every choice is tried, the plan is within the budget, has no repair twice, makes no join, and loses no paddock that passes today.
- That plan is also the best: no other choice that keeps those rules restores more paddocks, or as many for less. Ties go to the fewest repairs, and then to the least shortfall. The proof leaves out sets in which one repair would undo another. Only two replacements for one energizer do that, but that part is only tested.

A plan from a search is checked on every call: if it were over the budget, had a repair twice, made a join or lost a paddock, the program would crash and not print it.

### Only tested
- The volts are compared with circuits worked by hand, and with a slow model of the whole farm on generated fences.
- A run's weakest spot is compared with a walk along thousands of generated runs, on energizer curves of any steepness.
- Tests check which readings are refused, what each one scales, that its factor is the closest, and that the report is the one you'd get by typing the scaled figures in. They compare generated visits with a model that cuts each wire to see what it feeds, and types each scaled farm out afresh.
- Tests check that a quoted energizer changes nothing in today's report, that nothing else is wired to its earth, and that once it's bought, every paddock gets what it would if the energizer and its stake were typed in. They compare the two farms on generated blocks, with the quotes in either order.
- A search's plan is compared with trying every choice on small farms, and with mending everything from the shed outwards on larger ones. To check that a rival quote costs no block, it's given money for every repair on generated farms, and compared with the most that any choice of their quotes restores.
- Tests check which of its two wordings the warning of a join has, and the energizers and the route that it or a refusal names.
- Tests check that nothing is bought if it would restore no paddock.
- Reading the file and the command line is only tested, and that includes refusing invisible characters.
- The proofs stop at the lists and figures that the report is made from. Putting those into words and tables is only tested, such as printing "The best plan" only when every choice was tried.

## How it works
The deep soil is one conductor, and all of the ground's resistance is at the stakes, the weeds and the hooves. Weeds leak evenly along a run. Between the points of an energizer's curve, volts fall in a straight line as amps rise. Beyond them, the energizer gives no more volts than at the lightest load, and no more amps than at the heaviest.

To find a run's weakest spot, it first finds where a cow would load the energizer to each point of its curve, since her shock can change sharply there. It then scans each stretch between those spots, and closes in on every dip.

To find a factor, it solves the part of the fence that the reading scales about twenty times, halving the range each time.

A search goes both up from no repairs, and down from those that would be best with money for everything. To find those, it takes all the quoted clearing of live wire as done, since that never lowers a voltage, and weighs the feeds, replacements, switches and other repairs together. It tries every set of them if that fits in about a quarter of the tries. Otherwise it changes them one or a few at a time, until nothing helps or those tries run out. If there are tries to spare, it also goes down from as many repairs as can be bought together.

## Working on it
Run `stet prove` for the proofs, and `stet test --scripts` for the tests. [NOTES.md](NOTES.md) has the rules that must always hold. Start reading at `answer` in src/main.stet.

A module's own tests are beside it. Tests of the whole report are in src/end_to_end/, by topic, and the slow models are in src/models/. The farms that several files use are in src/sample_farms.tests. The scripts in test/ run the built program.
