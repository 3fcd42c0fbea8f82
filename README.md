# Voltage Along a Farm Fence

`fence` says why the far paddock's fence has no bite. It solves the live wires and the return through the soil, reports what a cow would feel at each paddock's weakest point, and picks the repairs that restore the most paddocks within a budget.

    stet build                                    # writes the program to tmp/main
    tmp/main examples/dairy.farm                  # the fence as it is
    tmp/main examples/dairy.farm --budget 1200    # and what to spend $1,200 on

Part of what the last one prints:

    Paddock  Result  Cow, wet  Cow, dry    Meter  Weakest point
    home     pass     4,503 V   4,234 V  7,570 V  home-ring, 450 m from yards, when dry
    terrace  FAIL     2,895 V   2,673 V  7,028 V  terrace at cutting, when dry
    far      FAIL     1,856 V   2,871 V  3,046 V  old-line at totara, when wet
    swamp    FAIL         0 V       0 V      0 V  swamp is dead

    The best plan within $1,200.00:
      spray-creek  $180.00
      spray-swamp  $140.00
      reset-gate    $25.00
    Total          $345.00
    It restores 4 paddocks: creek, terrace, far, swamp.

"Cow" is the volts across her body while she touches the wire. "Meter" is what a voltmeter reads from the wire to the soil at the weakest point, with no cow there.

It exits with 0 after a report, even if paddocks fail, with 1 if it refuses the farm, and with 2 for a wrong option or a file that it can't read. Give `-` as the file to read standard input.

## The farm file
Each line is one thing, in any order, and `#` starts a comment. Wires meet at posts, which you make by naming them. A pair such as `50/250` is for wet and then dry ground. [examples/dairy.farm](examples/dairy.farm) is a whole farm.

| Line | Meaning |
|-|-|
| `target 3000` | The volts that a cow has to feel. |
| `cow ohms=500 footing=50/250` | The ohms of her body, and from her hooves to the soil. |
| `energizer main shed rod curve=open:9500,500:8200,100:5200` | Its name, the posts of its live and earth terminals, and its peak volts into each load in ohms. |
| `stake rod ohms=45/160` | An earth stake at a post, and its ohms to the soil. Several can share a post. |
| `run race shed ford metres=1400 ohms-per-km=35 weeds=0.3/0.05` | A section of wire between two posts, or a ring from a post to itself. `weeds` is optional, in amps lost per kilovolt per kilometre (mS/km). A run that leads from the earth terminal is an earth wire. |
| `switch cutout ford bridge open` | A switch between two posts, `open` or `closed`. |
| `paddock flat race footing=80/600` | Its name, and all the runs that fence it. `footing` is optional, and replaces the cow's. |
| `repair spray cost=180 clear race` | A repair on offer. This one takes all the weeds off one or more runs. |
| `repair renew cost=640 rewire race ohms-per-km=11` | New wire for one or more runs. |
| `repair reset cost=25 close cutout` | Closing a switch. |
| `repair earthing cost=150 stake rod ohms=15/50` | Another stake. |
| `repair lead-out cost=1100 run shed ford metres=1500 ohms-per-km=11` | A new run. |
| `repair bigger cost=1900 replace main curve=open:9800,100:7000` | Another energizer in its place. |

A plan never has two new wires for one run, or two replacements for one energizer.

## How it works
The pulse's peak is treated as a steady circuit, so a wire's inductance and capacitance are left out. The deep soil is one conductor, and all of the ground's resistance is at the stakes, the weeds and the hooves. Weeds leak evenly along a run. Between the curve's points, volts fall in a straight line as amps rise. Beyond them, the energizer gives no more volts than at the lightest load, and no more amps than at the heaviest.

Each choice of repairs is judged by solving the farm again. If the budget allows no more than `--tries` choices, it tries them all, and prints "The best plan". Otherwise it searches, prints "The best plan found", and warns that there may be a better one. By default that's about 60,000 choices on a farm of 100 runs, and takes up to ten seconds or so. A search always finishes a pass over the repairs, so with a thousand on offer it takes minutes.

## What's proved, and what's tested
These are proved for every farm, once its file has been read:
- A farm is surveyed if and only if no runs or switches, open or closed, join two energizers or an energizer's own two terminals.
- The list of dead sections has each run that's cut off from every energizer once, and no other run.
- A paddock passes exactly when the weakest reading on each of its runs meets the target in both wet and dry ground. Working out those readings is only tested.
- A plan is within the budget, has no repair twice, and leaves every paddock that passes today passing.
- When every choice was tried, no other that's within the budget and loses no paddock restores more paddocks, or as many for less. What each repair does to the fence, and which repairs are alternatives, is only tested.

The rest is only tested:
- The volts, and the search along a run for its weakest spot. They're compared with circuits worked by hand, and with a slow model of the whole farm on generated fences.
- The search among too many choices, which is compared with trying them all.
- Reading the file, refusing a proposed run between energizers when no plan tries it, naming the switch that a dead section is behind, the ranking, and the printed report.
