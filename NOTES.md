# Notes

## Open questions
None.

## Rules that must always hold
1. A farm whose wiring joins two energizers today is always refused. An open switch joins them, and so does a shared earth.
2. A paddock passes only if its weakest point meets the target in both wet and dry ground. The target is what the cow feels, and not what a meter reads.
3. The volts reported are what a cow would get from the real circuit, with the weeds, the earth stakes and the energizer's sag all counted, at the worst spot on the wire.
4. Every section behind an open switch is listed as dead, once, and no live section is.
5. The plan never costs more than the budget, and never gives up a paddock that passes today, even to restore several.
6. No plan, searched for or not, would join two energizers or short one out.
7. When the report calls a plan the best, no safe set of repairs within the budget that loses no paddock restores more paddocks, or as many for less.
8. The order of the repairs in the file never changes the fence that a set of them gives.
9. Apart from the readings' table and its warning, the report is exactly that for the same farm with the scaled figures typed in and no readings. Repairs never change a factor.
10. No row is marked `ok` if a solved figure, as shown, misses the one read by more than a tenth of it and also by more than 100 V or 1 A.
11. The order of the readings never changes a factor.
12. Once it's bought, a new energizer gives every paddock exactly what the same energizer and stake would give if they were typed into the farm. Until then, it isn't there.
13. With money for every repair, adding a rival quote for a feed or an energizer doesn't cost a block of paddocks.
14. Given a budget, the report warns whenever the quotes, all taken together, would join two energizers.

## Other rules
- Names match whatever their case, and however a macron was typed. Each kind of thing has its own names.
- A line, and any comment on it, ends at LF, CR LF, a bare CR or any other of Unicode's line breaks.
- A measurement is from 0.000001 to 1e12, so that the arithmetic can't overflow. Weeds, footing and a reading's amps may also be 0. A scaled figure may fall outside that range, and is used as it is.
- A curve that gives more volts into a heavier load is refused as a typo. One that gives fewer amps into a heavier load is accepted, however steeply it falls.
- Joining an energizer's live terminal to its own earth counts as a join, wherever joining two energizers does.
- Volts are shown and judged rounded down to a whole volt, after a microvolt's allowance for rounding error.
- A paddock with a dead run, or with an earth wire among its runs, reads 0 V and fails.
- An energizer with no earth stake gives no shock. A stake on a live post is a leak to the soil.
- A repair can only name posts, runs, switches and energizers that are there today. A farm needs an energizer today, and a quote for one doesn't count.
- A farm is also refused if any one repair would make a join by itself, whatever it costs, and with or without a budget. The message traces the join that the first such repair makes.
- So a quote for a new energizer gets the farm refused if its post is wired to either terminal of one of today's, even through an open switch. The message calls it by its repair's name, as in "solar (proposed)".
- Repairs that only make a join together are each ranked as usual. A set that makes a join isn't a choice, so it doesn't count toward `--tries`.
- The warning of a join follows the ranking and any "Over the budget" line. There's one at most, and none without a budget. If the proposed runs alone make a join, it's about that one. It traces a join as a refusal does, naming today's energizers before quoted ones, and those in the file's order.
- Any rewirings may be bought together, and each is paid for in full. A run gets the lowest ohms per km of those that name it, even if that's worse than its old wire. Two replacements for one energizer are never in one plan.
- The ranking has the repairs that lose fewest paddocks first, and then goes by most restored, least shortfall and least cost. A paddock's shortfall is in its worse ground.
- Of plans that restore as many paddocks for the same cost, the one with fewest repairs wins, and then the one that leaves least shortfall. Nothing is bought if it would restore no paddock.
- `--tries` does nothing without `--budget`.
- A factor is fitted to the unrounded figures. Two factors are equally close if what was read is halfway between them, to within a millionth of the gap. If no factor makes a difference, it's 1.
- A dry reading of 0 A carries its factor over to the wet weeds, as any other does, unless they have a reading of their own.
- A reading's "Scales" includes runs that have no weeds. An earth test of an energizer with no stake says "0 stakes".
- A join is refused before any reading is held against the wiring, and then the first bad reading in the file is the one named. A reading on a loop is refused for the loop, whichever way it faces. A ring, and two wires between the same posts, are loops.
