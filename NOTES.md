# Notes

## Rules that must always hold
1. A join is never let through. A join is any chain of runs or switches, open or closed, between two energizers or between one energizer's two terminals, and a shared earth is one too. A farm is refused if it has one today, or if any one repair would make one by itself, whatever it costs, and with or without a budget. No plan makes one, whether or not it was searched for. Given a budget, the report warns whenever all the quotes together would make one.
2. A paddock passes only if its weakest point meets the target in both wet and dry ground. The target is what the cow feels, and not what a meter reads.
3. The volts reported are what a cow would get from the real circuit, with the weeds, the earth stakes and the energizer's sag all counted, at the worst spot on the wire.
4. Every section behind an open switch is listed as dead, once, and no live section is.
5. A plan never costs more than the budget, and never gives up a paddock that passes today, even to restore several. When the report calls it the best, no set of repairs that keeps those rules and makes no join restores more paddocks, or as many for less.
6. With money for every repair, adding a rival quote for a feed or an energizer doesn't cost a block of paddocks.
7. Once it's bought, a new energizer gives every paddock exactly what the same energizer and stake would give if they were typed into the farm. Until then, it isn't there.
8. Apart from the readings' table and its warning, the report is exactly that for the same farm with the scaled figures typed in and no readings. Repairs never change a factor.
9. No row is marked `ok` if a solved figure, as shown, misses the one read by more than a tenth of it and also by more than 100 V or 1 A.
10. The order of the readings never changes a factor, and the order of the repairs never changes the fence that a set of them gives.

## Other rules
- Names match whatever their case, and however a macron was typed. Each kind of thing has its own names.
- A line, and any comment on it, ends at LF, CR LF, a bare CR or any other of Unicode's line breaks.
- A measurement is from 0.000001 to 1e12, so that the arithmetic can't overflow. Weeds, footing and a reading's amps may also be 0. A scaled figure may fall outside that range, and is used as it is.
- A curve that gives more volts into a heavier load is refused as a typo. One that gives fewer amps into a heavier load is accepted, however steeply it falls.
- A repair can only name posts, runs, switches and energizers that are there today. A farm needs an energizer today, and a quote for one doesn't count.
- Volts are shown and judged rounded down to a whole volt, after a microvolt's allowance for rounding error.
- A paddock with a dead run, or with an earth wire among its runs, reads 0 V and fails.
- An energizer with no earth stake gives no shock. A stake on a live post is a leak to the soil.
- A refusal or a warning traces one join. It names today's energizers before quoted ones, and those in the file's order, and calls what's quoted by its repair's name, as in "solar (proposed)". A refusal traces today's join, or else that of the first repair that makes one by itself. The warning traces the one that the proposed runs make alone, if they make one. There's one warning at most, and none without a budget. It follows the ranking and any "Over the budget" line.
- A rewired run gets its new wire even if that's worse than the old.
- A paddock's shortfall is in its worse ground.
- `--tries` does nothing without `--budget`.
- A factor is fitted to the unrounded figures. Two factors are equally close if what was read is halfway between them, to within a millionth of the gap. If no factor makes a difference, it's 1.
- A reading's "Scales" includes runs that have no weeds. An earth test of an energizer with no stake says "0 stakes".
- A join is refused before any reading is held against the wiring, and then the first bad reading in the file is the one named. A reading on a loop is refused for the loop, whichever way it faces. A ring, and two wires between the same posts, are loops.
