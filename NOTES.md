# Notes

## Open questions
- **Does an open switch between two energizers join them?** The spec refuses "any wiring" that does. One flick of that switch would join them, so it's refused. So are a shared earth, and a new run that a repair proposes between them. A paddock with a changeover switch has to be entered on one energizer's side.
- **May the adviser quote for feeding one dead block from either of two energizers?** Buying both runs would join them, so the whole farm is refused, even with no budget, and one quote has to be left out. The alternative is to report on the farm, and never put both in a plan.
- **May a plan have two rewirings that share a run, if their wires differ?** It never does, so "The best plan" can leave a paddock failing that both together would restore. Quoting the shared run by itself avoids that. The alternative is to allow both, and give the shared run the better wire.
- **May a plan give up one paddock to restore two?** Closing a switch onto weeds can drag down a paddock that holds stock today. The plan never does that, though the ranking shows such a repair and what it loses.
- **Is the target what a meter reads, or what the cow feels?** It's what she feels: the volts across her body while she loads the fence. That's lower than a meter's reading, so the report gives both.

## Rules that must always hold
1. Wiring that joins two energizers is always refused.
2. A paddock passes only if its weakest point meets the target in both wet and dry ground.
3. The volts reported are what a cow would get from the real circuit, with the weeds, the earth stakes and the energizer's sag all counted, at the worst spot on the wire.
4. Every section behind an open switch is listed as dead, once, and no live section is.
5. The plan never costs more than the budget, and never loses a paddock that passes today.
6. When the report calls a plan the best, nothing within the budget restores more paddocks, or as many for less.

## Other rules
- Names match whatever their case, and however a macron was typed. Each kind of thing has its own names.
- A line, and any comment on it, ends at LF, CR LF, a bare CR or any other of Unicode's line breaks.
- A measurement is from 0.000001 to 1e12, so that the arithmetic can't overflow. Weeds and footing may also be 0.
- A curve that gives more volts into a heavier load is refused as a typo. One that gives fewer amps into a heavier load is accepted, however steeply it falls.
- Wiring that joins an energizer's live terminal to its own earth is refused too.
- Volts are shown and judged rounded down to a whole volt, after a microvolt's allowance for rounding error.
- A paddock with a dead run, or with an earth wire among its runs, reads 0 V and fails.
- An energizer with no earth stake gives no shock. A stake on a live post is a leak to the soil.
- A repair can only name posts, runs and switches that are there today. Proposed runs are checked for joins all together, with or without a budget.
- The ranking has the repairs that lose fewest paddocks first, and then goes by most restored, least shortfall and least cost. A paddock's shortfall is in its worse ground.
- Of plans that restore as many paddocks for the same cost, the one with fewest repairs wins, and then the one that leaves least shortfall. Nothing is bought if it would restore no paddock.
