# Reviews

## 2027-01-08, at 85bd91c
One bug, in the search for a plan.

### Bug: with money for every repair, a search restores no paddock where it could restore 40
An outlying block has 40 weedy paddocks and no power. The quotes are for a new run, a small solar unit, spraying each paddock, and closing the switch to a swamp. All of them together cost $5,075. Save this as block.sh, and run `sh block.sh | tmp/main - --budget 10000`:

```sh
cat <<'E'
target 3000
cow ohms=500 footing=50/250
energizer main shed rod curve=open:9500,500:8200,100:5200,50:3300
stake rod ohms=15/50
run home shed yards metres=1500 ohms-per-km=35 weeds=0.2/0.04
paddock home home
switch gate a1 s0 open
run swamp s0 s1 metres=1500 ohms-per-km=35 weeds=30/5
paddock swamp swamp
repair gate cost=25 close gate
repair feed cost=600 run yards a0 metres=500 ohms-per-km=35
repair solar cost=450 energizer a0 curve=open:6000,500:3000,100:900 stake=30/90
E
for i in $(seq 40); do
  echo "run r$i a$((i-1)) a$i metres=300 ohms-per-km=35 weeds=10/2"
  echo "paddock k$i r$i"
  echo "repair spray$i cost=100 clear r$i"
done
```

- **The right answer** restores 40 paddocks: `feed` and the 40 sprays cost $4,600, and lose none. The program itself finds that plan if the `solar` quote or the `gate` quote is left out, or if the sprays are one quote for $4,000. SPEC.md asks for the repairs that restore the most paddocks. The owner accepted that a search can fall short on a tight budget, but this one covers everything.
- **The program** prints "No plan that was tried within $10,000.00 restores a paddock without losing another." It does add that a better plan may have been missed, and says to raise `--tries`. But `--tries 2000000`, 15 times the default, gives the same answer after 28 s.
- It takes a large, weedy block. With 35 paddocks, or with `weeds=6/1`, the search restores the whole block, as it did on dozens of other farms with overlapping quotes.

### For the owner to decide
Each of these follows the rules as written, and could still hurt a user. The lines are added to examples/dairy.farm.
1. **Should a post that's named only once be pointed out?** A misspelt post is a new post, so a slip can hide a join. `run link trig totara metres=100 ohms-per-km=35` is refused for joining main and solar. With `tōtara`, the farm gets its usual report, and nothing mentions `link`. A pasted soft hyphen or zero-width space in the name hides a join too, and can't be seen.
2. **Should the warning count quoted energizers?** This is the open question in NOTES.md. With a dead gully, an $850 energizer for it, a $2,000 run to it and a budget of $1,200, the plan buys the energizer. The run is only listed as over the budget, though building it next year would join two energizers.
3. **Should a quote for an energizer behind an open switch cost the whole report?** The swamp has wire and no power, but `repair sun cost=850 energizer willows curve=open:8500,500:6000,100:2100 stake=30/90` gets the farm refused, even with no budget. No repair can take the switch out.
4. **Should a reading say when it covers a run that's typed with no weeds?** Leave `weeds=6/1` off `creek`, and add `reading shed yards wet volts=6200 amps=33.5`. The row is `ok` and lists `creek` under "Scales", but its leak goes to the other runs, and the creek paddock passes at 3,062 V. In the example it fails, at 2,744 V.

Already settled by the owner: `reading crossing ford dry volts=8800 amps=0` is `ok`, and takes the example from 3 paddocks passing to 6.

### What else was tried, and found right
- 1,500 drawn farms, with loops, switches, earth wires, stakes on live posts and every kind of repair, against a separate model that solves the circuit with the cow in it. The volts agreed to within 2 V, before and after the plan, and so did the refusals and the dead lists. Each plan was the best of all sets of repairs typed out, and 312 of them bought an energizer.
- 2,735 visits, with 12,369 readings and earth tests made from known weeds and stakes. The weeds' factors came back, the earth tests were matched, and each report was the one for the scaled figures typed in.
- About 8,000 farms with measurements, curves and costs at their limits. None crashed, or printed a negative figure or a NaN.
- 1,954 searches with only `--tries 100`, against trying every choice. 17 restored fewer paddocks, by one or two.
- Bad energizer quotes, naming an unbought energizer, odd costs and amps, a budget that just covers the plan and one a cent short, the farm twice, a folder, and the report piped back in.
- A file that's cut short in the middle of a line gets a report on what's left, if that line still reads. A byte-order mark on the second of two files joined by `cat` is refused with its line number.
- Planning on a grid of paddocks took 9 s with 84 runs, and 18 s with 264, each with a quote for every run.
