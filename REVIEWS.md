# Reviews

## 2027-01-08, at 85bd91c
One bug, in the search for a plan.

### Bug: with money for every repair, a search restores no paddock where it could restore 40
An outlying block has 40 weedy paddocks and no power. The quotes are for a new run, a small solar unit, spraying each paddock, and closing the switch to a swamp. All of them together cost $5,075. Save this as block.sh, and run `sh block.sh | tmp/main - --budget 10000`:

```sh
cat <<'E'
target 3000
cow ohms=500 footing=50/250
energizer main shed rod curve=open:9500,500:8200,100:5200,50:3300
stake rod ohms=15/50
run home shed yards metres=1500 ohms-per-km=35 weeds=0.2/0.04
paddock home home
switch gate a1 s0 open
run swamp s0 s1 metres=1500 ohms-per-km=35 weeds=30/5
paddock swamp swamp
repair gate cost=25 close gate
repair feed cost=600 run yards a0 metres=500 ohms-per-km=35
repair solar cost=450 energizer a0 curve=open:6000,500:3000,100:900 stake=30/90
E
for i in $(seq 40); do
  echo "run r$i a$((i-1)) a$i metres=300 ohms-per-km=35 weeds=10/2"
  echo "paddock k$i r$i"
  echo "repair spray$i cost=100 clear r$i"
done
```

- **The right answer** restores 40 paddocks: `feed` and the 40 sprays cost $4,600, and lose none. The program itself finds that plan if the `solar` quote or the `gate` quote is left out, or if the sprays are one quote for $4,000. SPEC.md asks for the repairs that restore the most paddocks. The owner accepted that a search can fall short on a tight budget, but this one covers everything.
- **The program** prints "No plan that was tried within $10,000.00 restores a paddock without losing another." It does add that a better plan may have been missed, and says to raise `--tries`. But `--tries 2000000`, 15 times the default, gives the same answer after 28 s.
- It takes a large, weedy block. With 35 paddocks, or with `weeds=6/1`, the search restores the whole block, as it did on dozens of other farms with overlapping quotes.

### For the owner to decide
Each of these follows the rules as written, and could still hurt a user. The lines are added to examples/dairy.farm.
1. **Should a post that's named only once be pointed out?** A misspelt post is a new post, so a slip can hide a join. `run link trig totara metres=100 ohms-per-km=35` is refused for joining main and solar. With `tōtara`, the farm gets its usual report, and nothing mentions `link`. A pasted soft hyphen or zero-width space in the name hides a join too, and can't be seen.
2. **Should the warning count quoted energizers?** This is the open question in NOTES.md. With a dead gully, an $850 energizer for it, a $2,000 run to it and a budget of $1,200, the plan buys the energizer. The run is only listed as over the budget, though building it next year would join two energizers.
3. **Should a quote for an energizer behind an open switch cost the whole report?** The swamp has wire and no power, but `repair sun cost=850 energizer willows curve=open:8500,500:6000,100:2100 stake=30/90` gets the farm refused, even with no budget. No repair can take the switch out.
4. **Should a reading say when it covers a run that's typed with no weeds?** Leave `weeds=6/1` off `creek`, and add `reading shed yards wet volts=6200 amps=33.5`. The row is `ok` and lists `creek` under "Scales", but its leak goes to the other runs, and the creek paddock passes at 3,062 V. In the example it fails, at 2,744 V.

Already settled by the owner: `reading crossing ford dry volts=8800 amps=0` is `ok`, and takes the example from 3 paddocks passing to 6.

### What else was tried, and found right
- 1,500 drawn farms, with loops, switches, earth wires, stakes on live posts and every kind of repair, against a separate model that solves the circuit with the cow in it. The volts agreed to within 2 V, before and after the plan, and so did the refusals and the dead lists. Each plan was the best of all sets of repairs typed out, and 312 of them bought an energizer.
- 2,735 visits, with 12,369 readings and earth tests made from known weeds and stakes. The weeds' factors came back, the earth tests were matched, and each report was the one for the scaled figures typed in.
- About 8,000 farms with measurements, curves and costs at their limits. None crashed, or printed a negative figure or a NaN.
- 1,954 searches with only `--tries 100`, against trying every choice. 17 restored fewer paddocks, by one or two.
- Bad energizer quotes, naming an unbought energizer, odd costs and amps, a budget that just covers the plan and one a cent short, the farm twice, a folder, and the report piped back in.
- A file that's cut short in the middle of a line gets a report on what's left, if that line still reads. A byte-order mark on the second of two files joined by `cat` is refused with its line number.
- Planning on a grid of paddocks took 9 s with 84 runs, and 18 s with 264, each with a quote for every run.

## 2027-01-09, at 2bc2a36
Two more bugs in the search for a plan, and none elsewhere. Neither needs a quote for a new energizer, as the one above does, so a cure for that one should be tried on these too. In both, the budget covers every quote, and the report does say that a better plan may have been missed.

The bug above is still there, and it's wider than it looked. I drew 1,125 farms with weedy blocks of 8 to 30 paddocks, where a dead block had quotes for both a new run and an energizer. With money for everything, about one in nine got a plan that restored too few, often by 20 paddocks or more.

### Bug 1: with a quote for feeding a block from each energizer, a search restores no paddock where it could restore 18
All the quotes together cost $3,725. Save this as gully.sh, and run `sh gully.sh | tmp/main - --budget 10000`:

```sh
cat <<'E'
target 4000
cow ohms=500 footing=50/250
energizer main shed rod curve=open:9500,500:8200,100:5200,50:3300
stake rod ohms=15/50
run home shed yards metres=1500 ohms-per-km=35 weeds=0.2/0.04
paddock home home
energizer solar hut peg curve=open:8500,500:6000,100:2100
stake peg ohms=15/50
run boundary hut trig metres=1200 ohms-per-km=35 weeds=0.3/0.1
paddock runoff boundary
switch gate yards s0 open
run swamp s0 s1 metres=1500 ohms-per-km=35 weeds=30/5
paddock swamp swamp
repair gate cost=25 close gate
repair from-shed cost=1100 run yards a0 metres=1500 ohms-per-km=35
repair from-hut cost=800 run trig a0 metres=1500 ohms-per-km=35
E
for i in $(seq 18); do
  echo "run r$i a$((i-1)) a$i metres=300 ohms-per-km=35 weeds=10/2"
  echo "paddock k$i r$i"
  echo "repair spray$i cost=100 clear r$i"
done
```

- **The right answer** is `from-shed` and the 18 sprays, which restore 18 paddocks for $2,900. The program gives that as "The best plan" with `--tries 2000000`, when it tries every choice. README.md invites these two quotes, and SPEC.md asks for the repairs that restore the most paddocks.
- **The program** prints "No plan that was tried within $10,000.00 restores a paddock without losing another." It finds the plan if the `from-hut` quote or the `gate` quote is left out. With `target 3000`, it restores all 18.

### Bug 2: a quote for a dearer but weaker energizer takes the plan from 18 paddocks to 1
All the quotes together cost $4,725. Save this as swap.sh, and run `sh swap.sh | tmp/main - --budget 10000`:

```sh
cat <<'E'
target 4500
cow ohms=500 footing=50/250
energizer main shed rod curve=open:7000,500:4500,100:1500
stake rod ohms=15/50
run home shed yards metres=1500 ohms-per-km=35 weeds=0.2/0.04
paddock home home
switch gate yards a0 open
repair gate cost=25 close gate
repair mains cost=1200 replace main curve=open:9800,500:9000,100:7000,50:5200
repair solar cost=1500 replace main curve=open:8500,500:6000,100:2100
E
for i in $(seq 20); do
  echo "run r$i a$((i-1)) a$i metres=300 ohms-per-km=35 weeds=20/4"
  echo "paddock k$i r$i"
  echo "repair spray$i cost=100 clear r$i"
done
```

- **The right answer** is `gate`, `mains` and the 20 sprays, which restore 18 paddocks for $3,225. The program gives that as "The best plan" with `--tries 7000000`, which takes 25 s and 2.6 GB.
- **The program** buys `mains` alone, and restores 1 paddock. It finds the right plan if the `solar` quote is left out, or if it costs $1,100, though neither plan buys it. This one is rare: it turned up just twice among the drawn farms, both times with a target of 4,500 V or more.

### For the owner to decide
Each of these follows the rules as written, and could still hurt a user. They start from examples/dairy.farm.
1. **Should an earth test with no reading on the wires get a warning?** It's fitted against the guessed weeds, so it can be `ok` when the stakes come out wrong. Say that both of main's stakes are really `270/960`, and the creek's weeds `1/0.2`. Then `home` fails at 2,891 V, and main loses 2,230 V wet and 2,348 V dry. Add those two earth tests to the example as it's typed: both rows are `ok`, and `home` passes at 3,208 V. README.md's limits don't mention this.
2. **Should a dead section name every open switch on the way to it?** Add `switch pump-gate drain pump open` and `run pump pump bore metres=300 ohms-per-km=35`. The run is "behind open switch pump-gate", but closing that does nothing until `flood-gate` is closed too.
3. **Should a live run that's in no paddock be pointed out?** Leave out `paddock far old-line`, and the report never mentions the farm's weakest live run. With no paddock lines at all, a budget gets "No paddock needs restoring."
4. **Is a large miss on a tight budget still acceptable?** On 2,497 drawn farms, I gave the search exactly the price of a known plan. It did worse on 65, and on one it restored 36 paddocks where 55 could be had for the same money.

### What else was tried, and found right
- 4,000 drawn farms, with loops, switches, weedy earth wires and curves of up to seven points, against a separate model. This time I checked the energizers' table, the place and the "Meter" of 10,030 weakest points, the switches named for 2,042 dead runs, and whether and why each of 7,972 readings was refused. Shuffling a farm's lines changed no paddock's result or "Cow" volts.
- 5,984 rows of the ranking, against typing each repair into the farm.
- 50,000 runs as a star, as a ring, as one paddock, with a reading on each, and behind a chain of open switches, and 5,000 energizers with earth tests. Each took under a second.
- Planning with 100 runs took 1 to 7 s, even with loops, a curve of 100 points, or quotes that are free or all one price. With a quote or so for every run, 500 runs took 30 s, and 1,000 took four and a half minutes, as README.md warns.
- Odd budgets and options, a link, a loop of links, a pipe, an empty file, UTF-16 and Latin-1 text, a closed input or output, and a full disk. Each got a report, or the exit code that README.md gives.
