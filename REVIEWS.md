# Reviews

## 2027-01-09, at 0fd2d52
One bug was found. No run broke a rule or a bound, and nothing panicked.

### Bug: a safe chain is called `safe no`, on a processor that's far from full
With no options, and times in microseconds:

```text
processor p
chain scan period 10000000
  stage s on p cost 8000000
chain map period 100000000 deadline 15000000
  stage s on p cost 1996000
chain log period 5000 deadline 20000000
  stage s on p cost 1
```

**The right answer** for `log` is a bound of 9996001 and `safe yes`, with guards and without. At worst it waits for one round of each of the others, 8,000,000 + 1,996,000 ticks, and then runs for 1. A textbook search of every round agrees, and so does the run's own `worst`. NOTES.md allows a looser bound only on a processor that's very nearly full, or among thousands of stages. This is three stages at 82.1%.

**The program** prints a bound of 50516567 and `safe no`, in both columns. If `map` is made *costlier*, at 2000000, the bound falls to 18000001 and `log` is `safe yes`. At 1990000 it's exact too.

It also happens at 55.1%. Give `scan` period 20000000 and cost 10000000, `map` period 200000000, deadline 20000000 and cost 9996000, and `log` deadline 30000000. The bound should be 19996001 and `yes`, and is 39425810 and `no`. It's rare: it first showed in 2 of 230,000 drawn workloads, in the bound without guards at 90% load.

### For the owner to decide
None of these is counted as a bug. From 4 on, they can only make a bound too large, or cost time.

1. **A one-stage chain can't be given a useful share** (the open question in NOTES.md). Take two one-stage chains on one processor, with deadlines 30 and 31. `share 29` on the second is refused with exit 2, and so is `share 32` on the first. The only way to swap them is still to misstate a deadline, which the ticket set out to end.
2. **A large share can make the rest of its chain the most urgent work there is.** Below, `write` is left a share of 0, and goes ahead of `brake`, which is then late in all 1,000 rounds. No given share can beat 0. With `share 80` both chains are safe. The report shows the 0, with no warning.
   ```text
   processor p
   processor q
   chain stop period 100 deadline 10 offset 5
     stage brake on p cost 2
   chain log period 100
     stage read on q cost 5 share 100
     stage write on p cost 40
   ```
3. **An idle moment can have no length.** A guard is dropped if its processor finishes its work at the tick when more arrives. In one trace, a stage with period 3 was released at 202 and 203, with no unused tick between. The bounds allow for this.
4. **A chain that uses one processor several times gets a very loose bound.** A lone chain with period 100, and stages costing 30, 25 and 20 on one processor, always takes 75. It's `safe no`, with a bound of 140 with guards and 810 without, which also overstates what guards gain.
5. **The looser formula can be far looser.** At loads from 98.5% to 100%, with ten stages or fewer, it gave up to 117 times the exact bound. The report doesn't mark such a bound.
6. **Without guards, `none` may only mean that the search gave up.** Seven of 61,000 small workloads got it where the bounds settle after 352 to 1,122 passes. One had seven stages at 71% load.
7. **A starved stage counts at its full rate.** A chain below one got `none` and `safe no`, although its worst delay was 11 ticks of 1,000.
8. **The analysis has no overall limit.** 2,000 stages below one that needs 99.99% of their processor took 17 s.
9. **A very wide workload simulates slowly.** The default run of 400,000 stages on 100,000 processors took 23 s, where README.md's ten million runs a second suggests a few.

### What was tried
- 22,000 drawn workloads with buses, locks, given shares, ties, offsets and overloads, against a separate tick-by-tick model. Both traces and the report's figures agreed. Bounds were compared wherever the model's own search settled.
- 19,000 workloads with times from 1 to 10^15, many on full processors, for panics and hangs.
- 500,000 workloads with periods far apart, against a search with no step limit, for bounds that are too loose.
- 10,000 stages on one processor in seven shapes, which each took 7 s or less, and a chain of 100,000 stages.
- Malformed and repeated shares, keywords and other scripts as names, CR LF, text that isn't UTF-8, empty and doubled input, extreme options, a link, a pipe, a full disk, and the report fed back in.

## 2027-01-09, a second review, at 090ae4a
No new bug was found, and nothing panicked.

**The bug above is still there.** Here's another input for it, with a lock, at 94.0% load. A search with no step limit gives `e` a bound of 44998269, and the program prints 213302418.

```text
processor p
lock l on p
chain a period 60000000 deadline 1000000000
  stage s on p cost 10899296
chain b period 6000 deadline 1000000001
  stage s on p cost 245
chain c period 3000000 deadline 1000000002
  stage s on p cost 2144765 uses l for 2013788
chain d period 500 deadline 1000000003
  stage s on p cost 1 uses l for 1
chain e period 2000 deadline 1000000004
  stage s on p cost 1
```

### For the owner to decide
None of these is counted as a bug, since README.md or NOTES.md allows each.

1. **The default run can show `late 0` for a chain that's late in every round.** Below, in microseconds, rounds stop starting at 499999950, so `survey` finishes its only round with the processor to itself. It shows `worst` 639999960 and `late 0`. With `--for 3600000000`, it shows 1200000000 and `late 1`. The bound and `safe no` are right both times, but beside the first run they look like a loose bound. The report doesn't say that the run was shortened.
   ```text
   processor p
   chain current period 50
     stage s on p cost 40
   chain survey period 3600000000 deadline 900000000
     stage s on p cost 240000000
   ```
2. **The choice of unit can decide whether a chain is safe.** Below, in milliseconds, `sense`'s share of 10.67 is rounded down to 10. It ties with `brake`'s and wins, so `stop` is late in all 1,000 rounds. With every time in microseconds, `brake` goes first and both chains are safe.
   ```text
   processor p
   processor q
   chain sway period 100 deadline 32
     stage sense on p cost 5
     stage drive on q cost 10
   chain stop period 100 deadline 10
     stage brake on p cost 6
   ```
3. **A file that's cut short can be called safe.** `head -c -6 examples/crane.chains` ends in `cost 1` in place of `cost 18..22`, with no line end. It's accepted without a warning, and `trolley` becomes `safe yes` without guards.
4. **A stage's own lock doesn't lower its bound, even if nothing can preempt it.** Take a stage with period 10 and cost 5, above one with period 100 and cost 20. Both use one lock, and the second holds it for all 20 ticks. It can't take over 25, but its bound is 40, so it's `safe no` with a deadline of 35.
5. **A chain's figures can depend on chains that share no processor with it.** Declaring an unrelated chain above the crane redraws the crane's costs under the same seed, and `trolley` is late 27 times in place of 28. Beside 2,000 unrelated stages at 95% load, or 4,000 at 75%, the lone chain in item 4 of the first review had its bound without guards rise from 810 to 2800. That wasn't seen beside 1,000 stages or fewer.

### What was tried
- 40,000 drawn workloads with buses, locks and fixed costs, each run again with its chains reversed, and again below an unrelated workload. No figure changed where the priorities stayed the same, and no bound was larger with guards than without.
- Nearly two million single processors and buses at up to 95% load, with blocking, against a search with no step limit. No bound was too small, and two were too large, one of which is above. None was loose where shorter periods were more urgent.
- The time taken by 81 workloads of up to 40,000 stages, with overloads, backlogs, a very long message, periods up to 10^15, and bounds that push each other up. The slowest took 12 s.
- A trace of 59 million lines, which took 7 s and 2 MB.
- Seven seeds, including the extremes: costs were even, and independent across stages and seeds. 200 runs of the crane gave the same output.
- The crane cut short at every byte, 19 odd ways to write a cost, names with emoji, joiners or punctuation, 16 odd command lines, and closed input and output.
