# guarded

`guarded` tells you whether periodic work that passes through several processors will meet its deadlines. It simulates the processors, calculates a limit on each delay, and prints that beside the delays that it saw.

You describe the work as *chains*. A chain is a job that repeats, such as damping the swing of a crane's load. It's made of *stages*, such as sensing, planning and driving, which run one after another, each on a processor that you name. One pass through a chain's stages is a *round*, and a new round starts once every *period*. When a stage finishes a round, it passes that round to the next stage, which is a *handoff*. The next stage may run it once it's *released*.

Stages take uneven times, so handoffs can arrive in bunches, and crowd out other work on the next processor. A *release guard* prevents that. It holds back an early handoff until a period after the stage's last release, or until the processor has nothing else to do. The command runs your chains both with guards and with every handoff released immediately, so that you can see what the guards gain.

## Run it
This is examples/crane.chains. Times are in *ticks*, and a stage's *cost* is the processor time that one round of it needs.

```text
# A port crane. One tick is a millisecond.
processor sensors
processor planner
processor drives

# Stops the hoist if something is in the way. Its scan takes an uneven time.
chain collision period 100 deadline 60
  stage scan  on sensors cost 4..30
  stage judge on planner cost 6..10
  stage brake on drives  cost 4

# Damps the load's swing. The scan holds up some of its rounds, and the next one follows closely.
chain sway period 40 deadline 120
  stage sense on sensors cost 8..16
  stage plan  on planner cost 8
  stage drive on drives  cost 12..14

# Holds the trolley's speed, on the processor that sway's bursts reach.
chain trolley period 60 deadline 50 offset 7
  stage servo on drives cost 18..22
```

Build the command, and give it that file:

    stet build -o guarded
    ./guarded examples/crane.chains

```text
Rounds start for 100000 ticks, with seed 1.

processor  stages   load
sensors         2  70.0%
planner         2  30.0%
drives          3  75.7%

                                                      |  guarded               |  immediate
chain      stage  processor    cost  share  priority  |    bound  worst  held  |      bound  worst  bunched
collision  scan   sensors     4..30     40         1  |       30     30     0  |         30     30        0
collision  judge  planner     6..10     14         1  |       40     40     0  |         40     40        0
collision  brake  drives          4      6         1  |       44     44     0  |         44     44        0
sway       sense  sensors     8..16     50         2  |       46     46     0  |         46     46        0
sway       plan   planner         8     25         2  |       64     54     0  |         64     54        0
sway       drive  drives     12..14     45         2  |       82     67   259  |         82     67      259
trolley    servo  drives     18..22     50         3  |       40     40     0  |         68     54        0

                                     |  guarded                           |  immediate
chain      period  deadline  rounds  |    bound  worst  mean  late  safe  |      bound  worst  mean  late  safe
collision     100        60    1000  |       44     44  28.9     0   yes  |         44     44  28.9     0   yes
sway           40       120    2500  |       82     67  37.7     0   yes  |         82     67  36.9     0   yes
trolley        60        50    1667  |       40     40  30.2     0   yes  |         68     54  32.0    28    no
```

Start with the last table. A chain's `bound` is the calculated limit on how long a round takes, `worst` is the longest that one took in this run, and `safe` says whether the bound is within the deadline. Without guards, bunched rounds of `sway` make `trolley` late 28 times. With them it's never late, and `sway` takes a little longer on average.

## What you can rely on
It's proved that no stage starts a round before its predecessor has finished it, that guards keep a stage's releases a period apart unless its processor went idle, and that no round takes longer than a finite bound that was calculated for it. So a chain that's safe is never late, as long as the costs are as you declared them. A bound can be too large, though, so a chain that isn't safe may never be late either.

The proofs are about the simulated processors. Reading your input, measuring the run and printing the report are only tested. [The last section](#whats-proved-and-whats-only-tested) has the details.

## Input
The command reads the named file, or standard input. All times are whole ticks of one clock, in any unit you like, up to 10^15.

```text
processor sensors
processor drives

chain sway period 40 deadline 70 offset 5  # a comment
  stage sense on sensors cost 8..16
  stage drive on drives cost 12
```

A chain starts a round at `offset`, and once every `period` after that. The deadline is one period and the offset is 0, unless they're given. Each round of a stage takes a cost drawn evenly from its range. Declare a processor before you use it. A `#` begins a comment.

| Option | Meaning |
|-|-|
| `--for TICKS` | Start rounds for this long, and then let them all finish. The default gives every chain at least 1,000 rounds. If stages would then run over ten million times, or the clock could overflow, it's the longest run that avoids that, and a chain with a far offset may get no rounds |
| `--seed N` | Draw other costs. The same seed and input always give the same output |
| `--trace guarded`, `--trace immediate` | In place of the report, list that run's events as `TIME PROCESSOR ACTION CHAIN STAGE ROUND`. The actions are `arrive`, `release`, `bunch`, `run`, `lock`, `unlock` and `finish`, and a line can also be `TIME PROCESSOR idle` |

For example, this lists the events of the rounds that start in the first 200 ticks, with guards:

    ./guarded examples/crane.chains --for 200 --trace guarded

## Buses and locks
On a processor, a more urgent stage preempts at once. A bus or a lock can make it wait for less urgent work, and both the runs and the bounds count that. This is examples/shared.chains:

```text
processor sensors
bus can
processor drives
lock setpoint on drives

chain collision period 100 deadline 50
  stage scan  on sensors cost 4..30
  stage send  on can     cost 2
  stage brake on drives  cost 4 uses setpoint for 1

chain trolley period 60 offset 7
  stage servo on drives cost 18..22 uses setpoint for 5

chain log period 70 offset 29
  stage send on can cost 12
```

```text
                                                                |  guarded               |  immediate
chain      stage  processor    cost  share  priority  blocking  |    bound  worst  held  |      bound  worst  bunched
collision  scan   sensors     4..30     41         1         0  |       30     30     0  |         30     30        0
collision  send   can             2      3         1        11  |       43     43     0  |         43     43        0
collision  brake  drives          4      6         1         4  |       51     47     0  |         51     47        0
trolley    servo  drives     18..22     60         2         0  |       26     26     0  |         26     26        0
log        send   can            12     70         2         0  |       14     14     0  |         14     14        0

                                     |  guarded                           |  immediate
chain      period  deadline  rounds  |    bound  worst  mean  late  safe  |      bound  worst  mean  late  safe
collision     100        50    1000  |       51     47  24.1     0    no  |         51     47  24.1     0    no
trolley        60        60    1667  |       26     26  20.9     0   yes  |         26     26  20.9     0   yes
log            70        70    1429  |       14     14  12.0     0   yes  |         14     14  12.0     0   yes
```

`collision` can wait 11 ticks for a log entry to leave the bus, and 4 for `servo` to give up the lock. That takes its bound from 36 to 51, so it isn't safe, although this run was never late.

- `bus NAME` declares a processor on which a round that has begun runs to its end. A stage on it is a *message*. When it's free, it takes its most urgent released round.
- `lock NAME on PROCESSOR` declares a lock, after its processor and before its first use. A bus can't have one.
- A stage on that processor may have `uses LOCK for TICKS` after its cost, where TICKS is from 1 to its worst cost. Each round takes the lock when it first runs, and gives it up after running for that long, or on finishing if that's sooner.
- A lock's *ceiling* is the priority of its most urgent user. Only a stage more urgent than that preempts the holder, which then resumes ahead of every stage that isn't.

## Setting a share by hand
A stage's *share* of its chain's deadline sets its priority. When a chain is `safe no` because two stages are in the wrong order, give one of them a share. This is examples/by_hand.chains:

```text
processor sensors
processor drives

chain sway period 40 deadline 45
  stage sense on sensors cost 6
  stage drive on drives  cost 12 share 35

chain trolley period 50 deadline 31
  stage servo on drives cost 20
```

Without `share 35`, `drive` gets 30 of `sway`'s 45 ticks. That puts it just ahead of `servo`, and `trolley` isn't safe:

```text
                                                  |  guarded               |  immediate
chain    stage  processor  cost  share  priority  |    bound  worst  held  |      bound  worst  bunched
sway     sense  sensors       6     15         1  |        6      6     0  |          6      6        0
sway     drive  drives       12     30         1  |       18     18     0  |         18     18        0
trolley  servo  drives       20     31         2  |       32     32     0  |         32     32        0

                                   |  guarded                           |  immediate
chain    period  deadline  rounds  |    bound  worst  mean  late  safe  |      bound  worst  mean  late  safe
sway         40        45    1250  |       18     18  18.0     0   yes  |         18     18  18.0     0   yes
trolley      50        31    1000  |       32     32  28.0   500    no  |         32     32  28.0   500    no
```

With it, `servo` goes first. `sway` has time to spare, so both chains are safe:

```text
                                                  |  guarded               |  immediate
chain    stage  processor  cost  share  priority  |    bound  worst  held  |      bound  worst  bunched
sway     sense  sensors       6     10         1  |        6      6     0  |          6      6        0
sway     drive  drives       12     35         2  |       38     38     0  |         38     38        0
trolley  servo  drives       20     31         1  |       20     20     0  |         20     20        0

                                   |  guarded                           |  immediate
chain    period  deadline  rounds  |    bound  worst  mean  late  safe  |      bound  worst  mean  late  safe
sway         40        45    1250  |       38     38  25.6     0   yes  |         38     38  25.6     0   yes
trolley      50        31    1000  |       20     20  20.0     0   yes  |         20     20  20.0     0   yes
```

- Any stage, on a processor or a bus, may have `share TICKS` after its cost, before or after its `uses`. TICKS is from 1 to 10^15, and the stage has exactly that share.
- The chain's other stages divide what's left of its deadline, as if they alone were the chain.
- A chain's shares always add up to its deadline. So it's refused if its given shares add up to more than that, or if every stage has one and they add up to less.
- A share isn't a deadline for its stage. It may be less than the stage's cost, and `late` and `safe` go by the chain's deadline alone.

## Output
A report has a table of processors, one of stages and one of chains.

| Column | Meaning |
|-|-|
| share | The stage's part of its chain's deadline. It's the one that was given, or else a part of what's left, in proportion to its worst cost |
| priority | 1 is the most urgent on its processor, and goes to the smallest share. Of two equal shares, the one that was declared first wins |
| blocking | The longest that one less urgent stage can keep this one waiting. It's a tick less than that stage's worst cost on a bus, or than its time with a lock whose ceiling is this priority or more urgent. It's shown only if a bus or a lock is declared |
| bound | The calculated limit on the time from the start of a round until the stage or chain finishes it. It's `none` if no finite one was found, as on an overloaded processor |
| worst, mean | That same time, as observed |
| held | Rounds that a guard held back |
| bunched | Releases that a guard would have held back |
| late | Rounds that missed the deadline |
| safe | Whether the bound is within the deadline |

A stage is *overloaded* if it and the more urgent stages need more than all of their processor, at their periods and worst costs. Its bound is then `none`, and so are those of the rest of its chain.

The command exits with 0 once it has run, even if a chain is late, with 2 if it can't use the input or the options or can't write its output, and with 141 if a pipe is closed early.

### When a figure is in doubt
If there's no `--for`, and any chain gets fewer than 1,000 rounds, the report's second line is:

    The default run was cut short, and may miss late rounds. Set its length with --for.

`worst` and `late` may then be far below what you'd see in service. The bounds and `safe` don't depend on the run.

If a limit on the search left a bound unsettled, the report ends with a blank line, and then whichever of these apply:

    Some guarded bounds may be too large, since their search gave up.
    Some immediate bounds may be too large, since their search gave up.

| Limit | What happens past it |
|-|-|
| 10,000 steps in one search for a stage's worst case, which matters on a processor or a bus that's nearly full | A looser formula gives the bound |
| A busy spell of 2^61 ticks, in which the stage or a more urgent one always has work | The same |
| Without guards, 500 million visits to more urgent stages in all, by searches for a bound that was already found once. It matters among thousands of stages | The same, for all such searches that are left |
| Without guards, 300 raises of one bound, as bounds push each other up | The bound is `none` |
| Without guards, a spread of 2^61 ticks in a stage's finishing time | The next stage's bound is `none` |

Without guards, a `none` spreads to the rest of its chain, to every stage below one of those, to the rest of their chains, and so on. A `none` that's due to an overload isn't giving up.

A finite bound holds either way, and none of these lines changes `safe` or the exit code, or is in a trace. A settled bound can still be above any real delay, since it supposes that every stage meets its worst case in the same round.

## Other limits
- A bound can be many times too large, and without guards it can be `none` with no overload. For example, a lone chain with stages costing 30, 25 and 20 on one processor, and a period of 100, always takes 75 ticks. Its bound is 140 with guards and 810 without.
- A stage's drawn costs depend on its place in the input. Declaring another chain above it redraws them under the same seed, even if the two share no processor. With one more stage above the crane's, `trolley` is late 27 times in place of 28.
- The command usually simulates about ten million runs of a stage each second, in memory that doesn't grow with the run or with a backlog. A very wide workload is far slower. The default run of 400,000 stages on 100,000 processors takes 15 to 25 seconds.
- The analysis is quadratic in the stages on one processor, and usually takes under ten seconds for 10,000. It has no overall limit, and can take minutes if thousands of stages find their processor very nearly full. For example, 2,000 stages below one that needs 99.99% of it take half a minute.

## How it works
A stage's guard is one timestamp, set a period ahead at each release. The bounds come from busy-window analysis, after Sun and Liu, "Synchronization Protocols in Distributed Real-Time Systems" (1996). Locks follow the immediate priority ceiling protocol, and messages are analyzed after Davis and others, "Controller Area Network (CAN) Schedulability Analysis" (2007).

| In src/ | Job |
|-|-|
| `parse`, `workload` | Read the input |
| `plan` | Sets the shares, priorities and ceilings |
| `gate`, `kernel` | Guard one stage, and schedule one processor |
| `machine` | Simulates the hardware |
| `run_length` | Chooses and judges the length of a run |
| `load`, `blocking`, `response`, `bounds` | Calculate the bounds |
| `outcome`, `report` | Measure a run, and lay out the results |
| `rules`, `justification` | Say what a run may do, and what makes a bound sound |
| `timing`, proofs/ | Prove that the machine follows those rules, and that any run which does keeps within the bounds and the blocking |

The last two rows add nothing to the built program. Each module's tests are beside it, and those of the whole command are in src/main.tests and src/command/. To check a change, run `stet prove --thorough` and `stet test --thorough --scripts`.

## What's proved and what's only tested
The proofs cover how a run is scheduled and how its figures are calculated, and tests cover what goes in and what comes out. All of it is about the simulated processors, where no cost leaves its declared range, and where switching, locking and handoffs take no time.

### Proved
These hold of every workload and every run, with guards and without unless they say otherwise.

- No stage starts a round before its predecessor has finished that round, or before the round is released.
- With guards, a stage's releases are at least a period apart, unless its processor ran out of released work between them, even for an instant.
- No stage finishes a round later than a finite bound that was calculated for it.
- Rounds start on time. A round is held only by a guard that hasn't passed, and never on an idle processor. A run doesn't end until every round has finished.
- A processor always runs its most urgent released stage, unless a message has begun, or a round holds a lock and that stage isn't above the ceiling. It gives each round a cost within its range.
- No two rounds hold one lock at once, and a message that has begun is never interrupted. A round has its lock from when it first runs, until it has run for the declared time or finishes.
- From a round's release to its finish, less urgent stages run on its processor for no longer than the blocking that was calculated for it.
- With guards, a stage gets a finite bound unless it or an earlier stage of its chain is overloaded.
- Unless their search is marked as having given up, the finite bounds are the least that this analysis can justify, so a search with no limit would find none smaller.
- A stage that was given a share has exactly that share.
- A chain's shares add up to its deadline, and each that wasn't given is less than a tick from its exact proportion of what's left.
- On each processor, a smaller share has the higher priority, whether it was given or worked out, and a tie goes to the stage that was declared first.
- A lock's ceiling is the priority of its most urgent user. A stage's blocking is a tick less than the longest less urgent message or lock time that can be in its way, or 0 if there's none.
- `safe` is `yes` exactly when the bound beside it is within the deadline.

The proofs don't rule out a panic, a refusal or a run that never ends. The command checks as it runs that no measured delay is over its bound, and that no arithmetic overflows. If either check failed, it would stop with a panic in place of a report.

### Only tested
- Reading the input and printing the results are only tested. That includes putting each share, priority, blocking and bound in the right row, judging `safe` by the right chain's bound and deadline, and printing the right line for a search that gave up.
- So are choosing the default length of a run, and measuring its delays and counts. On generated workloads, the events and the counts are compared with a plain model that goes tick by tick.
- To see how close the bounds are to the true worst cases, they're compared with examples from the literature, and with a search that plays every choice of costs for a few small workloads. That search shows that the crane's `trolley` can really take 68 ticks without guards.
- A single stage's search doesn't give up on drawn processors and buses of up to eight stages, with blocking and without, at loads up to 95% and with periods from 10 to 10^15.
- Unless the report says that their search gave up, a `none` without guards is due to an overload. On drawn workloads, the printed bounds are compared with a textbook search that has no limit, and the report doesn't say that it gave up where a short one is enough.
- In a trace, `lock` directly follows its round's first `run`, and `unlock` comes before its processor's releases at that time.
- The shares that weren't given are rounded as if their stages alone were the chain, and a chain is refused for its shares just when they can't add up to its deadline.
- Each round costs the same with guards as without.
- Runs end, even with a backlog of millions of rounds, and a run that could overflow the clock is refused, with advice to shorten it only if that can work.
- A default report says that it was cut short just when it gives some chain fewer than 1,000 rounds.
