# Notes

## Open questions about the spec
None.

## Rules that must always hold
1. No stage starts before its predecessor finishes that same round.
2. With guards, a stage's releases are at least one period apart, unless its processor went idle between them.
3. With costs as declared, no chain takes longer than a finite bound printed for it.
4. A guard only delays work. Every round that starts is finished, and a stage isn't held once its guard has passed or its processor is idle.
5. A processor always runs its most urgent released stage, unless a message has begun, or a round holds a lock and that stage isn't more urgent than the lock's ceiling. A chain's shares add up to its deadline.
6. The comparison is fair: each round of each stage costs the same with guards as without.
7. No two rounds hold one lock at once, and a message that has begun is never interrupted.
8. From its release to its finish, less urgent stages run on a round's processor for no longer than its `blocking`.
9. The report never shows a stage with a share other than the one that it was given.
10. On each processor, a smaller share has the higher priority, whether it was given or worked out.
11. A default report that gives any chain fewer than 1,000 rounds says so.
12. Unless the report says that their search gave up, the bounds are those that a search with no limit would give.

## Other rules
- Processors are simulated, on one clock that counts whole ticks, and a handoff between them takes no time.
- A stage is overloaded if it and those above it need more than all of their processor, at their periods and worst costs. The run goes ahead, and the bound is `none` from that stage to the end of its chain. With guards, nothing else gives `none`. A stage counts at its full rate even if an overload earlier in its chain starves it, so a chain below it can get `none` although its delays stay small.
- A processor "went idle" at a moment when it had finished all that was released before that moment, even if new work is released at that same moment. So two releases can be under a period apart with no unused tick between them.
- If a chain's given shares use up its deadline, each of its other stages gets 0, which is more urgent than any share that can be given.
- A chain whose given shares can't add up to its deadline is refused by its `chain` line. So a chain of one stage can be given no share but its deadline.
- Each stage's search for a bound has a limit, and the whole analysis has none. If thousands of stages share a processor that's very nearly full, it can take minutes.
- Lines end in LF or CR LF. A comment with another kind of line break inside it, such as a bare CR, is refused, since it could hide a stage.
- Shares are whole ticks, and what's rounded off one goes to the next that wasn't given, so a costlier stage's can be a tick smaller. Of two equal shares on a processor, the stage that was declared first is more urgent.
- Apart from buses and locks, scheduling is preemptive. Switching, locking and unlocking take no time. A stage runs its rounds in order, and a late round is never dropped.
- A round that waits for a bus or a lock's holder is still released. That wait isn't `held`, and its processor isn't idle.
- Both bounds count a stage's `blocking` once in each busy spell, even if the stage that causes it is overloaded. A message's bound doesn't count more urgent messages released after it has begun, though they can delay its next round. A stage's own lock doesn't lower its bound.
- A bus can't have a processor's name. Two locks can't share a name, even on different processors, but a lock can have the name of anything else.
- A cost is at least one tick, and a run never goes outside a declared range.
- Each stage's bound supposes the worst alignment with the others, so offsets affect only what's observed.
- A `none` that an overload accounts for isn't giving up, even if that bound would also have kept growing. Without guards, an overload accounts for the rest of its chain, every stage below one of those, the rest of their chains, and so on.
- Without guards, once the looser formula has raised a bound, the report says that the search gave up, even if an exact search raises that bound further.
- A run that could overflow the 64-bit clock is refused. The message advises a shorter `--for` if a run of one tick would fit, even if that would leave out a chain with an offset. Otherwise it advises a larger unit of time.
- A load is at worst costs, and is rounded up, so an overload never shows as 100.0%.
- In a trace, events at the same time list every unlock and finish before any release. An unlock comes before its own processor's finish, and a `lock` directly follows its round's first `run`. Releases at the same time aren't in order of priority.
