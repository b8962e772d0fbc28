# Notes

## Open questions about the spec
None.

## Rules that must always hold
1. No stage starts before its predecessor finishes that same round.
2. With guards, a stage's releases are at least one period apart, unless its processor went idle between them.
3. With costs as declared, no chain takes longer than a finite bound printed for it.
4. A guard only delays work. A stage finishes all of its rounds, in order, however late they are, and isn't held once its guard has passed or its processor is idle.
5. A processor always runs its most urgent released stage, unless a message has begun, or a round holds a lock and that stage isn't more urgent than the lock's ceiling.
6. No two rounds hold one lock at once, and a message that has begun is never interrupted.
7. From its release to its finish, less urgent stages run on a round's processor for no longer than its `blocking`.
8. A chain's shares add up to its deadline, and the report shows a given share exactly as it was given. On each processor, a smaller share has the higher priority, whether it was given or worked out.
9. The comparison is fair: each round of each stage costs the same with guards as without.
10. A default report that gives any chain fewer than 1,000 rounds says so.
11. Unless the report says that their search gave up, the bounds are those that a search with no limit would give.

## Other rules
- Lines end in LF or CR LF. A comment with another kind of line break inside it, such as a bare CR, is refused, since it could hide a stage.
- A bus can't have a processor's name. Two locks can't share a name, even on different processors, but a lock can have the name of anything else.
- A cost is at least one tick.
- Shares are whole ticks, and what's rounded off one goes to the next that wasn't given, so a costlier stage's can be a tick smaller. If the given ones use up the deadline, the chain's other stages get 0, which is more urgent than any share that can be given. If they can't add up to it, the refusal names the `chain` line.
- A run that could overflow the 64-bit clock is refused. The message advises a shorter `--for` if a run of one tick would fit, even if that would leave out a chain with an offset. Otherwise it advises a larger unit of time.
- A processor "went idle" at a moment when it had finished all that was released before that moment, even if new work is released at that same moment. So two releases can be under a period apart with no unused tick between them.
- A round that waits for a bus or a lock's holder is still released. That wait isn't `held`, and its processor isn't idle.
- An overload doesn't stop the run. A load is at worst costs, and is rounded up, so an overload never shows as 100.0%. A stage counts at its full rate even if an overload earlier in its chain starves it, so a chain below it can get `none` although its delays stay small.
- Each stage's bound supposes the worst alignment with the others, so offsets affect only what's observed.
- Both bounds count a stage's `blocking` once in each busy spell, even if the stage that causes it is overloaded. A message's bound doesn't count more urgent messages released after it has begun, though they can delay its next round. A stage's own lock doesn't lower its bound.
- Without guards, the report says that the search gave up once the looser formula has raised a bound, even if an exact search raises that bound further. It doesn't say so for a bound that an overload reaches, even if that bound would also have kept growing.
- In a trace, events at the same time list every unlock and finish before any release, and an unlock comes before its own processor's finish. Releases at the same time aren't in order of priority.
