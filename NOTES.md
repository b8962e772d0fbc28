# Notes

## Open questions about the spec
- **Are the processors real?** They're simulated, on one clock that counts whole ticks, and a handoff between them takes no time. Threads on a desktop system couldn't keep to a declared cost.
- **Does every guarded chain get a finite bound?** Not if one of its stages and those above it need more than all of their processor, at their periods and worst costs. Then its delay can grow for as long as the run lasts, so its bound is printed as `none`, and the run goes ahead. The alternative is to refuse such a workload. A stage counts at its full rate even if an overload earlier in its chain starves it, so a chain below it can get `none` although its delays stay small.
- **What is "went idle"?** A moment at which the processor has finished all that was released before that moment. It counts even if new work is released at that same moment, as in Sun and Liu's release guard protocol (1996). So two releases can be under a period apart with no unused tick between them. The alternative is to ask for an unused tick, which would hold some rounds for longer.
- **How is a deadline divided?** In proportion to the stages' worst costs.
- **How long may the analysis take?** Each stage's search has a limit, and the whole has none. If thousands of stages share a processor that's very nearly full, it can take minutes. The alternative is a limit on the whole, which would loosen those bounds and could turn `safe` from yes to no.

## Rules that must always hold
1. No stage starts before its predecessor finishes that same round.
2. With guards, a stage's releases are at least one period apart, unless its processor went idle between them.
3. With costs as declared, no chain takes longer than a finite bound printed for it.
4. A guard only delays work. Every round that starts is finished, and a stage isn't held once its guard has passed or its processor is idle.
5. A processor always runs its most urgent released stage, and a chain's shares add up to its deadline.
6. The comparison is fair: each round of each stage costs the same with guards as without.

## Other rules
- Lines end in LF or CR LF. A comment with another kind of line break inside it, such as a bare CR, is refused, since it could hide a stage.
- Shares are whole ticks, and what's rounded off one goes to the next, so a costlier stage's can be a tick smaller. Of two equal shares on a processor, the stage that was declared first is more urgent.
- Scheduling is preemptive, and switching takes no time. A stage runs its rounds in order, and a late round is never dropped.
- A cost is at least one tick, and a run never goes outside a declared range.
- Each stage's bound supposes the worst alignment with the others, so offsets affect only what's observed.
- A stage's worst case is searched for exactly, for up to 10,000 steps. After that a looser formula takes over, which is still safe. That happens on a processor that's very nearly full, and, without guards, in workloads of thousands of stages.
- Without guards, a bound is also `none` if it's still growing after it has been raised 300 times, or if the stage or a more urgent one on its processor follows a stage whose finishing time can vary by more than 2^61 ticks or has no bound.
- A run that could overflow the 64-bit clock is refused.
- A load is at worst costs, and is rounded up, so an overload never shows as 100.0%.
- In a trace, events at the same time list every finish before any release. Releases at the same time aren't in order of priority.
