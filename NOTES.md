# Notes

## Open questions about the spec
- **Are the processors real?** They're simulated, on one clock that counts whole ticks, and a handoff between them takes no time. Threads on a desktop system couldn't keep to a declared cost.
- **Does every guarded chain get a finite bound?** Every one that can have one. If a stage and those above it need more than all of their processor, its delay grows for as long as the run lasts. Its chain's bound is printed as `none`, and the run goes ahead.
- **What is "went idle"?** A moment at which the processor has finished all that was released before that moment. It counts even if new work is released at that same moment, as in Sun and Liu's release guard protocol (1996).
- **How is a deadline divided?** In proportion to the stages' worst costs.

## Rules that must always hold
1. No stage starts before its predecessor finishes that same round.
2. With guards, a stage's releases are at least one period apart, unless its processor went idle between them.
3. With costs as declared, no chain takes longer than a finite bound printed for it.
4. A guard only delays work. Every round that starts is finished, and a stage isn't held once its guard has passed or its processor is idle.
5. A processor always runs its most urgent released stage, and a chain's shares add up to its deadline.
6. The comparison is fair: each round of each stage costs the same with guards as without.

## Other rules
- Lines end in LF or CR LF. A comment with another kind of line break inside it, such as a bare CR, is refused, since it could hide a stage.
- Shares are whole ticks. Of two equal shares on a processor, the stage that was declared first is more urgent.
- Scheduling is preemptive, and switching takes no time. A stage runs its rounds in order, and a late round is never dropped.
- A cost is at least one tick, and a run never goes outside a declared range.
- Each stage's bound supposes the worst alignment with the others, so offsets affect only what's observed.
- A stage's worst case is searched for exactly, for up to 10,000 steps. After that a looser formula takes over, which is still safe. That happens on a processor that's very nearly full, and, without guards, in workloads of thousands of stages.
- Without guards, a bound is also `none` if it's still growing after 300 passes, or if the stage or a more urgent one on its processor follows a stage whose finishing time can vary by more than 2^61 ticks or has no bound.
- A run that could overflow the 64-bit clock is refused.
- A load is at worst costs, and is rounded up, so an overload never shows as 100.0%.
- In a trace, events at the same time list every finish before any release. Releases at the same time aren't in order of priority.
