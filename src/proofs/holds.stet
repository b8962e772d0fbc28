// Why just one less urgent round can keep a task waiting, and for no longer than its blocking.
part of timing

// Of two holders on a processor, one began above the other's ceiling.
spec fn are_nested(plan: Plan, state: State, a: Int, b: Int) -> Bool {
  require state.fits(plan), 0 <= a < plan.tasks.size, 0 <= b < plan.tasks.size

  (first, second) = (plan.tasks[a], plan.tasks[b])
  a == b
    or first.processor != second.processor
    or not (is_holding(first, state.tasks[a]) and is_holding(second, state.tasks[b]))
    or first.priority < second.ceiling
    or second.priority < first.ceiling
}

spec fn has_nested_holds(plan: Plan, state: State) -> Bool {
  state.fits(plan)
    and (every tally in state.tasks { tally.spent == 0 or (tally.spent > 0 and tally.has_work()) })
    and every a in 0..plan.tasks.size {
      every b in 0..plan.tasks.size { are_nested(plan, state, a, b) }
    }
}

// Less urgent work can't keep this task waiting for more than `ticks` from now on.
spec fn is_free_within(plan: Plan, state: State, index: Int, ticks: Int) -> Bool {
  require state.fits(plan), 0 <= index < plan.tasks.size

  ticks >= 0 and every other, lower in plan.tasks {
    not (can_block(lower, plan.tasks[index]) and is_holding(lower, state.tasks[other]))
      or lower.hold_ticks() - state.tasks[other].spent <= ticks
  }
}

proof fn holds_stay_nested(plan: Plan, run: Run, steps: [Step], state: State) {
  require replay(plan, run, steps) == state
  decreases steps.size
  claim has_nested_holds(plan, state)

  if steps.last() is some(step) {
    done = steps[..steps.size - 1]
    if replay(plan, run, done) is some(earlier) {
      holds_stay_nested(plan, run, done, earlier)
      match step {
        :happen(event) => event_keeps_holds(plan, run, earlier, event, state)
        :wait(_) => wait_keeps_holds(plan, run, earlier, state)
      }
    }
  }
}

// No event begins a hold, since that takes a tick.
proof fn event_keeps_holds(plan: Plan, run: Run, state: State, event: Event, next: State) {
  require has_nested_holds(plan, state),
    state.allows(plan, run, event),
    next == state.after(plan, event)
  claim has_nested_holds(plan, next)
  claim every index, tally in next.tasks {
    tally.spent == 0 or tally.spent == state.tasks[index].spent
  }

  prove every index, tally in next.tasks {
    tally.spent == 0 or (tally.spent == state.tasks[index].spent and tally.has_work())
  }
}

proof fn wait_keeps_holds(plan: Plan, run: Run, state: State, next: State) {
  require has_nested_holds(plan, state),
    state.may_wait(plan, run, next.now),
    next == state.at(plan, next.now)
  claim has_nested_holds(plan, next)

  prove every index, tally in next.tasks {
    tally.spent == 0 or (tally.spent > 0 and tally.has_work())
  } by {
    prove state.has_no_switch_due(plan, plan.tasks[index].processor, next.now)
  }

  prove every a in 0..plan.tasks.size {
    every b in 0..plan.tasks.size { are_nested(plan, next, a, b) }
  } by {
    prove are_nested(plan, state, a, b)
    prove state.has_no_switch_due(plan, plan.tasks[a].processor, next.now)
    prove plan.ranked[plan.tasks[a].processor][plan.tasks[a].priority] == a
    prove plan.ranked[plan.tasks[b].processor][plan.tasks[b].priority] == b
  }
}

// While this task or one above it has work, a less urgent round runs only to use up its hold.
proof fn wait_uses_up_hold(
  plan: Plan,
  run: Run,
  state: State,
  next: State,
  index: Int,
  ticks: Int,
) {
  require has_nested_holds(plan, state),
    state.may_wait(plan, run, next.now),
    next == state.at(plan, next.now)
  require 0 <= index < plan.tasks.size, is_free_within(plan, state, index, ticks)

  spec task = plan.tasks[index]

  require not state.is_clear(plan, task.processor, task.priority + 1)

  claim is_free_within(
    plan,
    next,
    index,
    ticks - if is_overtaken(plan, state, index) { next.now - state.now } else { 0 },
  )

  prove state.has_no_switch_due(plan, task.processor, next.now)
  if state.processors[task.processor].running is some(running)
      and is_overtaken(plan, state, index) {
    prove is_holding(plan.tasks[running], state.tasks[running])
      and can_block(plan.tasks[running], task)
  }
}

proof fn round_is_blocked_within(
  plan: Plan,
  run: Run,
  steps: [Step],
  state: State,
  index: Int,
  round: Int,
  blocking: Int,
) {
  require replay(plan, run, steps) == state, 0 <= index < plan.tasks.size
  require covers_blocking(plan.tasks, plan.tasks[index], blocking)
  decreases steps.size

  spec blocked = time_blocked(plan, run, steps, index, round)
  claim blocked <= blocking
  claim if round >= state.tasks[index].released { blocked == 0 }
  claim if round >= state.tasks[index].finished {
    is_free_within(plan, state, index, blocking - blocked)
  }

  if steps.last() is some(step) {
    done = steps[..steps.size - 1]
    if replay(plan, run, done) is some(earlier) {
      round_is_blocked_within(plan, run, done, earlier, index, round, blocking)
      holds_stay_nested(plan, run, done, earlier)
      if step is :happen(event) {
        event_keeps_holds(plan, run, earlier, event, state)
      } else if earlier.tasks[index].finished <= round < earlier.tasks[index].released {
        wait_uses_up_hold(
          plan,
          run,
          earlier,
          state,
          index,
          blocking - time_blocked(plan, run, done, index, round),
        )
      }
    }
  }
}
