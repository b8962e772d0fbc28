// What stays true at each step of a run, and the lemmas that carry it over an event or a wait.
part of timing

spec type Analysis { plan: Plan, run: Run, demands: Demands, bounds: List<i128?> }
  claim @demands.justify(@plan, @run.policy, @bounds)

spec fn Analysis.has(self, state: State, index: Int) -> Bool {
  state.fits(@plan) and 0 <= index < @plan.tasks.size
}

// Rounds pass through this task in order, and no sooner than its best costs allow.
spec fn is_orderly(analysis: Analysis, state: State, index: Int) -> Bool {
  require analysis.has(state, index)

  task = analysis.plan.tasks[index]
  tally = state.tasks[index]
  soonest = earliest_release(analysis.plan, index)
  0 <= tally.finished <= tally.released <= tally.arrived
    and (task.position == 0 or tally.arrived <= state.tasks[index - 1].finished)
    and 0 <= tally.spent <= (if tally.has_work() { task.cost.worst } else { 0 })
    and tally.released_at <= state.now
    and state.processors[task.processor].idle_at <= state.now
    and (tally.arrived == 0 or start_of(task, tally.arrived - 1) < analysis.run.duration)
    and (tally.arrived == 0 or start_of(task, tally.arrived - 1) + soonest <= state.now)
    and (not tally.has_work()
      or start_of(task, tally.finished) + soonest + tally.spent <= state.now)
    and (tally.finished == 0
      or start_of(task, tally.finished - 1) + soonest + task.cost.best <= state.now)
}

// This round is outside the run, or else started no more than `delay` ago.
spec fn is_not_overdue(analysis: Analysis, task: Task, round: Int, delay: Int, now: Int) -> Bool {
  start_of(task, round) >= analysis.run.duration or now <= start_of(task, round) + delay
}

// The latest round was released in time, so a guard that it set can't make the next one late.
spec fn releases_in_time(analysis: Analysis, state: State, index: Int) -> Bool {
  require analysis.has(state, index)

  task = analysis.plan.tasks[index]
  tally = state.tasks[index]
  latest = latest_release(analysis.plan, analysis.bounds, index) else return true
  is_not_overdue(analysis, task, tally.released, latest, state.now)
    and (tally.released == 0 or tally.released_at <= start_of(task, tally.released - 1) + latest)
}

spec fn finishes_in_time(analysis: Analysis, state: State, index: Int) -> Bool {
  require analysis.has(state, index)

  bound = analysis.bounds[index] else return true
  is_not_overdue(
    analysis,
    analysis.plan.tasks[index],
    state.tasks[index].finished,
    bound,
    state.now,
  )
}

spec fn is_on_time(analysis: Analysis, state: State) -> Bool {
  state.fits(analysis.plan)
    and (every index in 0..state.tasks.size { is_orderly(analysis, state, index) })
    and (every index in 0..state.tasks.size { releases_in_time(analysis, state, index) })
    and every index in 0..state.tasks.size { finishes_in_time(analysis, state, index) }
}

// Neither this task nor any above it has released work.
spec fn is_quiet(analysis: Analysis, state: State, index: Int) -> Bool {
  require analysis.has(state, index)

  task = analysis.plan.tasks[index]
  state.is_clear(analysis.plan, task.processor, task.priority + 1)
}

// A task's busy spell begins, and so its window opens, in the latest state that's quiet for it.
spec fn window_start(analysis: Analysis, steps: [Step], index: Int) -> State {
  require 0 <= index < analysis.plan.tasks.size

  if steps.size == 0 { return first_state(analysis.plan) }
  if replay(analysis.plan, analysis.run, steps) is some(state)
      and is_quiet(analysis, state, index) {
    return state
  }

  window_start(analysis, steps[..steps.size - 1], index)
}

// The time that a task has had since `start`, counting each finished round at its worst cost.
spec fn served(analysis: Analysis, start: State, state: State, index: Int) -> Int {
  require analysis.has(start, index), analysis.has(state, index)

  rounds = state.tasks[index].finished - start.tasks[index].finished
  rounds * analysis.plan.tasks[index].cost.worst + state.tasks[index].spent
}

// The same, for a processor's `count` most urgent tasks.
spec fn all_served(
  analysis: Analysis,
  start: State,
  state: State,
  processor: Int,
  count: Int,
) -> Int {
  require start.fits(analysis.plan), state.fits(analysis.plan)
  require 0 <= processor < analysis.plan.ranked.size, count <= analysis.plan.ranked[processor].size
  decreases count

  if count <= 0 { return 0 }
  all_served(analysis, start, state, processor, count - 1)
    + served(analysis, start, state, analysis.plan.ranked[processor][count - 1])
}

// With guards, this task's releases since `start` have been a period apart.
spec fn is_spaced(analysis: Analysis, start: State, state: State, index: Int) -> Bool {
  require analysis.has(start, index), analysis.has(state, index)

  count = state.tasks[index].released - start.tasks[index].released
  count >= 0
    and state.tasks[index].finished >= start.tasks[index].finished
    and if analysis.run.policy == :guarded and count > 0 {
      state.tasks[index].released_at >= start.now + (count - 1) * analysis.plan.tasks[index].period
    }
}

spec fn Analysis.higher(self, index: Int) -> [Demand] {
  require 0 <= index < @plan.tasks.size

  @demands.ranked[@plan.tasks[index].processor][..@plan.tasks[index].priority]
}

spec fn Analysis.blocking(self, index: Int) -> Int {
  require 0 <= index < @plan.tasks.size

  @demands.ranked[@plan.tasks[index].processor][@plan.tasks[index].priority].blocking
}

// What's left of a task's blocking, after the time since `start` that went to less urgent work.
spec fn blocking_left(analysis: Analysis, start: State, state: State, index: Int) -> Int {
  require analysis.has(start, index), analysis.has(state, index)

  task = analysis.plan.tasks[index]
  analysis.blocking(index)
    + all_served(analysis, start, state, task.processor, task.priority + 1)
    - (state.now - start.now)
}

// At each length that the window had until `ago`, the task had been given all that its blocking and
// those above it could have left it. Since then, it has had the processor.
spec fn got_the_rest(analysis: Analysis, start: State, state: State, index: Int, ago: Int) -> Bool {
  require analysis.has(start, index), analysis.has(state, index)

  every length in 1..state.now - start.now - ago + 1 {
    length
      <= analysis.blocking(index)
        + served(analysis, start, state, index)
        - ago
        + most_work(analysis.higher(index), length)
  }
}

// Since `start`, the processor has worked only on this task, those above it and its blocking. A
// message got the rest up to when it began, too.
spec fn is_in_window(analysis: Analysis, start: State, state: State, index: Int) -> Bool {
  require analysis.has(state, index)

  task = analysis.plan.tasks[index]
  is_on_time(analysis, start)
    and is_quiet(analysis, start, index)
    and state.processors[task.processor].idle_at <= start.now <= state.now
    and (every priority in 0..task.priority + 1 {
      is_spaced(analysis, start, state, analysis.plan.ranked[task.processor][priority])
    })
    and is_free_within(analysis.plan, state, index, blocking_left(analysis, start, state, index))
    and if analysis.bounds[index] is not none {
      got_the_rest(analysis, start, state, index, 0)
        and (task.hold is not :bus
          or got_the_rest(analysis, start, state, index, state.tasks[index].spent))
    }
}

proof fn steps_are_within(analysis: Analysis, steps: [Step]) {
  require replay(analysis.plan, analysis.run, steps) is not none
  decreases steps.size
  claim every step in steps { is_within(analysis.plan, analysis.bounds, step) }

  if steps.last() is some(step) {
    done = steps[..steps.size - 1]
    steps_are_within(analysis, done)
    if step is :happen(event) and replay(analysis.plan, analysis.run, done) is some(state) {
      stays_on_time(analysis, done, state)
    }
  }
}

proof fn stays_on_time(analysis: Analysis, steps: [Step], state: State) {
  require replay(analysis.plan, analysis.run, steps) == state
  decreases steps.size
  claim is_on_time(analysis, state)
  claim every index in 0..analysis.plan.tasks.size {
    is_in_window(analysis, window_start(analysis, steps, index), state, index)
  }

  if steps.size == 0 {
    starts_on_time(analysis)
    prove every index in 0..analysis.plan.tasks.size {
      is_in_window(analysis, state, state, index)
    } by {
      window_opens(analysis, state, index)
    }
  } else {
    done = steps[..steps.size - 1]
    prove replay(analysis.plan, analysis.run, done) is not none
    if replay(analysis.plan, analysis.run, done) is some(earlier) {
      stays_on_time(analysis, done, earlier)
      holds_stay_nested(analysis.plan, analysis.run, done, earlier)
      if steps[steps.size - 1] is :happen(event) {
        event_is_on_time(analysis, earlier, event, state)
        prove every index in 0..analysis.plan.tasks.size {
          is_in_window(analysis, window_start(analysis, steps, index), state, index)
        } by {
          if is_quiet(analysis, state, index) {
            window_opens(analysis, state, index)
          } else {
            event_keeps_window(
              analysis,
              window_start(analysis, done, index),
              earlier,
              event,
              state,
              index,
            )
          }
        }
      }

      if steps[steps.size - 1] is :wait(until) {
        prove is_wait(analysis, earlier, state)
        prove every index in 0..analysis.plan.tasks.size { is_orderly(analysis, state, index) } by {
          wait_is_orderly(analysis, earlier, state, index)
        }

        prove every index in 0..analysis.plan.tasks.size {
          not earlier.tasks[index].has_work() or finishes_in_time(analysis, state, index)
        } by {
          window_ends_in_time(analysis, window_start(analysis, done, index), earlier, state, index)
        }

        prove every index in 0..analysis.plan.tasks.size {
          releases_in_time(analysis, state, index) and finishes_in_time(analysis, state, index)
        } by {
          wait_is_on_time(analysis, earlier, state, index)
        }

        prove is_on_time(analysis, state)
        prove every index in 0..analysis.plan.tasks.size {
          is_in_window(analysis, window_start(analysis, steps, index), state, index)
        } by {
          if is_quiet(analysis, state, index) {
            window_opens(analysis, state, index)
          } else {
            prove not is_quiet(analysis, earlier, index)
            wait_keeps_window(analysis, window_start(analysis, done, index), earlier, state, index)
          }
        }
      }
    }
  }
}

proof fn bounds_rise(analysis: Analysis, index: Int) {
  require 0 <= index < analysis.plan.tasks.size
  decreases index
  claim if analysis.bounds[index] is some(bound) {
    latest_release(analysis.plan, analysis.bounds, index) is some(latest) and 0 <= latest <= bound
  }

  task = analysis.plan.tasks[index]
  if index > 0 { bounds_rise(analysis, index - 1) }
  if analysis.bounds[index] is some(bound)
      and latest_release(analysis.plan, analysis.bounds, index) is some(latest) {
    prove fits_by(
      analysis.demands.ranked[task.processor][task.priority],
      analysis.higher(index),
      0,
      bound - latest,
    )
  }
}

proof fn starts_on_time(analysis: Analysis) {
  claim is_on_time(analysis, first_state(analysis.plan))

  prove every index in 0..analysis.plan.tasks.size { (analysis.bounds[index] else 0) >= 0 } by {
    bounds_rise(analysis, index)
  }
}

proof fn event_is_on_time(analysis: Analysis, state: State, event: Event, next: State) {
  require is_on_time(analysis, state), state.allows(analysis.plan, analysis.run, event)
  require next == state.after(analysis.plan, event)
  claim is_on_time(analysis, next)

  prove next.fits(analysis.plan) and next.now == state.now
  prove is_orderly(analysis, state, event.task)
  prove event.task == 0 or is_orderly(analysis, state, event.task - 1)
  prove is_orderly(analysis, next, event.task) by { cases event.action }
  prove every index in 0..next.tasks.size { is_orderly(analysis, next, index) } by {
    prove is_orderly(analysis, state, index)
  }

  prove every index in 0..next.tasks.size { releases_in_time(analysis, next, index) } by {
    prove releases_in_time(analysis, state, index)
  }

  prove every index in 0..next.tasks.size { finishes_in_time(analysis, next, index) } by {
    prove finishes_in_time(analysis, state, index)
  }
}

spec fn is_wait(analysis: Analysis, state: State, next: State) -> Bool {
  is_on_time(analysis, state)
    and has_nested_holds(analysis.plan, state)
    and state.may_wait(analysis.plan, analysis.run, next.now)
    and next == state.at(analysis.plan, next.now)
}

proof fn wait_is_orderly(analysis: Analysis, state: State, next: State, index: Int) {
  require is_wait(analysis, state, next), analysis.has(state, index)
  claim is_orderly(analysis, next, index)

  prove is_orderly(analysis, state, index)
  prove state.has_no_switch_due(analysis.plan, analysis.plan.tasks[index].processor, next.now)
}

// A round that hasn't been released is as timely as its predecessor, or as the round before it.
proof fn wait_is_on_time(analysis: Analysis, state: State, next: State, index: Int) {
  require is_wait(analysis, state, next), analysis.has(state, index)
  require every busy in 0..state.tasks.size {
    not state.tasks[busy].has_work() or finishes_in_time(analysis, next, busy)
  }

  decreases index
  claim releases_in_time(analysis, next, index) and finishes_in_time(analysis, next, index)

  if index > 0 { wait_is_on_time(analysis, state, next, index - 1) }

  bounds_rise(analysis, index)
  prove is_orderly(analysis, state, index) and releases_in_time(analysis, state, index)
  prove state.has_no_arrival_due(analysis.plan, analysis.run, index, next.now)
  prove releases_in_time(analysis, next, index)
}

proof fn window_opens(analysis: Analysis, state: State, index: Int) {
  require is_on_time(analysis, state), analysis.has(state, index), is_quiet(analysis, state, index)
  claim is_in_window(analysis, state, state, index)

  task = analysis.plan.tasks[index]
  prove every count in 0..task.priority + 2 {
    all_served(analysis, state, state, task.processor, count) >= 0
  }
}

// No task's time goes down, and the one at priority `gainer` gains `gain`.
proof fn served_grows(
  analysis: Analysis,
  start: State,
  state: State,
  next: State,
  processor: Int,
  count: Int,
  gainer: Int,
  gain: Int,
) {
  require start.fits(analysis.plan), state.fits(analysis.plan), next.fits(analysis.plan)
  require 0 <= processor < analysis.plan.ranked.size, count <= analysis.plan.ranked[processor].size
  require every priority, index in analysis.plan.ranked[processor] {
    served(analysis, start, next, index)
      >= served(analysis, start, state, index) + if priority == gainer { gain } else { 0 }
  }

  decreases count
  claim all_served(analysis, start, next, processor, count)
    >= all_served(analysis, start, state, processor, count)
      + if 0 <= gainer < count { gain } else { 0 }

  if count > 0 {
    served_grows(analysis, start, state, next, processor, count - 1, gainer, gain)
  }
}

proof fn event_keeps_window(
  analysis: Analysis,
  start: State,
  state: State,
  event: Event,
  next: State,
  index: Int,
) {
  require is_on_time(analysis, state),
    analysis.has(state, index),
    is_in_window(analysis, start, state, index)
  require state.allows(analysis.plan, analysis.run, event),
    next == state.after(analysis.plan, event)
  require not is_quiet(analysis, next, index)
  claim is_in_window(analysis, start, next, index)

  task = analysis.plan.tasks[index]
  prove next.fits(analysis.plan) and next.now == state.now
  prove next.processors[task.processor].idle_at == state.processors[task.processor].idle_at
  prove every other in 0..state.tasks.size {
    served(analysis, start, next, other) >= served(analysis, start, state, other)
  }

  served_grows(analysis, start, state, next, task.processor, task.priority + 1, 0, 0)
  prove every priority in 0..task.priority + 1 {
    is_spaced(analysis, start, next, analysis.plan.ranked[task.processor][priority])
  } by {
    other = analysis.plan.ranked[task.processor][priority]
    prove is_spaced(analysis, start, state, other) and is_orderly(analysis, start, other)
  }

  prove every other, tally in next.tasks {
    tally.spent == 0 or tally.spent == state.tasks[other].spent
  }

  prove is_free_within(analysis.plan, next, index, blocking_left(analysis, start, next, index))
  if analysis.bounds[index] is not none { prove got_the_rest(analysis, start, next, index, 0) }
}

// A more urgent task has had no more time than the analysis allows it in a window of this length.
proof fn rival_is_limited(
  analysis: Analysis,
  start: State,
  state: State,
  next: State,
  index: Int,
  priority: Int,
  length: Int,
) {
  spec task = analysis.plan.tasks[index]

  require is_wait(analysis, state, next),
    analysis.has(state, index),
    is_in_window(analysis, start, state, index)
  require analysis.bounds[index] is not none,
    0 <= priority < task.priority,
    length > state.now - start.now

  spec demand = analysis.demands.ranked[task.processor][priority]
  claim served(analysis, start, next, analysis.plan.ranked[task.processor][priority])
    <= (length + demand.jitter).ceil_div(demand.period) * demand.cost

  rival = analysis.plan.ranked[task.processor][priority]
  count = state.tasks[rival].released - start.tasks[rival].released
  wait_is_orderly(analysis, state, next, rival)
  prove is_spaced(analysis, start, state, rival) and is_orderly(analysis, state, rival)
  prove is_orderly(analysis, start, rival) and not start.tasks[rival].has_work()
  prove demand.period == analysis.plan.tasks[rival].period
    and demand.cost == analysis.plan.tasks[rival].cost.worst
  unfinished = next.tasks[rival].released - next.tasks[rival].finished
  prove next.tasks[rival].spent <= unfinished * demand.cost
  prove served(analysis, start, next, rival)
    == (count - unfinished) * demand.cost + next.tasks[rival].spent
  prove served(analysis, start, next, rival) <= count * demand.cost
  if count > 0 and analysis.run.policy == :immediate {
    prove analysis.demands.justify_one(analysis.plan, analysis.run.policy, analysis.bounds, index)
    prove is_spread_within(analysis.plan, analysis.bounds, rival, demand.jitter)
    prove releases_in_time(analysis, start, rival)
    prove start_of(analysis.plan.tasks[rival], start.tasks[rival].released) < analysis.run.duration
    prove start_of(analysis.plan.tasks[rival], state.tasks[rival].released - 1)
        + earliest_release(analysis.plan, rival)
      <= state.now
  }

  prove (count - 1) * demand.period < length + demand.jitter
  prove count <= (length + demand.jitter).ceil_div(demand.period)
}

proof fn rivals_are_limited(
  analysis: Analysis,
  start: State,
  state: State,
  next: State,
  index: Int,
  count: Int,
  length: Int,
) {
  spec task = analysis.plan.tasks[index]

  require is_wait(analysis, state, next),
    analysis.has(state, index),
    is_in_window(analysis, start, state, index)
  require analysis.bounds[index] is not none,
    0 <= count <= task.priority,
    length > state.now - start.now
  decreases count

  claim all_served(analysis, start, next, task.processor, count)
    <= most_work(analysis.demands.ranked[task.processor][..count], length)

  if count > 0 {
    rivals_are_limited(analysis, start, state, next, index, count - 1, length)
    rival_is_limited(analysis, start, state, next, index, count - 1, length)
  }
}

// While the window is open, all of the time goes to this task, those above it and its blocking.
proof fn wait_is_served(analysis: Analysis, start: State, state: State, next: State, index: Int) {
  spec task = analysis.plan.tasks[index]

  require is_wait(analysis, state, next),
    analysis.has(state, index),
    is_in_window(analysis, start, state, index)
  require not is_quiet(analysis, state, index)

  claim is_free_within(analysis.plan, next, index, blocking_left(analysis, start, next, index))

  wait_uses_up_hold(
    analysis.plan,
    analysis.run,
    state,
    next,
    index,
    blocking_left(analysis, start, state, index),
  )
  prove state.has_no_switch_due(analysis.plan, task.processor, next.now)
  prove state.processors[task.processor].running is not none
  if state.processors[task.processor].running is some(running) {
    gainer = analysis.plan.tasks[running].priority
    served_grows(
      analysis,
      start,
      state,
      next,
      task.processor,
      task.priority + 1,
      gainer,
      next.now - state.now,
    )
  }
}

proof fn wait_keeps_window(
  analysis: Analysis,
  start: State,
  state: State,
  next: State,
  index: Int,
) {
  require is_wait(analysis, state, next),
    analysis.has(state, index),
    is_in_window(analysis, start, state, index)
  require not is_quiet(analysis, state, index)
  claim is_in_window(analysis, start, next, index)

  task = analysis.plan.tasks[index]
  wait_is_served(analysis, start, state, next, index)
  prove served(analysis, start, next, index) >= served(analysis, start, state, index)
  prove every priority in 0..task.priority + 1 {
    is_spaced(analysis, start, next, analysis.plan.ranked[task.processor][priority])
  } by {
    prove is_spaced(analysis, start, state, analysis.plan.ranked[task.processor][priority])
  }

  if analysis.bounds[index] is not none {
    prove every length in state.now - start.now + 1..next.now - start.now + 1 {
      length
        <= analysis.blocking(index)
          + served(analysis, start, next, index)
          + most_work(analysis.higher(index), length)
    } by {
      rivals_are_limited(analysis, start, state, next, index, task.priority, length)
    }

    prove got_the_rest(analysis, start, next, index, 0)
    if task.hold is :bus {
      prove is_orderly(analysis, state, index) and has_ceiling(analysis.plan.tasks, task)
      prove state.has_no_switch_due(analysis.plan, task.processor, next.now)
      prove analysis.plan.ranked[task.processor][task.priority] == index
      prove state.tasks[index].spent == 0 or state.processors[task.processor].running == index
      prove got_the_rest(analysis, start, next, index, next.tasks[index].spent) by {
        cases state.processors[task.processor].running == index
      }
    }
  }
}

// The analysis found a window with room for the oldest unfinished round, and time can't pass its
// end by more than that round's tail.
proof fn window_ends_in_time(
  analysis: Analysis,
  start: State,
  state: State,
  next: State,
  index: Int,
) {
  require is_wait(analysis, state, next),
    analysis.has(state, index),
    is_in_window(analysis, start, state, index)
  claim not state.tasks[index].has_work() or finishes_in_time(analysis, next, index)

  task = analysis.plan.tasks[index]
  demand = analysis.demands.ranked[task.processor][task.priority]
  round = state.tasks[index].finished - start.tasks[index].finished
  prove analysis.demands.justify_one(analysis.plan, analysis.run.policy, analysis.bounds, index)
  if state.tasks[index].has_work()
      and analysis.bounds[index] is some(bound)
      and latest_release(analysis.plan, analysis.bounds, index) is some(latest) {
    prove is_orderly(analysis, state, index) and is_spaced(analysis, start, state, index)
    prove is_orderly(analysis, start, index)
      and releases_in_time(analysis, start, index)
      and not start.tasks[index].has_work()
    prove 0 <= round < Int.max_value()
    prove start.now <= start_of(task, start.tasks[index].finished) + latest
    prove fits_by(demand, analysis.higher(index), round, bound - latest)
    wait_is_served(analysis, start, state, next, index)
    wait_is_orderly(analysis, state, next, index)
    wait_keeps_window(analysis, start, state, next, index)
    prove demand.period == task.period
      and demand.cost == task.cost.worst
      and demand.is_message == (task.hold is :bus)
    prove served(analysis, start, state, index) == round * demand.cost + state.tasks[index].spent
    prove served(analysis, start, next, index) == round * demand.cost + next.tasks[index].spent
    prove every window in 1..round * task.period + bound - latest - demand.tail() + 1 {
      if has_room(demand, analysis.higher(index), round, window) {
        next.now <= start.now + window + demand.tail()
      }
    } by {
      if task.hold is :bus {
        prove got_the_rest(analysis, start, next, index, next.tasks[index].spent)
        prove window > next.now - start.now - next.tasks[index].spent
      } else {
        prove window > state.now - start.now
        rivals_are_limited(analysis, start, state, next, index, task.priority, window)
      }
    }
  }
}
