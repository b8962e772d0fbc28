// Proves that any run which follows the rules keeps within sound bounds, and that no round waits
// for less urgent work for longer than its blocking. None of this is built.
//
// It goes a step at a time, and shows that no stage's next round is ever overdue. For a round
// that's released, that's because it's in a busy spell, which can't outlast the analysis.
part proofs/holds, proofs/timing

import ./blocking { are_blocking_times, can_block, covers_blocking }
import ./justification { Demands, are_sound, earliest_release, is_spread_within, latest_release }
import ./machine { Event, Run }
import ./plan { Plan, Task, has_ceiling }
import ./response { Demand, fits_by, has_room, most_work }
import ./rules { History, State, Step, first_state, is_holding, replay, start_of }
import ./workload { Ticks }

// Every round that has finished took no longer than its task's bound.
pub spec fn keeps_within(history: History, bounds: [i128?]) -> Bool {
  every step in history.steps { is_within(history.plan, bounds, step) }
}

spec fn is_within(plan: Plan, bounds: [i128?], step: Step) -> Bool {
  if step is :happen(event) and event.action is :finish {
    event.task < min(plan.tasks.size, bounds.size)
      and if bounds[event.task] is some(bound) {
        event.time - start_of(plan.tasks[event.task], event.round) <= bound
      }
  } else {
    true
  }
}

pub proof fn sound_bounds_hold(history: History, bounds: [i128?]) {
  about keeps_within(history, bounds)
  claim if are_sound(history.plan, history.run.policy, bounds) { keeps_within(history, bounds) }

  prove every demands: Demands {
    if demands.justify(history.plan, history.run.policy, bounds) { keeps_within(history, bounds) }
  } by {
    analysis = Analysis { plan: history.plan, run: history.run, demands, bounds }
    steps_are_within(analysis, history.steps)
  }
}

// A less urgent task has this one's processor.
pub spec fn is_overtaken(plan: Plan, state: State, index: Int) -> Bool {
  require state.fits(plan), 0 <= index < plan.tasks.size

  running = state.processors[plan.tasks[index].processor].running else return false
  plan.tasks.get(running) is some(other) and other.priority > plan.tasks[index].priority
}

// How long less urgent tasks have run on this round's processor, between its release and its
// finish.
pub spec fn time_blocked(plan: Plan, run: Run, steps: [Step], index: Int, round: Int) -> Int {
  require 0 <= index < plan.tasks.size

  step = steps.last() else return 0
  done = steps[..steps.size - 1]
  time_blocked(plan, run, done, index, round)
    + if step is :wait(until)
        and replay(plan, run, done) is some(state)
        and state.tasks[index].finished <= round < state.tasks[index].released
        and is_overtaken(plan, state, index) {
          until - state.now
        } else {
          0
        }
}

pub spec fn is_blocked_within(history: History, blocking: [List<Ticks>]) -> Bool {
  are_blocking_times(history.plan, blocking) and every index, task in history.plan.tasks {
    every round in 0..history.state.tasks[index].released {
      time_blocked(history.plan, history.run, history.steps, index, round)
        <= blocking[task.processor][task.priority]
    }
  }
}

pub proof fn blocking_times_hold(history: History, blocking: [List<Ticks>]) {
  about is_blocked_within(history, blocking)
  claim if are_blocking_times(history.plan, blocking) { is_blocked_within(history, blocking) }

  if are_blocking_times(history.plan, blocking) {
    prove every index, task in history.plan.tasks {
      every round in 0..history.state.tasks[index].released {
        time_blocked(history.plan, history.run, history.steps, index, round)
          <= blocking[task.processor][task.priority]
      }
    } by {
      round_is_blocked_within(
        history.plan,
        history.run,
        history.steps,
        history.state,
        index,
        round,
        blocking[task.processor][task.priority],
      )
    }
  }
}
