// Proves that any run which follows the rules keeps within sound bounds. None of this is built.
//
// It goes a step at a time, and shows that no stage's next round is ever overdue. For a round
// that's released, that's because it's in a busy window, which can't outlast the analysis.
part proofs/holds, proofs/timing

import ./blocking { can_block, covers_blocking }
import ./bounds { Demands, are_sound, earliest_release, is_spread_within, latest_release }
import ./machine { Event, Run }
import ./plan { Plan, Task, has_ceiling }
import ./response { Demand, fits_by, has_room, most_work }
import ./rules { History, State, Step, first_state, is_holding, replay, start_of }

// Every round that has finished took no longer than its task's bound.
pub spec fn keeps_within(history: History, bounds: [i128?]) -> Bool {
  every step in history.steps { is_within(history.plan, bounds, step) }
}

spec fn is_within(plan: Plan, bounds: [i128?], step: Step) -> Bool {
  if step is :happen(event) and event.action is :finish {
    event.task < min(plan.tasks.size, bounds.size)
      and if bounds[event.task] is some(bound) {
        event.time - start_of(plan.tasks[event.task], event.round) <= bound
      }
  } else {
    true
  }
}

pub proof fn sound_bounds_hold(history: History, bounds: [i128?]) {
  about keeps_within(history, bounds)
  claim if are_sound(history.plan, history.run.policy, bounds) { keeps_within(history, bounds) }

  prove every demands: Demands {
    if demands.justify(history.plan, history.run.policy, bounds) { keeps_within(history, bounds) }
  } by {
    analysis = Analysis { plan: history.plan, run: history.run, demands, bounds }
    steps_are_within(analysis, history.steps)
  }
}

// A less urgent task has this one's processor.
pub spec fn is_overtaken(plan: Plan, state: State, index: Int) -> Bool {
  require state.fits(plan), 0 <= index < plan.tasks.size

  running = state.processors[plan.tasks[index].processor].running else return false
  plan.tasks.get(running) is some(other) and other.priority > plan.tasks[index].priority
}
