// What it means for bounds to be sound, to be missing only after an overload, and to be the least
// there are. None of this is built. `bounds` claims these of what it calculates, and `timing`
// proves that every run keeps within sound bounds.
import ./blocking { is_blocking }
import ./gate { Policy }
import ./plan { Plan, Task }
import ./response { Demand, Multiple, is_common_multiple, responds_within, steady_work }

// What an analysis supposes of each processor's stages, in order of priority.
pub spec data Demands { ranked: List<List<Demand>> }

pub spec fn are_sound(plan: Plan, policy: Policy, bounds: [i128?]) -> Bool {
  any demands: Demands { demands.justify(plan, policy, bounds) }
}

pub spec fn Demands.describe(self, plan: Plan) -> Bool {
  @ranked.size == plan.ranked.size
    and (every processor, indexes in plan.ranked { @ranked[processor].size == indexes.size })
    and every task in plan.tasks {
      is_demand_of(plan, task, @ranked[task.processor][task.priority])
    }
}

pub spec fn is_demand_of(plan: Plan, task: Task, demand: Demand) -> Bool {
  (demand.period == task.period and demand.cost == task.cost.worst)
    and demand.is_message == (task.hold is :bus)
    and is_blocking(plan.tasks, task, demand.blocking)
}

pub spec fn Demands.justify(self, plan: Plan, policy: Policy, bounds: [i128?]) -> Bool {
  @describe(plan)
    and bounds.size == plan.tasks.size
    and every index in 0..bounds.size { @justify_one(plan, policy, bounds, index) }
}

// A finite bound leaves time to respond after the latest release. Without guards, that has to allow
// for the spread of every more urgent stage's releases.
pub spec fn Demands.justify_one(
  self,
  plan: Plan,
  policy: Policy,
  bounds: [i128?],
  index: Int,
) -> Bool {
  require @describe(plan), 0 <= index < bounds.size, index < plan.tasks.size

  bound = bounds[index] else return true
  release = latest_release(plan, bounds, index) else return false
  task = plan.tasks[index]
  ranked = @ranked[task.processor]
  responds_within(ranked[task.priority], ranked[..task.priority], bound - release)
    and (policy == :guarded or every higher in 0..task.priority {
      is_spread_within(plan, bounds, plan.ranked[task.processor][higher], ranked[higher].jitter)
    })
}

pub spec fn is_spread_within(plan: Plan, bounds: [i128?], index: Int, jitter: Int) -> Bool {
  0 <= index < min(bounds.size, plan.tasks.size)
    and latest_release(plan, bounds, index) is some(latest)
    and latest <= earliest_release(plan, index) + jitter
}

pub spec fn latest_release(plan: Plan, bounds: [i128?], index: Int) -> i128? {
  require 0 <= index < bounds.size, index < plan.tasks.size

  if plan.tasks[index].position == 0 { 0 } else { bounds[index - 1] }
}

pub spec fn earliest_release(plan: Plan, index: Int) -> Int {
  require 0 <= index < plan.tasks.size
  decreases index
  claim result >= 0

  if plan.tasks[index].position == 0 { return 0 }
  earliest_release(plan, index - 1) + plan.tasks[index - 1].cost.best
}

// Over some span of whole periods, these stages need more than all of it.
pub spec fn is_overload(stages: [Demand]) -> Bool {
  any span: Multiple { overfill(stages, span.value) }
}

pub spec fn overfill(stages: [Demand], span: Int) -> Bool {
  is_common_multiple(stages, span) and steady_work(stages, span) > span
}

// A task lacks a bound only if the one before it does, or if it and the more urgent ones on its
// processor are an overload.
pub spec fn Demands.excuse_one(self, plan: Plan, bounds: [i128?], index: Int) -> Bool {
  require @describe(plan), 0 <= index < bounds.size, index < plan.tasks.size

  task = plan.tasks[index]
  bounds[index] is not none
    or latest_release(plan, bounds, index) is none
    or any count in 1..task.priority + 2 { is_overload(@ranked[task.processor][..count]) }
}

pub spec fn are_finite_unless_overloaded(plan: Plan, bounds: [i128?]) -> Bool {
  any demands: Demands {
    demands.describe(plan)
      and bounds.size == plan.tasks.size
      and every index in 0..bounds.size { demands.excuse_one(plan, bounds, index) }
  }
}

// Any other bounds, and what they suppose.
pub spec data Rival { demands: Demands, bounds: List<i128?> }

// However long it searched, no analysis could justify a smaller bound for this task.
pub spec fn is_least(plan: Plan, policy: Policy, index: Int, bound: Int) -> Bool {
  every rival: Rival {
    if rival.demands.justify(plan, policy, rival.bounds)
        and rival.bounds.get(index) is some(some(other)) {
      bound <= other
    }
  }
}

pub spec fn are_least(plan: Plan, policy: Policy, bounds: [i128?]) -> Bool {
  every index, found in bounds {
    if found is some(bound) { is_least(plan, policy, index, bound) }
  }
}
