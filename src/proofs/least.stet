// Why bounds that come from exact responses are the least that can be justified.
part of bounds

// The stage can't be said to respond in less than `delay`.
spec fn is_needed(ranked: [Demand], priority: Int, delay: Int) -> Bool {
  0 <= priority < ranked.size
    and not responds_within(ranked[priority], ranked[..priority], delay - 1)
}

spec fn is_least_release(plan: Plan, policy: Policy, index: Int, time: Int) -> Bool {
  0 <= index < plan.tasks.size
    and if plan.tasks[index].position == 0 {
      time <= 0
    } else {
      is_least(plan, policy, index - 1, time)
    }
}

// `ranked` describes a processor's stages, with no more jitter than any analysis has to suppose.
spec fn is_modest(plan: Plan, policy: Policy, processor: Int, ranked: [Demand]) -> Bool {
  0 <= processor < plan.ranked.size
    and ranked.size == plan.ranked[processor].size
    and every priority, index in plan.ranked[processor] {
      demand = ranked[priority]
      is_demand_of(plan, plan.tasks[index], demand)
        and if policy == :guarded {
          demand.jitter == 0
        } else {
          is_least_release(plan, policy, index, earliest_release(plan, index) + demand.jitter)
        }
    }
}

spec fn are_least_jitters(plan: Plan, estimates: [Estimate]) -> Bool {
  every processor, estimate in estimates {
    is_modest(plan, :immediate, processor, estimate.demands)
  }
}

proof fn exact_is_least(
  plan: Plan,
  policy: Policy,
  index: Int,
  ranked: [Demand],
  release: Int,
  delay: Int,
) {
  require is_least_release(plan, policy, index, release)
  require is_modest(plan, policy, plan.tasks[index].processor, ranked)
  require is_needed(ranked, plan.tasks[index].priority, delay)
  claim is_least(plan, policy, index, release + delay)

  task = plan.tasks[index]
  prove every rival: Rival {
    if rival.demands.justify(plan, policy, rival.bounds)
        and rival.bounds.get(index) is some(some(other)) {
      release + delay <= other
    }
  } by {
    prove rival.demands.justify_one(plan, policy, rival.bounds, index)
    theirs = rival.demands.ranked[task.processor]
    if rival.bounds[index] is some(bound)
        and latest_release(plan, rival.bounds, index) is some(latest) {
      prove every higher in 0..task.priority { ranked[higher].jitter <= theirs[higher].jitter }

      less_jitter_responds(ranked, theirs, task.priority, bound - latest)
    }
  }
}

proof fn raise_is_least(plan: Plan, estimates: [Estimate], index: Int, time: Int) {
  require 0 <= index < plan.tasks.size, estimates.size == plan.ranked.size
  require are_least_jitters(plan, estimates)

  spec task = plan.tasks[index]
  spec ranked = estimates[task.processor].demands

  require is_needed(ranked, task.priority, time - ranked[task.priority].jitter)

  claim is_least(plan, :immediate, index, earliest_release(plan, index) + time)

  jitter = ranked[task.priority].jitter
  exact_is_least(
    plan,
    :immediate,
    index,
    ranked,
    earliest_release(plan, index) + jitter,
    time - jitter,
  )
}

// No analysis can have a task finish sooner than its chain's best costs allow.
proof fn earliest_is_least(plan: Plan, index: Int) {
  require 0 <= index < plan.tasks.size
  decreases index

  spec earliest = earliest_release(plan, index)
  claim is_least_release(plan, :immediate, index, earliest)
  claim is_least(plan, :immediate, index, earliest + plan.tasks[index].cost.best)

  task = plan.tasks[index]
  if task.position > 0 { earliest_is_least(plan, index - 1) }
  prove every rival: Rival {
    if rival.demands.justify(plan, :immediate, rival.bounds)
        and rival.bounds.get(index) is some(some(other)) {
      earliest + task.cost.best <= other
    }
  } by {
    theirs = rival.demands.ranked[task.processor]
    if rival.bounds[index] is some(bound)
        and latest_release(plan, rival.bounds, index) is some(latest) {
      response.cost_is_needed(theirs[task.priority], theirs[..task.priority], bound - latest)
    }
  }
}

proof fn less_jitter_responds(ranked: [Demand], theirs: [Demand], priority: Int, delay: Int) {
  require 0 <= priority < min(ranked.size, theirs.size)

  spec (stage, other) = (ranked[priority], theirs[priority])

  require stage.period == other.period, stage.cost == other.cost
  require stage.blocking == other.blocking, stage.is_message == other.is_message
  require have_less_jitter(ranked[..priority], theirs[..priority])
  require responds_within(other, theirs[..priority], delay)

  claim responds_within(stage, ranked[..priority], delay)

  prove every round in 0..Int.max_value() { fits_by(stage, ranked[..priority], round, delay) } by {
    prove every window in 1..round * stage.period + delay - stage.tail() + 1 {
      if has_room(other, theirs[..priority], round, window) {
        fits_by(stage, ranked[..priority], round, delay)
      }
    } by {
      less_jitter_is_less_work(ranked[..priority], theirs[..priority], window)
    }
  }
}

spec fn have_less_jitter(stages: [Demand], others: [Demand]) -> Bool {
  stages.size == others.size and every at, stage in stages {
    other = others[at]
    stage.period == other.period and stage.cost == other.cost and stage.jitter <= other.jitter
  }
}

proof fn less_jitter_is_less_work(stages: [Demand], others: [Demand], window: Int) {
  require have_less_jitter(stages, others)
  claim most_work(stages, window) <= most_work(others, window)

  if stages.last() is some(stage) and others.last() is some(other) {
    less_jitter_is_less_work(stages[..stages.size - 1], others[..others.size - 1], window)
    prove (window + stage.jitter).ceil_div(stage.period)
      <= (window + other.jitter).ceil_div(stage.period)
  }
}
