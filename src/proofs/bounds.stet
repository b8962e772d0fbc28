// What's true of the bounds while they're being worked out.
part of bounds

spec fn are_spares(demands: [Demand], spares: [Fraction]) -> Bool {
  spares.size <= demands.size
    and every priority, spare in spares { leaves(demands[priority], demands[..priority], spare) }
}

spec fn is_load_of(demands: [Demand], load: Load) -> Bool {
  is_common_multiple(demands, load.capacity.value())
    and load.used.value() == steady_work(demands, load.capacity.value())
}

proof fn load_grows(higher: [Demand], stage: Demand, earlier: Load, load: Load) {
  spec (span, longer) = (earlier.capacity.value(), load.capacity.value())

  require is_load_of(higher, earlier), longer % span == 0, longer % stage.period == 0
  require load.used.value()
    == earlier.used.value() * (longer / span) + stage.cost * (longer / stage.period)

  claim is_load_of(higher + [stage], load)
  claim if load.used.value() <= longer {
    stage.cost * span <= stage.period * (span - earlier.used.value())
  }

  response.steady_work_scales(higher, span, longer)
  prove steady_work(higher, longer) * span == earlier.used.value() * (longer / span) * span
  prove longer.ceil_div(stage.period) == longer / stage.period
  if load.used.value() <= longer {
    response.multiplying_keeps_order(load.used.value(), longer, stage.period)
    response.multiplying_keeps_order(
      stage.cost * span,
      stage.period * (span - earlier.used.value()),
      longer / span,
    )
  }
}

proof fn overload_is_real(stages: [Demand], span: Multiple) {
  claim if overfill(stages, span.value) { is_overload(stages) }
}

proof fn jitter_leaves_the_same(earlier: [Demand], demands: [Demand], priority: Int, spare: Int) {
  require earlier.size == demands.size, 0 <= priority < demands.size
  require every at, demand in demands {
    demand.period == earlier[at].period and demand.cost == earlier[at].cost
  }

  require leaves(earlier[priority], earlier[..priority], spare)
  claim leaves(demands[priority], demands[..priority], spare)
}

// What holds of a draft between one task and the next. Exact searches never overshoot.
spec fn Draft.is_valid(self, plan: Plan) -> Bool {
  @earliest.size == plan.tasks.size
    and (every index, release in @earliest { release == earliest_release(plan, index) })
    and are_consistent(plan, @estimates, @bounds)
    and (@gave_up or (are_least(plan, :immediate, @bounds) and are_least_jitters(plan, @estimates)))
}

// Each jitter covers the bound before it, and each bound covers its response, unless that's stale.
spec fn are_consistent(plan: Plan, estimates: [Estimate], bounds: [i128?]) -> Bool {
  estimates.size == plan.ranked.size
    and bounds.size == plan.tasks.size
    and (every processor, indexes in plan.ranked {
      estimates[processor].demands.size == indexes.size
    })
    and every index, task in plan.tasks {
      estimate = estimates[task.processor]
      demand = estimate.demands[task.priority]
      has_spare = task.priority < estimate.spares.size
      is_demand_of(plan, task, demand)
        and (not has_spare or is_spread_within(plan, bounds, index, demand.jitter))
        and if bounds[index] is some(bound) and not estimate.is_stale[task.priority] {
          has_spare and bound >= earliest_release(plan, index) + estimate.responses[task.priority]
        }
    }
}

// None of the first `count` tasks has a finite bound that's stale.
spec fn are_fresh(plan: Plan, estimates: [Estimate], bounds: [i128?], count: Int) -> Bool {
  require are_consistent(plan, estimates, bounds), count <= plan.tasks.size

  every index in 0..count {
    task = plan.tasks[index]
    bounds[index] is none or not estimates[task.processor].is_stale[task.priority]
  }
}

proof fn settled_bounds_are_sound(plan: Plan, estimates: [Estimate], bounds: [i128?]) {
  require are_consistent(plan, estimates, bounds),
    are_fresh(plan, estimates, bounds, plan.tasks.size)
  claim are_sound(plan, :immediate, bounds)

  demands = Demands { ranked: estimates.map(estimate => estimate.demands) }
  prove every index in 0..bounds.size { demands.justify_one(plan, :immediate, bounds, index) } by {
    task = plan.tasks[index]
    estimate = estimates[task.processor]
    demand = estimate.demands[task.priority]
    if bounds[index] is some(bound) and latest_release(plan, bounds, index) is some(release) {
      later_is_enough(
        demand,
        estimate.demands[..task.priority],
        estimate.responses[task.priority] - demand.jitter,
        bound - release,
      )
    }
  }
}

proof fn later_is_enough(stage: Demand, higher: [Demand], delay: Int, later: Int) {
  require responds_within(stage, higher, delay), delay <= later
  claim responds_within(stage, higher, later)
}
