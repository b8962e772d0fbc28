// What's true of the bounds while they're being worked out.
part of bounds

spec fn are_spares(demands: [Demand], spares: [Fraction]) -> Bool {
  spares.size <= demands.size
    and every priority, spare in spares { leaves(demands[priority], demands[..priority], spare) }
}

spec fn is_load_of(demands: [Demand], load: Load) -> Bool {
  is_common_multiple(demands, load.capacity.value())
    and load.used.value() == steady_work(demands, load.capacity.value())
}

proof fn load_grows(higher: [Demand], stage: Demand, earlier: Load, load: Load) {
  spec (span, longer) = (earlier.capacity.value(), load.capacity.value())

  require is_load_of(higher, earlier), longer % span == 0, longer % stage.period == 0
  require load.used.value()
    == earlier.used.value() * (longer / span) + stage.cost * (longer / stage.period)

  claim is_load_of(higher + [stage], load)
  claim if load.used.value() <= longer {
    stage.cost * span <= stage.period * (span - earlier.used.value())
  }

  prove every other in higher { longer % other.period == 0 } by {
    prove longer == longer / span * (span / other.period) * other.period
  }

  response.steady_work_scales(higher, span, longer)
  prove steady_work(higher, longer) * span == earlier.used.value() * (longer / span) * span
  prove steady_work(higher, longer) == earlier.used.value() * (longer / span)
  prove longer.ceil_div(stage.period) == longer / stage.period
  if load.used.value() <= longer {
    response.multiplying_keeps_order(load.used.value(), longer, stage.period)
    response.multiplying_keeps_order(
      stage.cost * span,
      stage.period * (span - earlier.used.value()),
      longer / span,
    )
  }
}

proof fn jitter_leaves_the_same(earlier: [Demand], demands: [Demand], priority: Int, spare: Int) {
  require earlier.size == demands.size, 0 <= priority < demands.size
  require every at, demand in demands {
    demand.period == earlier[at].period and demand.cost == earlier[at].cost
  }

  require leaves(earlier[priority], earlier[..priority], spare)
  claim leaves(demands[priority], demands[..priority], spare)

  prove every span: Multiple {
    if leaves_over(earlier[priority], earlier[..priority], spare, span.value) {
      leaves_over(demands[priority], demands[..priority], spare, span.value)
    }
  } by {
    prove every count in 0..=priority {
      steady_work(earlier[..count], span.value) == steady_work(demands[..count], span.value)
    }
  }
}
