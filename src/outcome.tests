import random
import ./gate { Policy }
import ./model
import ./samples
import ./workload { Cost, max_ticks }

test "agrees with counts taken from the model's events" (seed: Int, duration: u8) {
  workload = samples.any_workload(seed)
  plan = Plan(workload)
  for policy in Policy.all {
    run = Run { policy, duration, seed }
    events = model.events_of(plan, run)
    for index, outcome in measure(workload, plan, run).outcomes {
      chain = workload.chains[plan.tasks[index].chain]
      own = events.filter(event => event.task == index)
      arrivals = own.filter(event => event.action is :arrive)
      delays = own
        .filter(event => event.action is :finish)
        .map(event => event.time - chain.offset - event.round * chain.period)

      expect outcome == Outcome {
        bound: finish_bounds(plan, policy).by_task[index],
        rounds: delays.size,
        worst_delay: delays.max() else 0,
        total_delay: delays.sum(),
        late: delays.count(delay => delay > chain.deadline),
        held: own.count(
          event => event.action is :release | :bunch and event.time > arrivals[event.round].time
        ),
        bunched: own.count(event => event.action is :bunch),
      }
    }
  }
}

test "delays stay within bounds when tiny and huge times are mixed" (seed: Int) {
  var rng = random.new(seed), workload = samples.small_workload(seed)
  sizes = [1, 2, 1000, max_ticks / 7, max_ticks / 3, max_ticks / 2, max_ticks - 1, max_ticks]
  for edit chain in workload.chains {
    chain.period = sizes[rng.between(3, 7)]
    chain.deadline = sizes[rng.below(8)]
    for edit stage in chain.stages {
      worst = sizes[rng.below(8)]
      stage.cost = Cost { best: if rng.chance(0.5) { 1 } else { worst }, worst }
    }
  }

  workload = samples.every_kind(workload, seed)
  plan = Plan(workload)
  for policy in Policy.all {
    duration = 10 * max_ticks
    for index, outcome in measure(workload, plan, Run { policy, duration, seed }).outcomes {
      expect outcome.rounds == plan.tasks[index].rounds_before(duration)
      if outcome.bound is some(bound) { expect outcome.worst_delay <= bound }
    }
  }
}
