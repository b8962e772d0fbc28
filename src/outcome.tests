import ./gate { Policy }
import ./model
import ./samples

test "agrees with counts taken from the model's events" (seed: Int, duration: u8) {
  workload = samples.small_workload(seed)
  plan = Plan(workload)
  for policy in Policy.all {
    run = Run { policy, duration, seed }
    events = model.events_of(plan, run)
    for index, outcome in measure(workload, plan, run) {
      chain = workload.chains[plan.tasks[index].chain]
      own = events.filter(event => event.task == index)
      arrivals = own.filter(event => event.action is :arrive)
      delays = own
        .filter(event => event.action is :finish)
        .map(event => event.time - chain.offset - event.round * chain.period)

      expect outcome == Outcome {
        bound: finish_bounds(plan, policy)[index],
        rounds: delays.size,
        worst_delay: delays.max() else 0,
        total_delay: delays.sum(),
        late: delays.count(delay => delay > chain.deadline),
        held: own.count(
          event => event.action is :release | :bunch and event.time > arrivals[event.round].time
        ),
        bunched: own.count(event => event.action is :bunch),
      }
    }
  }
}
