import ./samples

// This works from the workload and the priorities, and not from the plan's holds and ceilings.
test "blocking is a tick less than the longest less urgent work that's in the way" (seed: Int) {
  workload = samples.any_workload(seed)
  plan = Plan(workload)
  blocking = blocking_times(plan)
  for processor, indexes in plan.ranked {
    stages = indexes.map(
      index => workload.chains[plan.tasks[index].chain].stages[plan.tasks[index].position]
    )
    for priority in 0..stages.size {
      lengths = stages[priority + 1..].filter_map(lower => {
        if workload.processors[processor].is_bus { return lower.cost.worst }
        use = try lower.lock_use
        is_in_the_way = stages[..priority + 1].any(user => user.lock_use?.lock == use.lock)
        if is_in_the_way { use.ticks } else { none }
      })

      expect blocking[processor][priority] == (lengths.max() else 1) - 1
    }
  }
}
