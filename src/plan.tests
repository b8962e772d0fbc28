import ./parse { parse }
import ./samples
import ./workload { max_ticks }

test divide_deadline {
  60, [1, 2, 3]                     => [10, 20, 30]
  10, [1, 1, 1]                     => [3, 3, 4]
  1, [5, 5]                         => [0, 1]
  max_ticks, [max_ticks, max_ticks] => [max_ticks / 2, max_ticks / 2]
}

test "priorities come from shares, and not from periods" {
  plan = Plan(parse("""
    processor p
    processor unused
    chain quick period 10
      stage only on p cost 1
    chain slow period 100 deadline 40
      stage long on p cost 6
      stage short on p cost 2
    chain urgent period 1000 deadline 5
      stage only on p cost 1
    """))
  expect plan.tasks.map(task => task.share) == [10, 30, 10, 5]
  expect plan.tasks.map(task => task.priority) == [1, 3, 2, 0]
  expect plan.ranked == [[3, 0, 2, 1], []]
}

test "a smaller share, or else an earlier line, has the higher priority" (seed: Int) {
  workload = samples.small_workload(seed)
  plan = Plan(workload)
  for i, a in plan.tasks {
    expect plan.ranked[a.processor][a.priority] == i
    for j, b in plan.tasks {
      if a.processor == b.processor {
        expect (a.priority < b.priority) == ((a.share, i) < (b.share, j))
      }
    }
  }

  for index, chain in workload.chains {
    expect plan.tasks.filter(task => task.chain == index).sum(task => task.share) == chain.deadline
  }
}
