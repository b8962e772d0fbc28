import ./parse { parse }
import ./samples
import ./workload { max_ticks }

test divide_deadline {
  60, [1, 2, 3]                     => [10, 20, 30]
  10, [1, 1, 1]                     => [3, 3, 4]
  1, [5, 5]                         => [0, 1]
  10, [1, 0, 1, 1, 0]               => [3, 0, 3, 4, 0]
  0, [5, 5]                         => [0, 0]
  max_ticks, [max_ticks, max_ticks] => [max_ticks / 2, max_ticks / 2]
}

// Each stage is its cost, and any share that it's given.
fn shares_for(deadline: Span, stages: [(Span, Span?)]) -> List<Int> {
  shares_of(Chain {
    name: "c",
    period: 1,
    deadline,
    offset: 0,
    stages: stages.map(((worst, share)) => Stage {
      name: "s",
      processor: 0,
      cost: Cost { best: 1, worst },
      share,
    }),
  })
}

test shares_for {
  45, [(6, none), (12, 35)]                      => [10, 35]
  45, [(3, none), (9, 5), (4, none)]             => [17, 5, 23]
  12, [(1, none), (1, none), (1, none), (7, 2)]  => [3, 3, 4, 2]
  40, [(20, 8), (4, 32)]                         => [8, 32]
  40, [(5, none), (4, 40), (5, none)]            => [0, 40, 0]
  max_ticks, [(max_ticks, none), (max_ticks, 1)] => [max_ticks - 1, 1]
}

test "a given share is kept, and the others are as if they alone were the chain" (seed: Int) {
  for chain in samples.with_given_shares(samples.small_workload(seed), seed).chains {
    var left: Int = chain.deadline, others = List<Stage>(), their_shares = List<Int>()
    for at, share in shares_of(chain) {
      if chain.stages[at].share is some(given) {
        expect share == given
        left -= given
      } else {
        others.push(chain.stages[at])
        their_shares.push(share)
      }
    }

    expect their_shares
      == if left == 0 {
        List.filled(others.size, 0)
      } else {
        shares_of(Chain { ..chain, deadline: left, stages: others })
      }
  }
}

test "priorities come from shares, and not from periods" {
  plan = Plan(parse("""
    processor p
    processor unused
    chain quick period 10
      stage only on p cost 1
    chain slow period 100 deadline 40
      stage long on p cost 6
      stage short on p cost 2
    chain urgent period 1000 deadline 5
      stage only on p cost 1
    """))
  expect plan.tasks.map(task => task.share) == [10, 30, 10, 5]
  expect plan.tasks.map(task => task.priority) == [1, 3, 2, 0]
  expect plan.ranked == [[3, 0, 2, 1], []]
}

test "a smaller share, or else an earlier line, has the higher priority" (seed: Int) {
  plain = samples.small_workload(seed)
  workload = each(plain, samples.with_given_shares(plain, seed))
  plan = Plan(workload)
  for i, a in plan.tasks {
    expect plan.ranked[a.processor][a.priority] == i
    for j, b in plan.tasks {
      if a.processor == b.processor {
        expect (a.priority < b.priority) == ((a.share, i) < (b.share, j))
      }
    }
  }

  for index, chain in workload.chains {
    expect plan.tasks.filter(task => task.chain == index).sum(task => task.share) == chain.deadline
  }
}
