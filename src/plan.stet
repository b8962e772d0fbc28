// Divides each chain's deadline among its stages, and ranks the stages on each processor.
import ./workload { Cost, Span, Ticks, Workload }

// A stage, with all that's needed to run it and to analyze it.
pub data Task {
  chain: Size,
  position: Size,  // in its chain
  is_last: Bool,
  offset: Ticks,
  period: Span,
  cost: Cost,
  share: Ticks,  // its part of the chain's deadline
  processor: Size,
  priority: Size,  // 0 is the most urgent on its processor
}

pub fn Task.is_first(self) -> Bool { @position == 0 }

// How many of its rounds start before this time.
pub fn Task.rounds_before(self, time: Int) -> Int {
  if time <= @offset { 0 } else { (time - @offset).ceil_div(@period) }
}

pub data Plan {
  tasks: List<Task>,         // in the order declared, so a task's successor is the next one
  ranked: List<List<Size>>,  // each processor's indexes into `tasks`, the most urgent first
}

// A smaller share is more urgent. Of two equal shares, the one that was declared first wins.
pub fn Plan.new(workload: Workload) -> Plan {
  var tasks = List<Task>(), ranked = List.filled(workload.processors.size, List<Size>())
  for chain_index, chain in workload.chains {
    shares = divide_deadline(chain.deadline, chain.stages.map(stage => stage.cost.worst))
    for position, stage in chain.stages {
      ranked[stage.processor].push(tasks.size)
      tasks.push(Task {
        chain: chain_index,
        position,
        is_last: position == chain.stages.size - 1,
        offset: chain.offset,
        period: chain.period,
        cost: stage.cost,
        share: shares[position],
        processor: stage.processor,
        priority: 0,
      })
    }
  }

  for edit indexes in ranked {
    indexes.sort_by(index => tasks[index].share)
    for priority, index in indexes { tasks[index].priority = priority }
  }

  Plan { tasks, ranked }
}

// Gives each stage a share in proportion to its cost. What's rounded off one share is carried on to
// the next, so that no tick is lost.
fn divide_deadline(deadline: Span, costs: [Span]) -> List<Int> {
  require costs.size > 0
  claim result.size == costs.size and result.sum() == deadline

  // Each share is less than a tick from the exact `deadline * cost / costs.sum()`.
  claim every i in 0..costs.size {
    (result[i] - 1) * costs.sum() < deadline * costs[i] < (result[i] + 1) * costs.sum()
  }

  var total: i128 = 0
  for cost in costs { total += cost }

  var shares = List<Int>(), carry: i128 = 0
  for at, cost in costs {
    invariant 0 <= carry < total and shares.sum() * total + carry == deadline * costs[..at].sum()

    due = i128(deadline) * cost + carry
    shares.push(Int(due / total))
    carry = due % total
  }

  shares
}
