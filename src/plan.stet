// Divides each chain's deadline among its stages, and ranks the stages on each processor.
import ./workload { Chain, Cost, LockUse, Span, Stage, Ticks, Workload }

// What each of a stage's rounds takes when it first runs.
pub type Hold = nothing | bus | lock(LockUse)

// A stage, with all that's needed to run it and to analyze it.
pub data Task {
  chain: Size,
  position: Size,  // in its chain
  is_last: Bool,
  offset: Ticks,
  period: Span,
  cost: Cost,
  share: Ticks,  // its part of the chain's deadline
  processor: Size,
  priority: Size,  // 0 is the most urgent on its processor
  hold: Hold,
  ceiling: Size,  // only a priority above this preempts a round during its hold
}

pub fn Task.is_message(self) -> Bool { @hold is :bus }

// How long a round can run before its hold ends.
pub fn Task.hold_ticks(self) -> Ticks {
  // The claims about blocking call this too, so they wouldn't notice if it were too long.
  claim (result == 0) == (@hold is :nothing)
  claim if @hold is :bus { result == @cost.worst }
  claim if @hold is :lock(use) { result == use.ticks }

  match @hold {
    :nothing => 0
    :bus => @cost.worst
    :lock(use) => use.ticks
  }
}

pub fn Task.is_first(self) -> Bool { @position == 0 }

// How many of its rounds start before this time.
pub fn Task.rounds_before(self, time: Int) -> Int {
  if time <= @offset { 0 } else { (time - @offset).ceil_div(@period) }
}

pub type Plan {
  pub readonly tasks: List<Task>,         // in the order declared
  pub readonly ranked: List<List<Size>>,  // each processor's indexes into `tasks`, by priority
}
  claim are_chains(@tasks)
  claim are_ranked(@tasks, @ranked)

  // A smaller share is more urgent. Of two equal shares, the one that was declared first wins.
  claim every indexes in @ranked {
    every lower in 0..indexes.size {
      every higher in 0..lower { goes_before(@tasks, indexes[higher], indexes[lower]) }
    }
  }

  claim every task in @tasks { task.ceiling <= task.priority }
  claim every task in @tasks { has_ceiling(@tasks, task) }

pub spec fn share_a_lock(a: Task, b: Task) -> Bool {
  a.processor == b.processor and is_same_lock(a.hold, b.hold)
}

spec fn is_same_lock(a: Hold, b: Hold) -> Bool {
  a is :lock(first) and b is :lock(second) and first.lock == second.lock
}

// Nothing preempts a message. A lock's ceiling is the priority of its most urgent user.
pub spec fn has_ceiling(tasks: [Task], task: Task) -> Bool {
  opaque
  match task.hold {
    :nothing => task.ceiling == task.priority
    :bus => task.ceiling == 0
    :lock(_) => (any user in tasks { share_a_lock(user, task) and user.priority == task.ceiling })
      and every user in tasks {
        not share_a_lock(user, task) or user.priority >= task.ceiling
      }
  }
}

spec fn goes_before(tasks: [Task], a: Int, b: Int) -> Bool {
  tasks.get(a) is some(first)
    and tasks.get(b) is some(second)
    and (first.share < second.share or (first.share == second.share and a < b))
}

// The tasks are whole chains, one after another, so a task's successor is the next one.
pub spec fn are_chains(tasks: [Task]) -> Bool {
  (tasks.size == 0 or (tasks[0].position == 0 and tasks[tasks.size - 1].is_last))
    and every index in 1..tasks.size { follows(tasks[index - 1], tasks[index]) }
}

spec fn follows(previous: Task, task: Task) -> Bool {
  if previous.is_last {
    task.position == 0 and task.chain == previous.chain + 1
  } else {
    task.position == previous.position + 1
      and task.chain == previous.chain
      and task.period == previous.period
      and task.offset == previous.offset
  }
}

// The task is the stage that it names, and has that stage's share.
spec fn is_declared(workload: Workload, task: Task) -> Bool {
  workload.chains.get(task.chain) is some(chain)
    and chain.stages.get(task.position) is some(stage)
    and task.is_last == (task.position == chain.stages.size - 1)
    and (task.offset == chain.offset and task.period == chain.period)
    and (task.cost == stage.cost and task.processor == stage.processor)
    and workload.processors.get(stage.processor) is some(processor)
    and match task.hold {
      :nothing => not processor.is_bus and stage.lock_use is none
      :bus => processor.is_bus
      :lock(use) => not processor.is_bus and stage.lock_use == use
    }
    and chain.shares_fit()
    and shares_of(chain).get(task.position) == task.share
}

pub fn Plan.new(workload: Workload) -> Plan {
  claim result.tasks.size == workload.chains.sum(chain => chain.stages.size)
  claim every task in result.tasks { is_declared(workload, task) }

  // No stage has a share other than the one that it was given.
  claim every task in result.tasks {
    if workload.chains[task.chain].stages[task.position].share is some(given) {
      task.share == given
    }
  }

  Plan.by_shares(tasks_of(workload), workload.processors.size)
}

// Sets these tasks' priorities from their shares, and their ceilings from those.
fn Plan.by_shares(take unranked: List<Task>, processor_count: Size) -> Plan {
  proved require are_chains(unranked)
  claim result.tasks.size == unranked.size
  claim every index, task in result.tasks {
    task == Task { ..unranked[index], priority: task.priority, ceiling: task.ceiling }
  }

  var order = List<Size>.filled_by(unranked.size, index => index)
  order.sort_by(index => unranked[index].share)

  var tasks = copy unranked, ranked = List.filled(processor_count, List<Size>())
  for at, index in order {
    invariant every i in 0..at {
      task = tasks[order[i]]
      task.processor < ranked.size
        and task.priority < ranked[task.processor].size
        and ranked[task.processor][task.priority] == order[i]
    }

    invariant every processor, indexes in ranked {
      every priority, k in indexes {
        k < tasks.size
          and tasks[k].processor == processor
          and tasks[k].priority == priority
          and every i in at..order.size { goes_before(unranked, k, order[i]) }
      }
    }

    edit indexes = ranked[tasks[index].processor]
    tasks[index].priority = indexes.size
    indexes.push(index)
  }

  Plan { tasks: with_ceilings(tasks, ranked), ranked }
}

fn with_ceilings(tasks: [Task], ranked: [List<Size>]) -> List<Task> {
  proved require are_ranked(tasks, ranked)
  claim result.size == tasks.size
  claim every index, task in result { task == Task { ..tasks[index], ceiling: task.ceiling } }
  claim every task in result { task.ceiling <= task.priority }
  claim every task in result { has_ceiling(result, task) }

  ceilings = ranked.map(indexes => ceilings_of(indexes.map(index => tasks[index].hold)))
  tasks.map(task => Task { ..task, ceiling: ceilings[task.processor][task.priority] })
}

// Each task is ranked on its processor at its priority, and nothing else is ranked.
spec fn are_ranked(tasks: [Task], ranked: [List<Size>]) -> Bool {
  (every index, task in tasks {
    task.processor < ranked.size
      and task.priority < ranked[task.processor].size
      and ranked[task.processor][task.priority] == index
  })
    and every processor, indexes in ranked {
      every priority, index in indexes {
        index < tasks.size
          and tasks[index].processor == processor
          and tasks[index].priority == priority
      }
    }
}

spec fn is_ceiling(holds: [Hold], priority: Int, ceiling: Int) -> Bool {
  0 <= ceiling <= priority < holds.size and match holds[priority] {
    :nothing => ceiling == priority
    :bus => ceiling == 0
    :lock(_) => is_same_lock(holds[ceiling], holds[priority])
      and every higher in 0..ceiling { not is_same_lock(holds[higher], holds[priority]) }
  }
}

// `holds` are those of one processor's stages, in order of priority.
fn ceilings_of(holds: [Hold]) -> List<Size> {
  claim result.size == holds.size
  claim every priority, ceiling in result { is_ceiling(holds, priority, ceiling) }

  var ceilings = List<Size>(), first_users = Map<Size, Size>()
  for priority, hold in holds {
    invariant every lock, first in first_users {
      first < priority and holds[first] is :lock(use) and use.lock == lock
    }

    invariant every done in 0..priority {
      if holds[done] is :lock(use) { first_users.get(use.lock) is some(first) and first <= done }
    }

    ceilings.push(match hold {
      :nothing => priority
      :bus => 0
      :lock(use) => first_users.get_or_insert(use.lock, priority)
    })
  }

  ceilings
}

fn tasks_of(workload: Workload) -> List<Task> {
  claim are_chains(result)
  claim result.size == workload.chains.sum(chain => chain.stages.size)
  claim every task in result { is_declared(workload, task) }

  var tasks = List<Task>()
  for chain_index, chain in workload.chains {
    invariant tasks.size == 0 or tasks[tasks.size - 1].chain == chain_index - 1

    shares = shares_of(chain)
    tasks.append(List.filled_by(chain.stages.size, position => Task {
      chain: chain_index,
      position,
      is_last: position == chain.stages.size - 1,
      offset: chain.offset,
      period: chain.period,
      cost: chain.stages[position].cost,
      share: shares[position],
      processor: chain.stages[position].processor,
      priority: 0,
      hold: hold_of(workload, chain.stages[position]),
      ceiling: 0,
    }))
  }

  tasks
}

fn hold_of(workload: Workload, stage: Stage) -> Hold {
  if workload.processors[stage.processor].is_bus { return :bus }
  if stage.lock_use is some(use) { :lock(use) } else { :nothing }
}

fn shares_of(chain: Chain) -> List<Int> {
  require chain.shares_fit()
  claim result.size == chain.stages.size and result.sum() == chain.deadline

  // A given share is kept. The other stages divide what's left, in proportion to their worst costs.
  spec left = chain.deadline - chain.stages.sum(stage => stage.share else 0)
  spec total = chain.stages.sum(stage => if stage.share is none { stage.cost.worst } else { 0 })
  claim every i, stage in chain.stages {
    if stage.share is some(given) {
      result[i] == given
    } else {
      (result[i] - 1) * total < left * stage.cost.worst < (result[i] + 1) * total
    }
  }

  costs: List<Ticks> =
    chain.stages.map(stage => if stage.share is none { stage.cost.worst } else { 0 })
  parts = if costs.any(cost => cost > 0) {
    divide_deadline(Int(chain.deadline - chain.given_ticks()), costs)
  } else {
    List.filled(costs.size, 0)
  }

  // The parts use up what's left, and none of it goes to a stage with a given share.
  prove costs.sum() == total
  prove parts.sum() == left
  prove every i, stage in chain.stages { stage.share is none or parts[i] == 0 }

  var shares = List<Int>()
  for at, stage in chain.stages {
    invariant shares.sum() == parts[..at].sum() + chain.stages[..at].sum(done => done.share else 0)

    shares.push(stage.share else parts[at])
  }

  shares
}

// Gives each stage a share in proportion to its cost. What's rounded off one share is carried on to
// the next, so that no tick is lost. A cost of 0 gets nothing, and changes no other share.
fn divide_deadline(deadline: Ticks, costs: [Ticks]) -> List<Int> {
  require costs.any(cost => cost > 0)
  claim result.size == costs.size and result.sum() == deadline

  // Each share is less than a tick from the exact `deadline * cost / costs.sum()`.
  claim every i in 0..costs.size {
    (result[i] - 1) * costs.sum() < deadline * costs[i] < (result[i] + 1) * costs.sum()
  }

  var total: i128 = 0
  for cost in costs { total += cost }

  var shares = List<Int>(), carry: i128 = 0
  for at, cost in costs {
    invariant 0 <= carry < total and shares.sum() * total + carry == deadline * costs[..at].sum()

    due = i128(deadline) * cost + carry
    shares.push(Int(due / total))
    carry = due % total
  }

  shares
}
