// How long less urgent work can keep a stage waiting, by having the bus or a lock.
import ./plan { Plan, Task }
import ./workload { Ticks }

// For up to `ticks`, a round can keep waiting the stages from `ceiling` down to its own.
data Obstacle { ticks: Ticks, ceiling: Size }

fn is_longer(a: Obstacle, b: Obstacle) -> Bool { a.ticks > b.ticks }

// `lower` is less urgent than `task`, and holds something whose ceiling `task` isn't above.
pub spec fn can_block(lower: Task, task: Task) -> Bool {
  lower.processor == task.processor
    and lower.hold is not :nothing
    and lower.ceiling <= task.priority < lower.priority
}

pub spec fn covers_blocking(tasks: [Task], task: Task, ticks: Int) -> Bool {
  ticks >= 0 and every lower in tasks {
    not can_block(lower, task) or lower.hold_ticks() - 1 <= ticks
  }
}

// It's a tick less than the longest hold that can block the task, or 0 if none can.
pub spec fn is_blocking(tasks: [Task], task: Task, ticks: Int) -> Bool {
  covers_blocking(tasks, task, ticks)
    and (ticks == 0
      or any lower in tasks { can_block(lower, task) and lower.hold_ticks() - 1 == ticks })
}

pub spec fn are_blocking_times(plan: Plan, times: [List<Ticks>]) -> Bool {
  every task in plan.tasks {
    task.processor < times.size
      and task.priority < times[task.processor].size
      and is_blocking(plan.tasks, task, times[task.processor][task.priority])
  }
}

// Returns the blocking of each processor's stages, in order of priority.
pub fn blocking_times(plan: Plan) -> List<List<Ticks>> {
  claim are_blocking_times(plan, result)

  plan.ranked.map(indexes => blocking_among(indexes.map(index => plan.tasks[index])))
}

// Goes up from the least urgent stage, and drops each obstacle once it has passed its ceiling.
fn blocking_among(ranked: [Task]) -> List<Ticks> {
  proved require every priority, task in ranked {
    task.priority == priority and task.processor == ranked[0].processor
  }

  claim result.size == ranked.size
  claim every priority, task in ranked { is_blocking(ranked, task, result[priority]) }

  var times = List<Ticks>.filled(ranked.size, 0), obstacles = Heap<Obstacle>()
  for priority, task in reverse ranked {
    invariant is_heap(obstacles.items(), is_longer)
      and are_obstacles(ranked, priority, obstacles.items())

    while obstacles.peek() is some(longest) and longest.ceiling > priority {
      invariant is_heap(obstacles.items(), is_longer)
        and are_obstacles(ranked, priority + 1, obstacles.items())

      obstacles.pop(is_longer)
    }

    if obstacles.peek() is some(longest) { times[priority] = longest.ticks }

    // To be in the way, a round must have begun at least a tick earlier.
    if task.hold_ticks() > 0 {
      obstacles.push(Obstacle { ticks: task.hold_ticks() - 1, ceiling: task.ceiling }, is_longer)
    }
  }

  times
}

// Each obstacle is that of a stage from `first` down, and none that can block those above is
// missing.
spec fn are_obstacles(ranked: [Task], first: Int, obstacles: [Obstacle]) -> Bool {
  0 <= first <= ranked.size
    and (every obstacle in obstacles {
      any lower in first..ranked.size { is_obstacle_of(ranked[lower], obstacle) }
    })
    and every lower in first..ranked.size {
      ranked[lower].hold is :nothing
        or ranked[lower].ceiling >= first
        or any obstacle in obstacles { is_obstacle_of(ranked[lower], obstacle) }
    }
}

spec fn is_obstacle_of(task: Task, obstacle: Obstacle) -> Bool {
  obstacle.ticks == task.hold_ticks() - 1 and obstacle.ceiling == task.ceiling
}
