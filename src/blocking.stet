// How long less urgent work can keep a stage waiting, by having the bus or a lock.
import ./plan { Plan, Task }
import ./workload { Ticks }

// For up to `ticks`, a round can keep waiting the stages from `ceiling` down to its own.
data Obstacle { ticks: Ticks, ceiling: Size }

fn is_longer(a: Obstacle, b: Obstacle) -> Bool { a.ticks > b.ticks }

// Returns the blocking of each processor's stages, in order of priority.
pub fn blocking_times(plan: Plan) -> List<List<Ticks>> {
  plan.ranked.map(indexes => blocking_among(indexes.map(index => plan.tasks[index])))
}

// Goes up from the least urgent stage, and drops each obstacle once it has passed its ceiling.
fn blocking_among(ranked: [Task]) -> List<Ticks> {
  var times = List<Ticks>.filled(ranked.size, 0), obstacles = Heap<Obstacle>()
  for priority, task in reverse ranked {
    while obstacles.peek() is some(longest) and longest.ceiling > priority {
      obstacles.pop(is_longer)
    }

    if obstacles.peek() is some(longest) { times[priority] = longest.ticks }

    // To be in the way, a round must have begun at least a tick earlier.
    if task.hold_ticks() > 0 {
      obstacles.push(Obstacle { ticks: task.hold_ticks() - 1, ceiling: task.ceiling }, is_longer)
    }
  }

  times
}
