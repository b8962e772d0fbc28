// Finds the true worst delays of a small workload, by playing every choice of costs tick by tick,
// in runs of every length. It shares nothing with the kernels, the machine or the analysis.
import random
import ./gate { Policy }
import ./plan { Plan, Task }
import ./workload { Chain, Cost, Processor, Stage, Workload }

// One stage's rounds, counted back from the latest to start, so that states repeat.
data Queue {
  unfinished: Int = 0,
  released: Int = 0,    // of those
  spent: Int = 0,       // on the oldest
  guard_left: Int = 0,  // ticks
  age: Int = 0,         // of the latest to start, by the end of this tick
}

// Once rounds stop starting, the last ones can be slower than any in a run that goes on.
data World { now: Int, queues: List<Queue>, is_ending: Bool = false }

// The longest that each task can take. A run is given up once a delay is over `limit`.
pub fn worst_delays(plan: Plan, policy: Policy, limit: Int) -> List<Int> {
  var cycle = 1, last_offset = 0
  for task in plan.tasks {
    cycle = cycle / cycle.gcd(task.period) * task.period
    last_offset = max(last_offset, task.offset)
  }

  var worst = List.filled(plan.tasks.size, 0), seen = Set<World>()
  var unplayed: List<World> = [World { now: 0, queues: List.filled(plan.tasks.size, Queue {}) }]
  while unplayed.pop() is some(next) {
    var world = copy next
    world.start_and_release(plan, policy)
    delays = List.filled_by(plan.tasks.size, index => world.delay_after_tick(plan, index))
    for index, delay in delays { worst[index] = max(worst[index], delay) }
    if delays.any(delay => delay > limit) { continue }

    if not world.is_ending { world.now += 1 }
    if world.now == last_offset + cycle { world.now = last_offset }
    for outcome in world.after_tick(plan) {
      if seen.has(outcome) { continue }
      seen.add(outcome)
      unplayed.push(outcome)
    }
  }

  worst
}

fn starts_at(task: Task, time: Int) -> Bool {
  time >= task.offset and (time - task.offset) % task.period == 0
}

fn World.start_and_release(edit self, plan: Plan, policy: Policy) {
  is_idle = plan.ranked.map(indexes => indexes.all(index => @queues[index].released == 0))
  for index, task in plan.tasks {
    upstream = if task.is_first() { 0 } else { @queues[index - 1].unfinished }
    edit queue = @queues[index]
    queue.age = if queue.unfinished == 0 { 0 } else { queue.age + 1 }
    if not @is_ending and starts_at(task, @now) {
      queue.unfinished += 1
      queue.age = 1
    }

    if is_idle[task.processor] { queue.guard_left = 0 }
    while queue.released < queue.unfinished - upstream and queue.guard_left == 0 {
      queue.released += 1
      if policy == :guarded { queue.guard_left = task.period }
    }
  }
}

// How old this task's oldest unfinished round will be when the tick ends.
fn World.delay_after_tick(self, plan: Plan, index: Size) -> Int {
  queue = @queues[index]
  if queue.unfinished == 0 {
    0
  } else {
    (queue.unfinished - 1) * plan.tasks[index].period + queue.age
  }
}

// The most urgent of these tasks that has work, unless one that has begun is in its way.
fn World.chosen(self, plan: Plan, indexes: [Size]) -> Size? {
  first = try indexes.first_where(index => @queues[index].released > 0)
  holder = indexes.first_where(index => {
    spent = @queues[index].spent
    match plan.tasks[index].hold {
      :nothing => false
      :bus => spent > 0
      :lock(held) => 0 < spent < held.ticks
        and indexes[..plan.tasks[first].priority + 1].any(
          user => plan.tasks[user].hold is :lock(use) and use.lock == held.lock
        )
    }
  })

  holder else first
}

// Each running round may finish once it has had its best cost, and has to by its worst.
fn World.after_tick(self, plan: Plan) -> List<World> {
  var worlds: List<World> = [self]
  for edit queue in worlds[0].queues { queue.guard_left = max(queue.guard_left - 1, 0) }
  for indexes in plan.ranked {
    index = @chosen(plan, indexes) else continue
    cost = plan.tasks[index].cost
    var choices = List<World>()
    for world in worlds {
      var choice = copy world
      choice.queues[index].spent += 1
      queue = choice.queues[index]
      if queue.spent < cost.worst { choices.push(choice) }
      if queue.spent >= cost.best {
        choice.queues[index] = Queue {
          ..queue,
          unfinished: queue.unfinished - 1,
          released: queue.released - 1,
          spent: 0,
        }

        choices.push(choice)
      }
    }

    worlds = choices
  }

  // It makes a difference to stop only where a round would start.
  if @is_ending or not plan.tasks.any(task => starts_at(task, @now)) { return worlds }
  worlds + worlds.map(world => World { ..world, now: 0, is_ending: true })
}

// Makes two or three chains with uneven costs, whose periods soon line up. No processor is
// overloaded.
pub fn tiny_workload(seed: Int) -> Workload {
  var rng = random.new(seed), chains = List<Chain>(), free = List.filled(rng.between(2, 3), 24)
  processors = List.filled_by(free.size, index => Processor { name: "p{index}" })
  for chain_index in 0..rng.between(2, 3) {
    period = [4, 6, 8, 12][rng.below(4)]
    var stages = List<Stage>()
    for position in 0..rng.between(1, 3) {
      processor = rng.below(free.size)
      room = min(free[processor] * period / 24, period * 2 / 3)
      if room == 0 { continue }
      worst = rng.between(1, room)
      free[processor] -= worst * 24 / period
      stages.push(Stage {
        name: "s{position}",
        processor,
        cost: Cost { best: rng.between(1, worst), worst },
      })
    }

    if stages.is_empty() { continue }
    deadline = rng.between(1, 2 * period)
    chains.push(Chain {
      name: "c{chain_index}",
      period,
      deadline,
      offset: rng.below(period),
      stages,
    })
  }

  Workload { processors, chains }
}
