// A slow, plain analysis, which has only the limits that a test gives it.
import ./blocking { blocking_times }
import ./gate { Policy }
import ./plan { Plan }
import ./response { Demand }

pub fn released_by(stage: Demand, now: Int) -> Int {
  ((now + stage.jitter) / stage.period + 1) * stage.cost
}

// Visits every round of the busy spell, however many there are.
pub fn plain_response(stage: Demand, higher: [Demand]) -> Int {
  search_rounds(stage, higher, Int.max_value()) else panic("no window has that many rounds")
}

fn search_rounds(stage: Demand, higher: [Demand], most_rounds: Int) -> Int? {
  var worst = 0, rounds = 1, window = 1, begin = 0
  while rounds <= most_rounds {
    needed =
      stage.blocking + rounds * stage.cost + higher.sum(other => released_by(other, window - 1))
    if needed > window {
      window = needed
      continue
    }

    // A message begins once all that has been released ahead of it is done.
    while stage.is_message {
      ahead =
        stage.blocking + (rounds - 1) * stage.cost + higher.sum(other => released_by(other, begin))
      if ahead <= begin { break }
      begin = ahead
    }

    finish = if stage.is_message { begin + stage.cost } else { window }
    worst = max(worst, finish + stage.jitter - (rounds - 1) * stage.period)
    if window + stage.jitter <= rounds * stage.period { return worst }

    // A full processor's window may never close, but it repeats.
    if higher.all(other => rounds * stage.period % other.period == 0) { return worst }
    rounds += 1
  }

  none
}

// Each task's bound, which is none only because of an overload. The result is none if a bound
// passes `most_ticks`, or a busy spell passes `most_rounds`.
pub fn plain_bounds(
  plan: Plan,
  policy: Policy,
  most_ticks: Int,
  most_rounds: Int = Int.max_value(),
) -> List<Int?>? {
  is_unbounded = unbounded_tasks(plan, policy)
  blocking = blocking_times(plan)
  var bounds = List.filled(plan.tasks.size, 0)
  loop {
    earlier = copy bounds
    for index, task in plan.tasks {
      if is_unbounded[index] { continue }
      var demands = plan.ranked[task.processor][..task.priority + 1].map(at => {
        other = plan.tasks[at]
        earliest = plan.tasks[at - other.position..at].sum(before => before.cost.best)
        spread = max(latest_release(plan, bounds, at) - earliest, 0)
        Demand(
          other.period,
          other.cost.worst,
          jitter: if policy == :guarded { 0 } else { spread },
          blocking: blocking[other.processor][other.priority],
          is_message: other.is_message(),
        )
      })

      own = demands.pop() else panic("the task is among them")
      response = try search_rounds(own, demands, most_rounds)
      bounds[index] = latest_release(plan, bounds, index) + response - own.jitter
      if bounds[index] > most_ticks { return none }
    }

    if bounds == earlier { break }
  }

  List<Int?>.filled_by(bounds.size, index => if is_unbounded[index] { none } else { bounds[index] })
}

fn latest_release(plan: Plan, bounds: [Int], index: Int) -> Int {
  if plan.tasks[index].is_first() { 0 } else { bounds[index - 1] }
}

// An overload reaches the rest of its chain. Without guards, it also reaches whatever is below
// them.
fn unbounded_tasks(plan: Plan, policy: Policy) -> List<Bool> {
  var span = 1
  for task in plan.tasks { span = span / span.gcd(task.period) * task.period }

  var is_unbounded = List.filled(plan.tasks.size, false)
  for _ in plan.tasks {
    for index, task in plan.tasks {
      rivals = plan.ranked[task.processor][..task.priority + 1]
      work = rivals.sum(at => span / plan.tasks[at].period * plan.tasks[at].cost.worst)
      is_unbounded[index] = work > span
        or (not task.is_first() and is_unbounded[index - 1])
        or (policy == :immediate and rivals.any(at => is_unbounded[at]))
    }
  }

  is_unbounded
}
