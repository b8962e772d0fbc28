// Bounds the time from the start of a round until each of its stages finishes, following Sun and
// Liu (1996). A chain's bound is its last stage's.
part proofs/bounds

import ./gate { Policy }
import ./load { Fraction, Load, whole }
import ./plan { Plan }
import ./response {
  Demand, Jitter, Multiple, is_common_multiple, leaves, leaves_over, steady_work, max_steps,
  response_time,
}

// Without guards, bounds can push each other up forever. One that has grown this often is given up.
const max_raises = 300

// Raising thousands of bounds by exact search can take hours. So once those searches have visited
// this many stages in all, the rest use just the looser formula.
const max_effort = 500_000_000

// Returns a bound for each of the plan's tasks, or none where no finite bound was found.
pub fn finish_bounds(plan: Plan, policy: Policy) -> List<i128?> {
  match policy {
    :guarded => guarded_bounds(plan)
    :immediate => immediate_bounds(plan, max_effort)
  }
}

// Each processor's demands in order of priority, with no jitter.
fn periodic_demands(plan: Plan) -> List<List<Demand>> {
  plan.ranked.map(indexes => {
    indexes.map(index => Demand(plan.tasks[index].period, plan.tasks[index].cost.worst))
  })
}

// What the more urgent stages leave to each of a processor's stages. The list ends before the first
// stage that doesn't fit.
fn spare_fractions(demands: [Demand]) -> List<Fraction> {
  claim are_spares(demands, result)

  var load = Load(), spares = List<Fraction>()
  for at, demand in demands {
    invariant spares.size == at and are_spares(demands, spares) and is_load_of(demands[..at], load)

    spec earlier = load
    spare = load.spare()
    load.add(demand.cost, demand.period)
    proof load_grows(demands[..at], demand, earlier, load)
    prove demands[..at] + [demand] == demands[..at + 1]
    if load.is_overload() { break }
    spares.push(spare else panic("a stage fitted, so there was room for it"))
    prove leaves_over(
      demand,
      demands[..at],
      spares[at],
      Multiple { value: earlier.capacity.value() }.value,
    )
  }

  spares
}

// While a processor stays busy, guards make every stage on it periodic, whatever happens upstream.
// So each stage is bounded by itself. The time that a round is held needn't be added: if the round
// before was released by its latest time, then this one's guard passes by its own latest time.
fn guarded_bounds(plan: Plan) -> List<i128?> {
  demands = periodic_demands(plan)
  spares = demands.map(ranked => spare_fractions(ranked))
  var bounds = List<i128?>(), latest: i128? = 0
  for task in plan.tasks {
    if task.is_first() { latest = 0 }
    if latest is some(release) and spares[task.processor].get(task.priority) is some(spare) {
      ranked = demands[task.processor]
      var steps_left = max_steps
      latest = release
        + response_time(ranked[task.priority], ranked[..task.priority], spare, edit steps_left)
    } else {
      latest = none
    }

    bounds.push(latest)
  }

  bounds
}

// What's known so far of one processor, when there are no guards. Its lists are by priority.
type Estimate {
  demands: List<Demand>,
  spares: List<Fraction>,  // ends before the first stage that has no bound
  is_stale: List<Bool>,
}
  claim are_spares(@demands, @spares)

// Without guards, the spread of a stage's finishing times is its successor's jitter, which delays
// less urgent stages, and so on. Bounds start low, and are raised until they all hold together.
fn immediate_bounds(plan: Plan, effort: Size) -> List<i128?> {
  var estimates = periodic_demands(plan).map(demands => {
    Estimate {
      demands,
      spares: spare_fractions(demands),
      is_stale: List.filled(demands.size, true),
    }
  })

  var bounds = List<i128?>.filled(plan.tasks.size, 0), raises = List.filled(plan.tasks.size, 0)
  earliest = earliest_releases(plan)

  var is_settled = false, effort_left: Int = effort
  while not is_settled {
    is_settled = true
    for index, task in plan.tasks {
      known = bounds[index] else continue
      if not replace(edit estimates[task.processor].is_stale[task.priority], false) { continue }

      is_repeat = raises[index] > 0
      steps = if is_repeat and effort_left <= 0 { 0 } else { max_steps }
      var steps_left = steps
      response = estimates[task.processor].response(task.priority, edit steps_left)
      if is_repeat { effort_left -= (steps - steps_left) * task.priority }

      found = response.map(time => earliest[index] + time)
      if found is some(bound) and bound <= known { continue }

      raises[index] += 1
      bounds[index] = if raises[index] <= max_raises { found } else { none }
      if task.is_last { continue }

      next = plan.tasks[index + 1]
      jitter = if bounds[index] is some(bound) {
        Jitter.of(bound - earliest[index + 1])
      } else {
        none
      }

      estimates[next.processor].set_jitter(next.priority, jitter)
      is_settled = false
    }
  }

  bounds
}

// How soon after the start of a round each task can be released.
fn earliest_releases(plan: Plan) -> List<i128> {
  var releases = List<i128>(), elapsed: i128 = 0
  for task in plan.tasks {
    if task.is_first() { elapsed = 0 }
    releases.push(elapsed)
    elapsed += task.cost.best
  }

  releases
}

fn Estimate.response(self, priority: Size, edit steps_left: Int) -> i128? {
  response_time(
    @demands[priority],
    @demands[..priority],
    try @spares.get(priority),
    edit steps_left,
  )
}

// A stage with no limit on its jitter can arrive in a burst of any size, so that neither it nor any
// stage below it has a bound.
fn Estimate.set_jitter(edit self, priority: Size, jitter: Jitter?) {
  @is_stale[priority..].fill(true)
  if jitter is some(ticks) {
    @demands[priority] = Demand(@demands[priority].period, @demands[priority].cost, ticks)
    prove every lower in 0..@spares.size {
      leaves(@demands[lower], @demands[..lower], @spares[lower])
    } by {
      jitter_leaves_the_same(old @demands, @demands, lower, @spares[lower])
    }
  } else {
    @spares.truncate(priority)
  }
}
