// Bounds the time from the start of a round until each of its stages finishes, following Sun and
// Liu (1996). A chain's bound is its last stage's.
part proofs/bounds, proofs/least

import ./blocking { blocking_times }
import ./gate { Policy }
import ./justification {
  Demands, Rival, are_finite_unless_overloaded, are_least, are_sound, earliest_release,
  is_demand_of, is_least, is_overload, is_spread_within, latest_release, overfill,
}
import ./load { Fraction, Load, whole }
import ./plan { Plan, Task }
import ./response {
  Demand, Jitter, Multiple, Response, is_common_multiple, leaves, leaves_over, steady_work, fits_by,
  has_room, max_steps, most_work, responds_within, response_time,
}

data Limits {
  steps: Size = max_steps,  // in each search for one stage's response

  // Without guards, bounds can push each other up forever. Each may grow only this often.
  raises: Size = 300,

  // Raising thousands of bounds by exact search can take hours. So once those searches have visited
  // this many stages in all, the rest use just the looser formula.
  effort: Size = 500_000_000,
}

pub data Bounds {
  by_task: List<i128?>,  // none where no finite bound was found
  gave_up: Bool,         // a limit on the search may have left some of them too large, or none
}

pub fn finish_bounds(plan: Plan, policy: Policy) -> Bounds {
  claim result.by_task.size == plan.tasks.size and are_sound(plan, policy, result.by_task)
  claim if policy == :guarded { are_finite_unless_overloaded(plan, result.by_task) }
  claim result.gave_up or are_least(plan, policy, result.by_task)

  match policy {
    :guarded => guarded_bounds(plan, Limits {})
    :immediate => immediate_bounds(plan, Limits {})
  }
}

// Each processor's demands in order of priority, with no jitter.
fn periodic_demands(plan: Plan) -> List<List<Demand>> {
  claim Demands { ranked: result }.describe(plan)
  claim every ranked in result {
    every demand in ranked { demand.jitter == 0 }
  }

  blocking = blocking_times(plan)
  plan.ranked.map(indexes => {
    indexes.map(index => {
      task = plan.tasks[index]
      Demand(
        task.period,
        task.cost.worst,
        blocking: blocking[task.processor][task.priority],
        is_message: task.is_message(),
      )
    })
  })
}

// What the more urgent stages leave to each of a processor's stages. The list ends before the first
// stage that doesn't fit.
fn spare_fractions(demands: [Demand]) -> List<Fraction> {
  claim are_spares(demands, result)
  claim result.size == demands.size or is_overload(demands[..result.size + 1])

  var load = Load(), spares = List<Fraction>()
  for at, demand in demands {
    // The load is exactly that of the stages so far.
    invariant spares.size == at and are_spares(demands, spares) and is_load_of(demands[..at], load)

    spec earlier = load
    spare = load.spare()
    load.add(demand.cost, demand.period)
    proof load_grows(demands[..at], demand, earlier, load)
    proof overload_is_real(demands[..at + 1], Multiple { value: load.capacity.value() })
    if load.is_overload() { break }
    spares.push(spare else panic("a stage fitted, so there was room for it"))
  }

  spares
}

// While a processor stays busy, guards make every stage on it periodic, whatever happens upstream.
// So each stage is bounded by itself. The time that a round is held needn't be added: if the round
// before was released by its latest time, then this one's guard passes by its own latest time.
fn guarded_bounds(plan: Plan, limits: Limits) -> Bounds {
  claim are_sound(plan, :guarded, result.by_task)
  claim are_finite_unless_overloaded(plan, result.by_task)
  claim result.gave_up or are_least(plan, :guarded, result.by_task)

  demands = periodic_demands(plan)
  spec supposed = Demands { ranked: demands }
  spares = demands.map(ranked => spare_fractions(ranked))
  var bounds = List<i128?>(), latest: i128? = 0, gave_up = false
  for index, task in plan.tasks {
    invariant bounds.size == index and (index == 0 or latest == bounds[index - 1])
    invariant every done in 0..index { supposed.justify_one(plan, :guarded, bounds, done) }
    invariant every done in 0..index { supposed.excuse_one(plan, bounds, done) }
    invariant gave_up or are_least(plan, :guarded, bounds)

    if task.is_first() { latest = 0 }
    if latest is some(release) and spares[task.processor].get(task.priority) is some(spare) {
      ranked = demands[task.processor]
      var steps_left: Int = limits.steps
      response =
        response_time(ranked[task.priority], ranked[..task.priority], spare, edit steps_left)
      latest = release + response.time
      if not response.is_exact { gave_up = true }
      prove gave_up or is_least(plan, :guarded, index, release + response.time) by {
        if not gave_up {
          exact_is_least(plan, :guarded, index, ranked, release, response.time)
        }
      }
    } else {
      latest = none
    }

    bounds.push(latest)
  }

  Bounds { by_task: bounds, gave_up }
}

// Without guards, the spread of a stage's finishing times is its successor's jitter, which delays
// less urgent stages, and so on. Bounds start low, and are raised until they all hold together.
fn immediate_bounds(plan: Plan, limits: Limits) -> Bounds {
  claim are_sound(plan, :immediate, result.by_task)
  claim result.gave_up or are_least(plan, :immediate, result.by_task)

  var draft = Draft(plan, limits)
  while draft.make_pass(plan) {}
  proof settled_bounds_are_sound(plan, draft.estimates, draft.bounds)
  Bounds { by_task: draft.bounds, gave_up: draft.gave_up }
}

// The bounds without guards, as far as they've been raised.
type Draft {
  bounds: List<i128?>,        // by task
  earliest: List<i128>,       // how soon after the start of a round each task can be released
  estimates: List<Estimate>,  // by processor
  budget: Budget,
  gave_up: Bool = false,
}

fn Draft.new(plan: Plan, limits: Limits) -> Draft {
  claim result.is_valid(plan)

  prove every index in 0..plan.tasks.size {
    is_least(plan, :immediate, index, 0)
      and is_least_release(plan, :immediate, index, earliest_release(plan, index))
  } by {
    earliest_is_least(plan, index)
  }

  Draft {
    bounds: List<i128?>.filled(plan.tasks.size, 0),
    earliest: earliest_releases(plan),
    estimates: first_estimates(plan),
    budget: Budget(limits, plan.tasks.size),
  }
}

// Works out each stale bound again. Returns whether that changed a jitter, which calls for another
// pass.
fn Draft.make_pass(edit self, plan: Plan) -> Bool {
  proved require @is_valid(plan)
  claim @is_valid(plan)
  claim result or are_fresh(plan, @estimates, @bounds, plan.tasks.size)

  var changed_jitter = false
  for index, task in plan.tasks {
    invariant @is_valid(plan)

    // Until this pass changes a jitter, the bounds that it has been through stay fresh.
    invariant changed_jitter or are_fresh(plan, @estimates, @bounds, index)

    known = @bounds[index] else continue
    if not @estimates[task.processor].is_stale[task.priority] { continue }

    if @search(index, task) is some(response) {
      bound = @earliest[index] + response.time
      if bound <= known { continue }
      @raise(index, bound, response.is_exact)
      if not @gave_up {
        proof raise_is_least(plan, @estimates, index, response.time)
      }
    } else {
      @bounds[index] = none
    }

    if task.is_last { continue }
    @hand_on_jitter(index, next: plan.tasks[index + 1])
    changed_jitter = true
  }

  changed_jitter
}

// Works out a task's response with the steps that the budget allows, unless it's ruled out.
fn Draft.search(edit self, index: Size, task: Task) -> Response? {
  steps = @budget.steps_for(index)
  var steps_left: Int = steps
  response = @estimates[task.processor].refresh(task.priority, edit steps_left)
  @budget.spend(index, visits: (steps - steps_left) * task.priority)
  response
}

// A bound that's too large raises others, so the doubt stays even if it's overtaken later.
fn Draft.raise(edit self, index: Size, bound: i128, is_exact: Bool) {
  is_allowed = @budget.take_raise(index)
  @bounds[index] = if is_allowed { bound } else { none }
  if not (is_allowed and is_exact) { @gave_up = true }
}

// Gives the next stage of a task's chain the jitter that follows from the task's bound.
fn Draft.hand_on_jitter(edit self, index: Size, next: Task) {
  jitter = if @bounds[index] is some(bound) {
    Jitter.of(bound - @earliest[index + 1])
  } else {
    none
  }

  edit estimate = @estimates[next.processor]

  // What an overload reaches was ruled out from the start, so this stage is being lost to a limit.
  if jitter is none and estimate.can_bound(next.priority) { @gave_up = true }
  estimate.set_jitter(next.priority, jitter)
}

// How much of its limits a draft has used.
type Budget {
  limits: Limits,
  effort: Int = 0,
  raises: List<Int>,  // by task
}

fn Budget.new(limits: Limits, task_count: Size) -> Budget {
  Budget { limits, raises: List.filled(task_count, 0) }
}

// A task's first search costs no effort, and always gets all of its steps.
fn Budget.is_repeat(self, index: Size) -> Bool { @raises[index] > 0 }

fn Budget.steps_for(self, index: Size) -> Size {
  if @is_repeat(index) and @effort >= @limits.effort { 0 } else { @limits.steps }
}

fn Budget.spend(edit self, index: Size, visits: Int) {
  if @is_repeat(index) { @effort += visits }
}

// Counts a raise of this task's bound, and returns whether it's within the limit.
fn Budget.take_raise(edit self, index: Size) -> Bool {
  @raises[index] += 1
  @raises[index] <= @limits.raises
}

// A stage that an overload reaches is ruled out before any search, so that no limit is blamed for
// its lack of a bound.
fn first_estimates(plan: Plan) -> List<Estimate> {
  demands = periodic_demands(plan)
  spares = demands.map(ranked => spare_fractions(ranked))
  clear = clear_of_overloads(plan, spares.map(fractions => fractions.size))
  List.filled_by(demands.size, at => Estimate(demands[at], spares[at][..clear[at]]))
}

// How many of each processor's most urgent stages no overload reaches, given how many fit on it.
// Without guards, an overload reaches the next stage of its chain, and every stage below that one.
fn clear_of_overloads(plan: Plan, fitting: [Size]) -> List<Size> {
  var counts = copy fitting, is_settled = false
  while not is_settled {
    is_settled = true
    for index, task in plan.tasks {
      if task.is_last or task.priority < counts[task.processor] { continue }
      next = plan.tasks[index + 1]
      if next.priority < counts[next.processor] {
        counts[next.processor] = next.priority
        is_settled = false
      }
    }
  }

  counts
}

fn earliest_releases(plan: Plan) -> List<i128> {
  claim result.size == plan.tasks.size
  claim every index, release in result { release == earliest_release(plan, index) }

  var releases = List<i128>(), elapsed: i128 = 0
  for index, task in plan.tasks {
    invariant index == 0 or elapsed == releases[index - 1] + plan.tasks[index - 1].cost.best

    if task.is_first() { elapsed = 0 }
    releases.push(elapsed)
    elapsed += task.cost.best
  }

  releases
}

// What's known so far of one processor, when there are no guards. Its lists are by priority.
type Estimate {
  demands: List<Demand>,
  spares: List<Fraction>,  // ends before the first stage that's ruled out, and so has no bound
  is_stale: List<Bool>,
  responses: ProofOnly<List<i128>>,  // as last worked out
}
  claim are_spares(@demands, @spares)
  claim @is_stale.size == @demands.size and @responses.size == @demands.size
  claim every priority in 0..@spares.size {
    demand = @demands[priority]
    @is_stale[priority]
      or responds_within(demand, @demands[..priority], @responses[priority] - demand.jitter)
  }

fn Estimate.new(demands: [Demand], spares: [Fraction]) -> Estimate {
  proved require are_spares(demands, spares)
  claim result.demands == demands and every is_stale in result.is_stale { is_stale }

  Estimate {
    demands,
    spares,
    is_stale: List.filled(demands.size, true),
    responses: proof_only(demands.map(_ => i128(0))),
  }
}

fn Estimate.can_bound(self, priority: Size) -> Bool { priority < @spares.size }

// Works out a stage's response time again, unless it's ruled out.
fn Estimate.refresh(edit self, priority: Size, edit steps_left: Int) -> Response? {
  claim @demands == old @demands and @spares == old @spares
  claim priority < @demands.size and @is_stale == (old @is_stale).with_item_at(priority, false)
  claim if result is some(found) {
    priority < @spares.size and @responses == (old @responses).with_item_at(priority, found.time)
  } else {
    @responses == old @responses
  }

  claim if result is some(found) and found.is_exact {
    is_needed(@demands, priority, found.time - @demands[priority].jitter)
  }

  @is_stale[priority] = false
  spare = try @spares.get(priority)
  response = response_time(@demands[priority], @demands[..priority], spare, edit steps_left)
  @responses = proof_only(@responses.with_item_at(priority, response.time))
  response
}

// A stage with no limit on its jitter can arrive in a burst of any size, so that neither it nor any
// stage below it has a bound.
fn Estimate.set_jitter(edit self, priority: Size, jitter: Jitter?) {
  claim @responses == old @responses and @demands.size == old @demands.size
  claim every at, demand in @demands {
    earlier = (old @demands)[at]
    (demand.period == earlier.period and demand.cost == earlier.cost)
      and (demand.blocking == earlier.blocking and demand.is_message == earlier.is_message)
      and demand.jitter
        == (if at == priority { jitter else earlier.jitter } else { earlier.jitter })
      and @is_stale[at] == (at >= priority or (old @is_stale)[at])
  }

  claim @spares.size
    == if jitter is none { min(priority, old @spares.size) } else { old @spares.size }

  @is_stale[priority..].fill(true)
  if jitter is some(ticks) {
    @demands[priority] = @demands[priority].with_jitter(ticks)
    prove every lower in 0..@spares.size {
      leaves(@demands[lower], @demands[..lower], @spares[lower])
    } by {
      jitter_leaves_the_same(old @demands, @demands, lower, @spares[lower])
    }
  } else {
    @spares.truncate(priority)
  }
}
