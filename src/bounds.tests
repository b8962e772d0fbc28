import ./machine { Run, simulate }
import ./parse { parse }
import ./samples
import ./textbook { plain_bounds }
import ./workload { max_ticks }
import ./worst_case { tiny_workload, worst_delays }

fn bounds_of(text: Str, policy: Policy) -> Text { shown(finish_bounds(Plan(parse(text)), policy)) }

fn shown(bounds: Bounds) -> Text {
  bounds.by_task.map(found => if found is some(bound) { "{bound}" } else { "none" }).join(" ")
}

test "the paper's example" {
  expect bounds_of(samples.bunching, :guarded) == "2 4 6 5"
  expect bounds_of(samples.bunching, :immediate) == "2 4 6 7"
}

fn with_send_cost(cost: Str, policy: Policy) -> Text {
  text = """
    processor a
    processor b
    chain relay period 6
      stage send on a cost {cost}
      stage receive on b cost 2
    chain victim period 6
      stage work on b cost 3
    """
  bounds_of(text, policy)
}

// An uneven cost is enough to bunch the next stage, but a steady one only shifts it.
test with_send_cost {
  "4", :immediate    => "4 6 5"
  "3..4", :immediate => "4 6 5"
  "2..4", :immediate => "4 6 7"
  "2..4", :guarded   => "4 6 5"
}

test "guards keep an overload from spreading to another chain" {
  text = """
    processor a
    processor b
    chain flood period 10
      stage send on a cost 11
      stage receive on b cost 1
    chain bystander period 20
      stage work on b cost 5
    """
  expect bounds_of(text, :guarded) == "none none 6"
  expect bounds_of(text, :immediate) == "none none none"
}

// Each chain's second stage preempts the other's first, so each one's jitter adds to the other's.
fn crossed_bounds(second_cost: Int, policy: Policy) -> Text {
  text = """
    processor a
    processor b
    chain east period 100
      stage first on a cost 30 share 60
      stage second on b cost {second_cost} share 40
    chain west period 100
      stage first on b cost 30 share 60
      stage second on a cost {second_cost} share 40
    """
  plan = Plan(parse(text))
  expect plan.ranked == [[3, 0], [1, 2]]
  shown(finish_bounds(plan, policy))
}

// With a cost of 40 the bounds settle, with 50 they grow steadily, and with 60 they multiply.
test crossed_bounds {
  40, :immediate => "110 150 110 150"
  50, :immediate => "none none none none"
  60, :immediate => "none none none none"
  50, :guarded   => "80 130 80 130"
  60, :guarded   => "90 150 90 150"
}

test "the largest periods and costs" {
  text = """
    processor p
    chain hog period {max_ticks} deadline 1
      stage s on p cost {max_ticks - 1}
    chain last period {max_ticks}
      stage s on p cost 1
    """
  expect bounds_of(text, each(Policy.all)) == "{max_ticks - 1} {max_ticks}"
}

test "no stage finishes later than its bound" (seed: Int) {
  plan = Plan(samples.any_workload(seed))
  for policy in Policy.all {
    bounds = finish_bounds(plan, policy).by_task
    simulate(plan, Run { policy, duration: 2000, seed }, event => {
      task = plan.tasks[event.task]
      if event.action is :finish and bounds[event.task] is some(bound) {
        expect event.time - (task.offset + event.round * task.period) <= bound
      }
    })
  }
}

test "running out of effort never lowers a bound" (seed: Int, effort: u8) {
  plan = Plan(samples.any_workload(seed))
  exact = immediate_bounds(plan, Limits {}).by_task
  for index, found in immediate_bounds(plan, Limits { effort }).by_task {
    if found is some(loose) { expect exact[index] is some(bound) and bound <= loose }
  }
}

test "with guards, only an overload at or before a stage leaves it without a bound" (seed: Int) {
  plan = Plan(samples.any_workload(seed))
  bounds = finish_bounds(plan, :guarded).by_task
  all_periods = 2_329_089_562_800  // the least common multiple of 1 to 30
  for index, task in plan.tasks {
    rivals = plan.tasks.filter(
      other => other.processor == task.processor and other.priority <= task.priority
    )
    is_overloaded = rivals.sum(other => all_periods / other.period * other.cost.worst) > all_periods
    expect (bounds[index] is none)
      == (is_overloaded or (not task.is_first() and bounds[index - 1] is none))
  }
}

fn worst_of(text: Str, policy: Policy) -> Text {
  worst_delays(Plan(parse(text)), policy, limit: 1000).map(delay => "{delay}").join(" ")
}

const crane: Str = embed "../examples/crane.chains"

// Drawn costs seldom get there: a default run without guards shows 54 for the trolley.
test "on the crane, the trolley can reach its bound, with guards and without" {
  set_time_limit(120s)
  expect worst_of(crane, :guarded) == "30 40 44 46 54 68 40"
  expect bounds_of(crane, :guarded) == "30 40 44 46 64 82 40"
  expect worst_of(crane, :immediate) == "30 40 44 46 54 68 68"
  expect bounds_of(crane, :immediate) == "30 40 44 46 64 82 68"
}

test "some choice of costs takes every stage of a chain to its bound" {
  text = """
    processor a
    processor b
    processor c
    chain noise period 8 deadline 2
      stage work on a cost 1..2
    chain relay period 12 deadline 9
      stage send on a cost 1..4
      stage pass on b cost 3
      stage receive on c cost 1..2
    chain victim period 12 deadline 6 offset 6
      stage work on b cost 5..6
    chain hum period 12 deadline 1 offset 9
      stage work on c cost 1
    """
  for policy in Policy.all { expect worst_of(text, policy) == bounds_of(text, policy) }
}

test "no choice of costs beats a bound, and no run beats the worst choice" (seed: Int) {
  check_worst_cases(seed)
}

test "that holds too where a run's last round is its slowest" { check_worst_cases(26321) }

fn check_worst_cases(seed: Int) {
  plan = Plan(samples.every_kind(tiny_workload(seed), seed))
  for policy in Policy.all {
    bounds = finish_bounds(plan, policy).by_task
    expect policy == :immediate or bounds.all(bound => bound is not none)

    // Without guards a stage may have no bound, and then the search has to stop somewhere.
    limit = Int(bounds.map(bound => bound else 0).max() else 0)
    worst = worst_delays(plan, policy, limit)
    for index, found in bounds {
      if found is some(bound) { expect worst[index] <= bound }
    }

    if bounds.any(bound => bound is none) { continue }

    simulate(plan, Run { policy, duration: 200, seed }, event => {
      task = plan.tasks[event.task]
      expect event.time - (task.offset + event.round * task.period) <= worst[event.task]
    })
  }
}

test "a quick stage below a long one gets its true bound, on a lightly loaded processor" {
  text = """
    processor p
    chain survey period 1000000 deadline 300000
      stage s on p cost 300000
    chain logger period 10 deadline 310000
      stage s on p cost 1
    """
  expect bounds_of(text, each(Policy.all)) == "300000 300001"
}

test "some choice of costs takes the urgent stage to its bound, behind a message or a lock" {
  bus = """
    bus can
    chain stop period 10 offset 1
      stage send on can cost 1..2
    chain log period 20
      stage send on can cost 2..6
    """
  lock = """
    processor p
    lock map on p
    chain steer period 10 offset 1
      stage s on p cost 1..2 uses map for 1
    chain survey period 20
      stage s on p cost 2..9 uses map for 6
    """
  policy = each(Policy.all)
  expect worst_of(bus, policy) == "7 6" and bounds_of(bus, policy) == "7 8"
  expect worst_of(lock, policy) == "7 11" and bounds_of(lock, policy) == "7 13"
}

// Holding the lock throughout, survey can't be preempted, and never takes more than 11 ticks.
test "a stage's own lock doesn't lower its bound" {
  text = """
    processor p
    lock map on p
    chain steer period 10
      stage s on p cost 2 uses map for 1
    chain survey period 20
      stage s on p cost 9 uses map for 9
    """
  expect bounds_of(text, each(Policy.all)) == "10 13"
}

test "a full processor or bus has finite bounds, above the longest and most overloaded blocker" {
  bus = """
    bus can
    chain a period 4
      stage s on can cost 2
    chain b period 6
      stage s on can cost 3
    chain flood period 7
      stage s on can cost {max_ticks}
    """
  lock = """
    processor p
    lock map on p
    chain a period 4
      stage s on p cost 2 uses map for 1
    chain b period 6
      stage s on p cost 3
    chain flood period 7
      stage s on p cost {max_ticks} uses map for {max_ticks}
    """
  policy = each(Policy.all)
  expect bounds_of(bus, policy) == "{max_ticks + 1} {2 * max_ticks + 3} none"
  expect bounds_of(lock, policy) == "{max_ticks + 1} {2 * max_ticks + 5} none"
}

const shared_crane: Str = embed "../examples/shared.chains"

test "the README's example of a bus and a lock" {
  expect bounds_of(shared_crane, each(Policy.all)) == "30 43 51 26 14"
}

test "whichever limit changes a bound, the search is said to have given up" (seed: Int, small: u8) {
  plan = Plan(samples.any_workload(seed))
  limits =
    each(Limits { steps: small % 16 }, Limits { raises: small % 8 }, Limits { effort: small })
  for policy in Policy.all {
    bounds = if policy == :guarded {
      guarded_bounds(plan, limits)
    } else {
      immediate_bounds(plan, limits)
    }

    if bounds.gave_up { continue }
    found = bounds.by_task.map(bound => bound.map(ticks => Int(ticks)))
    expect plain_bounds(plan, policy, most_ticks: found.map(bound => bound else 0).max() else 0)
      == found
  }
}

// The bounds of c keep growing. An overload comes down a ladder of this many processors, against
// the order in which they're declared, and ends above c, on its processor, or on another.
fn gives_up_beside_overload(rungs: Int, last: Str) -> Bool {
  var text = "processor p\nprocessor other\n"
  for rung in 0..rungs { text.add("processor r{rung}\n") }
  text.add("chain c period 1000\n")
  text.add("stage read on p cost 360\nstage plan on p cost 300\nstage write on p cost 240\n")
  for rung in 0..rungs {
    text.add("chain down{rung} period 1000 deadline 3\n")
    text.add("stage a on r{rung} cost {if rung == rungs - 1 { 1001 } else { 1 }} share 2\n")
    text.add("stage b on {if rung == 0 { "{last}" } else { "r{rung - 1}" }} cost 1 share 1\n")
  }

  finish_bounds(Plan(parse(text)), :immediate).gave_up
}

// A bound that an overload takes away isn't given up, however late the overload gets to it.
test gives_up_beside_overload {
  1, "other"   => true
  1, "p"       => false
  400, "other" => true
  400, "p"     => false
}

// Each stage can be blocked for 10^15 ticks, so the spread passes 2^61 after 2,306 of them.
test "a spread that's too wide is given up, unless the next stage is overloaded anyway" {
  is_overloaded = each(false, true)
  var text = "processor last\n", chain = "chain c period 10\n"
  for n in 0..2306 {
    text.add("bus b{n}\nchain flood{n} period {max_ticks}\nstage s on b{n} cost {max_ticks}\n")
    chain.add("stage s{n} on b{n} cost 1\n")
  }

  chain.add("stage end on last cost {if is_overloaded { 11 } else { 1 }}")
  bounds = finish_bounds(Plan(parse(text + chain)), :immediate)
  expect bounds.by_task.last_items(2) == [i128(2306) * max_ticks, none]
  expect bounds.gave_up == not is_overloaded
}
