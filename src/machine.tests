import ./model
import ./parse { parse }
import ./samples
import ./workload { max_ticks }

fn events_of(plan: Plan, run: Run) -> List<Event> {
  var events = List<Event>()
  simulate(plan, run, event => events.push(event))
  events
}

fn times_of(events: [Event], task: Size, actions: [Action]) -> List<Int> {
  events.filter(event => event.task == task and actions.has(event.action)).map(event => event.time)
}

test "the paper's example, worked by hand" {
  plan = Plan(parse(samples.bunching))
  (receive, victim) = (2, 3)

  // The second handoff comes 4 ticks after the first, and preempts the victim for a second time.
  immediate = events_of(plan, Run { policy: :immediate, duration: 10, seed: 0 })
  expect times_of(immediate, receive, [:release]) == [4]
  expect times_of(immediate, receive, [:bunch]) == [8]
  expect times_of(immediate, victim, [:finish]) == [11]

  // The guard would hold it until 10, but the processor goes idle at 9.
  guarded = events_of(plan, Run { policy: :guarded, duration: 10, seed: 0 })
  expect times_of(guarded, receive, [:arrive]) == [4, 8]
  expect times_of(guarded, receive, [:release, :bunch]) == [4, 9]
  expect times_of(guarded, victim, [:finish]) == [9]
}

test "the largest times work, and a run that could overflow the clock is refused" {
  policy = each(Policy.all)
  plan = Plan(parse("processor p\nchain c period {max_ticks}\nstage s on p cost {max_ticks}"))
  events = events_of(plan, Run { policy, duration: 3 * max_ticks, seed: 0 })
  expect times_of(events, 0, [:finish]) == [max_ticks, 2 * max_ticks, 3 * max_ticks]
  expect events_of(plan, Run { policy, duration: Int.max_value(), seed: 0 }) fails TooLong {
    could_be_shortened: true,
  }

  overloaded = Plan(parse("processor p\nchain c period 1\nstage s on p cost {max_ticks}"))
  expect events_of(overloaded, Run { policy, duration: 10_000, seed: 0 }) fails TooLong {
    could_be_shortened: true,
  }
}

// Events on different processors at the same time may come in any order.
fn in_fixed_order(events: [Event]) -> List<Event> {
  events.sorted_by(event => (event.time, event.task, event.round, Int(event.action)))
}

test "gives the same events as a model that goes tick by tick" (seed: Int, duration: u8) {
  plan = Plan(samples.any_workload(seed))
  for policy in Policy.all {
    run = Run { policy, duration, seed }
    expect in_fixed_order(events_of(plan, run)) == in_fixed_order(model.events_of(plan, run))
  }
}

test "agrees with the model when one processor has more than 64 stages" {
  var text = "processor p\nprocessor q\n"
  for n in 0..70 {
    text.add("chain c{n} period {90 + n}\nstage a on q cost 1\nstage b on p cost 1..2\n")
  }

  plan = Plan(parse(text))
  run = Run { policy: each(Policy.all), duration: 300, seed: 1 }
  expect in_fixed_order(events_of(plan, run)) == in_fixed_order(model.events_of(plan, run))
}

// The next tests check the rules on the events alone, in case the model shares a mistake.

test "every round is finished, and no stage starts it before its predecessor has" (seed: Int) {
  plan = Plan(samples.any_workload(seed))
  for policy in Policy.all {
    var finished = List.filled(plan.tasks.size, 0), latest = 0
    for event in events_of(plan, Run { policy, duration: 300, seed }) {
      expect event.time >= latest
      latest = event.time

      task = plan.tasks[event.task]
      expect event.time >= task.offset + event.round * task.period
      expect task.is_first() or event.round < finished[event.task - 1]
      if event.action is :run | :finish { expect event.round == finished[event.task] }
      if event.action is :finish { finished[event.task] += 1 }
    }

    expect finished == plan.tasks.map(task => task.rounds_before(300))
  }
}

test "guarded releases are a period apart unless the processor ran out of work" (seed: Int) {
  plan = Plan(samples.any_workload(seed))
  var unfinished = List.filled(plan.ranked.size, 0)
  var released_at = Map<Int, Int>()  // only of the tasks whose processor has been busy since
  for event in events_of(plan, Run { policy: :guarded, duration: 300, seed }) {
    task = plan.tasks[event.task]
    if event.action is :release | :bunch {
      if released_at.get(event.task) is some(before) { expect event.time - before >= task.period }
      released_at[event.task] = event.time
      unfinished[task.processor] += 1
    } else if event.action is :finish {
      unfinished[task.processor] -= 1
      if unfinished[task.processor] == 0 {
        released_at.retain((index, _) => plan.tasks[index].processor != task.processor)
      }
    }
  }
}

fn shared_plan(seed: Int) -> Plan {
  Plan(samples.with_buses_and_locks(samples.small_workload(seed), seed))
}

test "no two rounds hold one lock at once, and no message is interrupted" (seed: Int) {
  plan = shared_plan(seed)
  var held = Set<(Size, Size)>(), busy_buses = Set<Size>()
  for event in events_of(plan, Run { policy: each(Policy.all), duration: 300, seed }) {
    task = plan.tasks[event.task]
    match (event.action, task.hold) {
      (:lock, :lock(use)) => expect held.add((task.processor, use.lock))
      (:unlock, :lock(use)) => expect held.swap_remove((task.processor, use.lock))
      (:run, :bus) => expect busy_buses.add(task.processor)
      (:finish, :bus) => expect busy_buses.swap_remove(task.processor)
      else => expect event.action is not :lock | :unlock
    }
  }

  expect held.is_empty() and busy_buses.is_empty()
}

test "while a round is released, less urgent stages run for at most its blocking" (seed: Int) {
  plan = shared_plan(seed)
  blocking = blocking_times(plan)
  var running = Map<Size, Size>(), waits = Map<(Size, Int), Int>(), now = 0
  for event in events_of(plan, Run { policy: each(Policy.all), duration: 100, seed }) {
    for (index, _), edit wait in waits {
      task = plan.tasks[index]
      if running.get(task.processor) is some(priority) and priority > task.priority {
        wait += event.time - now
      }
    }

    now = event.time
    task = plan.tasks[event.task]
    if event.action is :release | :bunch { waits[(event.task, event.round)] = 0 }
    if event.action is :run { running[task.processor] = task.priority }
    if event.action is :finish {
      _ = running.swap_remove(task.processor)
      expect waits.swap_remove((event.task, event.round)) is some(wait)
        and wait <= blocking[task.processor][task.priority]
    }
  }
}

test "a lock directly follows a first run, and an unlock leads its processor's events" (seed: Int) {
  plan = shared_plan(seed)
  events = events_of(plan, Run { policy: each(Policy.all), duration: 300, seed })
  var begun = Set<(Size, Int)>(), acted_at = List.filled(plan.ranked.size, -1)
  for at, event in events {
    task = plan.tasks[event.task]
    if event.action is :run and begun.add((event.task, event.round)) and task.hold is :lock(_) {
      expect events[at + 1] == Event { ..event, action: :lock }
    }

    if event.action is :unlock { expect acted_at[task.processor] < event.time }
    if event.action is not :arrive { acted_at[task.processor] = event.time }
  }
}

// Returns how long each round of each task had its processor.
fn time_spent(plan: Plan, run: Run) -> Map<(Int, Int), Int> {
  var spent = Map<(Int, Int), Int>(), running = Map<Int, Event>()
  for event in events_of(plan, run) {
    if event.action is not :run | :finish { continue }
    processor = plan.tasks[event.task].processor
    if running.swap_remove(processor) is some(start) {
      spent.get_or_insert((start.task, start.round), 0) += event.time - start.time
    }

    if event.action is :run { running[processor] = event }
  }

  spent
}

test "a round costs what was declared, and the same with guards as without" (seed: Int) {
  plan = Plan(samples.any_workload(seed))
  spent = time_spent(plan, Run { policy: :guarded, duration: 200, seed })
  expect spent == time_spent(plan, Run { policy: :immediate, duration: 200, seed })
  for (task, _), ticks in spent {
    expect plan.tasks[task].cost.best <= ticks <= plan.tasks[task].cost.worst
  }
}
