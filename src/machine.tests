import ./parse { parse }
import ./samples

fn events_of(plan: Plan, run: Run) -> List<Event> {
  var events = List<Event>()
  simulate(plan, run, event => events.push(event))
  events
}

fn times_of(events: [Event], task: Size, actions: [Action]) -> List<Int> {
  events.filter(event => event.task == task and actions.has(event.action)).map(event => event.time)
}

test "the paper's example, worked by hand" {
  plan = Plan(parse(samples.bunching))
  (receive, victim) = (2, 3)

  // The second handoff comes 4 ticks after the first, and preempts the victim for a second time.
  immediate = events_of(plan, Run { policy: :immediate, duration: 10, seed: 0 })
  expect times_of(immediate, receive, [:release]) == [4]
  expect times_of(immediate, receive, [:bunch]) == [8]
  expect times_of(immediate, victim, [:finish]) == [11]

  // The guard would hold it until 10, but the processor goes idle at 9.
  guarded = events_of(plan, Run { policy: :guarded, duration: 10, seed: 0 })
  expect times_of(guarded, receive, [:arrive]) == [4, 8]
  expect times_of(guarded, receive, [:release, :bunch]) == [4, 9]
  expect times_of(guarded, victim, [:finish]) == [9]
}

test "the largest times work, and a run that could overflow the clock is refused" {
  policy = each(Policy.all)
  plan = Plan(parse("processor p\nchain c period {max_ticks}\nstage s on p cost {max_ticks}"))
  events = events_of(plan, Run { policy, duration: 3 * max_ticks, seed: 0 })
  expect times_of(events, 0, [:finish]) == [max_ticks, 2 * max_ticks, 3 * max_ticks]
  expect events_of(plan, Run { policy, duration: Int.max_value(), seed: 0 }) fails TooLong {}

  overloaded = Plan(parse("processor p\nchain c period 1\nstage s on p cost {max_ticks}"))
  expect events_of(overloaded, Run { policy, duration: 10_000, seed: 0 }) fails TooLong {}
}
