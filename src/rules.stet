// The rules of a run, in terms of its events alone. None of this is built. The machine is proved to
// follow these rules, whatever costs it draws.
import ./machine { Event, Run }
import ./plan { Plan, Task, share_a_lock }

// How many of a task's rounds have reached each point.
pub spec data Tally {
  arrived: Int,
  released: Int,
  finished: Int,
  spent: Int,        // how long the oldest unfinished round has had the processor
  released_at: Int,  // the time of the latest release, if there's been one
  has_lock: Bool,    // the oldest unfinished round is between its `lock` and its `unlock`
}

// `idle_at` is the last time that a finish left the processor with no released work.
pub spec data Activity { running: Int?, idle_at: Int }

// All that the rules need to know of the events so far.
pub spec data State { now: Int, tasks: List<Tally>, processors: List<Activity> }

pub spec fn State.fits(self, plan: Plan) -> Bool {
  @tasks.size == plan.tasks.size and @processors.size == plan.ranked.size
}

pub spec fn Tally.has_work(self) -> Bool { @finished < @released }

pub spec fn start_of(task: Task, round: Int) -> Int { task.offset + round * task.period }

// The processor has released work at none of its first `count` priorities.
pub spec fn State.is_clear(self, plan: Plan, processor: Int, count: Int) -> Bool {
  require @fits(plan), 0 <= processor < plan.ranked.size, count <= plan.ranked[processor].size

  every priority in 0..count { not @tasks[plan.ranked[processor][priority]].has_work() }
}

pub spec fn State.is_idle(self, plan: Plan, processor: Int) -> Bool {
  require @fits(plan), 0 <= processor < plan.ranked.size

  @is_clear(plan, processor, plan.ranked[processor].size)
}

// The oldest unfinished round has begun, and it's a message or hasn't used up its time with a lock.
pub spec fn is_holding(task: Task, tally: Tally) -> Bool {
  tally.spent > 0 and match task.hold {
    :nothing => false
    :bus => true
    :lock(use) => tally.spent < use.ticks
  }
}

// Tasks go in order of priority, except that a holder goes just ahead of the one at its ceiling.
pub spec fn rank(task: Task, tally: Tally) -> Int {
  if is_holding(task, tally) { 2 * task.ceiling } else { 2 * task.priority + 1 }
}

// This task has released work, and ranks ahead of every other on its processor that has.
pub spec fn State.goes_first(self, plan: Plan, index: Int) -> Bool {
  require @fits(plan), 0 <= index < plan.tasks.size

  task = plan.tasks[index]
  @tasks[index].has_work() and every other in plan.ranked[task.processor] {
    other == index
      or not @tasks[other].has_work()
      or rank(task, @tasks[index]) < rank(plan.tasks[other], @tasks[other])
  }
}

// No round has the lock that this task uses.
pub spec fn State.is_lock_free(self, plan: Plan, task: Task) -> Bool {
  require @fits(plan)

  every other, tally in @tasks {
    not (tally.has_lock and share_a_lock(plan.tasks[other], task))
  }
}

// This task may take over from what's running, which is never a message.
spec fn may_replace(plan: Plan, activity: Activity, index: Int) -> Bool {
  running = activity.running else return true
  running != index and plan.tasks.get(running) is some(task) and task.hold is not :bus
}

// A release at `time` would be under a period after the one before, with no idle moment between.
pub spec fn is_early(task: Task, tally: Tally, activity: Activity, time: Int) -> Bool {
  tally.released > 0
    and time < tally.released_at + task.period
    and activity.idle_at <= tally.released_at
}

// Whether this event may come next.
pub spec fn State.allows(self, plan: Plan, run: Run, event: Event) -> Bool {
  require @fits(plan)

  if event.task >= plan.tasks.size or event.time != @now { return false }
  task = plan.tasks[event.task]
  tally = @tasks[event.task]
  activity = @processors[task.processor]
  is_waiting = event.round == tally.released < tally.arrived
  is_oldest = event.round == tally.finished < tally.released
  is_running = is_oldest and activity.running == event.task
  match event.action {
    :arrive => event.round == tally.arrived
      and if task.position == 0 {
        @now == start_of(task, event.round) < run.duration
      } else {
        event.round < @tasks[event.task - 1].finished
      }
    :release => is_waiting and not is_early(task, tally, activity, @now)
    :bunch => is_waiting and is_early(task, tally, activity, @now) and run.policy == :immediate
    :run => is_oldest and @goes_first(plan, event.task) and may_replace(plan, activity, event.task)
    :lock => is_running and task.hold is :lock(_) and tally.spent == 0 and @is_lock_free(plan, task)
    :unlock => is_running and tally.has_lock and tally.spent > 0
    :finish =>
      is_running and not tally.has_lock and task.cost.best <= tally.spent <= task.cost.worst
    :idle => activity.idle_at == @now and @is_idle(plan, task.processor)
  }
}

pub spec fn State.after(self, plan: Plan, event: Event) -> State {
  require @fits(plan), event.task < plan.tasks.size

  processor = plan.tasks[event.task].processor
  tally = @tasks[event.task]
  activity = @processors[processor]
  match event.action {
    :arrive => @with_tally(event.task, Tally { ..tally, arrived: tally.arrived + 1 })
    :release | :bunch =>
      @with_tally(event.task, Tally { ..tally, released: tally.released + 1, released_at: @now })
    :run => @with_activity(processor, Activity { ..activity, running: event.task })
    :lock => @with_tally(event.task, Tally { ..tally, has_lock: true })
    :unlock => @with_tally(event.task, Tally { ..tally, has_lock: false })
    :finish => {
      next = @with_tally(event.task, Tally { ..tally, finished: tally.finished + 1, spent: 0 })
      idle_at = if next.is_idle(plan, processor) { @now } else { activity.idle_at }
      next.with_activity(processor, Activity { running: none, idle_at })
    }
    :idle => self
  }
}

spec fn State.with_tally(self, index: Int, tally: Tally) -> State {
  require 0 <= index < @tasks.size

  State { ..self, tasks: @tasks.with_item_at(index, tally) }
}

spec fn State.with_activity(self, processor: Int, activity: Activity) -> State {
  require 0 <= processor < @processors.size

  State { ..self, processors: @processors.with_item_at(processor, activity) }
}

// Whether time may pass with no event. It may if nothing is due before `until`, and no round has
// had its worst cost without finishing.
pub spec fn State.may_wait(self, plan: Plan, run: Run, until: Int) -> Bool {
  require @fits(plan)

  until > @now
    and (every index in 0..plan.tasks.size { @has_no_arrival_due(plan, run, index, until) })
    and (every index in 0..plan.tasks.size { @has_no_release_due(plan, run, index, until) })
    and (every index in 0..plan.tasks.size { @has_no_lock_due(plan, index, until) })
    and (every index, tally in @tasks { tally.spent < plan.tasks[index].cost.worst })
    and every processor in 0..plan.ranked.size { @has_no_switch_due(plan, processor, until) }
}

// Rounds start on time, and a handoff takes none.
pub spec fn State.has_no_arrival_due(self, plan: Plan, run: Run, index: Int, until: Int) -> Bool {
  require @fits(plan), 0 <= index < plan.tasks.size

  if plan.tasks[index].position == 0 {
    start_of(plan.tasks[index], @tasks[index].arrived) >= min(until, run.duration)
  } else {
    @tasks[index].arrived == @tasks[index - 1].finished
  }
}

// A round waits only while it's too early for a guard, and never on an idle processor.
pub spec fn State.has_no_release_due(self, plan: Plan, run: Run, index: Int, until: Int) -> Bool {
  require @fits(plan), 0 <= index < plan.tasks.size

  task = plan.tasks[index]
  activity = @processors[task.processor]
  @tasks[index].released == @tasks[index].arrived
    or (run.policy == :guarded
      and is_early(task, @tasks[index], activity, until - 1)
      and activity.running is not none)
}

// A round has its lock from when it first runs, until it has run for the declared time or finishes.
pub spec fn State.has_no_lock_due(self, plan: Plan, index: Int, until: Int) -> Bool {
  require @fits(plan), 0 <= index < plan.tasks.size

  task = plan.tasks[index]
  tally = @tasks[index]
  :lock(use) = task.hold else return true
  is_running = @processors[task.processor].running == index
  tally.has_lock == ((is_running or tally.spent > 0) and tally.spent < use.ticks)
    and not (tally.has_lock and is_running and tally.spent + (until - @now) > use.ticks)
}

// A processor runs the released round that goes first, for no longer than its worst cost.
pub spec fn State.has_no_switch_due(self, plan: Plan, processor: Int, until: Int) -> Bool {
  require @fits(plan), 0 <= processor < plan.ranked.size

  index = @processors[processor].running else return @is_idle(plan, processor)
  0 <= index < plan.tasks.size
    and plan.tasks[index].processor == processor
    and @goes_first(plan, index)
    and @tasks[index].spent + (until - @now) <= plan.tasks[index].cost.worst
}

pub spec fn State.at(self, plan: Plan, until: Int) -> State {
  require @fits(plan)

  tasks = range_list(0, @tasks.size).map(index => {
    is_running = @processors[plan.tasks[index].processor].running == index
    Tally {
      ..@tasks[index],
      spent: @tasks[index].spent + if is_running { until - @now } else { 0 },
    }
  })

  State { ..self, now: until, tasks }
}

pub spec fn first_state(plan: Plan) -> State {
  State {
    now: 0,
    tasks: plan.tasks.map(_ => Tally {
      arrived: 0,
      released: 0,
      finished: 0,
      spent: 0,
      released_at: 0,
      has_lock: false,
    }),
    processors: plan.ranked.map(_ => Activity { running: none, idle_at: 0 }),
  }
}

pub spec type Step = wait(Int) | happen(Event)

// Where these steps lead, or none if one of them breaks a rule.
pub spec fn replay(plan: Plan, run: Run, steps: [Step]) -> State? {
  claim if result is some(state) { state.fits(plan) }

  step = steps.last() else return first_state(plan)
  state = try replay(plan, run, steps[..steps.size - 1])
  match step {
    :wait(until) => if state.may_wait(plan, run, until) { state.at(plan, until) } else { none }
    :happen(event) => if state.allows(plan, run, event) { state.after(plan, event) } else { none }
  }
}

// A run so far, which has broken no rule.
pub spec type History {
  pub readonly plan: Plan,
  pub readonly run: Run,
  pub readonly steps: List<Step>,
  pub readonly state: State,
}
  claim @state.fits(@plan) and replay(@plan, @run, @steps) == @state

pub spec fn History.empty(plan: Plan, run: Run) -> History {
  History { plan, run, steps: [], state: first_state(plan) }
}

// This task has finished every round that starts in the run.
pub spec fn History.has_finished(self, index: Int) -> Bool {
  require 0 <= index < @plan.tasks.size

  start_of(@plan.tasks[index], @state.tasks[index].finished) >= @run.duration
}

pub spec fn History.is_complete(self) -> Bool {
  every index in 0..@plan.tasks.size { @has_finished(index) }
}

pub spec fn History.allows(self, event: Event) -> Bool { @state.allows(@plan, @run, event) }

pub spec fn History.after(self, event: Event) -> History {
  require @allows(event)

  History { ..self, steps: @steps + [Step.happen(event)], state: @state.after(@plan, event) }
}

pub spec fn History.at(self, until: Int) -> History {
  require until == @state.now or @state.may_wait(@plan, @run, until)

  if until == @state.now { return self }
  History { ..self, steps: @steps + [Step.wait(until)], state: @state.at(@plan, until) }
}
