// The simulated hardware under the kernels. It starts each chain's rounds, spends their costs and
// carries handoffs between processors, jumping from one event to the next.
import random
import ./alarms { Alarms, off }
import ./gate { Policy, Time }
import ./kernel { Kernel, Release }
import ./plan { Plan }
import ./workload { Cost, max_ticks }

// Rounds start before time `duration`, and the run goes on until they have all finished.
pub data Run { policy: Policy, duration: Time, seed: Int }

pub type Action =
  | arrive  // the round has started, or the stage before has finished it
  | release
  | bunch  // a release that a guard would have held
  | run    // it takes the processor, for the first time or after being preempted
  | finish
  | idle  // its finish has left the processor with nothing that's released

pub data Event { time: Time, action: Action, task: Size, round: Int }

// The run might go past the last time that the clock can show.
pub data TooLong {}

const default_rounds = 1000
const default_max_jobs = 10_000_000

type Processor {
  kernel: Kernel,
  running: Size? = none,  // an index into the plan's tasks
  finish_at: Time = off,
  is_touched: Bool = false,
}

// Each task draws its costs from a stream of its own, in the order of its rounds, so that they
// don't depend on how it's scheduled.
type Progress { costs: random.Rng, work_left: Int, arrived: Int = 0 }

type Machine {
  processors: List<Processor>,
  progress: List<Progress>,
  touched: List<Size> = [],  // the processors to which something has happened at this moment
  wakeups: Alarms,           // each processor's next finish or timer
  first_tasks: List<Size>,
  starts: Alarms,  // each chain's next round
}

// Calls `observe` with each event, in order of time.
pub fn simulate<E>(plan: Plan, run: Run, observe: fn(Event) fails E | TooLong) fails E | TooLong {
  if not fits_clock(plan, run.duration) { fail TooLong {} }

  var machine = Machine(plan, run)
  loop {
    now = min(machine.starts.next_time(), machine.wakeups.next_time())
    if now == off { return }

    // Every finish comes before any release, so the order of the processors makes no difference.
    while machine.wakeups.next_time() == now { machine.wake_next(plan, now, observe) }
    while machine.starts.next_time() == now { machine.start_next(plan, now, run.duration, observe) }
    while machine.touched.pop() is some(index) { machine.schedule(plan, index, now, observe) }
  }
}

// Long enough for every chain to start `default_rounds` rounds. Where the periods are far apart,
// that could take days, so it's halved until the run is quick.
pub fn default_duration(plan: Plan) -> Time {
  var duration = 1
  for task in plan.tasks {
    duration = max(duration, task.offset + default_rounds * task.period)
  }

  while duration > 1 and not (fits_clock(plan, duration) and is_quick(plan, duration)) {
    duration /= 2
  }

  duration
}

fn is_quick(plan: Plan, duration: Time) -> Bool {
  plan.tasks.sum(task => task.rounds_before(duration)) <= default_max_jobs
}

// While any work is left, some processor is busy, since an idle one holds nothing back. So the run
// ends by `duration` plus all of its work, and a guard is set at most a period after that.
fn fits_clock(plan: Plan, duration: Time) -> Bool {
  var latest = i128(duration) + max_ticks
  for task in plan.tasks {
    latest += i128(task.rounds_before(duration)) * task.cost.worst
    if latest >= off { return false }
  }

  true
}

fn draw(cost: Cost, edit costs: random.Rng) -> Int {
  if cost.best == cost.worst { cost.worst } else { costs.between(cost.best, cost.worst) }
}

fn Machine.new(plan: Plan, run: Run) -> Machine {
  var progress = List<Progress>(), first_tasks = List<Size>()
  for index, task in plan.tasks {
    var costs = random.stream(run.seed, index)
    work_left = draw(task.cost, edit costs)
    progress.push(Progress { costs, work_left })
    if task.is_first() and task.offset < run.duration { first_tasks.push(index) }
  }

  var starts = Alarms(first_tasks.size)
  for alarm, index in first_tasks { starts.set(alarm, plan.tasks[index].offset) }

  processors = plan.ranked.map(indexes => {
    Processor { kernel: Kernel(run.policy, indexes.map(index => plan.tasks[index].period)) }
  })

  Machine { processors, progress, wakeups: Alarms(plan.ranked.size), first_tasks, starts }
}

inline fn Machine.wake_next<E>(edit self, plan: Plan, now: Time, observe: fn(Event) fails E) {
  index = @wakeups.next_alarm()
  @wakeups.set(index, off)
  @touch(index)

  edit processor = @processors[index]
  if processor.finish_at != now { return }

  job = processor.kernel.running() else panic("a processor with a finish time is running a job")
  task = plan.ranked[index][job.priority]
  processor.kernel.finish(now)
  processor.running = none
  processor.finish_at = off
  observe(Event { time: now, action: :finish, task, round: job.round })
  if processor.kernel.running() is none {
    observe(Event { time: now, action: :idle, task, round: job.round })
  }

  edit progress = @progress[task]
  progress.work_left = draw(plan.tasks[task].cost, edit progress.costs)
  if not plan.tasks[task].is_last { @hand_off(plan, task + 1, now, observe) }
}

inline fn Machine.start_next<E>(
  edit self,
  plan: Plan,
  now: Time,
  duration: Time,
  observe: fn(Event) fails E,
) {
  alarm = @starts.next_alarm()
  task = @first_tasks[alarm]
  next_start = now + plan.tasks[task].period
  @starts.set(alarm, if next_start < duration { next_start } else { off })
  @hand_off(plan, task, now, observe)
}

inline fn Machine.hand_off<E>(
  edit self,
  plan: Plan,
  task: Size,
  now: Time,
  observe: fn(Event) fails E,
) {
  observe(Event { time: now, action: :arrive, task, round: @progress[task].arrived })
  @progress[task].arrived += 1

  index = plan.tasks[task].processor
  @processors[index].kernel.hand_off(plan.tasks[task].priority)
  @touch(index)
}

fn Machine.touch(edit self, index: Size) {
  if @processors[index].is_touched { return }
  @processors[index].is_touched = true
  @touched.push(index)
}

// Lets a kernel release what it may, and switches to the job that it chooses.
inline fn Machine.schedule<E>(
  edit self,
  plan: Plan,
  index: Size,
  now: Time,
  observe: fn(Event) fails E,
) {
  edit processor = @processors[index]
  tasks = plan.ranked[index]
  processor.is_touched = false
  while processor.kernel.release_next(now) is some(Release { job, is_bunched }) {
    action: Action = if is_bunched { :bunch } else { :release }
    observe(Event { time: now, action, task: tasks[job.priority], round: job.round })
  }

  if processor.kernel.running() is some(job) and processor.running != tasks[job.priority] {
    if processor.running is some(preempted) {
      @progress[preempted].work_left = processor.finish_at - now
    }

    task = tasks[job.priority]
    processor.running = task
    processor.finish_at = now + @progress[task].work_left
    observe(Event { time: now, action: :run, task, round: job.round })
  }

  @wakeups.set(index, min(processor.finish_at, processor.kernel.next_timer() else off))
}
