// A slow and plain version of the kernels and the machine. It goes one tick at a time, keeps every
// job in one list, and resets all of a processor's guards whenever it's idle.
import random
import ./machine { Action, Event, Run }
import ./plan { Plan }

data Job {
  task: Size,
  round: Int,
  work_left: Int,
  is_released: Bool = false,
  spent: Int = 0,
  has_lock: Bool = false,
}

type Model {
  jobs: List<Job> = [],  // in order of arrival, until they finish
  costs: List<random.Rng>,
  guards: List<Int>,
  running: List<(Size, Int)?>,  // each processor's task and round in the tick before
  events: List<Event> = [],
  now: Int = 0,
}

pub fn events_of(plan: Plan, run: Run) -> List<Event> {
  var model = Model {
    costs: List.filled_by(plan.tasks.size, index => random.stream(run.seed, index)),
    guards: List.filled(plan.tasks.size, 0),
    running: List.filled(plan.ranked.size, none),
  }

  while model.now < run.duration or not model.jobs.is_empty() {
    model.unlock_jobs(plan)
    model.finish_jobs(plan)
    for index, task in plan.tasks {
      elapsed = model.now - task.offset
      if task.is_first()
          and model.now < run.duration
          and elapsed >= 0
          and elapsed % task.period == 0 {
        model.arrive(plan, index, elapsed / task.period)
      }
    }

    for index, task in plan.tasks {
      if model.is_idle(plan, task.processor) { model.guards[index] = model.now }
    }

    model.release_jobs(plan, run)
    for processor in 0..plan.ranked.size { model.work(plan, processor) }
    model.now += 1
  }

  model.events
}

fn Model.note(edit self, action: Action, job: Job) {
  @events.push(Event { time: @now, action, task: job.task, round: job.round })
}

fn Model.is_idle(self, plan: Plan, processor: Size) -> Bool {
  not @jobs.any(job => job.is_released and plan.tasks[job.task].processor == processor)
}

fn Model.arrive(edit self, plan: Plan, task: Size, round: Int) {
  cost = plan.tasks[task].cost
  job = Job { task, round, work_left: @costs[task].between(cost.best, cost.worst) }
  @jobs.push(job)
  @note(:arrive, job)
}

fn Model.unlock_jobs(edit self, plan: Plan) {
  for at in 0..@jobs.size {
    job = @jobs[at]
    :lock(use) = plan.tasks[job.task].hold else continue
    if job.has_lock and (job.spent == use.ticks or job.work_left == 0) {
      @jobs[at].has_lock = false
      @note(:unlock, job)
    }
  }
}

fn Model.finish_jobs(edit self, plan: Plan) {
  finished = @jobs.filter(job => job.work_left == 0)
  @jobs.retain(job => job.work_left > 0)
  for job in finished {
    @note(:finish, job)
    if @is_idle(plan, plan.tasks[job.task].processor) { @note(:idle, job) }
    if not plan.tasks[job.task].is_last { @arrive(plan, job.task + 1, job.round) }
  }
}

fn Model.release_jobs(edit self, plan: Plan, run: Run) {
  for at in 0..@jobs.size {
    job = @jobs[at]
    is_early = @now < @guards[job.task]
    if job.is_released or (is_early and run.policy == :guarded) { continue }
    @jobs[at].is_released = true
    @guards[job.task] = @now + plan.tasks[job.task].period
    @note(if is_early { :bunch } else { :release }, job)
  }
}

fn Model.work(edit self, plan: Plan, processor: Size) {
  ready = @jobs.filter(job => job.is_released and plan.tasks[job.task].processor == processor)
  unhindered =
    ready.filter(job => job.has_lock or not ready.any(other => keeps_out(plan, other, job)))
  chosen = unhindered.min_by(job => (plan.tasks[job.task].share, job.task, job.round)) else return
  if @running[processor] != (chosen.task, chosen.round) { @note(:run, chosen) }
  @running[processor] = (chosen.task, chosen.round)
  takes_lock = chosen.spent == 0 and plan.tasks[chosen.task].hold is :lock(_)
  if takes_lock { @note(:lock, chosen) }
  for edit job in @jobs {
    if job != chosen { continue }
    job.work_left -= 1
    job.spent += 1
    if takes_lock { job.has_lock = true }
  }
}

// A message that has begun keeps out every other. A lock's holder keeps out each stage that isn't
// more urgent than all of that lock's users.
fn keeps_out(plan: Plan, holder: Job, job: Job) -> Bool {
  task = plan.tasks[holder.task]
  match task.hold {
    :nothing => false
    :bus => holder.spent > 0 and holder != job
    :lock(held) => holder.has_lock and plan.tasks.any(user => {
      user.processor == task.processor
        and user.hold is :lock(use)
        and use.lock == held.lock
        and user.priority <= plan.tasks[job.task].priority
    })
  }
}
