// The simulated hardware under the kernels. It starts each chain's rounds, spends their costs and
// carries handoffs between processors, jumping from one event to the next.
part proofs/machine

import random
import ./alarms { Alarms, off }
import ./blocking { blocking_times }
import ./bounds { finish_bounds }
import ./gate { Gate, Policy, Time }
import ./kernel { Kernel, Release }
import ./plan { Plan, Task, has_ceiling, share_a_lock }
import ./rules { Activity, History, State, Tally, rank, start_of }
import ./run_length { TooLong, fits_clock }
import ./timing { is_blocked_within, keeps_within }
import ./workload { Cost }

// Rounds start before time `duration`, and the run goes on until they have all finished.
pub data Run { policy: Policy, duration: Time, seed: Int }

pub type Action =
  | arrive  // the round has started, or the stage before has finished it
  | release
  | bunch  // a release that a guard would have held
  | run    // it takes the processor, for the first time or after being preempted
  | lock
  | unlock
  | finish
  | idle  // its finish has left the processor with nothing that's released

pub data Event { time: Time, action: Action, task: Size, round: Int }

type Processor {
  kernel: Kernel,
  running: Size? = none,  // an index into the plan's tasks
  finish_at: Time = off,
  unlock_at: Time = off,  // when the running job gives up its lock or the bus
  is_touched: Bool = false,
}

fn Processor.next_change(self) -> Time { min(@unlock_at, @finish_at) }

// Each task draws its costs from a stream of its own, in the order of its rounds, so that they
// don't depend on how it's scheduled.
type Progress {
  costs: random.Rng,
  work_left: Int,
  unlocked_work: Int,  // what's left of this round's work once its hold has ended
  arrived: Int = 0,
}

type Machine {
  processors: List<Processor>,
  progress: List<Progress>,
  touched: List<Size> = [],  // the processors to which something has happened at this moment
  wakeups: Alarms,           // each processor's next unlock, finish or timer
  first_tasks: List<Size>,
  starts: Alarms,  // each chain's next round
  history: ProofOnly<History>,
}

// Calls `observe` with each event, in order of time.
pub fn simulate<E>(
  plan: Plan,
  run: Run,
  observe: fn(Event) fails E | TooLong,
) -> ignorable ProofOnly<History> fails E | TooLong {
  // The run follows the rules, and ends only when every stage has finished all of its rounds.
  claim if succeeds {
    identical(result.plan, plan) and result.run == run and result.is_complete()
  }

  // No round finishes later than the bound that's calculated for it.
  claim if succeeds and finish_bounds(plan, run.policy) returns bounds {
    keeps_within(result, bounds.by_task)
  }

  // No round waits for less urgent work for longer than the blocking that's calculated for it.
  claim if succeeds and blocking_times(plan) returns blocking {
    is_blocked_within(result, blocking)
  }

  if not fits_clock(plan, run.duration) { fail TooLong { could_be_shortened: fits_clock(plan, 1) } }

  var machine = Machine(plan, run)
  loop {
    invariant machine.agrees(plan) and machine.history.run == run

    // Between moments, every handoff has been made and every processor scheduled.
    invariant machine.has_handed_off() and machine.touched.size == 0

    // No moment comes twice, so a round that's chosen gets a tick before the next release.
    invariant machine.have_all_begun() or machine.has_nothing_due()

    now = min(machine.starts.next_time(), machine.wakeups.next_time())
    if now == off {
      prove every index in 0..plan.tasks.size { machine.history.has_finished(index) } by {
        nothing_is_left(machine, plan, index)
      }

      return machine.history
    }

    proof nothing_is_due(machine, plan, now)
    proof waiting_agrees(machine, plan, now)
    machine.history = proof_only(machine.history.at(now))

    // Unlocks and finishes come before any release, so the processors' order makes no difference.
    while machine.wakeups.next_time() == now {
      invariant machine.is_at(plan, run, now)
        and machine.has_handed_off()
        and machine.have_all_begun()

      machine.wake_next(plan, now, observe)
    }

    while machine.starts.next_time() == now {
      // This moment's finishes are over.
      invariant machine.is_at(plan, run, now)
        and machine.has_handed_off()
        and machine.has_no_finish_due()
        and machine.have_all_begun()

      machine.start_next(plan, now, run.duration, observe)
    }

    while machine.touched.pop() is some(index) {
      invariant machine.is_at(plan, run, now)
        and machine.has_handed_off()
        and machine.has_nothing_due()
        and machine.are_choices_fresh(plan)

      prove machine.counts_agree(plan)
      prove machine.locks_agree(plan)
      prove machine.are_scheduled_except(plan, index)
      machine.release_all(plan, index, now, observe)
      machine.switch(plan, index, now, observe)
    }
  }
}

// Every event goes through here, and has to be one that the rules allow.
inline fn emit<E>(edit history: ProofOnly<History>, event: Event, observe: fn(Event) fails E) {
  proved require history.allows(event)
  claim identical(history, (old history).after(event))

  history = proof_only(history.after(event))
  observe(event)
}

fn draw(cost: Cost, edit costs: random.Rng) -> Int {
  claim cost.best <= result <= cost.worst

  if cost.best == cost.worst { cost.worst } else { costs.between(cost.best, cost.worst) }
}

fn unlocked_work(task: Task, cost: Int) -> Int { max(cost - task.hold_ticks(), 0) }

fn Machine.new(plan: Plan, run: Run) -> Machine {
  claim result.agrees(plan) and result.history.run == run
  claim result.has_handed_off() and result.touched.size == 0 and result.have_all_begun()

  var progress = List<Progress>(), first_tasks = List<Size>()
  for index, task in plan.tasks {
    invariant progress.size == index and are_first_tasks(plan, run, first_tasks, index)
    invariant every k, made in progress {
      made.arrived == 0
        and plan.tasks[k].cost.best <= made.work_left <= plan.tasks[k].cost.worst
        and made.unlocked_work == max(made.work_left - plan.tasks[k].hold_ticks(), 0)
    }

    var costs = random.stream(run.seed, index)
    work_left = draw(task.cost, edit costs)
    progress.push(Progress { costs, work_left, unlocked_work: unlocked_work(task, work_left) })
    if task.is_first() and task.offset < run.duration { first_tasks.push(index) }
  }

  var starts = Alarms(first_tasks.size)
  for alarm, index in first_tasks {
    invariant starts.times().size >= first_tasks.size
    invariant every done in 0..alarm {
      starts.times()[done] == plan.tasks[first_tasks[done]].offset
    }

    starts.set(alarm, plan.tasks[index].offset)
  }

  processors = plan.ranked.map(indexes => {
    periods = indexes.map(index => plan.tasks[index].period)
    Processor {
      kernel: Kernel(run.policy, periods, indexes.map(index => plan.tasks[index].ceiling)),
    }
  })

  history: ProofOnly<History> = proof_only(History.empty(plan, run))
  Machine { processors, progress, wakeups: Alarms(plan.ranked.size), first_tasks, starts, history }
}

inline fn Machine.wake_next<E>(edit self, plan: Plan, now: Time, observe: fn(Event) fails E) {
  proved require @is_at(plan, @history.run, now)
    and @has_handed_off()
    and @have_all_begun()
    and @wakeups.next_time() == now
  claim if succeeds {
    @is_at(plan, old @history.run, now) and @has_handed_off() and @have_all_begun()
  }

  index = @wakeups.next_alarm()
  @touch(index)
  proof kernels_still_agree(old self, self, plan)
  if @processors[index].unlock_at == now { @unlock(plan, index, now, observe) }
  if @processors[index].finish_at != now {
    spec woken = self
    @wakeups.set(index, off)
    proof kernels_still_agree(woken, self, plan)
    return
  }

  task = @finish(plan, index, now, observe)
  if not plan.tasks[task].is_last { @hand_off(plan, task + 1, now, observe) }
  prove @kernels_agree(plan)
  prove @starts_agree(plan)
}

// Has this processor's running job give up its lock or the bus.
inline fn Machine.unlock<E>(
  edit self,
  plan: Plan,
  index: Size,
  now: Time,
  observe: fn(Event) fails E,
) {
  proved require @is_at(plan, @history.run, now) and @has_handed_off() and @have_all_begun()
  proved require index < @processors.size
    and @processors[index].is_touched
    and @processors[index].unlock_at == now
  claim if succeeds {
    @is_at(plan, old @history.run, now)
      and @has_handed_off()
      and @have_all_begun()
      and @processors[index].is_touched
      and @processors[index].unlock_at == off
  }

  edit processor = @processors[index]
  task = processor.running else panic("a processor with an unlock time is running a job")
  prove (old self).lock_agrees(plan, task)
  processor.kernel.unlock()
  processor.unlock_at = off
  if plan.tasks[task].hold is :lock(_) {
    round = processor.kernel.oldest(plan.tasks[task].priority).round
    emit(edit @history, Event { time: now, action: :unlock, task, round }, observe)
  }

  proof kernels_still_agree(old self, self, plan)
}

// Ends this processor's running job, and returns its task.
inline fn Machine.finish<E>(
  edit self,
  plan: Plan,
  index: Size,
  now: Time,
  observe: fn(Event) fails E,
) -> Size {
  spec earlier = old @history.state
  proved require @is_at(plan, @history.run, now) and index < @processors.size
  proved require @processors[index].is_touched and @processors[index].finish_at == now
  proved require @processors[index].unlock_at != now and @have_all_begun()
  claim if succeeds {
    @is_at(plan, old @history.run, now)
      and @have_all_begun()
      and result < plan.tasks.size
      and every k, tally in @history.state.tasks {
        tally.arrived == earlier.tasks[k].arrived
          and tally.finished == earlier.tasks[k].finished + if k == result { 1 } else { 0 }
      }
  }

  @wakeups.set(index, off)
  edit processor = @processors[index]
  task = processor.running else panic("a processor with a finish time is running a job")
  job = processor.kernel.oldest(plan.tasks[task].priority)
  prove (old self).lock_agrees(plan, task)
  prove every priority, gate in processor.kernel.gates {
    gate.released_at() < now and plan.tasks[plan.ranked[index][priority]].priority == priority
  }

  processor.kernel.finish(job.priority, now)
  processor.running = none
  processor.finish_at = off
  edit progress = @progress[task]
  progress.work_left = draw(plan.tasks[task].cost, edit progress.costs)
  progress.unlocked_work = unlocked_work(plan.tasks[task], progress.work_left)

  emit(edit @history, Event { time: now, action: :finish, task, round: job.round }, observe)
  proof finish_is_recorded(earlier, @history.state, plan, task, processor.kernel)
  proof kernels_still_agree(old self, self, plan)
  prove @have_all_begun()
  if processor.kernel.running() is none {
    emit(edit @history, Event { time: now, action: :idle, task, round: job.round }, observe)
  }

  task
}

inline fn Machine.start_next<E>(
  edit self,
  plan: Plan,
  now: Time,
  duration: Time,
  observe: fn(Event) fails E,
) {
  proved require @is_at(plan, @history.run, now) and @has_handed_off() and @has_no_finish_due()
  proved require @starts.next_time() == now
    and duration == @history.run.duration
    and @have_all_begun()
  claim if succeeds {
    @is_at(plan, old @history.run, now)
      and @has_handed_off()
      and @has_no_finish_due()
      and @have_all_begun()
  }

  alarm = @starts.next_alarm()
  task = @first_tasks[alarm]
  next_start = now + plan.tasks[task].period
  @starts.set(alarm, if next_start < duration { next_start } else { off })
  @hand_off(plan, task, now, observe)
}

inline fn Machine.hand_off<E>(
  edit self,
  plan: Plan,
  task: Size,
  now: Time,
  observe: fn(Event) fails E,
) {
  spec arrival = Event { time: now, action: :arrive, task, round: (old @progress)[task].arrived }
  proved require @kernels_agree(plan) and task < plan.tasks.size and @history.allows(arrival)
  claim if succeeds {
    @kernels_agree(plan) and identical(@history, (old @history).after(arrival))
  }

  claim identical(@starts, old @starts) and @first_tasks == old @first_tasks
  claim if succeeds and (old self).has_no_finish_due() { @has_no_finish_due() }
  claim if succeeds and (old self).have_all_begun() { @have_all_begun() }

  index = plan.tasks[task].processor
  @touch(index)
  emit(
    edit @history,
    Event { time: now, action: :arrive, task, round: @progress[task].arrived },
    observe,
  )
  @progress[task].arrived += 1
  @processors[index].kernel.hand_off(plan.tasks[task].priority)
  proof kernels_still_agree(old self, self, plan)
}

fn Machine.touch(edit self, index: Size) {
  if @processors[index].is_touched { return }
  @processors[index].is_touched = true
  @touched.push(index)
}

// Lets a kernel release what it may.
inline fn Machine.release_all<E>(
  edit self,
  plan: Plan,
  index: Size,
  now: Time,
  observe: fn(Event) fails E,
) {
  spec run = old @history.run
  proved require @is_scheduling(plan, run, now, index)
  claim if succeeds {
    @is_scheduling(plan, run, now, index)
      and index < @processors.size
      and @processors[index].has_released(now)
  }

  tasks = plan.ranked[index]
  while @processors[index].kernel.release_next(now) is some(Release { job, is_bunched }) {
    invariant @is_scheduling(plan, run, now, index)

    action: Action = if is_bunched { :bunch } else { :release }
    emit(
      edit @history,
      Event { time: now, action, task: tasks[job.priority], round: job.round },
      observe,
    )
  }
}

// Switches to the job that a kernel chooses, and sets when to wake its processor.
inline fn Machine.switch<E>(
  edit self,
  plan: Plan,
  index: Size,
  now: Time,
  observe: fn(Event) fails E,
) {
  spec run = old @history.run
  proved require @is_scheduling(plan, run, now, index)
    and index < @processors.size
    and @processors[index].has_released(now)
  claim if succeeds {
    @is_at(plan, run, now) and @has_handed_off() and @has_nothing_due() and @are_choices_fresh(plan)
  }

  edit processor = @processors[index]
  tasks = plan.ranked[index]
  if processor.kernel.running() is some(job) and processor.running != tasks[job.priority] {
    proof choice_is_free(old self, plan, index, tasks[job.priority])
    prove (old self).lock_agrees(plan, tasks[job.priority])
    prove if processor.running is some(preempted) { (old self).lock_agrees(plan, preempted) }
    if processor.running is some(preempted) {
      @progress[preempted].work_left = processor.finish_at - now
    }

    task = tasks[job.priority]
    processor.running = task
    processor.finish_at = now + @progress[task].work_left
    if processor.finish_at == off { panic("a run that could fill the clock is refused") }
    emit(edit @history, Event { time: now, action: :run, task, round: job.round }, observe)

    processor.unlock_at = off
    if @progress[task].work_left > @progress[task].unlocked_work {
      processor.unlock_at = processor.finish_at - @progress[task].unlocked_work
      is_first_run = processor.kernel.lock()
      if is_first_run and plan.tasks[task].hold is :lock(_) {
        emit(edit @history, Event { time: now, action: :lock, task, round: job.round }, observe)
      }
    }
  }

  processor.is_touched = false
  @wakeups.set(index, min(processor.next_change(), processor.kernel.next_timer() else off))
  proof kernels_still_agree(old self, self, plan)
  prove @has_nothing_due()
  prove @are_choices_fresh(plan)
}
