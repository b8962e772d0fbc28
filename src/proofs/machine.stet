// How the machine's state stands to its history, from which it's proved to follow the rules.
part of machine

spec fn Machine.is_at(self, plan: Plan, run: Run, now: Int) -> Bool {
  @agrees(plan) and @history.run == run and @history.state.now == now
}

// This processor is being scheduled, after all of this moment's finishes.
spec fn Machine.is_scheduling(self, plan: Plan, run: Run, now: Int, index: Int) -> Bool {
  @counts_agree(plan)
    and @locks_agree(plan)
    and (@history.run == run and @history.state.now == now)
    and @starts_agree(plan)
    and @are_scheduled_except(plan, index)
    and @has_handed_off()
    and @has_nothing_due()
    and @are_choices_fresh(plan)
    and has_begun(@history.state, index)
}

spec fn Machine.agrees(self, plan: Plan) -> Bool { @kernels_agree(plan) and @starts_agree(plan) }

spec fn Machine.kernels_agree(self, plan: Plan) -> Bool {
  @counts_agree(plan) and @locks_agree(plan) and @are_scheduled(plan)
}

spec fn Machine.fits(self, plan: Plan) -> Bool {
  identical(@history.plan, plan)
    and @history.state.fits(plan)
    and @progress.size == plan.tasks.size
    and @processors.size == plan.ranked.size
    and @wakeups.times().size >= plan.ranked.size
    and every index, processor in @processors {
      processor.kernel.gates.size == plan.ranked[index].size
    }
}

spec fn Machine.work_left(self, plan: Plan, index: Int) -> Int {
  require @fits(plan), 0 <= index < plan.tasks.size

  processor = @processors[plan.tasks[index].processor]
  if processor.running == index {
    processor.finish_at - @history.state.now
  } else {
    @progress[index].work_left
  }
}

spec fn Machine.counts_agree(self, plan: Plan) -> Bool {
  state = @history.state
  @fits(plan)
    and 0 <= state.now < off
    and (every time in @wakeups.times() { time >= state.now })
    and (every index, task in plan.tasks {
      processor = @processors[task.processor]
      gate = processor.kernel.gates[task.priority]
      tally = state.tasks[index]
      (gate.policy == @history.run.policy and gate.period == task.period)
        and (tally.arrived == gate.handed_off and tally.arrived == @progress[index].arrived)
        and tally.released == gate.released
        and tally.finished == processor.kernel.finished[task.priority]
        and (tally.released == 0 or tally.released_at == gate.released_at())
        and gate.released_at() <= state.now
        and gate.released_at() < processor.finish_at
        and @progress[index].work_left >= 1
        and task.cost.best <= tally.spent + @work_left(plan, index) <= task.cost.worst
    })
    and every index, processor in @processors {
      activity = state.processors[index]
      activity.idle_at == processor.kernel.idle_at
        and processor.finish_at >= state.now
        and if processor.running is some(task) {
          activity.running == task
            and task < plan.tasks.size
            and plan.tasks[task].processor == index
            and state.tasks[task].has_work()
            and processor.finish_at < off
        } else {
          activity.running is none and processor.finish_at == off
        }
    }
}

// A kernel has a round as a holder from when it first runs until its hold ends.
spec fn Machine.lock_agrees(self, plan: Plan, index: Int) -> Bool {
  require @fits(plan), 0 <= index < plan.tasks.size

  task = plan.tasks[index]
  processor = @processors[task.processor]
  tally = @history.state.tasks[index]
  work_left = @work_left(plan, index)
  unlocked_work = @progress[index].unlocked_work
  is_holder = processor.kernel.is_holding(task.priority)
  processor.kernel.ceilings[task.priority] == task.ceiling
    and tally.spent >= 0
    and unlocked_work == max(tally.spent + work_left - task.hold_ticks(), 0)
    and tally.has_lock == (is_holder and task.hold is :lock(_))
    and if processor.running != index {
      is_holder == (tally.spent > 0 and work_left > unlocked_work)
    } else if is_holder {
      processor.unlock_at == processor.finish_at - unlocked_work and task.hold is not :nothing
    } else {
      processor.unlock_at == off and work_left <= unlocked_work
    }
}

spec fn Machine.locks_agree(self, plan: Plan) -> Bool {
  @fits(plan)
    and (every index in 0..plan.tasks.size { @lock_agrees(plan, index) })
    and @are_unlocks_ahead()
}

// Only a running job has an unlock to come, and none has been missed.
spec fn Machine.are_unlocks_ahead(self) -> Bool {
  every processor in @processors {
    processor.unlock_at >= @history.state.now
      and (processor.running is not none or processor.unlock_at == off)
  }
}

// Whatever this processor is running has had at least a tick.
spec fn has_begun(state: State, processor: Int) -> Bool {
  state.processors.get(processor) is some(activity)
    and if activity.running is some(index) {
      state.tasks.get(index) is some(tally) and tally.spent > 0
    }
}

spec fn Machine.have_all_begun(self) -> Bool {
  every index in 0..@processors.size { has_begun(@history.state, index) }
}

// A round that has yet to have a tick was chosen at its own priority, after its processor's last
// change. So no release is kept waiting by a hold that was taken at the same moment.
spec fn Machine.are_choices_fresh(self, plan: Plan) -> Bool {
  @fits(plan) and every index, processor in @processors {
    has_begun(@history.state, index)
      or (not processor.is_touched
        and processor.kernel.running() is some(job)
        and processor.kernel.leads(job.priority, 2 * job.priority + 1))
  }
}

// Only a touched processor other than `skipped` is listed, and just once.
spec fn Machine.are_listed_once(self, skipped: Int?) -> Bool {
  (every entry in @touched {
    skipped != entry and entry < @processors.size and @processors[entry].is_touched
  })
    and every later in 0..@touched.size {
      every earlier in 0..later { @touched[earlier] != @touched[later] }
    }
}

// Each processor is listed to be scheduled, or else has been since it last changed.
spec fn Machine.are_scheduled(self, plan: Plan) -> Bool { @are_scheduled_except(plan, none) }

// The same, apart from any processor that has just been taken off the list to be scheduled.
spec fn Machine.are_scheduled_except(self, plan: Plan, skipped: Int?) -> Bool {
  @fits(plan) and @are_listed_once(skipped) and every index, processor in @processors {
    kernel = processor.kernel
    wakeup = @wakeups.times()[index]
    skipped == index
      or ((processor.next_change() != @history.state.now or wakeup == @history.state.now)
        and (processor.running is none
          or (processor.is_touched and processor.unlock_at == off)
          or (kernel.running() is some(job)
            and processor.running == plan.ranked[index][job.priority]))
        and if processor.is_touched {
          any entry in @touched { entry == index }
        } else {
          kernel.is_settled()
            and (processor.running is not none or kernel.running() is none)
            and wakeup <= min(processor.next_change(), kernel.next_timer() else off)
        })
  }
}

spec fn Machine.starts_agree(self, plan: Plan) -> Bool {
  run = @history.run
  @history.state.fits(plan)
    and are_first_tasks(plan, run, @first_tasks, plan.tasks.size)
    and @starts.times().size >= @first_tasks.size
    and (every time in @starts.times() { time >= @history.state.now })
    and every alarm, index in @first_tasks {
      start = start_of(plan.tasks[index], @history.state.tasks[index].arrived)
      @starts.times()[alarm] == if start < run.duration { start } else { off }
    }
}

// These are all the tasks below `count` that start a round, once each.
spec fn are_first_tasks(plan: Plan, run: Run, first_tasks: [Size], count: Int) -> Bool {
  count <= plan.tasks.size
    and (every index in first_tasks {
      index < count and plan.tasks[index].position == 0 and plan.tasks[index].offset < run.duration
    })
    and (every later in 0..first_tasks.size {
      every earlier in 0..later { first_tasks[earlier] < first_tasks[later] }
    })
    and every index in 0..count {
      plan.tasks[index].position > 0
        or plan.tasks[index].offset >= run.duration
        or any entry in first_tasks { entry == index }
    }
}

// Every finished round has arrived at the next stage.
spec fn Machine.has_handed_off(self) -> Bool {
  tallies = @history.state.tasks
  every index in 1..tallies.size {
    @history.plan.tasks[index].position == 0
      or tallies[index].arrived == tallies[index - 1].finished
  }
}

spec fn Machine.has_no_finish_due(self) -> Bool {
  (every processor in @processors { processor.next_change() > @history.state.now })
    and every time in @wakeups.times() { time > @history.state.now }
}

spec fn Machine.has_nothing_due(self) -> Bool {
  @has_no_finish_due() and every time in @starts.times() { time > @history.state.now }
}

spec fn Processor.has_released(self, now: Int) -> Bool {
  @kernel.is_settled() and (@kernel.next_timer() else off) > now
}

// Each step of the machine uses this once it has acted. It splits what the step has to keep true
// into parts that are small enough to prove, and takes the locks one task at a time.
proof fn kernels_still_agree(earlier: Machine, machine: Machine, plan: Plan) {
  require earlier.locks_agree(plan), machine.fits(plan), machine.counts_agree(plan)
  require machine.keeps_locks_of(earlier, plan), machine.are_unlocks_ahead()
  require machine.are_scheduled(plan)
  claim machine.kernels_agree(plan)
}

spec fn Machine.keeps_locks_of(self, earlier: Machine, plan: Plan) -> Bool {
  require @fits(plan), earlier.fits(plan)

  every index in 0..plan.tasks.size {
    if earlier.lock_agrees(plan, index) { @lock_agrees(plan, index) }
  }
}

// A finish changes one tally and one processor in the history, which is idle just if its kernel is.
proof fn finish_is_recorded(earlier: State, state: State, plan: Plan, task: Int, kernel: Kernel) {
  require earlier.fits(plan), 0 <= task < plan.tasks.size

  spec (index, tally) = (plan.tasks[task].processor, earlier.tasks[task])
  spec event = Event { time: earlier.now, action: :finish, task, round: tally.finished }

  require state == earlier.after(plan, event), kernel.gates.size == plan.ranked[index].size
  require every priority, k in plan.ranked[index] {
    kernel.has_work(priority) == state.tasks[k].has_work()
  }

  require kernel.idle_at
    == if kernel.running() is none { earlier.now } else { earlier.processors[index].idle_at }

  claim state.tasks
    == earlier.tasks.with_item_at(task, Tally { ..tally, finished: tally.finished + 1, spent: 0 })
  claim (kernel.running() is none) == state.is_idle(plan, index)
  claim state.processors
    == earlier.processors.with_item_at(index, Activity { running: none, idle_at: kernel.idle_at })
}

proof fn nothing_is_due(machine: Machine, plan: Plan, until: Int) {
  require machine.agrees(plan), machine.has_handed_off(), machine.touched.size == 0
  require machine.are_choices_fresh(plan)
  require until <= machine.starts.next_time(), until <= machine.wakeups.next_time()
  claim if until > machine.history.state.now {
    machine.history.state.may_wait(plan, machine.history.run, until)
  }

  state = machine.history.state
  if until > state.now {
    prove every processor in machine.processors { processor.next_change() >= until }
    prove every index in 0..plan.tasks.size {
      state.has_no_arrival_due(plan, machine.history.run, index, until)
    }

    prove every index in 0..plan.tasks.size {
      state.has_no_release_due(plan, machine.history.run, index, until)
    }

    prove every index in 0..plan.tasks.size { state.has_no_lock_due(plan, index, until) } by {
      prove machine.lock_agrees(plan, index)
    }

    prove every index in 0..plan.ranked.size { state.has_no_switch_due(plan, index, until) } by {
      choice_goes_first(machine, plan, index)
    }
  }
}

proof fn choice_goes_first(machine: Machine, plan: Plan, index: Int) {
  require machine.counts_agree(plan), machine.locks_agree(plan), 0 <= index < plan.ranked.size

  spec processor = machine.processors[index]
  spec state = machine.history.state

  require processor.next_change() > state.now
  require has_begun(state, index)
    or (processor.kernel.running() is some(job)
      and processor.running == plan.ranked[index][job.priority]
      and processor.kernel.leads(job.priority, 2 * job.priority + 1))

  claim if processor.kernel.running() is some(job) {
    state.goes_first(plan, plan.ranked[index][job.priority])
  } else {
    state.is_idle(plan, index)
  }

  prove every priority, task in plan.ranked[index] {
    processor.kernel.has_work(priority) == state.tasks[task].has_work()
      and rank(plan.tasks[task], state.tasks[task])
        == if processor.running == task and state.tasks[task].spent == 0 {
          2 * priority + 1
        } else {
          processor.kernel.rank(priority)
        }
  }
}

// A message keeps the bus, and a kernel chooses no round whose lock another one has.
proof fn choice_is_free(machine: Machine, plan: Plan, index: Int, task: Int) {
  require machine.counts_agree(plan), machine.locks_agree(plan), 0 <= index < plan.ranked.size

  spec processor = machine.processors[index]
  spec state = machine.history.state

  require processor.next_change() > state.now, has_begun(state, index)
  require processor.kernel.running() is some(job) and task == plan.ranked[index][job.priority]

  claim state.goes_first(plan, task)
  claim if processor.running is some(running) and running != task {
    plan.tasks[running].hold is not :bus
  }

  claim state.tasks[task].spent > 0 or state.is_lock_free(plan, plan.tasks[task])

  choice_goes_first(machine, plan, index)
  if processor.running is some(running) { prove has_ceiling(plan.tasks, plan.tasks[running]) }
  if state.tasks[task].spent == 0 {
    prove every other, tally in state.tasks {
      not (tally.has_lock and share_a_lock(plan.tasks[other], plan.tasks[task]))
    } by {
      prove machine.lock_agrees(plan, other) and machine.lock_agrees(plan, task)
      prove has_ceiling(plan.tasks, plan.tasks[other])
    }
  }
}

proof fn waiting_agrees(machine: Machine, plan: Plan, until: Int) {
  require machine.agrees(plan), machine.has_handed_off(), machine.touched.size == 0
  require until == min(machine.starts.next_time(), machine.wakeups.next_time()), until < off
  require until == machine.history.state.now
    or machine.history.state.may_wait(plan, machine.history.run, until)

  spec next = Machine { ..machine, history: proof_only(machine.history.at(until)) }
  claim next.is_at(plan, machine.history.run, until) and next.has_handed_off()
  claim if machine.have_all_begun() or machine.has_nothing_due() { next.have_all_begun() }

  prove next.counts_agree(plan)
  prove every index in 0..plan.tasks.size { next.lock_agrees(plan, index) } by {
    prove machine.lock_agrees(plan, index)
  }

  prove next.locks_agree(plan)
  prove next.are_scheduled(plan)
}

proof fn nothing_is_left(machine: Machine, plan: Plan, index: Int) {
  require machine.agrees(plan), machine.has_handed_off(), machine.touched.size == 0
  require machine.starts.next_time() == off, machine.wakeups.next_time() == off
  require 0 <= index < plan.tasks.size
  decreases index
  claim machine.history.has_finished(index)

  state = machine.history.state
  task = plan.tasks[index]
  prove not machine.processors[task.processor].kernel.has_work(task.priority)
  prove state.tasks[index].finished == state.tasks[index].arrived
  if task.position > 0 {
    nothing_is_left(machine, plan, index - 1)
  } else {
    prove state.tasks[index].arrived >= 0
  }
}
