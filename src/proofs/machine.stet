// How the machine's state stands to its history, from which it's proved to follow the rules.
part of machine

spec fn Machine.is_at(self, plan: Plan, run: Run, now: Int) -> Bool {
  @agrees(plan) and @history.run == run and @history.state.now == now
}

// This processor is being scheduled, after all of this moment's finishes.
spec fn Machine.is_scheduling(self, plan: Plan, run: Run, now: Int, index: Int) -> Bool {
  @counts_agree(plan)
    and (@history.run == run and @history.state.now == now)
    and @starts_agree(plan)
    and @are_scheduled(plan, index)
    and @has_handed_off()
    and @has_no_finish_due()
}

spec fn Machine.agrees(self, plan: Plan) -> Bool { @kernels_agree(plan) and @starts_agree(plan) }

spec fn Machine.kernels_agree(self, plan: Plan) -> Bool {
  @counts_agree(plan) and @are_scheduled(plan, -1)
}

spec fn Machine.fits(self, plan: Plan) -> Bool {
  identical(@history.plan, plan)
    and @history.state.fits(plan)
    and @progress.size == plan.tasks.size
    and @processors.size == plan.ranked.size
    and @wakeups.times().size >= plan.ranked.size
    and every index, processor in @processors {
      processor.kernel.gates.size == plan.ranked[index].size
    }
}

spec fn Machine.counts_agree(self, plan: Plan) -> Bool {
  state = @history.state
  @fits(plan)
    and 0 <= state.now < off
    and (every time in @wakeups.times() { time >= state.now })
    and (every index, task in plan.tasks {
      processor = @processors[task.processor]
      gate = processor.kernel.gates[task.priority]
      tally = state.tasks[index]
      work_left = if processor.running == index {
        processor.finish_at - state.now
      } else {
        @progress[index].work_left
      }

      (gate.policy == @history.run.policy and gate.period == task.period)
        and (tally.arrived == gate.handed_off and tally.arrived == @progress[index].arrived)
        and tally.released == gate.released
        and tally.finished == processor.kernel.finished[task.priority]
        and (tally.released == 0 or tally.released_at == gate.released_at())
        and gate.released_at() <= state.now
        and gate.released_at() < processor.finish_at
        and @progress[index].work_left >= 1
        and task.cost.best <= tally.spent + work_left <= task.cost.worst
    })
    and every index, processor in @processors {
      activity = state.processors[index]
      activity.idle_at == processor.kernel.idle_at
        and processor.finish_at >= state.now
        and if processor.running is some(task) {
          activity.running == task
            and task < plan.tasks.size
            and plan.tasks[task].processor == index
            and state.tasks[task].has_work()
            and processor.finish_at < off
        } else {
          activity.running is none and processor.finish_at == off
        }
    }
}

// Each processor but `skipped` is listed to be scheduled, or else has been since it last changed.
spec fn Machine.are_scheduled(self, plan: Plan, skipped: Int) -> Bool {
  @fits(plan) and every index, processor in @processors {
    kernel = processor.kernel
    wakeup = @wakeups.times()[index]
    index == skipped
      or ((processor.finish_at != @history.state.now or wakeup == @history.state.now)
        and (processor.running is none
          or (kernel.running() is some(job)
            and processor.running == plan.ranked[index][job.priority]))
        and if processor.is_touched {
          any entry in @touched { entry == index }
        } else {
          kernel.is_settled()
            and (processor.running is not none or kernel.running() is none)
            and wakeup <= min(processor.finish_at, kernel.next_timer() else off)
        })
  }
}

spec fn Machine.starts_agree(self, plan: Plan) -> Bool {
  run = @history.run
  @history.state.fits(plan)
    and are_first_tasks(plan, run, @first_tasks, plan.tasks.size)
    and @starts.times().size >= @first_tasks.size
    and (every time in @starts.times() { time >= @history.state.now })
    and every alarm, index in @first_tasks {
      start = start_of(plan.tasks[index], @history.state.tasks[index].arrived)
      @starts.times()[alarm] == if start < run.duration { start } else { off }
    }
}

// These are all the tasks below `count` that start a round, once each.
spec fn are_first_tasks(plan: Plan, run: Run, first_tasks: [Size], count: Int) -> Bool {
  count <= plan.tasks.size
    and (every index in first_tasks {
      index < count and plan.tasks[index].position == 0 and plan.tasks[index].offset < run.duration
    })
    and (every later in 0..first_tasks.size {
      every earlier in 0..later { first_tasks[earlier] < first_tasks[later] }
    })
    and every index in 0..count {
      plan.tasks[index].position > 0
        or plan.tasks[index].offset >= run.duration
        or any entry in first_tasks { entry == index }
    }
}

// Every finished round has arrived at the next stage.
spec fn Machine.has_handed_off(self) -> Bool {
  tallies = @history.state.tasks
  every index in 1..tallies.size {
    @history.plan.tasks[index].position == 0
      or tallies[index].arrived == tallies[index - 1].finished
  }
}

spec fn Machine.has_no_finish_due(self) -> Bool {
  every processor in @processors { processor.finish_at > @history.state.now }
}

spec fn Processor.has_released(self, now: Int) -> Bool {
  @kernel.is_settled() and (@kernel.next_timer() else off) > now
}

proof fn nothing_is_due(machine: Machine, plan: Plan, until: Int) {
  require machine.agrees(plan), machine.has_handed_off(), machine.touched.size == 0
  require until <= machine.starts.next_time(), until <= machine.wakeups.next_time()
  claim if until > machine.history.state.now {
    machine.history.state.may_wait(plan, machine.history.run, until)
  }
}

proof fn waiting_agrees(machine: Machine, plan: Plan, until: Int) {
  require machine.agrees(plan), machine.has_handed_off(), machine.touched.size == 0
  require until == min(machine.starts.next_time(), machine.wakeups.next_time()), until < off
  require until == machine.history.state.now
    or machine.history.state.may_wait(plan, machine.history.run, until)

  spec next = Machine { ..machine, history: proof_only(machine.history.at(until)) }
  claim next.is_at(plan, machine.history.run, until) and next.has_handed_off()
}

proof fn nothing_is_left(machine: Machine, plan: Plan, index: Int) {
  require machine.agrees(plan), machine.has_handed_off(), machine.touched.size == 0
  require machine.starts.next_time() == off, machine.wakeups.next_time() == off
  require 0 <= index < plan.tasks.size
  decreases index
  claim machine.history.has_finished(index)

  state = machine.history.state
  task = plan.tasks[index]
  prove not machine.processors[task.processor].kernel.has_work(task.priority)
  prove state.tasks[index].finished == state.tasks[index].arrived
  if task.position > 0 {
    nothing_is_left(machine, plan, index - 1)
  } else {
    prove state.tasks[index].arrived >= 0
  }
}
