// One processor's scheduler: preemptive, with fixed priorities and a release guard for each stage.
//
// It knows stages only by their priorities, and knows nothing of their costs or of other
// processors. At each moment that something happens, its host reports any finish and handoffs, then
// calls `release_due`, and then runs the stage that `running` names.
import ./gate { Gate, Policy, Time }
import ./ready { ReadySet }
import ./workload { Span }

// One round of one stage.
pub data Job { priority: Size, round: Int }

data Timer { time: Time, priority: Size }

// A gate that has a round waiting is in `due` or in `held`, just once. So nothing here grows with a
// backlog, and no call visits a stage that has nothing to do.
pub type Kernel {
  gates: List<Gate>,
  finished: List<Int>,  // how many rounds each stage has finished
  ready: ReadySet,
  due: List<Size> = [],        // the gates to try at this moment
  held: Heap<Timer> = Heap(),  // the gates to try when their guards pass
  idle_at: Time = 0,
}

fn is_sooner(a: Timer, b: Timer) -> Bool { a.time < b.time }

// `periods` has the most urgent stage first.
pub fn Kernel.new(policy: Policy, periods: [Span]) -> Kernel {
  Kernel {
    gates: periods.map(period => Gate(policy, period)),
    finished: List.filled(periods.size, 0),
    ready: ReadySet(periods.size),
  }
}

// The oldest released round of the most urgent stage that has one.
pub fn Kernel.running(self) -> Job? {
  priority = try @ready.first()
  Job { priority, round: @finished[priority] }
}

// When `release_due` has to be called again, if nothing else happens first.
pub fn Kernel.next_timer(self) -> Time? { @held.peek()?.time }

// Records that this stage's next round has arrived.
pub fn Kernel.hand_off(edit self, priority: Size) {
  edit gate = @gates[priority]
  if not gate.has_waiting() { @due.push(priority) }
  gate.hand_off()
}

// Records that the running job has finished.
pub fn Kernel.finish(edit self, now: Time) {
  priority = @ready.first() else panic("only a running job can finish")
  @finished[priority] += 1
  if @finished[priority] == @gates[priority].released { @ready.remove_first() }
  if @ready.first() is not none { return }

  @idle_at = now
  for timer in @held.unordered() { @due.push(timer.priority) }
  @held.clear()
}

// Releases every round that may go now. `on_release` is also told whether the release is bunched.
pub inline fn Kernel.release_due<E>(edit self, now: Time, on_release: fn(Job, Bool) fails E) {
  while @held.peek() is some(timer) and timer.time <= now {
    @due.push(timer.priority)
    @held.pop(is_sooner)
  }

  while @due.pop() is some(priority) {
    edit gate = @gates[priority]
    while gate.has_waiting() {
      round = gate.released
      verdict = gate.try_release(now, @idle_at)
      if verdict == :held {
        @held.push(Timer { time: gate.guard, priority }, is_sooner)
        break
      }

      if round == @finished[priority] { @ready.add(priority) }
      on_release(Job { priority, round }, verdict == :bunched)
    }
  }
}
