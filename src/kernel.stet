// One processor's scheduler: preemptive, with fixed priorities and a release guard for each stage.
//
// It knows stages only by their priorities, and knows nothing of their costs or of other
// processors. At each moment that something happens, its host reports any finish and handoffs, then
// calls `release_next` until nothing more is released, and then runs the stage that `running`
// names.
//
// Locks follow the immediate priority ceiling protocol. To a kernel, a bus is just a lock with a
// ceiling of 0, which every message holds from start to finish.
import ./gate { Gate, Policy, Time }
import ./ready { ReadySet }
import ./workload { Span }

// One round of one stage.
pub data Job { priority: Size, round: Int }

// A release is bunched if a guard would have held it.
pub data Release { job: Job, is_bunched: Bool }

data Timer { time: Time, priority: Size }

// A gate that has a round waiting is in `due` or in `held`, just once. So nothing here grows with a
// backlog, and no call visits a stage that has nothing to do.
pub type Kernel {
  pub readonly gates: List<Gate>,
  pub readonly finished: List<Int>,   // how many rounds each stage has finished
  pub readonly ceilings: List<Size>,  // of each stage's lock
  ready: ReadySet,
  holders: List<Size> = [],    // the stages that hold locks, in the order that they took them
  due: List<Size> = [],        // the gates to try at this moment
  held: Heap<Timer> = Heap(),  // the gates to try when their guards pass
  pub readonly idle_at: Time = 0,
}
  claim @finished.size == @gates.size and @ready.members.size == @gates.size

  // Only a released round is finished, and a stage is ready just while it has one that isn't.
  claim every priority, gate in @gates {
    0 <= @finished[priority] <= gate.released
      and @ready.members[priority] == (@finished[priority] < gate.released)
  }

  // A lock is only taken by a stage that's above the ceiling of every lock that's held.
  claim @ceilings.size == @gates.size
    and every priority, ceiling in @ceilings { ceiling <= priority }
  claim every holder in @holders { holder < @gates.size and @ready.members[holder] }
  claim every later in 0..@holders.size {
    every earlier in 0..later { @holders[later] < @ceilings[@holders[earlier]] }
  }

  // No waiting round is forgotten.
  claim is_heap(@held.items(), is_sooner)
  claim are_tracked(@gates, @due, @held.items(), @idle_at)

  // With no work left, every guard has been canceled.
  claim if @ready.first() is none {
    every gate in @gates { gate.released_at() < @idle_at }
  }

fn is_sooner(a: Timer, b: Timer) -> Bool { a.time < b.time }

spec fn are_tracked(gates: [Gate], due: [Size], timers: [Timer], idle_at: Int) -> Bool {
  every priority, gate in gates {
    gate.released == gate.handed_off
      or (any entry in due { entry == priority })
      or (gate.is_armed(idle_at)
        and any timer in timers { timer.priority == priority and timer.time <= gate.guard })
  }
}

// This stage has a round that's released and isn't finished.
pub spec fn Kernel.has_work(self, priority: Int) -> Bool {
  0 <= priority < @gates.size and @finished[priority] < @gates[priority].released
}

pub spec fn Kernel.is_holding(self, priority: Int) -> Bool {
  any holder in @holders { holder == priority }
}

// The lowest rank runs. A holder's is just ahead of the stage at its lock's ceiling.
pub spec fn Kernel.rank(self, priority: Int) -> Int {
  require 0 <= priority < @gates.size

  if @is_holding(priority) { 2 * @ceilings[priority] } else { 2 * priority + 1 }
}

// At this rank, the stage is ahead of every other that has work.
pub spec fn Kernel.leads(self, priority: Int, rank: Int) -> Bool {
  every other in 0..@gates.size {
    other == priority or not @has_work(other) or rank < @rank(other)
  }
}

// `release_next` has returned none since the last finish or handoff.
pub spec fn Kernel.is_settled(self) -> Bool { @due.size == 0 }

// Both lists have the most urgent stage first.
pub fn Kernel.new(policy: Policy, periods: [Span], ceilings: [Size]) -> Kernel {
  proved require ceilings.size == periods.size
  proved require every priority, ceiling in ceilings { ceiling <= priority }
  claim result.ceilings == ceilings and result.holders.size == 0
  claim result.gates.size == periods.size and result.idle_at == 0
  claim result.is_settled() and result.next_timer() is none
  claim every priority, gate in result.gates {
    gate.policy == policy and gate.period == periods[priority] and gate.handed_off == 0
  }

  Kernel {
    gates: periods.map(period => Gate(policy, period)),
    finished: List.filled(periods.size, 0),
    ceilings,
    ready: ReadySet(periods.size),
  }
}

// The oldest released round of the most urgent stage that has one, unless that stage isn't above
// the ceiling of a lock that's held.
pub fn Kernel.running(self) -> Job? {
  claim if result is some(job) {
    @has_work(job.priority)
      and job.round == @finished[job.priority]
      and @leads(job.priority, @rank(job.priority))
  } else {
    every priority in 0..@gates.size { not @has_work(priority) }
  }

  first = try @ready.first()
  priority = if @holders.last() is some(holder) and @ceilings[holder] <= first {
    holder
  } else {
    first
  }

  @oldest(priority)
}

// This stage's oldest round that isn't finished.
pub fn Kernel.oldest(self, priority: Size) -> Job { Job { priority, round: @finished[priority] } }

pub spec fn Kernel.is_same_but_for_locks(self, earlier: Kernel) -> Bool {
  (@gates == earlier.gates and @finished == earlier.finished and @idle_at == earlier.idle_at)
    and @ceilings == earlier.ceilings
    and (@is_settled() == earlier.is_settled() and @next_timer() == earlier.next_timer())
}

pub spec fn Kernel.has_same_locks(self, earlier: Kernel) -> Bool {
  @ceilings == earlier.ceilings and @holders == earlier.holders
}

// Gives the running job its stage's lock, unless it has it already. Returns whether it took it.
pub fn Kernel.lock(edit self) -> Bool {
  claim @is_same_but_for_locks(old self) and @running() == (old self).running()
  claim @running() is some(job)
    and result == not (old self).is_holding(job.priority)
    and every priority in 0..@gates.size {
      @is_holding(priority) == (priority == job.priority or (old self).is_holding(priority))
    }

  job = @running() else panic("only a running job can take a lock")
  if @holders.last() == job.priority { return false }
  @holders.push(job.priority)
  true
}

// Records that the running job has given up its lock, so that it may no longer be the one to run.
pub fn Kernel.unlock(edit self) {
  proved require @running() is some(job) and @is_holding(job.priority)
  claim @is_same_but_for_locks(old self)
  claim (old self).running() is some(job) and every priority in 0..@gates.size {
    @is_holding(priority) == (priority != job.priority and (old self).is_holding(priority))
  }

  _ = @holders.pop() else panic("only a lock that's held can be given up")
}

// When `release_next` has to be called again, if nothing else happens first.
pub fn Kernel.next_timer(self) -> Time? {
  // A round only waits behind a guard, on a busy processor, and is tried when that guard passes.
  claim if @is_settled() {
    every gate in @gates {
      if gate.released < gate.handed_off {
        gate.is_armed(@idle_at)
          and @running() is not none
          and result is some(time)
          and time <= gate.guard
      }
    }
  }

  @held.peek()?.time
}

// Records that this stage's next round has arrived.
pub fn Kernel.hand_off(edit self, priority: Size) {
  claim @finished == old @finished and @idle_at == old @idle_at
  claim @running() == (old self).running() and @has_same_locks(old self)
  claim priority < @gates.size and @gates == (old @gates).with_item_at(priority, @gates[priority])
  claim @gates[priority].is_handed_one_more((old @gates)[priority])

  edit gate = @gates[priority]
  if not gate.has_waiting() { @due.push(priority) }
  gate.hand_off()
}

// Records that this stage's job has finished. That has to come after it has given up any lock, and
// before this moment's releases.
pub fn Kernel.finish(edit self, priority: Size, now: Time) {
  proved require @has_work(priority) and not @is_holding(priority)
  proved require every gate in @gates { gate.released_at() < now }
  claim @gates == old @gates and @has_same_locks(old self)
  claim @finished == (old @finished).with_item_at(priority, (old @finished)[priority] + 1)

  // The guards are told of an idle moment just when no released work is left.
  claim @idle_at == if @running() is none { now } else { old @idle_at }

  @finished[priority] += 1
  if @finished[priority] == @gates[priority].released { @ready.remove(priority) }
  if @ready.first() is not none { return }

  @idle_at = now
  for at, timer in @held.unordered() {
    invariant are_tracked(@gates, @due, @held.items()[at..], old @idle_at)

    @due.push(timer.priority)
  }

  @held.clear()
}

// Releases one round that may go now, if there's any.
pub inline fn Kernel.release_next(edit self, now: Time) -> Release? {
  claim @finished == old @finished and @idle_at == old @idle_at and @has_same_locks(old self)
  claim if result is some(release) {
    priority = release.job.priority
    priority < @gates.size
      and @gates == (old @gates).with_item_at(priority, @gates[priority])
      and @gates[priority].has_released_one_more((old @gates)[priority], now)
      and release.job.round == (old @gates)[priority].released
      and release.is_bunched == (old @gates)[priority].is_early(now, @idle_at)
      and not (release.is_bunched and @gates[priority].policy == :guarded)
  } else {
    @gates == old @gates
      and @is_settled()
      and (@next_timer() is none or @next_timer() is some(time) and time > now)
  }

  while @held.peek() is some(timer) and timer.time <= now {
    invariant is_heap(@held.items(), is_sooner)
      and are_tracked(@gates, @due, @held.items(), @idle_at)

    @due.push(timer.priority)
    @held.pop(is_sooner)
  }

  while @due.last() is some(priority) {
    invariant is_heap(@held.items(), is_sooner)
      and are_tracked(@gates, @due, @held.items(), @idle_at)
    invariant @gates == old @gates and every timer in @held.items() { timer.time > now }

    edit gate = @gates[priority]
    round = gate.released
    verdict = gate.try_release(now, @idle_at)
    if verdict == :held { @held.push(Timer { time: gate.guard, priority }, is_sooner) }
    if verdict == :held or not gate.has_waiting() { _ = @due.pop() }
    if verdict is :released | :bunched {
      if round == @finished[priority] { @ready.add(priority) }
      return Release { job: Job { priority, round }, is_bunched: verdict == :bunched }
    }
  }

  none
}
