// One stage's release guard, and the count of rounds that are waiting behind it. Rounds pass
// through in order, so a backlog of any length takes no memory.
import ./workload { Span }

pub type Policy = guarded | immediate

// A point on the clock that all processors share.
pub type Time = Int where it >= 0

// A release is `bunched` if a guard would have held it.
pub type Verdict = nothing_waiting | held | released | bunched

// When a round was released, and when its processor had last gone idle.
data Release { time: Time, idle_at: Time }

pub type Gate {
  pub readonly policy: Policy,
  pub readonly period: Span,
  pub readonly guard: Time = 0,      // a period after the latest release
  pub readonly handed_off: Int = 0,  // how many rounds the predecessor has finished
  pub readonly released: Int = 0,
  history: ProofOnly<List<Release>> = proof_only([]),
}
  // No round is released before it has been handed off.
  claim 0 <= @released <= @handed_off

  // A guarded stage's releases are a period apart, unless the processor went idle between them.
  claim if @policy == :guarded {
    every i in 1..@history.size { are_spaced(@history[i - 1], @history[i], @period) }
  }

  claim @history.size == @released
  claim @guard == if @released == 0 { 0 } else { @history[@released - 1].time + @period }

spec fn are_spaced(earlier: Release, later: Release, period: Int) -> Bool {
  later.time - earlier.time >= period or earlier.time < later.idle_at <= later.time
}

// When the latest round was released. It's negative if none has been.
pub spec fn Gate.released_at(self) -> Int { @guard - @period }

// A round that went now would be too close to the one before.
pub spec fn Gate.is_early(self, now: Int, idle_at: Int) -> Bool {
  now < @guard and idle_at <= @released_at()
}

// It will hold a round until its guard passes.
pub spec fn Gate.is_armed(self, idle_at: Int) -> Bool {
  @policy == :guarded and idle_at <= @released_at()
}

pub spec fn Gate.is_handed_one_more(self, earlier: Gate) -> Bool {
  (@policy == earlier.policy and @period == earlier.period and @guard == earlier.guard)
    and (@handed_off == earlier.handed_off + 1 and @released == earlier.released)
}

pub spec fn Gate.has_released_one_more(self, earlier: Gate, now: Int) -> Bool {
  (@policy == earlier.policy and @period == earlier.period and @released_at() == now)
    and (@handed_off == earlier.handed_off and @released == earlier.released + 1)
}

pub fn Gate.new(policy: Policy, period: Span) -> Gate { Gate { policy, period } }

pub fn Gate.has_waiting(self) -> Bool { @released < @handed_off }

pub fn Gate.hand_off(edit self) {
  claim @handed_off == old @handed_off + 1 and @released == old @released

  @handed_off += 1
}

// Releases the oldest waiting round, if it may go. `idle_at` is when the processor last went idle.
pub fn Gate.try_release(edit self, now: Time, idle_at: Time) -> Verdict {
  require idle_at <= now
  claim (result == :nothing_waiting) == (old @released == old @handed_off)
  claim @handed_off == old @handed_off
  claim @history
    == if result is :released | :bunched {
      old @history + [Release { time: now, idle_at }]
    } else {
      old @history
    }

  // A round is never held without need.
  claim if result == :held {
    @policy == :guarded
      and @released > 0
      and not are_spaced(@history[@released - 1], Release { time: now, idle_at }, @period)
  }

  if not @has_waiting() { return :nothing_waiting }

  // Going idle cancels every guard that was set before. Comparing the times here saves the kernel
  // from visiting all of its gates each time.
  is_early = now < @guard and idle_at <= @guard - @period
  if is_early and @policy == :guarded { return :held }

  @guard = now + @period
  @released += 1
  @history = proof_only(@history + [Release { time: now, idle_at }])
  if is_early { :bunched } else { :released }
}
