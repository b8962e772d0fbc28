// The processors and chains that the user declared.

// This is 11 days in nanoseconds, and leaves room in 64 bits for the sums that the analysis makes.
pub const max_ticks = 1_000_000_000_000_000

pub type Ticks = Int where 0 <= it <= max_ticks
pub type Span = Int where 1 <= it <= max_ticks

// The processor time that one round of a stage may need.
pub data Cost { best: Span, worst: Span } where best <= worst

Cost is Shown {
  fn text(self) -> Text {
    if @best == @worst { "{@worst}" } else { "{@best}..{@worst}" }
  }
}

// On a bus, a round that has begun runs to its end.
pub data Processor { name: Text, is_bus: Bool = false, locks: List<Text> = [] }

// `lock` is an index into the locks of the stage's processor.
pub data LockUse { lock: Size, ticks: Span }

pub data Stage {
  name: Text,
  processor: Size,  // an index into the workload's processors
  cost: Cost,
  lock_use: LockUse? = none,
  share: Span? = none,  // if it was given by hand
}

// Round n, counting from 0, starts at `offset + n * period`, and is due `deadline` ticks later.
pub data Chain { name: Text, period: Span, deadline: Span, offset: Ticks, stages: List<Stage> }

// The sum of the shares that were given by hand. Thousands of them can be too much for an Int.
pub fn Chain.given_ticks(self) -> i128 {
  claim result == @stages.sum(stage => stage.share else 0)

  var total: i128 = 0
  for stage in @stages { total += stage.share else 0 }
  total
}

// Whether its shares can add up to its deadline, with none of the given ones changed.
pub fn Chain.shares_fit(self) -> Bool {
  if @stages.any(stage => stage.share is none) {
    @given_ticks() <= @deadline
  } else {
    @given_ticks() == @deadline
  }
}

pub data Workload { processors: List<Processor>, chains: List<Chain> }
