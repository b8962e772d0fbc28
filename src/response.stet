// The longest that one stage can take to respond, among the more urgent stages on its processor.
// This is busy-window analysis (Lehoczky, 1990), with release jitter (Tindell, 1994).
import ./load { Fraction, whole }
import ./workload { Span }

// Keeping windows and jitter within this keeps their sums within an Int.
pub const max_window = 1 << 61
pub type Jitter = Int where 0 <= it <= max_window

// A stage that needs up to `cost` ticks each period, and may be released up to `jitter` ticks late.
pub type Demand {
  pub readonly period: Span,
  pub readonly cost: Span,
  jitter: Jitter,
  surplus: i128,  // the most by which its work, in any window, can exceed its average rate
}

pub fn Demand.new(period: Span, cost: Span, jitter: Jitter = 0) -> Demand {
  Demand { period, cost, jitter, surplus: cost + divide_up(i128(jitter) * cost, period) }
}

// On a processor that's nearly full, a busy window can last for the product of the periods. So the
// exact search stops after this many steps, and a looser formula covers the rounds that are left.
pub const max_steps = 10_000

// Bounds the time from a round's earliest possible release to its finish. `spare` is what `higher`
// leaves of the processor, and that has to be enough for the stage. Each step of the search
// is taken from `steps_left`.
pub fn response_time(
  stage: Demand,
  higher: [Demand],
  spare: Fraction,
  edit steps_left: Int,
) -> i128 {
  var worst = 0, round = 0, window: Int = stage.cost
  var surplus: i128 = 0
  for other in higher { surplus += other.surplus }

  while steps_left > 0 and window <= max_window {
    steps_left -= 1

    // The window grows until it has room for this round, those before it, and what preempts them.
    needed = (round + 1) * stage.cost + interference(higher, window)
    if needed > window {
      window = needed
      continue
    }

    worst = max(worst, window + stage.jitter - round * stage.period)
    round += 1
    if window + stage.jitter <= round * stage.period { return worst }

    // With jitter, a full processor's window never closes. But once all the periods line up again,
    // no round is slower than its counterpart so far.
    if higher.all(other => round * stage.period % other.period == 0) { return worst }

    if later_rounds_bound(stage, round, surplus, spare) <= worst { return worst }
    window += stage.cost
  }

  max(i128(worst), later_rounds_bound(stage, round, surplus, spare))
}

// The most work that these stages can release in a window of this length.
fn interference(stages: [Demand], window: Int) -> Int {
  var work = 0
  for stage in stages {
    reach = window + stage.jitter
    work += if reach <= stage.period {
      stage.cost
    } else {
      reach.ceil_div(stage.period) * stage.cost
    }
  }

  work
}

// Bounds the response of this round of a busy window, by supposing that the surplus comes first and
// that the stage then gets just the spare part of the processor. Each further round adds at most a
// period to the window, and is released a period later, so this bounds those too.
fn later_rounds_bound(stage: Demand, round: Int, surplus: i128, spare: Fraction) -> i128 {
  work = i128(round + 1) * stage.cost + surplus
  divide_up(work * whole, spare) + stage.jitter - i128(round) * stage.period
}

fn divide_up(dividend: i128, divisor: Int) -> i128 { (dividend + divisor - 1) / divisor }
