// The longest that one stage can take to respond, among the more urgent stages on its processor.
// This is busy-window analysis (Lehoczky, 1990), with release jitter (Tindell, 1994), and with
// messages that can't be preempted (Davis and others, 2007).
part proofs/response

import ./load { Fraction, whole }
import ./workload { Span, Ticks }

// Keeping windows and jitter within this keeps their sums within an Int.
pub const max_window = 1 << 61
pub type Jitter = Int where 0 <= it <= max_window

// A stage that needs up to `cost` ticks each period, and may be released up to `jitter` ticks late.
// Less urgent work can keep it waiting for `blocking` ticks, once in each busy spell.
pub type Demand {
  pub readonly period: Span,
  pub readonly cost: Span,
  pub readonly jitter: Jitter,
  pub readonly blocking: Ticks,
  pub readonly is_message: Bool,
  surplus: i128,  // the most by which its work, in any window, can exceed its average rate
}
  claim @surplus * @period >= (@period + @jitter) * @cost

pub fn Demand.new(
  period: Span,
  cost: Span,
  jitter: Jitter = 0,
  blocking: Ticks = 0,
  is_message: Bool = false,
) -> Demand {
  claim result.period == period and result.cost == cost and result.jitter == jitter
  claim result.blocking == blocking and result.is_message == is_message

  surplus = cost + divide_up(i128(jitter) * cost, period)
  Demand { period, cost, jitter, blocking, is_message, surplus }
}

pub fn Demand.with_jitter(self, jitter: Jitter) -> Demand {
  Demand(@period, @cost, jitter, @blocking, @is_message)
}

// How long a round goes on after the window that it needs. A message needs room only for its first
// tick, since nothing can delay the rest.
pub fn Demand.tail(self) -> Ticks {
  if @is_message { @cost - 1 } else { 0 }
}

// The most work that these stages can release in a window of this length.
pub spec fn most_work(stages: [Demand], window: Int) -> Int {
  stages.sum(stage => (window + stage.jitter).ceil_div(stage.period) * stage.cost)
}

// The same, if they had no jitter.
pub spec fn steady_work(stages: [Demand], window: Int) -> Int {
  stages.sum(stage => window.ceil_div(stage.period) * stage.cost)
}

// The window has room for the blocking, this round of a busy spell apart from its tail, the rounds
// before it, and all that goes ahead of them.
pub spec fn has_room(stage: Demand, higher: [Demand], round: Int, window: Int) -> Bool {
  stage.blocking + (round + 1) * stage.cost - stage.tail() + most_work(higher, window) <= window
}

pub spec fn fits_by(stage: Demand, higher: [Demand], round: Int, delay: Int) -> Bool {
  any window in 1..round * stage.period + delay - stage.tail() + 1 {
    has_room(stage, higher, round, window)
  }
}

// However long a busy spell lasts, each of its rounds fits by `delay` after its period begins.
pub spec fn responds_within(stage: Demand, higher: [Demand], delay: Int) -> Bool {
  every round in 0..Int.max_value() { fits_by(stage, higher, round, delay) }
}

pub spec data Multiple { value: Int }

pub spec fn is_common_multiple(stages: [Demand], span: Int) -> Bool {
  span > 0 and every stage in stages { span % stage.period == 0 }
}

// On average, `higher` leaves `spare` of the processor, rounded down, and enough for the stage.
pub spec fn leaves(stage: Demand, higher: [Demand], spare: Int) -> Bool {
  any span: Multiple { leaves_over(stage, higher, spare, span.value) }
}

pub spec fn leaves_over(stage: Demand, higher: [Demand], spare: Int, span: Int) -> Bool {
  free = span - steady_work(higher, span)
  is_common_multiple(higher, span)
    and spare * span <= whole * free < (spare + 1) * span
    and stage.cost * span <= stage.period * free
}

// On a processor that's nearly full, a busy window can last for the product of the periods. So the
// exact search stops after this many steps, and a looser formula covers the rounds that are left.
pub const max_steps = 10_000

// If `time` isn't exact, a limit stopped the search, and it may be too large.
pub data Response { time: i128, is_exact: Bool }

// Bounds the time from a round's earliest possible release to its finish. `spare` is what `higher`
// leaves of the processor, and that has to be enough for the stage. Each step of the search
// is taken from `steps_left`.
pub fn response_time(
  stage: Demand,
  higher: [Demand],
  spare: Fraction,
  edit steps_left: Int,
) -> Response {
  proved require leaves(stage, higher, spare)
  claim responds_within(stage, higher, result.time - stage.jitter)

  // A search with no limit would find nothing less.
  claim if result.is_exact {
    not responds_within(stage, higher, result.time - stage.jitter - 1)
  }

  // The rounds before `round` have room in `cleared`, and `round` has none in less than `window`.
  var worst = 0, round = 0, cleared = 0, window = least_window(stage, spare)
  var spell: Int = stage.cost, surplus: i128 = 0
  for other in higher { surplus += other.surplus }
  prove not fits_by(stage, higher, 0, -stage.jitter - 1)
  proof blocking_takes_time(stage, higher, spare, window)

  loop {
    invariant round >= 0 and cleared >= 0 and window >= 1 and spell >= 1
    invariant first_rounds_fit(stage, higher, round, worst - stage.jitter)
    invariant lacks_room_before(stage, higher, round, window)
    invariant lacks_room_before(stage, higher, round, spell) or (round == 0 and spell == stage.cost)
    invariant not responds_within(stage, higher, worst - stage.jitter - 1)

    var next =
      skip_backlog(stage, higher, round, worst - stage.jitter, edit cleared, edit steps_left)
    if next == round {
      if not find_room(stage, higher, round, edit window, edit steps_left) { break }
      proof round_takes_time(stage, higher, round, window)
      worst = max(worst, window + stage.tail() + stage.jitter - round * stage.period)
      cleared = window
      next += 1
      prove first_rounds_fit(stage, higher, next, worst - stage.jitter)

      // For a stage that has no blocking and no tail, the window is the plain busy spell so far.
      if stage.blocking == 0 and stage.tail() == 0 {
        spell = window
        if spell <= next * stage.period {
          proof window_closes(stage, higher, next, spell, worst - stage.jitter)
          return Response { time: worst, is_exact: true }
        }
      }
    }

    proof later_rounds_need_more(stage, higher, round, next, window)
    prove lacks_room_before(stage, higher, next, spell)
    window += (next - round) * stage.cost
    round = next
    prove first_rounds_fit(stage, higher, round, worst - stage.jitter)

    // No round is slower than the worst of those in a plain busy spell.
    if plain_spell_ends(stage, higher, round, edit spell, edit steps_left) {
      proof window_closes(stage, higher, round, spell, worst - stage.jitter)
      return Response { time: worst, is_exact: true }
    }

    // With jitter, a full processor's spell never ends. But once all the periods line up again, no
    // round is slower than its counterpart so far.
    if higher.all(other => round * stage.period % other.period == 0) {
      proof periods_line_up(stage, higher, spare, round, worst - stage.jitter)
      return Response { time: worst, is_exact: true }
    }

    if later_rounds_bound(stage, round, surplus, spare) <= worst { break }

    // The rounds so far keep the processor busy until then.
    window = max(window, spell)
  }

  bound = max(i128(worst), later_rounds_bound(stage, round, surplus, spare))
  proof later_rounds_fit(stage, higher, spare, round, bound - stage.jitter)
  Response { time: bound, is_exact: bound == worst }
}

// Grows the window until it has room for this round. Returns false if a limit stops it first.
fn find_room(
  stage: Demand,
  higher: [Demand],
  round: Int,
  edit window: Int,
  edit steps_left: Int,
) -> Bool {
  proved require window >= 1
  proved require lacks_room_before(stage, higher, round, window)
  claim window >= 1 and if result { has_room(stage, higher, round, window) }
  claim lacks_room_before(stage, higher, round, window)
  claim if result { window <= max_window }

  while steps_left > 0 and window <= max_window {
    steps_left -= 1
    needed = stage.blocking + (round + 1) * stage.cost - stage.tail() + interference(higher, window)
    if needed <= window { return true }
    proof window_grows(stage, higher, round, window, needed)
    window = needed
  }

  false
}

// Whether a busy spell ends within this many rounds, if it has no blocking and each round counts in
// full. Blocking can make the real spell far longer, and a message's window leaves out what's
// released during its tail. `length` is how far the search for that spell has got.
fn plain_spell_ends(
  stage: Demand,
  higher: [Demand],
  rounds: Int,
  edit length: Int,
  edit steps_left: Int,
) -> Bool {
  proved require length >= 1 and lacks_room_before(stage, higher, rounds, length)
  claim length >= 1 and if result { is_plain_spell(stage, higher, rounds, length) }
  claim lacks_room_before(stage, higher, rounds, length)

  while steps_left > 0 and length <= min(rounds * stage.period, max_window) {
    steps_left -= 1
    needed = length.ceil_div(stage.period) * stage.cost + interference(higher, length)
    if needed <= length { return true }
    proof window_grows(stage, higher, rounds, length, needed)
    length = needed
  }

  false
}

// No shorter window has room for the first round. On a nearly full processor, the search would use
// up its steps in creeping through a long blocking. `spare` was rounded down, by less than 1.
fn least_window(stage: Demand, spare: Fraction) -> Int {
  claim result >= 1
  claim (result - stage.cost + stage.tail()) * (spare + 1) <= stage.blocking * whole

  blocked = i128(stage.blocking) * whole / (spare + 1)
  Int(min(blocked, max_window)) + stage.cost - stage.tail()
}

// Thousands of a quick stage's rounds can pile up behind one long preemption, and then finish in a
// row. This looks for a window that's longer than `cleared`, and ends by the time that round
// `first` is due. Each round that has room in it fits by `delay`, and the result is the next one.
fn skip_backlog(
  stage: Demand,
  higher: [Demand],
  first: Int,
  delay: Int,
  edit cleared: Int,
  edit steps_left: Int,
) -> Int {
  proved require first >= 0 and cleared >= 0
  claim result >= first and cleared >= 0
  claim every round in first..result { fits_by(stage, higher, round, delay) }

  // A look that ends just after another long preemption finds no room, but a shorter one may, even
  // if it's far less than a period long. A small backlog is worth few looks, since on a nearly full
  // processor most of them fail, and use up the steps.
  var reach = min(first * stage.period + delay - stage.tail(), max_window) - cleared
  waiting = (cleared + stage.jitter - 1) / stage.period - first
  var looks = max(waiting / 4, 1)
  while reach >= stage.cost and looks > 0 and steps_left > 0 {
    steps_left -= 1
    looks -= 1
    end = cleared + reach
    with_room = (end + stage.tail() - stage.blocking - interference(higher, end)) / stage.cost
    done = min(with_room, end.ceil_div(stage.period))
    if done > first {
      cleared = end
      return min(done, end_of_cycle(stage, higher, first))
    }

    reach /= 2
  }

  first
}

// The first round after `first` at which all the periods line up. A search can stop there, so it
// mustn't skip past it.
fn end_of_cycle(stage: Demand, higher: [Demand], first: Int) -> Int {
  claim if first >= 0 { result >= first }

  var span: Int = stage.period
  for other in higher {
    span = (span / span.gcd(other.period)).checked_mul(other.period) else return Int.max_value()
  }

  cycle = span / stage.period
  first - first % cycle + cycle
}

fn interference(stages: [Demand], window: Int) -> Int {
  claim if window >= 1 { result == most_work(stages, window) }

  var work = 0
  for at, stage in stages {
    invariant if window >= 1 { work == most_work(stages[..at], window) }

    reach = window + stage.jitter
    work += if reach <= stage.period {
      stage.cost
    } else {
      reach.ceil_div(stage.period) * stage.cost
    }
  }

  work
}

// Bounds the response of this round of a busy window, by supposing that the surplus comes first and
// that the stage then gets just the spare part of the processor. Each further round adds at most a
// period to the window, and is released a period later, so this bounds those too.
fn later_rounds_bound(stage: Demand, round: Int, surplus: i128, spare: Fraction) -> i128 {
  claim (result - stage.tail() - stage.jitter + round * stage.period) * spare
    >= (stage.blocking + (round + 1) * stage.cost - stage.tail() + surplus) * whole

  work = i128(round + 1) * stage.cost - stage.tail() + stage.blocking + surplus
  divide_up(work * whole, spare) + stage.tail() + stage.jitter - i128(round) * stage.period
}

fn divide_up(dividend: i128, divisor: Int) -> i128 {
  claim if divisor > 0 { result * divisor >= dividend }

  (dividend + divisor - 1) / divisor
}
