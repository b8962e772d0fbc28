// The longest that one stage can take to respond, among the more urgent stages on its processor.
// This is busy-window analysis (Lehoczky, 1990), with release jitter (Tindell, 1994), and with
// messages that can't be preempted (Davis and others, 2007).
//
// A busy spell lasts while the stage or a more urgent one has work. A window is a stretch of time
// from the start of that spell, which may or may not have room for some round.
part proofs/response

import ./load { Fraction, whole }
import ./workload { Span, Ticks }

// Keeping windows and jitter within this keeps their sums within an Int.
pub const max_window = 1 << 61
pub type Jitter = Int where 0 <= it <= max_window

// A stage that needs up to `cost` ticks each period, and may be released up to `jitter` ticks late.
// Less urgent work can keep it waiting for `blocking` ticks, once in each busy spell.
pub type Demand {
  pub readonly period: Span,
  pub readonly cost: Span,
  pub readonly jitter: Jitter,
  pub readonly blocking: Ticks,
  pub readonly is_message: Bool,
  surplus: i128,  // the most by which its work, in any window, can exceed its average rate
}
  claim @surplus * @period >= (@period + @jitter) * @cost

pub fn Demand.new(
  period: Span,
  cost: Span,
  jitter: Jitter = 0,
  blocking: Ticks = 0,
  is_message: Bool = false,
) -> Demand {
  claim result.period == period and result.cost == cost and result.jitter == jitter
  claim result.blocking == blocking and result.is_message == is_message

  surplus = cost + divide_up(i128(jitter) * cost, period)
  Demand { period, cost, jitter, blocking, is_message, surplus }
}

pub fn Demand.with_jitter(self, jitter: Jitter) -> Demand {
  Demand(@period, @cost, jitter, @blocking, @is_message)
}

// How long a round goes on after the window that it needs. A message needs room only for its first
// tick, since nothing can delay the rest.
pub fn Demand.tail(self) -> Ticks {
  if @is_message { @cost - 1 } else { 0 }
}

// The most work that these stages can release in a window of this length.
pub spec fn most_work(stages: [Demand], window: Int) -> Int {
  stages.sum(stage => (window + stage.jitter).ceil_div(stage.period) * stage.cost)
}

// The same, if they had no jitter.
pub spec fn steady_work(stages: [Demand], window: Int) -> Int {
  stages.sum(stage => window.ceil_div(stage.period) * stage.cost)
}

// The window has room for the blocking, this round of a busy spell apart from its tail, the rounds
// before it, and all that goes ahead of them.
pub spec fn has_room(stage: Demand, higher: [Demand], round: Int, window: Int) -> Bool {
  stage.blocking + (round + 1) * stage.cost - stage.tail() + most_work(higher, window) <= window
}

pub spec fn fits_by(stage: Demand, higher: [Demand], round: Int, delay: Int) -> Bool {
  any window in 1..round * stage.period + delay - stage.tail() + 1 {
    has_room(stage, higher, round, window)
  }
}

// However long a busy spell lasts, each of its rounds fits by `delay` after its period begins.
pub spec fn responds_within(stage: Demand, higher: [Demand], delay: Int) -> Bool {
  every round in 0..Int.max_value() { fits_by(stage, higher, round, delay) }
}

pub spec data Multiple { value: Int }

pub spec fn is_common_multiple(stages: [Demand], span: Int) -> Bool {
  span > 0 and every stage in stages { span % stage.period == 0 }
}

// On average, `higher` leaves `spare` of the processor, rounded down, and enough for the stage.
pub spec fn leaves(stage: Demand, higher: [Demand], spare: Int) -> Bool {
  any span: Multiple { leaves_over(stage, higher, spare, span.value) }
}

pub spec fn leaves_over(stage: Demand, higher: [Demand], spare: Int, span: Int) -> Bool {
  free = span - steady_work(higher, span)
  is_common_multiple(higher, span)
    and spare * span <= whole * free < (spare + 1) * span
    and stage.cost * span <= stage.period * free
}

// On a processor that's nearly full, a busy spell can last for the product of the periods. So the
// exact search stops after this many steps, and a looser formula covers the rounds that are left.
pub const max_steps = 10_000

// If `time` isn't exact, a limit stopped the search, and it may be too large.
pub data Response { time: i128, is_exact: Bool }

// Bounds the time from a round's earliest possible release to its finish. `spare` is what `higher`
// leaves of the processor, and that has to be enough for the stage. Each step of the search
// is taken from `steps_left`.
pub fn response_time(
  stage: Demand,
  higher: [Demand],
  spare: Fraction,
  edit steps_left: Int,
) -> Response {
  proved require leaves(stage, higher, spare)
  claim responds_within(stage, higher, result.time - stage.jitter)

  // A search with no limit would find nothing less.
  claim if result.is_exact {
    not responds_within(stage, higher, result.time - stage.jitter - 1)
  }

  var search = Search(stage, higher, spare)
  while search.skip_backlog(edit steps_left) or search.time_round(edit steps_left) {
    if search.has_seen_worst(edit steps_left) {
      return Response { time: search.worst, is_exact: true }
    }
  }

  // A limit has stopped the search, so the looser formula covers the rounds that are left.
  Response { time: search.loose_bound(), is_exact: false }
}

// Goes through a stage's rounds in order, from the start of a busy spell.
type Search {
  stage: Demand,
  higher: [Demand],
  spare: Fraction,
  surplus: i128,  // of all of `higher`

  round: Int = 0,          // the next one to look at
  worst: Int = 0,          // the longest response of the rounds before it
  cleared: Int = 0,        // a window that has room for those rounds
  is_tight: Bool = false,  // no shorter window has room for them

  window: Int,  // the next round has no room in a shorter one
  spell: Int,   // how far the search for the end of the plain busy spell has got
  cycle: Cycle = Cycle {},
}
  claim @cycle.lines_up(@stage, @higher)
  claim leaves(@stage, @higher, @spare) and @surplus == total_surplus(@higher)
  claim @round >= 0 and @cleared >= 0 and @window >= 1 and @spell >= 1
  claim first_rounds_fit(@stage, @higher, @round, @worst - @stage.jitter)
  claim not responds_within(@stage, @higher, @worst - @stage.jitter - 1)
  claim lacks_room_before(@stage, @higher, @round, @window)
  claim lacks_room_before(@stage, @higher, @round, @spell)
    or (@round == 0 and @spell == @stage.cost)
  claim if @is_tight {
    @round >= 1
      and @cleared >= 1
      and has_room(@stage, @higher, @round - 1, @cleared)
      and lacks_room_before(@stage, @higher, @round, @cleared)
  }

fn Search.new(stage: Demand, higher: [Demand], spare: Fraction) -> Search {
  proved require leaves(stage, higher, spare)
  claim result.stage == stage and result.higher == higher

  var surplus: i128 = 0
  for other in higher { surplus += other.surplus }
  window = least_window(stage, spare)
  prove not fits_by(stage, higher, 0, -stage.jitter - 1)
  proof blocking_takes_time(stage, higher, spare, window)
  Search { stage, higher, spare, surplus, window, spell: stage.cost }
}

// No shorter window has room for the first round. On a nearly full processor, the search would use
// up its steps in creeping through a long blocking. `spare` was rounded down, by less than 1.
fn least_window(stage: Demand, spare: Fraction) -> Int {
  claim result >= 1
  claim (result - stage.cost + stage.tail()) * (spare + 1) <= stage.blocking * whole

  blocked = i128(stage.blocking) * whole / (spare + 1)
  Int(min(blocked, max_window)) + stage.cost - stage.tail()
}

// Thousands of a quick stage's rounds can pile up behind one long preemption, and then finish in a
// row. This looks for a window that's longer than `cleared`, and ends by the time that the next
// round is due. No round that has room in it is slower than `worst`, so it passes all of those.
// Returns whether there were any.
fn Search.skip_backlog(edit self, edit steps_left: Int) -> Bool {
  proved require @round < @cycle.rounds
  claim @stage == old @stage and @higher == old @higher and if result { @round >= 1 }

  // A look that ends just after another long preemption finds no room, but a shorter one may, even
  // if it's far less than a period long. A small backlog is worth few looks, since on a nearly full
  // processor most of them fail, and use up the steps.
  due = @round * @stage.period + @worst - @stage.jitter - @stage.tail()
  waiting = (@cleared + @stage.jitter - 1) / @stage.period - @round
  var reach = min(due, max_window) - @cleared, looks = max(waiting / 4, 1)
  while reach >= @stage.cost and looks > 0 and steps_left > 0 {
    steps_left -= 1
    looks -= 1
    end = @cleared + reach
    with_room = (end + @stage.tail() - @stage.blocking - interference(@higher, end)) / @stage.cost
    done = min(with_room, end.ceil_div(@stage.period))
    if done > @round {
      prove every round in @round..done { has_room(@stage, @higher, round, end) }

      // The search can stop at the end of the cycle, so it needn't go further.
      next = @cycle.end_by(@stage, @higher, done) else done
      @move_to(next, cleared: end, is_tight: false)
      return true
    }

    reach /= 2
  }

  false
}

// Finds the next round's response, by growing its window until it has room, and then passes that
// round. Returns false if a limit stops it first.
fn Search.time_round(edit self, edit steps_left: Int) -> Bool {
  claim @stage == old @stage and @higher == old @higher and if result { @round >= 1 }

  own_work = @stage.blocking + (@round + 1) * @stage.cost - @stage.tail()
  while steps_left > 0 and @window <= max_window {
    steps_left -= 1
    needed = own_work + interference(@higher, @window)
    if needed <= @window {
      proof round_takes_time(@stage, @higher, @round, @window)
      @worst = max(@worst, @window + @stage.tail() + @stage.jitter - @round * @stage.period)
      @move_to(@round + 1, cleared: @window, is_tight: true)
      return true
    }

    proof window_grows(@stage, @higher, @round, @window, needed)
    @window = needed
  }

  false
}

// Passes the rounds before `next`, which have room in `cleared`.
fn Search.move_to(edit self, next: Int, cleared: Int, is_tight: Bool) {
  proved require next > @round and cleared >= 1
  proved require first_rounds_fit(@stage, @higher, next, @worst - @stage.jitter)
  proved require if is_tight {
    cleared == @window and has_room(@stage, @higher, next - 1, cleared)
  }

  proof later_rounds_need_more(@stage, @higher, @round, next, @window)
  @window += (next - @round) * @stage.cost
  @round = next
  @cleared = cleared
  @is_tight = is_tight
}

// Whether no later round can be slower than the worst so far, which is then the exact response.
fn Search.has_seen_worst(edit self, edit steps_left: Int) -> Bool {
  proved require @round >= 1
  claim @stage == old @stage and @higher == old @higher
  claim if result { responds_within(@stage, @higher, @worst - @stage.jitter) }
  claim result or @round < @cycle.rounds

  // No round is slower than the worst of those in a plain busy spell.
  if @plain_spell_ends(edit steps_left) {
    proof spell_repeats(@stage, @higher, @round, @spell, @worst - @stage.jitter)
    return true
  }

  // With jitter, a full processor's spell never ends. But once all the periods line up again, no
  // round is slower than its counterpart so far.
  if @cycle.end_by(@stage, @higher, @round) is some(count) {
    proof periods_line_up(@stage, @higher, @spare, count, @worst - @stage.jitter)
    return true
  }

  // The looser formula is never too small. So if even that allows no later round to be slower, none
  // is.
  @loose_bound() == @worst
}

// Whether the plain busy spell ends within the rounds so far. That's the spell with no blocking, in
// which each round counts in full. Blocking can make the real spell far longer, and a message's
// window leaves out what's released during its tail.
fn Search.plain_spell_ends(edit self, edit steps_left: Int) -> Bool {
  proved require @round >= 1
  claim @stage == old @stage and @higher == old @higher and @round == old @round
  claim if result { is_plain_spell(@stage, @higher, @round, @spell) }

  // With no blocking and no tail, the shortest window for these rounds is the spell so far, and it
  // takes no steps to find.
  next_period = @round * @stage.period
  if @is_tight and @stage.blocking == 0 and @stage.tail() == 0 {
    @spell = @cleared
    return @spell <= next_period
  }

  while steps_left > 0 and @spell <= min(next_period, max_window) {
    steps_left -= 1
    needed = @spell.ceil_div(@stage.period) * @stage.cost + interference(@higher, @spell)
    if needed <= @spell { return true }
    proof window_grows(@stage, @higher, @round, @spell, needed)
    @spell = needed
  }

  // The rounds so far keep the processor busy until then.
  @window = max(@window, @spell)
  false
}

// Bounds every round's response, using the looser formula for those that haven't been passed.
fn Search.loose_bound(self) -> i128 {
  claim responds_within(@stage, @higher, result - @stage.jitter)

  bound = max(i128(@worst), later_rounds_bound(@stage, @round, @surplus, @spare))
  proof later_rounds_fit(@stage, @higher, @spare, @round, bound - @stage.jitter)
  bound
}

// A cycle is the fewest rounds of a stage after which all the periods line up again. It can be
// vast, and most searches end long before it does, so it's worked out only as far as they need.
type Cycle {
  rounds: i128 = 1,
  counted: Size = 0,  // `rounds` is the cycle of just this many of the more urgent stages
}

// Returns the round at which the cycle ends, unless that's after `limit`.
inline fn Cycle.end_by(edit self, stage: Demand, higher: [Demand], limit: Int) -> Int? {
  proved require @lines_up(stage, higher)
  claim @lines_up(stage, higher) and @rounds >= old @rounds
  claim if result is some(end) {
    end == @rounds and end <= limit and @counted == higher.size
  } else {
    @rounds > limit
  }

  while @rounds <= limit {
    other = higher.get(@counted) else return Int(@rounds)
    span = Int(@rounds) * stage.period
    if span % other.period != 0 {
      common = other.period.gcd(span % other.period)
      @rounds *= other.period / common
    }

    @counted += 1
  }

  none
}

fn interference(stages: [Demand], window: Int) -> Int {
  claim if window >= 1 { result == most_work(stages, window) }

  var work = 0
  for stage in stages {
    work += if window <= stage.period - stage.jitter {
      stage.cost
    } else {
      ((window + stage.jitter - 1) / stage.period + 1) * stage.cost
    }
  }

  work
}

// Bounds the response of this round of a busy spell, by supposing that the surplus comes first and
// that the stage then gets just the spare part of the processor. Each further round adds at most a
// period to the window, and is released a period later, so this bounds those too.
fn later_rounds_bound(stage: Demand, round: Int, surplus: i128, spare: Fraction) -> i128 {
  claim (result - stage.tail() - stage.jitter + round * stage.period) * spare
    >= (stage.blocking + (round + 1) * stage.cost - stage.tail() + surplus) * whole

  work = i128(round + 1) * stage.cost - stage.tail() + stage.blocking + surplus
  divide_up(work * whole, spare) + stage.tail() + stage.jitter - i128(round) * stage.period
}

fn divide_up(dividend: i128, divisor: Int) -> i128 {
  claim if divisor > 0 { result * divisor >= dividend }

  (dividend + divisor - 1) / divisor
}
