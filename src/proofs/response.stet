// Why the search in `response_time` may stop where it does, and why it passes over no window
// that has room.
part of response

spec fn first_rounds_fit(stage: Demand, higher: [Demand], count: Int, delay: Int) -> Bool {
  every round in 0..count { fits_by(stage, higher, round, delay) }
}

spec fn total_surplus(stages: [Demand]) -> Int { stages.sum(stage => stage.surplus) }

// The window has room for all that's released in it, which is at most `rounds` of the stage's own.
spec fn is_plain_spell(stage: Demand, higher: [Demand], rounds: Int, window: Int) -> Bool {
  1 <= window <= rounds * stage.period
    and window.ceil_div(stage.period) * stage.cost + most_work(higher, window) <= window
}

proof fn spell_repeats(stage: Demand, higher: [Demand], rounds: Int, window: Int, delay: Int) {
  require first_rounds_fit(stage, higher, rounds, delay),
    is_plain_spell(stage, higher, rounds, window)
  claim responds_within(stage, higher, delay)

  count = window.ceil_div(stage.period)
  jitter_adds_work(higher, window)
  prove every round in 0..Int.max_value() { fits_by(stage, higher, round, delay) } by {
    rounds_repeat(stage, higher, count, window, delay, round)
  }
}

spec fn Cycle.lines_up(self, stage: Demand, higher: [Demand]) -> Bool {
  @rounds >= 1
    and @counted <= higher.size
    and is_common_multiple(higher[..@counted], @rounds * stage.period)
}

proof fn periods_line_up(stage: Demand, higher: [Demand], spare: Int, count: Int, delay: Int) {
  require count > 0, first_rounds_fit(stage, higher, count, delay)
  require leaves(stage, higher, spare), is_common_multiple(higher, count * stage.period)
  claim responds_within(stage, higher, delay)

  shift = count * stage.period
  prove every span: Multiple {
    if leaves_over(stage, higher, spare, span.value) {
      count * stage.cost + steady_work(higher, shift) <= shift
    }
  } by {
    steady_work_scales(higher, shift, span.value)
    prove count * (stage.cost * span.value)
      <= count * (stage.period * (span.value - steady_work(higher, span.value)))
  }

  prove every round in 0..Int.max_value() { fits_by(stage, higher, round, delay) } by {
    rounds_repeat(stage, higher, count, shift, delay, round)
  }
}

// If `count` more rounds need only `shift` more time, no round is slower than the first `count`.
proof fn rounds_repeat(
  stage: Demand,
  higher: [Demand],
  count: Int,
  shift: Int,
  delay: Int,
  round: Int,
) {
  require count > 0, first_rounds_fit(stage, higher, count, delay), round >= 0
  require 0 <= shift <= count * stage.period,
    count * stage.cost + steady_work(higher, shift) <= shift
  decreases round
  claim fits_by(stage, higher, round, delay)

  if round >= count {
    rounds_repeat(stage, higher, count, shift, delay, round - count)
    prove every window in 1..(round - count) * stage.period + delay - stage.tail() + 1 {
      if has_room(stage, higher, round - count, window) { fits_by(stage, higher, round, delay) }
    } by {
      work_splits(higher, window, shift)
    }
  }
}

proof fn later_rounds_fit(stage: Demand, higher: [Demand], spare: Int, count: Int, delay: Int) {
  require count >= 0, first_rounds_fit(stage, higher, count, delay)
  require spare > 0, leaves(stage, higher, spare)
  require (count * stage.period + delay - stage.tail()) * spare
    >= (stage.blocking + (count + 1) * stage.cost - stage.tail() + total_surplus(higher)) * whole
  claim responds_within(stage, higher, delay)

  prove every round in count..Int.max_value() { fits_by(stage, higher, round, delay) } by {
    prove every span: Multiple {
      if leaves_over(stage, higher, spare, span.value) { fits_by(stage, higher, round, delay) }
    } by {
      later_round_fits(stage, higher, spare, span.value, count, delay, round)
    }
  }
}

proof fn later_round_fits(
  stage: Demand,
  higher: [Demand],
  spare: Int,
  span: Int,
  count: Int,
  delay: Int,
  round: Int,
) {
  require 0 <= count <= round, spare > 0, leaves_over(stage, higher, spare, span)
  require (count * stage.period + delay - stage.tail()) * spare
    >= (stage.blocking + (count + 1) * stage.cost - stage.tail() + total_surplus(higher)) * whole
  claim fits_by(stage, higher, round, delay)

  free = span - steady_work(higher, span)
  first = count * stage.period + delay - stage.tail()
  work = stage.blocking + (count + 1) * stage.cost - stage.tail() + total_surplus(higher)
  window = round * stage.period + delay - stage.tail()
  work_is_nearly_linear(higher, window, span)
  multiplying_keeps_order(spare * span, whole * free, first)

  // The spare part of the first window covers its work, so the part that's really free does too.
  multiplying_keeps_order(work * whole, first * spare, span)
  prove work * span <= first * free
}

spec fn lacks_room_before(stage: Demand, higher: [Demand], round: Int, window: Int) -> Bool {
  every shorter in 1..window { not has_room(stage, higher, round, shorter) }
}

proof fn window_grows(stage: Demand, higher: [Demand], round: Int, window: Int, longer: Int) {
  require lacks_room_before(stage, higher, round, window)
  require longer
    <= stage.blocking + (round + 1) * stage.cost - stage.tail() + most_work(higher, window)
  claim lacks_room_before(stage, higher, round, longer)

  prove every shorter in window..longer { not has_room(stage, higher, round, shorter) } by {
    // A longer window has at least as much work ahead of the round.
    work_grows(higher, window, shorter)
  }
}

proof fn later_rounds_need_more(
  stage: Demand,
  higher: [Demand],
  round: Int,
  later: Int,
  window: Int,
) {
  require 0 <= round <= later, lacks_room_before(stage, higher, round, window)

  spec added = (later - round) * stage.cost
  claim lacks_room_before(stage, higher, later, window + added)

  prove every shorter in 1..window + added { not has_room(stage, higher, later, shorter) } by {
    // Otherwise the earlier round would have room in what's left without the added work.
    work_grows(higher, shorter - added, shorter)
  }
}

proof fn round_takes_time(stage: Demand, higher: [Demand], round: Int, window: Int) {
  require 0 <= round < Int.max_value(), lacks_room_before(stage, higher, round, window)

  spec delay = window + stage.tail() - round * stage.period - 1
  claim not responds_within(stage, higher, delay)
}

// The first round has to wait until the spare part of the processor has covered its blocking.
proof fn blocking_takes_time(stage: Demand, higher: [Demand], spare: Int, window: Int) {
  require spare > 0, leaves(stage, higher, spare)
  require (window - stage.cost + stage.tail()) * (spare + 1) <= stage.blocking * whole
  claim lacks_room_before(stage, higher, 0, window)

  prove every shorter in 1..window { not has_room(stage, higher, 0, shorter) } by {
    prove every span: Multiple {
      if leaves_over(stage, higher, spare, span.value) { not has_room(stage, higher, 0, shorter) }
    } by {
      blocking_fills(stage, higher, spare, span.value, shorter)
    }
  }
}

proof fn blocking_fills(stage: Demand, higher: [Demand], spare: Int, span: Int, window: Int) {
  spec own = stage.cost - stage.tail()

  require spare > 0, window >= 1, leaves_over(stage, higher, spare, span)
  require (window - own) * (spare + 1) < stage.blocking * whole

  claim not has_room(stage, higher, 0, window)

  work_is_positive(higher, window)
  if window >= own {
    free = span - steady_work(higher, span)
    rest = window - own
    work_grows(higher, rest, window)
    work_is_at_least_linear(higher, rest, span)
    multiplying_keeps_order(stage.blocking * whole, rest * (spare + 1), span)
    prove rest * (whole * free) <= rest * ((spare + 1) * span)
  }
}

pub proof fn cost_is_needed(stage: Demand, higher: [Demand], delay: Int) {
  require responds_within(stage, higher, delay)
  claim delay >= stage.cost

  // The first round alone takes that long.
  prove fits_by(stage, higher, 0, delay)
}

proof fn work_is_positive(stages: [Demand], window: Int) {
  require window >= 0
  claim most_work(stages, window) >= 0

  if stages.last() is some(stage) { work_is_positive(stages[..stages.size - 1], window) }
}

proof fn work_grows(stages: [Demand], window: Int, longer: Int) {
  require window <= longer
  claim most_work(stages, window) <= most_work(stages, longer)

  if stages.last() is some(stage) {
    work_grows(stages[..stages.size - 1], window, longer)
    prove (window + stage.jitter).ceil_div(stage.period)
      <= (longer + stage.jitter).ceil_div(stage.period)
  }
}

proof fn work_is_at_least_linear(stages: [Demand], window: Int, span: Int) {
  require is_common_multiple(stages, span)
  claim window * steady_work(stages, span) <= most_work(stages, window) * span

  if stages.last() is some(stage) {
    work_is_at_least_linear(stages[..stages.size - 1], window, span)
    releases = (window + stage.jitter).ceil_div(stage.period)
    periods = span.ceil_div(stage.period)
    prove periods * stage.period == span
    multiplying_keeps_order(window, releases * stage.period, periods * stage.cost)
  }
}

proof fn jitter_adds_work(stages: [Demand], window: Int) {
  claim steady_work(stages, window) <= most_work(stages, window)

  if stages.last() is some(stage) { jitter_adds_work(stages[..stages.size - 1], window) }
}

proof fn work_splits(stages: [Demand], window: Int, shift: Int) {
  claim most_work(stages, window + shift) <= most_work(stages, window) + steady_work(stages, shift)

  if stages.last() is some(stage) {
    work_splits(stages[..stages.size - 1], window, shift)
    prove (window + shift + stage.jitter).ceil_div(stage.period)
      <= (window + stage.jitter).ceil_div(stage.period) + shift.ceil_div(stage.period)
  }
}

// Over any common multiple of their periods, stages need the same part of the processor.
pub proof fn steady_work_scales(stages: [Demand], a: Int, b: Int) {
  require is_common_multiple(stages, a), is_common_multiple(stages, b)
  claim steady_work(stages, a) * b == steady_work(stages, b) * a

  if stages.last() is some(stage) {
    steady_work_scales(stages[..stages.size - 1], a, b)
    prove a.ceil_div(stage.period) * stage.period == a
      and b.ceil_div(stage.period) * stage.period == b
  }
}

proof fn work_is_nearly_linear(stages: [Demand], window: Int, span: Int) {
  require is_common_multiple(stages, span)
  claim most_work(stages, window) * span
    <= total_surplus(stages) * span + window * steady_work(stages, span)

  if stages.last() is some(stage) {
    work_is_nearly_linear(stages[..stages.size - 1], window, span)
    releases = (window + stage.jitter).ceil_div(stage.period)
    periods = span.ceil_div(stage.period)
    prove periods * stage.period == span
    prove releases * stage.period * stage.cost
      <= (window + stage.jitter + stage.period) * stage.cost
    prove releases * stage.period * stage.cost * periods
      <= (window * stage.cost + stage.surplus * stage.period) * periods
    prove releases * stage.cost * span <= stage.surplus * span + window * (periods * stage.cost)
  }
}

pub proof fn multiplying_keeps_order(a: Int, b: Int, factor: Int) {
  require factor > 0
  claim (a <= b) == (a * factor <= b * factor)
}
