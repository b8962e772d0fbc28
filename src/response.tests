import random
import ./load { Load }
import ./textbook { plain_response, released_by }
import ./workload { max_ticks }

fn bound(stage: Demand, higher: [Demand], steps: Size = max_steps) -> i128 {
  search(stage, higher, steps).time
}

fn search(stage: Demand, higher: [Demand], steps: Size = max_steps) -> Response {
  var load = Load(), steps_left: Int = steps
  for other in higher { load.add(other.cost, other.period) }
  response_time(stage, higher, load.spare() else panic("no room for the stage"), edit steps_left)
}

test "Lehoczky's example, in which the fifth round is the slowest" {
  expect bound(Demand(100, 62), [Demand(70, 26)]) == 118
}

test "jitter lets a second round of a more urgent stage into the window" {
  stage = Demand(6, 3)
  expect bound(stage, [Demand(6, 2)]) == 5
  expect bound(stage, [Demand(6, 2, jitter: 2)]) == 7
}

test "a full processor has a finite bound, however long it stays busy" {
  for period in [2_000_000_014, max_ticks] {
    found = bound(Demand(period, period / 2), [Demand(period - 2, period / 2 - 1)])
    expect period < found <= 2 * period
  }
}

test "the bound is exact on a full processor whose busy spell never ends" {
  expect bound(Demand(6, 3), [Demand(4, 2, jitter: 1)]) == 8
}

test "skipping a backlog doesn't miss the round at which a full processor's search can stop" {
  expect bound(Demand(10, 5), [Demand(1_000_000, 500_000, jitter: 1000)]) == 501_005
  expect bound(Demand(14, 7), [Demand(1_000_000, 500_000, jitter: 1000)]) == 501_013
}

test "the largest jitter and the least spare time don't overflow" {
  hog = Demand(max_ticks, max_ticks - 1, jitter: max_window)
  found = bound(Demand(max_ticks, 1, jitter: max_window), [hog])
  expect found >= i128(max_window / max_ticks) * (max_ticks - 1) * max_ticks

  blocked = Demand(max_ticks, 1, max_window, blocking: max_ticks, is_message: each(false, true))
  expect bound(blocked, [hog]) >= found + i128(max_ticks) * max_ticks
}

test "a window of more than 2^61 ticks isn't searched" {
  found = search(Demand(max_ticks, 1, blocking: max_ticks), [Demand(10_000, 9999)])
  expect found.time >= i128(max_ticks + 1) * 10_000 and not found.is_exact
}

test "blocking counts once in a busy spell, and lets more urgent rounds in" {
  expect bound(Demand(100, 62, blocking: 1), [Demand(70, 26)]) == 119
  expect bound(Demand(20, 3, blocking: 2), [Demand(6, 2)]) == 9
}

test "blocking keeps a full processor's busy spell going, and the bound is still exact" {
  expect bound(Demand(4, 4, blocking: max_ticks), []) == max_ticks + 4
  expect bound(Demand(6, 3, blocking: 1), [Demand(4, 2)]) == 9
}

test "a message doesn't wait for what's released once it has begun" {
  expect bound(Demand(40, 10), [Demand(5, 2)]) == 18
  expect bound(Demand(40, 10, is_message: true), [Demand(5, 2)]) == 12

  // It does wait for what's released at the moment when it would have begun.
  expect bound(Demand(40, 10, blocking: 3, is_message: true), [Demand(5, 2)]) == 17
}

test "Davis's example, in which a message's first round makes its second one slower" {
  expect bound(Demand(14, 4, is_message: true), [Demand(10, 4), Demand(14, 4)]) == 14
}

test "a long blocking doesn't use up the search on a nearly full processor" {
  higher = [Demand(72_600, 117), Demand(2_100_000, 1_315_655), Demand(1070, 390)]
  expect bound(Demand(25_900, 142, blocking: 460_000), higher) == 63_987_970
  expect bound(Demand(25_900, 142, blocking: 460_000, is_message: true), higher) == 63_962_212

  // The stage and its blocking get one tick in each thousand.
  expect bound(Demand(5000, 1, blocking: 999_999_999), [Demand(1000, 999)]) == 1_000_000_000_000
}

// Plays the worst case tick by tick: every stage's first round comes at time 0, as late as it can,
// and its others come as early as they can. Less urgent work has the processor at first. All the
// periods divide 120, so 2,000 ticks are plenty.
fn played_response(stage: Demand, higher: [Demand]) -> Int {
  var served = 0, own = 0, worst = 0
  for now in stage.blocking..2000 {
    has_begun = stage.is_message and own % stage.cost > 0
    if not has_begun and served < higher.sum(other => released_by(other, now)) {
      served += 1
    } else if own < released_by(stage, now) {
      round = own / stage.cost
      own += 1
      worst = max(worst, now + 1 - (round * stage.period - stage.jitter))
    }
  }

  worst
}

// The same stage on a processor and on a bus, with blocking and without.
fn kinds_of(stage: Demand, blocking: Ticks) -> List<Demand> {
  [(0, false), (blocking, false), (0, true), (blocking, true)].map(((ticks, is_message)) => {
    Demand(stage.period, stage.cost, stage.jitter, ticks, is_message)
  })
}

test "the bound is the worst case, and is no less if the search is cut short" (seed: Int) {
  periods = [3, 4, 5, 6, 8, 10, 12, 15, 20, 24, 30, 40]
  var rng = random.new(seed), stages = List<Demand>(), free = 120
  for _ in 0..4 {
    period = periods[rng.below(periods.size)]
    room = free * period / 120
    if room == 0 { continue }
    cost = rng.between(1, room)
    free -= cost * 120 / period
    stages.push(Demand(period, cost, jitter: rng.below(2) * rng.below(20)))
  }

  stage = stages.pop() else panic("the first stage always fits")
  for kind in kinds_of(stage, blocking: rng.between(1, 20)) {
    played = played_response(kind, stages)
    expect search(kind, stages) == Response { time: played, is_exact: true }
    for steps in 0..12 {
      found = search(kind, stages, steps)
      expect found.time == played or (found.time > played and not found.is_exact)
    }
  }
}

// Draws stages that need up to 95% of a processor, with periods of up to this many digits. The last
// is the least urgent.
fn far_apart_stages(digits: Int, edit rng: random.Rng) -> List<Demand> {
  var stages = List<Demand>(), free = 95
  for _ in 0..rng.between(2, 8) {
    period = rng.between(10, 99) * Int(10).pow(rng.below(digits - 1))
    percent = rng.between(0, free)
    cost = period * percent / 100 / Int(10).pow(rng.below(2) * rng.below(4))
    if cost == 0 { continue }
    free -= (cost * 100).ceil_div(period)
    stages.push(Demand(period, cost))
  }

  stages
}

// Gives about half of the stages a jitter of up to three periods.
fn with_any_jitter(stages: [Demand], edit rng: random.Rng) -> List<Demand> {
  stages.map(stage => stage.with_jitter(rng.below(2) * rng.below(3 * stage.period)))
}

// Gives some of `higher` the jitter that brings their next release soon after the stage's first
// round. A backlog then has little time to drain before it's preempted again.
fn with_near_misses(stage: Demand, higher: [Demand], edit rng: random.Rng) -> List<Demand> {
  var window = 1
  loop {
    needed = stage.blocking + stage.cost + higher.sum(other => released_by(other, window - 1))
    if needed <= window { break }
    window = needed
  }

  var moved = List<Demand>()
  for other in higher {
    early = window.round_up(other.period) - window - rng.below(2 * stage.period)
    moved.push(if early > 0 and rng.chance(0.5) { other.with_jitter(early) } else { other })
  }

  moved
}

test "up to 95% load, the bound is the textbook's, with periods of up to seven digits" (seed: Int) {
  var rng = random.new(seed)
  var stages = with_any_jitter(far_apart_stages(digits: 7, edit rng), edit rng)
  stage = stages.pop() else return
  for kind in kinds_of(stage, blocking: rng.between(1, 100) * Int(10).pow(rng.below(4))) {
    expect bound(kind, stages) == plain_response(kind, stages)
  }
}

test "the bound is exact when a backlog is preempted just as it starts to drain" (seed: Int) {
  var rng = random.new(seed)
  var stages = far_apart_stages(digits: 6, edit rng)
  stage = stages.pop() else return
  for kind in kinds_of(stage, blocking: rng.between(1, 100) * Int(10).pow(rng.below(4))) {
    higher = with_near_misses(kind, stages, edit rng)
    expect bound(kind, higher) == plain_response(kind, higher)
  }
}

// These busy spells have too many rounds for the textbook search.
test "up to 95% load, a longer search finds no better bound, with periods of any length" (
  seed: Int,
) {
  var rng = random.new(seed)
  for _ in 0..20 {
    var stages = far_apart_stages(digits: 15, edit rng)
    stage = stages.pop() else continue
    for kind in kinds_of(stage, blocking: rng.between(1, 100) * Int(10).pow(rng.below(14))) {
      for higher in [with_near_misses(kind, stages, edit rng), with_any_jitter(stages, edit rng)] {
        longer = bound(kind, higher, steps: 10 * max_steps)
        expect search(kind, higher) == Response { time: longer, is_exact: true }
      }
    }
  }
}

// Each of `limits` is asked of the same cycle, in turn.
fn cycle_ends(period: Span, others: [Span], limits: [Int]) -> List<Int?> {
  var cycle = Cycle {}, ends = List<Int?>()
  higher = others.map(other => Demand(other, 1))
  for limit in limits { ends.push(cycle.end_by(Demand(period, 1), higher, limit)) }
  ends
}

test cycle_ends {
  6, [], [0, 1]                                     => [none, 1]
  6, [2, 3, 6], [1]                                 => [1]
  6, [4, 9, 8], [1, 11, 12, 99]                     => [none, none, 12, 12]
  1, [max_ticks, max_ticks - 1], [1 << 40, 1 << 61] => [none, none]
}
