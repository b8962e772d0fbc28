// Workloads for the other tests.
import random
import ./workload { Chain, Cost, LockUse, Processor, Stage, Workload }

// The second example in Sun and Liu's paper, with deadlines that give its priorities.
pub const bunching = """
  processor a
  processor b
  chain noise period 4 deadline 2
    stage work on a cost 2
  chain relay period 6
    stage send on a cost 2
    stage receive on b cost 2
  chain victim period 6 offset 4
    stage work on b cost 3
  """

// Makes a few chains, which may visit a processor more than once. Their numbers are small, so that
// events and shares often tie, and their loads go from light to far too heavy.
pub fn small_workload(seed: Int) -> Workload {
  var rng = random.new(seed)
  processor_count = rng.between(1, 4)
  lightness = rng.between(2, 7)
  var chains = List<Chain>()
  for chain_index in 0..rng.between(1, 5) {
    period = rng.between(2, 30)
    var stages = List<Stage>()
    for position in 0..rng.between(1, 4) {
      worst = rng.between(1, period.ceil_div(lightness))
      best = if rng.chance(0.5) { worst } else { rng.between(1, worst) }
      processor = rng.below(processor_count)
      stages.push(Stage { name: "s{position}", processor, cost: Cost { best, worst } })
    }

    deadline = rng.between(1, 3 * period)
    offset = if rng.chance(0.5) { 0 } else { rng.below(40) }
    chains.push(Chain { name: "c{chain_index}", period, deadline, offset, stages })
  }

  Workload {
    processors: List.filled_by(processor_count, index => Processor { name: "p{index}" }),
    chains,
  }
}

// Makes some of the processors buses, and has most of the other stages use one of a few locks.
pub fn with_buses_and_locks(take workload: Workload, seed: Int) -> Workload {
  var rng = random.stream(seed, 1)
  for edit processor in workload.processors {
    processor.is_bus = rng.chance(0.3)
    if processor.is_bus { continue }
    processor.locks = List.filled_by(rng.between(1, 3), index => "{processor.name}_{index}")
  }

  for edit chain in workload.chains {
    for edit stage in chain.stages {
      count = workload.processors[stage.processor].locks.size
      if count == 0 or rng.chance(0.25) { continue }
      stage.lock_use = LockUse { lock: rng.below(count), ticks: rng.between(1, stage.cost.worst) }
    }
  }

  workload
}

// Gives about half of the stages a share, which may be all of a chain's, or use up its deadline.
pub fn with_given_shares(take workload: Workload, seed: Int) -> Workload {
  var rng = random.stream(seed, 2)
  for edit chain in workload.chains {
    var left: Int = chain.deadline, others = chain.stages.size
    for edit stage in chain.stages {
      if left == 0 or rng.chance(0.5) { continue }
      others -= 1
      share = if others == 0 { left } else { rng.between(1, left) }
      stage.share = share
      left -= share
    }
  }

  workload
}

// The workload as it is, with buses and locks, and with given shares too. A test runs once for
// each.
pub fn every_kind(workload: Workload, seed: Int) -> Workload {
  blocked = with_buses_and_locks(workload, seed)
  each(workload, blocked, with_given_shares(blocked, seed))
}

pub fn any_workload(seed: Int) -> Workload { every_kind(small_workload(seed), seed) }

// The input that declares this workload.
pub fn text_of(workload: Workload) -> Text {
  var text = ""
  for processor in workload.processors {
    text.add("{if processor.is_bus { "bus" } else { "processor" }} {processor.name}\n")
    for lock in processor.locks { text.add("lock {lock} on {processor.name}\n") }
  }

  for chain in workload.chains {
    text.add("chain {chain.name} period {chain.period}")
    text.add(" deadline {chain.deadline} offset {chain.offset}\n")
    for stage in chain.stages {
      processor = workload.processors[stage.processor]
      text.add("stage {stage.name} on {processor.name} cost {stage.cost}")
      if stage.lock_use is some(use) {
        text.add(" uses {processor.locks[use.lock]} for {use.ticks}")
      }

      if stage.share is some(share) { text.add(" share {share}") }
      text.add("\n")
    }
  }

  text
}
