// Workloads for the other tests.
import random
import ./workload { Chain, Cost, Processor, Stage, Workload }

// The second example in Sun and Liu's paper, with deadlines that give its priorities.
pub const bunching = """
  processor a
  processor b
  chain noise period 4 deadline 2
    stage work on a cost 2
  chain relay period 6
    stage send on a cost 2
    stage receive on b cost 2
  chain victim period 6 offset 4
    stage work on b cost 3
  """

// Makes a few chains, which may visit a processor more than once. Their numbers are small, so that
// events and shares often tie, and their loads go from light to far too heavy.
pub fn small_workload(seed: Int) -> Workload {
  var rng = random.new(seed)
  processor_count = rng.between(1, 4)
  lightness = rng.between(2, 7)
  var chains = List<Chain>()
  for chain_index in 0..rng.between(1, 5) {
    period = rng.between(2, 30)
    var stages = List<Stage>()
    for position in 0..rng.between(1, 4) {
      worst = rng.between(1, period.ceil_div(lightness))
      best = if rng.chance(0.5) { worst } else { rng.between(1, worst) }
      processor = rng.below(processor_count)
      stages.push(Stage { name: "s{position}", processor, cost: Cost { best, worst } })
    }

    deadline = rng.between(1, 3 * period)
    offset = if rng.chance(0.5) { 0 } else { rng.below(40) }
    chains.push(Chain { name: "c{chain_index}", period, deadline, offset, stages })
  }

  Workload {
    processors: List.filled_by(processor_count, index => Processor { name: "p{index}" }),
    chains,
  }
}
