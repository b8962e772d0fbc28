import random
import ./parse { parse }
import ./samples
import ./workload { Workload }

fn default_for(chains: Str) -> Int { default_duration(Plan(parse("processor p\n{chains}"))) }

test "by default, each chain gets 1,000 rounds, unless that's too slow or overflows the clock" {
  stage = "\nstage s on p cost 1\n"
  expect default_for("chain a period 7 offset 5{stage}chain b period 2{stage}") == 7005
  expect default_for("chain a period 1{stage}chain b period 16000{stage}") == 10_000_000 - 625
  expect default_for("chain a period {max_ticks / 100}\nstage s on p cost {max_ticks}")
    == 10 * max_ticks

  // The clock needs room for 839 rounds of a, 8,384 of b, and a last guard.
  expect default_for(
    "chain a period {max_ticks}{stage}chain b period {max_ticks / 10}\nstage s on p cost {max_ticks}"
  ) == off - 1 - (839 + 8384 * max_ticks + max_ticks)
}

test "a default run that's cut short still reaches a late offset" {
  offset = 100_000_000
  stage = "offset {offset}\nstage s on p cost 1\n"
  expect default_for("chain quick period 2 {stage}chain slow period 30000 {stage}") > offset
}

test "a run is cut short if it stops before some chain's 1,000th round" {
  plan = Plan(parse("processor p\nchain c period 7 offset 5\nstage s on p cost 1"))
  expect is_cut_short(plan, 5) and is_cut_short(plan, 6998) and not is_cut_short(plan, 6999)
}

// How many times stages run, if rounds start before this time.
fn runs_before(workload: Workload, time: Int) -> i128 {
  workload.chains.filter(chain => chain.offset < time).sum(chain => {
    i128((time - 1 - chain.offset) / chain.period + 1) * chain.stages.size
  })
}

test "by default, a chain misses a round only if the run would be too slow with it" (seed: Int) {
  var rng = random.new(seed), workload = samples.small_workload(seed)
  for edit chain in workload.chains {
    chain.period *= Int(10).pow(rng.below(7))
    chain.offset *= Int(10).pow(rng.below(13))
  }

  duration = default_duration(Plan(workload))
  expect runs_before(workload, duration) <= 10_000_000
  for chain in workload.chains {
    for round in [0, 1, 100, 999] {
      start = chain.offset + round * chain.period
      expect start < duration or runs_before(workload, start + 1) > 10_000_000
    }
  }
}
