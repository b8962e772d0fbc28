// What was calculated and what was observed for each stage, under one policy.
import ./bounds { Bounds, finish_bounds }
import ./gate { Time }
import ./machine { Run, simulate }
import ./plan { Plan }
import ./workload { Workload }

// A delay runs from the start of a round until this stage finishes it.
pub data Outcome {
  bound: i128?,
  rounds: Int = 0,
  worst_delay: Int = 0,
  total_delay: i128 = 0,
  late: Int = 0,     // rounds whose delay was over the chain's deadline
  held: Int = 0,     // rounds that weren't released when they arrived
  bunched: Int = 0,  // releases that a guard would have held
}

pub data Findings {
  outcomes: List<Outcome>,  // one for each of the plan's tasks
  gave_up: Bool,            // whether the search for their bounds did
}

pub fn measure(workload: Workload, plan: Plan, run: Run) -> Findings {
  // Each task's bound is the one that was calculated for it, under this run's policy.
  claim if succeeds { has_bounds(result, finish_bounds(plan, run.policy)) }

  // No delay is reported beside a bound that it breaks.
  claim if succeeds {
    every outcome in result.outcomes {
      if outcome.bound is some(bound) { outcome.worst_delay <= bound }
    }
  }

  bounds = finish_bounds(plan, run.policy)
  observed = observe(workload, plan, run)
  outcomes = List.filled_by(bounds.by_task.size, index => Outcome {
    ..observed[index],
    bound: bounds.by_task[index],
  })

  if not outcomes.all(outcome => outcome.is_within_bound()) {
    panic("a delay is over its bound, so it was measured wrongly")
  }

  Findings { outcomes, gave_up: bounds.gave_up }
}

// Runs the plan, and returns outcomes that have no bounds yet.
fn observe(workload: Workload, plan: Plan, run: Run) -> List<Outcome> {
  var outcomes = List.filled(plan.tasks.size, Outcome { bound: none })
  var latest_arrivals = List<(Time, Int)>.filled(plan.tasks.size, (0, 0))
  simulate(plan, run, event => {
    edit outcome = outcomes[event.task]
    match event.action {
      :arrive => latest_arrivals[event.task] = (event.time, event.round)
      :release => outcome.held += Int(latest_arrivals[event.task] != (event.time, event.round))
      :bunch => outcome.bunched += 1
      :finish => {
        task = plan.tasks[event.task]
        delay = event.time - (task.offset + event.round * task.period)
        outcome.add_round(delay, workload.chains[task.chain].deadline)
      }
      :run | :lock | :unlock | :idle => {}
    }
  })

  outcomes
}

spec fn has_bounds(findings: Findings, bounds: Bounds) -> Bool {
  findings.gave_up == bounds.gave_up
    and findings.outcomes.size == bounds.by_task.size
    and every index, outcome in findings.outcomes { outcome.bound == bounds.by_task[index] }
}

fn Outcome.is_within_bound(self) -> Bool {
  if @bound is some(bound) { @worst_delay <= bound } else { true }
}

fn Outcome.add_round(edit self, delay: Int, deadline: Int) {
  @rounds += 1
  @worst_delay = max(@worst_delay, delay)
  @total_delay += delay
  @late += Int(delay > deadline)
}
