// What was calculated and what was observed for each stage, under one policy.
import ./bounds { finish_bounds }
import ./gate { Time }
import ./machine { Run, simulate }
import ./plan { Plan }
import ./workload { Workload }

// A delay runs from the start of a round until this stage finishes it.
pub data Outcome {
  bound: i128?,
  rounds: Int = 0,
  worst_delay: Int = 0,
  total_delay: i128 = 0,
  late: Int = 0,     // rounds whose delay was over the chain's deadline
  held: Int = 0,     // rounds that weren't released when they arrived
  bunched: Int = 0,  // releases that a guard would have held
}

// Returns an outcome for each of the plan's tasks.
pub fn measure(workload: Workload, plan: Plan, run: Run) -> List<Outcome> {
  // No delay is reported beside a bound that it breaks.
  claim if succeeds { result.all(outcome => outcome.is_within_bound()) }

  var outcomes = finish_bounds(plan, run.policy).map(bound => Outcome { bound })
  var latest_arrivals = List<(Time, Int)>.filled(plan.tasks.size, (0, 0))
  simulate(plan, run, event => {
    edit outcome = outcomes[event.task]
    match event.action {
      :arrive => latest_arrivals[event.task] = (event.time, event.round)
      :release => outcome.held += Int(latest_arrivals[event.task] != (event.time, event.round))
      :bunch => outcome.bunched += 1
      :finish => {
        task = plan.tasks[event.task]
        delay = event.time - (task.offset + event.round * task.period)
        outcome.add_round(delay, workload.chains[task.chain].deadline)
      }
      :run | :idle => {}
    }
  })

  if not outcomes.all(outcome => outcome.is_within_bound()) {
    panic("a delay is over its bound, so the analysis or the kernel has a bug")
  }

  outcomes
}

fn Outcome.is_within_bound(self) -> Bool {
  if @bound is some(bound) { @worst_delay <= bound } else { true }
}

fn Outcome.add_round(edit self, delay: Int, deadline: Int) {
  @rounds += 1
  @worst_delay = max(@worst_delay, delay)
  @total_delay += delay
  @late += Int(delay > deadline)
}
