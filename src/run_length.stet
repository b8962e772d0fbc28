// Chooses how long rounds start for by default, and judges whether a run is too short or too long.
import ./alarms { off }
import ./gate { Time }
import ./plan { Plan }
import ./workload { max_ticks }

// The run might go past the last time that the clock can show.
pub data TooLong { could_be_shortened: Bool }

const default_rounds = 1000
const default_max_jobs = 10_000_000

// Long enough for every chain to start `default_rounds` rounds. Where the periods are far apart,
// that could take days, so then it's the longest run that's quick and fits the clock.
pub fn default_duration(plan: Plan) -> Time {
  var duration = 1, longest = 1
  for task in plan.tasks {
    longest = max(longest, task.offset + default_rounds * task.period)
  }

  while duration < longest {
    middle = longest - (longest - duration) / 2
    if fits_clock(plan, middle) and is_quick(plan, middle) {
      duration = middle
    } else {
      longest = middle - 1
    }
  }

  duration
}

// Whether some chain gets fewer rounds than a default run is meant to give it.
pub fn is_cut_short(plan: Plan, duration: Time) -> Bool {
  claim result == any task in plan.tasks { task.offset + 999 * task.period >= duration }

  plan.tasks.any(task => task.rounds_before(duration) < default_rounds)
}

fn is_quick(plan: Plan, duration: Time) -> Bool {
  plan.tasks.sum(task => task.rounds_before(duration)) <= default_max_jobs
}

// While any work is left, some processor is busy, since an idle one holds nothing back. So the run
// ends by `duration` plus all of its work, and a guard is set at most a period after that.
pub fn fits_clock(plan: Plan, duration: Time) -> Bool {
  var latest = i128(duration) + max_ticks
  for task in plan.tasks {
    latest += i128(task.rounds_before(duration)) * task.cost.worst
    if latest >= off { return false }
  }

  true
}
