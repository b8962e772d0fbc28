// The lines by which a report says that its run was cut short, or that a search gave up.
import random
import server/scenarios { run_command }
import ../gate { Policy }
import ../main { expect_output, with_tool }
import ../plan { Plan }
import ../printed { chain_rows, stage_rows }
import ../samples { any_workload, text_of }
import ../textbook { plain_bounds }
import ../workload { max_ticks }

const cut_short =
  "The default run was cut short, and may miss late rounds. Set its length with --for."

const guarded_gave_up = "Some guarded bounds may be too large, since their search gave up."
const immediate_gave_up = "Some immediate bounds may be too large, since their search gave up."

fn printed_bounds(report: Str, policy: Policy) -> List<Int?> {
  stage_rows(report).map(row => row.optional_number("{policy.name} bound"))
}

// Ten stages fill the clock in 922 rounds, so this takes little time to run.
test "a default run that's cut short says so on its second line" with scenarios {
  var input = "processor p\nchain c period 1000000000000\n"
  for n in 0..10 { input.add("stage s{n} on p cost {max_ticks}\n") }
  with_tool(() => {
    expect run_command("", input: input).stdout.lines()[..3]
      == ["Rounds start for 922000000000000 ticks, with seed 1.", cut_short, ""]
    expect not run_command("--for 922000000000000", input: input).stdout.contains("cut short")
    expect not run_command("--trace guarded", input: input).stdout.contains("cut short")
  })
}

// The costs are huge, so that it's the clock that cuts these runs short, and they're quick.
test "a default report warns just when it gives some chain fewer than 1,000 rounds" (seed: Int)
    with scenarios {
  var rng = random.new(seed), input = "processor p\n"
  chain_count = rng.between(1, 3)
  for chain in 0..chain_count {
    period = rng.between(1, 4) * 1_000_000_000_000
    offset = rng.below(2) * rng.below(max_ticks)
    input.add("chain c{chain} period {period} offset {offset}\n")
    for stage in 0..rng.between(1, 4) { input.add("stage s{stage} on p cost {max_ticks}\n") }
  }

  with_tool(() => {
    report = run_command("", input: input).stdout
    rounds = chain_rows(report).map(row => row.number("rounds"))
    expect rounds.size == chain_count
    expect report.lines()[1] == if rounds.any(count => count < 1000) { cut_short } else { "" }
  })
}

test "a report ends by saying that a bound which kept growing was given up" with scenarios {
  input = """
    processor p
    chain c period 100
      stage read on p cost 36
      stage plan on p cost 30
      stage write on p cost 24
    """
  stdout = """
    Rounds start for 300 ticks, with seed 1.

    processor  stages   load
    p               3  90.0%

                                                    |  guarded               |  immediate
    chain  stage  processor  cost  share  priority  |    bound  worst  held  |      bound  worst  bunched
    c      read   p            36     40         3  |       90     36     0  |       none     36        0
    c      plan   p            30     33         2  |      144     66     0  |       none     66        0
    c      write  p            24     27         1  |      168     90     0  |       none     90        0

                                     |  guarded                           |  immediate
    chain  period  deadline  rounds  |    bound  worst  mean  late  safe  |      bound  worst  mean  late  safe
    c         100       100       3  |      168     90  90.0     0    no  |       none     90  90.0     0    no

    Some immediate bounds may be too large, since their search gave up.

    """
  expect_output("--for 300", input, stdout)
}

test "a bound that's loose but settled brings no warning" with scenarios {
  input = """
    processor p
    chain c period 100
      stage read on p cost 30
      stage plan on p cost 25
      stage write on p cost 20
    """
  stdout = """
    Rounds start for 300 ticks, with seed 1.

    processor  stages   load
    p               3  75.0%

                                                    |  guarded               |  immediate
    chain  stage  processor  cost  share  priority  |    bound  worst  held  |      bound  worst  bunched
    c      read   p            30     40         3  |       75     30     0  |        565     30        0
    c      plan   p            25     33         2  |      120     55     0  |        790     55        0
    c      write  p            20     27         1  |      140     75     0  |        810     75        0

                                     |  guarded                           |  immediate
    chain  period  deadline  rounds  |    bound  worst  mean  late  safe  |      bound  worst  mean  late  safe
    c         100       100       3  |      140     75  75.0     0    no  |        810     75  75.0     0    no

    """
  expect_output("--for 300", input, stdout)
}

test "a bound that would settle after too many raises is said to be given up" with scenarios {
  // A longer search settles at 276187.
  slow_to_settle = """
    processor p
    chain c period 779
      stage read on p cost 251
      stage plan on p cost 239
      stage write on p cost 133

    """
  with_tool(() => {
    report = run_command("--for 1", input: slow_to_settle).stdout
    expect report.ends_with(" no\n\n{immediate_gave_up}\n")
    expect not run_command("--for 1 --trace immediate", input: slow_to_settle).stdout
      .contains("gave")
  })
}

test "a nearly full processor's search goes on to its end" with scenarios {
  nearly_full = """
    processor p
    chain a period 264615 deadline 1
      stage s on p cost 54041
    chain b period 690561 deadline 2
      stage s on p cost 137624
    chain c period 339209 deadline 3
      stage s on p cost 49783
    chain d period 135854 deadline 4
      stage s on p cost 31324
    chain e period 129601 deadline 5
      stage s on p cost 19228
    chain f period 104163 deadline 5000000
      stage s on p cost 7370

    """
  with_tool(() => {
    report = run_command("--for 1", input: nearly_full).stdout
    for policy in Policy.all { expect printed_bounds(report, policy).last() == 1_601_656 }
    expect not report.contains("gave up")
  })
}

// The processor stays busy for a billion rounds.
test "bounds from the looser formula are said to be given up, and are still safe" with scenarios {
  input = """
    processor p
    chain a period 2000000012
      stage s on p cost 1000000006
    chain b period 2000000014 deadline 5000000000
      stage s on p cost 1000000007
    """
  stdout = """
    Rounds start for 1 ticks, with seed 1.

    processor  stages    load
    p               2  100.0%

                                                               |     guarded                    |   immediate
    chain  stage  processor        cost       share  priority  |       bound       worst  held  |       bound       worst  bunched
    a      s      p          1000000006  2000000012         1  |  1000000006  1000000006     0  |  1000000006  1000000006        0
    b      s      p          1000000007  5000000000         2  |  4000000026  2000000013     0  |  4000000026  2000000013        0

                                           |     guarded                                        |   immediate
    chain      period    deadline  rounds  |       bound       worst          mean  late  safe  |       bound       worst          mean  late  safe
    a      2000000012  2000000012       1  |  1000000006  1000000006  1000000006.0     0   yes  |  1000000006  1000000006  1000000006.0     0   yes
    b      2000000014  5000000000       1  |  4000000026  2000000013  2000000013.0     0   yes  |  4000000026  2000000013  2000000013.0     0   yes

    Some guarded bounds may be too large, since their search gave up.
    Some immediate bounds may be too large, since their search gave up.

    """
  expect_output("--for 1", input, stdout)
}

test "the bounds are those of a search with no limit, unless the report says otherwise" (seed: Int)
    with scenarios {
  workload = any_workload(seed)
  plan = Plan(workload)
  with_tool(() => {
    report = run_command("--for 1", input: text_of(workload)).stdout
    for (policy, warning) in [
      (Policy.guarded, guarded_gave_up),
      (Policy.immediate, immediate_gave_up),
    ] {
      if report.contains(warning) {
        // It's no false alarm, since a search that's this short reaches none of the limits.
        expect plain_bounds(plan, policy, most_ticks: 300, most_rounds: 300) is none
      } else {
        printed = printed_bounds(report, policy)
        largest = printed.map(bound => bound else 0).max() else 0
        expect plain_bounds(plan, policy, most_ticks: largest) == printed
      }
    }
  })
}
