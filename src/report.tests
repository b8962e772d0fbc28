import ./gate { Policy }
import ./machine { Run }
import ./outcome { measure }
import ./parse { parse }
import ./printed { chain_rows, stage_rows }
import ./samples

fn safe_cell(bound: i128?, deadline: Int) -> Text {
  workload = parse("processor p\nchain c period 20 deadline {deadline}\nstage s on p cost 1")
  outcomes = [Outcome { bound }]
  rows = chain_rows(chain_table(workload, Plan(workload), outcomes, outcomes))
  rows[0].text("{each(Policy.all).name} safe")
}

test safe_cell {
  9, 10    => "yes"
  10, 10   => "yes"
  11, 10   => "no"
  none, 10 => "no"
}

// This reads the printed table, so it also sees a cell that's in the wrong row or column.
test "a chain is called safe only by its own bound, and is then never late" (seed: Int) {
  workload = samples.any_workload(seed)
  plan = Plan(workload)
  outcomes =
    Policy.all.map(policy => measure(workload, plan, Run { policy, duration: 200, seed }).outcomes)
  rows = chain_rows(chain_table(workload, plan, outcomes[0], outcomes[1]))
  expect rows.size == workload.chains.size

  var last = -1
  for index, chain in workload.chains {
    last += chain.stages.size
    row = rows[index]
    expect row.text("chain") == chain.name
    expect row.number("period") == chain.period and row.number("deadline") == chain.deadline
    for side, policy in Policy.all {
      bound = row.optional_number("{policy.name} bound")
      safe = row.text("{policy.name} safe")
      expect bound.map(ticks => i128(ticks)) == outcomes[side][last].bound
      expect safe == if bound is some(ticks) and ticks <= chain.deadline { "yes" } else { "no" }
      expect safe == "no" or row.number("{policy.name} late") == 0
    }
  }
}

test "the table shows each given share, and ranks a smaller share higher" (seed: Int) {
  workload = samples.any_workload(seed)
  plan = Plan(workload)
  outcomes = List.filled(plan.tasks.size, Outcome { bound: none })
  rows = stage_rows(stage_table(workload, plan, outcomes, outcomes))

  var at = 0
  for chain in workload.chains {
    var total = 0
    for stage in chain.stages {
      expect rows[at].text("chain") == chain.name and rows[at].text("stage") == stage.name
      if stage.share is some(given) { expect rows[at].text("share") == "{given}" }
      total += rows[at].number("share")
      at += 1
    }

    expect total == chain.deadline
  }

  for i, a in rows {
    for j, b in rows {
      if a.text("processor") != b.text("processor") { continue }
      expect (a.number("priority") < b.number("priority"))
        == ((a.number("share"), i) < (b.number("share"), j))
    }
  }
}
