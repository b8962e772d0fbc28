import ./gate { Policy }
import ./machine { Run }
import ./outcome { measure }
import ./samples

fn safe_cell(bound: i128?, deadline: Int) -> Text { chain_cells(Outcome { bound }, deadline)[5] }

test safe_cell {
  9, 10    => "yes"
  10, 10   => "yes"
  11, 10   => "no"
  none, 10 => "no"
}

// This reads the printed table, so it also sees a cell that's in the wrong row or column.
test "a chain is called safe only by its own bound, and is then never late" (seed: Int) {
  workload = samples.any_workload(seed)
  plan = Plan(workload)
  outcomes = Policy.all.map(policy => measure(workload, plan, Run { policy, duration: 200, seed }))
  lines = chain_table(workload, plan, outcomes[0], outcomes[1])
  rows = lines.lines()[2..].map(line => headings(line))
  expect rows.size == workload.chains.size

  var last = -1
  for index, chain in workload.chains {
    last += chain.stages.size
    row = rows[index]
    expect row[..3] == [chain.name, "{chain.period}", "{chain.deadline}"]
    for side, column in [5, 11] {
      (bound, late, safe) = (row[column].to_int(), row[column + 3], row[column + 4])
      expect bound.map(ticks => i128(ticks)) == outcomes[side][last].bound
      expect safe == if bound is some(ticks) and ticks <= chain.deadline { "yes" } else { "no" }
      expect safe == "no" or late == "0"
    }
  }
}
