import ./gate { Policy }
import ./machine { Run }
import ./outcome { measure }
import ./samples

fn safe_cell(bound: i128?, deadline: Int) -> Text { chain_cells(Outcome { bound }, deadline)[5] }

test safe_cell {
  9, 10    => "yes"
  10, 10   => "yes"
  11, 10   => "no"
  none, 10 => "no"
}

// This reads the printed table, so it also sees a cell that's in the wrong row or column.
test "a chain is called safe only by its own bound, and is then never late" (seed: Int) {
  workload = samples.any_workload(seed)
  plan = Plan(workload)
  outcomes =
    Policy.all.map(policy => measure(workload, plan, Run { policy, duration: 200, seed }).outcomes)
  lines = chain_table(workload, plan, outcomes[0], outcomes[1])
  rows = lines.lines()[2..].map(line => headings(line))
  expect rows.size == workload.chains.size

  var last = -1
  for index, chain in workload.chains {
    last += chain.stages.size
    row = rows[index]
    expect row[..3] == [chain.name, "{chain.period}", "{chain.deadline}"]
    for side, column in [5, 11] {
      (bound, late, safe) = (row[column].to_int(), row[column + 3], row[column + 4])
      expect bound.map(ticks => i128(ticks)) == outcomes[side][last].bound
      expect safe == if bound is some(ticks) and ticks <= chain.deadline { "yes" } else { "no" }
      expect safe == "no" or late == "0"
    }
  }
}

test "the table shows each given share, and ranks a smaller share higher" (seed: Int) {
  workload = samples.any_workload(seed)
  plan = Plan(workload)
  outcomes = List.filled(plan.tasks.size, Outcome { bound: none })
  lines = stage_table(workload, plan, outcomes, outcomes)
  rows = lines.lines()[2..].map(line => headings(line))
  (processor, share, priority) = (2, 4, 5)

  var at = 0
  for chain in workload.chains {
    var total = 0
    for stage in chain.stages {
      expect rows[at][..2] == [chain.name, stage.name]
      if stage.share is some(given) { expect rows[at][share] == "{given}" }
      total += number(rows[at][share])
      at += 1
    }

    expect total == chain.deadline
  }

  for i, a in rows {
    for j, b in rows {
      if a[processor] != b[processor] { continue }
      expect (number(a[priority]) < number(b[priority]))
        == ((number(a[share]), i) < (number(b[share]), j))
    }
  }
}

fn number(cell: Str) -> Int { cell.to_int() else panic("the cell is a number") }
