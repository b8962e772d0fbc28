// Lays out the guarded and the immediate outcomes side by side, or one run's events.
import unicode { Align }
import ./blocking { blocking_times }
import ./gate { Time }
import ./load { Load }
import ./machine { Event }
import ./outcome { Findings, Outcome }
import ./plan { Plan }
import ./run_length { is_cut_short }
import ./workload { Workload }

type Row = List<Text>

// What a report's two runs have in common.
pub data Setup {
  duration: Time,
  is_default: Bool,  // the user didn't give the duration
  seed: Int,
}

pub fn report(
  workload: Workload,
  plan: Plan,
  setup: Setup,
  guarded: Findings,
  immediate: Findings,
) -> Text {
  var sections: List<Text> = [
    opening_line(setup) + cut_short_line(plan, setup),
    processor_table(workload, plan),
    stage_table(workload, plan, guarded.outcomes, immediate.outcomes),
    chain_table(workload, plan, guarded.outcomes, immediate.outcomes),
  ]

  doubts = doubt_line("guarded", guarded) + doubt_line("immediate", immediate)
  if not doubts.is_empty() { sections.push(doubts) }
  sections.join("\n")
}

// TIME PROCESSOR ACTION CHAIN STAGE ROUND, with rounds counted from 1.
pub fn trace_line(workload: Workload, plan: Plan, event: Event) -> Text {
  task = plan.tasks[event.task]
  processor = workload.processors[task.processor].name
  if event.action is :idle { return "{event.time} {processor} idle\n" }

  chain = workload.chains[task.chain]
  stage = chain.stages[task.position]
  "{event.time} {processor} {event.action.name} {chain.name} {stage.name} {event.round + 1}\n"
}

fn opening_line(setup: Setup) -> Text {
  "Rounds start for {setup.duration} ticks, with seed {setup.seed}.\n"
}

fn processor_table(workload: Workload, plan: Plan) -> Text {
  var rows: List<Row> = [["processor", "stages", "load"]]
  for processor, indexes in plan.ranked {
    var load = Load()
    for index in indexes {
      load.add(plan.tasks[index].cost.worst, plan.tasks[index].period)
    }

    var row: Row = [workload.processors[processor].name, "{indexes.size}", load.percentage()]
    if load.is_overload() { row.push("overloaded") }
    rows.push(row)
  }

  format(rows, name_columns: 1)
}

fn stage_table(workload: Workload, plan: Plan, guarded: [Outcome], immediate: [Outcome]) -> Text {
  blocking = blocking_times(plan)
  shows_blocking =
    workload.processors.any(processor => processor.is_bus or not processor.locks.is_empty())
  var planned = headings("chain stage processor cost share priority")
  if shows_blocking { planned.push("blocking") }
  var rows: List<Row> = [
    List.filled(planned.size, "") + ["|", "guarded", "", "", "|", "immediate"],
    planned + headings("| bound worst held | bound worst bunched"),
  ]

  for index, task in plan.tasks {
    chain = workload.chains[task.chain]
    var row: Row = [
      chain.name,
      chain.stages[task.position].name,
      workload.processors[task.processor].name,
    ]
    row += ["{task.cost}", "{task.share}", "{task.priority + 1}"]
    if shows_blocking { row.push("{blocking[task.processor][task.priority]}") }
    row += delay_cells(guarded[index]) + ["{guarded[index].held}"]
    row += delay_cells(immediate[index]) + ["{immediate[index].bunched}"]
    rows.push(row)
  }

  format(rows, name_columns: 3)
}

fn chain_table(workload: Workload, plan: Plan, guarded: [Outcome], immediate: [Outcome]) -> Text {
  var rows: List<Row> = [
    ["", "", "", "", "|", "guarded", "", "", "", "", "|", "immediate"],
    headings(
      "chain period deadline rounds | bound worst mean late safe | bound worst mean late safe"
    ),
  ]

  for index, task in plan.tasks {
    if not task.is_last { continue }
    chain = workload.chains[task.chain]
    var row: Row = [chain.name, "{chain.period}", "{chain.deadline}", "{guarded[index].rounds}"]
    row += chain_cells(guarded[index], chain.deadline)
      + chain_cells(immediate[index], chain.deadline)
    rows.push(row)
  }

  format(rows, name_columns: 1)
}

fn cut_short_line(plan: Plan, setup: Setup) -> Text {
  if not (setup.is_default and is_cut_short(plan, setup.duration)) { return "" }
  "The default run was cut short, and may miss late rounds. Set its length with --for.\n"
}

fn doubt_line(policy: Str, findings: Findings) -> Text {
  if not findings.gave_up { return "" }
  "Some {policy} bounds may be too large, since their search gave up.\n"
}

fn delay_cells(outcome: Outcome) -> Row {
  [
    "|",
    if outcome.bound is some(bound) { "{bound}" } else { "none" },
    if outcome.rounds == 0 { "-" } else { "{outcome.worst_delay}" },
  ]
}

fn chain_cells(outcome: Outcome, deadline: Int) -> Row {
  // `safe` is yes just when the bound beside it is within the deadline.
  claim result.size == 6
  claim if outcome.bound is some(bound) {
    result[1] == "{bound}" and result[5] == if bound <= deadline { "yes" } else { "no" }
  } else {
    result[1] == "none" and result[5] == "no"
  }

  is_safe = outcome.bound is some(bound) and bound <= deadline
  delay_cells(outcome) + [mean_delay(outcome), "{outcome.late}", if is_safe { "yes" } else { "no" }]
}

// To the nearest tenth of a tick.
fn mean_delay(outcome: Outcome) -> Text {
  tenths = outcome.total_delay.mul_div(10, outcome.rounds, :half_up) else return "-"
  "{tenths / 10}.{tenths % 10}"
}

fn headings(words: Str) -> Row { words.words().map(word => "{word}") }

// Names go on the left of their columns, and numbers on the right.
fn format(rows: [Row], name_columns: Size) -> Text {
  columns = rows.map(row => row.size).max() else 0
  unicode.format_table(rows, List<Align>.filled_by(columns, at => if at < name_columns {
    :left
  } else {
    :right
  }))
}
