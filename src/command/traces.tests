// The events that `--trace` lists, and their order.
import server/scenarios { run_command }
import ../main { expect_output, with_tool }
import ../printed { chain_rows }

// The second round of `receive` arrives 4 ticks after the first, while `victim` keeps b busy.
const early_handoff = """
  processor a
  processor b
  chain noise period 4 deadline 2
    stage work on a cost 2
  chain relay period 6
    stage send on a cost 2
    stage receive on b cost 2
  chain victim period 20 offset 4
    stage work on b cost 7
  """

fn trace_of_b(policy: Str) -> List<Text> {
  output = run_command("bunching --for 10 --trace {policy}").stdout
  output.lines().filter(line => line.contains(" b ")).map(line => "{line}")
}

test "a trace shows a handoff being held until its processor is idle" with scenarios {
  with_tool(() => {
    expect trace_of_b("guarded") == [
      "4 b arrive relay receive 1",
      "4 b arrive victim work 1",
      "4 b release victim work 1",
      "4 b release relay receive 1",
      "4 b run relay receive 1",
      "6 b finish relay receive 1",
      "6 b run victim work 1",
      "8 b arrive relay receive 2",
      "9 b finish victim work 1",
      "9 b idle",
      "9 b release relay receive 2",
      "9 b run relay receive 2",
      "11 b finish relay receive 2",
      "11 b idle",
    ]
    expect trace_of_b("immediate").has("8 b bunch relay receive 2")
  })
}

test "with guards, an early handoff is held until its guard passes" with scenarios {
  stdout = """
    0 a arrive noise work 1
    0 a arrive relay send 1
    0 a release relay send 1
    0 a release noise work 1
    0 a run noise work 1
    2 a finish noise work 1
    2 a run relay send 1
    4 a finish relay send 1
    4 a idle
    4 b arrive relay receive 1
    4 a arrive noise work 2
    4 b arrive victim work 1
    4 b release victim work 1
    4 b release relay receive 1
    4 b run relay receive 1
    4 a release noise work 2
    4 a run noise work 2
    6 a finish noise work 2
    6 a idle
    6 b finish relay receive 1
    6 a arrive relay send 2
    6 b run victim work 1
    6 a release relay send 2
    6 a run relay send 2
    8 a finish relay send 2
    8 a idle
    8 b arrive relay receive 2
    8 a arrive noise work 3
    8 a release noise work 3
    8 a run noise work 3
    10 a finish noise work 3
    10 a idle
    10 b release relay receive 2
    10 b run relay receive 2
    12 b finish relay receive 2
    12 b run victim work 1
    15 b finish victim work 1
    15 b idle

    """
  expect_output("--for 10 --trace guarded", early_handoff, stdout)
}

test "without guards, an early handoff is bunched, and preempts at once" with scenarios {
  stdout = """
    0 a arrive noise work 1
    0 a arrive relay send 1
    0 a release relay send 1
    0 a release noise work 1
    0 a run noise work 1
    2 a finish noise work 1
    2 a run relay send 1
    4 a finish relay send 1
    4 a idle
    4 b arrive relay receive 1
    4 a arrive noise work 2
    4 b arrive victim work 1
    4 b release victim work 1
    4 b release relay receive 1
    4 b run relay receive 1
    4 a release noise work 2
    4 a run noise work 2
    6 a finish noise work 2
    6 a idle
    6 b finish relay receive 1
    6 a arrive relay send 2
    6 b run victim work 1
    6 a release relay send 2
    6 a run relay send 2
    8 a finish relay send 2
    8 a idle
    8 b arrive relay receive 2
    8 a arrive noise work 3
    8 b bunch relay receive 2
    8 b run relay receive 2
    8 a release noise work 3
    8 a run noise work 3
    10 a finish noise work 3
    10 a idle
    10 b finish relay receive 2
    10 b run victim work 1
    15 b finish victim work 1
    15 b idle

    """
  expect_output("--for 10 --trace immediate", early_handoff, stdout)
}

test "a trace is the run that's reported, for the same seed and length" with scenarios {
  input = "processor p\nchain c period 1000\nstage s on p cost 1..1000"
  options = "--for 6000000 --seed {each(1, 2)}"
  with_tool(() => {
    trace = run_command("{options} --trace guarded", input: input).stdout
    delays = trace.lines().filter_map(line => {
      [time, _, "finish", _, _, round] = line.words().list() else return none
      try time.to_int() - 1000 * (try round.to_int() - 1)
    })

    expect delays.size == 6000
    tenths = (delays.sum() + 300) / 600
    rows = chain_rows(run_command(options, input: input).stdout)
    expect rows[0].number("rounds") == 6000
    expect rows[0].text("guarded mean") == "{tenths / 10}.{tenths % 10}"
  })
}
