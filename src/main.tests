// These tests run the real main on a simulated machine.
import server/scenarios { CommandResult, run_command }
import ./samples { bunching }

fn with_tool(scene: fn()) {
  scenarios.run(main, autostart: false, files: [("bunching", bunching)], scene)
}

fn refusal(message: Str) -> CommandResult {
  CommandResult { exit_code: 2, stderr: "guarded: {message}\n" }
}

const bunching_report = """
  Rounds start for 10 ticks, with seed 1.

  processor  stages   load
  a               2  83.4%
  b               2  83.4%

                                                     |  guarded               |  immediate
  chain   stage    processor  cost  share  priority  |    bound  worst  held  |      bound  worst  bunched
  noise   work     a             2      2         1  |        2      2     0  |          2      2        0
  relay   send     a             2      3         2  |        4      4     0  |          4      4        0
  relay   receive  b             2      3         1  |        6      6     1  |          6      6        1
  victim  work     b             3      6         2  |        5      5     0  |          7      7        0

                                    |  guarded                           |  immediate
  chain   period  deadline  rounds  |    bound  worst  mean  late  safe  |      bound  worst  mean  late  safe
  noise        4         2       3  |        2      2   2.0     0   yes  |          2      2   2.0     0   yes
  relay        6         6       2  |        6      6   5.5     0   yes  |          6      6   5.0     0   yes
  victim       6         6       1  |        5      5   5.0     0   yes  |          7      7   7.0     1    no

  """

test "reports on the paper's example, from a file or standard input" with scenarios {
  with_tool(() => {
    expect run_command("bunching --for 10") == CommandResult { stdout: bunching_report }
    expect run_command("--for 10", input: bunching) == CommandResult { stdout: bunching_report }
  })
}

const overload = """
  processor p
  processor spare
  chain flood period 2
    stage s on p cost 3
  chain later period 5 offset 9
    stage s on p cost 1
  """

const overload_report = """
  Rounds start for 6 ticks, with seed 1.

  processor  stages    load
  p               2  170.0%  overloaded
  spare           0    0.0%

                                                  |  guarded               |  immediate
  chain  stage  processor  cost  share  priority  |    bound  worst  held  |      bound  worst  bunched
  flood  s      p             3      2         1  |     none      5     0  |       none      5        0
  later  s      p             1      5         2  |     none      -     0  |       none      -        0

                                   |  guarded                           |  immediate
  chain  period  deadline  rounds  |    bound  worst  mean  late  safe  |      bound  worst  mean  late  safe
  flood       2         2       3  |     none      5   4.0     3    no  |       none      5   4.0     3    no
  later       5         5       0  |     none      -     -     0    no  |       none      -     -     0    no

  """

test "reports an overload, an unused processor and a chain that never starts" with scenarios {
  with_tool(() => {
    expect run_command("--for 6", input: overload) == CommandResult { stdout: overload_report }
  })
}

test "the seed picks the costs" with scenarios {
  input = "processor p\nchain c period 1000\nstage s on p cost 1..1000"
  with_tool(() => {
    tables = [1, 1, 2].map(
      seed => "{run_command("--for 9000 --seed {seed}", input: input).stdout.cut('\n').1 else ""}"
    )
    expect tables[0] == tables[1] and tables[0] != tables[2]
  })
}

fn trace_of_b(policy: Str) -> List<Text> {
  output = run_command("bunching --for 10 --trace {policy}").stdout
  output.lines().filter(line => line.contains(" b ")).map(line => "{line}")
}

test "a trace shows a handoff being held until its processor is idle" with scenarios {
  with_tool(() => {
    expect trace_of_b("guarded") == [
      "4 b arrive relay receive 1",
      "4 b arrive victim work 1",
      "4 b release victim work 1",
      "4 b release relay receive 1",
      "4 b run relay receive 1",
      "6 b finish relay receive 1",
      "6 b run victim work 1",
      "8 b arrive relay receive 2",
      "9 b finish victim work 1",
      "9 b idle",
      "9 b release relay receive 2",
      "9 b run relay receive 2",
      "11 b finish relay receive 2",
      "11 b idle",
    ]
    expect trace_of_b("immediate").has("8 b bunch relay receive 2")
  })
}

test "input that can't be used is refused" with scenarios {
  with_tool(() => {
    expect run_command("x") == refusal("\"x\": no such file or folder")
    expect run_command("", input: "\nchain c") == refusal("line 2: chain c needs a period")
    expect run_command("bunching --for 0").exit_code == 2
    expect run_command("bunching --for {Int.max_value()}")
      == refusal("the run could overflow the 64-bit clock, so shorten --for")
  })
}

test "a trace is the run that's reported, for the same seed and length" with scenarios {
  input = "processor p\nchain c period 1000\nstage s on p cost 1..1000"
  options = "--for 6000000 --seed {each(1, 2)}"
  with_tool(() => {
    trace = run_command("{options} --trace guarded", input: input).stdout
    delays = trace.lines().filter_map(line => {
      [time, _, "finish", _, _, round] = line.words().list() else return none
      try time.to_int() - 1000 * (try round.to_int() - 1)
    })

    expect delays.size == 6000
    tenths = (delays.sum() + 300) / 600
    report = run_command(options, input: input).stdout
    row = report.lines().last()?.words().list() else panic("the report has lines")
    expect row[3] == "6000" and row[7] == "{tenths / 10}.{tenths % 10}"
  })
}

fn expect_output(options: Str, input: Str, stdout: Str) {
  with_tool(() => {
    expect run_command(options, input: input) == CommandResult { stdout }
  })
}

test "a message runs to its end, and then the bus takes the most urgent, even one just released"
    with scenarios {
  input = """
    bus can
    chain stop period 100 deadline 10 offset 6
      stage send on can cost 2
    chain speed period 100 deadline 20 offset 1
      stage send on can cost 3
    chain log period 100
      stage send on can cost 6
    """
  stdout = """
    0 can arrive log send 1
    0 can release log send 1
    0 can run log send 1
    1 can arrive speed send 1
    1 can release speed send 1
    6 can finish log send 1
    6 can arrive stop send 1
    6 can release stop send 1
    6 can run stop send 1
    8 can finish stop send 1
    8 can run speed send 1
    11 can finish speed send 1
    11 can idle

    """
  expect_output("--for 100 --trace guarded", input, stdout)
}

test "a bus's report has its blocking, and a bound that a later round reaches" with scenarios {
  input = """
    bus can
    chain a period 10
      stage send on can cost 4
    chain b period 14 deadline 13
      stage send on can cost 4
    chain c period 14 deadline 13
      stage send on can cost 4
    """
  stdout = """
    Rounds start for 70 ticks, with seed 1.

    processor  stages   load
    can             3  97.2%

                                                              |  guarded               |  immediate
    chain  stage  processor  cost  share  priority  blocking  |    bound  worst  held  |      bound  worst  bunched
    a      send   can           4     10         1         3  |        7      6     0  |          7      6        0
    b      send   can           4     13         2         3  |       11      8     0  |         11      8        0
    c      send   can           4     13         3         0  |       14     14     0  |         14     14        0

                                     |  guarded                           |  immediate
    chain  period  deadline  rounds  |    bound  worst  mean  late  safe  |      bound  worst  mean  late  safe
    a          10        10       7  |        7      6   4.9     0   yes  |          7      6   4.9     0   yes
    b          14        13       5  |       11      8   5.6     0   yes  |         11      8   5.6     0   yes
    c          14        13       5  |       14     14  12.0     1    no  |         14     14  12.0     1    no

    """
  expect_output("--for 70", input, stdout)
}

test "an overloaded message blocks those above it no longer than any other would" with scenarios {
  input = """
    bus can
    chain stop period 10
      stage send on can cost 3
    chain flood period 12
      stage send on can cost 9
    """
  stdout = """
    Rounds start for 60 ticks, with seed 1.

    processor  stages    load
    can             2  105.0%  overloaded

                                                              |  guarded               |  immediate
    chain  stage  processor  cost  share  priority  blocking  |    bound  worst  held  |      bound  worst  bunched
    stop   send   can           3     10         1         8  |       11     11     0  |         11     11        0
    flood  send   can           9     12         2         0  |     none     15     0  |       none     15        0

                                     |  guarded                           |  immediate
    chain  period  deadline  rounds  |    bound  worst  mean  late  safe  |      bound  worst  mean  late  safe
    stop       10        10       6  |       11     11   6.5     1    no  |         11     11   6.5     1    no
    flood      12        12       5  |     none     15  12.6     1    no  |       none     15  12.6     1    no

    """
  expect_output("--for 60", input, stdout)
}
