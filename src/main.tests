// These tests run the real main on a simulated machine, and cover its input and its seed. The rest
// of its tests are in command/, by subject, and use the helpers here.
import server/scenarios { CommandResult, run_command }
import ./samples { bunching }

const crane: Str = embed "../examples/crane.chains"

pub fn with_tool(scene: fn()) {
  scenarios.run(main, autostart: false, files: [("bunching", bunching)], scene)
}

pub fn expect_output(options: Str, input: Str, stdout: Str) {
  with_tool(() => {
    expect run_command(options, input: input) == CommandResult { stdout }
  })
}

test "reports on the paper's example, from a file or standard input" with scenarios {
  stdout = """
    Rounds start for 10 ticks, with seed 1.

    processor  stages   load
    a               2  83.4%
    b               2  83.4%

                                                       |  guarded               |  immediate
    chain   stage    processor  cost  share  priority  |    bound  worst  held  |      bound  worst  bunched
    noise   work     a             2      2         1  |        2      2     0  |          2      2        0
    relay   send     a             2      3         2  |        4      4     0  |          4      4        0
    relay   receive  b             2      3         1  |        6      6     1  |          6      6        1
    victim  work     b             3      6         2  |        5      5     0  |          7      7        0

                                      |  guarded                           |  immediate
    chain   period  deadline  rounds  |    bound  worst  mean  late  safe  |      bound  worst  mean  late  safe
    noise        4         2       3  |        2      2   2.0     0   yes  |          2      2   2.0     0   yes
    relay        6         6       2  |        6      6   5.5     0   yes  |          6      6   5.0     0   yes
    victim       6         6       1  |        5      5   5.0     0   yes  |          7      7   7.0     1    no

    """
  with_tool(() => {
    expect run_command("bunching --for 10") == CommandResult { stdout }
    expect run_command("--for 10", input: bunching) == CommandResult { stdout }
  })
}

test "a named file may have a byte-order mark, CR LF, tabs and comments" with scenarios {
  hoist = "\u{feff}# a hoist\r\nprocessor a\r\nprocessor b  # the drives\r\n\r\n"
    + "chain lift offset 3 deadline 35 period 20\r\n"
    + "\tstage sense on a cost 4\r\n\tstage drive on b cost 5\r\n"
    + "chain lamp period 7\r\n  stage show on b cost 2"
  stdout = """
    Rounds start for 140 ticks, with seed 5.

    processor  stages   load
    a               1  20.0%
    b               2  53.6%

                                                    |  guarded               |  immediate
    chain  stage  processor  cost  share  priority  |    bound  worst  held  |      bound  worst  bunched
    lift   sense  a             4     15         1  |        4      4     0  |          4      4        0
    lift   drive  b             5     20         2  |       11     11     0  |         11     11        0
    lamp   show   b             2      7         1  |        2      2     0  |          2      2        0

                                     |  guarded                           |  immediate
    chain  period  deadline  rounds  |    bound  worst  mean  late  safe  |      bound  worst  mean  late  safe
    lift       20        35       7  |       11     11  10.6     0   yes  |         11     11  10.6     0   yes
    lamp        7         7      20  |        2      2   2.0     0   yes  |          2      2   2.0     0   yes

    """
  with_tool(() => {
    scenarios.write_file("hoist.chains", hoist)
    expect run_command("hoist.chains --for 140 --seed 5") == CommandResult { stdout }
  })
}

test "the seed picks the costs" with scenarios {
  input = "processor p\nchain c period 1000\nstage s on p cost 1..1000"
  with_tool(() => {
    tables = [1, 1, 2].map(
      seed => "{run_command("--for 9000 --seed {seed}", input: input).stdout.cut('\n').1 else ""}"
    )
    expect tables[0] == tables[1] and tables[0] != tables[2]
  })
}

test "a seed always draws the same costs for the crane" with scenarios {
  stdout = """
    Rounds start for 6000 ticks, with seed 7.

    processor  stages   load
    sensors         2  70.0%
    planner         2  30.0%
    drives          3  75.7%

                                                          |  guarded               |  immediate
    chain      stage  processor    cost  share  priority  |    bound  worst  held  |      bound  worst  bunched
    collision  scan   sensors     4..30     40         1  |       30     30     0  |         30     30        0
    collision  judge  planner     6..10     14         1  |       40     40     0  |         40     40        0
    collision  brake  drives          4      6         1  |       44     44     0  |         44     44        0
    sway       sense  sensors     8..16     50         2  |       46     44     0  |         46     44        0
    sway       plan   planner         8     25         2  |       64     52     0  |         64     52        0
    sway       drive  drives     12..14     45         2  |       82     66    16  |         82     66       16
    trolley    servo  drives     18..22     50         3  |       40     40     0  |         68     54        0

                                         |  guarded                           |  immediate
    chain      period  deadline  rounds  |    bound  worst  mean  late  safe  |      bound  worst  mean  late  safe
    collision     100        60      60  |       44     44  30.4     0   yes  |         44     44  30.4     0   yes
    sway           40       120     150  |       82     66  38.0     0   yes  |         82     66  37.3     0   yes
    trolley        60        50     100  |       40     40  29.9     0   yes  |         68     54  32.0     1    no

    """
  expect_output("--for 6000 --seed 7", crane, stdout)
}
