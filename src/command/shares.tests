// What follows from a share that's given by hand.
import server/scenarios { run_command }
import ../gate { Policy }
import ../main { expect_output, with_tool }
import ../printed { chain_rows }

const by_hand: Str = embed "../../examples/by_hand.chains"

test "the README's share turns a chain that isn't safe into one that is" with scenarios {
  safe = "{each(Policy.all).name} safe"
  with_tool(() => {
    before = chain_rows(run_command("", input: by_hand.replace(" share 35", "")).stdout)
    expect before.map(row => row.text(safe)) == ["yes", "no"]
    after = chain_rows(run_command("", input: by_hand).stdout)
    expect after.map(row => row.text(safe)) == ["yes", "yes"]
  })
}

test "a given share puts a stage below another, and the rest of its chain gets what's left"
    with scenarios {
  input = """
    processor sensors
    processor drives
    chain sway period 40 deadline 45
      stage sense on sensors cost 6
      stage drive on drives cost 12 share 35
    chain trolley period 50 deadline 31
      stage servo on drives cost 20
    """
  stdout = """
    Rounds start for 200 ticks, with seed 1.

    processor  stages   load
    sensors         1  15.0%
    drives          2  70.0%

                                                      |  guarded               |  immediate
    chain    stage  processor  cost  share  priority  |    bound  worst  held  |      bound  worst  bunched
    sway     sense  sensors       6     10         1  |        6      6     0  |          6      6        0
    sway     drive  drives       12     35         2  |       38     38     0  |         38     38        0
    trolley  servo  drives       20     31         1  |       20     20     0  |         20     20        0

                                       |  guarded                           |  immediate
    chain    period  deadline  rounds  |    bound  worst  mean  late  safe  |      bound  worst  mean  late  safe
    sway         40        45       5  |       38     38  25.6     0   yes  |         38     38  25.6     0   yes
    trolley      50        31       4  |       20     20  20.0     0   yes  |         20     20  20.0     0   yes

    """
  expect_output("--for 200", input, stdout)
}

test "of two equal shares the earlier wins, whether it was given or not" with scenarios {
  input = """
    processor sensors
    processor planner
    processor drives
    chain log period 30 deadline 17
      stage read on sensors cost 2
    chain sway period 60 deadline 45
      stage sense on sensors cost 3
      stage plan on planner cost 9 share 5
      stage drive on drives cost 4
    chain route period 20 deadline 5
      stage pick on planner cost 1
    """
  stdout = """
    Rounds start for 120 ticks, with seed 1.

    processor  stages   load
    sensors         2  11.7%
    planner         2  20.0%
    drives          1   6.7%

                                                    |  guarded               |  immediate
    chain  stage  processor  cost  share  priority  |    bound  worst  held  |      bound  worst  bunched
    log    read   sensors       2     17         1  |        2      2     0  |          2      2        0
    sway   sense  sensors       3     17         2  |        5      5     0  |          5      5        0
    sway   plan   planner       9      5         1  |       14     14     0  |         14     14        0
    sway   drive  drives        4     23         1  |       18     18     0  |         18     18        0
    route  pick   planner       1      5         2  |       10      1     0  |         10      1        0

                                     |  guarded                           |  immediate
    chain  period  deadline  rounds  |    bound  worst  mean  late  safe  |      bound  worst  mean  late  safe
    log        30        17       4  |        2      2   2.0     0   yes  |          2      2   2.0     0   yes
    sway       60        45       2  |       18     18  18.0     0   yes  |         18     18  18.0     0   yes
    route      20         5       6  |       10      1   1.0     0    no  |         10      1   1.0     0    no

    """
  expect_output("--for 120", input, stdout)
}

test "every stage can be given a share, even one that's less than its cost" with scenarios {
  input = """
    processor sensors
    processor drives
    chain collision period 50 deadline 40
      stage scan on sensors cost 20 share 8
      stage brake on drives cost 4 share 32
    chain sway period 25
      stage sense on sensors cost 3
      stage drive on drives cost 3
    """
  stdout = """
    Rounds start for 100 ticks, with seed 1.

    processor  stages   load
    sensors         2  52.0%
    drives          2  20.0%

                                                        |  guarded               |  immediate
    chain      stage  processor  cost  share  priority  |    bound  worst  held  |      bound  worst  bunched
    collision  scan   sensors      20      8         1  |       20     20     0  |         20     20        0
    collision  brake  drives        4     32         2  |       27     27     0  |         30     27        0
    sway       sense  sensors       3     12         2  |       23     23     0  |         23     23        0
    sway       drive  drives        3     13         1  |       26     26     0  |         26     26        0

                                         |  guarded                           |  immediate
    chain      period  deadline  rounds  |    bound  worst  mean  late  safe  |      bound  worst  mean  late  safe
    collision      50        40       2  |       27     27  27.0     0   yes  |         30     27  27.0     0   yes
    sway           25        25       4  |       26     26  16.0     2    no  |         26     26  16.0     2    no

    """
  expect_output("--for 100", input, stdout)
}

test "ceilings and blocking follow from given shares" with scenarios {
  input = """
    processor sensors
    processor drives
    lock setpoint on drives
    chain collision period 100 deadline 60
      stage scan on sensors cost 10
      stage brake on drives cost 4 uses setpoint for 1 share 40
    chain trolley period 50 deadline 30
      stage servo on drives cost 8
    chain sway period 100 deadline 90 offset 7
      stage sense on sensors cost 5
      stage drive on drives cost 12 share 70 uses setpoint for 6
    """
  stdout = """
    Rounds start for 200 ticks, with seed 1.

    processor  stages   load
    sensors         2  15.0%
    drives          3  32.0%

                                                                  |  guarded               |  immediate
    chain      stage  processor  cost  share  priority  blocking  |    bound  worst  held  |      bound  worst  bunched
    collision  scan   sensors      10     20         1         0  |       10     10     0  |         10     10        0
    collision  brake  drives        4     40         2         5  |       27     14     0  |         27     14        0
    trolley    servo  drives        8     30         1         0  |        8      8     0  |          8      8        0
    sway       sense  sensors       5     20         2         0  |       15      8     0  |         15      8        0
    sway       drive  drives       12     70         3         0  |       39     20     0  |         39     20        0

                                         |  guarded                           |  immediate
    chain      period  deadline  rounds  |    bound  worst  mean  late  safe  |      bound  worst  mean  late  safe
    collision     100        60       2  |       27     14  14.0     0   yes  |         27     14  14.0     0   yes
    trolley        50        30       4  |        8      8   8.0     0   yes  |          8      8   8.0     0   yes
    sway          100        90       2  |       39     20  20.0     0   yes  |         39     20  20.0     0   yes

    """
  expect_output("--for 200", input, stdout)
}

test "a given share decides which message a bus takes" with scenarios {
  input = """
    processor sensors
    bus can
    chain log period 100
      stage send on can cost 12
    chain sway period 100 deadline 40 offset 1
      stage sense on sensors cost 2
      stage send on can cost 6 share 10
    chain trolley period 100 deadline 20 offset 2
      stage send on can cost 3
    """
  stdout = """
    0 can arrive log send 1
    0 can release log send 1
    0 can run log send 1
    1 sensors arrive sway sense 1
    1 sensors release sway sense 1
    1 sensors run sway sense 1
    2 can arrive trolley send 1
    2 can release trolley send 1
    3 sensors finish sway sense 1
    3 sensors idle
    3 can arrive sway send 1
    3 can release sway send 1
    12 can finish log send 1
    12 can run sway send 1
    18 can finish sway send 1
    18 can run trolley send 1
    21 can finish trolley send 1
    21 can idle

    """
  expect_output("--for 100 --trace guarded", input, stdout)
}
