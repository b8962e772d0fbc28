// How a bus or a lock shows in a trace and in a report.
import server/scenarios { run_command }
import ../main { expect_output, with_tool }

test "a message runs to its end, and then the bus takes the most urgent, even one just released"
    with scenarios {
  input = """
    bus can
    chain stop period 100 deadline 10 offset 6
      stage send on can cost 2
    chain speed period 100 deadline 20 offset 1
      stage send on can cost 3
    chain log period 100
      stage send on can cost 6
    """
  stdout = """
    0 can arrive log send 1
    0 can release log send 1
    0 can run log send 1
    1 can arrive speed send 1
    1 can release speed send 1
    6 can finish log send 1
    6 can arrive stop send 1
    6 can release stop send 1
    6 can run stop send 1
    8 can finish stop send 1
    8 can run speed send 1
    11 can finish speed send 1
    11 can idle

    """
  expect_output("--for 100 --trace guarded", input, stdout)
}

test "a bus's report has its blocking, and a bound that a later round reaches" with scenarios {
  input = """
    bus can
    chain a period 10
      stage send on can cost 4
    chain b period 14 deadline 13
      stage send on can cost 4
    chain c period 14 deadline 13
      stage send on can cost 4
    """
  stdout = """
    Rounds start for 70 ticks, with seed 1.

    processor  stages   load
    can             3  97.2%

                                                              |  guarded               |  immediate
    chain  stage  processor  cost  share  priority  blocking  |    bound  worst  held  |      bound  worst  bunched
    a      send   can           4     10         1         3  |        7      6     0  |          7      6        0
    b      send   can           4     13         2         3  |       11      8     0  |         11      8        0
    c      send   can           4     13         3         0  |       14     14     0  |         14     14        0

                                     |  guarded                           |  immediate
    chain  period  deadline  rounds  |    bound  worst  mean  late  safe  |      bound  worst  mean  late  safe
    a          10        10       7  |        7      6   4.9     0   yes  |          7      6   4.9     0   yes
    b          14        13       5  |       11      8   5.6     0   yes  |         11      8   5.6     0   yes
    c          14        13       5  |       14     14  12.0     1    no  |         14     14  12.0     1    no

    """
  expect_output("--for 70", input, stdout)
}

test "an overloaded message blocks those above it no longer than any other would" with scenarios {
  input = """
    bus can
    chain stop period 10
      stage send on can cost 3
    chain flood period 12
      stage send on can cost 9
    """
  stdout = """
    Rounds start for 60 ticks, with seed 1.

    processor  stages    load
    can             2  105.0%  overloaded

                                                              |  guarded               |  immediate
    chain  stage  processor  cost  share  priority  blocking  |    bound  worst  held  |      bound  worst  bunched
    stop   send   can           3     10         1         8  |       11     11     0  |         11     11        0
    flood  send   can           9     12         2         0  |     none     15     0  |       none     15        0

                                     |  guarded                           |  immediate
    chain  period  deadline  rounds  |    bound  worst  mean  late  safe  |      bound  worst  mean  late  safe
    stop       10        10       6  |       11     11   6.5     1    no  |         11     11   6.5     1    no
    flood      12        12       5  |     none     15  12.6     1    no  |       none     15  12.6     1    no

    """
  expect_output("--for 60", input, stdout)
}

test "a holder is preempted only from above its ceiling, and gives way as it unlocks"
    with scenarios {
  input = """
    processor cpu
    lock map on cpu
    lock file on cpu
    chain alarm period 100 deadline 10 offset 3
      stage s on cpu cost 2
    chain steer period 100 deadline 12 offset 2
      stage s on cpu cost 3 uses map for 3
    chain show period 100 deadline 30 offset 1
      stage s on cpu cost 4 uses file for 1
    chain survey period 100 deadline 50
      stage s on cpu cost 9 uses map for 6
    """
  stdout = """
    0 cpu arrive survey s 1
    0 cpu release survey s 1
    0 cpu run survey s 1
    0 cpu lock survey s 1
    1 cpu arrive show s 1
    1 cpu release show s 1
    2 cpu arrive steer s 1
    2 cpu release steer s 1
    3 cpu arrive alarm s 1
    3 cpu release alarm s 1
    3 cpu run alarm s 1
    5 cpu finish alarm s 1
    5 cpu run survey s 1
    8 cpu unlock survey s 1
    8 cpu run steer s 1
    8 cpu lock steer s 1
    11 cpu unlock steer s 1
    11 cpu finish steer s 1
    11 cpu run show s 1
    11 cpu lock show s 1
    12 cpu unlock show s 1
    15 cpu finish show s 1
    15 cpu run survey s 1
    18 cpu finish survey s 1
    18 cpu idle

    """
  expect_output("--for 100 --trace immediate", input, stdout)
}

test "a lock blocks the stages from its ceiling down to its user" with scenarios {
  input = """
    processor cpu
    lock map on cpu
    lock file on cpu
    lock spare on cpu
    chain alarm period 100 deadline 10 offset 3
      stage s on cpu cost 2
    chain steer period 100 deadline 12 offset 2
      stage s on cpu cost 3 uses map for 2
    chain show period 100 deadline 30 offset 1
      stage s on cpu cost 4
    chain survey period 100 deadline 50
      stage s on cpu cost 9 uses map for 6
    chain save period 100 deadline 60 offset 40
      stage s on cpu cost 7 uses map for 4
    chain log period 100 deadline 70 offset 60
      stage s on cpu cost 20 uses file for 15
    """
  stdout = """
    Rounds start for 200 ticks, with seed 1.

    processor  stages   load
    cpu             6  45.0%

                                                               |  guarded               |  immediate
    chain   stage  processor  cost  share  priority  blocking  |    bound  worst  held  |      bound  worst  bunched
    alarm   s      cpu           2     10         1         0  |        2      2     0  |          2      2        0
    steer   s      cpu           3     12         2         5  |       10      9     0  |         10      9        0
    show    s      cpu           4     30         3         5  |       14     14     0  |         14     14        0
    survey  s      cpu           9     50         4         3  |       21     18     0  |         21     18        0
    save    s      cpu           7     60         5         0  |       25      7     0  |         25      7        0
    log     s      cpu          20     70         6         0  |       45     20     0  |         45     20        0

                                      |  guarded                           |  immediate
    chain   period  deadline  rounds  |    bound  worst  mean  late  safe  |      bound  worst  mean  late  safe
    alarm      100        10       2  |        2      2   2.0     0   yes  |          2      2   2.0     0   yes
    steer      100        12       2  |       10      9   9.0     0   yes  |         10      9   9.0     0   yes
    show       100        30       2  |       14     14  14.0     0   yes  |         14     14  14.0     0   yes
    survey     100        50       2  |       21     18  18.0     0   yes  |         21     18  18.0     0   yes
    save       100        60       2  |       25      7   7.0     0   yes  |         25      7   7.0     0   yes
    log        100        70       2  |       45     20  20.0     0   yes  |         45     20  20.0     0   yes

    """
  expect_output("--for 200", input, stdout)
}

test "reports on chains that cross a bus and share a lock" with scenarios {
  input = """
    processor sensors
    bus can
    processor drives
    lock setpoint on drives
    chain collision period 100 deadline 60
      stage scan on sensors cost 30
      stage send on can cost 2
      stage brake on drives cost 4 uses setpoint for 1
    chain sway period 40 deadline 130
      stage sense on sensors cost 16
      stage send on can cost 4
      stage drive on drives cost 14
    chain trolley period 60 deadline 60 offset 7
      stage servo on drives cost 22 uses setpoint for 5
    chain log period 200 offset 29
      stage send on can cost 12
    """
  stdout = """
    Rounds start for 1200 ticks, with seed 1.

    processor  stages   load
    sensors         2  70.0%
    can             3  18.0%
    drives          3  75.7%

                                                                  |  guarded               |  immediate
    chain      stage  processor  cost  share  priority  blocking  |    bound  worst  held  |      bound  worst  bunched
    collision  scan   sensors      30     50         1         0  |       30     30     0  |         30     30        0
    collision  send   can           2      3         1        11  |       43     43     0  |         43     43        0
    collision  brake  drives        4      7         1         4  |       51     47     0  |         51     47        0
    sway       sense  sensors      16     61         2         0  |       46     46     0  |         46     46        0
    sway       send   can           4     15         2        11  |       63     50     0  |         63     50        0
    sway       drive  drives       14     54         2         4  |       85     66     8  |         85     66        8
    trolley    servo  drives       22     60         3         0  |       40     40     0  |         68     54        0
    log        send   can          12    200         3         0  |       18     12     0  |         18     12        0

                                         |  guarded                           |  immediate
    chain      period  deadline  rounds  |    bound  worst  mean  late  safe  |      bound  worst  mean  late  safe
    collision     100        60      12  |       51     47  41.5     0   yes  |         51     47  41.5     0   yes
    sway           40       130      30  |       85     66  45.0     0   yes  |         85     66  43.5     0   yes
    trolley        60        60      20  |       40     40  34.3     0   yes  |         68     54  39.9     0    no
    log           200       200       6  |       18     12  12.0     0   yes  |         18     12  12.0     0   yes

    """
  expect_output("--for 1200", input, stdout)
}

test "even an unused bus or lock brings the blocking column" with scenarios {
  input = "processor p\n{each("bus can", "lock map on p")}\nchain c period 5\nstage s on p cost 2"
  with_tool(() => {
    expect run_command("", input: input).stdout.contains("priority  blocking  |")
  })
}
