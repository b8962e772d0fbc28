// The bounds that a report gives after an overload, and behind a long backlog.
import server/scenarios
import ../main { expect_output }

test "reports an overload, an unused processor and a chain that never starts" with scenarios {
  input = """
    processor p
    processor spare
    chain flood period 2
      stage s on p cost 3
    chain later period 5 offset 9
      stage s on p cost 1
    """
  stdout = """
    Rounds start for 6 ticks, with seed 1.

    processor  stages    load
    p               2  170.0%  overloaded
    spare           0    0.0%

                                                    |  guarded               |  immediate
    chain  stage  processor  cost  share  priority  |    bound  worst  held  |      bound  worst  bunched
    flood  s      p             3      2         1  |     none      5     0  |       none      5        0
    later  s      p             1      5         2  |     none      -     0  |       none      -        0

                                     |  guarded                           |  immediate
    chain  period  deadline  rounds  |    bound  worst  mean  late  safe  |      bound  worst  mean  late  safe
    flood       2         2       3  |     none      5   4.0     3    no  |       none      5   4.0     3    no
    later       5         5       0  |     none      -     -     0    no  |       none      -     -     0    no

    """
  expect_output("--for 6", input, stdout)
}

test "without guards, an overload spreads to other chains, which isn't giving up" with scenarios {
  input = """
    processor a
    processor b
    processor spare
    chain flood period 10
      stage send on a cost 11
      stage receive on b cost 1
    chain bystander period 20
      stage work on b cost 5
    chain later period 50 offset 40
      stage work on b cost 2
    """
  stdout = """
    Rounds start for 40 ticks, with seed 1.

    processor  stages    load
    a               1  110.0%  overloaded
    b               3   39.0%
    spare           0    0.0%

                                                          |  guarded               |  immediate
    chain      stage    processor  cost  share  priority  |    bound  worst  held  |      bound  worst  bunched
    flood      send     a            11      9         1  |     none     14     0  |       none     14        0
    flood      receive  b             1      1         1  |     none     15     0  |       none     15        0
    bystander  work     b             5     20         2  |        6      6     0  |       none      6        0
    later      work     b             2     50         3  |        8      -     0  |       none      -        0

                                         |  guarded                           |  immediate
    chain      period  deadline  rounds  |    bound  worst  mean  late  safe  |      bound  worst  mean  late  safe
    flood          10        10       4  |     none     15  13.5     4    no  |       none     15  13.5     4    no
    bystander      20        20       2  |        6      6   5.5     0   yes  |       none      6   5.5     0    no
    later          50        50       0  |        8      -     -     0   yes  |       none      -     -     0    no

    """
  expect_output("--for 40", input, stdout)
}

test "a quick stage waits for just one round of two long ones, at 82% load" with scenarios {
  input = """
    processor p
    chain scan period 10000000
      stage s on p cost 8000000
    chain map period 100000000 deadline 15000000
      stage s on p cost 1996000
    chain log period 5000 deadline 20000000
      stage s on p cost 1
    """
  stdout = """
    Rounds start for 1 ticks, with seed 1.

    processor  stages   load
    p               3  82.1%

                                                          |  guarded                 |  immediate
    chain  stage  processor     cost     share  priority  |    bound    worst  held  |      bound    worst  bunched
    scan   s      p          8000000  10000000         1  |  8000000  8000000     0  |    8000000  8000000        0
    map    s      p          1996000  15000000         2  |  9996000  9996000     0  |    9996000  9996000        0
    log    s      p                1  20000000         3  |  9996001  9996001     0  |    9996001  9996001        0

                                        |  guarded                                  |  immediate
    chain     period  deadline  rounds  |    bound    worst       mean  late  safe  |      bound    worst       mean  late  safe
    scan    10000000  10000000       1  |  8000000  8000000  8000000.0     0   yes  |    8000000  8000000  8000000.0     0   yes
    map    100000000  15000000       1  |  9996000  9996000  9996000.0     0   yes  |    9996000  9996000  9996000.0     0   yes
    log         5000  20000000       1  |  9996001  9996001  9996001.0     0   yes  |    9996001  9996001  9996001.0     0   yes

    """
  expect_output("--for 1", input, stdout)
}

test "a quick stage waits for just one round of two long ones, at 55% load" with scenarios {
  input = """
    processor p
    chain scan period 20000000
      stage s on p cost 10000000
    chain map period 200000000 deadline 20000000
      stage s on p cost 9996000
    chain log period 5000 deadline 30000000
      stage s on p cost 1
    """
  stdout = """
    Rounds start for 1 ticks, with seed 1.

    processor  stages   load
    p               3  55.1%

                                                           |   guarded                  |  immediate
    chain  stage  processor      cost     share  priority  |     bound     worst  held  |      bound     worst  bunched
    scan   s      p          10000000  20000000         1  |  10000000  10000000     0  |   10000000  10000000        0
    map    s      p           9996000  20000000         2  |  19996000  19996000     0  |   19996000  19996000        0
    log    s      p                 1  30000000         3  |  19996001  19996001     0  |   19996001  19996001        0

                                        |   guarded                                    |  immediate
    chain     period  deadline  rounds  |     bound     worst        mean  late  safe  |      bound     worst        mean  late  safe
    scan    20000000  20000000       1  |  10000000  10000000  10000000.0     0   yes  |   10000000  10000000  10000000.0     0   yes
    map    200000000  20000000       1  |  19996000  19996000  19996000.0     0   yes  |   19996000  19996000  19996000.0     0   yes
    log         5000  30000000       1  |  19996001  19996001  19996001.0     0   yes  |   19996001  19996001  19996001.0     0   yes

    """
  expect_output("--for 1", input, stdout)
}

test "a quick stage below long ones and a lock gets its true bound" with scenarios {
  input = """
    processor p
    lock l on p
    chain a period 60000000 deadline 1000000000
      stage s on p cost 10899296
    chain b period 6000 deadline 1000000001
      stage s on p cost 245
    chain c period 3000000 deadline 1000000002
      stage s on p cost 2144765 uses l for 2013788
    chain d period 500 deadline 1000000003
      stage s on p cost 1 uses l for 1
    chain e period 2000 deadline 1000000004
      stage s on p cost 1
    """
  stdout = """
    Rounds start for 1 ticks, with seed 1.

    processor  stages   load
    p               5  94.0%

                                                                       |   guarded                  |  immediate
    chain  stage  processor      cost       share  priority  blocking  |     bound     worst  held  |      bound     worst  bunched
    a      s      p          10899296  1000000000         1         0  |  10899296  10899296     0  |   10899296  10899296        0
    b      s      p               245  1000000001         2         0  |  10899541  10899541     0  |   10899541  10899541        0
    c      s      p           2144765  1000000002         3         0  |  13599476  13044306     0  |   13599476  13044306        0
    d      s      p                 1  1000000003         4         0  |  44904597  13044307     0  |   44904597  13044307        0
    e      s      p                 1  1000000004         5         0  |  44998269  13044308     0  |   44998269  13044308        0

                                         |   guarded                                    |  immediate
    chain    period    deadline  rounds  |     bound     worst        mean  late  safe  |      bound     worst        mean  late  safe
    a      60000000  1000000000       1  |  10899296  10899296  10899296.0     0   yes  |   10899296  10899296  10899296.0     0   yes
    b          6000  1000000001       1  |  10899541  10899541  10899541.0     0   yes  |   10899541  10899541  10899541.0     0   yes
    c       3000000  1000000002       1  |  13599476  13044306  13044306.0     0   yes  |   13599476  13044306  13044306.0     0   yes
    d           500  1000000003       1  |  44904597  13044307  13044307.0     0   yes  |   44904597  13044307  13044307.0     0   yes
    e          2000  1000000004       1  |  44998269  13044308  13044308.0     0   yes  |   44998269  13044308  13044308.0     0   yes

    """
  expect_output("--for 1", input, stdout)
}
