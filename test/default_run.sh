#!/bin/sh
# Default runs that stop at ten million runs of a stage, through the built program, $PROGRAM.
set -e

# survey is late in every round in service, but the run is too short to show that.
"$PROGRAM" > report <<'END'
processor p
chain current period 50
  stage s on p cost 40
chain survey period 3600000000 deadline 900000000
  stage s on p cost 240000000
END
diff report - <<'END'
Rounds start for 499999950 ticks, with seed 1.
The default run was cut short, and may miss late rounds. Set its length with --for.

processor  stages   load
p               2  86.7%

                                                           |     guarded                   |   immediate
chain    stage  processor       cost      share  priority  |       bound      worst  held  |       bound      worst  bunched
current  s      p                 40         50         1  |          40         40     0  |          40         40        0
survey   s      p          240000000  900000000         2  |  1200000000  639999960     0  |  1200000000  639999960        0

                                         |     guarded                                      |   immediate
chain        period   deadline   rounds  |       bound      worst         mean  late  safe  |       bound      worst         mean  late  safe
current          50         50  9999999  |          40         40         40.0     0   yes  |          40         40         40.0     0   yes
survey   3600000000  900000000        1  |  1200000000  639999960  639999960.0     0    no  |  1200000000  639999960  639999960.0     0    no
END

# This run is shortened too, but every chain still gets 1,000 rounds.
"$PROGRAM" > report <<'END'
processor p
processor q
chain fast period 1
  stage s on p cost 1
chain slow period 10000
  stage s on q cost 7
END
diff report - <<'END'
Rounds start for 9999000 ticks, with seed 1.

processor  stages    load
p               1  100.0%
q               1    0.1%

                                                |  guarded               |  immediate
chain  stage  processor  cost  share  priority  |    bound  worst  held  |      bound  worst  bunched
fast   s      p             1      1         1  |        1      1     0  |          1      1        0
slow   s      q             7  10000         1  |        7      7     0  |          7      7        0

                                  |  guarded                           |  immediate
chain  period  deadline   rounds  |    bound  worst  mean  late  safe  |      bound  worst  mean  late  safe
fast        1         1  9999000  |        1      1   1.0     0   yes  |          1      1   1.0     0   yes
slow    10000     10000     1000  |        7      7   7.0     0   yes  |          7      7   7.0     0   yes
END
