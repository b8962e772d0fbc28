#!/bin/sh
# Tests the built program, $PROGRAM. It runs in an empty folder.
set -e

printf 'processor p\nchain c period 5\nstage s on p cost 2\n' > one.chains
"$PROGRAM" one.chains > from_file
cat one.chains | "$PROGRAM" > from_pipe
test -s from_file
cmp from_file from_pipe

code=0
"$PROGRAM" missing 2> err || code=$?
test "$code" = 2
grep -q 'no such file or folder' err

# Ten million rounds pile up behind an overloaded stage, and all of them finish.
printf 'processor p\nprocessor q\nchain c period 1\nstage a on p cost 1\nstage b on q cost 2\n' |
  "$PROGRAM" --for 10000000 > backlog
grep -Eq '^c +1 +1 +10000000 +\| +none +10000002 ' backlog

# Prints chains of four stages, with periods from 1 to 100 million, that load each processor about
# equally. The arguments are the numbers of processors and chains, and the load.
generate() {
  awk -v processors="$1" -v chains="$2" -v load="$3" 'BEGIN {
    for (p = 0; p < processors; p++) print "processor p" p
    for (c = 0; c < chains; c++) {
      period = int(10 ^ (6 + 2 * c / chains))
      cost = int(period * load * processors / (4 * chains))
      printf "chain c%d period %d deadline %d\n", c, period, 4 * period
      for (s = 0; s < 4; s++)
        printf "stage s%d on p%d cost %d..%d\n", s, (c + s) % processors, cost / 2, cost
    }
  }'
}

# Counts the chains that have a finite guarded bound, and a worst delay within it.
within_bounds() {
  awk '$5 == "|" && $11 == "|" && $6 ~ /^[0-9]+$/ && $7 <= $6 { n++ } END { print n }'
}

# 40,000 stages on 500 processors.
test "$(generate 500 10000 0.8 | "$PROGRAM" | within_bounds)" = 10000

# 4,000 stages on four nearly full processors, where bounds without guards keep growing.
test "$(generate 4 1000 0.98 | "$PROGRAM" | within_bounds)" = 1000

# Makes every odd processor a bus, and has the other stages hold one of their processor's seven
# locks for their best cost.
add_buses_and_locks() {
  awk '$1 == "processor" && $2 ~ /[13579]$/ { print "bus", $2; next }
    $1 == "processor" { print; for (n = 0; n < 7; n++) print "lock", $2 "_" n, "on", $2; next }
    $1 == "stage" && $4 ~ /[02468]$/ { print $0, "uses", $4 "_" NR % 7, "for", int($6); next }
    { print }'
}

# 5,000 messages on one bus, and 5,000 stages with locks on one processor.
test "$(generate 2 2500 0.8 | add_buses_and_locks | "$PROGRAM" | within_bounds)" = 2500

# A chain of 10,000 stages with the longest deadline. Every other stage is given a share, and the
# rest divide what's left.
awk 'BEGIN {
  for (p = 0; p < 100; p++) print "processor p" p
  print "chain c period 1000000 deadline 1000000000000000"
  for (s = 0; s < 10000; s += 2) {
    print "stage given" s, "on p" s % 100, "cost 5 share 120000000000"
    print "stage other" s, "on p" s % 100, "cost 5"
  }
}' | "$PROGRAM" > long_chain
test "$(grep -Ec '^c +given[0-9]+ +p[0-9]+ +5 +120000000000 ' long_chain)" = 5000
test "$(grep -Ec '^c +other[0-9]+ +p[0-9]+ +5 +80000000000 ' long_chain)" = 5000

# On a processor at 90%, 3,000 stages with periods up to 10^15, where long periods are often more
# urgent than short ones. No search gives up.
awk 'BEGIN {
  print "processor p"
  for (c = 0; c < 3000; c++) {
    period = int(10 ^ (6 + 9 * (c * 1117 % 3000) / 3000))
    printf "chain c%d period %.0f deadline %d\n", c, period, c + 1
    printf "stage s on p cost %.0f\n", int(period * 0.9 / 3000)
  }
}' | "$PROGRAM" --for 1 > far_apart
test "$(within_bounds < far_apart)" = 3000
test "$(grep -c 'gave up' far_apart)" = 0
