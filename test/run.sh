#!/bin/sh
# Tests the built program, $PROGRAM. It runs in an empty folder.
set -e

printf 'processor p\nchain c period 5\nstage s on p cost 2\n' > one.chains
"$PROGRAM" one.chains > from_file
cat one.chains | "$PROGRAM" > from_pipe
test -s from_file
cmp from_file from_pipe

code=0
"$PROGRAM" missing 2> err || code=$?
test "$code" = 2
grep -q 'no such file or folder' err
