#!/bin/sh
# Checks the output and exit codes of the built program, $PROGRAM.
set -eu

test "$("$PROGRAM" 10 22 -d 8)" = "14.13472514
21.02203963"

code=0
"$PROGRAM" 14 15 --max-bits 60 > out || code=$?
test "$code" = 1
grep -q 'undecided at 14.1347' out

code=0
"$PROGRAM" 20 10 2> err || code=$?
test "$code" = 2
grep -q 'FROM is above TO' err

if [ -w /dev/full ]; then
  code=0
  "$PROGRAM" 14 15 > /dev/full 2> err || code=$?
  test "$code" = 3
  grep -q 'the output is incomplete' err

  # Lost output outranks running out.
  code=0
  "$PROGRAM" 30 --before 5 > /dev/full 2> err || code=$?
  test "$code" = 3
fi
