#!/bin/sh
# Runs the built program on a long range, on many places, and at the greatest height. The expected
# counts and digits were confirmed with mpmath.
set -eu

# This range has Lehmer's close pair in it.
"$PROGRAM" 0 7100 -d 6 --brackets > out
test "$(wc -l < out)" -eq 6814

# Each bracket starts at its digits, is one place wide and is above the last, and the signs alternate.
tr -d '.Z()' < out | awk '
  $1 != $2 || $6 != $2 + 1 || $2 < end || $3 != (NR % 2 ? "<" : ">") { print "wrong: " $0; exit 1 }
  { end = $6 }'

"$PROGRAM" 14 15 -d 3000 > out
test "$(cut -c 954-1003 out)" = 86007125320875093959979666606753783812148919088649
test "$(cut -c 2954- out)" = 09604026568192914365341453743066382894844626661359

"$PROGRAM" 99999999.9 100000000 -d 8 > out
test "$(cat out)" = 99999999.93015744

# Up here the default places take all that a window's error bound allows.
test "$("$PROGRAM" 99999999 100000000)" = "99999999.317543844687773018329853024111
99999999.589764971402121495514294239795
99999999.930157445704375277207360670089"

# Three whole tables. These checksums are of what the plain scan and the ladder print.
test "$("$PROGRAM" 0 10000 | cksum)" = "1190651395 364434"
test "$("$PROGRAM" 0 237 -d 1000 | cksum)" = "1383195534 100471"
test "$("$PROGRAM" 1000000 1000100 | cksum)" = "2807114559 7410"

# Many places at a great height, for a close pair, and from a printed bracket.
test "$("$PROGRAM" 10000000 --after 1 -d 200 | cksum)" = "1100067558 210"
test "$("$PROGRAM" 71732.8 71733 -d 1000 | cksum)" = "1565079715 2014"
near=14.13472514173469379045725198356
test "$("$PROGRAM" ${near}2 ${near}3 -d 2000 | cksum)" = "1357971952 2004"

# A window can't tell these ends from the zero, so tangents give their signs.
near=10000003.710468014269540113003792455500000
test "$("$PROGRAM" ${near}899 ${near}900 -d 60)" = "$("$PROGRAM" 10000003.7 10000003.8 -d 60)"

# A tight limit on precision leaves all the work to the plain scan. The first range takes several
# batches of windows, and in the second a long product takes several passes.
for arguments in "199700 200400 -d 8 --max-bits 230" "14 22 -d 2000 --max-bits 20000"; do
  "$PROGRAM" $arguments --brackets > plain
  "$PROGRAM" ${arguments% --max-bits *} --brackets | cmp - plain
done
