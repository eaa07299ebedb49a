#!/bin/sh
# Asks the built program for short ends, at real sizes.
set -eu

# Only the ends change. Each bracket holds its full one and is above the last, and the signs alternate.
# This range has Lehmer's close pair in it, and takes several batches.
"$PROGRAM" 0 40000 -d 8 -b > full 2> full_summary
"$PROGRAM" 0 40000 -d 8 --end-digits 0 > short 2> short_summary
cmp full_summary short_summary
paste -d ' ' short full | tr -d 'Z()' | awk '
  $1 != $7 || $3 != $9 || $2 > $8 || $6 < $12 || $2 < end { print "wrong: " $0; exit 1 }
  $3 != (NR % 2 ? "<" : ">") { print "wrong: " $0; exit 1 }
  { end = $6 }'

# Asking by how many gives the same lines, but for the two that meet the summary's range.
count=$(wc -l < short)
"$PROGRAM" 40000 --before "$count" -d 8 --end-digits 0 | sed '1d;$d' > nearest
sed '1d;$d' short | cmp - nearest

# The ladder gives the same ends as a chart does.
"$PROGRAM" 199990 200040 -d 20 --end-digits 0 > charted
"$PROGRAM" 199990 200040 -d 20 --end-digits 0 --max-bits 230 | cmp - charted

# Many places, and the greatest height.
"$PROGRAM" 14 15 -d 3000 --end-digits 2999 | tr -d 'Z()' > out
test "$(cut -d ' ' -f 3 out | cut -c 2954-)" = 0960402656819291436534145374306638289484462666135
test "$(cut -d ' ' -f 7 out | cut -c 2954-)" = 0960402656819291436534145374306638289484462666136
test "$("$PROGRAM" 99999999 100000000 -d 8 --end-digits 0)" = \
"99999999.31754384  Z(99999999) < 0 < Z(99999999.4)
99999999.58976497  Z(99999999.5) > 0 > Z(99999999.6)
99999999.93015744  Z(99999999.9) < 0 < Z(100000000)"

# Lines still come as the scan goes.
test "$(timeout 60 "$PROGRAM" 0 100000000 -d 3 --end-digits 1 | head -n 1)" = \
"14.134  Z(14.1) < 0 < Z(14.2)"
