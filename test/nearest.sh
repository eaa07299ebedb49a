#!/bin/sh
# Asks the built program for zeros by how many, at real sizes.
set -eu

# Asking by how many gives the tables of large.sh and of a range, through many rounds, and going either way.
test "$("$PROGRAM" 0 --after 10142 | cksum)" = "1190651395 364434"
test "$("$PROGRAM" 237 --before 100 -d 1000 | cksum)" = "1383195534 100471"
"$PROGRAM" 0 60000 -d 12 > range
"$PROGRAM" 50000 --before 63519 --after "$(($(wc -l < range) - 63519))" -d 12 | cmp - range
"$PROGRAM" 0 1000 -d 60 > range
"$PROGRAM" 1000 --before 649 -d 60 | cmp - range

# Zero number 100,000, and number 10,000 to many places, which the skipped ones aren't taken to.
test "$("$PROGRAM" 0 --skip 99999 --after 1 -d 9)" = 74920.827498994
test "$(timeout 10 "$PROGRAM" 0 --skip 9999 --after 1 -d 1000)" = "$("$PROGRAM" 9877 9878 -d 1000)"

# The greatest counts. Lines above T come as the scan goes, and a side stops at the greatest height.
test "$(timeout 60 "$PROGRAM" 0 --after 1000000000 -d 3 | head -n 1)" = 14.134
code=0
"$PROGRAM" 99999999 --after 1000000000 --skip 2 -d 8 > out 2> err || code=$?
test "$code" = 4
test "$(cat out)" = 99999999.93015744
grep -q 'fewer than asked for' err
grep -q 'Found 1 zero from 99999999.6 to 100000000\.' err

code=0
"$PROGRAM" 99999999 --after 5 -d 8 > out 2> err || code=$?
test "$code" = 4
test "$(cat out)" = "99999999.31754384
99999999.58976497
99999999.93015744"
grep -q 'fewer than asked for' err

# A very fine step only goes as far as it has to.
test "$(timeout 60 "$PROGRAM" 14.1348 --before 1 --step 0.000000001 -d 5)" = 14.13472
