#!/bin/sh
# Times runs that should take about as long as each other. It needs a quiet machine and a minute or two:
#
#     stet build && PROGRAM=tmp/main slow/times.sh
set -eu

milliseconds() {
  start=$(date +%s%N)
  "$PROGRAM" $1 > /dev/null 2>&1
  echo $((($(date +%s%N) - start) / 1000000))
}

# The first run may take at most twice as long as the second.
compare() {
  first=$(milliseconds "$1")
  second=$(milliseconds "$2")
  echo "$first ms against $second ms: $1"
  test "$first" -le $((2 * second))
}

# Fewer places of the same zero.
compare "1000000 --after 1 -d 1000" "1000000 --after 1 -d 1050"
compare "10000000 --after 1 -d 200" "10000000 --after 1 -d 250"
compare "100000000 --before 1 -d 100" "100000000 --before 1 -d 110"

# A close pair and the next two zeros. The last is the closest pair below 12,000,000.
compare "71732.8 71733 -d 3000" "71733 --after 2 -d 3000"
compare "71732.8 71733 -d 10000" "71733 --after 2 -d 10000"
compare "11412127.1 --after 2 -d 500" "11412127.2 --after 2 -d 500"

# A printed bracket and a wide range. A window can't tell the last height from its zero.
near=14.13472514173469379045725198356
compare "${near}2 ${near}3 -d 16000" "14 15 -d 16000"
compare "${near}2 --after 1 -d 8000" "14 15 -d 8000"
compare "10000003.710468014269540113003792455500000899 --after 1 -d 300" "10000003.7 --after 1 -d 300"
