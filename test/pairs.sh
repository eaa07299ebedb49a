#!/bin/sh
# Asks the built program for two close pairs that are each beside another zero, from hundreds of
# starting points.
set -eu

# Prints those of the zeros that are from one height up to another.
between() { printf '%s\n' $zeros | awk -v from="$1" -v to="$2" 'from <= $1 && $1 < to'; }

for zeros in "442835.615 442835.675 442835.763" "2276676.076 2276676.192 2276676.207"; do
  bottom=$(echo "$zeros" | awk '{ printf "%.3f", $1 - 0.2 }')
  top=$(echo "$zeros" | awk '{ printf "%.3f", $3 + 0.2 }')
  for start in $(seq "$bottom" 0.003 "$top"); do
    test "$("$PROGRAM" "$start" "$top" -d 3 2> err)" = "$(between "$start" "$top")"
    test "$("$PROGRAM" "$bottom" "$start" -d 3 2> err)" = "$(between "$bottom" "$start")"

    below=$(between "$bottom" "$start" | wc -l)
    set --
    if [ "$below" -gt 0 ]; then set -- --before "$below"; fi
    if [ "$below" -lt 3 ]; then set -- "$@" --after "$((3 - below))"; fi
    test "$("$PROGRAM" "$start" "$@" -d 3 2> err)" = "$(between "$bottom" "$top")"
  done
done
