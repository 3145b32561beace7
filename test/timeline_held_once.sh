#!/bin/sh
# However long a timeline is, and whatever is printed with it, the program has to hold its text only
# once. So a run may take what it does with --quiet, and the size of its report, and 8 MB to spare.
set -eu
. "$(dirname "$0")/measuring"

# Each line has the ticks and the sources, and then run's options. Each timeline is over 10 MB.
awk '
  function between(low, high) { return low + int(rand() * (high - low + 1)) }
  function maybe(text) { return between(0, 1) ? " " text : "" }
  BEGIN {
    srand(1)
    for (run = 0; run < 6; run++) {
      pause = between(1, 10)
      options = "--pace 1 --max-delay 1 --checkpoint-every " pause " --workers " between(1, 3)
      options = options maybe("--results") maybe("--chaos " between(1, 100))
      options = options maybe("--autoscale 1..3") maybe("--idle " between(1, 50))
      print (pause + 3) * between(110000, 220000), between(1, 3), options
    }
  }' > cases

while read -r ticks sources options; do
  awk -v ticks="$ticks" -v sources="$sources" 'BEGIN {
    for (i = 0; i <= 1000; i++) print "s" (i % sources), "c" (i % 7), int(ticks / 1000) * i
  }' > events
  "$PROGRAM" run events $options > report
  measure events --quiet $options
  fits_in $((peak + $(wc -c < report) / 1024 + 8 * 1024)) events $options
done < cases
