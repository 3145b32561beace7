#!/bin/sh
# However the events are read, run and reported, the program has to hold them only once.
#
# An event takes 16 bytes, and with a pace its arrival takes 8 more. A list that has just doubled
# can waste up to half as much again, or a little more, so a run may take 28 bytes for each event,
# or 44 with a pace. The windows are wide, so that the results take next to nothing.
set -eu
. "$(dirname "$0")/measuring"

# Each line has the bytes for an event, then the events and their sources, and then run's arguments.
awk '
  function between(low, high) { return low + int(rand() * (high - low + 1)) }
  function maybe(text) { return between(0, 1) ? " " text : "" }
  BEGIN {
    srand(1)
    for (run = 0; run < 20; run++) {
      options = "--window " between(5000, 50000) " --workers " between(1, 8)
      options = options " --checkpoint-every " between(100, 5000)
      options = options maybe("events") maybe("-q") maybe("--results")
      options = options maybe("--chaos " between(1, 30)) maybe("--loss " between(1, 10))
      options = options maybe("--resize 900=" between(1, 8)) maybe("--crash 700=source-0")
      is_paced = run % 2
      if (is_paced) {
        options = options " --pace " between(1, 20)
        options = options maybe("--autoscale 1..8") maybe("--idle " between(1, 50))
      }

      print (is_paced ? 44 : 28), between(1500000, 2500000), between(1, 8), options
    }
  }' > cases

while read -r bytes count sources options; do
  "$PROGRAM" generate --events "$count" --sources "$sources" > events
  fits_in $((count * bytes / 1024)) $options < events
done < cases
