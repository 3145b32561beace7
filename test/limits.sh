#!/bin/sh
# Runs the built program with every limited option at its limit, and then far beyond each.
set -eu

"$PROGRAM" generate > events
"$PROGRAM" run events -q --workers 1000 --resize 5=1000 --chaos 100000 --max-delay 1000 > out
tail -n 1 out | grep -qx 'The published results are the same.'

# The last arrival is at tick 10,000,000, and the undisturbed run ends 7 ticks later.
printf 'web ada 7\napp bo 9\napp bo 20000008\napp bo 12\n' > slow
"$PROGRAM" run slow -q --pace 2 --autoscale 1..1000 > out
grep -qx 'undisturbed: 3 results counting 3 events (1 late), in 10,000,007 ticks' out

# No source is without an event for that long, so the run ends at the same tick.
"$PROGRAM" run slow -q --pace 2 --idle 10000000 > out
grep -qx 'undisturbed: 3 results counting 3 events (1 late), in 10,000,007 ticks' out

"$PROGRAM" run events -q --pace 4000000000000000000 --autoscale 1000..1000 > out
tail -n 1 out | grep -qx 'The published results are the same.'

# Checks that an option's value is refused, with the option's range.
refused() {
  code=0
  "$PROGRAM" run events -q "$1" "$2" > out 2> err || code=$?
  test "$code" = 2
  test ! -s out
  grep -qx "restream: $1 must be $3 (see --help)" err
}

refused --workers 1000000 '1 to 1000'
refused --resize 5=1000000 '1 to 1000'
refused --resize 5=4294967295 '1 to 1000'
refused --chaos 444444444 '0 to 100000'
refused --max-delay 4294967295 '1 to 1000'
refused --idle 10000001 '1 to 10000000'
