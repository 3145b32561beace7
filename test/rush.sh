#!/bin/sh
# Autoscaling's rewinds mustn't keep a source from being quiet.
set -eu

# A rush every ten minutes has autoscaling rewind the till more often than its 600 ticks.
awk 'BEGIN { for (t = 0; t < 36000; t++) { for (i = t % 600 < 60 ? 6 : 1; i; i--)
  print "web", "c" (n++ % 7), t; if (t >= 28800) print "till", "c0", t } }' > rush
"$PROGRAM" run rush -q --pace 1 --autoscale 1..8 --idle 600 > out
grep -qx 'wait:        at most 589 ticks (564 undisturbed)' out
