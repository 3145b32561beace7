#!/bin/sh
# Runs README.md's example of a quiet source, which has to wait as long as README.md says.
set -eu

awk 'BEGIN { for (t = 0; t < 36000; t += 5) { print "web", "customer-" (t % 7), t
  if (t >= 28800) print "till", "customer-" (t % 7), t } }' > night

"$PROGRAM" run night -q --pace 1 --autoscale 1..8 > out
grep -qx 'wait:        at most 28,757 ticks (28,758 undisturbed)' out

"$PROGRAM" run night -q --pace 1 --autoscale 1..8 --idle 30 > out
diff - out <<END
undisturbed: 4,200 results counting 8,640 events (0 late), in 36,002 ticks
disturbed:   4,200 results counting 8,640 events (0 late), in 36,008 ticks
network:     35,696 packets sent, 0 lost, 0 repeated
cost:        36,321 worker-ticks (72,004 undisturbed)
backlog:     at most 17 events (10 undisturbed)
wait:        at most 53 ticks (35 undisturbed)
The published results are the same.
END
