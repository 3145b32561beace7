#!/bin/sh
# Runs README.md's example of busy hours, with 2 workers and with 5. Each has to agree with
# README.md.
set -eu

awk 'BEGIN { for (t = 0; t < 24000; t++) for (i = (t >= 9000 && t < 12000) ? 20 : 2; i; i--) {
  n++; print "shop-" (n % 4), "customer-" (n % 60), t } }' > day

"$PROGRAM" run day -q --pace 1 --workers 2 --autoscale 1..8 > out
diff - out <<END
undisturbed: 24,000 results counting 102,000 events (0 late), in 24,006 ticks
disturbed:   24,000 results counting 102,000 events (0 late), in 24,012 ticks
network:     79,027 packets sent, 0 lost, 0 repeated
cost:        47,247 worker-ticks (48,012 undisturbed)
backlog:     at most 1,832 events (36,410 undisturbed)
wait:        at most 77 ticks (4,576 undisturbed)
The published results are the same.
END

"$PROGRAM" run day -q --pace 1 --workers 5 --autoscale 1..8 > out
diff - out <<END
undisturbed: 24,000 results counting 102,000 events (0 late), in 24,007 ticks
disturbed:   24,000 results counting 102,000 events (0 late), in 24,016 ticks
network:     79,763 packets sent, 0 lost, 0 repeated
cost:        47,864 worker-ticks (120,035 undisturbed)
backlog:     at most 2,386 events (560 undisturbed)
wait:        at most 115 ticks (37 undisturbed)
The published results are the same.
END
