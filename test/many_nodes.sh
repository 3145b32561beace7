#!/bin/sh
# A long run has to be about as quick with many nodes as with few.
set -eu
. "$(dirname "$0")/timing"

quarter() {
  awk -v tills="$1" 'BEGIN {
    for (i = 0; i < 77760; i++) print "till-" (i % tills), "c" (i % 7), i * 100 }'
}

quarter 3 > few
quarter 50 > many
baseline few --pace 1 --checkpoint-every 3600
keeps_up many --pace 1 --checkpoint-every 3600
grep -qx 'network:     1,186,074 packets sent, 0 lost, 0 repeated' out

awk 'BEGIN { for (i = 0; i < 100; i++) print "till-" (i % 50), "ada", i < 50 ? 0 : 3000000 }' > apart
keeps_up apart --pace 1 --max-delay 1 --checkpoint-every 100000
diff - out <<END
undisturbed: 2 results counting 100 events (0 late), in 3,000,017 ticks
disturbed:   2 results counting 100 events (0 late), in 3,000,017 ticks
network:     12,626 packets sent, 0 lost, 0 repeated
cost:        6,000,034 worker-ticks (6,000,034 undisturbed)
backlog:     at most 50 events (50 undisturbed)
wait:        at most 2,999,955 ticks (2,999,955 undisturbed)
The published results are the same.
END

# Whatever a node is waiting for, ten million ticks cost no more with 1,000 nodes than with 2.
# Each source has an event at time 0, and the last few have another at the end.
sparse() {
  awk -v all="$1" -v last="$2" 'BEGIN { for (i = 0; i < all; i++) print "s" i, "c" i, 0
    for (i = all - last; i < all; i++) print "s" i, "c" i, 10000000 }'
}

sparse 2 2 > few
sparse 1000 1000 > waiting
sparse 1000 1 > finished
long='--pace 1 --window 1000000 --checkpoint-every 1000000'
baseline few $long
keeps_up waiting $long
keeps_up finished $long
keeps_up waiting $long --idle 30
keeps_up waiting $long --idle 10000000
keeps_up waiting $long --autoscale 1..8
keeps_up few $long --workers 1000
keeps_up few $long --resize 5=1000 --resize 50=1

# Here they wait for lost packets, and for the other sources' markers.
keeps_up waiting $long --idle 30 --max-delay 1000 --loss 50 --crash 5000=source-7
