#!/bin/sh
# A long run has to be about as quick with many nodes as with few.
set -eu
. "$(dirname "$0")/timing"

quarter() {
  awk -v tills="$1" 'BEGIN {
    for (i = 0; i < 77760; i++) print "till-" (i % tills), "c" (i % 7), i * 100 }'
}

quarter 3 > few
quarter 50 > many
baseline few --pace 1 --checkpoint-every 3600
keeps_up many --pace 1 --checkpoint-every 3600
grep -qx 'network:     1,186,074 packets sent, 0 lost, 0 repeated' out
