#!/bin/sh
# A long run has to be about as quick with many windows open as with few.
set -eu
. "$(dirname "$0")/timing"

awk 'BEGIN { for (i = 0; i < 77760; i++) print "web", "c" (i % 30000), i * 100 }' > quarter
baseline quarter --pace 1
keeps_up quarter --pace 1 --window 7776000
grep -qx 'network:     3,644,226 packets sent, 0 lost, 0 repeated' out

awk 'BEGIN { print "till a 0"; for (t = 0; t < 10000000; t += 100) print "web", "c" (t % 7), t
  print "till a 10000000" }' > quiet
baseline quiet --pace 1 --idle 30
keeps_up quiet --pace 1
grep -qx 'network:     7,708,610 packets sent, 0 lost, 0 repeated' out
