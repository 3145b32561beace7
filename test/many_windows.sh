#!/bin/sh
# A long run has to be about as quick with many windows open as with few.
set -eu
. "$(dirname "$0")/timing"

awk 'BEGIN { for (i = 0; i < 77760; i++) print "web", "c" (i % 30000), i * 100 }' > quarter
baseline quarter --pace 1
keeps_up quarter --pace 1 --window 7776000
grep -qx 'network:     3,644,226 packets sent, 0 lost, 0 repeated' out

awk 'BEGIN { print "till a 0"; for (t = 0; t < 10000000; t += 100) print "web", "c" (t % 7), t
  print "till a 10000000" }' > quiet
baseline quiet --pace 1 --idle 30
keeps_up quiet --pace 1
grep -qx 'network:     7,708,610 packets sent, 0 lost, 0 repeated' out

# Whatever changes between checkpoints, it costs no more that 100,000 other windows are open. With a
# width of 1 the same windows close at once.
for change in nothing counts opens; do
  awk -v change=$change 'BEGIN {
    for (i = 0; i < 100000; i++) print "web", "c" i, 0
    for (i = 1; i <= 50000; i += change == "nothing" ? 49999 : 1)
      print "web", (change == "opens" ? "new" : "c") i, 20 * i }' > events
  baseline events --pace 1 --window 1
  keeps_up events --pace 1 --window 2000000
  keeps_up events --pace 1 --window 2000000 --resize 200000=5 --crash 400000=worker-3 --loss 10
done

# Here a window closes for each that opens, and 50,000 are open in between.
awk 'BEGIN { for (i = 0; i < 100000; i++) print "web", "c" (i % 7), i * 20 }' > sliding
baseline sliding --pace 1 --window 20
keeps_up sliding --pace 1 --window 20 --lateness 1000000
