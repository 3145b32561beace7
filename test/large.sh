#!/bin/sh
# Runs a million events through the built program under chaos, and checks what it publishes against
# counts that awk works out.
set -eu

"$PROGRAM" generate --events 1000000 --sources 4 --customers 300 > events
"$PROGRAM" run events --quiet --results --workers 4 --chaos 200 --loss 10 --repeats 10 > out
tail -n 1 out | grep -qx 'The published results are the same.'

awk '{
  start = $3 - $3 % 60
  if (newest[$1] - 10 < start + 60) counts[$2 " " start ".." start + 60]++
  if ($3 > newest[$1]) newest[$1] = $3
}
END { for (window in counts) print window, counts[window] }' events | sort > expected
test -s expected
grep '^customer-' out | sort | cmp expected -

# The same events at a pace that four workers can't keep up with, and with autoscaling.
"$PROGRAM" run events --results --workers 4 --chaos 200 --loss 10 --pace 5 --autoscale 1..12 > out
grep -q ' autoscale to ' out
grep '^customer-' out | sort | cmp expected -

# And again, with sources that are quiet whenever the workers hold them up.
"$PROGRAM" run events -q --results --workers 4 --chaos 200 --loss 10 --pace 5 --idle 1 > out
grep '^customer-' out | sort | cmp expected -
