#!/bin/sh
# Only memory limits how many events can be checked, so these large runs mustn't come to need more.
set -eu
. "$(dirname "$0")/measuring"

# The run may take a tenth more than this many MB.
takes_about() {
  megabytes=$1
  shift
  fits_in $((megabytes * 1024 * 11 / 10)) "$@"
}

"$PROGRAM" generate --events 1000000 > one
takes_about 22 one -q
takes_about 22 one -q --chaos 30 --loss 5
takes_about 33 one -q --pace 5 --autoscale 1..8 --idle 30

"$PROGRAM" generate --events 10000000 > ten
takes_about 271 ten -q --pace 5 --workers 8
takes_about 207 ten -q
diff - out <<END
undisturbed: 400,008 results counting 9,896,219 events (103,781 late), in 1,240,153 ticks
disturbed:   400,008 results counting 9,896,219 events (103,781 late), in 1,240,372 ticks
network:     1,979,515 packets sent, 0 lost, 0 repeated
The published results are the same.
END

# The timeline of ten million ticks is 42 MB of text.
printf 'web ada 0\nweb ada 10000000\n' > slow
takes_about 159 slow --pace 1
