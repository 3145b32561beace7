#!/bin/sh
# Runs README.md's first two examples, which have to print what README.md shows.
set -eu

printf 'web ada 5\napp ada 59\nweb bo 75\nweb bo 3\n' > events
"$PROGRAM" run events --quiet --results --crash 4=worker-1 --resize 20=3 > out
diff - out <<END
ada 0..60 2
bo 60..120 1

undisturbed: 2 results counting 3 events (1 late), in 8 ticks
disturbed:   2 results counting 3 events (1 late), in 37 ticks
network:     95 packets sent, 0 lost, 0 repeated
The published results are the same.
END

"$PROGRAM" generate --events 1000 | "$PROGRAM" run --resize 100=5 --loss 5 > out
diff - out <<END
source-0 reads input-0
source-1 reads input-1
source-2 reads input-2
tick   0  start from the beginning, with 2 workers
tick  20  checkpoint 1 begins
tick  75  checkpoint 1 completes: 12 windows open, 12 closed
tick  78  12 results published
tick  90  checkpoint 2 begins
tick 100  ! resize to 5 workers
tick 100  back to checkpoint 1: inputs rewind to [168, 160, 160], windows are dealt [3, 3, 2, 2, 2]
tick 120  checkpoint 2 begins
tick 139  checkpoint 2 completes: 12 windows open, 24 closed
tick 140  checkpoint 3 begins
tick 142  24 results published
tick 158  checkpoint 3 completes: 0 windows open, 12 closed
tick 159  12 results published

undisturbed: 48 results counting 994 events (6 late), in 133 ticks
disturbed:   48 results counting 994 events (6 late), in 163 ticks
network:     530 packets sent, 24 lost, 0 repeated
The published results are the same.
END
