# restream

A simulated stream pipeline that counts events per customer in time windows. You crash its nodes
and change its number of workers as it runs, and it checks that the published results are the same
as those of an undisturbed run.

    stet build -o tmp/restream
    tmp/restream generate | tmp/restream run --resize 100=5 --crash 170=worker-3 --loss 5

    source-0 reads input-0
    source-1 reads input-1
    source-2 reads input-2
    tick   0  start from the beginning, with 2 workers
    tick  20  checkpoint 1 begins
    tick  75  checkpoint 1 completes: 12 windows open, 12 closed
    tick  78  12 results published
    tick  95  checkpoint 2 begins
    tick 100  ! resize to 5 workers
    tick 100  back to checkpoint 1: inputs rewind to [168, 160, 160], windows are dealt [3, 3, 2, 2, 2]
    tick 120  checkpoint 2 begins
    tick 141  checkpoint 2 completes: 12 windows open, 24 closed
    tick 142  24 results published
    tick 161  checkpoint 3 begins
    tick 170  ! crash of worker-3
    tick 181  back to checkpoint 2: inputs rewind to [352, 344, 328], windows are dealt [3, 3, 2, 2, 2]
    tick 201  checkpoint 3 begins
    tick 226  checkpoint 3 completes: 22 windows open, 12 closed
    tick 228  12 results published
    tick 229  checkpoint 4 begins
    tick 250  checkpoint 4 completes: 0 windows open, 36 closed
    tick 252  36 results published

    undisturbed: 84 results counting 1,982 events (18 late), in 258 ticks
    disturbed:   84 results counting 1,982 events (18 late), in 255 ticks
    network:     1,210 packets sent, 56 lost, 0 repeated
    The published results are the same.

Your own events go in a file or on standard input, as lines of `SOURCE CUSTOMER TIME`:

    printf 'web ada 5\napp ada 59\nweb bo 75\nweb bo 3\n' | tmp/restream run -q --results --chaos 3

    ada 0..60 2
    bo 60..120 1

    undisturbed: 2 results counting 3 events (1 late), in 8 ticks
    disturbed:   2 results counting 3 events (1 late), in 32 ticks
    network:     65 packets sent, 0 lost, 0 repeated
    The published results are the same.

`--chaos N` adds N crashes and resizes at random, and `run --help` lists the other options. The
same `--seed` gives the same run. `run` exits with 0 if the results are the same, 1 if they differ,
2 for wrong input or a wrong option, and 3 if its output was lost.

A million events take about a second. Each checkpoint copies every open window, so if hundreds of
thousands stay open, raise `--checkpoint-every`.

## How it works

    sources ──events, watermarks, markers──> workers ──parts──> coordinator ──results──> publisher

- A **source** (src/source.stet) sends each event to the worker that owns its customer. It sends
  all workers a *watermark*, which declares that it's past a time, and a *marker* when the
  coordinator asks for a checkpoint.
- A **worker** (src/worker.stet) closes a window when every source's watermark has reached its end.
  After a source's marker it takes nothing more from that source until all the markers have come.
  Then it hands over its open and newly closed windows, as its part of the checkpoint.
- The **coordinator** (src/coordinator.stet) completes the checkpoint when it has every worker's
  part and every source's position, and only then releases the closed windows. After a crash or a
  resize it begins a new *epoch* from the latest checkpoint, and older messages are ignored.
- The **publisher** (src/publisher.stet) publishes the released results, and skips repeats.

The nodes share nothing but packets (src/protocol.stet). src/cluster.stet runs them over the
simulated network, and their disks are just the fields that a crash leaves alone.

## What's proved
The proofs are about each node's rules, for the calls that return.
- A source accepts each event that it reads unless it has declared that it's past that window, and
  it never takes a declaration back.
- A worker closes a window only when every source has declared that it's past its end, and doesn't
  close it again before it's restarted. Each event that it counts is in its window's count once,
  through closing, saving and restoring. It saves when the last marker comes.
- The coordinator recovers only from its latest checkpoint. It replaces that only with one that has
  a part for every worker and a position for every source, and releases results only then.
- Recovery sends a source nothing but its saved position. It deals each open window's whole count
  to the one worker that owns its customer.
- A link delivers its messages in order and at most once, and keeps those that haven't arrived,
  however packets are lost, repeated or reordered. A node ignores the messages of earlier epochs.
- Given batches of the released results, the publisher publishes each once, however they overlap.
- The comparison finds every result that the two runs didn't publish equally often.

## What's checked at run time
A worker panics if it's given an event that breaks its source's declaration, or anything from a
source whose marker is waiting. So does a node that's sent a message out of place.

## What's only tested
That these rules add up to the whole: every run ends, and publishes each window's count once, with
each accepted event in it once, as an undisturbed run does. That includes routing events, sending
markers and watermarks, restarting every node, and passing each message on to the right rule or the
right place in a checkpoint. Reading the input and printing the report are only tested too.

The tests compare the pipeline with a plain model at every checkpoint. They crash each node, and
resize, at every tick of a small job, and run random jobs with random faults. test/large.sh checks a
million events against awk.
