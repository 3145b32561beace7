# restream

A simulated stream pipeline that counts events per customer in time windows. You crash its nodes
and change its number of workers as it runs, and it checks that the published results are the same
as those of an undisturbed run.

    stet build -o tmp/restream
    tmp/restream generate | tmp/restream run --resize 100=5 --crash 170=worker-3 --loss 5

    source-0 reads input-0
    source-1 reads input-1
    source-2 reads input-2
    tick   0  start from the beginning, with 2 workers
    tick  20  checkpoint 1 begins
    tick  75  checkpoint 1 completes: 12 windows open, 12 closed
    tick  78  12 results published
    tick  95  checkpoint 2 begins
    tick 100  ! resize to 5 workers
    tick 100  back to checkpoint 1: inputs rewind to [168, 160, 160], windows are dealt [3, 3, 2, 2, 2]
    tick 120  checkpoint 2 begins
    tick 141  checkpoint 2 completes: 12 windows open, 24 closed
    tick 142  24 results published
    tick 161  checkpoint 3 begins
    tick 170  ! crash of worker-3
    tick 181  back to checkpoint 2: inputs rewind to [352, 344, 328], windows are dealt [3, 3, 2, 2, 2]
    tick 201  checkpoint 3 begins
    tick 226  checkpoint 3 completes: 22 windows open, 12 closed
    tick 228  12 results published
    tick 229  checkpoint 4 begins
    tick 250  checkpoint 4 completes: 0 windows open, 36 closed
    tick 252  36 results published

    undisturbed: 84 results counting 1,982 events (18 late), in 258 ticks
    disturbed:   84 results counting 1,982 events (18 late), in 255 ticks
    network:     1,210 packets sent, 56 lost, 0 repeated
    The published results are the same.

Your own events go in a file or on standard input, as lines of `SOURCE CUSTOMER TIME`:

    printf 'web ada 5\napp ada 59\nweb bo 75\nweb bo 3\n' | tmp/restream run -q --results --chaos 3

    ada 0..60 2
    bo 60..120 1

    undisturbed: 2 results counting 3 events (1 late), in 8 ticks
    disturbed:   2 results counting 3 events (1 late), in 32 ticks
    network:     65 packets sent, 0 lost, 0 repeated
    coordinator wasn't running for its crash at tick 7
    The published results are the same.

`--chaos N` adds N crashes and resizes at random, and `run --help` lists the other options. The
same `--seed` gives the same run. `run` exits with 0 if the results are the same, 1 if they differ,
2 for wrong input or a wrong option, 3 if its output was lost, and 102 if it's refused memory.
A crash that never happened, because its node wasn't running or the run had ended, is reported but
doesn't change the exit code.

These limits allow both ends, and `run --help` gives the other options' ranges. A number outside
them is a wrong option, which is refused before any input is read. The resizes that `--chaos`
chooses keep to the limit on workers too.

| Option | From | To |
|-|-|-|
| `--workers`, and the workers of each `--resize` | 1 | 1,000 |
| `--chaos` | 0 | 100,000 |
| `--max-delay` | 1 | 1,000 |
| `--loss` and `--repeats` | 0 | 99 |
| `--pace` | 1 | 4e18 |
| `--autoscale`'s MIN | 1 | MAX |
| `--autoscale`'s MAX | MIN | 1,000 |
| `--idle` | 1 | 10,000,000 |

## Input and names
- A line that starts with `#`, after any blanks, is a comment. So no source's name can start with
  it.
- Byte order marks at the very start of any line are dropped, so files that begin with one can be
  joined.
- A line ends at LF or CR LF. A lone CR doesn't end one, and a last line needs no line end, so a
  file that was cut short can pass for whole.
- One time far in the future makes its source's next events late. The only sign is the count of late
  events.
- Names are compared byte for byte. Control characters, direction marks, U+00AD, U+200B, U+2060 and
  U+FEFF are printed as escapes, as in `ada\u{200b}`. Other names that differ can still look alike,
  such as the two Unicode forms of `café`.

## What's slow
A million events from a few sources take about a second, even with a million windows open. Ten
million ticks with a few sources and workers take about 4 seconds and 150 MB. A node that's only
waiting takes next to no time, so most slow runs are those that send many packets: roughly a second
for each 2 million that are reported. These make a run much slower, or larger:
- **Many sources or workers in a long run.** At each checkpoint, every source sends every worker a
  marker, even if nothing has happened. A quarter's 7.8 million ticks with 50 sources take about 50
  seconds, and 1 with `--checkpoint-every 3600`. With 1,000 workers, each 100,000 ticks take about 4
  seconds.
- **Many workers, even without a pace.** A source tells every worker of each window's end that it
  passes. A million events, with a new window at every other one, take about a minute with 1,000
  workers. With `--idle`, quiet sources tell of each window's end too.
- **Hundreds of sources.** Sources that the workers hold up send their messages again and again, so
  300,000 events from 300 sources take about 10 seconds. Also, a worker or the coordinator looks at
  all its links whenever it has something to do, so that quarter with 1,000 sources takes 7 seconds
  however few its checkpoints.
- **Many recoveries with many open windows.** Each crash or resize deals them all out again. With up
  to a million open, `--chaos 200` takes about 15 seconds.
- **Lost packets.** Each is sent again until it arrives, with all the messages that have queued
  behind it. On 2,000 events, `--loss 99 --max-delay 1000` takes about 2 seconds.
- **`--idle` with tiny windows over a bad network.** A quiet source's declarations then queue up,
  and are all sent again each time. Ten million ticks with `--window 1 --max-delay 1000 --loss 90`
  take a second, but a minute with `--idle 1`. With `--loss 95` that's over 3 minutes, and 500 MB.

## Busy hours
Sources normally read flat out. With `--pace N`, N units of the events' time pass in each tick,
starting from the earliest of the sources' first times. An event *arrives* at the tick of the newest
time so far in its source, and isn't read before then. An input with an arrival after tick
10,000,000 is refused, with exit code 2. A paced run reports three more figures:
- The **cost** adds up each tick's workers.
- The **backlog** is the events that have arrived, and that the latest complete checkpoint doesn't
  cover. The timeline gives it at each completion too.
- A result's **wait** runs from the end of its window to its publication.

`--autoscale MIN..MAX` needs `--pace`, and resizes the disturbed run by its load. When a checkpoint
completes, it needs one worker for each 300 of the backlog plus the last 100 ticks' arrivals. The
run is resized to the greatest need of the last 300 ticks, within MIN..MAX, so it grows at once and
shrinks patiently. `--workers` and other resizes count as needs, and take effect even outside the
range. `--crash` may also name any worker numbered below MAX.

The undisturbed run keeps its `--workers`, so one command compares fixed workers with autoscaling.
This day has three hours that are ten times as busy as the rest:

    awk 'BEGIN { for (t = 0; t < 24000; t++) for (i = (t >= 9000 && t < 12000) ? 20 : 2; i; i--) {
      n++; print "shop-" (n % 4), "customer-" (n % 60), t } }' > tmp/day
    tmp/restream run tmp/day -q --pace 1 --workers 2 --autoscale 1..8

    undisturbed: 24,000 results counting 102,000 events (0 late), in 24,006 ticks
    disturbed:   24,000 results counting 102,000 events (0 late), in 24,012 ticks
    network:     79,027 packets sent, 0 lost, 0 repeated
    cost:        47,247 worker-ticks (48,012 undisturbed)
    backlog:     at most 1,832 events (36,410 undisturbed)
    wait:        at most 77 ticks (4,576 undisturbed)
    The published results are the same.

Two fixed workers cost about the same, but fall far behind. Five keep up, at well over twice the
cost:

    tmp/restream run tmp/day -q --pace 1 --workers 5 --autoscale 1..8

    undisturbed: 24,000 results counting 102,000 events (0 late), in 24,007 ticks
    disturbed:   24,000 results counting 102,000 events (0 late), in 24,016 ticks
    network:     79,763 packets sent, 0 lost, 0 repeated
    cost:        47,864 worker-ticks (120,035 undisturbed)
    backlog:     at most 2,386 events (560 undisturbed)
    wait:        at most 115 ticks (37 undisturbed)
    The published results are the same.

The undisturbed run also has the faster network, unless you add `--max-delay 1`.

More workers don't always help:
- **They can't speed up one busy customer or source.** A customer's events all go to one worker,
  which counts 4 in a tick, and a source reads 8. Autoscaling still sees the backlog, and pays for
  workers that can't reduce it.
- **A quiet source holds back results.** A window closes only when every source is past its end, and
  a source gets past it only by reading a later event or the end of its input, unless you add
  `--idle`, as below.

## Quiet sources
`--idle TICKS` needs `--pace`, and applies to both runs. A source is *quiet* once TICKS ticks have
passed since its count began. It then follows the clock: at each tick it declares what an event of
the present time would let it, so `--lateness` still applies. Results come sooner, but they're the
same results, and the same events are late. The count begins only:
- when the source first hears of a start or a rewind, in the run or after its own crash;
- when it reads an event, even a late one, or one that it's reading again.

So it goes on through resizes and other nodes' crashes, and a source can be quiet on the tick that
it hears of a rewind.

This till isn't used before 8:00, so without `--idle` the night's results wait up to 28,757 ticks:

    awk 'BEGIN { for (t = 0; t < 36000; t += 5) { print "web", "customer-" (t % 7), t
      if (t >= 28800) print "till", "customer-" (t % 7), t } }' > tmp/night
    tmp/restream run tmp/night -q --pace 1 --autoscale 1..8 --idle 30

    undisturbed: 4,200 results counting 8,640 events (0 late), in 36,002 ticks
    disturbed:   4,200 results counting 8,640 events (0 late), in 36,008 ticks
    network:     35,696 packets sent, 0 lost, 0 repeated
    cost:        36,321 worker-ticks (72,004 undisturbed)
    backlog:     at most 17 events (10 undisturbed)
    wait:        at most 53 ticks (35 undisturbed)
    The published results are the same.

A source also stops reading when busy workers or a slow network back it up. It doesn't then follow
the clock past an event that's waiting to be counted, so an overload still shows in the wait. Nor
does it make more than 64 such declarations before it has caught up. NOTES.md says why.

## How it works

    sources ──events, watermarks, markers──> workers ──parts──> coordinator ──results──> publisher

- A **source** (src/source.stet) sends each event to the worker that owns its customer. It sends
  all workers a *watermark*, which declares that it's past a time, and a *marker* when the
  coordinator asks for a checkpoint. src/quiet.stet decides when it follows the clock.
- A **worker** (src/worker.stet) closes a window when every source's watermark has reached its end.
  After a source's marker it takes nothing more from that source until all the markers have come.
  Then it hands over its open and newly closed windows, as its part of the checkpoint. Its
  checkpoints share the open windows (src/snapshot.stet), so that they needn't all be copied.
- The **coordinator** (src/coordinator.stet) completes the checkpoint when it has every worker's
  part and every source's position, and only then releases the closed windows. After a crash or a
  resize it begins a new *epoch* from the latest checkpoint, and older messages are ignored.
- The **publisher** (src/publisher.stet) publishes the released results, and skips repeats.

The nodes share nothing but packets (src/protocol.stet). src/cluster.stet runs them over the
simulated network, and their disks are just the fields that a crash leaves alone. A tick runs only
the nodes that are due (src/agenda.stet). Arrivals (src/arrivals.stet) and autoscaling
(src/autoscale.stet) are outside the nodes, and send no packets.

## What's proved
**The whole pipeline.** These are proved of the code that runs, for any events, any number of
sources, 1 to 1,000 workers, any pace and `--idle`, any crashes, resizes and autoscaling, and any
loss, repeating or reordering of packets.
- A run that ends has published one result for each window that has accepted events, and no others.
  Its count has each of those events once. So it has the same results as an undisturbed run, with
  or without a pace or `--idle`.
- At every tick before that, no window has been published twice or with a wrong count, and nothing
  that was published has been taken back.
- A result is published only after a complete checkpoint has released it, in which every source had
  declared that it was past the window's end.
- Every checkpoint counts each accepted event before its positions once, in a window that's either
  open or released.
- There are never more than 1,000 workers.
- No event is read before it arrives.
- A source follows the clock only with `--idle TICKS`, and only once TICKS ticks have passed since
  its count began. Nothing begins that count but reading an event, or the first start or rewind that
  the source hears of in the run or after its own crash.
- A source that follows the clock declares no more than an event of the present time would let it.
- Apart from the resizes of `--resize` and `--chaos`, a run is resized only on the tick after a
  checkpoint completes, and only to within `--autoscale`'s range.

"Accepted" is defined from the input alone, in src/accepted.stet, and the results are held to it by
`is_exactly_once` in src/exactly_once.stet. "Arrives" is defined by `have_arrived` and
`origin_of` in src/arrivals.stet. Those are what a reader has to agree with.

**Each node.**
- A source accepts each event that it reads unless it has declared that it's past that window, and
  it never takes a declaration back. It sends each accepted event to its customer's owner, once. Its
  markers cut every worker's stream at the position that it saves.
- A worker closes a window only when every source has declared that it's past its end, and doesn't
  close it again before it's restarted. It saves when the last marker comes, and its part has just
  what came before the markers.
- The coordinator puts each report in its own node's place. It recovers only from its latest
  checkpoint, and replaces that only with one that has a part for every worker and a position for
  every source.
- Recovery starts each source from its saved position. It deals each open window's whole count to
  the one worker that owns its customer.
- Only a resize changes the coordinator's number of workers, so a crash doesn't undo one.
- In the current epoch a node reads only what its peers sent it, in order and at most once, and it
  ignores the messages of earlier epochs.
- A sender keeps each message until it has arrived, as long as the acknowledgments that it gets are
  true. That the nodes pass those on unchanged is only tested.
- A source or a worker that crashes, or that a resize drops, loses its task and its links. A
  coordinator that crashes loses its links and its unfinished checkpoint.

**The autoscaler.** Its target is the greatest of the needs that it holds from the last 300 ticks,
brought within its range. Working out the needs, and that it's given and keeps each, is only tested.

**The verdict.** It compares the two runs, and finds every result that they didn't publish equally
often. `run` exits with 0 only if it found none, and with 1 if it found some and could print them.
That the second run really has the crashes and resizes that you asked for, each at its tick, is only
tested.

**Where the proofs stop.** They don't say that a run ends, or that it never panics. They begin with
the events as they've been parsed, and end with the list of results before it's printed. They take
the simulation's word for what a crash spares: the fields that stand for a disk.

To follow the proof, read src/promises.stet for what a source and a worker promise, then
src/delivery.stet for how messages get across, and src/exactly_once.stet for why that's enough. The
claims on `Cluster` tie them to every tick. The `ProofOnly` fields record what each node has sent
and read, and hold nothing in the built program.

## What's checked at run time
The proofs rely on these checks, so a run that failed one would panic rather than publish a wrong
result. No test has made a run fail one.
- A worker isn't given an event or a watermark that breaks its source's declaration, anything from
  a source whose marker is waiting, or a saved window that should have closed.
- A node isn't sent a message out of place, and saves only once for each checkpoint.
- A batch leaves no gap in its link, and only what was sent is acknowledged.
- No result has a count of 0.

## What's only tested
- That every run ends, without a panic, and that a crash leads to a recovery when it should.
- That passing over the nodes that aren't due changes no tick or packet.
- That the customers are spread over all the workers.
- Reading the input, with its byte order marks, and passing the options on to the run.
- That a number outside its limits is refused, before the input is read, and the rest are taken.
- That an input is refused if its last arrival is too late, and `--autoscale` or `--idle` without
  `--pace`.
- That a source reads an event as soon as it may, and that autoscaling resizes when it should.
- That a quiet source follows the clock as soon as it may, and holds off only as described above.
- The cost, the backlog and the wait.
- The report: its words and escapes, the count of late events, and the timeline.
- That the network is as faulty as was asked, what `--chaos` chooses, and how long things take.

The tests also compare the pipeline with a plain model at every checkpoint. They crash each node,
and resize, at every tick of a small job, counting the recoveries, and run random jobs with random
faults. Paced runs under chaos are compared with a plain model of the figures and of autoscaling.
A quiet source's declarations have a plain model too, with rewinds and crashes. Random jobs also run
beside a cluster that runs every node at every tick. test/large.sh checks a million events against
awk, test/limits.sh runs at the limits, and test/busy_hours.sh and test/quiet_night.sh run the
examples above. test/many_nodes.sh and test/many_windows.sh time long runs against smaller ones.
