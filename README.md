# restream

restream simulates a pipeline that counts events per customer, so that you can see what crashes and
a changing number of workers do to it. It runs your events twice. The *undisturbed* run has fixed
workers and a perfect network. The *disturbed* run has the crashes, resizes and network faults that
you ask for. It then checks that both published the same results, in any order.

## Run it on your own events
Write each event as a line of `SOURCE CUSTOMER TIME`, in a file or on standard input. A *source* is
where events come from, such as a website or a till, and a time is a whole number in any unit.

    stet build -o tmp/restream
    printf 'web ada 5\napp ada 59\nweb bo 75\nweb bo 3\n' > tmp/events
    tmp/restream run tmp/events --quiet --results --crash 4=worker-1 --resize 20=3

The simulation moves in steps called *ticks*, which are separate from the events' times. This
command crashes a worker at tick 4, and goes from 2 workers to 3 at tick 20. It prints:

    ada 0..60 2
    bo 60..120 1

    undisturbed: 2 results counting 3 events (1 late), in 8 ticks
    disturbed:   2 results counting 3 events (1 late), in 37 ticks
    network:     95 packets sent, 0 lost, 0 repeated
    The published results are the same.

Each of the first lines is a *result*, which gives a customer, a window and a count. A *window* is a
stretch of time that's `--window` long, or 60 by default. It starts at a multiple of that, and
includes its start but not its end. A window with nothing to count has no result.

Events may be a little out of order. Once a source has read a time that's at least `--lateness` past
a window's end, or 10 by default, it *declares* that it's past that window. Its further events for
that window are *late*, and aren't counted. Here `web bo 3` is late, since web had already read 75.
Every other event is *accepted*, whatever the other sources have declared. A window is *open* until
every source has declared that it's past it, or has reached the end of its input. Then it *closes*.

The last four lines compare the two runs, and count the disturbed run's packets. `run` exits with 0
if the results are the same, 1 if they differ, 2 for wrong input or a wrong option, 3 if its output
was lost, and 102 if it's refused memory.

### Read the timeline
The pipeline has four kinds of *node*, any of which `--crash` can name. The sources send each event
to the *worker* that counts its customer. Every so often the *coordinator* takes a *checkpoint*,
which saves how far each source has read and each worker's open windows. Only when that's complete
does it release the closed windows to the *publisher*. After a crash or a resize, the sources
*rewind* to the latest complete checkpoint, and its open windows are dealt out to the workers again.

Without `--quiet`, or `-q`, the disturbed run's timeline shows all that. This example has 1,000
made-up events, and a network that loses 5% of its packets:

    tmp/restream generate --events 1000 | tmp/restream run --resize 100=5 --loss 5

    source-0 reads input-0
    source-1 reads input-1
    source-2 reads input-2
    tick   0  start from the beginning, with 2 workers
    tick  20  checkpoint 1 begins
    tick  75  checkpoint 1 completes: 12 windows open, 12 closed
    tick  78  12 results published
    tick  90  checkpoint 2 begins
    tick 100  ! resize to 5 workers
    tick 100  back to checkpoint 1: inputs rewind to [168, 160, 160], windows are dealt [3, 3, 2, 2, 2]
    tick 120  checkpoint 2 begins
    tick 139  checkpoint 2 completes: 12 windows open, 24 closed
    tick 140  checkpoint 3 begins
    tick 142  24 results published
    tick 158  checkpoint 3 completes: 0 windows open, 12 closed
    tick 159  12 results published

    undisturbed: 48 results counting 994 events (6 late), in 133 ticks
    disturbed:   48 results counting 994 events (6 late), in 163 ticks
    network:     530 packets sent, 24 lost, 0 repeated
    The published results are the same.

Sources are numbered from 0 in the order that they first appear, and workers from 0 too. A `!` marks
a disturbance. At tick 100, the three sources go back to having read 168, 160 and 160 events, and
the five workers get 3, 3, 2, 2 and 2 of the open windows.

`--chaos N` adds N crashes and resizes at random, and the same `--seed` gives the same run. A crash
or a resize may never happen, because the run had ended or the node wasn't running. That's reported
even with `--quiet`, but doesn't change the exit code. `run --help` lists the other options.

## Busy hours
Sources normally read as fast as they can. `--pace N` replays the events instead, with N units of
their time in each tick, starting from the earliest of the sources' first times. An event *arrives*
at the tick of the newest time so far in its source, and isn't read before then. A paced run reports
three more figures:
- The **cost** adds up each tick's workers.
- The **backlog** is the events that have arrived, and that the latest complete checkpoint doesn't
  cover. The timeline gives it at each completion too.
- A result's **wait** runs from the end of its window to its publication.

`--autoscale MIN..MAX` needs `--pace`, and resizes the disturbed run by its load. When a checkpoint
completes, the load is the backlog plus the last 100 ticks' arrivals. The run *needs* one worker for
each 300 of those events, rounded up. It's resized to the greatest need of the last 300 ticks,
within MIN..MAX, so it grows at once and shrinks patiently. `--workers` and other resizes count as
needs, and take effect even outside the range.

The undisturbed run keeps its `--workers`, so one command compares fixed workers with autoscaling.
This day has three hours that are ten times as busy as the rest:

    awk 'BEGIN { for (t = 0; t < 24000; t++) for (i = (t >= 9000 && t < 12000) ? 20 : 2; i; i--) {
      n++; print "shop-" (n % 4), "customer-" (n % 60), t } }' > tmp/day
    tmp/restream run tmp/day -q --pace 1 --workers 2 --autoscale 1..8

    undisturbed: 24,000 results counting 102,000 events (0 late), in 24,006 ticks
    disturbed:   24,000 results counting 102,000 events (0 late), in 24,012 ticks
    network:     79,027 packets sent, 0 lost, 0 repeated
    cost:        47,247 worker-ticks (48,012 undisturbed)
    backlog:     at most 1,832 events (36,410 undisturbed)
    wait:        at most 77 ticks (4,576 undisturbed)
    The published results are the same.

Two fixed workers cost about the same, but fall far behind. With `--workers 5` they keep up, and the
wait is at most 37 ticks, but the cost is 120,035. The undisturbed run also has the faster network,
unless you add `--max-delay 1`.

More workers can't speed up one busy customer or source. A customer's events all go to one worker,
which counts up to 4 in a tick, and a source reads up to 8. Autoscaling still sees the backlog, and
pays for workers that can't reduce it.

## Quiet sources
A source that has no events holds back everyone's results, since it declares nothing. `--idle TICKS`
lets it *follow the clock* instead. At each tick it then declares what an event of the present time
would let it, so `--lateness` still applies. Results come sooner, but they're the same results, and
the same events are late. The option needs `--pace`, and applies to both runs.

A source follows the clock once it's *quiet*, which is when its *lull* has lasted TICKS ticks. A new
lull begins only:
- when the source first hears of a start or a rewind, in the run or after its own crash;
- when it reads an event, even a late one, or one that it's reading again.

So a lull goes on through resizes and other nodes' crashes, and a source can be quiet on the tick
that it hears of a rewind.

This till isn't used before 8:00, so without `--idle` the night's results wait up to 28,757 ticks:

    awk 'BEGIN { for (t = 0; t < 36000; t += 5) { print "web", "customer-" (t % 7), t
      if (t >= 28800) print "till", "customer-" (t % 7), t } }' > tmp/night
    tmp/restream run tmp/night -q --pace 1 --autoscale 1..8 --idle 30

    undisturbed: 4,200 results counting 8,640 events (0 late), in 36,002 ticks
    disturbed:   4,200 results counting 8,640 events (0 late), in 36,008 ticks
    network:     35,696 packets sent, 0 lost, 0 repeated
    cost:        36,321 worker-ticks (72,004 undisturbed)
    backlog:     at most 17 events (10 undisturbed)
    wait:        at most 53 ticks (35 undisturbed)
    The published results are the same.

A source also stops reading when busy workers or a slow network back it up. It doesn't then follow
the clock past an event that's waiting to be counted, so an overload still shows in the wait. Nor
does it make more than 64 such declarations before it has caught up. NOTES.md says why.

## Limits
These limits allow both ends, and `run --help` gives the other options' ranges. A number outside
them is a wrong option, which is refused before any input is read. The resizes that `--chaos`
chooses keep to the limit on workers too.

| Option | From | To |
|-|-|-|
| `--workers`, and the workers of each `--resize` | 1 | 1,000 |
| `--chaos` | 0 | 100,000 |
| `--max-delay` | 1 | 1,000 |
| `--loss` and `--repeats` | 0 | 99 |
| `--pace` | 1 | 4e18 |
| `--autoscale`'s MIN | 1 | MAX |
| `--autoscale`'s MAX | MIN | 1,000 |
| `--idle` | 1 | 10,000,000 |

With `--pace`, an input with an arrival after tick 10,000,000 is refused, with exit code 2.

### Input and names
- A time is from 0 to 4e18. Blank lines and comments are skipped, and any other line that isn't an
  event stops the command.
- A line that starts with `#`, after any blanks, is a comment. So no source's name can start with
  it.
- Byte order marks at the very start of any line are dropped, so files that begin with one can be
  joined. Anywhere else, one is ordinary text.
- A line ends at LF or CR LF. A lone CR doesn't end one, and a last line needs no line end, so a
  file that was cut short can pass for whole.
- One time far in the future makes its source's next events late. The only sign is the count of late
  events.
- Names are compared byte for byte. Control characters, direction marks, U+00AD, U+200B, U+2060 and
  U+FEFF are printed as escapes, as in `ada\u{200b}`. Other names that differ can still look alike,
  such as the two Unicode forms of `café`.

### Memory
Only memory limits how many events you can check, since they're all held at once. A million events
from `generate` take about 23 MB, or 35 MB with `--pace`. Ten million take about 210 MB, or 270 MB
with `--pace`. Those have one result for each 25 events, and more results or customers take more: a
million events take about 125 MB if each has a window of its own, and 275 MB if each has a customer
of its own. Printing the timeline adds about the size of its text.

### What's slow
A million events from a few sources take about a second, even with a million windows open. Ten
million ticks with a few sources and workers take about 4 seconds and 150 MB. Neither open windows
nor nodes that are only waiting make a long run slow. Most slow runs are those that send many
packets, and take roughly a second for each 2 million that are reported. These make a run much
slower, or larger:
- **Many sources or workers in a long run.** At each checkpoint, every source sends every worker a
  message, even if nothing has happened. A quarter's 7.8 million ticks with 50 sources take about 50
  seconds, and 1 with `--checkpoint-every 3600`. With 1,000 workers, each 100,000 ticks take about 4
  seconds.
- **Many workers, even without a pace.** A source tells every worker of each window's end that it
  passes. A million events, with a new window at every other one, take about a minute with 1,000
  workers. With `--idle`, quiet sources tell of each window's end too.
- **Hundreds of sources.** Sources that the workers hold up send their messages again and again, so
  300,000 events from 300 sources take about 10 seconds. Also, a worker or the coordinator looks at
  every source whenever it has something to do, so that quarter with 1,000 sources takes 7 seconds
  however few its checkpoints.
- **Many recoveries with many open windows.** Each crash or resize deals them all out again. With up
  to a million open, `--chaos 200` takes about 15 seconds.
- **Lost packets.** Each is sent again until it arrives, with all the messages that have queued
  behind it. On 2,000 events, `--loss 99 --max-delay 1000` takes about 2 seconds.
- **`--idle` with tiny windows over a bad network.** A quiet source's declarations then queue up,
  and are all sent again each time. Ten million ticks with `--window 1 --max-delay 1000 --loss 90`
  take a second, but a minute with `--idle 1`. With `--loss 95` that's over 3 minutes, and 500 MB.

## What's proved
The compiler proves these of the code that runs. They hold for any events, any number of sources, 1
to 1,000 workers, any pace and `--idle`, any crashes, resizes and autoscaling, and any loss,
repeating or reordering of packets.

**The results are right.**
- A run that ends has published one result for each window that has accepted events, and no others.
  Its count has each of those events once. So it has the same results as an undisturbed run, with
  or without a pace or `--idle`.
- At every tick before that, no window has been published twice or with a wrong count, and nothing
  that was published has been taken back.
- A window closes only when every source has declared that it's past its end, and only a rewind takes
  a declaration back. The result is published only after a complete checkpoint has released it.

**Recovery loses nothing.**
- A checkpoint is complete only when every source and every worker has saved its share. It counts
  each accepted event that had been read by then once, in a window that's either open or released.
- Recovery uses only the latest complete checkpoint. Each source goes back to where it was then, and
  each open window's whole count goes to the one worker that gets its customer's events.
- A node that has heard of the latest start or recovery reads only what the others have sent it
  since then, in order and at most once.
- A sender keeps each message until it has arrived, as long as the acknowledgments that it gets are
  true. That the nodes pass those on unchanged is only tested.
- A crash really does wipe a source's or a worker's memory, or the coordinator's messages and
  unfinished checkpoint. A worker that a resize drops is wiped too. No crash undoes a resize.

**The options keep their word.**
- There are never more than 1,000 workers.
- No event is read before it arrives.
- A source follows the clock only with `--idle TICKS`, and only once its lull has lasted TICKS
  ticks. Only the two things listed above begin a new lull. It then declares no more than an event
  of the present time would let it.
- Apart from the resizes of `--resize` and `--chaos`, a run is resized only on the tick after a
  checkpoint completes, and only to within `--autoscale`'s range.
- Autoscaling chooses the greatest of the needs that it has on record from the last 300 ticks,
  brought within its range. Working out and recording the needs is only tested.

**The verdict is honest.** It finds every result that the two runs didn't publish equally often.
`run` exits with 0 only if it found none, and with 1 if it found some and could print them. That the
second run really has the crashes and resizes that you asked for, each at its tick, is only tested.

The proofs don't say that a run ends, or that it never stops with an internal error. They begin with
the events as they've been read from their lines, and end with the list of results before it's
printed. They take the simulation's word for what is on a node's disk, and so survives a crash.

They also rely on these checks, which are made as the program runs. A run that failed one would stop
with an internal error rather than publish a wrong result. No test has made a run fail one.
- A worker isn't sent anything that breaks a source's declaration, or a saved window that should
  have closed. It reads nothing more from a source that has reached a checkpoint, until all have.
- No node is sent a message out of place, and each saves only once for a checkpoint.
- No message is skipped, and only what was sent is acknowledged.
- No result has a count of 0.

## What's only tested
- Every run ends without an internal error, and a crash leads to a recovery when it should.
- The input is read as described, and the options reach the run.
- A number outside its limits is refused before the input is read, and the rest are taken. So too,
  an input is refused if its last arrival is too late, and `--autoscale` or `--idle` without
  `--pace`.
- The customers are spread over all the workers.
- A source reads an event as soon as it may, and autoscaling resizes when it should.
- A quiet source follows the clock as soon as it may, and holds off only as described above.
- The report is right in its words and escapes, its timeline, its count of late events, and the
  cost, the backlog and the wait.
- The network is as faulty as was asked, `--chaos` chooses as it should, and long runs stay quick.
- Events from `generate` take about the memory given above, and a run holds its events and its
  timeline's text only once. Those scripts need GNU time, and are skipped without it.
- Skipping the nodes that have nothing to do, to save time, changes no tick or packet.

The tests crash each node, and resize, at every tick of a small job. They compare random jobs under
random faults with plain, slow models of the counts, the figures, autoscaling and quiet sources.
Scripts run the examples above, the limits and long runs, and check a million events against awk.

NOTES.md has the finer rules, and AGENTS.md says where the code and the proofs are.
