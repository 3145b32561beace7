# Notes

## Open questions about the spec
None.

## Rules that must always hold
1. Each window's count is published once.
2. A published count includes each accepted event once.
3. Recovery uses only a checkpoint that every worker and every source completed.
4. A window closes only after all of its inputs have declared that they're past its end.
5. A result stays hidden until its checkpoint completes.
6. After a crash or a resize, each open window goes to the one worker that gets its customer's
   events, with its count intact.
7. However it's disturbed, a run publishes the same results as an undisturbed one.
8. A number outside its limits, which README.md lists, is refused before any work is done, and every
   number within them is taken.
9. No run ever has more than 1,000 workers, whoever chose the resize.
10. No event is read before it arrives.
11. None of `--pace`, `--autoscale` and `--idle` changes the published results, or which events are
    late.
12. Autoscaling resizes only on the tick after a checkpoint completes, and only to within its range.
13. No source follows the clock before it has been without an event for `--idle`'s ticks, and only
    its own reading or crash puts off its becoming quiet.
14. Byte order marks at the very start of a line, however many, change nothing that's printed.

## Other rules
- Windows don't overlap, start at multiples of `--window`, and include their start but not their
  end. A customer's window with no accepted events publishes nothing.
- An event is late if its source has already read a time that's at least `--lateness` past the end
  of the event's window. Every other event is accepted, whatever the other sources have declared.
- The end of an input declares that it's past every window.
- Times are whole numbers from 0 to 4e18. `--checkpoint-every`, and `generate`'s sources and
  customers, fit in 32 bits. Beyond those and README.md's limits, only memory limits a run.
- Blank lines are skipped, like comments. Any other bad line stops the command.
- A byte order mark that isn't at the very start of a line is ordinary text.
- A backslash in a name is printed as an escape too, where it would seem to begin one.
- Sources are numbered from 0 in the order that they first appear, and workers from 0.
- Ticks are the simulation's clock, and only `--pace` ties them to the events' times. In a tick a
  source reads up to 8 events and a worker counts up to 4. A node that crashes is back after 10
  ticks.
- Any node may crash, and it comes back with its disk. The network may lose, repeat and reorder
  packets, but never damages them.
- A crash of any node but the publisher sends the whole pipeline back to the latest checkpoint, once
  that node is back. It doesn't if the node hadn't yet heard of the pipeline's latest start, and so
  lost nothing, or if the run ends first.
- A resize goes back to the latest complete checkpoint too, even if it's to the same number of
  workers. It doesn't wait for a fresh one.
- The undisturbed run has the starting number of workers and a perfect network. The comparison
  ignores the order of publication.
- At one tick, a resize by `--autoscale` comes first, then the resizes that were asked for, and then
  the crashes.
- A crash is refused if the input has no such source, or if neither `--workers` nor any resize gives
  the run that worker. The resizes that `--chaos` chooses count too, and so does `--autoscale`'s
  MAX. A crash of a node that isn't running at that tick, or any disturbance after the run has
  ended, is reported, even with `--quiet`, and doesn't change the exit code.
- `--chaos` spreads its disturbances over the length of the undisturbed run, and resizes to at most
  4 more workers than the run started with, and never to more than 1,000. It crashes only workers
  that there are at that tick, but may choose a node that's already down. It takes no account of
  `--autoscale`, so it may also choose a worker that autoscaling has dropped.
- With `--pace N`, time T falls at tick (T − origin) / N, rounded down, where the origin is the
  earliest of the sources' first times. Events arrive at the same ticks in both runs, whatever has
  crashed. The end of an input needs no wait. An input that arrives too late is refused before
  either run.
- The backlog is measured at a tick's end, and includes late events. A tick's cost is its workers
  after its resizes, crashed ones included. With nothing to measure, a figure is 0.
- A result's wait is never below 0. A window that ends before the origin ends at a tick below 0, and
  its wait counts from there.
- A checkpoint's need is (that tick's backlog + the last 100 ticks' arrivals) / 300, rounded up.
  `--workers` is a need at tick 0, and a resize by `--resize` or `--chaos` is one at its tick, and
  takes effect even outside the range. No crash makes autoscaling forget a need.
- At each completion but the final one, the target is the greatest need of the last 300 ticks,
  brought within MIN..MAX. "Last" includes the present tick. If the target differs from the present
  workers, an ordinary resize follows at the next tick.
- A quiet source declares after the tick's reading and before its markers, by the time origin +
  tick × pace, and tells the workers only when it has passed another window's end.
- A source stops reading while 64 of its messages to a node aren't acknowledged, so it can be quiet
  though its events have arrived. If it's only waiting for its next event to arrive, it follows the
  clock like any other. Otherwise two limits apply, until it has read all that has arrived, has
  found its input's end or is rewound:
  - It makes no declaration that would turn away an event that's otherwise accepted, and then leaves
    the clock alone. Which events were late would otherwise depend on the network and the crashes.
  - It makes at most 64 declarations by the clock. Over a slow network they could otherwise keep it
    backed up for ever, so that it never read again.
- No source follows the clock beyond the last time, 4e18. Every event has arrived by then.
- Arrivals and the choice of a target send no packets.
- Neither waiting nodes nor open windows may make a long run slow. A run needn't be quick in the
  cases that README.md lists: many sources or workers with frequent checkpoints, many workers even
  without a pace, hundreds of sources, many recoveries of many open windows, heavy loss, and
  `--idle` with tiny windows over a bad network.
