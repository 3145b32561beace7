# Notes

## Open questions about the spec
None.

## Rules that must always hold
1. Each window's count is published once, and includes each accepted event once.
2. A window closes only after all of its inputs have declared that they're past its end, and its
   result stays hidden until its checkpoint completes.
3. Recovery uses only a checkpoint that every worker and every source completed. Each open window
   goes to the one worker that gets its customer's events, with its count intact.
4. No disturbance, and none of `--pace`, `--autoscale` and `--idle`, changes the published results
   or which events are late.
5. A number outside its limits, which README.md lists, is refused before any work is done, and every
   number within them is taken.
6. No run ever has more than 1,000 workers, whoever chose the resize.
7. No event is read before it arrives.
8. Autoscaling resizes only on the tick after a checkpoint completes, and only to within its range.
9. No source follows the clock before it has been without an event for `--idle`'s ticks, and only
   its own reading or crash puts off its becoming quiet.
10. Byte order marks at the very start of a line, however many, change nothing that's printed.
11. A large input needs no more memory than test/memory.sh records for it, give or take a tenth. The
    events are held only once, and so is the timeline's text.

## Other rules
These are the ones that neither SPEC.md nor README.md gives.

**Limits and names**
- `--checkpoint-every`, and `generate`'s sources and customers, fit in 32 bits. Beyond those and
  README.md's limits, only memory limits a run.
- A backslash in a name is printed as an escape, where it would seem to begin one.

**Crashes and resizes**
- A node that crashes is back after 10 ticks, with its disk. The network never damages a packet.
- A crash of any node but the publisher sends the whole pipeline back to the latest checkpoint, once
  that node is back. It doesn't if the node hadn't yet heard of the pipeline's latest start, and so
  lost nothing, or if the run ends first.
- A resize rewinds even if it's to the same number of workers, and doesn't wait for a fresh
  checkpoint.
- At one tick, a resize by `--autoscale` comes first, then the resizes that were asked for, and then
  the crashes.
- A crash is refused if the input has no such source, or if nothing gives the run that worker.
  `--workers`, `--resize`, the resizes that `--chaos` chooses and `--autoscale`'s MAX all count.
- `--chaos` spreads its disturbances over the length of the undisturbed run, and resizes to at most
  4 more workers than the run started with. It crashes only workers that there are at that tick, but
  may choose a node that's already down. It takes no account of `--autoscale`, so it may also choose
  a worker that autoscaling has dropped.

**Paced runs**
- A time's tick is rounded down. Events arrive at the same ticks in both runs, whatever has crashed,
  and the end of an input needs no wait. An input that arrives too late is refused before either
  run.
- The backlog is measured at a tick's end, and includes late events. A tick's cost is its workers
  after its resizes, crashed ones included. With nothing to measure, a figure is 0.
- A result's wait is never below 0. A window that ends before tick 0's time ends at a tick below 0,
  and its wait counts from there.
- `--workers` is a need at tick 0, and a resize by `--resize` or `--chaos` is one at its own tick.
  No crash makes autoscaling forget a need, and its last 100 or 300 ticks include the present one.
- Autoscaling doesn't resize after the final checkpoint, or to the workers that the run already has.

**Quiet sources**
- A quiet source declares after the tick's reading and before it saves for a checkpoint, by the time
  at which that tick begins. It tells the workers only when it has passed another window's end.
- No source follows the clock beyond the last time, 4e18. Every event has arrived by then.
- A source stops reading while 64 of its messages to a node aren't acknowledged, so it can be quiet
  though its events have arrived. If it's only waiting for its next event to arrive, it follows the
  clock like any other. Otherwise README.md's two limits apply, until it has read all that has
  arrived, has found its input's end or is rewound:
  - Once a declaration would turn away an event that's otherwise accepted, it leaves the clock
    alone. Which events were late would otherwise depend on the network and the crashes.
  - Without the limit of 64, its declarations could keep it backed up for ever over a slow network,
    so that it never read again.
