# Notes

## Open questions about the spec
- **Which events are "accepted"?** The spec doesn't say. Here a source accepts an event unless it has
  already declared that it's past the end of the event's window. That depends only on the source's
  own earlier events, so a rerun accepts the same ones. The rest are reported as late.
- **Does a resize wait for a fresh checkpoint?** Here it doesn't. Like a crash, it goes back to the
  latest complete one, and the work since then is done again.
- **What may fail?** Here any node may crash, but it comes back, and its disk survives. The network
  loses, repeats and reorders packets, but doesn't damage them.

## Rules that must always hold
1. Each window's count is published once.
2. A published count includes each accepted event once.
3. Recovery uses only a checkpoint that every worker and every source completed.
4. A window closes only after all of its inputs have declared that they're past its end.
5. A result stays hidden until its checkpoint completes.
6. After a crash or a resize, each open window goes to the one worker that gets its customer's
   events, with its count intact.
7. However it's disturbed, a run publishes the same results as an undisturbed one.
