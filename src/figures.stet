// What a paced run costs, and how far it falls behind its input.
import ./arrivals { Arrivals }
import ./checkpoint { Checkpoint }
import ./link { Tick }
import ./windows { Tally, WorkerCount }

pub data Figures {
  cost: Int = 0,      // in worker-ticks
  backlog: Size = 0,  // the greatest of any tick
  wait: Int = 0,      // the longest of any result, in ticks
}

// How many events have arrived by this tick, and lie beyond the checkpoint's positions.
pub fn backlog(arrivals: Arrivals, latest: Checkpoint, now: Tick) -> Size {
  arrivals.total(now) - latest.positions.sum(position => position.offset)
}

pub fn Figures.add_tick(edit self, workers: WorkerCount, backlog: Size) {
  @cost += workers
  @backlog = max(@backlog, backlog)
}

// The end of the inputs closes windows before they end, so a result may not have waited at all.
pub fn Figures.add_results(edit self, results: [Tally], arrivals: Arrivals, now: Tick) {
  for tally in results { @wait = max(@wait, now - arrivals.tick_of(tally.window.end)) }
}
