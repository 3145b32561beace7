// What a paced run costs, and how far it falls behind its input.
import ./arrivals { Arrivals }
import ./checkpoint { Checkpoint }
import ./ticks { Tick }
import ./windows { Tally, WorkerCount }

pub data Figures {
  cost: Int = 0,      // in worker-ticks
  backlog: Size = 0,  // the greatest of any tick
  wait: Int = 0,      // the longest of any result, in ticks
}

// How many events have arrived by this tick, and lie beyond the checkpoint's positions.
pub fn backlog(arrivals: Arrivals, latest: Checkpoint, now: Tick) -> Size {
  arrivals.total(now) - latest.events_covered()
}

// Measures a run as it goes.
pub type Meter {
  pub readonly figures: Figures = Figures {},
  covered: Size = 0,  // how many events the latest checkpoint covers
}

pub fn Meter.new() -> Meter { Meter {} }

pub fn Meter.add_tick(edit self, workers: WorkerCount) { @figures.cost += workers }

// Call this when a checkpoint completes. A backlog only grows until then, and the last checkpoint
// leaves none, so the greatest is on the tick before one of them.
pub fn Meter.add_checkpoint(edit self, latest: Checkpoint, arrivals: Arrivals, now: Tick) {
  @figures.backlog = max(@figures.backlog, arrivals.total(now - 1) - @covered)
  @covered = latest.events_covered()
}

// The end of the inputs closes windows before they end, so a result may not have waited at all.
pub fn Meter.add_results(edit self, results: [Tally], arrivals: Arrivals, now: Tick) {
  for tally in results {
    @figures.wait = max(@figures.wait, now - arrivals.tick_of(tally.window.end))
  }
}
