// What a paced run costs, and how far it falls behind its input.
import ./arrivals { Arrivals }
import ./checkpoint { Checkpoint }
import ./ticks { Tick }
import ./windows { Tally, WorkerCount }

pub data Figures {
  cost: Int = 0,      // in worker-ticks
  backlog: Size = 0,  // the greatest of any tick
  wait: Int = 0,      // the longest of any result, in ticks
}

// Measures a run as it goes.
pub type Meter {
  pub readonly arrivals: Frozen<Arrivals>,
  pub readonly figures: Figures = Figures {},
  pub readonly backlog: Size = 0,  // when the latest checkpoint completed
  covered: Size = 0,               // how many events that checkpoint covers
}

pub fn Meter.new(take arrivals: Frozen<Arrivals>) -> Meter { Meter { arrivals } }

pub fn Meter.add_tick(edit self, workers: WorkerCount) { @figures.cost += workers }

// The end of the inputs closes windows before they end, so a result may not have waited at all.
pub fn Meter.add_results(edit self, results: [Tally], now: Tick) {
  for tally in results {
    @figures.wait = max(@figures.wait, now - @arrivals.tick_of(tally.window.end))
  }
}

// Call this when a checkpoint completes. A backlog only grows until then, and the last checkpoint
// leaves none, so the greatest is on the tick before one of them.
pub fn Meter.add_checkpoint(edit self, latest: Checkpoint, now: Tick) {
  @figures.backlog = max(@figures.backlog, @backlog_at(now - 1))
  @covered = latest.events_covered()
  @backlog = @backlog_at(now)
}

// How many events have arrived by a tick, and lie beyond the latest checkpoint's positions.
fn Meter.backlog_at(self, tick: Int) -> Size { @arrivals.total(tick) - @covered }
