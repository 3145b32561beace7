// Checkpoints: how one is put together, and how its open windows are dealt out again.
import ./snapshot { Snapshot }
import ./source { Position }
import ./windows { Tally, Window, WorkerCount, owner, total }
import ./worker { Part }

// A complete checkpoint. Other modules can get one only from `initial` and `Draft.complete`, so
// they have no way to recover from, or publish, one that lacks a part.
pub type Checkpoint {
  pub readonly number: Size,
  pub readonly positions: List<Position>,  // one for each source
  pub readonly open: List<Snapshot>,       // one for each worker that saved it
  pub readonly closed: List<Tally>,        // the results that this checkpoint releases
  pub readonly is_final: Bool,             // kept, since a run asks at every tick
}
  claim @is_final == @positions.all(position => position.is_finished())

// The state before anything has been read.
pub fn Checkpoint.initial(sources: Size) -> Checkpoint {
  claim result.positions.size == sources and result.open.is_empty() and result.closed.is_empty()
  claim every position in result.positions { position == Position {} }

  Checkpoint {
    number: 0,
    positions: List.filled(sources, Position {}),
    open: [],
    closed: [],
    is_final: sources == 0,
  }
}

pub fn Checkpoint.events_covered(self) -> Size { @positions.sum(position => position.offset) }

// How many of a window's events it has saved as open.
pub spec fn Checkpoint.open_count(self, window: Window) -> Int {
  @open.sum(snapshot => snapshot.count(window))
}

pub fn Checkpoint.open_windows(self) -> Size { @open.sum(snapshot => snapshot.size) }

// Returns each worker's share of the open windows.
pub fn Checkpoint.deal(self, workers: WorkerCount) -> List<List<Tally>> {
  claim result.size == workers

  // The worker that will get a customer's events gets all of its counts, and no other gets any.
  claim every index, share in result {
    every window: Window {
      total(share, window)
        == if index == owner(window.customer, workers) { @open_count(window) } else { 0 }
    }
  }

  var shares = List.filled(workers, List<Tally>())
  for done, snapshot in @open {
    invariant shares.size == workers and every index, share in shares {
      every window: Window {
        dealt = @open[..done].sum(earlier => earlier.count(window))
        total(share, window) == if index == owner(window.customer, workers) { dealt } else { 0 }
      }
    }

    deal_out(snapshot.tallies(), edit shares, workers)
  }

  shares
}

fn deal_out(tallies: [Tally], edit shares: List<List<Tally>>, workers: WorkerCount) {
  require shares.size == workers
  claim shares.size == workers and every index, share in shares {
    every window: Window {
      total(share, window) - total((old shares)[index], window)
        == if index == owner(window.customer, workers) { total(tallies, window) } else { 0 }
    }
  }

  for tally in tallies { shares[owner(tally.window.customer, workers)].push(tally) }
}

// A checkpoint whose parts are still coming in. It has a place for each source and each worker.
pub data Draft { number: Size, positions: List<Position?>, parts: List<Part?> }

pub fn Draft.new(number: Size, sources: Size, workers: WorkerCount) -> Draft {
  claim result.number == number
  claim result.positions.size == sources and result.parts.size == workers
  claim result.positions.all(slot => slot is none) and result.parts.all(slot => slot is none)

  Draft { number, positions: List.filled(sources, none), parts: List.filled(workers, none) }
}

pub spec fn Draft.is_full(self) -> Bool {
  @positions.all(slot => slot is not none) and @parts.all(slot => slot is not none)
}

// Returns none while any part is missing.
pub fn Draft.complete(self) -> Checkpoint? {
  claim (result is not none) == @is_full()
  claim if result is some(checkpoint) {
    checkpoint.number == @number
      and checkpoint.open.size == @parts.size
      and checkpoint.positions.map(position => some(position)) == @positions
      and checkpoint.open.map(snapshot => some(snapshot)) == @parts.map(slot => slot?.open)
      and checkpoint.closed == @parts.flat_map(slot => slot?.closed else [])
  }

  if @positions.any(slot => slot is none) or @parts.any(slot => slot is none) { return none }

  positions = @positions.map(slot => slot else panic("every source has reported"))
  Checkpoint {
    number: @number,
    is_final: positions.all(position => position.is_finished()),
    positions,
    open: @parts.map(slot => (slot else panic("every worker has reported")).open),
    closed: @parts.flat_map(slot => (slot else panic("every worker has reported")).closed),
  }
}
