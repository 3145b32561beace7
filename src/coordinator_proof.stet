part of coordinator

// Whether the first message to each node starts it from this checkpoint.
pub spec fn has_started(sent: Streams, base: Checkpoint, workers: WorkerCount) -> Bool {
  has_started_sources(sent, base, workers, base.positions.size)
    and has_started_workers(sent, base, workers, workers)
}

spec fn has_started_sources(
  sent: Streams,
  base: Checkpoint,
  workers: WorkerCount,
  count: Size,
) -> Bool {
  every source in 0..count {
    sent.of(:source(source)).first() is some(:start_reading(position, told))
      and position == base.positions.get(source)
      and told == workers
  }
}

spec fn has_started_workers(
  sent: Streams,
  base: Checkpoint,
  workers: WorkerCount,
  count: Size,
) -> Bool {
  every worker in 0..count {
    sent.of(:worker(worker)).first() is some(:start_counting(watermarks, open))
      and watermarks == base.positions.map(position => position.watermark)
      and is_share(open, worker, base, workers)
  }
}

pub spec fn is_share(open: [Tally], worker: Int, base: Checkpoint, workers: WorkerCount) -> Bool {
  every window: Window {
    total(open, window)
      == if worker == owner(window.customer, workers) { base.open_count(window) } else { 0 }
  }
}

// Whether these are the nth positions that the sources reported. The 0th are those of the base.
pub spec fn are_reported(positions: [Position], base: Checkpoint, popped: Streams, n: Int) -> Bool {
  n >= 0 and positions.size == base.positions.size and every source, start in base.positions {
    if n == 0 {
      positions[source] == start
    } else {
      saved_positions(popped.of(:source(source))).get(n - 1) == positions[source]
    }
  }
}

// The nth part that each worker reported.
pub spec fn nth_parts(popped: Streams, workers: WorkerCount, n: Int) -> [Part?] {
  range_list(0, workers).map(worker => saved_parts(popped.of(:worker(worker))).get(n - 1))
}

// Whether the latest checkpoint is made of each node's next report after those of `previous`.
pub spec fn Coordinator.has_completed_after(self, previous: Checkpoint) -> Bool {
  n = @latest.number - @base.number
  parts = nth_parts(@mailbox.popped, @workers, n)
  @attempt is not none
    and are_reported(previous.positions, @base, @mailbox.popped, n - 1)
    and (every slot in parts { slot is not none })
    and @latest.open.map(snapshot => some(snapshot)) == parts.map(slot => slot?.open)
    and @latest.closed == parts.flat_map(slot => slot?.closed else [])
}

spec fn position_in(draft: Draft?, source: Int) -> [Position] {
  if draft is some(begun) and begun.positions.get(source) is some(some(position)) {
    [position]
  } else {
    []
  }
}

spec fn part_in(draft: Draft?, worker: Int) -> [Part] {
  if draft is some(begun) and begun.parts.get(worker) is some(some(part)) { [part] } else { [] }
}

// Whether each node's place in the draft has all that it reported after its first `completed`.
spec fn holds_the_next(
  draft: Draft?,
  popped: Streams,
  completed: Int,
  sources: Size,
  workers: WorkerCount,
) -> Bool {
  completed >= 0
    and (every source in 0..sources {
      reports = saved_positions(popped.of(:source(source)))
      completed <= reports.size and reports[completed..] == position_in(draft, source)
    })
    and every worker in 0..workers {
      reports = saved_parts(popped.of(:worker(worker)))
      completed <= reports.size and reports[completed..] == part_in(draft, worker)
    }
}

// A draft, and the messages that had been read when it was as it is.
spec data Filing { draft: Draft?, popped: Streams }

// Whether each place has gained just what was since read from its own node.
spec fn Filing.leads_to(self, draft: Draft?, popped: Streams) -> Bool {
  draft?.number == @draft?.number
    and draft?.positions.size == @draft?.positions.size
    and draft?.parts.size == @draft?.parts.size
    and (every source: Size {
      gains(
        position_in(@draft, source),
        position_in(draft, source),
        saved_positions(@popped.of(:source(source))),
        saved_positions(popped.of(:source(source))),
      )
    })
    and every worker: Size {
      gains(
        part_in(@draft, worker),
        part_in(draft, worker),
        saved_parts(@popped.of(:worker(worker))),
        saved_parts(popped.of(:worker(worker))),
      )
    }
}

spec fn gains<T: Exact>(was: [T], place: [T], earlier: [T], reports: [T]) -> Bool {
  if was.is_empty() {
    identical(reports, earlier + place)
  } else {
    identical(reports, earlier) and identical(place, was)
  }
}
