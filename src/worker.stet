// The rules of a worker, which counts its customers' events and closes their windows.
import sorted { SortedMap }
import ./snapshot { Journal, Snapshot }
import ./windows { Tally, Window, total }

// A worker's part of a checkpoint: its unfinished windows, and those closed since the last one.
pub data Part { open: Snapshot, closed: List<Tally> }

pub type Worker {
  pub readonly watermarks: List<Int>,  // the latest declaration of each source
  pub readonly marked: List<Bool>,  // whether each source's marker for the next checkpoint has come
  pub readonly open: SortedMap<Window, Int>,
  pub readonly closed: List<Tally>,  // hidden here until the next checkpoint
  journal: Journal? = none,  // none if the next checkpoint has to list the open windows afresh
}
  claim @open.is_valid() and @marked.size == @watermarks.size

  // A window is closed only if every source has declared that it's past its end.
  claim every tally in @closed { is_passed(tally.window, @watermarks) }

  // The others are open, so no window is both, and none is closed twice.
  claim every entry in @open.entries() { not is_passed(entry.key, @watermarks) }
  claim every window: Window { @closed.count(tally => tally.window == window) <= 1 }

  // Its journal is up to date for every window that's open, or may yet be.
  claim if @journal is some(journal) {
    every window: Window {
      is_passed(window, @watermarks) or journal.count(window) == open_count(@open, window)
    }
  }

spec fn open_count(open: SortedMap<Window, Int>, window: Window) -> Int {
  open.entries().sum(entry => if entry.key == window { entry.value } else { 0 })
}

pub spec fn is_passed(window: Window, watermarks: [Int]) -> Bool {
  every watermark in watermarks { window.end <= watermark }
}

// How many of a window's events the worker has counted and not handed over.
pub spec fn Worker.held(self, window: Window) -> Int {
  open_count(@open, window) + total(@closed, window)
}

pub fn Worker.new(take watermarks: List<Int>, open: [Tally]) -> Worker {
  require open.all(tally => watermarks.any(watermark => watermark < tally.window.end))
  claim result.watermarks == old watermarks and result.closed.is_empty()
  claim not result.marked.has(true)
  claim every window: Window { result.held(window) == total(open, window) }

  var counts = SortedMap.new<Window, Int>()
  for tally in open { counts.get_or_insert(tally.window, 0) += tally.count }
  Worker { marked: List.filled(watermarks.size, false), watermarks, open: counts, closed: [] }
}

// What follows a source's marker belongs to the next checkpoint. It has to wait until the other
// markers have come, or it would be saved now and then read again after a rewind.
pub fn Worker.is_listening(self, source: Size) -> Bool { not @marked[source] }

pub fn Worker.add_event(edit self, source: Size, window: Window) {
  require @is_listening(source)

  // A source keeps its word, so a closed window is never opened again.
  require window.end > @watermarks[source]
  claim every other: Window {
    @held(other) == (old self).held(other) + (if other == window { 1 } else { 0 })
  }

  claim @closed == old @closed and @watermarks == old @watermarks and @marked == old @marked

  @open.get_or_insert(window, 0) += 1
  if @journal is some(journal) { @journal = journal.with_event(window) }
}

// Notes that a source is past this time, and closes the windows that all sources are now past.
pub fn Worker.declare(edit self, source: Size, watermark: Int) {
  require @is_listening(source) and watermark >= @watermarks[source]
  claim @watermarks == (old @watermarks).with_item_at(source, watermark) and @marked == old @marked
  claim every window: Window { @held(window) == (old self).held(window) }

  // A window that was due to close before this call doesn't close again.
  claim every tally in @closed {
    (old @closed).has(tally) or not is_passed(tally.window, old @watermarks)
  }

  @watermarks[source] = watermark
  slowest = @watermarks.min() else panic("there's a source")
  while @open.first() is some(first) and first.key.end <= slowest {
    invariant @open.is_valid()
    invariant every tally in @closed { not @open.has(tally.window) }
    invariant every window: Window { @closed.count(tally => tally.window == window) <= 1 }
    invariant every entry in @open.entries() { not is_passed(entry.key, old @watermarks) }
    invariant every tally in @closed {
      (old @closed).has(tally) or not is_passed(tally.window, old @watermarks)
    }

    entry = @open.pop_first() else panic("there's a first entry")
    @closed.push(Tally { window: entry.key, count: entry.value })
  }
}

// Notes a source's marker. If it's the last to come, returns this worker's part of the checkpoint.
pub fn Worker.mark(edit self, source: Size) -> Part? {
  require @is_listening(source)
  claim (result is not none)
    == every other, is_marked in old @marked { is_marked or other == source }
  claim @watermarks == old @watermarks and identical(@open, old @open)

  // Each closed window is handed over once.
  claim if result is some(part) {
    part.closed == old @closed and @closed.is_empty() and not @marked.has(true)
  } else {
    @closed == old @closed and @marked == (old @marked).with_item_at(source, true)
  }

  // The part holds each event that was counted, once.
  claim if result is some(part) {
    every window: Window {
      part.open.count(window) + total(part.closed, window) == (old self).held(window)
    }
  }

  @marked[source] = true
  if @marked.has(false) { return none }

  @marked = List.filled(@marked.size, false)
  journal = if @journal is some(kept) and not kept.is_stale(@open.size) {
    kept
  } else {
    Journal(@open.iter().map((window, count) => Tally { window, count }))
  }

  @journal = journal
  slowest = @watermarks.min() else panic("there's a source")
  open = journal.snapshot(slowest, @open.size)
  Part { open, closed: replace(edit @closed, []) }
}
