// How a worker saves its open windows without copying them all for each checkpoint. Its checkpoints
// share one list of them, and a record of the events that it has counted since.
import ./windows { Tally, Window, total }

type Entries = listed(List<Tally>) | counted(Window, earlier: Frozen<Entries>)

spec fn count_in(entries: Entries, window: Window) -> Int {
  match entries {
    :listed(tallies) => total(tallies, window)
    :counted(other, earlier) =>
      count_in(earlier.value, window) + (if other == window { 1 } else { 0 })
  }
}

// A list is made afresh once it has had an event for each 16 of its windows. So making lists costs
// each event about 16 copies at most, and recovery has few events to add to one.
const windows_per_event = 16

// The counts of a worker's windows, including any that have closed since they were listed.
pub type Journal {
  entries: Frozen<Entries>,
  listed: Size,  // how many windows were listed
  room: Size,    // for how many more events
}

pub spec fn Journal.count(self, window: Window) -> Int { count_in(@entries.value, window) }

pub fn Journal.new(take open: List<Tally>) -> Journal {
  claim every window: Window { result.count(window) == total(old open, window) }

  listed = open.size
  Journal { entries: Frozen.of(Entries.listed(open)), listed, room: listed / windows_per_event }
}

// Returns none if the journal is full.
pub fn Journal.with_event(self, window: Window) -> Journal? {
  claim if result is some(longer) {
    every other: Window {
      longer.count(other) == @count(other) + (if other == window { 1 } else { 0 })
    }
  }

  room = try Size.of(@room - 1)
  Journal { entries: Frozen.of(Entries.counted(window, @entries)), listed: @listed, room }
}

// Whether so few windows are still open that it mostly holds closed ones.
pub fn Journal.is_stale(self, open: Size) -> Bool { open < @listed / 2 }

// A worker's open windows at one checkpoint. Keep it small, since its size is part of every
// message's.
pub type Snapshot {
  entries: Frozen<Entries>,
  closed_until: Int,        // the windows that end at or before this aren't open
  pub readonly size: Size,  // how many are
}

pub spec fn Snapshot.count(self, window: Window) -> Int {
  if window.end <= @closed_until { 0 } else { count_in(@entries.value, window) }
}

pub fn Journal.snapshot(self, closed_until: Int, size: Size) -> Snapshot {
  claim every window: Window {
    result.count(window) == if window.end <= closed_until { 0 } else { @count(window) }
  }

  Snapshot { entries: @entries, closed_until, size }
}

// Returns one tally for each open window.
pub fn Snapshot.tallies(self) -> List<Tally> {
  claim every window: Window { total(result, window) == @count(window) }

  var events = Map<Window, Int>(), entries = @entries
  while entries.value is :counted(window, earlier) {
    invariant every other: Window {
      count_in(entries.value, other) + (events.get(other) else 0) == count_in(@entries.value, other)
    }

    events.get_or_insert(window, 0) += 1
    entries = earlier
  }

  :listed(listed) = entries.value else panic("a journal begins with a list")
  var tallies = with_events(listed, events)
  tallies.retain(tally => tally.window.end > @closed_until)
  tallies
}

// Adds each window's events to its tally, or else gives it one.
fn with_events(listed: [Tally], take events: Map<Window, Int>) -> List<Tally> {
  claim every window: Window {
    total(result, window) == total(listed, window) + ((old events).get(window) else 0)
  }

  var tallies = copy listed
  for index in 0..tallies.size {
    invariant every window: Window {
      total(tallies, window) + (events.get(window) else 0)
        == total(listed, window) + ((old events).get(window) else 0)
    }

    if events.is_empty() { break }
    tallies[index].count += events.swap_remove(tallies[index].window) else 0
  }

  spec merged = tallies
  for window, count in events {
    invariant every other: Window {
      total(tallies, other)
        == total(merged, other) + (if _rest.has(other) { 0 } else { events.get(other) else 0 })
    }

    tallies.push(Tally { window, count })
  }

  tallies
}
