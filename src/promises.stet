// What a source and a worker each promise of the reports that they send in one epoch. A promise
// mentions only the messages that its own node has read and sent, so it's proved node by node.
import ./cuts { cut, declared, events, markers, saved_positions }
import ./protocol { Message }
import ./source { Position }
import ./streams { Streams }
import ./windows { Event, Positive, Window, Windowing, owner }

// What a source was told to do.
pub spec data Reading {
  input: List<Event>,
  windowing: Windowing,
  start: Position,
  workers: Positive,
}

// None unless a start as a source is the first thing that the node read from the coordinator.
pub spec fn Reading.told_in(popped: Streams, input: [Event], windowing: Windowing) -> Reading? {
  some(:start_reading(start, workers)) = popped.of(:coordinator).first() else return none
  Reading { input, windowing, start, workers }
}

// Whether it starts from a position that its input really has.
pub spec fn Reading.is_sound(self) -> Bool { @start.fits(@input, @windowing) }

// How many of a window's events the source owes a worker, once it has read up to `position`.
pub spec fn Reading.owed(self, worker: Int, position: Position, window: Window) -> Int {
  if worker != owner(window.customer, @workers) { return 0 }
  position.accepted(@input, @windowing, window) - @start.accepted(@input, @windowing, window)
}

// Whether a worker's stream has just the events that it's owed, and that position's watermark.
pub spec fn Reading.is_carried_by(
  self,
  stream: [Message],
  worker: Int,
  position: Position,
) -> Bool {
  position.fits(@input, @windowing)
    and declared(stream, @start.watermark) == position.watermark
    and every window: Window { events(stream, window) == @owed(worker, position, window) }
}

// A source's promise: its nth marker cuts each worker's stream at the nth position that it saves.
pub spec fn Reading.is_kept_by(self, sent: Streams) -> Bool {
  opaque
  saved = saved_positions(sent.of(:coordinator))
  every worker in 0..@workers {
    markers(sent.of(:worker(worker))) == saved.size and every index, position in saved {
      @is_carried_by(cut(sent.of(:worker(worker)), index + 1), worker, position)
    }
  }
}
