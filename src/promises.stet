// What a source and a worker each promise of the reports that they send in one epoch. A promise
// mentions only the messages that its own node has read and sent, so it's proved node by node.
import ./cuts { cut, declared, events, markers, saved_positions }
import ./protocol { Message }
import ./source { Position }
import ./streams { Streams }
import ./windows { Event, Tally, Window, Windowing, WorkerCount, mentions, owner, total }
import ./worker { Part }

// What a source was told to do.
pub spec data Reading {
  input: List<Event>,
  windowing: Windowing,
  start: Position,
  workers: WorkerCount,
}

// None unless a start as a source is the first thing that the node read from the coordinator.
pub spec fn Reading.told_in(popped: Streams, input: [Event], windowing: Windowing) -> Reading? {
  some(:start_reading(start, workers)) = popped.of(:coordinator).first() else return none
  Reading { input, windowing, start, workers }
}

// Whether it starts from a position that its input really has.
pub spec fn Reading.is_sound(self) -> Bool { @start.fits(@input, @windowing) }

// How many of a window's events the source owes a worker, once it has read up to `position`.
pub spec fn Reading.owed(self, worker: Int, position: Position, window: Window) -> Int {
  if worker != owner(window.customer, @workers) { return 0 }
  position.accepted(@input, @windowing, window) - @start.accepted(@input, @windowing, window)
}

// Whether a worker's stream has just the events that it's owed, and that position's watermark.
pub spec fn Reading.is_carried_by(
  self,
  stream: [Message],
  worker: Int,
  position: Position,
) -> Bool {
  position.fits(@input, @windowing)
    and declared(stream, @start.watermark) == position.watermark
    and every window: Window { events(stream, window) == @owed(worker, position, window) }
}

// A source's promise: its nth marker cuts each worker's stream at the nth position that it saves.
pub spec fn Reading.is_kept_by(self, sent: Streams) -> Bool {
  opaque
  saved = saved_positions(sent.of(:coordinator))
  every worker in 0..@workers {
    markers(sent.of(:worker(worker))) == saved.size and every index, position in saved {
      @is_carried_by(cut(sent.of(:worker(worker)), index + 1), worker, position)
    }
  }
}

// All that a worker was given: what it was started with, and each source's stream.
pub spec data Intake { watermarks: List<Int>, open: List<Tally>, streams: List<List<Message>> }
  where streams.size == watermarks.size

// None unless a start as a worker is the first thing that the node read from the coordinator.
pub spec fn Intake.told_in(popped: Streams) -> Intake? {
  some(:start_counting(watermarks, open)) = popped.of(:coordinator).first() else return none
  streams = range_list(0, watermarks.size).map(source => popped.of(:source(source)))
  Intake { watermarks, open, streams }
}

// What came before each source's nth marker.
pub spec fn Intake.up_to(self, n: Int) -> Intake {
  Intake { ..self, streams: @streams.map(stream => cut(stream, n)) }
}

pub spec fn Intake.has_passed(self, window: Window) -> Bool {
  every source, stream in @streams { window.end <= declared(stream, @watermarks[source]) }
}

pub spec fn Intake.count(self, window: Window) -> Int {
  total(@open, window) + @streams.sum(stream => events(stream, window))
}

// Whether a part has the whole count of each window that hadn't closed by the previous markers: as
// closed, in one tally, if every source has now passed it, and otherwise as open.
pub spec fn is_part_between(part: Part, previous: Intake, now: Intake) -> Bool {
  opaque
  every window: Window {
    count = if previous.has_passed(window) { 0 } else { now.count(window) }
    total(part.closed, window) == (if now.has_passed(window) { count } else { 0 })
      and part.open.count(window) == (if now.has_passed(window) { 0 } else { count })
      and mentions(part.closed, window) <= 1
      and if previous.has_passed(window) { now.has_passed(window) }
  }
}

// A worker's promise: its nth part is of just what came before every source's nth marker.
pub spec fn Intake.is_kept_by(self, parts: [Part]) -> Bool {
  opaque
  (every stream in @streams { markers(stream) >= parts.size })
    and every index, part in parts { is_part_between(part, @up_to(index), @up_to(index + 1)) }
}
