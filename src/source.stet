// The rules of a source, which reads one input in order and says how far its time has come.
import ./accepted { accepted_in, is_accepted }
import ./ticks { Tick, no_tick }
import ./windows { Event, Time, Window, Windowing }

// The watermark of a source that has read all of its input. It's past the end of every window.
pub const end_of_time = Int.max_value()

// A source's input, as it stands at one tick.
pub data Feed {
  events: [Event],               // all of them, which it can read again from any offset
  arrived: Size,                 // how many are there to be read yet
  next_arrival: Tick = no_tick,  // when there will be more
}

// All that a source knows, so going back to an earlier Position rewinds it exactly.
pub data Position {
  offset: Size = 0,    // how many events it has read
  late: Size = 0,      // how many of those it turned away
  watermark: Int = 0,  // it will accept nothing more for a window that ends at or before this
}

pub fn Position.is_finished(self) -> Bool { @watermark == end_of_time }

// Whether a source gets here by reading this input: its watermark turns away just the late events.
pub spec fn Position.fits(self, input: [Event], windowing: Windowing) -> Bool {
  opaque
  if @watermark == end_of_time { return @offset == input.size }

  @offset <= input.size
    and spares(@watermark, input, @offset, input.size, windowing)
    and every event: Event {
      windowing.window_of(event).end <= @watermark
        or is_accepted(event, input[..@offset], windowing)
    }
}

// Whether a watermark turns away none of the accepted events between two offsets.
spec fn spares(watermark: Int, input: [Event], from: Int, to: Int, windowing: Windowing) -> Bool {
  every index in max(from, 0)..min(to, input.size) {
    if is_accepted(input[index], input[..index], windowing) {
      windowing.window_of(input[index]).end > watermark
    }
  }
}

// Whether the events that haven't arrived are all still to come at this time.
pub spec fn is_before_arrival(present: Time, feed: Feed) -> Bool {
  feed.arrived >= feed.events.size
    or any event in feed.events[..feed.arrived + 1] { event.time > present }
}

// How many of the events before this position are accepted into a window.
pub spec fn Position.accepted(self, input: [Event], windowing: Windowing, window: Window) -> Int {
  accepted_in(input[..min(@offset, input.size)], windowing, window)
}

// Reads the next event, and returns the window to count it in. Returns none if the event is late,
// or if the input has ended.
pub fn Position.advance(edit self, input: [Event], windowing: Windowing) -> Window? {
  // A source never takes back a declaration, or accepts an event that would break one.
  claim @watermark >= old @watermark
  claim if result is some(window) { window.end > old @watermark }

  // Each event is read once, and is accepted unless the source was already past its window.
  claim if input.get(old @offset) is some(event) {
    @offset == old @offset + 1
      and @late == old @late + (if result is none { 1 } else { 0 })
      and if windowing.window_of(event).end > old @watermark {
        result == windowing.window_of(event)
      } else {
        result is none
      }
  } else {
    result is none and @is_finished() and @offset == old @offset and @late == old @late
  }

  // It declares no more than the event that it read allows.
  claim if input.get(old @offset) is some(event) {
    @watermark <= max(old @watermark, event.time - windowing.lateness)
  }

  // So it passes on each accepted event once, and no other.
  claim if (old self).fits(input, windowing) { @fits(input, windowing) }
  claim if (old self).fits(input, windowing) {
    every window: Window {
      @accepted(input, windowing, window)
        == (old self).accepted(input, windowing, window) + (if result == window { 1 } else { 0 })
    }
  }

  event = input.get(@offset) else {
    @watermark = end_of_time
    return none
  }

  @offset += 1
  window = windowing.window_of(event)
  if window.end <= @watermark {
    @late += 1
    return none
  }

  @watermark = max(@watermark, watermark_at(event.time, windowing))
  window
}

// Only a window's end matters to a worker, so rounding down to one saves declarations.
fn watermark_at(time: Time, windowing: Windowing) -> Int {
  claim result <= time - windowing.lateness < result + windowing.width
  claim every event: Event {
    end = windowing.window_of(event).end
    (end <= result) == (end <= time - windowing.lateness)
  }

  (time - windowing.lateness).floor_div(windowing.width) * windowing.width
}

// Whether its next event has yet to arrive. The end of the input needs no wait.
pub fn Position.awaits_arrival(self, feed: Feed) -> Bool {
  feed.arrived <= @offset < feed.events.size
}

// The earliest time that would let a source which hasn't finished declare any more.
pub fn Position.next_declaration(self, windowing: Windowing) -> Int {
  @watermark + windowing.lateness + windowing.width
}

// Declares what an event of the present time would allow. Returns false, and declares nothing, if
// that would make an event late which has arrived and is waiting to be read.
pub fn Position.follow_clock(edit self, present: Time, feed: Feed, windowing: Windowing) -> Bool {
  proved require is_before_arrival(present, feed)

  // It reads nothing, and declares no more than an event of that time would allow.
  claim @offset == old @offset and @late == old @late
  claim old @watermark <= @watermark <= max(old @watermark, present - windowing.lateness)
  claim if result {
    @watermark + windowing.width > present - windowing.lateness
  } else {
    @watermark == old @watermark
  }

  // It makes no event late, and only one that has arrived can hold it back.
  claim if (old self).fits(feed.events, windowing) { @fits(feed.events, windowing) }
  claim if (old self).awaits_arrival(feed) { result }

  passed = watermark_at(present, windowing)

  // A copy looks through the waiting events, until they'd take it as far as the clock does.
  var ahead = copy self
  while ahead.watermark < passed and not ahead.awaits_arrival(feed) {
    invariant if @awaits_arrival(feed) { ahead == self }
    invariant if @fits(feed.events, windowing) {
      ahead.fits(feed.events, windowing)
        and spares(passed, feed.events, @offset, ahead.offset, windowing)
    }

    if ahead.advance(feed.events, windowing) is some(window) and window.end <= passed {
      return false
    }
  }

  @watermark = max(@watermark, passed)
  true
}

// Once a source has declared that it's past a window, the rest of its input adds nothing to it.
pub proof fn passed_is_final(
  position: Position,
  input: [Event],
  windowing: Windowing,
  window: Window,
) {
  require position.fits(input, windowing), window.end <= position.watermark
  claim position.accepted(input, windowing, window) == accepted_in(input, windowing, window)
}
