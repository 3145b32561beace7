// What a window's count ought to be, in terms of the input alone. The proofs hold the pipeline to
// these definitions, so they know nothing of watermarks, workers or checkpoints.
import ./windows { Event, Window, Windowing }

// An event is late if its source has already read a time that's at least `lateness` past the end
// of the event's window.
pub spec fn is_accepted(event: Event, earlier: [Event], windowing: Windowing) -> Bool {
  every other in earlier {
    other.time - windowing.lateness < windowing.window_of(event).end
  }
}

// How many of one source's events are accepted into this window.
pub spec fn accepted_in(input: [Event], windowing: Windowing, window: Window) -> Int {
  claim result >= 0

  event = input.last() else return 0
  earlier = input[..input.size - 1]
  is_counted = windowing.window_of(event) == window and is_accepted(event, earlier, windowing)
  accepted_in(earlier, windowing, window) + (if is_counted { 1 } else { 0 })
}
