// Events, the time windows that they're counted in, and which worker counts each customer.

// Two of these add up without overflow, so every event's window has an end.
pub const max_time = 4_000_000_000_000_000_000

// A time on the events' own clock. Only a pace ties it to the simulation's ticks.
pub type Time = Int where 0 <= it <= max_time
pub type Width = Int where 1 <= it <= max_time

// A number of ticks or things. It has 32 bits, so that adding one to the clock can't overflow.
pub type Positive = Int where 1 <= it <= 0xffff_ffff

// Each worker takes memory, and packets at every checkpoint. The owner chose this limit.
pub const max_workers = 1000
pub type WorkerCount = Int where 1 <= it <= max_workers

// Customers are numbered as the input is read, and only a report needs their names.
pub type Customer = Size

pub data Event { customer: Customer, time: Time }

// One customer's window. It covers the times from `end - width` up to but not including `end`.
pub data Window { end: Int, customer: Customer }

// Windows sort by their ends, which is the order that they close in.
pub Window is Ordered

// A window with no events has no tally.
pub data Tally { window: Window, count: Int } where count > 0

// How many of a window's events these tallies count.
pub spec fn total(tallies: [Tally], window: Window) -> Int {
  tallies.sum(tally => if tally.window == window { tally.count } else { 0 })
}

// How many of these tallies are of a window.
pub spec fn mentions(tallies: [Tally], window: Window) -> Int {
  tallies.count(tally => tally.window == window)
}

pub proof fn mentions_have_counts(tallies: [Tally], window: Window) {
  claim mentions(tallies, window) <= total(tallies, window)
  claim (mentions(tallies, window) == 0) == (total(tallies, window) == 0)
}

// `lateness` is how far a source's declarations stay behind the newest time that it has read.
pub data Windowing { width: Width, lateness: Time }

pub fn Windowing.window_of(self, event: Event) -> Window {
  claim result.customer == event.customer
  claim result.end - @width <= event.time < result.end
  claim result.end % @width == 0

  Window { end: (event.time / @width + 1) * @width, customer: event.customer }
}

// Sources route events by this, and recovery deals out windows by it, so the two always meet.
pub fn owner(customer: Customer, workers: WorkerCount) -> Size {
  claim result < workers

  customer % workers
}

test "a window has its start and not its end" {
  minutes = Windowing { width: 60, lateness: 0 }
  ends = [0, 59, 60].map(time => minutes.window_of(Event { customer: 0, time }).end)
  expect ends == [60, 60, 120]
}

test "the last time has a window of any width" {
  windowing = Windowing { width: each(1, 7, max_time), lateness: 0 }
  expect windowing.window_of(Event { customer: 0, time: max_time }).end > max_time
}
