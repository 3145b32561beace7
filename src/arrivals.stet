// When each event arrives, in a run that replays its input at a pace.
import ./windows { Event, Time, max_time }

// How many units of the events' time pass in a tick.
pub type Pace = Int where 1 <= it <= max_time

// Every tick is simulated, even an idle one. The owner chose this limit.
pub const max_arrival_tick = 10_000_000

// The earliest of the sources' first times, which falls at tick 0.
pub fn origin_of(inputs: [List<Event>]) -> Time {
  inputs.filter_map(input => input.first()?.time).min() else 0
}

pub type Arrivals {
  origin: Time,
  pace: Pace,
  ticks: List<List<Int>>,  // when each event of each source arrives, so each list is sorted
}

pub fn Arrivals.new(inputs: [List<Event>], pace: Pace) -> Arrivals {
  origin = origin_of(inputs)
  Arrivals { origin, pace, ticks: inputs.map(input => arrival_ticks(input, origin, pace)) }
}

fn arrival_ticks(input: [Event], origin: Time, pace: Pace) -> List<Int> {
  var ticks = List<Int>(), newest: Time = 0
  for event in input {
    newest = max(newest, event.time)
    ticks.push(tick_of(newest, origin, pace))
  }

  ticks
}

// A time before the origin falls at a tick below 0.
fn tick_of(time: Int, origin: Time, pace: Pace) -> Int { (time - origin).floor_div(pace) }

pub fn Arrivals.tick_of(self, time: Int) -> Int { tick_of(time, @origin, @pace) }

// How many of a source's events have arrived by this tick.
pub fn Arrivals.count(self, source: Size, now: Int) -> Size {
  @ticks[source].partition_point(tick => tick <= now)
}

// How many events have arrived by this tick, from all the sources.
pub fn Arrivals.total(self, now: Int) -> Size {
  var total = 0
  for source in 0..@ticks.size { total += @count(source, now) }
  total
}

// The tick of the last arrival, or 0 if there are no events.
pub fn Arrivals.last_tick(self) -> Int { @ticks.filter_map(ticks => ticks.last()).max() else 0 }
