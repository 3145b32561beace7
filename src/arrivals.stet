// When each event arrives, in a run that replays its input at a pace.
import ./ticks { Tick, no_tick }
import ./windows { Event, Time, max_time }

// How many units of the events' time pass in a tick.
pub type Pace = Int where 1 <= it <= max_time

// Every tick is simulated, even an empty one. The owner chose this limit.
pub const max_arrival_tick = 10_000_000

// The earliest of the sources' first times, which falls at tick 0.
pub fn origin_of(inputs: [List<Event>]) -> Time {
  claim every input in inputs { input.is_empty() or result <= input[0].time }
  claim inputs.all(input => input.is_empty()) or inputs.any(input => input.first()?.time == result)

  inputs.filter_map(input => input.first()?.time).min() else 0
}

// Whether all of a source's first events have arrived by a tick: none has a time of a later tick.
pub spec fn have_arrived(first: [Event], origin: Time, pace: Pace, now: Int) -> Bool {
  every event in first { event.time - origin < (now + 1) * pace }
}

// Whether these are the ticks at which the input's events arrive.
spec fn are_ticks_of(ticks: [Int], input: [Event], origin: Time, pace: Pace) -> Bool {
  ticks.size == input.size and every index, tick in ticks {
    every now: Int {
      (tick <= now) == have_arrived(input[..index + 1], origin, pace, now)
    }
  }
}

pub type Arrivals {
  pub readonly inputs: ProofOnly<List<List<Event>>>,
  pub readonly origin: Time,
  pub readonly pace: Pace,
  ticks: List<List<Int>>,  // when each event of each source arrives, so each list is sorted
}
  claim @ticks.size == @inputs.size
    and every source, input in @inputs { are_ticks_of(@ticks[source], input, @origin, @pace) }

pub fn Arrivals.new(inputs: [List<Event>], pace: Pace) -> Arrivals {
  claim result.inputs == inputs and result.origin == origin_of(inputs) and result.pace == pace

  origin = origin_of(inputs)
  Arrivals {
    inputs: proof_only(inputs),
    origin,
    pace,
    ticks: inputs.map(input => arrival_ticks(input, origin, pace)),
  }
}

fn arrival_ticks(input: [Event], origin: Time, pace: Pace) -> List<Int> {
  claim are_ticks_of(result, input, origin, pace)

  var ticks = List<Int>(), newest: Time = 0
  for index, event in input {
    invariant every earlier in input[..index] { earlier.time <= newest }
    invariant newest == 0 or input[..index].any(earlier => earlier.time == newest)

    newest = max(newest, event.time)
    ticks.push(tick_of(newest, origin, pace))
  }

  ticks
}

// A time before the origin falls at a tick below 0.
fn tick_of(time: Int, origin: Time, pace: Pace) -> Int {
  claim every now: Int { (result <= now) == (time - origin < (now + 1) * pace) }

  (time - origin).floor_div(pace)
}

pub fn Arrivals.tick_of(self, time: Int) -> Int { tick_of(time, @origin, @pace) }

// The time at which a tick begins. It's none once that's beyond the last time that an event can
// have.
pub fn Arrivals.time_at(self, now: Size) -> Time? {
  spec time = @origin + now * @pace
  claim if result is some(present) { present == time } else { time > max_time }

  Time.of(try (try now.checked_mul(@pace)).checked_add(@origin))
}

// How many of a source's events have arrived by this tick.
pub fn Arrivals.count(self, source: Size, now: Int) -> Size {
  spec input = @inputs[source]
  claim result <= input.size and have_arrived(input[..result], @origin, @pace, now)
  claim result == input.size or not have_arrived(input[..result + 1], @origin, @pace, now)

  @ticks[source].partition_point(tick => tick <= now)
}

// When a source's next event arrives, after its first `count`.
pub fn Arrivals.next_tick(self, source: Size, count: Size) -> Tick {
  @ticks[source].get(count) else no_tick
}

// How many events have arrived by this tick, from all the sources.
pub fn Arrivals.total(self, now: Int) -> Size {
  var total = 0
  for source in 0..@ticks.size { total += @count(source, now) }
  total
}

// The tick of the last arrival, or 0 if there are no events.
pub fn Arrivals.last_tick(self) -> Int { @ticks.filter_map(ticks => ticks.last()).max() else 0 }
