// Makes up events to try the pipeline on.
import random
import ./windows { Positive }

// About this many events happen in each unit of time.
const events_per_unit = 5

// Passes on one line for each event. Most are a little out of order, and a few trail by enough to
// be late with the default window and lateness.
pub fn lines<E>(
  events: Size,
  sources: Positive,
  customers: Positive,
  seed: Int,
  add: fn([u8]) fails E,
) {
  var rng = random.new(seed)
  for index in 0..events {
    lag = if rng.below(50) == 0 { rng.below(90) } else { rng.below(10) }
    time = max(index / events_per_unit - lag, 0)
    add("input-{index % sources} customer-{rng.below(customers)} {time}\n")
  }
}
