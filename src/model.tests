// What a job should publish, worked out slowly from the rules' words, and random jobs to try.
import random
import ./job { Job }
import ./network { Faults }
import ./windows { Event, Tally, Window, Windowing }

// The counts of the first `offsets[source]` events of each source, in order of window.
pub fn counts_up_to(job: Job, offsets: [Size]) -> List<Tally> {
  Windowing { width, lateness } = job.windowing
  var counts = Map<Window, Int>()
  for source, input in job.inputs {
    var newest = 0
    for event in input[..offsets[source]] {
      end = event.time - event.time % width + width
      is_late = newest - lateness >= end
      newest = max(newest, event.time)
      if not is_late { counts.increment(Window { end, customer: event.customer }) }
    }
  }

  in_order(counts.map((window, count) => Tally { window, count }))
}

pub fn all_counts(job: Job) -> List<Tally> {
  counts_up_to(job, job.inputs.map(input => input.size))
}

pub fn in_order(tallies: [Tally]) -> List<Tally> { tallies.sorted_by(tally => tally.window) }

// The earliest of the sources' first times.
pub fn origin(inputs: [List<Event>]) -> Int {
  inputs.filter(input => not input.is_empty()).map(input => input[0].time).min() else 0
}

// How many of each source's events have arrived by a tick: those before the first whose time
// belongs to a later tick.
pub fn arrived_by(inputs: [List<Event>], pace: Int, now: Int) -> List<Size> {
  next_tick_starts = origin(inputs) + (now + 1) * pace
  inputs.map(input => input.find_where(event => event.time >= next_tick_starts) else input.size)
}

// The sources' clocks run at different speeds, and their events are out of order.
pub fn random_inputs(edit rng: random.Rng) -> List<List<Event>> {
  customers = rng.between(1, 9)
  var inputs = List<List<Event>>()
  for _ in 0..rng.between(1, 4) {
    pace = rng.between(1, 4)
    var input = List<Event>()
    for index in 0..rng.below(800) {
      input.push(Event { customer: rng.below(customers), time: index / pace + rng.below(15) })
    }

    inputs.push(input)
  }

  inputs
}

pub fn random_job(inputs: [List<Event>], edit rng: random.Rng) -> Job {
  Job {
    inputs,
    windowing: Windowing { width: rng.between(1, 40), lateness: rng.below(15) },
    workers: rng.between(1, 5),
    checkpoint_interval: rng.between(1, 15),
  }
}

// Each source has busy spells, of many events in each unit of time, and quiet ones.
pub fn random_busy_inputs(edit rng: random.Rng) -> List<List<Event>> {
  var inputs = List<List<Event>>()
  for _ in 0..rng.between(1, 4) {
    var input = List<Event>(), start = rng.below(100)
    for _ in 0..rng.between(1, 3) {
      density = rng.between(1, 20)
      for index in 0..rng.below(500) {
        input.push(Event { customer: rng.below(9), time: start + index / density + rng.below(15) })
      }

      start += rng.below(700)
    }

    inputs.push(input)
  }

  inputs
}

pub fn random_paced_job(inputs: [List<Event>], edit rng: random.Rng) -> Job {
  Job {
    inputs,
    windowing: Windowing { width: rng.between(1, 80), lateness: rng.below(15) },
    workers: rng.between(1, 5),
    checkpoint_interval: rng.between(1, 40),
    pace: rng.between(1, 3),
  }
}

pub fn random_faults(edit rng: random.Rng) -> Faults {
  Faults { max_delay: rng.between(1, 6), loss: rng.below(30), repeats: rng.below(50) }
}
