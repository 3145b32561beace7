import random
import ./model { all_counts, counts_up_to, in_order, random_faults, random_job }
import ./windows { Tally }

// Runs to the end, and checks the whole pipeline against the model at every checkpoint.
fn Cluster.finish_checked(edit self) {
  var checked = @coordinator.latest.number, released = List<Tally>()
  while not @is_done() {
    expect @now < 100_000
    @tick()
    latest = @coordinator.latest
    if latest.number != checked {
      checked = latest.number
      released.extend(latest.closed)

      // Each accepted event before the markers is in one window, which is either open or released.
      offsets = latest.positions.map(position => position.offset)
      expect in_order(released + latest.open) == counts_up_to(@job, offsets)

      for tally in latest.closed {
        expect latest.positions.all(position => position.watermark >= tally.window.end)
      }
    }

    expect @publisher.published.size <= released.size
  }

  expect @publisher.published == released
  expect in_order(released) == all_counts(@job)
}

test "a pipeline publishes the model's counts over a faulty network" (seed: u32) {
  var rng = random.new(seed)
  job = random_job(edit rng)
  var cluster = Cluster(job, random_faults(edit rng), seed)
  cluster.finish_checked()
}

test "a job with no sources, or with empty ones, publishes nothing" {
  inputs = List.filled(each(0..3), List<Event>())
  windowing = Windowing { width: 10, lateness: 0 }
  job = Job { inputs, windowing, workers: 2, checkpoint_interval: 1_000_000 }
  var cluster = Cluster(job, Faults {}, 1)
  cluster.finish_checked()
  expect cluster.publisher.published == []
}
