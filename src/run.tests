import random
import ./model { all_counts, in_order, random_job }
import ./windows { Event, Time, Windowing, max_time }

// Three sources, which two workers can't keep up with.
fn busy_job() -> Job {
  input = List.filled_by(2000, index => Event { customer: index % 12, time: index })
  windowing = Windowing { width: 100, lateness: 0 }
  Job { inputs: List.filled(3, input), windowing, workers: 2, checkpoint_interval: 20 }
}

test "more workers publish the same results sooner" {
  job = busy_job()
  grown = disturbed(job, [Disturbance { at: 100, action: :resize(6) }], Faults {}, 1)
  expect in_order(grown.published) == all_counts(job)
  expect grown.ticks < undisturbed(job).ticks * 2 / 3
}

test "disturbances happen in order of time, and those that can't happen are reported" {
  crash: Action = :crash(:worker(1))
  too_late = Disturbance { at: 1_000_000, action: crash }
  disturbances = [
    too_late,
    Disturbance { at: 5, action: crash },
    Disturbance { at: 3, action: crash },
  ]
  outcome = disturbed(busy_job(), disturbances, Faults {}, 1)
  expect outcome.timeline[1..3] == [(3, :disturbed(crash)), (5, :not_running(:worker(1)))]
  expect outcome.unreached == [too_late]
}

test "the same seed gives the same run" {
  job = busy_job()
  faults = Faults { max_delay: 4, loss: 10, repeats: 10 }
  expect disturbed(job, [], faults, 1) == disturbed(job, [], faults, 1)
  expect disturbed(job, [], faults, 1) != disturbed(job, [], faults, 2)
}

test "the timeline says how far each input rewinds" {
  // Each source has a customer of its own, and each event a window of its own that stays open.
  // So a worker's share of the windows is as large as one source's offset.
  inputs = List.filled_by(3, customer => {
    List.filled_by([30, 2000, 70][customer], time => Event { customer, time })
  })

  job = Job { ..busy_job(), inputs, windowing: Windowing { width: 1, lateness: 10_000 } }
  outcome = disturbed(job, [Disturbance { at: 100, action: :resize(3) }], Faults {}, 1)
  [_, (100, :started(checkpoint, offsets, shares))] = outcome.timeline.filter(
    ((_, happening)) => happening is :started(_, _, _)
  ) else panic("the pipeline starts twice")
  expect checkpoint > 0 and offsets == shares
  expect offsets[0] == 30 and 70 < offsets[1] < 2000 and offsets[2] == 70
}

test "the timeline accounts for every checkpoint and every result" {
  job = busy_job()
  outcome = undisturbed(job)
  var completed = 0, due_at = job.checkpoint_interval, released = 0, published = 0
  for (tick, happening) in outcome.timeline[1..] {
    match happening {
      :checkpoint_begun(number) => {
        // Only the last may be early, since the end of the inputs cuts the pause short.
        is_last = outcome.timeline.all(((_, later)) => later != :checkpoint_begun(number + 1))
        expect number == completed + 1 and (tick == due_at or (is_last and tick < due_at))
      }
      :checkpoint_completed(number, open, closed, none) => {
        completed += 1
        due_at = tick + job.checkpoint_interval
        released += closed
        expect number == completed and (open == 0) == (released == outcome.published.size)
      }
      :published(count) => published += count
      else => panic("nothing else happens in an undisturbed run")
    }

    expect published <= released
  }

  expect completed > 3 and released == all_counts(job).size and published == released
}

test "an undisturbed run has the starting workers and a perfect network" {
  outcome = undisturbed(busy_job())
  expect outcome.timeline[0] == (0, :started(0, [0, 0, 0], [0, 0]))
  expect outcome == disturbed(busy_job(), [], Faults { max_delay: 1, loss: 0, repeats: 0 }, 7)
}

test "each event is either counted or late, however the run is disturbed" (seed: u32) {
  var rng = random.new(seed)
  job = random_job(edit rng)
  resize = Disturbance { at: rng.below(100), action: :resize(3) }
  outcome = disturbed(job, [resize], Faults {}, seed)
  counted = all_counts(job).sum(tally => tally.count)
  expect outcome.late == job.inputs.sum(input => input.size) - counted
}

// The figures of an undisturbed run of one source, whose results are published at tick 6.
fn figures_of(times: [Time], pace: Int) -> Figures? {
  inputs = [times.map(time => Event { customer: 0, time })]
  windowing = Windowing { width: 10, lateness: max_time }
  undisturbed(Job { ..busy_job(), inputs, windowing, pace }).figures
}

test "a result that's published before its window ends hasn't waited" {
  expect figures_of([0], 1) == Figures { cost: 16, backlog: 1, wait: 0 }
}

test "a window that ends before the origin has waited since then" {
  expect figures_of([105, 3], 10)?.wait == 6 + 10
  expect figures_of([max_time, 3], 1)?.wait == 6 + max_time - 10
}
