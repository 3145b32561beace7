import random
import ./chaos
import ./fixtures { events_at }
import ./model {
  all_counts, arrived_by, in_order, origin, random_busy_inputs, random_faults, random_inputs,
  random_job, random_paced_job,
}
import ./windows { Event, Time, Windowing, max_time }

const busy_input = List.filled_by(2000, index => Event { customer: index % 12, time: index })
const busy_inputs = List.filled(3, busy_input)

// Three sources, which two workers can't keep up with.
fn busy_job() -> Job {
  windowing = Windowing { width: 100, lateness: 0 }
  Job { inputs: busy_inputs, windowing, workers: 2, checkpoint_interval: 20 }
}

test "more workers publish the same results sooner" {
  job = busy_job()
  grown = disturbed(job, [Disturbance { at: 100, action: :resize(6) }], Faults {}, 1)
  expect in_order(grown.published) == all_counts(job)
  expect grown.ticks < undisturbed(job).ticks * 2 / 3
}

test "disturbances happen in order of time, and those that can't happen are reported" {
  crash: Action = :crash(:worker(1))
  too_late = Disturbance { at: 1_000_000, action: crash }
  disturbances = [
    too_late,
    Disturbance { at: 5, action: crash },
    Disturbance { at: 3, action: crash },
  ]
  outcome = disturbed(busy_job(), disturbances, Faults {}, 1)
  expect outcome.timeline[1..3] == [(3, :disturbed(crash)), (5, :not_running(:worker(1)))]
  expect outcome.unreached == [too_late]
}

test "the same seed gives the same run" {
  job = busy_job()
  faults = Faults { max_delay: 4, loss: 10, repeats: 10 }
  expect disturbed(job, [], faults, 1) == disturbed(job, [], faults, 1)
  expect disturbed(job, [], faults, 1) != disturbed(job, [], faults, 2)
}

test "the timeline says how far each input rewinds" {
  // Each source has a customer of its own, and each event a window of its own that stays open.
  // So a worker's share of the windows is as large as one source's offset.
  inputs = List.filled_by(3, customer => {
    List.filled_by([30, 2000, 70][customer], time => Event { customer, time })
  })

  job = Job { ..busy_job(), inputs, windowing: Windowing { width: 1, lateness: 10_000 } }
  outcome = disturbed(job, [Disturbance { at: 100, action: :resize(3) }], Faults {}, 1)
  [_, (100, :started(checkpoint, offsets, shares))] = outcome.timeline.filter(
    ((_, happening)) => happening is :started(_, _, _)
  ) else panic("the pipeline starts twice")
  expect checkpoint > 0 and offsets == shares
  expect offsets[0] == 30 and 70 < offsets[1] < 2000 and offsets[2] == 70
}

test "the timeline accounts for every checkpoint and every result" {
  job = busy_job()
  outcome = undisturbed(job)
  var completed = 0, due_at = job.checkpoint_interval, released = 0, published = 0
  for (tick, happening) in outcome.timeline[1..] {
    match happening {
      :checkpoint_begun(number) => {
        // Only the last may be early, since the end of the inputs cuts the pause short.
        is_last = outcome.timeline.all(((_, later)) => later != :checkpoint_begun(number + 1))
        expect number == completed + 1 and (tick == due_at or (is_last and tick < due_at))
      }
      :checkpoint_completed(number, open, closed, none) => {
        completed += 1
        due_at = tick + job.checkpoint_interval
        released += closed
        expect number == completed and (open == 0) == (released == outcome.published.size)
      }
      :published(count) => published += count
      else => panic("nothing else happens in an undisturbed run")
    }

    expect published <= released
  }

  expect completed > 3 and released == all_counts(job).size and published == released
}

test "an undisturbed run has the starting workers and a perfect network" {
  outcome = undisturbed(busy_job())
  expect outcome.timeline[0] == (0, :started(0, [0, 0, 0], [0, 0]))
  expect outcome == disturbed(busy_job(), [], Faults { max_delay: 1, loss: 0, repeats: 0 }, 7)
}

test "each event is either counted or late, however the run is disturbed" (seed: u32) {
  var rng = random.new(seed)
  inputs = random_inputs(edit rng)
  job = random_job(inputs, edit rng)
  resize = Disturbance { at: rng.below(100), action: :resize(3) }
  outcome = disturbed(job, [resize], Faults {}, seed)
  counted = all_counts(job).sum(tally => tally.count)
  expect outcome.late == job.inputs.sum(input => input.size) - counted
}

// The figures of an undisturbed run of one source, whose results are published at tick 6.
fn figures_of(times: [Time], pace: Int) -> Figures? {
  inputs = [events_at(times)]
  windowing = Windowing { width: 10, lateness: max_time }
  undisturbed(Job { ..busy_job(), inputs, windowing, pace }).figures
}

test "a result that's published before its window ends hasn't waited" {
  expect figures_of([0], 1) == Figures { cost: 16, backlog: 1, wait: 0 }
}

test "a window that ends before the origin has waited since then" {
  expect figures_of([105, 3], 10)?.wait == 6 + 10
  expect figures_of([max_time, 3], 1)?.wait == 6 + max_time - 10
}

// A paced run's figures, and the ticks of its completions' backlogs and of its autoscaling.
data Account {
  figures: Figures? = none,
  backlogs: List<(Tick, Size?)> = [],
  resizes: List<(Tick, WorkerCount)> = [],
}

fn account_of(outcome: Outcome) -> Account {
  var account = Account { figures: outcome.figures }
  for (tick, happening) in outcome.timeline {
    if happening is :checkpoint_completed(_, _, _, backlog) {
      account.backlogs.push((tick, backlog))
    }

    if happening is :autoscaled(workers) { account.resizes.push((tick, workers)) }
  }

  account
}

// Drives a cluster by the words of README.md and NOTES.md, slowly and forgetting nothing.
fn model_account(
  job: Job,
  chosen: [Disturbance],
  faults: Faults,
  seed: Int,
  range: WorkerRange?,
) -> Account {
  pace = job.pace else panic("the job has a pace")
  var cluster = Cluster(job, faults, seed), account = Account {}
  var workers = job.workers, needs: List<(Int, Int)> = [(0, job.workers)]
  var costs = List<Int>(), backlogs: List<Int> = [0], waits: List<Int> = [0]
  while not cluster.is_done() {
    now = cluster.now
    if account.resizes.last() is some((at, target)) and at == now {
      cluster.resize(target)
      workers = target
    }

    for disturbance in chosen.filter(disturbance => disturbance.at == now) {
      _ = apply(edit cluster, disturbance.action)
      if disturbance.action is :resize(asked) {
        workers = asked
        needs.push((now, asked))
      }
    }

    earlier = cluster.publisher.published.size
    progress = cluster.tick()
    for tally in cluster.publisher.published[earlier..] {
      waits.push(now - (tally.window.end - origin(job.inputs)).floor_div(pace))
    }

    arrived = arrived_by(job.inputs, pace, now).sum()
    backlog = arrived - cluster.coordinator.latest.positions.sum(position => position.offset)
    backlogs.push(backlog)
    costs.push(workers)
    if progress != :checkpoint_completed { continue }

    account.backlogs.push((now, backlog))
    recent = arrived - (if now < 100 { 0 } else { arrived_by(job.inputs, pace, now - 100).sum() })
    needs.push((now, (backlog + recent + 299) / 300))
    if range is some(limits) and not cluster.coordinator.latest.is_final {
      greatest = needs.filter(((at, _)) => at >= now - 299).map(need => need.1).max() else 0
      target = greatest.clamp(limits.fewest, limits.most)
      if target != workers { account.resizes.push((now + 1, target)) }
    }
  }

  figures = Figures { cost: costs.sum(), backlog: backlogs.max() else 0, wait: waits.max() else 0 }
  Account { ..account, figures }
}

test "under chaos, the figures, the autoscaling and the results are the model's" (seed: u32) {
  var rng = random.new(seed)
  inputs = random_busy_inputs(edit rng)
  var job = random_paced_job(inputs, edit rng)
  if rng.below(2) == 0 { job.idle = rng.between(1, 40) }
  faults = random_faults(edit rng)
  fewest = rng.between(1, 3)
  range: WorkerRange? = if rng.below(4) == 0 {
    none
  } else {
    WorkerRange { fewest, most: fewest + rng.below(6) }
  }

  calm = undisturbed(job)
  expect account_of(calm) == model_account(job, [], Faults {}, 0, none)

  chosen = chaos.disturbances(job, [], rng.below(12), calm.ticks, seed)
  rough = disturbed(job, chosen, faults, seed, range)
  expect account_of(rough) == model_account(job, chosen, faults, seed, range)
  expect in_order(rough.published) == all_counts(job)
  expect rough.late == undisturbed(Job { ..job, pace: none, idle: none }).late
}

test "autoscaling comes before the disturbances of its tick" {
  job = Job { ..busy_job(), pace: 1 }
  range = WorkerRange { fewest: 5, most: 5 }
  (at, _) = account_of(disturbed(job, [], Faults {}, 1, range)).resizes[0]
  actions: List<Action> = [:crash(:worker(4)), :resize(7)]
  outcome = disturbed(job, actions.map(action => Disturbance { at, action }), Faults {}, 1, range)
  happenings = outcome.timeline.filter(entry => entry.0 == at).map(entry => entry.1)
  expect happenings[..3] == [:autoscaled(5), :disturbed(actions[0]), :disturbed(actions[1])]
}

test "a pace at which everything arrives at once changes nothing but the figures" {
  faults = Faults { max_delay: 4, loss: 10, repeats: 10 }
  paced = disturbed(Job { ..busy_job(), pace: max_time }, [], faults, 1)
  flat_out = disturbed(busy_job(), [], faults, 1)
  expect Outcome { ..paced, timeline: flat_out.timeline, figures: none } == flat_out
}

// One worker, at a pace of 1. A source is quiet at each tick that it doesn't read.
fn idle_job(inputs: [List<Event>], windowing: Windowing) -> Job {
  Job { inputs, windowing, workers: 1, checkpoint_interval: 20, pace: 1, idle: 1 }
}

test "a burst that takes longer than its window to read loses nothing to the clock" {
  inputs = [events_at(List.filled(1000, 0) + [900])]
  job = idle_job(inputs, Windowing { width: 10, lateness: 0 })
  outcome = disturbed(job, [], Faults { max_delay: each(1, 30) }, 1)
  expect outcome.published.map(tally => tally.count) == [1000, 1] and outcome.late == 0
}

test "a source's own declarations don't keep it from reading on over a slow network" {
  // It passes a window's end at every tick, and no waiting event would ever be late.
  origin = 2_000_000_000_000
  var times: List<Time> = List.filled(each(1, 64), origin)
  if each(false, true) { times.push(origin + 2000) }
  inputs = [events_at(times)]
  job = Job { ..idle_job(inputs, Windowing { width: 1, lateness: origin / 2 }), workers: 8 }
  var cluster = Cluster(job, Faults { max_delay: 300 }, 1)
  while not cluster.is_done() {
    expect cluster.now < 10_000
    _ = cluster.tick()
  }

  expect in_order(cluster.publisher.published) == all_counts(job)
}

test "a source can be quiet when the clock has passed the last time" {
  inputs = [events_at([0] + List.filled(1000, max_time))]
  job = idle_job(inputs, Windowing { width: 10, lateness: 0 })
  outcome = undisturbed(Job { ..job, pace: each(max_time / 3, max_time) })
  expect outcome.published.map(tally => tally.count) == [1, 1000]
}

test "if no source is ever quiet, --idle changes nothing" (seed: u32) {
  var rng = random.new(seed)
  inputs = random_busy_inputs(edit rng)
  job = random_paced_job(inputs, edit rng)
  faults = random_faults(edit rng)
  plain = disturbed(job, [], faults, seed)
  expect disturbed(Job { ..job, idle: plain.ticks }, [], faults, seed) == plain
}
