// One run of a job from start to end, with its disturbances and a timeline of what happened.
import ./autoscale { Autoscaler, WorkerRange }
import ./cluster { Cluster }
import ./coordinator { Coordinator, Progress }
import ./exactly_once { is_exactly_once, right_results_agree }
import ./figures { Figures, Meter }
import ./job { Job }
import ./network { Faults, Traffic }
import ./protocol { Node }
import ./ticks { Tick }
import ./windows { Tally, WorkerCount }

pub type Action = crash(Node) | resize(WorkerCount)
pub data Disturbance { at: Tick, action: Action }

pub type Happening =
  | disturbed(Action)
  | not_running(Node)  // so it couldn't crash
  | autoscaled(WorkerCount)
  | started(checkpoint: Size, offsets: List<Size>, shares: List<Size>)
  | checkpoint_begun(Size)
  | checkpoint_completed(number: Size, open: Size, released: Size, backlog: Size?)
  | published(Size)

pub data Outcome {
  published: List<Tally>,
  late: Size,
  ticks: Tick,
  traffic: Traffic,
  timeline: List<(Tick, Happening)>,
  unreached: List<Disturbance>,  // those set for after the run had ended
  figures: Figures? = none,      // if the job has a pace
}

pub fn undisturbed(job: Job) -> Outcome {
  claim is_exactly_once(job, result.published)

  disturbed(job, [], Faults {}, 0)
}

// With a range, the run is also resized by its load. The job then has to have a pace.
pub fn disturbed(
  job: Job,
  disturbances: [Disturbance],
  faults: Faults,
  seed: Int,
  range: WorkerRange? = none,
) -> Outcome {
  // Each window's count is published once, and includes each accepted event once.
  claim is_exactly_once(job, result.published)

  // Unless a resize was asked for at its tick, it's autoscaling's. That comes only on the tick
  // after a checkpoint completes, and only to within the range.
  claim before Cluster.resize(resized, workers) {
    disturbances.has(Disturbance { at: resized.now, action: :resize(workers) })
      or (last Cluster.tick returned progress
        and progress == :checkpoint_completed
        and range is some(limits)
        and limits.fewest <= workers <= limits.most)
  }

  var cluster = Cluster(job, faults, seed), timeline = List<(Tick, Happening)>()
  var upcoming = Deque.of(disturbances.sorted_by(disturbance => disturbance.at))
  var meter = Meter(), scaler = range.map(limits => Autoscaler(limits, job.workers))
  while not cluster.is_done() {
    invariant scaler?.range == range
    invariant every waiting in upcoming.items() { disturbances.has(waiting) }

    now = cluster.now
    while upcoming.first() is some(next) and next.at == now {
      timeline.push((now, apply(edit cluster, next.action)))
      if next.action is :resize(workers) and edit scaler is some(told) {
        told.add_need(now, workers)
      }

      upcoming.pop_front()
    }

    published_before = cluster.publisher.published.size
    progress = cluster.tick()
    results = cluster.publisher.published[published_before..]
    backlog = measure(edit meter, cluster, progress, results, now)
    if not results.is_empty() { timeline.push((now, :published(results.size))) }
    if progress is some(made) {
      timeline.push((now, describe(made, cluster.coordinator, backlog)))
    }

    // The cluster is now at the start of the next tick, whose disturbances have yet to come.
    if progress == :checkpoint_completed and edit scaler is some(asked) {
      if new_size(edit asked, cluster, now) is some(workers) {
        cluster.resize(workers)
        timeline.push((cluster.now, :autoscaled(workers)))
      }
    }
  }

  Outcome {
    published: cluster.publisher.published,
    late: cluster.coordinator.latest.positions.sum(position => position.late),
    ticks: cluster.now,
    traffic: cluster.network.traffic,
    timeline,
    unreached: upcoming.into_list(),
    figures: if job.pace is none { none } else { meter.figures },
  }
}

// However it's disturbed or autoscaled, a run publishes the same results as an undisturbed one.
pub proof fn disturbances_change_nothing(
  job: Job,
  disturbances: [Disturbance],
  faults: Faults,
  seed: Int,
  range: WorkerRange?,
  tally: Tally,
) {
  claim if undisturbed(job) returns expected
      and disturbed(job, disturbances, faults, seed, range) returns actual {
    actual.published.count_of(tally) == expected.published.count_of(tally)
  }

  if undisturbed(job) returns expected
      and disturbed(job, disturbances, faults, seed, range) returns actual {
    right_results_agree(job, expected.published, actual.published, tally)
  }
}

// A pace changes nothing in the results either, whether or not quiet sources follow its clock.
pub proof fn pace_changes_nothing(job: Job, tally: Tally) {
  spec flat_out = Job { ..job, pace: none, idle: none }
  claim if undisturbed(flat_out) returns expected and undisturbed(job) returns actual {
    actual.published.count_of(tally) == expected.published.count_of(tally)
  }

  if undisturbed(flat_out) returns expected and undisturbed(job) returns actual {
    right_results_agree(job, expected.published, actual.published, tally)
  }
}

fn apply(edit cluster: Cluster, action: Action) -> Happening {
  match action {
    :crash(node) if not cluster.is_running(node) => return :not_running(node)
    :crash(node) => cluster.crash(node)
    :resize(workers) => cluster.resize(workers)
  }

  :disturbed(action)
}

// Adds the tick that has just ended, and returns the backlog if a checkpoint completed in it. Does
// nothing if the job has no pace.
fn measure(
  edit meter: Meter,
  cluster: Cluster,
  progress: Progress?,
  results: [Tally],
  now: Tick,
) -> Size? {
  arrivals = try cluster.arrivals
  meter.add_tick(cluster.coordinator.workers)
  meter.add_results(results, arrivals, now)
  if progress != :checkpoint_completed { return none }

  meter.add_checkpoint(cluster.coordinator.latest, arrivals, now)
  figures.backlog(arrivals, cluster.coordinator.latest, now)
}

// Returns the number of workers to resize to, if any, after a checkpoint has completed.
fn new_size(edit scaler: Autoscaler, cluster: Cluster, now: Tick) -> WorkerCount? {
  claim scaler.range == old scaler.range
  claim if result is some(workers) { scaler.range.fewest <= workers <= scaler.range.most }

  arrivals = cluster.arrivals else panic("autoscaling needs a pace")
  latest = cluster.coordinator.latest
  if latest.is_final { return none }

  need = autoscale.need(figures.backlog(arrivals, latest, now), arrivals, now)
  target = scaler.choose(now, need)
  if target == cluster.coordinator.workers { none } else { target }
}

fn describe(progress: Progress, coordinator: Coordinator, backlog: Size?) -> Happening {
  // The timeline gives the offsets that recovery sends to the sources.
  claim if progress is :started {
    result is :started(number, offsets, _)
      and number == coordinator.latest.number
      and offsets == coordinator.latest.positions.map(position => position.offset)
  }

  latest = coordinator.latest
  match progress {
    :started => :started(
      latest.number,
      latest.positions.map(position => position.offset),
      latest.deal(coordinator.workers).map(share => share.size),
    )
    :checkpoint_begun => :checkpoint_begun(latest.number + 1)
    :checkpoint_completed =>
      :checkpoint_completed(latest.number, latest.open_windows(), latest.closed.size, backlog)
  }
}
