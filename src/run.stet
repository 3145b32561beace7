// One run of a job from start to end, with its disturbances and a timeline of what happened.
import ./autoscale { Autoscaler, WorkerRange }
import ./cluster { Cluster }
import ./coordinator { Coordinator, Progress }
import ./exactly_once { is_exactly_once, right_results_agree }
import ./figures { Figures, Meter }
import ./job { Job }
import ./network { Faults, Traffic }
import ./protocol { Node }
import ./ticks { Tick }
import ./windows { Tally, WorkerCount }

pub type Action = crash(Node) | resize(WorkerCount)
pub data Disturbance { at: Tick, action: Action }

pub type Happening =
  | disturbed(Action)
  | not_running(Node)  // so it couldn't crash
  | autoscaled(WorkerCount)
  | started(checkpoint: Size, offsets: List<Size>, shares: List<Size>)
  | checkpoint_begun(Size)
  | checkpoint_completed(number: Size, open: Size, released: Size, backlog: Size?)
  | published(Size)

pub data Outcome {
  published: List<Tally>,
  late: Size,
  ticks: Tick,
  traffic: Traffic,
  timeline: List<(Tick, Happening)>,
  unreached: List<Disturbance>,  // those set for after the run had ended
  figures: Figures? = none,      // if the job has a pace
}

pub fn undisturbed(job: Job) -> Outcome {
  claim is_exactly_once(job, result.published)

  disturbed(job, [], Faults {}, 0)
}

// With a range, a job that has a pace is also resized by its load.
pub fn disturbed(
  job: Job,
  disturbances: [Disturbance],
  faults: Faults,
  seed: Int,
  range: WorkerRange? = none,
) -> Outcome {
  // Each window's count is published once, and includes each accepted event once.
  claim is_exactly_once(job, result.published)

  // Unless a resize was asked for at its tick, it's autoscaling's. That comes only on the tick
  // after a checkpoint completes, and only to within the range.
  claim before Cluster.resize(resized, workers) {
    disturbances.has(Disturbance { at: resized.now, action: :resize(workers) })
      or (last Cluster.tick returned progress
        and progress == :checkpoint_completed
        and range is some(limits)
        and limits.fewest <= workers <= limits.most)
  }

  var run = Run(job, disturbances, faults, seed, range)
  while not run.cluster.is_done() {
    invariant run.cluster.job == job
    invariant if run.pacing?.scaler is some(scaler) { scaler.range == range }
    invariant every waiting in run.upcoming.items() { disturbances.has(waiting) }

    run.disturb()
    if run.tick() == :checkpoint_completed { run.autoscale() }
  }

  run.into_outcome()
}

// However it's disturbed or autoscaled, a run publishes the same results as an undisturbed one.
pub proof fn disturbances_change_nothing(
  job: Job,
  disturbances: [Disturbance],
  faults: Faults,
  seed: Int,
  range: WorkerRange?,
  tally: Tally,
) {
  claim if undisturbed(job) returns expected
      and disturbed(job, disturbances, faults, seed, range) returns actual {
    actual.published.count_of(tally) == expected.published.count_of(tally)
  }

  if undisturbed(job) returns expected
      and disturbed(job, disturbances, faults, seed, range) returns actual {
    right_results_agree(job, expected.published, actual.published, tally)
  }
}

// A pace changes nothing in the results either, whether or not quiet sources follow its clock.
pub proof fn pace_changes_nothing(job: Job, tally: Tally) {
  spec flat_out = Job { ..job, pace: none, idle: none }
  claim if undisturbed(flat_out) returns expected and undisturbed(job) returns actual {
    actual.published.count_of(tally) == expected.published.count_of(tally)
  }

  if undisturbed(flat_out) returns expected and undisturbed(job) returns actual {
    right_results_agree(job, expected.published, actual.published, tally)
  }
}

// A run that's under way.
type Run {
  cluster: Cluster,
  upcoming: Deque<Disturbance>,  // in order of time
  timeline: List<(Tick, Happening)> = [],
  pacing: Pacing?,  // if the job has a pace
}

// Only a pace gives a run figures to measure, and a load to scale by.
type Pacing { meter: Meter, scaler: Autoscaler? }

fn Run.new(
  job: Job,
  disturbances: [Disturbance],
  faults: Faults,
  seed: Int,
  range: WorkerRange?,
) -> Run {
  cluster = Cluster(job, faults, seed)
  pacing = cluster.arrivals.map(arrivals => Pacing {
    meter: Meter(arrivals),
    scaler: range.map(limits => Autoscaler(limits, job.workers)),
  })

  Run { cluster, upcoming: Deque.of(disturbances.sorted_by(disturbance => disturbance.at)), pacing }
}

// Applies the disturbances of the tick that's about to run.
fn Run.disturb(edit self) {
  now = @cluster.now
  while @upcoming.first() is some(next) and next.at == now {
    @timeline.push((now, apply(edit @cluster, next.action)))
    if next.action is :resize(workers) { @note_resize(workers) }
    @upcoming.pop_front()
  }
}

// To autoscaling, a resize that was asked for is a need.
fn Run.note_resize(edit self, workers: WorkerCount) {
  edit pacing = @pacing else return
  if edit pacing.scaler is some(scaler) { scaler.add_need(@cluster.now, workers) }
}

fn apply(edit cluster: Cluster, action: Action) -> Happening {
  match action {
    :crash(node) if not cluster.is_running(node) => return :not_running(node)
    :crash(node) => cluster.crash(node)
    :resize(workers) => cluster.resize(workers)
  }

  :disturbed(action)
}

// Moves on one tick, and measures it and adds it to the timeline.
fn Run.tick(edit self) -> Progress? {
  (now, published_before) = (@cluster.now, @cluster.publisher.published.size)
  progress = @cluster.tick()
  if edit @pacing is some(pacing) { pacing.meter.add_tick(@cluster.coordinator.workers) }
  if @cluster.publisher.published.size > published_before { @note_results(published_before, now) }
  if progress is some(made) { @note_progress(made, now) }
  progress
}

// The tick's results are those from `first` on.
fn Run.note_results(edit self, first: Size, now: Tick) {
  results = @cluster.publisher.published[first..]
  if edit @pacing is some(pacing) { pacing.meter.add_results(results, now) }
  @timeline.push((now, :published(results.size)))
}

fn Run.note_progress(edit self, progress: Progress, now: Tick) {
  if progress == :checkpoint_completed and edit @pacing is some(pacing) {
    pacing.meter.add_checkpoint(@cluster.coordinator.latest, now)
  }

  @timeline.push((now, describe(progress, @cluster.coordinator, @pacing?.meter.backlog)))
}

// Call this after a tick that completed a checkpoint, and before the next one's disturbances.
fn Run.autoscale(edit self) {
  edit pacing = @pacing else return
  edit scaler = pacing.scaler else return
  if @cluster.coordinator.latest.is_final { return }

  completed_at = @cluster.now - 1
  need = autoscale.need(pacing.meter.backlog, pacing.meter.arrivals.value, completed_at)
  workers = scaler.choose(completed_at, need)
  if workers != @cluster.coordinator.workers {
    @cluster.resize(workers)
    @timeline.push((@cluster.now, :autoscaled(workers)))
  }
}

fn Run.into_outcome(take self) -> Outcome {
  Outcome {
    published: @cluster.publisher.published,
    late: @cluster.coordinator.latest.positions.sum(position => position.late),
    ticks: @cluster.now,
    traffic: @cluster.network.traffic,
    timeline: @timeline,
    unreached: @upcoming.into_list(),
    figures: @pacing?.meter.figures,
  }
}

fn describe(progress: Progress, coordinator: Coordinator, backlog: Size?) -> Happening {
  // The timeline gives the offsets that recovery sends to the sources.
  claim if progress is :started {
    result is :started(number, offsets, _)
      and number == coordinator.latest.number
      and offsets == coordinator.latest.positions.map(position => position.offset)
  }

  latest = coordinator.latest
  match progress {
    :started => :started(
      latest.number,
      latest.positions.map(position => position.offset),
      latest.deal(coordinator.workers).map(share => share.size),
    )
    :checkpoint_begun => :checkpoint_begun(latest.number + 1)
    :checkpoint_completed =>
      :checkpoint_completed(latest.number, latest.open_windows(), latest.closed.size, backlog)
  }
}
