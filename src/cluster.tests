import random
import ./model {
  all_counts, arrived_by, counts_up_to, in_order, random_busy_inputs, random_faults, random_inputs,
  random_job, random_paced_job,
}
import ./windows { Event, Tally, Windowing }

// Runs to the end, calling `disturb` before each tick. It checks the whole pipeline against the
// model at every checkpoint. Returns how many times the pipeline was started again.
fn Cluster.finish_checked(edit self, disturb: fn(edit Cluster)) -> ignorable Int {
  var released = List<Tally>(), starts = 0
  while not @is_done() {
    expect @now < 100_000
    disturb(edit self)
    progress = @tick()
    if progress == :started { starts += 1 }
    if progress == :checkpoint_completed {
      latest = @coordinator.latest
      released.extend(latest.closed)

      // Each accepted event before the markers is in one window, which is either open or released.
      offsets = latest.positions.map(position => position.offset)
      open = latest.open.flat_map(snapshot => snapshot.tallies())
      expect in_order(released + open) == counts_up_to(@job, offsets)
      expect latest.open_windows() == open.size

      // The sources saved their positions at least a tick before this one.
      if @job.pace is some(pace) {
        arrived = arrived_by(@job.inputs, pace, @now - 2)
        for source, offset in offsets { expect offset <= arrived[source] }
      }

      for tally in latest.closed {
        expect latest.positions.all(position => position.watermark >= tally.window.end)
      }
    }

    expect @publisher.published.size <= released.size
  }

  expect @publisher.published == released
  expect in_order(released) == all_counts(@job)
  starts - 1
}

fn Cluster.running_nodes(self) -> List<Node> {
  var nodes: List<Node> = [:coordinator, :publisher]
  for index in 0..@sources.size { nodes.push(:source(index)) }
  for index in 0..@workers.size { nodes.push(:worker(index)) }
  nodes.filter(node => @is_running(node))
}

test "a pipeline publishes the model's counts over a faulty network" (seed: u32) {
  var rng = random.new(seed)
  inputs = random_inputs(edit rng)
  job = random_job(inputs, edit rng)
  var cluster = Cluster(job, random_faults(edit rng), seed)
  cluster.finish_checked((edit _) => {})
}

fn Cluster.disturb_sometimes(edit self, edit rng: random.Rng, one_in: Int) {
  while @now < 500 and rng.below(one_in) == 0 {
    if rng.below(3) == 0 {
      @resize(rng.between(1, 6))
    } else if rng.choice(@running_nodes()) is some(node) {
      @crash(node)
    }
  }
}

fn disturb_at_random(job: Job, edit rng: random.Rng, seed: Int) {
  one_in = rng.between(2, 80)
  var cluster = Cluster(job, random_faults(edit rng), seed)
  cluster.finish_checked((edit running) => running.disturb_sometimes(edit rng, one_in))
}

test "crashes and resizes at random, even several at once, change nothing" (seed: u32) {
  var rng = random.new(seed)
  inputs = random_inputs(edit rng)
  job = random_job(inputs, edit rng)
  disturb_at_random(job, edit rng, seed)
}

test "a pace changes nothing, and no checkpoint has an event that hadn't arrived" (seed: u32) {
  var rng = random.new(seed)
  inputs = random_inputs(edit rng)
  job = Job { ..random_job(inputs, edit rng), pace: rng.between(1, 6) }
  disturb_at_random(job, edit rng, seed)
}

test "following the clock changes nothing, though sources are backed up and rewound" (seed: u32) {
  var rng = random.new(seed)
  inputs = random_busy_inputs(edit rng)
  job = Job { ..random_paced_job(inputs, edit rng), idle: rng.between(1, 8) }
  disturb_at_random(job, edit rng, seed)
}

fn Cluster.next_packets(self) -> List<Packet> {
  var network = copy @network
  network.arrivals(@now)
}

// Runs a job twice side by side, once with a turn for every node at every tick. Both have to carry
// the same packets at the same ticks.
fn expect_no_turn_is_missed(job: Job, faults: Faults, seed: Int, one_in: Int) {
  var cluster = Cluster(job, faults, seed), plain = Cluster(job, faults, seed)
  var rng = random.new(seed), same_rng = random.new(seed)
  while not plain.is_done() {
    cluster.disturb_sometimes(edit rng, one_in)
    plain.disturb_sometimes(edit same_rng, one_in)
    plain.agenda = Agenda(plain.sources.size, plain.workers.size)
    expect cluster.tick() == plain.tick() and cluster.network.traffic == plain.network.traffic
    expect cluster.next_packets() == plain.next_packets()
  }

  expect cluster.is_done()
}

test "passing over the nodes that aren't due changes nothing" (seed: u32) {
  var rng = random.new(seed)
  inputs = random_busy_inputs(edit rng)
  var job = random_paced_job(inputs, edit rng)
  match rng.below(4) {
    0 => job.pace = none
    1 => {}
    else => job.idle = rng.between(1, 40)
  }

  expect_no_turn_is_missed(job, random_faults(edit rng), seed, rng.between(2, 300))
}

test "passing over nodes changes nothing when a slow network backs up quiet sources" (seed: u32) {
  var rng = random.new(seed)
  inputs = List.filled_by(2, _ => {
    times = List.filled_by(rng.below(4), _ => rng.below(900)).sorted()
    times.flat_map(time => List.filled(rng.between(1, 80), Event { customer: 0, time }))
  })

  windowing = Windowing { width: rng.between(1, 4), lateness: rng.below(300) }
  job = Job { ..small_job(), inputs, windowing, pace: rng.between(1, 3), idle: rng.between(1, 9) }
  expect_no_turn_is_missed(job, Faults { max_delay: rng.between(30, 150) }, seed, 500)
}

const small_inputs = List.filled_by(2, source => List.filled_by(400, index => Event {
  customer: (index + source) % 5,
  time: index + index * 7 % 11,
}))

// Two sources and two workers, with several checkpoints and a few late events.
fn small_job() -> Job {
  Job {
    inputs: small_inputs,
    windowing: Windowing { width: 12, lateness: 4 },
    workers: 2,
    checkpoint_interval: 2,
  }
}

// Tries a disturbance at each tick of the small job, in a run of its own. It has to cause just this
// many recoveries, if every node has joined in and the last checkpoint hasn't begun.
fn try_at_every_tick(recoveries: Int, disturb: fn(edit Cluster)) {
  job = small_job()
  faults = Faults { max_delay: 3, loss: 5, repeats: 20 }
  var calm = Cluster(job, faults, 1)
  var all_joined_at = 0, last_begun_at = 0
  calm_restarts = calm.finish_checked((edit running) => {
    epochs = running.sources.map(source => source.mailbox.epoch)
      + running.workers.map(worker => worker.mailbox.epoch)
    if epochs.has(0) { all_joined_at = running.now + 1 }
    if running.coordinator.attempt?.draft is none and not running.coordinator.latest.is_final {
      last_begun_at = running.now
    }
  })

  expect calm_restarts == 0 and calm.coordinator.latest.number >= 3
  expect last_begun_at - all_joined_at > calm.now / 2

  for tick in 0..calm.now {
    var cluster = Cluster(job, faults, 1)
    restarts =
      cluster.finish_checked((edit running) => if running.now == tick { disturb(edit running) })
    if all_joined_at <= tick <= last_begun_at { expect restarts == recoveries }
  }
}

test "any node can crash at any tick" {
  node: Node = each(:coordinator, :publisher, :source(0), :source(1), :worker(0), :worker(1))
  try_at_every_tick(if node == :publisher { 0 } else { 1 }, (edit cluster) => cluster.crash(node))
}

test "every node can crash at the same tick" {
  try_at_every_tick(
    1,
    (edit cluster) => for node in cluster.running_nodes() { cluster.crash(node) },
  )
}

test "a pipeline can shrink or grow at any tick" {
  workers = each(1, 2, 3, 7)
  try_at_every_tick(1, (edit cluster) => cluster.resize(workers))
}

test "a worker that's dropped and taken back isn't misled by packets still on their way" {
  try_at_every_tick(1, (edit cluster) => {
    cluster.resize(1)
    expect cluster.workers.map(worker => worker.mailbox.has_crashed) == [false, true]
    cluster.resize(2)
  })
}

test "a job with no sources, or with empty ones, publishes nothing" {
  job = Job { ..small_job(), inputs: List.filled(each(0..3), []), checkpoint_interval: 1_000_000 }
  var cluster = Cluster(job, Faults {}, 1)
  cluster.finish_checked((edit _) => {})
  expect cluster.publisher.published == []
}

test "a node that has crashed misses its packets for 10 ticks" {
  job = small_job()
  var cluster = Cluster(job, Faults {}, 1)
  while cluster.coordinator.results.pending.is_empty() { _ = cluster.tick() }

  // The first results are on their way, and are sent again every other tick.
  cluster.crash(:publisher)
  for _ in 0..10 {
    expect not cluster.is_running(:publisher)
    _ = cluster.tick()
    expect cluster.publisher.published == []
  }

  _ = cluster.tick()
  expect cluster.publisher.published != []
}

test "a resize outlasts a crash that comes before the next checkpoint" {
  job = small_job()
  node: Node = each(:coordinator, :source(0), :worker(1))
  var cluster = Cluster(job, Faults {}, 1), is_resized = false
  cluster.finish_checked((edit running) => {
    if running.coordinator.latest.number == 1 and not is_resized {
      running.resize(5)
      running.crash(node)
      is_resized = true
    }
  })

  expect cluster.coordinator.latest.open.size == 5
}
