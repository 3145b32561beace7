// The simulation: all the nodes and the network between them, moved on one tick at a time.
import ./agenda { Agenda }
import ./arrivals { Arrivals, have_arrived, origin_of }
import ./coordinator { Coordinator, Progress }
import ./delivery { Mail, is_true_of_results }
import ./exactly_once { Completion, are_right, are_true, is_exactly_once, is_right, is_safe_so_far }
import ./job { Job }
import ./network { Faults, Network }
import ./protocol { Node, Packet }
import ./publisher { Publisher }
import ./quiet { Idling }
import ./source { Feed, is_before_arrival }
import ./source_machine { SourceMachine }
import ./ticks { Tick }
import ./windows { WorkerCount }
import ./worker_machine { WorkerMachine }

// How many ticks a node that crashes takes to come back.
pub const downtime = 10

// Whether the events that a feed offers have really arrived by a tick.
spec fn has_arrived(job: Job, feed: Feed, now: Tick) -> Bool {
  opaque

  pace = job.pace else return true
  feed.arrived <= feed.events.size
    and have_arrived(feed.events[..feed.arrived], origin_of(job.inputs), pace, now)
}

// Whether a source that's told this at a tick is told the job's own idle ticks, and that tick's
// time.
spec fn is_allowed(job: Job, idling: Idling?, now: Tick) -> Bool {
  opaque

  claim if idling is none { result }

  given = idling else return true
  pace = job.pace else return false
  job.idle == given.quiet_after and given.present == origin_of(job.inputs) + now * pace
}

spec fn is_timed_by(job: Job, arrivals: Frozen<Arrivals>?) -> Bool {
  opaque
  given = arrivals else return job.pace is none
  given.inputs == job.inputs and given.origin == origin_of(job.inputs) and job.pace == given.pace
}

pub type Cluster {
  pub readonly job: read Job,
  pub readonly arrivals: Frozen<Arrivals>?,  // if the job has a pace
  timeout: Tick,
  pub readonly now: Tick = 0,
  pub readonly network: Network,
  pub readonly coordinator: Coordinator,
  pub readonly publisher: Publisher = Publisher(),
  sources: List<SourceMachine>,
  workers: List<WorkerMachine>,      // including those that a resize has switched off
  back_at: Map<Node, Tick> = Map(),  // for each node that has crashed
  agenda: Agenda,
}
  // At every tick, no window has been published twice, early or with a wrong count.
  claim is_safe_so_far(@job, @publisher.published, @coordinator.latest.positions)
  claim every pub method {
    (old @publisher.published).is_prefix_of(@publisher.published)
  }

  // A result stays hidden until its checkpoint has released it, and is then sent until it's out.
  claim @publisher.published.is_prefix_of(@coordinator.released)
  claim @coordinator.results.acknowledged <= @publisher.published.size
  claim every packet in @network.history {
    is_true_of_results(packet, @coordinator.released, @publisher.published.size)
  }

  // Each node reads just what its peers sent it, in order and once each.
  claim mail_of(@coordinator, @sources, @workers, @network).is_in_order()

  // Neither a crash nor a tick undoes a resize.
  claim every pub method except [resize] { @coordinator.workers == old @coordinator.workers }

  // There are never more than 1,000 workers, even with those that are switched off.
  claim @workers.size <= 1000

  // The arrivals are those of the job's own inputs and pace.
  claim is_timed_by(@job, @arrivals)

  // Each node that the coordinator counts on is there, and each source is true to its own input.
  claim @workers.size >= @coordinator.workers and are_true(@job, @sources)

  // A checkpoint counts each accepted event before its positions once, in a window that's either
  // open or released.
  claim is_right(@job, @coordinator.latest) and is_right(@job, @coordinator.base)
  claim are_right(@job, @coordinator.released, @coordinator.latest.positions)

spec fn mail_of(
  coordinator: Coordinator,
  sources: [SourceMachine],
  workers: [WorkerMachine],
  network: Network,
) -> Mail {
  Mail { coordinator: coordinator.mailbox, sources, workers, packets: network.history }
}

spec fn Cluster.mail(self) -> Mail { mail_of(@coordinator, @sources, @workers, @network) }

pub fn Cluster.new(job: Job, faults: Faults, seed: Int) -> Cluster {
  coordinator = Coordinator(job.inputs.size, job.workers, job.checkpoint_interval)
  proof exactly_once.first_checkpoint_is_right(job, coordinator.latest)
  Cluster {
    job,
    arrivals: job.arrivals(),
    timeout: faults.round_trip(),
    network: Network(faults, seed),
    coordinator,
    sources: List.filled_by(job.inputs.size, index => SourceMachine(index)),
    workers: List.filled_by(job.workers, index => WorkerMachine(index)),
    agenda: Agenda(job.inputs.size, job.workers),
  }
}

pub fn Cluster.is_done(self) -> Bool {
  claim if result { is_exactly_once(@job, @publisher.published) }

  // At the end of its input, a source has passed every window.
  proof exactly_once.last_results_are_all(@job, @coordinator.released, @coordinator.latest)
  @coordinator.is_done()
}

pub fn Cluster.is_running(self, node: Node) -> Bool {
  is_switched_off = node is :worker(index) and index >= @coordinator.workers
  not is_switched_off and @now >= (@back_at.get(node) else 0)
}

// The node loses its memory, and the packets that reach it before it's back.
pub fn Cluster.crash(edit self, node: Node) {
  require @is_running(node)
  claim @back_at.get(node) == @now + downtime
  claim match node {
    :coordinator => @coordinator.attempt is none and @coordinator.mailbox.has_crashed
    :publisher => true
    :source(index) => @sources[index].has_lost_memory()
    :worker(index) => @workers[index].has_lost_memory()
  }

  // Only its own crash takes a source's memory, and so its lull.
  claim every index, source in @sources {
    node == :source(index) or identical(source, (old @sources)[index])
  }

  @back_at[node] = @now + downtime
  @agenda.set(node, @now + downtime)
  match node {
    :coordinator => @coordinator.crash()
    :publisher => {}  // It has nothing in memory.
    :source(index) => @sources[index].crash()
    :worker(index) => @workers[index].crash()
  }

  proof delivery.work_keeps_order((old self).mail(), @mail())
}

// The number of workers is a setting on the coordinator's disk, so it can be changed even while
// the coordinator is down.
pub fn Cluster.resize(edit self, workers: WorkerCount) {
  claim @coordinator.workers == workers and @coordinator.attempt is none
  claim every index in workers..old @coordinator.workers { @workers[index].has_lost_memory() }
  claim identical(@sources, old @sources)

  // A worker that's switched off keeps its disk. If it came back blank, it could take the middle
  // of an old epoch's stream for the start of a new one.
  for index in workers..@coordinator.workers { @workers[index].crash() }
  for index in @workers.size..workers { @workers.push(WorkerMachine(index)) }
  @coordinator.resize(workers)
  @agenda = Agenda(@sources.size, workers)

  // To the other nodes, a resize is only some workers that have crashed and some that are new.
  proof delivery.work_keeps_order((old self).mail(), @mail())
}

// Returns what the coordinator achieved, if anything.
pub fn Cluster.tick(edit self) -> Progress? {
  // No event is read before it arrives, since a source reads no more than it's told have arrived.
  claim before SourceMachine.work(_, _, feed, _, _) { has_arrived(old @job, feed, old @now) }

  // A source counts its lull in the cluster's ticks, and follows the job's clock.
  claim before SourceMachine.work(_, now, _, _, idling) {
    now == old @now and is_allowed(old @job, idling, now)
  }

  claim before WorkerMachine.work(_, now) { now == old @now }
  claim SourceMachine.crash never called and WorkerMachine.crash never called

  for packet in @network.arrivals(@now) {
    if @is_running(packet.receiver) {
      @deliver(packet)
      @agenda.set(packet.receiver, @now)
    }
  }

  var progress: Progress? = none
  if @agenda.is_anything_due(@now) {
    if @has_turn(:coordinator) { progress = @run_coordinator() }
    for index in 0..@sources.size {
      if @has_turn(:source(index)) { @run_source(index) }
    }

    for index in 0..@coordinator.workers {
      if @has_turn(:worker(index)) { @run_worker(index) }
    }

    @agenda.look_ahead()
  }

  @now += 1
  progress
}

fn Cluster.has_turn(self, node: Node) -> Bool { @agenda.is_due(node, @now) and @is_running(node) }

fn Cluster.deliver(edit self, packet: Packet) {
  proved require @network.history.has(packet)
  claim (old @network.history).is_prefix_of(@network.history)
  claim (old @publisher.published).is_prefix_of(@publisher.published)

  proof delivery.no_packet_is_ahead(@mail(), packet)
  match packet.receiver {
    :coordinator => @coordinator.receive(packet.sender, packet.payload)
    :publisher => return @publish(packet)
    :source(index) => @sources[index].receive(packet.sender, packet.payload)
    :worker(index) => @workers[index].receive(packet.sender, packet.payload)
  }

  prove @mail().differs_only_at(packet.receiver, (old self).mail()) by { cases packet.receiver }
  proof delivery.receipt_keeps_order((old self).mail(), @mail(), packet)
}

fn Cluster.publish(edit self, packet: Packet) {
  proved require @network.history.has(packet)
  claim (old @network.history).is_prefix_of(@network.history)
  claim (old @publisher.published).is_prefix_of(@publisher.published)

  answer = @publisher.receive(packet.payload)
  proof exactly_once.published_is_safe(
    @job, @publisher.published, @coordinator.released, @coordinator.latest.positions,
  )
  @post([answer])
}

fn Cluster.run_coordinator(edit self) -> Progress? {
  progress = @coordinate()
  @flush_coordinator()
  @agenda.set(:coordinator, @coordinator.due_at(@now, @timeout))
  progress
}

// This is the one step that can change the checkpoint, or release results.
fn Cluster.coordinate(edit self) -> Progress? {
  spec (earlier, previous, released) = (@mail(), @coordinator.latest, @coordinator.released)
  progress = @coordinator.work(@now)
  spec mail = Mail { ..earlier, coordinator: @coordinator.mailbox }

  // A new epoch starts with nothing sent, and leaves every packet so far behind.
  proof if progress == :started {
    delivery.new_epoch_keeps_order(earlier, mail)
  } else {
    delivery.work_keeps_order(earlier, mail)
  }

  proof if progress == :checkpoint_completed {
    completion = Completion { job: @job, coordinator: @coordinator, previous, mail }
    exactly_once.next_checkpoint_is_right(completion, released)
    exactly_once.published_is_safe(
      @job, @publisher.published, @coordinator.released, @coordinator.latest.positions,
    )
  }

  progress
}

fn Cluster.flush_coordinator(edit self) {
  packets = @coordinator.flush(@now, @timeout)
  proof delivery.work_keeps_order((old self).mail(), @mail())
  proof delivery.knows_its_name(@mail(), :coordinator)
  @post(packets)
}

fn Cluster.run_source(edit self, index: Size) {
  claim before SourceMachine.work(_, _, given, _, _) { has_arrived(old @job, given, old @now) }
  claim before SourceMachine.work(_, now, _, _, given) {
    now == old @now and is_allowed(old @job, given, now)
  }

  feed = feed_at(@job, @arrivals, index, @now)
  idling = idling_at(@job, @arrivals, @now)
  @sources[index].work(@now, feed, @job.windowing, idling)
  packets = @sources[index].flush(@now, @timeout)
  prove @mail().differs_only_at(:source(index), (old self).mail())
  proof delivery.work_keeps_order((old self).mail(), @mail())
  proof delivery.knows_its_name(@mail(), :source(index))
  @post(packets)
  @agenda.set(:source(index), @sources[index].due_at(@now, @timeout, feed, @job.windowing, idling))
}

// Without a pace, all of a source's events are there to be read.
fn feed_at(job: Job, arrivals: Frozen<Arrivals>?, source: Size, now: Tick) -> Feed {
  from job

  require source < job.inputs.size
  proved require is_timed_by(job, arrivals)
  claim result.events == job.inputs[source] and has_arrived(job, result, now)
  claim every idling: Idling {
    if is_allowed(job, idling, now) { is_before_arrival(idling.present, result) }
  }

  events = job.inputs[source]
  paced = arrivals else return Feed { events, arrived: events.size }
  arrived = paced.count(source, now)
  Feed { events, arrived, next_arrival: paced.next_tick(source, arrived) }
}

// None unless quiet sources are to follow the clock.
fn idling_at(job: Job, arrivals: Frozen<Arrivals>?, now: Tick) -> Idling? {
  proved require is_timed_by(job, arrivals)
  claim is_allowed(job, result, now)

  paced = try arrivals
  Idling { quiet_after: try job.idle, present: try paced.time_at(now), pace: paced.pace }
}

fn Cluster.run_worker(edit self, index: Size) {
  claim before WorkerMachine.work(_, now) { now == old @now }

  @workers[index].work(@now)
  packets = @workers[index].flush(@now, @timeout)
  prove @mail().differs_only_at(:worker(index), (old self).mail())
  proof delivery.work_keeps_order((old self).mail(), @mail())
  proof delivery.knows_its_name(@mail(), :worker(index))
  @post(packets)
  @agenda.set(:worker(index), @workers[index].due_at(@now, @timeout))
}

fn Cluster.post(edit self, take packets: List<Packet>) {
  proved require every packet in packets {
    @mail().may_send(packet)
      and is_true_of_results(packet, @coordinator.released, @publisher.published.size)
  }

  claim (old @network.history).is_prefix_of(@network.history)

  for packet in take packets {
    proof delivery.sending_keeps_order(@mail(), packet)
    @network.send(packet, @now)
  }
}
