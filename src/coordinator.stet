// The coordinator, which takes checkpoints, releases their results, and starts the pipeline again
// from the latest one after a crash or a resize.
part coordinator_proof

import ./checkpoint { Checkpoint, Draft }
import ./cuts { saved_parts, saved_positions }
import ./link { Outbox }
import ./mailbox { Mailbox }
import ./protocol { Node, Packet, Payload }
import ./source { Position }
import ./streams { Streams }
import ./ticks { Tick }
import ./windows { Positive, Tally, Window, WorkerCount, owner, total }
import ./worker { Part }

// What the coordinator keeps in memory about the current epoch.
pub data Attempt { draft: Draft? = none, checkpoint_at: Tick, unfinished_sources: Size }

// All but `attempt` and the mailbox's links is on disk.
pub type Coordinator {
  interval: Positive,  // ticks from one checkpoint's end to the next one's start
  pub readonly workers: WorkerCount,
  pub readonly latest: Checkpoint,
  pub readonly results: Outbox<Tally> = Outbox.new(),  // on their way to the publisher
  pub readonly attempt: Attempt? = none,               // none if the pipeline has to be started
  pub readonly mailbox: Mailbox = Mailbox(:coordinator),
  // For the proofs: the checkpoint that this epoch started from, and every result ever released.
  pub readonly base: ProofOnly<Checkpoint>,
  pub readonly released: ProofOnly<List<Tally>> = proof_only([]),
}
  claim @results.pushed() == @released.size
    and @results.pending == @released[@results.acknowledged..]

  // Every node was started from the same checkpoint, and the epoch's nth checkpoint is made of each
  // node's nth report.
  claim if @attempt is some(attempt) {
    completed = @latest.number - @base.number
    has_started(@mailbox.sent, @base, @workers)
      and are_reported(@latest.positions, @base, @mailbox.popped, completed)
      and holds_the_next(attempt.draft, @mailbox.popped, completed, @base.positions.size, @workers)
  }

  // A checkpoint waits for every source and every worker.
  claim if @attempt?.draft is some(draft) {
    draft.parts.size == @workers
      and draft.positions.size == @latest.positions.size
      and draft.number == @latest.number + 1
  }

  // The checkpoint to recover from gives way only to the next, saved by every worker and source.
  // That's the one moment when results are released, and they're that checkpoint's.
  claim every pub method {
    if @latest == old @latest {
      @results.pushed() == (old @results).pushed()
    } else {
      @latest.number == (old @latest).number + 1
        and @latest.open.size == old @workers
        and @latest.positions.size == (old @latest).positions.size
        and @results.pending == (old @results).pending + @latest.closed
    }
  }

  // A resize lasts until the next one, whatever crashes.
  claim every pub method except [resize] { @workers == old @workers }

  claim every pub method except [receive, work] { @mailbox.follows(old @mailbox) }
  claim every pub method except [receive] { @results.acknowledged == old @results.acknowledged }

pub type Progress = started | checkpoint_begun | checkpoint_completed

pub fn Coordinator.new(sources: Size, workers: WorkerCount, interval: Positive) -> Coordinator {
  latest = Checkpoint.initial(sources)
  Coordinator { interval, workers, base: proof_only(latest), latest }
}

pub fn Coordinator.is_done(self) -> Bool { @latest.is_final and @results.pending.is_empty() }

pub fn Coordinator.crash(edit self) {
  claim @attempt is none and @mailbox.has_crashed

  @mailbox.crash()
  @attempt = none
}

pub fn Coordinator.resize(edit self, workers: WorkerCount) {
  claim @workers == workers and @attempt is none

  @attempt = none
  @workers = workers
}

pub fn Coordinator.receive(edit self, sender: Node, payload: Payload) {
  // Only the coordinator begins an epoch.
  proved require if payload is :messages(epoch, _) { epoch <= @mailbox.epoch }
  claim @mailbox.has_received(old @mailbox, sender, payload)
  claim @results.acknowledged
    == if payload is :results_received(count) {
      max(old @results.acknowledged, count)
    } else {
      old @results.acknowledged
    }

  match payload {
    // A node that crashed in an earlier epoch is already being started again.
    :lost_memory(epoch) => if epoch == @mailbox.epoch { @attempt = none }
    :results_received(count) => @results.acknowledge(count)
    :messages(_, _) | :messages_received(_, _) => @mailbox.receive(sender, payload)
    :results(_) => panic("results go to the publisher")
  }
}

// Does one tick's work.
pub fn Coordinator.work(edit self, now: Tick) -> Progress? {
  // After a crash or a resize it starts the pipeline again, and only from the latest checkpoint.
  claim (result == :started) == (old @attempt is none)
  claim (result == :started) == (start_from.calls.size == 1)
  claim before start_from(checkpoint, workers, _) {
    checkpoint == old @latest and workers == old @workers
  }

  claim (result == :checkpoint_completed) == (@latest != old @latest)
  claim if result == :started {
    @mailbox.has_moved_on_from(old @mailbox)
  } else {
    @mailbox.follows(old @mailbox)
  }

  claim @base == if result == :started { @latest } else { old @base }
  claim if result == :checkpoint_completed {
    @has_completed_after(old @latest) and @released == old @released + @latest.closed
  } else {
    @released == old @released
  }

  edit attempt = @attempt else {
    @attempt = Attempt {
      checkpoint_at: now + @interval,
      unfinished_sources: @latest.positions.count(position => not position.is_finished()),
    }

    @base = proof_only(@latest)
    start_from(@latest, @workers, edit @mailbox)
    return :started
  }

  sources = @latest.positions.size
  read_reports(edit attempt, edit @mailbox, sources, @workers)
  if attempt.draft is some(draft) {
    checkpoint = try draft.complete()
    prove draft.parts == nth_parts(@mailbox.popped, @workers, draft.number - @base.number)
    attempt.draft = none
    attempt.checkpoint_at = now + @interval

    // This is one write to disk, so no crash can release results and then recompute them.
    for tally in checkpoint.closed { @results.push(tally) }
    @released = proof_only(@released + checkpoint.closed)
    @latest = checkpoint
    return :checkpoint_completed
  }

  if @latest.is_final or now < attempt.next_checkpoint_at() { return none }

  number = @latest.number + 1
  attempt.draft = Draft(number, sources, @workers)
  for index in 0..sources { @mailbox.send(:source(index), :send_markers(number)) }
  :checkpoint_begun
}

pub fn Coordinator.flush(edit self, now: Tick, timeout: Tick) -> List<Packet> {
  claim every packet in result {
    if packet.payload is :results(batch) {
      batch.is_cut_from(@released)
    } else {
      @mailbox.accounts_for(packet)
    }
  }

  var packets = @mailbox.flush(now, timeout)
  if @results.next_batch(now, timeout) is some(batch) {
    packets.push(Packet { sender: :coordinator, receiver: :publisher, payload: :results(batch) })
  }

  packets
}

// After this tick's work and flush, when it next has something to do, unless a packet comes.
pub fn Coordinator.due_at(self, now: Tick, timeout: Tick) -> Tick {
  attempt = @attempt else return now + 1
  resend_at = min(@mailbox.due_at(now, timeout), @results.due_at())
  if attempt.draft is not none or @latest.is_final { return resend_at }

  min(resend_at, attempt.next_checkpoint_at())
}

// Once the inputs have ended, the last results needn't wait for the interval.
fn Attempt.next_checkpoint_at(self) -> Tick {
  if @unfinished_sources == 0 { 0 } else { @checkpoint_at }
}

// Begins a new epoch, in which the inputs and the windows both go back to the checkpoint.
fn start_from(checkpoint: Checkpoint, workers: WorkerCount, edit mailbox: Mailbox) {
  claim mailbox.epoch == old mailbox.epoch + 1 and mailbox.has_moved_on_from(old mailbox)
  claim has_started(mailbox.sent, checkpoint, workers)
    and identical(mailbox.popped, Streams.empty())
  claim Mailbox.send.calls.size == checkpoint.positions.size + workers
  claim before Mailbox.send(_, receiver, message) {
    match (receiver, message) {
      (:source(index), :start_reading(position, count)) =>
        position == checkpoint.positions[index] and count == workers
      (:worker(index), :start_counting(watermarks, open)) => open == checkpoint.deal(workers)[index]
        and watermarks == checkpoint.positions.map(position => position.watermark)
      else => false
    }
  }

  mailbox.enter(mailbox.epoch + 1)
  for index, position in checkpoint.positions {
    invariant has_started_sources(mailbox.sent, checkpoint, workers, index)
    invariant every peer: Node {
      (peer is :source(other) and other < index) or mailbox.sent.of(peer).is_empty()
    }

    mailbox.send(:source(index), :start_reading(position, workers))
  }

  watermarks = checkpoint.positions.map(position => position.watermark)
  for index, share in checkpoint.deal(workers) {
    invariant has_started_sources(mailbox.sent, checkpoint, workers, checkpoint.positions.size)
    invariant has_started_workers(mailbox.sent, checkpoint, workers, index)
    invariant every other in index..workers { mailbox.sent.of(:worker(other)).is_empty() }

    mailbox.send(:worker(index), :start_counting(watermarks, share))
  }
}

// Puts each node's report in that node's own place in the draft.
fn read_reports(edit attempt: Attempt, edit mailbox: Mailbox, sources: Size, workers: WorkerCount) {
  // A place is filled only by a report from its own node, and no report is lost or overwritten.
  spec before = Filing { draft: old attempt.draft, popped: old mailbox.popped }
  claim before.leads_to(attempt.draft, mailbox.popped)
  claim mailbox.follows(old mailbox) and identical(mailbox.sent, old mailbox.sent)

  for index in 0..sources {
    while mailbox.pop(:source(index)) is some(message) {
      invariant before.leads_to(attempt.draft, mailbox.popped)

      match message {
        :input_ended => attempt.unfinished_sources -= 1
        :source_saved(number, position) =>
          fill(edit attempt.draft_of(number).positions[index], position)
        else => panic("a source reports only its position and its end")
      }
    }
  }

  for index in 0..workers {
    if mailbox.pop(:worker(index)) is some(message) {
      :worker_saved(number, part) = message else panic("a worker reports only its part")
      fill(edit attempt.draft_of(number).parts[index], part)
    }
  }
}

fn fill<T>(edit place: T?, take report: T) {
  if place is not none { panic("a node saves once for each checkpoint") }
  place = report
}

fn Attempt.draft_of(self, number: Size) -> edit Draft {
  edit draft = @draft else panic("a node saves only when it's asked to")
  if draft.number != number { panic("an epoch takes one checkpoint at a time") }
  draft
}
