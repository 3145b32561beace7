// The node that runs a source. It turns messages into calls of a source's rules, and keeps nothing
// through a crash but its mailbox's epoch.
part source_machine_proof

import ./arrivals { Arrivals }
import ./cuts { cut, cut_stays, declared, events, markers, saved_positions }
import ./mailbox { Mailbox }
import ./promises { Reading }
import ./protocol { Message, Node, Packet, Payload }
import ./quiet { IdleTicks, Idling, Lull }
import ./source { Feed, Position, is_before_arrival }
import ./streams { Streams }
import ./ticks { Tick, no_tick }
import ./windows { Event, Window, Windowing, WorkerCount, owner }

// Events in a tick. A source can keep two workers busy, so adding workers shortens a run.
const source_speed = 8

type Task = unstarted | reading(Position, workers: WorkerCount)

pub type SourceMachine {
  pub readonly mailbox: Mailbox,
  task: Task = :unstarted,
  lull: Lull? = none,  // once it's started. Unlike the task, it outlasts a rewind
}
  // It does nothing in an epoch until it's started, and then does just as it was told.
  claim match (@mailbox.popped.of(:coordinator).first(), @task) {
    (none, :unstarted) => @mailbox.is_unused()
    (some(_), :unstarted) => @mailbox.has_crashed
    (some(:start_reading(_, told)), :reading(_, workers)) => workers == told
    else => false
  }

  claim every pub method except [receive] { @mailbox.follows(old @mailbox) }
  claim every pub method except [work] { @task is :unstarted or identical(@task, old @task) }

  // No packet puts off a source's becoming quiet, not even the news of a rewind.
  claim every pub method except [work, crash] { @lull == old @lull }

  // A source keeps its promise, as long as it's always given the same input.
  claim every pub method except [work] {
    every input: List<Event> {
      every windowing: Windowing {
        if (old self).is_true_to(input, windowing) { @is_true_to(input, windowing) }
      }
    }
  }

pub fn SourceMachine.new(index: Size) -> SourceMachine {
  claim result.lull is none

  SourceMachine { mailbox: Mailbox(:source(index)) }
}

// Where a source will read on from: its position, or the one that it has just been sent back to.
spec fn SourceMachine.next_position(self) -> Position? {
  match (@task, @mailbox.arrived.of(:coordinator).first()) {
    (:reading(position, _), _) | (:unstarted, some(:start_reading(position, _))) => position
    else => none
  }
}

// It has no task and no lull, and its mailbox has no links.
pub spec fn SourceMachine.has_lost_memory(self) -> Bool {
  @task is :unstarted and @lull is none and @mailbox.has_crashed
}

pub fn SourceMachine.crash(edit self) {
  claim @has_lost_memory()

  @mailbox.crash()
  @task = :unstarted
  @lull = none
}

pub fn SourceMachine.receive(edit self, sender: Node, payload: Payload) {
  claim @mailbox.has_received(old @mailbox, sender, payload)

  epoch = @mailbox.epoch
  @mailbox.receive(sender, payload)
  if @mailbox.epoch != epoch { @task = :unstarted }
}

// Does one tick's work.
pub fn SourceMachine.work(
  edit self,
  now: Tick,
  feed: Feed,
  windowing: Windowing,
  idling: Idling? = none,
) {
  proved require if idling is some(given) { is_before_arrival(given.present, feed) }
  claim if (old self).is_true_to(feed.events, windowing) { @is_true_to(feed.events, windowing) }
  claim before Position.advance(position, given, _) {
    given == feed.events and (position.offset < feed.arrived or position.offset >= feed.events.size)
  }

  // A source's lull begins when it's started without one, and again each time that it reads an
  // event. Nothing else moves it.
  claim if @task is :reading(position, _) {
    (old self).next_position() is some(was)
      and @lull?.since
        == if position.offset == was.offset { (old @lull)?.since else now } else { now }
  } else {
    @lull == old @lull
  }

  // It follows the clock only once that lull is long enough, and so not in a tick when it reads.
  claim before Position.follow_clock(position, present, _, _) {
    (old self).next_position()?.offset == position.offset
      and old @lull is some(lull)
      and idling is some(given)
      and now >= lull.since + given.quiet_after
      and present == given.present
  }

  // Until then, nothing but an event or the end of its input moves its watermark.
  claim if (old self).next_position() is some(was) and @task is :reading(position, _) {
    position == was
      or position.offset > was.offset
      or (position.is_finished() and was.offset >= feed.events.size)
      or (idling is some(given) and @lull is some(lull) and now >= lull.since + given.quiet_after)
  }

  if @task is :unstarted {
    @task = match @mailbox.pop(:coordinator) {
      none => :unstarted
      some(:start_reading(position, workers)) => {
        // Its links are new, so it has all its leeway again, but a rewind doesn't end its lull.
        @lull = Lull(@lull?.since else now)
        :reading(position, workers)
      }
      some(_) => panic("the coordinator opens each link with a start")
    }
  }

  spec started = self
  prove if (old self).is_true_to(feed.events, windowing) { @is_true_to(feed.events, windowing) }

  match edit @task {
    :unstarted => {}
    :reading(position, workers) => {
      edit lull = @lull else panic("a source that's started has a lull")
      from = copy position
      read_events(edit position, edit @mailbox, workers, feed, windowing)
      lull.note_reading(now, position.offset > from.offset, position.awaits_arrival(feed))
      spec (reached, routed) = (position, @mailbox.sent)
      if idling is some(given) {
        told = position.watermark
        lull.keep_up(edit position, now, given, feed, windowing)
        declare(edit @mailbox, workers, told, position.watermark)
      }

      spec uncut = @mailbox.sent
      send_markers(position, edit @mailbox, workers)
      proof if Reading.told_in(started.mailbox.popped, feed.events, windowing) is some(reading) {
        // To follow the clock is like reading on a second time, past no events.
        source_keeps_promise(reading, started.mailbox.sent, routed, routed, from, reached)
        source_keeps_promise(reading, routed, uncut, @mailbox.sent, reached, position)
      }
    }
  }
}

pub fn SourceMachine.flush(edit self, now: Tick, timeout: Tick) -> List<Packet> {
  claim every packet in result { @mailbox.accounts_for(packet) }

  @mailbox.flush(now, timeout)
}

// After this tick's work and flush, when it next has something to do. It may have sooner if a
// packet comes, an event arrives or the clock moves on.
pub fn SourceMachine.due_at(self, now: Tick, timeout: Tick, feed: Feed) -> Tick {
  has_work = match @task {
    :unstarted => false
    :reading(position, _) => can_read(position, @mailbox, feed)
  }

  if has_work { now + 1 } else { @mailbox.due_at(now, timeout) }
}

// When the clock next gives something to do to a source that may follow it.
pub fn SourceMachine.clock_due_at(
  self,
  feed: Feed,
  quiet_after: IdleTicks,
  arrivals: Arrivals,
  windowing: Windowing,
) -> Tick {
  (:reading(position, _), some(lull)) = (@task, @lull) else return no_tick
  lull.due_at(position, position.awaits_arrival(feed), quiet_after, arrivals, windowing)
}

fn can_read(position: Position, mailbox: Mailbox, feed: Feed) -> Bool {
  not (position.is_finished() or position.awaits_arrival(feed) or mailbox.is_backed_up())
}

fn read_events(
  edit position: Position,
  edit mailbox: Mailbox,
  workers: WorkerCount,
  feed: Feed,
  windowing: Windowing,
) {
  // Each event that's accepted goes to its customer's owner, once, and to no other worker.
  spec step = Reading { input: feed.events, windowing, start: old position, workers }
  claim if step.is_sound() { has_routed(old mailbox.sent, mailbox.sent, step, position) }

  // Every worker is told the watermark that the source has come to.
  claim has_declared(old mailbox.sent, mailbox.sent, step, position.watermark)
  claim has_no_new_cut(old mailbox.sent, mailbox.sent, workers)
  claim mailbox.follows(old mailbox) and identical(mailbox.popped, old mailbox.popped)

  // Its position moves only by an event, or at the end of the input.
  claim position == old position
    or position.offset > old position.offset
    or (position.is_finished() and position.offset == old position.offset >= feed.events.size)

  if not can_read(position, mailbox, feed) { return }

  told = position.watermark
  for _ in 0..source_speed {
    invariant if step.is_sound() { has_routed(old mailbox.sent, mailbox.sent, step, position) }
    invariant has_declared(old mailbox.sent, mailbox.sent, step, told)
      and position.watermark >= told
    invariant has_no_new_cut(old mailbox.sent, mailbox.sent, workers)

    if position.awaits_arrival(feed) { break }

    if position.advance(feed.events, windowing) is some(window) {
      mailbox.send(:worker(owner(window.customer, workers)), :event(window))
    }
  }

  declare(edit mailbox, workers, told, position.watermark)
  prove if step.is_sound() { has_routed(old mailbox.sent, mailbox.sent, step, position) }
  if position.is_finished() { mailbox.send(:coordinator, :input_ended) }
}

// Tells the workers of a watermark, if it's beyond the one that they were told. This goes out
// before any marker does, so the workers save the watermark that the source saves.
fn declare(edit mailbox: Mailbox, workers: WorkerCount, told: Int, watermark: Int) {
  claim has_told(old mailbox.sent, mailbox.sent, workers, told, watermark)
  claim mailbox.follows(old mailbox) and identical(mailbox.popped, old mailbox.popped)

  if watermark > told { broadcast(edit mailbox, workers, :watermark(watermark)) }
}

// Cuts the stream at this position, if the coordinator has asked. A source that's backed up or
// finished still does, since workers may be holding other sources back until its marker comes.
fn send_markers(position: Position, edit mailbox: Mailbox, workers: WorkerCount) {
  // Every worker's marker comes at the position that's saved, with nothing sent in between.
  claim if mailbox.popped.of(:coordinator) != (old mailbox.popped).of(:coordinator) {
    is_cut_at(old mailbox.sent, mailbox.sent, workers, position)
  } else {
    identical(mailbox.sent, old mailbox.sent)
  }

  claim mailbox.follows(old mailbox) and (old mailbox.popped).is_prefix_of(mailbox.popped)

  message = mailbox.pop(:coordinator) else return
  :send_markers(checkpoint) = message else panic("a started source is only asked for markers")
  broadcast(edit mailbox, workers, :marker(checkpoint))
  mailbox.send(:coordinator, :source_saved(checkpoint, position))
}

fn broadcast(edit mailbox: Mailbox, workers: WorkerCount, message: Message) {
  claim has_broadcast(old mailbox.sent, mailbox.sent, workers, message)
  claim mailbox.follows(old mailbox) and identical(mailbox.popped, old mailbox.popped)

  for index in 0..workers { mailbox.send(:worker(index), message) }
}
