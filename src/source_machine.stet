// The node that runs a source. It turns messages into calls of a source's rules, and keeps nothing
// through a crash but its mailbox's epoch.
part source_machine_proof

import ./cuts { cut, cut_stays, declared, events, markers, saved_positions }
import ./mailbox { Mailbox }
import ./promises { Reading }
import ./protocol { Message, Node, Packet, Payload }
import ./quiet { Idling, Lull }
import ./source { Feed, Position, is_before_arrival }
import ./streams { Streams }
import ./ticks { Tick }
import ./windows { Event, Window, Windowing, WorkerCount, owner }

// Events in a tick. A source can keep two workers busy, so adding workers shortens a run.
const source_speed = 8

// What a source has in memory while it's started.
data Task { position: Position, workers: WorkerCount, lull: Lull }

type State =
  | unstarted      // in this run, or since its crash
  | rewound(Lull)  // it has heard of a new epoch, and only its lull outlasts that
  | reading(Task)

fn State.lull(self) -> Lull? {
  match self {
    :unstarted => none
    :rewound(lull) => lull
    :reading(task) => task.lull
  }
}

pub type SourceMachine { pub readonly mailbox: Mailbox, state: State = :unstarted }
  // It does nothing in an epoch until it's started, and then does just as it was told.
  claim match (@mailbox.popped.of(:coordinator).first(), @state) {
    (none, :unstarted | :rewound(_)) => @mailbox.is_unused()
    (some(_), :unstarted) => @mailbox.has_crashed
    (some(:start_reading(_, told)), :reading(task)) => task.workers == told
    else => false
  }

  claim every pub method except [receive] { @mailbox.follows(old @mailbox) }
  claim every pub method except [work] { @state is not :reading(_) or @state == old @state }

  // No packet puts off a source's becoming quiet, not even the news of a rewind.
  claim every pub method except [work, crash] { @state.lull() == (old @state).lull() }

  // A source keeps its promise, as long as it's always given the same input.
  claim every pub method except [work] {
    every input: List<Event> {
      every windowing: Windowing {
        if (old self).is_true_to(input, windowing) { @is_true_to(input, windowing) }
      }
    }
  }

pub fn SourceMachine.new(index: Size) -> SourceMachine {
  claim result.state.lull() is none

  SourceMachine { mailbox: Mailbox(:source(index)) }
}

// Where it will read on from: its position, or the one that it has just been sent back to.
spec fn SourceMachine.next_position(self) -> Position? {
  match (@state, @mailbox.arrived.of(:coordinator).first()) {
    (:reading(task), _) => task.position
    (_, some(:start_reading(position, _))) => position
    else => none
  }
}

// It has no task and no lull, and its mailbox has no links.
pub spec fn SourceMachine.has_lost_memory(self) -> Bool {
  @state is :unstarted and @mailbox.has_crashed
}

pub fn SourceMachine.crash(edit self) {
  claim @has_lost_memory()

  @mailbox.crash()
  @state = :unstarted
}

pub fn SourceMachine.receive(edit self, sender: Node, payload: Payload) {
  claim @mailbox.has_received(old @mailbox, sender, payload)

  epoch = @mailbox.epoch
  @mailbox.receive(sender, payload)
  if @mailbox.epoch != epoch and @state is :reading(task) { @state = :rewound(task.lull) }
}

// Does one tick's work.
pub fn SourceMachine.work(
  edit self,
  now: Tick,
  feed: Feed,
  windowing: Windowing,
  idling: Idling? = none,
) {
  proved require if idling is some(given) { is_before_arrival(given.present, feed) }
  claim if (old self).is_true_to(feed.events, windowing) { @is_true_to(feed.events, windowing) }
  claim before Position.advance(position, given, _) {
    given == feed.events and (position.offset < feed.arrived or position.offset >= feed.events.size)
  }

  // A source's lull begins when it's started without one, and again each time that it reads an
  // event. Nothing else moves it.
  claim if @state is :reading(task) {
    (old self).next_position() is some(was)
      and task.lull.since
        == if task.position.offset == was.offset {
          (old @state).lull()?.since else now
        } else {
          now
        }
  } else {
    @state.lull() == (old @state).lull()
  }

  // It follows the clock only once that lull is long enough, and so not in a tick when it reads.
  claim before Position.follow_clock(position, present, _, _) {
    (old self).next_position()?.offset == position.offset
      and (old @state).lull() is some(lull)
      and idling is some(given)
      and now >= lull.since + given.quiet_after
      and present == given.present
  }

  // Until then, nothing but an event or the end of its input moves its watermark.
  claim if (old self).next_position() is some(was) and @state is :reading(task) {
    task.position == was
      or task.position.offset > was.offset
      or (task.position.is_finished() and was.offset >= feed.events.size)
      or (idling is some(given) and now >= task.lull.since + given.quiet_after)
  }

  if @state is not :reading(_) { @start(now) }
  if edit @state is :reading(task) {
    task.read(edit @mailbox, now, feed, windowing)
    if idling is some(given) {
      task.follow_clock(edit @mailbox, now, given, feed, windowing)
    }

    task.send_markers(edit @mailbox)
  }
}

// Goes to the position that it's given, if the coordinator's start has come.
fn SourceMachine.start(edit self, now: Tick) {
  proved require @state is not :reading(_)

  message = @mailbox.pop(:coordinator) else return
  :start_reading(position, workers) = message else panic("a source's link opens with its start")

  // Its links are new, so it has all its leeway again, but a rewind doesn't end its lull.
  @state = :reading(Task { position, workers, lull: Lull(@state.lull()?.since else now) })
}

pub fn SourceMachine.flush(edit self, now: Tick, timeout: Tick) -> List<Packet> {
  claim every packet in result { @mailbox.accounts_for(packet) }

  @mailbox.flush(now, timeout)
}

// After this tick's work and flush, when it next has something to do, unless a packet comes. That
// may be to read on, to send again, to read an event that arrives, or to follow the clock.
pub fn SourceMachine.due_at(
  self,
  now: Tick,
  timeout: Tick,
  feed: Feed,
  windowing: Windowing,
  idling: Idling?,
) -> Tick {
  :reading(task) = @state else return @mailbox.due_at(now, timeout)
  if can_read(task.position, @mailbox, feed) { return now + 1 }

  soonest = min(@mailbox.due_at(now, timeout), feed.next_arrival)
  given = idling else return soonest
  min(soonest, task.lull.due_at(task.position, now, given, feed, windowing))
}

fn can_read(position: Position, mailbox: Mailbox, feed: Feed) -> Bool {
  not (position.is_finished() or position.awaits_arrival(feed) or mailbox.is_backed_up())
}

// Reads and routes the tick's events, any of which ends its lull.
fn Task.read(edit self, edit mailbox: Mailbox, now: Tick, feed: Feed, windowing: Windowing) {
  claim @keeps_promise(mailbox, old self, old mailbox, feed.events, windowing)

  offset = @position.offset
  read_events(edit @position, edit mailbox, @workers, feed, windowing)
  @lull.note_reading(now, @position.offset > offset, @position.awaits_arrival(feed))
  proof moving_on_keeps_promise(self, mailbox, old self, old mailbox, feed.events, windowing)
}

// If the source is quiet, tells the workers how far the clock has come.
fn Task.follow_clock(
  edit self,
  edit mailbox: Mailbox,
  now: Tick,
  idling: Idling,
  feed: Feed,
  windowing: Windowing,
) {
  proved require is_before_arrival(idling.present, feed)
  claim @keeps_promise(mailbox, old self, old mailbox, feed.events, windowing)

  told = @position.watermark
  @lull.keep_up(edit @position, now, idling, feed, windowing)
  declare(edit mailbox, @workers, told, @position.watermark)

  // To follow the clock is like reading on past no events.
  proof moving_on_keeps_promise(self, mailbox, old self, old mailbox, feed.events, windowing)
}

// Cuts the stream at its position, if the coordinator has asked. A source that's backed up or
// finished still does, since workers may be holding other sources back until its marker comes.
fn Task.send_markers(self, edit mailbox: Mailbox) {
  // Every worker's marker comes at the position that's saved, with nothing sent in between.
  claim if mailbox.popped.of(:coordinator) != (old mailbox.popped).of(:coordinator) {
    is_cut_at(old mailbox.sent, mailbox.sent, @workers, @position)
  } else {
    identical(mailbox.sent, old mailbox.sent)
  }

  claim mailbox.follows(old mailbox) and (old mailbox.popped).is_prefix_of(mailbox.popped)
  claim every input: List<Event> {
    every windowing: Windowing { @keeps_promise(mailbox, self, old mailbox, input, windowing) }
  }

  message = mailbox.pop(:coordinator) else return
  :send_markers(checkpoint) = message else panic("a started source is only asked for markers")
  broadcast(edit mailbox, @workers, :marker(checkpoint))
  mailbox.send(:coordinator, :source_saved(checkpoint, @position))
  proof cutting_keeps_promise(self, mailbox, old mailbox)
}

fn read_events(
  edit position: Position,
  edit mailbox: Mailbox,
  workers: WorkerCount,
  feed: Feed,
  windowing: Windowing,
) {
  // Each event that's accepted goes to its customer's owner, once, and to no other worker.
  spec step = Reading { input: feed.events, windowing, start: old position, workers }
  claim if step.is_sound() { has_routed(old mailbox.sent, mailbox.sent, step, position) }

  // Every worker is told the watermark that the source has come to.
  claim has_declared(old mailbox.sent, mailbox.sent, step, position.watermark)
  claim has_no_new_cut(old mailbox.sent, mailbox.sent, workers)
  claim mailbox.follows(old mailbox) and identical(mailbox.popped, old mailbox.popped)

  // Its position moves only by an event, or at the end of the input.
  claim position == old position
    or position.offset > old position.offset
    or (position.is_finished() and position.offset == old position.offset >= feed.events.size)

  if not can_read(position, mailbox, feed) { return }

  told = position.watermark
  for _ in 0..source_speed {
    invariant if step.is_sound() { has_routed(old mailbox.sent, mailbox.sent, step, position) }
    invariant has_declared(old mailbox.sent, mailbox.sent, step, told)
      and position.watermark >= told
    invariant has_no_new_cut(old mailbox.sent, mailbox.sent, workers)

    if position.awaits_arrival(feed) { break }

    if position.advance(feed.events, windowing) is some(window) {
      mailbox.send(:worker(owner(window.customer, workers)), :event(window))
    }
  }

  declare(edit mailbox, workers, told, position.watermark)
  prove if step.is_sound() { has_routed(old mailbox.sent, mailbox.sent, step, position) }
  if position.is_finished() { mailbox.send(:coordinator, :input_ended) }
}

// Tells the workers of a watermark, if it's beyond the one that they were told. This goes out
// before any marker does, so the workers save the watermark that the source saves.
fn declare(edit mailbox: Mailbox, workers: WorkerCount, told: Int, watermark: Int) {
  claim has_told(old mailbox.sent, mailbox.sent, workers, told, watermark)
  claim mailbox.follows(old mailbox) and identical(mailbox.popped, old mailbox.popped)

  if watermark > told { broadcast(edit mailbox, workers, :watermark(watermark)) }
}

fn broadcast(edit mailbox: Mailbox, workers: WorkerCount, message: Message) {
  claim has_broadcast(old mailbox.sent, mailbox.sent, workers, message)
  claim mailbox.follows(old mailbox) and identical(mailbox.popped, old mailbox.popped)

  for index in 0..workers { mailbox.send(:worker(index), message) }
}
