// A node that runs a source or a worker. It turns messages into calls of their rules, and keeps
// nothing through a crash but its mailbox's epoch.
import ./link { Tick }
import ./mailbox { Mailbox }
import ./protocol { Node, Packet, Payload }
import ./source { Position }
import ./windows { Event, Positive, Windowing, owner }
import ./worker { Worker }

// Events in a tick. A source can keep two workers busy, so adding workers shortens a run.
const source_speed = 8
const worker_speed = 4

type Task = idle | reading(Position, workers: Positive) | counting(Worker)

pub type Machine { pub readonly mailbox: Mailbox, task: Task = :idle }

pub fn Machine.new(node: Node) -> Machine { Machine { mailbox: Mailbox(node) } }

// It has no task, and its mailbox has no links.
pub spec fn Machine.has_lost_memory(self) -> Bool { @task is :idle and @mailbox.has_crashed }

pub fn Machine.crash(edit self) {
  claim @has_lost_memory()

  @mailbox.crash()
  @task = :idle
}

pub fn Machine.receive(edit self, sender: Node, payload: Payload) {
  epoch = @mailbox.epoch
  @mailbox.receive(sender, payload)

  // News of an epoch may come from a peer first. The old task mustn't touch that peer's messages.
  if @mailbox.epoch != epoch { @task = :idle }
}

// Does one tick's work. `input` is a source's events, which it can read again from any offset.
pub fn Machine.work(edit self, now: Tick, input: [Event], windowing: Windowing) {
  if @task is :idle {
    @task = match @mailbox.pop(:coordinator) {
      none => :idle
      some(:start_reading(position, workers)) => :reading(position, workers)
      some(:start_counting(watermarks, open)) => :counting(Worker(watermarks, open))
      some(_) => panic("the coordinator opens each link with a start")
    }
  }

  match edit @task {
    :idle => {}
    :reading(position, workers) => {
      read_events(edit position, edit @mailbox, workers, input, windowing)
      send_markers(position, edit @mailbox, workers)
    }
    :counting(worker) => count_events(edit worker, edit @mailbox, now)
  }
}

pub fn Machine.flush(edit self, now: Tick, timeout: Tick) -> List<Packet> {
  @mailbox.flush(now, timeout)
}

fn read_events(
  edit position: Position,
  edit mailbox: Mailbox,
  workers: Positive,
  input: [Event],
  windowing: Windowing,
) {
  if position.is_finished() or mailbox.is_backed_up() { return }

  declared = position.watermark
  for _ in 0..source_speed {
    if position.advance(input, windowing) is some(window) {
      mailbox.send(:worker(owner(window.customer, workers)), :event(window))
    }
  }

  // This goes out before any marker does, so the workers save the watermark that the source saves.
  if position.watermark > declared {
    for index in 0..workers { mailbox.send(:worker(index), :watermark(position.watermark)) }
  }

  if position.is_finished() { mailbox.send(:coordinator, :input_ended) }
}

// Cuts the stream at this position, if the coordinator has asked. A source that's backed up or
// finished still does, since workers may be holding other sources back until its marker comes.
fn send_markers(position: Position, edit mailbox: Mailbox, workers: Positive) {
  message = mailbox.pop(:coordinator) else return
  :send_markers(checkpoint) = message else panic("a started source is only asked for markers")
  for index in 0..workers { mailbox.send(:worker(index), :marker(checkpoint)) }
  mailbox.send(:coordinator, :source_saved(checkpoint, position))
}

fn count_events(edit worker: Worker, edit mailbox: Mailbox, now: Tick) {
  sources = worker.watermarks.size
  var budget = worker_speed

  // The sources take turns at going first.
  for turn in 0..sources {
    source = (now + turn) % sources
    while budget > 0 and worker.is_listening(source) {
      match mailbox.pop(:source(source)) else break {
        :event(window) => {
          worker.count(source, window)
          budget -= 1
        }
        :watermark(watermark) => worker.declare(source, watermark)
        :marker(checkpoint) => if worker.mark(source) is some(part) {
          mailbox.send(:coordinator, :worker_saved(checkpoint, part))
        }
        else => panic("a source sends only events, watermarks and markers")
      }
    }
  }
}
