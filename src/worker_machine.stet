// The node that runs a worker. It turns messages into calls of a worker's rules, and keeps nothing
// through a crash but its mailbox's epoch.
part worker_machine_proof

import ./cuts { cut, declared, events, markers, saved_parts }
import ./mailbox { Mailbox }
import ./promises { Intake, is_part_between }
import ./protocol { Message, Node, Packet, Payload }
import ./ticks { Tick }
import ./windows { Window, total }
import ./worker { Part, Worker, is_passed }

// Events in a tick.
const worker_speed = 4

pub type WorkerMachine {
  pub readonly mailbox: Mailbox,
  worker: Worker? = none,  // once it's started in this epoch
}
  // It does nothing in an epoch until it's started, and then does just as it was told.
  claim match (@mailbox.popped.of(:coordinator).first(), @worker) {
    (none, none) => @mailbox.is_unused()
    (some(_), none) => @mailbox.has_crashed
    (some(:start_counting(_, _)), some(_)) => true
    else => false
  }

  // It keeps its promise, and holds just what it has read and not yet reported.
  claim if Intake.told_in(@mailbox.popped) is some(intake) {
    intake.is_kept_by(parts_sent(@mailbox))
  }
  claim if @worker is some(worker) { is_counting(worker, @mailbox) }

  claim every pub method except [receive] { @mailbox.follows(old @mailbox) }
  claim every pub method except [work] { @worker is none or identical(@worker, old @worker) }

pub fn WorkerMachine.new(index: Size) -> WorkerMachine {
  WorkerMachine { mailbox: Mailbox(:worker(index)) }
}

// It has no windows, and its mailbox has no links.
pub spec fn WorkerMachine.has_lost_memory(self) -> Bool { @worker is none and @mailbox.has_crashed }

pub fn WorkerMachine.crash(edit self) {
  claim @has_lost_memory()

  @mailbox.crash()
  @worker = none
}

pub fn WorkerMachine.receive(edit self, sender: Node, payload: Payload) {
  claim @mailbox.has_received(old @mailbox, sender, payload)

  epoch = @mailbox.epoch
  @mailbox.receive(sender, payload)

  // News of an epoch may come from a source first. The old worker mustn't touch its messages.
  if @mailbox.epoch != epoch { @worker = none }
}

// Does one tick's work.
pub fn WorkerMachine.work(edit self, now: Tick) {
  if @worker is none { @start() }
  if edit @worker is some(worker) { count_events(edit worker, edit @mailbox, now) }
}

// Takes up the windows that it's dealt, if the coordinator's start has come.
fn WorkerMachine.start(edit self) {
  proved require @worker is none
  claim @mailbox.follows(old @mailbox)

  message = @mailbox.pop(:coordinator) else return
  :start_counting(watermarks, open) = message else panic("a worker's link opens with its start")
  worker = Worker(watermarks, open)
  proof worker_starts(worker, @mailbox)
  @worker = worker
}

pub fn WorkerMachine.flush(edit self, now: Tick, timeout: Tick) -> List<Packet> {
  claim every packet in result { @mailbox.accounts_for(packet) }

  @mailbox.flush(now, timeout)
}

// After this tick's work and flush, when it next has something to do, unless a packet comes.
pub fn WorkerMachine.due_at(self, now: Tick, timeout: Tick) -> Tick {
  can_count = @worker is some(worker)
    and @mailbox.has_mail(sender => sender is :source(index) and worker.is_listening(index))
  if can_count { now + 1 } else { @mailbox.due_at(now, timeout) }
}

fn count_events(edit worker: Worker, edit mailbox: Mailbox, now: Tick) {
  proved require is_counting(worker, mailbox)
  claim is_counting(worker, mailbox)
  claim mailbox.follows(old mailbox)
  claim mailbox.popped.of(:coordinator) == (old mailbox.popped).of(:coordinator)

  sources = worker.watermarks.size
  var budget = worker_speed

  // The sources take turns at going first.
  for turn in 0..sources {
    invariant is_counting(worker, mailbox)

    source = (now + turn) % sources
    while budget > 0 and worker.is_listening(source) {
      invariant is_counting(worker, mailbox)

      spec (earlier, unread) = (worker, mailbox)
      message = mailbox.pop(:source(source)) else break
      match message {
        :event(window) => {
          worker.add_event(source, window)
          budget -= 1
        }
        :watermark(watermark) => worker.declare(source, watermark)
        :marker(checkpoint) => if worker.mark(source) is some(part) {
          mailbox.send(:coordinator, :worker_saved(checkpoint, part))
        }
        else => panic("a source sends only events, watermarks and markers")
      }

      proof worker_keeps_promise(earlier, unread, source, message, worker, mailbox)
    }
  }
}
