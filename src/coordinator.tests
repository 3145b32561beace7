import ./link { Batch }
import ./model { snapshot_of }
import ./protocol { Epoch, Message }
import ./source { Position }
import ./windows { Window }
import ./worker { Part }

const position = Position { offset: 9, watermark: 10 }
const closed = Tally { window: Window { end: 10, customer: 0 }, count: 4 }
const open = Tally { window: Window { end: 20, customer: 2 }, count: 5 }

// Delivers the first message of a link.
fn Coordinator.hear(edit self, sender: Node, epoch: Epoch, take message: Message) {
  @receive(sender, :messages(epoch, Batch { first: 0, messages: [message] }))
}

fn Coordinator.sent_to(edit self, receiver: Node) -> List<Message> {
  packet = @flush(1000, 5).first_where(packet => packet.receiver == receiver) else return []
  if packet.payload is :messages(_, batch) { batch.messages } else { [] }
}

// One source and two workers. All but worker 1 have saved their parts of the first checkpoint.
fn waiting_for_one_worker() -> Coordinator {
  var coordinator = Coordinator(1, 2, 10)
  expect coordinator.work(0) == :started
  expect coordinator.work(9) is none
  expect coordinator.work(10) == :checkpoint_begun
  coordinator.hear(:source(0), 1, :source_saved(1, position))
  part = Part { open: snapshot_of([open]), closed: [closed] }
  coordinator.hear(:worker(0), 1, :worker_saved(1, part))
  expect coordinator.work(11) is none
  coordinator
}

fn empty_part() -> Message { :worker_saved(1, Part { open: snapshot_of([]), closed: [] }) }

test "results stay hidden until the last worker has saved" {
  var coordinator = waiting_for_one_worker()
  expect coordinator.results.pending == []

  coordinator.hear(:worker(1), 1, empty_part())
  expect coordinator.work(12) == :checkpoint_completed
  expect coordinator.results.pending == [closed]
}

test "recovery passes over a checkpoint that one worker didn't complete" {
  var coordinator = waiting_for_one_worker()
  match each(0..3) {
    0 => coordinator.receive(:worker(1), :lost_memory(1))
    1 => coordinator.crash()
    else => coordinator.resize(3)
  }

  expect coordinator.work(12) == :started
  expect coordinator.sent_to(:source(0)) == [:start_reading(Position {}, coordinator.workers)]

  // The missing part turns up after all.
  coordinator.hear(:worker(1), 1, empty_part())
  expect coordinator.work(13) is none
  expect coordinator.latest.number == 0 and coordinator.results.pending == []
}

test "a resize moves an open window to its new owner" {
  var coordinator = waiting_for_one_worker()
  coordinator.hear(:worker(1), 1, empty_part())
  expect coordinator.work(12) == :checkpoint_completed
  coordinator.resize(3)
  expect coordinator.work(13) == :started
  expect coordinator.sent_to(:worker(2)) == [:start_counting([10], [open])]
}

test "a repeated report of a crash doesn't cause a second recovery" {
  var coordinator = waiting_for_one_worker()
  coordinator.receive(:worker(1), :lost_memory(1))
  expect coordinator.work(12) == :started
  coordinator.receive(:worker(1), :lost_memory(1))
  expect coordinator.work(13) is none
}
