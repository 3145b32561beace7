import ./link { Batch }
import ./protocol { Epoch, Message }
import ./source { end_of_time }
import ./windows { Tally, Window }
import ./worker { Part }

const tens = Windowing { width: 10, lateness: 0 }
const window = Window { end: 10, customer: 0 }

// Delivers the first messages of a link.
fn Machine.hear(edit self, sender: Node, epoch: Epoch, take messages: List<Message>) {
  @receive(sender, :messages(epoch, Batch { first: 0, messages }))
}

fn sent_to(packets: [Packet], receiver: Node) -> List<Message> {
  var messages = List<Message>()
  for packet in packets {
    if packet.receiver == receiver and packet.payload is :messages(_, batch) {
      messages.extend(batch.messages)
    }
  }

  messages
}

test "a source routes events by customer, and sends watermarks and markers to all" {
  var machine = Machine(:source(0))
  machine.hear(:coordinator, 1, [:start_reading(Position { offset: 1 }, 2), :send_markers(4)])
  machine.work(0, [Event { customer: 1, time: 2 }, Event { customer: 0, time: 3 }], 2, tens)

  packets = machine.flush(0, 5)
  end = Position { offset: 2, watermark: end_of_time }
  expect sent_to(packets, :worker(0)) == [:event(window), :watermark(end.watermark), :marker(4)]
  expect sent_to(packets, :worker(1)) == [:watermark(end.watermark), :marker(4)]
  expect sent_to(packets, :coordinator) == [:input_ended, :source_saved(4, end)]
}

test "a source stops reading while its messages aren't acknowledged" {
  var machine = Machine(:source(0))
  machine.hear(:coordinator, 1, [:start_reading(Position {}, 1)])
  input = List.filled(1000, Event { customer: 0, time: 3 })
  for now in 0..100 { machine.work(now, input, 1000, tens) }
  expect sent_to(machine.flush(100, 5), :worker(0)).size == 64
}

test "an event behind a marker is left out of that checkpoint" {
  var machine = Machine(:worker(0))
  machine.hear(:coordinator, 1, [:start_counting([0, 0], [])])
  machine.hear(:source(0), 1, [:event(window), :marker(1), :event(window)])
  machine.work(0, [], 0, tens)
  expect sent_to(machine.flush(0, 5), :coordinator) == []

  machine.hear(:source(1), 1, [:event(window), :marker(1)])
  machine.work(1, [], 0, tens)
  part = Part { open: [Tally { window, count: 2 }], closed: [] }
  expect sent_to(machine.flush(1, 5), :coordinator) == [:worker_saved(1, part)]
}

test "a new epoch's events wait for its saved windows" {
  var machine = Machine(:worker(0))
  machine.hear(:coordinator, 1, [:start_counting([0], [Tally { window, count: 100 }])])
  machine.work(0, [], 0, tens)
  machine.hear(:source(0), 2, [:event(window), :marker(1)])
  machine.work(1, [], 0, tens)
  machine.hear(:coordinator, 2, [:start_counting([0], [Tally { window, count: 5 }])])
  machine.work(2, [], 0, tens)

  part = Part { open: [Tally { window, count: 6 }], closed: [] }
  expect sent_to(machine.flush(2, 5), :coordinator) == [:worker_saved(1, part)]
}

test "in a tick, a source reads 8 events and a worker counts 4" {
  var source = Machine(:source(0))
  source.hear(:coordinator, 1, [:start_reading(Position {}, 1)])
  source.work(0, List.filled(20, Event { customer: 0, time: 3 }), 20, tens)
  sent = sent_to(source.flush(0, 5), :worker(0))
  expect sent.size == 8

  var worker = Machine(:worker(0))
  worker.hear(:coordinator, 1, [:start_counting([0], [])])
  worker.hear(:source(0), 1, sent)
  worker.work(0, [], 0, tens)
  expect worker.task is :counting(counts) and counts.open.get(window) == 4
}

test "a source waits for an event to arrive, but not to send a marker or to find its end" {
  input = List.filled(3, Event { customer: 0, time: 3 })
  var machine = Machine(:source(0))
  machine.hear(:coordinator, 1, [:start_reading(Position {}, 1), :send_markers(1)])
  machine.work(0, input, 2, tens)
  machine.work(1, input, 2, tens)
  expect sent_to(machine.flush(1, 1), :worker(0)) == [:event(window), :event(window), :marker(1)]

  machine.work(2, input, 3, tens)
  expect sent_to(machine.flush(2, 1), :worker(0))[3..] == [:event(window), :watermark(end_of_time)]
}
