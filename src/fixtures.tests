// Short ways for tests to make events, snapshots and packets, and to read packets. The model of
// what a job should publish is apart, in model.tests, since it mustn't call the code that it
// checks.
import ./link { Batch }
import ./protocol { Epoch, Message, Node, Packet, Payload }
import ./snapshot { Journal, Snapshot }
import ./windows { Event, Tally, Time }

// They're all of one customer.
pub fn events_at(times: [Time]) -> List<Event> { times.map(time => Event { customer: 0, time }) }

// What a worker saves of these open windows, before any source has declared anything.
pub fn snapshot_of(open: [Tally]) -> Snapshot { Journal(copy open).snapshot(0, open.size) }

// The first messages of a link.
pub fn first_batch(epoch: Epoch, take messages: List<Message>) -> Payload {
  :messages(epoch, Batch { first: 0, messages })
}

pub fn sent_to(packets: [Packet], receiver: Node) -> List<Message> {
  var messages = List<Message>()
  for packet in packets {
    if packet.receiver == receiver and packet.payload is :messages(_, batch) {
      messages.extend(batch.messages)
    }
  }

  messages
}
