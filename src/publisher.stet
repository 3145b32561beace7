// The publisher, which shows results to the world. Nothing that it publishes can be taken back.
import ./link { Batch }
import ./protocol { Packet, Payload }
import ./windows { Tally, Window }

// Its only state is what it has published, which also tells it where to carry on after a crash.
pub type Publisher { pub readonly published: List<Tally> = [] }

pub fn Publisher.new() -> Publisher { Publisher {} }

// Since `earlier`, it has published the batch's results that it hadn't yet, and nothing else.
spec fn Publisher.has_taken(self, batch: Batch<Tally>, earlier: Publisher) -> Bool {
  batch.first <= earlier.published.size
    and @published == earlier.published + batch.after(earlier.published.size)
}

// Returns the answer to the coordinator.
pub fn Publisher.receive(edit self, payload: Payload) -> Packet {
  claim payload is :results(batch) and @has_taken(batch, old self)
  claim result.payload == :results_received(@published.size)

  :results(batch) = payload else panic("the publisher is sent only results")
  @publish(batch)
  Packet { sender: :publisher, receiver: :coordinator, payload: :results_received(@published.size) }
}

fn Publisher.publish(edit self, batch: Batch<Tally>) {
  require batch.first <= @published.size
  claim @published.size == max(old @published.size, batch.first + batch.messages.size)

  // However batches repeat or overlap, the released results are published once each, in order.
  claim every released: List<Tally> {
    if (old @published).is_prefix_of(released) and batch.is_cut_from(released) {
      @published.is_prefix_of(released)
    }
  }

  repeated = min(@published.size - batch.first, batch.messages.size)
  @published.extend(batch.messages[repeated..])
}

test "results that come again aren't published again" {
  tallies = List.filled_by(3, customer => Tally { window: Window { end: 10, customer }, count: 1 })
  var publisher = Publisher()
  for (first, end) in [(0, 2), (0, 1), (1, 3), (0, 3)] {
    publisher.publish(Batch { first, messages: copy tallies[first..end] })
  }

  expect publisher.published == tallies
}
