part of link

// What may happen to a link. A packet that was ever sent may arrive at any later time, any number
// of times, or never.
pub type Step =
  | push(Int)
  | send_batch(now: u32)
  | deliver_batch(index: Size)
  | send_acknowledgment
  | deliver_acknowledgment(index: Size)
  | pop

// Plays out any steps on a link, and returns true if it kept its promise: what comes out is what
// went in, in order and once each, and the sender still has whatever hasn't arrived.
pub fn keeps_order(steps: [Step]) -> Bool {
  claim result

  var outbox = Outbox.new<Int>(), inbox = Inbox.new<Int>()
  var pushed = List<Int>(), popped = List<Int>()
  var batches = List<Batch<Int>>(), acknowledgments = List<Size>()
  for step in steps {
    invariant outbox.acknowledged <= inbox.received <= pushed.size
    invariant outbox.pending == pushed[outbox.acknowledged..]
    invariant popped + inbox.waiting.items() == pushed[..inbox.received]
    invariant every received in acknowledgments { received <= inbox.received }
    invariant every batch in batches {
      batch.first + batch.messages.size <= pushed.size
        and batch.messages == pushed[batch.first..batch.first + batch.messages.size]
    }

    match step {
      :push(message) => {
        outbox.push(message)
        pushed.push(message)
      }
      :send_batch(now) => if outbox.next_batch(now, 5) is some(batch) { batches.push(batch) }
      :deliver_batch(index) => if batches.get(index) is some(batch) { inbox.accept(batch) }
      :send_acknowledgment => if inbox.next_acknowledgment() is some(received) {
        acknowledgments.push(received)
      }
      :deliver_acknowledgment(index) => if acknowledgments.get(index) is some(received) {
        outbox.acknowledge(received)
      }
      :pop => if inbox.pop() is some(message) { popped.push(message) }
    }
  }

  popped + inbox.waiting.into_list() + outbox.pending[inbox.received - outbox.acknowledged..]
    == pushed
}
