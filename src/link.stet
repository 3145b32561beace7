// The two ends of a link, which delivers messages once each and in order over a network that
// loses, repeats and reorders packets. A marker only divides a stream if nothing can overtake it.
part link_proof

import ./ticks { Tick, no_tick }

// A receiver with this many messages waiting holds back its acknowledgment, and a source with this
// many unacknowledged stops reading. That's how a busy worker slows the sources down.
pub const capacity = 64

// Consecutive messages of a link, whose messages are numbered from 0.
pub data Batch<T> { first: Size, messages: List<T> }

pub spec fn Batch.is_cut_from<T: Equal>(self, stream: [T]) -> Bool {
  end = @first + @messages.size
  end <= stream.size and @messages == stream[@first..end]
}

// The messages that are new to a receiver which has the link's first `received`.
pub spec fn Batch.after<T>(self, received: Int) -> [T] {
  @messages[max(0, min(received - @first, @messages.size))..]
}

pub type Outbox<T> {
  pub readonly acknowledged: Size = 0,
  pub readonly pending: List<T> = [],  // all that was pushed after those
  resend_at: Tick = 0,
}

pub fn Outbox.new<T>() -> Outbox<T> { Outbox {} }

pub fn Outbox.push(edit self, take message: T) { @pending.push(message) }

pub spec fn Outbox.pushed(self) -> Int { @acknowledged + @pending.size }

pub fn Outbox.is_full(self) -> Bool { @pending.size >= capacity }

// Returns what to send now. After a batch, it waits for an acknowledgment, for up to `timeout`.
pub fn Outbox.next_batch<T: Copy>(edit self, now: Tick, timeout: Tick) -> Batch<T>? {
  if @pending.is_empty() or now < @resend_at { return none }

  @resend_at = now + timeout
  Batch { first: @acknowledged, messages: @pending }
}

// The tick from which `next_batch` has something to send.
pub fn Outbox.due_at(self) -> Tick {
  if @pending.is_empty() { no_tick } else { @resend_at }
}

// Forgets the first `received` messages of the link, which the other end has.
pub fn Outbox.acknowledge(edit self, received: Size) {
  if received <= @acknowledged { return }

  @pending.remove_range(0, received - @acknowledged)
  @acknowledged = received
  @resend_at = 0
}

pub type Inbox<T> {
  pub readonly received: Size = 0,
  pub readonly waiting: Deque<T> = Deque(),
  owes_acknowledgment: Bool = false,
}

pub fn Inbox.new<T>() -> Inbox<T> { Inbox {} }

// Queues the messages of a batch that haven't come before.
pub fn Inbox.accept<T: Copy + Owned>(edit self, batch: Batch<T>) {
  // A batch starts at what this end has acknowledged, so it can't leave a gap.
  require batch.first <= @received
  claim @received == max(old @received, batch.first + batch.messages.size)
  claim identical(
    @waiting.items(),
    (old @waiting).items()
      + batch.messages[min(old @received - batch.first, batch.messages.size)..],
  )

  @owes_acknowledgment = true
  repeated = min(@received - batch.first, batch.messages.size)
  for message in batch.messages[repeated..] { @waiting.push_back(message) }
  @received += batch.messages.size - repeated
}

pub fn Inbox.pop(edit self) -> T? { @waiting.pop_front() }

// Returns the acknowledgment to send now, which is how many messages have come.
pub fn Inbox.next_acknowledgment(edit self) -> Size? {
  if not @owes_acknowledgment or @waiting.size >= capacity { return none }

  @owes_acknowledgment = false
  @received
}
