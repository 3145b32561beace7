// A node's links to the others, which last for one epoch.
import ./link { Inbox, Outbox }
import ./protocol { Epoch, Message, Node, Packet, Payload }
import ./streams { Streams }
import ./ticks { Tick, no_tick }

type Link { outbox: Outbox<Message> = Outbox.new(), inbox: Inbox<Message> = Inbox.new() }

pub type Mailbox {
  pub readonly node: Node,
  // These two are on disk. Without them, a node that crashed could take a repeat of its epoch's
  // first packet for news, and carry on as if the rest had never come.
  pub readonly epoch: Epoch = 0,
  pub readonly has_crashed: Bool = false,  // in this epoch
  links: Map<Node, Link> = Map(),
  // For the proofs: all that it has sent, been sent and handed out in this epoch, crash or not.
  pub readonly sent: ProofOnly<Streams> = proof_only(Streams.empty()),
  pub readonly arrived: ProofOnly<Streams> = proof_only(Streams.empty()),
  pub readonly popped: ProofOnly<Streams> = proof_only(Streams.empty()),
}
  // A node never goes back to an epoch, or takes part in one again after it has crashed in it.
  claim every method {
    @epoch > old @epoch or (@epoch == old @epoch and (@has_crashed or not old @has_crashed))
  }
  claim if @has_crashed { @links.is_empty() }

  // It hands out each peer's messages as they arrived, and its links hold the rest of that record.
  claim @popped.is_prefix_of(@arrived)
  claim @has_crashed or every peer: Node {
    matches_record(@links.get(peer), @sent.of(peer), @arrived.of(peer), @popped.of(peer))
  }

spec fn matches_record(
  slot: Link?,
  sent: [Message],
  arrived: [Message],
  popped: [Message],
) -> Bool {
  link = slot else return sent.is_empty() and arrived.is_empty()
  link.outbox.pushed() == sent.size
    and link.outbox.pending == sent[link.outbox.acknowledged..]
    and link.inbox.received == arrived.size
    and popped + link.inbox.waiting.items() == arrived
}

// Nothing has been sent or handed out in this epoch.
pub spec fn Mailbox.is_unused(self) -> Bool {
  identical(@sent, Streams.empty()) and identical(@popped, Streams.empty())
}

// Since `earlier`, the node has at most sent and read messages.
pub spec fn Mailbox.follows(self, earlier: Mailbox) -> Bool {
  @node == earlier.node
    and @epoch == earlier.epoch
    and identical(@arrived, earlier.arrived)
    and earlier.sent.is_prefix_of(@sent)
}

// Since `earlier`, the node has neither sent nor read a message.
spec fn Mailbox.is_as_used_as(self, earlier: Mailbox) -> Bool {
  @epoch == earlier.epoch and identical(@sent, earlier.sent) and identical(@popped, earlier.popped)
}

spec fn Mailbox.is_untouched_since(self, earlier: Mailbox) -> Bool {
  @follows(earlier) and @is_as_used_as(earlier) and @has_crashed == earlier.has_crashed
}

pub spec fn Mailbox.is_new(self, node: Node) -> Bool {
  @node == node and @epoch == 0 and @is_unused() and identical(@arrived, Streams.empty())
}

// Since `earlier`, it has begun an epoch of its own.
pub spec fn Mailbox.has_moved_on_from(self, earlier: Mailbox) -> Bool {
  @node == earlier.node and @epoch > earlier.epoch and identical(@arrived, Streams.empty())
}

// Since `earlier`, a packet has come. A batch adds just its new messages, to its sender's stream.
pub spec fn Mailbox.has_received(self, earlier: Mailbox, sender: Node, payload: Payload) -> Bool {
  :messages(epoch, batch) = payload else return @is_untouched_since(earlier)
  if epoch < earlier.epoch or (epoch == earlier.epoch and earlier.has_crashed) {
    return @is_untouched_since(earlier)
  }

  arrived = if epoch > earlier.epoch { Streams.empty() } else { earlier.arrived }
  @node == earlier.node
    and @epoch == epoch
    and (if epoch > earlier.epoch { @is_unused() } else { @is_as_used_as(earlier) })
    and batch.first <= arrived.of(sender).size
    and identical(@arrived, arrived.add(sender, batch.after(arrived.of(sender).size)))
}

pub fn Mailbox.new(node: Node) -> Mailbox { Mailbox { node } }

// Drops all that was waiting to be sent or read.
pub fn Mailbox.enter(edit self, epoch: Epoch) {
  require epoch > @epoch
  claim @epoch == epoch and @links.is_empty()
  claim @node == old @node and not @has_crashed
  claim @is_unused() and identical(@arrived, Streams.empty())

  self = Mailbox { node: @node, epoch }
}

pub fn Mailbox.crash(edit self) {
  claim @has_crashed and @follows(old self) and @is_as_used_as(old self)

  @links.clear()
  @has_crashed = true
}

// The first message of a later epoch takes the mailbox into that epoch.
pub fn Mailbox.receive(edit self, sender: Node, payload: Payload) {
  // Nothing from before a recovery gets into the work that follows it.
  claim if payload is :messages(epoch, _) | :messages_received(epoch, _) and epoch < old @epoch {
    identical(self, old self)
  }

  claim @has_received(old self, sender, payload)

  match payload {
    :messages(epoch, batch) => {
      if epoch > @epoch { @enter(epoch) }
      if not @is_in(epoch) { return }

      @links.get_or_insert(sender, Link {}).inbox.accept(batch)
      @arrived = proof_only(@arrived.add(sender, batch.after(@arrived.of(sender).size)))
    }
    :messages_received(epoch, received) => if @is_in(epoch) {
      edit link = @links.get(sender) else panic("only what was sent is acknowledged")
      link.outbox.acknowledge(received)
    }
    :lost_memory(_) | :results(_) | :results_received(_) => panic("that isn't for a mailbox")
  }
}

fn Mailbox.is_in(self, epoch: Epoch) -> Bool { epoch == @epoch and not @has_crashed }

pub fn Mailbox.send(edit self, receiver: Node, take message: Message) {
  require not @has_crashed
  claim identical(@sent, (old @sent).add(receiver, [message]))
  claim @follows(old self) and identical(@popped, old @popped) and not @has_crashed

  @sent = proof_only(@sent.add(receiver, [message]))
  @links.get_or_insert(receiver, Link {}).outbox.push(message)
}

// Returns the next message from this sender.
pub fn Mailbox.pop(edit self, sender: Node) -> Message? {
  claim if result is some(message) {
    identical(@popped, (old @popped).add(sender, [message])) and not @has_crashed
  } else {
    identical(@popped, old @popped)
  }

  claim @follows(old self) and identical(@sent, old @sent) and @has_crashed == old @has_crashed

  edit link = @links.get(sender) else return none
  message = try link.inbox.pop()
  @popped = proof_only(@popped.add(sender, [message]))
  message
}

pub fn Mailbox.is_backed_up(self) -> Bool { @links.any((_, link) => link.outbox.is_full()) }

// Whether a message is waiting from any of these senders.
pub fn Mailbox.has_mail(self, is_wanted: fn(Node) -> Bool) -> Bool {
  @links.any((sender, link) => not link.inbox.waiting.is_empty() and is_wanted(sender))
}

// Whether this node could have sent the packet: any messages in it are ones that it sent that peer.
pub spec fn Mailbox.accounts_for(self, packet: Packet) -> Bool {
  packet.sender == @node and match packet.payload {
    :messages(epoch, batch) => epoch == @epoch and batch.is_cut_from(@sent.of(packet.receiver))
    :messages_received(_, _) | :lost_memory(_) => true
    :results(_) | :results_received(_) => false
  }
}

// Returns the packets that are due. After a crash, it tells the coordinator until a new epoch
// comes.
pub fn Mailbox.flush(edit self, now: Tick, timeout: Tick) -> List<Packet> {
  claim every packet in result { @accounts_for(packet) }
  claim @is_untouched_since(old self)

  var packets = List<Packet>()
  if @has_crashed and now % timeout == 0 {
    packets.push(Packet { sender: @node, receiver: :coordinator, payload: :lost_memory(@epoch) })
  }

  for receiver, edit link in @links {
    if link.outbox.next_batch(now, timeout) is some(batch) {
      packets.push(Packet { sender: @node, receiver, payload: :messages(@epoch, batch) })
    }

    if link.inbox.next_acknowledgment() is some(count) {
      packets.push(Packet { sender: @node, receiver, payload: :messages_received(@epoch, count) })
    }
  }

  packets
}

// After this tick's flush, when the next has a packet, unless a message is sent, received or read.
pub fn Mailbox.due_at(self, now: Tick, timeout: Tick) -> Tick {
  if @has_crashed { return (now + 1).round_up(timeout) }

  var earliest = no_tick
  for _, link in @links { earliest = min(earliest, link.outbox.due_at()) }
  earliest
}
