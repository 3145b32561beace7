// A node's links to the others, which last for one epoch.
import ./link { Inbox, Outbox, Tick }
import ./protocol { Epoch, Message, Node, Packet, Payload }

type Link { outbox: Outbox<Message> = Outbox.new(), inbox: Inbox<Message> = Inbox.new() }

pub type Mailbox {
  pub readonly node: Node,
  // These two are on disk. Without them, a node that crashed could take a repeat of its epoch's
  // first packet for news, and carry on as if the rest had never come.
  pub readonly epoch: Epoch = 0,
  pub readonly has_crashed: Bool = false,  // in this epoch
  links: Map<Node, Link> = Map(),
}
  // A node never goes back to an epoch, or takes part in one again after it has crashed in it.
  claim every method {
    @epoch > old @epoch or (@epoch == old @epoch and (@has_crashed or not old @has_crashed))
  }
  claim if @has_crashed { @links.is_empty() }

pub fn Mailbox.new(node: Node) -> Mailbox { Mailbox { node } }

// Drops all that was waiting to be sent or read.
pub fn Mailbox.enter(edit self, epoch: Epoch) {
  require epoch > @epoch
  claim @epoch == epoch and @links.is_empty()

  self = Mailbox { node: @node, epoch }
}

pub fn Mailbox.crash(edit self) {
  @links.clear()
  @has_crashed = true
}

// The first message of a later epoch takes the mailbox into that epoch.
pub fn Mailbox.receive(edit self, sender: Node, payload: Payload) {
  // Nothing from before a recovery gets into the work that follows it.
  claim if payload is :messages(epoch, _) | :messages_received(epoch, _) and epoch < old @epoch {
    identical(self, old self)
  }

  match payload {
    :messages(epoch, batch) => {
      if epoch > @epoch { @enter(epoch) }
      if @is_in(epoch) { @links.get_or_insert(sender, Link {}).inbox.accept(batch) }
    }
    :messages_received(epoch, received) => if @is_in(epoch) {
      edit link = @links.get(sender) else panic("only what was sent is acknowledged")
      link.outbox.acknowledge(received)
    }
    :lost_memory(_) | :results(_) | :results_received(_) => panic("that isn't for a mailbox")
  }
}

fn Mailbox.is_in(self, epoch: Epoch) -> Bool { epoch == @epoch and not @has_crashed }

pub fn Mailbox.send(edit self, receiver: Node, take message: Message) {
  require not @has_crashed

  @links.get_or_insert(receiver, Link {}).outbox.push(message)
}

// Returns the next message from this sender.
pub fn Mailbox.pop(edit self, sender: Node) -> Message? {
  edit link = @links.get(sender) else return none
  link.inbox.pop()
}

pub fn Mailbox.is_backed_up(self) -> Bool { @links.any((_, link) => link.outbox.is_full()) }

// Returns the packets that are due. After a crash, it tells the coordinator until a new epoch
// comes.
pub fn Mailbox.flush(edit self, now: Tick, timeout: Tick) -> List<Packet> {
  var packets = List<Packet>()
  if @has_crashed and now % timeout == 0 {
    packets.push(Packet { sender: @node, receiver: :coordinator, payload: :lost_memory(@epoch) })
  }

  for receiver, edit link in @links {
    if link.outbox.next_batch(now, timeout) is some(batch) {
      packets.push(Packet { sender: @node, receiver, payload: :messages(@epoch, batch) })
    }

    if link.inbox.next_acknowledgment() is some(count) {
      packets.push(Packet { sender: @node, receiver, payload: :messages_received(@epoch, count) })
    }
  }

  packets
}
