// Why a node reads just what its peers sent it in the current epoch, in order and once each,
// whichever of the packets that were ever sent arrive, and however often. Earlier epochs need no
// such care, since no checkpoint is completed from them.
import ./mailbox { Mailbox }
import ./protocol { Message, Node, Packet }
import ./source_machine { SourceMachine }
import ./windows { Tally }
import ./worker_machine { WorkerMachine }

// Every node's mailbox, and every packet that has been sent.
pub spec data Mail {
  coordinator: Mailbox,
  sources: List<SourceMachine>,
  workers: List<WorkerMachine>,
  packets: List<Packet>,
}

pub spec fn Mail.mailbox(self, node: Node) -> Mailbox? {
  match node {
    :coordinator => @coordinator
    :publisher => none
    :source(index) => @sources.get(index)?.mailbox
    :worker(index) => @workers.get(index)?.mailbox
  }
}

// What one node has sent to another in the current epoch.
pub spec fn Mail.wire(self, sender: Node, receiver: Node) -> [Message] {
  mailbox = @mailbox(sender) else return []
  if mailbox.epoch == @coordinator.epoch { mailbox.sent.of(receiver) } else { [] }
}

// Whether any messages in the packet are of an earlier epoch, or are on their wire where it says.
pub spec fn Mail.is_genuine(self, packet: Packet) -> Bool {
  :messages(epoch, batch) = packet.payload else return true
  epoch < @coordinator.epoch
    or (epoch == @coordinator.epoch and batch.is_cut_from(@wire(packet.sender, packet.receiver)))
}

// No node is ahead of the coordinator, and one that's level has been given the start of each wire.
spec fn Mail.is_in_order_at(self, node: Node) -> Bool {
  mailbox = @mailbox(node) else return true
  mailbox.node == node
    and mailbox.epoch <= @coordinator.epoch
    and if mailbox.epoch == @coordinator.epoch {
      every peer: Node { mailbox.arrived.of(peer).is_prefix_of(@wire(peer, node)) }
    }
}

pub spec fn Mail.is_in_order(self) -> Bool {
  opaque
  (every node: Node { @is_in_order_at(node) }) and every packet in @packets { @is_genuine(packet) }
}

// What a node has read from a peer is the start of what that peer sent it.
pub proof fn reads_what_was_sent(mail: Mail, sender: Node, receiver: Node) {
  require mail.is_in_order()
  claim if mail.mailbox(receiver) is some(mailbox) and mailbox.epoch == mail.coordinator.epoch {
    mailbox.popped.of(sender).is_prefix_of(mail.wire(sender, receiver))
  }
}

pub proof fn no_packet_is_ahead(mail: Mail, packet: Packet) {
  require mail.is_in_order(), mail.packets.has(packet)
  claim if packet.payload is :messages(epoch, _) { epoch <= mail.coordinator.epoch }
}

// Since `earlier`, each node has at most worked or crashed, or else is new.
pub spec fn Mail.follows(self, earlier: Mail) -> Bool {
  @packets == earlier.packets and every node: Node {
    match (earlier.mailbox(node), @mailbox(node)) {
      (some(was), some(mailbox)) => mailbox.follows(was)
      (none, some(mailbox)) => mailbox.is_new(node)
      (was, none) => was is none
    }
  }
}

// Whether only this node's mailbox may differ from what it was.
pub spec fn Mail.differs_only_at(self, node: Node, earlier: Mail) -> Bool {
  @packets == earlier.packets and every other: Node {
    other == node or identical(@mailbox(other), earlier.mailbox(other))
  }
}

spec fn Mail.extends(self, earlier: Mail) -> Bool {
  @coordinator.epoch == earlier.coordinator.epoch and every sender: Node {
    every receiver: Node {
      earlier.wire(sender, receiver).is_prefix_of(@wire(sender, receiver))
    }
  }
}

proof fn packets_stay_genuine(earlier: Mail, mail: Mail) {
  require earlier.is_in_order(), mail.extends(earlier)
  claim every packet in earlier.packets { mail.is_genuine(packet) }
}

pub proof fn work_keeps_order(earlier: Mail, mail: Mail) {
  require earlier.is_in_order(), mail.follows(earlier)
  claim mail.is_in_order()

  prove mail.mailbox(:coordinator) == mail.coordinator
    and earlier.mailbox(:coordinator) == earlier.coordinator
  prove mail.extends(earlier)

  prove every node: Node { mail.is_in_order_at(node) } by { prove earlier.is_in_order_at(node) }
}

pub proof fn new_epoch_keeps_order(earlier: Mail, mail: Mail) {
  require earlier.is_in_order(), mail.differs_only_at(:coordinator, earlier)
  require mail.coordinator.has_moved_on_from(earlier.coordinator)
  claim mail.is_in_order()
}

pub proof fn receipt_keeps_order(earlier: Mail, mail: Mail, packet: Packet) {
  require earlier.is_in_order(),
    earlier.packets.has(packet),
    mail.differs_only_at(packet.receiver, earlier)
  require earlier.mailbox(packet.receiver) is some(was)
    and mail.mailbox(packet.receiver) is some(mailbox)
    and mailbox.has_received(was, packet.sender, packet.payload)
  claim mail.is_in_order()

  prove earlier.is_genuine(packet) and earlier.is_in_order_at(packet.receiver)

  packets_stay_genuine(earlier, mail)
  prove mail.is_in_order_at(packet.receiver)
  prove every node: Node { mail.is_in_order_at(node) } by { prove earlier.is_in_order_at(node) }
}

// Whether the packet has no messages, or has ones that its sender's mailbox accounts for.
pub spec fn Mail.may_send(self, packet: Packet) -> Bool {
  packet.payload is not :messages(_, _)
    or (@mailbox(packet.sender) is some(mailbox) and mailbox.accounts_for(packet))
}

pub proof fn sending_keeps_order(mail: Mail, packet: Packet) {
  require mail.is_in_order(), mail.may_send(packet)
  claim Mail { ..mail, packets: mail.packets + [packet] }.is_in_order()
}

pub proof fn knows_its_name(mail: Mail, node: Node) {
  require mail.is_in_order()
  claim if mail.mailbox(node) is some(mailbox) { mailbox.node == node }
}

// The link to the publisher outlasts the epochs. It carries only released results, and acknowledges
// only published ones.
pub spec fn is_true_of_results(packet: Packet, released: [Tally], published: Int) -> Bool {
  match packet.payload {
    :results(batch) => batch.is_cut_from(released)
    :results_received(count) => count <= published
    else => true
  }
}
