// The proofs' record of the messages that pass between nodes. None of this is in the built program.
import ./protocol { Message, Node }

// A list of messages for each of a node's peers.
pub spec type Streams { additions: List<Addition> }

spec data Addition { peer: Node, messages: List<Message> }

pub spec fn Streams.empty() -> Streams {
  opaque

  claim every peer: Node { result.of(peer).is_empty() }

  Streams { additions: [] }
}

pub spec fn Streams.of(self, peer: Node) -> [Message] {
  opaque
  @additions.flat_map(addition => if addition.peer == peer { addition.messages } else { [] })
}

pub spec fn Streams.add(self, peer: Node, messages: [Message]) -> Streams {
  opaque

  claim every other: Node {
    result.of(other) == if other == peer { @of(other) + messages } else { @of(other) }
  }

  Streams { additions: @additions + [Addition { peer, messages }] }
}

pub spec fn Streams.is_prefix_of(self, later: Streams) -> Bool {
  every peer: Node { @of(peer).is_prefix_of(later.of(peer)) }
}
