// The nodes of a pipeline, and all that they say to each other.
import ./link { Batch }
import ./source { Position }
import ./windows { Tally, Window, WorkerCount }
import ./worker { Part }

pub type Node = coordinator | publisher | source(Size) | worker(Size)

pub Node is Shown, FromText {
  misfit = "must name coordinator, publisher, source-N or worker-N"

  fn text(self) -> Text {
    match self {
      :coordinator => "coordinator"
      :publisher => "publisher"
      :source(index) => "source-{index}"
      :worker(index) => "worker-{index}"
    }
  }

  fn read(text: Str) -> Node? {
    match text.cut('-') {
      ("coordinator", none) => :coordinator
      ("publisher", none) => :publisher
      ("source", some(digits)) => :source(try Size.of(try digits.parse_digits(10)))
      ("worker", some(digits)) => :worker(try Size.of(try digits.parse_digits(10)))
      else => none
    }
  }
}

// The coordinator begins a new epoch each time that it starts the pipeline from a checkpoint. All
// messages of earlier epochs are void from then on.
pub type Epoch = Size

pub type Message =
  // From the coordinator. One of the first two opens each of its links.
  | start_reading(Position, workers: WorkerCount)
  | start_counting(watermarks: List<Int>, open: List<Tally>)
  | send_markers(checkpoint: Size)
  // From a source to a worker.
  | event(Window)
  | watermark(Int)
  | marker(checkpoint: Size)
  // To the coordinator.
  | source_saved(checkpoint: Size, Position)
  | worker_saved(checkpoint: Size, Part)
  | input_ended

pub type Payload =
  | messages(Epoch, Batch<Message>)
  | messages_received(Epoch, Size)
  | lost_memory(Epoch)  // the sender crashed in this epoch
  // The link to the publisher is kept on disk at both ends, so it outlasts the epochs.
  | results(Batch<Tally>)
  | results_received(Size)

pub data Packet { sender: Node, receiver: Node, payload: Payload }

test "a node's name reads back" (node: Node) { expect Node.read("{node}") == node }

expect ["worker", "worker--1", "source-x", "publisher-0"].all(name => Node.read(name) is none)
