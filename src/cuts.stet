// How the proofs read a stream of messages: where its markers cut it, and what it adds up to.
import ./protocol { Message }
import ./source { Position }
import ./windows { Window }
import ./worker { Part }

pub spec fn markers(stream: [Message]) -> Int { stream.count(message => message is :marker(_)) }

pub spec fn events(stream: [Message], window: Window) -> Int {
  stream.count(message => message is :event(other) and other == window)
}

// The highest watermark of a source that began at `start` and then sent this stream.
pub spec fn declared(stream: [Message], start: Int) -> Int {
  claim result >= start

  last = stream.last() else return start
  earlier = declared(stream[..stream.size - 1], start)
  if last is :watermark(watermark) { max(earlier, watermark) } else { earlier }
}

// A stream up to and including its nth marker, or all of it if that hasn't come.
pub spec fn cut(stream: [Message], n: Int) -> [Message] {
  claim result.is_prefix_of(stream)
  claim if n <= 0 { result.is_empty() }

  if stream.is_empty() { return [] }
  earlier = stream[..stream.size - 1]
  if markers(earlier) < n { stream } else { cut(earlier, n) }
}

// What follows a marker doesn't move its cut.
pub proof fn cut_stays(stream: [Message], longer: [Message], n: Int) {
  require stream.is_prefix_of(longer), markers(stream) >= n
  claim cut(longer, n) == cut(stream, n)
  decreases longer.size

  if longer.size > stream.size { cut_stays(stream, longer[..longer.size - 1], n) }
}

// The positions that a source has reported, in order.
pub spec fn saved_positions(stream: [Message]) -> [Position] {
  stream.flat_map(message => if message is :source_saved(_, position) { [position] } else { [] })
}

// The parts that a worker has reported, in order.
pub spec fn saved_parts(stream: [Message]) -> [Part] {
  stream.flat_map(message => if message is :worker_saved(_, part) { [part] } else { [] })
}

pub proof fn reports_grow(stream: [Message], longer: [Message]) {
  require stream.is_prefix_of(longer)
  claim saved_positions(stream).is_prefix_of(saved_positions(longer))
  claim saved_parts(stream).is_prefix_of(saved_parts(longer))
}
