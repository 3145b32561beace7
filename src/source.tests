import ./fixtures { events_at }

const tens = Windowing { width: 10, lateness: 3 }

// Returns the ends of the windows of the events that are accepted from here on.
fn read_rest(edit position: Position, input: [Event]) -> List<Int> {
  var ends = List<Int>()
  while not position.is_finished() {
    if position.advance(input, tens) is some(window) { ends.push(window.end) }
  }

  ends
}

test "an event may trail the newest one by the lateness" {
  var position = Position {}
  expect read_rest(edit position, events_at([12, 9, 0])) == [20, 10, 10]
  expect position == Position { offset: 3, late: 0, watermark: end_of_time }
}

test "an event is late once the watermark reaches the end of its window" {
  var position = Position {}
  expect read_rest(edit position, events_at([13, 9, 10])) == [20, 20]
  expect position.late == 1
}

test "one event far in the future makes the rest late" {
  var position = Position {}
  expect read_rest(edit position, events_at([1_000_000, 5, 6])) == [1_000_010]
}

test "a source with no events finishes at once" {
  var position = Position {}
  expect position.advance([], tens) is none and position.is_finished()
}

test "following the clock declares what an event of that time would, and reads nothing" {
  (present, watermark) = each((0, 10), (22, 10), (23, 20), (99, 90))
  var position = Position { offset: 1, watermark: 10 }
  feed = Feed { events: events_at([13, 100]), arrived: 1 }
  expect position.follow_clock(present, feed, tens)
  expect position == Position { offset: 1, watermark }
}

test "following the clock doesn't make a waiting event late, even one that's behind others" {
  var position = Position {}
  feed = Feed { events: events_at([11, 12, 9, 100]), arrived: 3 }
  expect not position.follow_clock(13, feed, tens)
  expect position == Position {}
}

test "waiting events of a later window, or that are late anyway, don't hold the clock back" {
  input = events_at(each([21, 22, 20], [5, 5, 5], [23, 15, 15]))
  var position = Position { watermark: 10 }
  expect position.follow_clock(23, Feed { events: input, arrived: 3 }, tens)
  expect position == Position { watermark: 20 }
}

test "a source that has finished stays past everything" {
  var position = Position { watermark: end_of_time }
  expect position.follow_clock(50, Feed { events: [], arrived: 0 }, tens) and position.is_finished()
}
