import random
import ./fixtures { events_at, first_batch, sent_to }
import ./model { arrived_by, origin, random_busy_inputs, random_paced_job }
import ./source { end_of_time }
import ./windows { Time }

const tens = Windowing { width: 10, lateness: 0 }
const window = Window { end: 10, customer: 0 }

test "a source routes events by customer, and sends watermarks and markers to all" {
  var machine = SourceMachine(0)
  start: Message = :start_reading(Position { offset: 1 }, 2)
  machine.receive(:coordinator, first_batch(1, [start, :send_markers(4)]))
  input = [Event { customer: 1, time: 2 }, Event { customer: 0, time: 3 }]
  machine.work(0, Feed { events: input, arrived: 2 }, tens)

  packets = machine.flush(0, 5)
  end = Position { offset: 2, watermark: end_of_time }
  expect sent_to(packets, :worker(0)) == [:event(window), :watermark(end.watermark), :marker(4)]
  expect sent_to(packets, :worker(1)) == [:watermark(end.watermark), :marker(4)]
  expect sent_to(packets, :coordinator) == [:input_ended, :source_saved(4, end)]
}

test "a source stops reading while its messages aren't acknowledged" {
  var machine = SourceMachine(0)
  machine.receive(:coordinator, first_batch(1, [:start_reading(Position {}, 1)]))
  input = List.filled(1000, Event { customer: 0, time: 3 })
  for now in 0..100 {
    machine.work(now, Feed { events: input, arrived: 1000 }, tens)
  }

  expect sent_to(machine.flush(100, 5), :worker(0)).size == 64
}

test "in a tick, a source reads 8 events" {
  var machine = started_source()
  input = List.filled(20, Event { customer: 0, time: 3 })
  machine.work(0, Feed { events: input, arrived: 20 }, tens)
  expect sent_to(machine.flush(0, 5), :worker(0)) == List.filled<Message>(8, :event(window))
}

test "a source waits for an event to arrive, but not to send a marker or to find its end" {
  input = List.filled(3, Event { customer: 0, time: 3 })
  var machine = SourceMachine(0)
  machine.receive(:coordinator, first_batch(1, [:start_reading(Position {}, 1), :send_markers(1)]))
  machine.work(0, Feed { events: input, arrived: 2 }, tens)
  machine.work(1, Feed { events: input, arrived: 2 }, tens)
  expect sent_to(machine.flush(1, 1), :worker(0)) == [:event(window), :event(window), :marker(1)]

  machine.work(2, Feed { events: input, arrived: 3 }, tens)
  expect sent_to(machine.flush(2, 1), :worker(0))[3..] == [:event(window), :watermark(end_of_time)]
}

fn started_source() -> SourceMachine {
  var machine = SourceMachine(0)
  machine.receive(:coordinator, first_batch(1, [:start_reading(Position {}, 1)]))
  machine
}

fn SourceMachine.position(self) -> Position {
  :reading(task) = @state else panic("it's started")
  task.position
}

// Does a tick's work at a pace of 1 from time 0, as a source that's quiet after 5 ticks. Returns
// its watermark.
fn SourceMachine.idle_at(edit self, now: Time, input: [Event], arrived: Size) -> ignorable Int {
  idling = Idling { quiet_after: 5, present: now, pace: 1 }
  @work(now, Feed { events: input, arrived }, tens, idling)
  @position().watermark
}

test "a source is quiet from 5 ticks after it last read an event, even a late one" {
  input = events_at([25, each(26, 3), 1000])
  var machine = started_source()
  machine.idle_at(25, input, 1)
  expect machine.idle_at(26, input, 2) == 20
  expect machine.idle_at(30, input, 2) == 20
  expect machine.idle_at(31, input, 2) == 30
}

test "a lull begins at the start, and at a rewind only if the source has crashed" {
  input = events_at([1000])
  var machine = started_source()
  expect [50, 54, 55].map(now => machine.idle_at(now, input, 0)) == [0, 0, 50]

  machine.receive(:coordinator, first_batch(2, [:start_reading(Position {}, 1)]))
  expect [56, 60].map(now => machine.idle_at(now, input, 0)) == [50, 60]

  machine.crash()
  machine.receive(:coordinator, first_batch(3, [:start_reading(Position {}, 1)]))
  expect [76, 80, 81].map(now => machine.idle_at(now, input, 0)) == [0, 0, 80]
}

test "a quiet source tells each worker of each window's end once, and before its marker" {
  input = events_at([1000])
  var machine = SourceMachine(0)
  start: Message = :start_reading(Position {}, 2)
  machine.receive(:coordinator, first_batch(1, [start]))
  for now in 0..20 { machine.idle_at(now, input, 0) }
  machine.receive(:coordinator, first_batch(1, [start, :send_markers(1)]))
  machine.idle_at(20, input, 0)

  packets = machine.flush(20, 5)
  expect sent_to(packets, :worker(each(0, 1))) == [:watermark(10), :watermark(20), :marker(1)]
  expect sent_to(packets, :coordinator) == [:source_saved(1, Position { watermark: 20 })]
}

test "a source that has crashed doesn't follow the clock" {
  input = events_at([1000])
  var machine = started_source()
  machine.idle_at(0, input, 0)
  machine.crash()
  idling = Idling { quiet_after: 5, present: 50, pace: 1 }
  machine.work(50, Feed { events: input, arrived: 0 }, tens, idling)
  expect sent_to(machine.flush(50, 5), :worker(0)) == []
}

// It has read the first 64 events of its input, and none has been acknowledged.
fn backed_up_source(input: [Event]) -> SourceMachine {
  var machine = started_source()
  for now in 0..8 { machine.idle_at(now, input, 64) }
  machine
}

test "a backed-up source follows the clock for as long as it awaits an arrival" {
  input = events_at(List.filled(64, 0) + [5000])
  var machine = backed_up_source(input)
  for now in 12..5000 { expect machine.idle_at(now, input, 64) == now - now % 10 }
}

test "a backed-up source stops short of a waiting event's window, until it has read it" {
  input = events_at(List.filled(64, 0) + [15, 5000])
  var machine = backed_up_source(input)
  for now in 15..100 { expect machine.idle_at(now, input, 65) == 10 }

  machine.receive(:worker(0), :messages_received(1, 65))
  expect [100, 104, 105].map(now => machine.idle_at(now, input, 65)) == [10, 10, 100]
  expect sent_to(machine.flush(105, 5), :worker(0))
    == [:event(Window { end: 20, customer: 0 }), :watermark(100)]
}

test "a backed-up source that has yet to find its end makes only 64 declarations" {
  input = events_at(List.filled(64, 0))
  var machine = backed_up_source(input)
  for now in 12..5000 {
    expect machine.idle_at(now, input, 64) == min(now - now % 10, 640)
  }
}

test "a rewind gives a backed-up source its 64 declarations again" {
  input = events_at(List.filled(64, 0))
  var machine = backed_up_source(input)
  for now in 12..1000 { machine.idle_at(now, input, 64) }

  machine.receive(:coordinator, first_batch(2, [:start_reading(Position {}, 1)]))
  for now in 1000..1012 { expect machine.idle_at(now, input, 64) == 0 }
  expect machine.idle_at(1012, input, 64) == 1010
}

// Drives a source whose one worker acknowledges everything at once, and holds its position and its
// declarations to a plain model. With `one_in`, it's rewound that often, and sometimes crashes.
fn expect_source_matches_model(edit rng: random.Rng, quiet_after: Int, ticks: Int, one_in: Int?) {
  inputs = random_busy_inputs(edit rng)
  job = random_paced_job(inputs, edit rng)
  (input, pace) = (inputs[0], rng.between(1, 9))
  Windowing { width, lateness } = job.windowing
  var machine = SourceMachine(0), epoch = 0, sent = 0, saved = Position {}
  var offset = 0, watermark = 0, lull_since: Int? = none, down_until = 0
  for now in 0..ticks {
    // For the ticks before it hears of a rewind, a source that has crashed does nothing.
    if now < down_until { continue }

    if now == down_until or (one_in is some(odds) and rng.below(odds) == 0) {
      epoch += 1
      machine.receive(:coordinator, first_batch(epoch, [:start_reading(saved, 1)]))
      (offset, watermark, sent) = (saved.offset, saved.watermark, 0)
      if lull_since is none { lull_since = now }
    }

    present = origin(inputs) + now * pace
    arrived = arrived_by(inputs, pace, now)[0]
    next = min(offset + 8, arrived)
    if next == input.size { break }

    var newest = input[offset..next].map(event => Int(event.time)).max() else 0
    if next > offset { lull_since = now }
    if lull_since is some(start) and now >= start + quiet_after { newest = present }
    passed = max(newest - lateness, 0) / width * width
    declarations: List<Message> = if passed > watermark { [:watermark(passed)] } else { [] }
    (offset, watermark) = (next, max(watermark, passed))

    idling = Idling { quiet_after, present, pace }
    machine.work(now, Feed { events: input, arrived }, job.windowing, idling)
    position = machine.position()
    messages = sent_to(machine.flush(now, 1), :worker(0))
    expect position.offset == offset and position.watermark == watermark
    expect messages.filter(message => message is not :event(_)) == declarations

    sent += messages.size
    if not messages.is_empty() { machine.receive(:worker(0), :messages_received(epoch, sent)) }

    if rng.below(10) == 0 { saved = position }
    if one_in is some(odds) and rng.below(10 * odds) == 0 {
      machine.crash()
      (lull_since, down_until) = (none, now + rng.between(1, 20))
    }
  }
}

test "a source that keeps up declares just what its events and the clock allow" (seed: u32) {
  var rng = random.new(seed)
  quiet_after = rng.between(1, 30)
  expect_source_matches_model(edit rng, quiet_after, ticks: 10_000, one_in: none)
}

test "however a source is rewound, only its own reading or crash puts off its being quiet" (
  seed: u32,
) {
  var rng = random.new(seed)
  (quiet_after, one_in) = (rng.between(1, 60), rng.between(2, 60))
  expect_source_matches_model(edit rng, quiet_after, ticks: 2000, one_in: one_in)
}
