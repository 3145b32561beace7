import random
import ./model { in_order }

const first = Window { end: 10, customer: 7 }
const second = Window { end: 20, customer: 7 }

test "a window waits for the slowest source" {
  var worker = Worker([0, 0], [])
  worker.add_event(0, first)
  worker.declare(0, 50)
  worker.add_event(1, first)
  worker.add_event(1, second)
  worker.declare(1, 9)
  expect worker.closed == []

  worker.declare(1, 10)
  expect worker.closed == [Tally { window: first, count: 2 }]
  expect worker.open.keys() == [second]
}

test "a restored window goes on from its saved count" {
  var worker = Worker([10], [Tally { window: second, count: 4 }])
  worker.add_event(0, second)
  worker.declare(0, 20)
  expect worker.closed == [Tally { window: second, count: 5 }]
}

// The open and the closed windows of a part.
fn windows_of(part: Part?) -> (List<Tally>, List<Tally>)? {
  saved = try part
  (in_order(saved.open.tallies()), saved.closed)
}

test "a worker saves when the last marker comes, and hands over a closed window once" {
  var worker = Worker([0, 0], [])
  worker.add_event(0, first)
  worker.declare(0, 10)
  expect worker.mark(0) is none
  expect not worker.is_listening(0) and worker.is_listening(1)

  worker.add_event(1, second)
  worker.declare(1, 10)
  open: List<Tally> = [Tally { window: second, count: 1 }]
  expect windows_of(worker.mark(1)) == (open, [Tally { window: first, count: 1 }])

  expect worker.mark(1) is none
  expect windows_of(worker.mark(0)) == (open, [])
}

test "each part keeps the windows that were open when it was saved, whatever follows" (seed: u32) {
  var rng = random.new(seed)
  var worker = Worker([0], []), watermark = 0, saved = List<(Snapshot, List<Tally>)>()
  for _ in 0..60 {
    // Mostly there's little between two checkpoints, so that they share a journal.
    for _ in 0..rng.below(if rng.below(8) == 0 { 300 } else { 4 }) {
      worker.add_event(0, Window { end: watermark + rng.between(1, 30), customer: rng.below(20) })
    }

    if rng.below(4) == 0 {
      watermark += rng.below(if rng.below(4) == 0 { 40 } else { 3 })
      worker.declare(0, watermark)
    }

    part = worker.mark(0) else panic("it's the only source")
    saved.push((part.open, worker.open.iter().map((window, count) => Tally { window, count })))
  }

  for (snapshot, open) in saved {
    expect in_order(snapshot.tallies()) == open and snapshot.size == open.size
  }
}
