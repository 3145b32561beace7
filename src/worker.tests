const first = Window { end: 10, customer: 7 }
const second = Window { end: 20, customer: 7 }

test "a window waits for the slowest source" {
  var worker = Worker([0, 0], [])
  worker.count(0, first)
  worker.declare(0, 50)
  worker.count(1, first)
  worker.count(1, second)
  worker.declare(1, 9)
  expect worker.closed == []

  worker.declare(1, 10)
  expect worker.closed == [Tally { window: first, count: 2 }]
  expect worker.open.keys() == [second]
}

test "a restored window goes on from its saved count" {
  var worker = Worker([10], [Tally { window: second, count: 4 }])
  worker.count(0, second)
  worker.declare(0, 20)
  expect worker.closed == [Tally { window: second, count: 5 }]
}

test "a worker saves when the last marker comes, and hands over a closed window once" {
  var worker = Worker([0, 0], [])
  worker.count(0, first)
  worker.declare(0, 10)
  expect worker.mark(0) is none
  expect not worker.is_listening(0) and worker.is_listening(1)

  worker.count(1, second)
  worker.declare(1, 10)
  open = [Tally { window: second, count: 1 }]
  expect worker.mark(1) == Part { open, closed: [Tally { window: first, count: 1 }] }

  expect worker.mark(1) is none
  expect worker.mark(0) == Part { open, closed: [] }
}
