import ./windows { Event }

test "a range reads back" (range: WorkerRange) { expect WorkerRange.read("{range}") == range }

expect WorkerRange.read("1..1000") == WorkerRange { fewest: 1, most: 1000 }

test "anything but MIN..MAX within the limits isn't a range" {
  text = each("", "3", "..", "3..", "..3", "0..3", "3..2", "1..1001", "1...3", "1..2..3", "1 ..3")
  expect WorkerRange.read(text) is none
}

test "a need is the backlog and the last 100 ticks' arrivals, over 300 and rounded up" {
  burst = Arrivals([List.filled(300, Event { customer: 0, time: 7 })], 1)
  expect [0, 1, 300, 301].map(backlog => need(backlog, burst, 99)) == [1, 2, 2, 3]
  expect [0, 1, 300, 301].map(backlog => need(backlog, burst, 100)) == [0, 1, 1, 2]
  expect need(0, burst, 0) == 1
}

const two_to_eight = WorkerRange { fewest: 2, most: 8 }

test "the target grows at once, and shrinks after 300 ticks" {
  var scaler = Autoscaler(two_to_eight, 2)
  expect scaler.choose(50, 6) == 6 and scaler.choose(100, 4) == 6
  expect scaler.choose(349, 3) == 6 and scaler.choose(350, 3) == 4
}

test "the starting workers and a resize count as needs" {
  var scaler = Autoscaler(two_to_eight, 5)
  scaler.add_need(10, 3)
  expect [299, 300, 309, 310].map(now => scaler.choose(now, 0)) == [5, 3, 3, 2]
}

test "the target stays within the range" {
  var scaler = Autoscaler(two_to_eight, 1000)
  expect scaler.choose(1, 0) == 8 and scaler.choose(300, 0) == 2
  expect scaler.choose(301, 1_000_000) == 8
}
