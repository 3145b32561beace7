import random
import ./fixtures { events_at }
import ./model { arrived_by, random_inputs }

fn arrivals_of(times: [List<Time>], pace: Pace) -> Arrivals {
  Arrivals(times.map(input => events_at(input)), pace)
}

test "an event arrives with the newest time so far in its own source" {
  arrivals = arrivals_of([[1025, 1300, 1003, 1295], [1019, 1028, 1029, 1410]], 10)
  expect arrivals.ticks == [[0, 28, 28, 28], [0, 0, 1, 39]]
  expect [-1, 0, 27, 28].map(now => arrivals.count(0, now)) == [0, 1, 1, 4]
  expect arrivals.last_tick() == 39
}

test "the origin is the earliest first time, and not the earliest time" {
  expect arrivals_of([[70, 3], [50, 0, 60]], 1).ticks == [[20, 20], [0, 0, 10]]
}

test "the largest times and paces don't overflow" {
  expect arrivals_of([[0, max_time]], 1).last_tick() == max_time
  expect arrivals_of([[0, max_time - 1, max_time]], max_time).ticks == [[0, 0, 1]]
}

test "the clock runs from the origin to the last time, and no further" {
  expect arrivals_of([[70], [50]], 5).time_at(3) == 65
  expect [1, 2, 3].map(now => arrivals_of([[0]], max_time).time_at(now)) == [max_time, none, none]
  expect arrivals_of([[max_time]], max_time).time_at(2) is none
}

expect arrivals_of([], 1).last_tick() == 0 and arrivals_of([[], [9]], 1).ticks == [[], [0]]

test "the counts are the model's" (seed: u32) {
  var rng = random.new(seed)
  inputs = random_inputs(edit rng)
  pace = rng.between(1, 30)
  arrivals = Arrivals(inputs, pace)
  for now in -1..=arrivals.last_tick() {
    expect List.filled_by(inputs.size, source => arrivals.count(source, now))
      == arrived_by(inputs, pace, now)
  }

  expect arrived_by(inputs, pace, arrivals.last_tick()) == inputs.map(input => input.size)
}
