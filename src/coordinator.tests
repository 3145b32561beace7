import ./fixtures { first_batch, sent_to, snapshot_of }
import ./protocol { Message }
import ./source { Position }
import ./windows { Window }
import ./worker { Part }

const position = Position { offset: 9, watermark: 10 }
const closed = Tally { window: Window { end: 10, customer: 0 }, count: 4 }
const open = Tally { window: Window { end: 20, customer: 2 }, count: 5 }

// One source and two workers. All but worker 1 have saved their parts of the first checkpoint.
fn waiting_for_one_worker() -> Coordinator {
  var coordinator = Coordinator(1, 2, 10)
  expect coordinator.work(0) == :started
  expect coordinator.work(9) is none
  expect coordinator.work(10) == :checkpoint_begun
  coordinator.receive(:source(0), first_batch(1, [:source_saved(1, position)]))
  part = Part { open: snapshot_of([open]), closed: [closed] }
  coordinator.receive(:worker(0), first_batch(1, [:worker_saved(1, part)]))
  expect coordinator.work(11) is none
  coordinator
}

fn empty_part() -> Message { :worker_saved(1, Part { open: snapshot_of([]), closed: [] }) }

test "results stay hidden until the last worker has saved" {
  var coordinator = waiting_for_one_worker()
  expect coordinator.results.pending == []

  coordinator.receive(:worker(1), first_batch(1, [empty_part()]))
  expect coordinator.work(12) == :checkpoint_completed
  expect coordinator.results.pending == [closed]
}

test "recovery passes over a checkpoint that one worker didn't complete" {
  var coordinator = waiting_for_one_worker()
  match each(0..3) {
    0 => coordinator.receive(:worker(1), :lost_memory(1))
    1 => coordinator.crash()
    else => coordinator.resize(3)
  }

  expect coordinator.work(12) == :started
  expect sent_to(coordinator.flush(1000, 5), :source(0))
    == [:start_reading(Position {}, coordinator.workers)]

  // The missing part turns up after all.
  coordinator.receive(:worker(1), first_batch(1, [empty_part()]))
  expect coordinator.work(13) is none
  expect coordinator.latest.number == 0 and coordinator.results.pending == []
}

test "a resize moves an open window to its new owner" {
  var coordinator = waiting_for_one_worker()
  coordinator.receive(:worker(1), first_batch(1, [empty_part()]))
  expect coordinator.work(12) == :checkpoint_completed
  coordinator.resize(3)
  expect coordinator.work(13) == :started
  expect sent_to(coordinator.flush(1000, 5), :worker(2)) == [:start_counting([10], [open])]
}

test "a repeated report of a crash doesn't cause a second recovery" {
  var coordinator = waiting_for_one_worker()
  coordinator.receive(:worker(1), :lost_memory(1))
  expect coordinator.work(12) == :started
  coordinator.receive(:worker(1), :lost_memory(1))
  expect coordinator.work(13) is none
}
